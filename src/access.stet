// Who may see and do what. Queries and mutations get their rows from these functions, and don't
// test the user themselves.
import server/backend { Staff }
import ./plate { Plate }
import ./state { State }

// Every plate in the studio, with its id.
pub fn studio_plates(db: State, _painter: Staff) -> List<(Text, Plate)> {
  db.plates.all().to_list()
}
