// Who may see and do what. Queries and mutations get their rows from these functions, and don't
// test the user themselves.
import calls
import server/backend { Staff, Tx }
import ./events { Event }
import ./plate { Plate }
import ./state { State }

// A relative who is made a painter stays a relative on their own plates. Otherwise they could lock
// what they had spelled themselves.
fn is_hers_to_paint(painter_id: Str, plate: Plate) -> Bool { not plate.spellers.has(painter_id) }

// The studio's plates, with their ids.
pub fn studio_plates(db: State, painter: Staff) -> List<(Text, Plate)> {
  db.plates.all().to_list().filter(((_, plate)) => is_hers_to_paint(painter.id, plate))
}

pub fn studio_plate(db: State, painter: Staff, id: Str) -> Plate {
  painters_plate(db, painter.id, id)
}

// The same for a change. The rules go by `tx.user_id`, and a proof can't tell that it's the
// Staff's.
pub fn plate_to_manage(db: State, _: Staff, tx: Tx, id: Str) -> Plate {
  painters_plate(db, tx.user_id, id)
}

fn painters_plate(db: State, painter_id: Str, id: Str) -> Plate {
  claim succeeds
    == (db.plates.row(id) is some(saved)
      and painter_id != saved.spellers.first
      and painter_id != saved.spellers.second)

  plate = db.plates.get(id) else fail calls.not_found("There's no such plate.")
  if not is_hers_to_paint(painter_id, plate) {
    fail calls.forbidden("You're one of this plate's relatives, so another painter looks after it.")
  }

  plate
}

// A plate's history, newest first. It isn't for relatives, since a newcomer would find earlier
// answers there.
pub fn history(db: State, painter: Staff, id: Str) -> List<Event> {
  _ = studio_plate(db, painter, id)
  db.history.all().under(id).reversed().values()
}

// The plates that someone is asked to spell, with their ids, newest first.
pub fn plates_to_spell(db: State, user_id: Str) -> List<(Text, Plate)> {
  db.plates.all_with_key(it => it.speller, user_id).reversed().to_list()
}

// A stranger gets the same answer whether or not the plate exists.
pub fn plate_to_spell(db: State, user_id: Str, id: Str) -> Plate {
  claim succeeds
    == (db.plates.row(id) is some(saved)
      and (user_id == saved.spellers.first or user_id == saved.spellers.second))

  if db.plates.get(id) is some(plate) and plate.spellers.has(user_id) { return plate }
  fail calls.not_found("You aren't asked to spell this plate. Was the link meant for someone else?")
}
