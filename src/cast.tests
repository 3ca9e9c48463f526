// The people and the plate that most scenes begin with.
import calls { ExportCall }
import server/scenarios { TestClient, anonymous, checkpoint }
import ../share/inscription { PerField }
import ../share/occasions { Occasion }
import ./account { mailed_code, signed_in }
import ./asking { Contact }
import ./orders { Details, NewPlate }
import ./reset
import ./spelling

// The painter has asked Ann and Bo to spell the plate that has this id.
pub data Cast { painter: TestClient, ann: TestClient, bo: TestClient, id: Text }

pub fn contact(name: Str) -> Contact { Contact { name, email: "{name}@example.com" } }

pub fn new_plate(first: Str = "ann", second: Str = "bo", occasion: Occasion = :birth) -> NewPlate {
  details = Details { name: "De Vries baby", message: "For Marijke's first grandchild" }
  NewPlate { occasion, details, first: contact(first), second: contact(second) }
}

pub fn asked(occasion: Occasion = :birth) -> Cast {
  (painter, since) = (signed_in("admin"), checkpoint())
  id = painter.send(Server.orders.start(new_plate(occasion: occasion)))
  Cast { painter, ann: accepted("ann", since), bo: accepted("bo", since), id }
}

// They've both sent `entry()`.
pub fn agreed() -> Cast {
  cast = asked()
  cast.both_send(entry(), entry())
  cast
}

// Follows the link in someone's invitation, and signs them in.
pub fn accepted(name: Str, since: scenarios.Checkpoint) -> TestClient {
  anonymous().send(Server.reset.set_password(mailed_code(name, since), "a-password"))
  signed_in(name)
}

// A relative's answers for a whole birth plate.
pub fn entry(given_names: Str = "Zoë", date: Str = "03-02-2027") -> PerField<Text?> {
  PerField { first_name: given_names, second_name: "de Vries", date, place: "Delft" }
}

// A relative's answers for the lines that have to be retyped.
pub fn retyped(given_names: Text? = none, date: Text? = none) -> PerField<Text?> {
  PerField { first_name: given_names, second_name: none, date, place: none }
}

// The call that this relative's page would make now.
pub fn Cast.sending(self, relative: TestClient, typed: PerField<Text?>) -> ExportCall<()> {
  Server.spelling.send(@id, relative.send(Server.spelling.get(@id)).revision, typed)
}

pub fn Cast.both_send(self, anns: PerField<Text?>, bos: PerField<Text?>) {
  @ann.send(@sending(@ann, anns))
  @bo.send(@sending(@bo, bos))
}
