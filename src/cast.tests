// The people and the plate that most scenes begin with.
import calls { ExportCall, Seen }
import test_tabs { BrowserTab }
import time
import server/scenarios { TestClient, anonymous, checkpoint }
import ../share/dates { DateStyle }
import ../share/inscription { Field }
import ../share/occasions { Occasion }
import ./account { mailed_code, signed_in }
import ./asking { Contact }
import ./choosing { NewLine }
import ./orders { Details, NewPlate }
import ./progress { ShownLine, Verdict }
import ./reset
import ./sheet
import ./spelling
import ./studio

// The painter has asked Ann and Bo to spell the plate that has this id.
pub data Cast { painter: TestClient, ann: TestClient, bo: TestClient, id: Text }

pub fn contact(name: Str) -> Contact { Contact { name, email: "{name}@example.com" } }

pub fn new_plate(
  name: Str = "De Vries baby",
  first: Str = "ann",
  second: Str = "bo",
  occasion: Occasion = :birth,
  lines: List<NewLine> = [],
  firing_day: time.Date? = none,
  date_style: DateStyle = :dutch,
) -> NewPlate {
  details = Details { name, message: "For Marijke's first grandchild", firing_day, date_style }
  NewPlate { occasion, details, first: contact(first), second: contact(second), lines }
}

pub fn asked(occasion: Occasion = :birth) -> Cast {
  (painter, since) = (signed_in("admin"), checkpoint())
  id = painter.send(Server.orders.start(new_plate(occasion: occasion)))
  Cast { painter, ann: accepted("ann", since), bo: accepted("bo", since), id }
}

// They've both sent `entry()`.
pub fn agreed() -> Cast {
  cast = asked()
  cast.both_send(entry(), entry())
  cast
}

// They've both sent `entry()`, but with these answers for one line.
pub fn disputed(anns: Str, bos: Str, field: Field = :first_name) -> Cast {
  cast = asked()
  cast.both_send(with_line(entry(), field, anns), with_line(entry(), field, bos))
  cast
}

// The painter starts another plate. Returns the same people, with that plate.
pub fn Cast.another(self, order: NewPlate = new_plate()) -> Cast {
  Cast { ..self, id: @painter.send(Server.orders.start(order)) }
}

// Follows the link in someone's invitation, and signs them in.
pub fn accepted(name: Str, since: scenarios.Checkpoint) -> TestClient {
  anonymous().send(Server.reset.set_password(mailed_code(name, since), "a-password"))
  signed_in(name)
}

pub type Answers = Map<Field, Text>

// A relative's answers for a whole birth plate.
pub fn entry(
  given_names: Str = "Zoë",
  date: Str = "03-02-2027",
  family_name: Str = "de Vries",
  place: Str = "Delft",
) -> Answers {
  with_line(retyped(given_names, date: date, place: place), :second_name, family_name)
}

// A relative's answers for the lines that have to be retyped.
pub fn retyped(given_names: Str? = none, date: Str? = none, place: Str? = none) -> Answers {
  var typed = Answers()
  for (field, text) in [(Field.first_name, given_names), (Field.date, date), (Field.place, place)] {
    if text is some(answer) { typed[field] = answer }
  }

  typed
}

pub fn with_line(take typed: Answers, field: Field, text: Str) -> Answers {
  typed[field] = text
  typed
}

pub fn verdict_on(lines: [ShownLine], field: Field) -> Verdict {
  lines.first_where(line => line.field == field)?.verdict else panic("the plate has no such line")
}

// The call that this relative's page would make now.
pub fn Cast.sending(self, relative: TestClient, typed: Answers) -> ExportCall<()> {
  Server.spelling.send(@id, relative.send(Server.spelling.get(@id)).revision, typed)
}

pub fn Cast.both_send(self, anns: Answers, bos: Answers) {
  @ann.send(@sending(@ann, anns))
  @bo.send(@sending(@bo, bos))
}

// ## Screens, each of which opens in a new tab

pub fn Cast.form(self, relative: TestClient) -> BrowserTab { relative.open_tab("/spell/{@id}") }

pub fn Cast.forms(self) -> List<BrowserTab> { [@form(@ann), @form(@bo)] }

pub fn Cast.plate_screen(self) -> BrowserTab { @painter.open_tab("/plates/{@id}") }

pub fn Cast.sheet_screen(self) -> BrowserTab { @painter.open_tab("/plates/{@id}/sheet") }

pub fn Cast.studio_screen(self) -> BrowserTab { @painter.open_tab("/") }

// ## Extra lines

pub const weight = NewLine { label: "Weight", kind: :weight }
pub const length = NewLine { label: "Length", kind: :length }
pub const parents = NewLine { label: "Parents", kind: :words }

pub const ready_made: List<NewLine> = [
  NewLine { label: "Time of birth", kind: :time },
  weight,
  length,
  parents,
]

// The revision that the painter's page would have now.
pub fn Cast.seen(self) -> Seen<Int> { Seen.of(@painter.send(Server.studio.get(@id)).revision) }

pub fn Cast.adding(self, lines: List<NewLine>) -> ExportCall<()> {
  Server.choosing.add(@id, @seen(), lines)
}

pub fn Cast.add(self, lines: List<NewLine>) { @painter.send(@adding(lines)) }

pub fn Cast.removing(self, label: Str) -> ExportCall<()> {
  Server.choosing.remove(@id, @seen(), @field(label))
}

pub fn Cast.reordering(self, fields: List<Field>) -> ExportCall<()> {
  Server.choosing.reorder(@id, @seen(), fields)
}

pub fn Cast.fields(self) -> List<Field> {
  @painter.send(Server.studio.get(@id)).lines.map(line => line.field)
}

pub fn Cast.labels(self) -> List<Text> { @fields().map(it => inscription.label(:birth, it)) }

pub fn Cast.field(self, label: Str) -> Field {
  @fields().first_where(it => inscription.label(:birth, it) == label) else panic("no such line")
}

// Answers for just the lines that have these labels now.
pub fn Cast.answers(self, by_label: [(Str, Str)]) -> Answers { @with_lines(Answers(), by_label) }

// Adds answers for the lines that have these labels now.
pub fn Cast.with_lines(self, take typed: Answers, by_label: [(Str, Str)]) -> Answers {
  for (label, text) in by_label { typed[@field(label)] = text }
  typed
}

// An answer for every line, which fits as long as each extra one is words or a weight.
pub fn Cast.whole_entry(self, given_names: Str) -> Answers {
  Map.of(@fields(), field => (field, entry(given_names).get(field) else "3450"))
}

pub fn Cast.both_agree(self, given_names: Str = "Zoë") {
  answers = @whole_entry(given_names)
  @both_send(answers, answers)
}

pub fn Cast.to_paint(self) -> List<Text> {
  @painter.send(Server.sheet.get(@id)).lines.map(line => line.text)
}
