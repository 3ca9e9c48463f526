// A plate's history, which shows the painter who spelled what if a family ever asks.
import server/backend { Staff, Tx }
import ../share/inscription { Field }
import ../share/occasions { Occasion }
import ./access
import ./account
import ./events { ComparedLine, Event, Happening, Person }
import ./plate { Plate }
import ./state { State }

pub fn person(db: State, tx: Tx, user_id: Str) -> Person {
  // Sending and its claims both call this, so only this claim would notice a mistake in it.
  claim result.email == tx.members.get(user_id)?.name
  claim if db.names.row(user_id) is some(name) { result.name == name }

  Person { name: account.name_of(db, user_id), email: tx.members.get(user_id)?.name }
}

pub fn record(edit db: State, edit tx: Tx, id: Str, what: Happening) {
  event = Event { at: tx.now, by: person(db, tx, tx.user_id), what }
  db.history.insert((id, tx.new_id()), event)
}

// Records the lines that differ between `was` and `now`. `spelling.send` claims what the entry has.
pub fn record_comparison(edit db: State, edit tx: Tx, id: Str, was: Plate, now: Plate) {
  claim identical(db, State { ..old db, history: db.history })

  fields = now.fields.filter(field => now.line(field) != was.line(field))
  lines = fields.map(field => ComparedLine { field, line: now.line(field) })
  (first, second) = (person(db, tx, now.spellers.first), person(db, tx, now.spellers.second))
  record(edit db, edit tx, id, :compared(first, second, lines))
}

// People and answers are kept apart from the words around them, so that no name can pass for an
// address, and the page can show an answer as it was typed.
pub type Phrase = words(Text) | person(name: Text, email: Text) | answer(Text)

pub data Entry { at: Moment, summary: List<Phrase>, details: List<List<Phrase>> }

// The newest entry comes first.
export query of_plate(painter: Staff, db: State, id: Text) -> List<Entry> {
  occasion = access.studio_plate(db, painter, id).occasion
  access.history(db, painter, id).map(event => Entry {
    at: event.at,
    summary: summary(occasion, event),
    details: details(occasion, event.what),
  })
}

fn summary(occasion: Occasion, event: Event) -> List<Phrase> {
  by = named(event.by)
  match event.what {
    :started(first, second) => [by, :words(" asked "), named(first), :words(" and "), named(second)]
    :compared(first, second, _) => [
      named(first),
      :words(" and "),
      named(second),
      :words(" both answered"),
    ]
    :reopened(field, _) => [by, :words(" reopened “{inscription.label(occasion, field)}”")]
    :replaced(leaver, newcomer) => [
      by,
      :words(" asked "),
      named(newcomer),
      :words(" in place of "),
      named(leaver),
    ]
    :reminded(relative) => [by, :words(" reminded "), named(relative)]
    :restyled => [by, :words(" changed how the date is written")]
    :locked => [by, :words(" locked the inscription")]
    :fired => [by, :words(" marked the plate as fired")]
    :canceled => [by, :words(" canceled the plate")]
    :added(fields) => [by, :words(" added {listed(occasion, fields)}")]
    :reordered(_) => [by, :words(" reordered the lines")]
    :removed(field) => [by, :words(" removed “{inscription.label(occasion, field)}”")]
  }
}

fn details(occasion: Occasion, what: Happening) -> List<List<Phrase>> {
  match what {
    :reopened(_, reason) => [[:words("“{reason}”")]]
    :reordered(fields) => [[:words(listed(occasion, fields))]]
    :compared(first, second, lines) => lines.filter_map(compared => {
      label: Text = "{inscription.label(occasion, compared.field)}: "
      match compared.line {
        :agreed(text) => typed(label, :words("both"), text)
        :disputed(dispute) =>
          typed(label, named(first), dispute.first) + typed(", ", named(second), dispute.second)
        else => none
      }
    })
    else => []
  }
}

fn listed(occasion: Occasion, fields: [Field]) -> Text {
  var labels = fields.map(field => Text("“{inscription.label(occasion, field)}”"))
  last = labels.pop() else ""
  if labels.is_empty() { last } else { "{labels.join(", ")} and {last}" }
}

fn named(who: Person) -> Phrase {
  if who.email is some(email) { :person(who.name, email) } else { :words(who.name) }
}

fn typed(before: Str, who: Phrase, answer: Str) -> List<Phrase> {
  if answer.is_empty() { return [:words(before), who, :words(" left it empty")] }
  [:words(before), who, :words(" typed “"), :answer(answer), :words("”")]
}
