// A plate's history, which shows the painter who spelled what if a family ever asks.
import server/backend { Staff, Tx }
import ../share/inscription { Field }
import ../share/occasions { Occasion }
import ./access
import ./account
import ./events { ComparedLine, Event, Happening }
import ./plate { Plate }
import ./state { State }

pub fn record(edit db: State, edit tx: Tx, id: Str, what: Happening) {
  event = Event { at: tx.now, by: account.name_of(db, tx.user_id), what }
  db.history.insert((id, tx.new_id()), event)
}

// Records the lines that differ between `was` and `now`.
pub fn record_comparison(edit db: State, edit tx: Tx, id: Str, was: Plate, now: Plate) {
  fields = Field.all.filter(field => now.lines.get(field) != was.lines.get(field))
  lines = fields.map(field => ComparedLine { field, line: now.lines.get(field) })
  (first, second) =
    (account.name_of(db, now.spellers.first), account.name_of(db, now.spellers.second))
  record(edit db, edit tx, id, :compared(first, second, lines))
}

// An answer is kept apart from the words around it, so that the page can show it as it was typed.
pub type Phrase = words(Text) | answer(Text)

pub data Entry { at: Moment, summary: Text, details: List<List<Phrase>> }

// The newest entry comes first.
export query of_plate(painter: Staff, db: State, id: Text) -> List<Entry> {
  occasion = access.studio_plate(db, painter, id).occasion
  access.history(db, painter, id).map(event => Entry {
    at: event.at,
    summary: summary(occasion, event),
    details: details(occasion, event.what),
  })
}

fn summary(occasion: Occasion, event: Event) -> Text {
  match event.what {
    :started(first, second) => "{event.by} asked {first} and {second}"
    :compared(first, second, _) => "{first} and {second} both answered"
    :reopened(field, _) => "{event.by} reopened “{inscription.label(occasion, field)}”"
    :replaced(leaver, newcomer) => "{event.by} asked {newcomer} in place of {leaver}"
    :reminded(relative) => "{event.by} reminded {relative}"
    :restyled => "{event.by} changed how the date is written"
    :locked => "{event.by} locked the inscription"
    :fired => "{event.by} marked the plate as fired"
    :canceled => "{event.by} canceled the plate"
  }
}

fn details(occasion: Occasion, what: Happening) -> List<List<Phrase>> {
  match what {
    :reopened(_, reason) => [[:words("“{reason}”")]]
    :compared(first, second, lines) => lines.filter_map(compared => {
      label = inscription.label(occasion, compared.field)
      match compared.line {
        :agreed(text) => typed("{label}: both", text)
        :disputed(dispute) =>
          typed("{label}: {first}", dispute.first) + typed(", {second}", dispute.second)
        else => none
      }
    })
    else => []
  }
}

fn typed(who: Str, answer: Str) -> List<Phrase> {
  if answer.is_empty() { return [:words("{who} left it empty")] }
  [:words("{who} typed “"), :answer(answer), :words("”")]
}
