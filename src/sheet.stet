// The one agreed inscription that a painter reads, locks and paints from.
import time
import server/backend { Staff }
import ../share/inscription { Field }
import ../share/occasions { Occasion }
import ./access
import ./account
import ./letter_notes { Letter }
import ./plate { Plate }
import ./progress { Status }
import ./state { State }

pub data SheetLine { key field: Field, text: Text, letters: List<Letter> }

pub data Sheet {
  id: Text,
  revision: Int,
  name: Text,
  occasion: Occasion,
  firing_day: time.Date?,
  status: Status,
  first_speller: Text,
  second_speller: Text,
  // This is empty unless there's something to paint.
  lines: List<SheetLine>,
}

export query get(painter: Staff, db: State, id: Text) -> Sheet {
  plate = access.studio_plate(db, painter, id)
  Sheet {
    id,
    revision: plate.revision,
    name: plate.order.name,
    occasion: plate.occasion,
    firing_day: plate.order.firing_day,
    status: progress.status(plate),
    first_speller: account.name_of(db, plate.spellers.first),
    second_speller: account.name_of(db, plate.spellers.second),
    lines: lines_to_paint(plate),
  }
}

fn lines_to_paint(plate: Plate) -> List<SheetLine> {
  // The painter is never handed part of an inscription, or a name or a place that wasn't agreed.
  claim result.size == 0 or result.map(line => line.field) == Field.all
  claim every line in result {
    plate.lines.get(line.field) is :agreed(answer) and (line.field == :date or line.text == answer)
  }

  if plate.stage == :canceled { return [] }

  var lines = List<SheetLine>()
  for field in Field.all {
    :agreed(answer) = plate.lines.get(field) else return []
    text = inscription.lettering(field, answer, plate.date_style)
    lines.push(SheetLine { field, text, letters: letter_notes.letters(text) })
  }

  lines
}
