// The one agreed inscription that a painter reads, locks and paints from.
import time
import server/backend { Staff }
import ../share/dates { DateStyle }
import ../share/inscription { Field, Kind }
import ../share/occasions { Occasion }
import ./access
import ./account
import ./date_spec
import ./letter_notes { Letter }
import ./measure_spec
import ./plate { Plate }
import ./progress { Status }
import ./state { State }

pub data SheetLine { key field: Field, text: Text, letters: List<Letter> }

pub data Sheet {
  id: Text,
  revision: Int,
  name: Text,
  occasion: Occasion,
  firing_day: time.Date?,
  status: Status,
  first_speller: Text,
  second_speller: Text,
  // This is empty unless there's something to paint.
  lines: List<SheetLine>,
}

export query get(painter: Staff, db: State, id: Text) -> Sheet {
  // The revision that she locks is that of the lines that she reads.
  claim if succeeds {
    db.plates.row(id) is some(saved)
      and result.revision == saved.revision
      and result.occasion == saved.occasion
      and is_whole_inscription(result.lines, saved)
  }

  // The page goes by this status to warn her that a sheet isn't locked yet.
  claim if succeeds and result.lines.size > 0 {
    (result.status == :agreed) == (db.plates.row(id)?.stage == :open)
  }

  plate = access.studio_plate(db, painter, id)
  Sheet {
    id,
    revision: plate.revision,
    name: plate.order.name,
    occasion: plate.occasion,
    firing_day: plate.order.firing_day,
    status: progress.status(plate),
    first_speller: account.name_of(db, plate.spellers.first),
    second_speller: account.name_of(db, plate.spellers.second),
    lines: lines_to_paint(plate),
  }
}

// The painter is handed all of the plate's lines, in her order, if they're agreed and the plate
// isn't canceled, and otherwise none.
spec fn is_whole_inscription(lines: [SheetLine], plate: Plate) -> Bool {
  is_agreed = every field in plate.fields { plate.line(field) is :agreed(_) }
  if plate.stage == :canceled or not is_agreed { return lines.size == 0 }
  lines.map(line => line.field) == plate.fields
    and every line in lines { is_as_agreed(line, plate) }
}

// A line says what was agreed, and so do its large letters.
spec fn is_as_agreed(line: SheetLine, plate: Plate) -> Bool {
  :agreed(answer) = plate.line(line.field) else return false
  letter_notes.spelled(line.letters) == line.text
    and line.text == painted(line.field, answer, plate.date_style)
}

spec fn painted(field: Field, answer: Str, style: DateStyle) -> [u8] {
  kind: Kind = match field {
    :extra(extra) => extra.kind
    :date => :date
    else => :words
  }

  match kind {
    :date if date_spec.day(answer) is not none => date_spec.painted(answer, style)
    :time if measure_spec.is_time(answer) => measure_spec.painted_time(answer, style)
    :weight if measure_spec.is_weight(answer) => measure_spec.painted_weight(answer, style)
    :length if measure_spec.is_length(answer) => measure_spec.painted_length(answer, style)
    else => answer.bytes
  }
}

proof fn is_painted_as_typed(field: Field, answer: Str, style: DateStyle) {
  claim inscription.lettering(field, answer, style) == painted(field, answer, style)

  date_spec.parses_just_days(answer)
  date_spec.is_written_as_typed(answer, style)
  measure_spec.accepts_just_measures(answer)
  measure_spec.time_is_written_as_typed(answer, style)
  measure_spec.length_is_written_as_typed(answer, style)
}

fn lines_to_paint(plate: Plate) -> List<SheetLine> {
  claim is_whole_inscription(result, plate)

  if plate.stage == :canceled { return [] }

  var lines = List<SheetLine>()
  for at, field in plate.fields {
    invariant lines.map(line => line.field) == plate.fields[..at]
    invariant every line in lines { is_as_agreed(line, plate) }

    :agreed(answer) = plate.line(field) else return []
    text = inscription.lettering(field, answer, plate.date_style)
    proof is_painted_as_typed(field, answer, plate.date_style)
    lines.push(SheetLine { field, text, letters: letter_notes.letters(text) })
  }

  lines
}
