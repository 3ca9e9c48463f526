// The painter chooses which lines a plate has, and their order.
import calls { Seen }
import unicode
import server/backend { Staff, Tx }
import server/jobs
import ../share/inscription { Extra, Field, Kind, max_extra_lines }
import ./access
import ./history
import ./notices
import ./plate { out_of_date, Plate }
import ./rules
import ./state { State }

const max_label_characters = 40

pub data NewLine { label: Text, kind: Kind = :words }

export mutation add(
  painter: Staff,
  edit db: State,
  edit tx: Tx,
  id: Text,
  seen: Seen<Int>,
  lines: List<NewLine>,
) {
  claim if succeeds {
    (old db).plates.row(id) is some(was)
      and db.plates.row(id) is some(now)
      and was.revision == seen.value
      and has_appended(was, now, lines)
  }

  claim identical(db.envelopes, (old db).envelopes)

  var plate = access.plate_to_manage(db, painter, tx, id)
  plate.check_revision(seen.value)
  if lines.is_empty() { fail calls.invalid("Choose a line to add.") }

  added = append(edit plate, lines)
  plate.revision += 1
  db.plates.put(id, plate)
  history.record(edit db, edit tx, id, :added(added))
  notices.tell_relatives(edit tx, id, plate, :your_turn)
}

// Whether the plate's lines are as they were, followed by blank ones with these labels and kinds.
spec fn has_appended(was: Plate, now: Plate, lines: [NewLine]) -> Bool {
  now.fields.size == was.fields.size + lines.size
    and now.fields[..was.fields.size] == was.fields
    and (every field in was.fields { now.line(field) == was.line(field) })
    and every i in 0..lines.size {
      now.fields[was.fields.size + i] is :extra(extra)
        and extra.label == unicode.trim(lines[i].label)
        and extra.kind == lines[i].kind
        and now.line(:extra(extra)) == :blank
    }
}

// Puts these lines last, and returns their fields. A refusal is shown in the form's `lines`.
pub fn append(edit plate: Plate, lines: [NewLine]) -> List<Field> {
  claim if succeeds { has_appended(old plate, plate, lines) }
  claim if succeeds { rules.adds_only_new_lines(old plate, plate) }
  claim identical(plate, Plate {
    ..old plate,
    fields: plate.fields,
    lines: plate.lines,
    extras_added: plate.extras_added,
  })

  claim if succeeds { plate.fields.count(field => field is :extra(_)) <= 8 }

  if plate.fields.count(field => field is :extra(_)) + lines.size > max_extra_lines {
    fail calls.invalid("A plate can have up to {max_extra_lines} extra lines.")
  }

  var added = List<Field>()
  for i, line in lines {
    label = unicode.trim(line.label)
    check_label(plate, label, "lines[{i}].label")
    plate.extras_added += 1
    field: Field = :extra(Extra { number: plate.extras_added, label, kind: line.kind })
    plate.fields.push(field)
    plate.lines[field] = :blank
    added.push(field)
  }

  added
}

fn check_label(plate: Plate, label: Str, box: Str) {
  if label.is_empty() or label.char_count() > max_label_characters {
    fail calls.invalid("Label the line, in up to {max_label_characters} characters.", field: box)
  }

  key = unicode.name_key(label)
  if plate.fields.any(field => unicode.name_key(inscription.label(plate.occasion, field)) == key) {
    fail calls.invalid("Another line of this plate has that label.", field: box)
  }
}

// This discards the line's sealed answer unread. What was compared for it stays in the history.
export mutation remove(
  painter: Staff,
  edit db: State,
  edit tx: Tx,
  id: Text,
  seen: Seen<Int>,
  field: Field,
) {
  claim if succeeds {
    (old db).plates.row(id) is some(was)
      and db.plates.row(id) is some(now)
      and was.revision == seen.value
      and now.fields == was.fields.filter(other => other != field)
      and every other in now.fields { now.line(other) == was.line(other) }
  }

  claim if succeeds {
    every other: Field {
      db.envelopes_of(id).get(other)
        == if other == field { none } else { (old db).envelopes_of(id).get(other) }
    }
  }

  var plate = access.plate_to_manage(db, painter, tx, id)
  plate.check_revision(seen.value)
  plate.check_has(field)
  if field is not :extra(_) { fail calls.invalid("Only an extra line can be removed.") }

  plate.fields.retain(other => other != field)
  plate.lines.swap_remove(field)
  plate.revision += 1
  db.plates.put(id, plate)

  var envelopes = db.envelopes_of(id)
  envelopes.set(field, none)
  db.envelopes.put(id, envelopes)

  history.record(edit db, edit tx, id, :removed(field))
  if plate.is_agreed() { notices.tell(edit tx, plate.painter_id, id, :agreed) }
}

// `fields` has each of the plate's lines once. An answer goes by its field, so none is touched.
export mutation reorder(
  painter: Staff,
  edit db: State,
  edit tx: Tx,
  id: Text,
  seen: Seen<Int>,
  fields: List<Field>,
) {
  claim if succeeds {
    (old db).plates.row(id) is some(was)
      and db.plates.row(id) is some(now)
      and was.revision == seen.value
      and now.fields == fields
      and is_permutation(now.fields, was.fields)
      and identical(now.lines, was.lines)
  }

  claim identical(db.envelopes, (old db).envelopes)
  claim never uses jobs.Queue.add

  var plate = access.plate_to_manage(db, painter, tx, id)
  plate.check_revision(seen.value)
  if not has_same_fields(fields, plate.fields) { fail calls.invalid(out_of_date) }
  if fields == plate.fields { return }

  plate.fields = fields
  plate.revision += 1
  db.plates.put(id, plate)
  history.record(edit db, edit tx, id, :reordered(fields))
}

fn has_same_fields(sent: [Field], saved: [Field]) -> Bool {
  sent.all(field => saved.has(field))
    and saved.all(field => sent.count(it => it == field) == saved.count(it => it == field))
}
