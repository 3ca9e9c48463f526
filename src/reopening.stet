// Two people can make the same mistake. So either of them, or a painter, can send an agreed line
// back for both to type again.
import calls
import server/backend { Staff, Tx }
import ../share/inscription { Field }
import ./access
import ./history
import ./notices
import ./plate { Doubt, Plate }
import ./state { State }

pub type Reason = plate.Reason

export mutation by_relative(
  edit db: State,
  edit tx: Tx,
  id: Text,
  revision: Int,
  field: Field,
  reason: Reason,
) {
  claim if succeeds { reopens_just(old db, db, id, field, reason) }

  saved = access.plate_to_spell(db, tx.user_id, id)
  saved.check_revision(revision)
  reopen(edit db, edit tx, id, saved, field, reason)
}

export mutation by_painter(
  painter: Staff,
  edit db: State,
  edit tx: Tx,
  id: Text,
  revision: Int,
  field: Field,
  reason: Reason,
) {
  claim if succeeds { reopens_just(old db, db, id, field, reason) }

  saved = access.plate_to_manage(db, painter, tx, id)
  saved.check_revision(revision)
  reopen(edit db, edit tx, id, saved, field, reason)
}

// Whether the line that was asked for has been reopened, and no other.
spec fn reopens_just(before: State, after: State, id: Text, field: Field, reason: Reason) -> Bool {
  before.plates.row(id) is some(was)
    and after.plates.row(id) is some(now)
    and now.line(field) is :reopened(doubt)
    and doubt.reason == reason
    and now.fields == was.fields
    and now.fields.has(field)
    and every other: Field { other == field or now.line(other) == was.line(other) }
}

fn reopen(edit db: State, edit tx: Tx, id: Str, saved: Plate, field: Field, reason: Reason) {
  claim succeeds == (saved.fields.has(field) and saved.line(field) is :agreed(_))

  saved.check_has(field)
  :agreed(text) = saved.line(field) else fail calls.invalid("That line is still open.")
  var reopened = copy saved
  reopened.lines[field] = :reopened(Doubt { text, by_id: tx.user_id, reason })
  reopened.revision += 1
  db.plates.put(id, reopened)
  history.record(edit db, edit tx, id, :reopened(field, reason))
  notices.tell_relatives(edit tx, id, reopened, :your_turn)
}
