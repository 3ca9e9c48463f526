// Two people can make the same mistake. So either of them, or a painter, can send an agreed line
// back for both to type again.
import calls
import server/backend { Staff, Tx }
import ../share/inscription { Field }
import ./access
import ./history
import ./plate { Doubt, Plate }
import ./state { State }

pub type Reason = plate.Reason

export mutation by_relative(
  edit db: State,
  edit tx: Tx,
  id: Text,
  revision: Int,
  field: Field,
  reason: Reason,
) {
  var saved = access.plate_to_spell(db, tx.user_id, id)
  reopen(edit saved, tx.user_id, revision, field, reason)
  db.plates.put(id, saved)
  history.record(edit db, edit tx, id, :reopened(field, reason))
}

export mutation by_painter(
  painter: Staff,
  edit db: State,
  edit tx: Tx,
  id: Text,
  revision: Int,
  field: Field,
  reason: Reason,
) {
  var saved = access.studio_plate(db, painter, id)
  reopen(edit saved, tx.user_id, revision, field, reason)
  db.plates.put(id, saved)
  history.record(edit db, edit tx, id, :reopened(field, reason))
}

fn reopen(edit saved: Plate, user_id: Str, revision: Int, field: Field, reason: Reason) {
  saved.check_revision(revision)
  var lines = copy saved.lines
  :agreed(text) = saved.lines.get(field) else fail calls.invalid("That line is still open.")
  lines.set(field, :reopened(Doubt { text, by_id: user_id, reason }))
  saved.set_lines(lines)
}
