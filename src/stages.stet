// Locking an inscription, and what may happen to a plate after that.
import calls
import server/backend { Staff, Tx }
import ./access
import ./history
import ./notices
import ./plate { Plate }
import ./state { State }

// `opened` is the revision that the painter read.
export mutation lock(painter: Staff, edit db: State, edit tx: Tx, id: Text, opened: Int) {
  claim if succeeds {
    (old db).plates.row(id) is some(was)
      and was.revision == opened
      and db.plates.row(id) == Plate { ..was, stage: :locked }
  }

  var plate = access.plate_to_manage(db, painter, tx, id)
  check_can_lock(plate, opened)
  plate.stage = :locked
  db.plates.put(id, plate)
  history.record(edit db, edit tx, id, :locked)
  notices.tell_relatives(edit tx, id, plate, :locked)
}

// The rules would all hold if every lock were refused, so this claims exactly when one isn't.
fn check_can_lock(plate: Plate, opened: Int) {
  spec is_agreed = every field in plate.fields { plate.line(field) is :agreed(_) }
  claim succeeds == (plate.stage == :open and is_agreed and plate.revision == opened)

  plate.check_open()
  if plate.revision != opened {
    fail calls.invalid("This inscription has changed since you opened it. Read it again first.")
  }

  if not plate.is_agreed() {
    fail calls.invalid("The relatives haven't agreed on every line yet.")
  }
}

export mutation mark_fired(painter: Staff, edit db: State, edit tx: Tx, id: Text) {
  var plate = access.plate_to_manage(db, painter, tx, id)
  match plate.stage {
    :open => fail calls.invalid("Lock the inscription before you fire the plate.")
    :canceled => fail calls.invalid("This plate has been canceled.")
    :fired => return
    :locked => plate.stage = :fired
  }

  db.plates.put(id, plate)
  history.record(edit db, edit tx, id, :fired)
}

export mutation cancel(painter: Staff, edit db: State, edit tx: Tx, id: Text) {
  var plate = access.plate_to_manage(db, painter, tx, id)
  match plate.stage {
    :fired => fail calls.invalid("This plate has already been fired.")
    :canceled => return
    :open | :locked => plate.stage = :canceled
  }

  db.plates.put(id, plate)
  history.record(edit db, edit tx, id, :canceled)
  notices.tell_relatives(edit tx, id, plate, :canceled)
  db.envelopes.remove(id)
}
