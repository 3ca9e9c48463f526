// Asking someone else, when a relative doesn't answer or their address was wrong.
import calls { Seen }
import server/backend { After, Staff, Tx }
import ./access
import ./account_mail
import ./asking { Contact }
import ./history
import ./notices
import ./plate { Spellers }
import ./sealing
import ./state { State }

data Replacement { id: Text, revision: Int, leaver_id: Text, newcomer: Contact }

export mutation replace(
  _: Staff,
  id: Text,
  seen: Seen<Int>,
  leaver_id: Text,
  newcomer: Contact,
) -> After<Replacement, ()> {
  account_mail.check_can_send()
  After(Replacement { id, revision: seen.value, leaver_id, newcomer })
}

Replacement is backend.Change {
  fn save(self, painter: Staff, edit db: State, edit tx: Tx) {
    var plate = access.plate_to_manage(db, painter, tx, @id)
    plate.check_revision(@revision)
    asking.check_is_asked(plate, @leaver_id)
    newcomer_id = asking.ask(edit db, edit tx, painter, @newcomer, "email")
    asking.check_account(tx, newcomer_id, "email")
    if plate.spellers.has(newcomer_id) {
      fail calls.invalid("They're already asked to spell this plate.", field: "email")
    }

    // Until something has been compared, the other relative's sealed answers are still a whole
    // entry that nobody has seen, so they needn't type it again.
    if plate.is_blank() {
      stayer_id = plate.spellers.other(@leaver_id)
      db.envelopes.put(@id, sealing.kept(db.envelopes_of(@id), author_id => author_id == stayer_id))
    } else {
      db.envelopes.remove(@id)
    }

    plate.spellers = with_newcomer(plate.spellers, @leaver_id, newcomer_id)
    plate.lines.clear()
    plate.revision += 1
    db.plates.put(@id, plate)
    notices.tell_relatives(edit tx, @id, plate, :your_turn)
    history.record(
      edit db,
      edit tx,
      @id,
      :replaced(history.person(db, tx, @leaver_id), history.person(db, tx, newcomer_id)),
    )
  }
}

fn with_newcomer(spellers: Spellers, leaver_id: Str, newcomer_id: Str) -> Spellers {
  if leaver_id == spellers.first {
    Spellers { first: newcomer_id, second: spellers.second }
  } else {
    Spellers { first: spellers.first, second: newcomer_id }
  }
}
