// Asking relatives to spell a plate.
import calls
import server/backend { After, Staff, Tx }
import server/members
import server/password_reset
import ./access
import ./account_mail
import ./history
import ./notices
import ./plate { Plate }
import ./roles { Role }
import ./state { database, State, UserName }
import ./turns

// Someone whom the painter wants to ask.
pub data Contact { name: UserName, email: Text }

// Returns their account's id, and invites them if they have no password yet. A refusal is shown at
// the form's `field`.
pub fn ask(edit db: State, edit tx: Tx, painter: Staff, contact: Contact, field: Str) -> Text {
  email = contact.email.trim()
  if tx.members.by_name(email) is some(member) {
    check_can_spell(member, field)
    if not member.invited { return member.id }
  }

  invitee = password_reset.invite(edit tx, email, members.as_staff(painter), database) catch error {
    if error.server_kind() is not :bad_name { fail error }
    fail calls.invalid("That isn't an email address.", field: field)
  }

  db.names.put(invitee.id, contact.name)
  invitee.id
}

// Tests the account that `ask` returned. A proof can't see what an invitation does to the accounts,
// so call this after a change's last `ask`.
pub fn check_account(tx: Tx, id: Str, field: Str) {
  check_can_spell(tx.members.get(id) else panic("`ask` found or added them"), field)
}

const disabled_account = "That account is disabled. You can enable it under People."

fn check_can_spell(member: members.Member, field: Str) {
  if member.disabled { fail calls.invalid(disabled_account, field: field) }

  // A painter can read every plate's history, so her answers wouldn't be independent.
  if member.role >= Role.painter.rank() {
    fail calls.invalid("That's a painter. Ask someone who knows the family.", field: field)
  }
}

pub fn check_is_asked(plate: Plate, user_id: Str) {
  if not plate.spellers.has(user_id) {
    fail calls.invalid("They're no longer asked to spell this plate.")
  }
}

data Reminder { id: Text, user_id: Text }

export mutation remind(_: Staff, id: Text, user_id: Text) -> After<Reminder, ()> {
  account_mail.check_can_send()
  After(Reminder { id, user_id })
}

Reminder is backend.Change {
  fn save(self, painter: Staff, edit db: State, edit tx: Tx) {
    plate = access.plate_to_manage(db, painter, tx, @id)
    plate.check_open()
    check_is_asked(plate, @user_id)
    if not turns.is_awaited(@user_id, plate, db.envelopes_of(@id)) {
      fail calls.invalid("They've already answered.")
    }

    member = tx.members.get(@user_id) else panic("nobody on an open plate is removed")
    if member.disabled { fail calls.invalid(disabled_account) }
    if member.invited {
      _ = password_reset.invite(edit tx, member.name, members.as_staff(painter), database)
    }

    notices.tell(edit tx, @user_id, @id, :your_turn)
    history.record(edit db, edit tx, @id, :reminded(history.person(db, tx, @user_id)))
  }
}

pub data Account { id: Text, email: Text, is_invited: Bool, is_disabled: Bool }

// The accounts of a plate's relatives. One whose invitation was deleted is left out.
export query accounts(painter: Staff, id: Text) -> List<Account> {
  spellers = access.studio_plate(database.state(), painter, id).spellers
  [spellers.first, spellers.second].filter_map(user_id => {
    member = try database.members().get(user_id)
    Account {
      id: member.id,
      email: member.name,
      is_invited: member.invited,
      is_disabled: member.disabled,
    }
  })
}
