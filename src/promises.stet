// Promises that compare several calls. Nothing calls these functions, which are only here to be
// proved.
import unicode
import server/backend { Now, Staff, Tx, User }
import server/members { Member }
import server/private_rows { Private }
import server/store
import ../share/inscription { Field }
import ./access
import ./history
import ./notices { News }
import ./orders
import ./plate { Line, Plate, Reason, Spellers }
import ./progress
import ./reopening
import ./sealing { Envelopes }
import ./sheet
import ./spelling
import ./state { State, UserName }
import ./studio
import ./turns

// Whichever relative goes first, one answer changes nothing on the plate. With the second, the line
// is agreed just if the two match apart from surrounding spaces, and it then says what both typed.
pub fn agreed_just_if_same(
  spellers: Spellers,
  user_id: Str,
  line: Line,
  one: Str,
  two: Str,
) -> Bool {
  claim result

  if not spellers.has(user_id) { return true }
  sealed = sealing.answer(spellers, user_id, one, line, none)
  compared = sealing.answer(spellers, spellers.other(user_id), two, sealed.line, sealed.envelope)
  sealed.line == line and match compared.line {
    :agreed(text) => text == unicode.trim(one) and text == unicode.trim(two)
    :disputed(_) => unicode.trim(one) != unicode.trim(two)
    else => false
  }
}

// What's in someone else's envelope makes no difference to what a relative is shown of any plate.
pub fn relative_sees_no_sealed_answer(
  edit db: State,
  user: User,
  asked_id: Text,
  secret: Secret,
) -> ProofOnly<Bool> fails nothing {
  claim result

  spec earlier = db
  before = outcome(() => spelling.get(user, db, asked_id))
  if not change_answer(edit db, user.id, secret) { return proof_only(true) }
  proof if db.plates.row(asked_id) is some(plate) {
    same_request(earlier, db, user, asked_id, plate)
  }

  after = outcome(() => spelling.get(user, db, asked_id))
  proof_only(identical(before, after))
}

// Nor does it make any difference to what a painter is shown of a plate, or on its sheet.
pub fn painter_sees_no_sealed_answer(
  edit db: State,
  painter: Staff,
  asked_id: Text,
  secret: Secret,
) -> ProofOnly<Bool> fails nothing {
  claim result

  spec earlier = db
  overview = outcome(() => studio.get(painter, db, asked_id))
  to_paint = outcome(() => sheet.get(painter, db, asked_id))
  if not change_answer(edit db, painter.id, secret) { return proof_only(true) }
  proof if db.plates.row(asked_id) is some(plate) {
    same_turn(earlier.envelopes_of(asked_id), db.envelopes_of(asked_id), plate)
  }

  overview_after = outcome(() => studio.get(painter, db, asked_id))
  to_paint_after = outcome(() => sheet.get(painter, db, asked_id))
  proof_only(identical(overview, overview_after) and identical(to_paint, to_paint_after))
}

// Nor to the list of plates that a relative is asked to spell.
pub fn relatives_list_has_no_sealed_answer(
  edit db: State,
  user: User,
  secret: Secret,
) -> ProofOnly<Bool> fails nothing {
  claim result

  spec earlier = db
  before = outcome(() => spelling.mine(user, db))
  if not change_answer(edit db, user.id, secret) { return proof_only(true) }
  prove identical(access.plates_to_spell(earlier, user.id), access.plates_to_spell(db, user.id))
  prove every row in access.plates_to_spell(db, user.id) {
    identical(
      spelling.request(earlier, user, row.0, row.1),
      spelling.request(db, user, row.0, row.1),
    )
  } by {
    same_request(earlier, db, user, row.0, row.1)
  }

  after = outcome(() => spelling.mine(user, db))
  proof_only(identical(before, after))
}

// Nor to the studio's list, which has all that a painter can search.
pub fn studios_list_has_no_sealed_answer(
  edit db: State,
  painter: Staff,
  now: Now,
  secret: Secret,
) -> ProofOnly<Bool> fails nothing {
  claim result

  spec earlier = db
  before = outcome(() => studio.list(painter, db, now))
  if not change_answer(edit db, painter.id, secret) { return proof_only(true) }
  after = outcome(() => studio.list(painter, db, now))
  prove identical(access.studio_plates(earlier, painter), access.studio_plates(db, painter))
  spec today = orders.studio_day(now)
  prove every row in access.studio_plates(db, painter) {
    identical(studio.summary(earlier, row.0, row.1, today), studio.summary(db, row.0, row.1, today))
  } by {
    same_turn(earlier.envelopes_of(row.0), db.envelopes_of(row.0), row.1)
  }

  proof_only(identical(before, after))
}

// Nor to any plate's history.
pub fn history_has_no_sealed_answer(
  edit db: State,
  painter: Staff,
  asked_id: Text,
  secret: Secret,
) -> ProofOnly<Bool> fails nothing {
  claim result

  before = outcome(() => history.of_plate(painter, db, asked_id))
  if not change_answer(edit db, painter.id, secret) { return proof_only(true) }
  after = outcome(() => history.of_plate(painter, db, asked_id))
  proof_only(identical(before, after))
}

// Nor to any email about a plate, even one to the answer's author.
pub fn email_has_no_sealed_answer(
  edit db: State,
  site_url: Href,
  member: Member,
  about_id: Text,
  news: News,
  secret: Secret,
) -> ProofOnly<Bool> fails nothing {
  claim result

  before = notices.compose(db, site_url, member, about_id, news)
  if not change_answer(edit db, none, secret) { return proof_only(true) }
  after = notices.compose(db, site_url, member, about_id, news)
  proof_only(identical(before, after))
}

// Whether a send is refused, and with what words, doesn't depend on what someone else has sealed.
// So nobody can try a guess without its counting as their answer.
pub fn refused_send_tells_nothing(
  edit db: State,
  edit tx: Tx,
  edit same_tx: Tx,
  id: Text,
  revision: Int,
  typed: Map<Field, Text>,
  secret: Secret,
) -> ProofOnly<Bool> fails nothing {
  claim result

  if same_tx.user_id != tx.user_id or same_tx.now != tx.now { return proof_only(true) }

  var one = copy db
  if not change_answer(edit db, tx.user_id, secret) { return proof_only(true) }
  proof if db.plates.row(id) is some(plate) {
    same_turn(one.envelopes_of(id), db.envelopes_of(id), plate)
  }

  // allow(lost-edit): only the replies are compared.
  before = outcome(() => spelling.send(edit one, edit tx, id, revision, typed))
  after = outcome(() => spelling.send(edit db, edit same_tx, id, revision, typed))
  proof_only(identical(before, after))
}

// A line that a relative reopens is shown as a relative's doing, and one that a painter reopens as
// a painter's, whatever anyone is called.
pub fn reopened_line_says_who(
  edit db: State,
  edit tx: Tx,
  painter: Staff?,
  id: Text,
  revision: Int,
  field: Field,
  reason: Reason,
  take later_names: store.Table<Text, UserName>,
) -> Bool fails nothing {
  claim result

  match painter {
    some(staff) => reopening.by_painter(staff, edit db, edit tx, id, revision, field, reason)
    none => reopening.by_relative(edit db, edit tx, id, revision, field, reason)
  } catch _ {
    return true
  }

  db.names = later_names
  db.plates.get(id) is some(reopened)
    and reopened.fields.has(field)
    and progress.verdict(db, reopened, field) is :reopened(objection)
    and objection.is_by_painter == (painter is not none)
}

pub data Secret { plate_id: Text, field: Field, text: Text }

// Puts another text in an envelope. Returns false if there's none, or it's the reader's own.
fn change_answer(edit db: State, reader_id: Str?, secret: Secret) -> Bool {
  claim identical(db, State { ..old db, envelopes: db.envelopes })
  claim every id: Text {
    every field: Field {
      (was, now) = ((old db).envelopes_of(id).get(field), db.envelopes_of(id).get(field))
      now?.owner == was?.owner and (was?.owner != reader_id or identical(now, was))
    }
  }

  var envelopes = db.envelopes_of(secret.plate_id)
  author_id = copy (envelopes.get(secret.field)?.owner else return false)
  if author_id == reader_id { return false }
  envelopes.set(secret.field, Private(author_id, secret.text))
  db.envelopes.put(secret.plate_id, envelopes)
  true
}

// Whose turn it is only depends on whose the envelopes are.
proof fn same_turn(one: Envelopes, other: Envelopes, plate: Plate) {
  require every field: Field { one.get(field)?.owner == other.get(field)?.owner }
  claim every user_id: Text {
    identical(turns.of(user_id, plate, one), turns.of(user_id, plate, other))
      and turns.is_awaited(user_id, plate, one) == turns.is_awaited(user_id, plate, other)
  }

  prove every user_id: Text {
    identical(
      plate.fields.filter(field => turns.waits_for(user_id, plate, one, field)),
      plate.fields.filter(field => turns.waits_for(user_id, plate, other, field)),
    )
  }
}

// A relative's view only depends on that, and on what's in their own.
proof fn same_request(earlier: State, db: State, user: User, id: Text, plate: Plate) {
  require identical(db.names, earlier.names)
  require every field: Field {
    (was, now) = (earlier.envelopes_of(id).get(field), db.envelopes_of(id).get(field))
    now?.owner == was?.owner and (was?.owner != user.id or identical(now, was))
  }

  claim if spelling.request(earlier, user, id, plate) returns before {
    if spelling.request(db, user, id, plate) returns after { identical(before, after) }
  }

  (one, other) = (earlier.envelopes_of(id), db.envelopes_of(id))
  same_turn(one, other, plate)
  prove identical(
    sealing.own_answers(user, plate.fields, one),
    sealing.own_answers(user, plate.fields, other),
  )
}

type Outcome<T, E> = replied(T) | refused(E)

fn outcome<T, E>(query: fn() -> T fails E) -> Outcome<T, E> {
  :replied(query() catch failure { return :refused(failure) })
}
