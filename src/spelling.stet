// What a relative sees of a plate, and how they answer.
import calls
import time
import server/backend { Tx, User }
import server/jobs
import ../share/dates { DateStyle }
import ../share/inscription { Field }
import ../share/occasions { Occasion }
import ./access
import ./account
import ./answers
import ./history
import ./notices
import ./plate { out_of_date, Plate }
import ./progress { ShownLine, Speller, Status }
import ./rules
import ./sealing { Envelopes }
import ./sending_spec
import ./state { State }
import ./turns { Turn }

// A plate, as one of its relatives sees it.
pub data Request {
  key id: Text,
  revision: Int,
  occasion: Occasion,
  date_style: DateStyle,
  message: Text,
  firing_day: time.Date?,
  painter: Text,
  status: Status,
  am_first: Bool,
  me: Speller,
  other: Speller,
  lines: List<ShownLine>,
  my_sealed: Map<Field, Text>,
  my_turn: Turn?,
}

export query mine(user: User, db: State) -> List<Request> {
  access.plates_to_spell(db, user.id).map(((id, plate)) => request(db, user, id, plate))
}

export query get(user: User, db: State, id: Text) -> Request {
  request(db, user, id, access.plate_to_spell(db, user.id, id))
}

pub fn request(db: State, user: User, id: Str, plate: Plate) -> Request {
  envelopes = db.envelopes_of(id)
  Request {
    id,
    revision: plate.revision,
    occasion: plate.occasion,
    date_style: plate.date_style,
    message: plate.order.message,
    firing_day: plate.order.firing_day,
    painter: account.name_of(db, plate.painter_id),
    status: progress.status(plate),
    am_first: user.id == plate.spellers.first,
    me: progress.speller(db, plate, envelopes, user.id),
    other: progress.speller(db, plate, envelopes, plate.spellers.other(user.id)),
    lines: progress.shown_lines(db, plate),
    my_sealed: sealing.own_answers(user, plate.fields, envelopes),
    my_turn: turns.of(user.id, plate, envelopes),
  }
}

// Seals each answer, or compares it with the other relative's if that has come. A comparison goes
// in the history, and whoever is next gets an email.
//
// `typed` has an answer for each line that waits for the user. `revision` is the one that they saw,
// so that an answer which arrives late can't count toward a later round.
export mutation send(
  edit db: State,
  edit tx: Tx,
  id: Text,
  revision: Int,
  typed: Map<Field, Text>,
) {
  // It's accepted just if it's valid, so the rules aren't kept by refusing everything.
  claim succeeds == sending_spec.is_valid(old db, old tx, id, revision, typed)

  // It saves what was typed in its lines and envelopes, and nowhere else.
  claim if succeeds {
    sending_spec.records_all(old db, db, id, old tx.user_id, typed)
  }

  claim if succeeds { sending_spec.changes_only_lines(old db, db, id) }
  claim sending_spec.leaves_others_alone(old db, db, id)
  claim sending_spec.adds_only_comparisons(old db, db, old tx, id)

  // If it only seals answers, it queues no email or other job that could carry them.
  claim if db.plates.row(id)?.revision == (old db).plates.row(id)?.revision {
    identical(tx, old tx)
  }

  // If it compares a line too, its emails follow from the plate alone, and not from what's sealed.
  claim never uses jobs.Queue.add except [notices.tell]
  claim if succeeds { sending_spec.tells_who_is_next(old db, db, id) }
  claim every notices.tell(_, user_id, plate_id, news) returned _ {
    plate_id == id and db.plates.row(id) is some(now) and sending_spec.is_due(now, user_id, news)
  }

  // An envelope is only opened for the other relative, so the caller's earlier ones stay shut.
  claim before sealing.answer(_, user_id) { user_id == old tx.user_id }

  var plate = access.plate_to_spell(db, tx.user_id, id)
  var envelopes = db.envelopes_of(id)
  plate.check_revision(revision)
  check_turn(turns.of(tx.user_id, plate, envelopes), typed)
  check_answers(plate, typed, tx.now)

  was = copy plate
  answer_each(edit plate, edit envelopes, tx.user_id, typed)
  has_compared = plate.fields.any(field => plate.line(field) != was.line(field))
  if has_compared { plate.revision += 1 }
  db.plates.put(id, plate)
  db.envelopes.put(id, envelopes)
  if has_compared { report_comparison(edit db, edit tx, id, was, plate) }
}

fn answer_each(
  edit plate: Plate,
  edit envelopes: Envelopes,
  user_id: Str,
  typed: Map<Field, Text>,
) {
  claim identical(plate, Plate { ..old plate, lines: plate.lines })
  claim every field: Field {
    sending_spec.records(
      old plate,
      plate,
      old envelopes,
      envelopes,
      user_id,
      field,
      typed.get(field),
    )
  }

  for field, text in typed {
    invariant identical(plate, Plate { ..old plate, lines: plate.lines })
    invariant every other: Field {
      so_far = if _rest.has(other) { none } else { typed.get(other) }
      sending_spec.records(old plate, plate, old envelopes, envelopes, user_id, other, so_far)
    }

    outcome = sealing.answer(plate.spellers, user_id, text, plate.line(field), envelopes.get(field))
    plate.lines[field] = outcome.line
    envelopes.set(field, outcome.envelope)
  }
}

fn report_comparison(edit db: State, edit tx: Tx, id: Str, was: Plate, now: Plate) {
  history.record_comparison(edit db, edit tx, id, was, now)
  if now.is_agreed() {
    notices.tell(edit tx, now.painter_id, id, :agreed)
  } else {
    notices.tell_relatives(edit tx, id, now, :your_turn)
  }
}

fn check_turn(awaited: Turn?, typed: Map<Field, Text>) {
  turn = awaited else fail calls.invalid("You've already sent your answers.")
  fits = typed.all((field, _) => turn.fields.has(field)) and turn.fields.all(it => typed.has(it))
  if not fits { fail calls.invalid(out_of_date) }
}

fn check_answers(plate: Plate, typed: Map<Field, Text>, now: Moment) {
  problems = plate.fields.filter_map(field => {
    why = try answers.problem(plate.occasion, field, try typed.get(field), now)
    calls.invalid(why, field: field.name())
  })

  if not problems.is_empty() { fail calls.invalid_fields(problems) }
}

// Discards the user's sealed answers, so that they can type them again.
export mutation take_back(edit db: State, edit tx: Tx, id: Text, revision: Int) {
  // State.rules keeps it from discarding the other relative's.
  claim succeeds
    == ((old db).plates.row(id) is some(saved)
      and rules.is_speller(saved, tx.user_id)
      and saved.stage == :open
      and saved.revision == revision)
  claim if succeeds {
    every field: Field { db.envelopes_of(id).get(field)?.owner != tx.user_id }
  }

  plate = access.plate_to_spell(db, tx.user_id, id)
  plate.check_revision(revision)
  db.envelopes.put(id, sealing.kept(db.envelopes_of(id), author_id => author_id != tx.user_id))
}
