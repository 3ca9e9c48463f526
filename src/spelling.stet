// What a relative sees of a plate, and how they answer.
import calls
import time
import unicode
import server/backend { Tx, User }
import server/jobs
import ../share/dates { DateStyle }
import ../share/inscription { Field }
import ../share/occasions { Occasion }
import ./access
import ./account
import ./answers
import ./events { Event }
import ./history
import ./notices
import ./plate { out_of_date, Plate }
import ./progress { ShownLine, Speller, Status }
import ./rules
import ./sealing { Envelopes }
import ./sending_spec { Slot }
import ./state { State }
import ./turns { Turn }

// A plate, as one of its relatives sees it.
pub data Request {
  key id: Text,
  revision: Int,
  occasion: Occasion,
  date_style: DateStyle,
  message: Text,
  firing_day: time.Date?,
  painter: Text,
  status: Status,
  am_first: Bool,
  me: Speller,
  other: Speller,
  lines: List<ShownLine>,
  my_sealed: Map<Field, Text>,
  my_turn: Turn?,
}

export query mine(user: User, db: State) -> List<Request> {
  access.plates_to_spell(db, user.id).map(((id, plate)) => request(db, user, id, plate))
}

export query get(user: User, db: State, id: Text) -> Request {
  request(db, user, id, access.plate_to_spell(db, user.id, id))
}

pub fn request(db: State, user: User, id: Str, plate: Plate) -> Request {
  envelopes = db.envelopes_of(id)
  Request {
    id,
    revision: plate.revision,
    occasion: plate.occasion,
    date_style: plate.date_style,
    message: plate.order.message,
    firing_day: plate.order.firing_day,
    painter: account.name_of(db, plate.painter_id),
    status: progress.status(plate),
    am_first: user.id == plate.spellers.first,
    me: progress.speller(db, plate, envelopes, user.id),
    other: progress.speller(db, plate, envelopes, plate.spellers.other(user.id)),
    lines: progress.shown_lines(db, plate),
    my_sealed: sealing.own_answers(user, plate.fields, envelopes),
    my_turn: turns.of(user.id, plate, envelopes),
  }
}

// `typed` has an answer for each line that waits for the user. `revision` is the one that they saw,
// so that an answer which arrives late can't count toward a later round.
export mutation send(
  edit db: State,
  edit tx: Tx,
  id: Text,
  revision: Int,
  typed: Map<Field, Text>,
) {
  // A line that this call settles says what the caller typed. State.rules covers the other
  // relative.
  claim if succeeds and (old db).plates.row(id) is some(was) and db.plates.row(id) is some(now) {
    every field: Field {
      if now.line(field) is :agreed(text) and was.line(field) != :agreed(text) {
        typed.get(field) is some(answer) and text == unicode.trim(answer)
      }
    }
  }

  // It's accepted just if it's valid, so the rules aren't kept by refusing everything.
  claim succeeds
    == ((old db).plates.row(id) is some(was)
      and sending_spec.is_valid(
        was,
        (old db).envelopes_of(id),
        old tx.user_id,
        revision,
        typed,
        old tx.now,
      ))

  // What it seals, agrees or disputes is what the caller typed, and it leaves the other lines
  // alone.
  claim if succeeds and (old db).plates.row(id) is some(was) {
    db.plates.row(id) is some(now) and every field: Field {
      sending_spec.records(
        was,
        old tx.user_id,
        typed.get(field),
        Slot { line: was.line(field), envelope: (old db).envelopes_of(id).get(field) },
        Slot { line: now.line(field), envelope: db.envelopes_of(id).get(field) },
      )
    }
  }

  // An answer is saved nowhere else on the plate.
  claim if succeeds and (old db).plates.row(id) is some(was) and db.plates.row(id) is some(now) {
    now == Plate { ..was, lines: now.lines, revision: now.revision }
      and now.revision == was.revision + (if rules.has_same_lines(was, now) { 0 } else { 1 })
  }

  // The history only gets lines as they are on the plate, under the relatives' own names and
  // addresses.
  claim if succeeds and (old db).plates.row(id) is some(was) and db.plates.row(id) is some(now) {
    every key: (Text, Text) {
      db.history.row(key) == (old db).history.row(key)
        or (db.history.row(key) is some(Event { at: _, by, what: :compared(first, second, lines) })
          and by == history.person(old db, old tx, old tx.user_id)
          and first == history.person(old db, old tx, was.spellers.first)
          and second == history.person(old db, old tx, was.spellers.second)
          and every compared in lines { compared.line == now.line(compared.field) })
    }
  }

  claim every key: (Text, Text) {
    (old db).history.row(key) is none or db.history.row(key) == (old db).history.row(key)
  }

  // If it only seals answers, it queues no email or other job that could carry them.
  claim if db.plates.row(id)?.revision == (old db).plates.row(id)?.revision {
    identical(tx, old tx)
  }

  // If it compares one line and seals another, the emails that it queues follow from the plate
  // alone, so they can't carry or hint at what's sealed.
  claim never uses jobs.Queue.add except [notices.tell]
  claim every notices.tell(_, user_id, plate_id, news) returned _ {
    plate_id == id and db.plates.row(id) is some(now) and sending_spec.is_due(now, user_id, news)
  }

  claim if succeeds and (old db).plates.row(id) is some(was) and db.plates.row(id) is some(now) {
    if rules.has_same_lines(was, now) {
      notices.tell never called
    } else if now.is_agreed() {
      notices.tell.calls.size == 1
    } else {
      notices.tell.calls.size == 2
        and notices.tell(user_id: now.spellers.first) called
        and notices.tell(user_id: now.spellers.second) called
    }
  }

  // An envelope is only opened for the other relative, so the caller's earlier ones stay shut.
  claim before sealing.answer(_, user_id) { user_id == old tx.user_id }

  claim identical(db.names, (old db).names)
  claim db.plates.differs_only_at((old db).plates, id)
  claim db.envelopes.differs_only_at((old db).envelopes, id)

  var plate = access.plate_to_spell(db, tx.user_id, id)
  var envelopes = db.envelopes_of(id)
  plate.check_revision(revision)
  check_turn(tx.user_id, plate, envelopes, typed)
  check_answers(plate, typed, tx.now)

  was = copy plate
  answer_each(edit plate, edit envelopes, tx.user_id, typed)
  has_compared = plate.fields.any(field => plate.line(field) != was.line(field))
  if has_compared { plate.revision += 1 }
  db.plates.put(id, plate)
  db.envelopes.put(id, envelopes)
  if has_compared { report_comparison(edit db, edit tx, id, was, plate) }
}

fn answer_each(
  edit plate: Plate,
  edit envelopes: Envelopes,
  user_id: Str,
  typed: Map<Field, Text>,
) {
  claim identical(plate, Plate { ..old plate, lines: plate.lines })
  claim every field: Field {
    sending_spec.records(
      old plate,
      user_id,
      typed.get(field),
      Slot { line: (old plate).line(field), envelope: (old envelopes).get(field) },
      Slot { line: plate.line(field), envelope: envelopes.get(field) },
    )
  }

  for field, text in typed {
    invariant identical(plate, Plate { ..old plate, lines: plate.lines })
    invariant every other: Field {
      sending_spec.records(
        old plate,
        user_id,
        if _rest.has(other) { none } else { typed.get(other) },
        Slot { line: (old plate).line(other), envelope: (old envelopes).get(other) },
        Slot { line: plate.line(other), envelope: envelopes.get(other) },
      )
    }

    outcome = sealing.answer(plate.spellers, user_id, text, plate.line(field), envelopes.get(field))
    plate.lines[field] = outcome.line
    envelopes.set(field, outcome.envelope)
  }
}

fn report_comparison(edit db: State, edit tx: Tx, id: Str, was: Plate, now: Plate) {
  history.record_comparison(edit db, edit tx, id, was, now)
  if now.is_agreed() {
    notices.tell(edit tx, now.painter_id, id, :agreed)
  } else {
    notices.tell_relatives(edit tx, id, now, :your_turn)
  }
}

fn check_turn(user_id: Str, plate: Plate, envelopes: Envelopes, typed: Map<Field, Text>) {
  claim succeeds == sending_spec.is_their_turn(plate, envelopes, user_id, typed)

  turn =
    turns.of(user_id, plate, envelopes) else fail calls.invalid("You've already sent your answers.")
  fits = typed.all((field, _) => turn.fields.has(field)) and turn.fields.all(it => typed.has(it))
  if not fits { fail calls.invalid(out_of_date) }
}

fn check_answers(plate: Plate, typed: Map<Field, Text>, now: Moment) {
  problems = plate.fields.filter_map(field => {
    why = try answers.problem(plate.occasion, field, try typed.get(field), now)
    calls.invalid(why, field: field.name())
  })

  if not problems.is_empty() { fail calls.invalid_fields(problems) }
}

// Discards the user's sealed answers, so that they can type them again.
export mutation take_back(edit db: State, edit tx: Tx, id: Text, revision: Int) {
  // State.rules keeps it from discarding the other relative's.
  claim succeeds
    == ((old db).plates.row(id) is some(saved)
      and rules.is_speller(saved, tx.user_id)
      and saved.stage == :open
      and saved.revision == revision)
  claim if succeeds {
    every field: Field { db.envelopes_of(id).get(field)?.owner != tx.user_id }
  }

  plate = access.plate_to_spell(db, tx.user_id, id)
  plate.check_revision(revision)
  db.envelopes.put(id, sealing.kept(db.envelopes_of(id), author_id => author_id != tx.user_id))
}
