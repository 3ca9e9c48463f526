// These tests break each rule in `State.rules` on purpose. The mutations never do, so nothing else
// would notice if a rule were weakened or removed.
import server/private_rows { Private }
import ../share/inscription { Extra }
import ./events { Person }
import ./plate { Dispute, Doubt, Line, Order, Spellers }

fn blank_plate() -> Plate {
  order = Order { name: "De Vries", message: "For the new baby" }
  spellers = Spellers { first: "ann", second: "bo" }
  Plate { occasion: :birth, order, painter_id: "marit", spellers }
}

// Ann and Bo have agreed on all but the place, for which Ann has sealed "Delft".
fn nearly_agreed() -> State {
  var db = State {}, saved = blank_plate()
  saved.lines = Map.of([Field.first_name, :second_name, :date], it => (it, Line.agreed("Zoë")))
  db.plates.put("1", saved)
  seal(edit db, "ann", "Delft")
  db
}

fn seal(edit db: State, author_id: Str, text: Str, field: Field = :place) {
  var envelopes = Envelopes {}
  envelopes.set(field, Private(author_id, Text(text)))
  db.envelopes.put("1", envelopes)
}

fn revise(edit db: State, change: fn(edit Plate)) {
  var saved = db.plates.get("1") else never
  change(edit saved)
  saved.revision += 1
  db.plates.put("1", saved)
}

fn settle_place(edit db: State, line: Line) {
  revise(edit db, saved => saved.lines[:place] = line)
  db.envelopes.remove("1")
}

// Returns the rule that `user_id` would break by this edit. Marit is a painter, and others have
// `role`.
fn broken(
  user_id: Str,
  before: State = nearly_agreed(),
  role: Role = :relative,
  make_edit: fn(edit State),
) -> Text? {
  rank = if user_id == "marit" { Role.painter.rank() } else { role.rank() }
  broken_in(saved_state.fake_tx(user_id, Moment.epoch(), rank), before, make_edit)
}

// The ids of some accounts, since only someone who has one can be asked to spell.
data Accounts { cy: Text, di: Text, painter: Text, admin: Text }

// Like `broken`, for an edit in which Marit asks someone.
fn broken_by_asking(before: State = at_stage(:open), make_edit: fn(edit State, Accounts)) -> Text? {
  var tx = saved_state.fake_tx("marit", Moment.epoch(), Role.painter.rank())
  accounts = Accounts {
    cy: new_account(edit tx, "cy", :relative),
    di: new_account(edit tx, "di", :relative),
    painter: new_account(edit tx, "els", :painter),
    admin: new_account(edit tx, "fem", :admin),
  }

  broken_in(tx, before, db => make_edit(edit db, accounts))
}

fn broken_in(take tx: saved_state.Tx, before: State, make_edit: fn(edit State)) -> Text? {
  var after = copy before
  make_edit(edit after)
  saved_state.run_rules(before, after, edit tx)
  tx.broken_rule.map(rule => "{rule.text()}")
}

fn new_account(edit tx: saved_state.Tx, name: Str, role: Role) -> Text {
  id = copy members.add_account(edit tx, "{name}@example.com", members.no_password(), database).id
  members.set_role(edit tx, id, role.rank(), members.allowed_by_app(), database)
  id
}

fn start_plate(edit db: State, first: Str, second: Str) {
  db.plates.put("2", Plate { ..blank_plate(), spellers: Spellers { first, second } })
}

// Gives the plate these relatives, and blank lines.
fn start_over(edit db: State, first: Str, second: Str) {
  revise(edit db, saved => {
    saved.spellers = Spellers { first, second }
    saved.lines = blank_plate().lines
  })
}

test "only a painter can set someone else's name" {
  expect broken(each("ann", "marit"), db => db.names.put("ann", "Ann")) is none
  expect broken("bo", db => db.names.put("ann", "Ann")) is not none
}

test "only a painter starts a plate or manages it" {
  rule = "only a painter starts a plate or manages it"
  expect broken_by_asking((db, ids) => start_plate(edit db, ids.cy, ids.di)) is none
  expect broken("ann", db => db.plates.put("2", blank_plate())) == rule
  expect broken("marit", db => db.plates.put("2", db.plates.get("1") else never)) == rule
  expect broken("marit", db => db.plates.put("2", Plate { ..blank_plate(), stage: :locked }))
    == rule
  expect broken("marit", db => db.plates.remove("1")) == rule
  expect broken("ann", db => revise(edit db, saved => saved.order.name = "Mine")) == rule
  expect broken("mal", db => revise(edit db, _ => {})) == rule
}

test "a relative who has become a painter can answer on their own plate, but not manage it" {
  (rule, role) = ("only a painter starts a plate or manages it", each(Role.painter, Role.admin))
  (open, locked) = (at_stage(:open), at_stage(:locked))
  expect broken("bo", role: role, db => settle_place(edit db, :agreed("Delft"))) is none
  expect move("bo", open, :locked, role) == rule and move("bo", open, :canceled, role) == rule
  expect move("bo", locked, :fired, role) == rule and move("cy", open, :locked, role) is none
  expect broken("bo", role: role, db => revise(edit db, it => it.date_style = :digits)) == rule
  expect broken("bo", before: open, role: role, db => start_over(edit db, "bo", "ann")) == rule
}

test "a painter isn't asked to spell" {
  rule = "a painter isn't asked to spell"
  expect broken_by_asking((db, ids) => start_over(edit db, ids.cy, "bo")) is none
  expect broken_by_asking((db, ids) => start_plate(edit db, ids.painter, ids.cy)) == rule
  expect broken_by_asking((db, ids) => start_plate(edit db, ids.cy, ids.admin)) == rule
  expect broken_by_asking((db, ids) => start_over(edit db, ids.admin, "bo")) == rule
  expect broken_by_asking((db, ids) => start_over(edit db, "ann", ids.painter)) == rule
  expect broken_by_asking((db, _) => start_over(edit db, "ann", "has no account")) == rule
}

test "nobody answers in another's name" {
  rule = "nobody answers in another's name"
  expect broken("ann", db => seal(edit db, "ann", "Gouda")) is none
  expect broken(each("bo", "marit"), db => seal(edit db, "ann", "Gouda")) == rule
  expect broken("marit", db => seal(edit db, "marit", "Gouda")) == rule
  expect broken("ann", db => seal(edit db, "ann", "Zoe", :first_name)) == rule

  expect broken("ann", before: State {}, db => seal(edit db, "ann", "Gouda")) == rule

  // Bo's answer for one line can wait beside Ann's for another.
  expect broken("bo", before: first_entry("ann"), db => {
    _ = db.envelopes.update("1", sealed => sealed.set(:date, Private("bo", Text("03-02-2027"))))
  }) is none

  var canceled = nearly_agreed()
  cancel(edit canceled)
  expect broken("ann", before: canceled, db => seal(edit db, "ann", "Gouda")) == rule
}

// Nothing has been compared, and this relative has sealed a place.
fn first_entry(author_id: Str) -> State {
  var db = State {}
  db.plates.put("1", blank_plate())
  seal(edit db, author_id, "Delft")
  db
}

// They've differed on the place, and Ann has sealed the same answer again.
fn retyping() -> State {
  var db = nearly_agreed()
  settle_place(edit db, :disputed(Dispute { first: "Delft", second: "Gouda", tries: 1 }))
  seal(edit db, "ann", "Delft")
  db
}

fn discard(edit db: State) { db.envelopes.remove("1") }

fn cancel(edit db: State) { revise(edit db, saved => saved.stage = :canceled) }

test "nobody discards another's answer at will" {
  rule = "nobody discards another's answer at will"
  expect broken("ann", db => discard(edit db)) is none
  expect broken(each("bo", "marit", "mal", ""), db => discard(edit db)) == rule
  expect broken("bo", db => seal(edit db, "bo", "Gouda")) == rule

  // A comparison has to show on the plate, even if it comes out as the last one did.
  expect broken("bo", before: retyping(), db => discard(edit db)) == rule
  expect broken("marit", db => {
    cancel(edit db)
    discard(edit db)
  }) is none

  // Replacing Bo ends Ann's answer only if something has been compared.
  expect broken_by_asking(before: nearly_agreed(), (db, ids) => {
    start_over(edit db, "ann", ids.cy)
    discard(edit db)
  }) is none

  expect broken_by_asking(before: first_entry("ann"), (db, ids) => {
    start_over(edit db, "ann", ids.cy)
    discard(edit db)
  }) == rule

  expect broken_by_asking(before: first_entry("bo"), (db, ids) => {
    start_over(edit db, "ann", ids.cy)
    discard(edit db)
  }) is none
}

test "a sealed answer doesn't outlast what it was for" {
  rule = "a sealed answer doesn't outlast what it was for"
  (anns, bos, later) = (first_entry("ann"), first_entry("bo"), nearly_agreed())
  expect broken_by_asking(before: anns, (db, ids) => start_over(edit db, "ann", ids.cy)) is none
  expect broken_by_asking(before: bos, (db, ids) => start_over(edit db, "ann", ids.cy)) == rule
  expect broken_by_asking(before: later, (db, ids) => start_over(edit db, "ann", ids.cy)) == rule
  expect broken("marit", db => cancel(edit db)) == rule

  // Nor may a newcomer find an answer that was somehow left in their name.
  with_cy = Plate { ..blank_plate(), spellers: Spellers { first: "ann", second: "cy" } }
  left = first_entry("cy").envelopes_of("1")
  expect not rules.leaves_no_stale_answer(blank_plate(), with_cy, left)
}

test "a line is only settled by a new answer from each relative" {
  rule = "a line is only settled by a new answer from each relative"
  expect broken("bo", db => settle_place(edit db, :agreed("Delft"))) is none
  expect broken("bo", db => settle_place(edit db, :agreed("Gouda"))) == rule
  expect broken(each("ann", "marit"), db => settle_place(edit db, :agreed("Delft"))) == rule
  expect broken("bo", db => revise(edit db, saved => saved.lines[:place] = :agreed("Delft")))
    == rule
  expect broken("marit", db => revise(edit db, saved => saved.lines[:date] = :agreed("1"))) == rule

  dispute = Dispute { first: "Delft", second: "Gouda", tries: 1 }
  expect broken("bo", db => settle_place(edit db, :disputed(dispute))) is none
  forged = each(Dispute { ..dispute, first: "Breda" }, Dispute { ..dispute, second: "Delft" })
  expect broken("bo", db => settle_place(edit db, :disputed(forged))) == rule
}

test "a dispute has each answer on its author's side, whoever goes first" {
  rule = "a line is only settled by a new answer from each relative"
  dispute = Dispute { first: "Gouda", second: "Delft", tries: 1 }
  swapped = Dispute { first: "Delft", second: "Gouda", tries: 1 }
  (anns, bos) = (first_entry("ann"), first_entry("bo"))
  expect broken("ann", before: bos, db => settle_place(edit db, :disputed(dispute))) is none
  expect broken("ann", before: bos, db => settle_place(edit db, :disputed(swapped))) == rule
  expect broken("bo", before: anns, db => settle_place(edit db, :disputed(dispute))) == rule
}

test "an agreed line isn't overwritten, even if an answer was left sealed for it" {
  var before = at_stage(:open)
  seal(edit before, "ann", "Gouda")
  expect broken("bo", before: before, db => settle_place(edit db, :agreed("Gouda")))
    == "a line is only settled by a new answer from each relative"
}

test "a line is only reopened in one's own name, with what had been agreed" {
  doubt = Doubt { text: "Zoë", by_id: "ann", reason: "Not sure" }
  expect broken("ann", db => revise(edit db, saved => saved.lines[:date] = :reopened(doubt)))
    is none
  forged = each(Doubt { ..doubt, text: "Zoe" }, Doubt { ..doubt, by_id: "bo" })
  expect broken("ann", db => revise(edit db, saved => saved.lines[:date] = :reopened(forged)))
    is not none
}

test "every change to an inscription raises its revision" {
  rule = "every change to an inscription raises its revision"
  expect broken("bo", db => {
    settle_place(edit db, :agreed("Delft"))
    _ = db.plates.update("1", saved => saved.revision = 0)
  }) == rule

  var blank = State {}
  blank.plates.put("1", blank_plate())
  for edited in [
    Plate { ..blank_plate(), occasion: :wedding },
    Plate { ..blank_plate(), date_style: :digits },
    Plate { ..blank_plate(), spellers: Spellers { first: "bo", second: "ann" } },
    Plate { ..blank_plate(), revision: -1 },  // A later change could then repeat a revision.
  ] {
    expect broken("marit", before: blank, db => db.plates.put("1", edited)) == rule
  }
}

fn at_stage(stage: plate.Stage) -> State {
  var db = nearly_agreed()
  settle_place(edit db, :agreed("Delft"))
  revise(edit db, saved => saved.stage = stage)
  db
}

fn move(user_id: Str, before: State, to: plate.Stage, role: Role = :relative) -> Text? {
  broken(user_id, before: before, role: role, db => revise(edit db, saved => saved.stage = to))
}

test "a plate is agreed, then locked, then fired" {
  rule = "a plate is agreed, then locked, then fired"
  expect move("marit", at_stage(:open), :locked) is none
  expect move("ann", at_stage(:open), :locked) is not none
  expect move("marit", nearly_agreed(), :locked) == rule
  expect move("marit", at_stage(each(:open, :canceled)), :fired) == rule
  expect move("marit", at_stage(each(:locked, :fired, :canceled)), :open) == rule
  expect move("marit", at_stage(:fired), :canceled) == rule
  expect move("marit", at_stage(each(:fired, :canceled)), :locked) == rule

  var disputed = retyping()
  discard(edit disputed)
  expect move("marit", disputed, :locked) == rule
}

test "a locked inscription never changes" {
  (rule, locked) = ("a locked inscription never changes", at_stage(each(:locked, :fired)))
  doubt = Doubt { text: "Zoë", by_id: "ann", reason: "Not sure" }
  expect broken(
    "ann",
    before: locked,
    db => revise(edit db, saved => saved.lines[:date] = :reopened(doubt)),
  ) == rule
  expect broken(
    "marit",
    before: locked,
    db => revise(edit db, saved => saved.date_style = :english),
  ) == rule
  expect broken("marit", before: locked, db => revise(edit db, saved => saved.order.name = "Paid"))
    is none
}

test "an inscription doesn't change as it's locked, or once it's canceled" {
  (from, to): (plate.Stage, plate.Stage) = each((:open, :locked), (:canceled, :canceled))
  expect broken("marit", before: at_stage(from), db => revise(edit db, saved => {
    saved.stage = to
    saved.date_style = :english
  })) == "a locked inscription never changes"
}

test "every line is blank when a newcomer takes over" {
  expect broken_by_asking((db, ids) => start_over(edit db, "ann", ids.cy)) is none
  expect broken("ann", db => start_over(edit db, "ann", "cy"))
    == "only a painter starts a plate or manages it"
  expect broken_by_asking((db, ids) => {
    revise(edit db, saved => saved.spellers = Spellers { first: "ann", second: ids.cy })
  }) == "every line is blank when a newcomer takes over"

  // A dispute would show them the leaver's answer.
  expect broken_by_asking((db, ids) => {
    start_over(edit db, "ann", ids.cy)
    revise(edit db, saved => saved.lines[:place] =
      :disputed(Dispute { first: "A", second: "B", tries: 1 }))
  }) == "every line is blank when a newcomer takes over"
}

test "a plate keeps its occasion" {
  before = each(first_entry("ann"), at_stage(:open))
  expect broken("marit", before: before, db => revise(edit db, saved => saved.occasion = :wedding))
    == "a plate keeps its occasion"
}

test "the history is only ever added to" {
  event = Event {
    at: Moment.epoch(),
    by: Person { name: "Marit", email: "marit@example.com" },
    what: :locked,
  }

  var before = nearly_agreed()
  before.history.put(("1", "a"), event)
  expect broken("marit", before: before, db => db.history.put(("1", "b"), event)) is none
  expect broken("marit", before: before, db => db.history.remove(("1", "a"))) is not none
  expect broken("marit", before: before, db => db.history.put(("1", "a"), Event {
    ..event,
    by: Person { ..event.by, name: "Bo" },
  })) is not none
}

// ## Extra lines

fn weight(number: Int = 1, label: Str = "Weight") -> Field {
  :extra(Extra { number, label, kind: :weight })
}

fn add_line(edit db: State, field: Field) {
  revise(edit db, saved => {
    saved.fields.push(field)
    saved.extras_added += 1
  })
}

// The original four are agreed, and Ann has sealed a weight.
fn weighed() -> State {
  var db = at_stage(:open)
  add_line(edit db, weight())
  seal(edit db, "ann", "3450", weight())
  db
}

test "the original lines stay, and an added one is new" {
  rule = "the original lines stay, and an added one is new"
  open = at_stage(:open)
  expect broken("marit", db => add_line(edit db, weight())) is none
  expect broken("marit", db => add_line(edit db, weight(each(0, 2)))) == rule
  expect broken("marit", before: weighed(), db => add_line(edit db, weight(1, "Mass"))) == rule
  expect broken("marit", before: weighed(), db => revise(edit db, it => it.extras_added = 0))
    == rule
  expect broken("marit", before: open, db => revise(edit db, it => it.fields.truncate(3))) == rule
  expect broken("marit", db => {
    add_line(edit db, weight())
    revise(edit db, saved => saved.lines[weight()] = :agreed("3450"))
  }) == rule

  expect broken_by_asking((db, ids) => {
    start_plate(edit db, ids.cy, ids.di)
    _ = db.plates.update("2", saved => saved.fields.truncate(3))
  }) == rule
}

test "only a painter adds a line, to an open plate, and that raises its revision" {
  expect broken("ann", role: each(:relative, :painter), db => add_line(edit db, weight()))
    == "only a painter starts a plate or manages it"
  expect broken("marit", before: at_stage(:locked), db => add_line(edit db, weight()))
    == "a locked inscription never changes"
  expect broken("marit", db => {
    add_line(edit db, weight())
    _ = db.plates.update("1", saved => saved.revision = 0)
  }) == "every change to an inscription raises its revision"
}

fn settle_weight(edit db: State, grams: Str) {
  revise(edit db, saved => saved.lines[weight()] = :agreed(grams))
  discard(edit db)
}

test "an extra line is held to the rules on answering and locking" {
  (before, from_both) = (weighed(), "a line is only settled by a new answer from each relative")
  expect broken("bo", before: before, db => settle_weight(edit db, "3450")) is none
  expect broken("bo", before: before, db => settle_weight(edit db, "3540")) == from_both
  expect broken("ann", before: before, db => settle_weight(edit db, "3450")) == from_both
  expect broken("marit", before: before, db => discard(edit db))
    == "nobody discards another's answer at will"
  expect move("marit", before, :locked) == "a plate is agreed, then locked, then fired"

  // Nor can an answer lie in wait for a line that the plate doesn't have yet.
  expect broken("ann", before: before, db => seal(edit db, "ann", "3450", weight(2)))
    == "nobody answers in another's name"
}

test "a newcomer gets the same lines" {
  expect broken_by_asking((db, ids) => {
    start_over(edit db, "ann", ids.cy)
    revise(edit db, saved => saved.fields.reverse())
  }) == "every line is blank when a newcomer takes over"
}

fn remove_line(edit db: State, field: Field) {
  revise(edit db, saved => saved.fields.retain(other => other != field))
}

test "removing a line discards its sealed answer, and no other" {
  var before = weighed()
  add_line(edit before, weight(2, "Twin's weight"))
  expect broken("marit", before: before, db => {
    remove_line(edit db, weight())
    discard(edit db)
  }) is none

  expect broken("marit", before: before, db => remove_line(edit db, weight()))
    == "a sealed answer doesn't outlast what it was for"
  expect broken("marit", before: before, db => {
    remove_line(edit db, weight(2, "Twin's weight"))
    discard(edit db)
  }) == "nobody discards another's answer at will"

  expect broken("bo", before: before, db => {
    remove_line(edit db, weight())
    discard(edit db)
  }) == "only a painter starts a plate or manages it"
}

test "a line that was removed can't come back as the same line" {
  var before = weighed()
  remove_line(edit before, weight())
  discard(edit before)
  expect broken("marit", before: before, db => add_line(edit db, weight(2))) is none
  expect broken("marit", before: before, db => add_line(edit db, weight(1)))
    == "the original lines stay, and an added one is new"
}

test "moving a line changes the inscription, and takes no answer with it" {
  expect broken("marit", db => revise(edit db, saved => saved.fields.reverse())) is none
  expect broken("marit", db => _ = db.plates.update("1", saved => saved.fields.reverse()))
    == "every change to an inscription raises its revision"
  expect broken("ann", db => revise(edit db, saved => saved.fields.reverse()))
    == "only a painter starts a plate or manages it"
  expect broken(
    "marit",
    before: at_stage(:locked),
    db => revise(edit db, it => it.fields.reverse()),
  ) == "a locked inscription never changes"
  expect broken("marit", db => {
    revise(edit db, saved => saved.fields.reverse())
    discard(edit db)
  }) == "nobody discards another's answer at will"
}
