// These tests break each rule in `State.rules` on purpose. The mutations never do, so nothing else
// would notice if a rule were weakened or removed.

fn sample_plate() -> Plate {
  order = plate.Order { name: "De Vries", message: "For the new baby" }
  spellers = plate.Spellers { first: "ann", second: "bo" }
  Plate { occasion: :birth, order, painter_id: "marit", spellers }
}

// Returns the rule that `user_id` would break by this edit. Marit is the only painter.
fn broken_rule(before: State, user_id: Str, make_edit: fn(edit State)) -> Text? {
  role = if user_id == "marit" { Role.painter } else { Role.relative }
  var after = copy before, tx = saved_state.fake_tx(user_id, Moment.epoch(), role.rank())
  make_edit(edit after)
  saved_state.run_rules(before, after, edit tx)
  tx.broken_rule.map(rule => "{rule}")
}

test "only a painter can set someone else's name" {
  expect broken_rule(State {}, each("ann", "marit"), db => db.names.put("ann", "Ann")) is none
  expect broken_rule(State {}, "bo", db => db.names.put("ann", "Ann")) is not none
}

test "only a painter starts a plate" {
  expect broken_rule(State {}, "marit", db => db.plates.put("1", sample_plate())) is none
  expect broken_rule(State {}, "ann", db => db.plates.put("1", sample_plate())) is not none
}
