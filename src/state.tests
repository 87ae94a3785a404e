// These tests break each rule in `State.rules` on purpose. The routes never do, so nothing else
// would notice if a rule were weakened or removed.

fn bed_of(steward: Str) -> Bed {
  Bed { title: "Lawn", steward, border: Border { length_cm: 100, unusable: [] } }
}

// Returns whether the rules let `user_id` make this edit to `before`.
fn is_allowed(before: State, user_id: Str, make_edit: fn(edit State)) -> Bool {
  var after = copy before, tx = saved_state.fake_tx(user_id, Moment.epoch())
  make_edit(edit after)
  saved_state.run_rules(before, after, edit tx)
  tx.broken_rule is none
}

test "a bed's steward is whoever marked it out" {
  expect is_allowed(State {}, "sam", state => state.beds.put("lawn", bed_of("sam")))
  expect not is_allowed(State {}, "ann", state => state.beds.put("lawn", bed_of("sam")))
}

test "a steward has at most 1,000 beds" {
  count = each(1_000, 1_001)
  is_saved = is_allowed(State {}, "sam", state => {
    for i in 0..count { state.beds.put("{i}", bed_of("sam")) }
  })

  expect is_saved == (count == 1_000)
}
