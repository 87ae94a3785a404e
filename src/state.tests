// These tests break each rule in `State.rules` on purpose. The routes never do, so nothing else
// would notice if a rule were weakened or removed.

import ./border { Cm, Span }
import ./valuation { Bid }

fn bed_of(steward: Str) -> Bed {
  Bed {
    title: "Lawn",
    steward,
    border: Border { length_cm: 100, unusable: [] },
    invitation: "come",
  }
}

fn sealed_by(owner: Str, points: valuation.Points = 1) -> Private<Opinion> {
  Private(owner, Opinion { bids: [Bid { span: Span { from_cm: 0, to_cm: 100 }, points }] })
}

fn lawn() -> Bed { Bed { ..bed_of("sam"), households: ["ann", "bo"] } }

// Sam's lawn, for which Ann has handed in her points and Bo hasn't.
fn open_lawn() -> State {
  var state = State {}
  state.beds.put("lawn", lawn())
  state.opinions.put(("lawn", "ann"), sealed_by("ann"))
  state
}

// Returns whether the rules let `user_id` make this edit to `before`.
fn is_allowed(before: State, user_id: Str, make_edit: fn(edit State)) -> Bool {
  var after = copy before, tx = saved_state.fake_tx(user_id, Moment.epoch())
  make_edit(edit after)
  saved_state.run_rules(before, after, edit tx)
  tx.broken_rule is none
}

fn may_save(before: State, user_id: Str, bed: Bed) -> Bool {
  is_allowed(before, user_id, state => state.beds.put("lawn", bed))
}

test "a bed's steward is whoever marked it out" {
  expect is_allowed(State {}, "sam", state => state.beds.put("lawn", bed_of("sam")))
  expect not is_allowed(State {}, "ann", state => state.beds.put("lawn", bed_of("sam")))
}

test "only a household can add itself to a bed" {
  var before = State {}
  before.beds.put("lawn", bed_of("sam"))
  joined = Bed { ..bed_of("sam"), households: ["ann"] }
  expect is_allowed(before, "ann", state => state.beds.put("lawn", joined))
  expect not is_allowed(before, "sam", state => state.beds.put("lawn", joined))
  expect not is_allowed(State {}, "sam", state => state.beds.put("lawn", joined))
}

test "a bed keeps its steward, title and measurements" {
  expect may_save(open_lawn(), "sam", Bed { ..lawn(), invitation: "new" })
  expect not may_save(open_lawn(), "ann", Bed { ..lawn(), steward: "ann" })
  expect not may_save(open_lawn(), "sam", Bed { ..lawn(), title: "Yard" })
  shorter = Border { length_cm: 99, unusable: [] }
  expect not may_save(open_lawn(), "sam", Bed { ..lawn(), border: shorter })
  expect not may_save(open_lawn(), "sam", Bed { ..lawn(), plantable_cm: 2 })
  expect not may_save(open_lawn(), "sam", Bed { ..lawn(), snap_cm: 1 })
}

test "only the steward can replace the invitation" {
  user = each("sam", "ann", "eve")
  expect may_save(open_lawn(), user, Bed { ..lawn(), invitation: "new" }) == (user == "sam")
}

test "a household is listed once" {
  user = each("cy", "ann")
  joined = Bed { ..lawn(), households: ["ann", "bo", user] }
  expect may_save(open_lawn(), user, joined) == (user == "cy")
}

test "points are only kept for a bed's households" {
  user = each("bo", "sam")
  expect is_allowed(open_lawn(), user, state => state.opinions.put(("lawn", user), sealed_by(user)))
    == (user == "bo")
  expect not is_allowed(open_lawn(), "sam", state => state.beds.remove("lawn"))
  expect not may_save(open_lawn(), "ann", Bed { ..lawn(), households: ["bo"] })
}

test "a member has a part in at most 200 beds" {
  count = each(200, 201)
  is_saved = is_allowed(State {}, "sam", state => {
    for i in 0..count {
      state.beds.put("{i}", Bed { ..bed_of("sam"), invitation: "{i}" })
    }
  })

  expect is_saved == (count == 200)
}

test "only a household can hand in or change its points" {
  key = ("lawn", "ann")
  expect is_allowed(open_lawn(), "ann", state => state.opinions.put(key, sealed_by("ann", 2)))
  expect not is_allowed(open_lawn(), "sam", state => state.opinions.put(key, sealed_by("ann", 2)))
  expect not is_allowed(open_lawn(), "sam", state => state.opinions.remove(key))
  expect not is_allowed(open_lawn(), "ann", state => state.opinions.put(key, sealed_by("sam")))
}

fn close(edit state: State) {
  stretches = [
    Stretch { household: "ann", span: Span { from_cm: 0, to_cm: 50 } },
    Stretch { household: "bo", span: Span { from_cm: 50, to_cm: 100 } },
  ]
  expect state.beds.update("lawn", bed => { bed.stretches = copy stretches })
}

test "only its steward closes a bed, with everyone's points" {
  var ready = open_lawn()
  expect not is_allowed(ready, "sam", close)
  ready.opinions.put(("lawn", "bo"), sealed_by("bo"))
  expect is_allowed(ready, "sam", close)
  expect not is_allowed(ready, "ann", close)
}

fn may_close(stretches: [(Str, Cm, Cm)]) -> Bool {
  var ready = open_lawn()
  ready.opinions.put(("lawn", "bo"), sealed_by("bo"))
  may_save(ready, "sam", Bed {
    ..lawn(),
    stretches: stretches.map(((household, from_cm, to_cm)) => Stretch {
      household,
      span: Span { from_cm, to_cm },
    }),
  })
}

test "the stretches cover the bed, one for each household" {
  expect may_close([("bo", 0, 50), ("ann", 50, 100)])
  expect not may_close([])
  expect not may_close([("ann", 0, 51), ("bo", 50, 100)])
  expect not may_close([("ann", 0, 49), ("bo", 50, 100)])
  expect not may_close([("ann", 1, 50), ("bo", 50, 100)])
  expect not may_close([("ann", 0, 50), ("bo", 50, 99)])
  expect not may_close([("ann", 0, 50), ("bo", 50, 101)])
  expect not may_close([("ann", 0, 100)])
  expect not may_close([("ann", 0, 50), ("ann", 50, 100)])
}

test "a closed bed never changes, and nor do its points" {
  var closed = open_lawn()
  close(edit closed)
  expect not is_allowed(closed, "sam", state => state.beds.put("lawn", bed_of("sam")))
  expect not may_save(closed, "sam", lawn())
  expect not is_allowed(closed, "sam", state => state.beds.remove("lawn"))
  expect not is_allowed(closed, "sam", state => state.remove_bed("lawn"))
  expect not is_allowed(
    closed,
    "ann",
    state => state.opinions.put(("lawn", "ann"), sealed_by("ann", 2)),
  )
}

test "only the steward can remove an open bed, or someone else from it" {
  user = each("sam", "ann", "bo")
  expect is_allowed(open_lawn(), user, state => state.remove_bed("lawn")) == (user == "sam")
  expect is_allowed(open_lawn(), user, state => state.remove_household("lawn", "ann"))
    == (user != "bo")
}

test "a bed's points go with it, and no other bed's do" {
  var state = open_lawn()
  state.opinions.put(("lawn2", "ann"), sealed_by("ann"))
  state.remove_bed("lawn")
  expect state.opinions.all().keys() == [("lawn2", "ann")]
}

test "a removed member's points go, and a closed bed goes with its last household" {
  var state = open_lawn()
  state.opinions.put(("lawn", "bo"), sealed_by("bo"))
  close(edit state)
  for (member, beds_left, opinions_left) in [("sam", 1, 2), ("ann", 1, 1), ("bo", 0, 0)] {
    var tx = saved_state.fake_tx(member, Moment.epoch())
    state.remove_member(edit tx, member)
    expect state.beds.size() == beds_left and state.opinions.size() == opinions_left
  }
}
