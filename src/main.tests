// These tests try every route, and find a new one by themselves. The other scenes are in scenes/,
// by subject.
import server/access_test { Customer }
import server/request_search
import server/scenarios
import ./scenes/garden {
  close_for, delete_account, faucet, hand_in, join, lawn, log_in, mark_out, Plan, sign_up,
  sunny_end,
}

with scenarios

pub fn with_server(scenario: fn()) { scenarios.run(main, scenario) }

fn set_up_customer(name: Str) -> Customer {
  (steward, spare, household) = (sign_up(name), log_in(name), sign_up("{name}-household"))
  mover = sign_up("{name}-mover")
  for is_closed in [true, false] {
    bed = mark_out(steward, [steward, household], Plan { ..lawn, title: name })
    hand_in(steward, bed, sunny_end)
    hand_in(household, bed, faucet)
    expect join(mover, steward, bed).status() == 200
    expect steward.delete("{bed}/households/{name}-mover").status() == 204
    if is_closed {
      expect close_for(steward, bed, [name, "{name}-household"]).status() == 200
    }
  }

  expect delete_account(mover).status() == 204
  Customer {
    people: [steward, household],
    leavers: [(spare, spare.new_request("POST", "/logout", ""))],
  }
}

test "each route keeps one garden from another" {
  set_time_limit(5m)

  // An invitation works for whoever has it.
  access_test.run(with_server, set_up_customer, [:shared_input("POST /households", "invitation")])
}

test "no sequence of requests breaks a rule, panics or gets a 500" (seed: request_search.Seed) {
  set_time_limit(5m)
  request_search.run(with_server, seed, set_up_customer)
}
