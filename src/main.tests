// These tests run the real server on a simulated network, disk and clock.
import server/access_test { Customer }
import server/request_search
import server/scenarios { TestClient, anonymous, as_user }

with scenarios

fn with_server(scenario: fn()) { scenarios.run(main, scenario) }

fn sign_up(name: Str) -> TestClient {
  as_user(name).with_login(anonymous().post("/join", "name={name}&password={name}+password", :form))
}

fn log_in(name: Str) -> TestClient {
  as_user(name)
    .with_login(anonymous().post("/login", "name={name}&password={name}+password", :form))
}

// Twelve meters, with a stump in the middle.
const lawn = `{"title":"Lawn","length_cm":1200,"unusable":[{"from_cm":500,"to_cm":600}]}`

test "a steward marks out a bed" {
  with_server(() => {
    expect anonymous().post("/beds", lawn).status() == 401
    bed = sign_up("sam").post("/beds", lawn)
    expect bed.status() == 201
    expect bed.int_at("length_cm") == 1200 and bed.int_at("usable_cm") == 1100
    expect bed.json_at("unusable") == `[{"from_cm":500,"to_cm":600}]`
  })
}

test "a bed that can't exist is refused" {
  with_server(() => {
    sam = sign_up("sam")
    for (right, wrong, code) in [
      ("1200", "599", "past_the_end"),
      (`}]`, `},{"from_cm":599,"to_cm":700}]`, "overlapping"),
      (`500,"to_cm":600`, `0,"to_cm":1200`, "nothing_usable"),
    ] {
      refused = sam.post("/beds", lawn.replace(right, wrong))
      expect refused.status() == 400 and refused.text_at("error") == code
    }

    for (right, wrong) in [("1200", "1000001"), ("1200", "1200.5"), ("500", "-1"), ("500", "600")] {
      expect sam.post("/beds", lawn.replace(right, wrong)).status() == 400
    }
  })
}

fn set_up_customer(name: Str) -> Customer {
  (steward, spare) = (sign_up(name), log_in(name))
  _ = steward.post("/beds", lawn.replace("Lawn", name))
  Customer { people: [steward], leavers: [(spare, spare.new_request("POST", "/logout", ""))] }
}

test "each route keeps one garden from another" {
  set_time_limit(5m)
  access_test.run(with_server, set_up_customer)
}

test "no sequence of requests breaks a rule, panics or gets a 500" (seed: request_search.Seed) {
  request_search.run(with_server, seed, set_up_customer)
}
