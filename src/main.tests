// These tests run the real server on a simulated network, disk and clock.
import tasks
import server/access_test { Customer }
import server/request_search
import server/scenarios { Reply, TestClient, anonymous, as_user }
import server/two_worlds

with scenarios

fn with_server(scenario: fn()) { scenarios.run(main, scenario) }

fn sign_up(name: Str) -> TestClient {
  as_user(name).with_login(anonymous().post("/join", "name={name}&password={name}+password", :form))
}

fn log_in(name: Str) -> TestClient {
  as_user(name)
    .with_login(anonymous().post("/login", "name={name}&password={name}+password", :form))
}

// Twelve meters, with a stump in the middle.
const lawn = `{"title":"Lawn","length_cm":1200,"unusable":[{"from_cm":500,"to_cm":600}]}`

test "a steward marks out a bed" {
  with_server(() => {
    expect anonymous().post("/beds", lawn).status() == 401
    bed = sign_up("sam").post("/beds", lawn)
    expect bed.status() == 201
    expect bed.int_at("length_cm") == 1200 and bed.int_at("usable_cm") == 1100
    expect bed.json_at("unusable") == `[{"from_cm":500,"to_cm":600}]`
  })
}

test "a bed that can't exist is refused" {
  with_server(() => {
    sam = sign_up("sam")
    for (right, wrong, code) in [
      ("1200", "599", "past_the_end"),
      (`}]`, `},{"from_cm":599,"to_cm":700}]`, "overlapping"),
      (`500,"to_cm":600`, `0,"to_cm":1200`, "nothing_usable"),
    ] {
      refused = sam.post("/beds", lawn.replace(right, wrong))
      expect refused.status() == 400 and refused.text_at("error") == code
    }

    for (right, wrong) in [("1200", "1000001"), ("1200", "1200.5"), ("500", "-1"), ("500", "600")] {
      expect sam.post("/beds", lawn.replace(right, wrong)).status() == 400
    }
  })
}

fn join(household: TestClient, steward: TestClient, bed: Str) -> Reply {
  household.post("/households", steward.get("{bed}/invitation").body)
}

// Has the steward mark out a bed that these households then join, and returns its path.
fn mark_out(steward: TestClient, households: [TestClient], plan: Str = lawn) -> Text {
  bed = "/beds/{steward.post("/beds", plan).text_at("id")}"
  for household in households { expect join(household, steward, bed).status() == 200 }
  bed
}

test "only the steward and the households see a bed" {
  with_server(() => {
    (sam, ann, eve) = (sign_up("sam"), sign_up("ann"), sign_up("eve"))
    bed = mark_out(sam, [ann])
    for client in [sam, ann] {
      expect client.get(bed).text_at("steward") == "sam"
      expect client.get(bed).text_at("households.0.name") == "ann"
      expect client.get("/beds").int_at("beds.size") == 1
    }

    expect ann.get("{bed}/invitation").status() == 403
    expect eve.post("/households", `{"invitation":""}`).status() == 404
    expect eve.get(bed).status() == 404 and eve.get("/beds").int_at("beds.size") == 0
  })
}

test "beds are listed once each, newest first, in pages" {
  with_server(() => {
    sam = sign_up("sam")
    for title in ["North", "East", "South"] {
      _ = mark_out(sam, [sam], lawn.replace("Lawn", title))
    }

    first = sam.get("/beds?limit=2")
    expect first.text_at("beds.0.title") == "South" and first.text_at("beds.1.title") == "East"
    rest = sam.get("/beds?from={first.text_at("next")}")
    expect rest.int_at("beds.size") == 1 and rest.json_at("next") == "null"
  })
}

test "a household that joins twice is listed once" {
  with_server(() => {
    (sam, ann) = (sign_up("sam"), sign_up("ann"))
    expect sam.get(mark_out(sam, [ann, ann])).int_at("households.size") == 1
  })
}

test "when two households race for the last usable centimeter, one gets it" {
  with_server(() => {
    (sam, rivals) = (sign_up("sam"), [sign_up("ann"), sign_up("bo")])
    bed = mark_out(sam, [], `{"title":"Pot","length_cm":9,"unusable":[{"from_cm":0,"to_cm":8}]}`)
    statuses = simulate(only: [], () => tasks.map_index(2, i => join(rivals[i], sam, bed).status()))
    expect statuses.sorted() == [200, 409]
  })
}

const sunny_end = `{"parts":[{"from_cm":0,"to_cm":300,"points":100}]}`

const faucet =
  `{"parts":[{"from_cm":0,"to_cm":1000,"points":30},{"from_cm":1000,"to_cm":1200,"points":70}]}`

fn hand_in(household: TestClient, bed: Str, sheet: Str) {
  expect household.put("{bed}/points", sheet).status() == 204
}

test "a household hands in its points, and may change its mind" {
  with_server(() => {
    (sam, ann) = (sign_up("sam"), sign_up("ann"))
    bed = mark_out(sam, [ann])
    expect ann.get("{bed}/points").status() == 404
    expect sam.get(bed).json_at("households") == `[{"name":"ann","has_points":false}]`
    for sheet in [sunny_end, faucet] {
      hand_in(ann, bed, sheet)
      expect ann.get("{bed}/points").body == sheet
    }

    expect sam.get(bed).json_at("households") == `[{"name":"ann","has_points":true}]`
    expect sam.get("{bed}/points").status() == 403
    expect sam.put("{bed}/points", faucet).status() == 403
  })
}

test "points that don't fit the bed are refused, and the earlier ones stand" {
  with_server(() => {
    sam = sign_up("sam")
    bed = mark_out(sam, [sam])
    hand_in(sam, bed, sunny_end)
    for (wrong, code) in [
      (faucet.replace("1200", "1201"), "past_the_end"),
      (faucet.replace(`"to_cm":1000`, `"to_cm":1001`), "overlapping"),
      (sunny_end.replace(`0,"to_cm":300`, `500,"to_cm":600`), "nothing_usable"),
    ] {
      refused = sam.put("{bed}/points", wrong)
      expect refused.status() == 400 and refused.text_at("error") == code
    }

    for (right, wrong) in [("100", "0"), ("100", "-5"), ("100", "1000001"), ("300", "0")] {
      expect sam.put("{bed}/points", sunny_end.replace(right, wrong)).status() == 400
    }

    expect sam.put("{bed}/points", `{"parts":[]}`).status() == 400
    expect sam.get("{bed}/points").body == sunny_end
  })
}

// This runs in two worlds, where Ann's points differ. The others then try every route, and must be
// sent the same in both.
test "nobody else can tell where Ann put her points" {
  two_worlds.run(with_server, worlds => {
    (sam, ann, bo) = (sign_up("sam"), sign_up("ann"), sign_up("bo"))
    bed = mark_out(sam, [ann, bo])
    _ = worlds.secretly_either(
      owner: ann,
      outsiders: [sam, bo, sign_up("eve"), anonymous()],
      () => ann.put("{bed}/points", sunny_end),
      () => ann.put("{bed}/points", faucet),
    )
  })
}

fn set_up_customer(name: Str) -> Customer {
  (steward, spare, household) = (sign_up(name), log_in(name), sign_up("{name}-household"))
  bed = mark_out(steward, [steward, household], lawn.replace("Lawn", name))
  hand_in(steward, bed, sunny_end)
  hand_in(household, bed, faucet)
  Customer {
    people: [steward, household],
    leavers: [(spare, spare.new_request("POST", "/logout", ""))],
  }
}

test "each route keeps one garden from another" {
  set_time_limit(5m)

  // An invitation works for whoever has it.
  access_test.run(with_server, set_up_customer, [:shared_input("POST /households", "invitation")])
}

test "no sequence of requests breaks a rule, panics or gets a 500" (seed: request_search.Seed) {
  request_search.run(with_server, seed, set_up_customer)
}
