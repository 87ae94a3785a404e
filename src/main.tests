// These tests run the real server on a simulated network, disk and clock.
import json
import server/access_test { Customer }
import server/request_search
import server/scenarios { anonymous, stored_rows, wait }
import ./scenes/garden {
  all_for, all_of_it, ann_and_bo, anywhere, close, close_for, delete_account, faucet, hand_in, join,
  lawn, log_in, mark_out, plain_lawn, Plan, ready_bed, send_plan, sign_up, span, sunny_end,
  ten_meters,
}

with scenarios

pub fn with_server(scenario: fn()) { scenarios.run(main, scenario) }

test "a steward marks out a bed" {
  with_server(() => {
    expect send_plan(anonymous(), lawn).status() == 401
    bed = send_plan(sign_up("sam"), lawn)
    expect bed.status() == 201
    expect bed.int_at("length_cm") == 1200 and bed.int_at("usable_cm") == 1100
    expect bed.json_at("unusable") == `[{"from_cm":500,"to_cm":600}]`
  })
}

// The plan's JSON, with any JSON at all in one field.
fn with_field(plan: Plan, name: Str, value: Str) -> Text {
  var fields = json.decode<Map<Text, json.RawJson>>(json.encode(plan))
  fields[name] = json.decode<json.RawJson>(value)
  json.encode(fields)
}

test "a bed that can't exist is refused" {
  with_server(() => {
    sam = sign_up("sam")
    for (wrong, code) in [
      (Plan { ..lawn, length_cm: 599 }, "past_the_end"),
      (Plan { ..lawn, unusable: [span(500, 600), span(599, 700)] }, "overlapping"),
      (Plan { ..lawn, unusable: [span(0, 1200)] }, "nothing_usable"),
    ] {
      refused = send_plan(sam, wrong)
      expect refused.status() == 400 and refused.text_at("error") == code
    }

    for wrong in [
      Plan { ..lawn, length_cm: 1_000_001 },
      Plan { ..lawn, unusable: [span(-1, 600)] },
      Plan { ..lawn, unusable: [span(600, 600)] },
    ] {
      expect send_plan(sam, wrong).status() == 400
    }

    expect sam.post("/beds", with_field(lawn, "length_cm", "1200.5")).status() == 400
  })
}

test "only the steward and the households see a bed" {
  with_server(() => {
    (sam, ann, eve) = (sign_up("sam"), sign_up("ann"), sign_up("eve"))
    bed = mark_out(sam, [ann])
    for client in [sam, ann] {
      expect client.get(bed).text_at("steward") == "sam"
      expect client.get(bed).text_at("households.0.name") == "ann"
      expect client.get("/beds").int_at("beds.size") == 1
    }

    expect ann.get("{bed}/invitation").status() == 403
    expect eve.post("/households", `{"invitation":""}`).status() == 404
    expect eve.get(bed).status() == 404 and eve.get("/beds").int_at("beds.size") == 0
  })
}

test "beds are listed once each, newest first, in pages" {
  with_server(() => {
    sam = sign_up("sam")
    for title in ["North", "East", "South"] { _ = mark_out(sam, [sam], Plan { ..lawn, title }) }

    first = sam.get("/beds?limit=2")
    expect first.text_at("beds.0.title") == "South" and first.text_at("beds.1.title") == "East"
    rest = sam.get("/beds?from={first.text_at("next")}")
    expect rest.int_at("beds.size") == 1 and rest.json_at("next") == "null"
  })
}

test "only the steward can delete a bed" {
  with_server(() => {
    (sam, ann) = (sign_up("sam"), sign_up("ann"))
    bed = mark_out(sam, [ann])
    hand_in(ann, bed, sunny_end)
    expect ann.delete(bed).status() == 403
    expect sam.delete(bed).status() == 204
    expect ann.get("{bed}/points").status() == 404 and ann.get("/beds").int_at("beds.size") == 0
  })
}

test "deleting an account ends its part in open beds, and moves nobody's stretch" {
  with_server(() => {
    (sam, ann) = (sign_up("sam"), sign_up("ann"))
    (closed, joined, stewarded) =
      (mark_out(ann, [sam, ann]), mark_out(sam, [ann]), mark_out(ann, [sam]))
    for household in [sam, ann] { hand_in(household, closed, anywhere) }
    stretches = close(ann, closed).json_at("stretches")
    share = sam.get("{closed}/share").body

    expect delete_account(ann).status() == 204
    wait(1m)
    expect sam.get(joined).json_at("households") == "[]" and sam.get(stewarded).status() == 404

    // Someone who takes the name gets nothing of hers.
    expect sign_up("ann").get(closed).status() == 404
    expect sam.get(closed).json_at("stretches") == stretches.replace(`"ann"`, "null")
    expect sam.get("{closed}/share").body == share
  })
}

// Ann's rows are deleted by a later change than her account, so Sam's request can come in between.
test "a household that has just deleted its account gets no stretch" {
  has_points = each(true, false)
  with_server(() => {
    (sam, ann) = (sign_up("sam"), sign_up("ann"))
    bed = mark_out(sam, [sam, ann])
    hand_in(sam, bed, anywhere)
    if has_points { hand_in(ann, bed, anywhere) }
    closed = simulate(only: [], () => {
      expect delete_account(ann).status() == 204
      close(sam, bed)
    })

    expect closed.json_at("stretches") == all_for("sam", 1100)
  })
}

test "the invitation of a steward who has just deleted its account lets nobody in" {
  with_server(() => {
    (sam, ann) = (sign_up("sam"), sign_up("ann"))
    invitation = sam.get("{mark_out(sam, [])}/invitation").body
    joined = simulate(only: [], () => {
      expect delete_account(sam).status() == 204
      ann.post("/households", invitation)
    })

    expect joined.status() == 404
  })
}

test "whatever fails, a deleted account's points and open beds go too" {
  with_server(() => {
    (sam, ann) = (sign_up("sam"), sign_up("ann"))
    (joined, stewarded) = (mark_out(sam, [ann]), mark_out(ann, [sam]))
    hand_in(ann, joined, sunny_end)
    hand_in(sam, stewarded, faucet)
    reply = simulate(() => {
      deleted = delete_account(ann)
      wait(1s)
      deleted
    })

    wait(1m)
    is_deleted = ann.get("/beds").status() == 401
    if reply.end is :status(204) { expect is_deleted }
    expect stored_rows("opinions").size == if is_deleted { 0 } else { 2 }
    expect sam.get(joined).int_at("households.size") == if is_deleted { 0 } else { 1 }
    expect sam.get(stewarded).status() == if is_deleted { 404 } else { 200 }
  })
}

fn set_up_customer(name: Str) -> Customer {
  (steward, spare, household) = (sign_up(name), log_in(name), sign_up("{name}-household"))
  mover = sign_up("{name}-mover")
  for is_closed in [true, false] {
    bed = mark_out(steward, [steward, household], Plan { ..lawn, title: name })
    hand_in(steward, bed, sunny_end)
    hand_in(household, bed, faucet)
    expect join(mover, steward, bed).status() == 200
    expect steward.delete("{bed}/households/{name}-mover").status() == 204
    if is_closed {
      expect close_for(steward, bed, [name, "{name}-household"]).status() == 200
    }
  }

  expect delete_account(mover).status() == 204
  Customer {
    people: [steward, household],
    leavers: [(spare, spare.new_request("POST", "/logout", ""))],
  }
}

test "each route keeps one garden from another" {
  set_time_limit(5m)

  // An invitation works for whoever has it.
  access_test.run(with_server, set_up_customer, [:shared_input("POST /households", "invitation")])
}

test "no sequence of requests breaks a rule, panics or gets a 500" (seed: request_search.Seed) {
  set_time_limit(5m)
  request_search.run(with_server, seed, set_up_customer)
}

test "a bed takes 100 unusable parts, and no more" {
  with_server(() => {
    sam = sign_up("sam")
    stumps = List.filled_by(101, i => span(2 * i, 2 * i + 1))
    expect send_plan(sam, Plan { ..lawn, unusable: copy stumps[..100] }).int_at("usable_cm") == 1100
    expect send_plan(sam, Plan { ..lawn, unusable: stumps }).status() == 400
    expect sam.get("/beds").int_at("beds.size") == 1
  })
}

test "a member with 200 beds can't mark out or join another" {
  with_server(() => {
    (sam, ann) = (sign_up("sam"), sign_up("ann"))
    others_bed = mark_out(ann, [])
    own_beds = List.filled_by(200, _ => mark_out(sam, []))
    expect send_plan(sam, lawn).status() == 409
    expect join(sam, ann, others_bed).status() == 409
    expect join(sam, sam, own_beds[0]).status() == 200

    expect sam.delete(own_beds[0]).status() == 204
    expect join(sam, ann, others_bed).status() == 200
  })
}

test "plantable_cm is a whole number from 1 to the usable centimeters, and 1 if it's left out" {
  with_server(() => {
    sam = sign_up("sam")
    for wrong in ["0", "901", "60.5", `"wide"`, `"60"`, "-1", "null", "true", "1000001"] {
      expect sam.post("/beds", with_field(ten_meters, "plantable_cm", wrong)).status() == 400
    }

    expect sam.get("/beds").int_at("beds.size") == 0
    expect send_plan(sam, ten_meters).int_at("plantable_cm") == 1
    for plantable_cm in [1, 900] {
      created = send_plan(sam, Plan { ..ten_meters, plantable_cm })
      expect created.status() == 201 and created.int_at("plantable_cm") == plantable_cm
      expect sam.get("/beds/{created.text_at("id")}").body == created.body
    }
  })
}

test "snap_cm is a whole number from 0 to 100, and 0 if it's left out" {
  with_server(() => {
    sam = sign_up("sam")
    for wrong in ["-1", "101", "2.5", "null", `"near"`, `"30"`, "true"] {
      expect sam.post("/beds", with_field(lawn, "snap_cm", wrong)).status() == 400
    }

    expect sam.get("/beds").int_at("beds.size") == 0
    expect send_plan(sam, lawn).int_at("snap_cm") == 0
    for snap_cm in [0, 100] {
      created = send_plan(sam, Plan { ..lawn, snap_cm })
      expect created.status() == 201 and created.int_at("snap_cm") == snap_cm
      bed = "/beds/{created.text_at("id")}"
      expect sam.get(bed).body == created.body
      expect join(sam, sam, bed).int_at("snap_cm") == snap_cm
      hand_in(sam, bed, anywhere)
      expect close(sam, bed).int_at("snap_cm") == snap_cm
    }
  })
}

test "a wrong or missing password deletes nothing, even just after signing up" {
  with_server(() => {
    ([ann, bo], bed) = ready_bed(plain_lawn, ann_and_bo)
    shown = ann.get(bed).body
    for body in [`{"password":"not his password"}`, `{}`, ""] {
      expect bo.call("DELETE", "/me", body).status() == 403
    }

    wait(1m)
    expect bo.get(bed).body == shown and bo.get("{bed}/points").body == all_of_it
    expect delete_account(bo).status() == 204
    expect bo.get(bed).status() == 401
  })
}

test "nothing but its own password deletes an account, however new or old the session is" {
  age = each(0s, 9m, 11m)
  body = each(
    "",
    `{"password":""}`,
    `{"password":null}`,
    `{"password":"anns-own-password"}`,
    `{"password":"A-LONG-PASSWORD"}`,
    `{"passwd":"a-long-password"}`,
  )
  with_server(() => {
    expect anonymous().post("/join", "name=ann&password=anns-own-password", :form).status() == 200
    _ = sign_up("bo")
    bo = log_in("bo")
    wait(age)
    expect bo.call("DELETE", "/me", body).status() == 403
    expect bo.get("/beds").status() == 200
  })
}
