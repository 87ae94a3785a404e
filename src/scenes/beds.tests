// Marking out, showing, listing and deleting beds.
import json
import server/scenarios { anonymous }
import ../main { with_server }
import ./garden {
  all_of_it, anywhere, close, hand_in, join, lawn, mark_out, Plan, ready_bed, send_plan, sign_up,
  span, sunny_end, ten_meters,
}

with scenarios

// The plan's JSON, with any JSON at all in one field.
fn with_field(plan: Plan, name: Str, value: Str) -> Text {
  var fields = json.decode<Map<Text, json.RawJson>>(json.encode(plan))
  fields[name] = json.decode<json.RawJson>(value)
  json.encode(fields)
}

test "a steward marks out a bed" {
  with_server(() => {
    expect send_plan(anonymous(), lawn).status() == 401
    bed = send_plan(sign_up("sam"), lawn)
    expect bed.status() == 201
    expect bed.int_at("length_cm") == 1200 and bed.int_at("usable_cm") == 1100
    expect bed.json_at("unusable") == `[{"from_cm":500,"to_cm":600}]`
  })
}

test "a bed that can't exist is refused" {
  with_server(() => {
    sam = sign_up("sam")
    for (wrong, code) in [
      (Plan { ..lawn, length_cm: 599 }, "past_the_end"),
      (Plan { ..lawn, unusable: [span(500, 600), span(599, 700)] }, "overlapping"),
      (Plan { ..lawn, unusable: [span(0, 1200)] }, "nothing_usable"),
    ] {
      refused = send_plan(sam, wrong)
      expect refused.status() == 400 and refused.text_at("error") == code
    }

    for wrong in [
      Plan { ..lawn, length_cm: 1_000_001 },
      Plan { ..lawn, unusable: [span(-1, 600)] },
      Plan { ..lawn, unusable: [span(600, 600)] },
    ] {
      expect send_plan(sam, wrong).status() == 400
    }

    expect sam.post("/beds", with_field(lawn, "length_cm", "1200.5")).status() == 400
  })
}

test "a title has 1 to 200 characters, however many bytes they take" {
  with_server(() => {
    (sam, longest) = (sign_up("sam"), "é".repeat(200))
    created = send_plan(sam, Plan { ..lawn, title: longest })
    expect created.status() == 201 and created.text_at("title") == longest
    for title in ["é".repeat(201), ""] {
      expect send_plan(sam, Plan { ..lawn, title }).status() == 400
    }
  })
}

test "a bed takes 100 unusable parts, and no more" {
  with_server(() => {
    sam = sign_up("sam")
    stumps = List.filled_by(101, i => span(2 * i, 2 * i + 1))
    expect send_plan(sam, Plan { ..lawn, unusable: copy stumps[..100] }).int_at("usable_cm") == 1100
    expect send_plan(sam, Plan { ..lawn, unusable: stumps }).status() == 400
    expect sam.get("/beds").int_at("beds.size") == 1
  })
}

test "plantable_cm is a whole number from 1 to the usable centimeters, and 1 if it's left out" {
  with_server(() => {
    sam = sign_up("sam")
    for wrong in ["0", "901", "60.5", `"wide"`, `"60"`, "-1", "null", "true", "1000001"] {
      expect sam.post("/beds", with_field(ten_meters, "plantable_cm", wrong)).status() == 400
    }

    expect sam.get("/beds").int_at("beds.size") == 0
    expect send_plan(sam, ten_meters).int_at("plantable_cm") == 1
    for plantable_cm in [1, 900] {
      created = send_plan(sam, Plan { ..ten_meters, plantable_cm })
      expect created.status() == 201 and created.int_at("plantable_cm") == plantable_cm
      expect sam.get("/beds/{created.text_at("id")}").body == created.body
    }
  })
}

test "snap_cm is a whole number from 0 to 100, and 0 if it's left out" {
  with_server(() => {
    sam = sign_up("sam")
    for wrong in ["-1", "101", "2.5", "null", `"near"`, `"30"`, "true"] {
      expect sam.post("/beds", with_field(lawn, "snap_cm", wrong)).status() == 400
    }

    expect sam.get("/beds").int_at("beds.size") == 0
    expect send_plan(sam, lawn).int_at("snap_cm") == 0
    for snap_cm in [0, 100] {
      created = send_plan(sam, Plan { ..lawn, snap_cm })
      expect created.status() == 201 and created.int_at("snap_cm") == snap_cm
      bed = "/beds/{created.text_at("id")}"
      expect sam.get(bed).body == created.body
      expect join(sam, sam, bed).int_at("snap_cm") == snap_cm
      hand_in(sam, bed, anywhere)
      expect close(sam, bed).int_at("snap_cm") == snap_cm
    }
  })
}

test "only the steward and the households see a bed" {
  with_server(() => {
    (sam, ann, eve) = (sign_up("sam"), sign_up("ann"), sign_up("eve"))
    bed = mark_out(sam, [ann])
    for client in [sam, ann] {
      expect client.get(bed).text_at("steward") == "sam"
      expect client.get(bed).text_at("households.0.name") == "ann"
      expect client.get("/beds").int_at("beds.size") == 1
    }

    expect ann.get("{bed}/invitation").status() == 403
    expect eve.post("/households", `{"invitation":""}`).status() == 404
    expect eve.get(bed).status() == 404 and eve.get("/beds").int_at("beds.size") == 0
  })
}

test "beds are listed once each, newest first, in pages" {
  with_server(() => {
    sam = sign_up("sam")
    for title in ["North", "East", "South"] { _ = mark_out(sam, [sam], Plan { ..lawn, title }) }

    first = sam.get("/beds?limit=2")
    expect first.text_at("beds.0.title") == "South" and first.text_at("beds.1.title") == "East"
    rest = sam.get("/beds?from={first.text_at("next")}")
    expect rest.int_at("beds.size") == 1 and rest.json_at("next") == "null"
  })
}

test "a page has 50 beds, or a limit from 1 to 200, and says which are open" {
  with_server(() => {
    ([sam], oldest) = ready_bed(lawn, [("sam", all_of_it)])
    expect close(sam, oldest).status() == 200
    for _ in 0..50 { _ = mark_out(sam, []) }

    first = sam.get("/beds")
    expect first.int_at("beds.size") == 50
    for i in 0..50 { expect first.json_at("beds.{i}.is_open") == "true" }
    rest = sam.get("/beds?from={first.text_at("next")}")
    expect rest.int_at("beds.size") == 1 and "/beds/{rest.text_at("beds.0.id")}" == oldest
    expect rest.json_at("beds.0.is_open") == "false" and rest.json_at("next") == "null"

    expect sam.get("/beds?limit=200").int_at("beds.size") == 51
    for limit in [0, 201] { expect sam.get("/beds?limit={limit}").status() == 400 }
  })
}

test "only the steward can delete a bed" {
  with_server(() => {
    (sam, ann) = (sign_up("sam"), sign_up("ann"))
    bed = mark_out(sam, [ann])
    hand_in(ann, bed, sunny_end)
    expect ann.delete(bed).status() == 403
    expect sam.delete(bed).status() == 204
    expect ann.get("{bed}/points").status() == 404 and ann.get("/beds").int_at("beds.size") == 0
  })
}

test "a member with 200 beds can't mark out or join another" {
  with_server(() => {
    (sam, ann) = (sign_up("sam"), sign_up("ann"))
    others_bed = mark_out(ann, [])
    own_beds = List.filled_by(200, _ => mark_out(sam, []))
    expect send_plan(sam, lawn).status() == 409
    expect join(sam, ann, others_bed).status() == 409
    expect join(sam, sam, own_beds[0]).status() == 200

    expect sam.delete(own_beds[0]).status() == 204
    expect join(sam, ann, others_bed).status() == 200
  })
}

test "closed beds count toward a member's 200" {
  set_time_limit(120s)
  with_server(() => {
    sam = sign_up("sam")
    for _ in 0..200 {
      bed = mark_out(sam, [sam])
      hand_in(sam, bed, all_of_it)
      expect close(sam, bed).status() == 200
    }

    expect send_plan(sam, lawn).status() == 409
  })
}
