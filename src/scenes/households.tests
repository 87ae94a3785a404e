// Joining and leaving a bed, and how many households it has room for.
import tasks
import server/scenarios
import ../main { with_server }
import ./garden {
  all_for, close, expect_conflict, hand_in, join, mark_out, Plan, sign_up, span, sunny_end,
  ten_meters,
}

with scenarios

test "a household that joins twice is listed once" {
  with_server(() => {
    (sam, ann) = (sign_up("sam"), sign_up("ann"))
    expect sam.get(mark_out(sam, [ann, ann])).int_at("households.size") == 1
  })
}

test "a household that leaves takes its points with it" {
  name = each("ann", "ann@example.com")
  with_server(() => {
    (sam, ann) = (sign_up("sam"), sign_up(name))
    bed = mark_out(sam, [ann])
    invitation = sam.get("{bed}/invitation").body
    hand_in(ann, bed, sunny_end)
    expect ann.delete("{bed}/households/{name}").status() == 204
    expect ann.get(bed).status() == 404
    expect ann.post("/households", invitation).json_at("households.0.has_points") == "false"
  })
}

test "the steward can remove a silent household, whose invitation then stops working" {
  with_server(() => {
    (sam, ann, bo) = (sign_up("sam"), sign_up("ann"), sign_up("bo"))
    bed = mark_out(sam, [ann, bo])
    invitation = sam.get("{bed}/invitation").body
    hand_in(ann, bed, sunny_end)
    expect ann.delete("{bed}/households/bo").status() == 403
    expect sam.delete("{bed}/households/sam").status() == 404
    expect sam.delete("{bed}/households/bo").status() == 204
    expect bo.post("/households", invitation).status() == 404
    expect close(sam, bed).json_at("stretches") == all_for("ann", 1100)
  })
}

test "a bed takes 200 households, and the next one has to wait for a place" {
  set_time_limit(120s)
  with_server(() => {
    (sam, late) = (sign_up("sam"), sign_up("late"))
    bed = mark_out(sam, List.filled_by(199, i => sign_up("household-{i}")) + [sam])
    expect_conflict(join(late, sam, bed), "full")
    expect late.get(bed).status() == 404

    // Someone who already has a place isn't turned away.
    expect join(sam, sam, bed).int_at("households.size") == 200
    expect sam.delete("{bed}/households/sam").status() == 204
    expect join(late, sam, bed).text_at("households.199.name") == "late"
  })
}

test "a bed takes only as many households as could each have plantable_cm" {
  with_server(() => {
    (ann, bo, cy) = (sign_up("ann"), sign_up("bo"), sign_up("cy"))
    bed = mark_out(ann, [ann, bo, ann], Plan { ..ten_meters, plantable_cm: 301 })
    expect_conflict(join(cy, ann, bed), "full")
    expect bo.delete("{bed}/households/bo").status() == 204
    joined = join(cy, ann, bed)
    expect joined.status() == 200 and joined.int_at("plantable_cm") == 301

    exact_fit = mark_out(ann, [ann, bo, cy], Plan { ..ten_meters, plantable_cm: 300 })
    expect ann.get(exact_fit).int_at("households.size") == 3
  })
}

test "when two households race for the last usable centimeter, one gets it" {
  with_server(() => {
    (sam, rivals) = (sign_up("sam"), [sign_up("ann"), sign_up("bo")])
    bed = mark_out(sam, [], Plan { title: "Pot", length_cm: 9, unusable: [span(0, 8)] })
    statuses = simulate(only: [], () => tasks.map_index(2, i => join(rivals[i], sam, bed).status()))
    expect statuses.sorted() == [200, 409]
  })
}

test "when three households race for two plantable stretches, two get in" {
  with_server(() => {
    (sam, rivals) = (sign_up("sam"), [sign_up("ann"), sign_up("bo"), sign_up("cy")])
    bed = mark_out(sam, [], Plan { ..ten_meters, plantable_cm: 301 })
    statuses = simulate(only: [], () => tasks.map_index(3, i => join(rivals[i], sam, bed).status()))
    expect statuses.sorted() == [200, 200, 409]
  })
}
