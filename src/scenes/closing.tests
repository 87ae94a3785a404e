// Closing a bed: what everyone is then told, who may do it, and the requests that are refused.
import tasks
import server/scenarios { anonymous, power_loss, Reply, start }
import ../main { with_server }
import ./garden {
  all_of_it, ann_and_bo, anywhere, close, expect_conflict, faucet, halves, hand_in, join, lawn,
  mark_out, plain_lawn, ready_bed, sheet_of, sign_up, sunny_end,
}

with scenarios

// In usable centimeters the first marks are at 200, 733 and 1005, so the cut is at 869. Then Ann
// and Cy mark 150 and 435, and the cut is at 292.
test "closing gives everyone their measurements, and each household its own worth" {
  with_server(() => {
    (sam, ann, bo, cy) = (sign_up("sam"), sign_up("ann"), sign_up("bo"), sign_up("cy"))
    bed = mark_out(sam, [ann, bo, cy])
    for (household, sheet) in [(ann, sunny_end), (bo, faucet), (cy, anywhere)] {
      hand_in(household, bed, sheet)
    }

    expect ann.get(bed).json_at("stretches") == "null"
    expect ann.get("{bed}/share").text_at("error") == "open"
    stretches = `[{"household":"ann","from_cm":0,"to_cm":292,"usable_cm":292,"narrow":false},`
      + `{"household":"cy","from_cm":292,"to_cm":969,"usable_cm":577,"narrow":false},`
      + `{"household":"bo","from_cm":969,"to_cm":1200,"usable_cm":231,"narrow":false}]`
    expect close(sam, bed).json_at("stretches") == stretches
    expect bo.get(bed).json_at("stretches") == stretches
    expect cy.get("{bed}/share").body
      == `{"from_cm":292,"to_cm":969,"length_cm":677,"usable_cm":577,"narrow":false,`
        + `"total_points":11,"worth":5.770000,"equal_share":3.666666,"rounding_allowance":0.013334}`
    expect ann.get("{bed}/share").json_at("worth") == "97.333333"
    expect bo.get("{bed}/share").json_at("worth") == "71.033334"
    expect sam.get("{bed}/share").status() == 403
  })
}

test "only the steward can close a bed, with everyone's points, and just once" {
  with_server(() => {
    (sam, ann, bo) = (sign_up("sam"), sign_up("ann"), sign_up("bo"))
    expect close(sam, mark_out(sam, [])).text_at("error") == "no_households"
    bed = mark_out(sam, [sam, ann])
    hand_in(sam, bed, sunny_end)
    expect close(sam, bed).text_at("error") == "points_missing"
    hand_in(ann, bed, faucet)
    expect close(ann, bed).status() == 403 and close(bo, bed).status() == 404

    closed = close(sam, bed)
    for late in [
      close(sam, bed),
      ann.put("{bed}/points", anywhere),
      join(bo, sam, bed),
      ann.delete("{bed}/households/ann"),
      sam.delete("{bed}/households/ann"),
      sam.delete(bed),
    ] {
      expect_conflict(late, "closed")
    }

    power_loss()
    start([])
    expect ann.get(bed).body == closed.body and ann.get("{bed}/points").body == faucet
  })
}

// This runs many times, with crashes, power losses, disk faults and other orders of the requests.
test "whatever fails or races, the cuts are made from the points that were saved" {
  with_server(() => {
    (sam, ann) = (sign_up("sam"), sign_up("ann"))
    bed = mark_out(sam, [sam, ann])
    hand_in(sam, bed, anywhere)
    hand_in(ann, bed, sunny_end)
    replies = simulate(() => tasks.map_index(3, i => {
      if i == 0 { ann.put("{bed}/points", faucet) } else { close(sam, bed) }
    }))

    closings = replies[1..] + [close(sam, bed)]
    expect closings.count(reply => reply.end is :status(200)) <= 1
    has_changed = ann.get("{bed}/points").body == faucet
    if replies[0].end is :status(204) { expect has_changed }
    if replies[0].end is :status(409) { expect not has_changed }
    expect ann.get("{bed}/share").int_at("from_cm") == if has_changed { 853 } else { 0 }
    for reply in closings {
      if reply.end is :status(200) { expect reply.body == sam.get(bed).body }
    }
  })
}

test "a mistyped closing closes nothing, whatever type it's sent as" {
  body_type = each(scenarios.BodyType.json, :form, :text)
  with_server(() => {
    ([ann, _], bed) = ready_bed(plain_lawn, ann_and_bo)
    for mistyped in [
      `{"household":["ann","bo"]}`,
      `{"households":"ann"}`,
      "not json",
      `{"households":null}`,
      `{"households":["ann","bo",null]}`,
      `{"households":["ann"],"households":["ann","bo"]}`,
      `{"households":["ann","bo"],"more":1}`,
      `{"households":["ann","bo"]`,
      `["ann","bo"]`,
      "households=ann",
      "[]",
      "null",
      " ",
    ] {
      expect ann.post("{bed}/close", mistyped, body_type).status() == 400
    }

    expect ann.get(bed).json_at("stretches") == "null"
    expect ann.post("{bed}/close", `{}`, body_type).json_at("stretches") == halves
  })
}

const ann_bo_and_gus = [("ann", all_of_it), ("bo", all_of_it), ("gus", all_of_it)]
const all_three = `{"households":["ann","bo","gus"]}`

fn expect_names_go_in_the_body(reply: Reply) {
  expect reply.status() == 400 and reply.text_at("message").contains("names go in the body")
}

test "names in the query close nothing, and nor does asking for a preview" {
  with_server(() => {
    ([ann, ..], bed) = ready_bed(plain_lawn, ann_bo_and_gus)
    expect_names_go_in_the_body(ann.post("{bed}/close?households=ann&households=bo", ""))
    expect_names_go_in_the_body(ann.post("{bed}/close?preview=1", all_three))
    expect ann.get(bed).json_at("stretches") == "null"
    expect ann.post("{bed}/close", all_three).int_at("stretches.size") == 3
  })
}

test "any query is refused where a bad body is, whatever the body and whoever sends it" {
  with_server(() => {
    ([ann, bo, _], bed) = ready_bed(plain_lawn, ann_bo_and_gus)
    eve = sign_up("eve")
    for is_closed in [false, true] {
      shown = ann.get(bed).body
      for query in [
        "households=ann,bo,gus", "households[]=ann", "households=", "ann", "=", "?", "%zz",
      ] {
        expect anonymous().post("{bed}/close?{query}", "").status() == 401
        for body in ["", `{}`, all_three, "not json"] {
          for client in [ann, bo, eve] {
            expect_names_go_in_the_body(client.post("{bed}/close?{query}", body))
          }
        }
      }

      expect ann.get(bed).body == shown
      expect ann.post("{bed}/close?", "").status() == if is_closed { 409 } else { 200 }
    }
  })
}

test "a body that's too large is refused before a query is, and closes nothing" {
  with_server(() => {
    ([ann], bed) = ready_bed(lawn, [("ann", sheet_of([(1000, 1200, 20), (0, 400, 80)]))])
    expect ann.post("{bed}/close?preview=1", `{}`.pad_end(70_000)).status() == 413
    expect ann.get(bed).json_at("stretches") == "null"
    expect close(ann, bed).status() == 200
  })
}
