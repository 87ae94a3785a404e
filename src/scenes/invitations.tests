// Replacing a bed's invitation.
import tasks
import server/scenarios { power_loss, start }
import ../main { with_server }
import ./garden {
  all_of_it, ann_and_bo, close, close_for, delete_account, expect_conflict, plain_lawn, ready_bed,
  replace_invitation, sign_up,
}

with scenarios

test "a replaced invitation lets nobody in, even after a restart, and the points stay" {
  with_server(() => {
    ([ann, bo], bed) = ready_bed(plain_lawn, ann_and_bo)
    (eve, cy, first) = (sign_up("eve"), sign_up("cy"), ann.get("{bed}/invitation").body)
    expect eve.post("/households", first).status() == 200
    expect eve.delete("{bed}/households/eve").status() == 204
    replaced = replace_invitation(ann, bed)
    expect replaced.status() == 200 and replaced.body != first
    expect ann.get("{bed}/invitation").body == replaced.body

    power_loss()
    start([])
    expect eve.post("/households", first).status() == 404
    expect cy.post("/households", replaced.body).status() == 200
    for household in [ann, bo] { expect household.get("{bed}/points").body == all_of_it }
  })
}

test "only the steward can replace the invitation, and only while the bed is open" {
  with_server(() => {
    ([ann, bo], bed) = ready_bed(plain_lawn, ann_and_bo)
    (cy, first) = (sign_up("cy"), ann.get("{bed}/invitation").body)
    by_household = replace_invitation(bo, bed)
    expect by_household.status() == 403 and by_household.text_at("error") == "not_steward"
    expect replace_invitation(sign_up("eve"), bed).status() == 404
    expect cy.post("/households", first).status() == 200

    expect cy.delete("{bed}/households/cy").status() == 204
    expect close(ann, bed).status() == 200
    expect_conflict(replace_invitation(ann, bed), "closed")
  })
}

test "once the invitation is replaced, taking a deleted household's name wins no stretch" {
  with_server(() => {
    ([ann, bo], bed) = ready_bed(plain_lawn, ann_and_bo)
    leaked = ann.get("{bed}/invitation").body
    expect replace_invitation(ann, bed).status() == 200
    refused = simulate(only: [], () => {
      expect delete_account(bo).status() == 204
      expect sign_up("bo").post("/households", leaked).status() == 404
      close_for(ann, bed, ["ann", "bo"])
    })

    expect_conflict(refused, "households_changed")
  })
}

test "a retry doesn't replace the invitation again, or let its sender back in" {
  with_server(() => {
    ([ann, _], bed) = ready_bed(plain_lawn, ann_and_bo)
    (eve, first) = (sign_up("eve"), ann.get("{bed}/invitation").body)
    (ann_once, eve_once) =
      (ann.with_header("idempotency-key", "once"), eve.with_header("idempotency-key", "once"))
    joined = eve_once.post("/households", first)
    expect eve.delete("{bed}/households/eve").status() == 204

    replaced = replace_invitation(ann_once, bed)
    expect replace_invitation(ann_once, bed).body == replaced.body
    expect ann.get("{bed}/invitation").body == replaced.body
    expect eve_once.post("/households", first).body == joined.body
    expect eve.get(bed).status() == 404
  })
}

test "whatever fails or races, nobody joins by an invitation once it has been replaced" {
  with_server(() => {
    ([ann, _], bed) = ready_bed(plain_lawn, ann_and_bo)
    (eve, first) = (sign_up("eve"), ann.get("{bed}/invitation").body)
    (joined, (replaced, shown)) = simulate(
      () => tasks.all(
        () => eve.post("/households", first),
        () => (replace_invitation(ann, bed), ann.get(bed)),
      )
    )

    if joined.end is :status(200) { expect eve.get(bed).status() == 200 }
    if replaced.end is :status(200) {
      expect ann.get("{bed}/invitation").body == replaced.body
      expect eve.post("/households", first).status() == 404

      // The list that Ann saw just afterward is final.
      if shown.end is :status(200) { expect ann.get(bed).body == shown.body }
    }
  })
}
