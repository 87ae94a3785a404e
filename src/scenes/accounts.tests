// Accounts, and what becomes of their beds when they are deleted.
import server/scenarios { anonymous, stored_rows, wait }
import ../main { with_server }
import ./garden {
  all_for, all_of_it, ann_and_bo, anywhere, close, delete_account, faucet, halves, hand_in, log_in,
  mark_out, plain_lawn, ready_bed, sign_up, sunny_end,
}

with scenarios

test "logging out ends that session, and no other" {
  with_server(() => {
    (first, second) = (sign_up("ann"), log_in("ann"))
    expect second.post("/logout", "").status() == 204
    expect second.get("/beds").status() == 401 and first.get("/beds").status() == 200
  })
}

test "a wrong or missing password deletes nothing, even just after signing up" {
  with_server(() => {
    ([ann, bo], bed) = ready_bed(plain_lawn, ann_and_bo)
    shown = ann.get(bed).body
    for body in [`{"password":"not his password"}`, `{}`, ""] {
      expect bo.call("DELETE", "/me", body).status() == 403
    }

    wait(1m)
    expect bo.get(bed).body == shown and bo.get("{bed}/points").body == all_of_it
    expect delete_account(bo).status() == 204
    expect bo.get(bed).status() == 401
  })
}

test "nothing but its own password deletes an account, however new or old the session is" {
  age = each(0s, 9m, 11m)
  body = each(
    "",
    `{"password":""}`,
    `{"password":null}`,
    `{"password":"anns-own-password"}`,
    `{"password":"A-LONG-PASSWORD"}`,
    `{"passwd":"a-long-password"}`,
  )
  with_server(() => {
    expect anonymous().post("/join", "name=ann&password=anns-own-password", :form).status() == 200
    _ = sign_up("bo")
    bo = log_in("bo")
    wait(age)
    expect bo.call("DELETE", "/me", body).status() == 403
    expect bo.get("/beds").status() == 200
  })
}

test "a body that can't hold a password deletes nothing" {
  with_server(() => {
    bo = sign_up("bo")
    expect bo.call("DELETE", "/me", "[]").status() == 415
    expect bo.call("DELETE", "/me", "hello", :text).status() == 403
    expect bo.get("/beds").status() == 200
  })
}

test "deleting an account ends its part in open beds, and moves nobody's stretch" {
  with_server(() => {
    (sam, ann) = (sign_up("sam"), sign_up("ann"))
    (closed, joined, stewarded) =
      (mark_out(ann, [sam, ann]), mark_out(sam, [ann]), mark_out(ann, [sam]))
    for household in [sam, ann] { hand_in(household, closed, anywhere) }
    stretches = close(ann, closed).json_at("stretches")
    share = sam.get("{closed}/share").body

    expect delete_account(ann).status() == 204
    wait(1m)
    expect sam.get(joined).json_at("households") == "[]" and sam.get(stewarded).status() == 404

    // Someone who takes the name gets nothing of hers.
    expect sign_up("ann").get(closed).status() == 404
    expect sam.get(closed).json_at("stretches") == stretches.replace(`"ann"`, "null")
    expect sam.get("{closed}/share").body == share
  })
}

test "a closed bed goes with its last household's account, though its steward is still there" {
  with_server(() => {
    (sam, ann, bo) = (sign_up("sam"), sign_up("ann"), sign_up("bo"))
    bed = mark_out(sam, [ann, bo], plain_lawn)
    for household in [ann, bo] { hand_in(household, bed, all_of_it) }
    expect close(sam, bed).json_at("stretches") == halves

    expect delete_account(ann).status() == 204
    wait(1m)
    expect sam.get(bed).json_at("stretches") == halves.replace(`"ann"`, "null")

    expect delete_account(bo).status() == 204
    wait(1m)
    expect sam.get(bed).status() == 404 and sam.get("/beds").json_at("beds") == "[]"
  })
}

// Ann's rows are deleted by a later change than her account, so Sam's request can come in between.
test "a household that has just deleted its account gets no stretch" {
  has_points = each(true, false)
  with_server(() => {
    (sam, ann) = (sign_up("sam"), sign_up("ann"))
    bed = mark_out(sam, [sam, ann])
    hand_in(sam, bed, anywhere)
    if has_points { hand_in(ann, bed, anywhere) }
    closed = simulate(only: [], () => {
      expect delete_account(ann).status() == 204
      close(sam, bed)
    })

    expect closed.json_at("stretches") == all_for("sam", 1100)
  })
}

test "the invitation of a steward who has just deleted its account lets nobody in" {
  with_server(() => {
    (sam, ann) = (sign_up("sam"), sign_up("ann"))
    invitation = sam.get("{mark_out(sam, [])}/invitation").body
    joined = simulate(only: [], () => {
      expect delete_account(sam).status() == 204
      ann.post("/households", invitation)
    })

    expect joined.status() == 404
  })
}

test "whatever fails, a deleted account's points and open beds go too" {
  with_server(() => {
    (sam, ann) = (sign_up("sam"), sign_up("ann"))
    (joined, stewarded) = (mark_out(sam, [ann]), mark_out(ann, [sam]))
    hand_in(ann, joined, sunny_end)
    hand_in(sam, stewarded, faucet)
    reply = simulate(() => {
      deleted = delete_account(ann)
      wait(1s)
      deleted
    })

    wait(1m)
    is_deleted = ann.get("/beds").status() == 401
    if reply.end is :status(204) { expect is_deleted }
    expect stored_rows("opinions").size == if is_deleted { 0 } else { 2 }
    expect sam.get(joined).int_at("households.size") == if is_deleted { 0 } else { 1 }
    expect sam.get(stewarded).status() == if is_deleted { 404 } else { 200 }
  })
}
