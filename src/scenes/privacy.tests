// Nobody can tell a household's points from what they're sent.
import server/scenarios { anonymous }
import server/two_worlds
import ../main { with_server }
import ./garden { anywhere, close, faucet, hand_in, join, mark_out, Plan, sign_up, sunny_end }
import ./pot { cuts_for, pot, PotSnap, PotWidth, Taste }

with scenarios

// This runs in two worlds, where Ann's points differ. The others then try every route, and must be
// sent the same in both.
test "nobody else can tell where Ann put her points" {
  two_worlds.run(with_server, worlds => {
    (sam, ann, bo) = (sign_up("sam"), sign_up("ann"), sign_up("bo"))
    (bed, others) = (mark_out(sam, [ann, bo]), [anonymous(), sign_up("eve"), bo, sam])
    _ = worlds.secretly_either(
      owner: ann,
      outsiders: others,
      () => ann.put("{bed}/points", sunny_end),
      () => ann.put("{bed}/points", faucet),
    )
    expect others.map(each => close(each, bed).status()) == [401, 404, 403, 409]
    expect others.map(each => each.delete("{bed}/households/bo").status()) == [401, 404, 204, 404]
  })
}

// Either way Ann's mark is at 150, so the cuts are the same, though her stretch's worth isn't.
test "a closed bed tells nobody more about Ann's points than its cuts do" {
  two_worlds.run(with_server, worlds => {
    (sam, ann) = (sign_up("sam"), sign_up("ann"))
    (bed, others) = (mark_out(sam, [sam, ann]), [anonymous(), sign_up("eve"), sam])
    hand_in(sam, bed, anywhere)
    _ = worlds.secretly_either(
      owner: ann,
      outsiders: others,
      () => ann.put("{bed}/points", sunny_end),
      () => ann.put("{bed}/points", `{"parts":[{"from_cm":100,"to_cm":200,"points":7}]}`),
    )
    expect close(sam, bed).status() == 200
    expect others.map(each => each.delete("{bed}/households/ann").status()) == [401, 404, 409]
    expect others.map(each => each.get("{bed}/points").status()) == [401, 404, 200]
    expect others.map(each => each.get("{bed}/share").status()) == [401, 404, 200]
  })
}

test "whatever two sheets Ann might hand in, the others can only tell them apart by the cuts" (
  sams: Taste,
  first: Taste,
  second: Taste,
  plantable_cm: PotWidth,
  snap_cm: PotSnap,
) {
  set_time_limit(5m)
  if first == second { return }
  has_same_cuts = cuts_for([("ann", first), ("sam", sams)], plantable_cm, snap_cm)
    == cuts_for([("ann", second), ("sam", sams)], plantable_cm, snap_cm)
  two_worlds.run(
    with_server,
    worlds => {
      (sam, ann) = (sign_up("sam"), sign_up("ann"))
      bed = mark_out(sam, [sam, ann], Plan { ..pot, plantable_cm, snap_cm })
      _ = worlds.secretly_either(
        owner: ann,
        outsiders: [sam],
        () => ann.put("{bed}/points", first.sheet()),
        () => ann.put("{bed}/points", second.sheet()),
      )
      expect close(sam, bed).status() == 409
      expect sam.delete("{bed}/households/sam").status() == 204
      expect join(sam, sam, bed).status() == 200

      // Sam's guess is right in one world, which mustn't show either.
      hand_in(sam, bed, first.sheet())
      hand_in(sam, bed, sams.sheet())
      if has_same_cuts { expect close(sam, bed).status() == 200 }
    },
    except: if has_same_cuts { [] } else { ["POST /beds/:id/close"] },
  )
}
