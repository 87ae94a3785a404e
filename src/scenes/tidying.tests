// How closing moves the cuts to unusable parts within `snap_cm`, and what keeps them from it.
import server/scenarios { power_loss, start }
import ../main { with_server }
import ./garden { ann_and_bo, divide, lawn, Plan, ready_bed, span, wants, worth }

with scenarios

test "a cut moves back to an unusable part that's at most snap_cm away" {
  (plan, expected) = each(
    (lawn, "ann 0-625 (525), bo 625-1200 (575)"),
    (Plan { ..lawn, snap_cm: 24 }, "ann 0-625 (525), bo 625-1200 (575)"),
    (Plan { ..lawn, snap_cm: 25 }, "ann 0-500 (500), bo 500-1200 (600)"),
  )
  with_server(() => {
    ([ann, _], bed) = ready_bed(plan, [("ann", wants(0, 400)), ("bo", wants(700, 1200))])
    expect divide(ann, bed).text() == expected
  })
}

test "a cut moves on to an unusable part, which goes to the later stretch" {
  (snap_cm, expected) =
    each((0, "ann 0-480 (480), bo 480-1200 (620)"), (30, "ann 0-500 (500), bo 500-1200 (600)"))
  with_server(() => {
    plan = Plan { ..lawn, snap_cm }
    ([ann, _], bed) = ready_bed(plan, [("ann", wants(0, 400)), ("bo", wants(700, 1020))])
    expect divide(ann, bed).text() == expected
  })
}

test "a cut goes to the nearest unusable part, or the earlier of two, and stays if it's at one" {
  (bos_start, untidied, tidied) = each((840, 570, 500), (844, 572, 590), (880, 590, 590))
  (snap_cm, cut) = each((0, untidied), (100, tidied))
  with_server(() => {
    plan = Plan { ..lawn, unusable: [span(500, 550), span(590, 640)], snap_cm }
    ([ann, _], bed) =
      ready_bed(plan, [("ann", wants(0, 400)), ("bo", wants(bos_start, bos_start + 200))])
    expect divide(ann, bed).cuts() == [cut]
  })
}

test "a cut is widened first, and tidied from there" {
  stumped = Plan { ..lawn, unusable: [span(130, 150)] }
  (plan, cut, bos_worth) = each(
    (Plan { ..stumped, snap_cm: 20 }, 105, "72.368422"),
    (Plan { ..stumped, plantable_cm: 120, snap_cm: 0 }, 120, "68.421053"),
    (Plan { ..stumped, plantable_cm: 120, snap_cm: 20 }, 130, "65.789474"),
  )
  with_server(() => {
    ([ann, bo], bed) = ready_bed(plan, [("ann", wants(0, 40)), ("bo", wants(0, 400))])
    expect divide(ann, bed).cuts() == [cut] and worth(bo, bed) == bos_worth
  })
}

test "each cut is tidied, whether the server restarts before the closing or after it" {
  (snap_cm, cuts) = each((0, [295, 888]), (30, [310, 800]))
  restarts_first = each(true, false)
  with_server(() => {
    sheets = [("ann", wants(0, 200)), ("bo", wants(450, 650)), ("cy", wants(1000, 1200))]
    plan = Plan { ..lawn, unusable: [span(310, 370), span(800, 860)], snap_cm }
    ([ann, ..], bed) = ready_bed(plan, sheets)
    if restarts_first {
      power_loss()
      start([])
    }

    expect divide(ann, bed).cuts() == cuts
    closed = ann.get(bed)

    power_loss()
    start([])
    expect ann.get(bed).body == closed.body
  })
}

test "tidying may cost a household some worth, and its share is that of the final stretch" {
  (plan, cut, anns_worth) =
    each((lawn, 625, "84.000000"), (Plan { ..lawn, snap_cm: 30 }, 500, "80.000000"))
  with_server(() => {
    ([ann, bo], bed) = ready_bed(plan, [("ann", wants(0, 725)), ("bo", wants(700, 976))])
    expect divide(ann, bed).cuts() == [cut]
    expect ann.get("{bed}/share").int_at("to_cm") == cut
    expect [ann, bo].map(each => worth(each, bed)) == [anns_worth, "100.000000"]
  })
}

// Ann's allowance is 0.5, and so would cover that last centimeter.
test "tidying may take a household down to its equal share, but doesn't spend the allowance" {
  (stump, cut, anns_worth) = each((100, 100, "50.000000"), (99, 200, "75.000000"))
  with_server(() => {
    plan = Plan { ..lawn, unusable: [span(stump, stump + 50)], snap_cm: 100 }
    ([ann, _], bed) = ready_bed(plan, [("ann", wants(0, 250)), ("bo", wants(200, 300))])
    expect divide(ann, bed).cuts() == [cut] and worth(ann, bed) == anns_worth
  })
}

test "a cut stays if moving it would take either household below an equal share" {
  (part, cut) = each((span(500, 600), 650), (span(600, 700), 550))
  with_server(() => {
    ([ann, bo], bed) = ready_bed(Plan { ..lawn, unusable: [part], snap_cm: 100 }, ann_and_bo)
    expect divide(ann, bed).cuts() == [cut]
    expect [ann, bo].map(each => worth(each, bed)) == ["50.000000", "50.000000"]
  })
}

// Bo can spare 86 usable centimeters. The moves would cost him 53 and 57.
test "of two moves that a household can't both afford, the earlier is made" {
  (snap_cm, cuts) = each((0, [357, 857]), (100, [410, 857]))
  with_server(() => {
    sheets = [("ann", wants(0, 600)), ("bo", wants(0, 1200)), ("cy", wants(300, 1200))]
    plan = Plan { ..lawn, unusable: [span(410, 420), span(790, 800)], snap_cm }
    ([ann, ..], bed) = ready_bed(plan, sheets)
    expect divide(ann, bed).cuts() == cuts
  })
}

// All three want the first usable centimeter, so Bo and Cy have no worth to lose.
test "a cut stays if moving it would leave a stretch with no usable ground" {
  (part, wish, cuts) =
    each((span(0, 10), 10, [11, 12]), (span(2, 10), 0, [1, 2]), (span(12, 1200), 0, [1, 2]))
  with_server(() => {
    first_cm = wants(wish, wish + 1)
    sheets = [("ann", first_cm), ("bo", first_cm), ("cy", first_cm)]
    plan = Plan { ..lawn, unusable: [part], snap_cm: 100 }
    ([ann, ..], bed) = ready_bed(plan, sheets)
    expect divide(ann, bed).cuts() == cuts
  })
}

test "where everyone can have plantable_cm, tidying makes nobody narrow" {
  (plantable_cm, cut) = each((500, 500), (501, 625), (540, 640))
  with_server(() => {
    plan = Plan { ..lawn, plantable_cm, snap_cm: 100 }
    ([ann, _], bed) = ready_bed(plan, [("ann", wants(0, 400)), ("bo", wants(700, 1200))])
    expect divide(ann, bed).cuts() == [cut]
  })
}

test "a narrow stretch keeps its scrap beyond an unusable part" {
  snap_cm = each(0, 10)
  with_server(() => {
    plan = Plan { ..lawn, unusable: [span(90, 100)], plantable_cm: 150, snap_cm }
    ([ann, _], bed) = ready_bed(plan, [("ann", wants(0, 40)), ("bo", wants(0, 210))])
    expect divide(ann, bed).text() == "ann 0-110 (100, narrow), bo 110-1200 (1090)"
  })
}

test "tidying doesn't make a stretch narrow because another has to be" {
  snap_cm = each(0, 100)
  with_server(() => {
    sheets = [
      ("ann", wants(0, 10)),
      ("bo", wants(30, 330)),
      ("cy", wants(1170, 1200)),
      ("di", wants(1170, 1200)),
    ]
    plan = Plan { ..lawn, unusable: [span(10, 30)], plantable_cm: 100, snap_cm }
    ([ann, ..], bed) = ready_bed(plan, sheets)
    expect divide(ann, bed).text()
      == "ann 0-120 (100), bo 120-682 (562), cy 682-1178 (496), di 1178-1200 (22, narrow)"
  })
}

test "tidying doesn't make a narrow stretch narrower" {
  with_server(() => {
    sheets = [("ann", wants(20, 40)), ("bo", wants(40, 60)), ("cy", wants(80, 90))]
    plan = Plan { ..lawn, unusable: [span(50, 60)], plantable_cm: 100, snap_cm: 30 }
    ([ann, ..], bed) = ready_bed(plan, sheets)
    expect divide(ann, bed).text()
      == "ann 0-38 (38, narrow), bo 38-86 (38, narrow), cy 86-1200 (1114)"
  })
}

test "where someone has to be narrow, a cut is still tidied if that leaves its neighbors wide" {
  (part, cuts) = each((span(1140, 1150), [30, 557, 1110]), (span(570, 600), [30, 570, 1120]))
  with_server(() => {
    sheets = [
      ("ann", wants(0, 40)),
      ("bo", wants(0, 40)),
      ("cy", wants(1160, 1200)),
      ("di", wants(1000, 1200)),
    ]
    plan = Plan { ..lawn, unusable: [part], plantable_cm: 80, snap_cm: 30 }
    (households, bed) = ready_bed(plan, sheets)
    expect divide(households[0], bed).cuts() == cuts
    expect households.map(each => each.get("{bed}/share").json_at("narrow"))
      == ["true", "false", "false", "false"]
  })
}
