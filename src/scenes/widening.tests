// How closing widens the stretches toward `plantable_cm`.
import server/scenarios { power_loss, start }
import ../main { with_server }
import ./garden { divide, lawn, plain_lawn, Plan, ready_bed, sheet_of, span, wants, worth }

with scenarios

test "a cut moves until a stretch is plantable, or its neighbor is down to an equal share" {
  (plan, expected, bos_worth) = each(
    (plain_lawn, "ann 0-60 (60), bo 60-1200 (1140)", "70.000000"),
    (Plan { ..plain_lawn, plantable_cm: 60 }, "ann 0-60 (60), bo 60-1200 (1140)", "70.000000"),
    (Plan { ..plain_lawn, plantable_cm: 80 }, "ann 0-80 (80), bo 80-1200 (1120)", "60.000000"),
    (
      Plan { ..plain_lawn, plantable_cm: 150 },
      "ann 0-100 (100, narrow), bo 100-1200 (1100)",
      "50.000000",
    ),
  )
  with_server(() => {
    ([ann, bo], bed) = ready_bed(plan, [("ann", wants(0, 40)), ("bo", wants(0, 200))])
    expect divide(ann, bed).text() == expected and worth(bo, bed) == bos_worth
  })
}

test "width is counted in usable centimeters, and an unusable part on a moved cut goes to the later stretch" {
  (plantable_cm, expected, bos_worth) = each(
    (80, "ann 0-130 (80), bo 130-1200 (1070)", "60.000000"),
    (65, "ann 0-65 (65), bo 65-1200 (1085)", "67.500000"),
  )
  with_server(() => {
    plan = Plan { ..lawn, unusable: [span(65, 115)], plantable_cm }
    ([ann, bo], bed) = ready_bed(plan, [("ann", wants(0, 40)), ("bo", wants(0, 250))])
    expect divide(ann, bed).text() == expected and worth(bo, bed) == bos_worth
  })
}

test "widening one stretch may push the next one along" {
  with_server(() => {
    sheets = [("ann", wants(0, 30)), ("bo", wants(0, 150)), ("cy", wants(0, 300))]
    plan = Plan { ..plain_lawn, plantable_cm: 100 }
    (households, bed) = ready_bed(plan, sheets)
    expect divide(households[0], bed).text()
      == "ann 0-100 (100), bo 100-200 (100), cy 200-1200 (1000)"
    expect households.map(each => worth(each, bed)) == ["100.000000", "33.333334", "33.333334"]
  })
}

// The first cuts are at 5, 9 and 12, so Bo's floor is what any four centimeters are worth to him.
test "widening may move a stretch to other ground that's worth exactly its floor" {
  with_server(() => {
    ([ann, ..], bed) = ready_bed(Plan { title: "Pot", length_cm: 18, plantable_cm: 4 }, [
      ("ann", wants(0, 14)),
      ("bo", wants(0, 18)),
      ("cy", wants(3, 15)),
      ("di", sheet_of([(6, 8, 100), (9, 15, 100)])),
    ])
    expect divide(ann, bed).text() == "ann 0-4 (4), bo 4-8 (4), cy 8-12 (4), di 12-18 (6)"
  })
}

test "a narrow stretch is shown as such, and isn't widened at the cost of a household that's short" {
  with_server(() => {
    plan = Plan { ..plain_lawn, plantable_cm: 60 }
    ([ann, bo], bed) = ready_bed(plan, [("ann", wants(0, 61)), ("bo", wants(0, 61))])
    _ = divide(ann, bed)
    expect bo.get(bed).json_at("stretches")
      == `[{"household":"ann","from_cm":0,"to_cm":31,"usable_cm":31,"narrow":true},`
        + `{"household":"bo","from_cm":31,"to_cm":1200,"usable_cm":1169,"narrow":false}]`

    shares = [ann, bo].map(each => each.get("{bed}/share"))
    expect shares.map(share => share.json_at("narrow")) == ["true", "false"]
    expect shares[1].json_at("worth") == "49.180328"
  })
}

test "a stretch that has to stay narrow doesn't keep the others from widening" {
  with_server(() => {
    sheets = [
      ("ann", wants(0, 40)),
      ("bo", wants(0, 40)),
      ("cy", wants(1160, 1200)),
      ("di", wants(1000, 1200)),
    ]
    plan = Plan { ..plain_lawn, plantable_cm: 80 }
    ([ann, bo, _, _], bed) = ready_bed(plan, sheets)
    expect divide(ann, bed).text()
      == "ann 0-30 (30, narrow), bo 30-560 (530), di 560-1120 (560), cy 1120-1200 (80)"
    expect worth(bo, bed) == "25.000000"
  })
}

test "those who want one spot share the width that there is, and keep it after a restart" {
  with_server(() => {
    sheets = [
      ("ann", wants(600, 725)),
      ("bo", wants(600, 725)),
      ("cy", wants(600, 725)),
      ("di", wants(600, 725)),
      ("ed", wants(0, 300)),
    ]
    plan = Plan { ..plain_lawn, plantable_cm: 60 }
    (households, bed) = ready_bed(plan, sheets)
    expect divide(households[0], bed).text()
      == "ed 0-387 (387), ann 387-625 (238), bo 625-663 (38, narrow), cy 663-700 (37, narrow), "
        + "di 700-1200 (500)"

    shown = households.map(each => (each.get(bed).body, each.get("{bed}/share").body))
    power_loss()
    start([])
    expect households.map(each => (each.get(bed).body, each.get("{bed}/share").body)) == shown
  })
}
