// Where the marks and the first cuts fall.
import server/scenarios
import ../main { with_server }
import ./garden { all_of_it, divide, plain_lawn, Plan, ready_bed, sheet_of, wants, worth }

with scenarios

const long_lawn = Plan { length_cm: 1800 }

// Di and Ed share 900 to 1,500, and exactly half of Ed's worth there lies before 1,100 to 1,300.
test "a mark goes to the far end of worthless ground, whatever the size of the points" {
  eds_points = each(1, 30, 50)
  with_server(() => {
    ([ann, ..], bed) = ready_bed(long_lawn, [
      ("ann", wants(0, 1200)),
      ("bo", wants(0, 1200)),
      ("cy", wants(0, 1200)),
      ("di", wants(600, 1800)),
      ("ed", sheet_of([(800, 1100, eds_points), (1300, 1600, eds_points)])),
      ("flo", wants(900, 1800)),
    ])
    expect divide(ann, bed).text().contains("di 900-1250 (350), ed 1250-1500 (250)")
  })
}

// Bo's and Ed's marks both fall on 1,334.5.
test "a mark on half a centimeter is rounded up, whatever the size of the points" {
  eds_points = each(100, 900)
  with_server(() => {
    ([ann, ..], bed) = ready_bed(long_lawn, [
      ("ann", wants(0, 1800)),
      ("bo", wants(600, 1800)),
      ("cy", wants(0, 1800)),
      ("di", sheet_of([(0, 300, 50), (600, 1200, 50)])),
      ("ed", sheet_of([(900, 1800, eds_points)])),
      ("flo", sheet_of([(0, 1200, 50), (1500, 1800, 50)])),
    ])
    expect divide(ann, bed).text().contains("bo 1050-1335 (285), ed 1335-1619 (284)")
  })
}

// Ann's mark is rounded up to Bo's, at 600.
test "where marks tie, whoever joined first gets the earlier stretch, even if the other is left no worth" {
  is_bo_first = each(true, false)
  with_server(() => {
    anns = ("ann", wants(599, 600))
    bos = ("bo", all_of_it)
    if is_bo_first {
      ([bo, ann], bed) = ready_bed(plain_lawn, [bos, anns])
      expect divide(bo, bed).text() == "bo 0-600 (600), ann 600-1200 (600)"
      share = ann.get("{bed}/share")
      expect share.json_at("worth") == "0.000000" and share.json_at("equal_share") == "50.000000"
      expect share.json_at("rounding_allowance") == "100.000000"
    } else {
      ([ann, _], bed) = ready_bed(plain_lawn, [anns, bos])
      expect divide(ann, bed).text() == "ann 0-600 (600), bo 600-1200 (600)"
      expect worth(ann, bed) == "100.000000"
    }
  })
}
