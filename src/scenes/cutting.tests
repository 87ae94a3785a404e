// Where the marks and the first cuts fall.
import server/scenarios
import ../main { with_server }
import ./garden { divide, Plan, ready_bed, sheet_of, wants }

with scenarios

const long_lawn = Plan { length_cm: 1800 }

// Di and Ed share 900 to 1,500, and exactly half of Ed's worth there lies before 1,100 to 1,300.
test "a mark goes to the far end of worthless ground, whatever the size of the points" {
  eds_points = each(1, 30, 50)
  with_server(() => {
    ([ann, ..], bed) = ready_bed(long_lawn, [
      ("ann", wants(0, 1200)),
      ("bo", wants(0, 1200)),
      ("cy", wants(0, 1200)),
      ("di", wants(600, 1800)),
      ("ed", sheet_of([(800, 1100, eds_points), (1300, 1600, eds_points)])),
      ("flo", wants(900, 1800)),
    ])
    expect divide(ann, bed).text().contains("di 900-1250 (350), ed 1250-1500 (250)")
  })
}

// Bo's and Ed's marks both fall on 1,334.5.
test "a mark on half a centimeter is rounded up, whatever the size of the points" {
  eds_points = each(100, 900)
  with_server(() => {
    ([ann, ..], bed) = ready_bed(long_lawn, [
      ("ann", wants(0, 1800)),
      ("bo", wants(600, 1800)),
      ("cy", wants(0, 1800)),
      ("di", sheet_of([(0, 300, 50), (600, 1200, 50)])),
      ("ed", sheet_of([(900, 1800, eds_points)])),
      ("flo", sheet_of([(0, 1200, 50), (1500, 1800, 50)])),
    ])
    expect divide(ann, bed).text().contains("bo 1050-1335 (285), ed 1335-1619 (284)")
  })
}
