fn span(from_cm: Cm, to_cm: Cm) -> Span { Span { from_cm, to_cm } }

test "unusable parts are put in order, and may touch each other and the ends" {
  border = measure(100, [span(90, 100), span(10, 20), span(0, 10)])
  expect border.unusable == [span(0, 10), span(10, 20), span(90, 100)]
  expect border.usable_cm() == 70
}

expect measure(100, [span(90, 101)]) fails :past_the_end
expect measure(100, [span(19, 30), span(10, 20)]) fails :overlapping
expect measure(100, [span(10, 50), span(20, 30)]) fails :overlapping
expect measure(100, [span(0, 100)]) fails :nothing_usable
expect measure(0, []) fails :nothing_usable

test "positions are counted in usable centimeters, and back" {
  border = measure(100, [span(0, 10), span(40, 60), span(95, 100)])
  expect [0, 10, 11, 40, 50, 60, 61, 100].map(cm => border.usable_before(cm))
    == [0, 0, 1, 30, 30, 30, 31, 65]
  expect [0, 1, 30, 31, 65].map(usable => border.position_after(usable)) == [0, 11, 40, 61, 95]
}
