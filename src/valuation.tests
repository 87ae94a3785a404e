fn bid(from_cm: Cm, to_cm: Cm, points: Points) -> Bid {
  Bid { span: Span { from_cm, to_cm }, points }
}

test "points are spread evenly along their spans" {
  valuation = Valuation { bids: [bid(0, 100, 60), bid(150, 160, 40)] }
  expect valuation.millionths_in(0, 200) == 100_000_000
  expect valuation.millionths_in(100, 150) == 0
  expect valuation.millionths_in(50, 155) == 50_000_000
  expect valuation.millionths_in_best_cm() == 4_000_000
}

test "thirds of a point still add up to the point" {
  valuation = Valuation { bids: [bid(0, 3, 1)] }
  expect [0, 1, 2].map(cm => valuation.millionths_in(cm, cm + 1)) == [333_333, 333_333, 333_334]
  expect valuation.millionths_in_best_cm() == 333_334
}

test "each third of a point is worth exactly that, though it's shown rounded" {
  (valuation, cm) = (Valuation { bids: [bid(0, 3, 1)] }, each(0..3))
  expect valuation.holds_points(cm, cm + 1, Fraction { numerator: 1, denominator: 3 })
  a_hair_more = Fraction { numerator: 1_000_000_000_001, denominator: 3_000_000_000_000 }
  expect not valuation.holds_points(cm, cm + 1, a_hair_more)
}

test "the most points on the longest span don't overflow" {
  valuation = Valuation { bids: [bid(0, 1_000_000, 1_000_000)] }
  expect valuation.millionths_in(1, 1_000_000) == 999_999_000_000
}
