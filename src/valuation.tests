fn bid(from_cm: Cm, to_cm: Cm, points: Points) -> Bid {
  Bid { span: Span { from_cm, to_cm }, points }
}

test "points are spread evenly along their spans" {
  valuation = Valuation { bids: [bid(0, 100, 60), bid(150, 160, 40)] }
  expect valuation.worth(0, 200) == 100_000_000
  expect valuation.worth(100, 150) == 0
  expect valuation.worth(50, 155) == 50_000_000
  expect valuation.best_cm() == 4_000_000
}

test "thirds of a point still add up to the point" {
  valuation = Valuation { bids: [bid(0, 3, 1)] }
  expect [0, 1, 2].map(cm => valuation.worth(cm, cm + 1)) == [333_333, 333_333, 333_334]
  expect valuation.best_cm() == 333_334
}

test "the most points on the longest span don't overflow" {
  valuation = Valuation { bids: [bid(0, 1_000_000, 1_000_000)] }
  expect valuation.worth(1, 1_000_000) == 999_999_000_000
}
