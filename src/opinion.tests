import ./border { Cm }
import ./valuation { Points }

fn span(from_cm: Cm, to_cm: Cm) -> Span { Span { from_cm, to_cm } }
fn bid(from_cm: Cm, to_cm: Cm, points: Points) -> Bid { Bid { span: span(from_cm, to_cm), points } }
fn with_stump() -> Border { Border { length_cm: 100, unusable: [span(40, 60)] } }

expect spread(with_stump(), [bid(10, 20, 1), bid(0, 10, 2)]).bids == [bid(0, 10, 2), bid(10, 20, 1)]
expect spread(with_stump(), [bid(90, 101, 1)]) fails :past_the_end
expect spread(with_stump(), [bid(9, 20, 1), bid(0, 10, 1)]) fails :overlapping
expect spread(with_stump(), [bid(0, 10, 1), bid(0, 10, 1)]) fails :overlapping
expect spread(with_stump(), [bid(0, 10, 1), bid(40, 60, 1)]) fails :nothing_usable

test "points go on the usable part of their span" {
  opinion = spread(with_stump(), [bid(30, 70, 100)])
  expect opinion.appraise(with_stump(), span(40, 60), 3).worth == 0
  expect opinion.appraise(with_stump(), span(0, 61), 3) == Appraisal {
    total_points: 100,
    worth: 55,
    equal_share: 33.333333,
    rounding_allowance: 6.666667,
  }
}

test "a lone household needs no allowance" {
  expect spread(with_stump(), [bid(0, 1, 7)]).appraise(with_stump(), span(0, 100), 1)
    == Appraisal { total_points: 7, worth: 7, equal_share: 7, rounding_allowance: 0 }
}
