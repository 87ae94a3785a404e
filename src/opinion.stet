// A household's points as it gave them, by positions along the real bed, and what they make of a
// stretch.
import json { Json }
import ./border {
  apart_means_in_order, are_apart, are_in_order, Border, check_placed, Misplaced, Span,
}
import ./valuation { Bid, max_bids, millionths_per_point, Valuation }

pub data Opinion { bids: List<Bid> }
  where 1 <= bids.size <= max_bids and are_in_order(bids.map(bid => bid.span))

// The bids may be given in any order.
pub fn spread(border: Border, bids: [Bid]) -> Opinion {
  require 1 <= bids.size <= max_bids
  claim if succeeds { result.fits(border) and is_permutation(result.bids, bids) }
  claim succeeds
    == (bids.all(bid => bid.span.to_cm <= border.length_cm and border.usable_in(bid.span) > 0)
      and are_apart(bids.map(bid => bid.span)))

  sorted = bids.sorted_by(bid => bid.span.from_cm)
  spans = sorted.map(bid => bid.span)
  proof apart_means_in_order(spans)
  check_placed(spans, border.length_cm)
  if not sorted.all(bid => border.usable_in(bid.span) > 0) { fail Misplaced.nothing_usable }
  Opinion { bids: sorted }
}

// True if every bid is on the bed, and has usable ground to put its points on.
pub fn Opinion.fits(self, border: Border) -> Bool {
  @bids.all(bid => bid.span.to_cm <= border.length_cm and border.usable_in(bid.span) > 0)
}

pub fn Opinion.total_points(self) -> Int { @bids.sum(bid => bid.points) }

// The same bids with the unusable parts taken out, so that each bid's points are spread over just
// its usable centimeters.
pub fn Opinion.on_usable_ground(self, border: Border) -> Valuation {
  require @fits(border)
  claim result.total_points() == @total_points()
  claim result.grains_in(0, border.usable_cm()) == @total_points() * result.grains_per_point()

  bids = @bids.map(bid => Bid { span: border.usable_span(bid.span), points: bid.points })
  own = Valuation { bids }
  proof valuation.all_is_worth_every_point(own, border.usable_cm())
  own
}

// What a stretch of the real bed is worth with no rounding.
pub spec fn Opinion.grains_in(self, border: Border, stretch: Span) -> Int {
  require @fits(border)

  @on_usable_ground(border)
    .grains_in(border.usable_before(stretch.from_cm), border.usable_before(stretch.to_cm))
}

// A number of points as it's shown. Its `units` are millionths of a point.
pub type RoundedPoints = Decimal(6)

// How a stretch compares with an equal share, by one household's points.
pub data Appraisal is Json {
  total_points: Int,
  worth: RoundedPoints,
  equal_share: RoundedPoints,
  rounding_allowance: RoundedPoints,
}

pub fn Opinion.appraise(self, border: Border, stretch: Span, households: Size) -> Appraisal {
  require @fits(border), 1 <= households <= border.usable_cm()
  claim never panics
  claim result.total_points == @total_points()
  claim result.equal_share.units == @total_points() * millionths_per_point / households
  claim result.rounding_allowance.units <= 2 * @on_usable_ground(border).millionths_in_best_cm()

  own = @on_usable_ground(border)
  worth =
    own.millionths_in(border.usable_before(stretch.from_cm), border.usable_before(stretch.to_cm))
  Appraisal {
    total_points: @total_points(),
    worth: RoundedPoints.units(worth),
    equal_share: RoundedPoints.units(@total_points() * millionths_per_point / households),
    rounding_allowance: RoundedPoints.units(
      (2 * (households - 1) * own.millionths_in_best_cm()).ceil_div(households)
    ),
  }
}
