// What ground is worth to one household. There are three measures of that, and a name says which:
// - Points are exact fractions. They decide every cut, so that only their proportions matter.
// - Millionths of a point are rounded, and are only shown (valuation/millionths.stet).
// - Grains are exact whole numbers, and only claims use them (valuation/grains.stet).
import ./border { are_in_order, Cm, max_length, pairs_are_in_order, Span }
import ./fraction { Fraction }

part valuation/grains, valuation/millionths, proofs/valuation

pub const max_bids = 100

pub type Points = Int where 1 <= it <= 1_000_000

const max_total = max_bids * 1_000_000

// Some points, spread evenly along a span.
pub data Bid { span: Span, points: Points }

// Ground that no bid covers is worth nothing.
pub data Valuation { bids: List<Bid> }
  where bids.size <= max_bids and are_in_order(bids.map(bid => bid.span))

pub fn Valuation.total_points(self) -> Int {
  claim 0 <= result <= max_total

  @bids.sum(bid => bid.points)
}

// A position can only cut one bid in two, which keeps the denominator small.
pub fn Valuation.points_before(self, position: Cm) -> Fraction {
  claim never panics
  claim result.comes_to(@grains_before(position), @grains_per_point())
  claim 0 <= result.numerator <= max_total * result.denominator and result.denominator <= max_length

  var passed = 0
  for i, bid in @bids {
    if position < bid.span.to_cm {
      proof cuts_one_bid(self, position, i)
      return Fraction {
        numerator: passed * bid.span.length() + bid.points * bid.span.part_before(position),
        denominator: bid.span.length(),
      }
    }

    passed += bid.points
  }

  proof all_is_worth_every_point(self, position)
  Fraction { numerator: passed, denominator: 1 }
}

// A number of points, in terms so small that comparing two of them can't overflow.
pub type ExactPoints = Fraction
  where -max_numerator <= it.numerator <= max_numerator and it.denominator <= max_denominator

// `points_in` subtracts two fractions, and each has a bid's length as its denominator.
const max_numerator: i128 = i128(max_total) * max_length * max_length

// An equal share's denominator is a number of households, and this is the largest `Size`. Since
// `max_numerator` is under 2^67, their product fits in an i128.
const max_denominator: i128 = 1 << 56

pub fn Valuation.points_in(self, from: Cm, to: Cm) -> ExactPoints {
  claim never panics
  claim result.comes_to(@grains_in(from, to), @grains_per_point())

  @points_before(to).minus(@points_before(from))
}

pub fn Valuation.holds_points(self, from: Cm, to: Cm, least: ExactPoints) -> Bool {
  claim never panics
  claim result == (@grains_in(from, to) >= least.units_needed(@grains_per_point()))

  @points_in(from, to).is_at_least(least)
}
