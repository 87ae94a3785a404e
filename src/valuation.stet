// What ground is worth to one household. Whatever decides a cut is worked out in exact fractions,
// so that only the points' proportions matter. Millionths of a point are just for showing.
import ./border { Cm, max_length, Span }
import ./fraction { Fraction }

part proofs/valuation

pub const millionths = 1_000_000
pub const max_bids = 100

pub type Points = Int where 1 <= it <= 1_000_000

const max_total = max_bids * 1_000_000

// Some points, spread evenly along a span.
pub data Bid { span: Span, points: Points }

// True if each bid ends before any later one starts.
pub fn are_in_order(bids: [Bid]) -> Bool {
  every later in 0..bids.size {
    every earlier in 0..later { bids[earlier].span.to_cm <= bids[later].span.from_cm }
  }
}

// Ground that no bid covers is worth nothing.
pub data Valuation { bids: List<Bid> } where bids.size <= max_bids and are_in_order(bids)

// Claims count worth in whole grains, which are small enough to spread every bid without a
// remainder.
pub spec fn Valuation.grains_per_point(self) -> Int { product_of_lengths(@bids) }

pub spec fn product_of_lengths(bids: [Bid]) -> Int {
  claim result > 0

  last = bids.last() else return 1
  product_of_lengths(bids[..bids.size - 1]) * last.span.length()
}

// What the bid puts on each of its centimeters.
pub spec fn Bid.grains_per_cm(self, per_point: Int) -> Int {
  @points * (per_point / @span.length())
}

pub spec fn Valuation.grains_before(self, position: Cm) -> Int {
  opaque
  @bids.sum(bid => bid.grains_per_cm(@grains_per_point()) * bid.span.part_before(position))
}

pub spec fn Valuation.grains_in(self, from: Cm, to: Cm) -> Int {
  @grains_before(to) - @grains_before(from)
}

// The worth of the most valuable centimeter.
pub spec fn Valuation.grains_in_best_cm(self) -> Int {
  most_grains_per_cm(@bids, @grains_per_point())
}

spec fn most_grains_per_cm(bids: [Bid], per_point: Int) -> Int {
  claim result >= 0 and every bid in bids { bid.grains_per_cm(per_point) <= result }
  claim result == 0 or any bid in bids { bid.grains_per_cm(per_point) == result }

  last = bids.last() else return 0
  max(most_grains_per_cm(bids[..bids.size - 1], per_point), last.grains_per_cm(per_point))
}

// The least worth that's an nth of all the points.
pub spec fn Valuation.grains_in_equal_share(self, n: Int) -> Int {
  require n > 0

  (@total_points() * @grains_per_point()).ceil_div(n)
}

pub fn Valuation.total_points(self) -> Int {
  claim 0 <= result <= max_total

  @bids.sum(bid => bid.points)
}

// A position can only cut one bid in two, which keeps the denominator small.
pub fn Valuation.points_before(self, position: Cm) -> Fraction {
  claim never panics
  claim result.comes_to(@grains_before(position), @grains_per_point())
  claim 0 <= result.numerator <= max_total * result.denominator and result.denominator <= max_length

  var passed = 0
  for i, bid in @bids {
    if position < bid.span.to_cm {
      proof cuts_one_bid(self, position, i)
      return Fraction {
        numerator: passed * bid.span.length() + bid.points * bid.span.part_before(position),
        denominator: bid.span.length(),
      }
    }

    passed += bid.points
  }

  proof all_is_worth_every_point(self, position)
  Fraction { numerator: passed, denominator: 1 }
}

// A number of points, in terms so small that comparing two of them can't overflow.
pub type ExactPoints = Fraction
  where -max_numerator <= it.numerator <= max_numerator and it.denominator <= max_denominator

// `points_in` subtracts two fractions, and each has a bid's length as its denominator.
const max_numerator: i128 = i128(max_total) * max_length * max_length

// An equal share's denominator is a number of households, and this is the largest `Size`. Since
// `max_numerator` is under 2^67, their product fits in an i128.
const max_denominator: i128 = 1 << 56

pub fn Valuation.points_in(self, from: Cm, to: Cm) -> ExactPoints {
  claim never panics
  claim result.comes_to(@grains_in(from, to), @grains_per_point())

  @points_before(to).minus(@points_before(from))
}

pub fn Valuation.holds_points(self, from: Cm, to: Cm, least: ExactPoints) -> Bool {
  claim never panics
  claim result == (@grains_in(from, to) >= least.units_needed(@grains_per_point()))

  @points_in(from, to).is_at_least(least)
}

// This is rounded down.
fn Valuation.millionths_before(self, position: Cm) -> Int {
  claim never panics
  claim 0 <= result <= max_total * millionths
  claim 0
    <= @grains_before(position) * millionths - result * @grains_per_point()
    < @grains_per_point()

  points = @points_before(position)
  Int(points.numerator * millionths / points.denominator)
}

// Each end is rounded by itself, so the figures for neighboring ground add up.
pub fn Valuation.millionths_in(self, from: Cm, to: Cm) -> Int {
  claim -@grains_per_point()
    < result * @grains_per_point() - @grains_in(from, to) * millionths
    < @grains_per_point()

  @millionths_before(to) - @millionths_before(from)
}

// What the bid puts on each of its centimeters, rounded up.
fn Bid.millionths_per_cm(self) -> Int { (@points * millionths).ceil_div(@span.length()) }

pub fn Valuation.millionths_in_best_cm(self) -> Int {
  claim every bid in @bids { bid.millionths_per_cm() <= result }
  claim result == 0 or any bid in @bids { bid.millionths_per_cm() == result }

  @bids.map(bid => bid.millionths_per_cm()).max() else 0
}

// No ground is worth less than nothing, or more than if all of it were like the best centimeter.
pub proof fn grains_are_bounded(valuation: Valuation, from: Cm, to: Cm) {
  require from <= to
  claim 0 <= valuation.grains_in(from, to) <= (to - from) * valuation.grains_in_best_cm()
  decreases to

  if from < to {
    grains_are_bounded(valuation, from, to - 1)
    one_step(valuation.bids, valuation.grains_per_point(), to - 1, valuation.grains_in_best_cm())
  }
}

// Ground that holds every bid is worth them all.
pub proof fn all_is_worth_every_point(valuation: Valuation, end: Cm) {
  require every bid in valuation.bids { bid.span.to_cm <= end }
  claim valuation.grains_before(0) == 0
  claim valuation.grains_before(end)
    == valuation.bids.sum(bid => bid.points) * valuation.grains_per_point()

  leaves_no_remainder(valuation.bids)
  passed_bids_count_in_full(valuation.bids, valuation.grains_per_point(), end)
}

// The best centimeter is rounded up, by less than a millionth.
pub proof fn best_rounds_up(valuation: Valuation) {
  require valuation.bids.size > 0

  spec best = valuation.millionths_in_best_cm()
  claim every bid in valuation.bids { best * bid.span.length() >= bid.points * millionths }
  claim any bid in valuation.bids { (best - 1) * bid.span.length() < bid.points * millionths }
  claim best * valuation.grains_per_point() >= valuation.grains_in_best_cm() * millionths

  leaves_no_remainder(valuation.bids)
  prove every bid in valuation.bids {
    best * valuation.grains_per_point()
      >= bid.grains_per_cm(valuation.grains_per_point()) * millionths
  } by {
    rate_rounds_up(bid, valuation.grains_per_point(), best)
  }
}
