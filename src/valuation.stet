// What ground is worth to one household. Whatever decides a cut is worked out in exact fractions,
// so that only the points' proportions matter. Millionths of a point are just for showing.
import ./border { Cm, max_length, Span }
import ./fraction { Fraction }

part proofs/valuation

pub const millionths = 1_000_000
pub const max_bids = 100

pub type Points = Int where 1 <= it <= 1_000_000

const max_total = max_bids * 1_000_000

// Some points, spread evenly along a span.
pub data Bid { span: Span, points: Points }

// True if each bid ends before any later one starts.
pub fn are_in_order(bids: [Bid]) -> Bool {
  every later in 0..bids.size {
    every earlier in 0..later { bids[earlier].span.to_cm <= bids[later].span.from_cm }
  }
}

// Ground that no bid covers is worth nothing.
pub data Valuation { bids: List<Bid> } where bids.size <= max_bids and are_in_order(bids)

// Claims count worth in whole units, and this is how many of those make a point. They're small
// enough to spread every bid without a remainder.
pub spec fn Valuation.point(self) -> Int { product_of_lengths(@bids) }

pub spec fn product_of_lengths(bids: [Bid]) -> Int {
  claim result > 0

  last = bids.last() else return 1
  product_of_lengths(bids[..bids.size - 1]) * last.span.length()
}

// What the bid puts on each of its centimeters.
pub spec fn Bid.rate(self, point: Int) -> Int { @points * (point / @span.length()) }

pub spec fn Valuation.worth_before(self, position: Cm) -> Int {
  opaque
  @bids.sum(bid => bid.rate(@point()) * bid.span.part_before(position))
}

pub spec fn Valuation.worth(self, from: Cm, to: Cm) -> Int {
  @worth_before(to) - @worth_before(from)
}

// The worth of the most valuable centimeter.
pub spec fn Valuation.best_cm(self) -> Int { best_rate(@bids, @point()) }

spec fn best_rate(bids: [Bid], point: Int) -> Int {
  claim result >= 0 and every bid in bids { bid.rate(point) <= result }
  claim result == 0 or any bid in bids { bid.rate(point) == result }

  last = bids.last() else return 0
  max(best_rate(bids[..bids.size - 1], point), last.rate(point))
}

// The least worth that's an nth of all the points.
pub spec fn Valuation.equal_share(self, n: Int) -> Int {
  require n > 0

  (@total_points() * @point()).ceil_div(n)
}

pub fn Valuation.total_points(self) -> Int {
  claim 0 <= result <= max_total

  @bids.sum(bid => bid.points)
}

// A position can only cut one bid in two, which keeps the denominator small.
pub fn Valuation.points_before(self, position: Cm) -> Fraction {
  claim never panics
  claim result.comes_to(@worth_before(position), @point())
  claim 0 <= result.numerator <= max_total * result.denominator and result.denominator <= max_length

  var passed = 0
  for i, bid in @bids {
    if position < bid.span.to_cm {
      proof cuts_one_bid(self, position, i)
      return Fraction {
        numerator: passed * bid.span.length() + bid.points * bid.span.part_before(position),
        denominator: bid.span.length(),
      }
    }

    passed += bid.points
  }

  proof all_is_worth_every_point(self, position)
  Fraction { numerator: passed, denominator: 1 }
}

// A number of points, in terms so small that comparing two of them can't overflow.
pub type ExactWorth = Fraction
  where -max_numerator <= it.numerator <= max_numerator and it.denominator <= 1 << 56

const max_numerator: i128 = i128(max_total) * max_length * max_length

pub fn Valuation.points_in(self, from: Cm, to: Cm) -> ExactWorth {
  claim never panics
  claim result.comes_to(@worth(from, to), @point())

  @points_before(to).minus(@points_before(from))
}

pub fn Valuation.is_worth(self, from: Cm, to: Cm, least: ExactWorth) -> Bool {
  claim never panics
  claim result == (@worth(from, to) >= least.units_needed(@point()))

  @points_in(from, to).is_at_least(least)
}

// This is rounded down.
fn Valuation.millionths_before(self, position: Cm) -> Int {
  claim never panics
  claim 0 <= result <= max_total * millionths
  claim 0 <= @worth_before(position) * millionths - result * @point() < @point()

  points = @points_before(position)
  Int(points.numerator * millionths / points.denominator)
}

// Each end is rounded by itself, so the figures for neighboring ground add up.
pub fn Valuation.millionths_in(self, from: Cm, to: Cm) -> Int {
  claim -@point() < result * @point() - @worth(from, to) * millionths < @point()

  @millionths_before(to) - @millionths_before(from)
}

// What the bid puts on each of its centimeters, rounded up.
fn Bid.millionths_per_cm(self) -> Int { (@points * millionths).ceil_div(@span.length()) }

pub fn Valuation.millionths_in_best_cm(self) -> Int {
  claim every bid in @bids { bid.millionths_per_cm() <= result }
  claim result == 0 or any bid in @bids { bid.millionths_per_cm() == result }

  @bids.map(bid => bid.millionths_per_cm()).max() else 0
}

// No ground is worth less than nothing, or more than if all of it were like the best centimeter.
pub proof fn worth_is_bounded(valuation: Valuation, from: Cm, to: Cm) {
  require from <= to
  claim 0 <= valuation.worth(from, to) <= (to - from) * valuation.best_cm()
  decreases to

  if from < to {
    worth_is_bounded(valuation, from, to - 1)
    one_step(valuation.bids, valuation.point(), to - 1, valuation.best_cm())
  }
}

// Ground that holds every bid is worth them all.
pub proof fn all_is_worth_every_point(valuation: Valuation, end: Cm) {
  require every bid in valuation.bids { bid.span.to_cm <= end }
  claim valuation.worth_before(0) == 0
  claim valuation.worth_before(end) == valuation.bids.sum(bid => bid.points) * valuation.point()

  leaves_no_remainder(valuation.bids)
  passed_bids_count_in_full(valuation.bids, valuation.point(), end)
}

// The best centimeter is rounded up, by less than a millionth.
pub proof fn best_rounds_up(valuation: Valuation) {
  require valuation.bids.size > 0

  spec best = valuation.millionths_in_best_cm()
  claim every bid in valuation.bids { best * bid.span.length() >= bid.points * millionths }
  claim any bid in valuation.bids { (best - 1) * bid.span.length() < bid.points * millionths }
  claim best * valuation.point() >= valuation.best_cm() * millionths

  leaves_no_remainder(valuation.bids)
  prove every bid in valuation.bids {
    best * valuation.point() >= bid.rate(valuation.point()) * millionths
  } by {
    rate_rounds_up(bid, valuation.point(), best)
  }
}
