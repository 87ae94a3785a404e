// Worth as a share shows it, in millionths of a point. These are rounded, so no cut may go by them.
part of valuation

pub const millionths_per_point = 1_000_000

// This is rounded down.
fn Valuation.millionths_before(self, position: Cm) -> Int {
  claim never panics
  claim 0 <= result <= max_total * millionths_per_point
  claim 0
    <= @grains_before(position) * millionths_per_point - result * @grains_per_point()
    < @grains_per_point()

  points = @points_before(position)
  Int(points.numerator * millionths_per_point / points.denominator)
}

// Each end is rounded by itself, so the figures for neighboring ground add up.
pub fn Valuation.millionths_in(self, from: Cm, to: Cm) -> Int {
  claim -@grains_per_point()
    < result * @grains_per_point() - @grains_in(from, to) * millionths_per_point
    < @grains_per_point()

  @millionths_before(to) - @millionths_before(from)
}

// What the bid puts on each of its centimeters, rounded up.
fn Bid.millionths_per_cm(self) -> Int { (@points * millionths_per_point).ceil_div(@span.length()) }

pub fn Valuation.millionths_in_best_cm(self) -> Int {
  claim every bid in @bids { bid.millionths_per_cm() <= result }
  claim result == 0 or any bid in @bids { bid.millionths_per_cm() == result }

  @bids.map(bid => bid.millionths_per_cm()).max() else 0
}

// The best centimeter is rounded up, by less than a millionth.
pub proof fn best_rounds_up(valuation: Valuation) {
  require valuation.bids.size > 0

  spec best = valuation.millionths_in_best_cm()
  claim every bid in valuation.bids {
    best * bid.span.length() >= bid.points * millionths_per_point
  }

  claim any bid in valuation.bids {
    (best - 1) * bid.span.length() < bid.points * millionths_per_point
  }

  claim best * valuation.grains_per_point() >= valuation.grains_in_best_cm() * millionths_per_point

  leaves_no_remainder(valuation.bids)
  prove every bid in valuation.bids {
    best * valuation.grains_per_point()
      >= bid.grains_per_cm(valuation.grains_per_point()) * millionths_per_point
  } by {
    rate_rounds_up(bid, valuation.grains_per_point(), best)
  }
}
