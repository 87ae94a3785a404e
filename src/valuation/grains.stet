// Worth as the claims count it. They have no fractions, so they count whole grains, which are small
// enough to spread every bid without a remainder. Each valuation has its own size of grain, and
// `per_point` is always how many make a point. Nothing here runs.
part of valuation

pub spec fn Valuation.grains_per_point(self) -> Int { product_of_lengths(@bids) }

pub spec fn product_of_lengths(bids: [Bid]) -> Int {
  claim result > 0

  last = bids.last() else return 1
  product_of_lengths(bids[..bids.size - 1]) * last.span.length()
}

// What the bid puts on each of its centimeters.
pub spec fn Bid.grains_per_cm(self, per_point: Int) -> Int {
  @points * (per_point / @span.length())
}

pub spec fn Valuation.grains_before(self, position: Cm) -> Int {
  opaque
  @bids.sum(bid => bid.grains_per_cm(@grains_per_point()) * bid.span.part_before(position))
}

pub spec fn Valuation.grains_in(self, from: Cm, to: Cm) -> Int {
  @grains_before(to) - @grains_before(from)
}

// The worth of the most valuable centimeter.
pub spec fn Valuation.grains_in_best_cm(self) -> Int {
  most_grains_per_cm(@bids, @grains_per_point())
}

spec fn most_grains_per_cm(bids: [Bid], per_point: Int) -> Int {
  claim result >= 0 and every bid in bids { bid.grains_per_cm(per_point) <= result }
  claim result == 0 or any bid in bids { bid.grains_per_cm(per_point) == result }

  last = bids.last() else return 0
  max(most_grains_per_cm(bids[..bids.size - 1], per_point), last.grains_per_cm(per_point))
}

// The least worth that's an nth of all the points.
pub spec fn Valuation.grains_in_equal_share(self, n: Int) -> Int {
  require n > 0

  (@total_points() * @grains_per_point()).ceil_div(n)
}

// No ground is worth less than nothing, or more than if all of it were like the best centimeter.
pub proof fn grains_are_bounded(valuation: Valuation, from: Cm, to: Cm) {
  require from <= to
  claim 0 <= valuation.grains_in(from, to) <= (to - from) * valuation.grains_in_best_cm()
  decreases to

  if from < to {
    grains_are_bounded(valuation, from, to - 1)
    one_step(valuation.bids, valuation.grains_per_point(), to - 1, valuation.grains_in_best_cm())
  }
}

// Ground that holds every bid is worth them all.
pub proof fn all_is_worth_every_point(valuation: Valuation, end: Cm) {
  require every bid in valuation.bids { bid.span.to_cm <= end }
  claim valuation.grains_before(0) == 0
  claim valuation.grains_before(end)
    == valuation.bids.sum(bid => bid.points) * valuation.grains_per_point()

  leaves_no_remainder(valuation.bids)
  passed_bids_count_in_full(valuation.bids, valuation.grains_per_point(), end)
}
