// What ground is really worth, centimeter by centimeter and with no rounding, and proofs that the
// service's figures are true to it. The definitions use none of the service's arithmetic, so that a
// slip there can't pass. Nothing here runs.
import ./border { Border, Cm, Span }
import ./division
import ./opinion { Opinion }
import ./valuation { Bid }

part proofs/exact

spec fn usable_count(border: Border, span: Span) -> Int {
  range_list(span.from_cm, span.to_cm).count(cm => border.is_usable(cm))
}

// Claims have no fractions, so exact worth is counted in grains, which are small enough to spread
// every bid without a remainder. Below, `per_point` is always this number.
spec fn grains_per_point(border: Border, bids: [Bid]) -> Int {
  claim result > 0

  last = bids.last() else return 1
  grains_per_point(border, bids[..bids.size - 1]) * max(usable_count(border, last.span), 1)
}

// What a bid puts on each of its usable centimeters.
spec fn grains_per_cm(border: Border, bid: Bid, per_point: Int) -> Int {
  bid.points * (per_point / max(usable_count(border, bid.span), 1))
}

// All other ground is worth nothing.
spec fn grains_on_cm(border: Border, bids: [Bid], per_point: Int, cm: Int) -> Int {
  bids.sum(bid => if bid.span.covers(cm) and border.is_usable(cm) {
    grains_per_cm(border, bid, per_point)
  } else {
    0
  })
}

spec fn grains_in(border: Border, bids: [Bid], per_point: Int, from: Int, to: Int) -> Int {
  range_list(from, to).sum(cm => grains_on_cm(border, bids, per_point, cm))
}

// The marks, the floors and the promise all go by `Opinion.grains_in`, and it's just that.
pub proof fn grains_are_true(border: Border, opinion: Opinion, stretch: Span) {
  require opinion.fits(border)

  spec per_point = grains_per_point(border, opinion.bids)
  claim opinion.on_usable_ground(border).grains_per_point() == per_point
  claim opinion.grains_in(border, stretch)
    == grains_in(border, opinion.bids, per_point, stretch.from_cm, stretch.to_cm)

  units_agree(border, opinion.bids, opinion.on_usable_ground(border).bids)
  grains_before_are_true(border, opinion, per_point, stretch.from_cm)
  grains_before_are_true(border, opinion, per_point, stretch.to_cm)
}

// The worth that a household is told is less than a millionth of a point from the exact one.
pub proof fn shown_worth_is_true(border: Border, opinion: Opinion, stretch: Span, n: Size) {
  require opinion.fits(border), 1 <= n <= border.usable_cm()

  spec per_point = grains_per_point(border, opinion.bids)
  spec exact = grains_in(border, opinion.bids, per_point, stretch.from_cm, stretch.to_cm)
  claim -per_point
    < opinion.appraise(border, stretch, n).worth.units * per_point - exact * 1_000_000
    < per_point

  grains_are_true(border, opinion, stretch)
}

// Its allowance is 2(n - 1)/n of the best centimeter, rounded up by less than three millionths.
pub proof fn allowance_is_true(border: Border, opinion: Opinion, stretch: Span, n: Size) {
  require opinion.fits(border), 1 <= n <= border.usable_cm()

  spec per_point = grains_per_point(border, opinion.bids)
  spec told = opinion.appraise(border, stretch, n).rounding_allowance.units
  claim every bid in opinion.bids {
    n * told * per_point >= 2 * (n - 1) * grains_per_cm(border, bid, per_point) * 1_000_000
  }

  claim any bid in opinion.bids {
    n * (told - 3) * per_point < 2 * (n - 1) * grains_per_cm(border, bid, per_point) * 1_000_000
  }

  spec own = opinion.on_usable_ground(border)
  leaves_no_remainder(border, opinion.bids)
  valuation.best_rounds_up(own)
  prove every i in 0..opinion.bids.size {
    own.bids[i].span.length() == usable_count(border, opinion.bids[i].span)
      and own.bids[i].points == opinion.bids[i].points
  }

  prove every i, bid in opinion.bids {
    n * told * per_point >= 2 * (n - 1) * grains_per_cm(border, bid, per_point) * 1_000_000
      and ((own.millionths_in_best_cm() - 1) * own.bids[i].span.length()
          >= own.bids[i].points * 1_000_000
        or n * (told - 3) * per_point
          < 2 * (n - 1) * grains_per_cm(border, bid, per_point) * 1_000_000)
  } by {
    prove own.millionths_in_best_cm() * own.bids[i].span.length() >= own.bids[i].points * 1_000_000
    allowance_for_bid(border, bid, per_point, own.millionths_in_best_cm(), n, told)
  }
}

// So rounding can't hide an unfair stretch. If the promise is kept, the worth of its centimeters
// plus the allowance is an equal share.
pub proof fn promise_is_true(border: Border, opinion: Opinion, stretch: Span, n: Size) {
  require opinion.fits(border), 1 <= n <= border.usable_cm()
  require division.keeps_promise(border, opinion, stretch, n)

  spec per_point = grains_per_point(border, opinion.bids)
  spec exact = grains_in(border, opinion.bids, per_point, stretch.from_cm, stretch.to_cm)
  spec allowance = opinion.appraise(border, stretch, n).rounding_allowance.units
  claim n * (exact * 1_000_000 + allowance * per_point)
    >= opinion.bids.sum(bid => bid.points) * 1_000_000 * per_point

  grains_are_true(border, opinion, stretch)
}
