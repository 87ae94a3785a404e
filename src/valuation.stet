// What ground is worth to one household. Worth is counted in whole millionths of a point, so that
// it adds up exactly and no float decides a cut.
import ./border { Cm, Span }

part proofs/valuation

pub const millionths = 1_000_000
pub const max_bids = 100

pub type Points = Int where 1 <= it <= 1_000_000

// Some points, spread evenly along a span.
pub data Bid { span: Span, points: Points }

// What the bid puts before a position, rounded down.
fn Bid.worth_before(self, position: Cm) -> Int {
  claim 0 <= result <= @points * millionths

  @points * millionths * @span.part_before(position) / @span.length()
}

// What the bid puts on each of its centimeters, rounded up.
fn Bid.worth_per_cm(self) -> Int { (@points * millionths).ceil_div(@span.length()) }

// True if each bid ends before any later one starts.
pub fn are_in_order(bids: [Bid]) -> Bool {
  every later in 0..bids.size {
    every earlier in 0..later { bids[earlier].span.to_cm <= bids[later].span.from_cm }
  }
}

// Ground that no bid covers is worth nothing.
pub data Valuation { bids: List<Bid> } where bids.size <= max_bids and are_in_order(bids)

fn Valuation.worth_before(self, position: Cm) -> Int {
  @bids.sum(bid => bid.worth_before(position))
}

// At most one bid is cut by each end, so this is less than a millionth from the exact worth.
pub fn Valuation.worth(self, from: Cm, to: Cm) -> Int { @worth_before(to) - @worth_before(from) }

// The worth of the most valuable centimeter.
pub fn Valuation.best_cm(self) -> Int {
  claim every bid in @bids { bid.worth_per_cm() <= result }
  claim result == 0 or any bid in @bids { bid.worth_per_cm() == result }

  @bids.map(bid => bid.worth_per_cm()).max() else 0
}

// No ground is worth less than nothing, or more than if all of it were like the best centimeter.
pub proof fn worth_is_bounded(valuation: Valuation, from: Cm, to: Cm) {
  require from <= to
  claim 0 <= valuation.worth(from, to) <= (to - from) * valuation.best_cm()
  decreases to

  if from < to {
    worth_is_bounded(valuation, from, to - 1)
    one_step(valuation.bids, to - 1, valuation.best_cm())
  }
}

// Rounding loses no points: ground that holds every bid is worth them all.
pub proof fn all_is_worth_every_point(valuation: Valuation, end: Cm) {
  require every bid in valuation.bids { bid.span.to_cm <= end }
  claim valuation.worth(0, end) == valuation.bids.sum(bid => bid.points) * millionths

  prove every bid in valuation.bids {
    bid.worth_before(0) == 0 and bid.worth_before(end) == bid.points * millionths
  }
}

// Counting in millionths loses less than one of them. The exact worth is in units of which `point`
// make a point.
pub proof fn rounds_down(valuation: Valuation, point: Int, to: Cm) {
  require point > 0, every bid in valuation.bids { point % bid.span.length() == 0 }

  spec exact =
    valuation.bids.sum(bid => bid.points * (point / bid.span.length()) * bid.span.part_before(to))
  claim 0 <= exact * millionths - valuation.worth(0, to) * point < point

  prove every bid in valuation.bids { bid.worth_before(0) == 0 }
  bids_round_down(valuation.bids, point, to)
}

// The best centimeter is rounded up, by less than a millionth.
pub proof fn best_rounds_up(valuation: Valuation) {
  require valuation.bids.size > 0

  spec best = valuation.best_cm()
  claim every bid in valuation.bids { best * bid.span.length() >= bid.points * millionths }
  claim any bid in valuation.bids { (best - 1) * bid.span.length() < bid.points * millionths }
}
