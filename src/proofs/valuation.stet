part of valuation

proof fn one_step_of_bid(bid: Bid, cm: Cm) {
  require cm < border.max_length
  claim 0 <= bid.worth_before(cm + 1) - bid.worth_before(cm) <= bid.worth_per_cm()
  claim if not bid.span.covers(cm) { bid.worth_before(cm + 1) == bid.worth_before(cm) }
}

// Bids don't overlap, so a centimeter gets its worth from one of them at most.
proof fn one_step(bids: [Bid], cm: Cm, best: Int) {
  require cm < border.max_length, best >= 0
  require every bid in bids { bid.worth_per_cm() <= best }
  require every later in 0..bids.size {
    every earlier in 0..later { bids[earlier].span.to_cm <= bids[later].span.from_cm }
  }

  spec step = bids.sum(bid => bid.worth_before(cm + 1)) - bids.sum(bid => bid.worth_before(cm))
  claim 0 <= step <= best
  claim if not bids.any(bid => bid.span.covers(cm)) { step == 0 }

  if bids.size > 0 {
    one_step(bids[..bids.size - 1], cm, best)
    one_step_of_bid(bids[bids.size - 1], cm)
  }
}

proof fn bid_rounds_down(bid: Bid, point: Int, to: Cm) {
  require point > 0, point % bid.span.length() == 0

  spec exact = bid.points * (point / bid.span.length()) * bid.span.part_before(to)
  spec lost = exact * millionths - bid.worth_before(to) * point
  claim 0 <= lost < point
  claim if not bid.span.covers(to) { lost == 0 }

  spec left_over =
    bid.points * millionths * bid.span.part_before(to) - bid.worth_before(to) * bid.span.length()
  prove 0 <= left_over < bid.span.length()
  prove lost == left_over * (point / bid.span.length())
}

// Only a bid that `to` cuts in two is rounded, and it can only cut one.
proof fn bids_round_down(bids: [Bid], point: Int, to: Cm) {
  require point > 0, every bid in bids { point % bid.span.length() == 0 }
  require every later in 0..bids.size {
    every earlier in 0..later { bids[earlier].span.to_cm <= bids[later].span.from_cm }
  }

  spec exact = bids.sum(bid => bid.points * (point / bid.span.length()) * bid.span.part_before(to))
  spec lost = exact * millionths - bids.sum(bid => bid.worth_before(to)) * point
  claim 0 <= lost < point
  claim if not bids.any(bid => bid.span.covers(to)) { lost == 0 }

  if bids.size > 0 {
    bids_round_down(bids[..bids.size - 1], point, to)
    bid_rounds_down(bids[bids.size - 1], point, to)
  }
}
