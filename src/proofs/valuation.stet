part of valuation

proof fn one_step_of_bid(bid: Bid, cm: Cm) {
  require cm < border.max_length
  claim 0 <= bid.worth_before(cm + 1) - bid.worth_before(cm) <= bid.worth_per_cm()
  claim if not bid.span.covers(cm) { bid.worth_before(cm + 1) == bid.worth_before(cm) }
}

// Bids don't overlap, so a centimeter gets its worth from one of them at most.
proof fn one_step(bids: [Bid], cm: Cm, best: Int) {
  require cm < border.max_length, best >= 0
  require every bid in bids { bid.worth_per_cm() <= best }
  require every later in 0..bids.size {
    every earlier in 0..later { bids[earlier].span.to_cm <= bids[later].span.from_cm }
  }

  spec step = bids.sum(bid => bid.worth_before(cm + 1)) - bids.sum(bid => bid.worth_before(cm))
  claim 0 <= step <= best
  claim if not bids.any(bid => bid.span.covers(cm)) { step == 0 }

  if bids.size > 0 {
    one_step(bids[..bids.size - 1], cm, best)
    one_step_of_bid(bids[bids.size - 1], cm)
  }
}
