part of valuation

proof fn leaves_no_remainder(bids: [Bid]) {
  claim every bid in bids { product_of_lengths(bids) % bid.span.length() == 0 }

  if bids.size > 0 { leaves_no_remainder(bids[..bids.size - 1]) }
}

// Bids don't overlap, so a centimeter gets its worth from one of them at most.
proof fn one_step(bids: [Bid], per_point: Int, cm: Cm, best: Int) {
  require cm < max_length, per_point > 0, best >= 0
  require every bid in bids { bid.grains_per_cm(per_point) <= best }
  require pairs_are_in_order(bids.map(bid => bid.span))

  spec step = bids.sum(bid => bid.grains_per_cm(per_point) * bid.span.part_before(cm + 1))
    - bids.sum(bid => bid.grains_per_cm(per_point) * bid.span.part_before(cm))
  claim 0 <= step <= best
  claim if not bids.any(bid => bid.span.covers(cm)) { step == 0 }

  if bids.size > 0 { one_step(bids[..bids.size - 1], per_point, cm, best) }
}

proof fn passed_bids_count_in_full(bids: [Bid], per_point: Int, position: Cm) {
  require every bid in bids {
    bid.span.to_cm <= position and per_point % bid.span.length() == 0
  }

  claim bids.sum(bid => bid.grains_per_cm(per_point) * bid.span.part_before(position))
    == bids.sum(bid => bid.points) * per_point

  if bids.size > 0 {
    passed_bids_count_in_full(bids[..bids.size - 1], per_point, position)
  }
}

// The bids before this one count in full, and those after it not at all.
proof fn cuts_one_bid(valuation: Valuation, position: Cm, i: Int) {
  spec bids = valuation.bids

  require 0 <= i < bids.size, position < bids[i].span.to_cm
  require every j in 0..i { bids[j].span.to_cm <= position }

  spec length = bids[i].span.length()
  claim valuation.grains_before(position) * length
    == (
      bids[..i].sum(bid => bid.points) * length
        + bids[i].points * bids[i].span.part_before(position)
    ) * valuation.grains_per_point()

  spec per_point = valuation.grains_per_point()
  leaves_no_remainder(bids)
  passed_bids_count_in_full(bids[..i], per_point, position)
  prove every bid in bids[i + 1..] {
    bid.grains_per_cm(per_point) * bid.span.part_before(position) == 0
  }

  prove valuation.grains_before(position)
    == bids[..i].sum(bid => bid.points) * per_point
      + bids[i].grains_per_cm(per_point) * bids[i].span.part_before(position)
  prove bids[i].grains_per_cm(per_point) * length == bids[i].points * per_point
}

proof fn rate_rounds_up(bid: Bid, per_point: Int, best: Int) {
  require per_point > 0, per_point % bid.span.length() == 0, bid.millionths_per_cm() <= best
  claim best * per_point >= bid.grains_per_cm(per_point) * millionths_per_point
}
