part of exact

proof fn leaves_no_remainder(border: Border, bids: [Bid]) {
  claim every bid in bids {
    grains_per_point(border, bids) % max(usable_count(border, bid.span), 1) == 0
  }

  if bids.last() is some(last) {
    spec earlier = bids[..bids.size - 1]
    leaves_no_remainder(border, earlier)
  }
}

// How many of a span's usable centimeters lie before a position.
spec fn usable_part(border: Border, span: Span, position: Int) -> Int {
  range_list(0, position).count(cm => span.covers(cm) and border.is_usable(cm))
}

// Adding up by centimeters is the same as adding up by bids.
proof fn sum_by_bids(border: Border, bids: [Bid], per_point: Int, position: Int) {
  require position >= 0
  claim grains_in(border, bids, per_point, 0, position) == bids.sum(
    bid => grains_per_cm(border, bid, per_point) * usable_part(border, bid.span, position)
  )

  if position > 0 {
    sum_by_bids(border, bids, per_point, position - 1)
    one_more_cm(border, bids, per_point, position - 1)
  }
}

proof fn one_more_cm(border: Border, bids: [Bid], per_point: Int, cm: Int) {
  require cm >= 0
  claim bids.sum(
    bid => grains_per_cm(border, bid, per_point) * usable_part(border, bid.span, cm + 1)
  )
    == bids.sum(bid => grains_per_cm(border, bid, per_point) * usable_part(border, bid.span, cm))
      + grains_on_cm(border, bids, per_point, cm)

  if bids.last() is some(last) { one_more_cm(border, bids[..bids.size - 1], per_point, cm) }
}

// Taking the unusable parts out leaves a span just its usable centimeters.
proof fn usable_part_is_kept(border: Border, span: Span, position: Cm) {
  require border.usable_in(span) > 0
  claim border.usable_span(span).length() == usable_count(border, span)
  claim border.usable_span(span).part_before(border.usable_before(position))
    == usable_part(border, span, position)

  if position > 0 { usable_part_is_kept(border, span, position - 1) }
}

// `moved` is the same bids with the unusable parts taken out.
proof fn units_agree(border: Border, bids: [Bid], moved: [Bid]) {
  require bids.size == moved.size
  require every i in 0..bids.size { moved[i].span.length() == usable_count(border, bids[i].span) }
  claim valuation.product_of_lengths(moved) == grains_per_point(border, bids)

  if bids.size > 0 {
    units_agree(border, bids[..bids.size - 1], moved[..bids.size - 1])
  }
}

proof fn grains_before_are_true(border: Border, opinion: Opinion, per_point: Int, position: Cm) {
  require opinion.fits(border), per_point == opinion.on_usable_ground(border).grains_per_point()

  spec own = opinion.on_usable_ground(border)
  spec at = border.usable_before(position)
  claim grains_in(border, opinion.bids, per_point, 0, position) == own.grains_before(at)

  sum_by_bids(border, opinion.bids, per_point, position)
  prove every bid in opinion.bids {
    border.usable_span(bid.span).length() == usable_count(border, bid.span)
      and border.usable_span(bid.span).part_before(at) == usable_part(border, bid.span, position)
  } by {
    usable_part_is_kept(border, bid.span, position)
  }

  sums_agree(border, opinion.bids, own.bids, per_point, position, at)
}

// `moved` is the same bids with the unusable parts taken out, which moves `position` to `at`.
proof fn sums_agree(
  border: Border,
  bids: [Bid],
  moved: [Bid],
  per_point: Int,
  position: Cm,
  at: Cm,
) {
  require bids.size == moved.size
  require every i in 0..bids.size {
    moved[i].points == bids[i].points
      and moved[i].span.length() == usable_count(border, bids[i].span)
      and moved[i].span.part_before(at) == usable_part(border, bids[i].span, position)
  }

  claim bids.sum(
    bid => grains_per_cm(border, bid, per_point) * usable_part(border, bid.span, position)
  ) == moved.sum(bid => bid.grains_per_cm(per_point) * bid.span.part_before(at))

  if bids.size > 0 {
    sums_agree(border, bids[..bids.size - 1], moved[..bids.size - 1], per_point, position, at)
  }
}

// `told` is 2(n - 1)/n of `best`, rounded up.
proof fn allowance_for_bid(border: Border, bid: Bid, per_point: Int, best: Int, n: Int, told: Int) {
  spec count = usable_count(border, bid.span)

  require per_point > 0, count > 0, per_point % count == 0, n >= 1
  require n * (told - 1) < 2 * (n - 1) * best <= n * told

  spec exact = grains_per_cm(border, bid, per_point) * 1_000_000
  claim if best * count >= bid.points * 1_000_000 { n * told * per_point >= 2 * (n - 1) * exact }
  claim if (best - 1) * count < bid.points * 1_000_000 {
    n * (told - 3) * per_point < 2 * (n - 1) * exact
  }

  if best * count >= bid.points * 1_000_000 {
    prove 2 * (n - 1) * best * per_point >= 2 * (n - 1) * exact
  }

  if (best - 1) * count < bid.points * 1_000_000 {
    prove n * (told - 3) * per_point < 2 * (n - 1) * (best - 1) * per_point
  }
}
