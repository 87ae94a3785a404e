part of division

proof fn each_cm_is_covered_once(stretches: [Stretch], cm: Int) {
  require stretches.size > 0
  require every i in 1..stretches.size { stretches[i - 1].span.to_cm == stretches[i].span.from_cm }

  spec from = stretches[0].span.from_cm
  spec to = stretches[stretches.size - 1].span.to_cm
  claim from < to
  claim stretches.count(stretch => stretch.span.covers(cm)) == if from <= cm < to { 1 } else { 0 }

  if stretches.size > 1 { each_cm_is_covered_once(stretches[..stretches.size - 1], cm) }
}

proof fn lined_up_stretches_cover(stretches: [Stretch], border: Border) {
  claim if line_up(stretches, border) { cover(stretches, border) }

  if line_up(stretches, border) {
    prove every cm: Int {
      stretches.count(stretch => stretch.span.covers(cm))
        == if 0 <= cm < border.length_cm { 1 } else { 0 }
    } by {
      each_cm_is_covered_once(stretches, cm)
    }
  }
}

spec fn are_valuations_of(valuations: [Valuation], border: Border, entries: [Entry]) -> Bool {
  valuations.size == entries.size and every i, entry in entries {
    entry.opinion.fits(border) and valuations[i] == entry.opinion.on_usable_ground(border)
  }
}

// Each stretch is where its piece lies on the real bed.
spec fn lie_on(stretches: [Stretch], border: Border, entries: [Entry], pieces: [Piece]) -> Bool {
  stretches.size == pieces.size and every i, piece in pieces {
    piece.household < entries.size
      and piece.span.to_cm <= border.usable_cm()
      and stretches[i].household == entries[piece.household].household
      and stretches[i].span == on_bed(border, piece.span)
  }
}

proof fn owners_are_kept(entries: [Entry], unmoved: [Piece], stretches: [Stretch]) {
  require entries.size <= border.max_length

  spec everyone = List.filled_by(entries.size, index => Size(index))

  require is_permutation(unmoved.map(piece => piece.household), everyone)
  require stretches.size == unmoved.size
  require every i, piece in unmoved {
    piece.household < entries.size and stretches[i].household == entries[piece.household].household
  }

  claim is_permutation(
    stretches.map(stretch => stretch.household),
    entries.map(entry => entry.household),
  )

  prove everyone.map(index => entries[index].household) == entries.map(entry => entry.household)
  prove unmoved.map(piece => piece.household).map(index => entries[index].household)
    == stretches.map(stretch => stretch.household)
  permutation_map(
    unmoved.map(piece => piece.household),
    everyone,
    index => entries[index].household,
  )
}

// A stretch keeps its floor just when its piece of the usable ground does.
proof fn floors_agree(border: Border, opinion: Opinion, now: Span, was: Span, n: Size) {
  require opinion.fits(border), 1 <= n <= border.usable_cm(), was.to_cm <= border.usable_cm()

  spec own = opinion.on_usable_ground(border)
  claim keeps_floor(border, opinion, now, on_bed(border, was), n)
    == (own.grains_in(border.usable_before(now.from_cm), border.usable_before(now.to_cm))
      >= min(own.grains_in_equal_share(n), own.grains_in(was.from_cm, was.to_cm)))
}

proof fn floor_keeps_promise(border: Border, opinion: Opinion, now: Span, was: Span, n: Size) {
  require opinion.fits(border), 1 <= n <= border.usable_cm(), was.to_cm <= border.usable_cm()

  spec own = opinion.on_usable_ground(border)

  require even_paz.is_within_allowance(own, was, Span { from_cm: 0, to_cm: border.usable_cm() }, n)
  require border.usable_in(now) > 0, keeps_floor(border, opinion, now, on_bed(border, was), n)

  claim keeps_promise(border, opinion, now, n)

  spec told = opinion.appraise(border, now, n)
  spec worth = opinion.grains_in(border, now)
  spec (total, per_point) = (opinion.total_points(), own.grains_per_point())
  valuation.best_rounds_up(own)
  spec before = opinion.grains_in(border, on_bed(border, was))
  prove n * before >= total * per_point - 2 * (n - 1) * own.grains_in_best_cm()
  allowance_covers(
    n,
    worth,
    total,
    per_point,
    own.grains_in_best_cm(),
    own.millionths_in_best_cm(),
    told.rounding_allowance.units,
  )
  figures_keep_promise(n, worth, total, per_point, told.worth.units, told.rounding_allowance.units)
}

// The allowance is worked out from `told_best`, which is the best centimeter rounded up.
proof fn allowance_covers(
  n: Int,
  worth: Int,
  total: Int,
  per_point: Int,
  best: Int,
  told_best: Int,
  allowance: Int,
) {
  require n >= 1, per_point > 0, n * worth >= total * per_point - 2 * (n - 1) * best
  require told_best * per_point >= best * millionths_per_point,
    n * allowance >= 2 * (n - 1) * told_best
  claim n * (worth * millionths_per_point + allowance * per_point)
    >= total * millionths_per_point * per_point
}

// The worth that's told is less than a millionth too low, and the equal share is rounded down.
proof fn figures_keep_promise(
  n: Int,
  worth: Int,
  total: Int,
  per_point: Int,
  told: Int,
  allowance: Int,
) {
  require n >= 1, per_point > 0, total >= 0, worth * millionths_per_point < (told + 1) * per_point
  require n * (worth * millionths_per_point + allowance * per_point)
    >= total * millionths_per_point * per_point
  claim told + allowance >= total * millionths_per_point / n
}

proof fn floors_hold_on_the_bed(
  border: Border,
  entries: [Entry],
  valuations: [Valuation],
  unmoved: [Piece],
  pieces: [Piece],
  stretches: [Stretch],
) {
  require 1 <= entries.size <= border.usable_cm(), unmoved.size == entries.size
  require are_valuations_of(valuations, border, entries), lie_on(stretches, border, entries, pieces)
  require widening.keeps_floors(pieces, valuations, unmoved, border.usable_cm())
  require every piece in unmoved {
    piece.household < entries.size
      and piece.span.to_cm <= border.usable_cm()
      and even_paz.is_within_allowance(
        valuations[piece.household],
        piece.span,
        Span { from_cm: 0, to_cm: border.usable_cm() },
        entries.size,
      )
  }

  claim keeps_floors(stretches, border, entries, unmoved)
  claim every i, piece in unmoved {
    keeps_promise(border, entries[piece.household].opinion, stretches[i].span, entries.size)
  }

  prove every i, piece in unmoved {
    keeps_floor(
      border,
      entries[piece.household].opinion,
      stretches[i].span,
      on_bed(border, piece.span),
      entries.size,
    ) and keeps_promise(border, entries[piece.household].opinion, stretches[i].span, entries.size)
  } by {
    floors_agree(
      border,
      entries[piece.household].opinion,
      stretches[i].span,
      piece.span,
      entries.size,
    )
    floor_keeps_promise(
      border,
      entries[piece.household].opinion,
      stretches[i].span,
      piece.span,
      entries.size,
    )
  }
}

// A fair and wide layout of the real bed makes one of the usable ground.
proof fn rival_on_usable_ground(
  border: Border,
  entries: [Entry],
  valuations: [Valuation],
  unmoved: [Piece],
  rival: List<Stretch>,
  plantable_cm: Width,
) {
  require 1 <= entries.size <= border.usable_cm(), unmoved.size == entries.size
  require are_valuations_of(valuations, border, entries)
  require keeps_floors(rival, border, entries, unmoved), are_wide(rival, border, plantable_cm)
  claim any pieces: List<Piece> {
    widening.keeps_floors(pieces, valuations, unmoved, border.usable_cm())
      and widening.are_wide(pieces, plantable_cm)
  }

  spec pieces =
    List.filled_by(rival.size, i => Piece { ..unmoved[i], span: border.usable_span(rival[i].span) })
  prove every i, piece in unmoved {
    valuations[piece.household].grains_in(pieces[i].span.from_cm, pieces[i].span.to_cm) >= min(
      valuations[piece.household].grains_in_equal_share(unmoved.size),
      valuations[piece.household].grains_in(piece.span.from_cm, piece.span.to_cm),
    )
  } by {
    floors_agree(border, entries[piece.household].opinion, rival[i].span, piece.span, entries.size)
  }

  prove widening.keeps_floors(pieces, valuations, unmoved, border.usable_cm())
    and widening.are_wide(pieces, plantable_cm)
}

proof fn ends_in_order(pieces: [Piece], earlier: Int, later: Int) {
  require 0 <= earlier <= later < pieces.size
  require every i in 1..pieces.size { pieces[i - 1].span.to_cm == pieces[i].span.from_cm }
  claim pieces[earlier].span.to_cm <= pieces[later].span.to_cm
  decreases later

  if earlier < later { ends_in_order(pieces, earlier, later - 1) }
}

proof fn snapped_on_the_bed(border: Border, now: Span, was: Span, snap_cm: Snap) {
  require now.to_cm <= border.usable_cm(), was.to_cm <= border.usable_cm()
  require now.from_cm == was.from_cm
    or ((now.from_cm - was.from_cm).abs() <= snap_cm
      and any part in border.unusable { border.usable_before(part.from_cm) == now.from_cm })
  claim is_same_or_snapped(
    border,
    on_bed(border, now).from_cm,
    on_bed(border, was).from_cm,
    snap_cm,
  )

  if border.unusable.first_where(part => border.usable_before(part.from_cm) == now.from_cm)
      is some(part) {
    comes_back_to_unusable_ground(border, part.from_cm)
  }
}
