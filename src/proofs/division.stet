part of division

proof fn each_cm_is_covered_once(stretches: [Stretch], cm: Int) {
  require stretches.size > 0
  require every i in 1..stretches.size { stretches[i - 1].span.to_cm == stretches[i].span.from_cm }

  spec from = stretches[0].span.from_cm
  spec to = stretches[stretches.size - 1].span.to_cm
  claim from < to
  claim stretches.count(stretch => stretch.span.covers(cm)) == if from <= cm < to { 1 } else { 0 }

  if stretches.size > 1 { each_cm_is_covered_once(stretches[..stretches.size - 1], cm) }
}

proof fn lined_up_stretches_cover(stretches: [Stretch], border: Border) {
  claim if line_up(stretches, border) { cover(stretches, border) }

  if line_up(stretches, border) {
    prove every cm: Int {
      stretches.count(stretch => stretch.span.covers(cm))
        == if 0 <= cm < border.length_cm { 1 } else { 0 }
    } by {
      each_cm_is_covered_once(stretches, cm)
    }
  }
}

// Each stretch is where its piece lies on the real bed.
spec fn lie_on(stretches: [Stretch], border: Border, entries: [Entry], pieces: [Piece]) -> Bool {
  stretches.size == pieces.size and every i, piece in pieces {
    piece.household < entries.size
      and piece.span.to_cm <= border.usable_cm()
      and stretches[i].household == entries[piece.household].household
      and stretches[i].span == on_bed(border, piece.span)
  }
}

proof fn owners_are_kept(entries: [Entry], unmoved: [Piece], stretches: [Stretch]) {
  require entries.size <= border.max_length

  spec everyone = List.filled_by(entries.size, index => Size(index))

  require is_permutation(unmoved.map(piece => piece.household), everyone)
  require stretches.size == unmoved.size
  require every i, piece in unmoved {
    piece.household < entries.size and stretches[i].household == entries[piece.household].household
  }

  claim is_permutation(
    stretches.map(stretch => stretch.household),
    entries.map(entry => entry.household),
  )

  prove everyone.map(index => entries[index].household) == entries.map(entry => entry.household)
  prove unmoved.map(piece => piece.household).map(index => entries[index].household)
    == stretches.map(stretch => stretch.household)
  permutation_map(
    unmoved.map(piece => piece.household),
    everyone,
    index => entries[index].household,
  )
}

// A stretch keeps its floor just when its piece of the usable ground does.
proof fn floors_agree(border: Border, opinion: Opinion, now: Span, was: Span, n: Size) {
  require opinion.fits(border), 1 <= n <= border.usable_cm(), was.to_cm <= border.usable_cm()

  spec own = opinion.on_usable_ground(border)
  claim keeps_floor(border, opinion, now, on_bed(border, was), n)
    == (own.grains_in(border.usable_before(now.from_cm), border.usable_before(now.to_cm))
      >= min(own.grains_in_equal_share(n), own.grains_in(was.from_cm, was.to_cm)))
}

proof fn floor_keeps_promise(border: Border, opinion: Opinion, now: Span, was: Span, n: Size) {
  require opinion.fits(border), 1 <= n <= border.usable_cm(), was.to_cm <= border.usable_cm()

  spec own = opinion.on_usable_ground(border)

  require even_paz.is_within_allowance(own, was, Span { from_cm: 0, to_cm: border.usable_cm() }, n)
  require border.usable_in(now) > 0, keeps_floor(border, opinion, now, on_bed(border, was), n)

  claim keeps_promise(border, opinion, now, n)

  spec told = opinion.appraise(border, now, n)
  spec worth = opinion.grains_in(border, now)
  spec (total, per_point) = (opinion.total_points(), own.grains_per_point())
  valuation.best_rounds_up(own)
  spec before = opinion.grains_in(border, on_bed(border, was))
  prove n * before >= total * per_point - 2 * (n - 1) * own.grains_in_best_cm()
  allowance_covers(
    n,
    worth,
    total,
    per_point,
    own.grains_in_best_cm(),
    own.millionths_in_best_cm(),
    told.rounding_allowance.units,
  )
  figures_keep_promise(n, worth, total, per_point, told.worth.units, told.rounding_allowance.units)
}

// The allowance is worked out from `told_best`, which is the best centimeter rounded up.
proof fn allowance_covers(
  n: Int,
  worth: Int,
  total: Int,
  per_point: Int,
  best: Int,
  told_best: Int,
  allowance: Int,
) {
  require n >= 1, per_point > 0, n * worth >= total * per_point - 2 * (n - 1) * best
  require told_best * per_point >= best * millionths_per_point,
    n * allowance >= 2 * (n - 1) * told_best
  claim n * (worth * millionths_per_point + allowance * per_point)
    >= total * millionths_per_point * per_point
}

// The worth that's told is less than a millionth too low, and the equal share is rounded down.
proof fn figures_keep_promise(
  n: Int,
  worth: Int,
  total: Int,
  per_point: Int,
  told: Int,
  allowance: Int,
) {
  require n >= 1, per_point > 0, total >= 0, worth * millionths_per_point < (told + 1) * per_point
  require n * (worth * millionths_per_point + allowance * per_point)
    >= total * millionths_per_point * per_point
  claim told + allowance >= total * millionths_per_point / n
}

proof fn floors_hold_on_the_bed(
  border: Border,
  entries: [Entry],
  unmoved: Cutting,
  pieces: [Piece],
  stretches: [Stretch],
) {
  spec n = entries.size

  require 1 <= n <= border.usable_cm(), entries.all(entry => entry.opinion.fits(border))
  require is_cut_for(unmoved, border, entries), cutting.keeps_floors(pieces, unmoved)
  require lie_on(stretches, border, entries, pieces)

  claim keeps_floors(stretches, border, entries, unmoved.pieces)
  claim every i, piece in unmoved.pieces {
    keeps_promise(border, entries[piece.household].opinion, stretches[i].span, n)
  }

  prove every i, piece in unmoved.pieces {
    opinion = entries[piece.household].opinion
    keeps_floor(border, opinion, stretches[i].span, on_bed(border, piece.span), n)
      and keeps_promise(border, opinion, stretches[i].span, n)
  } by {
    floors_agree(border, entries[piece.household].opinion, stretches[i].span, piece.span, n)
    floor_keeps_promise(border, entries[piece.household].opinion, stretches[i].span, piece.span, n)
  }
}

// A wide layout of the real bed that keeps the floors makes one of the usable ground.
proof fn rival_on_usable_ground(
  border: Border,
  entries: [Entry],
  unmoved: Cutting,
  rival: List<Stretch>,
  plantable_cm: Width,
) {
  require 1 <= entries.size <= border.usable_cm(), entries.all(entry => entry.opinion.fits(border))
  require is_cut_for(unmoved, border, entries)
  require keeps_floors(rival, border, entries, unmoved.pieces),
    are_wide(rival, border, plantable_cm)
  claim any pieces: List<Piece> {
    cutting.keeps_floors(pieces, unmoved) and widening.are_wide(pieces, plantable_cm)
  }

  spec pieces = List.filled_by(rival.size, i => {
    Piece { ..unmoved.pieces[i], span: border.usable_span(rival[i].span) }
  })

  prove every i, piece in unmoved.pieces {
    unmoved.floors[i].is_kept(pieces[i].span.from_cm, pieces[i].span.to_cm)
  } by {
    floors_agree(border, entries[piece.household].opinion, rival[i].span, piece.span, entries.size)
  }

  prove cutting.keeps_floors(pieces, unmoved) and widening.are_wide(pieces, plantable_cm)
}

proof fn widths_hold_on_the_bed(
  border: Border,
  entries: [Entry],
  unmoved: Cutting,
  stretches: [Stretch],
  plantable_cm: Width,
) {
  require 1 <= entries.size <= border.usable_cm(), entries.all(entry => entry.opinion.fits(border))
  require is_cut_for(unmoved, border, entries),
    keeps_floors(stretches, border, entries, unmoved.pieces)
  require every rival: List<Piece> {
    if cutting.keeps_floors(rival, unmoved) and widening.are_wide(rival, plantable_cm) {
      are_wide(stretches, border, plantable_cm)
    }
  }

  claim keeps_widenings_promise(stretches, border, entries, unmoved.pieces, plantable_cm)

  spec pieces = unmoved.pieces
  prove every rival: List<Stretch> {
    if keeps_floors(rival, border, entries, pieces) and are_wide(rival, border, plantable_cm) {
      are_wide(stretches, border, plantable_cm)
    }
  } by {
    if keeps_floors(rival, border, entries, pieces) and are_wide(rival, border, plantable_cm) {
      rival_on_usable_ground(border, entries, unmoved, rival, plantable_cm)
    }
  }
}

proof fn snapped_on_the_bed(border: Border, now: Span, was: Span, snap_cm: Snap) {
  require now.to_cm <= border.usable_cm(), was.to_cm <= border.usable_cm()
  require tidying.is_same_or_snapped(border, now.from_cm, was.from_cm, snap_cm)
  claim is_same_or_snapped(
    border,
    on_bed(border, now).from_cm,
    on_bed(border, was).from_cm,
    snap_cm,
  )

  if border.unusable.first_where(part => border.usable_before(part.from_cm) == now.from_cm)
      is some(part) {
    comes_back_to_unusable_ground(border, part.from_cm)
  }
}

proof fn snaps_hold_on_the_bed(
  border: Border,
  entries: [Entry],
  widened: [Piece],
  tidied: [Piece],
  stretches: [Stretch],
  snap_cm: Snap,
) {
  require border.usable_cm() > 0,
    even_paz.tile(widened, Span { from_cm: 0, to_cm: border.usable_cm() })
  require tidied.size == widened.size, lie_on(stretches, border, entries, tidied)
  require every i, piece in widened {
    tidying.is_same_or_snapped(border, tidied[i].span.from_cm, piece.span.from_cm, snap_cm)
  }

  claim every i, piece in widened {
    piece.span.to_cm <= border.usable_cm()
      and is_same_or_snapped(
        border,
        stretches[i].span.from_cm,
        on_bed(border, piece.span).from_cm,
        snap_cm,
      )
  } by {
    snapped_on_the_bed(border, tidied[i].span, piece.span, snap_cm)
  }
}
