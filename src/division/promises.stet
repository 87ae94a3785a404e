// What each step of a division promises. All of it is said of the final stretches on the real bed,
// so no later step may undo it. Nothing here runs.
part of division

// Cutting gives each household one stretch, within its allowance, and together they cover the bed.
spec fn keeps_cuttings_promise(stretches: [Stretch], border: Border, entries: [Entry]) -> Bool {
  require 1 <= entries.size <= border.usable_cm()
  require entries.all(entry => entry.opinion.fits(border))

  is_permutation(stretches.map(stretch => stretch.household), entries.map(entry => entry.household))
    and line_up(stretches, border)
    and cover(stretches, border)
    and every stretch in stretches {
      any entry in entries {
        entry.household == stretch.household
          and keeps_promise(border, entry.opinion, stretch.span, entries.size)
      }
    }
}

// No centimeter goes to two households or to nobody, and no ground outside the bed goes to anyone.
pub spec fn cover(stretches: [Stretch], border: Border) -> Bool {
  every cm: Int {
    stretches.count(stretch => stretch.span.covers(cm))
      == if 0 <= cm < border.length_cm { 1 } else { 0 }
  }
}

// Each stretch starts where the one before it ends, and together they run from end to end.
pub spec fn line_up(stretches: [Stretch], border: Border) -> Bool {
  stretches.size > 0
    and stretches[0].span.from_cm == 0
    and stretches[stretches.size - 1].span.to_cm == border.length_cm
    and every i in 1..stretches.size { stretches[i - 1].span.to_cm == stretches[i].span.from_cm }
}

// The promise to one of n households: its stretch has usable ground, and its worth and allowance
// come to an equal share or more. That's so exactly, and in the figures that it's told.
pub spec fn keeps_promise(border: Border, opinion: Opinion, stretch: Span, n: Size) -> Bool {
  opaque

  require opinion.fits(border), 1 <= n <= border.usable_cm()

  told = opinion.appraise(border, stretch, n)
  border.usable_in(stretch) > 0
    and is_within_allowance(border, opinion, stretch, n)
    and told.worth.units + told.rounding_allowance.units >= told.equal_share.units
}

// The exact worth and the allowance that it's told come to an nth of its points or more.
spec fn is_within_allowance(border: Border, opinion: Opinion, stretch: Span, n: Size) -> Bool {
  opaque

  require opinion.fits(border), 1 <= n <= border.usable_cm()

  allowance = opinion.appraise(border, stretch, n).rounding_allowance.units
  per_point = opinion.on_usable_ground(border).grains_per_point()
  n * (opinion.grains_in(border, stretch) * millionths_per_point + allowance * per_point)
    >= opinion.total_points() * millionths_per_point * per_point
}

// Widening takes nobody under their floor, and leaves nobody narrow if the floors allow that.
spec fn keeps_widenings_promise(
  stretches: [Stretch],
  border: Border,
  entries: [Entry],
  unmoved: [Piece],
  plantable_cm: Width,
) -> Bool {
  require 1 <= entries.size <= border.usable_cm()

  keeps_floors(stretches, border, entries, unmoved) and every rival: List<Stretch> {
    if keeps_floors(rival, border, entries, unmoved) and are_wide(rival, border, plantable_cm) {
      are_wide(stretches, border, plantable_cm)
    }
  }
}

// The stretches run from end to end, with the households in the order of `unmoved`. Each one's
// exact worth is at least its equal share, or its worth in `unmoved` if that's less.
spec fn keeps_floors(
  stretches: [Stretch],
  border: Border,
  entries: [Entry],
  unmoved: [Piece],
) -> Bool {
  require 1 <= entries.size <= border.usable_cm()

  line_up(stretches, border) and stretches.size == unmoved.size and every i, piece in unmoved {
    piece.household < entries.size
      and piece.span.to_cm <= border.usable_cm()
      and stretches[i].household == entries[piece.household].household
      and keeps_floor(
        border,
        entries[piece.household].opinion,
        stretches[i].span,
        on_bed(border, piece.span),
        entries.size,
      )
  }
}

spec fn keeps_floor(border: Border, opinion: Opinion, now: Span, was: Span, n: Size) -> Bool {
  require 1 <= n <= border.usable_cm()

  if not opinion.fits(border) { return false }
  worth = opinion.grains_in(border, now)
  n * worth >= opinion.total_points() * opinion.on_usable_ground(border).grains_per_point()
    or worth >= opinion.grains_in(border, was)
}

spec fn are_wide(stretches: [Stretch], border: Border, plantable_cm: Width) -> Bool {
  every stretch in stretches { border.usable_in(stretch.span) >= plantable_cm }
}

// Tidying only moves a cut to unusable ground, and by at most `snap_cm`. It never makes a stretch
// narrow, or a narrow one narrower.
spec fn keeps_tidyings_promise(
  stretches: [Stretch],
  border: Border,
  widened: [Piece],
  plantable_cm: Width,
  snap_cm: Snap,
) -> Bool {
  stretches.size == widened.size and every i, piece in widened {
    now = stretches[i].span
    piece.span.to_cm <= border.usable_cm()
      and is_same_or_snapped(border, now.from_cm, on_bed(border, piece.span).from_cm, snap_cm)
      and border.usable_in(now) >= promised_width(piece, plantable_cm)
  }
}

// A cut that has moved has unusable ground just after it, which so goes to the later stretch.
spec fn is_same_or_snapped(border: Border, now: Cm, was: Cm, snap_cm: Snap) -> Bool {
  now == was
    or (not border.is_usable(now)
      and (border.usable_before(now) - border.usable_before(was)).abs() <= snap_cm)
}

// No cut has moved since the stretches were these pieces.
spec fn has_cuts_of(stretches: [Stretch], border: Border, pieces: [Piece]) -> Bool {
  stretches.size == pieces.size and every i, piece in pieces {
    piece.span.to_cm <= border.usable_cm() and stretches[i].span == on_bed(border, piece.span)
  }
}
