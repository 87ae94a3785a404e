// Divides a real bed. Only its usable ground is cut, and each unusable part then goes with the
// ground around it. One that falls exactly on a cut goes to the later stretch.
import ./border { Border, Cm, comes_back_to_unusable_ground, Snap, Span, Width }
import ./cutting { cut, Cutting, Entry, is_cut_for }
import ./even_paz { Piece }
import ./opinion { Opinion }
import ./tidying { promised_width, tidy }
import ./valuation { millionths_per_point }
import ./widening { widen }

part proofs/division

pub data Stretch { household: Text, span: Span }

// No centimeter goes to two households or to nobody, and no ground outside the bed goes to anyone.
pub spec fn cover(stretches: [Stretch], border: Border) -> Bool {
  every cm: Int {
    stretches.count(stretch => stretch.span.covers(cm))
      == if 0 <= cm < border.length_cm { 1 } else { 0 }
  }
}

// Each stretch starts where the one before it ends, and together they run from end to end.
pub spec fn line_up(stretches: [Stretch], border: Border) -> Bool {
  stretches.size > 0
    and stretches[0].span.from_cm == 0
    and stretches[stretches.size - 1].span.to_cm == border.length_cm
    and every i in 1..stretches.size { stretches[i - 1].span.to_cm == stretches[i].span.from_cm }
}

// True if the stretches line up, and there's one for each household.
pub fn is_complete(stretches: [Stretch], border: Border, households: [Text]) -> Bool {
  claim result
    == (line_up(stretches, border)
      and is_permutation(stretches.map(stretch => stretch.household), households))
  claim if result { cover(stretches, border) }

  proof lined_up_stretches_cover(stretches, border)
  owners = stretches.map(stretch => stretch.household)
  stretches.first()?.span.from_cm == 0
    and stretches.last()?.span.to_cm == border.length_cm
    and (every i in 1..stretches.size { stretches[i - 1].span.to_cm == stretches[i].span.from_cm })
    and owners.sorted() == households.sorted()
}

// The promise to one of n households: its stretch has usable ground, and its worth and allowance
// come to an equal share or more. That's so exactly, and in the figures that it's told.
pub spec fn keeps_promise(border: Border, opinion: Opinion, stretch: Span, n: Size) -> Bool {
  opaque

  require opinion.fits(border), 1 <= n <= border.usable_cm()

  told = opinion.appraise(border, stretch, n)
  border.usable_in(stretch) > 0
    and is_within_allowance(border, opinion, stretch, n)
    and told.worth.units + told.rounding_allowance.units >= told.equal_share.units
}

// The exact worth and the allowance that it's told come to an nth of its points or more.
spec fn is_within_allowance(border: Border, opinion: Opinion, stretch: Span, n: Size) -> Bool {
  opaque

  require opinion.fits(border), 1 <= n <= border.usable_cm()

  allowance = opinion.appraise(border, stretch, n).rounding_allowance.units
  per_point = opinion.on_usable_ground(border).grains_per_point()
  n * (opinion.grains_in(border, stretch) * millionths_per_point + allowance * per_point)
    >= opinion.total_points() * millionths_per_point * per_point
}

// The stretches run from end to end, with the households in the order of `unmoved`. Each one's
// exact worth is at least its equal share, or its worth in `unmoved` if that's less.
spec fn keeps_floors(
  stretches: [Stretch],
  border: Border,
  entries: [Entry],
  unmoved: [Piece],
) -> Bool {
  require 1 <= entries.size <= border.usable_cm()

  line_up(stretches, border) and stretches.size == unmoved.size and every i, piece in unmoved {
    piece.household < entries.size
      and piece.span.to_cm <= border.usable_cm()
      and stretches[i].household == entries[piece.household].household
      and keeps_floor(
        border,
        entries[piece.household].opinion,
        stretches[i].span,
        on_bed(border, piece.span),
        entries.size,
      )
  }
}

spec fn keeps_floor(border: Border, opinion: Opinion, now: Span, was: Span, n: Size) -> Bool {
  require 1 <= n <= border.usable_cm()

  if not opinion.fits(border) { return false }
  worth = opinion.grains_in(border, now)
  n * worth >= opinion.total_points() * opinion.on_usable_ground(border).grains_per_point()
    or worth >= opinion.grains_in(border, was)
}

spec fn are_wide(stretches: [Stretch], border: Border, plantable_cm: Width) -> Bool {
  every stretch in stretches { border.usable_in(stretch.span) >= plantable_cm }
}

// A cut that has moved has unusable ground just after it, which so goes to the later stretch.
spec fn is_same_or_snapped(border: Border, now: Cm, was: Cm, snap_cm: Snap) -> Bool {
  now == was
    or (not border.is_usable(now)
      and (border.usable_before(now) - border.usable_before(was)).abs() <= snap_cm)
}

// The stretches are in their order along the bed.
pub fn divide(
  border: Border,
  entries: [Entry],
  plantable_cm: Width,
  snap_cm: Snap,
) -> List<Stretch> {
  require 1 <= entries.size <= border.usable_cm()
  require entries.all(entry => entry.opinion.fits(border))

  // Each household gets one stretch.
  claim is_permutation(
    result.map(stretch => stretch.household),
    entries.map(entry => entry.household),
  )

  claim line_up(result, border) and cover(result, border)
  claim every stretch in result {
    any entry in entries {
      entry.household == stretch.household
        and keeps_promise(border, entry.opinion, stretch.span, entries.size)
    }
  }

  // Moving the cuts takes nobody below an equal share, or lower if they were below it already.
  spec first = cut(border, entries).pieces
  claim keeps_floors(result, border, entries, first)

  // Nobody's stretch is narrow, if there's any fair way to avoid it.
  claim every rival: List<Stretch> {
    if keeps_floors(rival, border, entries, first) and are_wide(rival, border, plantable_cm) {
      are_wide(result, border, plantable_cm)
    }
  }

  // With no `snap_cm`, no cut moves if every piece is wide enough, as it always is with no
  // `plantable_cm`.
  claim if snap_cm == 0 and (plantable_cm == 1 or widening.are_wide(first, plantable_cm)) {
    every i, piece in first { result[i].span == on_bed(border, piece.span) }
  }

  // Tidying only moves a cut to unusable ground, and by at most `snap_cm`. With none, the cuts are
  // where widening left them.
  spec untidied = widen(cut(border, entries), plantable_cm)
  claim every i, piece in untidied {
    piece.span.to_cm <= border.usable_cm()
      and is_same_or_snapped(
        border,
        result[i].span.from_cm,
        on_bed(border, piece.span).from_cm,
        snap_cm,
      )
  }

  claim if snap_cm == 0 {
    every i, piece in untidied { result[i].span == on_bed(border, piece.span) }
  }

  // A `snap_cm` never makes anyone's stretch narrow, or a narrow one narrower.
  claim every i, piece in untidied {
    border.usable_in(result[i].span) >= promised_width(piece, plantable_cm)
  }

  unmoved = cut(border, entries)
  widened = widen(unmoved, plantable_cm)
  tidied = tidy(border, unmoved, widened, plantable_cm, snap_cm)
  stretches = lay_out(border, entries, tidied)

  proof owners_are_kept(entries, unmoved.pieces, stretches)
  proof floors_hold_on_the_bed(border, entries, unmoved, tidied, stretches)
  proof rivals_on_usable_ground(border, entries, unmoved, plantable_cm)
  proof snaps_hold_on_the_bed(border, entries, widened, tidied, stretches, snap_cm)
  proof lined_up_stretches_cover(stretches, border)
  stretches
}

fn lay_out(border: Border, entries: [Entry], pieces: [Piece]) -> List<Stretch> {
  claim lie_on(result, border, entries, pieces)

  pieces.map(piece => {
    Stretch { household: entries[piece.household].household, span: on_bed(border, piece.span) }
  })
}

// Where a span of the usable ground lies on the real bed.
fn on_bed(border: Border, usable: Span) -> Span {
  require usable.to_cm <= border.usable_cm()
  claim border.usable_before(result.from_cm) == usable.from_cm
  claim border.usable_before(result.to_cm) == usable.to_cm
  claim result.from_cm == border.position_after(usable.from_cm)
  claim result.to_cm
    == if usable.to_cm == border.usable_cm() {
      border.length_cm
    } else {
      border.position_after(usable.to_cm)
    }

  is_last = usable.to_cm == border.usable_cm()
  Span {
    from_cm: border.position_after(usable.from_cm),
    to_cm: if is_last { border.length_cm } else { border.position_after(usable.to_cm) },
  }
}
