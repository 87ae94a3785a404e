// Divides a real bed in three steps: cutting, widening and tidying. They work on its usable ground
// alone, and each unusable part then goes with the ground around it. One that falls exactly on a
// cut goes to the later stretch.
import ./border { Border, Cm, comes_back_to_unusable_ground, Snap, Span, Width }
import ./cutting { cut, Cutting, Entry, is_cut_for }
import ./even_paz { Piece }
import ./opinion { Opinion }
import ./tidying { promised_width, tidy }
import ./valuation { millionths_per_point }
import ./widening { widen }

part division/promises, proofs/division

pub data Stretch { household: Text, span: Span }

// The stretches are in their order along the bed.
pub fn divide(
  border: Border,
  entries: [Entry],
  plantable_cm: Width,
  snap_cm: Snap,
) -> List<Stretch> {
  require 1 <= entries.size <= border.usable_cm()
  require entries.all(entry => entry.opinion.fits(border))
  claim keeps_cuttings_promise(result, border, entries)
  claim keeps_widenings_promise(result, border, entries, cut(border, entries).pieces, plantable_cm)
  claim keeps_tidyings_promise(
    result,
    border,
    widen(cut(border, entries), plantable_cm),
    plantable_cm,
    snap_cm,
  )

  // With no `snap_cm`, the cuts stay where widening left them.
  claim if snap_cm == 0 {
    has_cuts_of(result, border, widen(cut(border, entries), plantable_cm))
  }

  // No cut moves at all if every piece is also wide enough, as it always is with no `plantable_cm`.
  claim if snap_cm == 0
      and (plantable_cm == 1 or widening.are_wide(cut(border, entries).pieces, plantable_cm)) {
    has_cuts_of(result, border, cut(border, entries).pieces)
  }

  unmoved = cut(border, entries)
  widened = widen(unmoved, plantable_cm)
  tidied = tidy(border, unmoved, widened, plantable_cm, snap_cm)
  stretches = lay_out(border, entries, tidied)

  proof owners_are_kept(entries, unmoved.pieces, stretches)
  proof floors_hold_on_the_bed(border, entries, unmoved, tidied, stretches)
  proof widths_hold_on_the_bed(border, entries, unmoved, stretches, plantable_cm)
  proof snaps_hold_on_the_bed(border, entries, widened, tidied, stretches, snap_cm)
  proof lined_up_stretches_cover(stretches, border)
  stretches
}

fn lay_out(border: Border, entries: [Entry], pieces: [Piece]) -> List<Stretch> {
  claim lie_on(result, border, entries, pieces)

  pieces.map(piece => {
    Stretch { household: entries[piece.household].household, span: on_bed(border, piece.span) }
  })
}

// Where a span of the usable ground lies on the real bed.
fn on_bed(border: Border, usable: Span) -> Span {
  require usable.to_cm <= border.usable_cm()
  claim border.usable_before(result.from_cm) == usable.from_cm
  claim border.usable_before(result.to_cm) == usable.to_cm
  claim result.from_cm == border.position_after(usable.from_cm)
  claim result.to_cm
    == if usable.to_cm == border.usable_cm() {
      border.length_cm
    } else {
      border.position_after(usable.to_cm)
    }

  is_last = usable.to_cm == border.usable_cm()
  Span {
    from_cm: border.position_after(usable.from_cm),
    to_cm: if is_last { border.length_cm } else { border.position_after(usable.to_cm) },
  }
}

// True if the stretches line up, and there's one for each household.
pub fn is_complete(stretches: [Stretch], border: Border, households: [Text]) -> Bool {
  claim result
    == (line_up(stretches, border)
      and is_permutation(stretches.map(stretch => stretch.household), households))
  claim if result { cover(stretches, border) }

  proof lined_up_stretches_cover(stretches, border)
  owners = stretches.map(stretch => stretch.household)
  stretches.first()?.span.from_cm == 0
    and stretches.last()?.span.to_cm == border.length_cm
    and (every i in 1..stretches.size { stretches[i - 1].span.to_cm == stretches[i].span.from_cm })
    and owners.sorted() == households.sorted()
}
