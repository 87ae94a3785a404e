// Divides a real bed. Only its usable ground is cut, and each unusable part then goes with the
// ground around it. One that falls exactly on a cut goes to the later stretch.
import ./border { Border, Cm, Span, Width }
import ./even_paz { Piece }
import ./opinion { Opinion }
import ./valuation { millionths }
import ./widening

part proofs/division

pub data Entry { household: Text, opinion: Opinion }
pub data Stretch { household: Text, span: Span }

// No centimeter goes to two households or to nobody, and no ground outside the bed goes to anyone.
pub spec fn cover(stretches: [Stretch], border: Border) -> Bool {
  every cm: Int {
    stretches.count(stretch => stretch.span.covers(cm))
      == if 0 <= cm < border.length_cm { 1 } else { 0 }
  }
}

// Each stretch starts where the one before it ends, and together they run from end to end.
pub spec fn line_up(stretches: [Stretch], border: Border) -> Bool {
  stretches.size > 0
    and stretches[0].span.from_cm == 0
    and stretches[stretches.size - 1].span.to_cm == border.length_cm
    and every i in 1..stretches.size { stretches[i - 1].span.to_cm == stretches[i].span.from_cm }
}

// True if the stretches line up, and there's one for each household.
pub fn is_complete(stretches: [Stretch], border: Border, households: [Text]) -> Bool {
  claim result
    == (line_up(stretches, border)
      and is_permutation(stretches.map(stretch => stretch.household), households))
  claim if result { cover(stretches, border) }

  proof lined_up_stretches_cover(stretches, border)
  owners = stretches.map(stretch => stretch.household)
  stretches.first()?.span.from_cm == 0
    and stretches.last()?.span.to_cm == border.length_cm
    and (every i in 1..stretches.size { stretches[i - 1].span.to_cm == stretches[i].span.from_cm })
    and owners.sorted() == households.sorted()
}

// The promise to one of n households: its stretch has usable ground, and the worth and the
// allowance that it's told come to an nth of its points or more.
pub spec fn keeps_promise(border: Border, opinion: Opinion, stretch: Span, n: Size) -> Bool {
  require opinion.fits(border), 1 <= n <= border.usable_cm()

  appraisal = opinion.appraise(border, stretch, n)
  border.usable_in(stretch) > 0
    and n * (appraisal.worth.units + appraisal.rounding_allowance.units)
      >= opinion.total_points() * millionths
}

// The stretches are in their order along the bed. Ties go to the entry that's listed first.
pub fn divide(border: Border, entries: [Entry], plantable_cm: Width) -> List<Stretch> {
  require 1 <= entries.size <= border.usable_cm()
  require entries.all(entry => entry.opinion.fits(border))

  // Each household gets one stretch.
  claim is_permutation(
    result.map(stretch => stretch.household),
    entries.map(entry => entry.household),
  )

  claim line_up(result, border) and cover(result, border)
  claim every stretch in result {
    any entry in entries {
      entry.household == stretch.household
        and keeps_promise(border, entry.opinion, stretch.span, entries.size)
    }
  }

  valuations = entries.map(entry => entry.opinion.on_usable_ground(border))
  everyone = List.filled_by(entries.size, index => Size(index))
  unmoved = even_paz.divide(valuations, everyone, Span { from_cm: 0, to_cm: border.usable_cm() })
  pieces = widening.widen(valuations, unmoved, border.usable_cm(), plantable_cm)
  stretches = pieces.map(piece => {
    Stretch { household: entries[piece.household].household, span: on_bed(border, piece.span) }
  })

  prove everyone.map(index => entries[index].household) == entries.map(entry => entry.household)
  prove pieces.map(piece => piece.household).map(index => entries[index].household)
    == stretches.map(stretch => stretch.household)
  proof permutation_map(
    pieces.map(piece => piece.household),
    everyone,
    index => entries[index].household,
  )
  prove every i in 0..pieces.size {
    keeps_promise(border, entries[pieces[i].household].opinion, stretches[i].span, entries.size)
  }

  prove line_up(stretches, border)
  proof lined_up_stretches_cover(stretches, border)
  stretches
}

// Where a span of the usable ground lies on the real bed.
fn on_bed(border: Border, usable: Span) -> Span {
  require usable.to_cm <= border.usable_cm()
  claim border.usable_before(result.from_cm) == usable.from_cm
  claim border.usable_before(result.to_cm) == usable.to_cm
  claim result.from_cm == border.position_after(usable.from_cm)
  claim result.to_cm
    == if usable.to_cm == border.usable_cm() {
      border.length_cm
    } else {
      border.position_after(usable.to_cm)
    }

  is_last = usable.to_cm == border.usable_cm()
  Span {
    from_cm: border.position_after(usable.from_cm),
    to_cm: if is_last { border.length_cm } else { border.position_after(usable.to_cm) },
  }
}
