// The Even-Paz method, in whole centimeters. Each household of a group marks where it would cut the
// group's ground in proportion to the two halves of the group. Those with the earlier marks share
// the ground before the cut, the others share the rest, and each half does the same again.
import ./border { Cm, Span }
import ./fraction
import ./valuation { Valuation, grains_are_bounded }

part proofs/even_paz

// `household` is an index into the valuations.
pub data Piece { household: Size, span: Span }

// Each piece starts where the one before it ends, and together they run from end to end.
pub spec fn tile(pieces: [Piece], ground: Span) -> Bool {
  pieces.size > 0
    and pieces[0].span.from_cm == ground.from_cm
    and pieces[pieces.size - 1].span.to_cm == ground.to_cm
    and every i in 1..pieces.size { pieces[i - 1].span.to_cm == pieces[i].span.from_cm }
}

// The piece is worth an nth of the ground, less at most 2(n - 1)/n of the best centimeter.
pub spec fn is_within_allowance(valuation: Valuation, piece: Span, ground: Span, n: Int) -> Bool {
  n * valuation.grains_in(piece.from_cm, piece.to_cm)
    >= valuation.grains_in(ground.from_cm, ground.to_cm)
      - 2 * (n - 1) * valuation.grains_in_best_cm()
}

// Divides the ground among the households in `group`. The pieces are in their order along it.
pub fn divide(valuations: [Valuation], group: [Size], ground: Span) -> List<Piece> {
  require 1 <= group.size <= ground.length()
  require group.all(household => household < valuations.size)
  claim tile(result, ground)
  claim is_permutation(result.map(piece => piece.household), group)
  claim every piece in result {
    piece.household < valuations.size
      and ground.from_cm <= piece.span.from_cm
      and piece.span.to_cm <= ground.to_cm
      and is_within_allowance(valuations[piece.household], piece.span, ground, group.size)
  }

  decreases group.size

  if group.size == 1 { return [Piece { household: group[0], span: ground }] }
  halves = halve(valuations, group, ground)
  (near, far) = (Span { ..ground, to_cm: halves.cut }, Span { ..ground, from_cm: halves.cut })
  near_pieces = divide(valuations, halves.near, near)
  far_pieces = divide(valuations, halves.far, far)
  proof all_stay_within_allowance(
    valuations, near_pieces, near, halves.near.size, ground, group.size,
  )
  proof all_stay_within_allowance(valuations, far_pieces, far, halves.far.size, ground, group.size)
  near_pieces + far_pieces
}

// The households before a cut, and those after it.
data Halves { near: List<Size>, cut: Cm, far: List<Size> }
data Mark { household: Size, at: Cm }

// The near half takes the odd household.
fn near_size(n: Size) -> Size { n - n / 2 }

// Households whose marks tie keep their order.
fn halve(valuations: [Valuation], group: [Size], ground: Span) -> Halves {
  require 2 <= group.size <= ground.length()
  require group.all(household => household < valuations.size)
  claim result.near.size == near_size(group.size) and result.far.size == group.size / 2
  claim is_permutation(result.near + result.far, group)
  claim ground.from_cm + result.near.size <= result.cut <= ground.to_cm - result.far.size
  claim every household in result.near {
    household < valuations.size
      and is_enough(
        valuations[household],
        ground.from_cm,
        result.cut,
        result.near.size,
        ground,
        group.size,
      )
  }

  claim every household in result.far {
    household < valuations.size
      and is_enough(
        valuations[household],
        result.cut,
        ground.to_cm,
        result.far.size,
        ground,
        group.size,
      )
  }

  var marks = group.map(household => {
    Mark { household, at: mark(valuations[household], ground, group.size) }
  })

  spec unsorted = marks
  prove unsorted.map(each => each.household) == group
  marks.sort_by_int(each => each.at)
  middle = near_size(group.size)

  // Any cut between the two middle marks is within everyone's allowance. Halfway shares out what
  // neither half needs.
  cut = (marks[middle - 1].at + marks[middle].at) / 2
  households = marks.map(each => each.household)
  proof cut_suits_marks(valuations, marks, ground, cut)
  Halves { near: copy households[..middle], cut, far: copy households[middle..] }
}

// Where the near half of n households has its part of the ground's worth, to the nearest
// centimeter. It's moved if need be, so that everyone on both sides can still have a centimeter.
fn mark(valuation: Valuation, ground: Span, n: Size) -> Cm {
  require 2 <= n <= ground.length()
  claim is_mark(valuation, ground, n, result)

  // As far as that leaves room, it takes in just the centimeters that are at least half due. So a
  // half is rounded up, and worthless ground at the mark is passed over.
  claim every cm in ground.from_cm + (n - n / 2)..ground.to_cm - n / 2 {
    (cm < result) == is_half_due(valuation, ground, n, cm)
  }

  Span { from_cm, to_cm } = ground
  near = near_size(n)
  length = ground.length().partition_point(length => is_due(valuation, ground, n, from_cm + length))
  proof rounding_is_allowed_for(valuation, ground, n, from_cm + length)
  prove every cm in from_cm..to_cm {
    (cm < from_cm + length) == is_half_due(valuation, ground, n, cm)
  } by {
    if cm < from_cm + length {
      earlier_is_due_too(valuation, ground, n, cm, from_cm + length - 1)
    }
  }

  (from_cm + length).clamp(from_cm + near, to_cm - (n - near))
}

// True if the near half's part of the ground's worth reaches the middle of this centimeter.
spec fn is_half_due(valuation: Valuation, ground: Span, n: Int, cm: Cm) -> Bool {
  opaque

  require cm < ground.to_cm

  n * (valuation.grains_in(ground.from_cm, cm) + valuation.grains_in(ground.from_cm, cm + 1))
    <= 2 * (n - n / 2) * valuation.grains_in(ground.from_cm, ground.to_cm)
}

fn is_due(valuation: Valuation, ground: Span, n: Size, cm: Cm) -> Bool {
  require cm < ground.to_cm
  claim result == is_half_due(valuation, ground, n, cm)

  // Both sides are counted from the start of the bed, which keeps the fractions small.
  (start, end) = (valuation.points_before(ground.from_cm), valuation.points_before(ground.to_cm))
  (left, right) = (valuation.points_before(cm), valuation.points_before(cm + 1))
  near = near_size(n)
  due = start.times(2 * (n - near)).plus(end.times(2 * near))
  middle = left.times(n).plus(right.times(n))
  proof {
    spec due_units = 2 * (n - near) * valuation.grains_before(ground.from_cm)
      + 2 * near * valuation.grains_before(ground.to_cm)
    spec middle_units = n * valuation.grains_before(cm) + n * valuation.grains_before(cm + 1)
    fraction.needs_its_units(middle, middle_units, valuation.grains_per_point())
    fraction.units_compare(due, due_units, middle, valuation.grains_per_point())
  }

  due.is_at_least(middle)
}
