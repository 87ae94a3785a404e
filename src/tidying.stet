// Moves cuts to nearby unusable parts, so that a stump or a path can be the boundary. Like the
// widening, this is all on the usable ground, where each unusable part has shrunk to a position.
import ./border { Cm, Snap, Span, Width }
import ./even_paz { Piece }
import ./floor { Floor }

spec fn keep_floors(floors: [Floor], pieces: [Piece]) -> Bool {
  floors.size == pieces.size and every i, piece in pieces {
    floors[i].valuation.grains_in(piece.span.from_cm, piece.span.to_cm) >= floors[i].grains()
  }
}

// The cut before piece i is at `target`, if both its neighbors can afford that while the next cut
// is still where it was. Otherwise it hasn't moved.
spec fn is_tidied(
  now: [Piece],
  floors: [Floor],
  were: [Piece],
  i: Int,
  target: Cm?,
  plantable_cm: Width,
) -> Bool {
  require 1 <= i < now.size, floors.size == now.size, were.size == now.size

  if target is some(cut)
      and floors[i - 1].is_met(
        now[i - 1].span.from_cm,
        cut,
        min(plantable_cm, were[i - 1].span.length()),
      )
      and floors[i].is_met(cut, were[i].span.to_cm, min(plantable_cm, were[i].span.length())) {
    now[i].span.from_cm == cut
  } else {
    now[i].span.from_cm == were[i].span.from_cm
  }
}

// `floors[i]` is that of `pieces[i]`, and `unusable` has the parts' positions. A cut stays where it
// is if moving it would undo a promise to the household on either side.
pub fn tidy(
  floors: [Floor],
  pieces: [Piece],
  unusable: [Cm],
  plantable_cm: Width,
  snap_cm: Snap,
) -> List<Piece> {
  proved require pieces.size > 0 and keep_floors(floors, pieces)
  claim never panics
  claim result.size == pieces.size
  claim every ground: Span {
    if even_paz.tile(pieces, ground) { even_paz.tile(result, ground) }
  }

  claim every i, piece in pieces { result[i].household == piece.household }

  // Nobody loses their floor, or any of their width up to `plantable_cm`.
  claim keep_floors(floors, result)
  claim every i, piece in pieces {
    result[i].span.length() >= min(plantable_cm, piece.span.length())
  }

  // A cut only moves to an unusable part, and no further than `snap_cm`.
  claim every i, piece in pieces {
    (was, now) = (piece.span.from_cm, result[i].span.from_cm)
    now == was or (unusable.has(now) and (now - was).abs() <= snap_cm)
  }

  // Each cut does move, unless that would break one of those promises.
  claim every i in 1..pieces.size {
    is_tidied(
      result,
      floors,
      pieces,
      i,
      nearest_within(unusable, pieces[i].span.from_cm, snap_cm),
      plantable_cm,
    )
  }

  widths = pieces.map(piece => Width(min(plantable_cm, piece.span.length())))
  var tidied = copy pieces
  for i in 1..pieces.size {
    invariant every j in i..pieces.size { tidied[j].span == pieces[j].span }
    invariant every j in 1..i {
      is_tidied(
        tidied,
        floors,
        pieces,
        j,
        nearest_within(unusable, pieces[j].span.from_cm, snap_cm),
        plantable_cm,
      )
    }

    (from, to) = (tidied[i - 1].span.from_cm, tidied[i].span.to_cm)
    cut = nearest_within(unusable, pieces[i].span.from_cm, snap_cm) else continue
    if floors[i - 1].is_met(from, cut, widths[i - 1]) and floors[i].is_met(cut, to, widths[i]) {
      tidied[i - 1].span.to_cm = cut
      tidied[i].span.from_cm = cut
    }
  }

  tidied
}

// Of two that are equally near, it's the earlier.
fn nearest_within(positions: [Cm], cut: Cm, snap_cm: Snap) -> Cm? {
  claim (result is not none) == positions.any(position => (position - cut).abs() <= snap_cm)
  claim if result is some(found) {
    positions.has(found) and every other in positions {
      (found - cut).abs() < (other - cut).abs()
        or ((found - cut).abs() == (other - cut).abs() and found <= other)
    }
  }

  nearest = try positions.min_by(position => ((position - cut).abs(), position))
  if (nearest - cut).abs() <= snap_cm { nearest } else { none }
}
