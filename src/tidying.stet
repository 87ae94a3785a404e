// The last step of a division. It moves cuts to nearby unusable parts, so that a stump or a path
// can be the boundary. On the usable ground, each unusable part has shrunk to a position.
import ./border { Border, Cm, Snap, Width }
import ./cutting { Cutting, keeps_floors }
import ./even_paz { Piece }
import ./floor { Floor }

// The width that tidying has to leave a piece: what widening gave it, up to `plantable_cm`.
pub spec fn promised_width(widened: Piece, plantable_cm: Width) -> Width {
  min(plantable_cm, widened.span.length())
}

// The cut hasn't moved, or has gone to an unusable part that's at most `snap_cm` away.
pub spec fn is_same_or_snapped(border: Border, now: Cm, was: Cm, snap_cm: Snap) -> Bool {
  now == was
    or ((now - was).abs() <= snap_cm
      and any part in border.unusable { border.usable_before(part.from_cm) == now })
}

// The cut before piece i is at `target`, if both its neighbors can afford that while the next cut
// is still where it was. Otherwise it hasn't moved.
spec fn is_tidied(
  now: [Piece],
  floors: [Floor],
  were: [Piece],
  i: Int,
  target: Cm?,
  plantable_cm: Width,
) -> Bool {
  require 1 <= i < now.size, floors.size == now.size, were.size == now.size

  if target is some(cut)
      and floors[i - 1].is_met(
        now[i - 1].span.from_cm,
        cut,
        promised_width(were[i - 1], plantable_cm),
      )
      and floors[i].is_met(cut, were[i].span.to_cm, promised_width(were[i], plantable_cm)) {
    now[i].span.from_cm == cut
  } else {
    now[i].span.from_cm == were[i].span.from_cm
  }
}

// A cut stays where it is if moving it would undo a promise to the household on either side.
pub fn tidy(
  border: Border,
  unmoved: Cutting,
  widened: [Piece],
  plantable_cm: Width,
  snap_cm: Snap,
) -> List<Piece> {
  proved require keeps_floors(widened, unmoved)
  claim never panics
  claim keeps_floors(result, unmoved)
  claim every i, piece in widened {
    result[i].span.length() >= promised_width(piece, plantable_cm)
  }

  claim if snap_cm == 0 { result == widened }
  claim every i, piece in widened {
    is_same_or_snapped(border, result[i].span.from_cm, piece.span.from_cm, snap_cm)
  }

  // Each cut does move, unless that would break one of those promises.
  claim every i in 1..widened.size {
    target = nearest_within(unusable_positions(border), widened[i].span.from_cm, snap_cm)
    is_tidied(result, unmoved.floors, widened, i, target, plantable_cm)
  }

  floors = unmoved.floors
  unusable = unusable_positions(border)
  promised = widened.map(piece => Width(min(plantable_cm, piece.span.length())))
  var tidied = copy widened
  for i in 1..widened.size {
    invariant every j in i..widened.size { tidied[j].span == widened[j].span }
    invariant every j in 1..i {
      target = nearest_within(unusable, widened[j].span.from_cm, snap_cm)
      is_tidied(tidied, floors, widened, j, target, plantable_cm)
    }

    (from, to) = (tidied[i - 1].span.from_cm, tidied[i].span.to_cm)
    cut = nearest_within(unusable, widened[i].span.from_cm, snap_cm) else continue
    if floors[i - 1].is_met(from, cut, promised[i - 1]) and floors[i].is_met(cut, to, promised[i]) {
      tidied[i - 1].span.to_cm = cut
      tidied[i].span.from_cm = cut
    }
  }

  tidied
}

fn unusable_positions(border: Border) -> List<Cm> {
  border.unusable.map(part => border.usable_before(part.from_cm))
}

// Of two that are equally near, it's the earlier.
fn nearest_within(positions: [Cm], cut: Cm, snap_cm: Snap) -> Cm? {
  claim (result is not none) == positions.any(position => (position - cut).abs() <= snap_cm)
  claim if result is some(found) {
    positions.has(found) and every other in positions {
      (found - cut).abs() < (other - cut).abs()
        or ((found - cut).abs() == (other - cut).abs() and found <= other)
    }
  }

  nearest = try positions.min_by(position => ((position - cut).abs(), position))
  if (nearest - cut).abs() <= snap_cm { nearest } else { none }
}
