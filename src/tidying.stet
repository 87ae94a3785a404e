// Moves cuts to nearby unusable parts, so that a stump or a path can be the boundary. Like the
// widening, this is all on the usable ground, where each unusable part has shrunk to a position.
import ./border { Cm, Snap, Width }
import ./even_paz { Piece }
import ./widening { Need }

// `needs[i]` is that of `pieces[i]`, and `unusable` has the parts' positions. A cut stays where it
// is if moving it would undo a promise to the household on either side.
pub fn tidy(
  needs: [Need],
  pieces: [Piece],
  unusable: [Cm],
  plantable_cm: Width,
  snap_cm: Snap,
) -> List<Piece> {
  width = promised_width(pieces, plantable_cm)
  var tidied = copy pieces
  for i in 1..pieces.size {
    (from, to) = (tidied[i - 1].span.from_cm, tidied[i].span.to_cm)
    cut = nearest_within(unusable, pieces[i].span.from_cm, snap_cm) else continue
    if needs[i - 1].is_met(from, cut, width) and needs[i].is_met(cut, to, width) {
      tidied[i - 1].span.to_cm = cut
      tidied[i].span.from_cm = cut
    }
  }

  tidied
}

// `plantable_cm` is only promised where everyone can have it. Some usable ground always is.
fn promised_width(pieces: [Piece], plantable_cm: Width) -> Width {
  if pieces.all(piece => piece.span.length() >= plantable_cm) { plantable_cm } else { 1 }
}

// Of two that are equally near, it's the earlier.
fn nearest_within(positions: [Cm], cut: Cm, snap_cm: Snap) -> Cm? {
  nearest = try positions.min_by(position => ((position - cut).abs(), position))
  if (nearest - cut).abs() <= snap_cm { nearest } else { none }
}
