// The first step of a division. It cuts the bed's usable ground by the Even-Paz method, which also
// settles the floors that the later steps have to keep.
import ./border { Border, Cm, Span }
import ./even_paz { Piece }
import ./floor { Floor }
import ./opinion { Opinion }

pub data Entry { household: Text, opinion: Opinion }

// The pieces of the usable ground, before any cut has moved. `floors[i]` is that of `pieces[i]`.
pub data Cutting { length: Cm, pieces: List<Piece>, floors: List<Floor> }

// The layout runs from end to end with the households in their order, and nobody is under their
// floor. That's what README.md calls fair.
pub spec fn keeps_floors(layout: [Piece], unmoved: Cutting) -> Bool {
  unmoved.length > 0
    and even_paz.tile(layout, Span { from_cm: 0, to_cm: unmoved.length })
    and layout.size == unmoved.pieces.size
    and layout.size == unmoved.floors.size
    and every i, piece in layout {
      piece.household == unmoved.pieces[i].household
        and unmoved.floors[i].is_kept(piece.span.from_cm, piece.span.to_cm)
    }
}

// By its household's own points, each piece is within the allowance, and sets the floor.
pub spec fn is_cut_for(unmoved: Cutting, border: Border, entries: [Entry]) -> Bool {
  require 1 <= entries.size <= border.usable_cm()
  require entries.all(entry => entry.opinion.fits(border))

  ground = Span { from_cm: 0, to_cm: border.usable_cm() }
  unmoved.length == ground.to_cm
    and unmoved.pieces.size == entries.size
    and unmoved.floors.size == entries.size
    and (every piece in unmoved.pieces {
      piece.household < entries.size and piece.span.to_cm <= ground.to_cm
    })
    and every i, piece in unmoved.pieces {
      own = entries[piece.household].opinion.on_usable_ground(border)
      even_paz.is_within_allowance(own, piece.span, ground, entries.size)
        and unmoved.floors[i].is_for(own, piece.span, entries.size)
    }
}

// Where marks tie at the first cut, the entry that's listed first goes first. At each later cut,
// they keep their order from the cut before.
pub fn cut(border: Border, entries: [Entry]) -> Cutting {
  require 1 <= entries.size <= border.usable_cm()
  require entries.all(entry => entry.opinion.fits(border))
  claim is_permutation(
    result.pieces.map(piece => piece.household),
    List.filled_by(entries.size, index => Size(index)),
  )
  claim is_cut_for(result, border, entries)
  claim keeps_floors(result.pieces, result)

  (n, length) = (entries.size, border.usable_cm())
  valuations = entries.map(entry => entry.opinion.on_usable_ground(border))
  everyone = List.filled_by(n, index => Size(index))
  pieces = even_paz.divide(valuations, everyone, Span { from_cm: 0, to_cm: length })
  floors = pieces.map(piece => Floor(valuations[piece.household], piece.span, n))
  prove every i, piece in pieces { floors[i].is_for(valuations[piece.household], piece.span, n) }
  prove every i, piece in pieces { floors[i].is_kept(piece.span.from_cm, piece.span.to_cm) }
  Cutting { length, pieces, floors }
}
