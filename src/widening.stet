// Moves the cuts so that narrow pieces get wider, as far as is fair to everyone. The households
// keep their order. Like the cutting, this is all on the usable ground.
import ./border { Cm, Span, Width }
import ./even_paz { Piece }
import ./valuation { Valuation }

// The pieces run from the start of the ground to its end, and so do those that are returned.
pub fn widen(
  valuations: [Valuation],
  pieces: [Piece],
  length: Cm,
  plantable_cm: Width,
) -> List<Piece> {
  if pieces.all(piece => piece.span.length() >= plantable_cm) { return copy pieces }
  needs = pieces.map(piece => {
    valuation = valuations[piece.household]
    equal_share = valuation.worth(0, length) / pieces.size
    Need {
      valuation,
      floor: min(equal_share, valuation.worth(piece.span.from_cm, piece.span.to_cm)),
    }
  })

  cuts = [Cm(0)] + pieces.map(piece => piece.span.to_cm)
  moved = Row { needs, length }.best_cuts(cuts, plantable_cm)
  List.filled_by(pieces.size, i => Piece {
    ..pieces[i],
    span: Span { from_cm: moved[i], to_cm: moved[i + 1] },
  })
}

// `floor` is the least that a household's piece may be worth to it.
data Need { valuation: Valuation, floor: Int }

fn Need.is_met(self, from: Cm, to: Cm, width: Width) -> Bool {
  to - from >= width and @valuation.worth(from, to) >= @floor
}

// Returns none if not even all the ground before `to` would do.
fn Need.latest_start(self, to: Cm, width: Width) -> Cm? {
  Cm.of(to.partition_point(from => @is_met(from, to, width)) - 1)
}

// `latest` is an end that would do.
fn Need.earliest_end(self, from: Cm, latest: Cm, width: Width) -> Cm {
  latest.partition_point(to => not @is_met(from, to, width))
}

// The households in their order along the ground. A layout is a list of cuts that includes both
// ends of the ground, so the piece of `needs[i]` runs from `cuts[i]` to `cuts[i + 1]`.
data Row { needs: List<Need>, length: Cm }

fn Row.best_cuts(self, cuts: [Cm], plantable_cm: Width) -> List<Cm> {
  widest = @widest_cuts(@best_narrowest(plantable_cm), plantable_cm)
  widths = List.filled_by(@needs.size, i => Width(min(widest[i + 1] - widest[i], plantable_cm)))
  @nearest_cuts(cuts, widths)
}

// How late each cut can be, if every piece after it is to be fair and have its width. Returns none
// if the pieces don't all fit.
fn Row.latest_cuts(self, widths: [Width]) -> List<Cm>? {
  var latest = List.filled(@needs.size + 1, @length)
  for i in reverse 0..@needs.size {
    latest[i] = try @needs[i].latest_start(latest[i + 1], widths[i])
  }

  latest
}

// How wide the narrowest piece can be, up to `plantable_cm`.
fn Row.best_narrowest(self, plantable_cm: Width) -> Width {
  plantable_cm.partition_point(width => {
    @latest_cuts(List.filled(@needs.size, Width(width + 1))) is not none
  })
}

// Makes each piece in turn as wide as it can be, up to `plantable_cm`, while the later ones keep
// `narrowest`. Each takes no more than that and its floor call for, which leaves the most for the
// next.
fn Row.widest_cuts(self, narrowest: Width, plantable_cm: Width) -> List<Cm> {
  latest =
    @latest_cuts(List.filled(@needs.size, narrowest)) else panic("every piece can be that wide")
  var cuts: List<Cm> = [0]
  for i in 0..@needs.size - 1 {
    width = min(latest[i + 1] - cuts[i], plantable_cm)
    cuts.push(@needs[i].earliest_end(cuts[i], latest[i + 1], width))
  }

  cuts.push(@length)
  cuts
}

// Puts each cut in turn as near to where it was as the floors and the widths allow.
fn Row.nearest_cuts(self, were: [Cm], widths: [Width]) -> List<Cm> {
  latest = @latest_cuts(widths) else panic("the widths are those of a fair layout")
  var cuts: List<Cm> = [0]
  for i, need in @needs {
    earliest = need.earliest_end(cuts[i], latest[i + 1], widths[i])
    cuts.push(were[i + 1].clamp(earliest, latest[i + 1]))
  }

  cuts
}
