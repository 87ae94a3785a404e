// The second step of a division. It moves the cuts so that narrow pieces get wider, as far as is
// fair, which here means that the households keep their order and nobody is under their floor.
import ./border { Cm, Span, Width }
import ./cutting { Cutting, keeps_floors }
import ./even_paz { Piece }
import ./floor { Floor, more_will_do }

part proofs/widening

pub spec fn are_wide(pieces: [Piece], width: Int) -> Bool {
  every piece in pieces { piece.span.length() >= width }
}

pub fn widen(unmoved: Cutting, plantable_cm: Width) -> List<Piece> {
  proved require keeps_floors(unmoved.pieces, unmoved)
  claim never panics
  claim keeps_floors(result, unmoved)
  claim if are_wide(unmoved.pieces, plantable_cm) { result == unmoved.pieces }
  claim every rival: List<Piece> {
    if keeps_floors(rival, unmoved) and are_wide(rival, plantable_cm) {
      are_wide(result, plantable_cm)
    }
  }

  Cutting { length, pieces, floors } = unmoved
  if pieces.all(piece => piece.span.length() >= plantable_cm) { return copy pieces }
  row = Row { floors, length }
  moved = row.best_cuts(cuts_of(pieces), plantable_cm)
  prove every rival: List<Piece> {
    if keeps_floors(rival, unmoved) and are_wide(rival, plantable_cm) {
      row.keeps_floors_and_width(moved, plantable_cm)
    }
  } by {
    if keeps_floors(rival, unmoved) and are_wide(rival, plantable_cm) {
      prove row.keeps_floors_and_width(cuts_of(rival), plantable_cm)
    }
  }

  List.filled_by(pieces.size, i => Piece {
    ..pieces[i],
    span: Span { from_cm: moved[i], to_cm: moved[i + 1] },
  })
}

fn cuts_of(pieces: [Piece]) -> List<Cm> {
  claim result.size == pieces.size + 1 and result[0] == 0
  claim every i in 0..pieces.size { result[i + 1] == pieces[i].span.to_cm }

  [Cm(0)] + pieces.map(piece => piece.span.to_cm)
}

// The households in their order along the ground. A layout is a list of cuts that includes both
// ends of the ground, so the piece of `floors[i]` runs from `cuts[i]` to `cuts[i + 1]`.
data Row { floors: [Floor], length: Cm }

// The cuts run from end to end, and leave every household some ground and its floor.
spec fn Row.keeps_floors(self, cuts: [Cm]) -> Bool {
  cuts.size == @floors.size + 1
    and cuts[0] == 0
    and cuts[@floors.size] == @length
    and every i in 0..@floors.size {
      cuts[i] < cuts[i + 1] and @floors[i].is_kept(cuts[i], cuts[i + 1])
    }
}

spec fn Row.keeps_floors_with(self, cuts: [Cm], widths: [Width]) -> Bool {
  @keeps_floors(cuts)
    and widths.size == @floors.size
    and every i in 0..@floors.size { cuts[i + 1] - cuts[i] >= widths[i] }
}

spec fn Row.keeps_floors_and_width(self, cuts: [Cm], width: Int) -> Bool {
  @keeps_floors(cuts) and every i in 0..@floors.size { cuts[i + 1] - cuts[i] >= width }
}

// A piece's width, up to `plantable_cm`.
spec fn counted_width(cuts: [Cm], i: Int, plantable_cm: Width) -> Int {
  require 0 <= i < cuts.size - 1

  min(cuts[i + 1] - cuts[i], plantable_cm)
}

// Each of the rival's first n pieces is at least as wide, up to `plantable_cm`.
spec fn keeps_widths(rival: [Cm], cuts: [Cm], n: Int, plantable_cm: Width) -> Bool {
  n < rival.size and n < cuts.size and every i in 0..n {
    counted_width(rival, i, plantable_cm) >= counted_width(cuts, i, plantable_cm)
  }
}

fn Row.best_cuts(self, cuts: [Cm], plantable_cm: Width) -> List<Cm> {
  proved require @keeps_floors(cuts) and @floors.size > 0
  claim @keeps_floors(result)

  // No fair layout's narrowest piece is wider, up to `plantable_cm`.
  claim every rival: List<Cm> {
    every width in 1..=plantable_cm {
      if @keeps_floors_and_width(rival, width) { @keeps_floors_and_width(result, width) }
    }
  }

  // None that keeps the narrowest piece, and those before this one, makes this one wider.
  claim every rival: List<Cm> {
    every i in 0..@floors.size {
      if @keeps_floors(rival)
          and (every width in 1..=plantable_cm {
            if @keeps_floors_and_width(result, width) { @keeps_floors_and_width(rival, width) }
          })
          and keeps_widths(rival, result, i, plantable_cm) {
        counted_width(rival, i, plantable_cm) <= counted_width(result, i, plantable_cm)
      }
    }
  }

  // None that keeps all the widths, and the cut before this one, has this one nearer to where it
  // was.
  claim every rival: List<Cm> {
    every i in 1..=@floors.size {
      if @keeps_floors(rival)
          and keeps_widths(rival, result, @floors.size, plantable_cm)
          and rival[i - 1] == result[i - 1] {
        (rival[i] - cuts[i]).abs() >= (result[i] - cuts[i]).abs()
      }
    }
  }

  widest = @widest_cuts(@best_narrowest(plantable_cm), plantable_cm)
  widths = List.filled_by(@floors.size, i => Width(min(widest[i + 1] - widest[i], plantable_cm)))
  @nearest_cuts(cuts, widths)
}

// How late each cut can be, if every piece after it is to be fair and have its width. Returns none
// if the pieces don't all fit.
fn Row.latest_cuts(self, widths: [Width]) -> List<Cm>? {
  proved require widths.size == @floors.size
  claim if result is some(latest) {
    latest.size == @floors.size + 1
      and latest[@floors.size] == @length
      and every i in 0..@floors.size { @floors[i].is_met(latest[i], latest[i + 1], widths[i]) }
  }

  claim every rival: List<Cm> {
    if @keeps_floors_with(rival, widths) {
      result is some(latest) and every i in 0..=@floors.size { rival[i] <= latest[i] }
    }
  }

  var latest = List.filled(@floors.size + 1, @length)
  for i in reverse 0..@floors.size {
    invariant every rival: List<Cm> {
      if @keeps_floors_with(rival, widths) {
        every j in i..=@floors.size { rival[j] <= latest[j] }
      }
    }

    prove every rival: List<Cm> {
      if @keeps_floors_with(rival, widths) { @floors[i].is_met(rival[i], latest[i + 1], widths[i]) }
    } by {
      if @keeps_floors_with(rival, widths) {
        more_will_do(@floors[i], rival[i], rival[i + 1], widths[i], rival[i], latest[i + 1])
      }
    }

    latest[i] = try @floors[i].latest_start(latest[i + 1], widths[i])
  }

  latest
}

// How wide the narrowest piece can be, up to `plantable_cm`.
fn Row.best_narrowest(self, plantable_cm: Width) -> Width {
  proved require any cuts: List<Cm> { @keeps_floors_and_width(cuts, 1) }
  claim result <= plantable_cm and @latest_cuts(List.filled(@floors.size, result)) is not none
  claim every rival: List<Cm> {
    result == plantable_cm or not @keeps_floors_and_width(rival, result + 1)
  }

  plantable_cm.partition_point(width => {
    @latest_cuts(List.filled(@floors.size, Width(width + 1))) is not none
  })
}

// Makes each piece in turn as wide as it can be, up to `plantable_cm`, while the later ones keep
// `narrowest`. Each takes no more than that and its floor call for, which leaves the most for the
// next.
fn Row.widest_cuts(self, narrowest: Width, plantable_cm: Width) -> List<Cm> {
  proved require @floors.size > 0 and narrowest <= plantable_cm
  proved require @latest_cuts(List.filled(@floors.size, narrowest)) is not none
  claim @keeps_floors_and_width(result, narrowest)
  claim every rival: List<Cm> {
    every i in 0..@floors.size {
      if @keeps_floors_and_width(rival, narrowest)
          and keeps_widths(rival, result, i, plantable_cm) {
        counted_width(rival, i, plantable_cm) <= counted_width(result, i, plantable_cm)
      }
    }
  }

  latest =
    @latest_cuts(List.filled(@floors.size, narrowest)) else panic("every piece can be that wide")
  var cuts: List<Cm> = [0]
  for i in 0..@floors.size - 1 {
    invariant cuts.size == i + 1 and cuts[0] == 0 and cuts[i] <= latest[i]
    invariant every j in 0..i { @floors[j].is_met(cuts[j], cuts[j + 1], narrowest) }
    invariant every j in 0..i {
      counted_width(cuts, j, plantable_cm) == min(latest[j + 1] - cuts[j], plantable_cm)
        and ends_at_once(@floors[j], cuts[j], cuts[j + 1], plantable_cm)
    }

    proof more_will_do(@floors[i], latest[i], latest[i + 1], narrowest, cuts[i], latest[i + 1])
    width = min(latest[i + 1] - cuts[i], plantable_cm)
    cuts.push(@floors[i].earliest_end(cuts[i], latest[i + 1], width))
  }

  spec last = @floors.size - 1
  proof more_will_do(@floors[last], latest[last], @length, narrowest, cuts[last], @length)
  cuts.push(@length)
  prove every rival: List<Cm> {
    every i in 0..@floors.size {
      if @keeps_floors(rival) and keeps_widths(rival, cuts, i, plantable_cm) { rival[i] >= cuts[i] }
    }
  } by {
    no_rival_is_earlier(self, cuts, rival, plantable_cm, i)
  }

  cuts
}

// Puts each cut in turn as near to where it was as the floors and the widths allow.
fn Row.nearest_cuts(self, were: [Cm], widths: [Width]) -> List<Cm> {
  proved require @keeps_floors(were) and @floors.size > 0
  proved require any cuts: List<Cm> { @keeps_floors_with(cuts, widths) }
  claim @keeps_floors_with(result, widths)
  claim every rival: List<Cm> {
    every i in 1..=@floors.size {
      if @keeps_floors_with(rival, widths) and rival[i - 1] == result[i - 1] {
        (rival[i] - were[i]).abs() >= (result[i] - were[i]).abs()
      }
    }
  }

  latest = @latest_cuts(widths) else panic("the widths are those of a fair layout")
  var cuts: List<Cm> = [0]
  for i, floor in @floors {
    invariant cuts.size == i + 1 and cuts[0] == 0 and cuts[i] <= latest[i]
    invariant i < @floors.size or cuts[i] == @length
    invariant every j in 0..i { @floors[j].is_met(cuts[j], cuts[j + 1], widths[j]) }
    invariant every j in 0..i {
      every to in 0..=latest[j + 1] {
        if @floors[j].is_met(cuts[j], to, widths[j]) {
          (to - were[j + 1]).abs() >= (cuts[j + 1] - were[j + 1]).abs()
        }
      }
    }

    proof more_will_do(floor, latest[i], latest[i + 1], widths[i], cuts[i], latest[i + 1])
    earliest = floor.earliest_end(cuts[i], latest[i + 1], widths[i])
    cuts.push(were[i + 1].clamp(earliest, latest[i + 1]))
  }

  cuts
}
