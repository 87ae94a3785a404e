import ./valuation { Bid }

// A household that only wants the ground between two positions.
fn wants(from_cm: Cm, to_cm: Cm) -> Valuation {
  Valuation { bids: [Bid { span: Span { from_cm, to_cm }, points: 100 }] }
}

// Each household in its order along the ground, and where its piece ends.
fn ends(length: Cm, valuations: [Valuation]) -> List<(Int, Int)> {
  everyone = List.filled_by(valuations.size, i => Size(i))
  pieces = divide(valuations, everyone, Span { from_cm: 0, to_cm: length })
  pieces.map(piece => (Int(piece.household), Int(piece.span.to_cm)))
}

test "a lone household gets everything" { expect ends(100, [wants(10, 20)]) == [(0, 100)] }

test "households that agree get equal pieces, in the order that they're listed" {
  expect ends(300, List.filled(3, wants(0, 300))) == [(0, 100), (1, 200), (2, 300)]
  expect ends(10, List.filled(3, wants(0, 10))) == [(0, 4), (1, 7), (2, 10)]
}

test "the cut is halfway between the middle marks" {
  expect ends(1000, [wants(900, 1000), wants(0, 100)]) == [(1, 500), (0, 1000)]
}

// The first marks are at 60, 360 and 660. Then the near two mark 45 and 345.
test "each half is divided by new marks on its own ground" {
  expect ends(900, [wants(300, 390), wants(600, 690), wants(0, 90)])
    == [(2, 195), (0, 510), (1, 900)]
}

test "households that all want one centimeter still get a piece each" {
  expect ends(100, List.filled(3, wants(0, 1))) == [(0, 1), (1, 2), (2, 100)]
  expect ends(100, List.filled(3, wants(99, 100))) == [(0, 98), (1, 99), (2, 100)]
  expect ends(3, List.filled(3, wants(1, 2))) == [(0, 1), (1, 2), (2, 3)]
}

test "households that want neighboring centimeters each get their own" {
  expect ends(10, [wants(8, 9), wants(6, 7), wants(5, 6), wants(7, 8)])
    == [(2, 6), (1, 7), (3, 8), (0, 10)]
}

test "a length that divides evenly is divided evenly" {
  n = each(1..=12)
  expect ends(n * 70, List.filled(n, wants(0, n * 70))) == List.filled_by(n, i => (i, (i + 1) * 70))
}

// Nearly all of these points lie before a bid that's nearly as long as a bed can be.
test "the largest fractions don't overflow, and give the same cuts as the smallest points" {
  spans =
    List.filled_by(100, i => Span { from_cm: i, to_cm: if i < 99 { i + 1 } else { 1_000_000 } })
  [least, most] = [1, 1_000_000].map(points => {
    ends(1_000_000, List.filled(200, Valuation { bids: spans.map(span => Bid { span, points }) }))
  }) else panic("there are two")

  expect most == least
}
