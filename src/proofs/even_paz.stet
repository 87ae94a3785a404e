part of even_paz

// The part from `from` to `to` is enough for m of the ground's n households: a piece that's within
// the allowance as their share of it is within the allowance for the whole ground too. Any part is
// enough if the allowance covers the household's whole share.
spec fn is_enough(valuation: Valuation, from: Cm, to: Cm, m: Int, ground: Span, n: Int) -> Bool {
  whole = valuation.grains_in(ground.from_cm, ground.to_cm)
  whole <= 2 * (n - 1) * valuation.grains_in_best_cm()
    or n * valuation.grains_in(from, to) >= m * whole - 2 * (n - m) * valuation.grains_in_best_cm()
}

// A cut at `at` leaves room for both halves, and would do for this household in either of them.
spec fn is_mark(valuation: Valuation, ground: Span, n: Int, at: Cm) -> Bool {
  far = n / 2
  ground.from_cm + (n - far) <= at <= ground.to_cm - far
    and is_enough(valuation, ground.from_cm, at, n - far, ground, n)
    and is_enough(valuation, at, ground.to_cm, far, ground, n)
}

proof fn earlier_is_due_too(valuation: Valuation, ground: Span, n: Size, earlier: Cm, later: Cm) {
  require earlier <= later < ground.to_cm
  claim if is_half_due(valuation, ground, n, later) { is_half_due(valuation, ground, n, earlier) }

  grains_are_bounded(valuation, earlier, later)
  grains_are_bounded(valuation, earlier + 1, later + 1)
}

// Rounding a mark costs a half less than a centimeter. And a mark only has to be moved if the whole
// ground is worth so few of the best centimeter that the allowance covers the share.
proof fn rounding_is_allowed_for(valuation: Valuation, ground: Span, n: Size, at: Cm) {
  spec from = ground.from_cm
  spec to = ground.to_cm
  spec near = n - n / 2
  spec whole = valuation.grains_in(from, to)

  require 2 <= n <= ground.length(), from <= at <= to
  require at == from or is_half_due(valuation, ground, n, at - 1)
  require at == to or not is_half_due(valuation, ground, n, at)

  claim is_mark(valuation, ground, n, at.clamp(from + near, to - n / 2))

  spec best = valuation.grains_in_best_cm()
  if at > from { grains_are_bounded(valuation, at - 1, at) }
  if at < to { grains_are_bounded(valuation, at, at + 1) }
  if at < from + near {
    // The near half's worth lies within as many centimeters as it has households.
    grains_are_bounded(valuation, from, at + 1)
    is_worth_little(whole, n, valuation.grains_in(from, at + 1), near, best)
  } else if at > to - n / 2 {
    // The same, for the far half.
    grains_are_bounded(valuation, at - 1, to)
    is_worth_little(whole, n, valuation.grains_in(at - 1, to), n / 2, best)
  } else {
    prove 2 * n * valuation.grains_in(from, at) >= 2 * near * whole - n * best
    prove 2 * n * valuation.grains_in(from, at) <= 2 * near * whole + n * best
  }
}

// If m centimeters hold m shares out of n, the whole is worth no more than n best centimeters.
proof fn is_worth_little(whole: Int, n: Int, part: Int, m: Int, best: Int) {
  require 1 <= m < n, best >= 0, part <= m * best, m * whole <= n * part
  claim whole <= 2 * (n - 1) * best
}

// If a part is enough for m of n, a piece within its allowance is within that of the whole.
proof fn shares_multiply(whole: Int, n: Int, part: Int, m: Int, piece: Int, best: Int) {
  require 1 <= m <= n
  require n * part >= m * whole - 2 * (n - m) * best, m * piece >= part - 2 * (m - 1) * best
  claim n * piece >= whole - 2 * (n - 1) * best

  prove n * (m * piece) >= n * (part - 2 * (m - 1) * best)
}

// A household is content with any cut that gives its half more ground than its own mark would.
proof fn cut_suits_mark(valuation: Valuation, ground: Span, n: Size, at: Cm, cut: Cm) {
  require is_mark(valuation, ground, n, at)
  claim if at <= cut {
    is_enough(valuation, ground.from_cm, cut, n - n / 2, ground, n)
  }

  claim if at >= cut { is_enough(valuation, cut, ground.to_cm, n / 2, ground, n) }

  grains_are_bounded(valuation, min(at, cut), max(at, cut))
}

proof fn cut_suits_marks(valuations: [Valuation], marks: [Mark], ground: Span, cut: Cm) {
  spec n = marks.size

  require n <= ground.length()
  require every each in marks {
    each.household < valuations.size and is_mark(valuations[each.household], ground, n, each.at)
  }

  claim every each in marks {
    (each.at > cut
        or is_enough(valuations[each.household], ground.from_cm, cut, n - n / 2, ground, n))
      and (each.at < cut
        or is_enough(valuations[each.household], cut, ground.to_cm, n / 2, ground, n))
  } by {
    cut_suits_mark(valuations[each.household], ground, n, each.at, cut)
  }
}

proof fn stays_within_allowance(
  valuation: Valuation,
  piece: Span,
  half: Span,
  m: Int,
  ground: Span,
  n: Int,
) {
  require 1 <= m <= n
  require is_enough(valuation, half.from_cm, half.to_cm, m, ground, n)
  require is_within_allowance(valuation, piece, half, m)
  claim is_within_allowance(valuation, piece, ground, n)

  grains_are_bounded(valuation, piece.from_cm, piece.to_cm)
  spec whole = valuation.grains_in(ground.from_cm, ground.to_cm)
  spec best = valuation.grains_in_best_cm()
  if whole > 2 * (n - 1) * best {
    spec part = valuation.grains_in(half.from_cm, half.to_cm)
    shares_multiply(whole, n, part, m, valuation.grains_in(piece.from_cm, piece.to_cm), best)
  }
}

proof fn all_stay_within_allowance(
  valuations: [Valuation],
  pieces: [Piece],
  half: Span,
  m: Int,
  ground: Span,
  n: Int,
) {
  require 1 <= m <= n
  require every piece in pieces {
    piece.household < valuations.size
      and is_enough(valuations[piece.household], half.from_cm, half.to_cm, m, ground, n)
      and is_within_allowance(valuations[piece.household], piece.span, half, m)
  }

  claim every piece in pieces {
    is_within_allowance(valuations[piece.household], piece.span, ground, n)
  } by {
    stays_within_allowance(valuations[piece.household], piece.span, half, m, ground, n)
  }
}
