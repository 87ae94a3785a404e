// A household's floor is the least that its piece may be worth to it once the cuts have moved.
// That's its equal share, or what it had before any cut moved if that's less.
import ./border { Cm, Span, Width }
import ./fraction { Fraction }
import ./valuation { ExactPoints, grains_are_bounded, Valuation }

pub data Floor { valuation: Valuation, points: ExactPoints }

pub spec fn Floor.grains(self) -> Int { @points.units_needed(@valuation.grains_per_point()) }

// True if it's the floor of one of n households, whose piece was `was` before any cut moved.
pub spec fn Floor.is_for(self, valuation: Valuation, was: Span, n: Int) -> Bool {
  require n > 0

  @valuation == valuation
    and @grains()
      == min(valuation.grains_in_equal_share(n), valuation.grains_in(was.from_cm, was.to_cm))
}

pub spec fn Floor.is_kept(self, from: Cm, to: Cm) -> Bool {
  @valuation.grains_in(from, to) >= @grains()
}

pub fn Floor.new(valuation: Valuation, was: Span, n: Size) -> Floor {
  require n > 0
  claim never panics
  claim result.is_for(valuation, was, n)

  equal_share = Fraction { numerator: valuation.total_points(), denominator: n }
  if valuation.holds_points(was.from_cm, was.to_cm, equal_share) {
    return Floor { valuation, points: equal_share }
  }

  points = valuation.points_in(was.from_cm, was.to_cm)
  Floor { valuation, points }
}

// True if this piece is worth the floor, and has the width too.
pub fn Floor.is_met(self, from: Cm, to: Cm, width: Width) -> Bool {
  claim result == (to - from >= width and @is_kept(from, to))

  to - from >= width and @valuation.holds_points(from, to, @points)
}

// Returns none if not even all the ground before `to` would do.
pub fn Floor.latest_start(self, to: Cm, width: Width) -> Cm? {
  claim if result is some(latest) { @is_met(latest, to, width) }
  claim every from: Cm {
    @is_met(from, to, width) == (result is some(latest) and from <= latest)
  }

  starts = to.partition_point(from => @is_met(from, to, width))
  prove every from: Cm { @is_met(from, to, width) == (from < starts) } by {
    more_will_do(self, from, to, width, starts, to)
    if starts > 0 { more_will_do(self, starts - 1, to, width, from, to) }
  }

  Cm.of(starts - 1)
}

// `latest` is an end that would do.
pub fn Floor.earliest_end(self, from: Cm, latest: Cm, width: Width) -> Cm {
  proved require @is_met(from, latest, width)
  claim result <= latest and @is_met(from, result, width)
  claim every to: Cm { @is_met(from, to, width) == (to >= result) }

  earliest = latest.partition_point(to => not @is_met(from, to, width))
  prove every to: Cm { @is_met(from, to, width) == (to >= earliest) } by {
    more_will_do(self, from, earliest, width, from, to)
    if earliest > 0 { more_will_do(self, from, to, width, from, earliest - 1) }
  }

  earliest
}

// A piece that meets a floor still does with more ground at either end.
pub proof fn more_will_do(floor: Floor, from: Cm, to: Cm, width: Width, earlier: Cm, later: Cm) {
  claim if floor.is_met(from, to, width) and earlier <= from and to <= later {
    floor.is_met(earlier, later, width)
  }

  if earlier <= from { grains_are_bounded(floor.valuation, earlier, from) }
  if to <= later { grains_are_bounded(floor.valuation, to, later) }
}
