// The ground that is to be divided: its length, and the parts of it where nothing can grow.

import json { Json }

part proofs/border

pub const max_length = 1_000_000  // 10 km

// A position, in whole centimeters from the start of the bed.
pub type Cm = Int where 0 <= it <= max_length

// A number of usable centimeters, whether or not an unusable part lies among them.
pub type Width = Int where 1 <= it <= max_length

// How many usable centimeters a cut may be moved, to lie at an unusable part.
pub type Snap = Int where 0 <= it <= 100

// The ground from one position up to another, so 0 to 100 and 100 to 200 touch but don't overlap.
pub data Span { from_cm: Cm, to_cm: Cm } where from_cm < to_cm, "must end after it starts"
pub Span is Json

pub fn Span.length(self) -> Cm { @to_cm - @from_cm }

// How many of the span's centimeters lie before a position.
pub fn Span.part_before(self, position: Cm) -> Cm { position.clamp(@from_cm, @to_cm) - @from_cm }

// True if the centimeter that starts at `cm` is in the span.
pub spec fn Span.covers(self, cm: Int) -> Bool { @from_cm <= cm < @to_cm }

// True if each span ends before any later one starts.
pub fn are_in_order(spans: [Span]) -> Bool {
  claim result == pairs_are_in_order(spans)

  every later in 0..spans.size {
    every earlier in 0..later { spans[earlier].to_cm <= spans[later].from_cm }
  }
}

pub data Border { length_cm: Cm, unusable: List<Span> }
  where are_in_order(unusable) and unusable.all(part => part.to_cm <= length_cm)

// Why a bed's unusable parts, or a household's parts, are refused.
pub type Misplaced = past_the_end | overlapping | nothing_usable

// The spans have been sorted by their starts, so any that are out of order overlap.
pub fn check_placed(sorted: [Span], length_cm: Cm) {
  if not sorted.all(span => span.to_cm <= length_cm) { fail Misplaced.past_the_end }
  if not are_in_order(sorted) { fail Misplaced.overlapping }
}

spec fn times_covered(spans: [Span], cm: Int) -> Int { spans.count(span => span.covers(cm)) }

// True if no two of the spans share a centimeter, whatever their order.
pub spec fn are_apart(spans: [Span]) -> Bool {
  every cm: Int { times_covered(spans, cm) <= 1 }
}

// The unusable parts may be given in any order.
pub fn measure(length_cm: Cm, unusable: [Span]) -> Border {
  claim if succeeds {
    result.length_cm == length_cm and is_permutation(result.unusable, unusable)
  }

  claim if succeeds {
    every cm: Int {
      result.is_usable(cm) == not unusable.any(part => part.covers(cm))
    }
  }

  claim succeeds
    == (unusable.all(part => part.to_cm <= length_cm)
      and are_apart(unusable)
      and any cm in 0..length_cm { not unusable.any(part => part.covers(cm)) })

  parts = unusable.sorted_by(part => part.from_cm)
  proof apart_means_in_order(parts)
  check_placed(parts, length_cm)
  border = Border { length_cm, unusable: parts }

  proof count_range(range_list(0, length_cm), cm => border.is_usable(cm))
  if border.usable_cm() == 0 { fail Misplaced.nothing_usable }
  border
}

pub spec fn Border.is_usable(self, cm: Int) -> Bool { not @unusable.any(part => part.covers(cm)) }

// How many usable centimeters lie before a position. This is where the position would be if the
// unusable parts were taken out and the rest pushed together, which is the ground that gets cut.
pub fn Border.usable_before(self, position: Cm) -> Cm {
  claim result == range_list(0, position).count(cm => @is_usable(cm))

  proof counts_usable(self, position)
  position - @unusable.sum(part => part.part_before(position))
}

pub fn Border.usable_cm(self) -> Cm { @usable_before(@length_cm) }

pub fn Border.usable_in(self, span: Span) -> Int {
  claim result == range_list(span.from_cm, span.to_cm).count(cm => @is_usable(cm))

  @usable_before(span.to_cm) - @usable_before(span.from_cm)
}

// Where a span would be with the unusable parts taken out.
pub fn Border.usable_span(self, span: Span) -> Span {
  require @usable_in(span) > 0

  Span { from_cm: @usable_before(span.from_cm), to_cm: @usable_before(span.to_cm) }
}

// The way back from `usable_before`: the first position with this much usable ground before it.
pub fn Border.position_after(self, usable: Cm) -> Cm {
  require usable <= @usable_cm()
  claim result <= @length_cm and @usable_before(result) == usable
  claim if usable == 0 { result == 0 }
  claim result == 0 or @usable_before(result - 1) < usable

  @length_cm.partition_point(position => @usable_before(position) < usable)
}
