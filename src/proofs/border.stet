part of border

// The proofs' one copy of `are_in_order`. From that code alone, the prover can't tell that bids
// stay in order when the unusable parts are taken out, and every claim on a stretch's worth needs
// that.
pub spec fn pairs_are_in_order(spans: [Span]) -> Bool {
  every later in 0..spans.size {
    every earlier in 0..later { spans[earlier].to_cm <= spans[later].from_cm }
  }
}

// Moving on by a centimeter passes one more of the spans' centimeters, or none.
proof fn one_step(spans: [Span], cm: Cm) {
  require cm < max_length
  require pairs_are_in_order(spans)
  claim spans.sum(span => span.part_before(cm + 1))
    == spans.sum(span => span.part_before(cm))
      + if spans.any(span => span.covers(cm)) { 1 } else { 0 }

  if spans.size > 0 { one_step(spans[..spans.size - 1], cm) }
}

proof fn counts_usable(border: Border, position: Cm) {
  claim position - border.unusable.sum(part => part.part_before(position))
    == range_list(0, position).count(cm => border.is_usable(cm))

  if position > 0 {
    counts_usable(border, position - 1)
    one_step(border.unusable, position - 1)
  }
}

// Spans that are sorted by their starts are out of order just when two of them overlap.
pub proof fn apart_means_in_order(spans: [Span]) {
  require every later in 0..spans.size {
    every earlier in 0..later { spans[earlier].from_cm <= spans[later].from_cm }
  }

  claim are_apart(spans) == pairs_are_in_order(spans)

  if are_apart(spans) {
    // This is spelled out because the lemma has to be given each pair by name.
    prove every later in 0..spans.size {
      every earlier in 0..later { spans[earlier].to_cm <= spans[later].from_cm }
    } by {
      ends_before(spans, earlier, later)
    }
  }
}

proof fn ends_before(spans: [Span], earlier: Int, later: Int) {
  require 0 <= earlier < later < spans.size, spans[earlier].from_cm <= spans[later].from_cm
  require are_apart(spans)
  claim spans[earlier].to_cm <= spans[later].from_cm

  spec cm = spans[later].from_cm
  prove times_covered(spans, cm) <= 1
}

// The way back from an unusable centimeter leads to the first of the run that it's in.
pub proof fn comes_back_to_unusable_ground(border: Border, cm: Cm) {
  require not border.is_usable(cm), border.usable_before(cm) <= border.usable_cm()
  claim not border.is_usable(border.position_after(border.usable_before(cm)))
}
