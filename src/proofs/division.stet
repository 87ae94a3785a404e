part of division

proof fn each_cm_is_covered_once(stretches: [Stretch], cm: Int) {
  require stretches.size > 0
  require every i in 1..stretches.size { stretches[i - 1].span.to_cm == stretches[i].span.from_cm }

  spec from = stretches[0].span.from_cm
  spec to = stretches[stretches.size - 1].span.to_cm
  claim from < to
  claim stretches.count(stretch => stretch.span.covers(cm)) == if from <= cm < to { 1 } else { 0 }

  if stretches.size > 1 { each_cm_is_covered_once(stretches[..stretches.size - 1], cm) }
}

proof fn lined_up_stretches_cover(stretches: [Stretch], border: Border) {
  claim if line_up(stretches, border) { cover(stretches, border) }

  if line_up(stretches, border) {
    prove every cm: Int {
      stretches.count(stretch => stretch.span.covers(cm))
        == if 0 <= cm < border.length_cm { 1 } else { 0 }
    } by {
      each_cm_is_covered_once(stretches, cm)
    }
  }
}
