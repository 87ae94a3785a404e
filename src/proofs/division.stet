part of division

proof fn each_cm_is_covered_once(stretches: [Stretch], cm: Int) {
  require stretches.size > 0
  require every i in 1..stretches.size { stretches[i - 1].span.to_cm == stretches[i].span.from_cm }

  spec from = stretches[0].span.from_cm
  spec to = stretches[stretches.size - 1].span.to_cm
  claim from < to
  claim stretches.count(stretch => stretch.span.covers(cm)) == if from <= cm < to { 1 } else { 0 }

  if stretches.size > 1 { each_cm_is_covered_once(stretches[..stretches.size - 1], cm) }
}
