part of widening

// The piece couldn't end any sooner, without losing its floor or some of the width that counts.
spec fn ends_at_once(floor: Floor, from: Cm, to: Cm, plantable_cm: Width) -> Bool {
  from < to and not floor.is_met(from, to - 1, min(to - from, plantable_cm))
}

// If every piece ends as soon as it can, no layout with the same widths has an earlier cut.
proof fn no_rival_is_earlier(row: Row, cuts: [Cm], rival: [Cm], plantable_cm: Width, i: Int) {
  require 0 <= i < row.floors.size, cuts.size == row.floors.size + 1, cuts[0] == 0
  require every j in 0..i {
    ends_at_once(row.floors[j], cuts[j], cuts[j + 1], plantable_cm)
  }

  claim if row.keeps_floors(rival) and keeps_widths(rival, cuts, i, plantable_cm) {
    rival[i] >= cuts[i]
  }

  decreases i

  if i > 0 and row.keeps_floors(rival) and keeps_widths(rival, cuts, i, plantable_cm) {
    no_rival_is_earlier(row, cuts, rival, plantable_cm, i - 1)
    spec width = counted_width(cuts, i - 1, plantable_cm)
    more_will_do(row.floors[i - 1], rival[i - 1], rival[i], width, cuts[i - 1], cuts[i] - 1)
  }
}
