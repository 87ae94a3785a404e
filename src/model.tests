// Where the cuts should fall, written from README.md and NOTES.md alone. It lists the bed
// centimeter by centimeter and calls none of the service's code, so keep it that way.
import big { Integer }
import json { Json }

pub data Part is Json { from_cm: Int, to_cm: Int, points: Int }
pub data Household { name: Text, parts: List<Part> }
pub data Stretch { household: Text, from_cm: Int, to_cm: Int }

// What a household's points put before each usable centimeter, and before the end. It's counted in
// a unit so small that nothing is rounded.
data Worths { name: Text, before: List<Integer> }

fn Worths.of(self, from: Int, to: Int) -> Integer { @before[to].sub(@before[from]) }

fn is_at_most(one: Integer, other: Integer) -> Bool { one.compare(other) <= 0 }

// `usable` has the position of each usable centimeter. The households are in the order they joined.
pub fn divide(
  length_cm: Int,
  usable: [Int],
  households: [Household],
  plantable_cm: Int = 1,
  snap_cm: Int = 0,
) -> List<Stretch> {
  group = households.map(each => Worths { name: each.name, before: spread(each.parts, usable) })
  first_cuts = ends(group, 0, usable.size)

  // With no `plantable_cm` nothing is widened, so those beds can be too large to try every layout.
  widened = if plantable_cm == 1 { first_cuts } else { widen(group, first_cuts, plantable_cm) }
  unusable = List.filled_by(length_cm, cm => cm).filter(cm => not usable.has(cm))
  stumps = unusable.map(stump => usable.count(cm => cm < stump))
  final_cuts = tidy(group, first_cuts, widened, stumps, plantable_cm, snap_cm)
  var stretches = List<Stretch>(), from_cm = 0
  for (household, end) in final_cuts {
    // An unusable part on a cut goes to the later stretch.
    to_cm = if end == usable.size { length_cm } else { usable[end - 1] + 1 }
    stretches.push(Stretch { household, from_cm, to_cm })
    from_cm = to_cm
  }

  stretches
}

fn spread(parts: [Part], usable: [Int]) -> List<Integer> {
  counts = parts.map(part => usable.count(cm => part.from_cm <= cm < part.to_cm))

  // A point is as many units as the product of the counts.
  rates = List.filled_by(parts.size, i => {
    var rate = Integer.from_int(parts[i].points)
    for other, count in counts {
      if other != i { rate = rate.mul_int(count) }
    }

    rate
  })

  var before: List<Integer> = [Integer.from_int(0)]
  for i, cm in usable {
    before.push(match parts.find_where(part => part.from_cm <= cm < part.to_cm) {
      some(part) => before[i].add(rates[part])
      none => before[i]
    })
  }

  before
}

// What a share shows of each usable centimeter, in millionths of a point. A fraction of one is
// carried on to the part's next centimeter.
pub fn shown_worths(parts: [Part], usable: [Int]) -> List<Int> {
  var worths = List.filled(usable.size, 0)
  for part in parts {
    count = usable.count(cm => part.from_cm <= cm < part.to_cm)
    var carried = 0
    for i, cm in usable {
      if not (part.from_cm <= cm < part.to_cm) { continue }
      carried += part.points * 1_000_000
      worths[i] = carried / count
      carried = carried % count
    }
  }

  worths
}

// Each household in its order along the bed, and how many usable centimeters lie before its end.
fn ends(group: [Worths], from: Int, to: Int) -> List<(Text, Int)> {
  if group is [only] { return [(only.name, to)] }
  first_half = (group.size + 1) / 2
  marks = group.map(each => mark(each, from, to, first_half, group.size))

  // Those whose marks tie keep their order.
  order = List.filled_by(group.size, i => i).sorted_by(i => (marks[i], i))
  cut = (marks[order[first_half - 1]] + marks[order[first_half]]) / 2
  ends(order[..first_half].map(i => group[i]), from, cut)
    + ends(order[first_half..].map(i => group[i]), cut, to)
}

// Where the first half of n households should end.
fn mark(worths: Worths, from: Int, to: Int, first_half: Int, n: Int) -> Int {
  // Take whole centimeters while they fit in the half's part, even those that are worth nothing.
  var still_due = worths.of(from, to).mul_int(first_half), end = from
  while end < to and is_at_most(worths.of(end, end + 1).mul_int(n), still_due) {
    still_due = still_due.sub(worths.of(end, end + 1).mul_int(n))
    end += 1
  }

  // Take the next one too, if at least half of it is due.
  if end < to and is_at_most(worths.of(end, end + 1).mul_int(n), still_due.mul_int(2)) { end += 1 }

  // Leave a centimeter for each household on both sides.
  min(max(end, from + first_half), to - (n - first_half))
}

// Each household's worths, in their order along the bed.
fn in_order(group: [Worths], cuts: [(Text, Int)]) -> List<Worths> {
  cuts.map(
    ((name, _)) => group.first_where(each => each.name == name) else panic("no such household")
  )
}

// True if everyone has an equal share, or as much as before any cut moved.
fn is_fair(row: [Worths], were: [Int], cuts: [Int]) -> Bool {
  every i, worths in row {
    now = worths.of(cuts[i], cuts[i + 1])
    is_at_most(worths.of(0, were[row.size]), now.mul_int(row.size))
      or is_at_most(worths.of(were[i], were[i + 1]), now)
  }
}

// Tries every layout that keeps the households in their order, and picks the best fair one.
fn widen(group: [Worths], first_cuts: [(Text, Int)], plantable_cm: Int) -> List<(Text, Int)> {
  n = group.size
  (row, were) = (in_order(group, first_cuts), [0] + first_cuts.map(((_, end)) => end))
  fair = layouts(n, 0, were[n]).filter(cuts => is_fair(row, were, cuts))
  best = fair.max_by(cuts => {
    widths = List.filled_by(n, i => min(cuts[i + 1] - cuts[i], plantable_cm))
    nearness = List.filled_by(n, i => -(cuts[i] - were[i]).abs())
    [widths.sorted()[0]] + widths + nearness
  }) else panic("the first layout is fair")

  List.filled_by(n, i => (first_cuts[i].0, best[i + 1]))
}

// Every way to cut the ground into n stretches. Each list of cuts includes both ends.
fn layouts(n: Int, from: Int, to: Int) -> List<List<Int>> {
  if n == 1 { return [[from, to]] }
  var all = List<List<Int>>()
  for cut in from + 1..to {
    for rest in layouts(n - 1, cut, to) { all.push([from] + rest) }
  }

  all
}

// Looks ever further to both sides of each cut, and keeps the move if the whole bed is still as it
// was promised. `stumps` has how many usable centimeters lie before each unusable one.
fn tidy(
  group: [Worths],
  first_cuts: [(Text, Int)],
  widened: [(Text, Int)],
  stumps: [Int],
  plantable_cm: Int,
  snap_cm: Int,
) -> List<(Text, Int)> {
  n = group.size
  (row, were) = (in_order(group, first_cuts), [0] + first_cuts.map(((_, end)) => end))
  var cuts = [0] + widened.map(((_, end)) => end)
  widened_cm = List.filled_by(n, i => cuts[i + 1] - cuts[i])
  for at in 1..n {
    nearby =
      List.filled_by(snap_cm + 1, away => [cuts[at] - away, cuts[at] + away]).flat_map(it => it)
    var moved = copy cuts
    moved[at] = nearby.first_where(place => stumps.has(place)) else continue
    keeps_widths = every i in 0..n {
      moved[i] < moved[i + 1]
        and (moved[i + 1] - moved[i] >= plantable_cm or moved[i + 1] - moved[i] >= widened_cm[i])
    }

    if keeps_widths and is_fair(row, were, moved) { cuts = moved }
  }

  List.filled_by(n, i => (widened[i].0, cuts[i + 1]))
}
