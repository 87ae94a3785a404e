// Where the cuts should fall, written from README.md and NOTES.md alone. It lists the bed
// centimeter by centimeter and calls none of the service's code, so keep it that way.
import json { Json }

pub data Part is Json { from_cm: Int, to_cm: Int, points: Int }
pub data Household { name: Text, parts: List<Part> }
pub data Stretch { household: Text, from_cm: Int, to_cm: Int }

// What a household's points put on each usable centimeter, in millionths of a point.
data Worths { name: Text, each_cm: List<Int> }

// `usable` has the position of each usable centimeter. The households are in the order they joined.
pub fn divide(
  length_cm: Int,
  usable: [Int],
  households: [Household],
  plantable_cm: Int = 1,
  snap_cm: Int = 0,
) -> List<Stretch> {
  group = households.map(each => Worths { name: each.name, each_cm: spread(each.parts, usable) })
  first_cuts = ends(group, 0, usable.size)

  // With no `plantable_cm` nothing is widened, so those beds can be too large to try every layout.
  widened = if plantable_cm == 1 { first_cuts } else { widen(group, first_cuts, plantable_cm) }
  unusable = List.filled_by(length_cm, cm => cm).filter(cm => not usable.has(cm))
  stumps = unusable.map(stump => usable.count(cm => cm < stump))
  final_cuts = tidy(group, first_cuts, widened, stumps, plantable_cm, snap_cm)
  var stretches = List<Stretch>(), from_cm = 0
  for (household, end) in final_cuts {
    // An unusable part on a cut goes to the later stretch.
    to_cm = if end == usable.size { length_cm } else { usable[end - 1] + 1 }
    stretches.push(Stretch { household, from_cm, to_cm })
    from_cm = to_cm
  }

  stretches
}

// A fraction of a millionth is carried on to the part's next centimeter.
pub fn spread(parts: [Part], usable: [Int]) -> List<Int> {
  var worths = List.filled(usable.size, 0)
  for part in parts {
    count = usable.count(cm => part.from_cm <= cm < part.to_cm)
    var carried = 0
    for i, cm in usable {
      if not (part.from_cm <= cm < part.to_cm) { continue }
      carried += part.points * 1_000_000
      worths[i] = carried / count
      carried = carried % count
    }
  }

  worths
}

// Each household in its order along the bed, and how many usable centimeters lie before its end.
fn ends(group: [Worths], from: Int, to: Int) -> List<(Text, Int)> {
  if group is [only] { return [(only.name, to)] }
  first_half = (group.size + 1) / 2
  marks = group.map(each => from + mark(each.each_cm[from..to], first_half, group.size))

  // Those whose marks tie keep their order.
  order = List.filled_by(group.size, i => i).sorted_by(i => (marks[i], i))
  cut = (marks[order[first_half - 1]] + marks[order[first_half]]) / 2
  ends(order[..first_half].map(i => group[i]), from, cut)
    + ends(order[first_half..].map(i => group[i]), cut, to)
}

// How many of these centimeters the first half of n households should have.
fn mark(worths: [Int], first_half: Int, n: Int) -> Int {
  // Take whole centimeters while they fit in the half's part, even those that are worth nothing.
  var still_due = first_half * worths.sum(), taken = 0
  while taken < worths.size and n * worths[taken] <= still_due {
    still_due -= n * worths[taken]
    taken += 1
  }

  // Take the next one too, if at least half of it is due.
  if taken < worths.size and 2 * still_due >= n * worths[taken] { taken += 1 }

  // Leave a centimeter for each household on both sides.
  min(max(taken, first_half), worths.size - (n - first_half))
}

// Each household's worths and its floor, in their order along the bed.
fn worths_and_floors(group: [Worths], first_cuts: [(Text, Int)]) -> (List<List<Int>>, List<Int>) {
  n = group.size
  worths = first_cuts.map(
    ((name, _)) => group.first_where(each => each.name == name)?.each_cm
      else panic("no such household")
  )
  were = [0] + first_cuts.map(((_, end)) => end)
  floors = List.filled_by(n, i => min(worths[i].sum() / n, worths[i][were[i]..were[i + 1]].sum()))
  (worths, floors)
}

// Tries every layout that keeps the households in their order, and picks the best fair one.
fn widen(group: [Worths], first_cuts: [(Text, Int)], plantable_cm: Int) -> List<(Text, Int)> {
  n = group.size
  (worths, floors) = worths_and_floors(group, first_cuts)
  were = [0] + first_cuts.map(((_, end)) => end)
  fair = layouts(n, 0, were[n]).filter(cuts => {
    every i in 0..n { worths[i][cuts[i]..cuts[i + 1]].sum() >= floors[i] }
  })

  best = fair.max_by(cuts => {
    widths = List.filled_by(n, i => min(cuts[i + 1] - cuts[i], plantable_cm))
    nearness = List.filled_by(n, i => -(cuts[i] - were[i]).abs())
    [widths.sorted()[0]] + widths + nearness
  }) else panic("the first layout is fair")

  List.filled_by(n, i => (first_cuts[i].0, best[i + 1]))
}

// Every way to cut the ground into n stretches. Each list of cuts includes both ends.
fn layouts(n: Int, from: Int, to: Int) -> List<List<Int>> {
  if n == 1 { return [[from, to]] }
  var all = List<List<Int>>()
  for cut in from + 1..to {
    for rest in layouts(n - 1, cut, to) { all.push([from] + rest) }
  }

  all
}

// Looks ever further to both sides of each cut, and keeps the move if the whole bed is still as it
// was promised. `stumps` has how many usable centimeters lie before each unusable one.
fn tidy(
  group: [Worths],
  first_cuts: [(Text, Int)],
  widened: [(Text, Int)],
  stumps: [Int],
  plantable_cm: Int,
  snap_cm: Int,
) -> List<(Text, Int)> {
  n = group.size
  (worths, floors) = worths_and_floors(group, first_cuts)
  var cuts = [0] + widened.map(((_, end)) => end)
  widened_cm = List.filled_by(n, i => cuts[i + 1] - cuts[i])
  for at in 1..n {
    nearby =
      List.filled_by(snap_cm + 1, away => [cuts[at] - away, cuts[at] + away]).flat_map(it => it)
    var moved = copy cuts
    moved[at] = nearby.first_where(place => stumps.has(place)) else continue
    is_as_promised = every i in 0..n {
      moved[i] < moved[i + 1]
        and worths[i][moved[i]..moved[i + 1]].sum() >= floors[i]
        and (moved[i + 1] - moved[i] >= plantable_cm or moved[i + 1] - moved[i] >= widened_cm[i])
    }

    if is_as_promised { cuts = moved }
  }

  List.filled_by(n, i => (widened[i].0, cuts[i + 1]))
}
