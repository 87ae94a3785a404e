import random
import ./model
import ./valuation { Bid, Points }

fn span(from_cm: Cm, to_cm: Cm) -> Span { Span { from_cm, to_cm } }

fn wants(household: Str, from_cm: Cm, to_cm: Cm) -> Entry {
  Entry { household, opinion: Opinion { bids: [Bid { span: span(from_cm, to_cm), points: 100 }] } }
}

fn bed_of(is_usable: [Bool]) -> Border {
  stumps = List.filled_by(is_usable.size, cm => cm).filter(cm => not is_usable[cm])
  border.measure(is_usable.size, stumps.map(cm => span(cm, cm + 1)))
}

// Each household is named by its place in the list.
fn entries_of(bed: Border, sheets: [List<Bid>]) -> List<Entry> {
  List.filled_by(sheets.size, i => {
    Entry { household: "{i}", opinion: opinion.spread(bed, sheets[i]) }
  })
}

// Which centimeters are usable. Two stumps may fall on the same one.
fn random_ground(edit rng: random.Rng, length: Int, stumps: Int) -> List<Bool> {
  var is_usable = List.filled(length, true)
  for _ in 0..stumps { is_usable[rng.below(length)] = false }
  is_usable
}

// Up to `most` parts, with gaps between some of them.
fn random_bids(edit rng: random.Rng, is_usable: [Bool], most: Int) -> List<Bid> {
  step = is_usable.size.ceil_div(1 + rng.below(most))
  most_points = if rng.below(2) == 0 { 2 } else { 1_000_000 }
  var bids = List<Bid>(), at = 0
  while at < is_usable.size and bids.size < most {
    to = min(at + 1 + rng.below(2 * step), is_usable.size)
    if rng.below(3) > 0 and is_usable[at..to].has(true) {
      bids.push(Bid { span: span(at, to), points: 1 + rng.below(most_points) })
    }

    at = to
  }

  if bids.is_empty() { [Bid { span: span(0, is_usable.size), points: 1 }] } else { bids }
}

fn measurements(border: Border, entries: [Entry]) -> Text {
  divide(border, entries, 1, 0)
    .map(each => "{each.household} {each.span.from_cm}-{each.span.to_cm}")
    .join(", ")
}

test "unusable parts count for nothing, but still belong to someone" {
  bed = border.measure(100, [span(0, 30), span(60, 65), span(95, 100)])
  expect measurements(bed, [wants("ann", 0, 100), wants("bo", 0, 100)]) == "ann 0-60, bo 60-100"
}

test "nobody gets only unusable ground, even if all want the same centimeter" {
  bed = border.measure(100, [span(0, 10), span(11, 50), span(52, 100)])
  entries = [wants("ann", 10, 11), wants("bo", 10, 11), wants("cy", 10, 11)]
  expect measurements(bed, entries) == "ann 0-11, bo 11-51, cy 51-100"
}

// A model that works centimeter by centimeter in exact fractions, and shares no code with the
// above.
const longest = 36
const common_denominator = 144_403_552_893_600  // Every length up to `longest` divides this.

type Short = Int where 1 <= it <= longest
type Place = Int where 0 <= it < longest
data Wish { skip: Place, length: Short, points: Points }

// Lays the wishes out one after another, leaving out those that the service would refuse. If that
// leaves none, the household wants the whole bed.
fn bids_from(wishes: [Wish], is_usable: [Bool]) -> List<Bid> {
  var bids = List<Bid>(), at = 0
  for wish in wishes {
    from = at + wish.skip
    to = min(from + wish.length, is_usable.size)
    if from >= to or not is_usable[from..to].has(true) { continue }
    bids.push(Bid { span: span(from, to), points: wish.points })
    at = to
  }

  if bids.is_empty() { [Bid { span: span(0, is_usable.size), points: 1 }] } else { bids }
}

// What each centimeter is worth, in points times the common denominator.
fn exact_worths(bids: [Bid], is_usable: [Bool]) -> List<i128> {
  var worths = List.filled(is_usable.size, i128(0))
  for bid in bids {
    (from, to) = (bid.span.from_cm, bid.span.to_cm)
    each_cm = i128(bid.points) * (common_denominator / is_usable[from..to].count(it => it))
    for cm in from..to {
      if is_usable[cm] { worths[cm] = each_cm }
    }
  }

  worths
}

fn is_within_a_millionth(told: opinion.RoundedPoints, exact: i128) -> Bool {
  -common_denominator
    < i128(told.units) * common_denominator - exact * 1_000_000
    < common_denominator
}

test "the promises hold in exact fractions, and what's told is true to a millionth" (
  length: Short,
  stumps: List<Place>,
  households: List<List<Wish>>,
  plantable_cm: Short,
  snap_cm: Snap,
) {
  is_usable = List.filled_by(length, cm => not stumps.has(cm))
  n = min(households.size, is_usable.count(it => it))
  if n == 0 { return }
  bed = bed_of(is_usable)
  entries = entries_of(bed, households[..n].map(wishes => bids_from(wishes, is_usable)))
  stretches = divide(bed, entries, each(1, plantable_cm), each(0, snap_cm))
  for cm in 0..length {
    expect stretches.count(each => each.span.from_cm <= cm < each.span.to_cm) == 1
  }

  for entry in entries {
    [stretch] =
      stretches.filter(each => each.household == entry.household) else panic("not one stretch")
    (from, to) = (stretch.span.from_cm, stretch.span.to_cm)
    expect is_usable[from..to].has(true)

    worths = exact_worths(entry.opinion.bids, is_usable)
    (worth, total, best) =
      (worths[from..to].sum(), worths.sum(), worths.max() else panic("no ground"))
    expect n * worth >= total - 2 * (n - 1) * best

    told = entry.opinion.appraise(bed, stretch.span, n)
    expect i128(told.total_points) * common_denominator == total
    expect is_within_a_millionth(told.worth, worth)
    expect is_within_a_millionth(told.equal_share, total / n)

    // The best centimeter is rounded up before it's doubled, and then the allowance is too.
    excess =
      n * i128(told.rounding_allowance.units) * common_denominator - 2 * (n - 1) * best * 1_000_000
    expect 0 <= excess < 3 * i128(n) * common_denominator
    expect told.worth + told.rounding_allowance >= told.equal_share
  }
}

fn expect_the_models_cuts(
  is_usable: [Bool],
  sheets: [List<Bid>],
  plantable_cm: Width = 1,
  snap_cm: Snap = 0,
) {
  bed = bed_of(is_usable)
  households = List.filled_by(sheets.size, i => model.Household {
    name: "{i}",
    parts: sheets[i].map(bid => {
      model.Part { from_cm: bid.span.from_cm, to_cm: bid.span.to_cm, points: bid.points }
    }),
  })

  stretches = divide(bed, entries_of(bed, sheets), plantable_cm, snap_cm).map(each => {
    model.Stretch { household: each.household, from_cm: each.span.from_cm, to_cm: each.span.to_cm }
  })

  expect stretches == model.divide(
    is_usable.size,
    List.filled_by(is_usable.size, cm => cm).filter(cm => is_usable[cm]),
    households,
    plantable_cm,
    snap_cm,
  )
}

// Tries every way for two or three households to choose among the sheets.
fn expect_the_models_cuts_for_small_groups(
  is_usable: [Bool],
  sheets: [List<Bid>],
  plantable_cm: Width = 1,
  snap_cm: Snap = 0,
) {
  for ann in sheets {
    for bo in sheets {
      expect_the_models_cuts(is_usable, [ann, bo], plantable_cm, snap_cm)
      for cy in sheets {
        expect_the_models_cuts(is_usable, [ann, bo, cy], plantable_cm, snap_cm)
      }
    }
  }
}

// Every sheet that has one point on one part.
fn single_wishes(is_usable: [Bool]) -> List<List<Bid>> {
  var sheets = List<List<Bid>>()
  for from in 0..is_usable.size {
    for to in from + 1..=is_usable.size {
      if is_usable[from..to].has(true) { sheets.push([Bid { span: span(from, to), points: 1 }]) }
    }
  }

  sheets
}

// Small beds are full of ties, exact halves and marks that have to be moved.
test "the cuts are the model's, wherever three households put one point on five centimeters" {
  stump = each(0..=5)  // 5 is off the bed.
  is_usable = List.filled_by(5, cm => cm != stump)
  sheets = single_wishes(is_usable)
  expect_the_models_cuts_for_small_groups(is_usable, sheets)
}

test "the cuts are the model's, on crowded beds and long ones" (seed: u64) {
  var rng = random.new(seed)
  for (most_cm, most_households, most_bids) in [
    (12, 12, 4),
    (60, 9, 10),
    (250, 200, 3),
    (3000, 6, 20),
  ] {
    length = 1 + rng.below(most_cm)
    stumps = rng.below(min(length, 12))
    is_usable = random_ground(edit rng, length, stumps)
    var sheets = List<List<Bid>>()
    for _ in 0..=rng.below(min(most_households, is_usable.count(it => it))) {
      // Households that agree have marks that tie.
      agrees = not sheets.is_empty() and rng.below(4) == 0
      sheets.push(if agrees { sheets[0] } else { random_bids(edit rng, is_usable, most_bids) })
    }

    expect_the_models_cuts(is_usable, sheets)
    expect_the_models_cuts(is_usable, sheets, snap_cm: 1 + rng.below(min(length, 100)))
  }
}

test "the widened cuts are the best of all layouts, wherever three households want part of seven centimeters" {
  (stump, plantable_cm) = each((7, 2), (3, 2), (7, 3))  // 7 is off the bed.
  is_usable = List.filled_by(7, cm => cm != stump)
  sheets = single_wishes(is_usable)
  expect_the_models_cuts_for_small_groups(is_usable, sheets, plantable_cm)
}

test "the widened cuts are the best of all layouts, on generated beds" (seed: u64) {
  var rng = random.new(seed)
  for (most_cm, n) in [(10, 1), (200, 2), (45, 3), (24, 4), (18, 5), (15, 6)] {
    length = most_cm - rng.below(most_cm / 4)
    stumps = rng.below(4)
    is_usable = random_ground(edit rng, length, stumps)

    // Wishes for one small spot are what lead to narrow stretches.
    sheets = List.filled_by(n, _ => {
      from = rng.below(length)
      spot = span(from, min(from + 1 + rng.below(length / 2), length))
      if rng.below(4) > 0 and is_usable[from..spot.to_cm].has(true) {
        [Bid { span: spot, points: 1 + rng.below(100) }]
      } else {
        random_bids(edit rng, is_usable, 4)
      }
    })

    most_plantable = is_usable.count(it => it) / n
    expect_the_models_cuts(is_usable, sheets, most_plantable)
    expect_the_models_cuts(is_usable, sheets, 1 + rng.below(most_plantable))
    expect_the_models_cuts(
      is_usable,
      sheets,
      1 + rng.below(most_plantable),
      1 + rng.below(most_cm / 2),
    )
  }
}

test "the tidied cuts are the model's, wherever three households want part of eight centimeters" {
  (first, second) = each((0, 7), (2, 5), (3, 4), (1, 6))
  (plantable_cm, snap_cm) = each((1, 1), (1, 2), (2, 1))
  is_usable = List.filled_by(8, cm => cm != first and cm != second)

  // A part that starts or ends with unusable ground is worth the same as one without it.
  sheets = single_wishes(is_usable)
    .filter(bids => is_usable[bids[0].span.from_cm] and is_usable[bids[0].span.to_cm - 1])
  expect_the_models_cuts_for_small_groups(is_usable, sheets, plantable_cm, snap_cm)
}

test "a snap_cm costs nobody any width up to plantable_cm" (seed: u64) {
  var rng = random.new(seed)
  (length, n) = (40 + rng.below(160), 2 + rng.below(7))
  is_usable = random_ground(edit rng, length, stumps: 10)
  bed = bed_of(is_usable)
  entries = entries_of(bed, List.filled_by(n, _ => random_bids(edit rng, is_usable, 6)))
  plantable_cm = 1 + rng.below(bed.usable_cm() / n)
  tidied = divide(bed, entries, plantable_cm, 1 + rng.below(100))
  for i, untidied in divide(bed, entries, plantable_cm, 0) {
    expect tidied[i].household == untidied.household
    expect bed.usable_in(tidied[i].span) >= min(plantable_cm, bed.usable_in(untidied.span))
  }
}

// Small points on small beds make for exact ties, which any rounding would break.
test "nobody's stretch changes when a household multiplies all of its points" (seed: u64) {
  var rng = random.new(seed)
  (length, n) = (12 + rng.below(24), 2 + rng.below(5))
  stumps = rng.below(4)
  is_usable = random_ground(edit rng, length, stumps)
  bed = bed_of(is_usable)
  sheets = List.filled_by(n, _ => {
    random_bids(edit rng, is_usable, 3).map(bid => Bid { ..bid, points: 1 + rng.below(2) })
  })

  for (plantable_cm, snap_cm) in [(1, 0), (bed.usable_cm() / n, 0), (1, 3), (2, 2)] {
    stretches = divide(bed, entries_of(bed, sheets), plantable_cm, snap_cm)
    for i, sheet in sheets {
      for factor in [3, 7, 1 + rng.below(500_000)] {
        var multiplied = copy sheets
        multiplied[i] = sheet.map(bid => Bid { ..bid, points: bid.points * factor })
        expect divide(bed, entries_of(bed, multiplied), plantable_cm, snap_cm) == stretches
      }
    }
  }
}
