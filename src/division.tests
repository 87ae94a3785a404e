import ./valuation { Bid, Points }

fn span(from_cm: Cm, to_cm: Cm) -> Span { Span { from_cm, to_cm } }

fn wants(household: Str, from_cm: Cm, to_cm: Cm) -> Entry {
  Entry { household, opinion: Opinion { bids: [Bid { span: span(from_cm, to_cm), points: 100 }] } }
}

fn measurements(border: Border, entries: [Entry]) -> Text {
  divide(border, entries)
    .map(each => "{each.household} {each.span.from_cm}-{each.span.to_cm}")
    .join(", ")
}

test "unusable parts count for nothing, but still belong to someone" {
  bed = border.measure(100, [span(0, 30), span(60, 65), span(95, 100)])
  expect measurements(bed, [wants("ann", 0, 100), wants("bo", 0, 100)]) == "ann 0-60, bo 60-100"
}

test "nobody gets only unusable ground, even if all want the same centimeter" {
  bed = border.measure(100, [span(0, 10), span(11, 50), span(52, 100)])
  entries = [wants("ann", 10, 11), wants("bo", 10, 11), wants("cy", 10, 11)]
  expect measurements(bed, entries) == "ann 0-11, bo 11-51, cy 51-100"
}

// A model that works centimeter by centimeter in exact fractions, and shares no code with the
// above.
const longest = 36
const common_denominator = 144_403_552_893_600  // Every length up to `longest` divides this.

type Short = Int where 1 <= it <= longest
type Place = Int where 0 <= it < longest
data Wish { skip: Place, length: Short, points: Points }

// Lays the wishes out one after another, leaving out those that the service would refuse. If that
// leaves none, the household wants the whole bed.
fn bids_from(wishes: [Wish], is_usable: [Bool]) -> List<Bid> {
  var bids = List<Bid>(), at = 0
  for wish in wishes {
    from = at + wish.skip
    to = min(from + wish.length, is_usable.size)
    if from >= to or not is_usable[from..to].has(true) { continue }
    bids.push(Bid { span: span(from, to), points: wish.points })
    at = to
  }

  if bids.is_empty() { [Bid { span: span(0, is_usable.size), points: 1 }] } else { bids }
}

// What each centimeter is worth, in points times the common denominator.
fn exact_worths(bids: [Bid], is_usable: [Bool]) -> List<i128> {
  var worths = List.filled(is_usable.size, i128(0))
  for bid in bids {
    (from, to) = (bid.span.from_cm, bid.span.to_cm)
    each_cm = i128(bid.points) * (common_denominator / is_usable[from..to].count(it => it))
    for cm in from..to {
      if is_usable[cm] { worths[cm] = each_cm }
    }
  }

  worths
}

fn is_within_a_millionth(told: opinion.Worth, exact: i128) -> Bool {
  -common_denominator
    < i128(told.units) * common_denominator - exact * 1_000_000
    < common_denominator
}

test "the promises hold in exact fractions, and what's told is true to a millionth" (
  length: Short,
  stumps: List<Place>,
  households: List<List<Wish>>,
) {
  is_usable = List.filled_by(length, cm => not stumps.has(cm))
  n = min(households.size, is_usable.count(it => it))
  if n == 0 { return }
  bed = border.measure(length, Set.of(stumps).filter(cm => cm < length).map(cm => span(cm, cm + 1)))
  entries = List.filled_by(n, i => {
    Entry { household: "{i}", opinion: opinion.spread(bed, bids_from(households[i], is_usable)) }
  })

  stretches = divide(bed, entries)
  for cm in 0..length {
    expect stretches.count(each => each.span.from_cm <= cm < each.span.to_cm) == 1
  }

  for entry in entries {
    [stretch] =
      stretches.filter(each => each.household == entry.household) else panic("not one stretch")
    (from, to) = (stretch.span.from_cm, stretch.span.to_cm)
    expect is_usable[from..to].has(true)

    worths = exact_worths(entry.opinion.bids, is_usable)
    (worth, total, best) =
      (worths[from..to].sum(), worths.sum(), worths.max() else panic("no ground"))
    expect n * worth >= total - 2 * (n - 1) * best

    told = entry.opinion.appraise(bed, stretch.span, n)
    expect i128(told.total_points) * common_denominator == total
    expect is_within_a_millionth(told.worth, worth)
    expect is_within_a_millionth(told.equal_share, total / n)

    // The best centimeter is rounded up before it's doubled, and then the allowance is too.
    excess =
      n * i128(told.rounding_allowance.units) * common_denominator - 2 * (n - 1) * best * 1_000_000
    expect 0 <= excess < 3 * i128(n) * common_denominator
    expect told.worth + told.rounding_allowance >= told.equal_share
  }
}
