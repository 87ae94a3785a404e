// A closing that names its households.
import tasks
import server/scenarios { Reply, TestClient, wait }
import ../main { with_server }
import ./garden {
  all_for, all_of_it, ann_and_bo, anywhere, close_for, delete_account, expect_conflict, halves,
  hand_in, join, mark_out, Person, plain_lawn, ready_bed, sign_up,
}

with scenarios

test "an intruder who rejoins just before the closing gets no stretch" {
  with_server(() => {
    ([ann, _], bed) = ready_bed(plain_lawn, ann_and_bo)
    (eve, invitation) = (sign_up("eve"), ann.get("{bed}/invitation").body)
    expect eve.post("/households", invitation).status() == 200
    expect eve.delete("{bed}/households/eve").status() == 204
    expect eve.post("/households", invitation).status() == 200
    hand_in(eve, bed, all_of_it)

    expect_conflict(close_for(ann, bed, ["ann", "bo"]), "households_changed")
    expect ann.get(bed).json_at("stretches") == "null"
    expect ann.get(bed).json_at("households")
      == `[{"name":"ann","has_points":true},{"name":"bo","has_points":true},`
        + `{"name":"eve","has_points":true}]`

    expect ann.delete("{bed}/households/eve").status() == 204
    closed = close_for(ann, bed, ["ann", "bo"])
    expect closed.status() == 200 and closed.json_at("stretches") == halves
  })
}

test "order, repeats and case don't matter in the names, and a closed bed is refused first" {
  with_server(() => {
    ([ann, _], bed) = ready_bed(plain_lawn, ann_and_bo)
    closed = close_for(ann, bed, ["BO", "ann", "bo"])
    expect closed.status() == 200 and closed.json_at("stretches") == halves
    expect_conflict(close_for(ann, bed, ["ann"]), "closed")
  })
}

test "any name that can sign up can be named, in either case and with spaces around it" {
  (name, typed) = each(("ann@example.com", "ANN@Example.com"), ("zoë", "ZOË"), ("ann", " ann "))
  with_server(() => {
    (sam, ann) = (sign_up("sam"), sign_up(name))
    bed = mark_out(sam, [ann])
    hand_in(ann, bed, anywhere)
    expect close_for(sam, bed, [typed]).text_at("stretches.0.household") == name
  })
}

test "any other names are refused alike, and leave the bed as it was" {
  with_server(() => {
    ([ann, bo], bed) = ready_bed(plain_lawn, ann_and_bo)
    (eve, shown) = (sign_up("eve"), ann.get(bed).body)
    refused = close_for(ann, bed, ["ann"])
    expect_conflict(refused, "households_changed")
    wrong_lists: List<List<Text>> = [
      [],
      ["ann", "ann"],
      ["ann", "eve"],
      ["ann", "bo", "eve"],
      ["ann", "bo", "nobody"],
      ["ann", "bo", ""],
      ["ann", "bo", "o".repeat(60_000)],
    ]
    for names in wrong_lists {
      reply = close_for(ann, bed, names)
      expect reply.status() == 409 and reply.body == refused.body
    }

    by_household = close_for(bo, bed, ["ann"])
    expect by_household.status() == 403 and by_household.text_at("error") == "not_steward"
    expect close_for(eve, bed, ["ann"]).status() == 404
    expect ann.get(bed).body == shown and bo.get("{bed}/points").body == all_of_it
  })
}

test "the names are checked before whether there are households, and have points" {
  with_server(() => {
    ([ann, _], bed) = ready_bed(plain_lawn, ann_and_bo)
    expect join(sign_up("cy"), ann, bed).status() == 200
    expect_conflict(close_for(ann, bed, ["ann", "bo"]), "households_changed")
    expect_conflict(close_for(ann, bed, ["ann", "bo", "cy"]), "points_missing")

    empty_bed = mark_out(ann, [])
    expect_conflict(close_for(ann, empty_bed, ["ann"]), "households_changed")
    expect_conflict(close_for(ann, empty_bed, []), "no_households")
  })
}

test "a household that has just deleted its account can't be named, and needn't be" {
  is_named_first = each(true, false)
  with_server(() => {
    ([ann, bo], bed) = ready_bed(plain_lawn, ann_and_bo)
    closed = simulate(only: [], () => {
      expect delete_account(bo).status() == 204
      if is_named_first {
        expect_conflict(close_for(ann, bed, ["ann", "bo"]), "households_changed")
      }

      close_for(ann, bed, ["ann"])
    })

    expect closed.json_at("stretches") == all_for("ann", 1200)
  })
}

test "whatever fails or races with a closing, only the households that it names get ground" {
  with_server(() => {
    ([ann, bo], bed) = ready_bed(plain_lawn, ann_and_bo)
    (eve, invitation) = (sign_up("eve"), ann.get("{bed}/invitation").body)
    replies = simulate(() => tasks.map_index(3, i => match i {
      0 => {
        _ = eve.post("/households", invitation)
        eve.put("{bed}/points", all_of_it)
      }
      1 => bo.delete("{bed}/households/bo")
      else => close_for(ann, bed, ["ann", "bo"])
    }))

    stretches = ann.get(bed).json_at("stretches")
    expect stretches == "null" or stretches == halves
    if replies[2].end is :status(200) { expect stretches == halves }
    if replies[2].end is :status(409) { expect_conflict(replies[2], "households_changed") }
    if replies[..2].any(reply => reply.end is :status(204)) { expect stretches == "null" }
  })
}

// The names in one of the lists that a bed is shown with, in alphabetical order.
fn names_in(shown: Reply, list: Str, field: Str) -> List<Text> {
  List.filled_by(shown.int_at("{list}.size"), i => shown.text_at("{list}.{i}.{field}")).sorted()
}

type Move = joins(Person) | leaves(Person) | deletes_account(Person)
type Moves = List<Move> where it.size <= 6

// Whoever joins also hands in points, so only the names can stop a closing.
fn make_move(move: Move, people: [TestClient], invitation: Str, bed: Str) {
  match move {
    :joins(person) => {
      _ = people[Int(person)].post("/households", invitation)
      _ = people[Int(person)].put("{bed}/points", anywhere)
    }
    :leaves(person) => _ = people[Int(person)].delete("{bed}/households/{person.name}")
    :deletes_account(person) => _ = delete_account(people[Int(person)])
  }
}

test "whoever comes or goes after the steward's last look, only those that it saw get ground" (
  earlier: Moves,
  meanwhile: Moves,
) {
  set_time_limit(5m)
  with_server(() => {
    (steward, people) = (sign_up("steward"), Person.all.map(person => sign_up(person.name)))
    bed = mark_out(steward, [])
    invitation = steward.get("{bed}/invitation").body
    for move in [Move.joins(:ann), :joins(:bo)] + earlier {
      make_move(move, people, invitation, bed)
    }

    wait(1m)
    seen = names_in(steward.get(bed), "households", "name")

    for move in meanwhile { make_move(move, people, invitation, bed) }
    reply = close_for(steward, bed, seen)
    wait(1m)
    shown = steward.get(bed)
    if names_in(shown, "households", "name") != seen {
      expect_conflict(reply, "households_changed")
      expect shown.json_at("stretches") == "null"
    } else if seen.is_empty() {
      expect_conflict(reply, "no_households")
    } else {
      expect reply.status() == 200 and names_in(shown, "stretches", "household") == seen
    }
  })
}
