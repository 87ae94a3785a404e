// The whole server against a plain model of one bed.
import json
import server/scenarios { power_loss, Reply, start, TestClient }
import ../main { with_server }
import ../model
import ../opinion { RoundedPoints }
import ./garden {
  close, close_for, hand_in, join, mark_out, Person, Plan, replace_invitation, ShownStretch,
  sign_up,
}
import ./pot { cuts_for, pot, pot_usable, PotSnap, PotWidth, Taste }

with scenarios

type People = List<Person> where it.size <= 6

type Action =
  | join(Person)
  | hand_in(Person, Taste)
  | take_off(by: Person, household: Person)
  | replace_invitation(Person)
  | close(by: Person, named: People?)
  | lose_power

type Actions = List<Action> where it.size <= 12

// Sam is the steward. The households are in the order that they joined.
type PlainBed {
  plantable_cm: PotWidth,
  snap_cm: PotSnap,
  households: List<Person> = [],
  tastes: Map<Person, Taste> = Map(),
  times_replaced: Int = 0,
  is_closed: Bool = false,
}

// Takes the action, and returns the status that the server should answer it with.
fn PlainBed.take_action(edit self, action: Action) -> Int {
  match action {
    :join(person) => {
      if @households.has(person) { return 200 }
      if @is_closed or (@households.size + 1) * @plantable_cm > pot_usable.size { return 409 }
      @households.push(person)
      200
    }
    :hand_in(person, taste) => {
      if not @households.has(person) {
        return if person == :sam { 403 } else { 404 }
      }

      if @is_closed { return 409 }
      @tastes[person] = taste
      204
    }
    :take_off(by, household) => {
      if not @is_seen_by(by) or not @households.has(household) { return 404 }
      if by != :sam and by != household { return 403 }
      if @is_closed { return 409 }
      @households.retain(each => each != household)
      @tastes.retain((each, _) => each != household)
      if by != household { @times_replaced += 1 }
      204
    }
    :replace_invitation(person) => {
      if person != :sam {
        return if @is_seen_by(person) { 403 } else { 404 }
      }

      if @is_closed { return 409 }
      @times_replaced += 1
      200
    }
    :close(person, named) => {
      if person != :sam {
        return if @is_seen_by(person) { 403 } else { 404 }
      }

      if @is_closed or @households.is_empty() or @tastes.size < @households.size { return 409 }
      if named is some(people) and Set.of(people) != Set.of(@households) { return 409 }
      @is_closed = true
      200
    }
    :lose_power => 200
  }
}

fn PlainBed.is_seen_by(self, person: Person) -> Bool { person == :sam or @households.has(person) }

fn send(action: Action, clients: [TestClient], bed: Str) -> Reply {
  match action {
    :join(person) => join(clients[Int(person)], clients[0], bed)
    :hand_in(person, taste) => clients[Int(person)].put("{bed}/points", taste.sheet())
    :take_off(by, household) => clients[Int(by)].delete("{bed}/households/{household.name}")
    :replace_invitation(person) => replace_invitation(clients[Int(person)], bed)
    :close(person, none) => close(clients[Int(person)], bed)
    :close(person, some(people)) =>
      close_for(clients[Int(person)], bed, people.map(each => copy each.name))
    :lose_power => {
      power_loss()
      start([])
      clients[0].get(bed)
    }
  }
}

fn PlainBed.expect_to_be_shown(self, person: Person, client: TestClient, bed: Str) {
  (shown, points, share) = (client.get(bed), client.get("{bed}/points"), client.get("{bed}/share"))
  if not @is_seen_by(person) {
    expect [shown.status(), points.status(), share.status()] == [404, 404, 404]
    return
  }

  expect shown.int_at("households.size") == @households.size
  for i, household in @households {
    expect shown.text_at("households.{i}.name") == household.name
    expect shown.json_at("households.{i}.has_points") == "{@tastes.has(household)}"
  }

  cuts = if @is_closed {
    some(cuts_for(@households.map(each => (each.name, @tastes[each])), @plantable_cm, @snap_cm))
  } else {
    none
  }

  expect shown.json_at("stretches") == json.encode(cuts)
  if not @households.has(person) {
    expect [points.status(), share.status()] == [403, 403]
    return
  }

  if @tastes.get(person) is some(taste) {
    expect points.body == taste.sheet()
  } else {
    expect points.status() == 404
  }

  if cuts is some(stretches) {
    [own] = stretches.filter(each => each.household == person.name) else panic("not one stretch")
    expect_share(share, own, @tastes[person], @households.size)
  } else {
    expect share.status() == 409
  }
}

fn expect_share(share: Reply, own: ShownStretch, taste: Taste, n: Int) {
  worths = model.shown_worths(taste.parts(), pot_usable)
  (from, to) = (pot_usable.count(cm => cm < own.from_cm), pot_usable.count(cm => cm < own.to_cm))
  expect share.int_at("from_cm") == own.from_cm and share.int_at("to_cm") == own.to_cm
  expect share.int_at("usable_cm") == to - from and share.json_at("narrow") == "{own.narrow}"
  expect share.json_at("worth") == "{RoundedPoints.units(worths[from..to].sum())}"
  expect share.json_at("equal_share") == "{RoundedPoints.units(worths.sum() / n)}"
}

// Few generated sequences get as far as closing, so the steward then does, and the actions are all
// tried again.
test "the server agrees with a plain bed, before and after closing" (
  actions: Actions,
  last: Taste,
  named: People,
  plantable_cm: PotWidth,
  snap_cm: PotSnap,
) {
  set_time_limit(5m)
  with_server(() => {
    clients = Person.all.map(person => sign_up(person.name))
    bed = mark_out(clients[0], [], Plan { ..pot, plantable_cm, snap_cm })
    closing =
      [Action.join(:ann), :join(:bo)] + Person.all.map(person => Action.hand_in(person, last))
    var plain = PlainBed { plantable_cm, snap_cm }
    var invitations: List<Text> = [clients[0].get("{bed}/invitation").body]
    for action in actions
        + [:replace_invitation(:sam)]
        + closing
        + [:close(:sam, named), :close(:sam, none)]
        + actions {
      expect send(action, clients, bed).status() == plain.take_action(action)
      for person in Person.all { plain.expect_to_be_shown(person, clients[Int(person)], bed) }

      // Each replacement is one that was never used, and all the earlier ones are refused.
      _ = invitations.push_unique(clients[0].get("{bed}/invitation").body)
      expect invitations.size == plain.times_replaced + 1
      for earlier in invitations[..plain.times_replaced] {
        expect clients[Int(Person.cy)].post("/households", earlier).status() == 404
      }
    }

    expect plain.is_closed
  })
}
