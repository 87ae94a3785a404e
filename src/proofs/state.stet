part of state

spec fn is_untouched(before: State, after: State, id: Str) -> Bool {
  after.beds.row(id) == before.beds.row(id) and every household: Text {
    after.opinions.row((id, household)) == before.opinions.row((id, household))
  }
}

// All that deleting a member's account may do to one bed and its points.
spec fn only_loses(before: State, after: State, id: Str, member: Str) -> Bool {
  others_keep_points = every household: Text {
    after.opinions.row((id, household)) == before.opinions.row((id, household))
      or (household == member and after.opinions.row((id, household)) is none)
  }

  was = before.beds.row(id) else return after.beds.row(id) is none and others_keep_points
  match after.beds.row(id) {
    some(bed) => others_keep_points
      and (bed == was
        or (was.is_open()
          and bed == Bed { ..was, households: was.households.filter(each => each != member) }
          and (bed.lists_each_once() or not was.lists_each_once())
          and after.opinions.row((id, member)) is none))
    none => (every household: Text { after.opinions.row((id, household)) is none })
      and if was.is_open() {
        was.steward == member
      } else {
        every each in was.households { each == member or before.opinions.row((id, each)) is none }
      }
  }
}

proof fn losses_add_up(first: State, second: State, third: State, id: Str, member: Str) {
  require only_loses(first, second, id, member)
  require only_loses(second, third, id, member) or is_untouched(second, third, id)
  claim only_loses(first, third, id, member)
}

proof fn still_listed_once(was: Bed, now: Bed?, member: Str) {
  require if now is some(bed) {
    bed.households == was.households.filter(each => each != member)
  }

  claim if now is some(bed) { bed.lists_each_once() or not was.lists_each_once() }

  if now is some(bed) {
    prove every household in bed.households {
      bed.households.count(each => each == household)
        == was.households.count(each => each == household)
    }
  }
}
