// What becomes of an account's beds and points once it has been deleted.
part of state

// Deletes a removed member's points and open beds. The library calls this as that member.
pub fn State.remove_member(edit self, edit tx: Tx, _member_id: Str) {
  claim every id: Text {
    if (old self).beds.row(id) is some(bed) and bed.involves(tx.user_id) {
      @is_rid_of(id, tx.user_id)
    }
  }

  claim every id: Text { only_loses(old self, self, id, tx.user_id) }

  State { beds: _, opinions: _ } = self  // A new table won't compile until it's listed here.
  member = tx.user_id
  ids = @beds.all_with_key(it => it.involved, member).keys()
  for done, id in ids {
    invariant every i in 0..done { @is_rid_of(ids[i], member) }

    // Each bed's loss is one that's allowed, and two such losses add up to a third.
    invariant every other: Text { only_loses(old self, self, other, member) }

    spec so_far = self
    @remove_from_bed(id, member)
    prove every other: Text { only_loses(old self, self, other, member) } by {
      losses_add_up(old self, so_far, self, other, member)
    }
  }
}

// The member has no points on this bed, and no part in it unless it's closed.
spec fn State.is_rid_of(self, id: Str, member: Str) -> Bool {
  @opinions.row((id, member)) is none
    and if @beds.row(id) is some(bed) and bed.is_open() { not bed.involves(member) }
}

// A closed bed stays as it is for the neighbors.
fn State.remove_from_bed(edit self, id: Str, member: Str) {
  claim @is_rid_of(id, member)
  claim only_loses(old self, self, id, member)
  claim every other: Text { other == id or is_untouched(old self, self, other) }

  bed = @beds.get(id) else panic("an index only has rows that exist")
  if bed.is_open() {
    if bed.steward == member { @remove_bed(id) } else { @remove_household(id, member) }
    proof still_listed_once(bed, @beds.row(id), member)
  } else if @is_last_household(id, bed, member) {
    @remove_bed(id)
  } else {
    @opinions.remove((id, member))
  }
}

// True if no household but this one is left to care about a closed bed. A closed bed's points are
// only removed along with their account.
fn State.is_last_household(self, id: Str, bed: Bed, member: Str) -> Bool {
  bed.households.all(each => each == member or not @opinions.has((id, each)))
}

// Takes those who have deleted their accounts off an open bed, ahead of `remove_member`.
pub fn State.remove_deleted_households(edit self, accounts: Members, id: Str) {
  bed = @beds.get(id) else panic("the caller has found the bed")
  @remove_points(id, bed.households.filter(each => accounts.get(each) is none))
  @beds.put(id, bed.without_deleted(accounts))
}

fn State.remove_points(edit self, id: Str, households: [Text]) {
  claim identical(@beds, (old self).beds)
  claim every key: (Text, Text) {
    @opinions.row(key)
      == if key.0 == id and households.has(key.1) { none } else { (old self).opinions.row(key) }
  }

  for household in households { @opinions.remove((id, household)) }
}

fn Bed.without_deleted(self, accounts: Members) -> Bed {
  claim result
    == Bed { ..self, households: @households.filter(each => accounts.get(each) is not none) }
  claim if @lists_each_once() { result.lists_each_once() }

  left = @households.filter(each => accounts.get(each) is not none)
  prove every household in left {
    left.count(each => each == household) == @households.count(each => each == household)
  }

  Bed { ..self, households: left }
}
