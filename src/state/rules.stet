// The rules that every change to the tables has to pass. Each has a function below, in the order of
// this list.
part of state

pub State is saved_state.Stored {
  keeps_members = true

  fn rules(before: State, after: State, edit tx: Tx) {
    State { beds: _, opinions: _ } = after  // A new table won't compile until it's listed here.

    // Beds
    steward_is_who_marked_it_out(before, after, edit tx)
    bed_stays_as_marked_out(before, after, edit tx)
    only_steward_replaces_invitation(before, after, edit tx)

    // Households
    only_household_adds_itself(before, after, edit tx)
    household_is_listed_once(before, after, edit tx)
    only_steward_removes_bed_or_others(before, after, edit tx)

    // Points
    only_household_changes_its_points(before, after, edit tx)
    only_households_have_points(before, after, edit tx)
    no_points_after_closing(before, after, edit tx)

    // Closing
    only_steward_closes_with_all_points(before, after, edit tx)
    stretches_cover_the_bed(before, after, edit tx)
    closed_bed_never_changes(before, after, edit tx)

    // Accounts
    member_is_within_quota(after, edit tx)

    // These are proved of every change but never run, so nobody's points are opened for them.
    if not tx.skips_proof {
      proved require closing_gives_equal_shares(before, after)
      proved require deleted_accounts_take_no_part(before, after, tx.members)
      prove every id: Text {
        if before.is_valid() and after.beds.row(id) is some(bed) { bed.lists_each_once() }
      }

      proved require if before.is_valid() { after.is_valid() }
    }
  }
}

inline fn steward_is_who_marked_it_out(before: State, after: State, edit tx: Tx) {
  holds = after.beds.all_new_values(before.beds, bed => bed.steward, id => id == tx.user_id)
  kept = tx.keeps_rule("a bed's steward is whoever marked it out", holds)
  proved require kept
}

// Without this, anyone could take a bed over by making themselves its steward.
inline fn bed_stays_as_marked_out(before: State, after: State, edit tx: Tx) {
  holds = all_edited_beds(before, after, (was, now) => {
    now.steward == was.steward
      and now.title == was.title
      and now.border == was.border
      and now.plantable_cm == was.plantable_cm
      and now.snap_cm == was.snap_cm
  })

  kept = tx.keeps_rule("a bed keeps its steward, title and measurements", holds)
  proved require kept
}

inline fn only_steward_replaces_invitation(before: State, after: State, edit tx: Tx) {
  holds = all_edited_beds(before, after, (was, now) => {
    now.invitation == was.invitation or was.steward == tx.user_id
  })

  kept = tx.keeps_rule("only the steward can replace the invitation", holds)
  proved require kept
}

inline fn only_household_adds_itself(before: State, after: State, edit tx: Tx) {
  holds = after.beds.all_changes(before.beds, (_, was, now) => {
    bed = now else return true
    bed.households.all(
      id => id == tx.user_id or (was is some(old_bed) and old_bed.households.has(id))
    )
  })

  kept = tx.keeps_rule("only a household can add itself to a bed", holds)
  proved require kept
}

// Being listed twice would win a household two stretches.
inline fn household_is_listed_once(before: State, after: State, edit tx: Tx) {
  holds = all_saved_beds(before, after, (id, bed) => {
    bed.lists_each_once() or (before.beds.get(id) is some(was) and not was.lists_each_once())
  })

  kept = tx.keeps_rule("a household is listed once", holds)
  proved require kept
}

inline fn only_steward_removes_bed_or_others(before: State, after: State, edit tx: Tx) {
  holds = all_old_beds(before, after, (_, was, now) => {
    not was.is_open()
      or was.steward == tx.user_id
      or (now is some(bed)
        and was.households.all(each => each == tx.user_id or bed.households.has(each)))
  })

  kept = tx.keeps_rule("only the steward can remove an open bed, or someone else from it", holds)
  proved require kept
}

// Someone else may only discard them, along with the household's place on the bed.
inline fn only_household_changes_its_points(before: State, after: State, edit tx: Tx) {
  holds = after.opinions.all_changes(before.opinions, ((id, household), _, now) => match now {
    some(sealed) => household == tx.user_id and sealed.owner == household
    none => household == tx.user_id or not after.has_household(id, household)
  })

  kept = tx.keeps_rule("only a household can hand in or change its points", holds)
  proved require kept
}

inline fn only_households_have_points(before: State, after: State, edit tx: Tx) {
  none_from_outside = after.opinions.all_changes(before.opinions, ((id, household), _, now) => {
    now is none or after.has_household(id, household)
  })

  none_left_behind = all_old_beds(before, after, (id, was, _) => {
    was.households.all(each => after.has_household(id, each) or not after.opinions.has((id, each)))
  })

  holds = none_from_outside and none_left_behind
  kept = tx.keeps_rule("points are only kept for a bed's households", holds)
  proved require kept
}

inline fn no_points_after_closing(before: State, after: State, edit tx: Tx) {
  holds = after.opinions.all_changes(before.opinions, ((id, _), _, now) => {
    now is none or (before.beds.get(id) is some(bed) and bed.is_open())
  })

  kept = tx.keeps_rule("points can't be handed in after closing", holds)
  proved require kept
}

inline fn only_steward_closes_with_all_points(before: State, after: State, edit tx: Tx) {
  holds = all_saved_beds(before, after, (id, bed) => {
    bed.is_open()
      or (bed.steward == tx.user_id and bed.households.all(each => after.opinions.has((id, each))))
  })

  kept = tx.keeps_rule("only its steward closes a bed, with everyone's points", holds)
  proved require kept
}

inline fn stretches_cover_the_bed(before: State, after: State, edit tx: Tx) {
  holds = all_saved_beds(before, after, (_, bed) => {
    stretches = bed.stretches else return true
    division.is_complete(stretches, bed.border, bed.households)
  })

  kept = tx.keeps_rule("the stretches cover the bed, one for each household", holds)
  proved require kept
}

// This doesn't call `is_last_household`, so that a slip there can't pass it.
inline fn closed_bed_never_changes(before: State, after: State, edit tx: Tx) {
  holds = all_old_beds(before, after, (id, was, now) => {
    is_still_needed =
      was.households.any(each => each != tx.user_id and before.opinions.has((id, each)))
    was.stretches is none or (now is none and not is_still_needed)
  })

  kept = tx.keeps_rule("a closed bed never changes, and lasts as long as its households", holds)
  proved require kept
}

// No route checks the quota, so this is what refuses them, and it isn't proved.
inline fn member_is_within_quota(after: State, edit tx: Tx) {
  holds = after.beds.count_by(it => it.involved, tx.user_id) <= max_beds_per_member
  tx.guard_rule("a member's quota", holds, message: "You have too many beds.")
}

spec fn closing_gives_equal_shares(before: State, after: State) -> Bool {
  every id: Text {
    if after.beds.row(id) is some(bed)
        and before.beds.row(id) != some(bed)
        and bed.stretches is some(stretches) {
      every stretch in stretches { after.is_equal_share(id, bed, stretch) }
    }
  }
}

// An account's rows outlast it, until `remove_member` has run. Meanwhile it gets no ground, and
// nobody joins the beds that it stewards.
spec fn deleted_accounts_take_no_part(before: State, after: State, accounts: Members) -> Bool {
  every id: Text {
    if before.beds.row(id) is some(was) and after.beds.row(id) is some(now) {
      every household in now.households {
        (if was.is_open() and not now.is_open() { accounts.get(household) is not none })
          and if not was.households.has(household) { accounts.get(now.steward) is not none }
      }
    }
  }
}

// What's true of every saved bed at all times. A closed bed lacks a household's points once that
// household has deleted its account.
pub spec fn State.is_valid(self) -> Bool {
  every id: Text {
    if @beds.row(id) is some(bed) { @is_valid_bed(id, bed) }
  }
}

spec fn State.is_valid_bed(self, id: Str, bed: Bed) -> Bool {
  bed.lists_each_once()
    and if bed.stretches is some(stretches) {
      division.cover(stretches, bed.border)
        and is_permutation(stretches.map(stretch => stretch.household), bed.households)
        and every stretch in stretches {
          @opinions.row((id, stretch.household)) is none or @is_equal_share(id, bed, stretch)
        }
    }
}

pub proof fn new_state_is_valid() { claim State {}.is_valid() }

// The stretch keeps the promise to its household, by the points that are saved for it.
pub spec fn State.is_equal_share(self, id: Str, bed: Bed, stretch: Stretch) -> Bool {
  @sealed(id, stretch.household) is some(own)
    and own.fits(bed.border)
    and bed.households.size > 0
    and division.keeps_promise(bed.border, own, stretch.span, bed.households.size)
}

fn State.has_household(self, id: Str, household: Str) -> Bool {
  @beds.get(id) is some(bed) and bed.households.has(household)
}

// Tests each bed that the change edited, but didn't add or remove.
inline fn all_edited_beds(before: State, after: State, rule: fn(Bed, Bed) -> Bool) -> Bool {
  all_old_beds(before, after, (_, was, now) => rule(was, now else return true))
}

// Tests each bed that the change added or edited, as it is now.
inline fn all_saved_beds(before: State, after: State, rule: fn(Text, Bed) -> Bool) -> Bool {
  after.beds.all_changes(before.beds, (id, _, now) => rule(id, now else return true))
}

// Tests each bed that the change edited or removed, as it was and as it is now.
inline fn all_old_beds(before: State, after: State, rule: fn(Text, Bed, Bed?) -> Bool) -> Bool {
  after.beds.all_changes(before.beds, (id, was, now) => rule(id, was else return true, now))
}
