// The stored data, and the rules that every change to it has to pass.
import codec
import sha256
import server/members { Members }
import server/private_rows { Private }
import server/saved_state { Tx }
import server/store
import ./border { Border, Snap, Span, Width }
import ./division { Stretch }
import ./opinion { Opinion }

part state/deleted_accounts, proofs/state

pub const max_beds_per_member = 200
pub const max_households = 200

pub type Title = Text where 1 <= it.char_count() <= 200

// People are stored as their members' ids. The households are in the order that they joined, and
// the steward may be one of them.
pub data Bed {
  title: Title,
  steward: Text,
  border: Border,
  plantable_cm: Width = 1,
  snap_cm: Snap = 0,
  invitation: Text,
  households: List<Text> = [],
  stretches: List<Stretch>? = none,  // none until it's closed
} where households.size <= min(max_households, border.usable_cm())

pub fn Bed.is_open(self) -> Bool { @stretches is none }

pub fn Bed.involves(self, member: Str) -> Bool { @steward == member or @households.has(member) }

// There has to be room for each household to have a plantable stretch.
pub fn Bed.is_full(self) -> Bool {
  @households.size >= min(max_households, @border.usable_cm() / @plantable_cm)
}

pub fn Bed.is_narrow(self, stretch: Span) -> Bool { @border.usable_in(stretch) < @plantable_cm }

fn Bed.lists_each_once(self) -> Bool {
  @households.all(household => @households.count(each => each == household) == 1)
}

pub fn new_invitation() -> Text { codec.hex(Random.bytes(16)) }

// An invitation is found by its hash, so that a search's timing says nothing about the real ones.
pub data BedIndexes { involved: store.Index<Text>, invitation: store.Index<[u8; 32]> }

pub BedIndexes is store.Indexes<Text, Bed> {
  fn add_keys(edit self, _id: Text, bed: Bed) {
    claim every hash: [u8; 32] {
      @invitation.has(hash)
        == ((old self).invitation.has(hash) or hash == sha256.sha256(bed.invitation))
    }

    claim every member: Text {
      @involved.has(member)
        == ((old self).involved.has(member) or bed.steward == member or bed.households.has(member))
    }

    @invitation.add_unique(sha256.sha256(bed.invitation))
    if not bed.households.has(bed.steward) { @involved.add(bed.steward) }
    for household in bed.households { @involved.add(household) }
  }
}

pub type State {
  pub beds: store.Table<Text, Bed, store.InMemory, BedIndexes> = store.Table(),

  // By bed and household. Any module can see that one is there, but only access.stet can look
  // inside.
  pub opinions: store.Table<(Text, Text), Private<Opinion>> = store.Table(),
}

pub State is store.Tables

pub const database = saved_state.Database<State>.new()

// The points that a household has handed in for a bed.
pub spec fn State.sealed(self, id: Str, household: Str) -> Opinion? {
  stored = try @opinions.row((id, household))
  stored.read(private_rows.read_as(household))
}

// The stretch keeps the promise to its household, by the points that are saved for it.
pub spec fn State.is_equal_share(self, id: Str, bed: Bed, stretch: Stretch) -> Bool {
  @sealed(id, stretch.household) is some(own)
    and own.fits(bed.border)
    and bed.households.size > 0
    and division.keeps_promise(bed.border, own, stretch.span, bed.households.size)
}

// What's true of every saved bed at all times. A closed bed lacks a household's points once that
// household has deleted its account.
pub spec fn State.is_valid(self) -> Bool {
  every id: Text {
    if @beds.row(id) is some(bed) { @is_valid_bed(id, bed) }
  }
}

spec fn State.is_valid_bed(self, id: Str, bed: Bed) -> Bool {
  bed.lists_each_once()
    and if bed.stretches is some(stretches) {
      division.cover(stretches, bed.border)
        and is_permutation(stretches.map(stretch => stretch.household), bed.households)
        and every stretch in stretches {
          @opinions.row((id, stretch.household)) is none or @is_equal_share(id, bed, stretch)
        }
    }
}

// An account's rows outlast it, until `remove_member` has run. Meanwhile it gets no ground, and
// nobody joins the beds that it stewards.
spec fn heeds_deleted_accounts(was: Bed, now: Bed, accounts: Members) -> Bool {
  every household in now.households {
    (if was.is_open() and not now.is_open() { accounts.get(household) is not none })
      and if not was.households.has(household) { accounts.get(now.steward) is not none }
  }
}

pub proof fn new_state_is_valid() { claim State {}.is_valid() }

fn State.has_household(self, id: Str, household: Str) -> Bool {
  @beds.get(id) is some(bed) and bed.households.has(household)
}

pub fn State.remove_household(edit self, id: Str, household: Str) {
  spec was = @beds.row(id)
  _ = @beds.update(id, bed => bed.households.retain(each => each != household))
  proof {
    if was is some(bed) { still_listed_once(bed, @beds.row(id), household) }
  }

  @opinions.remove((id, household))
}

pub fn State.remove_bed(edit self, id: Str) {
  @beds.remove(id)
  _ = @opinions.remove_range(:under(id))
}

pub State is saved_state.Stored {
  keeps_members = true

  fn rules(before: State, after: State, edit tx: Tx) {
    State { beds, opinions } = after  // A new table won't compile until it's listed here.

    own_beds = beds.all_new_values(before.beds, bed => bed.steward, id => id == tx.user_id)
    kept_own_beds = tx.keeps_rule("a bed's steward is whoever marked it out", own_beds)
    proved require kept_own_beds

    // Without this, anyone could take a bed over by making themselves its steward.
    as_marked_out = beds.all_changes(before.beds, (_, was, now) => {
      old_bed = was else return true
      bed = now else return true
      bed.steward == old_bed.steward
        and bed.title == old_bed.title
        and bed.border == old_bed.border
        and bed.plantable_cm == old_bed.plantable_cm
        and bed.snap_cm == old_bed.snap_cm
    })

    kept_as_marked_out =
      tx.keeps_rule("a bed keeps its steward, title and measurements", as_marked_out)
    proved require kept_as_marked_out

    stewards_invitation = beds.all_changes(before.beds, (_, was, now) => {
      old_bed = was else return true
      bed = now else return true
      bed.invitation == old_bed.invitation or old_bed.steward == tx.user_id
    })

    kept_stewards_invitation =
      tx.keeps_rule("only the steward can replace the invitation", stewards_invitation)
    proved require kept_stewards_invitation

    joins_itself = beds.all_changes(before.beds, (_, was, now) => {
      bed = now else return true
      bed.households.all(
        id => id == tx.user_id or (was is some(old_bed) and old_bed.households.has(id))
      )
    })

    kept_joins_itself = tx.keeps_rule("only a household can add itself to a bed", joins_itself)
    proved require kept_joins_itself

    // Being listed twice would win a household two stretches.
    listed_once = beds.all_changes(before.beds, (_, was, now) => {
      bed = now else return true
      bed.lists_each_once() or (was is some(old_bed) and not old_bed.lists_each_once())
    })

    kept_listed_once = tx.keeps_rule("a household is listed once", listed_once)
    proved require kept_listed_once

    stays_listed = beds.all_changes(before.beds, (_, was, now) => {
      old_bed = was else return true
      not old_bed.is_open()
        or old_bed.steward == tx.user_id
        or (now is some(bed)
          and old_bed.households.all(each => each == tx.user_id or bed.households.has(each)))
    })

    kept_stays_listed = tx.keeps_rule(
      "only the steward can remove an open bed, or someone else from it",
      stays_listed,
    )
    proved require kept_stays_listed

    // Someone else may only discard them, along with the household's place on the bed.
    own_points = opinions.all_changes(before.opinions, ((id, household), _, now) => match now {
      some(sealed) => household == tx.user_id and sealed.owner == household
      none => household == tx.user_id or not after.has_household(id, household)
    })

    kept_own_points = tx.keeps_rule("only a household can hand in or change its points", own_points)
    proved require kept_own_points

    on_own_bed = opinions.all_changes(before.opinions, ((id, household), _, now) => {
      now is none or after.has_household(id, household)
    })

    none_left_behind = beds.all_changes(before.beds, (id, was, _) => {
      old_bed = was else return true
      old_bed.households.all(each => after.has_household(id, each) or not opinions.has((id, each)))
    })

    kept_only_listed =
      tx.keeps_rule("points are only kept for a bed's households", on_own_bed and none_left_behind)
    proved require kept_only_listed

    // This doesn't call `is_last_household`, so that a slip there can't pass it.
    closed_is_final = beds.all_changes(before.beds, (id, was, now) => {
      bed = was else return true
      is_still_needed =
        bed.households.any(each => each != tx.user_id and before.opinions.has((id, each)))
      bed.stretches is none or (now is none and not is_still_needed)
    })

    kept_closed_is_final = tx.keeps_rule(
      "a closed bed never changes, and lasts as long as its households",
      closed_is_final,
    )
    proved require kept_closed_is_final

    in_time = opinions.all_changes(before.opinions, ((id, _), _, now) => {
      now is none or (before.beds.get(id) is some(bed) and bed.is_open())
    })

    kept_in_time = tx.keeps_rule("points can't be handed in after closing", in_time)
    proved require kept_in_time

    properly_closed = beds.all_changes(before.beds, (id, _, now) => {
      bed = now else return true
      bed.is_open()
        or (bed.steward == tx.user_id and bed.households.all(each => opinions.has((id, each))))
    })

    kept_properly_closed =
      tx.keeps_rule("only its steward closes a bed, with everyone's points", properly_closed)
    proved require kept_properly_closed

    all_divided = beds.all_changes(before.beds, (_, _, now) => {
      bed = now else return true
      stretches = bed.stretches else return true
      division.is_complete(stretches, bed.border, bed.households)
    })

    kept_all_divided =
      tx.keeps_rule("the stretches cover the bed, one for each household", all_divided)
    proved require kept_all_divided

    within_quota = beds.count_by(it => it.involved, tx.user_id) <= max_beds_per_member
    tx.guard_rule("a member's quota", within_quota, message: "You have too many beds.")

    // These are proved of every change but never run, so nobody's points are opened for them.
    if not tx.skips_proof {
      proved require every id: Text {
        if beds.row(id) is some(bed)
            and before.beds.row(id) != some(bed)
            and bed.stretches is some(stretches) {
          every stretch in stretches { after.is_equal_share(id, bed, stretch) }
        }
      }

      proved require every id: Text {
        if before.beds.row(id) is some(was) and beds.row(id) is some(bed) {
          heeds_deleted_accounts(was, bed, tx.members)
        }
      }

      prove every id: Text {
        if listed_once and before.is_valid() and beds.row(id) is some(bed) { bed.lists_each_once() }
      }

      proved require if before.is_valid() { after.is_valid() }
    }
  }
}
