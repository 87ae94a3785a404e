// The stored data. state/rules.stet has the rules that every change to it has to pass.
import codec
import sha256
import server/members { Members }
import server/private_rows { Private }
import server/saved_state { Tx }
import server/store
import ./border { Border, Snap, Span, Width }
import ./division { Stretch }
import ./opinion { Opinion }

part state/rules, state/deleted_accounts, proofs/state

pub const max_beds_per_member = 200
pub const max_households = 200

pub type Title = Text where 1 <= it.char_count() <= 200

// People are stored as their members' ids. The households are in the order that they joined, and
// the steward may be one of them.
pub data Bed {
  title: Title,
  steward: Text,
  border: Border,
  plantable_cm: Width = 1,
  snap_cm: Snap = 0,
  invitation: Text,
  households: List<Text> = [],
  stretches: List<Stretch>? = none,  // none until it's closed
} where households.size <= min(max_households, border.usable_cm())

pub fn Bed.is_open(self) -> Bool { @stretches is none }

pub fn Bed.involves(self, member: Str) -> Bool { @steward == member or @households.has(member) }

// There has to be room for each household to have a plantable stretch.
pub fn Bed.is_full(self) -> Bool {
  @households.size >= min(max_households, @border.usable_cm() / @plantable_cm)
}

pub fn Bed.is_narrow(self, stretch: Span) -> Bool { @border.usable_in(stretch) < @plantable_cm }

fn Bed.lists_each_once(self) -> Bool {
  @households.all(household => @households.count(each => each == household) == 1)
}

pub fn new_invitation() -> Text { codec.hex(Random.bytes(16)) }

// An invitation is found by its hash, so that a search's timing says nothing about the real ones.
pub data BedIndexes { involved: store.Index<Text>, invitation: store.Index<[u8; 32]> }

pub BedIndexes is store.Indexes<Text, Bed> {
  fn add_keys(edit self, _id: Text, bed: Bed) {
    claim every hash: [u8; 32] {
      @invitation.has(hash)
        == ((old self).invitation.has(hash) or hash == sha256.sha256(bed.invitation))
    }

    claim every member: Text {
      @involved.has(member)
        == ((old self).involved.has(member) or bed.steward == member or bed.households.has(member))
    }

    @invitation.add_unique(sha256.sha256(bed.invitation))
    if not bed.households.has(bed.steward) { @involved.add(bed.steward) }
    for household in bed.households { @involved.add(household) }
  }
}

pub type State {
  pub beds: store.Table<Text, Bed, store.InMemory, BedIndexes> = store.Table(),

  // By bed and household. Any module can see that one is there, but only access.stet can look
  // inside.
  pub opinions: store.Table<(Text, Text), Private<Opinion>> = store.Table(),
}

pub State is store.Tables

pub const database = saved_state.Database<State>.new()

// The points that a household has handed in for a bed.
pub spec fn State.sealed(self, id: Str, household: Str) -> Opinion? {
  stored = try @opinions.row((id, household))
  stored.read(private_rows.read_as(household))
}

pub fn State.remove_household(edit self, id: Str, household: Str) {
  spec was = @beds.row(id)
  _ = @beds.update(id, bed => bed.households.retain(each => each != household))
  proof {
    if was is some(bed) { still_listed_once(bed, @beds.row(id), household) }
  }

  @opinions.remove((id, household))
}

pub fn State.remove_bed(edit self, id: Str) {
  @beds.remove(id)
  _ = @opinions.remove_range(:under(id))
}
