// The stored data, and the rules that every change to it has to pass.
import server/saved_state { Tx }
import server/store
import ./border { Border }

pub const max_beds_per_steward = 1_000

pub type Title = Text where 1 <= it.char_count() <= 200

// People are stored as their members' ids.
pub data Bed { title: Title, steward: Text, border: Border }

pub data BedIndexes { steward: store.Index<Text> }

pub BedIndexes is store.Indexes<Text, Bed> {
  fn add_keys(edit self, _id: Text, bed: Bed) { @steward.add(bed.steward) }
}

pub type State { pub beds: store.Table<Text, Bed, store.InMemory, BedIndexes> = store.Table() }
pub State is store.Tables

pub const database = saved_state.Database<State>.new()

pub State is saved_state.Stored {
  keeps_members = true

  fn rules(before: State, after: State, edit tx: Tx) {
    State { beds } = after  // A new table won't compile until it's listed here.

    own_beds = beds.all_new_values(before.beds, bed => bed.steward, id => id == tx.user_id)
    tx.guard_rule("a bed's steward is whoever marked it out", own_beds)

    within_quota = beds.all_new_values(
      before.beds,
      bed => bed.steward,
      id => beds.count_by(it => it.steward, id) <= max_beds_per_steward,
    )
    tx.guard_rule("a steward's quota", within_quota, message: "You have too many beds.")
  }
}
