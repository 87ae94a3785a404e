// Who may do what. Handlers get at rows through these functions, and don't test the caller
// themselves.
import error
import sha256
import server/http
import server/members { Members }
import server/private_rows { Reader }
import server/saved_state { Tx }
import ./cutting { Entry }
import ./division
import ./opinion { Opinion }
import ./state { Bed, State }

// Who is asking. A handler can only get one for its own caller.
pub check Viewer { reader: Reader }

pub fn Viewer.id(self) -> Str { @reader.owner }

pub fn viewer_for(caller: http.SignedIn<Text>) -> Viewer {
  claim result.id() == caller.id

  Viewer { reader: private_rows.read_as(caller.id) }
}

// Who a change is for. Use this inside a change, so that a proof of the rules knows it too.
pub fn writer_for(tx: Tx) -> Viewer {
  claim result.id() == tx.user_id

  Viewer { reader: private_rows.read_as(tx.user_id) }
}

// Anyone who has no part in the bed gets 404, as if it didn't exist.
pub fn bed(state: State, viewer: Viewer, id: Str) -> Bed {
  claim if state.beds.row(id) is some(saved)
      and (saved.steward == viewer.id() or saved.households.has(viewer.id())) {
    succeeds and result == saved
  } else {
    fails error.Error { status: 404, .. }
  }

  found = error.found(state.beds.get(id))
  if not found.involves(viewer.id()) { fail error.not_found() }
  found
}

pub fn bed_as_steward(state: State, viewer: Viewer, id: Str) -> Bed {
  claim if state.beds.row(id) is some(saved) and saved.steward == viewer.id() {
    succeeds and result == saved
  } else {
    fails
  }

  found = bed(state, viewer, id)
  if found.steward != viewer.id() {
    fail error.forbidden("Only the steward may do that.", code: "not_steward")
  }

  found
}

pub fn bed_as_household(state: State, viewer: Viewer, id: Str) -> Bed {
  claim if state.beds.row(id) is some(saved) and saved.households.has(viewer.id()) {
    succeeds and result == saved
  } else {
    fails
  }

  found = bed(state, viewer, id)
  if not found.households.has(viewer.id()) {
    fail error.forbidden("Only a household of this bed may do that.", code: "not_household")
  }

  found
}

// A household may leave, and the steward may remove any of them.
pub fn check_may_remove(viewer: Viewer, found: Bed, household: Str) {
  if viewer.id() != household and viewer.id() != found.steward {
    fail error.forbidden("Only the steward may remove another household.", code: "not_steward")
  }
}

// Nobody may change a closed bed, or the points that it was divided by.
pub fn check_open(found: Bed) {
  if not found.is_open() {
    fail error.conflict("The bed has been closed.", code: "closed")
  }
}

// Whoever has a bed's invitation may join it. Returns the bed and its id.
pub fn bed_by_invitation(state: State, accounts: Members, invitation: Str) -> (Text, Bed) {
  claim if succeeds {
    state.beds.row(result.0) == some(result.1)
      and sha256.sha256(result.1.invitation) == sha256.sha256(invitation)
  }

  (id, found) = error.found(state.beds.find(it => it.invitation, sha256.sha256(invitation)))

  // An open bed goes with its steward's account, though its row is deleted a moment later.
  if found.is_open() and accounts.get(found.steward) is none { fail error.not_found() }
  (id, found)
}

// Returns none if the viewer has handed in no points for this bed.
pub fn own_opinion(state: State, viewer: Viewer, id: Str) -> Opinion? {
  claim if result is not none { state.opinions.row((id, viewer.id()))?.owner == viewer.id() }
  claim result == state.sealed(id, viewer.id())

  stored = try state.opinions.get((id, viewer.id()))
  stored.read(viewer.reader) else panic("points are stored under their owner's id")
}

// This is the only place where anyone's points are read for someone else. All that leaves it is the
// stretches, and it saves those itself so that no caller can use it for a preview.
pub fn close(edit state: State, viewer: Viewer, id: Str) -> Bed {
  // The caller has to have refused every other closing.
  proved require state.beds.row(id) is some(saved)
    and saved.steward == viewer.id()
    and saved.stretches is none
    and saved.households.size > 0
    and every household in saved.households { state.opinions.row((id, household)) is not none }

  // Closing changes nothing but the bed's stretches.
  claim state.beds.row(id) == some(result)
  claim (old state).beds.row(id) == some(Bed { ..result, stretches: none })
  claim state.beds.differs_only_at((old state).beds, id)
    and identical(state.opinions, (old state).opinions)

  claim result.stretches is some(stretches)
    and is_permutation(stretches.map(stretch => stretch.household), result.households)
    and division.line_up(stretches, result.border)
    and division.cover(stretches, result.border)
    and every stretch in stretches {
      state.sealed(id, stretch.household) is some(own)
        and own.fits(result.border)
        and division.keeps_promise(result.border, own, stretch.span, result.households.size)
    }

  // What's saved is the division by this bed's measurements, and the points that were handed in.
  claim any division.divide(border, entries, plantable_cm, snap_cm) returned stretches {
    result.stretches == some(stretches)
      and border == result.border
      and plantable_cm == result.plantable_cm
      and snap_cm == result.snap_cm
      and entries.map(entry => entry.household) == result.households
      and every entry in entries { state.sealed(id, entry.household) == some(entry.opinion) }
  }

  var closing = state.beds.get(id) else panic("the caller has found the bed")
  entries = closing.households.map(household => {
    stored = state.opinions.get((id, household)) else panic("every household has points")
    opinion = stored.read(private_rows.read_as(household))
      else panic("points are stored under their owner's id")
    Entry { household, opinion }
  })

  prove entries.map(entry => entry.household) == closing.households
  closing.stretches =
    division.divide(closing.border, entries, closing.plantable_cm, closing.snap_cm)
  state.beds.put(id, closing)
  closing
}
