// Who may do what. Handlers get at rows through these functions, and don't test the caller
// themselves.
import error
import sha256
import server/http
import server/saved_state { Tx }
import ./state { Bed, State }

// Who is asking. A handler can only get one for its own caller.
pub check Viewer { pub readonly id: Text }

pub fn viewer_for(caller: http.SignedIn<Text>) -> Viewer {
  claim result.id == caller.id

  Viewer { id: caller.id }
}

// Who a change is for. Use this inside a change, so that a proof of the rules knows it too.
pub fn writer_for(tx: Tx) -> Viewer {
  claim result.id == tx.user_id

  Viewer { id: tx.user_id }
}

// Anyone who has no part in the bed gets 404, as if it didn't exist.
pub fn bed(state: State, viewer: Viewer, id: Str) -> Bed {
  claim if succeeds {
    result.steward == viewer.id or result.households.has(viewer.id)
  }

  found = error.found(state.beds.get(id))
  if not found.involves(viewer.id) { fail error.not_found() }
  found
}

pub fn bed_as_steward(state: State, viewer: Viewer, id: Str) -> Bed {
  claim if succeeds { result.steward == viewer.id }

  found = bed(state, viewer, id)
  if found.steward != viewer.id {
    fail error.forbidden("Only the steward may do that.", code: "not_steward")
  }

  found
}

// Whoever has a bed's invitation may join it. Returns the bed and its id.
pub fn bed_by_invitation(state: State, invitation: Str) -> (Text, Bed) {
  error.found(state.beds.find(it => it.invitation, sha256.sha256(invitation)))
}
