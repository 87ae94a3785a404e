// The routes that decide which households share a bed. The steward hands out an invitation, and
// each household joins for itself, so nobody can be given a bed that they didn't ask for.
import error
import json { Json }
import sha256
import server/http { Request, Response, SignedIn }
import server/members { Members }
import server/verbs { Verbs }
import ./access { Viewer }
import ./beds { BedResponse }
import ./state { Bed, database, new_invitation, State }

pub fn add_routes(edit router: http.Router<Text>) {
  router.read("GET /beds/:id/invitation", show_invitation)
  router.write("POST /beds/:id/invitation", replace_invitation)
  router.write("POST /households", join)
  router.write("DELETE /beds/:id/households/:name", remove)
}

pub data Invitation is Json { invitation: Text }

fn show_invitation(caller: SignedIn<Text>, request: Request, id: Str) -> Invitation {
  database.read(request, state => invitation_to(state, access.viewer_for(caller), id))
}

pub fn invitation_to(state: State, viewer: Viewer, id: Str) -> Invitation {
  claim if state.beds.row(id) is some(bed) and bed.steward == viewer.id() {
    succeeds and result.invitation == bed.invitation
  } else {
    fails
  }

  Invitation { invitation: access.bed_as_steward(state, viewer, id).invitation }
}

fn replace_invitation(caller: SignedIn<Text>, request: Request, id: Str) -> Response {
  database.write(request, caller, (state, tx) => {
    http.json_of(200, set_invitation(edit state, access.writer_for(tx), id, new_invitation()))
  })
}

pub fn set_invitation(edit state: State, viewer: Viewer, id: Str, invitation: Str) -> Invitation {
  claim if (old state).beds.row(id) is some(bed) and bed.steward == viewer.id() and bed.is_open() {
    succeeds
      and result.invitation == invitation
      and state.beds.row(id) == some(Bed { ..bed, invitation })
  } else {
    fails
  }

  claim state.beds.differs_only_at((old state).beds, id)
    and identical(state.opinions, (old state).opinions)

  bed = access.bed_as_steward(state, viewer, id)
  access.check_open(bed)
  state.beds.put(id, Bed { ..bed, invitation })
  Invitation { invitation }
}

fn join(caller: SignedIn<Text>, request: Request, sent: Invitation) -> Response {
  database.write(request, caller, (state, tx) => {
    http.json_of(200, join_bed(edit state, tx.members, access.writer_for(tx), sent.invitation))
  })
}

// Joining twice is the same as joining once.
pub fn join_bed(
  edit state: State,
  accounts: Members,
  viewer: Viewer,
  invitation: Str,
) -> BedResponse {
  // Only someone who has the bed's current invitation is let in, and it's shown to nobody else.
  claim if succeeds {
    state.beds.row(result.id) is some(joined)
      and sha256.sha256(joined.invitation) == sha256.sha256(invitation)
      and joined.households.has(viewer.id())
      and result == beds.describe(state, accounts, result.id, joined)
      and state.beds.differs_only_at((old state).beds, result.id)
  }

  // A newcomer is only let in if there's still enough ground for everyone to have `plantable_cm`.
  claim if succeeds {
    state.beds.row(result.id) is some(joined)
      and ((old state).beds.row(result.id) == some(joined)
        or joined.households.size * joined.plantable_cm <= joined.border.usable_cm())
  }

  (id, found) = access.bed_by_invitation(state, accounts, invitation)
  var bed = found
  if not bed.households.has(viewer.id()) {
    access.check_open(bed)
    if bed.is_full() {
      fail error.conflict("The bed has no room for another household.", code: "full")
    }

    bed.households.push(viewer.id())
    state.beds.put(id, bed)
  }

  beds.describe(state, accounts, id, bed)
}

fn remove(caller: SignedIn<Text>, request: Request, id: Str, name: Str) -> Response {
  database.write(request, caller, (state, tx) => {
    take_off(edit state, tx.members, access.writer_for(tx), id, name, new_invitation())
    http.empty(204)
  })
}

pub fn take_off(
  edit state: State,
  accounts: Members,
  viewer: Viewer,
  id: Str,
  name: Str,
  next_invitation: Str,
) {
  // The household is gone, and unless it left by itself, so is the invitation that it knows.
  claim if succeeds {
    accounts.any_by_name(name) is some(member)
      and state.beds.row(id) is some(left)
      and not left.households.has(member.id)
      and (member.id == viewer.id() or left.invitation == next_invitation)
  }

  bed = access.bed(state, viewer, id)
  household = error.found(accounts.any_by_name(name)).id
  if not bed.households.has(household) { fail error.not_found() }
  access.check_may_remove(viewer, bed, household)
  access.check_open(bed)
  state.remove_household(id, household)

  // Otherwise someone whom the steward removed could walk straight back in.
  if household != viewer.id() {
    _ = state.beds.update(id, each => { each.invitation = next_invitation })
  }
}
