// The routes that decide which households share a bed. The steward hands out an invitation, and
// each household joins for itself, so nobody can be given a bed that they didn't ask for.
import codec
import error
import json { Json }
import server/http { Request, Response, SignedIn }
import server/verbs { Verbs }
import ./access
import ./beds
import ./state { database }

pub fn add_routes(edit router: http.Router<Text>) {
  router.read("GET /beds/:id/invitation", show_invitation)
  router.write("POST /households", join)
  router.write("DELETE /beds/:id/households/:name", remove)
}

pub fn new_invitation() -> Text { codec.hex(Random.bytes(16)) }

data Invitation is Json { invitation: Text }

fn show_invitation(caller: SignedIn<Text>, request: Request, id: Str) -> Invitation {
  database.read(request, state => {
    Invitation {
      invitation: access.bed_as_steward(state, access.viewer_for(caller), id).invitation,
    }
  })
}

// Joining twice is the same as joining once.
fn join(caller: SignedIn<Text>, request: Request, sent: Invitation) -> Response {
  database.write(request, caller, (state, tx) => {
    (id, found) = access.bed_by_invitation(state, sent.invitation)
    var bed = found
    if not bed.households.has(tx.user_id) {
      access.check_open(bed)
      if bed.is_full() {
        fail error.conflict("The bed has no room for another household.", code: "full")
      }

      bed.households.push(tx.user_id)
      state.beds.put(id, bed)
    }

    http.json_of(200, beds.describe(state, tx.members, id, bed))
  })
}

fn remove(caller: SignedIn<Text>, request: Request, id: Str, name: Str) -> Response {
  database.write(request, caller, (state, tx) => {
    viewer = access.writer_for(tx)
    bed = access.bed(state, viewer, id)
    household = error.found(tx.members.any_by_name(name)).id
    if not bed.households.has(household) { fail error.not_found() }
    access.check_may_remove(viewer, bed, household)
    access.check_open(bed)
    state.remove_household(id, household)

    // Otherwise someone whom the steward removed could walk straight back in.
    if household != tx.user_id {
      _ = state.beds.update(id, each => { each.invitation = new_invitation() })
    }

    http.empty(204)
  })
}
