// The routes that decide which households share a bed. The steward hands out an invitation, and
// each household joins for itself, so nobody can be given a bed that they didn't ask for.
import codec
import error
import json { Json }
import server/http { Request, Response, SignedIn }
import server/verbs { Verbs }
import ./access
import ./beds
import ./state { database }

pub fn add_routes(edit router: http.Router<Text>) {
  router.read("GET /beds/:id/invitation", show_invitation)
  router.write("POST /households", join)
}

pub fn new_invitation() -> Text { codec.hex(Random.bytes(16)) }

data Invitation is Json { invitation: Text }

fn show_invitation(caller: SignedIn<Text>, request: Request, id: Str) -> Invitation {
  database.read(request, state => {
    Invitation {
      invitation: access.bed_as_steward(state, access.viewer_for(caller), id).invitation,
    }
  })
}

// Joining twice is the same as joining once.
fn join(caller: SignedIn<Text>, request: Request, sent: Invitation) -> Response {
  database.write(request, caller, (state, tx) => {
    (id, found) = access.bed_by_invitation(state, sent.invitation)
    var bed = found
    if not bed.households.has(tx.user_id) {
      access.check_open(bed)
      if bed.is_full() {
        fail error.conflict("The bed has no room for another household.", code: "full")
      }

      bed.households.push(tx.user_id)
      state.beds.put(id, bed)
    }

    http.json_of(200, beds.describe(state, tx.members, id, bed))
  })
}
