// The route that closes a bed. `close` reads the request, `close_bed` decides whether the bed may
// close, and `access.close` opens the points and saves the stretches.
import error
import json { Json }
import server/http { Request, Response, SignedIn }
import server/members { Members }
import server/verbs { Verbs }
import ./access { Viewer }
import ./beds { BedResponse, describe }
import ./state { database, State }

pub fn add_routes(edit router: http.Router<Text>) { router.write("POST /beds/:id/close", close) }

// A null is refused, so that a list that went missing can't close the bed unchecked.
data Closing { households: List<Text>? }
Closing is Json { null_is_none = false }

// A query is refused first, and then a bad body. `body` is only there to show whether one was sent:
// `sent` refuses an empty one, and `Request.has_body` is true of an empty one that comes in chunks.
fn close(
  caller: SignedIn<Text>,
  request: Request,
  id: Str,
  body: http.Body,
  sent: http.Later<Closing>,
) -> Response {
  // Nothing that was sent in a query is ever ignored. A bare `?` has nothing in it.
  claim before close_bed(_, _, _, _, _) {
    every at in 0..request.target().size - 1 { request.target()[at] != '?' }
  }

  // Unless no body was sent, the bed is closed by the names in it.
  claim before close_bed(_, _, _, asked, checked) {
    asked == id
      and if body.bytes.is_empty() {
        checked is none
      } else {
        any http.Later<Closing>.read(_) returned closing { checked == closing.households }
      }
  }

  if has_query(request) {
    fail error.bad_request("A closing takes no query. The households' names go in the body.")
  }

  named = if body.bytes.is_empty() { none } else { sent.read().households }

  // The names are checked and the cuts are worked out in the same change that saves them, so no
  // household or points can slip in between.
  database.write(request, caller, (state, tx) => {
    http.json_of(200, close_bed(edit state, tx.members, access.writer_for(tx), id, named))
  })
}

// An `http.Query` can't tell, since it ignores the names that it doesn't know.
fn has_query(request: Request) -> Bool {
  (_, query) = request.target().cut('?')
  query is some(text) and not text.is_empty()
}

// Every other refusal of a closing is here, in its order.
pub fn close_bed(
  edit state: State,
  accounts: Members,
  viewer: Viewer,
  id: Str,
  named: List<Text>?,
) -> BedResponse {
  // If households are named, every stretch goes to one of them, and each of them gets one.
  claim if succeeds and named is some(names) {
    state.beds.row(id) is some(closed)
      and closed.stretches is some(stretches)
      and (every stretch in stretches {
        any name in names { accounts.any_by_name(name)?.id == stretch.household }
      })
      and every name in names {
        any stretch in stretches { accounts.any_by_name(name)?.id == stretch.household }
      }
  }

  // A bed that's ready does close, and everyone on it who still has an account gets a stretch.
  claim succeeds
    == ((old state).beds.row(id) is some(saved)
      and saved.steward == viewer.id()
      and saved.stretches is none
      and saved.households.any(household => accounts.get(household) is not none)
      and (every household in saved.households {
        accounts.get(household) is none or (old state).opinions.row((id, household)) is not none
      })
      and if named is some(names) {
        names_exactly(
          names,
          accounts,
          saved.households.filter(each => accounts.get(each) is not none),
        )
      })

  claim if succeeds {
    (old state).beds.row(id) is some(saved)
      and state.beds.row(id) is some(closed)
      and closed.stretches is not none
      and closed.households == saved.households.filter(each => accounts.get(each) is not none)
      and result == describe(state, accounts, id, closed)
  }

  // No other bed changes, and the only points that go are those of the deleted accounts on this
  // one.
  claim if succeeds { state.beds.differs_only_at((old state).beds, id) }
  claim if succeeds and (old state).beds.row(id) is some(saved) {
    every key: (Text, Text) {
      is_dropped = key.0 == id and saved.households.has(key.1) and accounts.get(key.1) is none
      state.opinions.row(key) == if is_dropped { none } else { (old state).opinions.row(key) }
    }
  }

  access.check_open(access.bed_as_steward(state, viewer, id))

  // A deleted account stays on the list for a moment, and a stretch of its own would last for good.
  state.remove_deleted_households(accounts, id)
  remaining = access.bed(state, viewer, id).households
  if named is some(names) and not names_exactly(names, accounts, remaining) {
    fail error.conflict("The bed's households aren't those named.", code: "households_changed")
  }

  if remaining.is_empty() {
    fail error.conflict("No household has joined.", code: "no_households")
  }

  if not remaining.all(household => state.opinions.has((id, household))) {
    fail error.conflict("Some households haven't handed in their points.", code: "points_missing")
  }

  bed = access.close(edit state, viewer, id)

  // The stretches went to the same households that the names were compared with.
  prove bed.households == remaining
  prove bed.stretches is some(stretches)
    and every stretch in stretches { remaining.has(stretch.household) }
  prove bed.stretches is some(stretches) and every member in remaining {
    any stretch in stretches { stretch.household == member }
  }

  describe(state, accounts, id, bed)
}

// True if each name is one of these households, and each of them is named.
fn names_exactly(names: [Text], accounts: Members, members: [Text]) -> Bool {
  claim result
    == ((every name in names {
      accounts.any_by_name(name) is some(member) and members.has(member.id)
    })
      and every member in members {
        any name in names { accounts.any_by_name(name)?.id == member }
      })

  named = names.map(name => accounts.any_by_name(name)?.id)
  named.all(each => each is some(member) and members.has(member))
    and members.all(member => named.has(member))
}
