// The routes for marking out beds, looking at them and closing them.
import error
import json { Json }
import server/http { Created, Reply, Request, Response, SignedIn }
import server/members { Members }
import server/verbs { Verbs }
import ./access { Viewer }
import ./border { Cm, Mismeasured, Snap, Span, Width }
import ./households
import ./state { Bed, database, State, Title }

pub fn add_routes(edit router: http.Router<Text>) {
  router.write("POST /beds", create)
  router.read("GET /beds", list)
  router.read("GET /beds/:id", show)
  router.write("DELETE /beds/:id", delete)
  router.write("POST /beds/:id/close", close)
}

pub data HouseholdResponse { name: Text?, has_points: Bool }
HouseholdResponse is Json { writes_null = true }

pub data StretchResponse {
  household: Text?,
  from_cm: Int,
  to_cm: Int,
  usable_cm: Int,
  narrow: Bool,
}

StretchResponse is Json { writes_null = true }

pub data BedResponse {
  id: Text,
  title: Text,
  steward: Text?,
  length_cm: Int,
  unusable: List<Span>,
  usable_cm: Int,
  plantable_cm: Int,
  snap_cm: Int,
  households: List<HouseholdResponse>,
  stretches: List<StretchResponse>?,
}

BedResponse is Json { writes_null = true }

// The steward and all the households get this, so it must have nothing private.
pub fn describe(state: State, accounts: Members, id: Str, bed: Bed) -> BedResponse {
  claim result.id == id
    and result.length_cm == bed.border.length_cm
    and result.unusable == bed.border.unusable
    and result.plantable_cm == bed.plantable_cm
    and result.snap_cm == bed.snap_cm

  // The steward goes by this list in deciding to close the bed.
  claim result.households.size == bed.households.size and every i, member in bed.households {
    result.households[i].name == accounts.get(member)?.name
      and result.households[i].has_points == (state.opinions.row((id, member)) is not none)
  }

  // Everyone is shown the stretches that were saved, each under its own household's name.
  claim match (bed.stretches, result.stretches) {
    (some(saved), some(shown)) => shown.size == saved.size and every i, stretch in saved {
      shown[i].household == accounts.get(stretch.household)?.name
        and shown[i].from_cm == stretch.span.from_cm
        and shown[i].to_cm == stretch.span.to_cm
        and shown[i].usable_cm == bed.border.usable_in(stretch.span)
        and shown[i].narrow == (shown[i].usable_cm < bed.plantable_cm)
    }
    (none, none) => true
    else => false
  }

  BedResponse {
    id,
    title: bed.title,
    steward: accounts.get(bed.steward)?.name,
    length_cm: bed.border.length_cm,
    unusable: bed.border.unusable,
    usable_cm: bed.border.usable_cm(),
    plantable_cm: bed.plantable_cm,
    snap_cm: bed.snap_cm,
    households: bed.households.map(member => HouseholdResponse {
      name: accounts.get(member)?.name,
      has_points: state.opinions.has((id, member)),
    }),
    stretches: bed.stretches.map(stretches => stretches.map(stretch => StretchResponse {
      household: accounts.get(stretch.household)?.name,
      from_cm: stretch.span.from_cm,
      to_cm: stretch.span.to_cm,
      usable_cm: bed.border.usable_in(stretch.span),
      narrow: bed.is_narrow(stretch.span),
    })),
  }
}

type UnusableParts = List<Span> where it.size <= 100

data NewBed is Json {
  title: Title,
  length_cm: Cm,
  unusable: UnusableParts = [],
  plantable_cm: Width = 1,
  snap_cm: Snap = 0,
}

fn create(caller: SignedIn<Text>, request: Request, new: NewBed) -> Response {
  claim before add_bed(_, _, _, bed) {
    bed.title == new.title
      and bed.border.length_cm == new.length_cm
      and is_permutation(bed.border.unusable, new.unusable)
      and bed.plantable_cm == new.plantable_cm
      and bed.plantable_cm <= bed.border.usable_cm()
      and bed.snap_cm == new.snap_cm
  }

  measured = border.measure(new.length_cm, new.unusable) catch why { fail refusal(why) }
  if new.plantable_cm > measured.usable_cm() {
    fail error.bad_request("plantable_cm is more than the bed's usable ground.", code: "too_wide")
  }

  database.write(request, caller, (state, tx) => {
    id = tx.new_id()
    bed = Bed {
      title: new.title,
      steward: tx.user_id,
      border: measured,
      plantable_cm: new.plantable_cm,
      snap_cm: new.snap_cm,
      invitation: households.new_invitation(),
    }

    Created(add_bed(edit state, tx.members, id, bed)).respond()
  })
}

pub fn add_bed(edit state: State, accounts: Members, id: Str, bed: Bed) -> BedResponse {
  claim state.beds.row(id) == some(bed) and result == describe(state, accounts, id, bed)

  state.beds.insert(id, bed)
  describe(state, accounts, id, bed)
}

fn refusal(why: Mismeasured) -> error.Error {
  match why {
    :past_the_end => error.bad_request("An unusable part runs past the end.", code: "past_the_end")
    :overlapping => error.bad_request("Two unusable parts overlap.", code: "overlapping")
    :nothing_usable => error.bad_request("The bed has no usable ground.", code: "nothing_usable")
  }
}

pub data Summary is Json { id: Text, title: Text, is_open: Bool }
pub data BedsResponse { beds: List<Summary>, next: Text? }
BedsResponse is Json { writes_null = true }

pub type PageSize = Int where 1 <= it <= 200
pub data Wanted is http.Query { from: Text = "", limit: PageSize = 50 }

fn list(caller: SignedIn<Text>, request: Request, wanted: Wanted) -> BedsResponse {
  database.read(request, state => own_beds(state, access.viewer_for(caller), wanted))
}

pub fn own_beds(state: State, viewer: Viewer, wanted: Wanted) -> BedsResponse {
  claim if succeeds {
    every listed in result.beds {
      state.beds.row(listed.id) is some(bed)
        and (bed.steward == viewer.id() or bed.households.has(viewer.id()))
    }
  }

  newest_first = state.beds.all_with_key(it => it.involved, viewer.id()).reversed()
  page = newest_first.page(wanted.from, wanted.limit, (id, bed) => Summary {
    id,
    title: bed.title,
    is_open: bed.is_open(),
  })

  BedsResponse { beds: page.items, next: page.next }
}

fn show(caller: SignedIn<Text>, request: Request, id: Str) -> BedResponse {
  accounts = database.members()
  database.read(request, state => view_bed(state, accounts, access.viewer_for(caller), id))
}

pub fn view_bed(state: State, accounts: Members, viewer: Viewer, id: Str) -> BedResponse {
  claim if succeeds {
    state.beds.row(id) is some(bed)
      and (bed.steward == viewer.id() or bed.households.has(viewer.id()))
      and result == describe(state, accounts, id, bed)
  }

  describe(state, accounts, id, access.bed(state, viewer, id))
}

fn delete(caller: SignedIn<Text>, request: Request, id: Str) -> Response {
  database.write(request, caller, (state, tx) => {
    delete_bed(edit state, access.writer_for(tx), id)
    http.empty(204)
  })
}

pub fn delete_bed(edit state: State, viewer: Viewer, id: Str) {
  access.check_open(access.bed_as_steward(state, viewer, id))
  state.remove_bed(id)
}

// A null is refused, so that a list that went missing can't close the bed unchecked.
data Closing { households: List<Text>? }
Closing is Json { null_is_none = false }

// The names are checked and the cuts are worked out in the same change that saves them, so no
// household or points can slip in between.
fn close(
  caller: SignedIn<Text>,
  request: Request,
  id: Str,
  body: http.Body,
  sent: http.Later<Closing>,
) -> Response {
  // Nothing that was sent in a query is ever ignored. A bare `?` has nothing in it.
  claim before close_bed(_, _, _, _, _) {
    every at in 0..request.target().size - 1 { request.target()[at] != '?' }
  }

  // Unless no body was sent, the bed is closed by the names in it.
  claim before close_bed(_, _, _, asked, checked) {
    asked == id
      and if body.bytes.is_empty() {
        checked is none
      } else {
        any http.Later<Closing>.read(_) returned closing { checked == closing.households }
      }
  }

  if request.target().cut('?').1 is some(query) and not query.is_empty() {
    fail error.bad_request("A closing takes no query. The households' names go in the body.")
  }

  named = if body.bytes.is_empty() { none } else { sent.read().households }
  database.write(request, caller, (state, tx) => {
    http.json_of(200, close_bed(edit state, tx.members, access.writer_for(tx), id, named))
  })
}

// True if each name is one of these households, and each of them is named.
fn names_exactly(names: [Text], accounts: Members, members: [Text]) -> Bool {
  claim result
    == ((every name in names {
      accounts.any_by_name(name) is some(member) and members.has(member.id)
    })
      and every member in members {
        any name in names { accounts.any_by_name(name)?.id == member }
      })

  named = names.map(name => accounts.any_by_name(name)?.id)
  named.all(each => each is some(member) and members.has(member))
    and members.all(member => named.has(member))
}

pub fn close_bed(
  edit state: State,
  accounts: Members,
  viewer: Viewer,
  id: Str,
  named: List<Text>?,
) -> BedResponse {
  // If households are named, every stretch goes to one of them, and each of them gets one.
  claim if succeeds and named is some(names) {
    state.beds.row(id) is some(closed)
      and closed.stretches is some(stretches)
      and (every stretch in stretches {
        any name in names { accounts.any_by_name(name)?.id == stretch.household }
      })
      and every name in names {
        any stretch in stretches { accounts.any_by_name(name)?.id == stretch.household }
      }
  }

  // A bed that's ready does close, and everyone on it who still has an account gets a stretch.
  claim succeeds
    == ((old state).beds.row(id) is some(saved)
      and saved.steward == viewer.id()
      and saved.stretches is none
      and saved.households.any(household => accounts.get(household) is not none)
      and (every household in saved.households {
        accounts.get(household) is none or (old state).opinions.row((id, household)) is not none
      })
      and if named is some(names) {
        names_exactly(
          names,
          accounts,
          saved.households.filter(each => accounts.get(each) is not none),
        )
      })

  claim if succeeds {
    (old state).beds.row(id) is some(saved)
      and state.beds.row(id) is some(closed)
      and closed.stretches is not none
      and closed.households == saved.households.filter(each => accounts.get(each) is not none)
      and result == describe(state, accounts, id, closed)
  }

  // No other bed changes, and the only points that go are those of the deleted accounts on this
  // one.
  claim if succeeds { state.beds.differs_only_at((old state).beds, id) }
  claim if succeeds and (old state).beds.row(id) is some(saved) {
    every key: (Text, Text) {
      is_dropped = key.0 == id and saved.households.has(key.1) and accounts.get(key.1) is none
      state.opinions.row(key) == if is_dropped { none } else { (old state).opinions.row(key) }
    }
  }

  access.check_open(access.bed_as_steward(state, viewer, id))

  // A deleted account stays on the list for a moment, and a stretch of its own would last for good.
  state.remove_deleted_households(accounts, id)
  remaining = access.bed(state, viewer, id).households
  if named is some(names) and not names_exactly(names, accounts, remaining) {
    fail error.conflict("The bed's households aren't those named.", code: "households_changed")
  }

  bed = access.close(edit state, viewer, id)

  // The stretches went to the same households that the names were compared with.
  prove bed.households == remaining
  prove bed.stretches is some(stretches)
    and every stretch in stretches { remaining.has(stretch.household) }
  prove bed.stretches is some(stretches) and every member in remaining {
    any stretch in stretches { stretch.household == member }
  }

  describe(state, accounts, id, bed)
}
