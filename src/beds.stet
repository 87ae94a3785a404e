// The routes for marking out beds, looking at them and deleting them.
import error
import json { Json }
import server/http { Created, Reply, Request, Response, SignedIn }
import server/members { Members }
import server/verbs { Verbs }
import ./access { Viewer }
import ./border { Cm, Misplaced, Snap, Span, Width }
import ./state { Bed, database, new_invitation, State, Title }

pub fn add_routes(edit router: http.Router<Text>) {
  router.write("POST /beds", create)
  router.read("GET /beds", list)
  router.read("GET /beds/:id", show)
  router.write("DELETE /beds/:id", delete)
}

pub data HouseholdResponse { name: Text?, has_points: Bool }
HouseholdResponse is Json { writes_null = true }

pub data StretchResponse {
  household: Text?,
  from_cm: Int,
  to_cm: Int,
  usable_cm: Int,
  narrow: Bool,
}

StretchResponse is Json { writes_null = true }

pub data BedResponse {
  id: Text,
  title: Text,
  steward: Text?,
  length_cm: Int,
  unusable: List<Span>,
  usable_cm: Int,
  plantable_cm: Int,
  snap_cm: Int,
  households: List<HouseholdResponse>,
  stretches: List<StretchResponse>?,
}

BedResponse is Json { writes_null = true }

// The steward and all the households get this, so it must have nothing private.
pub fn describe(state: State, accounts: Members, id: Str, bed: Bed) -> BedResponse {
  claim result.id == id
    and result.length_cm == bed.border.length_cm
    and result.unusable == bed.border.unusable
    and result.plantable_cm == bed.plantable_cm
    and result.snap_cm == bed.snap_cm

  // The steward goes by this list in deciding to close the bed.
  claim result.households.size == bed.households.size and every i, member in bed.households {
    result.households[i].name == accounts.get(member)?.name
      and result.households[i].has_points == (state.opinions.row((id, member)) is not none)
  }

  // Everyone is shown the stretches that were saved, each under its own household's name.
  claim match (bed.stretches, result.stretches) {
    (some(saved), some(shown)) => shown.size == saved.size and every i, stretch in saved {
      shown[i].household == accounts.get(stretch.household)?.name
        and shown[i].from_cm == stretch.span.from_cm
        and shown[i].to_cm == stretch.span.to_cm
        and shown[i].usable_cm == bed.border.usable_in(stretch.span)
        and shown[i].narrow == (shown[i].usable_cm < bed.plantable_cm)
    }
    (none, none) => true
    else => false
  }

  BedResponse {
    id,
    title: bed.title,
    steward: accounts.get(bed.steward)?.name,
    length_cm: bed.border.length_cm,
    unusable: bed.border.unusable,
    usable_cm: bed.border.usable_cm(),
    plantable_cm: bed.plantable_cm,
    snap_cm: bed.snap_cm,
    households: bed.households.map(member => HouseholdResponse {
      name: accounts.get(member)?.name,
      has_points: state.opinions.has((id, member)),
    }),
    stretches: bed.stretches.map(stretches => stretches.map(stretch => StretchResponse {
      household: accounts.get(stretch.household)?.name,
      from_cm: stretch.span.from_cm,
      to_cm: stretch.span.to_cm,
      usable_cm: bed.border.usable_in(stretch.span),
      narrow: bed.is_narrow(stretch.span),
    })),
  }
}

type UnusableParts = List<Span> where it.size <= 100

data NewBed is Json {
  title: Title,
  length_cm: Cm,
  unusable: UnusableParts = [],
  plantable_cm: Width = 1,
  snap_cm: Snap = 0,
}

fn create(caller: SignedIn<Text>, request: Request, new: NewBed) -> Response {
  claim before add_bed(_, _, _, bed) {
    bed.title == new.title
      and bed.border.length_cm == new.length_cm
      and is_permutation(bed.border.unusable, new.unusable)
      and bed.plantable_cm == new.plantable_cm
      and bed.plantable_cm <= bed.border.usable_cm()
      and bed.snap_cm == new.snap_cm
  }

  measured = border.measure(new.length_cm, new.unusable) catch why { fail refusal(why) }
  if new.plantable_cm > measured.usable_cm() {
    fail error.bad_request("plantable_cm is more than the bed's usable ground.", code: "too_wide")
  }

  database.write(request, caller, (state, tx) => {
    id = tx.new_id()
    bed = Bed {
      title: new.title,
      steward: tx.user_id,
      border: measured,
      plantable_cm: new.plantable_cm,
      snap_cm: new.snap_cm,
      invitation: new_invitation(),
    }

    Created(add_bed(edit state, tx.members, id, bed)).respond()
  })
}

pub fn add_bed(edit state: State, accounts: Members, id: Str, bed: Bed) -> BedResponse {
  claim state.beds.row(id) == some(bed) and result == describe(state, accounts, id, bed)

  state.beds.insert(id, bed)
  describe(state, accounts, id, bed)
}

fn refusal(why: Misplaced) -> error.Error {
  match why {
    :past_the_end => error.bad_request("An unusable part runs past the end.", code: "past_the_end")
    :overlapping => error.bad_request("Two unusable parts overlap.", code: "overlapping")
    :nothing_usable => error.bad_request("The bed has no usable ground.", code: "nothing_usable")
  }
}

pub data Summary is Json { id: Text, title: Text, is_open: Bool }
pub data BedsResponse { beds: List<Summary>, next: Text? }
BedsResponse is Json { writes_null = true }

pub type PageSize = Int where 1 <= it <= 200
pub data Wanted is http.Query { from: Text = "", limit: PageSize = 50 }

fn list(caller: SignedIn<Text>, request: Request, wanted: Wanted) -> BedsResponse {
  database.read(request, state => own_beds(state, access.viewer_for(caller), wanted))
}

pub fn own_beds(state: State, viewer: Viewer, wanted: Wanted) -> BedsResponse {
  claim if succeeds {
    every listed in result.beds {
      state.beds.row(listed.id) is some(bed)
        and (bed.steward == viewer.id() or bed.households.has(viewer.id()))
    }
  }

  newest_first = state.beds.all_with_key(it => it.involved, viewer.id()).reversed()
  page = newest_first.page(wanted.from, wanted.limit, (id, bed) => Summary {
    id,
    title: bed.title,
    is_open: bed.is_open(),
  })

  BedsResponse { beds: page.items, next: page.next }
}

fn show(caller: SignedIn<Text>, request: Request, id: Str) -> BedResponse {
  accounts = database.members()
  database.read(request, state => view_bed(state, accounts, access.viewer_for(caller), id))
}

pub fn view_bed(state: State, accounts: Members, viewer: Viewer, id: Str) -> BedResponse {
  claim if succeeds {
    state.beds.row(id) is some(bed)
      and (bed.steward == viewer.id() or bed.households.has(viewer.id()))
      and result == describe(state, accounts, id, bed)
  }

  describe(state, accounts, id, access.bed(state, viewer, id))
}

fn delete(caller: SignedIn<Text>, request: Request, id: Str) -> Response {
  database.write(request, caller, (state, tx) => {
    delete_bed(edit state, access.writer_for(tx), id)
    http.empty(204)
  })
}

pub fn delete_bed(edit state: State, viewer: Viewer, id: Str) {
  access.check_open(access.bed_as_steward(state, viewer, id))
  state.remove_bed(id)
}
