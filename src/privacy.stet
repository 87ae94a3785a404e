// Proves that no reply gives away a household's points. Each function here sends one request to two
// worlds that differ only in those points, and compares what comes back, refusals included. Nothing
// calls this code. A new route needs a proof here.
import server/http
import server/members { Members }
import ./access { Viewer }
import ./beds { Wanted }
import ./closing
import ./households
import ./points { Sheet }
import ./state { Bed, State }

// The worlds are the same, but for what one household's sheets say, on any number of beds.
spec fn differ_only_in_points(one: State, other: State, household: Str) -> Bool {
  identical(one.beds, other.beds) and every id: Text {
    every member: Text {
      if member == household {
        one.opinions.row((id, member))?.owner == other.opinions.row((id, member))?.owner
      } else {
        one.opinions.row((id, member)) == other.opinions.row((id, member))
      }
    }
  }
}

type Outcome<T, E> = replied(T) | refused(E)

inline fn outcome<T, E>(request: fn() -> T fails E) -> Outcome<T, E> {
  :replied(request() catch refusal { return :refused(refusal) })
}

pub type Read =
  | beds(Wanted)
  | bed(id: Text)
  | invitation(id: Text)
  | points(id: Text)
  | share(id: Text)

fn reply_to(state: State, accounts: Members, viewer: Viewer, request: Read) -> http.Response {
  match request {
    :beds(wanted) => http.json_of(200, beds.own_beds(state, viewer, wanted))
    :bed(id) => http.json_of(200, beds.view_bed(state, accounts, viewer, id))
    :invitation(id) => http.json_of(200, households.invitation_to(state, viewer, id))
    :points(id) => http.json_of(200, points.own_sheet(state, viewer, id))
    :share(id) => http.json_of(200, points.own_share(state, viewer, id))
  }
}

// Whatever anyone else asks to see, they're sent the same in both worlds.
pub fn reading_tells_nothing(
  one: State,
  other: State,
  household: Str,
  accounts: Members,
  viewer: Viewer,
  request: Read,
) -> ProofOnly<Bool> fails nothing {
  proved require differ_only_in_points(one, other, household) and viewer.id() != household
  claim result

  here = outcome(() => reply_to(one, accounts, viewer, request))
  there = outcome(() => reply_to(other, accounts, viewer, request))
  proof_only(identical(here, there))
}

// The same goes for each write, whoever sends it. Nor does it copy the points anywhere, so the
// worlds still look alike to the next request.
pub fn marking_out_tells_nothing(
  edit one: State,
  edit other: State,
  household: Str,
  accounts: Members,
  id: Str,
  bed: Bed,
) -> ProofOnly<Bool> fails nothing {
  proved require differ_only_in_points(one, other, household)
  claim result

  here = beds.add_bed(edit one, accounts, id, bed)
  there = beds.add_bed(edit other, accounts, id, bed)
  proof_only(identical(here, there) and differ_only_in_points(one, other, household))
}

pub fn deleting_tells_nothing(
  edit one: State,
  edit other: State,
  household: Str,
  viewer: Viewer,
  id: Str,
) -> ProofOnly<Bool> fails nothing {
  proved require differ_only_in_points(one, other, household)
  claim result

  here = outcome(() => beds.delete_bed(edit one, viewer, id))
  there = outcome(() => beds.delete_bed(edit other, viewer, id))
  proof_only(identical(here, there) and differ_only_in_points(one, other, household))
}

pub fn setting_an_invitation_tells_nothing(
  edit one: State,
  edit other: State,
  household: Str,
  viewer: Viewer,
  id: Str,
  invitation: Str,
) -> ProofOnly<Bool> fails nothing {
  proved require differ_only_in_points(one, other, household)
  claim result

  here = outcome(() => households.set_invitation(edit one, viewer, id, invitation))
  there = outcome(() => households.set_invitation(edit other, viewer, id, invitation))
  proof_only(identical(here, there) and differ_only_in_points(one, other, household))
}

pub fn joining_tells_nothing(
  edit one: State,
  edit other: State,
  household: Str,
  accounts: Members,
  viewer: Viewer,
  invitation: Str,
) -> ProofOnly<Bool> fails nothing {
  proved require differ_only_in_points(one, other, household)
  claim result

  proof maps_go_by_entries()
  here = outcome(() => households.join_bed(edit one, accounts, viewer, invitation))
  there = outcome(() => households.join_bed(edit other, accounts, viewer, invitation))
  proof_only(identical(here, there) and differ_only_in_points(one, other, household))
}

pub fn taking_off_tells_nothing(
  edit one: State,
  edit other: State,
  household: Str,
  accounts: Members,
  viewer: Viewer,
  id: Str,
  name: Str,
  invitation: Str,
) -> ProofOnly<Bool> fails nothing {
  proved require differ_only_in_points(one, other, household)
  claim result

  here = outcome(() => households.take_off(edit one, accounts, viewer, id, name, invitation))
  there = outcome(() => households.take_off(edit other, accounts, viewer, id, name, invitation))
  proof_only(identical(here, there) and differ_only_in_points(one, other, household))
}

pub fn handing_in_tells_nothing(
  edit one: State,
  edit other: State,
  household: Str,
  viewer: Viewer,
  id: Str,
  sheet: Sheet,
) -> ProofOnly<Bool> fails nothing {
  proved require differ_only_in_points(one, other, household)
  claim result

  here = outcome(() => points.save_sheet(edit one, viewer, id, sheet))
  there = outcome(() => points.save_sheet(edit other, viewer, id, sheet))
  proof_only(identical(here, there) and differ_only_in_points(one, other, household))
}

// Whichever of two sheets a household hands in, it makes two such worlds.
pub fn any_sheet_looks_alike(
  edit one: State,
  edit other: State,
  viewer: Viewer,
  id: Str,
  sheet: Sheet,
  other_sheet: Sheet,
) -> ProofOnly<Bool> fails nothing {
  proved require differ_only_in_points(one, other, viewer.id())
  claim result

  points.save_sheet(edit one, viewer, id, sheet) catch _ { return proof_only(true) }
  points.save_sheet(edit other, viewer, id, other_sheet) catch _ { return proof_only(true) }
  proof_only(differ_only_in_points(one, other, viewer.id()))
}

// Closing has to depend on the points. But it's refused in the same way in both worlds, and if it
// goes through, nothing can tell them apart except the stretches.
pub fn closing_tells_only_the_cuts(
  edit one: State,
  edit other: State,
  household: Str,
  accounts: Members,
  viewer: Viewer,
  id: Str,
  named: List<Text>?,
) -> ProofOnly<Bool> fails nothing {
  proved require differ_only_in_points(one, other, household)
  claim result

  // The worlds still look alike once the households with deleted accounts have been taken off.
  if one.beds.has(id) {
    var one_left = copy one, other_left = copy other

    // allow(lost-edit): only the proof looks at these copies
    one_left.remove_deleted_households(accounts, id)

    // allow(lost-edit): as above
    other_left.remove_deleted_households(accounts, id)
    prove differ_only_in_points(one_left, other_left, household)
  }

  here = outcome(() => closing.close_bed(edit one, accounts, viewer, id, named))
  there = outcome(() => closing.close_bed(edit other, accounts, viewer, id, named))
  cuts_differ = here is :replied(_)
    and there is :replied(_)
    and one.beds.get(id)?.stretches != other.beds.get(id)?.stretches
  proof_only(
    cuts_differ or (identical(here, there) and differ_only_in_points(one, other, household))
  )
}
