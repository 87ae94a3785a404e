// The routes for a household's own points, and for what its stretch is worth by them.
import error
import format
import json { Json }
import server/http { Request, Response, SignedIn }
import server/private_rows { Private }
import server/verbs { Verbs }
import ./access { Viewer }
import ./border { Cm, Misplaced, Span }
import ./division
import ./opinion { Appraisal }
import ./state { database, State }
import ./valuation { Bid, max_bids, Points }

pub fn add_routes(edit router: http.Router<Text>) {
  router.write("PUT /beds/:id/points", hand_in)
  router.read("GET /beds/:id/points", show)
  router.read("GET /beds/:id/share", show_share)
}

pub data Part is Json { from_cm: Cm, to_cm: Cm, points: Points }
  where from_cm < to_cm, "must end after it starts"

pub type Parts = List<Part> where 1 <= it.size <= max_bids
pub data Sheet is Json { parts: Parts }

fn Part.to_bid(self) -> Bid {
  claim result.span.from_cm == @from_cm and result.span.to_cm == @to_cm and result.points == @points

  Bid { span: Span { from_cm: @from_cm, to_cm: @to_cm }, points: @points }
}

fn Part.of_bid(bid: Bid) -> Part {
  Part { from_cm: bid.span.from_cm, to_cm: bid.span.to_cm, points: bid.points }
}

fn hand_in(caller: SignedIn<Text>, request: Request, id: Str, sheet: Sheet) -> Response {
  claim before save_sheet(_, _, asked, sent) { asked == id and sent == sheet }

  database.write(request, caller, (state, tx) => {
    save_sheet(edit state, access.writer_for(tx), id, sheet)
    http.empty(204)
  })
}

// These replace any points that the household handed in before.
pub fn save_sheet(edit state: State, viewer: Viewer, id: Str, sheet: Sheet) {
  claim if succeeds {
    state.sealed(id, viewer.id()) is some(own)
      and is_permutation(own.bids, sheet.parts.map(part => part.to_bid()))
  }

  bed = access.bed_as_household(state, viewer, id)
  access.check_open(bed)
  own = opinion.spread(bed.border, sheet.parts.map(part => part.to_bid())) catch why {
    fail refusal(why)
  }

  state.opinions.put((id, viewer.id()), Private(viewer.id(), own))
}

fn refusal(why: Misplaced) -> error.Error {
  match why {
    :past_the_end => error.bad_request("A part runs past the end.", code: "past_the_end")
    :overlapping => error.bad_request("Two parts overlap.", code: "overlapping")
    :nothing_usable => error.bad_request("A part has no usable ground.", code: "nothing_usable")
  }
}

fn show(caller: SignedIn<Text>, request: Request, id: Str) -> Sheet {
  claim before own_sheet(_, viewer, asked) { viewer.id() == caller.id and asked == id }
  claim if succeeds { own_sheet returned result }

  database.read(request, state => own_sheet(state, access.viewer_for(caller), id))
}

pub fn own_sheet(state: State, viewer: Viewer, id: Str) -> Sheet {
  claim if succeeds {
    state.sealed(id, viewer.id()) is some(own)
      and result.parts.map(part => part.to_bid()) == own.bids
  }

  _ = access.bed_as_household(state, viewer, id)
  own = error.found(access.own_opinion(state, viewer, id))
  Sheet { parts: own.bids.map(Part.of_bid) }
}

pub data Share is Json {
  from_cm: Int,
  to_cm: Int,
  length_cm: Int,
  usable_cm: Int,
  narrow: Bool,
  appraisal: format.Flat<Appraisal>,
}

fn show_share(caller: SignedIn<Text>, request: Request, id: Str) -> Share {
  claim before own_share(_, viewer, asked) { viewer.id() == caller.id and asked == id }
  claim if succeeds { own_share returned result }

  database.read(request, state => own_share(state, access.viewer_for(caller), id))
}

pub fn own_share(state: State, viewer: Viewer, id: Str) -> Share {
  claim succeeds
    == (state.beds.row(id) is some(bed)
      and bed.households.has(viewer.id())
      and bed.stretches is not none)

  // It's the viewer's own stretch, by its own points and the bed's number of households.
  claim if succeeds {
    state.beds.row(id) is some(bed)
      and bed.stretches is some(stretches)
      and state.sealed(id, viewer.id()) is some(own)
      and any stretch in stretches {
        stretch.household == viewer.id()
          and result.from_cm == stretch.span.from_cm
          and result.to_cm == stretch.span.to_cm
          and result.length_cm == result.to_cm - result.from_cm
          and result.usable_cm == bed.border.usable_in(stretch.span)
          and result.narrow == (result.usable_cm < bed.plantable_cm)
          and result.appraisal.value == own.appraise(bed.border, stretch.span, bed.households.size)
      }
  }

  // Nobody is ever shown a stretch that falls short.
  claim if succeeds and state.is_valid() {
    result.usable_cm > 0
      and result.appraisal.value.worth.units + result.appraisal.value.rounding_allowance.units
        >= result.appraisal.value.equal_share.units
  }

  bed = access.bed_as_household(state, viewer, id)
  stretches = bed.stretches else fail error.conflict("The bed is still open.", code: "open")
  span = stretches.first_where(stretch => stretch.household == viewer.id())?.span
    else panic("each household has a stretch")
  own = access.own_opinion(state, viewer, id) else panic("a bed closes with everyone's points")

  // Without this step, the last claim takes a long search.
  prove if state.is_valid() {
    division.keeps_promise(bed.border, own, span, bed.households.size)
  }

  Share {
    from_cm: span.from_cm,
    to_cm: span.to_cm,
    length_cm: span.length(),
    usable_cm: bed.border.usable_in(span),
    narrow: bed.is_narrow(span),
    appraisal: format.Flat(own.appraise(bed.border, span, bed.households.size)),
  }
}
