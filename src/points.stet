// The routes for a household's own points, and for what its stretch is worth by them.
import error
import format
import json { Json }
import server/http { Request, Response, SignedIn }
import server/private_rows { Private }
import server/verbs { Verbs }
import ./access
import ./border { Cm, Span }
import ./opinion { Appraisal, Misplaced }
import ./state { database }
import ./valuation { Bid, max_bids, Points }

pub fn add_routes(edit router: http.Router<Text>) {
  router.write("PUT /beds/:id/points", hand_in)
  router.read("GET /beds/:id/points", show)
  router.read("GET /beds/:id/share", show_share)
}

data Part is Json { from_cm: Cm, to_cm: Cm, points: Points }
  where from_cm < to_cm, "must end after it starts"

type Parts = List<Part> where 1 <= it.size <= max_bids
data Sheet is Json { parts: Parts }

fn Part.to_bid(self) -> Bid {
  Bid { span: Span { from_cm: @from_cm, to_cm: @to_cm }, points: @points }
}

fn Part.of_bid(bid: Bid) -> Part {
  Part { from_cm: bid.span.from_cm, to_cm: bid.span.to_cm, points: bid.points }
}

// These replace any points that the household handed in before.
fn hand_in(caller: SignedIn<Text>, request: Request, id: Str, sheet: Sheet) -> Response {
  bids = sheet.parts.map(each => each.to_bid())
  database.write(request, caller, (state, tx) => {
    bed = access.bed_as_household(state, access.writer_for(tx), id)
    access.check_open(bed)
    own = opinion.spread(bed.border, bids) catch why { fail refusal(why) }
    state.opinions.put((id, tx.user_id), Private(tx.user_id, own))
    http.empty(204)
  })
}

fn refusal(why: Misplaced) -> error.Error {
  match why {
    :past_the_end => error.bad_request("A part runs past the end.", code: "past_the_end")
    :overlapping => error.bad_request("Two parts overlap.", code: "overlapping")
    :nothing_usable => error.bad_request("A part has no usable ground.", code: "nothing_usable")
  }
}

fn show(caller: SignedIn<Text>, request: Request, id: Str) -> Sheet {
  database.read(request, state => {
    viewer = access.viewer_for(caller)
    _ = access.bed_as_household(state, viewer, id)
    own = error.found(access.own_opinion(state, viewer, id))
    Sheet { parts: own.bids.map(Part.of_bid) }
  })
}

data Share is Json {
  from_cm: Int,
  to_cm: Int,
  length_cm: Int,
  usable_cm: Int,
  appraisal: format.Flat<Appraisal>,
}

fn show_share(caller: SignedIn<Text>, request: Request, id: Str) -> Share {
  database.read(request, state => {
    viewer = access.viewer_for(caller)
    bed = access.bed_as_household(state, viewer, id)
    stretches = bed.stretches else fail error.conflict("The bed is still open.", code: "open")
    span = stretches.first_where(stretch => stretch.household == caller.id)?.span
      else panic("each household has a stretch")
    own = access.own_opinion(state, viewer, id) else panic("a bed closes with everyone's points")
    Share {
      from_cm: span.from_cm,
      to_cm: span.to_cm,
      length_cm: span.length(),
      usable_cm: bed.border.usable_in(span),
      appraisal: format.Flat(own.appraise(bed.border, span, bed.households.size)),
    }
  })
}
