// The routes for marking out beds.
import error
import json { Json }
import server/http { Created, Reply, Request, Response, SignedIn }
import server/verbs { Verbs }
import ./border { Cm, Mismeasured, Span }
import ./state { Bed, database, Title }

pub fn add_routes(edit router: http.Router<Text>) { router.write("POST /beds", create) }

data BedResponse is Json {
  id: Text,
  title: Text,
  length_cm: Int,
  unusable: List<Span>,
  usable_cm: Int,
}

fn describe(id: Str, bed: Bed) -> BedResponse {
  BedResponse {
    id,
    title: bed.title,
    length_cm: bed.border.length_cm,
    unusable: bed.border.unusable,
    usable_cm: bed.border.usable_cm(),
  }
}

type UnusableParts = List<Span> where it.size <= 100
data NewBed is Json { title: Title, length_cm: Cm, unusable: UnusableParts = [] }

fn create(caller: SignedIn<Text>, request: Request, new: NewBed) -> Response {
  measured = border.measure(new.length_cm, new.unusable) catch why { fail refusal(why) }
  database.write(request, caller, (state, tx) => {
    id = tx.new_id()
    bed = Bed { title: new.title, steward: tx.user_id, border: measured }
    state.beds.insert(id, bed)
    Created(describe(id, bed)).respond()
  })
}

fn refusal(why: Mismeasured) -> error.Error {
  match why {
    :past_the_end => error.bad_request("An unusable part runs past the end.", code: "past_the_end")
    :overlapping => error.bad_request("Two unusable parts overlap.", code: "overlapping")
    :nothing_usable => error.bad_request("The bed has no usable ground.", code: "nothing_usable")
  }
}
