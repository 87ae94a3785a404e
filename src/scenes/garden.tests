// What the scenes in this folder share. Each scene runs the real server on a simulated network,
// disk and clock.
import json { Json }
import server/scenarios { Reply, TestClient, anonymous, as_user }
import ../model

// Those who take part in generated scenes.
pub type Person = sam | ann | bo | cy

// Everyone has the same one, so that a request that's replayed as someone else can still work.
pub const password = "a-long-password"

pub fn sign_up(name: Str) -> TestClient {
  as_user(name).with_login(anonymous().post("/join", "name={name}&password={password}", :form))
}

pub fn log_in(name: Str) -> TestClient {
  as_user(name).with_login(anonymous().post("/login", "name={name}&password={password}", :form))
}

pub fn delete_account(client: TestClient) -> Reply {
  client.call("DELETE", "/me", "password={password}", :form)
}

// Unlike the service's own types, these can hold what it has to refuse.
pub data Span is Json { from_cm: Int, to_cm: Int }

// What a steward sends to mark out a bed. A field that's none is left out.
pub data Plan is Json {
  title: Text = "Lawn",
  length_cm: Int,
  unusable: List<Span>? = none,
  plantable_cm: Int? = none,
  snap_cm: Int? = none,
}

pub fn span(from_cm: Int, to_cm: Int) -> Span { Span { from_cm, to_cm } }

// Twelve meters, with and without a stump in the middle.
pub const lawn = Plan { length_cm: 1200, unusable: [span(500, 600)] }
pub const plain_lawn = Plan { length_cm: 1200, unusable: [] }

pub const ten_meters = Plan { length_cm: 1000, unusable: [span(400, 500)] }

// The JSON that a household hands in. Each part is its start, its end and its points.
pub fn sheet_of(parts: [(Int, Int, Int)]) -> Text {
  listed = parts.map(((from_cm, to_cm, points)) => model.Part { from_cm, to_cm, points })
  json.object().put("parts", listed).finish()
}

// A sheet with 100 points on one part.
pub fn wants(from_cm: Int, to_cm: Int) -> Text { sheet_of([(from_cm, to_cm, 100)]) }

pub const sunny_end = wants(0, 300)
pub const all_of_it = wants(0, 1200)
pub const anywhere = sheet_of([(0, 1200, 11)])
pub const faucet = sheet_of([(0, 1000, 30), (1000, 1200, 70)])

pub fn send_plan(steward: TestClient, plan: Plan) -> Reply {
  steward.post("/beds", json.encode(plan))
}

// Has the steward mark out a bed that these households then join, and returns its path.
pub fn mark_out(steward: TestClient, households: [TestClient], plan: Plan = lawn) -> Text {
  bed = "/beds/{send_plan(steward, plan).text_at("id")}"
  for household in households { expect join(household, steward, bed).status() == 200 }
  bed
}

pub fn join(household: TestClient, steward: TestClient, bed: Str) -> Reply {
  household.post("/households", steward.get("{bed}/invitation").body)
}

pub fn replace_invitation(steward: TestClient, bed: Str) -> Reply {
  steward.post("{bed}/invitation", "")
}

pub fn hand_in(household: TestClient, bed: Str, sheet: Str) {
  expect household.put("{bed}/points", sheet).status() == 204
}

// Has these households sign up, join in order and hand in their sheets. The first is the steward.
// Returns them and the bed's path.
pub fn ready_bed<n>(plan: Plan, sheets: [(Str, Text); n]) -> ([TestClient; n], Text) {
  var households = [anonymous(); n]
  for i, (name, _) in sheets { households[i] = sign_up(name) }
  bed = mark_out(households[0], households, plan)
  for i, (_, sheet) in sheets { hand_in(households[i], bed, sheet) }
  (households, bed)
}

pub const ann_and_bo = [("ann", all_of_it), ("bo", all_of_it)]

pub fn close(steward: TestClient, bed: Str) -> Reply { steward.post("{bed}/close", "") }

pub fn close_for(steward: TestClient, bed: Str, names: List<Text>) -> Reply {
  steward.post("{bed}/close", json.object().put("households", names).finish())
}

pub fn expect_conflict(reply: Reply, code: Str) {
  expect reply.status() == 409 and reply.text_at("error") == code
}

pub data ShownStretch is Json {
  household: Text,
  from_cm: Int,
  to_cm: Int,
  usable_cm: Int,
  narrow: Bool,
}

// The stretches of twelve meters that all went to one household.
pub fn all_for(household: Str, usable_cm: Int) -> Text {
  json.encode([ShownStretch { household, from_cm: 0, to_cm: 1200, usable_cm, narrow: false }])
}

// The stretches that `ann_and_bo` get of the plain lawn.
pub const halves = `[{"household":"ann","from_cm":0,"to_cm":600,"usable_cm":600,"narrow":false},`
  + `{"household":"bo","from_cm":600,"to_cm":1200,"usable_cm":600,"narrow":false}]`

pub data Layout { stretches: List<ShownStretch> }

// Closes a bed that's ready, and returns the stretches that it's then shown with.
pub fn divide(steward: TestClient, bed: Str) -> Layout {
  closed = close(steward, bed)
  expect closed.status() == 200 and closed.body == steward.get(bed).body
  Layout { stretches: json.decode<List<ShownStretch>>(closed.json_at("stretches")) }
}

// Each stretch's household, ends and width, and whether it's narrow.
pub fn Layout.text(self) -> Text {
  @stretches
    .map(each => {
      narrow = if each.narrow { ", narrow" } else { "" }
      "{each.household} {each.from_cm}-{each.to_cm} ({each.usable_cm}{narrow})"
    })
    .join(", ")
}

// Where each stretch but the first starts.
pub fn Layout.cuts(self) -> List<Int> { @stretches[1..].map(each => each.from_cm) }

pub fn worth(household: TestClient, bed: Str) -> Text {
  household.get("{bed}/share").json_at("worth")
}
