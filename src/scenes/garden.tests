// What the scenes in this folder share. Each scene runs the real server on a simulated network,
// disk and clock.
import json { Json }
import server/scenarios { Reply, TestClient, anonymous, as_user }
import ../model

// Everyone has the same one, so that a request that's replayed as someone else can still work.
pub const password = "a-long-password"

pub fn sign_up(name: Str) -> TestClient {
  as_user(name).with_login(anonymous().post("/join", "name={name}&password={password}", :form))
}

pub fn log_in(name: Str) -> TestClient {
  as_user(name).with_login(anonymous().post("/login", "name={name}&password={password}", :form))
}

pub fn delete_account(client: TestClient) -> Reply {
  client.call("DELETE", "/me", "password={password}", :form)
}

// Twelve meters, with a stump in the middle.
pub const lawn = `{"title":"Lawn","length_cm":1200,"unusable":[{"from_cm":500,"to_cm":600}]}`

pub const plain_lawn = `{"title":"Lawn","length_cm":1200,"unusable":[]}`

// A sheet with the same points on each of these parts.
pub fn sheet_of(points: Int, spans: [(Int, Int)]) -> Text {
  parts = spans.map(((from_cm, to_cm)) => model.Part { from_cm, to_cm, points })
  json.object().put("parts", parts).finish()
}

pub const sunny_end = `{"parts":[{"from_cm":0,"to_cm":300,"points":100}]}`

pub const faucet =
  `{"parts":[{"from_cm":0,"to_cm":1000,"points":30},{"from_cm":1000,"to_cm":1200,"points":70}]}`

pub const all_of_it = `{"parts":[{"from_cm":0,"to_cm":1200,"points":100}]}`
pub const anywhere = `{"parts":[{"from_cm":0,"to_cm":1200,"points":11}]}`

// Has the steward mark out a bed that these households then join, and returns its path.
pub fn mark_out(steward: TestClient, households: [TestClient], plan: Str = lawn) -> Text {
  bed = "/beds/{steward.post("/beds", plan).text_at("id")}"
  for household in households { expect join(household, steward, bed).status() == 200 }
  bed
}

pub fn join(household: TestClient, steward: TestClient, bed: Str) -> Reply {
  household.post("/households", steward.get("{bed}/invitation").body)
}

pub fn replace_invitation(steward: TestClient, bed: Str) -> Reply {
  steward.post("{bed}/invitation", "")
}

pub fn hand_in(household: TestClient, bed: Str, sheet: Str) {
  expect household.put("{bed}/points", sheet).status() == 204
}

pub fn close(steward: TestClient, bed: Str) -> Reply { steward.post("{bed}/close", "") }

pub fn close_for(steward: TestClient, bed: Str, names: List<Text>) -> Reply {
  steward.post("{bed}/close", json.object().put("households", names).finish())
}

pub fn expect_conflict(reply: Reply, code: Str) {
  expect reply.status() == 409 and reply.text_at("error") == code
}

pub data ShownStretch is Json {
  household: Text,
  from_cm: Int,
  to_cm: Int,
  usable_cm: Int,
  narrow: Bool,
}

pub fn worth(household: TestClient, bed: Str) -> Text {
  household.get("{bed}/share").json_at("worth")
}
