// Divides the largest bed that the limits allow on the built server, with real sockets and files.
import exec
import json { Json }
import web
import ./built_server

const password = "a long password"
const length_cm = 1_000_000
const households = 200
const longest_name = 64
const parts = 100
const part_cm = length_cm / parts
const stump_cm = 7
const most_plantable_cm = (length_cm - parts * stump_cm) / households
const most_snap_cm = 100

type RoundedPoints = Decimal(6)
data Span is Json { from_cm: Int, to_cm: Int }

data NewBed is Json {
  title: Text,
  length_cm: Int,
  unusable: List<Span>,
  plantable_cm: Int,
  snap_cm: Int,
}

data Bed is Json { id: Text, stretches: List<Span>? }
data Invitation is Json { invitation: Text }
data Part is Json { from_cm: Int, to_cm: Int, points: Int }
data Sheet is Json { parts: List<Part> }
data Closing is Json { households: List<Text> }

data Share is Json {
  from_cm: Int,
  to_cm: Int,
  worth: RoundedPoints,
  equal_share: RoundedPoints,
  rounding_allowance: RoundedPoints,
}

// Every household wants all of the bed, each in its own way, with nearly the most points allowed.
fn sheet_for(household: Int) -> Sheet {
  Sheet {
    parts: List.filled_by(parts, i => Part {
      from_cm: i * part_cm,
      to_cm: (i + 1) * part_cm,
      points: 1_000_000 - household * i * 7_919 % 100_000,
    }),
  }
}

// Returns the closed bed.
fn divide(
  steward: web.Client,
  names: [Text],
  clients: [web.Client],
  plantable_cm: Int,
  snap_cm: Int = 0,
) -> Bed {
  unusable = List.filled_by(parts, i => Span {
    from_cm: i * part_cm + 10,
    to_cm: i * part_cm + 10 + stump_cm,
  })

  plan = NewBed { title: "Boulevard", length_cm, unusable, plantable_cm, snap_cm }
  id = steward.post_json<Bed>("/beds", json.encode(plan)).id
  invitation = json.encode(steward.get_json<Invitation>("/beds/{id}/invitation"))
  for i, client in clients {
    _ = client.post_json<Bed>("/households", invitation)
    body = json.encode(sheet_for(i))
    _ = client.request("/beds/{id}/points", web.Request {
      method: "PUT",
      body: :bytes("application/json", body.bytes),
    })
  }

  closing = json.encode(Closing { households: copy names })
  began = Clock.monotonic()
  closed = steward.post_json<Bed>("/beds/{id}/close", closing)
  took = Clock.monotonic() - began
  Console.print("closing with plantable_cm {plantable_cm} and snap_cm {snap_cm} took {took}")
  if took > 1s { panic("closing took more than a second") }

  stretches = closed.stretches else panic("it didn't close")
  var end = 0
  for stretch in stretches {
    if stretch.from_cm != end or stretch.to_cm <= end { panic("the stretches don't line up") }
    end = stretch.to_cm
  }

  if end != length_cm or stretches.size != households { panic("the bed isn't all divided") }
  closed
}

fn checked_share(client: web.Client, bed: Bed) -> Share {
  share = client.get_json<Share>("/beds/{bed.id}/share")
  stretches = bed.stretches else panic("it didn't close")
  if not stretches.has(Span { from_cm: share.from_cm, to_cm: share.to_cm }) {
    panic("a stretch has moved")
  }

  if share.worth + share.rounding_allowance < share.equal_share { panic("a share is too small") }
  share
}

fn main() {
  var server = built_server.start("data")
  steward = built_server.sign_up("steward", password)
  names = List.filled_by(households, i => "household-{i}-".pad_end(longest_name, 'x'))
  clients = names.map(name => built_server.sign_up(name, password))
  unwidened = divide(steward, names, clients, 1)
  widened = divide(steward, names, clients, most_plantable_cm)
  if widened.stretches == unwidened.stretches { panic("no cut moved") }
  tidied = divide(steward, names, clients, 1, most_snap_cm)
  if tidied.stretches == unwidened.stretches { panic("no cut was tidied") }
  both = divide(steward, names, clients, most_plantable_cm, most_snap_cm)

  // The cuts and the points are really on the disk.
  _ = exec.stop(server, :kill, 0s)
  server = built_server.start("data")
  moved_beds = [widened, tidied, both]
  for client in clients {
    before = checked_share(client, unwidened)
    for moved in moved_beds {
      after = checked_share(client, moved)
      if after.worth < min(before.worth, before.equal_share) { panic("a move was unfair") }
    }
  }

  built_server.stop(server)
}
