# Dividing the Garden Border

An HTTP service that cuts a long shared flower bed into one unbroken stretch per household. A steward
marks out the bed, each household privately spreads points along it, and closing cuts it by the
Even-Paz method. Everyone then sees the measurements, and each household alone sees what its stretch
is worth by its own points.

## Running it

    stet build
    tmp/main

It listens on 127.0.0.1:8080 and saves in data/, unless you set `HOST`, `PORT` or `DATA`. In another
shell, Ann and Bo divide twelve meters that have a stump in the middle. Ann is also the steward.

```sh
api=http://127.0.0.1:8080
field() { sed -E "s/.*\"$1\":\"([^\"]*)\".*/\1/"; }
sign_up() { curl -s $api/join --json "{\"name\":\"$1\",\"password\":\"a long password\"}" | field token; }
ann="Authorization: Bearer $(sign_up ann)"
bo="Authorization: Bearer $(sign_up bo)"

bed=$api/beds/$(curl -s $api/beds -H "$ann" --json \
  '{"title":"Lawn","length_cm":1200,"unusable":[{"from_cm":500,"to_cm":600}]}' | field id)
invitation=$(curl -s $bed/invitation -H "$ann")
curl -s $api/households -H "$ann" --json "$invitation"
curl -s $api/households -H "$bo" --json "$invitation"

curl -s -X PUT $bed/points -H "$ann" --json \
  '{"parts":[{"from_cm":0,"to_cm":400,"points":80},{"from_cm":1000,"to_cm":1200,"points":20}]}'
curl -s -X PUT $bed/points -H "$bo" --json '{"parts":[{"from_cm":0,"to_cm":1200,"points":100}]}'

curl -s -X POST $bed/close -H "$ann"
curl -s $bed/share -H "$bo"
```

The last reply is:

```json
{"from_cm":400,"to_cm":1200,"length_cm":800,"usable_cm":700,"total_points":100,"worth":63.636364,"equal_share":50.000000,"rounding_allowance":0.090910}
```

## Routes

| Route | Who | What it does |
|-|-|-|
| `POST /join`, `POST /login` | anyone | Takes a `name` and a `password`, and returns a `token` |
| `POST /logout`, `DELETE /me` | signed in | Ends the session, or deletes the account (send the `password`) |
| `POST /beds` | signed in | Marks out a bed, with the caller as its steward |
| `GET /beds` | signed in | Lists the caller's beds. Takes a `limit`, and the last page's `next` as `from` |
| `GET /beds/:id` | steward, households | The bed, who has handed in points, and once it's closed the `stretches` |
| `GET /beds/:id/invitation` | steward | The invitation to hand to the neighbors |
| `POST /households` | whoever has the `invitation` | Joins that bed |
| `DELETE /beds/:id/households/:name` | steward, that household | Takes a household off an open bed |
| `PUT /beds/:id/points` | a household | Hands in or replaces its points, while the bed is open |
| `GET /beds/:id/points` | a household | Its own points |
| `POST /beds/:id/close` | steward | Cuts the bed for good, once every household has handed in points |
| `GET /beds/:id/share` | a household | Its stretch and that stretch's worth, once the bed is closed |
| `DELETE /beds/:id` | steward | Deletes an open bed |

A refusal is JSON with an `error` code and a `message`. A write may carry an `idempotency-key` header,
which makes it safe to retry. A bed can have 1,000,000 cm, 100 unusable parts and 200 households, and
one account can have a part in 200 beds.

## Points, cuts and the allowance

Positions are whole centimeters from the start of the bed. A household gives 1 to 1,000,000 points to
each of up to 100 parts, which mustn't overlap. They needn't add up to any total, since only their
proportions matter. A part's points are spread evenly over its usable centimeters, and all other
ground is worth nothing. Worth is counted to a millionth of a point.

At closing, the group is split in two, with the odd household in the first half. Each household's
points put a mark, to the nearest centimeter, where the first half would have its part of the worth.
The bed is cut between the two middle marks, and each half goes on in the same way with its own side.

With n households, the `equal_share` is an nth of a household's points. Its `rounding_allowance` is
2(n − 1)/n times the worth of its most valuable centimeter.

## What's proved

- Closing gives exactly one stretch to each household on the bed's list, and each has usable ground.
- Every centimeter of the bed is in exactly one stretch, and no stretch leaves the bed.
- By the points that a household handed in, its stretch's worth plus its allowance is at least an
  equal share. The allowance is never more than two of its most valuable centimeters. That the worth
  which the service works out is the one described above is only tested.
- No route saves points for anyone but the caller, or after closing. Someone else can only discard
  them, along with the household's place on the bed.
- Only the steward closes a bed, and only with every household's points. No route changes a closed
  bed, or deletes it while another household's points are on it.
- Saved points are only opened for the household that handed them in, and to close their bed. That
  no reply then gives them away is only tested.

The proofs take the server library's sign-in and store on trust, and cover calls that return.

## What's only tested, or checked as it runs

- The worth that a household is told is within a millionth of a point of an exact model's, and its
  allowance is within three.
- A household that joins twice is listed once, and a bed that's ready does close.
- The cuts are where the method above puts them, and replies show what was saved.
- The steward, the other households and strangers get the same replies whatever a household's points
  are, as long as the cuts come out the same. The cuts themselves do hint at the points. Whoever runs
  the server can read its files, which aren't encrypted.
- Strangers can't see or change a bed, and generated sequences of requests get no 500.
- What was acknowledged survives crashes, power losses and disk faults, even if points race a closing.
- The largest bed that the limits allow is divided by the built server, in test/run.stet.
- Every write is checked against the quota of beds, and against who may add or remove a household or
  a bed.
