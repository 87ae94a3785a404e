# Dividing the Garden Border

Neighbors who share a long flower bed seldom want the same parts of it. One prizes the sun, and another
the faucet. This HTTP service gives each household one unbroken stretch of the bed, worth at least an
equal share by that household's own opinion, apart from a stated allowance for rounding.

A steward marks out the bed and invites the neighbors. Each household then privately spreads points
along the bed, to say what it values. When the steward closes the bed, the service cuts it, widens the
stretches that are too narrow to plant, and tidies the cuts so that a nearby stump or path can be the
boundary. Everyone sees the measurements, but only a household itself sees its points and what its
stretch is worth by them.

## Dividing a bed

Build the service and start it:

    stet build
    tmp/main

It listens on 127.0.0.1:8080 and saves in data/, unless you set `HOST`, `PORT` or `DATA`. Run the
following in another shell. Ann and Bo divide twelve meters that have a stump in the middle.

```sh
api=http://127.0.0.1:8080
field() { sed -E "s/.*\"$1\":\"([^\"]*)\".*/\1/"; }

# 1. Each neighbor signs up, and gets a token to send with every other request.
sign_up() { curl -s $api/join --json "{\"name\":\"$1\",\"password\":\"a long password\"}" | field token; }
ann="Authorization: Bearer $(sign_up ann)"
bo="Authorization: Bearer $(sign_up bo)"

# 2. Ann marks out the bed, which makes her its steward.
bed=$api/beds/$(curl -s $api/beds -H "$ann" --json \
  '{"title":"Lawn","length_cm":1200,"unusable":[{"from_cm":500,"to_cm":600}],"plantable_cm":60}' |
  field id)

# 3. She hands out the invitation. She wants a stretch too, so both of them join.
invitation=$(curl -s $bed/invitation -H "$ann")
curl -s $api/households -H "$ann" --json "$invitation"; echo
curl -s $api/households -H "$bo" --json "$invitation"; echo

# 4. Each hands in points. Ann mostly wants the first four meters, and Bo likes all of the bed.
curl -s -X PUT $bed/points -H "$ann" --json \
  '{"parts":[{"from_cm":0,"to_cm":400,"points":80},{"from_cm":1000,"to_cm":1200,"points":20}]}'
curl -s -X PUT $bed/points -H "$bo" --json '{"parts":[{"from_cm":0,"to_cm":1200,"points":100}]}'

# 5. Ann closes the bed for good, and names the households that she expects to be on it.
curl -s $bed/close -H "$ann" --json '{"households":["ann","bo"]}'; echo

# 6. Bo asks for his share.
curl -s $bed/share -H "$bo"; echo
```

The last reply says that Bo's stretch runs from 400 to 1,200 cm, and holds about 64 of his 100 points:

```json
{"from_cm":400,"to_cm":1200,"length_cm":800,"usable_cm":700,"narrow":false,"total_points":100,"worth":63.636364,"equal_share":50.000000,"rounding_allowance":0.090910}
```

## Routes

| Route | Who may call it | What it does |
|-|-|-|
| `POST /join`, `POST /login` | anyone | It takes a `name` and a `password`, and returns a `token`. |
| `POST /logout` | anyone signed in | It ends that session. |
| `DELETE /me` | anyone signed in | It deletes the account. A wrong or missing `password` gets 403, however new the session is. |
| `POST /beds` | anyone signed in | It marks out a bed with a `title` and a `length_cm`, and any `unusable` parts, `plantable_cm` or `snap_cm`. The caller is its steward. |
| `GET /beds` | anyone signed in | It lists a page of the caller's beds, newest first. Send a page's `next` as `from` to get the one after it. |
| `GET /beds/:id` | the steward and households | It shows the bed, who has handed in points and, once it's closed, the `stretches`. |
| `DELETE /beds/:id` | the steward | It deletes an open bed. |
| `GET /beds/:id/invitation` | the steward | It shows the invitation to hand to the neighbors. |
| `POST /beds/:id/invitation` | the steward | It replaces an open bed's invitation and returns the new one. Earlier ones then get 404. |
| `POST /households` | anyone signed in who has the `invitation` | It adds the caller to that bed. |
| `DELETE /beds/:id/households/:name` | the steward or that household | It takes a household off an open bed. |
| `PUT /beds/:id/points` | a household | It hands in or replaces the household's points, while the bed is open. |
| `GET /beds/:id/points` | a household | It shows the household's own points. |
| `POST /beds/:id/close` | the steward | It cuts the bed for good. The body may name the `households`. |
| `GET /beds/:id/share` | a household | It shows the household's stretch and that stretch's worth, once the bed is closed. |
| `GET /healthz` | anyone | It answers 200 while the service is up. |

A refusal is JSON with an `error` code and a `message`. A write may carry an `idempotency-key` header,
which makes it safe to retry.

A bed's title has 1 to 200 characters. A bed can have 1,000,000 cm, 100 unusable parts and 200
households. A page has up to 50 beds, unless you ask for a `limit` from 1 to 200. One account can have a
part in 200 beds. Closed beds still count toward that, and can't be left or deleted, so a steward who has
closed 200 beds needs a new account.

## Before you close a bed

Every household has to hand in its points first. If one never does, the steward can take it off the bed.

The equal share is for each account, and the service can't tell who is behind one. A neighbor who joins
with five accounts gets five shares, and that neighbor may be the steward. A name can also look just like
another, as "bо" with a Cyrillic "о" does. So the neighbors have to check the bed's list of households
among themselves.

A closing that names its `households` only goes through if exactly those would get the stretches.
Otherwise it gets 409 `households_changed`, and the bed stays open. Order, repeats and case don't
matter. With no body, or with `{}`, the bed closes with whoever is on it at that moment. Any other
body gets 400. So does a closing with any query parameter, since the names go in the body.

A name means whoever has that account at the closing, and a deleted account's name is free for anyone
to take at once. So if the invitation may have got out, replace it before you look over the list.

## Points, cuts and the allowance

Positions are whole centimeters from the start of the bed. A household gives 1 to 1,000,000 points to
each of up to 100 parts, which mustn't overlap. They needn't add up to any total, since only their
proportions matter. A part's points are spread evenly over its usable centimeters, and all other
ground is worth nothing. The cuts go by the exact worth, so multiplying all of a household's points by
the same number changes nobody's stretch. Only the figures in a share are rounded, to a millionth of a
point.

Closing cuts the bed by the Even-Paz method. The group is split in two, with the odd household in the
first half. Each household's points put a mark, to the nearest centimeter, where the first half would
have its part of the worth. The bed is cut halfway between the two middle marks, so that both halves
share the ground that neither needs. Each half then goes on in the same way with its own side.

With n households, the `equal_share` is an nth of a household's points. Its `rounding_allowance` is
2(n − 1)/n times the worth of its most valuable centimeter, so never more than two such centimeters.
If a household has 1/(2n − 2) of its points or more on one centimeter, the allowance covers its whole
equal share, and its stretch may be worth nothing. Among ten households, that's anyone who wants only
18 cm.

The cuts give something away. With two households, each can work out the middle of the other's points
from the cut. A steward can bring that about by removing the rest, even after they've handed in their
points.

## Widening

A stretch's width is its `usable_cm`, whether or not an unusable part lies within it. The steward may
say how wide one ought to be, by marking out the bed with a `plantable_cm` from 1 to its usable
centimeters. It's 1 if it's left out, as it is for beds that were saved before there was one, and it
can't be edited. The bed takes no more households than could each have that much, and the next gets
409 `full`.

Once the bed has been cut, the cuts are moved, with the households kept in their order. Fairness comes
first. A household's floor is its exact equal share, or its exact worth before any cut moved if that's
less, and a layout is fair if nobody is under their floor. The allowance is never spent on widening.
Among the fair layouts:

1. The narrowest stretch is as wide as it can be, up to `plantable_cm`.
2. Keeping that, so is the first stretch along the bed, then the second, and so on.
3. Keeping all that, the first cut is as near as it can be to where it was, in usable centimeters.
   Then so is the second, and so on.

So if every stretch is wide enough already, widening moves nothing. Say that on 1,200 cm Ann wants only
0 to 40 and Bo only 0 to 200, which puts the cut at 60. A `plantable_cm` of 80 moves it to 80. One of
150 only moves it to 100, where Bo is down to half of his points.

A closing is never refused for want of width. A stretch that's still under `plantable_cm` is shown as
`narrow`, in the bed's `stretches` and in its household's share. Nobody is shown where the cuts were
before they moved, or anyone's floor. Widening has two limits:

- Several households that want only the same small spot may still get narrow stretches, since each has
  to keep its part of that spot.
- A cut that stops short hints at a neighbor's points. When hers stops at 100, Ann can tell that about
  half of Bo's points lie beyond it.

## Tidying

A cut that lands just beside a stump leaves one household a scrap on the far side of it. To let the
stump be the boundary, the steward marks out the bed with a `snap_cm` from 0 to 100. It's 0 if it's
left out, as it is for beds that were saved before there was one, and it can't be edited. It works with
or without a `plantable_cm`.

Once the bed has been cut and widened, the cuts are tidied one at a time, from the start of the bed.
Each moves to its nearest unusable part, if that's at most `snap_cm` usable centimeters away. Of two
that are equally near, it takes the earlier. The part goes to the later stretch, and the `stretches`
and the shares describe the final cuts.

```json
{"title":"Lawn","length_cm":1200,"unusable":[{"from_cm":500,"to_cm":600}],"snap_cm":25}
```

Say that on this bed Ann wants only 0 to 400, and Bo only 700 to 1,200. That puts the cut at 625, which
would leave Ann 25 cm beyond the stump. So it moves, and Ann gets 0 to 500 and Bo the rest. With a
`snap_cm` of 24 it would stay.

Tidying can cost a household some worth, but the earlier promises come first. A cut stays where it is,
and no other unusable part is tried, if moving it would:

- leave a stretch with no usable ground,
- take a household under its floor, which is the same as in widening, or
- leave a stretch under both `plantable_cm` and the width that widening gave it.

So tidying never makes a stretch narrow, or a narrow one narrower, and it never spends the allowance.
The bed's other cuts are still tidied. If Ann and Bo both want all of that bed, their cut stays at 650
whatever the `snap_cm`, since 500 would leave Ann less than half of her points. Tidying has two limits:

- A cut that has to stay can leave a household a scrap beyond a stump or a driveway, even one of a
  single centimeter. The scrap counts toward its width, so that stretch needn't be shown as `narrow`.
- A cut that stays near an unusable part hints that a neighbor couldn't spare that ground.

## What's proved, and what's only tested

`stet prove --thorough` proves the following, for beds of any allowed size.

- **The bed is shared out.** Each household gets one stretch, with some usable ground, and every
  centimeter is in exactly one stretch.
- **Everyone gets an equal share, less the allowance,** by the points that were saved for them. A share's
  worth is true to a millionth of a point, and its allowance to three millionths.
- **Moving the cuts takes nobody under their floor.** If some fair layout gives everyone `plantable_cm`,
  no stretch is narrow. Tidying moves a cut only to an unusable part within `snap_cm`, and never makes a
  stretch narrow, or a narrow one narrower.
- **Points are sealed.** Nobody else can hand in a household's points. Apart from the stretches, nothing
  that today's routes under /beds and /households tell anyone else depends on what those points are.
- **A bed is private to its people.** Only its steward and households are shown it, and joining takes the
  current invitation. Only the steward replaces that, removes another household or deletes an open bed.
- **Closing is final.** Only the steward closes a bed, with everyone's points, and its cuts then never
  change. If the closing names households, just those get ground. An account that was already deleted
  gets none.

The proofs take the server library's sign-in, store and JSON on trust, and don't check what earlier
versions saved. What's proved of replies is proved of the function behind each route. For most routes,
it's only tested that the handler passes on the request and sends the answer. The proofs don't rule out
every panic, or that some other reply gives away an invitation, and they say nothing of the log or of
how long a reply takes. Whoever runs the server can read its files, which aren't encrypted, and deleted
points can stay in them for a day.

`stet test --thorough --scripts` tests the following, which aren't proved from end to end.

- The saved cuts fall exactly where the rules above put them, and multiplying a household's points
  moves none. They're compared with a plain model on generated beds, which are small ones for widening.
- A closing's names are matched to the right accounts, and its refusals come in their order.
- A replaced invitation never works again, and strangers who try every route can't see or change a bed.
- A wrong or missing password deletes no account, and a deleted account's points and open beds do go.
- The limits on beds, households, pages and points take the last value allowed, and refuse the next.
- What was acknowledged survives crashes, power losses and disk faults, and beds that earlier versions
  saved keep their stretches or close as they would have.
- The largest bed that the limits allow is divided within a second.
