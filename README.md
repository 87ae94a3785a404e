# Dividing the Garden Border

An HTTP service that cuts a long shared flower bed into one unbroken stretch per household. A steward
marks out the bed, each household privately spreads points along it, and closing cuts it by the
Even-Paz method, widens the stretches that are too narrow to plant, and lets a nearby stump or path be
the boundary. Everyone then sees the measurements, and each household alone sees what its stretch is
worth by its own points.

## Running it

    stet build
    tmp/main

It listens on 127.0.0.1:8080 and saves in data/, unless you set `HOST`, `PORT` or `DATA`. In another
shell, Ann and Bo divide twelve meters that have a stump in the middle. Ann is also the steward.

```sh
api=http://127.0.0.1:8080
field() { sed -E "s/.*\"$1\":\"([^\"]*)\".*/\1/"; }
sign_up() { curl -s $api/join --json "{\"name\":\"$1\",\"password\":\"a long password\"}" | field token; }
ann="Authorization: Bearer $(sign_up ann)"
bo="Authorization: Bearer $(sign_up bo)"

bed=$api/beds/$(curl -s $api/beds -H "$ann" --json \
  '{"title":"Lawn","length_cm":1200,"unusable":[{"from_cm":500,"to_cm":600}],"plantable_cm":60}' |
  field id)
invitation=$(curl -s $bed/invitation -H "$ann")
curl -s $api/households -H "$ann" --json "$invitation"
curl -s $api/households -H "$bo" --json "$invitation"

curl -s -X PUT $bed/points -H "$ann" --json \
  '{"parts":[{"from_cm":0,"to_cm":400,"points":80},{"from_cm":1000,"to_cm":1200,"points":20}]}'
curl -s -X PUT $bed/points -H "$bo" --json '{"parts":[{"from_cm":0,"to_cm":1200,"points":100}]}'

curl -s $bed/close -H "$ann" --json '{"households":["ann","bo"]}'
curl -s $bed/share -H "$bo"
```

The last reply is:

```json
{"from_cm":400,"to_cm":1200,"length_cm":800,"usable_cm":700,"narrow":false,"total_points":100,"worth":63.636364,"equal_share":50.000000,"rounding_allowance":0.090910}
```

## Routes

| Route | Who | What it does |
|-|-|-|
| `POST /join`, `POST /login` | anyone | Takes a `name` and a `password`, and returns a `token` |
| `POST /logout`, `DELETE /me` | signed in | Ends the session, or deletes the account (send the `password`) |
| `POST /beds` | signed in | Marks out a bed, with the caller as its steward. May give a `plantable_cm` and a `snap_cm` |
| `GET /beds` | signed in | Lists the caller's beds. Takes a `limit`, and the last page's `next` as `from` |
| `GET /beds/:id` | steward, households | The bed, who has handed in points, and once it's closed the `stretches` |
| `GET /beds/:id/invitation` | steward | The invitation to hand to the neighbors |
| `POST /beds/:id/invitation` | steward | Replaces an open bed's invitation and returns the new one. Earlier ones then get 404 |
| `POST /households` | whoever has the `invitation` | Joins that bed |
| `DELETE /beds/:id/households/:name` | steward, that household | Takes a household off an open bed |
| `PUT /beds/:id/points` | a household | Hands in or replaces its points, while the bed is open |
| `GET /beds/:id/points` | a household | Its own points |
| `POST /beds/:id/close` | steward | Cuts the bed for good, once every household has handed in points. May name the `households` |
| `GET /beds/:id/share` | a household | Its stretch and that stretch's worth, once the bed is closed |
| `DELETE /beds/:id` | steward | Deletes an open bed |

A closing that names its `households` only goes through if exactly those would get the stretches.
Otherwise it gets 409 `households_changed`, and the bed stays open. Order, repeats and case don't
matter. With no body, or with `{}`, the bed closes with whoever is on it at that moment. Any other
body gets 400. So does a closing with any query parameter, whatever its body, since the names go in the
body.

A name means whoever has that account at the closing, and a deleted account's name is free for anyone
to take. So if the invitation may have got out, replace it before you look over the list.

The equal share is for each account, and the service can't tell who is behind one. A neighbor who joins
with five accounts gets five shares, and that neighbor may be the steward. A name can also look just like
another, as "bо" with a Cyrillic "о" does. So the neighbors have to check the bed's list of households
among themselves before the closing.

Deleting an account always takes its `password`, however new the session is. A wrong or missing one gets
403, and deletes nothing.

A refusal is JSON with an `error` code and a `message`. A write may carry an `idempotency-key` header,
which makes it safe to retry. A bed can have 1,000,000 cm, 100 unusable parts and 200 households, and
one account can have a part in 200 beds. Closed beds still count toward that 200, and can't be left or
deleted, so a steward who has closed 200 beds needs a new account.

## Points, cuts and the allowance

Positions are whole centimeters from the start of the bed. A household gives 1 to 1,000,000 points to
each of up to 100 parts, which mustn't overlap. They needn't add up to any total, since only their
proportions matter. A part's points are spread evenly over its usable centimeters, and all other
ground is worth nothing. The cuts go by the exact worth, so multiplying all of a household's points by
the same number changes nobody's stretch. Only the figures in a share are rounded, to a millionth of a
point.

At closing, the group is split in two, with the odd household in the first half. Each household's
points put a mark, to the nearest centimeter, where the first half would have its part of the worth.
The bed is cut halfway between the two middle marks, so that both halves share the ground that neither
needs. Each half then goes on in the same way with its own side.

With n households, the `equal_share` is an nth of a household's points. Its `rounding_allowance` is
2(n − 1)/n times the worth of its most valuable centimeter, so never more than two such centimeters.
If a household has 1/(2n − 2) of its points or more on one centimeter, the allowance covers its whole
equal share, and its stretch may be worth nothing. Among ten households, that's anyone who wants only
18 cm.

The cuts give something away. With two households, each can work out the middle of the other's points
from the cut. A steward can bring that about by removing the rest, even after they've handed in their
points.

## Widening

A stretch's width is its `usable_cm`, whether or not an unusable part lies within it. The steward may
say how wide one ought to be, by marking out the bed with a `plantable_cm` from 1 to its usable
centimeters. It's 1 if it's left out, as it is for beds that were saved before there was one, and it
can't be edited. The bed takes no more households than could each have that much, and the next gets
409 `full`.

Once the bed has been cut, the cuts are moved, with the households kept in their order. Fairness comes
first. A household's floor is its exact equal share, or its exact worth before any cut moved if that's
less, and a layout is fair if nobody is under their floor. The allowance is never spent on widening.
Among the fair layouts:

1. The narrowest stretch is as wide as it can be, up to `plantable_cm`.
2. Keeping that, so is the first stretch along the bed, then the second, and so on.
3. Keeping all that, the first cut is as near as it can be to where it was, in usable centimeters.
   Then so is the second, and so on.

So if every stretch is wide enough already, widening moves nothing. Say that on 1,200 cm Ann wants only
0 to 40 and Bo only 0 to 200, which puts the cut at 60. A `plantable_cm` of 80 moves it to 80. One of
150 only moves it to 100, where Bo is down to half of his points.

A closing is never refused for want of width. A stretch that's still under `plantable_cm` is shown as
`narrow`, in the bed's `stretches` and in its household's share. Nobody is shown where the cuts were
before they moved, or anyone's floor. Widening has two limits:

- Several households that want only the same small spot may still get narrow stretches, since each has
  to keep its part of that spot.
- A cut that stops short hints at a neighbor's points. When hers stops at 100, Ann can tell that about
  half of Bo's points lie beyond it.

## Tidying

A cut that lands just beside a stump leaves one household a scrap on the far side of it. To let the
stump be the boundary, the steward marks out the bed with a `snap_cm` from 0 to 100. It's 0 if it's
left out, as it is for beds that were saved before there was one, and it can't be edited. It works with
or without a `plantable_cm`.

Once the bed has been cut and widened, the cuts are tidied one at a time, from the start of the bed.
Each moves to its nearest unusable part, if that's at most `snap_cm` usable centimeters away. Of two
that are equally near, it takes the earlier. The part goes to the later stretch, and the `stretches`
and the shares describe the final cuts.

```json
{"title":"Lawn","length_cm":1200,"unusable":[{"from_cm":500,"to_cm":600}],"snap_cm":25}
```

Say that on this bed Ann wants only 0 to 400, and Bo only 700 to 1,200. That puts the cut at 625, which
would leave Ann 25 cm beyond the stump. So it moves, and Ann gets 0 to 500 and Bo the rest. With a
`snap_cm` of 24 it would stay.

Tidying can cost a household some worth, but the earlier promises come first. A cut stays where it is,
and no other unusable part is tried, if moving it would:

- leave a stretch with no usable ground,
- take a household under its floor, which is the same as in widening, or
- leave a stretch under both `plantable_cm` and the width that widening gave it.

So tidying never makes a stretch narrow, or a narrow one narrower, and it never spends the allowance.
The bed's other cuts are still tidied. If Ann and Bo both want all of that bed, their cut stays at 650
whatever the `snap_cm`, since 500 would leave Ann less than half of her points. Tidying has two limits:

- A cut that has to stay can leave a household a scrap beyond a stump or a driveway, even one of a
  single centimeter. The scrap counts toward its width, so that stretch needn't be shown as `narrow`.
- A cut that stays near an unusable part hints that a neighbor couldn't spare that ground.

## What's proved

**Of the saved data, for every route, including any that's added later** (src/state.stet):

- A closed bed has exactly one stretch for each of its households, and each has usable ground. Every
  centimeter of the bed is in exactly one stretch, and no stretch leaves the bed.
- By the points that are saved for a household, its stretch's exact worth plus its allowance is at
  least an equal share, and its share's figures say so too. If its points are piled on a few
  centimeters, the allowance can be all of that share.
- No route saves points for anyone but the caller, for a bed that doesn't list it, or after closing.
  Someone else can only discard them, along with the household's place on the bed.
- Only a household adds itself to a bed, and it's listed once. Only the steward removes someone else,
  replaces the invitation or deletes an open bed. A bed keeps its steward, title and measurements,
  including `plantable_cm` and `snap_cm`.
- Only the steward closes a bed, and only with every household's points. No route changes a closed
  bed, or deletes it while another household's points are on it.
- No ground goes to a household whose account was deleted before the closing, and nobody joins a bed
  whose steward's account is gone.

These hold of every change that this version saves. What earlier versions saved isn't checked again.

**Of the figures** (src/exact.stet), on beds of any allowed size:

- The exact worth in these lists is that of each part's points spread evenly over its usable
  centimeters, with no rounding.
- The worth that a household is told is less than a millionth of a point from that. Its allowance is
  the one described above, rounded up by less than three millionths.

**Of each mark** (src/even_paz.stet): it's at the nearest centimeter by the exact worth, unless it has
to leave room for the households on one side. A half is rounded up, and a mark in worthless ground goes
to its far end. How the marks then make the cuts is only tested.

**Of the widening and the tidying** (src/division.stet, src/widening.stet and src/tidying.stet), on beds
of any allowed size:

- The households keep their order, and nobody's exact worth ends up under their floor.
- If some fair layout in that order gives everyone `plantable_cm`, nobody's stretch is narrow.
- With no `snap_cm`, tidying moves no cut. If every stretch is also wide enough, as it always is with
  no `plantable_cm`, no cut moves at all.
- Tidying leaves each stretch at least `plantable_cm`, or the width that it would have had with no
  `snap_cm` if that's less.
- Tidying moves a cut by at most `snap_cm` usable centimeters, and only to an unusable part, which goes
  to the later stretch.
- Widening picks the best fair layout by its three rules.
- Tidying moves each cut to its nearest unusable part within `snap_cm`, unless one of the three reasons
  above keeps it where it is.

The last two are proved only of the steps that pick the cuts, and those steps never panic. That the
saved stretches follow these two rules is only tested.

**Of today's routes:**

- A bed is saved with the length, unusable parts, `plantable_cm` and `snap_cm` that the steward sent,
  and a household's points are saved as it sent them.
- Unusable parts pass their check just when they lie on the bed, don't overlap and leave some usable
  ground. A household's parts pass just when they lie on the bed, don't overlap and each have some.
- Nobody joins a bed that would then have less than `plantable_cm` for each household.
- Closing saves the division by the bed's own measurements and its households' saved points.
- A stretch is shown with its usable centimeters, and as `narrow` just when they're under
  `plantable_cm`.
- A bed is only listed or shown to its steward and households. It's shown with the length, unusable
  parts, `plantable_cm`, `snap_cm`, households and stretches that were saved.
- Only the steward can ask for a bed's invitation, and joining takes the current one. That no other
  reply gives it away isn't proved.
- The invitation is replaced when the steward of an open bed asks for that, or removes someone else.
  Asking changes nothing else, and returns the one that was saved. That it differs from the earlier
  ones, so that a removed household can't walk back in, is only tested.
- A share is the caller's own stretch, appraised by its own points and the bed's number of
  households. A household that asks for its points is shown its own.
- The job that follows an account's deletion removes its points and the open beds that it stewards,
  and takes it off other open beds.
- If a closing that names households goes through, each of them gets a stretch and nobody else does.
  Finding a name's account is only tested.
- No bed is closed by a request that has a query.
- The steward's closing of an open bed isn't refused, if it has households and all their points, and
  any names that were sent are exactly theirs. Everyone on it who still has an account gets a stretch.

**Of the accounts** (src/main.stet): no route but `DELETE /me` removes one, and the server library is
never told to let a new session skip the password. That a wrong or missing password is then refused is
only tested.

**Of the sealed points** (src/main.stet and src/privacy.stet):

- Saved points are only opened to show a household its own points or share, and to close their bed.
- No reply to anyone else from a route under /beds or /households depends on what a household's
  points are, and that includes refusals. The one exception is the stretches that closing works out,
  which do hint at the points. No such route copies the points anywhere.

**Where the proofs stop:**

- They take the server library's sign-in, store and JSON on trust. Except where it says so above, they
  don't rule out a panic.
- Each route has a handler, which passes the request to a function and sends its answer. The lists on
  today's routes and the sealed points are proved of those functions. That a handler passes on the
  right request, and sends the answer and nothing more, is fully proved only for GET points and GET
  share. The other handlers are tested.
- They say nothing of how long a reply takes, or of the log.
- Whoever runs the server can read its files, which aren't encrypted, and deleted points can stay in
  them for a day.

## What's only tested, or checked as it runs

- The cuts are where the method above puts them, ties and halves included. They're compared with a
  plain model that rounds no worth (src/model.tests), on generated beds of up to 3,000 cm or 200
  households.
- The widened cuts are the ones that the model picks by trying every layout, on generated beds from
  200 cm with two households to 15 cm with six.
- The tidied cuts are the model's, on all of those beds.
- Multiplying one household's points moves no cut, on generated beds with and without widening and
  tidying.
- The whole server agrees with a plain model of one bed, as people join, leave, hand in points,
  replace the invitation and close it. It gives others the same replies for generated pairs of sheets
  that lead to the same cuts.
- A closing's names are matched to accounts in either case, a mistyped body or a query gets 400, and the
  refusals come in their order. Named closings are tried against generated comings and goings, and in
  races.
- A replaced invitation never works again, since each replacement is random. That's tried after a
  restart, and with a join that races the replacement.
- The job that follows an account's deletion does run, even after a crash.
- The limits on households, beds, unusable parts, `plantable_cm`, `snap_cm` and a sheet's parts each
  take the last one that's allowed, and refuse the next. The quota of beds is also checked at every
  write.
- Strangers can't see or change a bed, and generated sequences of requests get no 500.
- What was acknowledged survives crashes, power losses and disk faults, even if points race a closing.
- The largest bed that the limits allow is divided by the built server within a second, with the least
  `plantable_cm` and the most that leaves room for 200 households, each with a `snap_cm` of 0 and of
  100, in test/run.stet.
- Beds that were saved before there was a `plantable_cm` or a `snap_cm` keep their stretches, or close
  as they would have, in test/old_beds.stet.
