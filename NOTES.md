# Notes

## Open questions about the spec

None.

## Decisions

The owner has settled these.

- **A household that never hands in its points holds up the closing.** Guessing for it would break the
  promise of an equal share "by its own valuation". The steward can take it off an open bed.
- **The allowance for rounding** is 2(n − 1)/n times the most valuable centimeter of each of n
  households, so never more than two such centimeters. It promises nothing to a household that has
  1/(2n − 2) of its points or more on one centimeter. Among ten households, that's anyone who wants
  only 18 cm.
- **Marks are rounded before they're compared, and tied ones keep their order.** On 1,200 cm, say Bo
  wants everything and Ann only 599 to 600. If Bo joined first she gets none of her points, and
  otherwise all.
- **A cut goes halfway between the two middle marks,** so that both halves share the ground that
  neither needs.
- **The cuts may tell something about the points.** They have to: whoever gets the sunny end probably
  asked for it, and a widening that stops short hints at a neighbor's points. So a bed closes only
  once, and nobody can preview its cuts.
- **A steward may remove households that have handed in points,** even though, of two that are left,
  each can work out the middle of the other's points from the cut.
- **Closed beds count toward an account's 200,** and they can't be left or deleted. So a steward who
  has closed 200 beds needs a new account.
- **The server remembers 100,000 idempotency keys a day for each account,** which is the library's
  limit. With the replies of the largest bed, that's about 1 GB of memory. The library refuses such an
  account before it refuses others.
- **A deleted account's name is free to take at once,** and a closing's name means whoever has it at
  that moment. So if Bo deletes his account after Ann's last look, someone who has the invitation can
  sign up as "bo" and get his place. README.md's advice, to replace the invitation before looking, is
  enough.
- **Fairness comes before width.** Closing moves the cuts toward `plantable_cm` only as far as
  everyone's floor allows. It never spends the allowance on that, or is refused for want of width.
- **A cut stays put where tidying it would break an older promise,** even if that leaves a scrap beyond
  a driveway. Nor may tidying spend the allowance, so it keeps the same floors as widening.

## Rules that must always hold

1. My stretch is in one piece, in whole centimeters, and has some usable ground.
2. No centimeter of the bed belongs to two households, and none belongs to nobody.
3. By my own points, my stretch is worth at least my equal share, less the allowance that I'm told.
4. Nobody else sees my points, or what my stretch is worth to me. That includes the steward.
5. Nobody else can hand in or alter my points, and the bed isn't divided without them.
6. Once the bed is closed, my stretch never changes.
7. Only the steward and the households can see a bed, and only the steward can close it.
8. No ground goes to a household that deleted its account before the closing.
9. If I name the households when I close, they and nobody else get the stretches, whoever joins or
   leaves meanwhile.
10. Only the steward can replace the invitation, and a replaced one never lets anyone in.
11. Widening and tidying never take me below my equal share, and if rounding had left me below it,
    take me no lower.
12. If some fair layout with the households in the same order gives everyone `plantable_cm`, nobody's
    stretch is narrow.
13. With no `plantable_cm` and no `snap_cm`, the cuts are exactly those of the Even-Paz method, and
    none is moved.
14. Nobody is shown where the cuts were before they moved, or anyone's floor.
15. Tidying moves a cut only to an unusable part, and by at most `snap_cm` usable centimeters.
16. With no `snap_cm`, the cuts stay exactly where cutting and widening put them.
17. Tidying never leaves my stretch narrower than the lesser of `plantable_cm` and what I'd have had
    with no `snap_cm`.
18. If I multiply all of my points by the same number, nobody's stretch changes.
19. My account is never deleted without my password.

## Other rules

- Whoever has a bed's invitation may join it, so the steward should name the households when
  closing. One account is one household, and the steward only gets a stretch by joining too.
- A closing is refused for the first of these: a query or a bad body (400, which includes a `null` list
  and a body of only spaces), a stranger, `not_steward`, `closed`, `households_changed`, `no_households`
  and `points_missing`. A `?` with nothing after it isn't a query. A body over 64 KiB gets 413 before
  any of these, as on every route.
- A name with no account, or a deleted one, is refused just like a name that isn't on the bed. The
  names have no effect on the cuts. Spaces around a name are ignored, and no account's name has any.
- When the steward removes a household, the bed gets a new invitation and the old one stops working.
- A retry under the same `idempotency-key` gets the first reply and changes nothing. So a retried
  replacement may show an invitation that has since been replaced, and a retried join may show 200
  without putting anyone back on the bed.
- A household that leaves an open bed, or is removed from it, loses the points that it handed in.
- `DELETE /me` gets 415 for a body that's neither a JSON object nor a form. After five wrong passwords,
  further tries are slowed down and may get 429. Neither deletes anything.
- Deleting an account deletes its points and the open beds that it stewards, and takes it off other
  open beds. A closed bed keeps its cuts, shows `null` for the name, and is deleted along with the
  last of its households' accounts.
- For a moment after an account is deleted, its open beds can still be shown, with `null` for its
  name. Closing leaves it out even then, and its invitations let nobody in.
- A bed's title and measurements, `plantable_cm` and `snap_cm` among them, can't be edited, and it can't
  be handed to another steward. Delete the open bed and mark it out again.
- A `plantable_cm` or `snap_cm` of `null` gets 400. A bed that was saved without them has a
  `plantable_cm` of 1 and a `snap_cm` of 0.
- Tidying judges each cut once, with the earlier cuts as they were tidied and the later ones as they
  were widened. A cut that has to stay isn't tried again after the next one has moved.
- An unusable part at either end of the bed can be the nearest to a cut. That cut then stays, since
  moving it would leave a stretch with no usable ground.
- Every household gets at least one usable centimeter. A mark is moved if it would leave too few on one
  side.
- A mark that falls on half a centimeter is rounded up, and a cut that does is rounded down. If ground
  that's worth nothing to a household lies just where its mark falls, the mark goes at its far end.
- Marks and floors go by the exact worth, but a share's figures are rounded. So ground that's worth
  exactly the same can be shown a millionth of a point apart.
- Households whose marks tie keep their order from the cut before, and at first the order that they
  joined in.
- An unusable part belongs to the stretch around it. One that falls exactly on a cut, moved or not,
  goes to the later stretch.
- Points on a part that has no usable ground are refused, since they could never be won.
