# Notes

## Open questions about the spec

None.

## Rules that must always hold

1. My stretch is in one piece, in whole centimeters, and has some usable ground.
2. No centimeter of the bed belongs to two households, and none belongs to nobody.
3. By my own points, my stretch is worth at least my equal share, less the allowance that I'm told.
   Widening and tidying never take me below my equal share, and if rounding had left me below it, they
   take me no lower.
4. If I multiply all of my points by the same number, nobody's stretch changes.
5. The cuts are exactly those of the Even-Paz method, unless a `plantable_cm` has them widened or a
   `snap_cm` then has them tidied.
6. If some fair layout with the households in the same order gives everyone `plantable_cm`, nobody's
   stretch is narrow.
7. Tidying moves a cut only to an unusable part, and by at most `snap_cm` usable centimeters. It never
   leaves my stretch narrower than the lesser of `plantable_cm` and what I'd have had with no `snap_cm`.
8. Once the bed is closed, my stretch never changes.
9. Nobody else sees my points, or what my stretch is worth to me. That includes the steward. Nobody can
   preview the cuts, or is shown where they were before they moved, or anyone's floor.
10. Nobody else can hand in or alter my points, and the bed isn't divided without them.
11. Only the steward and the households can see a bed, and only the steward can close it.
12. If I name the households when I close, they and nobody else get the stretches, whoever joins or
    leaves meanwhile.
13. No ground goes to a household that deleted its account before the closing.
14. Only the steward can replace the invitation, and a replaced one never lets anyone in.
15. My account is never deleted without my password.

## Other rules

### Beds and households

- A bed's title and measurements can't be edited, and it can't be handed to another steward. Delete the
  open bed and mark it out again.
- A `plantable_cm` or `snap_cm` of `null` gets 400.
- When the steward removes another household, the bed gets a new invitation.
- A household that leaves an open bed, or is removed from it, loses the points that it handed in.
- Points on a part that has no usable ground are refused, since they could never be won.

### Closing

- A closing is refused for the first of these: a body over 64 KiB (413), a query or a bad body (400,
  which includes a `null` list and a body of only spaces), a stranger (404), `not_steward`, `closed`,
  `households_changed`, `no_households` and `points_missing`. A `?` with nothing after it isn't a query.
- A name with no account, or a deleted one, is refused just like a name that isn't on the bed. Spaces
  around a name are ignored, and no account's name has any.

### Marks and cuts

- A mark that falls on half a centimeter is rounded up, and a cut that does is rounded down. If ground
  that's worth nothing to a household lies just where its mark falls, the mark goes at its far end.
- A mark is moved if it would leave less than a usable centimeter for each household on one side.
- Marks are rounded before they're compared. Households whose marks tie keep their order from the cut
  before, and at first the order that they joined in. On 1,200 cm, say Bo wants everything and Ann only
  599 to 600. If Bo joined first she gets none of her points, and otherwise all.
- An unusable part belongs to the stretch around it. One that falls exactly on a cut, moved or not,
  goes to the later stretch.
- Tidying judges each cut once, with the earlier cuts as they were tidied and the later ones as they
  were widened. A cut that has to stay isn't tried again after the next one has moved.
- An unusable part at either end of the bed can be the nearest to a cut. That cut then stays, since
  moving it would leave a stretch with no usable ground.
- In a share, ground that's worth exactly the same can be shown a millionth of a point apart.

### Deleting an account

- `DELETE /me` reads a body that starts with `{` as JSON, whatever its content type. It reads any other
  body as a form, if that's sent as a form, as `text/plain` or with no type. So "hello" as `text/plain`
  gets 403, for want of a password. Sent as another type, such as `[]` as JSON, it gets 415 unless it's
  blank.
- After five wrong passwords, further tries are slowed down and may get 429.
- Deleting an account deletes its points and the open beds that it stewards, and takes it off other
  open beds. A closed bed keeps its cuts, shows `null` for the name, and is deleted along with the
  last of its households' accounts.
- For a moment after an account is deleted, its open beds can still be shown, with `null` for its
  name. Even then, its invitations let nobody in.

### Every request

- A body over 64 KiB gets 413.
- Routes other than closing ignore unknown query parameters.
- A retry under the same `idempotency-key` gets the first reply and changes nothing. So a retried
  replacement may show an invitation that has since been replaced, and a retried join may show 200
  without putting anyone back on the bed.
- The server remembers 100,000 idempotency keys a day for each account, which is the library's limit.
  With the replies of the largest bed, that's about 1 GB of memory. The library refuses such an account
  before it refuses others.
