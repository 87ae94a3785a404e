# Reviews

## 2027-01-07, of commit 6927710

One bug, which changes who gets which ground but takes nobody under their share.

**Tried, on the built server:**

- 5,000 generated beds of up to eight households, each closed with and without `plantable_cm` and
  `snap_cm`, against a model in exact fractions. On the 2,500 small ones, it tried every layout. Every
  share and floor held, to the rounding that README.md allows. The first cuts differed on 27 beds, and
  the moved cuts on one.
- Strangers, repeated and borrowed idempotency keys, eight closings at once, a closing that races a
  join and new points, deleted accounts, and paging while beds are deleted.
- A kill and a restart, a second server on the same folder, and each data file cut short. Nothing was
  lost without warning.
- Odd names, titles, numbers and closing bodies.
- The largest bed, in twelve forms. Each closed within 0.2 seconds.

### Bug: the same proportions can give a household a different stretch

README.md says of points that "only their proportions matter". Households join in the order named, on a
bed of 1,800 cm with no unusable parts, `plantable_cm` or `snap_cm`.

**A mark beside worthless ground.** Ann, Bo and Cy each put 100 points on 0 to 1,200. Di puts 100 on
600 to 1,800. Ed puts 50 on 800 to 1,100 and 50 on 1,300 to 1,600. Flo puts 100 on 900 to 1,800.

- Right: Di gets 900 to 1,250, and Ed 1,250 to 1,500. The two share 900 to 1,500, where Di's mark is
  1,200. Exactly half of Ed's worth there lies on each side of 1,100 to 1,300, so by NOTES.md his mark
  "goes at its far end", 1,300.
- Got: Ed has 900 to 1,150, and Di 1,150 to 1,500. With 30 and 30 from Ed in place of 50 and 50, the
  answer is right.

**A mark on half a centimeter.** Ann and Cy each put 100 points on 0 to 1,800, and Bo 100 on 600 to
1,800. Di puts 50 on 0 to 300 and 50 on 600 to 1,200. Ed puts 100 on 900 to 1,800. Flo puts 50 on 0 to
1,200 and 50 on 1,500 to 1,800. They join as Ann, Bo, Cy, Di, Ed and Flo.

- Right: Bo gets 1,050 to 1,335, and Ed 1,335 to 1,619. Both of their marks fall on 1,334.5. By NOTES.md
  those are rounded up, and tied households keep their order.
- Got: Ed has 1,050 to 1,334, and Bo 1,334 to 1,619. With 900 points from Ed on that same one part, the
  answer is right.

**Moved cuts show it too.** Take 19 cm, with 5 to 7 and 9 to 14 unusable, and a `plantable_cm` and
`snap_cm` of 3. Ann puts 10 on 4 to 18. Bo puts 50 on 0 to 3 and 50 on 8 to 16. Cy puts 100 on 0 to 3
and 25 on 7 to 9. Di puts 100 on 1 to 9, 50 on 11 to 15 and 50 on 18 to 19. The cuts are at 2, 5 and 16.
With all the points tripled they're at 5, 9 and 16, which is also the answer in exact fractions.

### For the owner to decide

README.md or NOTES.md names each of these. I tried them, and they could hurt someone.

1. **Tidying can take most of a plantable stretch, because of neighbors at the other end.** Take 1,200
   cm with 10 to 30 unusable, and a `plantable_cm` of 100. Ann wants 0 to 10, Bo 30 to 330, and Cy and
   Di both 1,170 to 1,200. With no `snap_cm`, Ann has 100 usable centimeters and only Di is narrow. With
   a `snap_cm` of 100, Ann has 10. This is NOTES.md's third open question.
2. **A household can get none of its points.** On 1,200 cm, Ann wants everything and Bo, who joins
   second, only 599 to 600. Bo gets 600 to 1,200, worth 0, though a cut at 599 would cost Ann only a
   twelfth of a point. The owner has settled this.
3. **The cuts tell a neighbor about the points.** If Bo wants all of 1,200 cm and sees the cut at 450,
   he knows that the middle of Ann's points is at 300. The owner has settled this.
4. **A name can change hands before the closing.** Gus joined and deleted his account. A new "gus" with
   the same invitation joined, and a closing that named "gus" went through. The owner has settled this.
5. **A steward can lose the record of a closed bed.** When its last household deleted its account, the
   steward, who had no stretch, got 404.

Nothing names this one: a name can look just like another, as "bо" with a Cyrillic "о" does. A closing
that names "bo" doesn't match it, but a steward who copies the names from the bed wouldn't notice.

## 2027-01-07, of commit 0365e38

No new bug. The one above is still there: Ed's 50 and 50 still get him other ground than 30 and 30.

**Tried, on the built server, where the review above didn't look:**

- The fullest accounts: 200 beds, each with 200 households and 100 parts a sheet. All 200 closed, 64 at
  a time. Deleting the steward cleared its open beds in 1.4 seconds. Thirty households deleted their
  accounts just before a kill, and were off the beds after the restart.
- About 28,000 random requests across many beds, against a plain model, with kills and 405 accounts
  deleted and their names taken again. Every status, list and saved stretch agreed.
- 1,797 generated beds, each also described in three other ways: with unusable parts split in two and
  the lists reordered, with those parts made longer, and with the points' unusable ends trimmed off.
  Everyone got the same ground and worth, which was within a millionth of the exact worth.
- A data file that can't grow, files removed, replaced or overwritten while in use, a second server
  through a link, and going back to the build before `snap_cm`. Nothing was lost without warning.
- Closings whose body is cut short, chunked or compressed, misspelled fields, bad page cursors, and
  removing households whose names look like part of a URL. The log showed none of the points sent.
- README.md's first example, and the moved cuts in the ticket's cases 1 to 6.

### For the owner to decide

I tried these, and they could hurt someone. README.md or NOTES.md names the rules behind the first five.

1. **One person with several accounts gets several shares.** On 1,200 cm, Ann is the steward, and she
   and Bo both want everything. After Bo has handed in his points, she joins with four more accounts
   and closes. Bo gets 200 cm, not 600. Naming the households protects only the steward.
2. **Widening can make the very scrap that tidying is for.** Take 1,200 cm with a driveway from 95 to
   395. Ann wants 0 to 40, and Bo 0 to 600. With neither setting, Ann gets 0 to 85. With a
   `plantable_cm` and a `snap_cm` of 100, she gets 0 to 400. That's 95 cm and another 5 across the
   driveway, and it isn't shown as `narrow`.
3. **A scrap of one centimeter can stay, whatever the `snap_cm`.** Take 1,200 cm with 550 to 648
   unusable, and a `snap_cm` of 100. Ann and Bo both want everything, and the cut stays at 649. Moving
   it would cost Ann 0.09 of her 100 points, which is within her allowance. These are NOTES.md's first
   two open questions.
4. **A removed household can be told that it's on the bed.** Ann joined under an `idempotency-key`, was
   removed, and retried. She got 200 and a bed that listed her, though reading that bed gave her 404.
5. **Names that aren't in the body are ignored, and the bed closes for good.** With Ann, Bo and Gus on
   a bed, `POST /beds/:id/close?households=ann&households=bo` with no body closed it. So did a body
   sent with no `content-length` or chunking, which HTTP counts as none.
6. **A wrong password can delete an account.** README.md says to send the `password` with `DELETE /me`.
   Just after signing up, Bo sent a wrong one and got 204, and his stretch on a closed bed then had no
   name. Sending none works too. In a session over ten minutes old, both get 403. The code means to
   allow this, but neither README.md nor NOTES.md says so.
