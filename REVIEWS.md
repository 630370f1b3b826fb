# Reviews

## 2027-01-07, at f74b293: no bug found

### What was tried
All of it was on the built server and Postgres, with the clock moved by `UTC_OFFSET`.
- 23 random runs of 45 hours, beside a separate model of the rules, with the server killed and
  restarted every hour. They placed, changed and canceled orders, changed limits and stretches, and
  entered and took back days. Every refusal, share, flow and room agreed, and no begun hour changed.
- Odd numbers, dates, names and bodies, with the same volumes and days sent as a new order and as a
  change. Strangers, other districts, reused `Idempotency-Key`s, paging, a 1 MB survey, and README.md's
  example.
- Changing a stretch above 15,000 orders, while up to 50 districts placed, changed or canceled theirs.
  Each change was saved, and reads took under 0.1 s. One order got a 503, which is how the server
  library holds off a caller. Killing the server during such a change left everything as it was.

### Gaps for the owner to decide
Each was seen, and each follows NOTES.md or a ticket, so none counts as a bug. The likeliest to hurt
come first. North and South start with 250,000 each and equal spaces.

1. **One district can block a canal at little or no cost.** Under a limit of 1,000 an hour, North's
   1,000 orders of 1 cubic meter took South's room for the day from 24,000 to 0, though only 42 an
   hour would flow. And with no water at all, North moved an order of 24,000 to another day. South's
   order of 1 for that day then got `over_capacity`, while the schedule was empty. Should there be a
   smallest order? Should an order with no water be able to take new room?
2. **Nobody can stop a release into a breach.** An hour after North's release of 24,000 began, a limit
   of 0 on its canal was accepted. The operator's cancellation and North's change both got `too_late`,
   and the schedule went on showing 1,000 an hour. This is the open question in NOTES.md.
3. **Setting the clock back lets a district cancel water that it has had.** North's release had run for
   six hours when the server was restarted ten hours behind, as it would be if a `UTC_OFFSET` of +10:00
   were forgotten. North canceled the order. For the 60,000 that had left, North and South each paid
   30,000. Should the server refuse to start with a different offset?
4. **A district can't order water that a cut left it.** A wrong level, corrected at noon, cut North's
   order of 240,000 to 120,000. The schedule showed 130,000 `left`, but an order of 20,000 was refused
   as "more than the 10000 that you have left". The cut hours stay `committed` until their day is
   entered. NOTES.md doesn't say so.
5. **When the books are late, the others pay for a district that orders all it has.** North ordered its
   250,000, and that ran before the previous day's evaporation of 20,000 was entered. South paid
   10,000 of it, and isn't repaid.
6. **A correction applies today's spaces to an old day.** An inflow of 100,000 left each with 300,000.
   After North's space was lowered from 500,000 to 100,000, taking the day back and entering the same
   readings left North 266,667 and South 333,333, with no warning.
7. **A short district's change can cut a release that's running.** North had 24,000, a running release
   of 24,000, and a later one of the same size. It moved the later one to start that evening. The
   running one's part for tomorrow fell from 18,000 to 7,200, and nothing in the reply said so.
8. **An hour is lost if it begins while the opening is taken back.** Taken back at 09:58 and entered
   again, unchanged, at 10:01, it left hour 10 with no release, and that isn't made up.
9. **A slow change to a stretch can rewrite an hour that has begun.** One above 9,000 orders ran from
   03:59:57 for six seconds. Hour 4 showed 112 as it began, and 0 afterwards.
10. **Room shows the size and day of a neighbor's order.** Under a limit, South's room was 24,000 on
    the days either side of North's order of 7,200, and 16,800 on that day. If only two districts
    share a canal, each also knows whose order it is.
