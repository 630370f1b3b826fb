# Reviews

Each describes the program as it was then. Gaps 2, 4, 11, 12 and 16 have since been closed, and so has
the stray space in 13. The owner chose to leave the rest as they are.

## 2027-01-07, at f74b293: no bug found

### What was tried
All of it was on the built server and Postgres, with the clock moved by `UTC_OFFSET`.
- 23 random runs of 45 hours, beside a separate model of the rules, with the server killed and
  restarted every hour. They placed, changed and canceled orders, changed limits and stretches, and
  entered and took back days. Every refusal, share, flow and room agreed, and no begun hour changed.
- Odd numbers, dates, names and bodies, with the same volumes and days sent as a new order and as a
  change. Strangers, other districts, reused `Idempotency-Key`s, paging, a 1 MB survey, and README.md's
  example.
- Changing a stretch above 15,000 orders, while up to 50 districts placed, changed or canceled theirs.
  Each change was saved, and reads took under 0.1 s. One order got a 503, which is how the server
  library holds off a caller. Killing the server during such a change left everything as it was.

### Gaps for the owner to decide
Each was seen, and each follows NOTES.md or a ticket, so none counts as a bug. The likeliest to hurt
come first. North and South start with 250,000 each and equal spaces.

1. **One district can block a canal at little or no cost.** Under a limit of 1,000 an hour, North's
   1,000 orders of 1 cubic meter took South's room for the day from 24,000 to 0, though only 42 an
   hour would flow. And with no water at all, North moved an order of 24,000 to another day. South's
   order of 1 for that day then got `over_capacity`, while the schedule was empty. Should there be a
   smallest order? Should an order with no water be able to take new room?
2. **Nobody can stop a release into a breach.** An hour after North's release of 24,000 began, a limit
   of 0 on its canal was accepted. The operator's cancellation and North's change both got `too_late`,
   and the schedule went on showing 1,000 an hour. This is the open question in NOTES.md.
3. **Setting the clock back lets a district cancel water that it has had.** North's release had run for
   six hours when the server was restarted ten hours behind, as it would be if a `UTC_OFFSET` of +10:00
   were forgotten. North canceled the order. For the 60,000 that had left, North and South each paid
   30,000. Should the server refuse to start with a different offset?
4. **A district can't order water that a cut left it.** A wrong level, corrected at noon, cut North's
   order of 240,000 to 120,000. The schedule showed 130,000 `left`, but an order of 20,000 was refused
   as "more than the 10000 that you have left". The cut hours stay `committed` until their day is
   entered. NOTES.md doesn't say so.
5. **When the books are late, the others pay for a district that orders all it has.** North ordered its
   250,000, and that ran before the previous day's evaporation of 20,000 was entered. South paid
   10,000 of it, and isn't repaid.
6. **A correction applies today's spaces to an old day.** An inflow of 100,000 left each with 300,000.
   After North's space was lowered from 500,000 to 100,000, taking the day back and entering the same
   readings left North 266,667 and South 333,333, with no warning.
7. **A short district's change can cut a release that's running.** North had 24,000, a running release
   of 24,000, and a later one of the same size. It moved the later one to start that evening. The
   running one's part for tomorrow fell from 18,000 to 7,200, and nothing in the reply said so.
8. **An hour is lost if it begins while the opening is taken back.** Taken back at 09:58 and entered
   again, unchanged, at 10:01, it left hour 10 with no release, and that isn't made up.
9. **A slow change to a stretch can rewrite an hour that has begun.** One above 9,000 orders ran from
   03:59:57 for six seconds. Hour 4 showed 112 as it began, and 0 afterwards.
10. **Room shows the size and day of a neighbor's order.** Under a limit, South's room was 24,000 on
    the days either side of North's order of 7,200, and 16,800 on that day. If only two districts
    share a canal, each also knows whose order it is.

## 2027-01-07, at 8567c96: a second look, and no bug found

### What was tried
This looked where the review above didn't. It was on the built server and Postgres. Only the seasons,
and the older build, ran with one line added so that the clock could be moved by months.
- Three seasons of 120 days, with six districts and the operator writing at once through two copies.
  Over 1,800 connections to the database were cut, often as a commit was being answered, and each
  request was retried under its key. No order was lost or doubled, and no begun hour changed. Each
  district paid what its schedule showed or all that it had, and every waiting order had room.
- 30 upgrades from databases that the build at c6bbf0d had written, with late and corrected books, and
  two copies starting at once. The statements, and about 560 schedules' releases, stayed the same.
- Ten years of 500 districts, with 1.8 million past orders filled in by SQL. No read took over 0.03 s,
  and entering a day took about 0.1. When all 500 ordered at once under a limit, all were accepted
  within 3 s.
- A trillion cubic meters in every reading, 2,000 stretches of a year each, and the years 0 to 9999.
- Killing, freezing and stopping one copy during a change above 15,000 orders. The change was saved
  whole or not at all, and the other copy was taking orders again within 12 s.

### More gaps for the owner to decide
Each was seen. None counts as a bug, since an owner could have wanted it or it's the server library's
way. North and South start as above, unless it says otherwise.

11. **A new district can get water from before it joined, and NOTES.md says that it won't.** It says
    that one added since the opening is left out when that's entered again, unless it's listed. But
    East, with an equal space, was added while the opening was taken back. The same opening, with no
    `shares`, then gave it 166,666. It got as much when it was added while the books were open, and
    they were then reopened for the day that it joined. An operator may well mean this. Should the
    rule change, or the program?
12. **Listing a new district in `shares` can't be undone, even if it's listed with 0.** East then got
    30,000 of an inflow of 90,000 from the day before it was added. Entering the opening once more,
    without East, still gave it that 30,000.
13. **A district or a gate that's added by mistake is there for good.** A second district with North's
    name and a trailing space was accepted, and took a third of the next inflow. It can't be removed,
    and its space can't be 0. A gate can't be removed or moved to the right stretch.
14. **While a day is taken back, everything goes by the day before.** A spill left North 50,000, and a
    release of 250,000 was refused. During a correction it was accepted, and left North 200,000 short.
    Gap 8 also applies to any day: a correction from 09:58 to 10:01 lost hour 10 of a release, whose
    water had come with that day's inflow. Should a correction be one request?
15. **A district pays for water that another takes.** North's gate read 0 for its order, and South's
    read 21,600 with no order. North paid 24,000, and South nothing. When the outlet passed 48,000
    for that release of 24,000, South paid 12,605. No route lets the operator move water to make up.
16. **A day that's entered again under the same `Idempotency-Key` gets 201, and isn't saved.** With
    the date as the key, two days were taken back to correct the first. The second was sent as before,
    got its old reply, and was missing from the books.
17. **An order doesn't show that it won't come.** With North's share at 0, `/orders/:id` and
    `/deliveries/:day` still showed the full 17,280. Only the schedule and the statement show a cut.
    When the operator canceled that order, it vanished from North's list, with nothing to say why.
18. **After a slow change to a stretch, the books can be held up too.** Just after one of 10 s, entering
    a day took 28 s and not 0.3, because about 50 orders a second came in for 3 s. After two such
    changes, taking a day back took 100 s, while one district kept changing an order for 20. NOTES.md
    only warns of that wait for a second long change. Meanwhile gap 14 can cost an hour.
19. **`/healthz` says `ok` while the database is unreachable.** It still did after 15 s, while orders
    and schedules got 503. The server recovered by itself when the database came back.
