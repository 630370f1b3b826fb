# Notes

## Rules that must always hold
1. The owners' shares add up exactly to the stored volume, and no share is below zero.
2. Overflow takes none of my water that fits in my space while anyone still holds more than theirs.
3. My order is refused if I can't cover both the water and its losses along the way, counting what
   I've already ordered. If I can, and there's time to get it to me and room for it on the way, it's
   accepted.
4. What's released for my order is enough to reach my gate in full, on the day that I asked for, by
   the canals' terms as its release starts. It's only cut if the operator stopped it, or the books,
   as the hour began, showed that I hadn't the water. Then my schedule shows the cut.
5. My orders never cost me more than the schedule showed for them. If the outlet keeps to the
   schedule, I pay for another district's water only when that district ends the day with none.
6. No other district is shown my share or my orders, or can order, change or cancel in my name. (All see
   the reservoir's totals, so where there are just two, each can work out the other's share.) A district
   can tell how full its own route is, but no reply tells it whose orders fill it, or names another's.
7. What the schedule showed for an hour never changes once that hour has begun. That holds for each
   release, whether or not anyone asked to see it, and after a restart. The one exception is a write
   that's still being saved as the hour begins.
8. Until my release starts, there's room for it at the outlet and in every stretch on its way, in
   every hour, beside everyone else's.
9. If nothing changes meanwhile, a new order for the room that I was shown is accepted, unless that's
   0, and one for more is refused.
10. If my change to an order is refused, I keep the order, its water and its room, just as they were.
11. A change to my order never leaves me short of water, or shorter than I was.
12. A district gets no water from before it joined, unless the opening that's now in the books lists it.
13. Water that was stopped, or cut from a begun hour, never counts against my share when I order.
14. Stopping my release changes no hour that has begun, and the rest of it is neither scheduled nor
    charged to me.

## Other rules
- The books follow the dam's outlet and spillway. Readings at the districts' own gates are shown beside
  what was ordered, but move no water. So a district that takes more is seen, and isn't charged.
- Inflow goes to every district in proportion to its allotted space, even if that's full.
- If the outlet passed less than was scheduled, each district pays the same fraction of what was
  scheduled for it, and the rest isn't sent later. If it passed more, all owners bear the surplus,
  like evaporation.
- Nobody enters evaporation. It's whatever the level, the inflow and the dam's gates leave unexplained,
  and owners bear it in proportion to the water that they hold.
- If the level is higher than they explain, the gain goes by what each owner holds after that day's
  inflow, and by space only if nobody holds any. It shows within each entry's `inflow`. Rain that
  should go by space is entered as inflow.
- Within a day, inflow comes first, then any gain, then releases, then evaporation, and overflow last.
- Owners above their space bear overflow in proportion to their excess. Once that's all gone, every
  owner bears the rest in proportion to what it holds.
- An odd cubic meter goes to the largest remainder, and in a tie to the district that was added first.
- A day can be entered, or a gate read, only once that day has ended. Days are entered with no gaps.
- Once a day or an opening is taken back, a repeat under its `Idempotency-Key` gets `already_done` and
  saves nothing, even if that day has been entered again. A key lasts a day, and then counts as new.
- A new survey's change in volume is booked as the next day's evaporation or gain.
- A level outside the survey is refused. One inside it is rounded down to a whole cubic meter.
- A district that's added after the books were first opened, even while the opening is taken back, has
  no entry in an opening whose `shares` doesn't list it, whatever day that's for. It starts with no
  water, and shares in later days from the day that it was added.
- If it's listed, even with 0, it shares in every day, until that opening is taken back. One that an
  older build saved as sharing in every day keeps doing so.
- Spaces and the survey count as they are when a day is entered, so that wrong ones can be corrected.
- Seepage is a fixed percentage of what enters a stretch, so orders that share a stretch bear its loss
  in proportion. Each order's loss is rounded up, stretch by stretch.
- An order arrives evenly over its whole day. Its release starts on the hour, the next at the soonest,
  and is paid for on the one or two days that it leaves the dam.
- An order is judged on the last day entered. Expected inflow and evaporation aren't counted.
- A district's `committed` is what the schedule has sent it in the hours that have begun since the last
  day entered, plus what's ordered, and not stopped, for the hours to come. `available`, `shortfall`,
  a gate's room and every check that an order is covered go by that.
- If evaporation eats into water that's been ordered, the order stands, but the schedule releases only
  what the district still has. Later inflow restores the hours that haven't begun.
- There's a schedule for any day after the opening. It's a forecast until the day before is entered.
- When the books change, a district's water for the hours to come is its share on the last day
  entered, less what the schedule has sent it since, or none if that's negative. While the opening is
  taken back, it has none.
- That water goes to what's ordered for those hours, earliest release first. Those that start in the
  same hour lose the same fraction, and one that began the day before counts as starting at midnight.
- A release's part is spread evenly over its remaining hours, with odd cubic meters in the earliest.
  What was cut from a begun hour isn't made up.
- A release's `volume` is the sum of its hours. The books charge a district by those volumes, as far
  as its share and that day's inflow and gain go. The other owners bear any rest, and aren't repaid.
- A schedule's `as_of` is the last day entered before it, and its `share` is the one at the end of
  that day, as the books now have it. `left` is that less what the schedule sends from then to the end
  of its day, and never below zero.
- A canceled order is deleted. Orders are numbered from one counter, so a district can tell how many
  the others have placed between them, but not whose they are, when they're for, or how large.
- A changed order has to pass a new order's checks, in the same order, but doesn't count against itself
  and never gets `over_quota`. It keeps the water that's committed to it, so only an increase in its
  release has to be `available`. It has no claim on anyone else's room.
- A change that names no field, or the values that the order has, is checked like any other. One to an
  order that isn't the district's gets 404 before its fields are looked at.
- A changed order is as old as when it was first placed, wherever a refusal names the newest. But it
  gets water by its new hours, so a short district that moves one earlier shifts the cut to its others.
  That can include tomorrow's part of a release that's running.
- Only the operator can stop a release. That's for good, as the present hour ends, whether or not the
  books are open. Every district's hours to come are then planned again, as when the books change.
  An order that's waiting, already stopped, or has no hour left to begin gets `not_running`.
- A stopped order keeps its other fields, its `ordered` in the schedule and the deliveries, its flows
  and its room. Changing or canceling an order that has started, stopped or not, gets `too_late`.
- When a stretch changes, each order whose release hasn't started gets a new one, and its district pays
  the new loss. If one would be late or no longer covered, the change is refused until that order is
  canceled. A release that had started as the change began goes on by the old terms.
- A stretch's change has 5 minutes to plan its orders again. Above more than that allows, its travel
  time and seepage can't be changed.
- While a stretch's change is being saved, placing, changing or canceling an order may wait for it, for
  up to 5 minutes. Reads don't. A second long change may first wait four times as long as the first took.
- A limit is the most that may enter a stretch, or pass the outlet, in each hour of its days. Where
  several hold, the lowest counts, and where none does, any flow fits. It never moves or cuts a
  release, or changes the books.
- An order's whole release passes the outlet and enters its first stretch together. It enters each
  later one after the travel times above it, less those losses. At each place it counts for 24 hours,
  as a 24th of what enters, rounded up. An hour there is overfull if the flows exceed its capacity.
- Every order counts in full, from its saved release by the stretches' present terms, even if it's
  been cut or stopped, has started or is past.
- An order that would flow in an overfull hour, counting itself, is refused. `too_late` and
  `not_covered` come first. First come is first served, and canceling frees the room.
- A new limit, or a change to a stretch's travel time or seepage, is refused if any order whose release
  hasn't started would then flow in an overfull hour, and names the newest. A stretch's other refusals
  come first. Started releases are no grounds by themselves. They run on, and keep their room.
- A gate's room is 0 while its district can't order at all, limited by `not_open` or `over_quota`. Room
  for a full trillion is limited by `not_covered`, though an order for more gets a 400 with no code.
- The dam's clock has no daylight saving, so every day has 24 hours.
- Whether an hour has begun goes by that clock. If it's set back, the hours that it passes again can be
  planned again, and their orders changed. But a day in the books stays closed, and a correction
  doesn't reach back past one that was made that same day. An order that's placed, changed or canceled
  meanwhile is charged by its schedule, but may be miscounted in `left` until its day is entered. One
  that was running through a breach is waiting again, with no room despite rule 8, and so stands in
  the way of any new limit or change of terms. It can only be changed to something that fits.
- A stop doesn't reach back past a correction or a stop made that same day either. If the clock is set
  back to before a stopped release began, it stays stopped and can't be changed or canceled, but it
  stands in a limit's way, as a waiting one does, until its hour comes again.
- A new or changed name can't begin or end with white space, as Unicode defines it. One that's already
  saved is still shown, and a change can leave it out or send it as it is.
- There can be 500 districts, 2,000 stretches and 5,000 gates, and none can be removed. A district can
  have 10,000 orders for days that aren't entered yet. There can be 10,000 limits. A volume or a
  capacity is at most a trillion cubic meters.
