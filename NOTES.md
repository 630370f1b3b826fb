# Notes
README.md explains the words used here.

## Rules that must always hold
1. The owners' shares add up exactly to the stored volume, and no share is below zero.
2. Overflow takes none of my water that fits in my space while anyone still holds more than theirs.
3. My order is refused if I can't cover both the water and its losses along the way, counting what
   I've already ordered. If I can, and there's time to get it to me and room for it on the way, it's
   accepted.
4. What's released for my order is enough to reach my gate in full, on the day that I asked for, by
   the canals' terms as its release starts. It's only cut if the operator stopped it, or the books,
   as the hour began, showed that I hadn't the water. Then my schedule shows the cut.
5. My orders never cost me more than the schedule showed for them. If the outlet keeps to the
   schedule, I pay for another district's water only when that district ends the day with none.
6. No other district is shown my share or my orders, or can order, change or cancel in my name. (All see
   the reservoir's totals, so where there are just two, each can work out the other's share.) A district
   can tell how full its own route is, but no reply tells it whose orders fill it, or names another's.
7. What the schedule showed for an hour never changes once that hour has begun. That holds for each
   release, whether or not anyone asked to see it, and after a stop or a restart. The one exception is
   a write that's still being saved as the hour begins.
8. Until my release starts, there's room for it at the outlet and in every stretch on its way, in
   every hour, beside everyone else's.
9. If nothing changes meanwhile, a new order for the room that I was shown is accepted, unless that's
   0, and one for more is refused.
10. If my change to an order is refused, I keep the order, its water and its room, just as they were.
11. A change to my order never leaves me short of water, or shorter than I was.
12. A district gets no water from before it joined, unless the opening that's now in the books lists it.
13. Water that was stopped, or cut from a begun hour, is never scheduled, charged to me, or counted
    against my share when I order.

## Other rules

### The books
- A level outside the survey is refused.
- Within a day, inflow comes first, then any gain, then releases, then evaporation, and overflow last.
  A district gets its part of the inflow even if its space is full.
- Evaporation is whatever loss the level, the inflow, the outlet and the spillway leave unexplained. An
  unexplained rise is a gain, which shows within each entry's `inflow`. So a new survey's change in
  volume is booked as one or the other with the next day, and rain that should go by space has to be
  entered as inflow.
- A district is charged each release's `volume`, which is the sum of its scheduled hours, as far as its
  share and that day's inflow and gain go. If the outlet passed too little, the rest isn't sent later.
- Owners above their space bear overflow in proportion to their excess. Once that's all gone, every
  owner bears the rest in proportion to what it holds.
- An odd cubic meter goes to the largest remainder, and in a tie to the district that was added first.
- A district that's added after the books were first opened has no entry in an opening that doesn't
  list it, whatever day that's for, and shares in later days from the day that it was added. If it's
  listed, even with 0, it shares in every day, until that opening is taken back.
- A gate can be read for a day only once that day has ended.

### Orders
- A release starts on the hour, the next at the soonest, and is paid for on the one or two days that it
  leaves the dam. Its loss is rounded up, stretch by stretch. Expected inflow and evaporation aren't
  counted in whether it's covered.
- Orders are numbered from one counter, so a district can tell how many the others have placed between
  them. Wherever a refusal names the newest, that goes by this number, even if an order has been changed.
- A changed order has to pass a new order's checks, in the same order, but doesn't count against itself
  and never gets `over_quota`. That holds even if the change names no field, or the values that the
  order has. A change to an order that isn't the district's gets 404 before its fields are looked at.
- When a stretch changes, each waiting order below it gets a new release, and its district pays the new
  loss. A release that had started as the change began goes on by the old terms.
- While a stretch's change is being saved, placing, changing or canceling an order may wait for it, for
  up to 5 minutes. Reads don't. A second long change may first wait four times as long as the first took.

### The schedule, cuts and stops
- There's a schedule for any day after the opening. Its `as_of` is the last day entered before it, and
  its `share` is the one at the end of that day, as the books now have it. `left` is that less what the
  schedule sends from then to the end of its day, and never below zero.
- At each stop or change to the books, every district's hours to come are planned again, which can cut
  or restore them. Its water for them is its share on the last day entered, less what it has been sent
  since, or none if that's negative. That goes to its earliest release first. Those that start in the
  same hour lose the same fraction, and one that began the day before counts as starting at midnight.
  Each one's part is spread evenly over its remaining hours, with odd cubic meters in the earliest. So
  a short district that moves an order earlier shifts the cut to its others, which can include
  tomorrow's part of a release that's running.
- A release can be stopped whether or not the books are open. One that's waiting, already stopped, or
  has no hour left to begin gets `not_running`. Changing or canceling an order that has started, stopped
  or not, gets `too_late`. The schedule and the deliveries still show all that it `ordered`.

### Limits on flow
- An order's whole release passes the outlet and enters its first stretch together. It enters each
  later one after the travel times above it, less those losses, by the stretches' present terms. At each
  place it counts for 24 hours, as a 24th of what enters, rounded up. It counts in full even if it's been
  cut or stopped, has started or is past.
- An hour at a place is overfull if those flows exceed a limit there. An order that would flow in one is
  refused, so first come is first served, and canceling frees the room. A new limit, or a change to a
  stretch's travel time or seepage, is refused if a waiting order would then flow in one, and names the
  newest. Started releases are no grounds by themselves, and run on. `too_late` and `not_covered` come
  before `over_capacity`.
- A gate's room is 0 while its district can't order at all, limited by `not_open` or `over_quota`. Room
  for a full trillion is limited by `not_covered`, though an order for more gets a 400 with no code.

### A clock that's set back
- Whether an hour has begun goes by the dam's clock. If that's set back, the hours that it passes again
  can be planned again, and their orders changed, with these exceptions and effects.
  - A day in the books stays closed, and a stopped order stays stopped and can't be changed or canceled.
  - A correction or a stop doesn't reach back past another of either that was made that same day.
  - An order that's placed, changed or canceled meanwhile is charged by its schedule, but may be
    miscounted in `left` until its day is entered.
  - A release that hasn't started by that clock counts as waiting for the limits, even if it's stopped.
    If it was running over a limit, it has no room despite rule 8, and so stands in the way of any new
    limit or change of terms. It can only be changed to something that fits.

### Names
- A new or changed name can't begin or end with white space, as Unicode defines it. Sending a saved name
  as it is doesn't count as changing it.
