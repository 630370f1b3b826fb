# Shares of a Reservoir

This is an HTTP service that tracks whose water is in a reservoir that several irrigation districts
share. The dam's operator enters each day's readings, and the service divides the water among the
districts. A district orders water for a day at one of its gates, and the service works out when to
let it out of the dam, and how much to add for what the canals lose. It keeps its data in Postgres.

## Words used here
Volumes are whole cubic meters, and levels are meters, to the millimeter.

- **The survey** is the table that converts the reservoir's level to a volume.
- A district's **space** is the storage that it's allotted, and its **share** is the water that it owns.
- **The books** are the daily record of every share. They start with **the opening**, and the operator
  then enters each day in turn, once it has ended. To correct a day, the operator **takes it back** and
  enters it again.
- A **stretch** is a length of canal. Water takes its **travel time** to pass through, and a fixed
  percentage is lost as **seepage**. A district's **gate** stands at the end of a stretch.
- A **release** is the water that leaves the dam for an order, including what will seep away. It runs
  evenly for 24 hours, so that it arrives all through the order's day. Until it starts, the order is
  **waiting**.
- **The schedule** says what the dam's **outlet** should pass in each hour. It **cuts** a release if the
  district no longer has the water, as after evaporation.
- A district's water is **committed** if it has been sent since the last day entered, or is on order
  for the hours to come and hasn't been stopped. An order is **covered** if the rest of the share is
  enough for its release. A district is **short** if more is committed than it owns.
- A **limit** is the most that may pass the outlet, or enter a stretch, in an hour. **Room** is what the
  limits leave for one more order. The room that's shown at a gate also allows for time and water.

## Trying it
You need Stet, Postgres 14 or later, curl 7.82 or later, openssl and GNU `date`. Run this in bash, in
a new checkout, since it counts on the development database being empty.

```sh
# Start the server on http://127.0.0.1:8080, and wait for it.
export OPERATOR_TOKEN=$(openssl rand -hex 16)
stet run > server.log 2>&1 &
curl -s --retry 300 --retry-delay 1 --retry-connrefused 127.0.0.1:8080/healthz; echo

api() { token=$1 route=$2; shift 2; curl -s "127.0.0.1:8080$route" -H "Authorization: Bearer $token" "$@"; echo; }
op() { api "$OPERATOR_TOKEN" "$@"; }
day() { date -u -d "$1 days" +%F; }

# Describe the reservoir, its two owners and a canal.
op /survey -X PUT --json '{"points": [{"level": 100, "volume": 0}, {"level": 110, "volume": 1000000}]}'
op /districts --json '{"name": "North", "space": 600000}'
op /districts --json '{"name": "South", "space": 400000}'
op /stretches --json '{"name": "Main", "travel_hours": 20, "seepage_percent": 10}'
op /stretches --json '{"name": "Branch", "upstream_id": 1, "travel_hours": 10, "seepage_percent": 20}'
op /gates --json '{"name": "Orchard", "district_id": 1, "stretch_id": 2}'

# Open the books, and enter yesterday's readings.
op /opening --json '{"day": "'$(day -2)'", "level": 105}'
op /days --json '{"day": "'$(day -1)'", "level": 105.09, "inflow": 10000, "outlet": 0, "spillway": 0}'

# North gets its token, and orders 7,200 for four days from now.
north=$(op /districts/1/token -X POST | cut -d'"' -f4)
api $north /orders --json '{"gate_id": 1, "day": "'$(day 4)'", "volume": 7200}'

# See what the dam has to release, and what North has left.
op /schedule/$(day 2)
api $north /districts/1/statement
```

Yesterday 10,000 flowed in and the reservoir rose by 9,000, so 1,000 is booked as evaporation. That
leaves North a `share` of 305,400. Its order of 7,200 takes a release of 10,000, which starts 30 hours
before the order's day does. So the schedule for two days from now shows the first 2,500, from 18:00,
and North's statement shows 10,000 `committed` and 295,400 `available`. Stop the server with `kill $!`.

## Running it for real
`stet release` writes a program to out/, and any number of copies of it can share one database.
`DATABASE_URL` names that database, and `OPERATOR_TOKEN` is the operator's token, of 16 bytes or more.
`HOST` and `PORT` say where to listen. `UTC_OFFSET`, such as `-07:00`, sets the dam's clock, which is
otherwise UTC and never has daylight saving.

- **Give every start, and every copy, the same `UTC_OFFSET`.** Nothing checks that. A different one
  moves the clock, and if it goes back, a district can cancel an order whose water it has already had.
- **`/healthz` doesn't check the database.** It says `ok` even while that's unreachable.
- **A district that was forgotten has to be listed.** One that's added after the books were first
  opened gets none of the opening's water, even if that has been taken back. To give it some, add it,
  take back the days and the opening, and open again with it in `shares`.

### Upgrading
Stop every copy of the old build first, since an older one may ignore limits and stopped releases. The
new build updates the database as it starts, which can take a minute for ten years of 500 districts.
After that, a build from before `/orders/:id/stop` can't be started again.

If you take back a day or an opening that such a build saved, enter it under a new `Idempotency-Key`.
Its old key still gets the old 201 and saves nothing, until it lapses.

## Routes
Every route but `/healthz` needs a bearer token. The operator sees everything. A district sees the
survey, the stretches, the limits, the reservoir's daily totals and the room on the way to its own
gates, and otherwise only what's its own. NOTES.md has the finer rules.

| Route | Who | Body, or what it does |
|-|-|-|
| `PUT /survey` | operator | `points`, each a `level` and a `volume`, both rising |
| `POST /districts`, `PATCH /districts/:id` | operator | `name` and allotted `space` |
| `POST /districts/:id/token` | operator | Shows a new token once, and ends the last |
| `POST /stretches`, `PATCH /stretches/:id` | operator | `name`, `travel_hours` and `seepage_percent`. A new one has an `upstream_id`, unless it starts at the dam. A change plans the waiting orders again, or is refused with 409 `not_covered`, `too_late` or `over_capacity`, naming one that it would break |
| `POST /gates` | operator | `name`, `district_id`, and the `stretch_id` at whose end it stands |
| `POST /limits`, `DELETE /limits/:id` | operator | The `capacity` that may enter `stretch_id` in an hour, or pass the outlet if that's left out. `first_day` and `last_day` are optional. It's refused with 409 `over_capacity` if a waiting order wouldn't fit, naming the newest |
| `GET /flows/:day?stretch_id=N` | operator | That day's `capacity`, or null, and the 24 `hourly` flows entering the stretch, or at the outlet if it's left out |
| `POST /opening` | operator | `day` and `level`. Give `shares`, each a `district_id` and a `volume`, or the water is divided by space |
| `POST /days` | operator | `day`, its closing `level`, its `inflow`, and what passed the dam's `outlet` and `spillway` |
| `DELETE /days/:day` | operator | Takes back the last day, so that it can be corrected |
| `PUT /gates/:id/readings/:day` | operator | The `volume` that passed a district's gate |
| `POST /orders` | district | `gate_id`, `day` and `volume`. It's refused with 409 `not_covered`, `too_late` or `over_capacity` |
| `PATCH /orders/:id` | district | A new `volume`, `day` or both, for an order whose release hasn't started. It's checked like a new order, but keeps its own water and room, so a district that's short can still lower or move it. If it's refused, the order stays as it was |
| `GET /gates/:id/room/:day` | both | The largest `volume` that a new order could have now, or 0. `limited_by` is the code that an order for one more would get |
| `DELETE /orders/:id` | both | Cancels an order whose release hasn't started |
| `POST /orders/:id/stop` | operator | Ends a running release for good, as the present hour ends. The rest is neither scheduled nor charged, and the order then shows `stopped_after`, the number of its hours that had begun. It's refused with 409 `not_running` |
| `GET /schedule/:day` | both | The day's releases by gate and by hour, and what each district has `left`. Until the day before is entered it `is_forecast`. An hour that has begun keeps what it showed |
| `GET /districts/:id/statement` | both | Its `share`, what's `committed` and `available`, and its daily entries |
| `GET /days/:day` | both | How that day's water was divided |
| `GET /deliveries/:day` | both | What was `ordered` and `delivered` at each gate |
| `GET /survey`, `/districts`, `/stretches`, `/gates`, `/limits`, `/days`, `/orders?from=DAY`, `/orders/:id` | both | |

A list has `items`, and a `next` to pass as `?after=` if there are more.

A write that's sent again with the same `Idempotency-Key` header is only done once, except that each
request for a token makes a new one. A key lapses a day after its first use, and then counts as new.
Repeating a day or an opening that has since been taken back gets 409 `already_done` and saves nothing,
even if that day has been entered again. So send a correction under a new key.

## What may surprise you
- **A district, a stretch or a gate is there for good.** None can be removed, and a gate can't be moved.
  A district's space can't be 0, so one that's added by mistake goes on sharing in the inflow.
- **Late books can make one district pay for another.** Orders go by the last day entered. If a
  district is sent water that turns out to have evaporated, the others bear it, and aren't repaid.
- **A correction uses today's spaces and survey.** If either has changed, entering an old day's same
  readings can give other shares, with no warning.
- **While a day is taken back, everything goes by the day before.** An order may be accepted that the
  corrected day won't cover, and an hour that begins meanwhile may be cut. While the opening is taken
  back, an hour that begins gets no water at all. No such hour is made up, so finish a correction quickly.
- **A district pays for its release, whoever takes the water.** Gate readings are shown, but move no
  water. If the outlet passes more than was scheduled, all the districts bear that like evaporation.
  The operator has no way to move water from one district to another.
- **An order doesn't show that it won't come.** The order and its delivery keep the full volume, and
  only the schedule and the statement show a cut. An order that's canceled is deleted, with nothing to
  say why, even if the operator canceled it.
- **One district can block a canal at little cost.** Each order counts for at least a cubic meter an
  hour, so 1,000 tiny orders fill a limit of 1,000. An order that has been cut to nothing keeps its
  room, and can be moved to take up another day's.
- **Room can give away a neighbor's order.** Under a limit, it shows how much the others have ordered
  and for which day. If just two districts share a canal, each also knows whose order that is.

## Limits of the service
- There can be 500 districts, 2,000 stretches, 5,000 gates and 10,000 limits. A district can have 10,000
  orders for days that aren't entered yet. A volume or a capacity is at most a trillion cubic meters.
- A stretch's change has 5 minutes to plan the waiting orders below it again, which is enough for about
  350,000, though the quotas allow 5 million. Beyond that, its travel time and seepage can't be changed.
- Which releases have started is judged as that change begins, so a slow one can alter a release that
  starts while it's being saved. Any write that's still being saved as an hour begins can change that
  hour. Otherwise the schedule for an hour never changes once it has begun.
- Checking for room has 10 seconds. With 360,000 orders that each pass 2,000 limited stretches, an
  order took 2 seconds and a new limit 4. So on such a canal, a new limit fails at about 900,000.
- Orders for the same hours take turns if there's a limit on their way. With 15,000 orders
  overlapping in 2,000 limited stretches, the last of forty that were sent at once waited 8 seconds.
- If an order is lowered or canceled while the clock is set back, the database's own check can miss the
  water that this frees, until the books next change. A new order that needs both that and water that
  was cut or stopped may then get a 500, and isn't saved.

## What's proved, and what's only tested
`stet prove` checks the proofs, and `stet test --scripts` runs the tests.

### Proved
Each proof covers one calculation, for every input on which it returns. None covers the code that reads
a request or the clock, loads the calculation's inputs, or saves and shows its answer.

**A level is converted correctly** (src/curve.stet). It has a volume exactly when it's within the survey.
That volume is on the straight line between the points on either side, rounded down.

**A day's water is divided by these rules** (src/ledger.stet).
- The shares add up exactly to the stored volume, and none is negative.
- Overflow takes no water that fits in its owner's space while anyone keeps more than theirs.
- No district pays more for its orders than was scheduled for it.
- Nobody pays for another's water if the outlet passed no more than the schedule, and every district
  began the day with enough for its own part.
- If the outlet passed just what was scheduled, each district pays in full or ends the day with nothing.
  The others bear only what's unpaid.
- To within a cubic meter, inflow is divided by space. Evaporation, an unexplained gain and anything
  released beyond the schedule are divided by water held, though a gain goes by space if nobody holds
  any. If the outlet passed too little, each district pays the same fraction of its schedule, as far as
  it can.
- On a day with no flows, each district keeps its fraction of the water, to within a cubic meter,
  whatever level is read.

**An order is judged and timed by these rules** (src/booking.stet, src/routing.stet).
- It passes the checks of time and water exactly when its release can still start early enough, and the
  district's uncommitted water would reach the gate in full.
- Its release is the least that would arrive in full, starts ahead by the travel time to its gate, and
  is split between days with nothing lost.
- The same holds when the order or a stretch on its way changes, counting the water that it already had.
- Such a change never makes the district short, or shorter than it was. It can still move a cut from one
  of the district's orders to another.

**The limits at one place are applied correctly** (src/capacity.stet), given what enters there and when.
A place is the outlet or a stretch.
- The lowest limit that holds on a day counts.
- One more order has room exactly when none of its 24 hours would be over that limit.
- The check for a new limit or a changed stretch finds the newest waiting order that has no room there,
  or none if they all fit.

**The room that's shown at a gate is the largest order that would pass** (src/room.stet), given the room
at each place on the way.
- A release fits exactly when what's left of it after seepage fits at each place.
- A new order passes the checks of time, water and room exactly when it's no larger than the `volume`
  shown, and one for one more fails as `limited_by` says. That's proved of a copy of those checks. That
  `POST /orders` makes the same ones is only tested.

**The rest of one district's day is planned within its water** (src/timetable.stet), given that water,
the hour to plan from and the day's stops.
- Every release's earlier hours stay as they were.
- The hours to come never use more than that water, and are only cut when it's all gone. No release gets
  more than it's still due.
- Within that day, a later release gets nothing while an earlier one is cut. That doesn't hold across
  midnight, since all that began the day before count as starting together.
- The step that shares out a cut takes the same fraction from releases that start together, to within a
  cubic meter. That the plan keeps those fractions is only tested.
- The outlet's 24 hours come to the same total as the releases. Each hour's own figure is only tested.
- A release is never due more than its orders that haven't been stopped, so a plan from then on gives
  nothing to one whose orders all have been.
- Unless the clock is set back to before a stop, a release commits just what it sent in the hours that
  have begun, and what it's still due.

### Checked by the database
Postgres checks these rules whenever a write is saved (src/database.stet).
- A day's shares add up, none is negative, and each new one starts from the day before's.
- A day doesn't charge a district more for its releases than its own orders draw on that day.
- An order's parts on each day add up to its release, and are for its gate and its hours. None is added
  to or taken from a day that's in the books.
- A new order is covered, either by its district's share with every order counted in full, or by what
  the district had for the hours to come at the last stop or change to the books. The database doesn't
  check that again when the order or a stretch changes.

### Only tested
Everything else is only tested, including these things.
- The proved calculations are given the right shares, orders and stretches, and their answers are saved
  and shown. That includes which orders a changed stretch affects, and which districts share in a day.
- Every waiting order has room all the way to its gate, even when requests come at once. That rests on
  following all the orders down the canals, which isn't proved (src/network.stet).
- No room is shown while the books aren't open, or the district has its quota of orders.
- A refused change leaves its order as it was, an order that has started can't be changed or canceled,
  and a changed order doesn't have to fit beside its old self.
- An hour that has begun never changes, through corrections, stops and restarts. That rests on choosing
  the hour to plan from, and on counting what a district has been sent since the last day entered.
- A stop takes effect as the present hour ends, and `committed` adds up over all of a district's days.
- The books charge a district by the same schedule that it was shown.
- A district gets no water from before it joined.
- Overflow is split correctly among those who bear it, odd cubic meters go to the right owners, and each
  release falls in the right hours.
- Repeated requests, names, the dam's clock and the codes of refusals work as described.
- No district can see or change another's share or orders. Every route is tried as another district.
  Other tests change a second district's share, orders, stops or gate readings, or whose order fills a
  canal, and see that the first one's replies stay the same. A district can still learn about the others
  taken together, from the reservoir's totals, its part of an overflow or an off-schedule release, and
  its room. If it's short, another's stop can move an odd cubic meter among its own hours to come.

The tests in src/scenes/ run the whole server, with a file for each subject. One plays generated seasons
beside a plain model that keeps the same books, schedule and flows, and compares the two. test/largest.py
runs two copies of the built server at its quotas, and the scripts in slow/ do that with 15,000 orders.
