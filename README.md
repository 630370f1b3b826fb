# Shares of a Reservoir

An HTTP service, on Postgres, that tracks whose water is in a shared reservoir. The dam's operator
enters each day's level, inflow and gate readings, and the service divides the water among the
irrigation districts that own it. Districts order water for a day at their own gates, and it works
back through the canals' travel times and seepage to a release schedule. If the operator limits the
flow at the outlet or in a stretch, an order is only accepted if there's room for it.

Volumes are whole cubic meters, and levels are meters, to the millimeter. NOTES.md has the rules
that SPEC.md doesn't give.

## Running it
Postgres 14 or later has to be installed.

    export OPERATOR_TOKEN=$(openssl rand -hex 16)
    stet run        # serves http://127.0.0.1:8080, on a development database
    stet release    # or writes a program to out/, for the Postgres that DATABASE_URL names

`UTC_OFFSET`, such as `-07:00`, sets the dam's clock, which is otherwise UTC. `HOST` and `PORT` say
where to listen.

- **Give every start, and every copy, the same `UTC_OFFSET`.** Nothing checks that. A different one
  moves the clock, and if it goes back, a district can cancel an order whose water it has already had.
- **`/healthz` doesn't check the database.** It says `ok` even while that's unreachable.
- **A district that was forgotten has to be listed.** One that's added after the books were first
  opened gets none of the opening's water, even if that has been taken back. To give it some, add it,
  take back the days and the opening, and open again with it in `shares`.

In another shell, with the same `OPERATOR_TOKEN`:

```sh
api() { token=$1 path=$2; shift 2; curl -s "127.0.0.1:8080$path" -H "Authorization: Bearer $token" "$@"; echo; }
op() { api "$OPERATOR_TOKEN" "$@"; }
day() { date -u -d "$1 days" +%F; }

# Describe the reservoir, its owners and a canal.
op /survey -X PUT --json '{"points": [{"level": 100, "volume": 0}, {"level": 110, "volume": 1000000}]}'
op /districts --json '{"name": "North", "space": 600000}'
op /districts --json '{"name": "South", "space": 400000}'
op /stretches --json '{"name": "Main", "travel_hours": 20, "seepage_percent": 10}'
op /stretches --json '{"name": "Branch", "upstream_id": 1, "travel_hours": 10, "seepage_percent": 20}'
op /gates --json '{"name": "Orchard", "district_id": 1, "stretch_id": 2}'

# Open the books, and enter yesterday. The missing 1,000 is evaporation.
op /opening --json '{"day": "'$(day -2)'", "level": 105}'
op /days --json '{"day": "'$(day -1)'", "level": 105.09, "inflow": 10000, "outlet": 0, "spillway": 0}'

# North orders 7,200. That takes a release of 10,000, starting 30 hours before the day does.
north=$(op /districts/1/token -X POST | cut -d'"' -f4)
api $north /orders --json '{"gate_id": 1, "day": "'$(day 4)'", "volume": 7200}'
op /schedule/$(day 2)
api $north /districts/1/statement

# Main can carry 1,000 an hour, and that order takes 417 of them.
op /limits --json '{"stretch_id": 1, "capacity": 1000}'
op "/flows/$(day 3)?stretch_id=1"
api $north /gates/1/room/$(day 4)

# It rains, so North asks for half as much, two days later.
api $north /orders/1 -X PATCH --json '{"volume": 3600, "day": "'$(day 6)'"}'
```

To upgrade from a build that refused schedules with `books_behind`, stop all of its copies first. The
new one's first start takes about a minute for ten years of 500 districts, and there's no going back.
A build from before `/limits` ignores them, so stop any such copy before adding one.

Stop every copy of a build from before `/orders/:id/stop` when you upgrade too. It would go on
scheduling a stopped release, so it can't be started again afterward. If you take back a day or an
opening that such a build saved, enter it under a new `Idempotency-Key`. Its old one still gets the old
201 and saves nothing, until it lapses a day after it was first used.

## Routes
Every route but `/healthz` needs a bearer token. The operator sees everything. A district sees the
survey, the stretches, the limits, the reservoir's daily totals and the room on its own routes, and
otherwise only what's its own.

| Route | Who | Body, or what it does |
|-|-|-|
| `PUT /survey` | operator | `points`, each a `level` and a `volume`, both rising |
| `POST /districts`, `PATCH /districts/:id` | operator | `name` and allotted `space` |
| `POST /districts/:id/token` | operator | Shows a new token once, and ends the last |
| `POST /stretches`, `PATCH /stretches/:id` | operator | `name`, `travel_hours` and `seepage_percent`. A new one has an `upstream_id`, unless it starts at the dam. A change plans the waiting orders again, or is refused with 409 `not_covered`, `too_late` or `over_capacity`, naming one that it would break |
| `POST /gates` | operator | `name`, `district_id`, and the `stretch_id` at whose end it stands |
| `POST /limits`, `DELETE /limits/:id` | operator | The `capacity` that may enter `stretch_id` in an hour, or pass the outlet if that's left out. `first_day` and `last_day` are optional. It's refused with 409 `over_capacity` if a waiting order wouldn't fit, naming the newest |
| `GET /flows/:day?stretch_id=N` | operator | That day's `capacity`, or null, and the 24 `hourly` flows entering the stretch, or at the outlet if it's left out |
| `POST /opening` | operator | `day` and `level`. Give `shares`, each a `district_id` and a `volume`, or the water is divided by space |
| `POST /days` | operator | `day`, its closing `level`, its `inflow`, and what passed the dam's `outlet` and `spillway` |
| `DELETE /days/:day` | operator | Takes back the last day, so that it can be corrected |
| `PUT /gates/:id/readings/:day` | operator | The `volume` that passed a district's gate |
| `POST /orders` | district | `gate_id`, `day` and `volume`. It's refused with 409 `not_covered`, `too_late` or `over_capacity` |
| `PATCH /orders/:id` | district | A new `volume`, `day` or both, for an order whose release hasn't started. It's checked like a new order, but keeps its own water and room, so a district that's short can still lower or move it. If it's refused, the order stays as it was |
| `GET /gates/:id/room/:day` | both | The largest `volume` that a new order could have now, or 0. `limited_by` is the code that an order for one more would get |
| `DELETE /orders/:id` | both | Cancels an order whose release hasn't started |
| `POST /orders/:id/stop` | operator | Ends a running release for good, as the present hour ends. The rest is neither scheduled nor charged, and the order then shows `stopped_after`, the number of its hours that had begun. It's refused with 409 `not_running` |
| `GET /schedule/:day` | both | The day's releases by gate and by hour, and what each district has `left`. Until the day before is entered it `is_forecast`. An hour that has begun keeps what it showed |
| `GET /districts/:id/statement` | both | Its `share`, what's `committed` and `available`, and its daily entries |
| `GET /days/:day` | both | How that day's water was divided |
| `GET /deliveries/:day` | both | What was `ordered` and `delivered` at each gate |
| `GET /survey`, `/districts`, `/stretches`, `/gates`, `/limits`, `/days`, `/orders?from=DAY`, `/orders/:id` | both | |

A list has `items`, and a `next` to pass as `?after=` if there are more. A write that's sent again
with the same `Idempotency-Key` header is only done once, except that each request for a token makes
a new one. If it was a day or an opening that has since been taken back, it gets 409 `already_done`, so
send a correction under a new key.

## Limits
- A stretch's change has 5 minutes to plan the waiting orders below it again, which is enough for about
  350,000, though the quotas allow 5 million. Beyond that, its travel time and seepage can't be changed.
- Which releases have started is judged as that change begins, so a slow one can alter a release that
  starts while it's being saved. Any write that's still being saved as an hour begins can change that
  hour, which is the one exception to rule 7 in NOTES.md.
- Checking for room has 10 seconds. With 360,000 orders that each pass 2,000 limited stretches, an
  order took 2 seconds and a new limit 4. So on such a canal, a new limit fails at about 900,000.
- Orders for the same hours take turns if there's a limit on their way. On the crowded canal below,
  the last of forty that were sent at once waited 8 seconds.
- If an order is lowered or canceled while the clock is set back, the database's own check can miss the
  water that this frees, until the books next change. A new order that needs both that and water that
  was cut or stopped may then get a 500, and isn't saved.

## What's proved, and what isn't
The numbers are those of the rules in NOTES.md.

**Proved.** Each proof covers one calculation, for every input on which it returns. None covers the
code that reads a request or the clock, loads the inputs, or saves and shows the answer.
- **Dividing a day's water** (1, 2 and 5; src/ledger.stet).
  - The shares add up exactly to the stored volume, and none is negative.
  - Overflow takes no water that fits in its owner's space while anyone keeps more than theirs.
  - No owner pays more for its orders than was scheduled for it.
  - Nobody pays for another's water if the outlet passed no more than the schedule, and every owner
    began the day with enough for its own part.
  - If the outlet passed just what was scheduled, each owner pays in full or ends the day with nothing.
    The others bear only what's unpaid.
  - To within a cubic meter, inflow is divided by space. Evaporation, a gain and anything released
    beyond the schedule are divided by water held, though a gain goes by space if nobody holds any. If
    the outlet passed too little, each owner pays the same fraction of its schedule, as far as it can.
  - On a day with no flows, each owner keeps its fraction of the water, to within a cubic meter,
    whatever the gauge reads.
- **An order's water and time** (3, 4 and 11; src/booking.stet, src/routing.stet).
  - An order passes these two checks exactly when there's time, and the district's uncommitted water
    would reach the gate in full. It also needs room, and a new one has to be within the quota.
  - Its release is the least that would arrive in full, starts the route's travel time ahead, and is
    split between days with nothing lost.
  - The same holds when the order or its route changes, counting the water that it already had.
  - Such a change never raises the district's `shortfall`. It can still move a cut from one of the
    district's orders to another.
- **The flows at the outlet, or into one stretch** (8; src/capacity.stet), given what enters and when.
  - The lowest limit that holds on a day counts.
  - One more order has room exactly when none of its 24 hours would be over that limit.
  - The check for a new limit or a changed stretch finds the newest waiting order that has no room
    there, or none if they all fit.
- **The room at a gate** (3 and 9; src/room.stet), given the room at each place on the way.
  - A release fits exactly when what's left of it after seepage fits at each place.
  - A new order passes the checks of time, water and room exactly when it's no larger than the `volume`
    shown, and one for one more fails as `limited_by` says. That's proved of a copy of those checks.
    That `POST /orders` makes the same ones is only tested.
- **Planning the rest of one district's day** (4, 5 and 7; src/timetable.stet, src/booking.stet), given
  the hour to plan from and the water that it has.
  - Every release's earlier hours stay as they were.
  - The hours to come never use more than that water, and are only cut when it's all gone. No release
    gets more than it's still due.
  - Within that day, a later release gets nothing while an earlier one is cut. That doesn't hold across
    midnight: all that began the day before count as starting together.
  - The step that shares out a cut takes the same fraction from releases that start together, to within
    a cubic meter. That the plan keeps those fractions is only tested.
  - The outlet's 24 hours come to the same total as the releases. Each hour's own figure is only tested.
- **A release that's stopped or cut** (13 and 14; src/timetable.stet), given its stops that day.
  - What it's still due is never more than its orders that haven't been stopped, so a plan from then on
    gives nothing to one whose orders all have been.
  - Unless the clock is set back to before a stop, it counts against its district's share for just what
    its begun hours sent, and what it's still due.
- **Converting a level** (src/curve.stet). A level has a volume exactly when it's within the survey.
  That volume is on the straight line between the points on either side, rounded down.

**Checked by the database at each commit** (src/database.stet).
- A day's shares add up, and none is negative (1). A new entry starts from the day before's.
- A new entry's `released` is no more than that district's own orders draw on that day (5).
- An order's draws, which are its parts on each day, add up to its release and are for its gate and
  its hours. None is added to or taken from a day that's in the books.
- A new order is covered (3), either by its district's share with every order counted in full, or by
  what the district had for the hours to come at the last stop or change to the books. The database
  doesn't check that again when the order or a stretch changes.

**Only tested.**
- Finding the shares, orders and routes that those functions are given, and saving and showing their
  answers. That includes which orders a changed stretch affects, and which districts share in a day.
- Following the other orders down the canals, to find what enters each place and when
  (src/network.stet). So rule 8 as a whole is tested, as is its holding when requests come at once,
  and the room that's shown when the books aren't open or a district is at its quota.
- That a refused change leaves its order as it was (10), that an order whose release has started can't
  be changed, and that a changed order is left out of the flows that it has to fit beside.
- The rest of rule 7, that a begun hour never changes: choosing the hour to plan from, counting what a
  district has been sent since the last day entered, and keeping that through corrections and restarts.
- The rest of rules 13 and 14: the hour that a stop takes effect, that the day is planned again from
  there, and adding up what's `committed` over a district's days.
- That a district gets no water from before it joined (12), what a repeated day gets, and names.
- That the books charge a district by the same schedule that it was shown (5).
- How overflow is split among the owners who bear it, who gets an odd cubic meter, which hours a
  release falls in and so what's still due, which code a refusal gets, the dam's clock, and canceling.
- Keeping districts apart (6). Every route is tried as another district. Other tests change a second
  district's share, orders, stops or gate readings, or whose order fills a canal, and see that the first
  one's replies stay the same. A district can still learn about the others taken together, from the
  reservoir's totals, its part of an overflow or an off-schedule release, and its room under a limit.
  If it's short, another's stop can move an odd cubic meter among its own hours to come.

src/season.tests plays generated seasons, three busy months, a drought, and weeks of muddled books and
of crowded canals, beside a clerk who keeps the same books, each release's hours and every flow, by a
plain model. They have three or more districts, days entered late or corrected at all hours, changed
orders, spaces, stretches and limits, stopped releases, and an outlet that's off schedule. Other tests
have simultaneous requests and lost replies, slow changes while districts keep ordering, and an older
build's data.

test/largest.py runs two copies of the built server at its quotas, and corrects the books and stops
releases as a day runs. slow/all_orders.sh adds one district's whole quota of orders. There, changing a
stretch above 15,000 orders takes 7 to 25 seconds, and on a day of 5,000 releases a correction takes 0.2
and a stop 0.1. Tried by hand, 360,000 orders took nearly all of a stretch's 5 minutes. With the most
releases that a day can have, 235,000, its schedule, a stop or a correction took up to 1.7 seconds.

An order, a statement or a gate's room plans that district's releases since the last day entered again.
Tried by hand, an order took 4 ms, or 14 with the books 1,000 days behind. For a district with 9,000
releases in a day that had 22 stops, it took 0.1 seconds.

These times are with 15,000 orders waiting and all 2,000 stretches limited, for a gate at the far end.
In slow/all_orders.sh the other orders are near the dam. In slow/crowded.sh they all overlap, and each
passes nearly every stretch.

| Seconds for | slow/all_orders.sh | slow/crowded.sh |
|-|-|-|
| An order | 0.04 | 0.13 to 0.19 |
| A change to an order | 0.03 | 0.18 to 0.19 |
| A question about room | 0.03 | 0.13 to 0.19 |
| A day's flows | 0.01 | 0.06 |
| A new limit | 0.03 | 0.12 to 0.16 |
| A change to the first stretch | 16 to 23 | 58 to 65 |

Tried by hand on the crowded canal, 10,000 limits made no difference. Another 15,000 orders, spread
over a year, made a new limit take 1 second, and left the times for an order and for room as they were.
