# Shares of a Reservoir

An HTTP service, on Postgres, that tracks whose water is in a shared reservoir. The dam's operator
enters each day's level, inflow and gate readings, and the service divides the water among the
irrigation districts that own it. Districts order water for a day at their own gates, and it works
back through the canals' travel times and seepage to a release schedule.

Volumes are whole cubic meters, and levels are meters, to the millimeter. NOTES.md has the rules
that SPEC.md doesn't give.

## Running it
Postgres 14 or later has to be installed.

    export OPERATOR_TOKEN=$(openssl rand -hex 16)
    stet run        # serves http://127.0.0.1:8080, on a development database
    stet release    # or writes a program to out/, for the Postgres that DATABASE_URL names

`UTC_OFFSET`, such as `-07:00`, sets the dam's clock, which is otherwise UTC. `HOST` and `PORT` say
where to listen. In another shell, with the same `OPERATOR_TOKEN`:

```sh
api() { token=$1 path=$2; shift 2; curl -s "127.0.0.1:8080$path" -H "Authorization: Bearer $token" "$@"; echo; }
op() { api "$OPERATOR_TOKEN" "$@"; }
day() { date -u -d "$1 days" +%F; }

# Describe the reservoir, its owners and a canal.
op /survey -X PUT --json '{"points": [{"level": 100, "volume": 0}, {"level": 110, "volume": 1000000}]}'
op /districts --json '{"name": "North", "space": 600000}'
op /districts --json '{"name": "South", "space": 400000}'
op /stretches --json '{"name": "Main", "travel_hours": 20, "seepage_percent": 10}'
op /stretches --json '{"name": "Branch", "upstream_id": 1, "travel_hours": 10, "seepage_percent": 20}'
op /gates --json '{"name": "Orchard", "district_id": 1, "stretch_id": 2}'

# Open the books, and enter yesterday. The missing 1,000 is evaporation.
op /opening --json '{"day": "'$(day -2)'", "level": 105}'
op /days --json '{"day": "'$(day -1)'", "level": 105.09, "inflow": 10000, "outlet": 0, "spillway": 0}'

# North orders 7,200. That takes a release of 10,000, starting 30 hours before the day does.
north=$(op /districts/1/token -X POST | cut -d'"' -f4)
api $north /orders --json '{"gate_id": 1, "day": "'$(day 4)'", "volume": 7200}'
op /schedule/$(day 2)
api $north /districts/1/statement
```

To upgrade from a build that refused schedules with `books_behind`, stop all of its copies first. The
new one's first start takes about a minute for ten years of 500 districts, and there's no going back.

## Routes
Every route but `/healthz` needs a bearer token. The operator sees everything. A district sees the
survey, the stretches and the reservoir's daily totals, and otherwise only what's its own.

| Route | Who | Body, or what it does |
|-|-|-|
| `PUT /survey` | operator | `points`, each a `level` and a `volume`, both rising |
| `POST /districts`, `PATCH /districts/:id` | operator | `name` and allotted `space` |
| `POST /districts/:id/token` | operator | Shows a new token once, and ends the last |
| `POST /stretches`, `PATCH /stretches/:id` | operator | `name`, `travel_hours` and `seepage_percent`. A new one has an `upstream_id`, unless it starts at the dam. A change plans the waiting orders again, or is refused with 409 `not_covered` or `too_late`, naming one that it would break |
| `POST /gates` | operator | `name`, `district_id`, and the `stretch_id` at whose end it stands |
| `POST /opening` | operator | `day` and `level`. Give `shares`, each a `district_id` and a `volume`, or the water is divided by space |
| `POST /days` | operator | `day`, its closing `level`, its `inflow`, and what passed the dam's `outlet` and `spillway` |
| `DELETE /days/:day` | operator | Takes back the last day, so that it can be corrected |
| `PUT /gates/:id/readings/:day` | operator | The `volume` that passed a district's gate |
| `POST /orders` | district | `gate_id`, `day` and `volume`. It's refused with 409 `not_covered` or `too_late` |
| `DELETE /orders/:id` | both | Cancels an order whose release hasn't started |
| `GET /schedule/:day` | both | The day's releases by gate and by hour, and what each district has `left`. Until the day before is entered it `is_forecast`. An hour that has begun keeps what it showed |
| `GET /districts/:id/statement` | both | Its `share`, what's `committed` and `available`, and its daily entries |
| `GET /days/:day` | both | How that day's water was divided |
| `GET /deliveries/:day` | both | What was `ordered` and `delivered` at each gate |
| `GET /survey`, `/districts`, `/stretches`, `/gates`, `/days`, `/orders?from=DAY`, `/orders/:id` | both | |

A list has `items`, and a `next` to pass as `?after=` if there are more. A write that's sent again
with the same `Idempotency-Key` header is only done once, except that each request for a token makes
a new one.

## Limits
- A stretch's change has 5 minutes to plan the waiting orders below it again, which is enough for about
  350,000, though the quotas allow 5 million. Beyond that, its travel time and seepage can't be changed.
- Which releases have started is judged as that change begins, so a slow one can alter a release that
  starts while it's being saved. Any write that's still being saved as an hour begins can change that
  hour, which is the one exception to rule 7 in NOTES.md.

## What's proved, and what isn't
The numbers are those of the rules in NOTES.md.

**Proved.** Each proof is about one function's arithmetic, for every input on which it returns. None
covers the SQL that loads its inputs or saves its answer.
- **A day's division** (1, 2 and 5; src/ledger.stet). The shares add up exactly to the stored volume,
  and none is negative. Overflow takes nobody's water that fits in their space while anyone keeps
  more than theirs. No owner's `released` is more than was scheduled for it, and nobody is charged
  as `unordered` if the outlet passed no more than a schedule that the shares covered. If it passed
  just what was scheduled, each owner pays in full or ends the day with nothing, and the others bear
  only what's unpaid. To within a cubic meter each, inflow goes by space, evaporation and a surplus
  release by water held, a gain by water held after the inflow or by space if there's none, and a
  short release by what was scheduled, as far as each owner can pay. On a day with no flows, each
  owner keeps its fraction of the water, to within a cubic meter, whatever the gauge reads.
- **An order** (3 and 4; src/booking.stet, src/routing.stet). It's accepted exactly when there's time
  and the district's uncommitted water would reach the gate in full. Its release is the least that
  would, starts the route's travel time ahead, and is split between days with nothing lost. The same
  holds when it's planned again for a changed route, counting the water that it already had, and
  that never leaves its district short, or shorter than it was.
- **The schedule** (4, 5 and 7; src/timetable.stet, src/booking.stet). Planning a district's day from
  some hour on leaves every release's earlier hours as they were. The rest never come to more than
  the water that it's given for them, or a release's to more than is still due, and are only cut when
  that water is gone. A later release gets nothing while an earlier one is cut, and those that start
  together lose the same fraction, to within a cubic meter. The hours add up to the releases.
- **A level** (src/curve.stet) has a volume exactly when it's within the survey, and that's on the
  straight line between the points on either side, rounded down.

**Checked by the database at each commit** (src/database.stet).
- A day's shares add up, and none is negative (1). A new entry starts from the day before's.
- A new entry's `released` is no more than that district's own orders draw on that day (5).
- An order's draws, which are its parts on each day, add up to its release and are for its gate and
  its hours. None is added to or taken from a day that's in the books.
- A new order is covered (3). The database doesn't check that again when a stretch changes.

**Only tested.**
- Finding the shares, orders and routes that those functions are given, and saving and showing their
  answers. That includes which orders a changed stretch affects, and which districts share in a day.
- That a begun hour never changes (7), beyond that one step: choosing the hour to plan from, counting
  what a district has been sent since the last day entered, keeping that through corrections and
  restarts, and charging the books by the same schedule (5).
- How overflow is split among the owners who bear it, who gets an odd cubic meter, which hours a
  release falls in and so what's still due, the dam's clock, and cancellation.
- Keeping districts apart (6). Every route is tried as another district, and scenes are played twice
  to see that a district's replies don't change with another's share, order or gate readings. Those
  scenes keep the reservoir's totals the same, and have no overflow or off-schedule release. A
  district's own part of those does reflect the others' combined excess or orders.

src/season.tests plays generated seasons, three busy months, a drought and weeks of muddled books
beside a clerk who keeps the same books, and each release's hours, by a plain model. They have three or
more districts, days entered late or corrected at all hours, changed spaces and stretches, and an
outlet that's off schedule. Other tests have simultaneous requests and lost replies, slow changes
while districts keep ordering, and an older build's data.

test/largest.py runs two copies of the built server at its quotas, and corrects the books as a day
runs. slow/all_orders.sh adds one district's whole quota of orders. There, changing a stretch above
15,000 orders takes 7 to 20 seconds, and correcting a day of 5,000 releases takes 0.2. Tried by hand,
360,000 orders took nearly all of a stretch's 5 minutes. With the most releases that a day can have,
235,000, its schedule or a change to the books took up to 1.6 seconds.
