# Shares of a Reservoir

An HTTP service, on Postgres, that tracks whose water is in a shared reservoir. The dam's operator
enters each day's level, inflow and gate readings, and the service divides the water among the
irrigation districts that own it. Districts order water for a day at their own gates, and it works
back through the canals' travel times and seepage to a release schedule.

Volumes are whole cubic meters, and levels are meters, to the millimeter. NOTES.md has the choices
that were made where SPEC.md is silent.

## Running it
Postgres 14 or later has to be installed.

    export OPERATOR_TOKEN=$(openssl rand -hex 16)
    stet run        # serves http://127.0.0.1:8080, on a development database
    stet release    # or writes a program to out/, for the Postgres that DATABASE_URL names

`UTC_OFFSET`, such as `-07:00`, sets the dam's clock, which is otherwise UTC. `HOST` and `PORT` say
where to listen. In another shell, with the same `OPERATOR_TOKEN`:

```sh
api() { token=$1 path=$2; shift 2; curl -s "127.0.0.1:8080$path" -H "Authorization: Bearer $token" "$@"; echo; }
op() { api "$OPERATOR_TOKEN" "$@"; }
day() { date -u -d "$1 days" +%F; }

# Describe the reservoir, its owners and a canal.
op /survey -X PUT --json '{"points": [{"level": 100, "volume": 0}, {"level": 110, "volume": 1000000}]}'
op /districts --json '{"name": "North", "space": 600000}'
op /districts --json '{"name": "South", "space": 400000}'
op /stretches --json '{"name": "Main", "travel_hours": 20, "seepage_percent": 10}'
op /stretches --json '{"name": "Branch", "upstream_id": 1, "travel_hours": 10, "seepage_percent": 20}'
op /gates --json '{"name": "Orchard", "district_id": 1, "stretch_id": 2}'

# Open the books, and enter yesterday. The missing 1,000 is evaporation.
op /opening --json '{"day": "'$(day -2)'", "level": 105}'
op /days --json '{"day": "'$(day -1)'", "level": 105.09, "inflow": 10000, "outlet": 0, "spillway": 0}'

# North orders 7,200. That takes a release of 10,000, starting 30 hours before the day does.
north=$(op /districts/1/token -X POST | cut -d'"' -f4)
api $north /orders --json '{"gate_id": 1, "day": "'$(day 4)'", "volume": 7200}'
op /schedule/$(day 2)
api $north /districts/1/statement
```

## Routes
Every route but `/healthz` needs a bearer token. The operator sees everything. A district sees the
survey, the stretches and the reservoir's daily totals, and otherwise only what's its own.

| Route | Who | Body, or what it does |
|-|-|-|
| `PUT /survey` | operator | `points`, each a `level` and a `volume`, both rising |
| `POST /districts`, `PATCH /districts/:id` | operator | `name` and allotted `space` |
| `POST /districts/:id/token` | operator | Shows a new token once, and ends the last |
| `POST /stretches`, `PATCH /stretches/:id` | operator | `name`, `travel_hours` and `seepage_percent`. A new one has an `upstream_id`, unless it starts at the dam. A change plans the waiting orders again, or is refused with 409 `not_covered` or `too_late`, naming one that it would break |
| `POST /gates` | operator | `name`, `district_id`, and the `stretch_id` at whose end it stands |
| `POST /opening` | operator | `day` and `level`. Give `shares`, each a `district_id` and a `volume`, or the water is divided by space |
| `POST /days` | operator | `day`, its closing `level`, its `inflow`, and what passed the dam's `outlet` and `spillway` |
| `DELETE /days/:day` | operator | Takes back the last day, so that it can be corrected |
| `PUT /gates/:id/readings/:day` | operator | The `volume` that passed a district's gate |
| `POST /orders` | district | `gate_id`, `day` and `volume`. It's refused with 409 `not_covered` or `too_late` |
| `DELETE /orders/:id` | both | Cancels an order whose release hasn't started |
| `GET /schedule/:day` | both | The day's releases by gate and by hour, and what each district has `left`. Until the day before is entered it `is_forecast`, or if its day has begun, it's refused with 409 `books_behind` |
| `GET /districts/:id/statement` | both | Its `share`, what's `committed` and `available`, and its daily entries |
| `GET /days/:day` | both | How that day's water was divided |
| `GET /deliveries/:day` | both | What was `ordered` and `delivered` at each gate |
| `GET /survey`, `/districts`, `/stretches`, `/gates`, `/days`, `/orders?from=DAY`, `/orders/:id` | both | |

A list has `items`, and a `next` to pass as `?after=` if there are more. A write that's sent again
with the same `Idempotency-Key` header is only done once, except that each request for a token makes
a new one.

## What's proved, and what isn't
The arithmetic is proved, for every input on which it returns:
- **A day's division** (src/ledger.stet). The shares add up exactly to the stored volume, and none is
  negative. Inflow goes by space and evaporation by water held, to within a cubic meter. Overflow
  takes nobody's water that fits in their space while anyone keeps more than theirs. No owner's
  `released` is more than was scheduled for it.
- **An order** (src/booking.stet, src/routing.stet). It's accepted exactly when there's time and the
  district's uncommitted water would reach the gate in full. Its release is the least that would,
  starts the route's travel time ahead, and is split between days with nothing lost.
- **A cut in the schedule** (src/booking.stet). A district's releases never come to more than it has
  left, and are only cut if they would.
- **A level** (src/curve.stet) has a volume exactly when it's within the survey, and that lies
  between those of the points on either side.

The database checks at each commit that a day's shares add up, that a new entry starts from the day
before's and charges a district for no more than its own orders, that an order's draws (its parts on
each day) are exactly its release, that none is added to or taken from a day in the books, and that
a new order is covered.

The rest is only tested: loading the shares, orders and routes that those functions are given, saving
and showing their answers, the calendar, the straight line between survey points, the hourly figures,
how owners split overflow and a short or surplus release, cancellation, and keeping districts apart.
The tests include generated seasons, simultaneous orders and lost replies. test/largest.py runs two
copies of the built server at its quotas, and slow/all_orders.sh adds the most orders.
