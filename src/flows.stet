// What all the districts' orders send through the outlet and the stretches, hour by hour.
import error
import json { Json }
import sql
import time { Date }
import server/db { Tx }
import server/http
import server/verbs { Verbs }
import ./access { Operator, Stretch }
import ./calendar
import ./canals { Route }
import ./capacity
import ./network { Batch, Network, Place }
import ./room { Room }
import ./routing
import ./units { Volume, max_volume }

pub fn add_routes(edit router: http.Router<Text>) {
  // Each order is followed through every stretch above the one that's asked for.
  router.with(
    http.Options { cpu: longest_check },
    group => group.query("GET /flows/:day", show_flows),
  )
}

// How long it may take to follow the orders down the canals.
pub const longest_check = 10s

data Where is http.Query { stretch_id: Int? = none }

data Flows { day: Date, capacity: Volume?, hourly: List<Int> }
Flows is Json { writes_null = true }

fn show_flows(_: Operator, edit tx: Tx, day: Date, asked: Where) -> Flows {
  place = asked.stretch_id
  if place is some(id) { canals.check_stretch_exists(edit tx, "stretch_id", id) }
  limits = load_limits(edit tx, access.limits().where("stretch_id is not distinct from {place}"))
  layout = load_network(edit tx)
  midnight = calendar.hour_number(day, 0)
  batches = batches_overlapping(edit tx, midnight - layout.delay_to(place))
  var hourly = List<Int>()
  layout.follow(batches, Set.of([place]), (_, loads) => hourly = capacity.by_hour(loads, midnight))
  Flows { day, capacity: capacity.on_day(limits.get(place) else [], day.day_number()), hourly }
}

// Returns the room on `route` for a release that starts at `start`, in place of the order whose id
// is `replacing`, if any. Other orders are only read if there's a limit on the way, since that
// makes orders that are placed at once conflict.
pub fn room_on(edit tx: Tx, route: Route, start: Int, replacing: Int? = none) -> Room {
  on_route = access.limits().where("stretch_id is null or stretch_id = any({route.stretch_ids})")
  limits = load_limits(edit tx, on_route)
  var rooms = Map<Place, Volume>()
  if not limits.is_empty() {
    layout = load_network(edit tx)
    batches = batches_overlapping(edit tx, start, replacing)
    layout.follow(batches, Set.of(limits.keys()), (place, loads) => {
      rooms[place] = capacity.room(limits.get(place) else [], loads, start + layout.delay_to(place))
    })
  }

  Room {
    at_outlet: rooms.get(none) else max_volume,
    in_stretches: route.stretch_ids.map(id => rooms.get(id) else max_volume),
  }
}

// Rule 8. Call this after a change that could leave less room. It fails if an order whose release
// starts at `first_hour` or later would flow in an overfull hour.
pub fn check_waiting_orders(_: Operator, edit tx: Tx, first_hour: Int) {
  limits = load_limits(edit tx, access.limits())
  if limits.is_empty() { return }
  releases = access.everyones_releases(first_hour - 23, calendar.last_hour)
  batches = tx.all<Batch>("select * from {releases} order by hour")
  layout = load_network(edit tx)
  var without_room = List<Int>()
  layout.follow(batches, Set.of(limits.keys()), (place, loads) => {
    first_here = first_hour + layout.delay_to(place)
    if capacity.newest_without_room(limits.get(place) else [], loads, first_here) is some(id) {
      without_room.push(id)
    }
  })

  if without_room.max() is some(id) {
    fail error.conflict("order {id} would have no room, so cancel it first", code: "over_capacity")
  }
}

fn load_limits(edit tx: Tx, limits: sql.Rows<access.Limit>) -> Map<Place, List<capacity.Limit>> {
  var by_place = Map<Place, List<capacity.Limit>>()
  for limit in tx.all<access.Limit>("select * from {limits}") {
    by_place.get_or_insert(limit.stretch_id, []).push(capacity.Limit {
      capacity: limit.capacity,
      first_day: limit.first_day.map(day => Int(day.day_number())),
      last_day: limit.last_day.map(day => Int(day.day_number())),
    })
  }

  by_place
}

// Ids rise downstream, by a check in the table.
fn load_network(edit tx: Tx) -> Network {
  var layout = Network()
  for each in tx.all<Stretch>("select * from {access.stretches()} order by id") {
    terms = routing.Stretch { travel_hours: each.travel_hours, seepage: each.seepage_percent }
    layout.add(each.id.value, each.upstream_id, terms)
  }

  layout
}

// Returns the releases that run in any of the 24 hours from `start`. Releases keep the same
// distance all the way down, so those that don't overlap at the dam never do.
fn batches_overlapping(edit tx: Tx, start: Int, left_out: Int? = none) -> List<Batch> {
  tx.all<Batch>("select * from {access.everyones_releases(start - 23, start + 23, left_out)}")
}
