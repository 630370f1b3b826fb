// Districts order water for a day at one of their gates.
import error
import json { Json }
import sql { Row }
import time { Date }
import server/db { Page, Tx }
import server/http { Created }
import server/owned
import server/row
import server/row_ids { Id }
import server/verbs { Verbs }
import ./access { District, Draws, Operator, Orders, Viewer }
import ./booking
import ./books { Cutoff }
import ./calendar
import ./canals { Gate, Route }
import ./flows
import ./renewals
import ./routing { Flow }
import ./standings
import ./units { HourOfDay, PositiveVolume, Volume }

pub fn add_routes(edit router: http.Router<Text>) {
  router.read("GET /orders", list_orders)
  router.query("GET /orders/:id", show_order)

  // These have to outwait a stretch's change, and a write only waits for half of its time. An order
  // follows the others that overlap it down its route.
  router.with(
    http.Options { time_limit: canals.longest_change * 2, cpu: flows.longest_check },
    group => {
      group.change("POST /orders", place_order)
      group.change("PATCH /orders/:id", change_order)
      group.change("DELETE /orders/:id", cancel_order)
      group.change("POST /orders/:id/stop", stop_order)
    },
  )
}

// `volume` reaches the gate during `day`. The release is that plus `loss`, and starts to leave the
// dam at `release_hour` on `release_day`. It runs for 24 hours, unless it's `stopped_after` fewer.
pub data Order is Json, Row {
  id: Id<Orders>,
  district_id: Int,
  gate_id: Int,
  day: Date,
  volume: PositiveVolume,
  loss: Volume,
  release_volume: PositiveVolume,
  release_day: Date,
  release_hour: HourOfDay,
  stopped_after: Int?,
}

fn Order.start(self) -> Int { calendar.hour_number(@release_day, @release_hour) }

// What has to reach the gate.
pub fn Order.wanted(self) -> Flow {
  Flow { hour: calendar.hour_number(@day, 0), volume: @volume }
}

data Filter is http.Query { from: Date? = none }

fn list_orders(viewer: Viewer, filter: Filter, paging: owned.Wanted<500>) -> Page<Order> {
  var orders = access.visible_orders(viewer)
  if filter.from is some(from) { orders = orders.where("day >= {from}") }
  db.page<Order>(orders, "day, id", paging.page())
}

fn show_order(viewer: Viewer, edit tx: Tx, id: Int) -> Order {
  error.found(tx.find<Order>(access.visible_orders(viewer), id))
}

// ## Placing an order

// For each district, counting the orders whose day isn't in the books yet.
const max_open_orders = 10_000

data NewOrder is Json { gate_id: Int, day: Date, volume: PositiveVolume }

fn place_order(district: District, edit tx: Tx, new: NewOrder) -> Created<Order> {
  found = tx.find<Gate>(access.own_gates(district), new.gate_id)
  gate = error.check_field("gate_id", found, "isn't one of your gates")
  cutoff = books.required_cutoff(edit tx)
  if is_at_quota(edit tx, access.own_orders(district).read_only(), cutoff) {
    fail error.conflict("you can have at most {max_open_orders} open orders", code: "over_quota")
  }

  standing = standings.of_district(edit tx, access.own_accounts(district), gate.district_id, cutoff)
  route = canals.route_to(edit tx, gate)
  wanted = Flow { hour: calendar.hour_number(new.day, 0), volume: new.volume }
  release = booking.accept(route.stretches, wanted, standing, cutoff.first_hour) catch refusal {
    fail explain(refusal, standing.available())
  }

  check_has_room(edit tx, route, release)
  Created(insert(district, edit tx, new, release))
}

fn check_has_room(edit tx: Tx, route: Route, release: Flow, replacing: Int? = none) {
  if not flows.room_on(edit tx, route, release.hour, replacing)
      .fits(route.stretches, release.volume) {
    fail error.conflict("there isn't room for that much on the way", code: "over_capacity")
  }
}

pub fn is_at_quota(edit tx: Tx, own_orders: sql.Rows<Orders>, cutoff: Cutoff) -> Bool {
  row.required(tx.one<Int>("select count(*) from {own_orders} where day > {cutoff.as_of}"))
    >= max_open_orders
}

// `water` is the most that the order could have had.
fn explain(refusal: booking.Refusal, water: Int) -> error.Error {
  match refusal {
    :too_late => error.conflict("the water couldn't reach the gate in time", code: "too_late")
    :not_covered => error.conflict(
      "the water and its losses come to more than the {water} that you have left",
      code: "not_covered",
    )
  }
}

// ## Canceling an order, or stopping its release

// The operator can cancel too, as when a canal is closed. The order's draws are deleted with it.
fn cancel_order(viewer: Viewer, edit tx: Tx, id: Int) {
  order = show_order(viewer, edit tx, id)
  check_is_waiting(order, books.first_open_hour(books.last_entered(edit tx)))
  access.delete_order(viewer, edit tx, id)
}

// Rule 7. The hours that have begun are worked out from the orders, so theirs have to stay. A stop
// is for good, even if the clock is set back.
fn check_is_waiting(order: Order, first_hour: Int) {
  if order.start() < first_hour or order.stopped_after is not none {
    fail error.conflict("its release has already started", code: "too_late")
  }
}

// The order keeps its draws, since the hours that have begun are worked out from them.
fn stop_order(operator: Operator, edit tx: Tx, id: Int) -> Order {
  orders = access.all_orders(operator)
  before = error.found(tx.find<Order>(orders, id))

  // The stop and its allowances have to go by one reading of the clock.
  hour = renewals.first_hour_to_plan(operator, edit tx)
  begun_hours = hour - before.start()
  if before.stopped_after is not none or not (0 < begun_hours < 24) {
    fail error.conflict("its release isn't running", code: "not_running")
  }

  after = Order { ..before, stopped_after: begun_hours }
  tx.must_change("update {orders} set stopped_after = {begun_hours} where id = {id}")
  renewals.renew_from(operator, edit tx, hour)
  after
}

// ## Changing an order

data Terms is Json { day: Date, volume: PositiveVolume }

fn change_order(district: District, edit tx: Tx, id: Int, patch: http.Patch<Terms>) -> Order {
  orders = access.own_orders(district)
  before = error.found(tx.find<Order>(orders, id))
  Terms { day, volume } = patch.applied_to(Terms { day: before.day, volume: before.volume })
  cutoff = books.required_cutoff(edit tx)

  // None of a waiting order's release is in the books, so it's all still committed.
  check_is_waiting(before, cutoff.first_hour)
  var standing =
    standings.of_district(edit tx, access.own_accounts(district), before.district_id, cutoff)
  gate = row.required(tx.find<Gate>(access.own_gates(district), before.gate_id))
  route = canals.route_to(edit tx, gate)
  changed = Order { ..before, day, volume }
  release = standing.accept_change(
    route.stretches,
    changed.wanted(),
    before.release_volume,
    cutoff.first_hour,
  ) catch refusal {
    fail explain(refusal, before.release_volume + standing.available())
  }

  check_has_room(edit tx, route, release, replacing: id)
  save_release(edit tx, orders, access.own_draws(district), changed, release)
}

// ## Saving an order

fn insert(district: District, edit tx: Tx, new: NewOrder, release: Flow) -> Order {
  (release_day, release_hour) = calendar.day_and_hour(release.hour)
  order = row.required(tx.execute_one<Order>("""
    insert into {access.own_orders(district)}
      (gate_id, day, volume, release_volume, release_day, release_hour)
    values ({new.gate_id}, {new.day}, {new.volume}, {release.volume}, {release_day}, {release_hour})
    returning *
    """))

  for draw in order.draws() { tx.insert(access.own_draws(district), draw) }
  order
}

// Saves a waiting order's day and volume, with a new release for them, and returns it as it then
// is. This reads nothing back, so that a stretch's change can send thousands without waiting for
// each.
pub fn save_release<W: sql.Inserted>(
  edit tx: Tx,
  orders: sql.Writable<Orders, W>,
  draws: sql.Writable<Draws, W>,
  order: Order,
  release: Flow,
) -> Order {
  (release_day, release_hour) = calendar.day_and_hour(release.hour)
  tx.must_change("""
    update {orders}
    set day = {order.day}, volume = {order.volume}, release_volume = {release.volume},
      release_day = {release_day}, release_hour = {release_hour}
    where id = {order.id}
    """)

  tx.execute("""
    delete from {draws} where district_id = {order.district_id} and order_id = {order.id}
    """)

  loss = release.volume - order.volume
  saved = Order { ..order, loss, release_volume: release.volume, release_day, release_hour }
  for draw in saved.draws() {
    tx.insert(draws, OwnedDraw { district_id: order.district_id, draw })
  }

  saved
}

data OrderDraw is Row {
  order_id: Id<Orders>,
  gate_id: Int,
  day: Date,
  from_hour: HourOfDay,
  until_hour: HourOfDay,
  volume: PositiveVolume,
}

// The operator has to say whose a draw is. A district needn't, and it's quicker if it doesn't.
data OwnedDraw is Row { district_id: Int, draw: OrderDraw }

fn Order.draws(self) -> List<OrderDraw> {
  booking.draws(Flow { hour: @start(), volume: @release_volume }).map(draw => OrderDraw {
    order_id: @id,
    gate_id: @gate_id,
    day: Date.from_day_number(draw.day_number),
    from_hour: draw.from_hour,
    until_hour: draw.until_hour,
    volume: draw.volume,
  })
}
