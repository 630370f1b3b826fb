// Plays a season on the server, beside a clerk who keeps the same books by hand and expects each
// reply. Day 1 is 2027-03-01, and hours are counted from the start of day 0.
import json { Json }
import time { Date }
import server/scenarios { Reply, TestClient, kill, move_clock, start }
import /src/model { Account, Flows, Run }
import ./requests {
  add_district, change_order, column, enter_day, expect_in_the_way, expect_refusal, get_flows,
  open_books, operator, order, post_gate, post_limit, room_at, stop_order, survey_body, take_back,
}
import ./season { Amount, DaysAhead, Event, Hours, Percent, StretchId, Weather }
import ./set_ups { add_canals }

// Districts and stretches go by their positions, which are one less than their ids.
data Gate { district: Int, route: List<Int> }

const gates: List<Gate> = [
  Gate { district: 0, route: [0, 2] },
  Gate { district: 1, route: [0, 1] },
  Gate { district: 2, route: [0] },
  Gate { district: 0, route: [3] },
]

data Stretch { hours: Int, percent: Int }

data Order {
  id: Int,
  gate: Int,
  day: Int,
  volume: Int,
  release: Int = 0,
  start: Int = 0,
  stopped_after: Int? = none,
}

// A place is a stretch's position, or none for the outlet.
data Limit { id: Int, place: Int?, capacity: Int, first_day: Int?, last_day: Int? }

fn Order.district(self) -> Int { gates[@gate - 1].district }

fn Order.drawn_on(self, day: Int) -> Int {
  early = (@release * (24 - @start % 24) + 23) / 24
  if day == @start / 24 { early } else if day == @start / 24 + 1 { @release - early } else { 0 }
}

type Clerk {
  clients: List<TestClient>,
  spaces: List<Int>,
  added_on: List<Int> = [0, 0, 0],  // for each district
  stretches: List<Stretch>,
  books: List<List<Int>>,  // the shares at the end of each day that's entered
  orders: List<Order> = [],
  limits: List<Limit> = [],
  runs: Map<Int, List<Run>> = Map(),  // each district's schedule, in order
  hour: Int = 24 + 9,
  looks: Map<Int, Look> = Map(),  // each day's schedule, as it was last read
  full_reschedules: Int = 0,      // how often all the hours to come have been planned
  seen: Set<Text> = Set(),
}

// Returns the rarer things that happened, so that a test can tell that it reached them.
pub fn play(events: [Event]) -> Set<Text> {
  var clerk = set_up()
  for event in events {
    match event {
      :order(gate, ahead, volume) => clerk.place(gate, clerk.today() + ahead, volume)
      :change_order(gate, nth, ahead, volume) => clerk.change_order(gate, nth, ahead, volume)
      :cancel_newest(gate) => clerk.cancel_newest(gate)
      :stop(gate, nth) => clerk.stop(gate, nth)
      :wait_six_hours => clerk.wait(min(6, 23 - clerk.hour % 24))
      :end_day => clerk.end_day()
      :pass_day(weather) => {
        clerk.end_day()
        clerk.catch_up(weather)
      }
      :take_back_day => clerk.take_back_day()
      :enter_one_day(weather) => if clerk.is_behind() { clerk.enter_next_day(weather) }
      :catch_up(weather) => clerk.catch_up(weather)
      :change_space(id, amount) => clerk.change_space(id, 2 * amount)
      :change_stretch(id, hours, percent) => clerk.change_stretch(id, hours, percent)
      :add_district(space) => clerk.add_district(space)
      :add_limit(id, capacity, first, last) => clerk.add_limit(id, capacity, first, last)
      :remove_oldest_limit => clerk.remove_oldest_limit()
      :order_all_room(gate, ahead) => clerk.order_all_room(gate, clerk.today() + ahead)
      :inspect_flows => clerk.inspect_flows()
      :crash => {
        kill()
        start([])
      }
    }

    clerk.check_statements()
    for day in max(clerk.today() - 1, 1)..=clerk.today() { clerk.look_at_schedule(day) }
  }

  clerk.seen
}

fn set_up() -> Clerk {
  _ = operator().put("/survey", survey_body)
  spaces: List<Int> = [3_000, 2_000, 1_000]
  clients = List.filled_by(3, i => add_district("District {i}", spaces[i]))
  add_canals()
  _ = operator().post("/stretches", `{"name":"Pipe","travel_hours":5,"seepage_percent":2}`)
  expect post_gate("Vineyard", 3, 1).status() == 201 and post_gate("Town", 1, 4).status() == 201
  expect open_books(level: "104.8").status() == 201

  stretches =
    [(20, 10), (4, 0), (10, 20), (5, 2)].map(((hours, percent)) => Stretch { hours, percent })
  Clerk { clients, spaces, stretches, books: [[2_400, 1_600, 800]] }
}

fn date(day: Int) -> Text {
  "{Date.parse("2027-02-28")?.plus_days(day) else panic("a short season")}"
}

fn Clerk.today(self) -> Int { @hour / 24 }
fn Clerk.last_entered(self) -> Int { @books.size - 1 }

// A district that was added later holds nothing.
fn Clerk.share(self, district: Int) -> Int { @books[@last_entered()].get(district) else 0 }

fn Clerk.begun_hours(self, day: Int) -> Int { (@hour + 1 - day * 24).clamp(0, 24) }

// What a district has been sent since the last day entered, and has on order for the hours to come.
fn Clerk.committed(self, district: Int) -> Int {
  sent = (@runs.get(district) else [])
    .filter(run => run.day > @last_entered())
    .sum(run => run.hourly[..@begun_hours(run.day)].sum())
  sent + @ordered_runs(district).sum(run => run.ordered_from(@begun_hours(run.day)))
}

fn Clerk.available(self, district: Int) -> Int { max(@share(district) - @committed(district), 0) }

fn Clerk.check_statements(self) {
  for i, client in @clients {
    statement = client.get("/districts/{i + 1}/statement?limit=1")
    expect statement.int_at("share") == @share(i) and statement.int_at("committed") == @committed(i)
    expect statement.int_at("available") == @available(i)
    expect statement.int_at("shortfall") == max(@committed(i) - @share(i), 0)
    expect statement.int_at("above_space") == max(@share(i) - @spaces[i], 0)
  }
}

// Without the model: a district can order just the water that the schedule leaves it, once all of
// its releases have run.
fn Clerk.check_nothing_is_stranded(self) {
  for i, plan in schedule_seen_by(operator(), @today() + 5).districts {
    expect @clients[i].get("/districts/{i + 1}/statement?limit=1").int_at("available") == plan.left
  }
}

fn Clerk.change_space(edit self, id: Int, space: Int) {
  expect operator().patch("/districts/{id}", "\{\"space\":{space}\}").status() == 200
  @spaces[id - 1] = space
}

fn Clerk.add_district(edit self, space: Int) {
  @clients.push(add_district("District {@clients.size}", space))
  @spaces.push(space)
  @added_on.push(@today())
}

// ## Orders

// Finds the least release by trying each in turn.
fn Clerk.planned(self, wanted: Order) -> Order {
  route = gates[wanted.gate - 1].route.map(at => @stretches[at])
  var release = wanted.volume
  while reaching_gate(route, release) < wanted.volume { release += 1 }
  Order { ..wanted, release, start: wanted.day * 24 - route.sum(stretch => stretch.hours) }
}

fn reaching_gate(route: [Stretch], release: Int) -> Int {
  var flowing = release
  for stretch in route { flowing = flowing * (100 - stretch.percent) / 100 }
  flowing
}

fn expect_release(reply: Reply, expected: Order) {
  expect reply.int_at("release_volume") == expected.release
  expect reply.text_at("release_day") == date(expected.start / 24)
  expect reply.int_at("release_hour") == expected.start % 24
  expect json.parse(reply.body).at("stopped_after").opt_int() == expected.stopped_after
}

fn Clerk.refusal(self, new: Order) -> Text? {
  if new.start <= @hour { return "too_late" }
  if new.release > @available(new.district()) { return "not_covered" }
  if not @has_room(new, @orders + [new]) { return "over_capacity" }
  none
}

fn Clerk.place(edit self, gate: Int, day: Int, volume: Int) {
  new = @planned(Order { id: 0, gate, day, volume })
  reply = order(@clients[new.district()], gate, date(day), volume)
  if @refusal(new) is some(code) { return expect_refusal(reply, code) }
  expect_release(reply, new)
  @orders.push(Order { ..new, id: reply.int_at("id") })
  @reschedule(:waiting_releases)
}

fn Clerk.find_recent(self, gate: Int, nth: Int) -> Int? {
  id = try @orders.filter(each => each.gate == gate).last_items(nth).first()?.id
  @orders.find_where(each => each.id == id)
}

fn Clerk.change_order(edit self, gate: Int, nth: Int, ahead: DaysAhead?, volume: Amount?) {
  at = @find_recent(gate, nth) else return
  before = copy @orders[at]
  (id, district, day) = (before.id, before.district(), ahead.map(n => @today() + n))
  after = @planned(Order { ..before, day: day else before.day, volume: volume else before.volume })

  shortfall = @shortfall_shown(district)
  reply = change_order(@clients[district], id, volume.map(n => Int(n)), day.map(date))
  if @refusal_of_change(at, after) is some(code) {
    expect_refusal(reply, code)
    @seen.add(if before.start <= @hour { "change after its start" } else { "change {code}" })
  } else {
    expect_release(reply, after)
    if shortfall > 0 and after != before { @seen.add("change while short") }
    if not @has_room(after, @orders + [after]) { @seen.add("change into its own room") }
    @orders[at] = after
    @reschedule(:waiting_releases)
  }

  // Rules 10 and 11.
  saved = operator().get("/orders/{id}")
  expect_release(saved, @orders[at])
  expect saved.int_at("volume") == @orders[at].volume
    and saved.text_at("day") == date(@orders[at].day)
  expect @shortfall_shown(district) <= shortfall
}

fn Clerk.refusal_of_change(self, at: Int, after: Order) -> Text? {
  before = @orders[at]
  if before.start <= @hour or after.start <= @hour { return "too_late" }
  if after.release - before.release > @available(after.district()) { return "not_covered" }
  others = @orders.filter(each => each.id != after.id)
  if not @has_room(after, others + [after]) { return "over_capacity" }
  none
}

fn Clerk.shortfall_shown(self, district: Int) -> Int {
  @clients[district].get("/districts/{district + 1}/statement?limit=1").int_at("shortfall")
}

fn Clerk.cancel_newest(edit self, gate: Int) {
  at = @orders.find_last_where(each => each.gate == gate) else return
  reply = @clients[@orders[at].district()].delete("/orders/{@orders[at].id}")
  if @orders[at].start <= @hour { return expect_refusal(reply, "too_late") }
  expect reply.status() == 204
  _ = @orders.remove(at)
  @reschedule(:waiting_releases)
}

fn Clerk.stop(edit self, gate: Int, nth: Int) {
  at = @find_recent(gate, nth) else return
  before = copy @orders[at]
  begun = @hour + 1 - before.start
  reply = stop_order(before.id)
  if begun <= 0 or begun >= 24 or before.stopped_after is not none {
    return expect_refusal(reply, "not_running")
  }

  if @committed(before.district()) > @share(before.district()) { @seen.add("stop while short") }
  if before.start / 24 < @today() { @seen.add("stop on its second day") }
  if @hour % 24 == 23 { @seen.add("stop at midnight") }
  @orders[at].stopped_after = begun
  if @orders.any(
    each => (each.gate, each.start) == (gate, before.start) and each.stopped_after is none
  ) {
    @seen.add("stop part of a release")
  }

  expect_release(reply, @orders[at])
  @reschedule(:all_hours_to_come)
}

// Rule 4. Every order that hasn't started has to suit the canals as they are afterward.
fn Clerk.change_stretch(edit self, id: Int, hours: Hours?, percent: Percent?) {
  before = @stretches[id - 1]
  terms = Stretch { hours: hours else before.hours, percent: percent else before.percent }
  var changed = copy self
  changed.stretches[id - 1] = terms
  waiting = List.filled_by(@orders.size, i => i).filter(i => @orders[i].start > @hour)
  for i in waiting { changed.orders[i] = changed.planned(@orders[i]) }

  var obstacles = List<Text>()
  if waiting.any(i => changed.orders[i].start <= @hour) { obstacles.push("too_late") }
  for i in 0..@clients.size {
    if changed.committed(i) > max(@share(i), @committed(i)) { obstacles.push("not_covered") }
  }

  body = json.object().put("travel_hours", terms.hours).put("seepage_percent", terms.percent)
  reply = operator().patch("/stretches/{id}", body.finish())
  if obstacles.is_empty() and changed.newest_without_room() is some(order_id) {
    expect_in_the_way(reply, order_id)
    @seen.add("stretch over_capacity")
  } else if obstacles.is_empty() {
    expect reply.status() == 200
    if changed.orders != @orders { changed.seen.add("new release") }
    self = changed
    @reschedule(:waiting_releases)
  } else {
    expect reply.status() == 409 and obstacles.has(reply.text_at("code"))
    @seen.add("stretch {reply.text_at("code")}")
  }

  for each in @orders.filter(each => each.day >= @today()) {
    expect_release(operator().get("/orders/{each.id}"), each)
  }
}

// ## Limits on flow

fn Order.places(self) -> List<Int?> { [none] + gates[@gate - 1].route.map(at => some(at)) }

// Returns the hour that an order begins to enter one of its places, and how much of it does.
fn Clerk.entering(self, each: Order, place: Int?) -> (Int, Int) {
  above = gates[each.gate - 1].route
    .filter(at => place is some(here) and at < here)
    .map(at => @stretches[at])
  (each.start + above.sum(stretch => stretch.hours), reaching_gate(above, each.release))
}

fn Clerk.flow(self, orders: [Order], place: Int?, hour: Int) -> Int {
  orders.filter(each => each.places().has(place)).sum(each => {
    (from, volume) = @entering(each, place)
    if from <= hour < from + 24 { (volume + 23) / 24 } else { 0 }
  })
}

fn Clerk.capacity(self, place: Int?, day: Int) -> Int? {
  @limits
    .filter(limit => limit.place == place)
    .filter(limit => (limit.first_day else 0) <= day and day <= (limit.last_day else 1_000))
    .map(limit => limit.capacity)
    .min()
}

// `orders` includes `one`.
fn Clerk.has_room(self, one: Order, orders: [Order]) -> Bool {
  for place in one.places() {
    from = @entering(one, place).0
    for hour in from..from + 24 {
      capacity = @capacity(place, hour / 24) else continue
      if @flow(orders, place, hour) > capacity { return false }
    }
  }

  true
}

fn Clerk.newest_without_room(self) -> Int? {
  @orders.last_where(each => each.start > @hour and not @has_room(each, @orders))?.id
}

// Its days are counted from yesterday, so that it can begin with today.
fn Clerk.add_limit(edit self, id: StretchId?, capacity: Int, first: DaysAhead?, last: DaysAhead?) {
  (first_day, last_day) = (first.map(n => @today() + n - 1), last.map(n => @today() + n - 1))
  reply = post_limit(id.map(n => Int(n)), capacity, first_day.map(date), last_day.map(date))
  if first is some(from) and last is some(to) and to < from {
    expect reply.status() == 400
    return
  }

  @limits.push(Limit { id: 0, place: id.map(n => n - 1), capacity, first_day, last_day })
  if @newest_without_room() is some(order_id) {
    expect_in_the_way(reply, order_id)
    _ = @limits.pop()
    @seen.add("limit over_capacity")
  } else {
    @limits[@limits.size - 1].id = reply.int_at("id")
  }
}

fn Clerk.remove_oldest_limit(edit self) {
  if @limits.is_empty() { return }
  expect operator().delete("/limits/{@limits.remove(0).id}").status() == 204
}

// Rule 9. `place` compares each reply with the clerk's own answer too.
fn Clerk.order_all_room(edit self, gate: Int, day: Int) {
  client = @clients[gates[gate - 1].district]
  (volume, limited_by) = room_at(client, gate, date(day))
  expect_refusal(order(client, gate, date(day), volume + 1), limited_by)
  expect @refusal(@planned(Order { id: 0, gate, day, volume: volume + 1 })) == limited_by
  @seen.add(if volume == 0 { "no room, {limited_by}" } else { "some room, {limited_by}" })
  if volume == 0 { return }

  count = @orders.size
  @place(gate, day, volume)
  expect @orders.size == count + 1
}

data DayFlows is Json { capacity: Int?, hourly: List<Int> }

fn Clerk.inspect_flows(edit self) {
  for day in @today()..@today() + 4 {
    for place in [none, some(0), some(1), some(2), some(3)] {
      shown = json.decode<DayFlows>(get_flows(place.map(at => at + 1), date(day)).body)
      expect shown.capacity == @capacity(place, day)
      expect shown.hourly == List.filled_by(24, hour => @flow(@orders, place, day * 24 + hour))
      if place is none { @check_outlet(day, shown.hourly) }
      for hour, flow in shown.hourly {
        if shown.capacity is some(most) and flow > most { @check_breach(place, day * 24 + hour) }
      }
    }
  }
}

// The outlet is never told to pass more than was counted against its limits.
fn Clerk.check_outlet(self, day: Int, counted: [Int]) {
  for hour, volume in schedule_seen_by(operator(), day).hourly { expect volume <= counted[hour] }
}

// Rule 8. Only releases that have started may flow in an overfull hour.
fn Clerk.check_breach(edit self, place: Int?, hour: Int) {
  expect @flow(@orders.filter(each => each.start > @hour), place, hour) == 0
  @seen.add("breach")
}

// ## The schedule

fn Clerk.wait(edit self, hours: Int) {
  move_clock(1h * hours)
  @hour += hours
}

fn Clerk.end_day(edit self) {
  today = @today()
  @wait(23 - @hour % 24)
  if @is_behind() { @seen.add("late books") }
  for day in [today, today + 2] { @check_own_schedules(day) }
  @check_nothing_is_stranded()
  @wait(1)
  @read_gates(today)
}

// A stop or a change to the books plans every hour that hasn't begun. A change to the orders only
// plans the releases that haven't.
type Scope = all_hours_to_come | waiting_releases

fn Clerk.reschedule(edit self, scope: Scope) {
  if scope == :all_hours_to_come { @full_reschedules += 1 }
  for district in 0..@clients.size {
    before = Map.of(@runs.get(district) else [], run => (run.key(), run.hourly))
    var runs = @ordered_runs(district)
    for edit run in runs {
      begun = @begun_hours(run.day)
      run.kept_until = if scope == :waiting_releases and run.from_hour < begun { 24 } else { begun }
      if before.get(run.key()) is some(hourly) { run.hourly = hourly }
    }

    model.plan_runs(edit runs, @share(district), @last_entered())
    for run in runs.filter(run => run.from_hour < run.kept_until < run.until_hour) {
      was = before.get(run.key()) else panic("it had begun")
      if run.hourly.sum() < was.sum() { @seen.add("cut under way") }
      if run.hourly.sum() > was.sum() { @seen.add("restored under way") }
    }

    @runs[district] = runs
  }
}

fn Run.key(self) -> (Int, Int, Int, Int) { (@day, @from_hour, @gate_id, @until_hour) }

fn Clerk.ordered_runs(self, district: Int) -> List<Run> {
  var runs = Map<(Int, Int, Int, Int), Run>()
  for each in @orders.filter(each => each.district() == district) {
    (first_day, hour) = (each.start / 24, each.start % 24)
    for (day, from_hour, until_hour) in [(first_day, hour, 24), (first_day + 1, 0, hour)] {
      run = Run { day, gate_id: each.gate, from_hour, until_hour }
      edit total = runs.get_or_insert(run.key(), run)
      total.ordered += each.drawn_on(day)
      if each.stopped_after is not none { total.stopped += each.drawn_on(day) }
    }
  }

  runs.values().filter(run => run.ordered > 0).sorted_by(run => run.key())
}

fn Clerk.runs_on(self, district: Int, day: Int) -> List<Run> {
  (@runs.get(district) else []).filter(run => run.day == day)
}

data Release is Json { gate_id: Int, from_hour: Int, until_hour: Int, ordered: Int, volume: Int }
data DistrictPlan is Json { district_id: Int, share: Int, releases: List<Release>, left: Int }

data Schedule is Json {
  as_of: Text,
  is_forecast: Bool,
  total: Int,
  hourly: List<Int>,
  districts: List<DistrictPlan>,
}

fn Clerk.expected_schedule(self, day: Int, districts: [Int]) -> Schedule {
  as_of = min(@last_entered(), day - 1)
  runs = districts.flat_map(district => @runs_on(district, day))
  hourly = List.filled_by(24, hour => runs.sum(run => run.hourly[hour]))
  plans = districts.map(district => {
    share = @books[as_of].get(district) else 0
    since = (@runs.get(district) else []).filter(run => as_of < run.day <= day)
    releases = @runs_on(district, day).map(run => {
      Run { gate_id, from_hour, until_hour, ordered, .. } = run
      Release { gate_id, from_hour, until_hour, ordered, volume: run.hourly.sum() }
    })

    left = max(share - since.sum(run => run.hourly.sum()), 0)
    DistrictPlan { district_id: district + 1, share, releases, left }
  })

  is_forecast = as_of < day - 1
  Schedule { as_of: date(as_of), is_forecast, total: hourly.sum(), hourly, districts: plans }
}

// However far behind the books are, the outlet has something to run by.
fn schedule_seen_by(client: TestClient, day: Int) -> Schedule {
  reply = client.get("/schedule/{date(day)}")
  expect reply.status() == 200
  json.decode<Schedule>(reply.body)
}

// A district sees only its own part, in the totals too.
fn Clerk.check_own_schedules(edit self, day: Int) {
  @look_at_schedule(day)
  for i, client in @clients {
    plan = schedule_seen_by(client, day)
    expect plan == @expected_schedule(day, [i])

    // Without the model: a district is only sent water for orders that haven't been stopped.
    for hour, volume in plan.hourly {
      at = day * 24 + hour
      running = @orders.filter(
        each => each.district() == i and at < each.start + (each.stopped_after else 24)
      )
      expect volume <= @flow(running, none, at)
    }
  }
}

data Look { plan: Schedule, begun_hours: Int, full_reschedules: Int }

fn Clerk.look_at_schedule(edit self, day: Int) {
  plan = schedule_seen_by(operator(), day)
  look = Look { plan, begun_hours: @begun_hours(day), full_reschedules: @full_reschedules }
  if @looks.get(day) is some(before) { @check_what_has_run(copy before, look) }
  @looks[day] = look

  expect plan == @expected_schedule(day, List.filled_by(@clients.size, i => i))
  if plan.releases().any(each => each.volume < each.ordered) { @seen.add("cut") }
}

fn Schedule.releases(self) -> List<Release> { @districts.flat_map(district => district.releases) }

// Rule 7, without the model. Water can't be called back, so nothing may change an hour that has
// begun, and only the books or a stop may change the rest of a release that has.
fn Clerk.check_what_has_run(edit self, before: Look, after: Look) {
  hours = before.begun_hours
  expect after.plan.hourly[..hours] == before.plan.hourly[..hours]
  expect after.plan.releases().filter(each => each.until_hour <= hours)
    == before.plan.releases().filter(each => each.until_hour <= hours)
  if after.full_reschedules > before.full_reschedules or hours == 0 { return }

  expect after.plan.releases().filter(each => each.from_hour < hours)
    == before.plan.releases().filter(each => each.from_hour < hours)
  for i, district in before.plan.districts {
    is_cut = district.releases.any(each => each.volume < each.ordered)
    if is_cut and after.plan.districts[i] != district { @seen.add("changed during a cut") }
  }
}

data Delivery is Json { gate_id: Int, district_id: Int, ordered: Int, delivered: Int? }

// One gate is read each day, in turn.
fn Clerk.read_gates(self, day: Int) {
  read_gate = 1 + day % gates.size
  path = "/gates/{read_gate}/readings/{date(day)}"
  expect operator().put(path, json.object().put("volume", day).finish()).status() == 204
  deliveries = List.filled_by(gates.size, at => Delivery {
    gate_id: at + 1,
    district_id: gates[at].district + 1,
    ordered: @orders
      .filter(each => each.gate == at + 1 and each.day == day)
      .sum(each => each.volume),
    delivered: if at + 1 == read_gate { day } else { none },
  })

  expect deliveries_seen_by(operator(), day) == deliveries
  for i, client in @clients {
    expect deliveries_seen_by(client, day) == deliveries.filter(each => each.district_id == i + 1)
  }
}

fn deliveries_seen_by(client: TestClient, day: Int) -> List<Delivery> {
  json.decode<List<Delivery>>(client.get("/deliveries/{date(day)}").json_at("items"))
}

// ## The books

fn Clerk.is_behind(self) -> Bool { @last_entered() < @today() - 1 }

fn Clerk.catch_up(edit self, weather: Weather) {
  while @is_behind() { @enter_next_day(weather) }
}

fn Clerk.take_back_day(edit self) {
  if @last_entered() == 0 { return }
  take_back(date(@last_entered()))
  _ = @books.pop()
  @reschedule(:all_hours_to_come)
}

// Bends the weather just enough for the water to fit the survey.
fn Weather.flows(self, opening: Int, scheduled: Int) -> Flows {
  outlet = max(scheduled + (@off_schedule else 0), 0)
  inflow = max(@inflow else 0, outlet - opening)
  evaporation = min(@drying, opening + inflow - outlet)
  water = opening + inflow - outlet - evaporation
  spillway = max(min(@spill else 0, water), water - 10_000)
  Flows { inflow, gain: max(-evaporation, 0), outlet, evaporation: max(evaporation, 0), spillway }
}

fn Clerk.enter_next_day(edit self, weather: Weather) {
  day = @last_entered() + 1
  owners = @added_on.count(added => added <= day)
  if owners < @clients.size { @seen.add("added since") }
  shares = List.filled_by(owners, i => @share(i))
  scheduled = List.filled_by(owners, i => @runs_on(i, day).sum(run => run.hourly.sum()))
  affordable = List.filled_by(owners, i => min(@runs_on(i, day).sum(run => run.ordered), shares[i]))
  if scheduled != affordable { @seen.add("corrected after it ran") }
  flows = weather.flows(shares.sum(), scheduled.sum())
  Flows { inflow, gain, outlet, evaporation, spillway } = flows
  stored = shares.sum() + inflow + gain - outlet - evaporation - spillway
  level = "{100 + stored / 1_000}.{(stored % 1_000).zero_pad(3)}"
  report = enter_day(date(day), level, inflow, outlet, spillway)

  accounts = json.decode<List<Account>>(report.json_at("districts"))
  expect accounts.size == owners
  @check_for_harm(accounts, scheduled, outlet)
  expect accounts == model.divide_day(shares, @spaces[..owners], scheduled, flows)
  expect report.int_at("gain") == gain and report.int_at("evaporation") == evaporation
  closing = column(report, "closing")
  expect closing == model.holdings(accounts) and closing.sum() == stored
  @books.push(closing)
  @reschedule(:all_hours_to_come)
  @look_at_schedule(day)
  for i, client in @clients {
    own = client.get("/days/{date(day)}")
    entry = if i < owners { report.json_at("districts.{i}") } else { "" }
    expect own.json_at("districts") == "[{entry}]"
  }
}

// Rules 2 and 5, from the owners' side and without the model.
fn Clerk.check_for_harm(edit self, accounts: [Account], scheduled: [Int], outlet: Int) {
  // Only a late or corrected day can show that a district was sent more than it had.
  overdrawn = List.filled_by(accounts.size, i => scheduled[i] > accounts[i].opening).has(true)
  if overdrawn { @seen.add("overdrawn") }
  for i, account in accounts {
    expect account.held() >= 0 and account.released <= scheduled[i]
    if outlet <= scheduled.sum() and not overdrawn { expect account.unordered == 0 }
    if outlet == scheduled.sum() and account.released < scheduled[i] {
      expect account.held() == 0
      @seen.add("paid for by the others")
    }

    if account.overflow > 0 and account.held() < @spaces[i] {
      for j, other in accounts { expect other.held() <= @spaces[j] }
      @seen.add("overflow from within a space")
    }
  }

  if outlet < scheduled.sum() { @seen.add("short release") }
  if outlet > scheduled.sum() { @seen.add("surplus release") }
  if accounts.any(each => each.overflow > 0) and accounts.any(each => each.overflow == 0) {
    @seen.add("overflow from some")
  }
}
