// These tests run the real server beside an empty database, on a simulated network and clock.
import json
import sql
import server/access_test { Customer }
import server/request_search
import server/scenarios { Reply, TestClient, day, move_clock }
import server/two_worlds
import ./season
import ./scenes/support/requests {
  add_district, change_order, column, correct_march_1, enter_day, expect_in_the_way, expect_no_room,
  expect_refusal, get_flows, go_to_march, hourly, hours_of, march, north_id, open_books,
  open_with_shares, operator, order, post_district, post_gate, post_limit, refused, room_at,
  schedule_on, south_id, stated, stop_order, survey_body, take_back, with_token,
}
import ./scenes/support/set_ups {
  add_canals, add_equal_districts, add_everything, add_low_south, add_reservoir, add_valley,
  add_valley_with_order, enter_march_1_late, main_canal, meadow, mill, orchard, order_at_orchard,
  side,
}

with main

// ## Districts

test "each request for a token makes a new one, even under the same key" {
  with_server(() => {
    (north, _) = add_valley()
    replies = List.filled_by(2, _ => operator(key: "k").post("/districts/1/token", ""))
    expect replies.all(reply => reply.status() == 201)
    expect replies[0].text_at("token") != replies[1].text_at("token")
    expect north.get("/districts").status() == 401
  })
}

// ## Orders

// This runs many times, and loses a different reply inside `simulate` each time.
test "a retry doesn't order twice, even if a reply is lost" {
  with_server(() => {
    north = add_everything().0.with_header("idempotency-key", "k")
    _ = simulate(only: [:lost_reply], () => order(north, orchard, "2027-03-04", 720))
    expect order(north, orchard, "2027-03-04", 720).status() == 201
    expect north.get("/orders").int_at("items.size") == 1
  })
}

test "an order's key lapses after a day, and then orders again" {
  with_server(() => {
    north = add_valley().0.with_header("idempotency-key", "k")
    expect order_at_orchard(north, 5).int_at("id") == 1
    for (moment, id, committed) in [("02T08:00", 1, 24_000), ("02T10:00", 2, 48_000)] {
      go_to_march(moment)
      repeat = order_at_orchard(north, 5)
      expect repeat.status() == 201 and repeat.int_at("id") == id
      expect stated(north_id, "committed") == committed
    }
  })
}

test "a day in the books is closed to orders and cancellations, even if the clock goes back" {
  with_server(() => {
    (_, south) = add_everything()
    _ = order(south, meadow, "2027-03-03", 90)
    move_clock(day * 2)
    for on_day in ["2027-03-01", "2027-03-02"] { expect enter_day(on_day, "105").status() == 201 }
    move_clock(day * -2)
    expect_refusal(south.delete("/orders/1"), "too_late")
    expect_refusal(order(south, meadow, "2027-03-03", 90), "too_late")
    expect order(south, meadow, "2027-03-04", 90).status() == 201
  })
}

// ## Late and corrected books

test "a correction doesn't reach back past the last one, if the clock is set back that day" {
  with_server(() => {
    enter_march_1_late()
    go_to_march("02T05:30")
    correct_march_1("100")
    expect hourly(schedule_on(2)) == hours_of([(8, 200), (16, 0)])
  })
}

test "the books and the schedule carry on after a day is entered by a clock that's days ahead" {
  with_server(() => {
    south = add_low_south()
    go_to_march("04T09:00")
    _ = enter_day("2027-03-01", "105")
    go_to_march("02T09:00")
    expect order(south, meadow, "2027-03-03", 2_400).status() == 201

    // The next change comes either before the clock is back where it was, or after.
    is_sooner = each(true, false)
    go_to_march(if is_sooner { "03T11:30" } else { "05T00:00" })
    expect enter_day("2027-03-02", "101.25").status() == 201
    sent = if is_sooner { 1_200 } else { 2_400 }
    expect schedule_on(3).int_at("total") == sent

    go_to_march("05T00:00")
    report = enter_day("2027-03-03", "102", inflow: 10_000, outlet: sent)
    expect column(report, "released") == [0, sent] and column(report, "unordered") == [0, 0]
  })
}

// ## Changes that leave less room

test "if the clock is set back to before a breach, its order stands in any limit's way again" {
  with_server(() => {
    _ = order_at_orchard(add_valley().0, 5)
    go_to_march("03T19:00")
    expect post_limit(main_canal, 0).status() == 201
    go_to_march("03T17:00")
    expect_in_the_way(post_limit(side, 5), 1)
    expect operator().delete("/orders/1").status() == 204 and post_limit(side, 5).status() == 201
  })
}

// ## Changing an order

test "an order that's in the books can't be changed, even if the clock goes back" {
  with_server(() => {
    (north, _) = add_valley_with_order()
    go_to_march("04T09:00")
    for on_day in 1..=3 { expect enter_day(march(on_day), "105").status() == 201 }
    go_to_march("01T09:00")
    expect_refusal(refused(() => change_order(north, 1, on_day: march(9))), "too_late")
  })
}

test "if the clock is set back to before a breach, its order can only be changed to fit" {
  with_server(() => {
    (north, _) = add_valley_with_order()
    go_to_march("03T19:00")
    expect post_limit(main_canal, 500).status() == 201
    go_to_march("03T17:00")
    expect_no_room(refused(() => change_order(north, 1, 8_641)))
    expect change_order(north, 1, 8_640).status() == 200
  })
}

// ## Changes at once

test "a retry doesn't undo a later change, even if a reply is lost" {
  with_server(() => {
    (north, _) = add_valley_with_order()
    retrying = north.with_header("idempotency-key", "k")
    _ = simulate(only: [:lost_reply], () => change_order(retrying, 1, 8_640))
    expect change_order(retrying, 1, 8_640).int_at("release_volume") == 12_000
    expect change_order(north, 1, 720).status() == 200
    expect change_order(retrying, 1, 8_640).status() == 200
      and stated(north_id, "committed") == 1_000
  })
}

// ## Water that was cut

test "an order that's placed while the clock is set back stays committed once it has run" {
  with_server(() => {
    (_, south) = add_valley()
    go_to_march("04T09:00")
    _ = enter_day(march(1), "105")
    go_to_march("02T09:00")
    expect order(south, mill, march(3), 240_000).status() == 201
    go_to_march(each("02T10:00", "03T12:00", "05T09:00"))
    expect stated(south_id, "committed") == 240_000
    expect_refusal(order(south, mill, march(9), 10_001), "not_covered")
  })
}

// ## Stopping a release

test "a stop whose reply is lost can be sent again" {
  with_server(() => {
    _ = add_valley_with_order()
    go_to_march("03T19:30")
    _ = simulate(only: [:lost_reply], () => stop_order(1, key: "k"))
    expect stop_order(1, key: "k").int_at("stopped_after") == 2
  })
}

test "a stop is for good, even if the clock is set back and the books or the canal then change" {
  with_server(() => {
    (north, _) = add_valley_with_order()
    go_to_march("04T05:30")
    stopped = stop_order(1).body
    go_to_march(each("04T01:30", "03T19:30", "02T09:00"))
    expect enter_day(march(1), "105").status() == 201
    expect operator().patch("/stretches/2", `{"travel_hours":0}`).status() == 200
    expect_refusal(stop_order(1), "not_running")
    expect_refusal(change_order(north, 1, 72), "too_late")
    expect_refusal(north.delete("/orders/1"), "too_late")

    expect north.get("/orders/1").body == stopped and stated(north_id, "committed") == 12_000
    expect hourly(schedule_on(4)) == hours_of([(6, 1_000), (18, 0)])
    expect schedule_on(9, north).int_at("districts.0.left") == 238_000
    expect order(north, orchard, march(9), 171_360).int_at("release_volume") == 238_000
  })
}

test "a stop doesn't reach back past a correction, if the clock is set back that day" {
  with_server(() => {
    _ = add_valley_with_order()
    go_to_march("03T21:30")
    _ = enter_day(march(1), "105")
    go_to_march("03T19:30")
    expect stop_order(1).int_at("stopped_after") == 4 and stated(north_id, "committed") == 4_000
    expect hourly(schedule_on(3)) == hours_of([(18, 0), (4, 1_000), (2, 0)])
  })
}

// ## Repeated days

test "a day that was taken back isn't reported as saved under its old key" {
  with_server(() => {
    _ = add_valley()
    go_to_march("03T09:00")
    first = [1, 2].map(on_day => enter_day(march(on_day), "105", key: march(on_day)))
    again = enter_day(march(2), "105", key: march(2))
    expect again.status() == 201 and again.body == first[1].body

    for on_day in [2, 1] { take_back(march(on_day)) }
    expect enter_day(march(1), "104.9", key: "corrected").status() == 201
    expect_refusal(enter_day(march(2), "105", key: march(2)), "already_done")
    expect operator().get("/days/2027-03-02").status() == 404

    saved = enter_day(march(2), "105", key: "new")
    expect saved.status() == 201 and operator().get("/days/2027-03-02").body == saved.body
    expect_refusal(enter_day(march(2), "105", key: march(2)), "already_done")
  })
}

type BookStep = enter | take_back
type BookSteps = List<BookStep> where it.size <= 8

// Day 0 is the opening.
fn send_day_under(key: Str, on_day: Int) -> Reply {
  if on_day == 0 { open_books(key: key) } else { enter_day(march(on_day), "105", key: key) }
}

test "a repeat gets 201 just while what it saved is in the books" (steps: BookSteps) {
  with_server(() => {
    _ = add_equal_districts()
    go_to_march("09T09:00")
    var sent = List<(Text, Int)>(), keys_in_books = List<Text>()
    for i, step in steps {
      if step == :take_back and keys_in_books.pop() is not none {
        take_back(if keys_in_books.is_empty() { "2027-02-28" } else { march(keys_in_books.size) })
      } else {
        expect send_day_under("step-{i}", keys_in_books.size).status() == 201
        sent.push(("step-{i}", keys_in_books.size))
        keys_in_books.push("step-{i}")
      }

      for (key, on_day) in sent {
        repeat = send_day_under(key, on_day)
        if keys_in_books.has(key) {
          expect repeat.status() == 201
          expect repeat.body == operator().get("/days/{repeat.text_at("day")}").body
        } else {
          expect_refusal(repeat, "already_done")
        }
      }

      expect operator().get("/days").int_at("items.size") == keys_in_books.size
    }
  })
}

// ## Upgrading

test "an order from before the rules on draws is kept, and charged by the day before's shares" {
  old_rows: Sql = """
    insert into survey_point values (100, 0), (110, 10000);
    insert into district values (1, 'North', 6000);
    insert into stretch values (1, 'Main', null, 6, 10);
    insert into gate values (1, 'Orchard', 1, 1);
    with added as (insert into day values ('2027-02-28', 105, 5000, 0, 0, 0, 0, 0, 5000))
    insert into entry values (1, '2027-02-28', 5000, 0, 0, 0, 0, 0, 5000);
    with drawn as (insert into draw values
      (1, 1, 1, '2027-03-01', 18, 24, 250), (1, 1, 1, '2027-03-02', 0, 18, 750))
    insert into water_order values (1, 1, 1, '2027-03-02', 900, 1000, default, '2027-03-01', 18)
    """

  with_saved_rows([old_rows], steps_run: 11, () => {
    expect schedule_on(1).int_at("total") == 250
    move_clock(day)
    expect column(enter_day("2027-03-01", "104.75", outlet: 250), "released") == [250]
  })
}

test "a district that was saved with no first day shares in every day" {
  old_rows: Sql = """
    insert into survey_point values (100, 0), (110, 10000);
    insert into district values (1, 'North', 6000), (2, 'Added later', 4000);
    with added as (insert into day values ('2027-02-27', 105, 5000, 0, 0, 0, 0, 0, 5000))
    insert into entry values (1, '2027-02-27', 5000, 0, 0, 0, 0, 0, 5000)
    """

  with_saved_rows([old_rows], steps_run: 11, () => {
    expect column(enter_day("2027-02-28", "106", inflow: 1_000), "closing") == [5_600, 400]
  })
}

// North orders 1,000 for each day from February 24 to March 2.
const orders_before_upgrade: Sql = """
  insert into survey_point values (100, 0), (110, 10000);
  insert into district values (1, 'North', 6000), (2, 'Added later', 4000);
  insert into stretch values (1, 'Pipe', null, 0, 0);
  insert into gate values (1, 'Orchard', 1, 1);
  with added as (insert into day values ('2027-02-23', 107, 7000, 0, 0, 0, 0, 0, 7000))
  insert into entry values (1, '2027-02-23', 7000, 0, 0, 0, 0, 0, 7000);
  with placed as (insert into water_order
    (district_id, gate_id, day, volume, release_volume, release_day, release_hour)
    select 1, 1, date '2027-02-23' + n, 1000, 1000, date '2027-02-23' + n, 0
    from generate_series(1, 7) n returning id, day)
  insert into draw select 1, id, 1, day, 0, 24, 1000 from placed
  """

// Its share is then corrected. The 25th and the 27th ran by shares that are no longer in the books.
const books_before_upgrade: Sql = """
  delete from day;
  insert into allowance values (1, '2027-02-25', 700), (1, '2027-02-27', 480);
  with added as (insert into day values
    ('2027-02-23', 100.6, 600, 0, 0, 0, 0, 0, 600),
    ('2027-02-24', 100.9, 600, 900, 0, 600, 0, 0, 900),
    ('2027-02-25', 104.2, 900, 4000, 0, 700, 0, 0, 4200))
  insert into entry values
    (1, '2027-02-23', 600, 0, 0, 0, 0, 0, 600),
    (1, '2027-02-24', 600, 900, 600, 0, 0, 0, 900),
    (1, '2027-02-25', 900, 4000, 700, 0, 0, 0, 4200)
  """

fn totals_from_february_24() -> List<Int> {
  days = ["02-24", "02-25", "02-26", "02-27", "02-28", "03-01", "03-02"]
  days.map(on_day => operator().get("/schedule/2027-{on_day}").int_at("total"))
}

test "the schedules that an older build showed are kept, through a correction too" {
  old_rows = [orders_before_upgrade, books_before_upgrade]
  with_saved_rows(old_rows, steps_run: 17, () => {
    expect totals_from_february_24() == [600, 700, 1_000, 480, 1_000, 1_000, 720]
    expect schedule_on(1).int_at("districts.0.left") == 720

    // It's just after 09:00, so 420 of today's has been sent.
    for on_day in ["2027-02-25", "2027-02-24"] { take_back(on_day) }
    expect totals_from_february_24() == [600, 700, 1_000, 480, 1_000, 420, 0]
    report = enter_day("2027-02-24", "109", inflow: 9_000, outlet: 600)
    expect column(report, "released") == [600, 0] and column(report, "closing") == [5_400, 3_600]
    expect totals_from_february_24() == [600, 700, 1_000, 480, 1_000, 1_000, 1_000]
    expect schedule_on(2).int_at("districts.0.left") == 5_400 - 5_180
  })
}

test "orders that an older build saved have flows, and keep their room" {
  with_saved_rows([orders_before_upgrade], steps_run: 17, () => {
    expect hourly(get_flows(1, "2027-02-24")) == hours_of([(24, 42)])
    expect_in_the_way(post_limit(1, 41), 7)

    north = with_token("North", operator().post("/districts/1/token", "").text_at("token"))
    expect change_order(north, 7, 984).status() == 200 and post_limit(1, 41).status() == 201
  })
}

test "a release that an older build saved can be stopped" {
  with_saved_rows([orders_before_upgrade], steps_run: 17, () => {
    expect stop_order(6).int_at("stopped_after") == 10 and stated(north_id, "available") == 580
    expect totals_from_february_24() == [1_000, 1_000, 1_000, 1_000, 1_000, 420, 1_000]
  })
}

// ## Every route

// Every district shares the survey, one canal with its limit, and the books.
fn with_reservoir(scene: fn()) {
  with_server(() => {
    _ = operator().put("/survey", survey_body)
    _ = operator().post("/stretches", `{"name":"Main","travel_hours":20,"seepage_percent":10}`)
    for i, name in access_test.names { _ = post_district(operator(), name, 1_000 + i * 700) }
    expect open_books("2027-02-26").status() == 201
    expect post_limit(1, 100, "2027-03-01", "2027-03-31").status() == 201
    scene()
  })
}

fn set_up_district(name: Str) -> Customer {
  id = 1 + (access_test.names.find(name) else panic("with_reservoir adds each name"))
  district = with_token(name, operator().post("/districts/{id}/token", "").text_at("token"))
  gate_id = post_gate("{name}'s gate", id, 1).int_at("id")
  _ = operator().put("/gates/{gate_id}/readings/2027-02-28", `{"volume":5}`)
  for on_day in ["2027-03-04", "2027-03-05"] {
    expect order(district, gate_id, on_day, 90).status() == 201
  }

  for path in [
    "/days/2027-02-26",
    "/schedule/2027-03-04",
    "/deliveries/2027-03-04",
    "/gates/{gate_id}/room/2027-03-04",
  ] {
    expect district.get(path).status() == 200
  }

  Customer {
    people: [district],
    staff: [operator()],
    staff_only: ["POST PUT PATCH DELETE /* except /orders/*", "/orders/:id/stop", "/flows/*"],
  }
}

// This finds each route by itself, and fails if one district can see or change another's data.
test "each route keeps districts apart" {
  set_time_limit(5m)
  access_test.run(with_reservoir, set_up_district, [
    :shared_reply("GET /survey"),
    :shared_reply("GET /days"),

    // A district can tell how full its own route is. A secret below tests that it learns no more.
    :shared_reply("GET /gates/:id/room/:day"),

    // A date is nobody's. The secrets and seasons below test that a district sees just its own
    // part.
    :shared_input("GET /days/:day", "day"),
    :shared_input("GET /schedule/:day", "day"),
    :shared_input("GET /deliveries/:day", "day"),
  ])
}

// The search learns the operator's requests from these, which leave the books as they were.
fn set_up_everyone(name: Str) -> Customer {
  expect enter_day("2027-02-27", "105", inflow: 300, outlet: 100, spillway: 100).status() == 201
  for on_day in ["2027-02-27", "2027-02-26"] { take_back(on_day) }
  expect open_books("2027-02-26").status() == 201
  people = set_up_district(name).people
  start_releases(name, people[0])
  Customer { people: people + [operator()] }
}

// Starts a few releases in the next hour, and stops one. The search can't reach a stop by itself.
fn start_releases(name: Str, district: TestClient) {
  hours = 23 - Clock.now().seconds() / 3_600 % 24
  ditch =
    json.object().put("name", "Ditch {hours}").put("travel_hours", hours).put("seepage_percent", 0)
  stretch_id = operator().post("/stretches", ditch.finish()).int_at("id")
  district_id = district.get("/districts").int_at("items.0.id")
  gate_id = post_gate("{name}'s ditch", district_id, stretch_id).int_at("id")
  ids = List.filled_by(4, _ => order(district, gate_id, "2027-03-02", 24).int_at("id"))
  move_clock(1h)
  expect stop_order(ids[0]).status() == 200
}

test "no sequence of requests breaks a rule or gets a 500" (seed: request_search.Seed) {
  set_time_limit(5m)
  request_search.run(with_reservoir, seed, set_up_everyone)
}

// ## Secrets
// Each scene is played in two worlds, and North has to be sent the same bytes in both.

// North has Orchard, South has Meadow, and West has gate 3, beside that.
fn add_three_districts() -> (TestClient, TestClient) {
  districts = add_reservoir()
  _ = add_district("West", 4_000)
  add_canals()
  expect post_gate("Vineyard", 3, 2).status() == 201
  districts
}

// North holds 3,000, and South and West 5,000 between them.
fn open_with_south_holding(volume: Int) -> Reply {
  open_with_shares([(1, 3_000), (2, volume), (3, 5_000 - volume)], level: "108")
}

// The search for inputs wouldn't put together a date and a route by itself.
fn dated_paths() -> List<Text> {
  ["2027-02-28", "2027-03-01", "2027-03-02", "2027-03-03", "2027-03-04"].flat_map(on_day => [
    "/days/{on_day}",
    "/schedule/{on_day}",
    "/deliveries/{on_day}",
    "/orders?from={on_day}",
    "/gates/1/room/{on_day}",
    "/gates/2/room/{on_day}",
  ])
}

// North orders, changes, cancels, is refused, and is released to, while a tenth of the water
// evaporates.
fn go_about_norths_business(north: TestClient) {
  expect north.delete("/orders/1").status() == 404 and change_order(north, 1, 72).status() == 404
  expect north.delete("/orders/{order(north, orchard, "2027-03-09", 72).int_at("id")}").status()
    == 204
  placed = order(north, orchard, "2027-03-04", 720)
  expect placed.status() == 201
  expect_refusal(change_order(north, placed.int_at("id"), 2_161), "not_covered")
  for volume in [2_160, 720] {
    expect change_order(north, placed.int_at("id"), volume).status() == 200
  }

  expect_refusal(order(north, orchard, "2027-03-04", 2_000), "not_covered")
  expect order(north, meadow, "2027-03-04", 2_000).status() == 400
  move_clock(day * 2)
  expect enter_day("2027-03-01", "107.2").status() == 201
  expect enter_day("2027-03-02", "106.95", outlet: 250).status() == 201
}

test "a district can't tell how the rest of the water is divided" {
  set_time_limit(5m)
  two_worlds.run(with_server, worlds => {
    (north, south) = add_three_districts()
    _ = worlds.secretly_either(
      owner: south,
      outsiders: [north],
      () => open_with_south_holding(1_000),
      () => open_with_south_holding(4_500),
    )

    go_about_norths_business(north)
    worlds.also_get(dated_paths() + ["/districts/2/statement"])
  })
}

// Ids come from one counter, so North can tell that there was an order. In the first world it's
// one that evaporation cuts.
test "a district can't tell what another has ordered, or for when" {
  set_time_limit(5m)
  two_worlds.run(with_server, worlds => {
    (north, south) = add_three_districts()
    _ = open_with_south_holding(2_000)
    _ = worlds.secretly_either(
      owner: south,
      outsiders: [north],
      () => order(south, meadow, "2027-03-04", 1_800),
      () => order(south, meadow, "2027-03-05", 90),
    )

    go_about_norths_business(north)
    worlds.also_get(dated_paths() + ["/districts/2/statement"])
  })
}

test "a district can tell how full its route is, but not whose orders fill it" {
  set_time_limit(5m)
  two_worlds.run(with_server, worlds => {
    (north, south) = add_three_districts()
    west = with_token("West", operator().post("/districts/3/token", "").text_at("token"))
    _ = open_with_south_holding(2_000)
    _ = post_limit(1, 100)
    _ = worlds.secretly_either(
      owner: south,
      outsiders: [north],
      () => order(south, meadow, "2027-03-04", 1_080),
      () => order(west, 3, "2027-03-04", 1_080),
    )

    expect room_at(north, orchard, "2027-03-04") == (864, "over_capacity")
    expect_no_room(order(north, orchard, "2027-03-04", 865))
    id = order(north, orchard, "2027-03-09", 865).int_at("id")
    expect_no_room(change_order(north, id, on_day: "2027-03-04"))
    expect change_order(north, id, 864, "2027-03-04").status() == 200
    worlds.also_get(dated_paths() + ["/flows/2027-03-03"])
  })
}

test "a district can't tell that another's release was stopped" {
  set_time_limit(5m)
  two_worlds.run(with_server, worlds => {
    (north, south) = add_three_districts()
    _ = open_with_south_holding(2_000)
    expect order(south, meadow, "2027-03-03", 900).status() == 201
    expect order(north, orchard, "2027-03-03", 720).status() == 201
    move_clock(day)
    _ = worlds.secretly(owner: south, outsiders: [north], () => stop_order(1))
    expect north.delete("/orders/1").status() == 404 and change_order(north, 1, 72).status() == 404
    worlds.also_get(dated_paths() + ["/districts/2/statement"])
  })
}

test "a district can't tell that another's gate was read" {
  set_time_limit(5m)
  two_worlds.run(with_server, worlds => {
    (north, south) = add_three_districts()
    _ = open_with_south_holding(2_000)
    _ = worlds.secretly(
      owner: south,
      outsiders: [north],
      () => operator().put("/gates/2/readings/2027-02-28", `{"volume":77}`),
    )

    go_about_norths_business(north)
    worlds.also_get(dated_paths())
  })
}

// ## A season

type Season = List<season.Event> where it.size <= 14

test "over any season, the server agrees with a clerk's books" (events: Season) {
  set_time_limit(5m)
  with_server(() => _ = season.play(events))
}

// A generated season is short, and seldom lasts until an order is released. These do.
test "over three busy months, the server agrees with a clerk's books" {
  set_time_limit(5m)
  events = season.busy_month(1) + season.busy_month(2) + season.busy_month(3)
  with_server(() => {
    seen = season.play(events)
    for case in [
      "cut",
      "late books",
      "added since",
      "short release",
      "surplus release",
      "overflow from some",
      "overflow from within a space",
      "corrected after it ran",
      "overdrawn",
      "new release",
      "stretch too_late",
      "stretch not_covered",
    ] {
      expect seen.has(case)
    }
  })
}

test "through a drought, the server agrees with a clerk's books" {
  set_time_limit(5m)
  with_server(() => {
    expect season.play(season.drought(1)).has("changed during a cut")
  })
}

test "however the books are muddled, the server agrees with a clerk's" {
  set_time_limit(5m)
  with_server(() => {
    seen = season.play(season.muddle(1) + season.muddle(2) + season.muddle(3))
    for case in ["cut under way", "restored under way", "paid for by the others"] {
      expect seen.has(case)
    }
  })
}

test "however crowded the canals are, the server agrees with a clerk's books" {
  set_time_limit(5m)
  with_server(() => {
    seen = season.play(season.crowding(1) + season.crowding(2) + season.crowding(3))
    for case in [
      "limit over_capacity",
      "stretch over_capacity",
      "breach",
      "no room, too_late",
      "no room, over_capacity",
      "some room, over_capacity",
      "some room, not_covered",
    ] {
      expect seen.has(case)
    }
  })
}

test "as orders are changed with too little water, the server agrees with a clerk's books" {
  set_time_limit(5m)
  events = season.drought(2) + season.muddle(4) + season.busy_month(4)
  with_server(() => {
    seen = season.play(season.with_changes(events, 1))
    for case in [
      "change while short",
      "change not_covered",
      "change too_late",
      "change after its start",
    ] {
      expect seen.has(case)
    }
  })
}

test "as orders are changed on crowded canals, the server agrees with a clerk's books" {
  set_time_limit(5m)
  with_server(() => {
    seen = season.play(season.with_changes(season.crowding(4) + season.crowding(5), 2))
    for case in ["change into its own room", "change over_capacity"] { expect seen.has(case) }
  })
}

test "as releases are stopped, the server agrees with a clerk's books" {
  set_time_limit(5m)
  events = season.drought(3) + season.muddle(5) + season.crowding(6)
  with_server(() => {
    seen = season.play(season.with_changes(season.with_stops(events, 1), 3))
    for case in [
      "stop while short",
      "stop on its second day",
      "stop at midnight",
      "stop part of a release",
    ] {
      expect seen.has(case)
    }
  })
}
