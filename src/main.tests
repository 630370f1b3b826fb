// These tests run the real server beside an empty database, on a simulated network and clock.
import json
import server/access_test { Customer }
import server/request_search
import server/scenarios { Reply, TestClient, day, move_clock }
import server/two_worlds
import ./season
import ./scenes/support/requests {
  add_district, change_order, enter_day, expect_no_room, expect_refusal, open_books,
  open_with_shares, operator, order, post_district, post_gate, post_limit, room_at, stop_order,
  survey_body, take_back, with_token,
}
import ./scenes/support/set_ups { add_canals, add_reservoir, meadow, orchard }

with main

// ## Every route

// Every district shares the survey, one canal with its limit, and the books.
fn with_reservoir(scene: fn()) {
  with_server(() => {
    _ = operator().put("/survey", survey_body)
    _ = operator().post("/stretches", `{"name":"Main","travel_hours":20,"seepage_percent":10}`)
    for i, name in access_test.names { _ = post_district(operator(), name, 1_000 + i * 700) }
    expect open_books("2027-02-26").status() == 201
    expect post_limit(1, 100, "2027-03-01", "2027-03-31").status() == 201
    scene()
  })
}

fn set_up_district(name: Str) -> Customer {
  id = 1 + (access_test.names.find(name) else panic("with_reservoir adds each name"))
  district = with_token(name, operator().post("/districts/{id}/token", "").text_at("token"))
  gate_id = post_gate("{name}'s gate", id, 1).int_at("id")
  _ = operator().put("/gates/{gate_id}/readings/2027-02-28", `{"volume":5}`)
  for on_day in ["2027-03-04", "2027-03-05"] {
    expect order(district, gate_id, on_day, 90).status() == 201
  }

  for path in [
    "/days/2027-02-26",
    "/schedule/2027-03-04",
    "/deliveries/2027-03-04",
    "/gates/{gate_id}/room/2027-03-04",
  ] {
    expect district.get(path).status() == 200
  }

  Customer {
    people: [district],
    staff: [operator()],
    staff_only: ["POST PUT PATCH DELETE /* except /orders/*", "/orders/:id/stop", "/flows/*"],
  }
}

// This finds each route by itself, and fails if one district can see or change another's data.
test "each route keeps districts apart" {
  set_time_limit(5m)
  access_test.run(with_reservoir, set_up_district, [
    :shared_reply("GET /survey"),
    :shared_reply("GET /days"),

    // A district can tell how full its own route is. A secret below tests that it learns no more.
    :shared_reply("GET /gates/:id/room/:day"),

    // A date is nobody's. The secrets and seasons below test that a district sees just its own
    // part.
    :shared_input("GET /days/:day", "day"),
    :shared_input("GET /schedule/:day", "day"),
    :shared_input("GET /deliveries/:day", "day"),
  ])
}

// The search learns the operator's requests from these, which leave the books as they were.
fn set_up_everyone(name: Str) -> Customer {
  expect enter_day("2027-02-27", "105", inflow: 300, outlet: 100, spillway: 100).status() == 201
  for on_day in ["2027-02-27", "2027-02-26"] { take_back(on_day) }
  expect open_books("2027-02-26").status() == 201
  people = set_up_district(name).people
  start_releases(name, people[0])
  Customer { people: people + [operator()] }
}

// Starts a few releases in the next hour, and stops one. The search can't reach a stop by itself.
fn start_releases(name: Str, district: TestClient) {
  hours = 23 - Clock.now().seconds() / 3_600 % 24
  ditch =
    json.object().put("name", "Ditch {hours}").put("travel_hours", hours).put("seepage_percent", 0)
  stretch_id = operator().post("/stretches", ditch.finish()).int_at("id")
  district_id = district.get("/districts").int_at("items.0.id")
  gate_id = post_gate("{name}'s ditch", district_id, stretch_id).int_at("id")
  ids = List.filled_by(4, _ => order(district, gate_id, "2027-03-02", 24).int_at("id"))
  move_clock(1h)
  expect stop_order(ids[0]).status() == 200
}

test "no sequence of requests breaks a rule or gets a 500" (seed: request_search.Seed) {
  set_time_limit(5m)
  request_search.run(with_reservoir, seed, set_up_everyone)
}

// ## Secrets
// Each scene is played in two worlds, and North has to be sent the same bytes in both.

// North has Orchard, South has Meadow, and West has gate 3, beside that.
fn add_three_districts() -> (TestClient, TestClient) {
  districts = add_reservoir()
  _ = add_district("West", 4_000)
  add_canals()
  expect post_gate("Vineyard", 3, 2).status() == 201
  districts
}

// North holds 3,000, and South and West 5,000 between them.
fn open_with_south_holding(volume: Int) -> Reply {
  open_with_shares([(1, 3_000), (2, volume), (3, 5_000 - volume)], level: "108")
}

// The search for inputs wouldn't put together a date and a route by itself.
fn dated_paths() -> List<Text> {
  ["2027-02-28", "2027-03-01", "2027-03-02", "2027-03-03", "2027-03-04"].flat_map(on_day => [
    "/days/{on_day}",
    "/schedule/{on_day}",
    "/deliveries/{on_day}",
    "/orders?from={on_day}",
    "/gates/1/room/{on_day}",
    "/gates/2/room/{on_day}",
  ])
}

// North orders, changes, cancels, is refused, and is released to, while a tenth of the water
// evaporates.
fn go_about_norths_business(north: TestClient) {
  expect north.delete("/orders/1").status() == 404 and change_order(north, 1, 72).status() == 404
  expect north.delete("/orders/{order(north, orchard, "2027-03-09", 72).int_at("id")}").status()
    == 204
  placed = order(north, orchard, "2027-03-04", 720)
  expect placed.status() == 201
  expect_refusal(change_order(north, placed.int_at("id"), 2_161), "not_covered")
  for volume in [2_160, 720] {
    expect change_order(north, placed.int_at("id"), volume).status() == 200
  }

  expect_refusal(order(north, orchard, "2027-03-04", 2_000), "not_covered")
  expect order(north, meadow, "2027-03-04", 2_000).status() == 400
  move_clock(day * 2)
  expect enter_day("2027-03-01", "107.2").status() == 201
  expect enter_day("2027-03-02", "106.95", outlet: 250).status() == 201
}

test "a district can't tell how the rest of the water is divided" {
  set_time_limit(5m)
  two_worlds.run(with_server, worlds => {
    (north, south) = add_three_districts()
    _ = worlds.secretly_either(
      owner: south,
      outsiders: [north],
      () => open_with_south_holding(1_000),
      () => open_with_south_holding(4_500),
    )

    go_about_norths_business(north)
    worlds.also_get(dated_paths() + ["/districts/2/statement"])
  })
}

// Ids come from one counter, so North can tell that there was an order. In the first world it's
// one that evaporation cuts.
test "a district can't tell what another has ordered, or for when" {
  set_time_limit(5m)
  two_worlds.run(with_server, worlds => {
    (north, south) = add_three_districts()
    _ = open_with_south_holding(2_000)
    _ = worlds.secretly_either(
      owner: south,
      outsiders: [north],
      () => order(south, meadow, "2027-03-04", 1_800),
      () => order(south, meadow, "2027-03-05", 90),
    )

    go_about_norths_business(north)
    worlds.also_get(dated_paths() + ["/districts/2/statement"])
  })
}

test "a district can tell how full its route is, but not whose orders fill it" {
  set_time_limit(5m)
  two_worlds.run(with_server, worlds => {
    (north, south) = add_three_districts()
    west = with_token("West", operator().post("/districts/3/token", "").text_at("token"))
    _ = open_with_south_holding(2_000)
    _ = post_limit(1, 100)
    _ = worlds.secretly_either(
      owner: south,
      outsiders: [north],
      () => order(south, meadow, "2027-03-04", 1_080),
      () => order(west, 3, "2027-03-04", 1_080),
    )

    expect room_at(north, orchard, "2027-03-04") == (864, "over_capacity")
    expect_no_room(order(north, orchard, "2027-03-04", 865))
    id = order(north, orchard, "2027-03-09", 865).int_at("id")
    expect_no_room(change_order(north, id, on_day: "2027-03-04"))
    expect change_order(north, id, 864, "2027-03-04").status() == 200
    worlds.also_get(dated_paths() + ["/flows/2027-03-03"])
  })
}

test "a district can't tell that another's release was stopped" {
  set_time_limit(5m)
  two_worlds.run(with_server, worlds => {
    (north, south) = add_three_districts()
    _ = open_with_south_holding(2_000)
    expect order(south, meadow, "2027-03-03", 900).status() == 201
    expect order(north, orchard, "2027-03-03", 720).status() == 201
    move_clock(day)
    _ = worlds.secretly(owner: south, outsiders: [north], () => stop_order(1))
    expect north.delete("/orders/1").status() == 404 and change_order(north, 1, 72).status() == 404
    worlds.also_get(dated_paths() + ["/districts/2/statement"])
  })
}

test "a district can't tell that another's gate was read" {
  set_time_limit(5m)
  two_worlds.run(with_server, worlds => {
    (north, south) = add_three_districts()
    _ = open_with_south_holding(2_000)
    _ = worlds.secretly(
      owner: south,
      outsiders: [north],
      () => operator().put("/gates/2/readings/2027-02-28", `{"volume":77}`),
    )

    go_about_norths_business(north)
    worlds.also_get(dated_paths())
  })
}

// ## A season

type Season = List<season.Event> where it.size <= 14

test "over any season, the server agrees with a clerk's books" (events: Season) {
  set_time_limit(5m)
  with_server(() => _ = season.play(events))
}

// A generated season is short, and seldom lasts until an order is released. These do.
test "over three busy months, the server agrees with a clerk's books" {
  set_time_limit(5m)
  events = season.busy_month(1) + season.busy_month(2) + season.busy_month(3)
  with_server(() => {
    seen = season.play(events)
    for case in [
      "cut",
      "late books",
      "added since",
      "short release",
      "surplus release",
      "overflow from some",
      "overflow from within a space",
      "corrected after it ran",
      "overdrawn",
      "new release",
      "stretch too_late",
      "stretch not_covered",
    ] {
      expect seen.has(case)
    }
  })
}

test "through a drought, the server agrees with a clerk's books" {
  set_time_limit(5m)
  with_server(() => {
    expect season.play(season.drought(1)).has("changed during a cut")
  })
}

test "however the books are muddled, the server agrees with a clerk's" {
  set_time_limit(5m)
  with_server(() => {
    seen = season.play(season.muddle(1) + season.muddle(2) + season.muddle(3))
    for case in ["cut under way", "restored under way", "paid for by the others"] {
      expect seen.has(case)
    }
  })
}

test "however crowded the canals are, the server agrees with a clerk's books" {
  set_time_limit(5m)
  with_server(() => {
    seen = season.play(season.crowding(1) + season.crowding(2) + season.crowding(3))
    for case in [
      "limit over_capacity",
      "stretch over_capacity",
      "breach",
      "no room, too_late",
      "no room, over_capacity",
      "some room, over_capacity",
      "some room, not_covered",
    ] {
      expect seen.has(case)
    }
  })
}

test "as orders are changed with too little water, the server agrees with a clerk's books" {
  set_time_limit(5m)
  events = season.drought(2) + season.muddle(4) + season.busy_month(4)
  with_server(() => {
    seen = season.play(season.with_changes(events, 1))
    for case in [
      "change while short",
      "change not_covered",
      "change too_late",
      "change after its start",
    ] {
      expect seen.has(case)
    }
  })
}

test "as orders are changed on crowded canals, the server agrees with a clerk's books" {
  set_time_limit(5m)
  with_server(() => {
    seen = season.play(season.with_changes(season.crowding(4) + season.crowding(5), 2))
    for case in ["change into its own room", "change over_capacity"] { expect seen.has(case) }
  })
}

test "as releases are stopped, the server agrees with a clerk's books" {
  set_time_limit(5m)
  events = season.drought(3) + season.muddle(5) + season.crowding(6)
  with_server(() => {
    seen = season.play(season.with_changes(season.with_stops(events, 1), 3))
    for case in [
      "stop while short",
      "stop on its second day",
      "stop at midnight",
      "stop part of a release",
    ] {
      expect seen.has(case)
    }
  })
}
