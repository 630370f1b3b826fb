// What one district can't learn about another. Each scene is played in two worlds, and North has to
// be sent the same bytes in both.
import server/scenarios { Reply, TestClient, day, move_clock }
import server/two_worlds
import ../main { with_server }
import ./support/requests {
  add_district, change_order, enter_day, expect_no_room, expect_refusal, open_with_shares, operator,
  order, post_gate, post_limit, room_at, stop_order, with_token,
}
import ./support/set_ups { add_canals, add_reservoir, meadow, orchard }

with main

// North has Orchard, South has Meadow, and West has gate 3, beside that.
fn add_three_districts() -> (TestClient, TestClient) {
  districts = add_reservoir()
  _ = add_district("West", 4_000)
  add_canals()
  expect post_gate("Vineyard", 3, 2).status() == 201
  districts
}

// North holds 3,000, and South and West 5,000 between them.
fn open_with_south_holding(volume: Int) -> Reply {
  open_with_shares([(1, 3_000), (2, volume), (3, 5_000 - volume)], level: "108")
}

// The search for inputs wouldn't put together a date and a route by itself.
fn dated_paths() -> List<Text> {
  ["2027-02-28", "2027-03-01", "2027-03-02", "2027-03-03", "2027-03-04"].flat_map(on_day => [
    "/days/{on_day}",
    "/schedule/{on_day}",
    "/deliveries/{on_day}",
    "/orders?from={on_day}",
    "/gates/1/room/{on_day}",
    "/gates/2/room/{on_day}",
  ])
}

// North orders, changes, cancels, is refused, and is released to, while a tenth of the water
// evaporates.
fn go_about_norths_business(north: TestClient) {
  expect north.delete("/orders/1").status() == 404 and change_order(north, 1, 72).status() == 404
  expect north.delete("/orders/{order(north, orchard, "2027-03-09", 72).int_at("id")}").status()
    == 204
  placed = order(north, orchard, "2027-03-04", 720)
  expect placed.status() == 201
  expect_refusal(change_order(north, placed.int_at("id"), 2_161), "not_covered")
  for volume in [2_160, 720] {
    expect change_order(north, placed.int_at("id"), volume).status() == 200
  }

  expect_refusal(order(north, orchard, "2027-03-04", 2_000), "not_covered")
  expect order(north, meadow, "2027-03-04", 2_000).status() == 400
  move_clock(day * 2)
  expect enter_day("2027-03-01", "107.2").status() == 201
  expect enter_day("2027-03-02", "106.95", outlet: 250).status() == 201
}

test "a district can't tell how the rest of the water is divided" {
  set_time_limit(5m)
  two_worlds.run(with_server, worlds => {
    (north, south) = add_three_districts()
    _ = worlds.secretly_either(
      owner: south,
      outsiders: [north],
      () => open_with_south_holding(1_000),
      () => open_with_south_holding(4_500),
    )

    go_about_norths_business(north)
    worlds.also_get(dated_paths() + ["/districts/2/statement"])
  })
}

// Ids come from one counter, so North can tell that there was an order. In the first world it's
// one that evaporation cuts.
test "a district can't tell what another has ordered, or for when" {
  set_time_limit(5m)
  two_worlds.run(with_server, worlds => {
    (north, south) = add_three_districts()
    _ = open_with_south_holding(2_000)
    _ = worlds.secretly_either(
      owner: south,
      outsiders: [north],
      () => order(south, meadow, "2027-03-04", 1_800),
      () => order(south, meadow, "2027-03-05", 90),
    )

    go_about_norths_business(north)
    worlds.also_get(dated_paths() + ["/districts/2/statement"])
  })
}

test "a district can tell how full its route is, but not whose orders fill it" {
  set_time_limit(5m)
  two_worlds.run(with_server, worlds => {
    (north, south) = add_three_districts()
    west = with_token("West", operator().post("/districts/3/token", "").text_at("token"))
    _ = open_with_south_holding(2_000)
    _ = post_limit(1, 100)
    _ = worlds.secretly_either(
      owner: south,
      outsiders: [north],
      () => order(south, meadow, "2027-03-04", 1_080),
      () => order(west, 3, "2027-03-04", 1_080),
    )

    expect room_at(north, orchard, "2027-03-04") == (864, "over_capacity")
    expect_no_room(order(north, orchard, "2027-03-04", 865))
    id = order(north, orchard, "2027-03-09", 865).int_at("id")
    expect_no_room(change_order(north, id, on_day: "2027-03-04"))
    expect change_order(north, id, 864, "2027-03-04").status() == 200
    worlds.also_get(dated_paths() + ["/flows/2027-03-03"])
  })
}

test "a district can't tell that another's release was stopped" {
  set_time_limit(5m)
  two_worlds.run(with_server, worlds => {
    (north, south) = add_three_districts()
    _ = open_with_south_holding(2_000)
    expect order(south, meadow, "2027-03-03", 900).status() == 201
    expect order(north, orchard, "2027-03-03", 720).status() == 201
    move_clock(day)
    _ = worlds.secretly(owner: south, outsiders: [north], () => stop_order(1))
    expect north.delete("/orders/1").status() == 404 and change_order(north, 1, 72).status() == 404
    worlds.also_get(dated_paths() + ["/districts/2/statement"])
  })
}

test "a district can't tell that another's gate was read" {
  set_time_limit(5m)
  two_worlds.run(with_server, worlds => {
    (north, south) = add_three_districts()
    _ = open_with_south_holding(2_000)
    _ = worlds.secretly(
      owner: south,
      outsiders: [north],
      () => operator().put("/gates/2/readings/2027-02-28", `{"volume":77}`),
    )

    go_about_norths_business(north)
    worlds.also_get(dated_paths())
  })
}
