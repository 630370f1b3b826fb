// Limits on flow, and the flows that count against them.
import sql
import server/scenarios { anonymous, day, move_clock }
import ../main { with_saved_rows, with_server }
import ./support/requests {
  expect_in_the_way, expect_no_room, expect_refusal, get_flows, go_to_march, hourly, hours_of,
  march, operator, order, post_limit, schedule_on,
}
import ./support/set_ups {
  add_valley, branch, flats, main_canal, mill, order_at_flats, order_at_orchard, side,
}

with main

// ## Adding and removing limits

test "the operator adds and removes limits, and a district can only list them" {
  with_server(() => {
    (north, _) = add_valley()
    outlet = post_limit(none, 1_000_000_000_000)
    expect outlet.status() == 201 and outlet.body == `{"id":1,"capacity":1000000000000}`
    closure = post_limit(branch, 0, "0001-01-01", "9999-12-31")
    expect closure.body
      == `{"id":2,"stretch_id":2,"capacity":0,"first_day":"0001-01-01","last_day":"9999-12-31"}`
    expect north.get("/limits").json_at("items") == "[{outlet.body},{closure.body}]"
    expect anonymous().get("/limits").status() == 401

    expect north.post("/limits", `{"capacity":5}`).status() == 403
    expect north.delete("/limits/1").status() == 403
    expect operator().delete("/limits/1").status() == 204
    expect operator().delete("/limits/1").status() == 404
    expect north.get("/limits").json_at("items") == "[{closure.body}]"
  })
}

test "a limit needs a capacity in range, days in order and a stretch that exists" {
  with_server(() => {
    _ = add_valley()
    for refused in [
      post_limit(main_canal, -1),
      post_limit(main_canal, 1_000_000_000_001),
      post_limit(main_canal, 5, "2027-03-03", "2027-03-02"),
      post_limit(main_canal, 5, "0000-01-01"),  // Postgres has no year 0.
      post_limit(4, 5),
      operator().post("/limits", `{"stretch_id":1}`),
    ] {
      expect refused.status() == 400
    }

    expect post_limit(main_canal, 5, "2027-03-03", "2027-03-03").status() == 201
  })
}

test "there can be 10,000 limits" {
  rows: Sql = "insert into flow_limit (capacity) select n from generate_series(1, 9999) n"
  with_saved_rows([rows], () => {
    expect post_limit(none, 5).status() == 201
    expect_refusal(post_limit(none, 5), "over_quota")
    expect operator().delete("/limits/1").status() == 204 and post_limit(none, 5).status() == 201
  })
}

// ## Flows

test "the operator sees what enters a stretch in each hour, after the delays and losses above it" {
  with_server(() => {
    (north, south) = add_valley()
    _ = post_limit(main_canal, 1_500)
    _ = post_limit(main_canal, 1_499, march(5))
    _ = order_at_orchard(north, 5)
    _ = order(south, flats, march(5), 10_800)

    // Each order is rounded up by itself.
    for _ in 0..2 { _ = order(south, mill, march(4), 25) }

    on_main = get_flows(main_canal, march(4))
    expect hourly(on_main) == hours_of([(4, 1_000), (14, 1_500), (6, 500)])
    expect on_main.int_at("capacity") == 1_500
    expect get_flows(main_canal, march(5)).int_at("capacity") == 1_499
    on_branch = get_flows(branch, march(4))
    expect hourly(on_branch) == hours_of([(14, 0), (10, 900)])
    expect on_branch.json_at("capacity") == "null"
    expect hourly(get_flows(side, march(4))) == hours_of([(24, 4)])

    // A day that has passed still shows its flows.
    move_clock(each(0h, day * 9))
    expect hourly(get_flows(none, march(4))) == hours_of([(4, 1_004), (14, 1_504), (6, 504)])
  })
}

test "flows are the operator's, for any day and any stretch that exists" {
  with_server(() => {
    (north, _) = add_valley()
    for on_day in ["0000-01-01", "9999-12-31"] {
      expect hourly(get_flows(branch, on_day)) == hours_of([(24, 0)])
    }

    expect get_flows(4, march(4)).status() == 400
    expect north.get(each("/flows/2027-03-04", "/flows/2027-03-04?stretch_id=2")).status() == 403
  })
}

// ## A new order under a limit

test "an order is refused if it would overfill a stretch, until another is canceled" {
  with_server(() => {
    (north, south) = add_valley()
    _ = post_limit(main_canal, 1_500)
    expect order_at_orchard(north, 5).status() == 201
    expect_no_room(order(south, flats, march(5), 10_801))
    expect order(south, flats, march(5), 10_800).status() == 201
    expect_no_room(order(south, flats, march(5), 1))
    expect order(south, mill, march(4), 100_000).status() == 201

    expect north.delete("/orders/1").status() == 204
    expect order_at_flats(south, 5).status() == 201
  })
}

test "an order that's late or isn't covered is told that, and not that there's no room" {
  with_server(() => {
    (_, south) = add_valley()
    _ = post_limit(main_canal, 1_500)
    expect_refusal(order(south, flats, march(2), 100_000), "too_late")
    expect_refusal(order(south, flats, march(6), 300_000), "not_covered")
  })
}

test "a closure refuses just the orders that would enter its stretch on its days" {
  with_server(() => {
    (north, south) = add_valley()
    _ = post_limit(branch, 900)
    closure = post_limit(branch, 0, march(10), march(10)).int_at("id")
    for on_day in [9, 12] { expect order_at_orchard(north, on_day).status() == 201 }
    for on_day in [10, 11] { expect_no_room(order_at_orchard(north, on_day)) }
    expect order_at_flats(south, 10).status() == 201

    expect operator().delete("/limits/{closure}").status() == 204
    expect order_at_orchard(north, 10).status() == 201
    expect_no_room(order_at_orchard(north, 10))
  })
}

test "releases that share only their first and last hours still have to fit together" {
  with_server(() => {
    (north, south) = add_valley()
    _ = post_limit(each(none, main_canal), 1_999)
    _ = operator().patch("/stretches/2", `{"travel_hours":23}`)
    is_north_first = each(true, false)
    first = if is_north_first { order_at_orchard(north, 5) } else { order_at_flats(south, 5) }
    second = if is_north_first { order_at_flats(south, 5) } else { order_at_orchard(north, 5) }
    expect first.status() == 201
    expect_no_room(second)
  })
}

// ## A new limit over orders

test "a limit is refused while a waiting order wouldn't fit, and a started one runs on" {
  with_server(() => {
    (north, south) = add_valley()
    _ = order_at_orchard(north, 5)
    _ = order_at_flats(south, 5)
    expect_in_the_way(post_limit(main_canal, 1_999), 2)
    expect north.get("/limits").int_at("items.size") == 0

    go_to_march("03T19:00")
    expect_in_the_way(post_limit(main_canal, 1_999), 2)
    expect_in_the_way(post_limit(main_canal, 0), 2)
    expect south.delete("/orders/2").status() == 204
    expect post_limit(main_canal, 0).status() == 201

    on_main = get_flows(main_canal, march(4))
    expect hourly(on_main) == hours_of([(18, 1_000), (6, 0)]) and on_main.int_at("capacity") == 0
    expect hourly(schedule_on(4)) == hourly(on_main)
  })
}

test "an order stands in a limit's way until its release starts, however far off the stretch is" {
  with_server(() => {
    _ = order_at_orchard(add_valley().0, 5)
    place = each(none, branch)
    go_to_march("03T17:59")
    expect_in_the_way(post_limit(place, 899), 1)
    go_to_march("03T18:00")
    expect post_limit(place, 899).status() == 201
  })
}

test "a release that's in its last hour, and one that's far ahead, both count against a limit" {
  with_server(() => {
    (north, south) = add_valley()
    _ = operator().patch("/stretches/2", `{"travel_hours":23}`)
    _ = order_at_flats(south, 5)
    _ = order_at_orchard(north, 5)
    go_to_march("04T03:59")
    expect_in_the_way(post_limit(main_canal, 1_999), 1)

    expect order(south, mill, "9999-12-31", 25).status() == 201
    expect_in_the_way(post_limit(side, 1, "9999-12-31"), 3)
  })
}
