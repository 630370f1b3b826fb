// What holds when the dam's clock is set back, whatever the route.
import server/scenarios { day, move_clock }
import ../main { with_server }
import ./support/requests {
  change_order, column, correct_march_1, enter_day, expect_in_the_way, expect_no_room,
  expect_refusal, go_to_march, hourly, hours_of, march, north_id, operator, order, post_limit,
  refused, schedule_on, south_id, stated, stop_order,
}
import ./support/set_ups {
  add_everything, add_low_south, add_valley, add_valley_with_order, enter_march_1_late, main_canal,
  meadow, mill, orchard, order_at_orchard, side,
}

with main

// ## The books

test "a day in the books is closed to orders and cancellations, even if the clock goes back" {
  with_server(() => {
    (_, south) = add_everything()
    _ = order(south, meadow, "2027-03-03", 90)
    move_clock(day * 2)
    for on_day in ["2027-03-01", "2027-03-02"] { expect enter_day(on_day, "105").status() == 201 }
    move_clock(day * -2)
    expect_refusal(south.delete("/orders/1"), "too_late")
    expect_refusal(order(south, meadow, "2027-03-03", 90), "too_late")
    expect order(south, meadow, "2027-03-04", 90).status() == 201
  })
}

test "an order that's in the books can't be changed, even if the clock goes back" {
  with_server(() => {
    (north, _) = add_valley_with_order()
    go_to_march("04T09:00")
    for on_day in 1..=3 { expect enter_day(march(on_day), "105").status() == 201 }
    go_to_march("01T09:00")
    expect_refusal(refused(() => change_order(north, 1, on_day: march(9))), "too_late")
  })
}

test "a correction doesn't reach back past the last one, if the clock is set back that day" {
  with_server(() => {
    enter_march_1_late()
    go_to_march("02T05:30")
    correct_march_1("100")
    expect hourly(schedule_on(2)) == hours_of([(8, 200), (16, 0)])
  })
}

test "the books and the schedule carry on after a day is entered by a clock that's days ahead" {
  with_server(() => {
    south = add_low_south()
    go_to_march("04T09:00")
    _ = enter_day("2027-03-01", "105")
    go_to_march("02T09:00")
    expect order(south, meadow, "2027-03-03", 2_400).status() == 201

    // The next change comes either before the clock is back where it was, or after.
    is_sooner = each(true, false)
    go_to_march(if is_sooner { "03T11:30" } else { "05T00:00" })
    expect enter_day("2027-03-02", "101.25").status() == 201
    sent = if is_sooner { 1_200 } else { 2_400 }
    expect schedule_on(3).int_at("total") == sent

    go_to_march("05T00:00")
    report = enter_day("2027-03-03", "102", inflow: 10_000, outlet: sent)
    expect column(report, "released") == [0, sent] and column(report, "unordered") == [0, 0]
  })
}

test "an order that's placed while the clock is set back stays committed once it has run" {
  with_server(() => {
    (_, south) = add_valley()
    go_to_march("04T09:00")
    _ = enter_day(march(1), "105")
    go_to_march("02T09:00")
    expect order(south, mill, march(3), 240_000).status() == 201
    go_to_march(each("02T10:00", "03T12:00", "05T09:00"))
    expect stated(south_id, "committed") == 240_000
    expect_refusal(order(south, mill, march(9), 10_001), "not_covered")
  })
}

// ## Limits

test "if the clock is set back to before a breach, its order stands in any limit's way again" {
  with_server(() => {
    _ = order_at_orchard(add_valley().0, 5)
    go_to_march("03T19:00")
    expect post_limit(main_canal, 0).status() == 201
    go_to_march("03T17:00")
    expect_in_the_way(post_limit(side, 5), 1)
    expect operator().delete("/orders/1").status() == 204 and post_limit(side, 5).status() == 201
  })
}

test "if the clock is set back to before a breach, its order can only be changed to fit" {
  with_server(() => {
    (north, _) = add_valley_with_order()
    go_to_march("03T19:00")
    expect post_limit(main_canal, 500).status() == 201
    go_to_march("03T17:00")
    expect_no_room(refused(() => change_order(north, 1, 8_641)))
    expect change_order(north, 1, 8_640).status() == 200
  })
}

// ## Stops

test "a stop is for good, even if the clock is set back and the books or the canal then change" {
  with_server(() => {
    (north, _) = add_valley_with_order()
    go_to_march("04T05:30")
    stopped = stop_order(1).body
    go_to_march(each("04T01:30", "03T19:30", "02T09:00"))
    expect enter_day(march(1), "105").status() == 201
    expect operator().patch("/stretches/2", `{"travel_hours":0}`).status() == 200
    expect_refusal(stop_order(1), "not_running")
    expect_refusal(change_order(north, 1, 72), "too_late")
    expect_refusal(north.delete("/orders/1"), "too_late")

    expect north.get("/orders/1").body == stopped and stated(north_id, "committed") == 12_000
    expect hourly(schedule_on(4)) == hours_of([(6, 1_000), (18, 0)])
    expect schedule_on(9, north).int_at("districts.0.left") == 238_000
    expect order(north, orchard, march(9), 171_360).int_at("release_volume") == 238_000
  })
}

test "a stop doesn't reach back past a correction, if the clock is set back that day" {
  with_server(() => {
    _ = add_valley_with_order()
    go_to_march("03T21:30")
    _ = enter_day(march(1), "105")
    go_to_march("03T19:30")
    expect stop_order(1).int_at("stopped_after") == 4 and stated(north_id, "committed") == 4_000
    expect hourly(schedule_on(3)) == hours_of([(18, 0), (4, 1_000), (2, 0)])
  })
}
