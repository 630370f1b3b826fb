// Stopping a release that's running.
import server/scenarios { kill, start }
import ../main { with_server }
import ./support/requests {
  change_order, column, correct_march_1, enter_day, expect_refusal, get_flows, go_to_march, hourly,
  hours_of, march, north_id, open_books, order, post_limit, refused, room_at, schedule_on, south_id,
  stated, stop_order, take_back,
}
import ./support/set_ups {
  add_valley_with_order, flats, main_canal, mill, order_at_orchard, refusal_of_order,
  run_two_short_releases,
}

with main

test "a district doesn't pay for the rest of a release that was shut off" {
  with_server(() => {
    (north, south) = add_valley_with_order()
    _ = order(south, mill, march(4), 24_000)
    go_to_march("03T19:30")
    before = north.get("/orders/1").body
    stopped = stop_order(1)
    expect stopped.status() == 200 and stopped.body == before.replace("}", `,"stopped_after":2}`)
    if each(false, true) {
      kill()
      start([])
    }

    expect north.get("/orders").json_at("items") == "[{stopped.body}]"
      and stated(north_id, "committed") == 2_000
    expect hourly(schedule_on(3)) == hours_of([(18, 0), (2, 1_000), (4, 0)])
    expect hourly(schedule_on(4)) == hours_of([(24, 1_000)])
    expect schedule_on(4, north).json_at("districts.0.releases")
      == `[{"gate_id":1,"from_hour":0,"until_hour":18,"ordered":18000,"volume":0}]`
    expect hourly(get_flows(main_canal, march(4))) == hours_of([(18, 1_000), (6, 0)])
    expect north.get("/deliveries/2027-03-05").int_at("items.0.ordered") == 17_280

    go_to_march("05T09:00")
    for on_day in [1, 2] { _ = enter_day(march(on_day), "105") }
    _ = enter_day(march(3), "104.98", outlet: 2_000)
    expect column(enter_day(march(4), "104.74", outlet: 24_000), "closing") == [248_000, 226_000]
    expect north.get("/districts/1/statement").int_at("available") == 248_000
  })
}

test "a stop leaves its water to the district's other orders, and a correction doesn't undo it" {
  with_server(() => {
    _ = run_two_short_releases()
    expect stated(south_id, "committed") == 42_000 and stated(south_id, "shortfall") == 6_000
    expect stop_order(1).int_at("stopped_after") == 12
    expect hourly(schedule_on(3)) == hours_of([(12, 1_500), (12, 1_000)])
    expect stated(south_id, "committed") == 30_000 and stated(south_id, "available") == 6_000
    expect refusal_of_order(6_001).contains("order_is_covered")
      and refusal_of_order(6_000).is_empty()

    go_to_march("03T15:30")
    correct_march_1("105")
    expect hourly(schedule_on(3)) == hours_of([(12, 1_500), (12, 1_000)])
  })
}

test "only the operator can stop a release, and only once, while it has hours to come" {
  with_server(() => {
    (north, _) = add_valley_with_order()
    for _ in 0..2 { _ = order_at_orchard(north, 5) }
    go_to_march("03T17:30")
    expect_refusal(refused(() => stop_order(1)), "not_running")
    go_to_march("03T18:30")
    expect refused(() => north.post("/orders/1/stop", "")).status() == 403
    expect stop_order(1).int_at("stopped_after") == 1
    expect_refusal(refused(() => stop_order(1)), "not_running")
    expect_refusal(change_order(north, 1, 72), "too_late")
    expect_refusal(north.delete("/orders/1"), "too_late")
    expect stop_order(99).status() == 404

    go_to_march("04T16:59")
    expect stop_order(3).int_at("stopped_after") == 23
    go_to_march("04T17:30")
    expect_refusal(stop_order(2), "not_running")
    expect hourly(schedule_on(4)) == hours_of([(17, 2_000), (1, 1_000), (6, 0)])
  })
}

test "a release can be stopped while the opening is taken back, and keeps its room" {
  with_server(() => {
    (_, south) = add_valley_with_order()
    _ = post_limit(main_canal, 1_500)
    go_to_march("03T23:30")
    take_back("2027-02-28")
    expect stop_order(1).int_at("stopped_after") == 6
    _ = open_books()
    expect [3, 4].map(on_day => hourly(schedule_on(on_day)).sum()) == [6_000, 0]
    expect room_at(south, flats, march(5)) == (10_800, "over_capacity")
  })
}
