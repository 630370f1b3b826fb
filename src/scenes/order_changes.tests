// Changing an order's volume or its day.
import server/scenarios { day, move_clock }
import ../main { with_server }
import ./support/requests {
  change_order, enter_day, expect_in_the_way, expect_no_room, expect_refusal, get_flows,
  go_to_march, hourly, hours_of, march, north_id, operator, order, post_limit, refused, release_of,
  room_at, schedule_on, stated, take_back,
}
import ./support/set_ups {
  add_valley_with_order, branch, flats, main_canal, orchard, order_at_flats, order_at_orchard,
}

with main

test "a changed order keeps its id, and the statement, schedule and deliveries follow it" {
  with_server(() => {
    (north, _) = add_valley_with_order()
    halved = change_order(north, 1, 8_640)
    expect halved.status() == 200 and north.get("/orders/1").body == halved.body
    expect halved.body
      == `{"id":1,"district_id":1,"gate_id":1,"day":"2027-03-05","volume":8640,`
        + `"loss":3360,"release_volume":12000,"release_day":"2027-03-03","release_hour":18}`
    expect stated(north_id, "committed") == 12_000
      and hourly(schedule_on(4)) == hours_of([(18, 500), (6, 0)])

    expect change_order(north, 1, on_day: march(7)).int_at("volume") == 8_640
    expect release_of(1) == (12_000, march(5), 18)
    expect schedule_on(4, north).int_at("districts.0.releases.size") == 0
    expect hourly(schedule_on(6)) == hours_of([(18, 500), (6, 0)])
    expect hourly(get_flows(main_canal, march(6))) == hourly(schedule_on(6))
    for (on_day, volume) in [(5, 0), (7, 8_640)] {
      expect north.get("/deliveries/{march(on_day)}").int_at("items.0.ordered") == volume
    }
  })
}

test "only an order's district can change it, and only while it and the books are there" {
  with_server(() => {
    (north, south) = add_valley_with_order()
    for volume in [8_640, 0] {
      others = refused(() => change_order(south, 1, volume))
      expect others.status() == 404 and others.body == change_order(south, 9, volume).body
    }

    expect refused(() => change_order(operator(), 1, 8_640)).status() == 403
    take_back("2027-02-28")
    expect_refusal(refused(() => change_order(north, 1, 8_640, march(2))), "not_open")
    expect north.delete("/orders/1").status() == 204
    expect change_order(north, 1, 8_640).status() == 404
  })
}

test "a change takes just a volume and a day that a new order could have" {
  with_server(() => {
    (north, _) = add_valley_with_order()
    for body in [
      `{"volume":0}`,
      `{"volume":-1}`,
      `{"volume":1.5}`,
      `{"volume":"9"}`,
      `{"volume":null}`,
      `{"volume":1000000000001}`,
      `{"volume":9,"volume":8}`,
      `{"day":"2027-02-30"}`,
      `{"day":20270307}`,
      `{"day":null}`,
      `{"gate_id":1}`,
      `{"gate_id":null}`,
      `{"volume":9,"release_volume":9}`,
      "[]",
      "null",
      "",
    ] {
      expect refused(() => north.patch("/orders/1", body)).status() == 400
    }
  })
}

// ## Its water and time

test "a change needs water and time, and the order doesn't count against itself" {
  with_server(() => {
    (north, _) = add_valley_with_order()
    too_much = refused(() => change_order(north, 1, 180_001))
    expect_refusal(too_much, "not_covered")
    expect too_much.contains("more than the 250000 ")
    expect_refusal(refused(() => change_order(north, 1, on_day: march(2))), "too_late")
    expect_refusal(refused(() => change_order(north, 1, 180_001, "0000-01-01")), "too_late")

    expect change_order(north, 1, 180_000, march(4)).status() == 200
    expect release_of(1) == (250_000, march(2), 18)
    expect change_order(north, 1, on_day: "9999-12-31").status() == 200
    expect north.patch("/orders/1", "\{\}").body == north.get("/orders/1").body
  })
}

test "a district that's short can lower or move an order, and can't raise it" {
  with_server(() => {
    (north, _) = add_valley_with_order()
    _ = order_at_orchard(north, 7)
    move_clock(day)
    _ = enter_day(march(1), "100.2")
    expect stated(north_id, "share") == 10_000 and stated(north_id, "shortfall") == 38_000

    expect change_order(north, 2, 8_640).status() == 200
    expect change_order(north, 2, on_day: march(9)).status() == 200
    expect stated(north_id, "shortfall") == 26_000
    expect_refusal(refused(() => change_order(north, 2, 8_641)), "not_covered")

    // The water goes to whichever release is now the earliest.
    expect change_order(north, 2, 3_600, march(4)).status() == 200
    expect [2, 3, 4].map(on_day => hourly(schedule_on(on_day)).sum()) == [1_250, 8_750, 0]
  })
}

test "an order can be changed until its release starts, and then not even to a later day" {
  with_server(() => {
    (north, _) = add_valley_with_order()
    go_to_march("03T17:59")
    expect change_order(north, 1, 8_640).status() == 200
    go_to_march(each("03T18:00", "04T09:00", "06T09:00"))
    expect_refusal(refused(() => change_order(north, 1, 72)), "too_late")
    expect_refusal(refused(() => change_order(north, 1, on_day: march(9))), "too_late")
  })
}

test "a release that has started can't start again, though a faster canal would leave time" {
  with_server(() => {
    (north, _) = add_valley_with_order()
    go_to_march("03T19:00")
    expect operator().patch("/stretches/2", `{"travel_hours":0}`).status() == 200
    expect_refusal(refused(() => change_order(north, 1, 8_640)), "too_late")
  })
}

// ## Its room

test "a change can use its order's own room and no other's, and doesn't make the order newer" {
  with_server(() => {
    (north, south) = add_valley_with_order()
    _ = post_limit(main_canal, 1_500)
    expect order(south, flats, march(5), 10_800).status() == 201
    expect_no_room(refused(() => change_order(north, 1, 17_281)))
    expect_refusal(refused(() => change_order(north, 1, 180_001)), "not_covered")

    expect change_order(north, 1, 8_640).status() == 200
    expect room_at(south, flats, march(5)) == (10_800, "over_capacity")
    expect room_at(north, orchard, march(5)) == (8_640, "over_capacity")
    expect change_order(north, 1, 17_280).status() == 200
    expect_in_the_way(post_limit(main_canal, 1_499), 2)
  })
}

test "an order that's moved frees its room, and one that can't be moved keeps it" {
  with_server(() => {
    (north, south) = add_valley_with_order()
    _ = post_limit(main_canal, 1_000)
    expect order_at_flats(south, 8).status() == 201
    expect_no_room(refused(() => change_order(north, 1, on_day: march(8))))
    expect room_at(south, flats, march(5)) == (0, "over_capacity")

    expect change_order(north, 1, on_day: march(7)).status() == 200
    expect room_at(south, flats, march(5)) == (21_600, "over_capacity")
  })
}

test "a change counts its district's other orders, even one at the same gate on the same day" {
  with_server(() => {
    (north, _) = add_valley_with_order()
    _ = post_limit(branch, 1_800)
    expect order_at_orchard(north, 5).status() == 201
    id = each(1, 2)
    expect_no_room(refused(() => change_order(north, id, 17_281)))
    expect change_order(north, id, 17_279).status() == 200
  })
}
