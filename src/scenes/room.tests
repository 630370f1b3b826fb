// The room that's shown at a gate, which is the largest order that it could have.
import json
import server/scenarios { day, move_clock }
import ../main { with_server }
import ./support/requests {
  change_order, column, enter_day, expect_refusal, get_flows, hourly, hours_of, march, operator,
  order, post_gate, post_limit, refusal_of, room_at, schedule_on, take_back,
}
import ./support/set_ups { add_valley, flats, main_canal, mill, orchard, order_at_orchard }

with main

test "a district is shown the room that the others' orders leave, as is the operator" {
  with_server(() => {
    (north, south) = add_valley()
    _ = post_limit(main_canal, 1_500)
    _ = order_at_orchard(north, 5)
    for client in [south, operator()] {
      expect client.get("/gates/2/room/2027-03-05").body
        == `{"volume":10800,"limited_by":"over_capacity"}`
    }

    expect north.get("/gates/2/room/2027-03-05").status() == 404
    expect operator().get("/gates/4/room/2027-03-05").status() == 404
    expect order(south, flats, march(5), 10_800).status() == 201
    expect north.delete("/orders/1").status() == 204
    expect room_at(south, flats, march(5)) == (21_600, "over_capacity")
  })
}

test "room is limited by time, then by water, and then by capacity" {
  with_server(() => {
    (_, south) = add_valley()
    expect room_at(south, flats, march(2)) == (0, "too_late")
    expect room_at(south, flats, march(6)) == (225_000, "not_covered")
    _ = post_limit(main_canal, 1_500)
    expect room_at(south, flats, "0000-01-01") == (0, "too_late")
    expect room_at(south, flats, march(6)) == (32_400, "over_capacity")
    expect order(south, flats, march(6), 1).status() == 201
    expect room_at(south, flats, march(6)) == (32_378, "over_capacity")

    // This leaves South 36,000, which is just what fits.
    expect order(south, mill, march(6), 213_998).status() == 201
    expect room_at(operator(), flats, "9999-12-31") == (32_400, "not_covered")
  })
}

test "an order that the schedule has cut keeps all of its room" {
  with_server(() => {
    (north, south) = add_valley()
    _ = post_limit(none, 1_200)
    _ = order_at_orchard(north, 5)
    expect room_at(south, mill, march(4)) == (4_800, "over_capacity")
    expect room_at(south, mill, march(5)) == (28_800, "over_capacity")
    expect order(south, mill, march(4), 4_800).status() == 201
    in_full = hours_of([(18, 1_200), (6, 200)])
    expect hourly(schedule_on(4)) == in_full
    expect hourly(get_flows(none, march(4))) == in_full

    move_clock(day)
    expect column(enter_day(march(1), "100.2"), "closing") == [10_000, 10_000]
    expect hourly(schedule_on(4))[0] == 423
    expect hourly(get_flows(none, march(4))) == in_full
    expect room_at(south, mill, march(4)) == (0, "over_capacity")
  })
}

test "with no room, a district is told just what an order would be" {
  with_server(() => {
    (north, _) = add_valley()
    is_closed = each(true, false)
    if is_closed { take_back("2027-02-28") }

    // No release is large enough to get through these, which comes before being late.
    for id in 4..8 {
      sieve = json.object().put("name", "Sieve {id}").put("upstream_id", id - 1)
      terms = `,"travel_hours":1,"seepage_percent":99.99}`
      expect operator().post("/stretches", sieve.finish().replace("}", terms)).status() == 201
    }

    gate_id = post_gate("Desert", 1, 7).int_at("id")
    code = if is_closed { "not_open" } else { "not_covered" }
    expect room_at(north, gate_id, march(1)) == (0, code)
    expect_refusal(order(north, gate_id, march(1), 1), code)
  })
}

test "a district that has its quota of orders has no room, and the others do" {
  set_time_limit(5m)
  with_server(() => {
    (north, south) = add_valley()
    expect refusal_of("""
      with placed as (insert into water_order
        (district_id, gate_id, day, volume, release_volume, release_day, release_hour)
        select 2, 3, '2027-03-09', 1, 1, '2027-03-09', 0 from generate_series(1, 10000) returning id)
      insert into draw select 2, id, 3, '2027-03-09', 0, 24, 1 from placed
      """)
      .is_empty()
    for client in [south, operator()] {
      expect room_at(client, mill, march(5)) == (0, "over_quota")
    }

    for client in [north, operator()] {
      expect room_at(client, orchard, march(5)) == (180_000, "not_covered")
    }

    // It can still change the orders that it has.
    expect change_order(south, 1, 5, march(5)).status() == 200
  })
}
