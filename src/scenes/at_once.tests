// Requests that are sent at the same time, whatever their routes.
import tasks
import server/scenarios { Reply, day, move_clock }
import ../main { with_server }
import ./support/requests {
  change_order, column, enter_day, expect_no_room, expect_refusal, get_flows, go_to_march, hourly,
  hours_of, march, north_id, open_books, operator, order, post_limit, release_of, schedule_on,
  south_id, stated, stop_order,
}
import ./support/set_ups {
  add_everything, add_low_south, add_reservoir, add_valley, add_valley_with_order, main_canal,
  meadow, mill, orchard, order_at_flats, order_at_orchard, run_two_short_releases,
}

with main

fn at_once(first: fn() -> Reply, second: fn() -> Reply) -> List<Reply> {
  simulate(only: [], () => tasks.map_index(2, i => if i == 0 { first() } else { second() }))
}

// ## The books

test "a day that's entered twice at once is only booked once" {
  with_server(() => {
    _ = add_reservoir()
    _ = open_books("2027-02-27")
    replies = at_once(
      () => enter_day("2027-02-28", "106", inflow: 1_000),
      () => enter_day("2027-02-28", "106", inflow: 1_000),
    )

    expect replies.map(reply => reply.status()).sorted() == [201, 409]
    expect column(operator().get("/days/2027-02-28"), "closing") == [3_600, 2_400]
  })
}

test "an order that's placed as a day is entered is judged before it or after it" {
  with_server(() => {
    (_, south) = add_everything()
    move_clock(day)
    replies = at_once(
      () => enter_day("2027-03-01", "104.5"),
      () => order(south, meadow, "2027-03-05", 1_800),
    )

    expect column(replies[0], "closing") == [2_700, 1_800]
    if replies[1].status() != 201 { expect_refusal(replies[1], "not_covered") }
    expect schedule_on(4).int_at("total") == if replies[1].status() == 201 { 1_800 } else { 0 }
  })
}

test "a correction, a cancellation and a reading at once agree on the hours that have begun" {
  with_server(() => {
    south = add_low_south()
    for on_day in ["2027-03-02", "2027-03-03"] { _ = order(south, meadow, on_day, 2_400) }
    go_to_march("02T11:30")
    _ = simulate(only: [], () => tasks.map_index(3, i => match i {
      0 => expect enter_day("2027-03-01", "101.875").status() == 201
      1 => expect south.delete("/orders/2").status() == 204
      else => expect hourly(schedule_on(2))[..12] == hours_of([(12, 100)])
    }))

    expect hourly(schedule_on(2)) == hours_of([(12, 100), (12, 50)])
  })
}

test "stops, a correction and an order at once agree on what was stopped" {
  with_server(() => {
    south = run_two_short_releases()
    statuses = simulate(only: [], () => tasks.map_index(4, i => match i {
      0 | 1 => stop_order(1).status()
      2 => enter_day(march(2), "100.72").status()
      else => order(south, mill, march(4), 6_000).status()
    }))

    expect statuses[..2].sorted() == [200, 409] and statuses[2] == 201 and statuses[3] is 201 | 409
    expect hourly(schedule_on(3)) == hours_of([(12, 1_500), (12, 1_000)])
    expect stated(south_id, "available") == if statuses[3] == 201 { 0 } else { 6_000 }
  })
}

// ## The same water

test "orders that are placed at once can't spend the same water" {
  with_server(() => {
    (north, _) = add_everything()
    statuses = tasks.map_index(5, _ => order(north, orchard, "2027-03-04", 720).status())
    expect statuses.sorted() == [201, 201, 201, 409, 409]
  })
}

test "a district's requests at once can't spend the same water" {
  with_server(() => {
    (north, _) = add_valley_with_order()
    _ = order_at_orchard(north, 7)
    is_new_order = each(true, false)
    replies = at_once(
      () => change_order(north, 1, 125_280),
      () => {
        if is_new_order { return order(north, orchard, march(9), 108_000) }
        change_order(north, 2, 125_280)
      },
    )

    expect replies.count(reply => reply.contains("not_covered")) == 1
    expect stated(north_id, "committed") == 198_000
  })
}

// ## The same room

test "districts that order at once can't take the same room, and aren't told who did" {
  with_server(() => {
    (north, south) = add_valley()
    _ = post_limit(main_canal, 1_500)
    replies = at_once(() => order_at_orchard(north, 5), () => order_at_flats(south, 5))
    expect replies.map(reply => reply.status()).sorted() == [201, 409]
    expect replies.any(reply => {
      reply.body == `{"error":"there isn't room for that much on the way","code":"over_capacity"}`
    })

    expect operator().get("/orders").int_at("items.size") == 1
  })
}

test "districts that change their orders at once can't take the same room" {
  with_server(() => {
    (north, south) = add_valley_with_order()
    _ = post_limit(main_canal, 2_500)
    _ = order_at_flats(south, 5)
    before = [1, 2].map(id => operator().get("/orders/{id}").body)
    replies = at_once(() => change_order(north, 1, 25_920), () => change_order(south, 2, 32_400))

    expect replies.map(reply => reply.status()).sorted() == [200, 409]
    lost = if replies[0].status() == 409 { 0 } else { 1 }
    expect replies[lost].body
      == `{"error":"there isn't room for that much on the way","code":"over_capacity"}`
    expect operator().get("/orders/{lost + 1}").body == before[lost]
    expect hourly(get_flows(main_canal, march(4)))[4..18] == List.filled(14, 2_500)
  })
}

test "nobody can take an order's room while it's being changed" {
  with_server(() => {
    (north, south) = add_valley_with_order()
    _ = post_limit(main_canal, 1_000)
    replies = at_once(() => change_order(north, 1, 8_640), () => order_at_flats(south, 5))
    expect replies[0].status() == 200
    expect_no_room(replies[1])
  })
}

test "of an order and a change at once that can't both fit, just one is saved" {
  with_server(() => {
    (north, south) = add_valley()
    _ = order_at_orchard(north, 6)
    is_new_limit = each(true, false)
    if not is_new_limit { _ = post_limit(main_canal, 1_500) }
    replies = at_once(
      () => order_at_flats(south, if is_new_limit { 6 } else { 4 }),
      () => {
        if is_new_limit { return post_limit(main_canal, 1_500) }
        operator().patch("/stretches/2", `{"travel_hours":25}`)
      },
    )

    refusals = replies.filter(reply => reply.status() >= 300)
    expect refusals.size == 1
    expect_no_room(refusals[0])
  })
}

test "of a change to an order and a limit at once that can't both hold, just one is saved" {
  with_server(() => {
    (north, _) = add_valley_with_order()
    replies = at_once(() => change_order(north, 1, 25_920), () => post_limit(main_canal, 1_000))
    refusals = replies.filter(reply => reply.status() >= 300)
    expect refusals.size == 1
    expect_no_room(refusals[0])
  })
}

// ## The same order or canal

test "an order that's placed as its stretch changes goes by the new terms" {
  with_server(() => {
    (_, south) = add_everything()
    replies = at_once(
      () => order(south, meadow, "2027-03-06", 900),
      () => operator().patch("/stretches/1", `{"travel_hours":44,"seepage_percent":25}`),
    )

    expect replies.map(reply => reply.status()) == [201, 200]
    expect column(schedule_on(4), "left") == [3_000, 800]
  })
}

test "a change loses no other change that's made at once, to its order or to its canal" {
  with_server(() => {
    (north, _) = add_valley_with_order()
    is_to_canal = each(true, false)
    replies = at_once(
      () => change_order(north, 1, 8_640),
      () => {
        if is_to_canal {
          return operator().patch("/stretches/2", `{"travel_hours":34}`)
        }

        change_order(north, 1, on_day: march(4))
      },
    )

    expect replies.all(reply => reply.status() == 200)
    expect release_of(1) == (12_000, march(2), 18) and stated(north_id, "committed") == 12_000
  })
}

test "an order that's canceled as it's changed is gone" {
  with_server(() => {
    (north, _) = add_valley_with_order()
    replies = at_once(() => change_order(north, 1, 8_640), () => operator().delete("/orders/1"))
    expect replies[0].status() is 200 | 404 and replies[1].status() == 204
    expect north.get("/orders/1").status() == 404 and stated(north_id, "committed") == 0
  })
}
