// Stretches and gates, and what a changed stretch does to the orders below it.
import server/scenarios { day, move_clock }
import ../main { with_server }
import ./support/requests {
  column, enter_day, expect_in_the_way, expect_refusal, get_flows, go_to_march, hourly, hours_of,
  march, operator, order, post_gate, post_limit, release_of, room_at, schedule_on,
}
import ./support/set_ups {
  add_canals, add_everything, add_reservoir, add_valley, branch, main_canal, meadow, orchard,
  order_at_flats, order_at_orchard,
}

with main

test "the operator lays out the canals, and a district sees only its own gates" {
  with_server(() => {
    (north, _) = add_reservoir()
    add_canals()
    expect north.get("/stretches").int_at("items.size") == 3
    expect north.get("/gates").json_at("items")
      == `[{"id":1,"name":"Orchard","district_id":1,"stretch_id":3}]`

    expect post_gate("Lost", 3, 1).text_at("field") == "district_id"
    expect post_gate("Lost", 1, 4).text_at("field") == "stretch_id"
    feeds_itself = `{"name":"Loop","upstream_id":4,"travel_hours":1,"seepage_percent":1}`
    expect operator().post("/stretches", feeds_itself).text_at("field") == "upstream_id"

    expect operator().patch("/stretches/1", `{"seepage_percent":100}`).status() == 400
    expect operator().patch("/stretches/1", `{"upstream_id":3}`).status() == 400
    expect operator().patch("/stretches/1", `{"seepage_percent":12.5}`).status() == 200
    expect north.get("/stretches").json_at("items.0")
      == `{"id":1,"name":"Main","travel_hours":20,"seepage_percent":12.50}`
  })
}

// ## A changed stretch, and the orders' water and time

test "an order still arrives in full and on its day after a stretch above its gate changes" {
  with_server(() => {
    (north, south) = add_everything()
    _ = order(north, orchard, "2027-03-06", 720)
    _ = order(south, meadow, "2027-03-06", 900)
    slower = `{"travel_hours":44,"seepage_percent":25}`
    expect operator().patch("/stretches/1", slower).status() == 200
    expect release_of(1) == (1_200, "2027-03-03", 18) and release_of(2) == (1_200, "2027-03-04", 0)
    expect column(schedule_on(3), "left") == [2_700, 2_000]
    expect column(schedule_on(4), "left") == [1_800, 800]

    _ = operator().patch("/stretches/3", `{"travel_hours":0,"seepage_percent":0}`)
    expect release_of(1) == (960, "2027-03-04", 4) and release_of(2) == (1_200, "2027-03-04", 0)
    expect north.get("/districts/1/statement").int_at("committed") == 960
  })
}

test "a stretch can't be changed while that would leave an order late or uncovered" {
  with_server(() => {
    (_, south) = add_everything()
    _ = post_gate("Pasture", 2, 1)
    _ = order(south, meadow, "2027-03-03", 810)
    _ = order(south, 3, "2027-03-09", 810)

    // South could cover either order's extra loss, but not both.
    (change, code, id) =
      each((`{"travel_hours":35}`, "too_late", 1), (`{"seepage_percent":19.01}`, "not_covered", 2))
    refused = operator().patch("/stretches/1", change)
    expect_refusal(refused, code)
    expect refused.contains("order {id} ") and release_of(1) == (900, "2027-03-02", 0)
    expect south.get("/stretches").json_at("items.0").ends_with(`20,"seepage_percent":10.00}`)

    at_the_limit = `{"travel_hours":34,"seepage_percent":19}`
    expect operator().patch("/stretches/1", at_the_limit).status() == 200
    expect release_of(1) == (1_000, "2027-03-01", 10)
    expect operator().delete("/orders/{id}").status() == 204
    expect operator().patch("/stretches/1", change).status() == 200
  })
}

test "a release that has started stays as it is, and a shortfall only blocks a greater loss" {
  with_server(() => {
    (_, south) = add_everything()
    for on_day in ["2027-03-03", "2027-03-06"] { _ = order(south, meadow, on_day, 900) }
    move_clock(day)
    _ = enter_day("2027-03-01", "104")
    expect_refusal(operator().patch("/stretches/2", `{"seepage_percent":1}`), "not_covered")
    expect operator().patch("/stretches/2", `{"travel_hours":28}`).status() == 200
    expect operator().patch("/stretches/1", `{"seepage_percent":0}`).status() == 200
    expect release_of(1) == (1_000, "2027-03-02", 0) and release_of(2) == (900, "2027-03-04", 0)
  })
}

test "a release gets new terms until the hour that it starts" {
  with_server(() => {
    _ = order(add_everything().0, orchard, "2027-03-03", 720)
    move_clock(8h + 59m)
    expect operator().patch("/stretches/3", `{"seepage_percent":0}`).status() == 200
    expect release_of(1) == (800, "2027-03-01", 18)
    move_clock(1m)
    expect operator().patch("/stretches/3", `{"seepage_percent":50}`).status() == 200
    expect release_of(1) == (800, "2027-03-01", 18)
  })
}

// ## A changed stretch, and the orders' room

test "a stretch can't be changed while that would leave an order without room" {
  with_server(() => {
    (north, south) = add_valley()
    _ = post_limit(main_canal, 1_500)
    _ = order_at_orchard(north, 6)
    _ = order_at_flats(south, 4)
    before = ["/stretches", "/orders"].map(path => operator().get(path).body)
    expect_in_the_way(operator().patch("/stretches/2", `{"travel_hours":25}`), 2)
    expect_in_the_way(operator().patch("/stretches/2", `{"seepage_percent":50}`), 1)

    // Neither of these would fit either.
    late = `{"travel_hours":200,"seepage_percent":50}`
    expect_refusal(operator().patch("/stretches/2", late), "too_late")
    expect_refusal(operator().patch("/stretches/2", `{"seepage_percent":99}`), "not_covered")
    expect ["/stretches", "/orders"].map(path => operator().get(path).body) == before

    expect operator().patch("/stretches/2", `{"travel_hours":24}`).status() == 200
    expect hourly(get_flows(main_canal, march(4))) == hours_of([(24, 1_000)])
  })
}

test "a started release counts by the stretches' present terms, and doesn't stop them changing" {
  with_server(() => {
    (north, _) = add_valley()
    _ = post_limit(branch, 900)
    _ = order_at_orchard(north, 5)
    go_to_march("03T19:00")
    lined = `{"travel_hours":22,"seepage_percent":0}`
    expect operator().patch("/stretches/1", lined).status() == 200
    expect hourly(get_flows(branch, march(4))) == hours_of([(16, 0), (8, 1_000)])
    expect room_at(north, orchard, march(6)) == (0, "over_capacity")
    expect room_at(north, orchard, march(7)) == (17_280, "over_capacity")
  })
}
