// The survey, the opening, and the days that are entered after it.
import server/scenarios { Reply, day, kill, move_clock, start }
import ../main { with_server }
import ./support/requests {
  add_district, change_order, column, enter_day, expect_refusal, go_to_march, march, north_id,
  open_books, open_with_shares, operator, south_id, stated, survey_body, take_back,
}
import ./support/set_ups {
  add_equal_districts, add_low_south, add_reservoir, add_valley, add_valley_with_order,
  order_at_orchard,
}

with main

// ## The survey

test "the operator replaces the survey, with one that rises" {
  with_server(() => {
    north = add_district("North", 600)
    first = `{"points":[{"level":-1,"volume":0},{"level":1,"volume":9},{"level":2.5,"volume":50}]}`
    expect operator().put("/survey", first).status() == 204
    expect operator().put("/survey", survey_body).status() == 204
    expect operator().put("/survey", first.replace("50", "8")).status() == 400
    expect north.put("/survey", first).status() == 403
    expect north.get("/survey").body == survey_body
  })
}

test "a new survey's change in volume is booked with the next day, and leaves earlier days alone" {
  with_server(() => {
    _ = add_valley()
    expect operator().put("/survey", survey_body.replace("10000", "900000")).status() == 204
    go_to_march("02T09:00")
    report = enter_day(march(1), "105")
    expect report.int_at("stored") == 450_000 and report.int_at("evaporation") == 50_000
    expect column(report, "closing") == [225_000, 225_000]
    expect operator().get("/days/2027-02-28").int_at("stored") == 500_000
  })
}

// ## The opening

test "the books open once, with the water divided by space" {
  with_server(() => {
    expect_refusal(open_books(), "no_survey")
    _ = operator().put("/survey", survey_body)
    expect_refusal(open_books(), "no_districts")
    (_, south) = add_reservoir()
    expect_refusal(open_books(level: "110.001"), "outside_survey", 400)
    expect column(open_books(level: "105.001"), "closing") == [3_001, 2_000]
    expect_refusal(open_books(), "already_open")

    seen = south.get("/days/2027-02-28")
    expect seen.int_at("stored") == 5_001 and column(seen, "closing") == [2_000]
    expect south.get("/days/2027-02-27").status() == 404
  })
}

test "the books can open with given shares, if they add up" {
  with_server(() => {
    _ = add_reservoir()
    _ = add_district("West", 100)
    body = `{"day":"2027-02-28","level":105,"shares":[`
      + `{"district_id":3,"volume":4000},{"district_id":1,"volume":1000}]}`
    for (right, wrong) in [("4000", "4001"), (`id":3`, `id":1`), (`id":3`, `id":4`)] {
      expect operator().post("/opening", body.replace(right, wrong)).status() == 400
    }

    expect column(operator().post("/opening", body), "closing") == [1_000, 0, 4_000]
  })
}

fn expect_not_open(reply: Reply, message: Str) {
  expect_refusal(reply, "not_open")
  expect reply.text_at("error") == message
}

test "while the opening is taken back, only what needs a share is refused" {
  with_server(() => {
    (north, _) = add_valley_with_order()
    take_back("2027-02-28")
    slower = `{"travel_hours":11}`
    for reply in [operator().patch("/stretches/2", slower), enter_day(march(1), "105")] {
      expect_not_open(reply, "open the books first")
    }

    for reply in [
      order_at_orchard(north, 5),
      change_order(north, 1, 8_640),
      north.get("/districts/1/statement"),
    ] {
      expect_not_open(reply, "the books aren't open yet")
    }

    expect operator().patch("/stretches/2", `{"name":"Spur"}`).status() == 200
    expect operator().patch("/stretches/3", slower).status() == 200
    expect north.delete("/orders/1").status() == 204
    expect operator().patch("/stretches/2", slower).status() == 200
  })
}

// ## Entering days

test "a day ends by the dam's clock" {
  with_server(() => {
    _ = add_reservoir()
    expect_refusal(open_books("2027-03-01"), "too_early")
    kill()
    start(["UTC_OFFSET=-10:00"])
    expect_refusal(open_books("2027-02-28"), "too_early")
    expect open_books("2027-02-27").status() == 201
  })
}

test "days are entered in order, and taken back in reverse" {
  with_server(() => {
    (north, _) = add_reservoir()
    expect_refusal(enter_day("2027-02-27", "104"), "not_open")
    _ = open_books("2027-02-26")
    expect_refusal(enter_day(each("2027-02-26", "2027-02-28"), "104"), "out_of_order")
    expect enter_day("2027-02-27", "104").status() == 201
    expect enter_day("2027-02-28", "101").status() == 201
    expect_refusal(enter_day("2027-03-01", "101"), "too_early")

    expect_refusal(operator().delete("/days/2027-02-27"), "not_last")
    expect north.delete("/days/2027-02-28").status() == 403
    expect operator().delete("/days/2027-02-28").status() == 204
    expect operator().delete("/days/2027-02-28").status() == 404
    expect column(enter_day("2027-02-28", "103"), "closing") == [1_800, 1_200]
    expect north.get("/days").int_at("items.size") == 3
    expect north.get("/days?limit=1").int_at("items.0.stored") == 3_000
  })
}

// ## Dividing a day's water

test "a day's inflow, evaporation and overflow are divided among the owners" {
  with_server(() => {
    _ = add_reservoir()
    _ = open_with_shares([(north_id, 4_000), (south_id, 5_000)], "2027-02-25", "109")

    wet = enter_day("2027-02-26", "109.4", inflow: 1_000, spillway: 500)
    expect wet.int_at("stored") == 9_400 and wet.int_at("evaporation") == 100
    expect column(wet, "inflow") == [600, 400] and column(wet, "evaporation") == [46, 54]
    expect column(wet, "overflow") == [0, 500] and column(wet, "closing") == [4_554, 4_846]
    expect operator().get("/days/2027-02-26").body == wet.body

    // A new district starts with nothing, and gets its part of the inflow from that day on.
    _ = add_district("West", 10_000)
    for on_day in ["2027-02-27", "2027-02-28"] {
      expect column(enter_day(on_day, "109.4"), "closing") == [4_554, 4_846]
    }

    move_clock(day)
    rainy = enter_day("2027-03-01", "109.6", inflow: 100)
    expect rainy.int_at("gain") == 100 and column(rainy, "closing") == [4_632, 4_917, 51]
  })
}

test "a gauge that reads low and then right leaves each district with what it had" {
  with_server(() => {
    _ = add_low_south()
    move_clock(day * 3)
    expect column(enter_day("2027-03-01", "104.9"), "closing") == [44_296, 4_704]
    expect column(enter_day("2027-03-02", "105"), "closing") == [45_200, 4_800]

    wet = enter_day("2027-03-03", "106.6", inflow: 10_000)
    expect wet.int_at("gain") == 6_000 and column(wet, "inflow") == [10_020, 5_980]
    expect column(wet, "closing") == [55_220, 10_780]
  })
}

test "a gain goes by space if nobody holds any water" {
  with_server(() => {
    _ = add_equal_districts()
    _ = open_books(level: "100")
    move_clock(day)
    expect column(enter_day("2027-03-01", "100.1"), "closing") == [500, 500]
  })
}

test "a new space moves no water, but counts for an old day that's entered again" {
  with_server(() => {
    _ = add_valley()
    go_to_march("02T09:00")
    expect column(enter_day(march(1), "106", inflow: 100_000), "closing") == [300_000, 300_000]
    expect operator().patch("/districts/1", `{"space":100000}`).status() == 200
    expect stated(north_id, "share") == 300_000 and stated(north_id, "above_space") == 200_000

    take_back(march(1))
    expect column(enter_day(march(1), "106", inflow: 100_000), "closing") == [266_667, 333_333]
  })
}
