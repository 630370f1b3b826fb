// What the schedule does when a day is entered late, taken back or corrected.
import server/scenarios { TestClient, day, kill, move_clock, start }
import ../main { with_server }
import ./support/requests {
  add_district, column, correct_march_1, enter_day, expect_refusal, go_to_march, hourly, hours_of,
  open_books, open_with_shares, operator, order, schedule_on, survey_body, take_back,
}
import ./support/set_ups {
  add_canals, add_everything, add_low_south, enter_march_1_late, low_south_shares, meadow, orchard,
  order_all_of_souths_water,
}

with main

// On March 2, South's order draws all of its 2,000, and North's draws 250. It's now that day.
fn order_for_march_2() -> (TestClient, TestClient) {
  (north, south) = add_everything()
  expect order(south, meadow, "2027-03-03", 1_800).status() == 201
  expect order(north, orchard, "2027-03-04", 720).status() == 201
  move_clock(day)
  (north, south)
}

// ## Forecasts

test "the outlet has a schedule before yesterday is entered" {
  with_server(() => {
    order_all_of_souths_water()
    go_to_march("02T01:30")
    plan = schedule_on(2)
    expect plan.status() == 200 and plan.json_at("is_forecast") == "true"
    expect hourly(plan) == hours_of([(24, 200)])
  })
}

test "a day's schedule is a forecast until the day before is entered" {
  with_server(() => {
    _ = operator().put("/survey", survey_body.replace("10000", "50000000"))
    (_, south) = (add_district("North", 45_000_000), add_district("South", 1_000_000))
    add_canals()
    expect column(open_books(level: "109.2"), "closing") == [45_000_000, 1_000_000]
    expect order(south, meadow, "2027-03-04", 900_000).int_at("release_volume") == 1_000_000

    // It's 23:59 on March 2.
    move_clock(day + 14h + 59m)
    forecast = schedule_on(3)
    expect forecast.json_at("is_forecast") == "true" and forecast.int_at("total") == 1_000_000

    // 50,000 evaporates each day, so South no longer has that much.
    move_clock(1m)
    for (on_day, level) in [("2027-03-01", "109.19"), ("2027-03-02", "109.18")] {
      for client in [operator(), south] {
        expect schedule_on(3, client).json_at("is_forecast") == "true"
      }

      expect enter_day(on_day, level).int_at("evaporation") == 50_000
    }

    plan = schedule_on(3)
    expect plan.json_at("is_forecast") == "false" and plan.int_at("total") == 997_826
    move_clock(day)
    report = enter_day("2027-03-03", "108.97", outlet: 997_826)
    expect column(report, "released") == [0, 997_826] and column(report, "unordered") == [0, 0]
  })
}

test "a forecast that ran is charged for, though nobody asked to see it" {
  with_server(() => {
    order_all_of_souths_water()
    go_to_march("03T09:00")
    _ = enter_day("2027-03-01", "103.75")
    report = enter_day("2027-03-02", "103.67", inflow: 4_000, outlet: 4_800)
    expect column(report, "released") == [0, 4_800] and column(report, "closing") == [35_900, 800]
    expect hourly(schedule_on(2)) == hours_of([(24, 200)])
  })
}

test "a day that ran by a forecast is charged by it, whatever the day before turns out to be" {
  with_server(() => {
    _ = order(add_everything().1, meadow, "2027-03-04", 1_800)
    move_clock(day * 2)
    _ = enter_day("2027-03-01", "104")
    move_clock(day)
    _ = enter_day("2027-03-02", "105", inflow: 1_000)
    report = enter_day("2027-03-03", "103", outlet: 2_000)
    expect column(report, "released") == [0, 1_600] and column(report, "unordered") == [353, 47]
  })
}

// ## Days that are entered late

test "a day that's entered late cuts only the hours to come" {
  with_server(() => {
    enter_march_1_late()
    kill()
    start([])
    plan = schedule_on(2)
    expect plan.json_at("is_forecast") == "false"
      and hourly(plan) == hours_of([(8, 200), (16, 125)])
    expect plan.json_at("districts.1.releases")
      == `[{"gate_id":2,"from_hour":0,"until_hour":24,"ordered":4800,"volume":3600}]`

    go_to_march("03T00:00")
    expect column(enter_day("2027-03-02", "103.39", outlet: 3_600), "closing") == [33_900, 0]
  })
}

test "what's left for the hours to come counts all that was sent since the last day entered" {
  with_server(() => {
    south = add_low_south()
    for on_day in ["2027-03-02", "2027-03-03"] { _ = order(south, meadow, on_day, 2_400) }
    go_to_march("03T05:30")
    _ = enter_day("2027-03-01", "103.75")
    expect hourly(schedule_on(2)) == hours_of([(24, 100)])
      and schedule_on(2).int_at("districts.1.left") == 1_200

    plan = schedule_on(3)
    expect plan.json_at("is_forecast") == "true"
    expect hourly(plan) == hours_of([(6, 100), (6, 34), (12, 33)])
  })
}

test "an hour has begun from its first moment, and the last of a day leaves the next whole" {
  with_server(() => {
    south = add_low_south()
    for on_day in ["2027-03-02", "2027-03-03"] { _ = order(south, meadow, on_day, 2_400) }
    moment = each("02T22:59", "02T23:00")
    go_to_march(moment)
    _ = enter_day("2027-03-01", "102")
    expect schedule_on(2).int_at("total") == if moment == "02T22:59" { 2_300 } else { 2_400 }
    expect schedule_on(3).int_at("total") == 0

    go_to_march("02T23:59")
    correct_march_1("103.75")
    expect schedule_on(3).int_at("total") == 3_600 - schedule_on(2).int_at("total")
  })
}

// ## Days that are taken back

test "taking back a day plans the hours to come by the one before it" {
  with_server(() => {
    _ = order_for_march_2()
    _ = enter_day("2027-03-01", "101")
    take_back("2027-03-01")
    expect schedule_on(2).int_at("total") == 2_250

    move_clock(day)
    _ = enter_day("2027-03-01", "105")
    expect column(enter_day("2027-03-02", "102.75", outlet: 2_250), "released") == [250, 2_000]
  })
}

test "taking back the opening keeps the hours that ran, and sends nothing until it's entered again" {
  with_server(() => {
    order_all_of_souths_water()
    go_to_march("02T05:30")
    take_back("2027-02-28")
    expect_refusal(schedule_on(2), "not_open")

    go_to_march("02T09:30")
    expect open_with_shares(low_south_shares).status() == 201
    expect hourly(schedule_on(2)) == hours_of([(6, 200), (4, 0), (14, 200)])
    expect schedule_on(2).int_at("districts.1.left") == 800
  })
}

// ## Corrections

test "a correction changes a schedule that's still running, and not one that has ended" {
  with_server(() => {
    _ = order_for_march_2()
    (delay, sent) = each((0h, 1_800), (day, 2_000))
    move_clock(delay)
    _ = enter_day("2027-03-01", "101")
    correct_march_1("104.5")
    expect schedule_on(2).int_at("total") == 250 + sent

    move_clock(day)
    report = enter_day("2027-03-02", "102.75", inflow: 500, outlet: 250 + sent)
    expect column(report, "released") == [250, sent]
  })
}

test "a correction restores the hours to come, and doesn't make up what was cut" {
  with_server(() => {
    enter_march_1_late()
    go_to_march("02T15:30")
    correct_march_1("105")
    plan = schedule_on(2)
    expect hourly(plan) == hours_of([(8, 200), (8, 125), (8, 200)])
    expect plan.int_at("total") == 4_200 and plan.int_at("districts.1.left") == 600

    go_to_march("03T00:00")
    expect column(enter_day("2027-03-02", "104.58", outlet: 4_200), "closing") == [45_200, 600]
  })
}

test "a correction doesn't charge a district for more than the schedule that was run" {
  with_server(() => {
    _ = order_for_march_2()
    _ = enter_day("2027-03-01", "104")
    plan = schedule_on(2)
    expect plan.int_at("total") == 1_850

    move_clock(day)
    correct_march_1("105")
    report = enter_day("2027-03-02", "103.15", outlet: 1_850)
    expect column(report, "released") == [250, 1_600] and column(report, "unordered") == [0, 0]

    after = schedule_on(2)
    for field in ["hourly", "districts.0.releases", "districts.1.releases"] {
      expect after.json_at(field) == plan.json_at(field)
    }

    expect column(after, "share") == [3_000, 2_000] and column(after, "left") == [2_750, 400]
  })
}

test "if a correction leaves a district with less than it was sent, it pays all that it can" {
  with_server(() => {
    _ = order_for_march_2()
    _ = enter_day("2027-03-01", "105")
    expect schedule_on(2).int_at("total") == 2_250

    // South turns out to have had 1,800, and gets 40% of the inflow.
    move_clock(day)
    correct_march_1("104.5")
    wet = enter_day("2027-03-02", "102.75", inflow: 500, outlet: 2_250)
    expect column(wet, "released") == [250, 2_000] and column(wet, "unordered") == [0, 0]

    take_back("2027-03-02")
    dry = enter_day("2027-03-02", "102.35", inflow: 100, outlet: 2_250)
    expect column(dry, "released") == [250, 1_840] and column(dry, "unordered") == [160, 0]
  })
}

test "a district that a correction shows to be overdrawn pays for the hours that ran" {
  with_server(() => {
    order_all_of_souths_water()
    go_to_march("02T00:30")
    _ = enter_day("2027-03-01", "105")
    go_to_march("02T22:30")
    correct_march_1("103.75")
    plan = schedule_on(2)
    expect hourly(plan) == hours_of([(23, 200), (1, 0)])
    expect plan.int_at("districts.1.share") == 3_600 and plan.int_at("districts.1.left") == 0

    go_to_march("03T00:00")
    wet = enter_day("2027-03-02", "103.69", inflow: 4_000, outlet: 4_600)
    expect column(wet, "released") == [0, 4_600] and column(wet, "unordered") == [0, 0]
    expect column(wet, "closing") == [35_900, 1_000]

    take_back("2027-03-02")
    dry = enter_day("2027-03-02", "103.29", outlet: 4_600)
    expect column(dry, "released") == [0, 3_600] and column(dry, "unordered") == [1_000, 0]
    expect column(dry, "closing") == [32_900, 0] and schedule_on(2).int_at("total") == 4_600
  })
}
