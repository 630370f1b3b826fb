// What the schedule releases, and what the districts pay for it.
import json
import server/scenarios { day, move_clock }
import ../main { with_server }
import ./support/requests {
  column, enter_day, expect_refusal, hourly, operator, order, schedule_on, take_back,
}
import ./support/set_ups { add_everything, meadow, orchard }

with main

test "the schedule has each day's releases by the hour, and what each district has left" {
  with_server(() => {
    (north, south) = add_everything()
    _ = order(north, orchard, "2027-03-04", 720)
    for _ in 0..2 { _ = order(south, meadow, "2027-03-04", 108) }

    evening = schedule_on(2)
    expect evening.json_at("hourly") == json.encode(List.filled(18, 0) + [42, 42, 42, 42, 41, 41])
    expect evening.int_at("total") == 250 and column(evening, "left") == [2_750, 2_000]

    next = schedule_on(3)
    expect next.json_at("hourly")
      == json.encode(List.filled(12, 52) + List.filled(6, 51) + List.filled(6, 10))
    expect next.int_at("total") == 990 and column(next, "left") == [2_000, 1_760]

    own = schedule_on(3, south)
    expect own.int_at("total") == 240 and own.text_at("as_of") == "2027-02-28"
    expect own.json_at("districts")
      == `[{"district_id":2,"share":2000,"releases":[{"gate_id":2,`
        + `"from_hour":0,"until_hour":24,"ordered":240,"volume":240}],"left":1760}]`

    expect schedule_on(4).int_at("total") == 0
    expect_refusal(operator().get("/schedule/2027-02-28"), "not_open")
  })
}

test "the schedule releases only what a district still has, until inflow restores it" {
  with_server(() => {
    (_, south) = add_everything()
    for on_day in ["2027-03-05", "2027-03-06"] { _ = order(south, meadow, on_day, 900) }
    move_clock(day * 2)
    _ = enter_day("2027-03-01", "104.5")
    expect schedule_on(4).int_at("total") == 1_000
    cut = schedule_on(5)
    expect cut.int_at("total") == 800 and cut.int_at("districts.1.releases.0.ordered") == 1_000
    expect column(cut, "left") == [2_700, 0]

    _ = enter_day("2027-03-02", "105.5", inflow: 1_000)
    expect schedule_on(5).int_at("total") == 1_000
  })
}

// ## Paying for releases

test "each district pays for its own releases, on the days that they leave the dam" {
  with_server(() => {
    (north, south) = add_everything()
    _ = order(north, orchard, "2027-03-03", 720)
    _ = order(south, meadow, "2027-03-03", 450)
    move_clock(day * 2)
    expect column(enter_day("2027-03-01", "104.75", outlet: 250), "released") == [250, 0]

    // What's been paid is no longer committed, so North has just 2,000 to spare.
    expect_refusal(order(north, orchard, "2027-03-09", 1_441), "not_covered")
    expect order(north, orchard, "2027-03-09", 1_440).status() == 201

    // 1,250 was scheduled.
    short = enter_day("2027-03-02", "103.75", outlet: 1_000)
    expect column(short, "released") == [600, 400]
    take_back("2027-03-02")
    surplus = enter_day("2027-03-02", "103.43", outlet: 1_320)
    expect column(surplus, "released") == [750, 500] and column(surplus, "unordered") == [40, 30]
    expect column(surplus, "closing") == [1_960, 1_470]
  })
}

test "a district whose order was cut pays for what was scheduled, and nobody pays for the rest" {
  with_server(() => {
    (north, south) = add_everything()
    _ = order(south, meadow, "2027-03-03", 1_800)
    _ = order(north, orchard, "2027-03-04", 720)
    move_clock(day)
    _ = enter_day("2027-03-01", "104.5")
    expect schedule_on(2).int_at("total") == 2_050
    move_clock(day)
    entered = enter_day("2027-03-02", "103.45", inflow: 1_000, outlet: 2_050)
    expect column(entered, "released") == [250, 1_800] and column(entered, "unordered") == [0, 0]
  })
}

// North has 1,400 left for a release of 1,500 that runs until 18:00 on March 2, and a second order,
// for `later_day`. South has one of 1,000. The outlet follows the schedule, with `change` at 17:00.
fn expect_each_pays_for_what_it_was_sent(later_day: Str, change: fn()) {
  (north, south) = add_everything()
  expect order(north, orchard, "2027-03-03", 1_440).status() == 201
  expect order(north, orchard, later_day, 720).status() == 201
  expect order(south, meadow, "2027-03-03", 900).status() == 201
  move_clock(15h)
  expect column(enter_day("2027-03-01", "102.52", outlet: 500), "closing") == [1_400, 1_120]

  move_clock(17h)
  so_far = [north, south].map(district => hourly(schedule_on(2, district))[..18].sum())
  change()
  rest = [north, south].map(district => hourly(schedule_on(2, district))[18..].sum())
  sent = [so_far[0] + rest[0], so_far[1] + rest[1]]

  move_clock(7h)
  report = enter_day("2027-03-02", "100", outlet: sent.sum())
  expect column(report, "unordered") == [0, 0] and column(report, "released") == sent
}

test "a district that's short, and cancels an order, pays only for the water that it was sent" {
  with_server(() => expect_each_pays_for_what_it_was_sent("2027-03-04", () => {
    expect operator().delete("/orders/2").status() == 204
  }))
}

test "a district that's short gets no other's water when a slower canal moves its order to today" {
  with_server(() => expect_each_pays_for_what_it_was_sent("2027-03-05", () => {
    expect operator().patch("/stretches/3", `{"travel_hours":34}`).status() == 200
  }))
}
