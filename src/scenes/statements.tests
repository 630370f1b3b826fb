// What a district is told that it has left, and may order.
import server/scenarios { day, move_clock }
import ../main { with_server }
import ./support/requests {
  change_order, enter_day, expect_refusal, hourly, hours_of, march, operator, order, room_at,
  schedule_on, south_id, stated,
}
import ./support/set_ups { add_everything, cut_and_restore_south, meadow, mill }

with main

test "a statement says what a district has left, and how it came to that" {
  with_server(() => {
    (north, south) = add_everything()
    _ = order(south, meadow, "2027-03-09", 1_710)
    expect south.get("/districts/2/statement").int_at("available") == 100
    move_clock(day)
    _ = enter_day("2027-03-01", "104.5")
    _ = operator().patch("/districts/2", `{"space":1500}`)

    statement = south.get("/districts/2/statement?limit=1")
    expect statement.body.starts_with(
      `{"district_id":2,"as_of":"2027-03-01","space":1500,"share":1800,"above_space":300,`
        + `"committed":1900,"available":0,"shortfall":100,`
    )
    expect statement.json_at("days.items")
      == `[{"day":"2027-03-01","opening":2000,"inflow":0,`
        + `"released":0,"unordered":0,"evaporation":200,"overflow":0,"closing":1800}]`

    older = south.get("/districts/2/statement?after={statement.text_at("days.next")}")
    expect older.text_at("days.items.0.day") == "2027-02-28"
    expect operator().get("/districts/2/statement?limit=1").body == statement.body
    expect north.get("/districts/2/statement").status() == 404
  })
}

// ## Water that was cut

test "a district can order the water that was cut from hours that have begun" {
  with_server(() => {
    south = cut_and_restore_south()
    before = schedule_on(2)
    expect hourly(before) == hours_of([(1, 10_000), (12, 0), (11, 10_000)])
    expect stated(south_id, "committed") == 120_000
    expect room_at(south, mill, march(3)) == (130_000, "not_covered")
    expect_refusal(order(south, mill, march(3), 130_001), "not_covered")
    expect order(south, mill, march(3), 130_000).status() == 201
    expect hourly(schedule_on(3)).sum() == 130_000 and schedule_on(2).body == before.body
  })
}

test "water that was cut also covers a larger order or a leakier canal, and no more than that" {
  with_server(() => {
    south = cut_and_restore_south()
    expect order(south, mill, march(3), 65_000).status() == 201
    if each(true, false) {
      expect_refusal(change_order(south, 2, 130_001), "not_covered")
      expect change_order(south, 2, 130_000).status() == 200
    } else {
      expect_refusal(operator().patch("/stretches/3", `{"seepage_percent":50.01}`), "not_covered")
      expect operator().patch("/stretches/3", `{"seepage_percent":50}`).status() == 200
    }

    expect stated(south_id, "committed") == 250_000 and stated(south_id, "shortfall") == 0
  })
}
