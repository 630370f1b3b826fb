// Placing and canceling orders. Their room on the way is in limits.tests.
import server/scenarios { move_clock }
import ../main { with_server }
import ./support/requests { expect_refusal, operator, order }
import ./support/set_ups { add_everything, meadow, orchard }

with main

test "an order is released early enough, with enough to spare for seepage" {
  with_server(() => {
    (north, south) = add_everything()
    placed = order(north, orchard, "2027-03-04", 720)
    expect placed.status() == 201
    expect placed.body
      == `{"id":1,"district_id":1,"gate_id":1,"day":"2027-03-04","volume":720,`
        + `"loss":280,"release_volume":1000,"release_day":"2027-03-02","release_hour":18}`
    expect north.get("/orders/1").body == placed.body and south.get("/orders/1").status() == 404

    _ = order(south, meadow, "2027-03-03", 90)
    expect south.get("/orders").int_at("items.size") == 1
    expect operator().get("/orders").int_at("items.size") == 2
    expect operator().get("/orders?from=2027-03-04").json_at("items") == "[{placed.body}]"
  })
}

test "an order is refused if the district can't cover both the water and its losses" {
  with_server(() => {
    (north, _) = add_everything()
    expect_refusal(order(north, orchard, "2027-03-04", 2_161), "not_covered")
    expect order(north, orchard, "9999-12-31", 720).status() == 201
    expect_refusal(order(north, orchard, "2027-03-04", 1_441), "not_covered")
    expect order(north, orchard, "2027-03-04", 1_440).status() == 201
    expect_refusal(order(north, orchard, "2027-03-05", 1), "not_covered")
  })
}

test "an order is refused if it's too late, or isn't for the district's own gate" {
  with_server(() => {
    (north, south) = add_everything()
    expect_refusal(order(south, meadow, each("2027-03-02", "0000-01-01"), 9), "too_late")
    expect order(north, meadow, "2027-03-04", 9).text_at("field") == "gate_id"
    expect order(operator(), meadow, "2027-03-04", 9).status() == 403

    // It's just after 09:00, so a release can start at 10:00, and not at 09:00.
    _ = operator().patch("/stretches/1", `{"travel_hours":11}`)
    expect_refusal(order(south, meadow, "2027-03-02", 9), "too_late")
    _ = operator().patch("/stretches/1", `{"travel_hours":10}`)
    expect order(south, meadow, "2027-03-02", 9).int_at("release_hour") == 10
  })
}

test "an order can be canceled until its release starts, which frees its water" {
  with_server(() => {
    (north, south) = add_everything()
    _ = order(north, orchard, "2027-03-03", 2_160)
    expect south.delete("/orders/1").status() == 404
    expect each(north, operator()).delete("/orders/1").status() == 204
    expect north.get("/orders/1").status() == 404

    // These both start at 18:00.
    for _ in 0..2 {
      expect order(north, orchard, "2027-03-03", 1_080).status() == 201
    }

    move_clock(8h + 59m)
    expect north.delete("/orders/2").status() == 204
    move_clock(1m)
    expect_refusal(north.delete("/orders/3"), "too_late")
  })
}
