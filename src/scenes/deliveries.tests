// Readings at the districts' own gates.
import server/scenarios { day, move_clock }
import ../main { with_server }
import ./support/requests {
  column, enter_day, expect_refusal, go_to_march, march, operator, order, take_back,
}
import ./support/set_ups { add_everything, add_valley_with_order, flats, orchard }

with main

test "readings at the districts' gates are shown beside what was ordered" {
  with_server(() => {
    (north, south) = add_everything()
    for volume in [700, 20] { _ = order(north, orchard, "2027-03-03", volume) }
    path = "/gates/1/readings/2027-03-03"
    expect_refusal(operator().put(path, `{"volume":70}`), "too_early")
    move_clock(day * 3)
    for body in [`{"volume":70}`, `{"volume":705}`] {
      expect operator().put(path, body).status() == 204
    }

    expect north.put(path, `{"volume":0}`).status() == 403
    expect operator().put("/gates/3/readings/2027-03-03", `{"volume":1}`).status() == 404

    expect north.get("/deliveries/2027-03-03").json_at("items")
      == `[{"gate_id":1,"district_id":1,"ordered":720,"delivered":705}]`
    expect south.get("/deliveries/2027-03-03").json_at("items")
      == `[{"gate_id":2,"district_id":2,"ordered":0,"delivered":null}]`
    expect operator().get("/deliveries/2027-03-03").int_at("items.size") == 2
  })
}

test "a district pays for its release, whichever gate the water passed" {
  with_server(() => {
    _ = add_valley_with_order()
    go_to_march("06T09:00")
    for on_day in [1, 2] { _ = enter_day(march(on_day), "105") }
    _ = enter_day(march(3), "104.94", outlet: 6_000)
    _ = enter_day(march(4), "104.76", outlet: 18_000)
    expect column(enter_day(march(5), "104.76"), "closing") == [226_000, 250_000]

    for (gate_id, body) in [(orchard, `{"volume":0}`), (flats, `{"volume":21600}`)] {
      expect operator().put("/gates/{gate_id}/readings/2027-03-05", body).status() == 204
    }

    expect operator().get("/deliveries/2027-03-05").json_at("items")
      == `[{"gate_id":1,"district_id":1,"ordered":17280,"delivered":0},`
        + `{"gate_id":2,"district_id":2,"ordered":0,"delivered":21600},`
        + `{"gate_id":3,"district_id":2,"ordered":0,"delivered":null}]`

    take_back(march(5))
    expect column(enter_day(march(5), "104.76"), "closing") == [226_000, 250_000]
  })
}
