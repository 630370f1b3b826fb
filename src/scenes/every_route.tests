// Tests that find the server's routes by themselves, and try them all.
import json
import server/access_test { Customer }
import server/request_search
import server/scenarios { TestClient, move_clock }
import ../main { with_server }
import ./support/requests {
  enter_day, open_books, operator, order, post_district, post_gate, post_limit, stop_order,
  survey_body, take_back, with_token,
}

with main

// Every district shares the survey, one canal with its limit, and the books.
fn with_reservoir(scene: fn()) {
  with_server(() => {
    _ = operator().put("/survey", survey_body)
    _ = operator().post("/stretches", `{"name":"Main","travel_hours":20,"seepage_percent":10}`)
    for i, name in access_test.names { _ = post_district(operator(), name, 1_000 + i * 700) }
    expect open_books("2027-02-26").status() == 201
    expect post_limit(1, 100, "2027-03-01", "2027-03-31").status() == 201
    scene()
  })
}

fn set_up_district(name: Str) -> Customer {
  id = 1 + (access_test.names.find(name) else panic("with_reservoir adds each name"))
  district = with_token(name, operator().post("/districts/{id}/token", "").text_at("token"))
  gate_id = post_gate("{name}'s gate", id, 1).int_at("id")
  _ = operator().put("/gates/{gate_id}/readings/2027-02-28", `{"volume":5}`)
  for on_day in ["2027-03-04", "2027-03-05"] {
    expect order(district, gate_id, on_day, 90).status() == 201
  }

  for path in [
    "/days/2027-02-26",
    "/schedule/2027-03-04",
    "/deliveries/2027-03-04",
    "/gates/{gate_id}/room/2027-03-04",
  ] {
    expect district.get(path).status() == 200
  }

  Customer {
    people: [district],
    staff: [operator()],
    staff_only: ["POST PUT PATCH DELETE /* except /orders/*", "/orders/:id/stop", "/flows/*"],
  }
}

// This finds each route by itself, and fails if one district can see or change another's data.
test "each route keeps districts apart" {
  set_time_limit(5m)
  access_test.run(with_reservoir, set_up_district, [
    :shared_reply("GET /survey"),
    :shared_reply("GET /days"),

    // A district can tell how full its own route is. secrets.tests sees that it learns no more.
    :shared_reply("GET /gates/:id/room/:day"),

    // A date is nobody's. secrets.tests and seasons.tests check that a district sees just its own
    // part.
    :shared_input("GET /days/:day", "day"),
    :shared_input("GET /schedule/:day", "day"),
    :shared_input("GET /deliveries/:day", "day"),
  ])
}

// The search learns the operator's requests from these, which leave the books as they were.
fn set_up_everyone(name: Str) -> Customer {
  expect enter_day("2027-02-27", "105", inflow: 300, outlet: 100, spillway: 100).status() == 201
  for on_day in ["2027-02-27", "2027-02-26"] { take_back(on_day) }
  expect open_books("2027-02-26").status() == 201
  people = set_up_district(name).people
  start_releases(name, people[0])
  Customer { people: people + [operator()] }
}

// Starts a few releases in the next hour, and stops one. The search can't reach a stop by itself.
fn start_releases(name: Str, district: TestClient) {
  hours = 23 - Clock.now().seconds() / 3_600 % 24
  ditch =
    json.object().put("name", "Ditch {hours}").put("travel_hours", hours).put("seepage_percent", 0)
  stretch_id = operator().post("/stretches", ditch.finish()).int_at("id")
  district_id = district.get("/districts").int_at("items.0.id")
  gate_id = post_gate("{name}'s ditch", district_id, stretch_id).int_at("id")
  ids = List.filled_by(4, _ => order(district, gate_id, "2027-03-02", 24).int_at("id"))
  move_clock(1h)
  expect stop_order(ids[0]).status() == 200
}

test "no sequence of requests breaks a rule or gets a 500" (seed: request_search.Seed) {
  set_time_limit(5m)
  request_search.run(with_reservoir, seed, set_up_everyone)
}
