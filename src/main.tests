// These tests run the real server beside an empty database, on a simulated network and clock.
import json
import keys { FakeKeys }
import server/db { Schema }
import server/scenarios { Reply, TestClient, anonymous, as_user }
import server/test_db

with scenarios

const operator_token: Str = "the operator's token for tests"

// The test database accepts any client, so its password is empty.
with Keys, KeyChecks =
  FakeKeys.with_keys([("DATABASE_URL", "".bytes), ("OPERATOR_TOKEN", operator_token.bytes)])

fn with_server(scene: fn()) { test_db.run(main, database.Migrations.steps, scene) }

fn with_token(name: Str, token: Str) -> TestClient {
  as_user(name).with_header("authorization", "Bearer {token}")
}

fn operator() -> TestClient { with_token("operator", operator_token) }

// ## Districts

fn post_district(client: TestClient, name: Str, space: Int) -> Reply {
  client.post("/districts", json.object().put("name", name).put("space", space).finish())
}

test "the operator adds a district, with a name of its own and some space" {
  with_server(() => {
    expect post_district(operator(), "North", 600).body == `{"id":1,"name":"North","space":600}`
    expect post_district(operator(), "North", 600).status() == 409
    expect post_district(operator(), "South", 0).status() == 400
    expect post_district(anonymous(), "South", 400).status() == 401
  })
}

fn add_district(name: Str, space: Int) -> TestClient {
  id = post_district(operator(), name, space).int_at("id")
  with_token(name, operator().post("/districts/{id}/token", "").text_at("token"))
}

test "only the operator hands out tokens, and a new token ends the last one" {
  with_server(() => {
    north = add_district("North", 600)
    expect north.get("/districts").status() == 200
    expect north.post("/districts/1/token", "").status() == 403
    expect operator().post("/districts/1/token", "").status() == 201
    expect north.get("/districts").status() == 401
  })
}

test "a district sees only itself, and only the operator changes its space" {
  with_server(() => {
    (north, south) = (add_district("North", 600), add_district("South", 400))
    expect south.patch("/districts/2", `{"space":900}`).status() == 403
    expect operator().patch("/districts/2", `{"space":500}`).status() == 200
    expect operator().get("/districts").int_at("items.size") == 2
    expect north.get("/districts").json_at("items") == `[{"id":1,"name":"North","space":600}]`
    expect south.get("/districts").json_at("items") == `[{"id":2,"name":"South","space":500}]`
  })
}

// ## The survey

// A level of 100.6 is a volume of 600.
const survey_body: Str =
  `{"points":[{"level":100.000,"volume":0},{"level":110.000,"volume":10000}]}`

test "the operator replaces the survey, with one that rises" {
  with_server(() => {
    north = add_district("North", 600)
    first = `{"points":[{"level":-1,"volume":0},{"level":1,"volume":9},{"level":2.5,"volume":50}]}`
    expect operator().put("/survey", first).status() == 204
    expect operator().put("/survey", survey_body).status() == 204
    expect operator().put("/survey", first.replace("50", "8")).status() == 400
    expect north.put("/survey", first).status() == 403
    expect north.get("/survey").body == survey_body
  })
}
