// These tests run the real server beside an empty database, on a simulated network and clock.
import json
import keys { FakeKeys }
import server/db { Schema }
import server/scenarios { Reply, TestClient, anonymous, as_user, kill, start }
import server/test_db

with scenarios

const operator_token: Str = "the operator's token for tests"

// The test database accepts any client, so its password is empty.
with Keys, KeyChecks =
  FakeKeys.with_keys([("DATABASE_URL", "".bytes), ("OPERATOR_TOKEN", operator_token.bytes)])

fn with_server(scene: fn()) { test_db.run(main, database.Migrations.steps, scene) }

fn with_token(name: Str, token: Str) -> TestClient {
  as_user(name).with_header("authorization", "Bearer {token}")
}

fn operator() -> TestClient { with_token("operator", operator_token) }

// ## Districts

fn post_district(client: TestClient, name: Str, space: Int) -> Reply {
  client.post("/districts", json.object().put("name", name).put("space", space).finish())
}

test "the operator adds a district, with a name of its own and some space" {
  with_server(() => {
    expect post_district(operator(), "North", 600).body == `{"id":1,"name":"North","space":600}`
    expect post_district(operator(), "North", 600).status() == 409
    expect post_district(operator(), "South", 0).status() == 400
    expect post_district(anonymous(), "South", 400).status() == 401
  })
}

fn add_district(name: Str, space: Int) -> TestClient {
  id = post_district(operator(), name, space).int_at("id")
  with_token(name, operator().post("/districts/{id}/token", "").text_at("token"))
}

test "only the operator hands out tokens, and a new token ends the last one" {
  with_server(() => {
    north = add_district("North", 600)
    expect north.get("/districts").status() == 200
    expect north.post("/districts/1/token", "").status() == 403
    expect operator().post("/districts/1/token", "").status() == 201
    expect north.get("/districts").status() == 401
  })
}

test "a district sees only itself, and only the operator changes its space" {
  with_server(() => {
    (north, south) = (add_district("North", 600), add_district("South", 400))
    expect south.patch("/districts/2", `{"space":900}`).status() == 403
    expect operator().patch("/districts/2", `{"space":500}`).status() == 200
    expect operator().get("/districts").int_at("items.size") == 2
    expect north.get("/districts").json_at("items") == `[{"id":1,"name":"North","space":600}]`
    expect south.get("/districts").json_at("items") == `[{"id":2,"name":"South","space":500}]`
  })
}

// ## The survey

// A level of 100.6 is a volume of 600.
const survey_body: Str =
  `{"points":[{"level":100.000,"volume":0},{"level":110.000,"volume":10000}]}`

test "the operator replaces the survey, with one that rises" {
  with_server(() => {
    north = add_district("North", 600)
    first = `{"points":[{"level":-1,"volume":0},{"level":1,"volume":9},{"level":2.5,"volume":50}]}`
    expect operator().put("/survey", first).status() == 204
    expect operator().put("/survey", survey_body).status() == 204
    expect operator().put("/survey", first.replace("50", "8")).status() == 400
    expect north.put("/survey", first).status() == 403
    expect north.get("/survey").body == survey_body
  })
}

// ## The books
// The clock starts on 2027-03-01, just after 09:00 UTC.

fn expect_refusal(reply: Reply, code: Str, status: Int = 409) {
  expect reply.status() == status and reply.text_at("code") == code
}

// Returns one field of each district's entry in a day's report.
fn column(report: Reply, field: Str) -> List<Int> {
  List.filled_by(report.int_at("districts.size"), i => report.int_at("districts.{i}.{field}"))
}

// North has 6,000 of space and South 4,000. The books aren't open yet.
fn add_reservoir() -> (TestClient, TestClient) {
  expect operator().put("/survey", survey_body).status() == 204
  (add_district("North", 6_000), add_district("South", 4_000))
}

fn open_books(on_day: Str = "2027-02-28", level: Str = "105") -> Reply {
  operator().post("/opening", "\{\"day\":\"{on_day}\",\"level\":{level}\}")
}

test "the books open once, with the water divided by space" {
  with_server(() => {
    expect_refusal(open_books(), "no_survey")
    _ = operator().put("/survey", survey_body)
    expect_refusal(open_books(), "no_districts")
    (_, south) = add_reservoir()
    expect_refusal(open_books(level: "110.001"), "outside_survey", 400)
    expect column(open_books(level: "105.001"), "closing") == [3_001, 2_000]
    expect_refusal(open_books(), "already_open")

    seen = south.get("/days/2027-02-28")
    expect seen.int_at("stored") == 5_001 and column(seen, "closing") == [2_000]
    expect south.get("/days/2027-02-27").status() == 404
  })
}

test "the books can open with given shares, if they add up" {
  with_server(() => {
    _ = add_reservoir()
    _ = add_district("West", 100)
    body = `{"day":"2027-02-28","level":105,"shares":[`
      + `{"district_id":3,"volume":4000},{"district_id":1,"volume":1000}]}`
    for (right, wrong) in [("4000", "4001"), (`id":3`, `id":1`), (`id":3`, `id":4`)] {
      expect operator().post("/opening", body.replace(right, wrong)).status() == 400
    }

    expect column(operator().post("/opening", body), "closing") == [1_000, 0, 4_000]
  })
}

test "a day ends by the dam's clock" {
  with_server(() => {
    _ = add_reservoir()
    expect_refusal(open_books("2027-03-01"), "too_early")
    kill()
    start(["UTC_OFFSET=-10:00"])
    expect_refusal(open_books("2027-02-28"), "too_early")
    expect open_books("2027-02-27").status() == 201
  })
}
