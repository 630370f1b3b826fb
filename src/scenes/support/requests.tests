// The requests that tests of the whole server send, and ways to read the replies.
import json
import sql
import time
import server/db
import server/scenarios { Reply, TestClient, as_user, move_clock }
import server/test_db

// ## Clients

pub const operator_token: Str = "the operator's token for tests"

pub fn with_token(name: Str, token: Str) -> TestClient {
  as_user(name).with_header("authorization", "Bearer {token}")
}

// `key` is sent as the Idempotency-Key, here and in the requests below.
pub fn operator(key: Str? = none) -> TestClient {
  client = with_token("operator", operator_token)
  if key is some(given) { client.with_header("idempotency-key", given) } else { client }
}

// ## Time

pub fn march(day_of_march: Int) -> Text { "2027-03-{day_of_march.zero_pad(2)}" }

pub fn go_to_march(day_and_time: Str) {
  move_clock((time.parse("2027-03-{day_and_time}:00Z") else panic("a time")) - Clock.now())
}

// ## Replies

pub fn expect_refusal(reply: Reply, code: Str, status: Int = 409) {
  expect reply.status() == status and reply.text_at("code") == code
}

pub fn expect_no_room(reply: Reply) { expect_refusal(reply, "over_capacity") }

pub fn expect_in_the_way(reply: Reply, order_id: Int) {
  expect_no_room(reply)
  expect reply.contains("order {order_id} ")
}

// Rule 10. Returns the refusal, having seen that it left the orders, their water and their room.
pub fn refused(change: fn() -> Reply) -> Reply {
  paths = ["/orders", "/districts/1/statement", "/districts/2/statement"]
    + List.filled_by(8, i => i + 2).flat_map(n => ["/schedule/{march(n)}", "/flows/{march(n)}"])
  before = paths.map(path => operator().get(path).body)
  reply = change()
  expect reply.status() >= 400 and paths.map(path => operator().get(path).body) == before
  reply
}

// Returns one field of each district's entry in a day's report.
pub fn column(report: Reply, field: Str) -> List<Int> {
  List.filled_by(report.int_at("districts.size"), i => report.int_at("districts.{i}.{field}"))
}

pub fn hourly(plan: Reply) -> List<Int> { json.decode<List<Int>>(plan.json_at("hourly")) }

// Each run is a number of hours, and the volume in each of them.
pub fn hours_of(runs: [(Int, Int)]) -> List<Int> {
  runs.flat_map(((count, volume)) => List.filled(count, volume))
}

// ## Districts and their gates

pub fn post_district(client: TestClient, name: Str, space: Int) -> Reply {
  client.post("/districts", json.object().put("name", name).put("space", space).finish())
}

pub fn add_district(name: Str, space: Int) -> TestClient {
  id = post_district(operator(), name, space).int_at("id")
  with_token(name, operator().post("/districts/{id}/token", "").text_at("token"))
}

pub fn post_gate(name: Str, district_id: Int, stretch_id: Int) -> Reply {
  gate =
    json.object().put("name", name).put("district_id", district_id).put("stretch_id", stretch_id)
  operator().post("/gates", gate.finish())
}

pub const north_id = 1
pub const south_id = 2

// Returns a figure from a district's statement.
pub fn stated(district_id: Int, field: Str) -> Int {
  operator().get("/districts/{district_id}/statement").int_at(field)
}

// ## The books

// A level of 100.6 is a volume of 600.
pub const survey_body: Str =
  `{"points":[{"level":100.000,"volume":0},{"level":110.000,"volume":10000}]}`

pub fn open_books(on_day: Str = "2027-02-28", level: Str = "105", key: Str? = none) -> Reply {
  operator(key).post("/opening", "\{\"day\":\"{on_day}\",\"level\":{level}\}")
}

// Each share is a district's id and its volume.
pub fn open_with_shares(
  shares: [(Int, Int)],
  on_day: Str = "2027-02-28",
  level: Str = "105",
) -> Reply {
  listed = shares
    .map(((id, share)) => json.object().put("district_id", id).put("volume", share).finish())
    .join(",")
  operator().post("/opening", "\{\"day\":\"{on_day}\",\"level\":{level},\"shares\":[{listed}]\}")
}

pub fn enter_day(
  on_day: Str,
  level: Str,
  inflow: Int = 0,
  outlet: Int = 0,
  spillway: Int = 0,
  key: Str? = none,
) -> Reply {
  flows = "\"inflow\":{inflow},\"outlet\":{outlet},\"spillway\":{spillway}"
  operator(key).post("/days", "\{\"day\":\"{on_day}\",\"level\":{level},{flows}\}")
}

pub fn take_back(on_day: Str) { expect operator().delete("/days/{on_day}").status() == 204 }

pub fn correct_march_1(level: Str) {
  take_back("2027-03-01")
  expect enter_day("2027-03-01", level).status() == 201
}

// ## Orders and the schedule

pub fn order(client: TestClient, gate_id: Int, on_day: Str, volume: Int) -> Reply {
  body = json.object().put("gate_id", gate_id).put("day", on_day).put("volume", volume)
  client.post("/orders", body.finish())
}

pub fn change_order(
  client: TestClient,
  id: Int,
  volume: Int? = none,
  on_day: Str? = none,
) -> Reply {
  var body = json.object()
  if volume is some(new) { body = body.put("volume", new) }
  if on_day is some(new) { body = body.put("day", new) }
  client.patch("/orders/{id}", body.finish())
}

pub fn stop_order(id: Int, key: Str? = none) -> Reply {
  operator(key).post("/orders/{id}/stop", "")
}

pub fn release_of(id: Int) -> (Int, Text, Int) {
  placed = operator().get("/orders/{id}")
  (placed.int_at("release_volume"), placed.text_at("release_day"), placed.int_at("release_hour"))
}

// It's the whole schedule, unless it's `seen_by` a district.
pub fn schedule_on(day_of_march: Int, seen_by: TestClient? = none) -> Reply {
  (seen_by else operator()).get("/schedule/{march(day_of_march)}")
}

// ## Limits on flow

// With no `stretch_id`, it's on the outlet.
pub fn post_limit(
  stretch_id: Int?,
  capacity: Int,
  first_day: Str? = none,
  last_day: Str? = none,
) -> Reply {
  var body = json.object().put("capacity", capacity)
  if stretch_id is some(id) { body = body.put("stretch_id", id) }
  if first_day is some(first) { body = body.put("first_day", first) }
  if last_day is some(last) { body = body.put("last_day", last) }
  operator().post("/limits", body.finish())
}

pub fn get_flows(stretch_id: Int?, on_day: Str) -> Reply {
  operator().get("/flows/{on_day}" + (stretch_id.map(id => "?stretch_id={id}") else ""))
}

// Returns the largest order that would be accepted, and what limits it.
pub fn room_at(client: TestClient, gate_id: Int, on_day: Str) -> (Int, Text) {
  reply = client.get("/gates/{gate_id}/room/{on_day}")
  (reply.int_at("volume"), reply.text_at("limited_by"))
}

// ## Behind the server's back

// Sends a statement straight to the database, and returns why it was refused.
pub fn refusal_of(statement: sql.Statement) -> Text {
  with db.Pool = db.new_pool(), db.Db = test_db.of_scene() {
    db.transaction(tx => tx.execute(statement)) catch e {
      return if e.cause is :constraint(name) { name } else { "{e}" }
    }
  }

  ""
}
