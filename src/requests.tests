// The requests that tests of the whole server send.
import json
import server/scenarios { Reply, TestClient, as_user }

pub const operator_token: Str = "the operator's token for tests"

pub fn with_token(name: Str, token: Str) -> TestClient {
  as_user(name).with_header("authorization", "Bearer {token}")
}

pub fn operator() -> TestClient { with_token("operator", operator_token) }

pub fn post_district(client: TestClient, name: Str, space: Int) -> Reply {
  client.post("/districts", json.object().put("name", name).put("space", space).finish())
}

pub fn add_district(name: Str, space: Int) -> TestClient {
  id = post_district(operator(), name, space).int_at("id")
  with_token(name, operator().post("/districts/{id}/token", "").text_at("token"))
}

// A level of 100.6 is a volume of 600.
pub const survey_body: Str =
  `{"points":[{"level":100.000,"volume":0},{"level":110.000,"volume":10000}]}`

pub fn expect_refusal(reply: Reply, code: Str, status: Int = 409) {
  expect reply.status() == status and reply.text_at("code") == code
}

pub fn expect_in_the_way(reply: Reply, order_id: Int) {
  expect_refusal(reply, "over_capacity")
  expect reply.contains("order {order_id} ")
}

// Returns one field of each district's entry in a day's report.
pub fn column(report: Reply, field: Str) -> List<Int> {
  List.filled_by(report.int_at("districts.size"), i => report.int_at("districts.{i}.{field}"))
}

pub fn open_books(on_day: Str = "2027-02-28", level: Str = "105") -> Reply {
  operator().post("/opening", "\{\"day\":\"{on_day}\",\"level\":{level}\}")
}

// Each share is a district's id and its volume.
pub fn open_with_shares(
  shares: [(Int, Int)],
  on_day: Str = "2027-02-28",
  level: Str = "105",
) -> Reply {
  listed = shares
    .map(((id, share)) => json.object().put("district_id", id).put("volume", share).finish())
    .join(",")
  operator().post("/opening", "\{\"day\":\"{on_day}\",\"level\":{level},\"shares\":[{listed}]\}")
}

pub fn enter_day(
  on_day: Str,
  level: Str,
  inflow: Int = 0,
  outlet: Int = 0,
  spillway: Int = 0,
) -> Reply {
  flows = "\"inflow\":{inflow},\"outlet\":{outlet},\"spillway\":{spillway}"
  operator().post("/days", "\{\"day\":\"{on_day}\",\"level\":{level},{flows}\}")
}

pub fn post_gate(name: Str, district_id: Int, stretch_id: Int) -> Reply {
  gate =
    json.object().put("name", name).put("district_id", district_id).put("stretch_id", stretch_id)
  operator().post("/gates", gate.finish())
}

// North's gate, number 1, is 30 hours from the dam and gets 72% of a release. South's, number 2, is
// 24 hours away and gets 90%.
pub fn add_canals() {
  for body in [
    `{"name":"Main","travel_hours":20,"seepage_percent":10}`,
    `{"name":"South branch","upstream_id":1,"travel_hours":4,"seepage_percent":0}`,
    `{"name":"North branch","upstream_id":1,"travel_hours":10,"seepage_percent":20}`,
  ] {
    expect operator().post("/stretches", body).status() == 201
  }

  expect post_gate("Orchard", 1, 3).status() == 201 and post_gate("Meadow", 2, 2).status() == 201
}

pub fn order(client: TestClient, gate_id: Int, on_day: Str, volume: Int) -> Reply {
  body = json.object().put("gate_id", gate_id).put("day", on_day).put("volume", volume)
  client.post("/orders", body.finish())
}

pub fn change_order(
  client: TestClient,
  id: Int,
  volume: Int? = none,
  on_day: Str? = none,
) -> Reply {
  var body = json.object()
  if volume is some(new) { body = body.put("volume", new) }
  if on_day is some(new) { body = body.put("day", new) }
  client.patch("/orders/{id}", body.finish())
}

pub fn stop_order(id: Int) -> Reply { operator().post("/orders/{id}/stop", "") }

// With no `stretch_id`, it's on the outlet.
pub fn post_limit(
  stretch_id: Int?,
  capacity: Int,
  first_day: Str? = none,
  last_day: Str? = none,
) -> Reply {
  var body = json.object().put("capacity", capacity)
  if stretch_id is some(id) { body = body.put("stretch_id", id) }
  if first_day is some(first) { body = body.put("first_day", first) }
  if last_day is some(last) { body = body.put("last_day", last) }
  operator().post("/limits", body.finish())
}

pub fn get_flows(stretch_id: Int?, on_day: Str) -> Reply {
  operator().get("/flows/{on_day}" + (stretch_id.map(id => "?stretch_id={id}") else ""))
}

// Returns the largest order that would be accepted, and what limits it.
pub fn room_at(client: TestClient, gate_id: Int, on_day: Str) -> (Int, Text) {
  reply = client.get("/gates/{gate_id}/room/{on_day}")
  (reply.int_at("volume"), reply.text_at("limited_by"))
}
