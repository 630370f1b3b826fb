// These tests run the real server beside an empty database, on a simulated network and clock.
import json
import keys { FakeKeys }
import server/db { Schema }
import server/scenarios { Reply, TestClient, anonymous, as_user }
import server/test_db

with scenarios

const operator_token: Str = "the operator's token for tests"

// The test database accepts any client, so its password is empty.
with Keys, KeyChecks =
  FakeKeys.with_keys([("DATABASE_URL", "".bytes), ("OPERATOR_TOKEN", operator_token.bytes)])

fn with_server(scene: fn()) { test_db.run(main, database.Migrations.steps, scene) }

fn with_token(name: Str, token: Str) -> TestClient {
  as_user(name).with_header("authorization", "Bearer {token}")
}

fn operator() -> TestClient { with_token("operator", operator_token) }

// ## Districts

fn post_district(client: TestClient, name: Str, space: Int) -> Reply {
  client.post("/districts", json.object().put("name", name).put("space", space).finish())
}

test "the operator adds a district, with a name of its own and some space" {
  with_server(() => {
    expect post_district(operator(), "North", 600).body == `{"id":1,"name":"North","space":600}`
    expect post_district(operator(), "North", 600).status() == 409
    expect post_district(operator(), "South", 0).status() == 400
    expect post_district(anonymous(), "South", 400).status() == 401
  })
}
