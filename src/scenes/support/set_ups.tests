// The reservoirs that scenes start from.
import server/scenarios { Reply, TestClient }
import ./requests {
  add_district, column, correct_march_1, enter_day, go_to_march, march, north_id, open_books,
  open_with_shares, operator, order, post_gate, refusal_of, south_id, survey_body,
}

// In every set-up, gate 1 is North's, and the rest of these are South's. The valley has Flats in
// place of Meadow.
pub const orchard = 1
pub const meadow = 2
pub const flats = 2
pub const mill = 3

// ## A small reservoir
// Here a level of 100.6 is a volume of 600.

// North has 6,000 of space and South 4,000. The books aren't open yet.
pub fn add_reservoir() -> (TestClient, TestClient) {
  expect operator().put("/survey", survey_body).status() == 204
  (add_district("North", 6_000), add_district("South", 4_000))
}

// North's gate, Orchard, is on stretch 3, 30 hours from the dam, and gets 72% of a release.
// South's, Meadow, is on stretch 2, 24 hours away, and gets 90%. Both are below stretch 1.
pub fn add_canals() {
  for body in [
    `{"name":"Main","travel_hours":20,"seepage_percent":10}`,
    `{"name":"South branch","upstream_id":1,"travel_hours":4,"seepage_percent":0}`,
    `{"name":"North branch","upstream_id":1,"travel_hours":10,"seepage_percent":20}`,
  ] {
    expect operator().post("/stretches", body).status() == 201
  }

  expect post_gate("Orchard", 1, 3).status() == 201 and post_gate("Meadow", 2, 2).status() == 201
}

// North holds 3,000 and South 2,000, as of yesterday.
pub fn add_everything() -> (TestClient, TestClient) {
  districts = add_reservoir()
  add_canals()
  expect open_books().status() == 201
  districts
}

// ## Two districts with equal spaces
// Here a level of 100.6 is a volume of 6,000.

// Orchard and Meadow are both right at the dam. The books aren't open yet.
pub fn add_equal_districts() -> TestClient {
  expect operator().put("/survey", survey_body.replace("10000", "100000")).status() == 204
  (_, south) = (add_district("North", 50_000), add_district("South", 50_000))
  _ = operator().post("/stretches", `{"name":"Pipe","travel_hours":0,"seepage_percent":0}`)
  expect post_gate("Orchard", 1, 1).status() == 201 and post_gate("Meadow", 2, 1).status() == 201
  south
}

pub const low_south_shares = [(north_id, 45_200), (south_id, 4_800)]

// The books are open with those shares, as of yesterday.
pub fn add_low_south() -> TestClient {
  south = add_equal_districts()
  expect open_with_shares(low_south_shares).status() == 201
  south
}

pub fn order_all_of_souths_water() {
  expect order(add_low_south(), meadow, "2027-03-02", 4_800).status() == 201
}

// South's share turns out to be 3,600, when it has been sent 1,600 of its 4,800.
pub fn enter_march_1_late() {
  order_all_of_souths_water()
  go_to_march("02T07:30")
  expect column(enter_day("2027-03-01", "103.75"), "closing") == [33_900, 3_600]
}

// ## The valley
// Here a level of 100.6 is a volume of 60,000.

pub const main_canal = 1
pub const branch = 2
pub const side = 3

// North and South each hold 250,000, as of yesterday. North's gate, Orchard, is on Branch, below
// Main. South's are Flats, on Main, and Mill, which is right at the dam.
pub fn add_valley() -> (TestClient, TestClient) {
  expect operator().put("/survey", survey_body.replace("10000", "1000000")).status() == 204
  districts = (add_district("North", 500_000), add_district("South", 500_000))
  for body in [
    `{"name":"Main","travel_hours":20,"seepage_percent":10}`,
    `{"name":"Branch","upstream_id":1,"travel_hours":10,"seepage_percent":20}`,
    `{"name":"Side","travel_hours":0,"seepage_percent":0}`,
  ] {
    expect operator().post("/stretches", body).status() == 201
  }

  for (name, district_id, stretch_id) in [("Orchard", 1, 2), ("Flats", 2, 1), ("Mill", 2, 3)] {
    expect post_gate(name, district_id, stretch_id).status() == 201
  }

  expect open_books().status() == 201
  districts
}

// Each of these is a release of 24,000, or 1,000 an hour.
pub fn order_at_orchard(north: TestClient, day_of_march: Int) -> Reply {
  order(north, orchard, march(day_of_march), 17_280)
}

pub fn order_at_flats(south: TestClient, day_of_march: Int) -> Reply {
  order(south, flats, march(day_of_march), 21_600)
}

// North's order, number 1, is a release of 24,000 from 18:00 on March 3.
pub fn add_valley_with_order() -> (TestClient, TestClient) {
  districts = add_valley()
  expect order_at_orchard(districts.0, 5).status() == 201
  districts
}

// South has 250,000, and its release of 240,000 has lost hours 1 to 12. It's 12:30 on March 2.
pub fn cut_and_restore_south() -> TestClient {
  (_, south) = add_valley()
  expect order(south, mill, march(2), 240_000).status() == 201
  go_to_march("02T00:30")
  _ = enter_day(march(1), "100.2")
  go_to_march("02T12:30")
  correct_march_1("105")
  south
}

// South has 36,000 for two releases of 24,000 at Mill. It's 11:30 on their day, March 3.
pub fn run_two_short_releases() -> TestClient {
  (_, south) = add_valley()
  for _ in 0..2 { expect order(south, mill, march(3), 24_000).status() == 201 }
  go_to_march("02T09:00")
  _ = enter_day(march(1), "100.72")
  go_to_march("03T11:30")
  south
}

// Adds an order at Mill for March 9 behind the server's back, and returns why it was refused.
pub fn refusal_of_order(volume: Int) -> Text {
  refusal_of("""
    with drawn as (insert into draw values (2, 99, 3, '2027-03-09', 0, 24, {volume}))
    insert into water_order values (99, 2, 3, '2027-03-09', {volume}, {volume}, default, '2027-03-09', 0)
    """)
}
