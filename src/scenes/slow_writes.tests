// Writes that take a long time to save.
import tasks
import server/scenarios { TestClient, day, move_clock, set_peer }
import ../main { with_server }
import ./support/requests {
  change_order, column, correct_march_1, enter_day, expect_in_the_way, go_to_march, hourly, march,
  operator, order, post_gate, post_limit, schedule_on,
}
import ./support/set_ups {
  add_everything, add_valley, add_valley_with_order, main_canal, meadow, orchard, order_at_orchard,
}

with main

// ## While districts keep ordering

// Runs `write` while each of `districts` places, changes and cancels orders at its gate, all of
// which have to succeed. Each call to the database takes `delay`, so that a few rows take as long
// as many would.
fn while_districts_order(districts: [(TestClient, Int)], delay: Duration, write: fn()) {
  set_peer("sql", :slow(delay))
  with Progress = Flag {} {
    tasks.each_index(1 + districts.size, i => {
      if i == districts.size {
        write()
        return Progress.finish()
      }

      (district, gate_id) = (districts[i].0.with_timeout(10m), districts[i].1)
      while not Progress.is_finished() {
        id = order(district, gate_id, "2027-03-09", 9).int_at("id")
        expect change_order(district, id, 8).status() == 200
        expect district.delete("/orders/{id}").status() == 204
      }
    })
  }
}

shared port Progress = Flag { finish, is_finished }

type Flag { is_set: Bool = false }

fn Flag.finish(edit self) { @is_set = true }
fn Flag.is_finished(self) -> Bool { @is_set }

// A stretch change makes two calls to the database for each gate that has orders.
fn order_at_new_gates(north: TestClient, count: Int) {
  for i in 0..count {
    gate_id = post_gate("Field {i}", 1, 1).int_at("id")
    expect order(north, gate_id, "2027-03-09", 9).int_at("release_volume") == 10
  }
}

test "a stretch change that takes seconds or minutes is saved, though districts keep ordering" {
  set_time_limit(5m)
  with_server(() => {
    (north, south) = add_everything()
    (gates, delay) = each((20, 100ms), (100, 500ms))
    order_at_new_gates(north, gates)
    while_districts_order(
      each([(south, meadow)], [(north, orchard), (south, meadow)]),
      delay,
      () => {
        leakier = `{"seepage_percent":25}`
        expect operator().with_timeout(10m).patch("/stretches/1", leakier).status() == 200
      },
    )

    expect north.get("/districts/1/statement").int_at("committed") == gates * 12
  })
}

test "a slow entry or correction of a day is saved, though districts keep ordering" {
  set_time_limit(5m)
  with_server(() => {
    (north, south) = add_everything()
    move_clock(day)
    is_correction = each(false, true)
    if is_correction { _ = enter_day("2027-03-01", "104") }
    while_districts_order([(north, orchard), (south, meadow)], each(20ms, 250ms), () => {
      if is_correction { correct_march_1("105") } else { _ = enter_day("2027-03-01", "105") }
    })

    expect column(operator().get("/days/2027-03-01"), "closing") == [3_000, 2_000]
  })
}

test "a slow limit is saved, though districts keep ordering" {
  set_time_limit(5m)
  with_server(() => {
    (north, south) = add_everything()
    while_districts_order([(north, orchard), (south, meadow)], each(20ms, 250ms), () => {
      for stretch_id in [none, some(1)] { expect post_limit(stretch_id, 2).status() == 201 }
      expect operator().delete("/limits/1").status() == 204
    })
  })
}

// ## While an hour begins

test "a release that a slow change moves to the next hour needs room, though that hour begins" {
  with_server(() => {
    (north, _) = add_valley()
    _ = post_limit(main_canal, 0, last_day: march(2))
    _ = order_at_orchard(north, 5)
    go_to_march("01T09:59")
    move_clock(50s)
    set_peer("sql", :slow(1s))
    slower = `{"travel_hours":66}`
    expect_in_the_way(operator().with_timeout(10m).patch("/stretches/2", slower), 1)
    expect "{Clock.now()}".starts_with("2027-03-01T10:00")
  })
}

test "a slow stop ends the release where its reply says, though an hour begins meanwhile" {
  with_server(() => {
    _ = add_valley_with_order()
    go_to_march("03T20:00")
    move_clock(-1s * each(1..12))
    set_peer("sql", :slow(1s))
    hours = operator().with_timeout(10m).post("/orders/1/stop", "").int_at("stopped_after")
    set_peer("sql", :ok)
    expect hourly(schedule_on(3)).sum() == hours * 1_000 and hourly(schedule_on(4)).sum() == 0
  })
}
