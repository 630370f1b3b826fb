// Requests that are sent again under the same Idempotency-Key, whatever their routes.
import server/scenarios { Reply }
import ../main { with_server }
import ./support/requests {
  change_order, enter_day, expect_refusal, go_to_march, march, north_id, open_books, operator,
  order, stated, stop_order, take_back,
}
import ./support/set_ups {
  add_equal_districts, add_everything, add_valley, add_valley_with_order, orchard, order_at_orchard,
}

with main

// ## Tokens

test "each request for a token makes a new one, even under the same key" {
  with_server(() => {
    (north, _) = add_valley()
    replies = List.filled_by(2, _ => operator(key: "k").post("/districts/1/token", ""))
    expect replies.all(reply => reply.status() == 201)
    expect replies[0].text_at("token") != replies[1].text_at("token")
    expect north.get("/districts").status() == 401
  })
}

// ## Orders

// This runs many times, and loses a different reply inside `simulate` each time.
test "a retry doesn't order twice, even if a reply is lost" {
  with_server(() => {
    north = add_everything().0.with_header("idempotency-key", "k")
    _ = simulate(only: [:lost_reply], () => order(north, orchard, "2027-03-04", 720))
    expect order(north, orchard, "2027-03-04", 720).status() == 201
    expect north.get("/orders").int_at("items.size") == 1
  })
}

test "an order's key lapses after a day, and then orders again" {
  with_server(() => {
    north = add_valley().0.with_header("idempotency-key", "k")
    expect order_at_orchard(north, 5).int_at("id") == 1
    for (moment, id, committed) in [("02T08:00", 1, 24_000), ("02T10:00", 2, 48_000)] {
      go_to_march(moment)
      repeat = order_at_orchard(north, 5)
      expect repeat.status() == 201 and repeat.int_at("id") == id
      expect stated(north_id, "committed") == committed
    }
  })
}

test "a retry doesn't undo a later change, even if a reply is lost" {
  with_server(() => {
    (north, _) = add_valley_with_order()
    retrying = north.with_header("idempotency-key", "k")
    _ = simulate(only: [:lost_reply], () => change_order(retrying, 1, 8_640))
    expect change_order(retrying, 1, 8_640).int_at("release_volume") == 12_000
    expect change_order(north, 1, 720).status() == 200
    expect change_order(retrying, 1, 8_640).status() == 200
      and stated(north_id, "committed") == 1_000
  })
}

test "a stop whose reply is lost can be sent again" {
  with_server(() => {
    _ = add_valley_with_order()
    go_to_march("03T19:30")
    _ = simulate(only: [:lost_reply], () => stop_order(1, key: "k"))
    expect stop_order(1, key: "k").int_at("stopped_after") == 2
  })
}

// ## The books

test "a day that was taken back isn't reported as saved under its old key" {
  with_server(() => {
    _ = add_valley()
    go_to_march("03T09:00")
    first = [1, 2].map(on_day => enter_day(march(on_day), "105", key: march(on_day)))
    again = enter_day(march(2), "105", key: march(2))
    expect again.status() == 201 and again.body == first[1].body

    for on_day in [2, 1] { take_back(march(on_day)) }
    expect enter_day(march(1), "104.9", key: "corrected").status() == 201
    expect_refusal(enter_day(march(2), "105", key: march(2)), "already_done")
    expect operator().get("/days/2027-03-02").status() == 404

    saved = enter_day(march(2), "105", key: "new")
    expect saved.status() == 201 and operator().get("/days/2027-03-02").body == saved.body
    expect_refusal(enter_day(march(2), "105", key: march(2)), "already_done")
  })
}

type BookStep = enter | take_back
type BookSteps = List<BookStep> where it.size <= 8

// Day 0 is the opening.
fn send_day_under(key: Str, on_day: Int) -> Reply {
  if on_day == 0 { open_books(key: key) } else { enter_day(march(on_day), "105", key: key) }
}

test "a repeat gets 201 just while what it saved is in the books" (steps: BookSteps) {
  with_server(() => {
    _ = add_equal_districts()
    go_to_march("09T09:00")
    var sent = List<(Text, Int)>(), keys_in_books = List<Text>()
    for i, step in steps {
      if step == :take_back and keys_in_books.pop() is not none {
        take_back(if keys_in_books.is_empty() { "2027-02-28" } else { march(keys_in_books.size) })
      } else {
        expect send_day_under("step-{i}", keys_in_books.size).status() == 201
        sent.push(("step-{i}", keys_in_books.size))
        keys_in_books.push("step-{i}")
      }

      for (key, on_day) in sent {
        repeat = send_day_under(key, on_day)
        if keys_in_books.has(key) {
          expect repeat.status() == 201
          expect repeat.body == operator().get("/days/{repeat.text_at("day")}").body
        } else {
          expect_refusal(repeat, "already_done")
        }
      }

      expect operator().get("/days").int_at("items.size") == keys_in_books.size
    }
  })
}
