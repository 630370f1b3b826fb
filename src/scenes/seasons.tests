// Whole seasons, played on the server beside a clerk who keeps the same books by hand.
import ../main { with_server }
import ./support/clerk
import ./support/season

with main

type Season = List<season.Event> where it.size <= 14

test "over any season, the server agrees with a clerk's books" (events: Season) {
  set_time_limit(5m)
  with_server(() => _ = clerk.play(events))
}

// A generated season is short, and seldom lasts until an order is released. These do.
test "over three busy months, the server agrees with a clerk's books" {
  set_time_limit(5m)
  events = season.busy_month(1) + season.busy_month(2) + season.busy_month(3)
  with_server(() => {
    seen = clerk.play(events)
    for case in [
      "cut",
      "late books",
      "added since",
      "short release",
      "surplus release",
      "overflow from some",
      "overflow from within a space",
      "corrected after it ran",
      "overdrawn",
      "new release",
      "stretch too_late",
      "stretch not_covered",
    ] {
      expect seen.has(case)
    }
  })
}

test "through a drought, the server agrees with a clerk's books" {
  set_time_limit(5m)
  with_server(() => {
    expect clerk.play(season.drought(1)).has("changed during a cut")
  })
}

test "however the books are muddled, the server agrees with a clerk's" {
  set_time_limit(5m)
  with_server(() => {
    seen = clerk.play(season.muddle(1) + season.muddle(2) + season.muddle(3))
    for case in ["cut under way", "restored under way", "paid for by the others"] {
      expect seen.has(case)
    }
  })
}

test "however crowded the canals are, the server agrees with a clerk's books" {
  set_time_limit(5m)
  with_server(() => {
    seen = clerk.play(season.crowding(1) + season.crowding(2) + season.crowding(3))
    for case in [
      "limit over_capacity",
      "stretch over_capacity",
      "breach",
      "no room, too_late",
      "no room, over_capacity",
      "some room, over_capacity",
      "some room, not_covered",
    ] {
      expect seen.has(case)
    }
  })
}

test "as orders are changed with too little water, the server agrees with a clerk's books" {
  set_time_limit(5m)
  events = season.drought(2) + season.muddle(4) + season.busy_month(4)
  with_server(() => {
    seen = clerk.play(season.with_changes(events, 1))
    for case in [
      "change while short",
      "change not_covered",
      "change too_late",
      "change after its start",
    ] {
      expect seen.has(case)
    }
  })
}

test "as orders are changed on crowded canals, the server agrees with a clerk's books" {
  set_time_limit(5m)
  with_server(() => {
    seen = clerk.play(season.with_changes(season.crowding(4) + season.crowding(5), 2))
    for case in ["change into its own room", "change over_capacity"] { expect seen.has(case) }
  })
}

test "as releases are stopped, the server agrees with a clerk's books" {
  set_time_limit(5m)
  events = season.drought(3) + season.muddle(5) + season.crowding(6)
  with_server(() => {
    seen = clerk.play(season.with_changes(season.with_stops(events, 1), 3))
    for case in [
      "stop while short",
      "stop on its second day",
      "stop at midnight",
      "stop part of a release",
    ] {
      expect seen.has(case)
    }
  })
}
