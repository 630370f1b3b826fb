fn load(hour: Int, rate: Size, newest_id: Int = 1) -> Load { Load { hour, rate, newest_id } }

test "the lowest limit that holds on a day counts" {
  limits = [
    Limit { capacity: 900, first_day: 5 },
    Limit { capacity: 0, first_day: 10, last_day: 10 },
    Limit { capacity: 1_000, last_day: 2 },
  ]

  expect [2, 3, 5, 9, 10, 11].map(day => on_day(limits, day)) == [1_000, none, 900, 900, 0, 900]
}

test "each load flows for 24 hours" {
  loads = [load(1, 5), load(47, 7), load(48, 9)]
  expect by_hour(loads, 24) == [5] + List.filled(22, 0) + [7]
  expect by_hour(loads, -100) == List.filled(24, 0)
}

test "the room is set by the tightest hour, on either side of midnight" {
  limits = [Limit { capacity: 10, last_day: 0 }, Limit { capacity: 7, first_day: 1, last_day: 1 }]
  loads = [load(-23, 4), load(47, 8)]
  expect [0, 1, 24, 48].map(start => room(limits, loads, start)) == [144, 168, 0, max_volume]
}

test "a load is without room if a later one, or a limit from midnight, overfills one of its hours" {
  limits = [Limit { capacity: 10 }, Limit { capacity: 0, first_day: 5, last_day: 5 }]
  expect newest_without_room(limits, [load(0, 6, 2), load(23, 5, 1)], 0) == 2
  expect newest_without_room(limits, [load(0, 6, 2), load(23, 5, 1)], 1) == 1
  expect newest_without_room(limits, [load(0, 6, 2), load(24, 5, 1)], 0) is none
  expect newest_without_room(limits, [load(96, 1, 2), load(97, 1, 1)], 0) == 1
  expect newest_without_room(limits, [], 0) is none
}

type Small = Int where 0 <= it <= 12
type Hour = Int where -30 <= it <= 70
type Day = Int where -2 <= it <= 4

test "looking at some hours finds the same order as looking at them all" (
  given_limits: List<(Small, Day?, Day?)>,
  given_loads: List<(Hour, Small)>,
  first_hour: Hour,
) {
  limits = given_limits.map(((capacity, first, last)) => Limit {
    capacity: 3 * capacity,
    first_day: first.map(day => Int(day)),
    last_day: last.map(day => Int(day)),
  })

  loads = List.filled_by(given_loads.size, id => load(given_loads[id].0, given_loads[id].1, id))
  without_room = loads.filter(each => {
    flows = by_hour(loads, each.hour)
    each.hour >= first_hour and List.filled_by(24, i => i).any(i => {
      on_day(limits, (each.hour + i).floor_div(24)) is some(capacity) and flows[i] > capacity
    })
  })

  expect newest_without_room(limits, loads.sorted_by(each => each.hour), first_hour)
    == without_room.last()?.newest_id
}
