test "the lowest limit that holds on a day counts" {
  limits = [
    Limit { capacity: 900, first_day: 5 },
    Limit { capacity: 0, first_day: 10, last_day: 10 },
    Limit { capacity: 1_000, last_day: 2 },
  ]

  expect [2, 3, 5, 9, 10, 11].map(day => on_day(limits, day)) == [1_000, none, 900, 900, 0, 900]
}

test "each load flows for 24 hours" {
  loads = [Load { hour: 1, rate: 5 }, Load { hour: 47, rate: 7 }, Load { hour: 48, rate: 9 }]
  expect by_hour(loads, 24) == [5] + List.filled(22, 0) + [7]
  expect by_hour(loads, -100) == List.filled(24, 0)
}

test "the room is set by the tightest hour, on either side of midnight" {
  limits = [Limit { capacity: 10, last_day: 0 }, Limit { capacity: 7, first_day: 1, last_day: 1 }]
  loads = [Load { hour: -23, rate: 4 }, Load { hour: 47, rate: 8 }]
  expect [0, 1, 24, 48].map(start => room(limits, loads, start)) == [144, 168, 0, max_volume]
}
