const canal: List<Stretch> = [Stretch { travel_hours: 30, seepage: 20 }]
const wanted = Flow { hour: 48, volume: 800 }

test "an order needs the water and its losses, beyond what's already ordered" {
  expect accept(canal, wanted, Standing { share: 1_500, committed: 500 }, 0)
    == Flow { hour: 18, volume: 1_000 }
  expect accept(canal, wanted, Standing { share: 1_500, committed: 501 }, 0) fails :not_covered
  expect accept(canal, wanted, Standing { share: 1_500, committed: 9_000 }, 0) fails :not_covered
}

test "an order needs time to get there" {
  expect accept(canal, wanted, Standing { share: 1_000, committed: 0 }, 18).hour == 18
  expect accept(canal, wanted, Standing { share: 1_000, committed: 0 }, 19) fails :too_late
}

test "a release is drawn on the days that it runs" {
  expect draws(Flow { hour: 42, volume: 1_001 }) == [
    Draw { day_number: 1, from_hour: 18, until_hour: 24, volume: 251 },
    Draw { day_number: 2, from_hour: 0, until_hour: 18, volume: 750 },
  ]
  expect draws(Flow { hour: 48, volume: 9 })
    == [Draw { day_number: 2, from_hour: 0, until_hour: 24, volume: 9 }]
  expect draws(Flow { hour: 47, volume: 1 })
    == [Draw { day_number: 1, from_hour: 23, until_hour: 24, volume: 1 }]
}
