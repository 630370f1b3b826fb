const canal: List<Stretch> = [
  Stretch { travel_hours: 20, seepage: 10 },
  Stretch { travel_hours: 10, seepage: 20 },
]

test "a release has to fit at each place, less what it has lost above" {
  room = Room { at_outlet: 2_000, in_stretches: [2_000, 900] }
  expect room.fits(canal, 1_001) and not room.fits(canal, 1_002)
  expect not Room { ..room, at_outlet: 999 }.fits(canal, 1_000)
  expect room.offer(canal, 30, Standing { share: 5_000, committed: 0 }, 0)
    == Offer { volume: 720, limited_by: :over_capacity }
}

test "there can be room for the largest volume" {
  most = units.max_volume
  pipe = [Stretch { travel_hours: 0, seepage: 0 }]
  room = Room { at_outlet: most, in_stretches: [most] }
  expect room.offer(pipe, 0, Standing { share: most, committed: 0 }, 0)
    == Offer { volume: most, limited_by: :not_covered }
}
