fn stretch(travel_hours: TravelHours, seepage: Seepage) -> Stretch {
  Stretch { travel_hours, seepage }
}

test "losses compound, and delays add up" {
  route = [stretch(20, 10), stretch(10, 20)]
  expect release_for(route, Flow { hour: 100, volume: 720 }) == Flow { hour: 70, volume: 1_000 }
}

test "a part of a cubic meter is rounded up, so that the farm isn't short" {
  expect release_for([stretch(0, 0.01)], Flow { hour: 0, volume: 1 })?.volume == 2
  expect release_for([stretch(0, 0)], Flow { hour: 0, volume: 1 })?.volume == 1
}

test "a canal can lose too much for any release to get through" {
  expect release_for(List.filled(3, stretch(1, 99.99)), Flow { hour: 0, volume: 1 })?.volume
    == max_volume
  expect release_for(List.filled(4, stretch(1, 99.99)), Flow { hour: 0, volume: 1 }) is none
}
