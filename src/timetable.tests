fn unplanned(from_hour: units.HourOfDay, until_hour: units.HourOfDay, volume: Size) -> Release {
  Release { demand: Demand { district_id: 1, gate_id: 1, from_hour, until_hour, volume } }
}

fn volumes(releases: [Release]) -> List<Int> { releases.map(release => release.volume()) }

test "a release's part is spread over its remaining hours, with odd cubic meters first" {
  full = replan([unplanned(18, 24, 603)], 0, 1_000)
  expect full[0].hourly[17..] == [0, 101, 101, 101, 100, 100, 100]
  expect replan(full, 20, 1_000) == full

  cut = replan(full, 20, 10)
  expect cut[0].hourly[17..] == [0, 101, 101, 3, 3, 2, 2]
  expect replan(cut, 22, 1_000)[0].hourly[17..] == [0, 101, 101, 3, 3, 100, 100]
}

test "a cut falls on the latest releases, and equally on those that start together" {
  expect ration(700, [300, 400, 50, 100], [6, 0, 18, 6]) == [225, 400, 0, 75]
  expect ration(700, [300, 400], [23, 0]) == [300, 400]
  expect ration(700, [], []).is_empty()
}

test "releases that are under way are served in the order that they started" {
  full = replan([unplanned(0, 6, 60), unplanned(0, 24, 240), unplanned(4, 24, 200)], 0, 500)
  expect volumes(replan(full, 12, 150)) == [60, 240, 80 + 30]

  // The first two share 110 by the 30 and 210 that are still to come.
  expect volumes(replan(full, 3, 110)) == [30 + 14, 30 + 96, 0]
}

test "a stop takes its order out of the hours from then on, and leaves the others at its gate" {
  var both = unplanned(0, 24, 480)
  both.demand.stops.push(Stop { hour: 12, volume: 240 })
  short = replan([both], 0, 360)
  expect short[0].hourly == List.filled(24, 15)

  stopped = replan(short, 12, 180)[0]
  expect stopped.hourly == List.filled(12, 15) + List.filled(12, 10)
  expect [0, 12, 24].map(hour => stopped.committed(hour)) == [360, 300, 300]
}
