const survey: List<Point> = [
  Point { level: 100, volume: 0 },
  Point { level: 110, volume: 10_000 },
  Point { level: 113, volume: 20_000 },
]

expect volume_at(survey, 100) == 0
expect volume_at(survey, 104.5) == 4_500
expect volume_at(survey, 110) == 10_000
expect volume_at(survey, 112) == 16_666
expect volume_at(survey, 113) == 20_000
expect volume_at(survey, 99.999) is none
expect volume_at(survey, 113.001) is none

expect not is_rising([]) and not is_rising(survey[..1]) and not is_rising(survey.reversed())
expect not is_rising([Point { level: 1, volume: 5 }, Point { level: 1, volume: 6 }])
expect not is_rising([Point { level: 1, volume: 5 }, Point { level: 2, volume: 5 }])

test "the widest table doesn't overflow" {
  widest = [Point { level: -10_000, volume: 0 }, Point { level: 10_000, volume: units.max_volume }]
  expect volume_at(widest, 9_999.999) == 999_999_950_000
}
