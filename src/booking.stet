// Decides whether an order can be accepted, and which days its release is drawn on.
import ./portions
import ./routing { Flow, Stretch, arriving }
import ./units { HourOfDay, PositiveVolume, Volume }

// `share` is a district's water after the last day that was entered. `committed` is what the
// schedule has sent it since, plus what's ordered for the hours to come. Water that was stopped, or
// cut from an hour that has begun, isn't counted.
pub data Standing { share: Volume, committed: Size }

pub fn Standing.available(self) -> Volume {
  claim result == max(@share - @committed, 0)

  if @committed < @share { @share - @committed } else { 0 }
}

pub type Refusal = too_late | not_covered

// Returns the release for an order. `first_hour` is the earliest that one could still start.
pub fn accept(route: [Stretch], wanted: Flow, standing: Standing, first_hour: Int) -> Flow {
  spec spare = standing.share - standing.committed
  spec start = wanted.hour - route.sum(stretch => stretch.travel_hours)

  // It's accepted just when there's time, and the district's spare water would get there in full.
  claim succeeds == (start >= first_hour and spare > 0 and arriving(route, spare) >= wanted.volume)

  // The district never promises water that it doesn't have, and never pays for more than it needs.
  claim if succeeds { standing.committed + result.volume <= standing.share }
  claim if succeeds {
    result.hour == start
      and arriving(route, result.volume) >= wanted.volume
      and arriving(route, result.volume - 1) < wanted.volume
  }

  release_from(standing.available(), route, wanted, first_hour)
}

// Returns a new release for an order, after a change to it or to its route, and commits that in
// place of `before`.
pub fn Standing.accept_change(
  edit self,
  route: [Stretch],
  wanted: Flow,
  before: PositiveVolume,
  first_hour: Int,
) -> Flow {
  require before <= @committed

  spec start = wanted.hour - route.sum(stretch => stretch.travel_hours)

  // The order keeps the water that it had, and can add whatever the district has to spare.
  claim succeeds
    == (start >= first_hour
      and arriving(route, before + max(old @share - old @committed, 0)) >= wanted.volume)

  claim if succeeds {
    result.hour == start
      and arriving(route, result.volume) >= wanted.volume
      and arriving(route, result.volume - 1) < wanted.volume
  }

  claim if succeeds { @committed == old @committed - before + result.volume }

  // It never leaves the district short of water, or shorter than it was.
  claim @share == old @share and @committed <= max(@share, old @committed)

  release = release_from(before + @available(), route, wanted, first_hour)
  @committed = @committed - before + release.volume
  release
}

// Returns the release for `wanted`, if there's time for it and it takes no more than `water`.
fn release_from(water: Volume, route: [Stretch], wanted: Flow, first_hour: Int) -> Flow {
  release = routing.release_for(route, wanted) else fail Refusal.not_covered
  if release.hour < first_hour { fail Refusal.too_late }
  if release.volume > water { fail Refusal.not_covered }
  release
}

// The part of a release that leaves the dam on one day.
pub data Draw {
  day_number: Int,
  from_hour: HourOfDay,
  until_hour: HourOfDay,
  volume: PositiveVolume,
}

// A release runs evenly for 24 hours, so that it arrives all through the day that was asked for.
// Unless it starts at midnight, it's drawn on two days, and the first gets any odd cubic meter.
pub fn draws(release: Flow) -> List<Draw> {
  claim result.sum(draw => draw.volume) == release.volume
  claim every draw in result {
    release.hour <= draw.day_number * 24 + draw.from_hour
      and draw.from_hour < draw.until_hour
      and draw.day_number * 24 + draw.until_hour <= release.hour + 24
      and portions.is_in_proportion(
        draw.volume,
        release.volume,
        draw.until_hour - draw.from_hour,
        24,
      )
  }

  (day_number, start) = (release.hour.floor_div(24), release.hour.floor_mod(24))
  early = (release.volume * (24 - start)).ceil_div(24)
  first = Draw { day_number, from_hour: start, until_hour: 24, volume: early }
  late = PositiveVolume.of(release.volume - early) else return [first]
  [first, Draw { day_number: day_number + 1, from_hour: 0, until_hour: start, volume: late }]
}
