// Plans one district's releases for a day, hour by hour.
import ./portions { has_no_negatives }
import ./units { HourOfDay, Volume }

// From `hour` on, a demand is planned without `volume` of what was ordered.
pub data Stop { hour: HourOfDay, volume: Size }

// A gate's orders that leave the dam over the same hours. `volume` includes those that were
// stopped.
pub data Demand {
  district_id: Int,
  gate_id: Int,
  from_hour: HourOfDay,
  until_hour: HourOfDay,
  volume: Size,
  stops: List<Stop> = [],
} where from_hour < until_hour and stops.sum(stop => i128(stop.volume)) <= volume

fn Demand.stopped_by(self, hour: HourOfDay) -> Int {
  claim never panics
  claim 0 <= result <= @volume
  claim if @stops.all(stop => stop.hour <= hour) { result == @stops.sum(stop => stop.volume) }

  @stops.sum(stop => if stop.hour <= hour { Int(stop.volume) } else { 0 })
}

// How the orders that haven't been stopped by `hour` are spread over the day.
fn Demand.ordered_as_of(self, hour: HourOfDay) -> Hourly {
  spread(@volume - @stopped_by(hour), @from_hour, @until_hour)
}

// What's ordered for `hour` and the rest of the day, as that hour begins.
pub fn Demand.due_from(self, hour: HourOfDay) -> Int {
  spec running = @volume - @stops.sum(stop => if stop.hour <= hour { Int(stop.volume) } else { 0 })

  claim 0 <= result <= running <= @volume
  claim if hour <= @from_hour { result == running }
  claim if hour >= @until_hour { result == 0 }

  @ordered_as_of(hour)[hour..].sum()
}

// A volume for each hour of a day.
pub type Hourly = List<Int> where it.size == 24

// Spreads `volume` evenly over some hours, with any odd cubic meters in the earliest.
fn spread(volume: Int, from_hour: HourOfDay, until_hour: HourOfDay) -> Hourly {
  require volume == 0 or (volume > 0 and from_hour < until_hour)

  claim never panics
  claim result.sum() == volume and has_no_negatives(result)
  claim every hour in 0..24 {
    if hour < from_hour or hour >= until_hour { result[hour] == 0 }
  }

  claim every early in from_hour..until_hour {
    every late in early..until_hour { 0 <= result[early] - result[late] <= 1 }
  }

  var hourly = List.filled(24, 0)
  if volume == 0 { return hourly }
  hours = until_hour - from_hour
  (each_hour, odd) = (volume / hours, volume % hours)
  for i in 0..hours {
    invariant hourly.size == 24 and hourly.sum() == i * each_hour + min(i, odd)

    hourly[from_hour + i] = if i < odd { each_hour + 1 } else { each_hour }
  }

  hourly
}

// What the outlet is to pass for a demand.
pub data Release { demand: Demand, hourly: Hourly = List.filled(24, 0) }

pub fn Release.volume(self) -> Int { @hourly.sum() }

// What counts against the district's share, when `hour` is the first that hasn't begun.
pub fn Release.committed(self, hour: HourOfDay) -> Int {
  // Nothing counts but what was sent, and what would be if there's the water. A stop is only later
  // than `hour` if the clock has been set back.
  claim if @demand.stops.all(stop => stop.hour <= hour) {
    result == @hourly[..hour].sum() + @demand.due_from(hour)
  }

  to_come = List.filled_by(24 - hour, i => @demand.ordered_as_of(hour + i)[hour + i])
  @hourly[..hour].sum() + to_come.sum()
}

spec fn Release.to_come(self, hour: HourOfDay) -> Int { @hourly[hour..].sum() }

// Plans `part` for what's left of this release from `hour` on.
fn Release.with_part(self, part: Int, hour: HourOfDay) -> Release {
  require part == 0 or (part > 0 and hour < @demand.until_hour)

  claim result.demand == @demand and result.hourly[..hour] == @hourly[..hour]
  claim result.to_come(hour) == part

  to_come = spread(part, max(@demand.from_hour, hour), @demand.until_hour)
  Release { demand: @demand, hourly: @hourly[..hour] + to_come[hour..] }
}

// Plans the hours from `hour` on, when the district has `water` for them.
pub fn replan(releases: [Release], hour: HourOfDay, water: Volume) -> List<Release> {
  // The hours that have begun stay as they were.
  claim result.size == releases.size
  claim every i, release in result {
    release.demand == releases[i].demand and release.hourly[..hour] == releases[i].hourly[..hour]
  }

  // The rest come out of the district's own water, and are only cut when that's all gone. None gets
  // more than was ordered for those hours, so an earlier cut isn't made up.
  claim result.sum(release => release.to_come(hour))
    == min(water, releases.sum(release => release.demand.due_from(hour)))
  claim every release in result { 0 <= release.to_come(hour) <= release.demand.due_from(hour) }

  // A release may be under way while later ones can still be changed, so they take nothing from it.
  claim every early in result {
    every late in result {
      if early.demand.from_hour < late.demand.from_hour and late.to_come(hour) > 0 {
        early.to_come(hour) == early.demand.due_from(hour)
      }
    }
  }

  due = releases.map(release => release.demand.due_from(hour))
  starts = releases.map(release => release.demand.from_hour)
  parts = ration(water, due, starts)
  List.filled_by(releases.size, i => releases[i].with_part(parts[i], hour))
}

// Returns what to release of `water` for each of a day's orders, given the hour that each starts.
// If evaporation has left too little for them all, the earliest are served first, since one may
// have run by the time that a later one is canceled or moved.
fn ration(water: Volume, ordered: [Int], starts: [HourOfDay]) -> List<Int> {
  require starts.size == ordered.size
  proved require has_no_negatives(ordered)

  claim result.size == ordered.size and result.sum() <= water
  claim every i in 0..ordered.size { 0 <= result[i] <= ordered[i] }
  claim result == ordered or result.sum() == water
  claim if ordered.sum() <= water { result == ordered }
  claim every i in 0..ordered.size {
    every j in 0..ordered.size {
      if starts[i] < starts[j] and result[j] > 0 { result[i] == ordered[i] }
    }
  }

  // Those that start together are cut by the same fraction.
  claim every i in 0..ordered.size {
    portions.is_in_proportion(
      result[i],
      starting_at(starts[i], result, starts).sum(),
      ordered[i],
      starting_at(starts[i], ordered, starts).sum(),
    )
  }

  var volumes = List.filled(ordered.size, 0)
  for hour in 0..25 {
    invariant volumes.size == ordered.size and volumes.sum() <= water
    invariant every i in 0..ordered.size {
      0 <= volumes[i] <= ordered[i]
        and (if starts[i] >= hour { volumes[i] == 0 })
        and (if starts[i] < hour and volumes.sum() < water { volumes[i] == ordered[i] })
    }

    invariant every i in 0..ordered.size {
      every j in 0..ordered.size {
        if starts[i] < starts[j] and volumes[j] > 0 { volumes[i] == ordered[i] }
      }
    }

    invariant every i in 0..ordered.size {
      if starts[i] < hour {
        portions.is_in_proportion(
          volumes[i],
          starting_at(starts[i], volumes, starts).sum(),
          ordered[i],
          starting_at(starts[i], ordered, starts).sum(),
        )
      }
    }

    served = portions.take_from(starting_at(hour, ordered, starts), water - volumes.sum())
    volumes = portions.plus(volumes, served)
  }

  volumes
}

// Keeps the volumes that start at `hour`, with zero in place of each other one.
fn starting_at(hour: Int, volumes: [Int], starts: [HourOfDay]) -> List<Int> {
  require starts.size == volumes.size

  claim result.size == volumes.size
  claim every i in 0..volumes.size {
    result[i] == if starts[i] == hour { volumes[i] } else { 0 }
  }

  List.filled_by(volumes.size, i => if starts[i] == hour { volumes[i] } else { 0 })
}

// What the schedule releases in all, when there's `water` for orders that come to `ordered`.
pub fn total_released(water: Volume, ordered: Size) -> Volume { min(ordered, water) }

// An allowance is carried past a day's orders as one sum, and the schedule cuts them one by one.
pub proof fn total_agrees_with_schedule(
  water: Volume,
  ordered: [Int],
  starts: [HourOfDay],
  total: Size,
) {
  require starts.size == ordered.size
  require has_no_negatives(ordered) and ordered.sum() == total

  claim total_released(water, total) == ration(water, ordered, starts).sum()
}

pub fn by_hour(releases: [Release]) -> Hourly {
  // The hours come to just what the districts are charged for.
  claim result.sum() == releases.sum(release => release.hourly.sum())

  var hourly = List.filled(24, 0)
  for release in releases { hourly = portions.plus(hourly, release.hourly) }

  hourly
}

// A district's day. `share` is what it held as the last day entered before this one ended. The next
// two are all that the schedule had ever sent it by then, and by the start of this day.
pub data Plan { share: Volume, sent_by_books: Int, sent_by_midnight: Int, releases: List<Release> }

pub fn Plan.total(self) -> Int { @releases.sum(release => release.volume()) }

pub fn Plan.sent_by(self, hour: HourOfDay) -> Int {
  @sent_by_midnight + @releases.sum(release => release.hourly[..hour].sum())
}

// The share, less what the schedule sends from then until `hour` begins.
pub fn Plan.left_at(self, hour: HourOfDay) -> Volume {
  spec sent = @sent_by_midnight - @sent_by_books + @releases.sum(each => each.hourly[..hour].sum())
  claim result <= @share and if sent >= 0 { result == max(@share - sent, 0) }

  // An order that's placed while the clock is set back can be missing from the later total.
  (@share - (@sent_by(hour) - @sent_by_books)).clamp(0, @share)
}
