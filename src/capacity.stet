// Compares the flows at one place, which is the dam's outlet or the head of a stretch, with the
// limits there. Days and hours are numbered as in calendar.stet.
import ./timetable { Hourly }
import ./units { Volume, max_volume }

// A day that's left out is no bound.
pub data Limit { capacity: Volume, first_day: Int? = none, last_day: Int? = none }

fn Limit.holds_on(self, day: Int) -> Bool { (@first_day else day) <= day <= (@last_day else day) }

// Returns none if any flow fits.
pub fn on_day(limits: [Limit], day: Int) -> Volume? {
  var lowest: Volume? = none
  for limit in limits {
    if limit.holds_on(day) { lowest = min(limit.capacity, lowest else limit.capacity) }
  }

  lowest
}

// What an order counts for in each of its 24 hours at a place, if `volume` enters there.
pub fn rate_of(volume: Volume) -> Size { volume.ceil_div(24) }

// Orders that flow at `rate` between them, for the 24 hours from `hour`.
pub data Load { hour: Int, rate: Size, newest_id: Int }

// Returns the flow in each of the 24 hours from `start`.
pub fn by_hour(loads: [Load], start: Int) -> Hourly {
  var flows = List.filled(24, 0)
  for load in loads {
    offset = load.hour - start
    for i in max(offset, 0)..min(offset + 24, 24) { flows[i] += load.rate }
  }

  flows
}

// Returns the most that one more order can bring in the 24 hours from `start`, with none of them
// overfull. That's 0 if one already is.
pub fn room(limits: [Limit], loads: [Load], start: Int) -> Volume {
  var most = max_volume
  for i, flow in by_hour(loads, start) {
    capacity = on_day(limits, (start + i).floor_div(24)) else continue
    most = min(most, 24 * max(capacity - flow, 0))
  }

  most
}

// Returns the newest order that flows in an overfull hour, of those that enter at `first_hour` or
// later. `loads` are in order of their hours.
pub fn newest_without_room(limits: [Limit], loads: [Load], first_hour: Int) -> Int? {
  // The flow only rises as a load begins, and the capacity only falls at midnight, so those are the
  // hours to look at. In each, `loads[ended..begun]` are flowing.
  var hour = try loads.first()?.hour
  var ended = 0, begun = 0, flow = 0, newest: Int? = none
  loop {
    while begun < loads.size and loads[begun].hour <= hour {
      flow += loads[begun].rate
      begun += 1
    }

    while ended < begun and loads[ended].hour + 24 <= hour {
      flow -= loads[ended].rate
      ended += 1
    }

    day = hour.floor_div(24)
    if on_day(limits, day) is some(capacity) and flow > capacity {
      for load in loads[ended..begun] {
        if load.hour >= first_hour { newest = max(load.newest_id, newest else load.newest_id) }
      }
    }

    (next_load, midnight) = (loads.get(begun)?.hour, (day + 1) * 24)
    hour = if ended < begun { min(next_load else midnight, midnight) } else { next_load else break }
  }

  newest
}
