// Compares the flows at one place, which is the dam's outlet or the head of a stretch, with the
// limits there. Days and hours are numbered as in calendar.stet.
import ./timetable { Hourly }
import ./units { Volume, max_volume }

// A day that's left out is no bound.
pub data Limit { capacity: Volume, first_day: Int? = none, last_day: Int? = none }

fn Limit.holds_on(self, day: Int) -> Bool { (@first_day else day) <= day <= (@last_day else day) }

spec fn is_in_force(limit: Limit, day: Int) -> Bool {
  (if limit.first_day is some(first) { first <= day })
    and (if limit.last_day is some(last) { day <= last })
}

// Returns none if any flow fits.
pub fn on_day(limits: [Limit], day: Int) -> Volume? {
  claim every limit in limits {
    if is_in_force(limit, day) { result is some(capacity) and capacity <= limit.capacity }
  }

  claim if result is some(capacity) {
    any limit in limits { is_in_force(limit, day) and limit.capacity == capacity }
  }

  var lowest: Volume? = none
  for limit in limits {
    if limit.holds_on(day) { lowest = min(limit.capacity, lowest else limit.capacity) }
  }

  lowest
}

// What an order counts for in each of its 24 hours at a place, if `volume` enters there.
pub fn rate_of(volume: Volume) -> Size {
  claim 24 * (result - 1) < volume <= 24 * result

  volume.ceil_div(24)
}

// Orders that flow at `rate` between them, for the 24 hours from `hour`.
pub data Load { hour: Int, rate: Size, newest_id: Int }

spec fn flow_at(loads: [Load], hour: Int) -> Int {
  loads.sum(load => if load.hour <= hour < load.hour + 24 { load.rate } else { 0 })
}

spec fn is_overfull(limits: [Limit], hour: Int, flow: Int) -> Bool {
  any limit in limits {
    is_in_force(limit, hour.floor_div(24)) and flow > limit.capacity
  }
}

// Returns the flow in each of the 24 hours from `start`.
pub fn by_hour(loads: [Load], start: Int) -> Hourly {
  claim every i in 0..24 { result[i] == flow_at(loads, start + i) }

  var flows = List.filled(24, 0)
  for load in loads {
    offset = load.hour - start
    for i in max(offset, 0)..min(offset + 24, 24) { flows[i] += load.rate }
  }

  flows
}

// Returns the most that one more order can bring in the 24 hours from `start`, with none of them
// overfull. That's 0 if one already is.
pub fn room(limits: [Limit], loads: [Load], start: Int) -> Volume {
  claim every volume in 1..=max_volume {
    (volume <= result) == every i in 0..24 {
      not is_overfull(limits, start + i, flow_at(loads, start + i) + volume.ceil_div(24))
    }
  }

  var most = max_volume
  for i, flow in by_hour(loads, start) {
    capacity = on_day(limits, (start + i).floor_div(24)) else continue
    most = min(most, 24 * max(capacity - flow, 0))
  }

  most
}

proof fn flow_is_of_slice(loads: [Load], from: Int, until: Int, hour: Int) {
  require 0 <= from <= until <= loads.size
  require every k in 0..loads.size {
    (loads[k].hour <= hour < loads[k].hour + 24) == (from <= k < until)
  }

  claim flow_at(loads, hour) == loads[from..until].sum(load => load.rate)
}

proof fn flow_does_not_rise(loads: [Load], hour: Int, later: Int) {
  require hour <= later and every load in loads { load.hour <= hour or load.hour > later }

  claim flow_at(loads, later) <= flow_at(loads, hour)
}

spec fn is_crowded(limits: [Limit], loads: [Load], load: Load, hour: Int) -> Bool {
  load.hour <= hour < load.hour + 24 and is_overfull(limits, hour, flow_at(loads, hour))
}

// Returns the newest order that flows in an overfull hour, of those that enter at `first_hour` or
// later. `loads` are in order of their hours.
pub fn newest_without_room(limits: [Limit], loads: [Load], first_hour: Int) -> Int? {
  require every i in 1..loads.size { loads[i - 1].hour <= loads[i].hour }

  // No such order is missed, and none is named that isn't one.
  claim every load in loads {
    every at: Int {
      if load.hour >= first_hour and is_crowded(limits, loads, load, at) {
        result is some(id) and id >= load.newest_id
      }
    }
  }

  claim if result is some(id) {
    any load in loads {
      load.newest_id == id
        and load.hour >= first_hour
        and any at: Int { is_crowded(limits, loads, load, at) }
    }
  }

  // The flow only rises as a load begins, and the capacity only falls at midnight, so those are the
  // hours to look at. In each, `loads[ended..begun]` are flowing.
  var hour = try loads.first()?.hour
  var ended = 0, begun = 0, flow = 0, newest: Int? = none
  loop {
    invariant 0 <= ended <= begun <= loads.size
    invariant flow == loads[ended..begun].sum(load => load.rate)
    invariant every k in 0..ended { loads[k].hour + 24 <= hour }
    invariant every k in 0..begun { loads[k].hour <= hour }
    invariant every load in loads {
      every at: Int {
        if at < hour and load.hour >= first_hour and is_crowded(limits, loads, load, at) {
          newest is some(id) and id >= load.newest_id
        }
      }
    }

    invariant if newest is some(id) {
      any load in loads {
        load.newest_id == id
          and load.hour >= first_hour
          and any at: Int { is_crowded(limits, loads, load, at) }
      }
    }

    while begun < loads.size and loads[begun].hour <= hour {
      invariant ended <= begun <= loads.size and flow == loads[ended..begun].sum(load => load.rate)
      invariant every k in 0..begun { loads[k].hour <= hour }

      flow += loads[begun].rate
      begun += 1
    }

    while ended < begun and loads[ended].hour + 24 <= hour {
      invariant 0 <= ended <= begun and flow == loads[ended..begun].sum(load => load.rate)
      invariant every k in 0..ended { loads[k].hour + 24 <= hour }

      flow -= loads[ended].rate
      ended += 1
    }

    proof flow_is_of_slice(loads, ended, begun, hour)
    day = hour.floor_div(24)
    if on_day(limits, day) is some(capacity) and flow > capacity {
      for load in loads[ended..begun] {
        if load.hour >= first_hour { newest = max(load.newest_id, newest else load.newest_id) }
      }
    }

    prove every load in loads {
      if load.hour >= first_hour and is_crowded(limits, loads, load, hour) {
        newest is some(id) and id >= load.newest_id
      }
    }

    (next_load, midnight) = (loads.get(begun)?.hour, (day + 1) * 24)
    next = if ended < begun { min(next_load else midnight, midnight) } else { next_load else break }
    prove every at in hour..next { flow_at(loads, at) <= flow } by {
      flow_does_not_rise(loads, hour, at)
    }

    prove every load in loads {
      every at in hour..next {
        if is_crowded(limits, loads, load, at) { is_crowded(limits, loads, load, hour) }
      }
    }

    hour = next
  }

  newest
}
