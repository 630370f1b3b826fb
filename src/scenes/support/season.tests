// What can happen in a season, and generators of long ones. clerk.tests plays them.
import random

pub type GateId = Int where 1 <= it <= 4
pub type DistrictId = Int where 1 <= it <= 3
pub type StretchId = Int where 1 <= it <= 4
pub type Hours = Int where 0 <= it <= 30
pub type Percent = Int where 0 <= it <= 30
pub type DaysAhead = Int where 1 <= it <= 4
pub type Amount = Int where 1 <= it <= 1_500
pub type Recency = Int where 1 <= it <= 3  // 1 is a gate's newest order
pub type Capacity = Int where 0 <= it <= 60
pub type Difference = Int where -300 <= it <= 600

// A negative `drying` is a gain. `off_schedule` is what the outlet passed beyond the schedule.
pub data Weather { inflow: Amount?, drying: Difference, spill: Amount?, off_schedule: Difference? }

pub type Event =
  | order(GateId, DaysAhead, Amount)
  | change_order(GateId, Recency, DaysAhead?, Amount?)
  | cancel_newest(GateId)
  | stop(GateId, Recency)
  | wait_six_hours
  | end_day            // and leave it unentered
  | pass_day(Weather)  // and enter each day that has ended
  | take_back_day
  | enter_one_day(Weather)
  | catch_up(Weather)
  | change_space(DistrictId, Amount)
  | change_stretch(StretchId, Hours?, Percent?)
  | add_district(Amount)
  | add_limit(StretchId?, Capacity, DaysAhead?, DaysAhead?)
  | remove_oldest_limit
  | order_all_room(GateId, DaysAhead)
  | inspect_flows
  | crash

// ## A busy month

pub fn busy_month(seed: u64) -> List<Event> {
  var rng = random.new(seed), events = List<Event>()
  for day in 0..30 {
    // The reservoir fills past the districts' space, and then they order it dry.
    is_wet = day < 10
    for gate in 1..=4 {
      events.push(:order(gate, 1 + rng.below(4), 1 + rng.below(if is_wet { 200 } else { 900 })))
      if rng.below(8) == 0 { events.push(:cancel_newest(1 + rng.below(4))) }
      if rng.below(4) == 0 { events.push(:wait_six_hours) }
    }

    if rng.below(3) > 0 {
      events.push(
        :change_stretch(1 + rng.below(4), Hours.of(rng.below(45)), Percent.of(rng.below(45)))
      )
    }

    if rng.below(8) == 0 {
      events.push(:change_space(1 + rng.below(3), 500 + rng.below(1_000)))
    }

    if day == 20 {
      events.push(:add_district(1 + rng.below(500)))
      events.push(:take_back_day)
    }

    if rng.below(3) == 0 {
      events.grow_by(1 + rng.below(3), :take_back_day)
      weather = any_weather(edit rng, is_wet)
      events.push(if rng.below(2) == 0 { :catch_up(weather) } else { :enter_one_day(weather) })
    }

    events.push(if rng.below(6) == 0 { :end_day } else { :pass_day(any_weather(edit rng, is_wet)) })
  }

  events
}

fn any_weather(edit rng: random.Rng, is_wet: Bool) -> Weather {
  Weather {
    inflow: Amount.of(rng.below(700) + if is_wet { 800 } else { -100 }),
    drying: rng.below(900) - 300,
    spill: Amount.of(rng.below(1_500) - 900),
    off_schedule: Difference.of(rng.below(1_800) - 1_400),
  }
}

// ## A drought

// Districts order on each shower, and the next day most of it is gone, which cuts their releases.
// While those run, orders are canceled and the canals change.
pub fn drought(seed: u64) -> List<Event> {
  shower = Weather { inflow: 1_500, drying: 0, spill: none, off_schedule: none }
  var rng = random.new(seed), events = List<Event>()

  // The first three days empty the reservoir.
  events.grow_by(3, :pass_day(Weather { ..shower, inflow: none, drying: 100, spill: 1_500 }))
  for _ in 0..6 {
    events.push(:pass_day(shower))
    for (gate, ahead) in [(1, 2), (1, 3), (2, 2), (3, 1), (3, 2), (4, 2)] {
      events.push(:order(gate, ahead, 50 + rng.below(150)))
    }

    events.push(:pass_day(Weather { ..shower, inflow: none, spill: 1_100 + rng.below(300) }))
    for gate in [3, 4, 1] {
      events.push(:change_stretch(1 + rng.below(4), rng.below(20), none))
      events.push(:cancel_newest(gate))
      events.push(:wait_six_hours)
    }
  }

  events
}

// ## Muddled books

// Districts order most of their water, and at all hours the operator enters days late, takes them
// back, and enters them again with very different readings. The outlet keeps to the schedule.
pub fn muddle(seed: u64) -> List<Event> {
  var rng = random.new(seed), events = List<Event>()
  for _ in 0..12 {
    for gate in 1..=4 {
      events.push(:order(gate, 1 + rng.below(3), 100 + rng.below(500)))
    }

    for _ in 0..4 {
      if rng.below(3) == 0 { events.grow_by(1 + rng.below(2), :take_back_day) }
      weather = Weather {
        inflow: Amount.of(1_500 * rng.below(2)),
        drying: rng.below(200) - 100,
        spill: Amount.of(rng.below(3_000) - 1_500),
        off_schedule: none,
      }

      events.push(match rng.below(8) {
        0 => :cancel_newest(1 + rng.below(4))
        1 => :change_stretch(1 + rng.below(4), rng.below(20), none)
        2 => :order(1 + rng.below(4), 1, 1 + rng.below(300))
        3 | 4 => :enter_one_day(weather)
        else => :catch_up(weather)
      })

      events.push(:wait_six_hours)
    }

    events.push(:end_day)
  }

  events
}

// ## Crowded canals

// Districts take all the room that they're shown, while limits come and go and the canals change.
pub fn crowding(seed: u64) -> List<Event> {
  var rng = random.new(seed), events = List<Event>()
  for _ in 0..12 {
    for _ in 0..3 {
      (first, last) = (DaysAhead.of(rng.below(7)), DaysAhead.of(1 + rng.below(6)))
      events.push(:add_limit(StretchId.of(rng.below(5)), 3 + rng.below(40), first, last))
      events.push(:order(1 + rng.below(4), 1 + rng.below(4), 1 + rng.below(300)))
      events.push(:order_all_room(1 + rng.below(4), 1 + rng.below(4)))
      events.push(match rng.below(4) {
        0 => :cancel_newest(1 + rng.below(4))
        1 => :remove_oldest_limit
        else => :change_stretch(1 + rng.below(4), rng.below(20), Percent.of(rng.below(45)))
      })

      events.push(:wait_six_hours)
    }

    events.push(:inspect_flows)
    events.push(:pass_day(any_weather(edit rng, is_wet: true)))
  }

  events
}

// ## Second thoughts

// After about half of `events`, a district tries to change one of its latest orders.
pub fn with_changes(events: [Event], seed: u64) -> List<Event> {
  var rng = random.new(seed), mixed = List<Event>()
  for event in events {
    mixed.push(event)
    if rng.below(2) == 0 { continue }
    (ahead, volume) = (DaysAhead.of(rng.below(7)), Amount.of(rng.below(900) - 300))
    mixed.push(:change_order(1 + rng.below(4), 1 + rng.below(3), ahead, volume))
  }

  mixed
}

// ## Stops

// Some of `events`' orders are placed twice, and as time passes the operator tries to stop
// releases.
pub fn with_stops(events: [Event], seed: u64) -> List<Event> {
  var rng = random.new(seed), mixed = List<Event>()
  for event in events {
    mixed.push(event)
    if event is :order(gate, ahead, _) and rng.below(2) == 0 {
      mixed.push(:order(gate, ahead, 1 + rng.below(100)))
    }

    if event is :wait_six_hours | :end_day | :pass_day(_) {
      for _ in 0..2 { mixed.push(:stop(1 + rng.below(4), 1 + rng.below(3))) }
    }
  }

  mixed
}
