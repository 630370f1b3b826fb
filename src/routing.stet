// Works backward from a gate to the dam, to find how much to release and when.
import ./units { PositiveVolume, Volume, max_volume }

pub type Percent = Decimal(2)

// The part of the water entering a stretch that never reaches its end.
pub type Seepage = Percent where 0 <= it < 100

// Up to a year.
pub type TravelHours = Int where 0 <= it <= 8_784

// 100%, in a Percent's units.
const whole = 10_000

pub data Stretch { travel_hours: TravelHours, seepage: Seepage }

// `volume` has to start entering a stretch at `hour`, which is counted as in calendar.stet.
pub data Flow { hour: Int, volume: PositiveVolume }

pub fn travel_hours(route: [Stretch]) -> Int { route.sum(stretch => Int(stretch.travel_hours)) }

// What comes out of `route` when `volume` goes in. Parts of a cubic meter count as lost.
pub spec fn arriving(route: [Stretch], volume: Int) -> Int {
  first = route.first() else return volume
  arriving(route[1..], passing(first, volume))
}

pub spec fn passing(stretch: Stretch, volume: Int) -> Int {
  claim if volume >= 0 { 0 <= result <= volume }

  (volume * (10_000 - stretch.seepage.units)).floor_div(10_000)
}

// Returns what comes out of `stretch` when `volume` goes in.
pub fn after_seepage(stretch: Stretch, volume: Volume) -> Volume {
  claim result == passing(stretch, volume)

  volume * (whole - stretch.seepage.units) / whole
}

// Returns what has to enter `stretch` for `leaving` to come out, unless no reservoir holds that.
fn entering(stretch: Stretch, leaving: PositiveVolume) -> PositiveVolume? {
  claim if result is some(volume) {
    every sent: Int { (passing(stretch, sent) >= leaving) == (sent >= volume) }
  }

  claim if result is some(volume) { volume >= leaving }
  claim if result is none {
    every sent in 0..=max_volume { passing(stretch, sent) < leaving }
  }

  PositiveVolume.of((leaving * whole).ceil_div(whole - stretch.seepage.units))
}

// `route` runs from the dam to the gate. Returns the flow into its first stretch that has `wanted`
// come out of its last, or none if that takes more than any reservoir holds.
pub fn release_for(route: [Stretch], wanted: Flow) -> Flow? {
  claim terminates

  // The water arrives on time and in full, and no smaller release would do.
  claim if result is some(release) {
    release.hour + route.sum(stretch => stretch.travel_hours) == wanted.hour
      and release.volume >= wanted.volume
  }

  claim every sent in 0..=max_volume {
    (arriving(route, sent) >= wanted.volume) == (result is some(release) and sent >= release.volume)
  }

  first = route.first() else return wanted

  // allow(deep-input): there's a level for each stretch, and canals.stet has a quota on those.
  onward = try release_for(route[1..], wanted)
  Flow { hour: onward.hour - first.travel_hours, volume: try entering(first, onward.volume) }
}
