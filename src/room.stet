// Decides whether a release fits all the way to its gate, and how large an order would.
import json { Json }
import ./booking { Standing }
import ./routing { Flow, Stretch }
import ./units { PositiveVolume, Volume }

// The most of one more release that may pass the outlet, and enter each stretch of its route.
pub data Room { at_outlet: Volume, in_stretches: List<Volume> }

pub fn Room.fits(self, route: [Stretch], release: Volume) -> Bool {
  require @in_stretches.size == route.size

  var entering = release
  for i, stretch in route {
    if entering > @in_stretches[i] { return false }
    entering = routing.after_seepage(stretch, entering)
  }

  release <= @at_outlet
}

// Returns the most that can reach the gate, from a release of up to `water` that fits.
fn Room.most_arriving(self, route: [Stretch], water: Volume) -> Volume {
  require @in_stretches.size == route.size

  var most = min(water, @at_outlet)
  for i, stretch in route {
    most = routing.after_seepage(stretch, min(most, @in_stretches[i]))
  }

  most
}

pub type Obstacle = not_open | over_quota | too_late | not_covered | over_capacity

// `volume` is the largest order that would be accepted, and `limited_by` is why one more wouldn't.
pub data Offer is Json { volume: Volume, limited_by: Obstacle }

// The order would start to reach its gate at `hour`. `first_hour` is as for `booking.accept`.
pub fn Room.offer(self, route: [Stretch], hour: Int, standing: Standing, first_hour: Int) -> Offer {
  require @in_stretches.size == route.size

  is_late = hour - routing.travel_hours(route) < first_hour
  volume = if is_late { 0 } else { @most_arriving(route, standing.available()) }

  // Nobody holds more than the largest volume.
  one_more = PositiveVolume.of(volume + 1) else return Offer { volume, limited_by: :not_covered }
  _ = booking.accept(route, Flow { hour, volume: one_more }, standing, first_hour) catch refusal {
    return match refusal {
      :too_late => Offer { volume, limited_by: :too_late }
      :not_covered => Offer { volume, limited_by: :not_covered }
    }
  }

  Offer { volume, limited_by: :over_capacity }
}
