// Decides whether a release fits all the way to its gate, and how large an order would.
import json { Json }
import ./booking { Standing }
import ./routing { Flow, Stretch, arriving, passing }
import ./units { PositiveVolume, Volume }

// The most of one more release that may pass the outlet, and enter each stretch of its route.
pub data Room { at_outlet: Volume, in_stretches: List<Volume> }

// Whether each stretch has room for what's left of `sent` as it enters.
spec fn gets_through(route: [Stretch], rooms: [Volume], sent: Int) -> Bool {
  first = route.first() else return true
  room = rooms.first() else return false
  sent <= room and gets_through(route[1..], rooms[1..], passing(first, sent))
}

pub fn Room.fits(self, route: [Stretch], release: Volume) -> Bool {
  require @in_stretches.size == route.size

  claim result == (release <= @at_outlet and gets_through(route, @in_stretches, release))

  var entering = release
  for i, stretch in route {
    if entering > @in_stretches[i] { return false }
    entering = routing.after_seepage(stretch, entering)
  }

  release <= @at_outlet
}

// What comes out of `route` if each stretch turns away what it has no room for.
spec fn carried(route: [Stretch], rooms: [Volume], sent: Int) -> Int {
  first = route.first() else return sent
  room = rooms.first() else return 0
  carried(route[1..], rooms[1..], passing(first, min(sent, room)))
}

// The release for an order, as `booking.accept` is proved to find it.
spec fn is_least_release(route: [Stretch], release: Int, volume: Int) -> Bool {
  arriving(route, release) >= volume and arriving(route, release - 1) < volume
}

proof fn carried_if_release_fits(
  route: [Stretch],
  rooms: [Volume],
  water: Int,
  release: Int,
  volume: Int,
) {
  require rooms.size == route.size and is_least_release(route, release, volume)

  claim (volume <= carried(route, rooms, water))
    == (release <= water and gets_through(route, rooms, release))

  if route.first() is some(first) {
    // A cubic meter less going in is at most one less coming out, so what's left of the least
    // release is the least for the rest of the route.
    prove passing(first, release - 1) == passing(first, release) - 1
    carried_if_release_fits(
      route[1..],
      rooms[1..],
      passing(first, min(water, rooms[0])),
      passing(first, release),
      volume,
    )
  }
}

proof fn carried_is_covered(route: [Stretch], rooms: [Volume], sent: Int, water: Int) {
  require rooms.size == route.size and 0 <= sent <= water

  claim carried(route, rooms, sent) <= min(sent, arriving(route, water))

  if route.first() is some(first) {
    carried_is_covered(
      route[1..],
      rooms[1..],
      passing(first, min(sent, rooms[0])),
      passing(first, water),
    )
  }
}

// Returns the most that can reach the gate, from a release of up to `water` that fits.
fn Room.most_arriving(self, route: [Stretch], water: Volume) -> Volume {
  require @in_stretches.size == route.size

  claim result == carried(route, @in_stretches, min(water, @at_outlet))

  var most = min(water, @at_outlet)
  for i, stretch in route {
    invariant carried(route, @in_stretches, min(water, @at_outlet))
      == carried(route[i..], @in_stretches[i..], most)

    most = routing.after_seepage(stretch, min(most, @in_stretches[i]))
  }

  most
}

pub type Obstacle = not_open | over_quota | too_late | not_covered | over_capacity

// `volume` is the largest order that would be accepted, and `limited_by` is why one more wouldn't.
pub data Offer is Json { volume: Volume, limited_by: Obstacle }

// The order would start to reach its gate at `hour`. `first_hour` is as for `booking.accept`.
pub fn Room.offer(self, route: [Stretch], hour: Int, standing: Standing, first_hour: Int) -> Offer {
  require @in_stretches.size == route.size

  is_late = hour - routing.travel_hours(route) < first_hour
  volume = if is_late { 0 } else { @most_arriving(route, standing.available()) }

  // Nobody holds more than the largest volume.
  one_more = PositiveVolume.of(volume + 1) else return Offer { volume, limited_by: :not_covered }
  _ = booking.accept(route, Flow { hour, volume: one_more }, standing, first_hour) catch refusal {
    return match refusal {
      :too_late => Offer { volume, limited_by: :too_late }
      :not_covered => Offer { volume, limited_by: :not_covered }
    }
  }

  Offer { volume, limited_by: :over_capacity }
}

// Rule 9, for any order. It's judged here as `place_order` does it.
pub fn offer_is_kept(
  room: Room,
  route: [Stretch],
  wanted: Flow,
  standing: Standing,
  first_hour: Int,
) -> Bool {
  require room.in_stretches.size == route.size

  claim result

  offer = room.offer(route, wanted.hour, standing, first_hour)
  spec most_sent = min(standing.available(), room.at_outlet)
  proof carried_is_covered(route, room.in_stretches, most_sent, standing.available())
  is_one_more = wanted.volume == offer.volume + 1
  release = booking.accept(route, wanted, standing, first_hour) catch refusal {
    code: Obstacle = if refusal == :too_late { :too_late } else { :not_covered }
    return wanted.volume > offer.volume and (not is_one_more or offer.limited_by == code)
  }

  proof carried_if_release_fits(route, room.in_stretches, most_sent, release.volume, wanted.volume)
  if room.fits(route, release.volume) { return wanted.volume <= offer.volume }
  wanted.volume > offer.volume and (not is_one_more or offer.limited_by == :over_capacity)
}
