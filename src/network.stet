// Follows releases down the canals, to find what enters each stretch and when.
import sql { Row }
import ./capacity { Load }
import ./routing
import ./units { Volume }

// A stretch's id, or none for the dam's outlet.
pub type Place = Int?

// The releases that start at `hour`, for the gates at the end of one stretch.
pub data Batch is Row { stretch_id: Int, hour: Int, volumes: List<Volume>, newest_id: Int }

// `upstream` is a position among the links, and `delay` is the travel time from the dam to its
// head.
data Link { id: Int, upstream: Int?, delay: Int, terms: routing.Stretch }

// Each link comes after the one that feeds it.
pub type Network { links: List<Link> = [], positions: Map<Int, Int> = Map() }

pub fn Network.new() -> Network { Network {} }

pub fn Network.add(edit self, id: Int, upstream_id: Int?, terms: routing.Stretch) {
  upstream = upstream_id.map(above => @position(above))
  delay = upstream.map(at => @links[at].delay + @links[at].terms.travel_hours) else 0
  @positions[id] = @links.size
  @links.push(Link { id, upstream, delay, terms })
}

fn Network.position(self, id: Int) -> Int { @positions.get(id) else panic("it was added") }

// There's one way to each place, so every release takes the same time to get there.
pub fn Network.delay_to(self, place: Place) -> Int {
  place.map(id => @links[@position(id)].delay) else 0
}

// Calls `visit` with what enters each of `places`, in the order of `batches`.
pub fn Network.follow(
  self,
  take batches: List<Batch>,
  places: Set<Place>,
  visit: fn(Place, [Load]),
) {
  if places.has(none) { visit(none, batches.map(batch => batch.load(0))) }
  ends = batches.map(batch => @position(batch.stretch_id))
  is_on_the_way = @at_or_above(places)
  for at, link in @links {
    if not is_on_the_way[at] { continue }
    (is_wanted, is_below) = (places.has(link.id), @at_or_below(at))
    var loads = List<Load>()
    for i, end in ends {
      if not is_below[end] { continue }
      if is_wanted { loads.push(batches[i].load(link.delay)) }
      for edit volume in batches[i].volumes { volume = routing.after_seepage(link.terms, volume) }
    }

    if is_wanted { visit(link.id, loads) }
  }
}

// Each order is rounded up by itself.
fn Batch.load(self, delay: Int) -> Load {
  rate = @volumes.sum(volume => capacity.rate_of(volume))
  Load { hour: @hour + delay, rate, newest_id: @newest_id }
}

fn Network.at_or_above(self, places: Set<Place>) -> List<Bool> {
  var marks = @links.map(link => places.has(link.id))
  for at, link in reverse @links {
    if marks[at] and link.upstream is some(above) { marks[above] = true }
  }

  marks
}

fn Network.at_or_below(self, top: Int) -> List<Bool> {
  var marks = List.filled(@links.size, false)
  marks[top] = true
  for at in top + 1..@links.size {
    if @links[at].upstream is some(above) { marks[at] = marks[above] }
  }

  marks
}
