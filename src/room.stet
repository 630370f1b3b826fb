// Decides whether a release fits all the way to its gate.
import ./routing { Stretch }
import ./units { Volume }

// The most of one more release that may pass the outlet, and enter each stretch of its route.
pub data Room { at_outlet: Volume, in_stretches: List<Volume> }

pub fn Room.fits(self, route: [Stretch], release: Volume) -> Bool {
  require @in_stretches.size == route.size

  var entering = release
  for i, stretch in route {
    if entering > @in_stretches[i] { return false }
    entering = routing.after_seepage(stretch, entering)
  }

  release <= @at_outlet
}
