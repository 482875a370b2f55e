// Asks for a train's slides, and follows them.
import ../advice { suggest }
import ../plan { plan }
import ../rounding { round_range }
import ../slides { Slide }
import ../train { Train, Vehicle }
import ../units { Increment }
import ./builders { loads_of }

// Returns the shortest slide, and the farthest one's offset.
pub fn range_of(vehicles: [Vehicle], increment: Increment = 1) -> (Slide, Int)? {
  train = Train { vehicles: copy vehicles }
  before = loads_of(train)
  found = round_range(train, before, try suggest(train, before), increment)
  (found.shortest.slide, found.farthest.slide.offset)
}

pub fn slides_of(train: Train, increment: Increment = 1) -> List<Slide> {
  plan(train, loads_of(train), increment).map(step => step.slide)
}
