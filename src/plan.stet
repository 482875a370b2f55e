// Plans how to cure a train's overloads, by sliding one row of items after another.
import ./advice { best_slide }
import ./loads { Bearing, are_loads_of }
import ./slides { Outcome }
import ./train { Train }

// Returns the steps in order, each with the train that it leaves. `before` has the loads as drawn.
pub fn plan(train: Train, before: [Bearing]) -> List<Outcome> {
  proved require are_loads_of(train, before)

  var steps = List<Outcome>(), now = train, bearings = copy before
  while best_slide(now, bearings, max_items: Int.max_value()) is some(found) {
    now = found.shortest.moved
    bearings = found.shortest.bearings
    steps.push(found.shortest)
  }

  steps
}
