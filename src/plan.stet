// Plans how to cure a train's overloads, by sliding one row of items after another.
import ./loads { Bearing, are_loads_of }
import ./rounding { is_safely_rounded, round_step }
import ./search { best_slide }
import ./slides { Outcome, Slide, slid }
import ./statics { statics }
import ./train { Train }
import ./units { Increment }
import ./vocabulary { cures, cures_on, has_no_cure, is_best, is_cure, is_outcome_of, is_safe }

part proofs/plan

// A step may slide a row of any number of items.
const any_count = Int.max_value()

// The train once that many of the steps have been taken.
spec fn train_after(train: Train, steps: [Outcome], taken: Int) -> Train {
  steps.get(taken - 1)?.moved else train
}

// Whatever is reported to tip after the step would also tip after the best slide, unrounded.
spec fn loses_no_balance(step: Outcome, train: Train) -> Bool {
  opaque
  every exact: Slide {
    if is_best(train, exact, any_count) {
      every at, bearing in step.bearings {
        if bearing.tips { statics(slid(train, exact), at).tips }
      }
    }
  }
}

// The step is the best slide, safely rounded, and cures as much. An increment of 1 changes nothing.
spec fn is_best_step(step: Outcome, train: Train, increment: Increment) -> Bool {
  opaque
  is_outcome_of(step, train)
    and is_cure(train, step.slide)
    and (if increment == 1 { is_best(train, step.slide, any_count) })
    and any exact: Slide {
      is_best(train, exact, any_count)
        and is_safely_rounded(train, step.slide, exact, increment)
        and cures(train, step.slide) == cures(train, exact)
    }
}

// Each item is on the deck that it was drawn on, and fixed cargo is at the very place.
spec fn keeps_its_cargo(drawn: Train, now: Train) -> Bool {
  opaque
  now.vehicles.size == drawn.vehicles.size and every at, vehicle in drawn.vehicles {
    cargo = now.vehicles[at].cargo
    cargo.size == vehicle.cargo.size and every index, item in vehicle.cargo {
      cargo[index].deck == item.deck
        and cargo[index].is_fixed == item.is_fixed
        and (if item.is_fixed { cargo[index].span == item.span })
    }
  }
}

// No axle group is over its limit, unless it was drawn at least as far over.
spec fn is_no_more_overloaded(drawn: Train, now: Train) -> Bool {
  opaque
  now.vehicles.size == drawn.vehicles.size and every at, vehicle in drawn.vehicles {
    now.vehicles[at].groups == vehicle.groups and every index, group in vehicle.groups {
      statics(now.vehicles, at).axle(index)
        <= max(group.limit, statics(drawn.vehicles, at).axle(index))
    }
  }
}

// Returns the best slide of any row, safely rounded.
fn next_step(train: Train, before: [Bearing], increment: Increment) -> Outcome? {
  proved require are_loads_of(train, before)
  claim terminates
  claim if result is none { has_no_cure(train, any_count) }
  claim if result is some(step) { is_outcome_of(step, train) and is_cure(train, step.slide) }
  claim if result is some(step) { is_best_step(step, train, increment) }
  claim if result is some(step) { loses_no_balance(step, train) }

  exact = (try best_slide(train, before, max_items: any_count)).shortest
  round_step(train, before, exact, increment)
}

// Returns the steps in order, each with the train that it leaves. `before` has the loads as drawn.
pub fn plan(train: Train, before: [Bearing], increment: Increment = 1) -> List<Outcome> {
  proved require are_loads_of(train, before)
  claim terminates
  claim every at, step in result {
    is_best_step(step, train_after(train, result, at), increment)
  }

  // Rounding a step never leaves a dolly tipping that the exact step would have balanced.
  claim every at, step in result { loses_no_balance(step, train_after(train, result, at)) }

  // It never stops while a safe slide of some row would cure an overload.
  claim has_no_cure(train_after(train, result, result.size), any_count)

  // However many steps are taken, they don't add up to any harm.
  claim every step in result {
    keeps_its_cargo(train, step.moved) and is_no_more_overloaded(train, step.moved)
  }

  var steps = List<Outcome>(), now = train, bearings = copy before
  while next_step(now, bearings, increment) is some(step) {
    invariant now == train_after(train, steps, steps.size) and are_loads_of(now, bearings)

    // Harm is measured from the train as drawn, and not only from the step before.
    invariant keeps_its_cargo(train, now) and is_no_more_overloaded(train, now)
    decreases overloads(now)  // Each step cures one, and creates none.

    proof fewer_overloads_are_left(now, step)
    proof cargo_is_still_kept(train, now, step)
    proof harm_never_adds_up(train, now, step)
    now = step.moved
    bearings = step.bearings
    steps.push(step)
  }

  steps
}
