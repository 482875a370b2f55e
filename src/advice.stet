// Searches for the one slide that cures the most overloads.
//
// As an item slides one way, each load only rises or only falls, even after rounding. So the safe
// distances run from 0 up to some limit, and what's cured on the way stays cured. That lets the
// search bisect. It only keeps what `try_slide` accepts, so safety doesn't depend on this.
import ./loads { Bearing, are_loads_of }
import ./slides { Outcome, Slide, is_allowed, is_safe, may_stop_short, slid, try_slide }
import ./statics { can_be_weighed, statics }
import ./train { Item, Train }

part proofs/advice

// Sliding the item by either amount, or by any in between, cures the same overloads.
pub data Suggestion { shortest: Outcome, farthest: Outcome, cure_count: Int }

spec fn cures_an_overload(train: Train, before: [Bearing], after: [Bearing]) -> Bool {
  any at, vehicle in train.vehicles {
    any index, group in vehicle.groups {
      at < before.size
        and at < after.size
        and index < before[at].axles.size
        and index < after[at].axles.size
        and after[at].axles[index] <= group.limit < before[at].axles[index]
    }
  }
}

spec fn is_good(outcome: Outcome, train: Train, before: [Bearing]) -> Bool {
  is_safe(outcome, train, before) and cures_an_overload(train, before, outcome.bearings)
}

// The item has cargo right against the end that it would slide toward.
spec fn pushes_a_neighbor(slide: Slide, train: Train) -> Bool {
  cargo = train.vehicles[slide.vehicle].cargo
  item = cargo[slide.item]
  any other in cargo {
    other.deck.level == item.deck.level
      and ((slide.offset > 0 and other.span.from == item.span.to)
        or (slide.offset < 0 and other.span.to == item.span.from))
  }
}

spec fn is_cured(train: Train, slide: Slide, at: Int, index: Int) -> Bool {
  group = train.vehicles.get(at)?.groups.get(index) else return false
  statics(slid(train, slide), at).axle(index)
    <= group.limit
    < statics(train.vehicles, at).axle(index)
}

// A vehicle has at most two axle groups.
spec fn cures_on(train: Train, slide: Slide, at: Int) -> Int {
  Int(is_cured(train, slide, at, 0)) + Int(is_cured(train, slide, at, 1))
}

// The number of overloads that a slide cures.
spec fn cures(train: Train, slide: Slide) -> Int {
  range_list(0, train.vehicles.size).sum(at => cures_on(train, slide, at))
}

// Both ends move one item one way. Each distance from the one to the other is allowed, and cures
// as much.
spec fn is_good_throughout(found: Suggestion, train: Train) -> Bool {
  (least, most) = (found.shortest.slide, found.farthest.slide)
  found.cure_count > 0 and least.offset != 0 and least.is_part_of(most) and every slide: Slide {
    if least.is_part_of(slide) and slide.is_part_of(most) {
      is_allowed(train, slide) and cures(train, slide) == found.cure_count
    }
  }
}

fn count_cures(train: Train, before: [Bearing], outcome: Outcome) -> Int {
  proved require are_loads_of(train, before), is_safe(outcome, train, before)
  claim if result > 0 { cures_an_overload(train, before, outcome.bearings) }
  claim result == cures(train, outcome.slide)

  after = outcome.bearings
  var count = 0
  for at, vehicle in train.vehicles {
    invariant count == range_list(0, at).sum(done => cures_on(train, outcome.slide, done))
    invariant if count > 0 { cures_an_overload(train, before, after) }

    spec ahead = count
    for index, group in vehicle.groups {
      invariant count
        == ahead
          + Int(index > 0 and is_cured(train, outcome.slide, at, 0))
          + Int(index > 1 and is_cured(train, outcome.slide, at, 1))
      invariant if count > 0 { cures_an_overload(train, before, after) }

      if after[at].axles[index] <= group.limit < before[at].axles[index] { count += 1 }
    }
  }

  count
}

// Returns the longest safe slide that goes part of the way to `too_far`, which isn't safe.
fn farthest_slide(train: Train, before: [Bearing], too_far: Slide) -> Outcome? {
  proved require are_loads_of(train, before)
  claim if result is some(outcome) {
    is_safe(outcome, train, before) and is_allowed(train, outcome.slide)
  }

  var farthest: Outcome? = none, safe = 0, unsafe = too_far.offset
  while (unsafe - safe).abs() > 1 {
    offset = (safe + unsafe) / 2
    if try_slide(train, before, Slide { ..too_far, offset }) is some(outcome) {
      farthest = outcome
      safe = offset
    } else {
      unsafe = offset
    }
  }

  farthest
}

// Returns the range of slides that cure as much as `farthest` does, if that cures anything.
fn shorten(train: Train, before: [Bearing], farthest: Outcome) -> Suggestion? {
  proved require are_loads_of(train, before)
  proved require is_safe(farthest, train, before), is_allowed(train, farthest.slide)
  claim if result is some(found) {
    is_good(found.shortest, train, before) and is_good(found.farthest, train, before)
  }

  claim if result is some(found) { is_good_throughout(found, train) }

  proof standing_still_cures_nothing(train, Slide { ..farthest.slide, offset: 0 })
  cure_count = count_cures(train, before, farthest)
  if cure_count <= 0 { return none }

  var shortest = farthest, too_short = 0
  while (shortest.slide.offset - too_short).abs() > 1 {
    invariant is_good(shortest, train, before) and cures(train, shortest.slide) == cure_count
    invariant shortest.slide.is_part_of(farthest.slide)
    invariant Slide { ..farthest.slide, offset: too_short }.is_part_of(shortest.slide)

    offset = (too_short + shortest.slide.offset) / 2
    if try_slide(train, before, Slide { ..farthest.slide, offset }) is some(outcome)
        and count_cures(train, before, outcome) == cure_count {
      shortest = outcome
    } else {
      too_short = offset
    }
  }

  proof cures_grow_along(train, farthest.slide)
  Suggestion { shortest, farthest, cure_count }
}

// Lower is better: more cures, then a shorter slide, then a lighter item.
fn Suggestion.rank(self, train: Train) -> (Int, Int, Int) {
  slide = @shortest.slide
  (-@cure_count, slide.offset.abs(), train.vehicles[slide.vehicle].cargo[slide.item].weight)
}

// Returns none if no slide safely cures an overload. `before` has the loads as they are now.
pub fn suggest(train: Train, before: [Bearing]) -> Suggestion? {
  proved require are_loads_of(train, before)
  claim if result is some(found) {
    is_good(found.shortest, train, before) and is_good(found.farthest, train, before)
  }

  claim if result is some(found) { is_good_throughout(found, train) }

  claim if result is some(found) {
    not pushes_a_neighbor(found.shortest.slide, train)
      and not pushes_a_neighbor(found.farthest.slide, train)
  }

  var best: Suggestion? = none
  for vehicle, carrier in train.vehicles {
    for item, Item { deck, .. } in carrier.cargo {
      off_the_deck = deck.span.to - deck.span.from + 1
      for offset in [-off_the_deck, off_the_deck] {
        farthest = farthest_slide(train, before, Slide { vehicle, item, offset }) else continue
        found = shorten(train, before, farthest) else continue
        if best is some(other) and other.rank(train) <= found.rank(train) { continue }
        best = found
      }
    }
  }

  best
}
