// Searches for the slide of a row that cures the most overloads, and for how far it may go.
//
// As a row slides one way, each load only rises or only falls, even after rounding. So the safe
// distances run from 0 up to some limit, and what's cured on the way stays cured. That lets the
// search bisect, and `cures_grow_along` proves it.
import ./loads { Bearing, are_loads_of }
import ./slides { Outcome, Slide, may_stop_short, staying_changes_nothing, try_slide }
import ./statics { can_be_weighed, is_between }
import ./train { Item, Train }
import ./vocabulary {
  cures, cures_on, has_no_cure, is_best, is_better, is_cure, is_cured, is_outcome_of,
  is_range_of_cures, is_safe, leaves_out,
}

part proofs/search

// Sliding the row by either amount, or by any in between, cures the same overloads.
pub data Suggestion { shortest: Outcome, farthest: Outcome, cure_count: Int }

pub spec fn Suggestion.has(self, slide: Slide) -> Bool {
  @shortest.slide.is_part_of(slide) and slide.is_part_of(@farthest.slide)
}

fn count_cures(train: Train, before: [Bearing], outcome: Outcome) -> Int {
  proved require are_loads_of(train, before), is_outcome_of(outcome, train)
  claim result == cures(train, outcome.slide)

  after = outcome.bearings
  var count = 0
  for at, vehicle in train.vehicles {
    invariant count == range_list(0, at).sum(done => cures_on(train, outcome.slide, done))

    spec ahead = count
    for index, group in vehicle.groups {
      invariant count
        == ahead
          + Int(index > 0 and is_cured(train, outcome.slide, at, 0))
          + Int(index > 1 and is_cured(train, outcome.slide, at, 1))

      if after[at].axles[index] <= group.limit < before[at].axles[index] { count += 1 }
    }
  }

  count
}

// It would take some of the train's items just off their deck.
spec fn is_too_far(train: Train, slide: Slide) -> Bool {
  deck = train.vehicles.get(slide.vehicle)?.cargo.get(slide.item)?.deck else return false
  0 < slide.count <= train.vehicles[slide.vehicle].cargo.size - slide.item
    and slide.offset.abs() == deck.span.to - deck.span.from + 1
}

// Returns the longest safe slide that goes part of the way to `too_far`, which isn't safe.
fn farthest_slide(train: Train, before: [Bearing], too_far: Slide) -> Outcome? {
  proved require are_loads_of(train, before), is_too_far(train, too_far)
  claim if result is some(outcome) {
    is_outcome_of(outcome, train)
      and is_safe(train, outcome.slide)
      and outcome.slide.goes_the_way_of(too_far)
  }

  claim every slide: Slide {
    if slide.goes_the_way_of(too_far) and is_safe(train, slide) {
      result is some(outcome) and slide.is_part_of(outcome.slide)
    }
  }

  var farthest: Outcome? = none, safe = 0, unsafe = too_far.offset
  while (unsafe - safe).abs() > 1 {
    invariant unsafe.sign() == too_far.offset.sign()
      and safe != unsafe
      and is_between(0, safe, unsafe)

    // The answer lies between `safe`, which is safe or is 0, and `unsafe`, which isn't safe.
    invariant not is_safe(train, Slide { ..too_far, offset: unsafe })
    invariant if farthest is some(outcome) {
      safe != 0
        and outcome.slide == Slide { ..too_far, offset: safe }
        and is_outcome_of(outcome, train)
        and is_safe(train, outcome.slide)
    } else {
      safe == 0
    }

    offset = (safe + unsafe) / 2
    if try_slide(train, before, Slide { ..too_far, offset }) is some(outcome) {
      farthest = outcome
      safe = offset
    } else {
      unsafe = offset
    }
  }

  proof nothing_beyond(train, Slide { ..too_far, offset: unsafe })
  farthest
}

// Returns the range of slides that cure as much as `farthest` does, if that cures anything.
fn shorten(train: Train, before: [Bearing], farthest: Outcome) -> Suggestion? {
  proved require are_loads_of(train, before)
  proved require is_outcome_of(farthest, train), is_safe(train, farthest.slide)
  claim (result is not none) == (cures(train, farthest.slide) > 0)
  claim if result is some(found) {
    found.farthest.slide == farthest.slide
      and is_range_of_cures(found, train)
      and every slide: Slide {
        if slide.is_part_of(farthest.slide) and not found.shortest.slide.is_part_of(slide) {
          cures(train, slide) < found.cure_count
        }
      }
  }

  proof cures_grow_along(train, farthest.slide)
  proof only_moving_cures(train)
  cure_count = count_cures(train, before, farthest)
  if cure_count <= 0 { return none }

  var shortest = farthest, too_short = 0
  while (shortest.slide.offset - too_short).abs() > 1 {
    invariant is_outcome_of(shortest, train) and cures(train, shortest.slide) == cure_count
    invariant shortest.slide.is_part_of(farthest.slide)
    invariant Slide { ..farthest.slide, offset: too_short }.is_part_of(shortest.slide)
    invariant cures(train, Slide { ..farthest.slide, offset: too_short }) < cure_count

    offset = (too_short + shortest.slide.offset) / 2
    if try_slide(train, before, Slide { ..farthest.slide, offset }) is some(outcome)
        and count_cures(train, before, outcome) == cure_count {
      shortest = outcome
    } else {
      too_short = offset
    }
  }

  Suggestion { shortest, farthest, cure_count }
}

// Returns the best range for the row and the direction of `too_far`, which isn't safe.
fn best_toward(train: Train, before: [Bearing], too_far: Slide) -> Suggestion? {
  proved require are_loads_of(train, before), is_too_far(train, too_far)
  claim never panics
  claim terminates
  claim if result is some(found) { is_whole_range(found, train) }
  claim every slide: Slide {
    if slide.goes_the_way_of(too_far) { is_matched(train, slide, result) }
  }

  farthest = try farthest_slide(train, before, too_far)
  proof cures_grow_along(train, farthest.slide)
  shorten(train, before, farthest)
}

// Ranks are compared a field at a time, from the first, and the lower one is better.
data Rank {
  negated_cures: Int,
  distance: Int,
  item_count: Int,
  weight: i128,
  vehicle: Int,
  first_item: Int,
  offset: Int,  // Forward is negative, so it wins a tie.
}

Rank is Ordered

fn Suggestion.rank(self, train: Train) -> Rank {
  proved require is_range_of_cures(self, train)
  claim never panics

  Slide { vehicle, item, count, offset } = @shortest.slide
  Rank {
    negated_cures: -@cure_count,
    distance: offset.abs(),
    item_count: count,
    weight: train.vehicles[vehicle].cargo[item..item + count].sum(moved => i128(moved.weight)),
    vehicle,
    first_item: item,
    offset,
  }
}

// Searches the rows of up to `max_items` items, and returns none if no slide of one safely cures an
// overload. `before` has the loads as they are now.
pub fn best_slide(train: Train, before: [Bearing], max_items: Int) -> Suggestion? {
  proved require are_loads_of(train, before)
  claim if result is none { has_no_cure(train, max_items) }
  claim if result is some(found) {
    is_best(train, found.shortest.slide, max_items)
      and is_range_of_cures(found, train)
      and every slide: Slide { not leaves_out(found, train, slide) }
  }

  claim never panics
  claim terminates

  proof only_moving_cures(train)
  var best: Suggestion? = none
  for vehicle, carrier in train.vehicles {
    invariant is_best_so_far(best, train, max_items, vehicle, 0, 0, 0)

    for item, Item { deck, .. } in carrier.cargo {
      invariant is_best_so_far(best, train, max_items, vehicle, item, 0, 0)

      off_the_deck = deck.span.to - deck.span.from + 1
      for count in 1..min(max_items, carrier.cargo.size - item) + 1 {
        invariant is_best_so_far(best, train, max_items, vehicle, item, count, 0)

        for side, offset in [-off_the_deck, off_the_deck] {
          invariant is_best_so_far(best, train, max_items, vehicle, item, count, side)

          found = best_toward(train, before, Slide { vehicle, item, count, offset }) else continue
          prove if best is some(other) {
            (found.rank(train) < other.rank(train))
              == is_better(train, found.shortest.slide, other.shortest.slide)
          }

          if best is some(other) and other.rank(train) <= found.rank(train) { continue }
          best = found
        }
      }
    }
  }

  best
}
