// Suggests how far to slide one item, to cure as many overloads as one can.
import ./loads { Bearing, are_loads_of }
import ./search { Suggestion, best_slide, longer_cures_as_much }
import ./slides { Outcome, Slide, passes_through, try_slide }
import ./statics { can_be_weighed }
import ./train { Train }
import ./units { Increment }
import ./vocabulary {
  has_no_cure, is_best, is_outcome_of, is_range_of_cures, is_safe, keeps_balance, leaves_out,
  stays_balanced,
}

part proofs/advice

// Whether a dolly tips after the longer slide, but not after the shorter.
pub fn starts_to_tip(train: Train, shorter: Outcome, longer: Outcome) -> Bool {
  proved require is_outcome_of(shorter, train), is_outcome_of(longer, train)
  claim result == not keeps_balance(train, shorter.slide, longer.slide)

  any at in 0..train.vehicles.size { longer.bearings[at].tips and not shorter.bearings[at].tips }
}

// The shortest slide may balance a dolly that tips as drawn, and a longer one tip it the other way.
// Returns the last slide of the range that doesn't.
fn farthest_in_balance(train: Train, before: [Bearing], found: Suggestion) -> Outcome {
  proved require are_loads_of(train, before), is_range_of_cures(found, train)
  claim never panics
  claim terminates
  claim is_outcome_of(result, train) and found.has(result.slide)
  claim every slide: Slide {
    if found.has(slide) {
      slide.is_part_of(result.slide) == keeps_balance(train, found.shortest.slide, slide)
    }
  }

  Suggestion { shortest, farthest, .. } = found
  proof balance_is_lost_once(train, shortest.slide, farthest.slide)
  if not starts_to_tip(train, shortest, farthest) { return farthest }

  var balanced = shortest, tipping = farthest.slide.offset
  while (tipping - balanced.slide.offset).abs() > 1 {
    invariant is_outcome_of(balanced, train)
      and keeps_balance(train, shortest.slide, balanced.slide)
    invariant shortest.slide.is_part_of(balanced.slide)
    invariant balanced.slide.is_part_of(Slide { ..farthest.slide, offset: tipping })
    invariant Slide { ..farthest.slide, offset: tipping }.is_part_of(farthest.slide)
    invariant not keeps_balance(train, shortest.slide, Slide { ..farthest.slide, offset: tipping })

    offset = (balanced.slide.offset + tipping) / 2
    prove shortest.slide.is_part_of(Slide { ..farthest.slide, offset })
    prove Slide { ..farthest.slide, offset }.is_part_of(farthest.slide)
    prove is_safe(train, Slide { ..farthest.slide, offset })
    if try_slide(train, before, Slide { ..farthest.slide, offset }) is some(outcome)
        and not starts_to_tip(train, shortest, outcome) {
      balanced = outcome
    } else {
      tipping = offset
    }
  }

  balanced
}

// Returns none if no slide of one item safely cures an overload.
pub fn suggest(train: Train, before: [Bearing]) -> Suggestion? {
  proved require are_loads_of(train, before)
  claim never panics
  claim terminates

  // If any slide of any item is a cure, one is suggested, and none is better.
  claim if result is none { has_no_cure(train, max_items: 1) }
  claim if result is some(found) {
    is_best(train, found.shortest.slide, max_items: 1)
      and is_range_of_cures(found, train)
      and stays_balanced(found, train)
  }

  // All that the range leaves out are longer slides, which tip a dolly that the shortest balances.
  claim every slide: Slide {
    if result is some(found) and leaves_out(found, train, slide) {
      found.shortest.slide.is_part_of(slide)
        and not keeps_balance(train, found.shortest.slide, slide)
    }
  }

  found = try best_slide(train, before, max_items: 1)
  farthest = farthest_in_balance(train, before, found)
  Suggestion { ..found, farthest }
}

fn outcome_of(train: Train, before: [Bearing], slide: Slide) -> Outcome {
  proved require are_loads_of(train, before), is_safe(train, slide)
  claim never panics
  claim result.slide == slide and is_outcome_of(result, train)

  try_slide(train, before, slide) else panic("a safe slide is never turned down")
}

// Narrows a suggested range to multiples of the increment. If it has none, it's left as it is,
// since a distance outside it would cure less or do harm.
pub fn round_range(
  train: Train,
  before: [Bearing],
  found: Suggestion,
  increment: Increment,
) -> Suggestion {
  proved require are_loads_of(train, before), is_range_of_cures(found, train)
  proved require stays_balanced(found, train)
  claim never panics
  claim terminates

  // Rounding never adds a distance to the range, so it does no harm, and cures as much.
  claim found.has(result.shortest.slide) and found.has(result.farthest.slide)
  claim is_range_of_cures(result, train) and result.cure_count == found.cure_count
  claim stays_balanced(result, train)

  // If the range has a round distance, both ends are round, and no round distance is lost unless it
  // would tip a dolly again.
  claim every slide: Slide {
    if found.has(slide) and slide.is_round(increment) {
      result.shortest.slide.rounds_up(found.shortest.slide, increment)
        and result.farthest.slide.is_round(increment)
        and (result.has(slide) or not keeps_balance(train, result.shortest.slide, slide))
    }
  }

  // Otherwise, or with an increment of 1, the range is as it was.
  claim if increment == 1 or not result.shortest.slide.is_round(increment) {
    result.shortest.slide == found.shortest.slide and result.farthest.slide == found.farthest.slide
  }

  least = found.shortest.slide.rounded_up(increment)
  if least.offset.abs() > found.farthest.slide.offset.abs() { return found }
  shortest = outcome_of(train, before, least)

  // The extra distance may be what balances a dolly, and the range mustn't then tip it again.
  most = farthest_in_balance(train, before, Suggestion { ..found, shortest }).slide
  farthest = outcome_of(train, before, most.rounded_down(increment))
  Suggestion { ..found, shortest, farthest }
}
