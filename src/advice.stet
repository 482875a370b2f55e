// Suggests how far to slide one item, to cure as many overloads as one can.
import ./balance { farthest_in_balance }
import ./loads { Bearing, are_loads_of }
import ./search { Suggestion, best_slide }
import ./slides { Outcome, Slide, try_slide }
import ./train { Train }
import ./units { Increment }
import ./vocabulary {
  has_no_cure, is_best, is_outcome_of, is_range_of_cures, is_safe, keeps_balance, leaves_out,
  stays_balanced,
}

// Returns none if no slide of one item safely cures an overload.
pub fn suggest(train: Train, before: [Bearing]) -> Suggestion? {
  proved require are_loads_of(train, before)
  claim never panics
  claim terminates

  // If any slide of any item is a cure, one is suggested, and none is better.
  claim if result is none { has_no_cure(train, max_items: 1) }
  claim if result is some(found) {
    is_best(train, found.shortest.slide, max_items: 1)
      and is_range_of_cures(found, train)
      and stays_balanced(found, train)
  }

  // All that the range leaves out are longer slides, which tip a dolly that the shortest balances.
  claim every slide: Slide {
    if result is some(found) and leaves_out(found, train, slide) {
      found.shortest.slide.is_part_of(slide)
        and not keeps_balance(train, found.shortest.slide, slide)
    }
  }

  found = try best_slide(train, before, max_items: 1)
  farthest = farthest_in_balance(train, before, found)
  Suggestion { ..found, farthest }
}

fn outcome_of(train: Train, before: [Bearing], slide: Slide) -> Outcome {
  proved require are_loads_of(train, before), is_safe(train, slide)
  claim never panics
  claim result.slide == slide and is_outcome_of(result, train)

  try_slide(train, before, slide) else panic("a safe slide is never turned down")
}

// Narrows a suggested range to multiples of the increment. If it has none, it's left as it is,
// since a distance outside it would cure less or do harm.
pub fn round_range(
  train: Train,
  before: [Bearing],
  found: Suggestion,
  increment: Increment,
) -> Suggestion {
  proved require are_loads_of(train, before), is_range_of_cures(found, train)
  proved require stays_balanced(found, train)
  claim never panics
  claim terminates

  // Rounding never adds a distance to the range, so it does no harm, and cures as much.
  claim found.has(result.shortest.slide) and found.has(result.farthest.slide)
  claim is_range_of_cures(result, train) and result.cure_count == found.cure_count
  claim stays_balanced(result, train)

  // If the range has a round distance, both ends are round, and no round distance is lost unless it
  // would tip a dolly again.
  claim every slide: Slide {
    if found.has(slide) and slide.is_round(increment) {
      result.shortest.slide.rounds_up(found.shortest.slide, increment)
        and result.farthest.slide.is_round(increment)
        and (result.has(slide) or not keeps_balance(train, result.shortest.slide, slide))
    }
  }

  // Otherwise, or with an increment of 1, the range is as it was.
  claim if increment == 1 or not result.shortest.slide.is_round(increment) {
    result.shortest.slide == found.shortest.slide and result.farthest.slide == found.farthest.slide
  }

  least = found.shortest.slide.rounded_up(increment)
  if least.offset.abs() > found.farthest.slide.offset.abs() { return found }
  shortest = outcome_of(train, before, least)

  // The extra distance may be what balances a dolly, and the range mustn't then tip it again.
  most = farthest_in_balance(train, before, Suggestion { ..found, shortest }).slide
  farthest = outcome_of(train, before, most.rounded_down(increment))
  Suggestion { ..found, shortest, farthest }
}
