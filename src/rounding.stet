// Gives the distances to slide in multiples of an increment, wherever that's safe.
import ./balance { farthest_in_balance, starts_to_tip }
import ./loads { Bearing, are_loads_of }
import ./search { Suggestion, longer_cures_as_much }
import ./slides { Outcome, Slide, try_slide }
import ./train { Train }
import ./units { Increment }
import ./vocabulary {
  cures, is_outcome_of, is_range_of_cures, is_safe, keeps_balance, stays_balanced,
}

spec fn is_round(slide: Slide, increment: Increment) -> Bool { slide.offset.abs() % increment == 0 }

// It's the first multiple of the increment that the row comes to, once it has gone as far as
// `exact`.
spec fn rounds_up(slide: Slide, exact: Slide, increment: Increment) -> Bool {
  exact.is_part_of(slide)
    and is_round(slide, increment)
    and slide.offset.abs() < exact.offset.abs() + increment
}

// It's the exact slide rounded up, if that's safe and tips nothing that the exact one leaves
// balanced. Otherwise it's the exact slide itself.
pub spec fn is_safely_rounded(
  train: Train,
  taken: Slide,
  exact: Slide,
  increment: Increment,
) -> Bool {
  (rounds_up(taken, exact, increment) and keeps_balance(train, exact, taken))
    or (taken == exact and every slide: Slide {
      if rounds_up(slide, exact, increment) {
        not is_safe(train, slide) or not keeps_balance(train, exact, slide)
      }
    })
}

fn rounded_up(exact: Slide, increment: Increment) -> Slide {
  claim every slide: Slide { rounds_up(slide, exact, increment) == (slide == result) }
  claim rounds_up(result, exact, increment)
  claim every slide: Slide {
    if exact.is_part_of(slide) and is_round(slide, increment) { result.is_part_of(slide) }
  }

  Slide { ..exact, offset: exact.offset.sign() * exact.offset.abs().round_up(increment) }
}

fn rounded_down(exact: Slide, increment: Increment) -> Slide {
  claim result.is_part_of(exact) and is_round(result, increment)
  claim every slide: Slide {
    if slide.is_part_of(exact) and is_round(slide, increment) { slide.is_part_of(result) }
  }

  Slide { ..exact, offset: exact.offset.sign() * (exact.offset.abs() / increment * increment) }
}

// Narrows a suggested range to multiples of the increment. If it has none, it's left as it is,
// since a distance outside it would cure less or do harm.
pub fn round_range(
  train: Train,
  before: [Bearing],
  found: Suggestion,
  increment: Increment,
) -> Suggestion {
  proved require are_loads_of(train, before), is_range_of_cures(found, train)
  proved require stays_balanced(found, train)
  claim never panics
  claim terminates

  // Rounding never adds a distance to the range, so it does no harm, and cures as much.
  claim found.has(result.shortest.slide) and found.has(result.farthest.slide)
  claim is_range_of_cures(result, train) and result.cure_count == found.cure_count
  claim stays_balanced(result, train)

  // If the range has a round distance, both ends are round, and no round distance is lost unless it
  // would tip a dolly again.
  claim every slide: Slide {
    if found.has(slide) and is_round(slide, increment) {
      rounds_up(result.shortest.slide, found.shortest.slide, increment)
        and is_round(result.farthest.slide, increment)
        and (result.has(slide) or not keeps_balance(train, result.shortest.slide, slide))
    }
  }

  // Otherwise, or with an increment of 1, the range is as it was.
  claim if increment == 1 or not is_round(result.shortest.slide, increment) {
    result.shortest.slide == found.shortest.slide and result.farthest.slide == found.farthest.slide
  }

  least = rounded_up(found.shortest.slide, increment)
  if least.offset.abs() > found.farthest.slide.offset.abs() { return found }
  shortest = outcome_of(train, before, least)

  // The extra distance may be what balances a dolly, and the range mustn't then tip it again.
  most = farthest_in_balance(train, before, Suggestion { ..found, shortest }).slide
  farthest = outcome_of(train, before, rounded_down(most, increment))
  Suggestion { ..found, shortest, farthest }
}

fn outcome_of(train: Train, before: [Bearing], slide: Slide) -> Outcome {
  proved require are_loads_of(train, before), is_safe(train, slide)
  claim never panics
  claim result.slide == slide and is_outcome_of(result, train)

  try_slide(train, before, slide) else panic("a safe slide is never turned down")
}

// Rounds a step of a plan up to a multiple of the increment, unless going that much farther isn't
// safe, or would tip a dolly that the exact distance balances.
pub fn round_step(
  train: Train,
  before: [Bearing],
  exact: Outcome,
  increment: Increment,
) -> Outcome {
  proved require are_loads_of(train, before),
    is_outcome_of(exact, train),
    is_safe(train, exact.slide)
  claim terminates
  claim is_safely_rounded(train, result.slide, exact.slide, increment)
  claim is_outcome_of(result, train) and is_safe(train, result.slide)
  claim cures(train, result.slide) >= cures(train, exact.slide)

  rounded = try_slide(train, before, rounded_up(exact.slide, increment)) else return exact
  if starts_to_tip(train, exact, rounded) { return exact }
  proof longer_cures_as_much(train, exact.slide, rounded.slide)
  rounded
}
