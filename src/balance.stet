// Keeps a longer slide from tipping a dolly that a shorter one balances.
import ./loads { Bearing, are_loads_of }
import ./search { Suggestion, longer_cures_as_much }
import ./slides { Outcome, Slide, passes_through, try_slide }
import ./statics { can_be_weighed }
import ./train { Train }
import ./vocabulary { is_outcome_of, is_range_of_cures, is_safe, keeps_balance }

part proofs/balance

// Whether a dolly tips after the longer slide, but not after the shorter.
pub fn starts_to_tip(train: Train, shorter: Outcome, longer: Outcome) -> Bool {
  proved require is_outcome_of(shorter, train), is_outcome_of(longer, train)
  claim result == not keeps_balance(train, shorter.slide, longer.slide)

  any at in 0..train.vehicles.size { longer.bearings[at].tips and not shorter.bearings[at].tips }
}

// The shortest slide may balance a dolly that tips as drawn, and a longer one tip it the other way.
// Returns the last slide of the range that doesn't.
pub fn farthest_in_balance(train: Train, before: [Bearing], found: Suggestion) -> Outcome {
  proved require are_loads_of(train, before), is_range_of_cures(found, train)
  claim never panics
  claim terminates
  claim is_outcome_of(result, train) and found.has(result.slide)
  claim every slide: Slide {
    if found.has(slide) {
      slide.is_part_of(result.slide) == keeps_balance(train, found.shortest.slide, slide)
    }
  }

  Suggestion { shortest, farthest, .. } = found
  proof balance_is_lost_once(train, shortest.slide, farthest.slide)
  if not starts_to_tip(train, shortest, farthest) { return farthest }

  var balanced = shortest, tipping = farthest.slide.offset
  while (tipping - balanced.slide.offset).abs() > 1 {
    invariant is_outcome_of(balanced, train)
      and keeps_balance(train, shortest.slide, balanced.slide)
    invariant shortest.slide.is_part_of(balanced.slide)
    invariant balanced.slide.is_part_of(Slide { ..farthest.slide, offset: tipping })
    invariant Slide { ..farthest.slide, offset: tipping }.is_part_of(farthest.slide)
    invariant not keeps_balance(train, shortest.slide, Slide { ..farthest.slide, offset: tipping })

    offset = (balanced.slide.offset + tipping) / 2
    prove Slide { ..farthest.slide, offset }.is_part_of(farthest.slide)
    prove is_safe(train, Slide { ..farthest.slide, offset })
    if try_slide(train, before, Slide { ..farthest.slide, offset }) is some(outcome)
        and not starts_to_tip(train, shortest, outcome) {
      balanced = outcome
    } else {
      tipping = offset
    }
  }

  balanced
}
