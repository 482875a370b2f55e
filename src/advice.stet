// Suggests how far to slide one item, to cure as many overloads as one can.
import ./balance { farthest_in_balance }
import ./loads { Bearing, are_loads_of }
import ./search { Suggestion, best_slide }
import ./slides { Slide }
import ./train { Train }
import ./vocabulary {
  has_no_cure, is_best, is_range_of_cures, keeps_balance, leaves_out, stays_balanced,
}

// Returns none if no slide of one item safely cures an overload.
pub fn suggest(train: Train, before: [Bearing]) -> Suggestion? {
  proved require are_loads_of(train, before)
  claim never panics
  claim terminates

  // If any slide of any item is a cure, one is suggested, and none is better.
  claim if result is none { has_no_cure(train, max_items: 1) }
  claim if result is some(found) {
    is_best(train, found.shortest.slide, max_items: 1)
      and is_range_of_cures(found, train)
      and stays_balanced(found, train)
  }

  // All that the range leaves out are longer slides, which tip a dolly that the shortest balances.
  claim every slide: Slide {
    if result is some(found) and leaves_out(found, train, slide) {
      found.shortest.slide.is_part_of(slide)
        and not keeps_balance(train, found.shortest.slide, slide)
    }
  }

  found = try best_slide(train, before, max_items: 1)
  farthest = farthest_in_balance(train, before, found)
  Suggestion { ..found, farthest }
}
