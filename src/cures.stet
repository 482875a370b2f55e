// Says what makes a suggestion good, for the claims on the search. None of this runs.
part of advice

spec fn is_cured(train: Train, slide: Slide, at: Int, index: Int) -> Bool {
  group = train.vehicles.get(at)?.groups.get(index) else return false
  statics(slid(train, slide), at).axle(index)
    <= group.limit
    < statics(train.vehicles, at).axle(index)
}

// A vehicle has at most two axle groups.
pub spec fn cures_on(train: Train, slide: Slide, at: Int) -> Int {
  Int(is_cured(train, slide, at, 0)) + Int(is_cured(train, slide, at, 1))
}

// The number of overloads that a slide cures.
pub spec fn cures(train: Train, slide: Slide) -> Int {
  opaque
  range_list(0, train.vehicles.size).sum(at => cures_on(train, slide, at))
}

pub spec fn is_cure(train: Train, slide: Slide) -> Bool {
  is_safe(train, slide) and cures(train, slide) > 0
}

spec fn Suggestion.has(self, slide: Slide) -> Bool {
  @shortest.slide.is_part_of(slide) and slide.is_part_of(@farthest.slide)
}

// Both ends move one row one way, and have the right outcomes. Each distance from the one to the
// other is safe, and cures as many overloads.
spec fn is_range_of_cures(found: Suggestion, train: Train) -> Bool {
  (least, most) = (found.shortest.slide, found.farthest.slide)
  is_outcome_of(found.shortest, train)
    and is_outcome_of(found.farthest, train)
    and found.cure_count > 0
    and least.offset != 0
    and least.is_part_of(most)
    and every slide: Slide {
      if found.has(slide) {
        is_safe(train, slide) and cures(train, slide) == found.cure_count
      }
    }
}

// Nothing tips after the longer slide, unless it does after the shorter.
pub spec fn keeps_balance(train: Train, shorter: Slide, longer: Slide) -> Bool {
  opaque
  every at in 0..train.vehicles.size {
    if statics(slid(train, longer), at).tips { statics(slid(train, shorter), at).tips }
  }
}

// The range lacks a safe slide the same way, which goes farther or else cures as many.
spec fn leaves_out(found: Suggestion, train: Train, slide: Slide) -> Bool {
  slide.goes_the_way_of(found.farthest.slide)
    and is_safe(train, slide)
    and not found.has(slide)
    and (found.shortest.slide.is_part_of(slide) or cures(train, slide) >= found.cure_count)
}

// A dolly that's balanced in the report after the slide is balanced all through the range.
spec fn stays_balanced(found: Suggestion, train: Train) -> Bool {
  every slide: Slide {
    if found.has(slide) { keeps_balance(train, found.shortest.slide, slide) }
  }
}

// A slide is better if it cures more, or else is shorter, or else moves fewer items, or lighter
// ones, or ones that start earlier in the cargo table, or else goes forward.
pub spec fn is_better(train: Train, a: Slide, b: Slide) -> Bool {
  if cures(train, a) != cures(train, b) { return cures(train, a) > cures(train, b) }
  if a.offset.abs() != b.offset.abs() { return a.offset.abs() < b.offset.abs() }
  if a.count != b.count { return a.count < b.count }
  if weight_of(train, a) != weight_of(train, b) { return weight_of(train, a) < weight_of(train, b) }
  if a.vehicle != b.vehicle { return a.vehicle < b.vehicle }
  if a.item != b.item { return a.item < b.item }
  a.offset < 0 < b.offset
}

// It's safe, and no safe slide of a row of up to `max_items` items is better.
pub spec fn is_best(train: Train, best: Slide, max_items: Int) -> Bool {
  is_safe(train, best) and best.count <= max_items and every slide: Slide {
    if slide.count <= max_items and is_safe(train, slide) { not is_better(train, slide, best) }
  }
}

// No slide of a row of up to `max_items` items is a cure.
pub spec fn has_no_cure(train: Train, max_items: Int) -> Bool {
  every slide: Slide {
    if slide.count <= max_items { not is_cure(train, slide) }
  }
}

// It would take some of the train's items just off their deck.
spec fn is_too_far(train: Train, slide: Slide) -> Bool {
  deck = train.vehicles.get(slide.vehicle)?.cargo.get(slide.item)?.deck else return false
  0 < slide.count <= train.vehicles[slide.vehicle].cargo.size - slide.item
    and slide.offset.abs() == deck.span.to - deck.span.from + 1
}
