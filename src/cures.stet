// Says what makes a suggestion good, for the claims on the search. None of this runs.
part of advice

spec fn cures_an_overload(train: Train, before: [Bearing], after: [Bearing]) -> Bool {
  any at, vehicle in train.vehicles {
    any index, group in vehicle.groups {
      at < before.size
        and at < after.size
        and index < before[at].axles.size
        and index < after[at].axles.size
        and after[at].axles[index] <= group.limit < before[at].axles[index]
    }
  }
}

spec fn is_good(outcome: Outcome, train: Train, before: [Bearing]) -> Bool {
  is_outcome_of(outcome, train)
    and is_safe(train, outcome.slide)
    and cures_an_overload(train, before, outcome.bearings)
}

// The item has cargo right against the end that it would slide toward.
spec fn pushes_a_neighbor(slide: Slide, train: Train) -> Bool {
  cargo = train.vehicles[slide.vehicle].cargo
  item = cargo[slide.item]
  any other in cargo {
    other.deck.level == item.deck.level
      and ((slide.offset > 0 and other.span.from == item.span.to)
        or (slide.offset < 0 and other.span.to == item.span.from))
  }
}

spec fn is_cured(train: Train, slide: Slide, at: Int, index: Int) -> Bool {
  group = train.vehicles.get(at)?.groups.get(index) else return false
  statics(slid(train, slide), at).axle(index)
    <= group.limit
    < statics(train.vehicles, at).axle(index)
}

// A vehicle has at most two axle groups.
pub spec fn cures_on(train: Train, slide: Slide, at: Int) -> Int {
  Int(is_cured(train, slide, at, 0)) + Int(is_cured(train, slide, at, 1))
}

// The number of overloads that a slide cures.
pub spec fn cures(train: Train, slide: Slide) -> Int {
  opaque
  range_list(0, train.vehicles.size).sum(at => cures_on(train, slide, at))
}

// Both ends move one item one way. Each distance from the one to the other is safe, and cures
// as much.
spec fn is_good_throughout(found: Suggestion, train: Train) -> Bool {
  (least, most) = (found.shortest.slide, found.farthest.slide)
  found.cure_count > 0 and least.offset != 0 and least.is_part_of(most) and every slide: Slide {
    if least.is_part_of(slide) and slide.is_part_of(most) {
      is_safe(train, slide) and cures(train, slide) == found.cure_count
    }
  }
}

// No other distance that way does as well.
spec fn is_whole_range(found: Suggestion, train: Train) -> Bool {
  (least, most) = (found.shortest.slide, found.farthest.slide)
  every slide: Slide {
    if slide.goes_the_way_of(most) and is_safe(train, slide) {
      slide.is_part_of(most) and (least.is_part_of(slide) or cures(train, slide) < found.cure_count)
    }
  }
}

// Nothing tips after the longer slide, unless it does after the shorter.
pub spec fn keeps_balance(train: Train, shorter: Slide, longer: Slide) -> Bool {
  opaque
  every at in 0..train.vehicles.size {
    if statics(slid(train, longer), at).tips { statics(slid(train, shorter), at).tips }
  }
}

// No other distance that way does as well, unless it tips a dolly that the shortest one balances.
spec fn is_whole_while_balanced(found: Suggestion, train: Train) -> Bool {
  (least, most) = (found.shortest.slide, found.farthest.slide)
  every slide: Slide {
    if slide.goes_the_way_of(most) and is_safe(train, slide) {
      if least.is_part_of(slide) {
        slide.is_part_of(most) or not keeps_balance(train, least, slide)
      } else {
        cures(train, slide) < found.cure_count
      }
    }
  }
}

spec fn Suggestion.has(self, slide: Slide) -> Bool {
  @shortest.slide.is_part_of(slide) and slide.is_part_of(@farthest.slide)
}

// A dolly that's balanced in the report after the slide is balanced all through the range.
spec fn stays_balanced(found: Suggestion, train: Train) -> Bool {
  every slide: Slide {
    if found.has(slide) { keeps_balance(train, found.shortest.slide, slide) }
  }
}

// A slide is better if it cures more, or else is shorter, or else moves fewer items, or lighter
// ones, or ones that start earlier in the cargo table, or else goes forward.
pub spec fn is_better(train: Train, a: Slide, b: Slide) -> Bool {
  if cures(train, a) != cures(train, b) { return cures(train, a) > cures(train, b) }
  if a.offset.abs() != b.offset.abs() { return a.offset.abs() < b.offset.abs() }
  if a.count != b.count { return a.count < b.count }
  if weight_of(train, a) != weight_of(train, b) { return weight_of(train, a) < weight_of(train, b) }
  if a.vehicle != b.vehicle { return a.vehicle < b.vehicle }
  if a.item != b.item { return a.item < b.item }
  a.offset < 0 < b.offset
}

// If the slide is a cure, then something is suggested that's at least as good.
spec fn is_matched(train: Train, slide: Slide, best: Suggestion?) -> Bool {
  if is_safe(train, slide) and cures(train, slide) > 0 {
    best is some(found) and not is_better(train, slide, found.shortest.slide)
  }
}

// It would take some of the train's items just off their deck.
spec fn is_too_far(train: Train, slide: Slide) -> Bool {
  deck = train.vehicles.get(slide.vehicle)?.cargo.get(slide.item)?.deck else return false
  0 < slide.count <= train.vehicles[slide.vehicle].cargo.size - slide.item
    and slide.offset.abs() == deck.span.to - deck.span.from + 1
}

spec fn is_good_range(found: Suggestion, train: Train, before: [Bearing]) -> Bool {
  is_good(found.shortest, train, before)
    and is_good(found.farthest, train, before)
    and is_good_throughout(found, train)
}

spec fn is_sound(found: Suggestion, train: Train, before: [Bearing]) -> Bool {
  opaque
  is_good_range(found, train, before) and is_whole_range(found, train)
}
