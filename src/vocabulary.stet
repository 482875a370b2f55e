// The words that the claims on slides, ranges and plans are written in. None of this runs.
//
// Of a slide, whether or not anything tries it:
//   is_safe            It has a clear path, and harms no load.
//   cures              This is how many overloads it cures.
//   is_cure            It's safe, and cures at least one.
//   is_best            It's safe, and no other safe slide `is_better`.
//   has_no_cure        The train has no slide that's a cure.
//   keeps_balance      Going farther than a shorter slide tips no dolly.
//
// Of what the program works out:
//   is_outcome_of      The positions and loads are those that the slide leads to.
//   is_range_of_cures  Every distance in the range is safe, and cures as many.
//   leaves_out         The range lacks a slide that would have done as well.
//   stays_balanced     Every distance in the range keeps the balance of the shortest.
//
// They're built on statics.stet, which says what a train's loads are, and on slides.stet, which
// says when a row `has_room`, and where it is once it has `slid`.
import ./loads { are_loads_of }
import ./search { Suggestion }
import ./slides { Outcome, Slide, has_room, slid }
import ./statics { Statics, can_be_weighed, statics }
import ./train { Train, Vehicle }

pub spec fn is_safe(train: Train, slide: Slide) -> Bool {
  opaque
  has_room(train, slide)
    and can_be_weighed(slid(train, slide))
    and every at, vehicle in train.vehicles {
      does_no_harm(vehicle, statics(train.vehicles, at), statics(slid(train, slide), at))
    }
}

// Whatever is overloaded or lifts afterward was already at least as bad, and nothing starts to tip.
pub spec fn does_no_harm(vehicle: Vehicle, before: Statics, after: Statics) -> Bool {
  (if after.tips { before.tips })
    and (if after.coupling < 0 { before.coupling <= after.coupling })
    and every index, group in vehicle.groups {
      (if after.axle(index) > group.limit { before.axle(index) >= after.axle(index) })
        and (if after.axle(index) < 0 { before.axle(index) <= after.axle(index) })
    }
}

// The number of overloads that a slide cures.
pub spec fn cures(train: Train, slide: Slide) -> Int {
  opaque
  range_list(0, train.vehicles.size).sum(at => cures_on(train, slide, at))
}

// A vehicle has at most two axle groups.
pub spec fn cures_on(train: Train, slide: Slide, at: Int) -> Int {
  Int(is_cured(train, slide, at, 0)) + Int(is_cured(train, slide, at, 1))
}

pub spec fn is_cured(train: Train, slide: Slide, at: Int, index: Int) -> Bool {
  group = train.vehicles.get(at)?.groups.get(index) else return false
  statics(slid(train, slide), at).axle(index)
    <= group.limit
    < statics(train.vehicles, at).axle(index)
}

pub spec fn is_cure(train: Train, slide: Slide) -> Bool {
  is_safe(train, slide) and cures(train, slide) > 0
}

// It's safe, and no safe slide of a row of up to `max_items` items is better.
pub spec fn is_best(train: Train, best: Slide, max_items: Int) -> Bool {
  is_safe(train, best) and best.count <= max_items and every slide: Slide {
    if slide.count <= max_items and is_safe(train, slide) { not is_better(train, slide, best) }
  }
}

// A slide is better if it cures more, or else is shorter, or else moves fewer items, or lighter
// ones, or ones that start earlier in the cargo table, or else goes forward.
pub spec fn is_better(train: Train, a: Slide, b: Slide) -> Bool {
  if cures(train, a) != cures(train, b) { return cures(train, a) > cures(train, b) }
  if a.offset.abs() != b.offset.abs() { return a.offset.abs() < b.offset.abs() }
  if a.count != b.count { return a.count < b.count }
  if weight_of(train, a) != weight_of(train, b) { return weight_of(train, a) < weight_of(train, b) }
  if a.vehicle != b.vehicle { return a.vehicle < b.vehicle }
  if a.item != b.item { return a.item < b.item }
  a.offset < 0 < b.offset
}

pub spec fn weight_of(train: Train, slide: Slide) -> Int {
  cargo = train.vehicles.get(slide.vehicle)?.cargo else return 0
  if slide.item + slide.count > cargo.size { return 0 }
  cargo[slide.item..slide.item + slide.count].sum(item => item.weight)
}

// No slide of a row of up to `max_items` items is a cure.
pub spec fn has_no_cure(train: Train, max_items: Int) -> Bool {
  every slide: Slide {
    if slide.count <= max_items { not is_cure(train, slide) }
  }
}

// Nothing tips after the longer slide, unless it does after the shorter.
pub spec fn keeps_balance(train: Train, shorter: Slide, longer: Slide) -> Bool {
  opaque
  every at in 0..train.vehicles.size {
    if statics(slid(train, longer), at).tips { statics(slid(train, shorter), at).tips }
  }
}

// The outcome has the positions and the loads that its slide really leads to.
pub spec fn is_outcome_of(outcome: Outcome, train: Train) -> Bool {
  differs_only_by(outcome.slide, train, outcome.moved)
    and outcome.moved.vehicles == slid(train, outcome.slide)
    and are_loads_of(outcome.moved, outcome.bearings)
}

spec fn differs_only_by(slide: Slide, train: Train, moved: Train) -> Bool {
  moved.vehicles.size == train.vehicles.size and every at, was in train.vehicles {
    now = moved.vehicles[at]
    now.tare == was.tare
      and now.center == was.center
      and now.coupling == was.coupling
      and now.groups == was.groups
      and now.cargo.size == was.cargo.size
      and every index, item in was.cargo {
        offset = if slide.moves(at, index) { slide.offset } else { 0 }
        now.cargo[index].weight == item.weight
          and now.cargo[index].deck == item.deck
          and now.cargo[index].is_fixed == item.is_fixed
          and now.cargo[index].span.from == item.span.from + offset
          and now.cargo[index].span.to == item.span.to + offset
      }
  }
}

// Both ends move one row one way, and have the right outcomes. Each distance from the one to the
// other is safe, and cures as many overloads.
pub spec fn is_range_of_cures(found: Suggestion, train: Train) -> Bool {
  (least, most) = (found.shortest.slide, found.farthest.slide)
  is_outcome_of(found.shortest, train)
    and is_outcome_of(found.farthest, train)
    and found.cure_count > 0
    and least.offset != 0
    and least.is_part_of(most)
    and every slide: Slide {
      if found.has(slide) {
        is_safe(train, slide) and cures(train, slide) == found.cure_count
      }
    }
}

// The range lacks a safe slide the same way, which goes farther or else cures as many.
pub spec fn leaves_out(found: Suggestion, train: Train, slide: Slide) -> Bool {
  slide.goes_the_way_of(found.farthest.slide)
    and is_safe(train, slide)
    and not found.has(slide)
    and (found.shortest.slide.is_part_of(slide) or cures(train, slide) >= found.cure_count)
}

// A dolly that's balanced in the report after the slide is balanced all through the range.
pub spec fn stays_balanced(found: Suggestion, train: Train) -> Bool {
  every slide: Slide {
    if found.has(slide) { keeps_balance(train, found.shortest.slide, slide) }
  }
}
