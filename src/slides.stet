// Decides whether it's safe to slide an item along its deck, and what the loads would then be.
import ./loads { Bearing, are_loads_of, weigh }
import ./statics {
  Statics, can_be_weighed, differ_in_balance, is_between, lies_between, loads_lie_between,
  own_moment, statics,
}
import ./train { Item, Span, Train, Vehicle }

part proofs/slides

// The offset is in millimeters, and is negative toward the front.
pub data Slide { vehicle: Size, item: Size, offset: Int }

pub data Outcome { slide: Slide, moved: Train, bearings: List<Bearing> }

// The item isn't fixed. All of the deck that it sweeps over is its own, and is free of other cargo.
spec fn has_clear_path(cargo: [Item], index: Int, offset: Int) -> Bool {
  item = cargo[index]
  from = item.span.from + min(offset, 0)
  to = item.span.to + max(offset, 0)
  not item.is_fixed
    and item.deck.span.from <= from
    and to <= item.deck.span.to
    and every at, other in cargo {
      at == index
        or other.deck.level != item.deck.level
        or other.span.to <= from
        or to <= other.span.from
    }
}

spec fn differs_only_by(slide: Slide, train: Train, moved: Train) -> Bool {
  moved.vehicles.size == train.vehicles.size and every at, was in train.vehicles {
    now = moved.vehicles[at]
    now.tare == was.tare
      and now.center == was.center
      and now.coupling == was.coupling
      and now.groups == was.groups
      and now.cargo.size == was.cargo.size
      and every index, item in was.cargo {
        offset = if at == slide.vehicle and index == slide.item { slide.offset } else { 0 }
        now.cargo[index].weight == item.weight
          and now.cargo[index].span.from == item.span.from + offset
          and now.cargo[index].span.to == item.span.to + offset
      }
  }
}

// Whatever is overloaded or lifts afterward was already at least as bad, and nothing starts to tip.
spec fn is_unharmed(vehicle: Vehicle, before: Bearing, after: Bearing) -> Bool {
  before.axles.size == vehicle.groups.size
    and after.axles.size == vehicle.groups.size
    and (if after.tips { before.tips })
    and (if after.coupling < 0 { before.coupling <= after.coupling })
    and every at, group in vehicle.groups {
      (if after.axles[at] > group.limit { before.axles[at] >= after.axles[at] })
        and (if after.axles[at] < 0 { before.axles[at] <= after.axles[at] })
    }
}

pub spec fn is_safe(outcome: Outcome, train: Train, before: [Bearing]) -> Bool {
  slide = outcome.slide
  slide.vehicle < train.vehicles.size
    and slide.item < train.vehicles[slide.vehicle].cargo.size
    and has_clear_path(train.vehicles[slide.vehicle].cargo, slide.item, slide.offset)
    and differs_only_by(slide, train, outcome.moved)
    and outcome.moved.vehicles == slid(train, slide)
    and are_loads_of(outcome.moved, outcome.bearings)
    and before.size == train.vehicles.size
    and every at, vehicle in train.vehicles {
      is_unharmed(vehicle, before[at], outcome.bearings[at])
    }
}

// The next four say which slides are allowed, whether or not anything tries them.
pub spec fn has_room(train: Train, slide: Slide) -> Bool {
  slide.vehicle < train.vehicles.size
    and slide.item < train.vehicles[slide.vehicle].cargo.size
    and has_clear_path(train.vehicles[slide.vehicle].cargo, slide.item, slide.offset)
}

// The vehicles after the slide.
pub spec fn slid(train: Train, slide: Slide) -> [Vehicle] {
  if not has_room(train, slide) { return train.vehicles }
  vehicle = train.vehicles[slide.vehicle]
  item = vehicle.cargo[slide.item]
  span = Span { from: item.span.from + slide.offset, to: item.span.to + slide.offset }
  cargo = vehicle.cargo.with_item_at(slide.item, Item { ..item, span })
  train.vehicles.with_item_at(slide.vehicle, Vehicle { ..vehicle, cargo })
}

spec fn does_no_harm(vehicle: Vehicle, before: Statics, after: Statics) -> Bool {
  (if after.tips { before.tips })
    and (if after.coupling < 0 { before.coupling <= after.coupling })
    and every index, group in vehicle.groups {
      (if after.axle(index) > group.limit { before.axle(index) >= after.axle(index) })
        and (if after.axle(index) < 0 { before.axle(index) <= after.axle(index) })
    }
}

pub spec fn is_allowed(train: Train, slide: Slide) -> Bool {
  opaque
  has_room(train, slide)
    and can_be_weighed(slid(train, slide))
    and every at, vehicle in train.vehicles {
      does_no_harm(vehicle, statics(train.vehicles, at), statics(slid(train, slide), at))
    }
}

pub spec fn Slide.goes_the_way_of(self, other: Slide) -> Bool {
  @vehicle == other.vehicle and @item == other.item and @offset.sign() == other.offset.sign()
}

// It moves the same item the same way as `whole`, and no farther.
pub spec fn Slide.is_part_of(self, whole: Slide) -> Bool {
  @vehicle == whole.vehicle and @item == whole.item and is_between(0, @offset, whole.offset)
}

// Returns where an item would end up, unless it's fixed, or would leave its deck or hit something.
fn destination(cargo: [Item], index: Size, offset: Int) -> Span? {
  require index < cargo.size
  claim (result is not none) == has_clear_path(cargo, index, offset)
  claim if result is some(end) {
    end.from == cargo[index].span.from + offset and end.to == cargo[index].span.to + offset
  }

  Item { span, deck, is_fixed, .. } = cargo[index]
  if is_fixed { return none }
  if min(offset, 0) < deck.span.from - span.from or max(offset, 0) > deck.span.to - span.to {
    return none
  }

  end = Span { from: span.from + offset, to: span.to + offset }
  for at, other in cargo {
    overlaps = other.span.from < max(span.to, end.to) and min(span.from, end.from) < other.span.to
    if at != index and other.deck.level == deck.level and overlaps { return none }
  }

  end
}

fn is_no_worse(vehicle: Vehicle, before: Bearing, after: Bearing) -> Bool {
  require before.axles.size == vehicle.groups.size, after.axles.size == vehicle.groups.size
  claim result == is_unharmed(vehicle, before, after)

  if after.tips and not before.tips { return false }
  if after.coupling < min(before.coupling, 0) { return false }
  every at, group in vehicle.groups {
    min(before.axles[at], 0) <= after.axles[at] <= max(before.axles[at], group.limit)
  }
}

// Returns none unless the slide is safe. `before` has the loads as they are now.
pub fn try_slide(train: Train, before: [Bearing], slide: Slide) -> Outcome? {
  require before.size == train.vehicles.size
  claim if result is some(outcome) { outcome.slide == slide and is_safe(outcome, train, before) }

  // No slide is turned down without a reason.
  claim if are_loads_of(train, before) { (result is not none) == is_allowed(train, slide) }

  end = try destination(train.vehicles[slide.vehicle].cargo, slide.item, slide.offset)
  var moved = train
  moved.vehicles[slide.vehicle].cargo[slide.item].span = end
  prove moved.vehicles == slid(train, slide)  // This keeps the proof quick.
  bearings = try weigh(moved)
  for at, vehicle in train.vehicles {
    if not is_no_worse(vehicle, before[at], bearings[at]) { return none }
  }

  Outcome { slide, moved, bearings }
}
