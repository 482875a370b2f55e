// Decides whether it's safe to slide a row of items along its deck, and what the loads would be.
import ./loads { Bearing, agrees, are_loads_of, weigh }
import ./statics {
  Statics, can_be_weighed, differ_in_balance, is_between, lies_between, loads_lie_between,
  own_moment, statics,
}
import ./train { Item, Span, Train, Vehicle }
import ./units { max_millimeters }
import ./vocabulary { does_no_harm, is_outcome_of, is_safe, weight_of }

part proofs/slides

// It moves a row of `count` items, from `item` on in the vehicle's cargo. The offset is in
// millimeters, and is negative toward the front.
pub data Slide { vehicle: Size, item: Size, count: Size = 1, offset: Int }

pub data Outcome { slide: Slide, moved: Train, bearings: List<Bearing> }

pub spec fn Slide.moves(self, vehicle: Int, item: Int) -> Bool {
  vehicle == @vehicle and @item <= item < @item + @count
}

// The items are on one deck, from the first of them to the last, and none is fixed.
spec fn is_row(cargo: [Item], first: Int, count: Int) -> Bool {
  0 <= first < first + count <= cargo.size and every at in first..first + count {
    not cargo[at].is_fixed
      and cargo[at].deck == cargo[first].deck
      and cargo[first].span.from <= cargo[at].span.from
      and cargo[at].span.to <= cargo[first + count - 1].span.to
  }
}

// All of the deck that the row stands on or sweeps over is its own, and is free of other cargo.
spec fn has_clear_path(cargo: [Item], slide: Slide) -> Bool {
  if not is_row(cargo, slide.item, slide.count) { return false }
  deck = cargo[slide.item].deck
  from = cargo[slide.item].span.from + min(slide.offset, 0)
  to = cargo[slide.item + slide.count - 1].span.to + max(slide.offset, 0)
  deck.span.from <= from and to <= deck.span.to and every at, other in cargo {
    slide.item <= at < slide.item + slide.count
      or other.deck.level != deck.level
      or other.span.to <= from
      or to <= other.span.from
  }
}

pub spec fn has_room(train: Train, slide: Slide) -> Bool {
  slide.vehicle < train.vehicles.size and has_clear_path(train.vehicles[slide.vehicle].cargo, slide)
}

// The cargo once `count` items have moved, from `first` on.
spec fn shifted(cargo: [Item], first: Int, count: Int, offset: Int) -> [Item] {
  claim result.size == cargo.size
  decreases count

  if count <= 0 { return cargo }
  ahead = shifted(cargo, first, count - 1, offset)
  item = cargo.get(first + count - 1) else return ahead
  (from, to) = (item.span.from + offset, item.span.to + offset)
  if from < 0 or to > max_millimeters { return ahead }
  ahead.with_item_at(first + count - 1, Item { ..item, span: Span { from, to } })
}

// The vehicles after the slide.
pub spec fn slid(train: Train, slide: Slide) -> [Vehicle] {
  if not has_room(train, slide) { return train.vehicles }
  vehicle = train.vehicles[slide.vehicle]
  cargo = shifted(vehicle.cargo, slide.item, slide.count, slide.offset)
  train.vehicles.with_item_at(slide.vehicle, Vehicle { ..vehicle, cargo })
}

spec fn Slide.has_the_row_of(self, other: Slide) -> Bool {
  @vehicle == other.vehicle and @item == other.item and @count == other.count
}

pub spec fn Slide.goes_the_way_of(self, other: Slide) -> Bool {
  @has_the_row_of(other) and @offset.sign() == other.offset.sign()
}

// It moves the same row the same way as `whole`, and no farther.
pub spec fn Slide.is_part_of(self, whole: Slide) -> Bool {
  @has_the_row_of(whole) and is_between(0, @offset, whole.offset)
}

spec fn are_apart(a: Item, b: Item) -> Bool {
  a.deck.level != b.deck.level or a.span.to <= b.span.from or b.span.to <= a.span.from
}

// Every item that has moved is on its deck, and no two items have come to overlap.
spec fn is_intact(was: [Item], now: [Item]) -> Bool {
  now.size == was.size and every at, item in now {
    floor = was[at].deck.span
    (item == was[at] or (floor.from <= item.span.from and item.span.to <= floor.to))
      and every other in 0..now.size {
        if are_apart(was[at], was[other]) { are_apart(item, now[other]) }
      }
  }
}

// The cargo is intact at each point on the way of a slide that's safe.
pub proof fn nothing_falls_or_collides(train: Train, midway: Slide, whole: Slide) {
  require is_safe(train, whole), midway.is_part_of(whole)

  claim has_room(train, midway)
    and is_intact(train.vehicles[whole.vehicle].cargo, slid(train, midway)[whole.vehicle].cargo)

  prove has_room(train, whole) and has_room(train, midway)

  only_the_row_moves(train.vehicles[whole.vehicle].cargo, midway.item, midway.count, midway.offset)
}

// Whether the items make a row, which wouldn't leave its deck or hit something on the way.
fn can_move(cargo: [Item], slide: Slide) -> Bool {
  require slide.count > 0, slide.item + slide.count <= cargo.size
  claim result == has_clear_path(cargo, slide)

  Slide { item: first, count, offset, .. } = slide
  deck = cargo[first].deck
  (front, rear) = (cargo[first].span.from, cargo[first + count - 1].span.to)
  if min(offset, 0) < deck.span.from - front or max(offset, 0) > deck.span.to - rear {
    return false
  }

  (from, to) = (front + min(offset, 0), rear + max(offset, 0))
  every at, item in cargo {
    if first <= at < first + count {
      not item.is_fixed and item.deck == deck and front <= item.span.from and item.span.to <= rear
    } else {
      item.deck.level != deck.level or item.span.to <= from or to <= item.span.from
    }
  }
}

fn move_row(edit cargo: [Item], slide: Slide) {
  proved require has_clear_path(cargo, slide)
  claim never panics
  claim cargo == shifted(old cargo, slide.item, slide.count, slide.offset)

  for at in slide.item..slide.item + slide.count {
    // The front of the row has moved, and the rest is as it was.
    invariant cargo == shifted(old cargo, slide.item, at - slide.item, slide.offset)

    span = cargo[at].span
    cargo[at].span = Span { from: span.from + slide.offset, to: span.to + slide.offset }
  }
}

fn is_no_worse(vehicle: Vehicle, before: Bearing, after: Bearing) -> Bool {
  require before.axles.size == vehicle.groups.size, after.axles.size == vehicle.groups.size
  claim every was: Statics {
    every now: Statics {
      if agrees(before, was) and agrees(after, now) { result == does_no_harm(vehicle, was, now) }
    }
  }

  if after.tips and not before.tips { return false }
  if after.coupling < min(before.coupling, 0) { return false }
  every at, group in vehicle.groups {
    min(before.axles[at], 0) <= after.axles[at] <= max(before.axles[at], group.limit)
  }
}

// Returns none unless the slide is safe. `before` has the loads as they are now.
pub fn try_slide(train: Train, before: [Bearing], slide: Slide) -> Outcome? {
  require before.size == train.vehicles.size  // This saves testing each index below.
  proved require are_loads_of(train, before)
  claim if result is some(outcome) { outcome.slide == slide and is_outcome_of(outcome, train) }
  claim (result is not none) == is_safe(train, slide)

  if not can_move(train.vehicles[slide.vehicle].cargo, slide) { return none }
  var moved = train
  move_row(edit moved.vehicles[slide.vehicle].cargo, slide)
  proof only_the_row_moves(
    train.vehicles[slide.vehicle].cargo,
    slide.item,
    slide.count,
    slide.offset,
  )
  prove moved.vehicles == slid(train, slide)  // This keeps the proof quick.
  bearings = try weigh(moved)
  for at, vehicle in train.vehicles {
    invariant every done in 0..at {
      does_no_harm(
        train.vehicles[done],
        statics(train.vehicles, done),
        statics(moved.vehicles, done),
      )
    }

    if not is_no_worse(vehicle, before[at], bearings[at]) { return none }
  }

  Outcome { slide, moved, bearings }
}
