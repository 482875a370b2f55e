// Shows that the slides which are safe have no holes between them.
part of slides

// The row stays within the measured length, so `shifted` moves all of it.
spec fn can_shift(cargo: [Item], first: Int, count: Int, offset: Int) -> Bool {
  0 <= first <= first + count <= cargo.size and every at in first..first + count {
    0 <= cargo[at].span.from + offset and cargo[at].span.to + offset <= max_millimeters
  }
}

proof fn only_the_row_moves(cargo: [Item], first: Int, count: Int, offset: Int) {
  require can_shift(cargo, first, count, offset)

  spec moved = shifted(cargo, first, count, offset)
  claim every at, item in cargo {
    if first <= at < first + count {
      moved[at]
        == Item { ..item, span: Span { from: item.span.from + offset, to: item.span.to + offset } }
    } else {
      moved[at] == item
    }
  }

  decreases count

  if count > 0 { only_the_row_moves(cargo, first, count - 1, offset) }
}

proof fn moment_follows_the_row(cargo: [Item], first: Int, count: Int, offset: Int) {
  require can_shift(cargo, first, count, offset)

  spec moved = shifted(cargo, first, count, offset)
  spec weight = cargo[first..first + count].sum(item => item.weight)
  claim weight >= 0 and moved.sum(item => item.weight) == cargo.sum(item => item.weight)
  claim moved.sum(item => item.weight * (item.span.from + item.span.to))
    == cargo.sum(item => item.weight * (item.span.from + item.span.to)) + 2 * weight * offset

  decreases count

  if count > 0 {
    moment_follows_the_row(cargo, first, count - 1, offset)
    only_the_row_moves(cargo, first, count - 1, offset)
    prove weight
      == cargo[first..first + count - 1].sum(item => item.weight) + cargo[first + count - 1].weight
  }
}

proof fn only_the_balance_changes(train: Train, slide: Slide) {
  require has_room(train, slide)

  spec vehicle = train.vehicles[slide.vehicle]
  claim differ_in_balance(train.vehicles, slid(train, slide), slide.vehicle)
  claim own_moment(slid(train, slide)[slide.vehicle])
    == own_moment(vehicle) + 2 * weight_of(train, slide) * slide.offset

  moment_follows_the_row(vehicle.cargo, slide.item, slide.count, slide.offset)
}

proof fn products_keep_order(weight: Int, a: Int, b: Int, c: Int) {
  require is_between(a, b, c)
  claim is_between(2 * weight * a, 2 * weight * b, 2 * weight * c)
}

pub proof fn staying_changes_nothing(train: Train, slide: Slide) {
  require slide.offset == 0
  claim slid(train, slide) == train.vehicles

  if has_room(train, slide) {
    cargo = train.vehicles[slide.vehicle].cargo
    only_the_row_moves(cargo, slide.item, slide.count, 0)
  }
}

// On the way from one distance to a longer one, each load is part of the way too.
pub proof fn passes_through(train: Train, least: Slide, shorter: Slide, longer: Slide) {
  require is_safe(train, longer), least.is_part_of(shorter), shorter.is_part_of(longer)

  spec (start, midway, end) = (slid(train, least), slid(train, shorter), slid(train, longer))
  claim every at in 0..train.vehicles.size {
    lies_between(statics(start, at), statics(midway, at), statics(end, at))
  }

  only_the_balance_changes(train, least)
  only_the_balance_changes(train, shorter)
  only_the_balance_changes(train, longer)
  moved = longer.vehicle
  prove weight_of(train, least) == weight_of(train, shorter) == weight_of(train, longer)
  products_keep_order(weight_of(train, longer), least.offset, shorter.offset, longer.offset)
  prove is_between(own_moment(start[moved]), own_moment(midway[moved]), own_moment(end[moved]))
  prove every at in 0..train.vehicles.size {
    lies_between(statics(start, at), statics(midway, at), statics(end, at))
  } by {
    loads_lie_between(start, midway, end, moved, at)
  }
}

// If a slide is safe, so is stopping on the way, and each load is then part of the way too.
pub proof fn may_stop_short(train: Train, shorter: Slide, longer: Slide) {
  require can_be_weighed(train.vehicles), is_safe(train, longer), shorter.is_part_of(longer)

  spec (start, midway, end) = (train.vehicles, slid(train, shorter), slid(train, longer))
  claim every at in 0..start.size {
    lies_between(statics(start, at), statics(midway, at), statics(end, at))
  }

  claim is_safe(train, shorter)

  only_the_balance_changes(train, shorter)
  only_the_balance_changes(train, longer)
  moved = longer.vehicle
  prove is_between(own_moment(start[moved]), own_moment(midway[moved]), own_moment(end[moved]))
  prove every at in 0..start.size {
    lies_between(statics(start, at), statics(midway, at), statics(end, at))
  } by {
    loads_lie_between(start, midway, end, moved, at)
  }
}
