// Shows that the slides which are allowed have no holes between them.
part of slides

proof fn only_the_balance_changes(train: Train, slide: Slide) {
  require has_room(train, slide)

  spec vehicle = train.vehicles[slide.vehicle]
  claim differ_in_balance(train.vehicles, slid(train, slide), slide.vehicle)
  claim own_moment(slid(train, slide)[slide.vehicle])
    == own_moment(vehicle) + 2 * weight_of(train, slide) * slide.offset
}

// If a slide is allowed, so is stopping on the way, and each load is then part of the way too.
pub proof fn may_stop_short(train: Train, shorter: Slide, longer: Slide) {
  require can_be_weighed(train.vehicles), is_allowed(train, longer), shorter.is_part_of(longer)

  spec (start, midway, end) = (train.vehicles, slid(train, shorter), slid(train, longer))
  claim every at in 0..start.size {
    lies_between(statics(start, at), statics(midway, at), statics(end, at))
  }

  claim is_allowed(train, shorter)

  only_the_balance_changes(train, shorter)
  only_the_balance_changes(train, longer)
  moved = longer.vehicle
  prove is_between(own_moment(start[moved]), own_moment(midway[moved]), own_moment(end[moved]))
  prove every at in 0..start.size {
    lies_between(statics(start, at), statics(midway, at), statics(end, at))
  } by {
    loads_lie_between(start, midway, end, moved, at)
  }
}
