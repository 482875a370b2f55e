// Shows that each step leaves fewer overloads, and that harmless steps never add up to harm.
part of plan

spec fn is_over(train: Train, at: Int, index: Int) -> Bool {
  group = train.vehicles.get(at)?.groups.get(index) else return false
  statics(train.vehicles, at).axle(index) > group.limit
}

spec fn overloads_on(train: Train, at: Int) -> Int {
  Int(is_over(train, at, 0)) + Int(is_over(train, at, 1))
}

spec fn overloads(train: Train) -> Int {
  opaque

  claim result >= 0

  range_list(0, train.vehicles.size).sum(at => overloads_on(train, at))
}

proof fn fewer_overloads_are_left(train: Train, step: Outcome) {
  require is_outcome_of(step, train), is_cure(train, step.slide)
  claim overloads(step.moved) < overloads(train)

  prove step.moved.vehicles == slid(train, step.slide)
    and step.moved.vehicles.size == train.vehicles.size
  prove every at in 0..train.vehicles.size {
    overloads_on(step.moved, at) + cures_on(train, step.slide, at) <= overloads_on(train, at)
  }

  sum_le(
    range_list(0, train.vehicles.size),
    at => overloads_on(step.moved, at) + cures_on(train, step.slide, at),
    at => overloads_on(train, at),
  )
}

proof fn cargo_is_still_kept(drawn: Train, now: Train, step: Outcome) {
  require keeps_its_cargo(drawn, now), is_outcome_of(step, now), is_safe(now, step.slide)
  claim keeps_its_cargo(drawn, step.moved)
}

proof fn harm_never_adds_up(drawn: Train, now: Train, step: Outcome) {
  require is_no_more_overloaded(drawn, now), is_outcome_of(step, now), is_cure(now, step.slide)
  claim is_no_more_overloaded(drawn, step.moved)
}
