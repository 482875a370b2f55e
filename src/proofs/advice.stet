// Shows that what a slide cures on its way stays cured.
part of advice

proof fn standing_still_cures_nothing(train: Train, slide: Slide) {
  require slide.offset == 0
  claim cures(train, slide) == 0

  prove slid(train, slide) == train.vehicles

  sum_bounds(range_list(0, train.vehicles.size), at => cures_on(train, slide, at), 0, 0)
}

proof fn longer_cures_as_much(train: Train, shorter: Slide, longer: Slide) {
  require can_be_weighed(train.vehicles), is_allowed(train, longer), shorter.is_part_of(longer)
  claim is_allowed(train, shorter) and cures(train, shorter) <= cures(train, longer)

  may_stop_short(train, shorter, longer)
  sum_le(
    range_list(0, train.vehicles.size),
    at => cures_on(train, shorter, at),
    at => cures_on(train, longer, at),
  )
}

proof fn cures_grow_along(train: Train, whole: Slide) {
  require can_be_weighed(train.vehicles), is_allowed(train, whole)
  claim every longer: Slide {
    if longer.is_part_of(whole) {
      is_allowed(train, longer) and every shorter: Slide {
        if shorter.is_part_of(longer) { cures(train, shorter) <= cures(train, longer) }
      }
    }
  } by {
    longer_cures_as_much(train, longer, whole)
    prove every shorter: Slide {
      if shorter.is_part_of(longer) { cures(train, shorter) <= cures(train, longer) }
    } by {
      longer_cures_as_much(train, shorter, longer)
    }
  }
}
