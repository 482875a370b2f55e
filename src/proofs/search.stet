// Shows that what a slide cures on its way stays cured.
part of search

proof fn only_moving_cures(train: Train) {
  claim every slide: Slide {
    if slide.offset == 0 { cures(train, slide) == 0 }
  } by {
    staying_changes_nothing(train, slide)
  }
}

pub proof fn longer_cures_as_much(train: Train, shorter: Slide, longer: Slide) {
  require can_be_weighed(train.vehicles), is_safe(train, longer), shorter.is_part_of(longer)
  claim is_safe(train, shorter) and cures(train, shorter) <= cures(train, longer)

  may_stop_short(train, shorter, longer)
  sum_le(
    range_list(0, train.vehicles.size),
    at => cures_on(train, shorter, at),
    at => cures_on(train, longer, at),
  )
}

proof fn cures_grow_along(train: Train, whole: Slide) {
  require can_be_weighed(train.vehicles), is_safe(train, whole)
  claim every longer: Slide {
    if longer.is_part_of(whole) {
      is_safe(train, longer) and every shorter: Slide {
        if shorter.is_part_of(longer) { cures(train, shorter) <= cures(train, longer) }
      }
    }
  } by {
    longer_cures_as_much(train, longer, whole)
  }
}

proof fn nothing_beyond(train: Train, refused: Slide) {
  require can_be_weighed(train.vehicles), not is_safe(train, refused)
  claim every slide: Slide {
    if is_safe(train, slide) { not refused.is_part_of(slide) }
  } by {
    if refused.is_part_of(slide) { may_stop_short(train, refused, slide) }
  }
}

// This is opaque to keep the search's proof quick.
spec fn is_whole_range(found: Suggestion, train: Train) -> Bool {
  opaque
  is_range_of_cures(found, train) and every slide: Slide { not leaves_out(found, train, slide) }
}

// If the slide is a cure, then something has been found that's at least as good.
spec fn is_matched(train: Train, slide: Slide, best: Suggestion?) -> Bool {
  if is_cure(train, slide) {
    best is some(found) and not is_better(train, slide, found.shortest.slide)
  }
}

// The search goes by vehicle, item and count, and tries forward (side 0) before back (side 1).
spec fn comes_before(slide: Slide, vehicle: Int, item: Int, count: Int, side: Int) -> Bool {
  if slide.vehicle != vehicle { return slide.vehicle < vehicle }
  if slide.item != item { return slide.item < item }
  if slide.count != count { return slide.count < count }
  side == 2 or (side == 1 and slide.offset < 0)
}

spec fn is_best_so_far(
  best: Suggestion?,
  train: Train,
  max_items: Int,
  vehicle: Int,
  item: Int,
  count: Int,
  side: Int,
) -> Bool {
  (if best is some(found) {
    is_whole_range(found, train) and found.shortest.slide.count <= max_items
  })
    and every slide: Slide {
      if slide.count <= max_items and comes_before(slide, vehicle, item, count, side) {
        is_matched(train, slide, best)
      }
    }
}
