// Shows that a slide which tips a dolly can't balance it again by going farther.
part of balance

proof fn balance_is_kept_on_the_way(train: Train, least: Slide, shorter: Slide, longer: Slide) {
  require is_safe(train, longer), least.is_part_of(shorter), shorter.is_part_of(longer)
  claim if keeps_balance(train, least, longer) { keeps_balance(train, least, shorter) }

  passes_through(train, least, shorter, longer)
}

// Once a dolly that `least` balances has tipped, going farther never balances it again.
proof fn balance_is_lost_once(train: Train, least: Slide, whole: Slide) {
  require can_be_weighed(train.vehicles), is_safe(train, whole)
  claim keeps_balance(train, least, least)
  claim every longer: Slide {
    if longer.is_part_of(whole) and keeps_balance(train, least, longer) {
      every shorter: Slide {
        if least.is_part_of(shorter) and shorter.is_part_of(longer) {
          keeps_balance(train, least, shorter)
        }
      }
    }
  } by {
    longer_cures_as_much(train, longer, whole)
    prove every shorter: Slide {
      if least.is_part_of(shorter) and shorter.is_part_of(longer) {
        keeps_balance(train, least, shorter)
      }
    } by {
      balance_is_kept_on_the_way(train, least, shorter, longer)
    }
  }
}
