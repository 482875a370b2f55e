// Asks for a train's slides, and follows them.
import ../advice { suggest }
import ../plan { plan }
import ../rounding { round_range }
import ../slides { Slide }
import ../train { Item, Span, Train, Vehicle }
import ../units { Increment }
import ./builders { loads_of }

// Returns the shortest slide, and the farthest one's offset.
pub fn range_of(vehicles: [Vehicle], increment: Increment = 1) -> (Slide, Int)? {
  train = Train { vehicles: copy vehicles }
  before = loads_of(train)
  found = round_range(train, before, try suggest(train, before), increment)
  (found.shortest.slide, found.farthest.slide.offset)
}

pub fn slides_of(train: Train, increment: Increment = 1) -> List<Slide> {
  plan(train, loads_of(train), increment).map(step => step.slide)
}

// Does as the report says, and expects that to help and to do no harm.
pub fn follow_advice(train: Train, slide: Slide) -> Train {
  cargo = train.vehicles[slide.vehicle].cargo
  var moved = train, cure_count = 0
  for index in slide.item..slide.item + slide.count {
    Item { span, deck, is_fixed, .. } = cargo[index]
    expect not is_fixed and deck == cargo[slide.item].deck
    end = Span { from: span.from + slide.offset, to: span.to + slide.offset }
    expect deck.span.from <= end.from and end.to <= deck.span.to
    for at, other in cargo {
      if 0 <= at - slide.item < slide.count or other.deck.level != deck.level { continue }
      expect other.span.to <= min(span.from, end.from) or max(span.to, end.to) <= other.span.from
    }

    moved.vehicles[slide.vehicle].cargo[index].span = end
  }

  (before, after) = (loads_of(train), loads_of(moved))
  for at, vehicle in train.vehicles {
    for index, group in vehicle.groups {
      (was, now) = (before[at].axles[index], after[at].axles[index])
      expect now <= group.limit or now <= was
      if now <= group.limit < was { cure_count += 1 }
    }
  }

  expect cure_count > 0
  moved
}
