import ./testing/builders { group, item, loads_of, truck, vehicle }
import ./train { Deck }

const deck = (1000, 9000)

// Whether the first items of a vehicle may slide.
fn may_slide(vehicles: [Vehicle], at: Size, offset: Int, count: Size = 1) -> Bool {
  train = Train { vehicles: copy vehicles }
  before = loads_of(train)
  try_slide(train, before, Slide { vehicle: at, item: 0, count, offset }) is not none
}

test "an item may slide to either end of its deck, and no farther" {
  (offset, is_accepted) = each((-2001, false), (-2000, true), (4000, true), (4001, false))
  expect may_slide([truck([item(100, 3000, 5000, deck)])], 0, offset) == is_accepted
}

test "an item may touch other cargo, but not overlap it or jump over it" {
  cargo = [item(100, 3000, 4000, deck), item(100, 5000, 6000, deck)]
  (offset, is_accepted) = each((1000, true), (1001, false), (4000, false))
  expect may_slide([truck(cargo)], 0, offset) == is_accepted
}

test "fixed cargo never slides, and is still in the way" {
  (loose, bolted) =
    (item(100, 3000, 4000, deck), Item { ..item(100, 5000, 6000, deck), is_fixed: true })
  expect not may_slide([truck([bolted, loose])], 0, each(-1, 1))
  expect may_slide([truck([loose, bolted])], 0, 1000)
  expect not may_slide([truck([loose, bolted])], 0, 1001)
}

test "cargo on another level isn't in the way" {
  upstairs = Deck { level: 1, span: Span { from: 1000, to: 9000 } }
  cargo = [item(100, 3000, 4000, deck), Item { ..item(100, 5000, 6000, deck), deck: upstairs }]
  expect may_slide([truck(cargo)], 0, 2000)
}

test "a slide may fill a group to its limit, but not overload it" {
  loaded = truck([item(4000, 3000, 5000, deck)], rear_limit: 3500)
  expect may_slide([loaded], 0, 500) and not may_slide([loaded], 0, 501)
}

test "a slide may ease an overload, but not add to it" {
  overloaded = truck([item(4000, 3000, 5000, deck)], rear_limit: 2000)
  expect may_slide([overloaded], 0, -1) and not may_slide([overloaded], 0, 1)
}

test "a slide may not lift a group off the road" {
  loaded = truck([item(4000, 3000, 5000, deck)])
  expect may_slide([loaded], 0, 3000) and not may_slide([loaded], 0, 3001)
}

test "a slide may not overload the vehicle ahead, or pull up on it" {
  cargo = [item(4000, 7000, 9000, (5000, 20_000))]
  train = [truck([], rear_limit: 3500), vehicle(:carrying(6000), 0, 8000, [group(10_000)], cargo)]
  expect may_slide(train, 1, -500) and not may_slide(train, 1, -501)
  expect may_slide(train, 1, 2000) and not may_slide(train, 1, 2001)
}

test "a slide may not tip a vehicle that stands on one group" {
  cargo = [item(1000, 11_000, 13_000, (10_000, 20_000))]
  train = [truck([]), vehicle(:pulling_only, 0, 12_000, [group(12_000)], cargo)]
  expect may_slide(train, 1, 500) and not may_slide(train, 1, 501)
}

// The first two touch, and there's 500 mm before the third and 1000 mm before the last.
fn pallets() -> List<Item> {
  [2000, 3000, 4500, 6500].map(from => item(100, from, from + 1000, deck))
}

test "only cargo outside a row is in its way" {
  (count, farthest) = each((1, 0), (2, 500), (3, 1000), (4, 1500))
  loaded = [truck(pallets())]
  expect may_slide(loaded, 0, farthest, count) and not may_slide(loaded, 0, farthest + 1, count)
  expect may_slide(loaded, 0, -1000, count) and not may_slide(loaded, 0, -1001, count)
}

test "a row keeps its spacing, and the rest stay where they are" {
  train = Train { vehicles: [truck(pallets())] }
  before = loads_of(train)
  outcome = try_slide(train, before, Slide { vehicle: 0, item: 1, count: 2, offset: 300 })
    else panic("there's room")
  expect outcome.moved.vehicles[0].cargo
    == [2000, 3300, 4800, 6500].map(from => item(100, from, from + 1000, deck))
}

test "a row has nothing fixed in it, and is all on one deck" {
  var cargo = pallets()
  odd = each(0..4)
  cargo[odd] = each(
    Item { ..cargo[odd], is_fixed: true },
    Item { ..cargo[odd], deck: Deck { ..cargo[odd].deck, level: 1 } },
    Item { ..cargo[odd], deck: Deck { level: 0, span: cargo[odd].span } },
  )
  expect may_slide([truck(cargo)], 0, -1, count: 3) == (odd == 3)
}
