// Which row the search chooses. The models in advice.tests and plan.tests check it further.
import ./testing/builders { item, loads_of, truck }
import ./train { Vehicle }

const deck = (0, 8000)

fn best_row(vehicles: [Vehicle], max_items: Int = 9) -> Slide? {
  train = Train { vehicles: copy vehicles }
  before = loads_of(train)
  best_slide(train, before, max_items)?.shortest.slide
}

test "a row may cure what none of its items can" {
  cargo = [item(2000, 100, 4000, deck), item(2000, 4000, 7900, deck)]
  expect best_row([truck(cargo, 9000, 2900)], max_items: 1) is none
  expect best_row([truck(cargo, 9000, 2900)])
    == Slide { vehicle: 0, item: 0, count: 2, offset: -100 }
}

test "of two rows that go as far, the one with fewer items wins, even if it's heavier" {
  // The rear group has 3000 + 1001.5 kg, so a millimeter is enough for any row that weighs
  // anything.
  light = [item(0, 5400, 5506, deck), item(1000, 5506, 6506, deck)]
  expect best_row([truck(light, 9000, 2001)]) == Slide { vehicle: 0, item: 0, count: 2, offset: -1 }
  expect best_row([truck([item(4000, 3000, 5000, deck)] + light, 9000, 4001)])
    == Slide { vehicle: 0, item: 0, offset: -1 }
}

test "of two rows that are alike, the earlier wins" {
  twins = [item(4000, 2500, 3500, deck), item(4000, 4500, 5500, deck)]
  expect best_row([truck(twins, 9000, 4999)]) == Slide { vehicle: 0, item: 0, offset: -1 }
}
