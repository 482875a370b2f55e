import ./slides { Slide }
import ./testing/builders { group, item, loads_of, vehicle, weightless_truck }
import ./testing/sliding { slides_of }
import ./testing/small_trains { Parcel, SmallVehicle, train_of }
import ./train { Item, Span }

test "an item may move in several steps" {
  // The truck's groups share 2000 kg from the kingpin, and each millimeter back takes 1 kg off
  // that. The heavy item has 200 mm behind it, and so has the light one.
  truck = vehicle(:leading, 0, 0, [group(0, 950), group(8000, 851)])
  deck = (4000, 7900)
  cargo = [item(4000, 5000, 7000, deck), item(0, 7200, 7700, deck)]
  semi = vehicle(:carrying(4000), 0, 0, [group(8000)], cargo)
  expect slides_of(Train { vehicles: [truck, semi] }) == [
    Slide { vehicle: 1, item: 0, offset: 99 },
    Slide { vehicle: 1, item: 0, count: 2, offset: 199 },
  ]
}

test "a step that would only make room for a cure is never taken" {
  // Each millimeter back takes a kilogram off the truck's rear group, and adds one to the lead
  // trailer's. That has just 50 kg to spare, unless the last trailer's load goes back first.
  truck = vehicle(:leading, 0, 0, [group(0), group(4000, 1900)])
  lead = vehicle(:carrying(4000), 0, 0, [group(8000, 4050)], [item(4000, 5000, 7000, (4000, 8000))])
  last = vehicle(:carrying(8000), 0, 0, [group(12_000)], [item(4000, 9000, 11_000, (8000, 12_000))])
  expect slides_of(Train { vehicles: [truck, lead, last] }).is_empty()
}

// Pushes a row a millimeter. Returns false if an item would leave its deck or overlap another.
fn nudge(edit cargo: [Item], row: [Int], way: Int) -> Bool {
  for at in row {
    Item { span, deck, .. } = cargo[at]
    if span.from + way < deck.span.from or deck.span.to < span.to + way { return false }
    cargo[at].span = Span { from: span.from + way, to: span.to + way }
  }

  every at in row {
    every place, other in cargo {
      place == at
        or other.deck.level != cargo[at].deck.level
        or other.span.to <= cargo[at].span.from
        or cargo[at].span.to <= other.span.from
    }
  }
}

// Returns how many overloads are cured, or none if any harm is done.
fn model_cures(train: Train, before: [Bearing], after: [Bearing]) -> Int? {
  var cures = 0
  for at, carrier in train.vehicles {
    if after[at].tips and not before[at].tips { return none }
    if after[at].coupling < 0 and after[at].coupling < before[at].coupling { return none }
    for index, wheels in carrier.groups {
      (was, now) = (before[at].axles[index], after[at].axles[index])
      if (now > wheels.limit and now > was) or (now < 0 and now < was) { return none }
      if was > wheels.limit and now <= wheels.limit { cures += 1 }
    }
  }

  cures
}

// Finds the rows by where the items stand, and not by their order in the list.
fn model_rows(cargo: [Item]) -> List<List<Int>> {
  var rows = List<List<Int>>()
  for front in cargo {
    behind = List
      .filled_by(cargo.size, at => Int(at))
      .filter(at => cargo[at].deck == front.deck and cargo[at].span.from >= front.span.from)
      .sorted_by(at => cargo[at].span.from)
    for count in 1..=behind.size {
      if behind[..count].all(at => not cargo[at].is_fixed) { rows.push(copy behind[..count]) }
    }
  }

  rows
}

// Tries every millimeter of every row, and returns the best slide and the train that it leaves.
fn model_step(train: Train) -> (Slide, Train)? {
  before = loads_of(train)
  var best: (Slide, Train)? = none, best_rank = (0, 0, 0, 0, 0, 0, 0)
  for at, carrier in train.vehicles {
    for row in model_rows(carrier.cargo) {
      weight = row.sum(index => carrier.cargo[index].weight)
      for way in [-1, 1] {
        var moved = train, distance = 0
        while nudge(edit moved.vehicles[at].cargo, row, way) {
          distance += 1
          cures = model_cures(train, before, loads_of(moved)) else continue
          rank = (-cures, distance, Int(row.size), weight, Int(at), row[0], way)
          if rank >= best_rank { continue }
          best =
            (Slide { vehicle: at, item: row[0], count: row.size, offset: way * distance }, moved)
          best_rank = rank
        }
      }
    }
  }

  best
}

// Pushes the best step's row on to a multiple of the increment, unless that would do any harm, or
// tip a dolly that the best step leaves balanced.
fn model_rounded_step(train: Train, increment: Int) -> (Slide, Train)? {
  exact = try model_step(train)
  var slide = exact.0, moved = exact.1
  row = List.filled_by(slide.count, at => Int(slide.item + at))
  while slide.offset % increment != 0 {
    if not nudge(edit moved.vehicles[slide.vehicle].cargo, row, slide.offset.sign()) {
      return exact
    }

    if model_cures(train, loads_of(train), loads_of(moved)) is none { return exact }
    slide.offset += slide.offset.sign()
  }

  for at, bearing in loads_of(moved) {
    if bearing.tips and not loads_of(exact.1)[at].tips { return exact }
  }

  (slide, moved)
}

fn expect_best_plan(train: Train, increment: Increment) {
  var now = train
  for step in plan(train, loads_of(train), increment) {
    expect model_rounded_step(now, increment) == (step.slide, step.moved)
    expect step.bearings == loads_of(step.moved)
    now = step.moved
  }

  expect model_step(now) is none
}

test "a plan agrees with trying every millimeter of every row" (vehicles: [SmallVehicle; 5]) {
  expect_best_plan(train_of(vehicles), increment: each(1, 5))
}

test "a plan agrees on rows of up to ten items" (
  vehicles: [SmallVehicle; 3],
  upper: [[Parcel; 10]; 1],
) {
  expect_best_plan(train_of(vehicles, upper_decks: upper), increment: each(1, 5))
}

type Tare = Int where 40 <= it <= 360
type Excess = Int where 1 <= it <= 150

// The trailer's kingpin is on one side of the dolly's wheels, and the dolly's own weight on the
// other, so it's only balanced while the two weigh about the same. A slide either way may balance
// it, tip it, or do one and then the other.
test "a plan agrees on a dolly that's near its balance" (tare: Tare, excess: Excess) {
  (center, kingpin) = each((2000, 16_000), (16_000, 2000))
  dolly = vehicle(:pulling_only, tare, center, [group(9000)])
  cargo = [item(400, kingpin + 150, kingpin + 250, (kingpin, kingpin + 400))]
  semi = vehicle(:carrying(kingpin), 0, kingpin, [group(kingpin + 400)], cargo)
  var train = Train { vehicles: [weightless_truck([], 9000, 9000), dolly, semi] }
  overloaded = each(1, 2)
  train.vehicles[overloaded].groups[0].limit = loads_of(train)[overloaded].axles[0] - excess
  expect_best_plan(train, increment: 50)
}
