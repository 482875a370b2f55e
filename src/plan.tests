// Which steps a plan has. A slow model, at the end, tries every millimeter of every row.
import server/scenarios { CommandResult }
import ./main { run_axles }
import ./slides { Slide }
import ./testing/builders { group, item, loads_of, vehicle, weightless_truck }
import ./testing/samples { two_overloads }
import ./testing/sliding { slides_of }
import ./testing/small_trains { Parcel, SmallVehicle, train_of }
import ./train { Item, Span, Vehicle }

test "an item may move in several steps" {
  // The truck's groups share 2000 kg from the kingpin, and each millimeter back takes 1 kg off
  // that. The heavy item has 200 mm behind it, and so has the light one.
  truck = vehicle(:leading, 0, 0, [group(0, 950), group(8000, 851)])
  deck = (4000, 7900)
  cargo = [item(4000, 5000, 7000, deck), item(0, 7200, 7700, deck)]
  semi = vehicle(:carrying(4000), 0, 0, [group(8000)], cargo)
  expect slides_of(Train { vehicles: [truck, semi] }) == [
    Slide { vehicle: 1, item: 0, offset: 99 },
    Slide { vehicle: 1, item: 0, count: 2, offset: 199 },
  ]
}

test "a step that would only make room for a cure is never taken" {
  // Each millimeter back takes a kilogram off the truck's rear group, and adds one to the lead
  // trailer's. That has just 50 kg to spare, unless the last trailer's load goes back first.
  truck = vehicle(:leading, 0, 0, [group(0), group(4000, 1900)])
  lead = vehicle(:carrying(4000), 0, 0, [group(8000, 4050)], [item(4000, 5000, 7000, (4000, 8000))])
  last = vehicle(:carrying(8000), 0, 0, [group(12_000)], [item(4000, 9000, 11_000, (8000, 12_000))])
  expect slides_of(Train { vehicles: [truck, lead, last] }).is_empty()
}

test "a tight row slides as one" with scenarios {
  sketch = """
    ; B-double, 12 + 22 pallet spaces (pairs)
       ___   [A][A][A][A][A][A]
      /_| |  ==================#     [B][B][B][B][B][B][B][B][B][B][B]
      |   |    V               #     ===================================
      #####*#######            #       V
         O    O-O              ###########
                                  O-O-O                       O-O-O
      |1m|3.9m |<------ 7.6 m ------>|
                                     |<------------- 13.6 m ---------->|
    vehicle prime mover: 9000 kg
      limit steer: 6500 kg
      limit drive: 16500 kg
    vehicle A trailer: 6000 kg
      limit tri: 20000 kg
    vehicle B trailer: 7000 kg
      limit tri: 20000 kg
    cargo A: 2000 kg
    cargo B: 2100 kg
    """
  stdout = """
    Cargo  On             From        To   Weight
    A      A trailer   3.600 m   4.900 m  2000 kg
    A      A trailer   4.900 m   6.109 m  2000 kg
    A      A trailer   6.109 m   7.145 m  2000 kg
    A      A trailer   7.145 m   8.182 m  2000 kg
    A      A trailer   8.182 m   9.218 m  2000 kg
    A      A trailer   9.218 m  10.082 m  2000 kg
    B      B trailer  12.500 m  13.500 m  2100 kg
    B      B trailer  13.500 m  14.700 m  2100 kg
    B      B trailer  14.700 m  15.900 m  2100 kg
    B      B trailer  15.900 m  17.100 m  2100 kg
    B      B trailer  17.100 m  18.300 m  2100 kg
    B      B trailer  18.300 m  19.500 m  2100 kg
    B      B trailer  19.500 m  20.700 m  2100 kg
    B      B trailer  20.700 m  21.900 m  2100 kg
    B      B trailer  21.900 m  23.100 m  2100 kg
    B      B trailer  23.100 m  24.300 m  2100 kg
    B      B trailer  24.300 m  25.300 m  2100 kg

    Coupling                              At  Passes on
    A trailer rests on prime mover   4.900 m    9105 kg
    B trailer rests on A trailer    13.300 m   12964 kg

    Vehicle      Axle group        At      Load     Limit
    prime mover  steer        1.000 m   6000 kg   6500 kg  500 kg to spare
    prime mover  drive        4.900 m  12105 kg  16500 kg  4395 kg to spare
    A trailer    tri         12.155 m  21859 kg  20000 kg  OVER by 1859 kg
    B trailer    tri         23.300 m  17136 kg  20000 kg  2864 kg to spare
    Total                              57100 kg

    Vehicles 22000 kg + cargo 35100 kg = 57100 kg

    Overload: tri on A trailer is 1859 kg over.

    Step 1: slide the row of 11 that starts with B (now at 12.500 m on B trailer) back by 0.696 m.

    After the plan:

    Cargo  On             From        To   Weight
    A      A trailer   3.600 m   4.900 m  2000 kg
    A      A trailer   4.900 m   6.109 m  2000 kg
    A      A trailer   6.109 m   7.145 m  2000 kg
    A      A trailer   7.145 m   8.182 m  2000 kg
    A      A trailer   8.182 m   9.218 m  2000 kg
    A      A trailer   9.218 m  10.082 m  2000 kg
    B      B trailer  13.196 m  14.196 m  2100 kg
    B      B trailer  14.196 m  15.396 m  2100 kg
    B      B trailer  15.396 m  16.596 m  2100 kg
    B      B trailer  16.596 m  17.796 m  2100 kg
    B      B trailer  17.796 m  18.996 m  2100 kg
    B      B trailer  18.996 m  20.196 m  2100 kg
    B      B trailer  20.196 m  21.396 m  2100 kg
    B      B trailer  21.396 m  22.596 m  2100 kg
    B      B trailer  22.596 m  23.796 m  2100 kg
    B      B trailer  23.796 m  24.996 m  2100 kg
    B      B trailer  24.996 m  25.996 m  2100 kg

    Coupling                              At  Passes on
    A trailer rests on prime mover   4.900 m    9359 kg
    B trailer rests on A trailer    13.300 m   11356 kg

    Vehicle      Axle group        At      Load     Limit
    prime mover  steer        1.000 m   6000 kg   6500 kg  500 kg to spare
    prime mover  drive        4.900 m  12359 kg  16500 kg  4141 kg to spare
    A trailer    tri         12.155 m  19997 kg  20000 kg  3 kg to spare
    B trailer    tri         23.300 m  18744 kg  20000 kg  1256 kg to spare
    Total                              57100 kg

    Vehicles 22000 kg + cargo 35100 kg = 57100 kg

    Every axle group is within its limit.

    """
  expect run_axles(sketch, "--plan") == CommandResult { exit_code: 1, stdout }
}

test "each trailer gets its own step" with scenarios {
  stdout = """
    Cargo  On                From        To    Weight
    P      lead trailer   5.880 m   6.780 m   1200 kg
    P      lead trailer   6.780 m   7.860 m   1200 kg
    P      lead trailer   7.860 m   8.760 m   1200 kg
    steel  lead trailer   9.480 m  14.000 m  17000 kg
    wool   rear trailer  23.200 m  28.971 m  22000 kg

    Coupling                                    At  Passes on
    lead trailer rests on prime mover      4.800 m    5332 kg
    dolly is only pulled by lead trailer                 0 kg
    rear trailer rests on dolly           19.600 m    6265 kg

    Vehicle       Axle group        At      Load     Limit
    prime mover   steer        1.000 m   5999 kg   6500 kg  501 kg to spare
    prime mover   drive        4.800 m   8333 kg  16500 kg  8167 kg to spare
    lead trailer  tri-axle    12.000 m  21768 kg  20000 kg  OVER by 1768 kg
    dolly         tandem      19.600 m   8765 kg  16500 kg  7735 kg to spare
    rear trailer  tri-axle    27.600 m  21735 kg  20000 kg  OVER by 1735 kg
    Total                               66600 kg

    Vehicles 24000 kg + cargo 42600 kg = 66600 kg

    Overload: tri-axle on lead trailer is 1768 kg over.
    Overload: tri-axle on rear trailer is 1735 kg over.

    Step 1: slide the row of 4 that starts with P (now at 5.880 m on lead trailer) forward by 0.618 m.
    Step 2: slide wool (now at 23.200 m on rear trailer) forward by 0.631 m.

    After the plan:

    Cargo  On                From        To    Weight
    P      lead trailer   5.262 m   6.162 m   1200 kg
    P      lead trailer   6.162 m   7.242 m   1200 kg
    P      lead trailer   7.242 m   8.142 m   1200 kg
    steel  lead trailer   8.862 m  13.382 m  17000 kg
    wool   rear trailer  22.569 m  28.340 m  22000 kg

    Coupling                                    At  Passes on
    lead trailer rests on prime mover      4.800 m    7100 kg
    dolly is only pulled by lead trailer                 0 kg
    rear trailer rests on dolly           19.600 m    8000 kg

    Vehicle       Axle group        At      Load     Limit
    prime mover   steer        1.000 m   5999 kg   6500 kg  501 kg to spare
    prime mover   drive        4.800 m  10101 kg  16500 kg  6399 kg to spare
    lead trailer  tri-axle    12.000 m  20000 kg  20000 kg  0 kg to spare
    dolly         tandem      19.600 m  10500 kg  16500 kg  6000 kg to spare
    rear trailer  tri-axle    27.600 m  20000 kg  20000 kg  0 kg to spare
    Total                               66600 kg

    Vehicles 24000 kg + cargo 42600 kg = 66600 kg

    Every axle group is within its limit.

    """
  expect run_axles(two_overloads, "--plan") == CommandResult { exit_code: 1, stdout }
}

test "a plan with no steps is one line" with scenarios {
  sketch = """
       ___
      /_| |    [P][P] [crane: 3 t] [P][P][P]
      #####*===================================
         O                          O-O
      |1m|<---------- 5.6 m -------->|<- 2 m->|
    vehicle truck: 7 t
      limit steer: 8200 kg
      limit drive: 13 t
    cargo P: 1500 kg
    fixed crane
    """
  stdout = """
    Cargo  On        From       To   Weight
    P      truck  2.200 m  2.700 m  1500 kg
    P      truck  2.700 m  3.200 m  1500 kg
    crane  truck  3.600 m  5.800 m  3000 kg  fixed
    P      truck  6.200 m  6.600 m  1500 kg
    P      truck  6.600 m  7.378 m  1500 kg
    P      truck  7.378 m  7.933 m  1500 kg

    Vehicle  Axle group       At      Load     Limit
    truck    steer       1.000 m   9274 kg   8200 kg  OVER by 1074 kg
    truck    drive       6.600 m   8226 kg  13000 kg  4774 kg to spare
    Total                         17500 kg

    Vehicles 7000 kg + cargo 10500 kg = 17500 kg

    Overload: steer on truck is 1074 kg over.

    No slide of a row safely cures an overload.

    """
  expect run_axles(sketch, "--plan") == CommandResult { exit_code: 1, stdout }
}

// Pushes a row a millimeter. Returns false if an item would leave its deck or overlap another.
fn nudge(edit cargo: [Item], row: [Int], way: Int) -> Bool {
  for at in row {
    Item { span, deck, .. } = cargo[at]
    if span.from + way < deck.span.from or deck.span.to < span.to + way { return false }
    cargo[at].span = Span { from: span.from + way, to: span.to + way }
  }

  every at in row {
    every place, other in cargo {
      place == at
        or other.deck.level != cargo[at].deck.level
        or other.span.to <= cargo[at].span.from
        or cargo[at].span.to <= other.span.from
    }
  }
}

// Returns how many overloads are cured, or none if any harm is done.
fn model_cures(train: Train, before: [Bearing], after: [Bearing]) -> Int? {
  var cures = 0
  for at, carrier in train.vehicles {
    if after[at].tips and not before[at].tips { return none }
    if after[at].coupling < 0 and after[at].coupling < before[at].coupling { return none }
    for index, wheels in carrier.groups {
      (was, now) = (before[at].axles[index], after[at].axles[index])
      if (now > wheels.limit and now > was) or (now < 0 and now < was) { return none }
      if was > wheels.limit and now <= wheels.limit { cures += 1 }
    }
  }

  cures
}

// Finds the rows by where the items stand, and not by their order in the list.
fn model_rows(cargo: [Item]) -> List<List<Int>> {
  var rows = List<List<Int>>()
  for front in cargo {
    behind = List
      .filled_by(cargo.size, at => Int(at))
      .filter(at => cargo[at].deck == front.deck and cargo[at].span.from >= front.span.from)
      .sorted_by(at => cargo[at].span.from)
    for count in 1..=behind.size {
      if behind[..count].all(at => not cargo[at].is_fixed) { rows.push(copy behind[..count]) }
    }
  }

  rows
}

// Tries every millimeter of every row, and returns the best slide and the train that it leaves.
fn model_step(train: Train) -> (Slide, Train)? {
  before = loads_of(train)
  var best: (Slide, Train)? = none, best_rank = (0, 0, 0, 0, 0, 0, 0)
  for at, carrier in train.vehicles {
    for row in model_rows(carrier.cargo) {
      weight = row.sum(index => carrier.cargo[index].weight)
      for way in [-1, 1] {
        var moved = train, distance = 0
        while nudge(edit moved.vehicles[at].cargo, row, way) {
          distance += 1
          cures = model_cures(train, before, loads_of(moved)) else continue
          rank = (-cures, distance, Int(row.size), weight, Int(at), row[0], way)
          if rank >= best_rank { continue }
          best =
            (Slide { vehicle: at, item: row[0], count: row.size, offset: way * distance }, moved)
          best_rank = rank
        }
      }
    }
  }

  best
}

// Pushes the best step's row on to a multiple of the increment, unless that would do any harm, or
// tip a dolly that the best step leaves balanced.
fn model_rounded_step(train: Train, increment: Int) -> (Slide, Train)? {
  exact = try model_step(train)
  var slide = exact.0, moved = exact.1
  row = List.filled_by(slide.count, at => Int(slide.item + at))
  while slide.offset % increment != 0 {
    if not nudge(edit moved.vehicles[slide.vehicle].cargo, row, slide.offset.sign()) {
      return exact
    }

    if model_cures(train, loads_of(train), loads_of(moved)) is none { return exact }
    slide.offset += slide.offset.sign()
  }

  for at, bearing in loads_of(moved) {
    if bearing.tips and not loads_of(exact.1)[at].tips { return exact }
  }

  (slide, moved)
}

fn expect_best_plan(train: Train, increment: Increment) {
  var now = train
  for step in plan(train, loads_of(train), increment) {
    expect model_rounded_step(now, increment) == (step.slide, step.moved)
    expect step.bearings == loads_of(step.moved)
    now = step.moved
  }

  expect model_step(now) is none
}

test "a plan agrees with trying every millimeter of every row" (vehicles: [SmallVehicle; 5]) {
  expect_best_plan(train_of(vehicles), increment: each(1, 5))
}

test "a plan agrees on rows of up to ten items" (
  vehicles: [SmallVehicle; 3],
  upper: [[Parcel; 10]; 1],
) {
  expect_best_plan(train_of(vehicles, upper_decks: upper), increment: each(1, 5))
}

type Tare = Int where 40 <= it <= 360
type Excess = Int where 1 <= it <= 150

// The trailer's kingpin is on one side of the dolly's wheels, and the dolly's own weight on the
// other, so it's only balanced while the two weigh about the same. A slide either way may balance
// it, tip it, or do one and then the other.
test "a plan agrees on a dolly that's near its balance" (tare: Tare, excess: Excess) {
  (center, kingpin) = each((2000, 16_000), (16_000, 2000))
  dolly = vehicle(:pulling_only, tare, center, [group(9000)])
  cargo = [item(400, kingpin + 150, kingpin + 250, (kingpin, kingpin + 400))]
  semi = vehicle(:carrying(kingpin), 0, kingpin, [group(kingpin + 400)], cargo)
  var train = Train { vehicles: [weightless_truck([], 9000, 9000), dolly, semi] }
  overloaded = each(1, 2)
  train.vehicles[overloaded].groups[0].limit = loads_of(train)[overloaded].axles[0] - excess
  expect_best_plan(train, increment: 50)
}
