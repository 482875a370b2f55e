// Which slide of one item is suggested. A slow model, at the end, tries every millimeter.
import server/scenarios { CommandResult }
import ./main { run_axles }
import ./testing/builders { group, item, loads_of, truck, vehicle }
import ./testing/samples { rigid_truck, road_train }
import ./testing/sliding { range_of }
import ./testing/small_trains { Parcel, SmallVehicle, train_of }
import ./train { Span, Vehicle }
import ./units { Increment }

const deck = (0, 8000)

test "a slide goes far enough to cure one group, and stops before it overloads another" {
  cargo = [item(4000, 3000, 5000, deck)]
  expect range_of([truck(cargo, 3800, 2700)]) == (Slide { vehicle: 0, item: 0, offset: -300 }, -800)
  expect range_of([truck(cargo, 2700, 3300)]) == (Slide { vehicle: 0, item: 0, offset: 300 }, 300)
}

test "nothing is suggested if nothing is over, or if the overload would only move" {
  (front_limit, rear_limit) = each((3000, 3000), (2700, 3299), (2700, 2700))
  expect range_of([truck([item(4000, 3000, 5000, deck)], front_limit, rear_limit)]) is none
}

test "an item that's boxed in is passed over for one that can move" {
  cargo = [item(2000, 2000, 4000, deck), item(4000, 4000, 6000, deck)]
  expect range_of([truck(cargo, 9000, 4400)])?.0 == Slide { vehicle: 0, item: 0, offset: -200 }
}

test "nothing is suggested if only a row could cure the overload" {
  cargo = [item(2000, 100, 4000, deck), item(2000, 4000, 7900, deck)]
  expect range_of([truck(cargo, 9000, 2900)]) is none
}

test "curing two overloads beats a shorter slide that cures one" {
  towed = [item(4000, 7000, 9000, (5000, 11_000))]
  semi = vehicle(:carrying(4000), 0, 8000, [group(12_000)], towed)
  last = [item(4000, 15_000, 17_000, (14_000, 18_000))]
  dog = vehicle(:pulling_only, 0, 16_000, [group(14_000), group(18_000, 1990)], last)
  expect range_of([truck([], 2000, 2000), semi, dog])?.0
    == Slide { vehicle: 2, item: 0, offset: -10 }

  // It takes 200 kg off the kingpin, where 199.5 kg rounds to that.
  expect range_of([truck([], 1900, 1900), semi, dog])?.0
    == Slide { vehicle: 1, item: 0, offset: 399 }
}

test "a slide may run the whole length of a deck" {
  length = each(13_600, 10_000_000)
  ends = [item(4000, 0, 1000, (0, length)), item(4000, length - 1000, length, (0, length))]
  axles = [group(500, 1000), group(length - 500, 1000)]
  for at, parcel in ends {
    var loaded = vehicle(:leading, 0, 0, axles, [parcel])
    loaded.groups[1 - at].limit = 4000
    direction = if at == 0 { 1 } else { -1 }

    // Three quarters of the weight has to move, less the half kilogram that rounding takes.
    (shortest, farthest) = range_of([loaded]) else panic("a slide cures it")
    travel = length - 1000
    expect (direction * shortest.offset - travel * 5999 / 8000) is 0 | 1
    expect farthest == direction * travel
  }
}

test "any one of a full deck of pallets is found" {
  // Only one pallet weighs anything, and each has 20 mm ahead of it.
  heavy = each(0..40)
  pallets = List.filled_by(40, at => {
    item(if at == heavy { 4000 } else { 0 }, 2020 + 100 * at, 2100 + 100 * at, (2000, 6000))
  })

  rear_load = 1060 + 100 * heavy
  expect range_of([truck(pallets, 9000, rear_load - 5)])
    == (Slide { vehicle: 0, item: heavy, offset: -5 }, -20)
}

test "of two slides that are as short, the lighter item's is suggested" {
  // The rear group has 3000 + 1001.5 kg, so a millimeter is enough for either item.
  (heavy, light) = (item(4000, 3000, 5000, deck), item(1000, 5506, 6506, deck))
  expect range_of([truck([heavy, light], 9000, 4001)])?.0
    == Slide { vehicle: 0, item: 1, offset: -1 }
  expect range_of([truck([light, heavy], 9000, 4001)])?.0
    == Slide { vehicle: 0, item: 0, offset: -1 }
}

test "a slide may go back, and may have no leeway" with scenarios {
  sketch = rigid_truck.replace("steer: 7 t", "steer: 5200 kg").replace("13 t", "9801 kg")
  expect run_axles(sketch).stdout
    .contains("Slide bricks (now at 3.941 m on truck) back by exactly 0.034 m.\n")
}

test "an overload that the slide leaves is listed again" with scenarios {
  run = run_axles(road_train.replace("tandem: 16500", "tandem: 2000"))
  expect run.stdout.contains("Slide steel")
  expect run.stdout.ends_with("59400 kg\n\nOverload: tandem on dolly is 9462 kg over.\n")
}

test "it says so if no slide helps" with scenarios {
  run = run_axles(rigid_truck.replace("13 t", "7 t"))
  expect run.exit_code == 1
  expect run.stdout.ends_with("over.\n\nNo slide of one item safely cures an overload.\n")
}

test "the far end of a range may leave nothing on the steer" with scenarios {
  sketch = """
         [press: 10 t]
    #####==*===========================
       O              O-O
    |1m|<---- 4 m ---->|<---- 4 m --->|
    vehicle truck: 6 t
      limit steer: 7 t
      limit drive: 17 t
    """
  stdout = """
    Cargo  On        From       To    Weight
    press  truck  1.500 m  4.500 m  10000 kg

    Vehicle  Axle group       At      Load     Limit
    truck    steer       1.000 m   9500 kg   7000 kg  OVER by 2500 kg
    truck    drive       5.000 m   6500 kg  17000 kg  10500 kg to spare
    Total                         16000 kg

    Vehicles 6000 kg + cargo 10000 kg = 16000 kg

    Overload: steer on truck is 2500 kg over.

    Slide press (now at 1.500 m on truck) back by between 1.000 m and 3.800 m.
    After sliding it 1.000 m:

    Vehicle  Axle group       At      Load     Limit
    truck    steer       1.000 m   7000 kg   7000 kg  0 kg to spare
    truck    drive       5.000 m   9000 kg  17000 kg  8000 kg to spare
    Total                         16000 kg

    Every axle group is within its limit.

    """
  expect run_axles(sketch) == CommandResult { exit_code: 1, stdout }
}

// Pushes an item a millimeter at a time until it meets something, and lists each offset that does
// no harm, with the number of overloads that it cures.
fn model_slides(train: Train, at: Size, index: Size, step: Int) -> List<(Int, Int)> {
  before = loads_of(train)
  var moved = train, found = List<(Int, Int)>(), offset = 0
  loop {
    offset += step
    pushed = train.vehicles[at].cargo[index]
    (from, to) = (pushed.span.from + offset, pushed.span.to + offset)
    is_on_deck = pushed.deck.span.from <= from and to <= pushed.deck.span.to
    is_blocked = any place, other in train.vehicles[at].cargo {
      place != index
        and other.deck.level == pushed.deck.level
        and from < other.span.to
        and other.span.from < to
    }

    if pushed.is_fixed or not is_on_deck or is_blocked { return found }

    moved.vehicles[at].cargo[index].span = Span { from, to }
    after = loads_of(moved)
    var cures = 0, harms = false
    for v, checked in train.vehicles {
      if after[v].tips and not before[v].tips { harms = true }
      if after[v].coupling < 0 and after[v].coupling < before[v].coupling { harms = true }
      for g, wheels in checked.groups {
        (was, now) = (before[v].axles[g], after[v].axles[g])
        if (now > wheels.limit and now > was) or (now < 0 and now < was) { harms = true }
        if was > wheels.limit and now <= wheels.limit { cures += 1 }
      }
    }

    if not harms { found.push((offset, cures)) }
  }
}

fn dollies_in_balance(train: Train, slide: Slide) -> Set<Int> {
  var moved = train, balanced = Set<Int>()
  edit span = moved.vehicles[slide.vehicle].cargo[slide.item].span
  span = Span { from: span.from + slide.offset, to: span.to + slide.offset }
  bearings = loads_of(moved)
  for at, bearing in bearings {
    if not bearing.tips { balanced.add(at) }
  }

  balanced
}

fn expect_best_slide(train: Train, increment: Increment) {
  var options = List<(Slide, Int)>()
  for at, carrier in train.vehicles {
    for index in 0..carrier.cargo.size {
      harmless = model_slides(train, at, index, -1) + model_slides(train, at, index, 1)
      for (offset, cures) in harmless {
        if cures > 0 {
          options.push((Slide { vehicle: at, item: index, offset }, cures))
        }
      }
    }
  }

  found = range_of(train.vehicles)
  (best, most) = options.min_by(((slide, cures)) => {
    (-cures, slide.offset.abs(), train.vehicles[slide.vehicle].cargo[slide.item].weight)
  }) else {
    expect found is none
    return
  }

  // The range that's suggested has no holes, and can't be made longer without tipping something.
  balanced = dollies_in_balance(train, best)
  alike = options.filter(((slide, cures)) => {
    cures == most
      and Slide { ..slide, offset: slide.offset.sign() }
        == Slide { ..best, offset: best.offset.sign() }
      and dollies_in_balance(train, slide).has_all(balanced)
  })

  last = alike[alike.size - 1].0.offset
  expect found == (best, last)
  expect alike.size == (last - best.offset).abs() + 1

  // Rounding keeps the multiples in that range, if it has any.
  rounded = range_of(train.vehicles, increment)
  multiples = alike.map(((slide, _)) => slide).filter(slide => slide.offset % increment == 0)
  first = multiples.first() else {
    expect rounded == found
    return
  }

  kept = multiples.filter(slide => {
    dollies_in_balance(train, slide).has_all(dollies_in_balance(train, first))
  })

  expect rounded == (first, kept[kept.size - 1].offset)
}

test "the search agrees with trying every millimeter" (vehicles: [SmallVehicle; 4]) {
  expect_best_slide(train_of(vehicles), increment: 5)
}

test "the search agrees on 22 items at three levels" (
  vehicles: [SmallVehicle; 2],
  upper: [[Parcel; 10]; 2],
) {
  expect_best_slide(train_of(vehicles, upper_decks: upper), increment: 5)
}

test "the search agrees on decks that are 13.6 m long" (vehicles: [SmallVehicle; 3]) {
  expect_best_slide(train_of(vehicles, step: 272), increment: 50)
}
