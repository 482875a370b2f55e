import ./builders { group, item, vehicle }
import ./loads { weigh }
import ./train { Span, Vehicle }
import ./units { Weight }

// Returns the shortest slide, and the farthest one's offset.
fn advice(vehicles: [Vehicle]) -> (Slide, Int)? {
  train = Train { vehicles: copy vehicles }
  found = try suggest(train, weigh(train) else panic("these loads are in range"))
  (found.shortest.slide, found.farthest.slide.offset)
}

const deck = (0, 8000)

// It has 1000 kg on each group when empty. A 4000 kg item moves a kilogram for each millimeter.
fn truck(cargo: [Item], front_limit: Weight, rear_limit: Weight) -> Vehicle {
  vehicle(:leading, 2000, 4000, [group(2000, front_limit), group(6000, rear_limit)], cargo)
}

test "a slide goes far enough to cure one group, and stops before it overloads another" {
  cargo = [item(4000, 3000, 5000, deck)]
  expect advice([truck(cargo, 3800, 2700)]) == (Slide { vehicle: 0, item: 0, offset: -300 }, -800)
  expect advice([truck(cargo, 2700, 3300)]) == (Slide { vehicle: 0, item: 0, offset: 300 }, 300)
}

test "nothing is suggested if nothing is over, or if the overload would only move" {
  (front_limit, rear_limit) = each((3000, 3000), (2700, 3299), (2700, 2700))
  expect advice([truck([item(4000, 3000, 5000, deck)], front_limit, rear_limit)]) is none
}

test "an item that's boxed in is passed over for one that can move" {
  cargo = [item(2000, 2000, 4000, deck), item(4000, 4000, 6000, deck)]
  expect advice([truck(cargo, 9000, 4400)])?.0 == Slide { vehicle: 0, item: 0, offset: -200 }
}

test "curing two overloads beats a shorter slide that cures one" {
  towed = [item(4000, 7000, 9000, (5000, 11_000))]
  semi = vehicle(:carrying(4000), 0, 8000, [group(12_000)], towed)
  last = [item(4000, 15_000, 17_000, (14_000, 18_000))]
  dog = vehicle(:pulling_only, 0, 16_000, [group(14_000), group(18_000, 1990)], last)
  expect advice([truck([], 2000, 2000), semi, dog])?.0 == Slide { vehicle: 2, item: 0, offset: -10 }

  // It takes 200 kg off the kingpin, where 199.5 kg rounds to that.
  expect advice([truck([], 1900, 1900), semi, dog])?.0 == Slide { vehicle: 1, item: 0, offset: 399 }
}

// These trains are only centimeters long, so that the model can try every millimeter.
type Gap = Int where 0 <= it <= 12
type Kilograms = Int where 0 <= it <= 60
type Slack = Int where -12 <= it <= 20
type Kind = semi | dolly | dog
type ParcelLength = Int where 1 <= it <= 12
data Parcel { gap: Gap, length: ParcelLength, weight: Kilograms }

data Plan {
  kind: Kind,
  tare: Kilograms,
  hitch: Gap,
  overhang: Gap,
  wheelbase: Gap,
  parcels: [Parcel; 2],
  slack: [Slack; 2],
}

// Builds a train whose limits are close to its loads, so that a slide often decides.
fn train_of(plans: [Plan]) -> Train {
  var vehicles = List<Vehicle>(), start = 0
  for plan in plans {
    front = start + plan.overhang
    rear = front + 15 + plan.wheelbase
    var cargo = List<Item>(), end = start
    for parcel in plan.parcels {
      from = end + parcel.gap
      end = from + parcel.length
      cargo.push(item(parcel.weight, from, end, (start, start + 50)))
    }

    center = (front + rear) / 2
    vehicles.push(match plan.kind {
      _ if vehicles.is_empty() =>
        vehicle(:leading, plan.tare, center, [group(front), group(rear)], cargo)
      :semi => vehicle(:carrying(front), plan.tare, center, [group(rear)], cargo)
      :dolly => vehicle(:pulling_only, plan.tare, center, [group(rear)], cargo)
      :dog => vehicle(:pulling_only, plan.tare, center, [group(front), group(rear)], cargo)
    })

    start += 5 + plan.hitch
  }

  bearings = weigh(Train { vehicles }) else panic("these loads are in range")
  for at, plan in plans {
    for index, load in bearings[at].axles {
      vehicles[at].groups[index].limit = max(load + plan.slack[index], 0)
    }
  }

  Train { vehicles }
}

// Pushes an item a millimeter at a time until it meets something, and lists each offset that does
// no harm, with the number of overloads that it cures.
fn model_slides(train: Train, at: Size, index: Size, step: Int) -> List<(Int, Int)> {
  before = weigh(train) else panic("these loads are in range")
  var moved = train, found = List<(Int, Int)>(), offset = 0
  loop {
    offset += step
    pushed = train.vehicles[at].cargo[index]
    (from, to) = (pushed.span.from + offset, pushed.span.to + offset)
    other = train.vehicles[at].cargo[1 - index].span
    is_on_deck = pushed.deck.span.from <= from and to <= pushed.deck.span.to
    if not is_on_deck or (from < other.to and other.from < to) { return found }

    moved.vehicles[at].cargo[index].span = Span { from, to }
    after = weigh(moved) else panic("these loads are in range")
    var cures = 0, harms = false
    for v, checked in train.vehicles {
      if after[v].tips and not before[v].tips { harms = true }
      if after[v].coupling < 0 and after[v].coupling < before[v].coupling { harms = true }
      for g, wheels in checked.groups {
        (was, now) = (before[v].axles[g], after[v].axles[g])
        if (now > wheels.limit and now > was) or (now < 0 and now < was) { harms = true }
        if was > wheels.limit and now <= wheels.limit { cures += 1 }
      }
    }

    if not harms { found.push((offset, cures)) }
  }
}

test "the search agrees with trying every millimeter" (plans: [Plan; 4]) {
  train = train_of(plans)
  var options = List<(Slide, Int)>()
  for at in 0..plans.size {
    for index in 0..2 {
      harmless = model_slides(train, at, index, -1) + model_slides(train, at, index, 1)
      for (offset, cures) in harmless {
        if cures > 0 {
          options.push((Slide { vehicle: at, item: index, offset }, cures))
        }
      }
    }
  }

  found = advice(train.vehicles)
  (best, most) = options.min_by(((slide, cures)) => {
    (-cures, slide.offset.abs(), train.vehicles[slide.vehicle].cargo[slide.item].weight)
  }) else {
    expect found is none
    return
  }

  // The range that's suggested has no holes, and can't be made longer.
  alike = options.filter(((slide, cures)) => {
    cures == most
      and Slide { ..slide, offset: slide.offset.sign() }
        == Slide { ..best, offset: best.offset.sign() }
  })

  last = alike[alike.size - 1].0.offset
  expect found == (best, last)
  expect alike.size == (last - best.offset).abs() + 1
}
