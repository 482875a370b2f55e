// Passes weight forward through the couplings, from the last trailer to the truck.
import ./statics {
  Statics, balances, can_be_weighed, is_centered, is_in_range, laden_weight, own_moment, solve,
  stands_on_one_group, statics,
}
import ./train { Coupling, Train, Vehicle }
import ./units { Length }

// A load is negative where a support would have to hold the vehicle down. Levers multiply from one
// trailer to the next, so an absurd sketch can go past any range, and is then refused.
pub const max_load = 1_000_000_000_000
pub type Load = Int where -max_load <= it <= max_load

// How far beyond the outer axles of a lone group its load may be centered, in millimeters.
const tipping_margin = 500

// What holds one vehicle up.
pub data Bearing {
  coupling: Load,     // This is passed on to the vehicle ahead.
  axles: List<Load>,  // There's one for each axle group.
  tips: Bool,         // The vehicle stands on one group, and isn't balanced over it.
}

// The weight that the next trailer puts on a vehicle, and where.
data Burden { load: Load, at: Length }

fn burden_of(coupling: Coupling, load: Load) -> Burden {
  Burden { load, at: if coupling is :carrying(kingpin) { kingpin } else { 0 } }
}

spec fn axle_total(bearings: [Bearing]) -> Int { bearings.sum(bearing => bearing.axles.sum()) }

spec fn exact_moment(vehicle: Vehicle, burden: Burden) -> Int {
  own_moment(vehicle) + 2 * burden.load * burden.at
}

spec fn holds_up(bearing: Bearing, vehicle: Vehicle, burden: Burden) -> Bool {
  groups = vehicle.groups
  axles = bearing.axles
  weight = laden_weight(vehicle) + burden.load
  moment = exact_moment(vehicle, burden)
  axles.size == groups.size
    and bearing.coupling + axles.sum() == weight
    and bearing.tips
      == (stands_on_one_group(vehicle) and not is_centered(weight, moment, groups[0].span))
    and if vehicle.coupling is :carrying(kingpin) {
      balances(moment, bearing.coupling, kingpin, axles[0], groups[0].center)
    } else {
      bearing.coupling == 0
        and (groups.size == 1
          or balances(moment, axles[0], groups[0].center, axles[1], groups[1].center))
    }
}

spec fn burden_on(at: Int, vehicles: [Vehicle], bearings: [Bearing]) -> Burden {
  if 0 <= at
      and at + 1 < vehicles.size
      and at + 1 < bearings.size
      and vehicles[at + 1].coupling is :carrying(kingpin) {
    Burden { load: bearings[at + 1].coupling, at: kingpin }
  } else {
    Burden { load: 0, at: 0 }
  }
}

pub spec fn agrees(bearing: Bearing, loads: Statics) -> Bool {
  bearing.coupling == loads.coupling
    and bearing.tips == loads.tips
    and every index, load in bearing.axles { load == loads.axle(index) }
}

pub spec fn are_loads_of(train: Train, bearings: [Bearing]) -> Bool {
  claim if result { can_be_weighed(train.vehicles) }

  bearings.size == train.vehicles.size and every at, vehicle in train.vehicles {
    holds_up(bearings[at], vehicle, burden_on(at, train.vehicles, bearings))
      and agrees(bearings[at], statics(train.vehicles, at))
  }
}

// The lever rule. The rear load is rounded and the front takes the rest, so no kilogram is lost.
fn share(weight: i128, moment: i128, front_at: Length, rear_at: Length) -> (Load, Load)? {
  require front_at < rear_at
  proved require -(1 << 90) < weight < 1 << 90, -(1 << 120) < moment < 1 << 120
  claim never panics
  claim if result is some((front, rear)) {
    front + rear == weight and balances(moment, front, front_at, rear, rear_at)
  }

  base = i128(rear_at - front_at)
  rear = (moment - 2 * weight * front_at + base).floor_div(2 * base)
  (try Load.of(weight - rear), try Load.of(rear))
}

fn bear(vehicle: Vehicle, burden: Burden) -> Bearing? {
  claim never panics
  claim if result is some(bearing) { holds_up(bearing, vehicle, burden) }

  spec loads = solve(vehicle, laden_weight(vehicle) + burden.load, exact_moment(vehicle, burden))
  claim if result is some(bearing) { agrees(bearing, loads) } else { not is_in_range(loads) }

  // These show that nothing below overflows.
  proof sum_bounds(vehicle.cargo, item => item.weight, 0, 1 << 30)
  proof sum_bounds(vehicle.cargo, item => item.weight * (item.span.from + item.span.to), 0, 1 << 55)
  weight = vehicle.weight() + burden.load
  moment = 2 * i128(vehicle.tare) * vehicle.center
    + vehicle.cargo.sum(item => i128(item.weight) * (item.span.from + item.span.to))
    + 2 * i128(burden.load) * burden.at
  first = vehicle.groups[0]
  if vehicle.coupling is :carrying(kingpin) {
    (front, rear) = try share(weight, moment, kingpin, first.center)
    return Bearing { coupling: front, axles: [rear], tips: false }
  }

  if vehicle.groups.size == 2 {
    (front, rear) = try share(weight, moment, first.center, vehicle.groups[1].center)
    return Bearing { coupling: 0, axles: [front, rear], tips: false }
  }

  tips = moment < 2 * weight * (first.span.from - tipping_margin)
    or moment > 2 * weight * (first.span.to + tipping_margin)
  Bearing { coupling: 0, axles: [try Load.of(weight)], tips }
}

// Returns a Bearing for each vehicle, or none if a load is out of range.
pub fn weigh(train: Train) -> List<Bearing>? {
  claim if result is some(bearings) { are_loads_of(train, bearings) }

  // Every train gets its loads, unless one of them is over a billion tonnes.
  claim never panics
  claim (result is not none) == can_be_weighed(train.vehicles)

  // The axle loads add up exactly to the vehicles plus their cargo.
  claim if result is some(bearings) { axle_total(bearings) == train.vehicles.sum(laden_weight) }

  // No weight crosses a pulling-only coupling: the axles behind it carry just what's behind it.
  claim if result is some(bearings) {
    every at, vehicle in train.vehicles {
      if vehicle.coupling is :pulling_only {
        bearings[at].coupling == 0
          and axle_total(bearings[at..]) == train.vehicles[at..].sum(laden_weight)
      }
    }
  }

  vehicles = train.vehicles
  var bearings = List.filled(vehicles.size, Bearing { coupling: 0, axles: [], tips: false })
  var burden = Burden { load: 0, at: 0 }
  for at, vehicle in reverse vehicles {
    invariant bearings.size == vehicles.size and burden == burden_on(at - 1, vehicles, bearings)

    // A vehicle's loads depend only on what's behind it, so those that are done stay right.
    invariant every done in at..vehicles.size {
      holds_up(bearings[done], vehicles[done], burden_on(done, vehicles, bearings))
        and agrees(bearings[done], statics(vehicles, done))
    }

    // This gives the prover the vehicle to blame if `bear` has no answer.
    prove statics(vehicles, at)
      == solve(vehicle, laden_weight(vehicle) + burden.load, exact_moment(vehicle, burden))
    bearings[at] = try bear(vehicle, burden)
    burden = burden_of(vehicle.coupling, bearings[at].coupling)
  }

  proof adds_up(vehicles, bearings, 0)
  bearings
}

// From any vehicle back, the axles and that vehicle's coupling carry exactly what's there.
proof fn adds_up(vehicles: [Vehicle], bearings: [Bearing], from: Int) {
  require 0 <= from < vehicles.size, bearings.size == vehicles.size
  require every at, vehicle in vehicles {
    holds_up(bearings[at], vehicle, burden_on(at, vehicles, bearings))
  }

  claim every at in from..vehicles.size {
    bearings[at].coupling + axle_total(bearings[at..]) == vehicles[at..].sum(laden_weight)
  }

  decreases vehicles.size - from

  if from + 1 < vehicles.size { adds_up(vehicles, bearings, from + 1) }
}
