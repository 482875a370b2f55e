// Says what a train's loads are, for claims to use. None of this runs. Its numbers have no limit,
// so it can describe a train that `weigh` refuses, or a slide that the search never tries.
import ./train { Span, Vehicle }

part proofs/statics

pub spec fn laden_weight(vehicle: Vehicle) -> Int {
  vehicle.tare + vehicle.cargo.sum(item => item.weight)
}

// Moments are about the front of the train. They're doubled, to keep an item's middle whole.
pub spec fn own_moment(vehicle: Vehicle) -> Int {
  2 * vehicle.tare * vehicle.center
    + vehicle.cargo.sum(item => item.weight * (item.span.from + item.span.to))
}

// Two supports balance a moment if they miss it by no more than half a kilogram moved from one to
// the other would. Exactly half a kilogram goes to the rear.
pub spec fn balances(moment: Int, front: Int, front_at: Int, rear: Int, rear_at: Int) -> Bool {
  miss = 2 * (front * front_at + rear * rear_at) - moment
  front_at - rear_at < miss <= rear_at - front_at
}

pub spec fn stands_on_one_group(vehicle: Vehicle) -> Bool {
  vehicle.coupling is :pulling_only and vehicle.groups.size == 1
}

// The claims have their own copy of the margin in loads.stet, so that a slip in one can't change
// both.
const half_a_meter = 500

// The weight is centered no more than half a meter beyond the outer axles. A negative weight lifts
// the vehicle, and isn't centered anywhere.
pub spec fn is_centered(weight: Int, moment: Int, axles: Span) -> Bool {
  2 * weight * (axles.from - half_a_meter) <= moment <= 2 * weight * (axles.to + half_a_meter)
}

// `front` and `rear` are on the first and last axle groups, which may be the same one.
pub spec data Statics { coupling: Int, front: Int, rear: Int, tips: Bool }

pub spec fn Statics.axle(self, index: Int) -> Int {
  if index == 0 { @front } else { @rear }
}

spec fn rear_share(weight: Int, moment: Int, front_at: Int, rear_at: Int) -> Int {
  claim if front_at < rear_at { balances(moment, weight - result, front_at, result, rear_at) }

  base = max(rear_at - front_at, 1)
  (moment - 2 * weight * front_at + base).floor_div(2 * base)
}

pub spec fn solve(vehicle: Vehicle, weight: Int, moment: Int) -> Statics {
  groups = vehicle.groups
  if vehicle.coupling is :carrying(kingpin) {
    rear = rear_share(weight, moment, kingpin, groups[0].center)
    Statics { coupling: weight - rear, front: rear, rear, tips: false }
  } else if groups.size == 2 {
    rear = rear_share(weight, moment, groups[0].center, groups[1].center)
    Statics { coupling: 0, front: weight - rear, rear, tips: false }
  } else {
    tips = not is_centered(weight, moment, groups[0].span)
    Statics { coupling: 0, front: weight, rear: weight, tips }
  }
}

spec fn kingpin_behind(vehicles: [Vehicle], at: Int) -> Int {
  if vehicles.get(at + 1)?.coupling is some(:carrying(kingpin)) { kingpin } else { 0 }
}

pub spec fn statics(vehicles: [Vehicle], at: Int) -> Statics {
  decreases vehicles.size - at

  vehicle = vehicles.get(at) else return Statics { coupling: 0, front: 0, rear: 0, tips: false }
  load = statics(vehicles, at + 1).coupling
  moment = own_moment(vehicle) + 2 * load * kingpin_behind(vehicles, at)
  solve(vehicle, laden_weight(vehicle) + load, moment)
}

// No load is over a billion tonnes, either way.
pub spec fn is_in_range(loads: Statics) -> Bool {
  loads.coupling.abs() <= 1_000_000_000_000
    and loads.front.abs() <= 1_000_000_000_000
    and loads.rear.abs() <= 1_000_000_000_000
}

pub spec fn can_be_weighed(vehicles: [Vehicle]) -> Bool {
  every at in 0..vehicles.size { is_in_range(statics(vehicles, at)) }
}

pub spec fn is_between(one_end: Int, value: Int, other_end: Int) -> Bool {
  min(one_end, other_end) <= value <= max(one_end, other_end)
}

pub spec fn lies_between(start: Statics, midway: Statics, end: Statics) -> Bool {
  is_between(start.coupling, midway.coupling, end.coupling)
    and is_between(start.front, midway.front, end.front)
    and is_between(start.rear, midway.rear, end.rear)
    and (if midway.tips { start.tips or end.tips })
}

// The trains are the same, but for where the weight is on the vehicle `moved`.
pub spec fn differ_in_balance(a: [Vehicle], b: [Vehicle], moved: Int) -> Bool {
  a.size == b.size and every at, vehicle in a {
    b[at].coupling == vehicle.coupling
      and b[at].groups == vehicle.groups
      and laden_weight(b[at]) == laden_weight(vehicle)
      and (at == moved or own_moment(b[at]) == own_moment(vehicle))
  }
}
