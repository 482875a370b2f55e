// Shows that as weight moves one way, each load only rises or only falls, even after rounding.
part of statics

// All that's on one vehicle.
spec data Pressure { weight: Int, moment: Int }

spec fn Pressure.about(self, pivot: Int) -> Int { @moment - 2 * @weight * pivot }

spec fn pressure_on(vehicles: [Vehicle], at: Int) -> Pressure {
  load = statics(vehicles, at + 1).coupling
  Pressure {
    weight: laden_weight(vehicles[at]) + load,
    moment: own_moment(vehicles[at]) + 2 * load * kingpin_behind(vehicles, at),
  }
}

spec fn Pressure.on_rear(self, front_at: Int, rear_at: Int) -> Int {
  rear_share(@weight, @moment, front_at, rear_at)
}

// Each support's share follows the moment about the other one.
proof fn shares_keep_order(a: Pressure, b: Pressure, front_at: Int, rear_at: Int) {
  require front_at < rear_at

  claim if a.about(front_at) <= b.about(front_at) {
    a.on_rear(front_at, rear_at) <= b.on_rear(front_at, rear_at)
  }

  claim if a.about(rear_at) <= b.about(rear_at) {
    a.weight - a.on_rear(front_at, rear_at) >= b.weight - b.on_rear(front_at, rear_at)
  }
}

proof fn shares_lie_between(a: Pressure, b: Pressure, c: Pressure, front_at: Int, rear_at: Int) {
  require front_at < rear_at
  require is_between(a.about(front_at), b.about(front_at), c.about(front_at))
  require is_between(a.about(rear_at), b.about(rear_at), c.about(rear_at))

  claim is_between(
    a.on_rear(front_at, rear_at),
    b.on_rear(front_at, rear_at),
    c.on_rear(front_at, rear_at),
  )
  claim is_between(
    a.weight - a.on_rear(front_at, rear_at),
    b.weight - b.on_rear(front_at, rear_at),
    c.weight - c.on_rear(front_at, rear_at),
  )

  shares_keep_order(a, b, front_at, rear_at)
  shares_keep_order(b, a, front_at, rear_at)
  shares_keep_order(b, c, front_at, rear_at)
  shares_keep_order(c, b, front_at, rear_at)
}

// Only one thing varies: the moment, or else the weight that acts at `place`.
spec fn is_midway(a: Pressure, b: Pressure, c: Pressure, place: Int) -> Bool {
  (a.weight == b.weight == c.weight and is_between(a.moment, b.moment, c.moment))
    or (a.about(place) == b.about(place) == c.about(place)
      and is_between(a.weight, b.weight, c.weight))
}

proof fn moments_lie_between(a: Pressure, b: Pressure, c: Pressure, place: Int, pivot: Int) {
  require is_midway(a, b, c, place)
  claim is_between(a.about(pivot), b.about(pivot), c.about(pivot))
}

proof fn solutions_lie_between(
  vehicle: Vehicle,
  a: Pressure,
  b: Pressure,
  c: Pressure,
  place: Int,
) {
  require is_midway(a, b, c, place)
  claim lies_between(
    solve(vehicle, a.weight, a.moment),
    solve(vehicle, b.weight, b.moment),
    solve(vehicle, c.weight, c.moment),
  )

  groups = vehicle.groups
  if stands_on_one_group(vehicle) {
    moments_lie_between(a, b, c, place, groups[0].span.from - half_a_meter)
    moments_lie_between(a, b, c, place, groups[0].span.to + half_a_meter)
  } else {
    front_at = if vehicle.coupling is :carrying(kingpin) { kingpin } else { groups[0].center }
    rear_at = groups[groups.size - 1].center
    shares_lie_between(a, b, c, front_at, rear_at)
  }
}

// If one vehicle's weight is moved part of the way, every load is part of the way too.
pub proof fn loads_lie_between(a: [Vehicle], b: [Vehicle], c: [Vehicle], moved: Int, at: Int) {
  require 0 <= moved < a.size, 0 <= at <= a.size
  require differ_in_balance(a, b, moved), differ_in_balance(a, c, moved)
  require is_between(own_moment(a[moved]), own_moment(b[moved]), own_moment(c[moved]))

  claim lies_between(statics(a, at), statics(b, at), statics(c, at))
  claim if at > moved { statics(a, at) == statics(b, at) == statics(c, at) }

  decreases a.size - at

  if at < a.size {
    loads_lie_between(a, b, c, moved, at + 1)
    prove kingpin_behind(a, at) == kingpin_behind(b, at) == kingpin_behind(c, at)
    (on_a, on_b, on_c) = (pressure_on(a, at), pressure_on(b, at), pressure_on(c, at))
    solutions_lie_between(a[at], on_a, on_b, on_c, kingpin_behind(a, at))
  }
}
