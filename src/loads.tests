import server/scenarios { CommandResult }
import ./main { run_axles }
import ./testing/builders { group, item, loads_of, vehicle }
import ./train { AxleGroup, Span }

fn weighed(vehicles: [Vehicle]) -> List<Bearing> { loads_of(Train { vehicles: copy vehicles }) }

fn axle_loads(vehicles: [Vehicle]) -> List<Int> {
  weighed(vehicles).flat_map(bearing => bearing.axles.map(load => Int(load)))
}

// Alone, it has 6000 kg on its front wheels and 2000 kg on its rear ones.
fn truck() -> Vehicle { vehicle(:leading, 8000, 2000, [group(1000), group(5000)]) }

test "a truck shares its weight by the lever rule" { expect axle_loads([truck()]) == [6000, 2000] }

test "weight passes forward through two fifth wheels" {
  cargo = [item(10_000, 19_000, 21_000, (12_000, 24_000))]
  lead = vehicle(:carrying(4000), 6000, 9000, [group(14_000)])
  rear = vehicle(:carrying(13_000), 5000, 19_000, [group(23_000)], cargo)

  // The rear trailer puts 2000 + 3000 kg on the lead, which puts 3000 + 500 kg on the truck.
  expect weighed([truck(), lead, rear]).map(bearing => Int(bearing.coupling)) == [0, 3500, 5000]
  expect axle_loads([truck(), lead, rear]) == [6875, 4625, 7500, 10_000]
}

test "a dolly keeps its trailer's weight off the truck" {
  dolly = vehicle(:pulling_only, 2000, 9000, [group(9000)])
  trailer = vehicle(:carrying(9000), 6000, 14_000, [group(19_000)])
  expect axle_loads([truck(), dolly, trailer]) == [6000, 2000, 5000, 3000]
}

test "a trailer with wheels at both ends carries itself" {
  trailer = vehicle(:pulling_only, 3000, 12_000, [group(8000), group(14_000)])
  expect axle_loads([truck(), trailer]) == [6000, 2000, 1000, 2000]
}

test "a trailer with wheels at both ends passes nothing to its truck" with scenarios {
  sketch = """
    ; A rigid truck and a trailer with wheels at both ends.
     ___
    /_| |  [sand: 9 t]            [gravel: 12 t]
    #####*===============#-----======================
       O           O-O          O-O             O-O
    |1m|<- 450 cm ->|<- 4500mm ->|<---- 4 m ---->|1m|
    vehicle truck: 8 t
      limit steer: 10 t
      limit drive: 16.5 t
    vehicle dog: 4 t
      limit front: 12 t
      limit rear: 12 t
    """
  stdout = """
    Cargo   On         From        To    Weight
    sand    truck   2.385 m   5.846 m   9000 kg
    gravel  dog    10.250 m  13.500 m  12000 kg

    Coupling                     At  Passes on
    dog is only pulled by truck           0 kg

    Vehicle  Axle group        At      Load     Limit
    truck    steer        1.000 m   9539 kg  10000 kg  461 kg to spare
    truck    drive        5.500 m   7461 kg  16500 kg  9039 kg to spare
    dog      front       10.000 m   8221 kg  12000 kg  3779 kg to spare
    dog      rear        14.000 m   7779 kg  12000 kg  4221 kg to spare
    Total                          33000 kg

    Vehicles 12000 kg + cargo 21000 kg = 33000 kg

    Every axle group is within its limit.

    """
  expect run_axles(sketch) == CommandResult { stdout }
}

test "an odd half kilogram goes to the rear, and isn't counted twice" {
  expect axle_loads([vehicle(:leading, 1001, 500, [group(0), group(1000)])]) == [500, 501]
}

test "cargo far behind the wheels lifts the front" {
  cargo = [item(4000, 5000, 7000, (0, 7000))]
  tail_heavy = vehicle(:leading, 1000, 2000, [group(0), group(4000)], cargo)
  expect axle_loads([tail_heavy]) == [-1500, 6500]
}

test "a lone group tips once its load is over half a meter away" {
  (center, tips) = each((8499, true), (8500, false), (9500, false), (9501, true))
  expect weighed([truck(), vehicle(:pulling_only, 2000, center, [group(9000)])])[1].tips == tips
}

test "a tandem's half meter starts at its outer axles" {
  tandem = AxleGroup { ..group(9000), span: Span { from: 8300, to: 9700 } }
  (center, tips) = each((7799, true), (7800, false), (10_200, false), (10_201, true))
  expect weighed([truck(), vehicle(:pulling_only, 2000, center, [tandem])])[1].tips == tips
}

test "a dolly tips half a meter beyond its outer axles, and no sooner" with scenarios {
  // The dolly's weight is at its *. Its axles are 1.3 m apart, and the * is `reach` from the
  // nearer.
  (reach, exit_code) = each((500, 0), (501, 1))
  (frame, dimensions) = each(
    ("#####-*##################", "| 5 m |{reach}mm|1.3 m| 2 m |"),
    ("#####-##################*", "| 5 m | 2 m |1.3 m|{reach}mm|"),
  )
  legend =
    "vehicle truck: 6 t\nlimit steer: 9 t\nlimit drive: 9 t\nvehicle dolly: 2 t\nlimit tandem: 9 t"
  run = run_axles("{frame}\nO   O       O-----O\n{dimensions}\n{legend}")
  expect run.exit_code == exit_code
  expect run.stdout.contains("dolly isn't balanced") == (exit_code == 1)
}

test "a trailer's weight counts toward tipping its dolly" {
  // The trailer puts 3000 kg on its kingpin, which is three quarters of the dolly's load.
  (kingpin, tips) = each((9666, false), (9667, true))
  dolly = vehicle(:pulling_only, 1000, 9000, [group(9000)])
  trailer = vehicle(:carrying(kingpin), 3000, kingpin, [group(19_000)])
  expect weighed([truck(), dolly, trailer])[1].tips == tips
}

test "a dolly that's lifted off the road tips too" {
  dolly = vehicle(:pulling_only, 1000, 9000, [group(9000)])
  trailer = vehicle(:carrying(9000), 3000, 13_000, [group(11_000)])
  expect weighed([truck(), dolly, trailer])[1]
    == Bearing { coupling: 0, axles: [-2000], tips: true }
}

test "a load that's out of range is refused" {
  lever = vehicle(:leading, 1_000_000_000, 10_000_000, [group(0), group(1)])
  expect weigh(Train { vehicles: [lever] }) is none
}

test "a load may be a billion tonnes, and no more" {
  at_the_limit = vehicle(:leading, 1_000_000_000, 1000, [group(0), group(1)])
  expect axle_loads([at_the_limit]) == [-999_000_000_000, 1_000_000_000_000]

  // This item's middle is over the rear group.
  one_more = Vehicle { ..at_the_limit, cargo: [item(1, 0, 2, (0, 2))] }
  expect weigh(Train { vehicles: [one_more] }) is none
}
