// What --round does to a range and to a plan. The models in advice.tests and plan.tests check it on
// generated trains.
import server/scenarios { CommandResult }
import ./main { run_axles }
import ./plan { plan }
import ./testing/builders { group, item, loads_of, truck, vehicle, weightless_truck }
import ./testing/samples { road_train, two_overloads }
import ./testing/sliding { range_of, slides_of }
import ./train { Item, Vehicle }

const deck = (0, 8000)

const hay_and_steel = """
   ___      [hay: 2t] [steel: 8 t]
  /_| |     ======================
  #####*##########################
     O                     O-O
  |1m|<-1m->|<---- 6.3 m ------->|
  vehicle truck: 8 t
    limit steer: 8950 kg
    limit drive: 9700 kg
  """

fn lead_trailer_limited_to(kilograms: Int) -> Text {
  road_train.replace("20000 kg\nvehicle dolly", "{kilograms} kg\nvehicle dolly")
}

// The report is as it is with no options as far as its last overload, and then has `advice`.
fn advised(sketch: Str, advice: Str) -> CommandResult {
  printed = run_axles(sketch).stdout
  CommandResult { exit_code: 1, stdout: "{printed.cut_text("kg over.\n\n").0}kg over.\n\n{advice}" }
}

test "a range is rounded inward, whichever way it goes" {
  // Each millimeter moves a kilogram, so the limits set the two ends.
  (least, most, rounded) = each(
    (301, 799, (350, 750)),
    (300, 800, (300, 800)),
    (1, 99, (50, 50)),
    (349, 350, (350, 350)),
    (350, 399, (350, 350)),
  )
  cargo = [item(4000, 3000, 5000, deck)]
  expect range_of([truck(cargo, 3000 - least, 3000 + most)], increment: 50)
    == (Slide { vehicle: 0, item: 0, offset: rounded.0 }, rounded.1)
  expect range_of([truck(cargo, 3000 + most, 3000 - least)], increment: 50)
    == (Slide { vehicle: 0, item: 0, offset: -rounded.0 }, -rounded.1)
}

test "a range with no round distance in it is left as it is" {
  // At 350 mm, it would overload the rear group, leave its deck, or hit a fixed item.
  steel = item(4000, 3000, 5000, deck)
  loaded = each(
    truck([steel], 2699, 3349),
    truck([item(4000, 3000, 5000, (0, 5349))], 2699, 9000),
    truck([steel, Item { ..item(0, 5349, 6000, deck), is_fixed: true }], 2699, 9000),
  )
  expect range_of([loaded], increment: 50) == (Slide { vehicle: 0, item: 0, offset: 301 }, 349)
}

test "a rounded range stops short of tipping a dolly that its own shortest slide balances" {
  // As above, but the dolly weighs 1010 kg, and is balanced from 258 mm to 2025 mm.
  (exact, rounded) = each(
    (-250, (-250, -3000)),
    (-251, (-300, -2000)),
    (-2001, (-2001, -2025)),
    (-2026, (-2050, -3000)),
  )
  dolly = vehicle(:pulling_only, 1010, 7000, [group(9000)])
  cargo = [item(4000, 13_500, 14_500, (10_500, 14_500))]
  semi = vehicle(:carrying(10_500), 0, 10_500, [group(14_500, 3500 + exact)], cargo)
  expect range_of([truck([], 9000, 9000), dolly, semi], increment: 50)
    == (Slide { vehicle: 2, item: 0, offset: rounded.0 }, rounded.1)
}

test "--round narrows a range, and gives the loads for its shortest distance" with scenarios {
  advice = """
    Slide steel (now at 9.480 m on lead trailer) forward by between 1.150 m and 1.400 m.
    After sliding it 1.150 m:

    Vehicle       Axle group        At      Load     Limit
    prime mover   steer        1.000 m   5999 kg   6500 kg  501 kg to spare
    prime mover   drive        4.800 m  13554 kg  16500 kg  2946 kg to spare
    lead trailer  tri-axle    12.000 m  19947 kg  20000 kg  53 kg to spare
    dolly         tandem      19.600 m  11462 kg  16500 kg  5038 kg to spare
    rear trailer  tri-axle    27.600 m   8438 kg  20000 kg  11562 kg to spare
    Total                               59400 kg

    Every axle group is within its limit.

    """
  expect run_axles(road_train, "--round") == advised(road_train, advice)
}

test "a range with one round distance in it gives exactly that" with scenarios {
  advice = """
    Slide steel (now at 9.480 m on lead trailer) forward by exactly 1.400 m.
    After sliding it 1.400 m:

    Vehicle       Axle group        At      Load     Limit
    prime mover   steer        1.000 m   5999 kg   6500 kg  501 kg to spare
    prime mover   drive        4.800 m  14179 kg  16500 kg  2321 kg to spare
    lead trailer  tri-axle    12.000 m  19322 kg  19400 kg  78 kg to spare
    dolly         tandem      19.600 m  11462 kg  16500 kg  5038 kg to spare
    rear trailer  tri-axle    27.600 m   8438 kg  20000 kg  11562 kg to spare
    Total                               59400 kg

    Every axle group is within its limit.

    """
  sketch = lead_trailer_limited_to(19_400)
  expect run_axles(sketch, "--round") == advised(sketch, advice)
}

test "a range with no round distance in it is given to the millimeter" with scenarios {
  // The steel would hit the hay at 1.450 m, and 1.400 m cures nothing.
  sketch = lead_trailer_limited_to(19_300)
  run = run_axles(sketch, "--round")
  expect run.stdout.contains("forward by between 1.409 m and 1.440 m.\n")
  expect run == run_axles(sketch)
}

test "a range with no round distance in it gets the loads for its exact one" with scenarios {
  advice = """
    Slide steel (now at 9.480 m on lead trailer) forward by between 1.409 m and 1.440 m.
    After sliding it 1.409 m:

    Vehicle       Axle group        At      Load     Limit
    prime mover   steer        1.000 m   5999 kg   6500 kg  501 kg to spare
    prime mover   drive        4.800 m  14201 kg  16500 kg  2299 kg to spare
    lead trailer  tri-axle    12.000 m  19300 kg  19300 kg  0 kg to spare
    dolly         tandem      19.600 m  11462 kg  16500 kg  5038 kg to spare
    rear trailer  tri-axle    27.600 m   8438 kg  20000 kg  11562 kg to spare
    Total                               59400 kg

    Every axle group is within its limit.

    """
  sketch = lead_trailer_limited_to(19_300)
  expect run_axles(sketch, "--round") == advised(sketch, advice)
}

test "a distance that's already round stays as it is" with scenarios {
  advice = """
    Slide hay (now at 2.000 m on truck) back by between 0.300 m and 0.600 m.
    After sliding it 0.300 m:

    Vehicle  Axle group       At      Load    Limit
    truck    steer       1.000 m   8950 kg  8950 kg  0 kg to spare
    truck    drive       6.800 m   9050 kg  9700 kg  650 kg to spare
    Total                         18000 kg

    Every axle group is within its limit.

    """
  expect run_axles(hay_and_steel, "--round") == advised(hay_and_steel, advice)
}

test "with nothing to slide, --round changes nothing" with scenarios {
  touching = hay_and_steel.replace("2t] [", "2 t][")
  legal = touching.replace("8950", "9500").replace("vehicle", "          |<-2.4m->|\nvehicle")
  expect run_axles(touching, "--round")
    == advised(touching, "No slide of one item safely cures an overload.\n")
  expect run_axles(legal, "--round --plan") == CommandResult { stdout: run_axles(legal).stdout }
}

test "a step is rounded up only if the extra distance is safe" {
  // It needs 301 mm. What stops it is the rear group's limit, the deck's end, or a fixed item.
  (room, offset) = each((301, 301), (349, 301), (350, 350), (900, 350))
  steel = item(4000, 3000, 5000, (0, 8000))
  post = Item { ..item(0, 5000 + room, 6000, (0, 8000)), is_fixed: true }
  truck = each(
    weightless_truck([steel], 1699, 2000 + room),
    weightless_truck([item(4000, 3000, 5000, (0, 5000 + room))], 1699, 9000),
    weightless_truck([steel, post], 1699, 9000),
  )
  expect slides_of(Train { vehicles: [truck] }, increment: 50)
    == [Slide { vehicle: 0, item: 0, offset }]
}

test "a plan goes on after a step that can't be rounded" {
  tight = weightless_truck([item(4000, 3000, 5000, (0, 8000))], 1990, 2010)
  cargo = [item(4000, 15_000, 17_000, (14_000, 18_000))]
  dog = vehicle(:pulling_only, 0, 0, [group(14_000), group(18_000, 1980)], cargo)
  expect slides_of(Train { vehicles: [tight, dog] }, increment: 50)
    == [Slide { vehicle: 0, item: 0, offset: 10 }, Slide { vehicle: 1, item: 0, offset: -50 }]
}

test "a step is never rounded past the balance of a dolly, even one that tipped before it" {
  // The dolly is balanced from 258 mm to 2025 mm, and the trailer needs 2001 mm.
  dolly = vehicle(:pulling_only, 1010, 7000, [group(9000)])
  cargo = [item(4000, 13_500, 14_500, (10_500, 14_500))]
  semi = vehicle(:carrying(10_500), 0, 10_500, [group(14_500, 1499)], cargo)
  train = Train { vehicles: [weightless_truck([], 9000, 9000), dolly, semi] }
  (increment, offset) = each((1, -2001), (25, -2025), (50, -2001))
  steps = plan(train, loads_of(train), increment)
  expect steps.map(step => (step.slide.offset, step.bearings[1].tips)) == [(offset, false)]
}

test "--round rounds each step up, before or after --plan" with scenarios {
  advice = """
    Step 1: slide the row of 4 that starts with P (now at 5.880 m on lead trailer) forward by 0.650 m.
    Step 2: slide wool (now at 23.200 m on rear trailer) forward by 0.650 m.

    After the plan:

    Cargo  On                From        To    Weight
    P      lead trailer   5.230 m   6.130 m   1200 kg
    P      lead trailer   6.130 m   7.210 m   1200 kg
    P      lead trailer   7.210 m   8.110 m   1200 kg
    steel  lead trailer   8.830 m  13.350 m  17000 kg
    wool   rear trailer  22.550 m  28.321 m  22000 kg

    Coupling                                    At  Passes on
    lead trailer rests on prime mover      4.800 m    7192 kg
    dolly is only pulled by lead trailer                 0 kg
    rear trailer rests on dolly           19.600 m    8052 kg

    Vehicle       Axle group        At      Load     Limit
    prime mover   steer        1.000 m   5999 kg   6500 kg  501 kg to spare
    prime mover   drive        4.800 m  10193 kg  16500 kg  6307 kg to spare
    lead trailer  tri-axle    12.000 m  19908 kg  20000 kg  92 kg to spare
    dolly         tandem      19.600 m  10552 kg  16500 kg  5948 kg to spare
    rear trailer  tri-axle    27.600 m  19948 kg  20000 kg  52 kg to spare
    Total                               66600 kg

    Vehicles 24000 kg + cargo 42600 kg = 66600 kg

    Every axle group is within its limit.

    """
  expect run_axles(two_overloads, each("--plan --round", "--round --plan"))
    == advised(two_overloads, advice)
}

test "each step is chosen for the train that the rounded one before it left" with scenarios {
  sketch = """
       ___       [coil: 15 t] [P]
      /_| |  ====================#      [P] [press: 22 t]
      |   |    V                 #   ==========================
      #####*#######              #     V
         O    O-O                ########
                                    O-O-O               O-O-O
      |1m|3.9m |<------- 7.6 m ------>|<----- 8.4 m ----->|1.6m|
    vehicle prime mover: 9000 kg
      limit steer: 6500 kg
      limit drive: 15500 kg
    vehicle A trailer: 6000 kg
      limit tri: 24500 kg
    vehicle B trailer: 7000 kg
      limit tri: 16500 kg
    cargo P: 1200 kg
    """
  advice = """
    Step 1: slide the row of 2 that starts with P (now at 13.340 m on B trailer) forward by 0.050 m.
    Step 2: slide coil (now at 5.561 m on A trailer) back by 0.200 m.

    After the plan:

    Cargo  On             From        To    Weight
    coil   A trailer   5.761 m   9.396 m  15000 kg
    P      A trailer   9.857 m  10.517 m   1200 kg
    P      B trailer  13.290 m  14.130 m   1200 kg
    press  B trailer  14.970 m  20.010 m  22000 kg

    Coupling                              At  Passes on
    A trailer rests on prime mover   4.900 m   12500 kg
    B trailer rests on A trailer    12.920 m   13750 kg

    Vehicle      Axle group        At      Load     Limit
    prime mover  steer        1.000 m   6000 kg   6500 kg  500 kg to spare
    prime mover  drive        4.900 m  15500 kg  15500 kg  0 kg to spare
    A trailer    tri         12.500 m  23450 kg  24500 kg  1050 kg to spare
    B trailer    tri         20.900 m  16450 kg  16500 kg  50 kg to spare
    Total                              61400 kg

    Vehicles 22000 kg + cargo 39400 kg = 61400 kg

    Every axle group is within its limit.

    """
  expect run_axles(sketch, "--round --plan") == advised(sketch, advice)
}

test "a rounded plan leaves fixed cargo alone, and says that an overload is left" with scenarios {
  advice = """
    Step 1: slide the row of 4 that starts with P (now at 5.880 m on lead trailer) forward by 0.650 m.

    After the plan:

    Cargo  On                From        To    Weight
    P      lead trailer   5.230 m   6.130 m   1200 kg
    P      lead trailer   6.130 m   7.210 m   1200 kg
    P      lead trailer   7.210 m   8.110 m   1200 kg
    steel  lead trailer   8.830 m  13.350 m  17000 kg
    wool   rear trailer  23.200 m  28.971 m  22000 kg  fixed

    Coupling                                    At  Passes on
    lead trailer rests on prime mover      4.800 m    7192 kg
    dolly is only pulled by lead trailer                 0 kg
    rear trailer rests on dolly           19.600 m    6265 kg

    Vehicle       Axle group        At      Load     Limit
    prime mover   steer        1.000 m   5999 kg   6500 kg  501 kg to spare
    prime mover   drive        4.800 m  10193 kg  16500 kg  6307 kg to spare
    lead trailer  tri-axle    12.000 m  19908 kg  20000 kg  92 kg to spare
    dolly         tandem      19.600 m   8765 kg  16500 kg  7735 kg to spare
    rear trailer  tri-axle    27.600 m  21735 kg  20000 kg  OVER by 1735 kg
    Total                               66600 kg

    Vehicles 24000 kg + cargo 42600 kg = 66600 kg

    Overload: tri-axle on rear trailer is 1735 kg over.

    No slide of a row safely cures an overload.

    """
  sketch = "{two_overloads}fixed wool\n"
  expect run_axles(sketch, "--plan --round") == advised(sketch, advice)
}

test "a step stays in millimeters if rounding it would hit fixed cargo" with scenarios {
  advice = """
    Step 1: slide steel (now at 9.480 m on lead trailer) forward by 1.409 m.

    After the plan:

    Cargo  On                From        To    Weight
    hay    lead trailer   4.800 m   8.040 m   6000 kg  fixed
    steel  lead trailer   8.071 m  12.591 m  18000 kg
    wool   rear trailer  20.000 m  24.200 m   9000 kg
    P      rear trailer  24.200 m  25.400 m   1200 kg
    P      rear trailer  25.400 m  26.400 m   1200 kg

    Coupling                                    At  Passes on
    lead trailer rests on prime mover      4.800 m   11200 kg
    dolly is only pulled by lead trailer                 0 kg
    rear trailer rests on dolly           19.600 m    8962 kg

    Vehicle       Axle group        At      Load     Limit
    prime mover   steer        1.000 m   5999 kg   6500 kg  501 kg to spare
    prime mover   drive        4.800 m  14201 kg  16500 kg  2299 kg to spare
    lead trailer  tri-axle    12.000 m  19300 kg  19300 kg  0 kg to spare
    dolly         tandem      19.600 m  11462 kg  16500 kg  5038 kg to spare
    rear trailer  tri-axle    27.600 m   8438 kg  20000 kg  11562 kg to spare
    Total                               59400 kg

    Vehicles 24000 kg + cargo 35400 kg = 59400 kg

    Every axle group is within its limit.

    """
  sketch = "{lead_trailer_limited_to(19_300)}fixed hay\n"
  expect run_axles(sketch, "--plan --round") == advised(sketch, advice)
}

test "a step stays in millimeters if rounding it would leave a dolly tipping" with scenarios {
  sketch = """
                                          [steel: 10 t]
                               ========================
    #####*#######               V
       O      O #-----*##########
                           O                    O-O
    |1m|<-4m->|<-3m-->|2m  |2m  |<----- 8 m ---->| 2m |
    vehicle truck: 7 t
      limit steer: 7 t
      limit drive: 13 t
    vehicle dolly: 3500 kg
      limit axle: 20 t
    vehicle trailer: 2 t
      limit tandem: 6175 kg
    """
  stdout = """
    Cargo  On           From        To    Weight
    steel  trailer  16.706 m  22.000 m  10000 kg

    Coupling                             At  Passes on
    dolly is only pulled by truck                 0 kg
    trailer rests on dolly         12.000 m    1609 kg

    Vehicle  Axle group        At      Load     Limit
    truck    steer        1.000 m   5000 kg   7000 kg  2000 kg to spare
    truck    drive        5.000 m   2000 kg  13000 kg  11000 kg to spare
    dolly    axle        10.000 m   5109 kg  20000 kg  14891 kg to spare
    trailer  tandem      20.000 m  10391 kg   6175 kg  OVER by 4216 kg
    Total                          22500 kg

    Vehicles 12500 kg + cargo 10000 kg = 22500 kg

    Unstable: dolly isn't balanced over its only axle group.
    Overload: tandem on trailer is 4216 kg over.

    Step 1: slide steel (now at 16.706 m on trailer) forward by 3.373 m.

    After the plan:

    Cargo  On           From        To    Weight
    steel  trailer  13.333 m  18.627 m  10000 kg

    Coupling                             At  Passes on
    dolly is only pulled by truck                 0 kg
    trailer rests on dolly         12.000 m    5825 kg

    Vehicle  Axle group        At      Load     Limit
    truck    steer        1.000 m   5000 kg   7000 kg  2000 kg to spare
    truck    drive        5.000 m   2000 kg  13000 kg  11000 kg to spare
    dolly    axle        10.000 m   9325 kg  20000 kg  10675 kg to spare
    trailer  tandem      20.000 m   6175 kg   6175 kg  0 kg to spare
    Total                          22500 kg

    Vehicles 12500 kg + cargo 10000 kg = 22500 kg

    Every axle group is within its limit.

    """
  expect run_axles(sketch, each("--plan", "--plan --round"))
    == CommandResult { exit_code: 1, stdout }
}
