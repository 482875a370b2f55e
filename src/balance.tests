// What's suggested and reported while a dolly tips. When it does is checked in loads.tests, and
// what rounding does to it in rounding.tests.
import server/scenarios { CommandResult }
import ./main { run_axles }
import ./report { Report, report }
import ./sketch { read_train }
import ./testing/builders { group, item, loads_of, truck, vehicle }
import ./testing/reading { report_on }
import ./testing/sliding { follow_advice, range_of }

type Tonnes = Int where 1 <= it <= 20
type Excess = Int where -500 <= it <= 2000

// A column is 500 mm. The dolly's wheels are in column 10, and its trailer's are in column 30.
fn draw_dolly(star: Int, kingpin: Int, tare: Tonnes, steel: Tonnes) -> Text {
  """
    {" ".repeat(27)}[S]
    {" ".repeat(7)}{"=".repeat(26)}
    {" ".repeat(kingpin)}V
    #####-{"#".repeat(star - 6)}*{"#".repeat(14 - star)}
    O   O     O                   O
    |<------------ 16 m ----------->|
    vehicle truck: 7 t
    limit steer: 90 t
    limit drive: 90 t
    vehicle dolly: {tare} t
    limit axle: 90 t
    vehicle trailer: 4 t
    limit tandem: 90 t
    cargo S: {steel} t
    """
}

test "a range stops short of tipping the dolly, unless that already tips" {
  // The dolly's own 1000 kg is over its wheels. A millimeter puts a kilogram more on its kingpin.
  (kingpin, farthest) = each((10_000, -500), (20_000, -3000))
  dolly = vehicle(:pulling_only, 1000, 9000, [group(9000)])
  cargo = [item(4000, kingpin + 3000, kingpin + 4000, (kingpin, kingpin + 4000))]
  semi = vehicle(:carrying(kingpin), 0, kingpin, [group(kingpin + 4000, 3400)], cargo)
  expect range_of([truck([], 9000, 9000), dolly, semi])
    == (Slide { vehicle: 2, item: 0, offset: -100 }, farthest)
}

test "a range stops short of tipping a dolly that its shortest slide balances" {
  // The dolly's own 1000 kg is 2 m ahead of its wheels, and its kingpin is 1.5 m behind them. It's
  // balanced with 750 to 2500 kg on that, which has 500 kg now, and gains 1 kg for each millimeter.
  (shortest, farthest) = each((-249, -3000), (-250, -2000), (-2000, -2000), (-2001, -3000))
  dolly = vehicle(:pulling_only, 1000, 7000, [group(9000)])
  cargo = [item(4000, 13_500, 14_500, (10_500, 14_500))]
  semi = vehicle(:carrying(10_500), 0, 10_500, [group(14_500, 3500 + shortest)], cargo)
  expect range_of([truck([], 9000, 9000), dolly, semi])
    == (Slide { vehicle: 2, item: 0, offset: shortest }, farthest)
}

test "a range ends before a dolly that its shortest slide balances would tip again" {
  sketch = """
     ___                                  [steel: 10 t]
    /_| |                      ========================
    #####*#######               V
       O      O #-----*##########
                           O                    O-O
    |1m|<-4m->|<-3m-->|2m  |2m  |<----- 8 m ---->| 2m |
    vehicle truck: 7 t
      limit steer: 7 t
      limit drive: 13 t
    vehicle dolly: 3500 kg
      limit axle: 20 t
    vehicle trailer: 2 t
      limit tandem: 9500 kg
    """
  printed = report_on(sketch)
  expect printed.contains("Unstable: dolly isn't balanced")
  expect printed.contains("forward by between 0.713 m and 3.379 m.\nAfter sliding it 0.713 m:\n")
  expect printed.ends_with("Every axle group is within its limit.\n")

  (offset, tips) = each((-3379, false), (-3380, true), (-5106, true))
  moved = follow_advice(read_train(sketch), Slide { vehicle: 2, item: 0, offset })
  after = report(moved, loads_of(moved))
  expect after.text.contains("Unstable: dolly isn't balanced") == tips
  expect after.is_all_clear == not tips
}

test "a slide may add to a dolly that tips, which is still called unstable" with scenarios {
  sketch = """
     ___                            [steel: 10 t]
    /_| |                      ====================
    #####*#######               V
       O      O #-----###########
                       O                     O-O
    |1m|<-4m->|<-3m--->|<-3m--->|<---- 6 m -->|2m-|
    vehicle truck: 7 t
      limit steer: 7 t
      limit drive: 13 t
    vehicle dolly: 2 t
      limit axle: 10 t
    vehicle trailer: 4 t
      limit tandem: 9500 kg
    """
  stdout = """
    Cargo  On           From        To    Weight
    steel  trailer  12.714 m  18.000 m  10000 kg

    Coupling                             At  Passes on
    dolly is only pulled by truck                 0 kg
    trailer rests on dolly         11.000 m    4183 kg

    Vehicle  Axle group        At      Load     Limit
    truck    steer        1.000 m   5000 kg   7000 kg  2000 kg to spare
    truck    drive        5.000 m   2000 kg  13000 kg  11000 kg to spare
    dolly    axle         8.000 m   6183 kg  10000 kg  3817 kg to spare
    trailer  tandem      17.000 m   9817 kg   9500 kg  OVER by 317 kg
    Total                          23000 kg

    Vehicles 13000 kg + cargo 10000 kg = 23000 kg

    Unstable: dolly isn't balanced over its only axle group.
    Overload: tandem on trailer is 317 kg over.

    Slide steel (now at 12.714 m on trailer) forward by between 0.190 m and 2.047 m.
    After sliding it 0.190 m:

    Vehicle  Axle group        At      Load     Limit
    truck    steer        1.000 m   5000 kg   7000 kg  2000 kg to spare
    truck    drive        5.000 m   2000 kg  13000 kg  11000 kg to spare
    dolly    axle         8.000 m   6500 kg  10000 kg  3500 kg to spare
    trailer  tandem      17.000 m   9500 kg   9500 kg  0 kg to spare
    Total                          23000 kg

    Unstable: dolly isn't balanced over its only axle group.

    """
  expect run_axles(sketch) == CommandResult { exit_code: 1, stdout }
}

// This takes the dolly's balance from the load that's printed for its axle, and from nothing else
// that the program worked out.
test "a dolly that tips never gets the all-clear" (tare: Tonnes, steel: Tonnes, excess: Excess) {
  (star, kingpin) = (each(6, 8, 10, 13), each(7, 10, 12, 14))
  var train = read_train(draw_dolly(star, kingpin, tare, steel))
  train.vehicles[2].groups[0].limit = max(loads_of(train)[2].axles[0] - excess, 0)
  Report { text, is_all_clear } =
    report(train, loads_of(train), wants_plan: each(false, true), increment: each(1, 50))

  for part in text.split_text("\nAfter ") {
    row = part.lines().first_where(line => line.starts_with("dolly    axle"))
    load = row?.words().get(4)?.to_int() else panic("the fifth word is the load")
    moment = 1000 * tare * (star - 10) + (load - 1000 * tare) * (kingpin - 10)
    tips = moment.abs() > load  // Its weight is centered over a column from its wheels.
    expect part.contains("Unstable: dolly isn't balanced") == tips
    if tips {
      expect not is_all_clear and not part.contains("within its limit")
    }
  }
}
