// When a train gets the all-clear, and what's said if it doesn't.
import server/scenarios { CommandResult }
import ./main { run_axles }
import ./testing/samples { rigid_truck }

test "a load that's exactly at its limit is legal" with scenarios {
  expect run_axles(rigid_truck.replace("13 t", "9746 kg")).exit_code == 0
  expect run_axles(rigid_truck.replace("13 t", "9745 kg")).exit_code == 1
}

test "an unstable train exits with 1, even if nothing is overloaded" with scenarios {
  tail_heavy = """
          ======*-*####
          V
    ######*#
    O   O     O       O
    |<---- 18 m ----->|
    vehicle truck: 6 t
      limit steer: 9 t
      limit drive: 9 t
    vehicle semi: 2 t
      limit single: 9 t
    vehicle cart: 1 t
      limit single: 9 t
    """
  run = run_axles(tail_heavy)
  expect run.exit_code == 1
  expect run.stdout.contains("-2500 kg  9000 kg  LIFTS\n")
  expect run.stdout.ends_with(
    "\n\nUnstable: steer on truck lifts off the road.\n"
      + "Unstable: semi pulls up on its coupling by 1000 kg.\n"
      + "Unstable: cart isn't balanced over its only axle group.\n"
  )
}

test "a train that lifts is unstable, and gets no slide for that alone" with scenarios {
  sketch = """
                               [roller: 12 t]
            =================================
            V
    ###*######
     O      O           O
    |<------------- 10 m ------------------>|
    vehicle tractor: 3 t
      limit steer: 6 t
      limit drive: 9 t
    vehicle trailer: 1 t
      limit axle: 30 t
    """
  stdout = """
    Cargo   On          From        To    Weight
    roller  trailer  6.750 m  10.000 m  12000 kg

    Coupling                       At  Passes on
    trailer rests on tractor  2.000 m  -13833 kg

    Vehicle  Axle group       At       Load     Limit
    tractor  steer       0.250 m    2143 kg   6000 kg  3857 kg to spare
    tractor  drive       2.000 m  -12976 kg   9000 kg  LIFTS
    trailer  axle        5.000 m   26833 kg  30000 kg  3167 kg to spare
    Total                          16000 kg

    Vehicles 4000 kg + cargo 12000 kg = 16000 kg

    Unstable: drive on tractor lifts off the road.
    Unstable: trailer pulls up on its coupling by 13833 kg.

    """
  expect run_axles(sketch) == CommandResult { exit_code: 1, stdout }
}
