// These run the real main on a simulated machine, to check its input and its exit codes. The tests
// of each rule run it too, through `run_axles`.
import server/scenarios { CommandResult, run_command, start_command }
import ./testing/samples { rigid_truck, road_train }

fn with_tool(scene: fn()) {
  scenarios.run(
    main,
    autostart: false,
    files: [("truck", rigid_truck), ("train", road_train)],
    scene,
  )
}

// Runs the command on a sketch, which has to get the same answer from a file as on standard input.
pub fn run_axles(sketch: Str, options: Str = "") -> CommandResult {
  var answer = CommandResult {}
  with_tool(() => {
    scenarios.write_file("sketch.txt", sketch)
    answer = run_command("{options} sketch.txt")
    expect run_command(options, input: sketch) == answer
  })

  answer
}

pub fn refused(message: Str) -> CommandResult {
  CommandResult { exit_code: 2, stderr: "axles: {message}\n" }
}

const rigid_truck_report = """
  Cargo   On        From       To   Weight
  bricks  truck  3.941 m  7.667 m  8000 kg

  Vehicle  Axle group       At      Load     Limit
  truck    steer       1.000 m   5254 kg   7000 kg  1746 kg to spare
  truck    drive       6.000 m   9746 kg  13000 kg  3254 kg to spare
  Total                         15000 kg

  Vehicles 7000 kg + cargo 8000 kg = 15000 kg

  Every axle group is within its limit.

  """

const road_train_report = """
  Cargo  On                From        To    Weight
  hay    lead trailer   4.800 m   8.040 m   6000 kg
  steel  lead trailer   9.480 m  14.000 m  18000 kg
  wool   rear trailer  20.000 m  24.200 m   9000 kg
  P      rear trailer  24.200 m  25.400 m   1200 kg
  P      rear trailer  25.400 m  26.400 m   1200 kg

  Coupling                                    At  Passes on
  lead trailer rests on prime mover      4.800 m    7678 kg
  dolly is only pulled by lead trailer                 0 kg
  rear trailer rests on dolly           19.600 m    8962 kg

  Vehicle       Axle group        At      Load     Limit
  prime mover   steer        1.000 m   5999 kg   6500 kg  501 kg to spare
  prime mover   drive        4.800 m  10679 kg  16500 kg  5821 kg to spare
  lead trailer  tri-axle    12.000 m  22822 kg  20000 kg  OVER by 2822 kg
  dolly         tandem      19.600 m  11462 kg  16500 kg  5038 kg to spare
  rear trailer  tri-axle    27.600 m   8438 kg  20000 kg  11562 kg to spare
  Total                               59400 kg

  Vehicles 24000 kg + cargo 35400 kg = 59400 kg

  Overload: tri-axle on lead trailer is 2822 kg over.

  Slide steel (now at 9.480 m on lead trailer) forward by between 1.129 m and 1.440 m.
  After sliding it 1.129 m:

  Vehicle       Axle group        At      Load     Limit
  prime mover   steer        1.000 m   5999 kg   6500 kg  501 kg to spare
  prime mover   drive        4.800 m  13501 kg  16500 kg  2999 kg to spare
  lead trailer  tri-axle    12.000 m  20000 kg  20000 kg  0 kg to spare
  dolly         tandem      19.600 m  11462 kg  16500 kg  5038 kg to spare
  rear trailer  tri-axle    27.600 m   8438 kg  20000 kg  11562 kg to spare
  Total                               59400 kg

  Every axle group is within its limit.

  """

test "a legal truck exits with 0, from a file or standard input" with scenarios {
  with_tool(() => {
    expect run_command("truck") == CommandResult { stdout: rigid_truck_report }
    expect run_command("", input: rigid_truck) == CommandResult { stdout: rigid_truck_report }
    expect run_command("-", input: rigid_truck) == CommandResult { stdout: rigid_truck_report }
  })
}

test "an overloaded road train exits with 1, and gets a suggestion" with scenarios {
  with_tool(() => {
    expect run_command("train") == CommandResult { exit_code: 1, stdout: road_train_report }
  })
}

test "a load that's exactly at its limit is legal" with scenarios {
  expect run_axles(rigid_truck.replace("13 t", "9746 kg")).exit_code == 0
  expect run_axles(rigid_truck.replace("13 t", "9745 kg")).exit_code == 1
}

test "an unstable train exits with 1, even if nothing is overloaded" with scenarios {
  tail_heavy = """
          ======*-*####
          V
    ######*#
    O   O     O       O
    |<---- 18 m ----->|
    vehicle truck: 6 t
      limit steer: 9 t
      limit drive: 9 t
    vehicle semi: 2 t
      limit single: 9 t
    vehicle cart: 1 t
      limit single: 9 t
    """
  run = run_axles(tail_heavy)
  expect run.exit_code == 1
  expect run.stdout.contains("-2500 kg  9000 kg  LIFTS\n")
  expect run.stdout.ends_with(
    "\n\nUnstable: steer on truck lifts off the road.\n"
      + "Unstable: semi pulls up on its coupling by 1000 kg.\n"
      + "Unstable: cart isn't balanced over its only axle group.\n"
  )
}

test "a dolly tips half a meter beyond its outer axles, and no sooner" with scenarios {
  // The dolly's weight is at its *. Its axles are 1.3 m apart, and the * is `reach` from the
  // nearer.
  (reach, exit_code) = each((500, 0), (501, 1))
  (frame, dimensions) = each(
    ("#####-*##################", "| 5 m |{reach}mm|1.3 m| 2 m |"),
    ("#####-##################*", "| 5 m | 2 m |1.3 m|{reach}mm|"),
  )
  legend =
    "vehicle truck: 6 t\nlimit steer: 9 t\nlimit drive: 9 t\nvehicle dolly: 2 t\nlimit tandem: 9 t"
  run = run_axles("{frame}\nO   O       O-----O\n{dimensions}\n{legend}")
  expect run.exit_code == exit_code
  expect run.stdout.contains("dolly isn't balanced") == (exit_code == 1)
}

test "a slide may add to a dolly that tips, which is still called unstable" with scenarios {
  sketch = """
     ___                            [steel: 10 t]
    /_| |                      ====================
    #####*#######               V
       O      O #-----###########
                       O                     O-O
    |1m|<-4m->|<-3m--->|<-3m--->|<---- 6 m -->|2m-|
    vehicle truck: 7 t
      limit steer: 7 t
      limit drive: 13 t
    vehicle dolly: 2 t
      limit axle: 10 t
    vehicle trailer: 4 t
      limit tandem: 9500 kg
    """
  stdout = """
    Cargo  On           From        To    Weight
    steel  trailer  12.714 m  18.000 m  10000 kg

    Coupling                             At  Passes on
    dolly is only pulled by truck                 0 kg
    trailer rests on dolly         11.000 m    4183 kg

    Vehicle  Axle group        At      Load     Limit
    truck    steer        1.000 m   5000 kg   7000 kg  2000 kg to spare
    truck    drive        5.000 m   2000 kg  13000 kg  11000 kg to spare
    dolly    axle         8.000 m   6183 kg  10000 kg  3817 kg to spare
    trailer  tandem      17.000 m   9817 kg   9500 kg  OVER by 317 kg
    Total                          23000 kg

    Vehicles 13000 kg + cargo 10000 kg = 23000 kg

    Unstable: dolly isn't balanced over its only axle group.
    Overload: tandem on trailer is 317 kg over.

    Slide steel (now at 12.714 m on trailer) forward by between 0.190 m and 2.047 m.
    After sliding it 0.190 m:

    Vehicle  Axle group        At      Load     Limit
    truck    steer        1.000 m   5000 kg   7000 kg  2000 kg to spare
    truck    drive        5.000 m   2000 kg  13000 kg  11000 kg to spare
    dolly    axle         8.000 m   6500 kg  10000 kg  3500 kg to spare
    trailer  tandem      17.000 m   9500 kg   9500 kg  0 kg to spare
    Total                          23000 kg

    Unstable: dolly isn't balanced over its only axle group.

    """
  expect run_axles(sketch) == CommandResult { exit_code: 1, stdout }
}

test "of two pallets at one place, it says which to slide" with scenarios {
  // The upper one is hard against the next, and only the lower one can move.
  sketch = """
              [P][P][P][P][P][P][P]
              =====================#
     ___      [P]                  #
    /_| |     =====================#
    #####*##########################
       O                     O-O
    |1m|<-1m->|<---- 6.3 m ------->|
    vehicle truck: 8 t
      limit steer: 10900 kg
      limit drive: 12000 kg
    cargo P: 1500 kg
    """
  advice = run_axles(sketch).stdout.lines().filter(line => line.starts_with("Slide"))
  expect advice
    == ["Slide P (now at 2.000 m on truck, drawn on line 3) back by between 4.360 m and 5.400 m."]
}

test "a sketch that can't be read exits with 2, and prints no loads" with scenarios {
  lever = """
    ##########*
    O   O
    |1mm|9000m|
    vehicle truck: 1000000 t
      limit steer: 9 t
      limit drive: 9 t
    """
  with_tool(() => {
    expect run_command("x") == refused("\"x\": no such file or folder")
    expect run_command("", input: rigid_truck.replace("O-O", "0-0"))
      == refused("line 4, column 20: \"0\" means nothing in a drawing")
    expect run_command("", input: "")
      == refused("the sketch has no dimension line, like |<- 3 m ->|")
    scenarios.write_file("binary", [u8(0xff)])
    expect run_command("binary") == refused("the sketch isn't UTF-8 text")
    expect run_command("", input: lever)
      == refused("a load comes to over a billion tonnes, so check the dimensions")
  })
}

test "a reader that goes away ends the tool with 141" with scenarios {
  with_tool(() => {
    process = start_command("truck")
    process.close_output()
    expect process.wait_for_exit(1m) == 141
  })
}

test "with no overload, --plan changes nothing" with scenarios {
  expect run_axles(rigid_truck, "--plan") == CommandResult { stdout: rigid_truck_report }
}

test "a trailer with wheels at both ends passes nothing to its truck" with scenarios {
  sketch = """
    ; A rigid truck and a trailer with wheels at both ends.
     ___
    /_| |  [sand: 9 t]            [gravel: 12 t]
    #####*===============#-----======================
       O           O-O          O-O             O-O
    |1m|<- 450 cm ->|<- 4500mm ->|<---- 4 m ---->|1m|
    vehicle truck: 8 t
      limit steer: 10 t
      limit drive: 16.5 t
    vehicle dog: 4 t
      limit front: 12 t
      limit rear: 12 t
    """
  stdout = """
    Cargo   On         From        To    Weight
    sand    truck   2.385 m   5.846 m   9000 kg
    gravel  dog    10.250 m  13.500 m  12000 kg

    Coupling                     At  Passes on
    dog is only pulled by truck           0 kg

    Vehicle  Axle group        At      Load     Limit
    truck    steer        1.000 m   9539 kg  10000 kg  461 kg to spare
    truck    drive        5.500 m   7461 kg  16500 kg  9039 kg to spare
    dog      front       10.000 m   8221 kg  12000 kg  3779 kg to spare
    dog      rear        14.000 m   7779 kg  12000 kg  4221 kg to spare
    Total                          33000 kg

    Vehicles 12000 kg + cargo 21000 kg = 33000 kg

    Every axle group is within its limit.

    """
  expect run_axles(sketch) == CommandResult { stdout }
}

test "a train that lifts is unstable, and gets no slide for that alone" with scenarios {
  sketch = """
                               [roller: 12 t]
            =================================
            V
    ###*######
     O      O           O
    |<------------- 10 m ------------------>|
    vehicle tractor: 3 t
      limit steer: 6 t
      limit drive: 9 t
    vehicle trailer: 1 t
      limit axle: 30 t
    """
  stdout = """
    Cargo   On          From        To    Weight
    roller  trailer  6.750 m  10.000 m  12000 kg

    Coupling                       At  Passes on
    trailer rests on tractor  2.000 m  -13833 kg

    Vehicle  Axle group       At       Load     Limit
    tractor  steer       0.250 m    2143 kg   6000 kg  3857 kg to spare
    tractor  drive       2.000 m  -12976 kg   9000 kg  LIFTS
    trailer  axle        5.000 m   26833 kg  30000 kg  3167 kg to spare
    Total                          16000 kg

    Vehicles 4000 kg + cargo 12000 kg = 16000 kg

    Unstable: drive on tractor lifts off the road.
    Unstable: trailer pulls up on its coupling by 13833 kg.

    """
  expect run_axles(sketch) == CommandResult { exit_code: 1, stdout }
}

test "of two pallets at one place, a step says which to slide" with scenarios {
  sketch = """
              [P][P][P][P][P][P][P]
              =====================#
     ___      [P]                  #
    /_| |     =====================#
    #####*##########################
       O                     O-O
    |1m|<-1m->|<---- 6.3 m ------->|
    vehicle truck: 8 t
      limit steer: 11000 kg
      limit drive: 12000 kg
    cargo P: 1500 kg
    """
  stdout = """
    Cargo  On        From       To   Weight
    P      truck  2.000 m  2.750 m  1500 kg
    P      truck  2.750 m  3.650 m  1500 kg
    P      truck  3.650 m  4.550 m  1500 kg
    P      truck  4.550 m  5.450 m  1500 kg
    P      truck  5.450 m  6.350 m  1500 kg
    P      truck  6.350 m  7.250 m  1500 kg
    P      truck  7.250 m  8.000 m  1500 kg
    P      truck  2.000 m  2.600 m  1500 kg

    Vehicle  Axle group       At      Load     Limit
    truck    steer       1.000 m  12028 kg  11000 kg  OVER by 1028 kg
    truck    drive       6.800 m   7972 kg  12000 kg  4028 kg to spare
    Total                         20000 kg

    Vehicles 8000 kg + cargo 12000 kg = 20000 kg

    Overload: steer on truck is 1028 kg over.

    Step 1: slide P (now at 2.000 m on truck, drawn on line 3) back by 3.973 m.

    After the plan:

    Cargo  On        From       To   Weight
    P      truck  2.000 m  2.750 m  1500 kg
    P      truck  2.750 m  3.650 m  1500 kg
    P      truck  3.650 m  4.550 m  1500 kg
    P      truck  4.550 m  5.450 m  1500 kg
    P      truck  5.450 m  6.350 m  1500 kg
    P      truck  6.350 m  7.250 m  1500 kg
    P      truck  7.250 m  8.000 m  1500 kg
    P      truck  5.973 m  6.573 m  1500 kg

    Vehicle  Axle group       At      Load     Limit
    truck    steer       1.000 m  11000 kg  11000 kg  0 kg to spare
    truck    drive       6.800 m   9000 kg  12000 kg  3000 kg to spare
    Total                         20000 kg

    Vehicles 8000 kg + cargo 12000 kg = 20000 kg

    Every axle group is within its limit.

    """
  expect run_axles(sketch, "--plan") == CommandResult { exit_code: 1, stdout }
}
