// These run the real main on a simulated machine, to check its input and its exit codes. The tests
// of each rule run it too, through `run_axles`.
import server/scenarios { CommandResult, run_command, start_command }
import ./testing/samples { rigid_truck, road_train }

fn with_tool(scene: fn()) {
  scenarios.run(
    main,
    autostart: false,
    files: [("truck", rigid_truck), ("train", road_train)],
    scene,
  )
}

// Runs the command on a sketch, which has to get the same answer from a file as on standard input.
pub fn run_axles(sketch: Str, options: Str = "") -> CommandResult {
  var answer = CommandResult {}
  with_tool(() => {
    scenarios.write_file("sketch.txt", sketch)
    answer = run_command("{options} sketch.txt")
    expect run_command(options, input: sketch) == answer
  })

  answer
}

pub fn refused(message: Str) -> CommandResult {
  CommandResult { exit_code: 2, stderr: "axles: {message}\n" }
}

const rigid_truck_report = """
  Cargo   On        From       To   Weight
  bricks  truck  3.941 m  7.667 m  8000 kg

  Vehicle  Axle group       At      Load     Limit
  truck    steer       1.000 m   5254 kg   7000 kg  1746 kg to spare
  truck    drive       6.000 m   9746 kg  13000 kg  3254 kg to spare
  Total                         15000 kg

  Vehicles 7000 kg + cargo 8000 kg = 15000 kg

  Every axle group is within its limit.

  """

const road_train_report = """
  Cargo  On                From        To    Weight
  hay    lead trailer   4.800 m   8.040 m   6000 kg
  steel  lead trailer   9.480 m  14.000 m  18000 kg
  wool   rear trailer  20.000 m  24.200 m   9000 kg
  P      rear trailer  24.200 m  25.400 m   1200 kg
  P      rear trailer  25.400 m  26.400 m   1200 kg

  Coupling                                    At  Passes on
  lead trailer rests on prime mover      4.800 m    7678 kg
  dolly is only pulled by lead trailer                 0 kg
  rear trailer rests on dolly           19.600 m    8962 kg

  Vehicle       Axle group        At      Load     Limit
  prime mover   steer        1.000 m   5999 kg   6500 kg  501 kg to spare
  prime mover   drive        4.800 m  10679 kg  16500 kg  5821 kg to spare
  lead trailer  tri-axle    12.000 m  22822 kg  20000 kg  OVER by 2822 kg
  dolly         tandem      19.600 m  11462 kg  16500 kg  5038 kg to spare
  rear trailer  tri-axle    27.600 m   8438 kg  20000 kg  11562 kg to spare
  Total                               59400 kg

  Vehicles 24000 kg + cargo 35400 kg = 59400 kg

  Overload: tri-axle on lead trailer is 2822 kg over.

  Slide steel (now at 9.480 m on lead trailer) forward by between 1.129 m and 1.440 m.
  After sliding it 1.129 m:

  Vehicle       Axle group        At      Load     Limit
  prime mover   steer        1.000 m   5999 kg   6500 kg  501 kg to spare
  prime mover   drive        4.800 m  13501 kg  16500 kg  2999 kg to spare
  lead trailer  tri-axle    12.000 m  20000 kg  20000 kg  0 kg to spare
  dolly         tandem      19.600 m  11462 kg  16500 kg  5038 kg to spare
  rear trailer  tri-axle    27.600 m   8438 kg  20000 kg  11562 kg to spare
  Total                               59400 kg

  Every axle group is within its limit.

  """

test "a legal truck exits with 0, from a file or standard input" with scenarios {
  with_tool(() => {
    expect run_command("truck") == CommandResult { stdout: rigid_truck_report }
    expect run_command("", input: rigid_truck) == CommandResult { stdout: rigid_truck_report }
    expect run_command("-", input: rigid_truck) == CommandResult { stdout: rigid_truck_report }
  })
}

test "an overloaded road train exits with 1, and gets a suggestion" with scenarios {
  with_tool(() => {
    expect run_command("train") == CommandResult { exit_code: 1, stdout: road_train_report }
  })
}

test "a load that's exactly at its limit is legal" with scenarios {
  expect run_axles(rigid_truck.replace("13 t", "9746 kg")).exit_code == 0
  expect run_axles(rigid_truck.replace("13 t", "9745 kg")).exit_code == 1
}

test "a slide may go back, and may have no leeway" with scenarios {
  sketch = rigid_truck.replace("steer: 7 t", "steer: 5200 kg").replace("13 t", "9801 kg")
  expect run_axles(sketch).stdout
    .contains("Slide bricks (now at 3.941 m on truck) back by exactly 0.034 m.\n")
}

test "an overload that the slide leaves is listed again" with scenarios {
  run = run_axles(road_train.replace("tandem: 16500", "tandem: 2000"))
  expect run.stdout.contains("Slide steel")
  expect run.stdout.ends_with("59400 kg\n\nOverload: tandem on dolly is 9462 kg over.\n")
}

test "it says so if no slide helps" with scenarios {
  run = run_axles(rigid_truck.replace("13 t", "7 t"))
  expect run.exit_code == 1
  expect run.stdout.ends_with("over.\n\nNo slide of one item safely cures an overload.\n")
}

test "an unstable train exits with 1, even if nothing is overloaded" with scenarios {
  tail_heavy = """
          ======*-*####
          V
    ######*#
    O   O     O       O
    |<---- 18 m ----->|
    vehicle truck: 6 t
      limit steer: 9 t
      limit drive: 9 t
    vehicle semi: 2 t
      limit single: 9 t
    vehicle cart: 1 t
      limit single: 9 t
    """
  run = run_axles(tail_heavy)
  expect run.exit_code == 1
  expect run.stdout.contains("-2500 kg  9000 kg  LIFTS\n")
  expect run.stdout.ends_with(
    "\n\nUnstable: steer on truck lifts off the road.\n"
      + "Unstable: semi pulls up on its coupling by 1000 kg.\n"
      + "Unstable: cart isn't balanced over its only axle group.\n"
  )
}

test "a dolly tips half a meter beyond its outer axles, and no sooner" with scenarios {
  // The dolly's weight is at its *. Its axles are 1.3 m apart, and the * is `reach` from the
  // nearer.
  (reach, exit_code) = each((500, 0), (501, 1))
  (frame, dimensions) = each(
    ("#####-*##################", "| 5 m |{reach}mm|1.3 m| 2 m |"),
    ("#####-##################*", "| 5 m | 2 m |1.3 m|{reach}mm|"),
  )
  legend =
    "vehicle truck: 6 t\nlimit steer: 9 t\nlimit drive: 9 t\nvehicle dolly: 2 t\nlimit tandem: 9 t"
  run = run_axles("{frame}\nO   O       O-----O\n{dimensions}\n{legend}")
  expect run.exit_code == exit_code
  expect run.stdout.contains("dolly isn't balanced") == (exit_code == 1)
}

test "a slide may add to a dolly that tips, which is still called unstable" with scenarios {
  sketch = """
     ___                            [steel: 10 t]
    /_| |                      ====================
    #####*#######               V
       O      O #-----###########
                       O                     O-O
    |1m|<-4m->|<-3m--->|<-3m--->|<---- 6 m -->|2m-|
    vehicle truck: 7 t
      limit steer: 7 t
      limit drive: 13 t
    vehicle dolly: 2 t
      limit axle: 10 t
    vehicle trailer: 4 t
      limit tandem: 9500 kg
    """
  stdout = """
    Cargo  On           From        To    Weight
    steel  trailer  12.714 m  18.000 m  10000 kg

    Coupling                             At  Passes on
    dolly is only pulled by truck                 0 kg
    trailer rests on dolly         11.000 m    4183 kg

    Vehicle  Axle group        At      Load     Limit
    truck    steer        1.000 m   5000 kg   7000 kg  2000 kg to spare
    truck    drive        5.000 m   2000 kg  13000 kg  11000 kg to spare
    dolly    axle         8.000 m   6183 kg  10000 kg  3817 kg to spare
    trailer  tandem      17.000 m   9817 kg   9500 kg  OVER by 317 kg
    Total                          23000 kg

    Vehicles 13000 kg + cargo 10000 kg = 23000 kg

    Unstable: dolly isn't balanced over its only axle group.
    Overload: tandem on trailer is 317 kg over.

    Slide steel (now at 12.714 m on trailer) forward by between 0.190 m and 2.047 m.
    After sliding it 0.190 m:

    Vehicle  Axle group        At      Load     Limit
    truck    steer        1.000 m   5000 kg   7000 kg  2000 kg to spare
    truck    drive        5.000 m   2000 kg  13000 kg  11000 kg to spare
    dolly    axle         8.000 m   6500 kg  10000 kg  3500 kg to spare
    trailer  tandem      17.000 m   9500 kg   9500 kg  0 kg to spare
    Total                          23000 kg

    Unstable: dolly isn't balanced over its only axle group.

    """
  expect run_axles(sketch) == CommandResult { exit_code: 1, stdout }
}

test "of two pallets at one place, it says which to slide" with scenarios {
  // The upper one is hard against the next, and only the lower one can move.
  sketch = """
              [P][P][P][P][P][P][P]
              =====================#
     ___      [P]                  #
    /_| |     =====================#
    #####*##########################
       O                     O-O
    |1m|<-1m->|<---- 6.3 m ------->|
    vehicle truck: 8 t
      limit steer: 10900 kg
      limit drive: 12000 kg
    cargo P: 1500 kg
    """
  advice = run_axles(sketch).stdout.lines().filter(line => line.starts_with("Slide"))
  expect advice
    == ["Slide P (now at 2.000 m on truck, drawn on line 3) back by between 4.360 m and 5.400 m."]
}

test "a sketch that can't be read exits with 2, and prints no loads" with scenarios {
  lever = """
    ##########*
    O   O
    |1mm|9000m|
    vehicle truck: 1000000 t
      limit steer: 9 t
      limit drive: 9 t
    """
  with_tool(() => {
    expect run_command("x") == refused("\"x\": no such file or folder")
    expect run_command("", input: rigid_truck.replace("O-O", "0-0"))
      == refused("line 4, column 20: \"0\" means nothing in a drawing")
    expect run_command("", input: "")
      == refused("the sketch has no dimension line, like |<- 3 m ->|")
    scenarios.write_file("binary", [u8(0xff)])
    expect run_command("binary") == refused("the sketch isn't UTF-8 text")
    expect run_command("", input: lever)
      == refused("a load comes to over a billion tonnes, so check the dimensions")
  })
}

test "a reader that goes away ends the tool with 141" with scenarios {
  with_tool(() => {
    process = start_command("truck")
    process.close_output()
    expect process.wait_for_exit(1m) == 141
  })
}

test "a tight row slides as one" with scenarios {
  sketch = """
    ; B-double, 12 + 22 pallet spaces (pairs)
       ___   [A][A][A][A][A][A]
      /_| |  ==================#     [B][B][B][B][B][B][B][B][B][B][B]
      |   |    V               #     ===================================
      #####*#######            #       V
         O    O-O              ###########
                                  O-O-O                       O-O-O
      |1m|3.9m |<------ 7.6 m ------>|
                                     |<------------- 13.6 m ---------->|
    vehicle prime mover: 9000 kg
      limit steer: 6500 kg
      limit drive: 16500 kg
    vehicle A trailer: 6000 kg
      limit tri: 20000 kg
    vehicle B trailer: 7000 kg
      limit tri: 20000 kg
    cargo A: 2000 kg
    cargo B: 2100 kg
    """
  stdout = """
    Cargo  On             From        To   Weight
    A      A trailer   3.600 m   4.900 m  2000 kg
    A      A trailer   4.900 m   6.109 m  2000 kg
    A      A trailer   6.109 m   7.145 m  2000 kg
    A      A trailer   7.145 m   8.182 m  2000 kg
    A      A trailer   8.182 m   9.218 m  2000 kg
    A      A trailer   9.218 m  10.082 m  2000 kg
    B      B trailer  12.500 m  13.500 m  2100 kg
    B      B trailer  13.500 m  14.700 m  2100 kg
    B      B trailer  14.700 m  15.900 m  2100 kg
    B      B trailer  15.900 m  17.100 m  2100 kg
    B      B trailer  17.100 m  18.300 m  2100 kg
    B      B trailer  18.300 m  19.500 m  2100 kg
    B      B trailer  19.500 m  20.700 m  2100 kg
    B      B trailer  20.700 m  21.900 m  2100 kg
    B      B trailer  21.900 m  23.100 m  2100 kg
    B      B trailer  23.100 m  24.300 m  2100 kg
    B      B trailer  24.300 m  25.300 m  2100 kg

    Coupling                              At  Passes on
    A trailer rests on prime mover   4.900 m    9105 kg
    B trailer rests on A trailer    13.300 m   12964 kg

    Vehicle      Axle group        At      Load     Limit
    prime mover  steer        1.000 m   6000 kg   6500 kg  500 kg to spare
    prime mover  drive        4.900 m  12105 kg  16500 kg  4395 kg to spare
    A trailer    tri         12.155 m  21859 kg  20000 kg  OVER by 1859 kg
    B trailer    tri         23.300 m  17136 kg  20000 kg  2864 kg to spare
    Total                              57100 kg

    Vehicles 22000 kg + cargo 35100 kg = 57100 kg

    Overload: tri on A trailer is 1859 kg over.

    Step 1: slide the row of 11 that starts with B (now at 12.500 m on B trailer) back by 0.696 m.

    After the plan:

    Cargo  On             From        To   Weight
    A      A trailer   3.600 m   4.900 m  2000 kg
    A      A trailer   4.900 m   6.109 m  2000 kg
    A      A trailer   6.109 m   7.145 m  2000 kg
    A      A trailer   7.145 m   8.182 m  2000 kg
    A      A trailer   8.182 m   9.218 m  2000 kg
    A      A trailer   9.218 m  10.082 m  2000 kg
    B      B trailer  13.196 m  14.196 m  2100 kg
    B      B trailer  14.196 m  15.396 m  2100 kg
    B      B trailer  15.396 m  16.596 m  2100 kg
    B      B trailer  16.596 m  17.796 m  2100 kg
    B      B trailer  17.796 m  18.996 m  2100 kg
    B      B trailer  18.996 m  20.196 m  2100 kg
    B      B trailer  20.196 m  21.396 m  2100 kg
    B      B trailer  21.396 m  22.596 m  2100 kg
    B      B trailer  22.596 m  23.796 m  2100 kg
    B      B trailer  23.796 m  24.996 m  2100 kg
    B      B trailer  24.996 m  25.996 m  2100 kg

    Coupling                              At  Passes on
    A trailer rests on prime mover   4.900 m    9359 kg
    B trailer rests on A trailer    13.300 m   11356 kg

    Vehicle      Axle group        At      Load     Limit
    prime mover  steer        1.000 m   6000 kg   6500 kg  500 kg to spare
    prime mover  drive        4.900 m  12359 kg  16500 kg  4141 kg to spare
    A trailer    tri         12.155 m  19997 kg  20000 kg  3 kg to spare
    B trailer    tri         23.300 m  18744 kg  20000 kg  1256 kg to spare
    Total                              57100 kg

    Vehicles 22000 kg + cargo 35100 kg = 57100 kg

    Every axle group is within its limit.

    """
  expect run_axles(sketch, "--plan") == CommandResult { exit_code: 1, stdout }
}

test "each trailer gets its own step" with scenarios {
  sketch = """
    ; Both tri-axles are over, and each trailer needs its own step.
       ___        [P][P][P] [steel: 17 t]                      [wool: 22 t   ]
      /_| |  ==============================#        ==============================
      |   |    V                           #          V
      #####*#######                        #-------#######
         O    O-O                O-O-O               O-O                O-O-O
      |1m|3.8m |<---- 7.2 m ------>|<3.2m->|<- 4.4m ->|<----- 8 m ------->|<3.2m>|
    vehicle prime mover: 9000 kg
      limit steer: 6500 kg
      limit drive: 16500 kg
    vehicle lead trailer: 6500 kg
      limit tri-axle: 20000 kg
    vehicle dolly: 2500 kg
      limit tandem: 16500 kg
    vehicle rear trailer: 6000 kg
      limit tri-axle: 20000 kg
    cargo P: 1200 kg
    """
  stdout = """
    Cargo  On                From        To    Weight
    P      lead trailer   5.880 m   6.780 m   1200 kg
    P      lead trailer   6.780 m   7.860 m   1200 kg
    P      lead trailer   7.860 m   8.760 m   1200 kg
    steel  lead trailer   9.480 m  14.000 m  17000 kg
    wool   rear trailer  23.200 m  28.971 m  22000 kg

    Coupling                                    At  Passes on
    lead trailer rests on prime mover      4.800 m    5332 kg
    dolly is only pulled by lead trailer                 0 kg
    rear trailer rests on dolly           19.600 m    6265 kg

    Vehicle       Axle group        At      Load     Limit
    prime mover   steer        1.000 m   5999 kg   6500 kg  501 kg to spare
    prime mover   drive        4.800 m   8333 kg  16500 kg  8167 kg to spare
    lead trailer  tri-axle    12.000 m  21768 kg  20000 kg  OVER by 1768 kg
    dolly         tandem      19.600 m   8765 kg  16500 kg  7735 kg to spare
    rear trailer  tri-axle    27.600 m  21735 kg  20000 kg  OVER by 1735 kg
    Total                               66600 kg

    Vehicles 24000 kg + cargo 42600 kg = 66600 kg

    Overload: tri-axle on lead trailer is 1768 kg over.
    Overload: tri-axle on rear trailer is 1735 kg over.

    Step 1: slide the row of 4 that starts with P (now at 5.880 m on lead trailer) forward by 0.618 m.
    Step 2: slide wool (now at 23.200 m on rear trailer) forward by 0.631 m.

    After the plan:

    Cargo  On                From        To    Weight
    P      lead trailer   5.262 m   6.162 m   1200 kg
    P      lead trailer   6.162 m   7.242 m   1200 kg
    P      lead trailer   7.242 m   8.142 m   1200 kg
    steel  lead trailer   8.862 m  13.382 m  17000 kg
    wool   rear trailer  22.569 m  28.340 m  22000 kg

    Coupling                                    At  Passes on
    lead trailer rests on prime mover      4.800 m    7100 kg
    dolly is only pulled by lead trailer                 0 kg
    rear trailer rests on dolly           19.600 m    8000 kg

    Vehicle       Axle group        At      Load     Limit
    prime mover   steer        1.000 m   5999 kg   6500 kg  501 kg to spare
    prime mover   drive        4.800 m  10101 kg  16500 kg  6399 kg to spare
    lead trailer  tri-axle    12.000 m  20000 kg  20000 kg  0 kg to spare
    dolly         tandem      19.600 m  10500 kg  16500 kg  6000 kg to spare
    rear trailer  tri-axle    27.600 m  20000 kg  20000 kg  0 kg to spare
    Total                               66600 kg

    Vehicles 24000 kg + cargo 42600 kg = 66600 kg

    Every axle group is within its limit.

    """
  expect run_axles(sketch, "--plan") == CommandResult { exit_code: 1, stdout }
}

test "a plan with no steps is one line" with scenarios {
  sketch = """
       ___
      /_| |    [P][P] [crane: 3 t] [P][P][P]
      #####*===================================
         O                          O-O
      |1m|<---------- 5.6 m -------->|<- 2 m->|
    vehicle truck: 7 t
      limit steer: 8200 kg
      limit drive: 13 t
    cargo P: 1500 kg
    fixed crane
    """
  stdout = """
    Cargo  On        From       To   Weight
    P      truck  2.200 m  2.700 m  1500 kg
    P      truck  2.700 m  3.200 m  1500 kg
    crane  truck  3.600 m  5.800 m  3000 kg  fixed
    P      truck  6.200 m  6.600 m  1500 kg
    P      truck  6.600 m  7.378 m  1500 kg
    P      truck  7.378 m  7.933 m  1500 kg

    Vehicle  Axle group       At      Load     Limit
    truck    steer       1.000 m   9274 kg   8200 kg  OVER by 1074 kg
    truck    drive       6.600 m   8226 kg  13000 kg  4774 kg to spare
    Total                         17500 kg

    Vehicles 7000 kg + cargo 10500 kg = 17500 kg

    Overload: steer on truck is 1074 kg over.

    No slide of a row safely cures an overload.

    """
  expect run_axles(sketch, "--plan") == CommandResult { exit_code: 1, stdout }
}

test "with no overload, --plan changes nothing" with scenarios {
  expect run_axles(rigid_truck, "--plan") == CommandResult { stdout: rigid_truck_report }
}

test "a trailer with wheels at both ends passes nothing to its truck" with scenarios {
  sketch = """
    ; A rigid truck and a trailer with wheels at both ends.
     ___
    /_| |  [sand: 9 t]            [gravel: 12 t]
    #####*===============#-----======================
       O           O-O          O-O             O-O
    |1m|<- 450 cm ->|<- 4500mm ->|<---- 4 m ---->|1m|
    vehicle truck: 8 t
      limit steer: 10 t
      limit drive: 16.5 t
    vehicle dog: 4 t
      limit front: 12 t
      limit rear: 12 t
    """
  stdout = """
    Cargo   On         From        To    Weight
    sand    truck   2.385 m   5.846 m   9000 kg
    gravel  dog    10.250 m  13.500 m  12000 kg

    Coupling                     At  Passes on
    dog is only pulled by truck           0 kg

    Vehicle  Axle group        At      Load     Limit
    truck    steer        1.000 m   9539 kg  10000 kg  461 kg to spare
    truck    drive        5.500 m   7461 kg  16500 kg  9039 kg to spare
    dog      front       10.000 m   8221 kg  12000 kg  3779 kg to spare
    dog      rear        14.000 m   7779 kg  12000 kg  4221 kg to spare
    Total                          33000 kg

    Vehicles 12000 kg + cargo 21000 kg = 33000 kg

    Every axle group is within its limit.

    """
  expect run_axles(sketch) == CommandResult { stdout }
}

test "a train that lifts is unstable, and gets no slide for that alone" with scenarios {
  sketch = """
                               [roller: 12 t]
            =================================
            V
    ###*######
     O      O           O
    |<------------- 10 m ------------------>|
    vehicle tractor: 3 t
      limit steer: 6 t
      limit drive: 9 t
    vehicle trailer: 1 t
      limit axle: 30 t
    """
  stdout = """
    Cargo   On          From        To    Weight
    roller  trailer  6.750 m  10.000 m  12000 kg

    Coupling                       At  Passes on
    trailer rests on tractor  2.000 m  -13833 kg

    Vehicle  Axle group       At       Load     Limit
    tractor  steer       0.250 m    2143 kg   6000 kg  3857 kg to spare
    tractor  drive       2.000 m  -12976 kg   9000 kg  LIFTS
    trailer  axle        5.000 m   26833 kg  30000 kg  3167 kg to spare
    Total                          16000 kg

    Vehicles 4000 kg + cargo 12000 kg = 16000 kg

    Unstable: drive on tractor lifts off the road.
    Unstable: trailer pulls up on its coupling by 13833 kg.

    """
  expect run_axles(sketch) == CommandResult { exit_code: 1, stdout }
}

test "of two pallets at one place, a step says which to slide" with scenarios {
  sketch = """
              [P][P][P][P][P][P][P]
              =====================#
     ___      [P]                  #
    /_| |     =====================#
    #####*##########################
       O                     O-O
    |1m|<-1m->|<---- 6.3 m ------->|
    vehicle truck: 8 t
      limit steer: 11000 kg
      limit drive: 12000 kg
    cargo P: 1500 kg
    """
  stdout = """
    Cargo  On        From       To   Weight
    P      truck  2.000 m  2.750 m  1500 kg
    P      truck  2.750 m  3.650 m  1500 kg
    P      truck  3.650 m  4.550 m  1500 kg
    P      truck  4.550 m  5.450 m  1500 kg
    P      truck  5.450 m  6.350 m  1500 kg
    P      truck  6.350 m  7.250 m  1500 kg
    P      truck  7.250 m  8.000 m  1500 kg
    P      truck  2.000 m  2.600 m  1500 kg

    Vehicle  Axle group       At      Load     Limit
    truck    steer       1.000 m  12028 kg  11000 kg  OVER by 1028 kg
    truck    drive       6.800 m   7972 kg  12000 kg  4028 kg to spare
    Total                         20000 kg

    Vehicles 8000 kg + cargo 12000 kg = 20000 kg

    Overload: steer on truck is 1028 kg over.

    Step 1: slide P (now at 2.000 m on truck, drawn on line 3) back by 3.973 m.

    After the plan:

    Cargo  On        From       To   Weight
    P      truck  2.000 m  2.750 m  1500 kg
    P      truck  2.750 m  3.650 m  1500 kg
    P      truck  3.650 m  4.550 m  1500 kg
    P      truck  4.550 m  5.450 m  1500 kg
    P      truck  5.450 m  6.350 m  1500 kg
    P      truck  6.350 m  7.250 m  1500 kg
    P      truck  7.250 m  8.000 m  1500 kg
    P      truck  5.973 m  6.573 m  1500 kg

    Vehicle  Axle group       At      Load     Limit
    truck    steer       1.000 m  11000 kg  11000 kg  0 kg to spare
    truck    drive       6.800 m   9000 kg  12000 kg  3000 kg to spare
    Total                         20000 kg

    Vehicles 8000 kg + cargo 12000 kg = 20000 kg

    Every axle group is within its limit.

    """
  expect run_axles(sketch, "--plan") == CommandResult { exit_code: 1, stdout }
}

test "the far end of a range may leave nothing on the steer" with scenarios {
  sketch = """
         [press: 10 t]
    #####==*===========================
       O              O-O
    |1m|<---- 4 m ---->|<---- 4 m --->|
    vehicle truck: 6 t
      limit steer: 7 t
      limit drive: 17 t
    """
  stdout = """
    Cargo  On        From       To    Weight
    press  truck  1.500 m  4.500 m  10000 kg

    Vehicle  Axle group       At      Load     Limit
    truck    steer       1.000 m   9500 kg   7000 kg  OVER by 2500 kg
    truck    drive       5.000 m   6500 kg  17000 kg  10500 kg to spare
    Total                         16000 kg

    Vehicles 6000 kg + cargo 10000 kg = 16000 kg

    Overload: steer on truck is 2500 kg over.

    Slide press (now at 1.500 m on truck) back by between 1.000 m and 3.800 m.
    After sliding it 1.000 m:

    Vehicle  Axle group       At      Load     Limit
    truck    steer       1.000 m   7000 kg   7000 kg  0 kg to spare
    truck    drive       5.000 m   9000 kg  17000 kg  8000 kg to spare
    Total                         16000 kg

    Every axle group is within its limit.

    """
  expect run_axles(sketch) == CommandResult { exit_code: 1, stdout }
}
