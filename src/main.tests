// These run the real main on a simulated machine, to check its input and its exit codes. The tests
// of each rule run it too, through `run_axles`.
import server/scenarios { CommandResult, run_command, start_command }
import ./testing/samples { rigid_truck, road_train }

fn with_tool(scene: fn()) {
  scenarios.run(
    main,
    autostart: false,
    files: [("truck", rigid_truck), ("train", road_train)],
    scene,
  )
}

// Runs the command on a sketch, which has to get the same answer from a file as on standard input.
pub fn run_axles(sketch: Str, options: Str = "") -> CommandResult {
  var answer = CommandResult {}
  with_tool(() => {
    scenarios.write_file("sketch.txt", sketch)
    answer = run_command("{options} sketch.txt")
    expect run_command(options, input: sketch) == answer
  })

  answer
}

pub fn refused(message: Str) -> CommandResult {
  CommandResult { exit_code: 2, stderr: "axles: {message}\n" }
}

const readme: Str = embed "../README.md"

const rigid_truck_report = """
  Cargo   On        From       To   Weight
  bricks  truck  3.941 m  7.667 m  8000 kg

  Vehicle  Axle group       At      Load     Limit
  truck    steer       1.000 m   5254 kg   7000 kg  1746 kg to spare
  truck    drive       6.000 m   9746 kg  13000 kg  3254 kg to spare
  Total                         15000 kg

  Vehicles 7000 kg + cargo 8000 kg = 15000 kg

  Every axle group is within its limit.

  """

const road_train_report = """
  Cargo  On                From        To    Weight
  hay    lead trailer   4.800 m   8.040 m   6000 kg
  steel  lead trailer   9.480 m  14.000 m  18000 kg
  wool   rear trailer  20.000 m  24.200 m   9000 kg
  P      rear trailer  24.200 m  25.400 m   1200 kg
  P      rear trailer  25.400 m  26.400 m   1200 kg

  Coupling                                    At  Passes on
  lead trailer rests on prime mover      4.800 m    7678 kg
  dolly is only pulled by lead trailer                 0 kg
  rear trailer rests on dolly           19.600 m    8962 kg

  Vehicle       Axle group        At      Load     Limit
  prime mover   steer        1.000 m   5999 kg   6500 kg  501 kg to spare
  prime mover   drive        4.800 m  10679 kg  16500 kg  5821 kg to spare
  lead trailer  tri-axle    12.000 m  22822 kg  20000 kg  OVER by 2822 kg
  dolly         tandem      19.600 m  11462 kg  16500 kg  5038 kg to spare
  rear trailer  tri-axle    27.600 m   8438 kg  20000 kg  11562 kg to spare
  Total                               59400 kg

  Vehicles 24000 kg + cargo 35400 kg = 59400 kg

  Overload: tri-axle on lead trailer is 2822 kg over.

  Slide steel (now at 9.480 m on lead trailer) forward by between 1.129 m and 1.440 m.
  After sliding it 1.129 m:

  Vehicle       Axle group        At      Load     Limit
  prime mover   steer        1.000 m   5999 kg   6500 kg  501 kg to spare
  prime mover   drive        4.800 m  13501 kg  16500 kg  2999 kg to spare
  lead trailer  tri-axle    12.000 m  20000 kg  20000 kg  0 kg to spare
  dolly         tandem      19.600 m  11462 kg  16500 kg  5038 kg to spare
  rear trailer  tri-axle    27.600 m   8438 kg  20000 kg  11562 kg to spare
  Total                               59400 kg

  Every axle group is within its limit.

  """

test "a legal truck exits with 0, from a file or standard input" with scenarios {
  with_tool(() => {
    expect run_command("truck") == CommandResult { stdout: rigid_truck_report }
    expect run_command("", input: rigid_truck) == CommandResult { stdout: rigid_truck_report }
    expect run_command("-", input: rigid_truck) == CommandResult { stdout: rigid_truck_report }
  })
}

test "the README shows its first example and that one's whole report" {
  expect readme.contains("```\n{rigid_truck}```")
  expect readme.contains("```\n{rigid_truck_report}```")
}

test "an overloaded road train exits with 1, and gets a suggestion" with scenarios {
  with_tool(() => {
    expect run_command("train") == CommandResult { exit_code: 1, stdout: road_train_report }
  })
}

test "a sketch that can't be read exits with 2, and prints no loads" with scenarios {
  lever = """
    ##########*
    O   O
    |1mm|9000m|
    vehicle truck: 1000000 t
      limit steer: 9 t
      limit drive: 9 t
    """
  with_tool(() => {
    expect run_command("x") == refused("\"x\": no such file or folder")
    expect run_command("", input: rigid_truck.replace("O-O", "0-0"))
      == refused("line 4, column 20: \"0\" means nothing in a drawing")
    expect run_command("", input: "")
      == refused("the sketch has no dimension line, like |<- 3 m ->|")
    scenarios.write_file("binary", [u8(0xff)])
    expect run_command("binary") == refused("the sketch isn't UTF-8 text")
    expect run_command("", input: lever)
      == refused("a load comes to over a billion tonnes, so check the dimensions")
  })
}

test "a reader that goes away ends the tool with 141" with scenarios {
  with_tool(() => {
    process = start_command("truck")
    process.close_output()
    expect process.wait_for_exit(1m) == 141
  })
}

test "with no overload, --plan changes nothing" with scenarios {
  expect run_axles(rigid_truck, "--plan") == CommandResult { stdout: rigid_truck_report }
}
