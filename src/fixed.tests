// Which items a `fixed` line fixes, and that no slide or plan moves them.
import server/scenarios { CommandResult }
import ./main { refused, run_axles }
import ./sketch { read_train }
import ./testing/reading { refusal_after }
import ./testing/samples { train_to_scale }

const fixed_press = """
     ___
    /_| |    [drum: 2 t]    [press: 6 t]
    #####*===================================
       O                          O-O
    |1m|<---------- 5.6 m -------->|<- 2 m->|
  vehicle truck: 7 t
    limit steer: 7700 kg
    limit drive: 13 t
  fixed press

  """

fn fixed_names(sketch: Str) -> List<Text> {
  cargo = read_train(sketch).vehicles.flat_map(vehicle => vehicle.cargo)
  cargo.filter(item => item.is_fixed).map(item => item.name)
}

test "a fixed line may go anywhere, and fixes every item of that name" {
  var lines = train_to_scale.replace("    [hay", "[A] [hay").lines()
  lines.insert(each(0, 1, 7, 10, 18), "fixed A")
  expect fixed_names(lines.join("\n")) == ["A", "A"]
  expect fixed_names("{train_to_scale}\nfixed hay") == ["hay"]
}

test "a fixed line has to name an item that's drawn" {
  name = each("lathe", "Hay", "hay: 5 t", "dolly")
  expect refusal_after("cargo A", " fixed {name}\ncargo A")
    == "line 18, column 2: the drawing has no item named {name}"
}

test "a fixed line that names nothing in the drawing is refused" with scenarios {
  expect run_axles(fixed_press.replace("fixed press", "fixed lathe"))
    == refused("line 9, column 1: the drawing has no item named lathe")
}

test "fixed cargo is marked, and the best of the rest is slid" with scenarios {
  stdout = """
    Cargo  On        From       To   Weight
    drum   truck  2.200 m  4.200 m  2000 kg
    press  truck  5.200 m  7.489 m  6000 kg  fixed

    Vehicle  Axle group       At      Load     Limit
    truck    steer       1.000 m   7988 kg   7700 kg  OVER by 288 kg
    truck    drive       6.600 m   7012 kg  13000 kg  5988 kg to spare
    Total                         15000 kg

    Vehicles 7000 kg + cargo 8000 kg = 15000 kg

    Overload: steer on truck is 288 kg over.

    Slide drum (now at 2.200 m on truck) back by between 0.806 m and 1.000 m.
    After sliding it 0.806 m:

    Vehicle  Axle group       At      Load     Limit
    truck    steer       1.000 m   7700 kg   7700 kg  0 kg to spare
    truck    drive       6.600 m   7300 kg  13000 kg  5700 kg to spare
    Total                         15000 kg

    Every axle group is within its limit.

    """
  expect run_axles(fixed_press) == CommandResult { exit_code: 1, stdout }
}

test "a plan leaves fixed cargo alone, and says that an overload is left" with scenarios {
  sketch = """
    ; The wool is chained down, so only one overload can be cured.
       ___        [P][P][P] [steel: 17 t]                      [wool: 22 t   ]
      /_| |  ==============================#        ==============================
      |   |    V                           #          V
      #####*#######                        #-------#######
         O    O-O                O-O-O               O-O                O-O-O
      |1m|3.8m |<---- 7.2 m ------>|<3.2m->|<- 4.4m ->|<----- 8 m ------->|<3.2m>|
    vehicle prime mover: 9000 kg
      limit steer: 6500 kg
      limit drive: 16500 kg
    vehicle lead trailer: 6500 kg
      limit tri-axle: 20000 kg
    vehicle dolly: 2500 kg
      limit tandem: 16500 kg
    vehicle rear trailer: 6000 kg
      limit tri-axle: 20000 kg
    cargo P: 1200 kg
    fixed wool
    """
  stdout = """
    Cargo  On                From        To    Weight
    P      lead trailer   5.880 m   6.780 m   1200 kg
    P      lead trailer   6.780 m   7.860 m   1200 kg
    P      lead trailer   7.860 m   8.760 m   1200 kg
    steel  lead trailer   9.480 m  14.000 m  17000 kg
    wool   rear trailer  23.200 m  28.971 m  22000 kg  fixed

    Coupling                                    At  Passes on
    lead trailer rests on prime mover      4.800 m    5332 kg
    dolly is only pulled by lead trailer                 0 kg
    rear trailer rests on dolly           19.600 m    6265 kg

    Vehicle       Axle group        At      Load     Limit
    prime mover   steer        1.000 m   5999 kg   6500 kg  501 kg to spare
    prime mover   drive        4.800 m   8333 kg  16500 kg  8167 kg to spare
    lead trailer  tri-axle    12.000 m  21768 kg  20000 kg  OVER by 1768 kg
    dolly         tandem      19.600 m   8765 kg  16500 kg  7735 kg to spare
    rear trailer  tri-axle    27.600 m  21735 kg  20000 kg  OVER by 1735 kg
    Total                               66600 kg

    Vehicles 24000 kg + cargo 42600 kg = 66600 kg

    Overload: tri-axle on lead trailer is 1768 kg over.
    Overload: tri-axle on rear trailer is 1735 kg over.

    Step 1: slide the row of 4 that starts with P (now at 5.880 m on lead trailer) forward by 0.618 m.

    After the plan:

    Cargo  On                From        To    Weight
    P      lead trailer   5.262 m   6.162 m   1200 kg
    P      lead trailer   6.162 m   7.242 m   1200 kg
    P      lead trailer   7.242 m   8.142 m   1200 kg
    steel  lead trailer   8.862 m  13.382 m  17000 kg
    wool   rear trailer  23.200 m  28.971 m  22000 kg  fixed

    Coupling                                    At  Passes on
    lead trailer rests on prime mover      4.800 m    7100 kg
    dolly is only pulled by lead trailer                 0 kg
    rear trailer rests on dolly           19.600 m    6265 kg

    Vehicle       Axle group        At      Load     Limit
    prime mover   steer        1.000 m   5999 kg   6500 kg  501 kg to spare
    prime mover   drive        4.800 m  10101 kg  16500 kg  6399 kg to spare
    lead trailer  tri-axle    12.000 m  20000 kg  20000 kg  0 kg to spare
    dolly         tandem      19.600 m   8765 kg  16500 kg  7735 kg to spare
    rear trailer  tri-axle    27.600 m  21735 kg  20000 kg  OVER by 1735 kg
    Total                               66600 kg

    Vehicles 24000 kg + cargo 42600 kg = 66600 kg

    Overload: tri-axle on rear trailer is 1735 kg over.

    No slide of a row safely cures an overload.

    """
  expect run_axles(sketch, "--plan") == CommandResult { exit_code: 1, stdout }
}

test "a row never reaches across fixed cargo" with scenarios {
  sketch = """
       ___
      /_| |    [P][P] [crane: 3 t] [P][P][P]
      #####*===================================
         O                          O-O
      |1m|<---------- 5.6 m -------->|<- 2 m->|
    vehicle truck: 7 t
      limit steer: 8800 kg
      limit drive: 13 t
    cargo P: 1500 kg
    fixed crane
    """
  stdout = """
    Cargo  On        From       To   Weight
    P      truck  2.200 m  2.700 m  1500 kg
    P      truck  2.700 m  3.200 m  1500 kg
    crane  truck  3.600 m  5.800 m  3000 kg  fixed
    P      truck  6.200 m  6.600 m  1500 kg
    P      truck  6.600 m  7.378 m  1500 kg
    P      truck  7.378 m  7.933 m  1500 kg

    Vehicle  Axle group       At      Load     Limit
    truck    steer       1.000 m   9274 kg   8800 kg  OVER by 474 kg
    truck    drive       6.600 m   8226 kg  13000 kg  4774 kg to spare
    Total                         17500 kg

    Vehicles 7000 kg + cargo 10500 kg = 17500 kg

    Overload: steer on truck is 474 kg over.

    Step 1: slide the row of 3 that starts with P (now at 6.200 m on truck) back by 0.589 m.

    After the plan:

    Cargo  On        From       To   Weight
    P      truck  2.200 m  2.700 m  1500 kg
    P      truck  2.700 m  3.200 m  1500 kg
    crane  truck  3.600 m  5.800 m  3000 kg  fixed
    P      truck  6.789 m  7.189 m  1500 kg
    P      truck  7.189 m  7.967 m  1500 kg
    P      truck  7.967 m  8.522 m  1500 kg

    Vehicle  Axle group       At      Load     Limit
    truck    steer       1.000 m   8800 kg   8800 kg  0 kg to spare
    truck    drive       6.600 m   8700 kg  13000 kg  4300 kg to spare
    Total                         17500 kg

    Vehicles 7000 kg + cargo 10500 kg = 17500 kg

    Every axle group is within its limit.

    """
  expect run_axles(sketch, "--plan") == CommandResult { exit_code: 1, stdout }
}
