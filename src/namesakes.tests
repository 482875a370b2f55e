// Items may share a name and a position, so a slide or a step says which line its own is drawn on.
import server/scenarios { CommandResult }
import ./advice { suggest }
import ./main { run_axles }
import ./report { report }
import ./sketch { read_train }
import ./testing/builders { group, item, loads_of, vehicle }
import ./testing/drafting { in_meters, paint }
import ./train { Train, Vehicle }

type Pallet = blank | short | long

// Draws a truck with three decks. Each has six bays of 5 columns, and a column is 100 mm. Returns
// the drawing, and the line and position of each pallet in reading order.
fn draw_pallets(decks: [[Pallet; 6]; 3]) -> (Text, List<(Int, Int)>) {
  var text = "", pallets = List<(Int, Int)>()
  for level, bays in decks {
    var row = ""
    for bay, pallet in bays {
      if pallet is :blank { continue }
      paint(edit row, 5 * bay, if pallet is :short { "[P]" } else { "[P ]" })
      pallets.push((2 * level + 1, 500 * bay))
    }

    text += "{row.pad_end(30)}#\n{"=".repeat(30)}#\n"
  }

  ("{text}{"O".pad_end(30)}O\n{"|3 m".pad_end(30)}|\n", pallets)
}

test "the advice fits just one pallet in the drawing" (decks: [[Pallet; 6]; 3]) {
  (drawing, pallets) = draw_pallets(decks)
  if pallets.is_empty() { return }
  var train =
    read_train("{drawing}vehicle truck: 8 t\nlimit steer: 90 t\nlimit drive: 90 t\ncargo P: 1 t")
  overloaded = each(0, 1)
  train.vehicles[0].groups[overloaded].limit = loads_of(train)[0].axles[overloaded] - 50

  found = suggest(train, loads_of(train)) else return
  printed = report(train, loads_of(train)).text
  fitting = pallets.filter(((line, position)) => {
    place = "Slide P (now at {in_meters(position)} on truck"
    printed.contains("{place})") or printed.contains("{place}, drawn on line {line})")
  })

  expect fitting == [pallets[found.shortest.slide.item]]
}

test "a step says which line its row is on, if a namesake is at its place just then" {
  // The lower item moves twice, from 5.000 m and from 5.099 m. The upper one weighs nothing.
  line = ", drawn on line 3"
  (place, first, second) = each((5000, line, ""), (5099, "", line))
  deck = (4000, 7900)
  var cargo = [item(0, place, 6000, deck), item(4000, 5000, 7000, deck), item(0, 7200, 7700, deck)]
  for at, level in [1, 3, 3] { cargo[at].deck.level = level }

  truck = vehicle(:leading, 0, 0, [group(0, 950), group(8000, 851)])
  train = Train { vehicles: [truck, vehicle(:carrying(4000), 0, 0, [group(8000)], cargo)] }
  expect report(train, loads_of(train), wants_plan: true).text.contains(
    "Step 1: slide item (now at 5.000 m on vehicle{first}) back by 0.099 m.\n"
      + "Step 2: slide the row of 2 that starts with item (now at 5.099 m on vehicle{second}) back"
  )
}

test "of two pallets at one place, it says which to slide" with scenarios {
  // The upper one is hard against the next, and only the lower one can move.
  sketch = """
              [P][P][P][P][P][P][P]
              =====================#
     ___      [P]                  #
    /_| |     =====================#
    #####*##########################
       O                     O-O
    |1m|<-1m->|<---- 6.3 m ------->|
    vehicle truck: 8 t
      limit steer: 10900 kg
      limit drive: 12000 kg
    cargo P: 1500 kg
    """
  advice = run_axles(sketch).stdout.lines().filter(line => line.starts_with("Slide"))
  expect advice
    == ["Slide P (now at 2.000 m on truck, drawn on line 3) back by between 4.360 m and 5.400 m."]
}

test "of two pallets at one place, a step says which to slide" with scenarios {
  sketch = """
              [P][P][P][P][P][P][P]
              =====================#
     ___      [P]                  #
    /_| |     =====================#
    #####*##########################
       O                     O-O
    |1m|<-1m->|<---- 6.3 m ------->|
    vehicle truck: 8 t
      limit steer: 11000 kg
      limit drive: 12000 kg
    cargo P: 1500 kg
    """
  stdout = """
    Cargo  On        From       To   Weight
    P      truck  2.000 m  2.750 m  1500 kg
    P      truck  2.750 m  3.650 m  1500 kg
    P      truck  3.650 m  4.550 m  1500 kg
    P      truck  4.550 m  5.450 m  1500 kg
    P      truck  5.450 m  6.350 m  1500 kg
    P      truck  6.350 m  7.250 m  1500 kg
    P      truck  7.250 m  8.000 m  1500 kg
    P      truck  2.000 m  2.600 m  1500 kg

    Vehicle  Axle group       At      Load     Limit
    truck    steer       1.000 m  12028 kg  11000 kg  OVER by 1028 kg
    truck    drive       6.800 m   7972 kg  12000 kg  4028 kg to spare
    Total                         20000 kg

    Vehicles 8000 kg + cargo 12000 kg = 20000 kg

    Overload: steer on truck is 1028 kg over.

    Step 1: slide P (now at 2.000 m on truck, drawn on line 3) back by 3.973 m.

    After the plan:

    Cargo  On        From       To   Weight
    P      truck  2.000 m  2.750 m  1500 kg
    P      truck  2.750 m  3.650 m  1500 kg
    P      truck  3.650 m  4.550 m  1500 kg
    P      truck  4.550 m  5.450 m  1500 kg
    P      truck  5.450 m  6.350 m  1500 kg
    P      truck  6.350 m  7.250 m  1500 kg
    P      truck  7.250 m  8.000 m  1500 kg
    P      truck  5.973 m  6.573 m  1500 kg

    Vehicle  Axle group       At      Load     Limit
    truck    steer       1.000 m  11000 kg  11000 kg  0 kg to spare
    truck    drive       6.800 m   9000 kg  12000 kg  3000 kg to spare
    Total                         20000 kg

    Vehicles 8000 kg + cargo 12000 kg = 20000 kg

    Every axle group is within its limit.

    """
  expect run_axles(sketch, "--plan") == CommandResult { exit_code: 1, stdout }
}
