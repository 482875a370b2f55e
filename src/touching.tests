// Where items that touch meet, and that neither slides into the other. The generated trucks are
// tightly loaded on two decks, and have ticks under some of the brackets.
import server/scenarios { CommandResult }
import ./advice { suggest }
import ./main { run_axles }
import ./mistakes { Mistake }
import ./places { Place }
import ./sketch { read_train }
import ./testing/builders { loads_of }
import ./testing/drafting { Tick, halfway }
import ./testing/reading { item_ends }
import ./testing/samples { flatbed }

type Blanks = Int where 0 <= it <= 2
type Kilograms = Int where 100 <= it <= 5000
type Stretch = Int where 1 <= it <= 900

// A bracket's tick, if it has one, is this many millimeters behind the tick before it, and 10 more
// for each column between them. So every stretch has its own scale.
data Parcel {
  is_tight: Bool,
  blanks: Blanks,
  padding: Blanks,
  weight: Kilograms,
  front_tick: Stretch?,
  rear_tick: Stretch?,
}

data Brackets { row: Int, first: Int, last: Int }

// The items are in reading order, as a vehicle's cargo is.
data Drawn { text: Text, items: List<Brackets>, ticks: List<Tick> }

const cab_columns = 12
const tail_column = 50

fn draw(decks: [[Parcel; 4]; 2]) -> Drawn {
  var text = "", legend = "vehicle truck: 8 t\nlimit steer: 90 t\nlimit drive: 90 t\n"
  var items = List<Brackets>(), stretches = Map.of_pairs([(tail_column, 500)])
  for row, parcels in decks {
    var line = " ".repeat(cab_columns)
    for parcel in parcels {
      if not parcel.is_tight { line += " ".repeat(parcel.blanks) }
      first = line.size
      line += "[{items.size}{" ".repeat(parcel.padding)}]"
      legend += "cargo {items.size}: {parcel.weight} kg\n"
      items.push(Brackets { row, first, last: line.size - 1 })
      if parcel.front_tick is some(stretch) { stretches[first] = stretch }
      if parcel.rear_tick is some(stretch) { stretches[line.size - 1] = stretch }
    }

    text += "{line.pad_end(tail_column)}#\n"
    text += "{"#".repeat(cab_columns).pad_end(tail_column, '=')}#\n"
  }

  text += "{"O".pad_end(tail_column)}O\n"
  var ticks: List<Tick> = [Tick { column: 0, position: 0 }]
  for column in stretches.keys().sorted() {
    previous = ticks[ticks.size - 1]
    position = previous.position + 10 * (column - previous.column) + stretches[column]
    ticks.push(Tick { column, position })
    text += "{"|{position} mm".pad_end(column)}|\n"
  }

  Drawn { text: text + legend, items, ticks }
}

fn Drawn.has_tick(self, column: Int) -> Bool { @ticks.any(tick => tick.column == column) }

// Whether the rear item's [ directly follows the front one's ], with no gap measured between them.
fn Drawn.touches(self, front: Brackets, rear: Brackets) -> Bool {
  front.row == rear.row
    and front.last + 1 == rear.first
    and not (@has_tick(front.last) and @has_tick(rear.first))
}

test "items that touch meet, and other brackets stay put" (decks: [[Parcel; 4]; 2]) {
  drawn = draw(decks)
  var expected = drawn.items.map(item => {
    (halfway(drawn.ticks, item.first, item.first), halfway(drawn.ticks, item.last, item.last))
  })

  for at in 1..drawn.items.size {
    (front, rear) = (drawn.items[at - 1], drawn.items[at])
    if not drawn.touches(front, rear) { continue }
    tick = drawn.ticks.first_where(tick => tick.column == front.last or tick.column == rear.first)
    meeting = tick?.position else halfway(drawn.ticks, front.last, rear.first)
    expected[at - 1].1 = meeting
    expected[at].0 = meeting
  }

  expect item_ends(drawn.text) == expected
}

// With a group just a kilogram over, almost any room that an item is thought to have gets used.
test "no item is slid toward one that it's drawn touching" (decks: [[Parcel; 4]; 2]) {
  drawn = draw(decks)
  var train = read_train(drawn.text)
  before = loads_of(train)
  overloaded = each(0, 1)
  train.vehicles[0].groups[overloaded].limit = before[0].axles[overloaded] - 1

  found = suggest(train, before) else return
  for slide in [found.shortest.slide, found.farthest.slide] {
    item = drawn.items[slide.item]
    expect not drawn.items.any(other => {
      if slide.offset > 0 { drawn.touches(item, other) } else { drawn.touches(other, item) }
    })
  }
}

test "a bar that measures nothing isn't a tick for items that touch" {
  expect item_ends(flatbed("   [P][P]", "|  1100 mm |\n|4cm||")) == [(30, 267), (267, 646)]
}

test "a bracket beside an outline stays at its own column" {
  expect item_ends(flatbed("  |[P]|", "|  1100 mm |")) == [(300, 500)]
}

test "an item's length is judged once it meets those that it touches" {
  // Columns 0 and 2 both round to 0 mm, and the meeting at column 2.5 to 1 mm.
  expect item_ends(flatbed("[P][   P   ]", "|2mm      |\n|   3 mm   |")) == [(0, 1), (1, 3)]
  expect item_ends(flatbed("[P][   P   ]", "|   2 mm   |")) fails Mistake {
    reason: "the dimensions give P no length",
    ..,
  }
}

test "a ] that's out of reach is refused at its own column, even if it touches" {
  expect item_ends(flatbed("   [P][P]", "|1m|")) fails Mistake {
    place: some(Place { row: 0, column: 5 }),
    ..,
  }
}

test "items that touch meet halfway, and neither is slid into the other" with scenarios {
  sketch = """
     ___      [hay: 2 t][steel: 8 t]
    /_| |     ======================
    #####*##########################
       O                     O-O
    |1m|<-1m->|<---- 6.3 m ------->|
    vehicle truck: 8 t
      limit steer: 8950 kg
      limit drive: 9700 kg
    """
  stdout = """
    Cargo  On        From       To   Weight
    hay    truck  2.000 m  4.850 m  2000 kg
    steel  truck  4.850 m  8.300 m  8000 kg

    Vehicle  Axle group       At      Load    Limit
    truck    steer       1.000 m   9080 kg  8950 kg  OVER by 130 kg
    truck    drive       6.800 m   8920 kg  9700 kg  780 kg to spare
    Total                         18000 kg

    Vehicles 8000 kg + cargo 10000 kg = 18000 kg

    Overload: steer on truck is 130 kg over.

    No slide of one item safely cures an overload.

    """
  expect run_axles(sketch) == CommandResult { exit_code: 1, stdout }
}

test "of a row of pallets that touch, only the last can slide back" with scenarios {
  sketch = """
     ___      [P][P][P]
    /_| |     ======================
    #####*##########################
       O                     O-O
    |1m|<-1m->|<---- 6.3 m ------->|
    vehicle truck: 8 t
      limit steer: 10200 kg
      limit drive: 9700 kg
    cargo P: 1500 kg
    """
  stdout = """
    Cargo  On        From       To   Weight
    P      truck  2.000 m  2.750 m  1500 kg
    P      truck  2.750 m  3.650 m  1500 kg
    P      truck  3.650 m  4.400 m  1500 kg

    Vehicle  Axle group       At      Load     Limit
    truck    steer       1.000 m  10399 kg  10200 kg  OVER by 199 kg
    truck    drive       6.800 m   2101 kg   9700 kg  7599 kg to spare
    Total                         12500 kg

    Vehicles 8000 kg + cargo 4500 kg = 12500 kg

    Overload: steer on truck is 199 kg over.

    Slide P (now at 3.650 m on truck) back by between 0.767 m and 3.900 m.
    After sliding it 0.767 m:

    Vehicle  Axle group       At      Load     Limit
    truck    steer       1.000 m  10200 kg  10200 kg  0 kg to spare
    truck    drive       6.800 m   2300 kg   9700 kg  7400 kg to spare
    Total                         12500 kg

    Every axle group is within its limit.

    """
  expect run_axles(sketch) == CommandResult { exit_code: 1, stdout }
}

test "items that touch meet at a tick under the ]" with scenarios {
  sketch = """
     ___      [hay: 2 t][steel: 8 t]
    /_| |     ======================
    #####*##########################
       O                     O-O
    |1m|<-1m->|<---- 6.3 m ------->|
              |<-2.4m->|
    vehicle truck: 8 t
      limit steer: 9500 kg
      limit drive: 9700 kg
    """
  stdout = """
    Cargo  On        From       To   Weight
    hay    truck  2.000 m  4.400 m  2000 kg
    steel  truck  4.400 m  8.300 m  8000 kg

    Vehicle  Axle group       At      Load    Limit
    truck    steer       1.000 m   9280 kg  9500 kg  220 kg to spare
    truck    drive       6.675 m   8720 kg  9700 kg  980 kg to spare
    Total                         18000 kg

    Vehicles 8000 kg + cargo 10000 kg = 18000 kg

    Every axle group is within its limit.

    """
  expect run_axles(sketch) == CommandResult { stdout }
}

test "items that touch meet at a tick under the [" with scenarios {
  sketch = """
     ___      [hay: 2 t][steel: 8 t]
    /_| |     ======================
    #####*##########################
       O                     O-O
    |1m|<-1m->|<---- 6.3 m ------->|
              |<-2.4m-->|
    vehicle truck: 8 t
      limit steer: 9500 kg
      limit drive: 9700 kg
    """
  stdout = """
    Cargo  On        From       To   Weight
    hay    truck  2.000 m  4.400 m  2000 kg
    steel  truck  4.400 m  8.300 m  8000 kg

    Vehicle  Axle group       At      Load    Limit
    truck    steer       1.000 m   9046 kg  9500 kg  454 kg to spare
    truck    drive       6.527 m   8954 kg  9700 kg  746 kg to spare
    Total                         18000 kg

    Vehicles 8000 kg + cargo 10000 kg = 18000 kg

    Every axle group is within its limit.

    """
  expect run_axles(sketch) == CommandResult { stdout }
}

test "ticks under both brackets measure a gap, which an item can slide into" with scenarios {
  sketch = """
     ___      [hay: 2 t][steel: 8 t]
    /_| |     ======================
    #####*##########################
       O                     O-O
    |1m|<-1m->|<---- 6.3 m ------->|
              |<-2.4m->|
                        |<- 3.4m ->|
    vehicle truck: 8 t
      limit steer: 9000 kg
      limit drive: 9700 kg
    """
  stdout = """
    Cargo  On        From       To   Weight
    hay    truck  2.000 m  4.400 m  2000 kg
    steel  truck  4.900 m  8.300 m  8000 kg

    Vehicle  Axle group       At      Load    Limit
    truck    steer       1.000 m   9053 kg  9000 kg  OVER by 53 kg
    truck    drive       6.755 m   8947 kg  9700 kg  753 kg to spare
    Total                         18000 kg

    Vehicles 8000 kg + cargo 10000 kg = 18000 kg

    Overload: steer on truck is 53 kg over.

    Slide hay (now at 2.000 m on truck) back by between 0.153 m and 0.500 m.
    After sliding it 0.153 m:

    Vehicle  Axle group       At      Load    Limit
    truck    steer       1.000 m   9000 kg  9000 kg  0 kg to spare
    truck    drive       6.755 m   9000 kg  9700 kg  700 kg to spare
    Total                         18000 kg

    Every axle group is within its limit.

    """
  expect run_axles(sketch) == CommandResult { exit_code: 1, stdout }
}

test "a blank between two items is a gap" with scenarios {
  sketch = """
     ___      [hay: 2t] [steel: 8 t]
    /_| |     ======================
    #####*##########################
       O                     O-O
    |1m|<-1m->|<---- 6.3 m ------->|
    vehicle truck: 8 t
      limit steer: 8950 kg
      limit drive: 9700 kg
    """
  stdout = """
    Cargo  On        From       To   Weight
    hay    truck  2.000 m  4.400 m  2000 kg
    steel  truck  5.000 m  8.300 m  8000 kg

    Vehicle  Axle group       At      Load    Limit
    truck    steer       1.000 m   9054 kg  8950 kg  OVER by 104 kg
    truck    drive       6.800 m   8946 kg  9700 kg  754 kg to spare
    Total                         18000 kg

    Vehicles 8000 kg + cargo 10000 kg = 18000 kg

    Overload: steer on truck is 104 kg over.

    Slide hay (now at 2.000 m on truck) back by between 0.300 m and 0.600 m.
    After sliding it 0.300 m:

    Vehicle  Axle group       At      Load    Limit
    truck    steer       1.000 m   8950 kg  8950 kg  0 kg to spare
    truck    drive       6.800 m   9050 kg  9700 kg  650 kg to spare
    Total                         18000 kg

    Every axle group is within its limit.

    """
  expect run_axles(sketch) == CommandResult { exit_code: 1, stdout }
}

test "items on different rows don't touch" with scenarios {
  sketch = """
                        [steel: 8t]
                        ===========#
     ___      [hay: 2 t]           #
    /_| |     =====================#
    #####*##########################
       O                     O-O
    |1m|<-1m->|<---- 6.3 m ------->|
    vehicle truck: 8 t
      limit steer: 8950 kg
      limit drive: 9700 kg
    """
  stdout = """
    Cargo  On        From       To   Weight
    steel  truck  5.000 m  8.000 m  8000 kg
    hay    truck  2.000 m  4.700 m  2000 kg

    Vehicle  Axle group       At      Load    Limit
    truck    steer       1.000 m   9209 kg  8950 kg  OVER by 259 kg
    truck    drive       6.800 m   8791 kg  9700 kg  909 kg to spare
    Total                         18000 kg

    Vehicles 8000 kg + cargo 10000 kg = 18000 kg

    Overload: steer on truck is 259 kg over.

    Slide hay (now at 2.000 m on truck) back by between 0.750 m and 2.637 m.
    After sliding it 0.750 m:

    Vehicle  Axle group       At      Load    Limit
    truck    steer       1.000 m   8950 kg  8950 kg  0 kg to spare
    truck    drive       6.800 m   9050 kg  9700 kg  650 kg to spare
    Total                         18000 kg

    Every axle group is within its limit.

    """
  expect run_axles(sketch) == CommandResult { exit_code: 1, stdout }
}
