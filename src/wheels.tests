// Where an axle group acts. The generated sketches have a truck and a semi-trailer, whose three
// groups may have ticks under any of their columns, at any distances:
//
//                              ###########
//                              V
//     ##########################
//               O----O   OO     O-------O
import server/scenarios { CommandResult }
import ./main { run_axles }
import ./sketch { read_train }

type Dashes = Int where 0 <= it <= 7
type Millimeters = Int where 2 <= it <= 900

// Every column has a true position, `steps` behind the one before, but only some have ticks.
data Wheels { dashes: Dashes, steps: [Millimeters; 10], has_tick: [Bool; 10] }

const nose = 10  // This leaves room to write a dimension that starts at column 0.
const tail = 40

fn Wheels.last(self) -> Int { @dashes + 1 }

fn dimension(column: Int, position: Int) -> Text { "|{position} mm".pad_end(column) + "|\n" }

// Returns the sketch, and the true position of each column from the nose on.
fn draw(groups: [Wheels; 3]) -> (Text, List<Int>) {
  var wheels = " ".repeat(nose), dimensions = "", positions = List<Int>(), position = 1000
  for group in groups {
    wheels += "O{"-".repeat(group.dashes)}O".pad_end(10)
    for at, step in group.steps {
      position += step
      if group.has_tick[at] { dimensions += dimension(nose + positions.size, position) }
      positions.push(position)
    }
  }

  frames = "{" ".repeat(29)}{"#".repeat(11)}\n{" ".repeat(29)}V\n{"#".repeat(30)}"
  legend = "vehicle truck: 1 t\nlimit steer: 9 t\nlimit drive: 9 t\n"
    + "vehicle semi: 1 t\nlimit tandem: 9 t"
  ("{frames}\n{wheels}\n{dimensions}{dimension(tail, position + 1000)}{legend}", positions)
}

test "a group with both outer axles measured acts halfway between them" (drawn: [Wheels; 3]) {
  at = each(0..3)
  var groups = drawn
  last = groups[at].last()
  groups[at].has_tick[0] = true
  groups[at].has_tick[last] = true

  (sketch, positions) = draw(groups)
  center = read_train(sketch).vehicles.flat_map(vehicle => copy vehicle.groups)[at].center
  (ahead, behind) = (center - positions[10 * at], positions[10 * at + last] - center)
  expect ahead - behind is 0 | 1
}

test "any other group acts at a tick in its middle column" (drawn: [Wheels; 3]) {
  (at, dashes) = (each(0..3), each(1, 7))
  var groups = drawn
  groups[at].dashes = dashes
  last = groups[at].last()
  groups[at].has_tick[each(0, last)] = false
  groups[at].has_tick[last / 2] = true

  (sketch, positions) = draw(groups)
  center = read_train(sketch).vehicles.flat_map(vehicle => copy vehicle.groups)[at].center
  expect center == positions[10 * at + last / 2]
}

test "a tick for cargo between two measured axles doesn't move their group" with scenarios {
  sketch = """
               [steel: 16 t]
    #####*==========================
       O            O-----------O
    |1m|<--- 4 m -->|<- 1.4 m ->|1m|
       |<-3m ->|<- 2.3 m ->|
    vehicle truck: 7 t
      limit steer: 9 t
      limit drive: 15 t
    """
  stdout = """
    Cargo  On        From       To    Weight
    steel  truck  4.000 m  6.300 m  16000 kg

    Vehicle  Axle group       At      Load     Limit
    truck    steer       1.000 m   7755 kg   9000 kg  1245 kg to spare
    truck    drive       5.700 m  15245 kg  15000 kg  OVER by 245 kg
    Total                         23000 kg

    Vehicles 7000 kg + cargo 16000 kg = 23000 kg

    Overload: drive on truck is 245 kg over.

    Slide steel (now at 4.000 m on truck) forward by between 0.072 m and 0.365 m.
    After sliding it 0.072 m:

    Vehicle  Axle group       At      Load     Limit
    truck    steer       1.000 m   8000 kg   9000 kg  1000 kg to spare
    truck    drive       5.700 m  15000 kg  15000 kg  0 kg to spare
    Total                         23000 kg

    Every axle group is within its limit.

    """
  expect run_axles(sketch) == CommandResult { exit_code: 1, stdout }
}

test "a kingpin's tick in a measured group's middle column doesn't move it" with scenarios {
  sketch = """
                             [steel: 20 t]
                     ===================================
                       V
    #####*####################
       O          O---------O                    O-O-O
    |1m|<- 3.2m ->|40cm|
                  |1601 mm  |<------ 7.2 m ------->|1.5m|
    vehicle prime mover: 8 t
      limit steer: 6500 kg
      limit drive: 17 t
    vehicle trailer: 6 t
      limit tri-axle: 20 t
    """
  stdout = """
    Cargo  On          From       To    Weight
    steel  trailer  6.114 m  9.871 m  20000 kg

    Coupling                           At  Passes on
    trailer rests on prime mover  4.600 m   14553 kg

    Vehicle      Axle group        At      Load     Limit
    prime mover  steer        1.000 m   8295 kg   6500 kg  OVER by 1795 kg
    prime mover  drive        5.001 m  14258 kg  17000 kg  2742 kg to spare
    trailer      tri-axle    13.001 m  11447 kg  20000 kg  8553 kg to spare
    Total                              34000 kg

    Vehicles 14000 kg + cargo 20000 kg = 34000 kg

    Overload: steer on prime mover is 1795 kg over.

    No slide of one item safely cures an overload.

    """
  expect run_axles(sketch) == CommandResult { exit_code: 1, stdout }
}

test "a group with a tick under just one outer axle acts at its middle column" with scenarios {
  sketch = """
                [sand: 14 t]
    #######*=========================
       O-O             O-------O
    |2m |<--- 4.2 m -->|<-- 3.3 m ->|
        |<----- 4.7 m ---->|
    vehicle truck: 10 t
      limit Twin Steer: 11 t
      limit drive and rear steer: 17 t
    """
  stdout = """
    Cargo  On        From       To    Weight
    sand   truck  4.240 m  6.700 m  14000 kg

    Vehicle  Axle group                 At      Load     Limit
    truck    Twin Steer            2.000 m  11877 kg  11000 kg  OVER by 877 kg
    truck    drive and rear steer  6.700 m  12123 kg  17000 kg  4877 kg to spare
    Total                                   24000 kg

    Vehicles 10000 kg + cargo 14000 kg = 24000 kg

    Overload: Twin Steer on truck is 877 kg over.

    Slide sand (now at 4.240 m on truck) back by between 0.295 m and 1.637 m.
    After sliding it 0.295 m:

    Vehicle  Axle group                 At      Load     Limit
    truck    Twin Steer            2.000 m  10998 kg  11000 kg  2 kg to spare
    truck    drive and rear steer  6.700 m  13002 kg  17000 kg  3998 kg to spare
    Total                                   24000 kg

    Every axle group is within its limit.

    """
  expect run_axles(sketch) == CommandResult { exit_code: 1, stdout }
}
