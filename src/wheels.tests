// These draw a truck and a semi-trailer whose three axle groups may have ticks under any of their
// columns, at any distances:
//
//                              ###########
//                              V
//     ##########################
//               O----O   OO     O-------O
import ./sketch { read_train }

type Dashes = Int where 0 <= it <= 7
type Millimeters = Int where 2 <= it <= 900

// Every column has a true position, `steps` behind the one before, but only some have ticks.
data Wheels { dashes: Dashes, steps: [Millimeters; 10], has_tick: [Bool; 10] }

const nose = 10  // This leaves room to write a dimension that starts at column 0.
const tail = 40

fn Wheels.last(self) -> Int { @dashes + 1 }

fn dimension(column: Int, position: Int) -> Text { "|{position} mm".pad_end(column) + "|\n" }

// Returns the sketch, and the true position of each column from the nose on.
fn draw(groups: [Wheels; 3]) -> (Text, List<Int>) {
  var wheels = " ".repeat(nose), dimensions = "", positions = List<Int>(), position = 1000
  for group in groups {
    wheels += "O{"-".repeat(group.dashes)}O".pad_end(10)
    for at, step in group.steps {
      position += step
      if group.has_tick[at] { dimensions += dimension(nose + positions.size, position) }
      positions.push(position)
    }
  }

  frames = "{" ".repeat(29)}{"#".repeat(11)}\n{" ".repeat(29)}V\n{"#".repeat(30)}"
  legend = "vehicle truck: 1 t\nlimit steer: 9 t\nlimit drive: 9 t\n"
    + "vehicle semi: 1 t\nlimit tandem: 9 t"
  ("{frames}\n{wheels}\n{dimensions}{dimension(tail, position + 1000)}{legend}", positions)
}

test "a group with both outer axles measured acts halfway between them" (drawn: [Wheels; 3]) {
  at = each(0..3)
  var groups = drawn
  last = groups[at].last()
  groups[at].has_tick[0] = true
  groups[at].has_tick[last] = true

  (sketch, positions) = draw(groups)
  center = read_train(sketch).vehicles.flat_map(vehicle => copy vehicle.groups)[at].center
  (ahead, behind) = (center - positions[10 * at], positions[10 * at + last] - center)
  expect ahead - behind is 0 | 1
}

test "any other group acts at a tick in its middle column" (drawn: [Wheels; 3]) {
  (at, dashes) = (each(0..3), each(1, 7))
  var groups = drawn
  groups[at].dashes = dashes
  last = groups[at].last()
  groups[at].has_tick[each(0, last)] = false
  groups[at].has_tick[last / 2] = true

  (sketch, positions) = draw(groups)
  center = read_train(sketch).vehicles.flat_map(vehicle => copy vehicle.groups)[at].center
  expect center == positions[10 * at + last / 2]
}
