// Which vehicle tows which. The generated trains have frames that overhang one another. Each
// semi-trailer is a step higher than the vehicle that carries it:
//
//            ##################
//                        V  O-O
//     ##########----##########
//      O     O           O-O
import server/scenarios
import ./main { refused, run_axles }
import ./sketch { read_train }
import ./testing/drafting { paint }
import ./testing/reading { refusal, refusal_after }
import ./testing/samples { road_train }
import ./train { Coupling }

type Columns = Int where 0 <= it <= 30

// A semi-trailer's nose reaches this many columns ahead of its V.
type Towed = dolly | semi(nose: Columns)

// What the sketch has to be read as. A column is 100 mm.
data Expected { name: Text, coupling: Coupling, middle: Int, groups: List<Int> }
data Drawn { text: Text, vehicles: List<Expected>, is_on_the_road: Bool }

// Without its overhang, a frame is 10 columns long, and has 4 between it and the next.
const pitch = 14
const margin = 30
const width = 140

// A vehicle that carries a semi-trailer is longer at the rear by its number in `tails`.
fn draw(towed: [Towed], tails: [Columns]) -> Drawn {
  var row = 2 * towed.size, rows = List.filled(row + 2, " ".repeat(width))
  var legend = "vehicle truck: 1 t\nlimit steer: 9 t\nlimit drive: 9 t\n"
  paint(edit rows[row], margin, "##########")
  paint(edit rows[row + 1], margin, " O     O")
  var vehicles: List<Expected> = [
    Expected { name: "truck", coupling: :leading, middle: 3450, groups: [3100, 3700] },
  ]

  var last_tail = 0, is_on_the_road = true
  for at, kind in towed {
    start = margin + pitch * (at + 1)
    var first = start, coupling = Coupling.pulling_only
    if kind is :semi(nose) {
      paint(edit rows[row], start - 4, "#".repeat(tails[at]))
      vehicles[at].middle += 50 * tails[at]
      last_tail = max(last_tail, start - 5 + tails[at])

      kingpin = start - 6
      paint(edit rows[row - 1], kingpin, "V")
      row -= 2
      first = kingpin - nose
      coupling = :carrying(100 * kingpin)
    } else {
      paint(edit rows[row], start - 4, "----")
    }

    last = start + 9
    paint(edit rows[row], first, "#".repeat(last - first + 1))
    paint(edit rows[row + 1], start + 5, "O-O")
    if start + 5 <= last_tail { is_on_the_road = false }
    legend += "vehicle v{at}: 1 t\nlimit tandem: 9 t\n"
    middle = 50 * (first + last)
    vehicles.push(Expected { name: "v{at}", coupling, middle, groups: [100 * (start + 6)] })
  }

  dimension = "|{100 * width} mm".pad_end(width) + "|"
  Drawn { text: "{rows.join("\n")}\n{dimension}\n{legend}", vehicles, is_on_the_road }
}

fn expect_read_as_drawn(drawn: Drawn) {
  found = read_train(drawn.text).vehicles.map(vehicle => Expected {
    name: vehicle.name,
    coupling: vehicle.coupling,
    middle: vehicle.center,
    groups: vehicle.groups.map(group => Int(group.center)),
  })

  expect found == drawn.vehicles
}

test "vehicles are in the order that they're towed, whatever overhangs" (towed: [Towed?; 5]) {
  expect_read_as_drawn(draw(towed.filter_map(kind => kind), [0; 5]))
}

test "a train is read just when it's all on the road" (towed: [Towed?; 5], tails: [Columns; 5]) {
  drawn = draw(towed.filter_map(kind => kind), tails)
  if drawn.is_on_the_road {
    expect_read_as_drawn(drawn)
  } else {
    expect refusal(() => read_train(drawn.text)).ends_with("not on the road")
  }
}

test "couplings that don't make one train are refused" {
  // These go round in a ring, join a frame to itself, and put two trailers on one truck.
  (drawing, frame_count, complaint) = each(
    ("###-#\nV   #\n#####", 2, "line 1, column 4: a drawbar has to touch"),
    ("###\nV #\n###", 1, "line 2, column 1: a V needs a trailer"),
    ("# #\nV V\n###", 3, "line 2, column 3: a V needs a trailer"),
  )
  legend = "vehicle v: 1 t\n".repeat(frame_count)
  expect refusal(() => read_train("{drawing}\n|4m |\n{legend}")).starts_with(complaint)
}

test "a coupling has to join one vehicle to the next, once" {
  expect refusal_after("#----#", "#--- #")
    == "line 5, column 25: a drawbar has to touch one vehicle and then the next"
  expect refusal_after("#----#", "#    #")
    == "line 5, column 29: dolly needs a coupling to the vehicle ahead, V or ---"
  expect refusal_after("/_|    V ", "/_|    VV")
    == "line 4, column 9: these two vehicles already have a coupling"
  expect refusal_after("/_|    V", "/_| V   ").starts_with("line 4, column 5: a V needs a trailer")
}

test "a trailer's nose may reach as far forward as its dolly, or farther" with scenarios {
  // The * fixes where the trailer's own weight acts, so a longer nose changes no load.
  nose = each("        =", "       ==", "    =====")
  sketch = road_train.replace(
    "#        ==============================",
    "#{nose}==============*==============",
  )
  run = run_axles(sketch)
  expect run.stderr == ""
  expect run == run_axles(sketch.replace("#{nose}", "#        ="))
}

test "a trailer that rides on the truck's deck is refused" with scenarios {
  // All 20 t are on the truck's wheels, so at least one of its groups is over.
  sketch = """
           [steel: 10 t]
         ================
         V             O
    ######################
    O                    O
    |<------- 10 m ----->|
    vehicle truck: 8 t
      limit steer: 9 t
      limit drive: 9 t
    vehicle semi: 2 t
      limit single: 9 t
    """
  expect run_axles(sketch)
    == refused("line 3, column 20: these wheels are over another vehicle, and not on the road")
}
