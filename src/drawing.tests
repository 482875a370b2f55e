import server/scenarios { CommandResult }
import ./main { run_axles }
import ./testing/reading { refusal }

fn parts_of(line: Str) -> List<(Cell, Int, Int)> {
  Drawing([line]).parts.map(part => (part.kind, part.place.column, part.last))
}

fn deck_of(lines: [Str], row: Int, column: Int) -> (Int, Int)? {
  Drawing(lines).deck_around(Place { row, column }).map(deck => (deck.place.column, deck.last))
}

test "wheels that touch or are joined by dashes are one group" {
  expect parts_of("O OO O-O--O") == [(:wheels, 0, 0), (:wheels, 2, 3), (:wheels, 5, 10)]
  expect parts_of("O--") == [(:wheels, 0, 0), (:drawbar, 1, 2)]
}

test "a label's letters aren't parts" {
  expect parts_of("/_| [VOLVO #1][B]") == [(:cargo, 4, 13), (:cargo, 14, 16)]
}

test "columns are counted as a screen shows them" {
  expect parts_of("[鋼材] V") == [(:cargo, 0, 5), (:kingpin, 7, 7)]
  expect parts_of("[ble\u{301}] V") == [(:cargo, 0, 4), (:kingpin, 6, 6)]
  expect Drawing(["[鋼材]"]).parts[0].text == "[鋼材]"
}

test "a frame may step down, and frames are numbered from the front" {
  drawing = Drawing([
    "  ====#   ===",
    "  V   #   V  ",
    "###   ##*##  ",
  ])
  expect drawing.frames.map(frame => (frame.place.column, frame.last))
    == [(0, 2), (2, 10), (10, 12)]
  expect drawing.frame_over(Place { row: 3, column: 10 }) == 1
  expect drawing.frame_over(Place { row: 3, column: 4 }) == 1
  expect drawing.frame_over(Place { row: 3, column: 13 }) is none
}

test "a deck ends at a chassis, a cab or another vehicle's overhang" {
  expect deck_of(["##==*==##=="], 0, 2) == (2, 6)
  expect deck_of(["===*##"], 0, 0) == (0, 2)
  expect deck_of(["##*==="], 0, 5) == (3, 5)
  expect deck_of(["/_| [A]  ", "========="], 1, 4) == (3, 8)
  expect deck_of(["    ======", "      V", "========"], 2, 0) == (0, 3)
  expect deck_of(["##=="], 0, 1) is none
}

test "a bar that's drawn down from a tick ends the deck that it stands on" with scenarios {
  sketch = """
    |1m|<--- 3 m --->|<-2m->|<-2m>|
       |             |      |
       |    [a: 9 t] |      |
    #####*=========================
       O                   O-O
    vehicle truck: 7 t
      limit steer: 9 t
      limit drive: 13 t
    """
  stdout = """
    Cargo  On        From       To   Weight
    a      truck  2.071 m  3.571 m  9000 kg

    Vehicle  Axle group       At      Load     Limit
    truck    steer       1.000 m  12122 kg   9000 kg  OVER by 3122 kg
    truck    drive       6.000 m   3878 kg  13000 kg  9122 kg to spare
    Total                         16000 kg

    Vehicles 7000 kg + cargo 9000 kg = 16000 kg

    Overload: steer on truck is 3122 kg over.

    No slide of one item safely cures an overload.

    """
  expect run_axles(sketch) == CommandResult { exit_code: 1, stdout }
}

test "another vehicle's overhang ends a deck, however high it is" {
  height = each(2..8)
  var lines = List.filled(height + 1, ""[..])
  lines[0] = "    ======"
  lines[height] = "========"
  expect deck_of(lines, height, 0) == (0, 3)
}

test "a vehicle's own upper deck isn't in the way" {
  expect deck_of(["#=====", "#", "#====="], 2, 3) == (1, 5)
}

test "what isn't understood is refused" {
  expect refusal(() => Drawing(["  O 00"])) == "line 1, column 5: \"0\" means nothing in a drawing"
  expect refusal(() => Drawing([each(" [hay", " [hay [A]")])) == "line 1, column 2: this [ has no ]"
}
