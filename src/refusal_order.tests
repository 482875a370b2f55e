// A sketch with several mistakes is refused for the one that's looked for first.
import ./sketch { read_train }
import ./testing/drafting { paint }
import ./testing/reading { refusal }

// The blank lines leave room for mistakes. The truck has a low beam, which stops short of the dog's
// wheels.
const truck_and_dog = """
      [P]
   ###=======-###########
   # O     O    O      O
   ############
   |<------ 21 m ------>|

  vehicle truck: 7 t
    limit front: 7 t
    limit drive: 9 t
  vehicle dog: 3 t
    limit front: 9 t
    limit rear: 9 t




  cargo P: 1 t
  """

// Each stroke is a row, a column, and what's written over the sketch there.
data Slip { strokes: List<(Int, Int, Text)>, complaint: Text }

fn slip(strokes: [(Int, Int, Text)], complaint: Str) -> Slip {
  Slip { strokes: copy strokes, complaint }
}

// These are in the order that they're looked for.
const slips: List<Slip> = [
  slip([(8, 8, "steer")], "line 9, column 3: list the limits from the front"),
  slip([(9, 16, "on")], "line 10, column 1: expected a weight"),
  slip([(0, 20, "?")], "line 1, column 21: \"?\" means nothing"),
  slip([(5, 1, "|<------ 20 m ------>|")], "line 6, column 2: this says 20000 mm"),
  slip([(15, 0, "vehicle X: 1 t")], "line 16, column 1: the sketch has 2 frames but 3"),
  slip([(0, 15, "V")], "line 1, column 16: a V needs a trailer"),
  slip([(14, 0, "cargo Q: 1 t")], "line 15, column 1: the drawing has no [Q]"),
  slip([(13, 0, "fixed Q")], "line 14, column 1: the drawing has no item named Q"),
  slip([(2, 7, "O")], "line 7, column 1: truck has 3 axle groups but 2"),
  slip([(2, 4, "O")], "line 3, column 4: truck has more axles in its front group"),
  slip([(1, 0, "#")], "line 2, column 1: the dimension lines have to reach"),
  slip([(1, 11, " ")], "line 2, column 13: dog needs a coupling"),
  slip([(10, 0, ";")], "line 10, column 1: dog has"),
  slip([(1, 23, "##"), (2, 22, "-O")], "line 3, column 24: the dimension lines have to reach"),
  slip([(2, 17, "O"), (12, 0, "limit third: 9 t")], "line 2, column 13: dog has to stand on"),
  slip([(3, 13, "##")], "line 3, column 15: these wheels are over another vehicle"),
  slip([(1, 23, "##")], "line 2, column 25: the dimension lines have to reach"),
]

fn refusal_with(made: [Slip]) -> Text {
  var rows = truck_and_dog.lines().map(line => "{line}")
  for (row, column, symbols) in made.flat_map(one => one.strokes) {
    paint(edit rows[row], column, symbols)
  }

  refusal(() => read_train(rows.join("\n")))
}

test "of any two mistakes, the one that's looked for first is reported" {
  expect refusal_with([]) == "accepted"
  first = each(0..slips.size)
  for other in slips[first..] {
    expect refusal_with([slips[first], other]).starts_with(slips[first].complaint)
  }
}
