// Sketches whose parts don't make a train, and the reason and the place that each is refused with.
import ./mistakes { Mistake }
import ./sketch { read_train }
import ./testing/reading { refusal, refusal_after }

test "frames, wheels and cargo have to match the legend" {
  expect refusal_after("cargo A", "vehicle spare: 1 t\ncargo A")
    == "line 18, column 1: the sketch has 4 frames but 5 vehicle lines"
  expect refusal_after("vehicle rear: 5 t", "")
    == "line 3, column 30: the sketch has 4 frames but 3 vehicle lines"
  expect refusal_after("O-O-O", "O-O O") == "line 12, column 1: lead has 2 axle groups but 1 limit"
  expect refusal_after("cargo A", "cargo B: 1 t\ncargo A")
    == "line 18, column 1: the drawing has no [B]"
  expect refusal_after("cargo A: 900 kg", "")
    .starts_with("line 2, column 32: expected a name, a colon")
}

test "a vehicle has to stand on supports that statics can solve" {
  three_groups = "#####\nO O O\n|4m |\nvehicle a: 1 t\n" + "limit b: 1 t\n".repeat(3)
  expect read_train(three_groups) fails Mistake {
    reason: "a has to stand on two axle groups, one behind the other",
    ..,
  }

  wheels_ahead_of_kingpin = """
      ====
      O  V
    ######
    O    O
    |5 m |
    vehicle truck: 1 t
      limit steer: 1 t
      limit drive: 1 t
    vehicle semi: 1 t
      limit single: 1 t
    """
  expect read_train(wheels_ahead_of_kingpin) fails Mistake {
    reason: "semi has to stand on its V and one axle group behind that",
    ..,
  }
}

test "a towed vehicle on three supports, or on two at one place, is refused" {
  (drawing, group_count, needed) = each(
    ("   ######\n   V\n####\nO  O  O O", 2, "its V and one axle group behind that"),
    ("###-#####\nO O O O O", 3, "one axle group, or two with one behind the other"),
    ("###-#####\nO O   O\n      O", 2, "one axle group, or two with one behind the other"),
  )
  legend = "vehicle truck: 1 t\nlimit steer: 1 t\nlimit drive: 1 t\nvehicle trailer: 1 t\n"
    + "limit wheels: 1 t\n".repeat(group_count)
  expect refusal(() => read_train("{drawing}\n|  8 m  |\n{legend}"))
    .ends_with("trailer has to stand on {needed}")
}

test "two supports that are measured to be at one place are refused" {
  legend = "vehicle truck: 1 t\nlimit steer: 1 t\nlimit drive: 1 t\n"
  expect read_train("########\nO O\n| 1 mm |\n{legend}") fails Mistake {
    reason: "truck has to stand on two axle groups, one behind the other",
    ..,
  }

  wheels_at_kingpin = """
       ====
       V O
    ####
    O O
    |3m|1mm  |
    """
  expect read_train(
    "{wheels_at_kingpin}\n{legend}vehicle semi: 1 t\nlimit single: 1 t"
  ) fails Mistake { reason: "semi has to stand on its V and one axle group behind that", .. }
}

test "wheels have to be under one vehicle" {
  expect refusal_after("O-O-O       O", "O-O-O  O     ")
    == "line 6, column 26: these wheels have to be under one vehicle's frame"
  expect refusal_after("O      OO", "O-------O")
    == "line 6, column 31: these wheels have to be under one vehicle's frame"
}

test "cargo has to stand wholly on a deck" {
  expect refusal_after("[hay: 5 t]    ", "    [hay: 5 t]")
    == "line 2, column 15: all of hay has to stand on a deck (===) with no trailer over it"
  expect refusal_after("; A truck,", "           [A]\n;")
    .contains("all of A has to stand on a deck")
}

test "cargo that's shorter than a millimeter is refused" {
  expect refusal_after("- 20 m -", "- 1 mm -")
    == "line 2, column 11: the dimensions give hay no length"
}

test "other slips are refused too" {
  expect refusal_after("##*##", "#**##") == "line 5, column 3: this vehicle already has a *"
  expect refusal_after("/_|    V", "/_|\tV").starts_with("line 4, column 4: use spaces here")
  expect refusal_after("---------------->|", "-------------->|")
    == "line 3, column 40: the dimension lines have to reach this far"
  expect read_train("|1m|") fails Mistake { place: none, .. }
}
