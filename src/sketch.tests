import ./testing/reading { refusal, refusal_after }
import ./testing/samples { train_to_scale }
import ./testing/sketcher { Layout, Stretch, sketch_of }

test "each vehicle gets its coupling, its center and its wheels" {
  vehicles = read_train(train_to_scale).vehicles
  expect vehicles.map(vehicle => vehicle.coupling)
    == [:leading, :carrying(3500), :pulling_only, :carrying(15_000)]
  expect vehicles.map(vehicle => Int(vehicle.center)) == [1000, 7250, 15_000, 16_000]
  expect vehicles.flat_map(vehicle => vehicle.groups.map(g => "{g.name} {g.limit} at {g.center}"))
    == [
      "steer 6000 at 500",
      "drive 16000 at 3500",
      "tri 20000 at 10000",
      "single 9000 at 15000",
      "tandem 16000 at 18750",
    ]
}

test "an axle group runs from its first axle to its last" {
  groups = read_train(train_to_scale).vehicles.flat_map(vehicle => copy vehicle.groups)
  expect groups.map(group => (Int(group.span.from), Int(group.span.to)))
    == [(500, 500), (3000, 4000), (9000, 11_000), (15_000, 15_000), (18_500, 19_000)]
}

test "a train is read just as it was drawn" (
  truck: Layout,
  towed: [Layout?; 3],
  scales: [Stretch; 5],
) {
  drawn = sketch_of(truck, towed, scales)
  expect read_train(drawn.text) == drawn.train
}

test "each item gets its weight, its place and its deck" {
  vehicles = read_train(train_to_scale).vehicles
  lead_deck = Deck { level: 2, span: Span { from: 3000, to: 11_000 } }
  rear_deck = Deck { level: 2, span: Span { from: 14_500, to: 19_500 } }
  expect vehicles[1].cargo
    == [Item { name: "hay", weight: 5000, span: Span { from: 5000, to: 9500 }, deck: lead_deck }]
  expect vehicles[3].cargo
    == [Item { name: "A", weight: 900, span: Span { from: 15_500, to: 16_500 }, deck: rear_deck }]
}

fn fixed_names(sketch: Str) -> List<Text> {
  cargo = read_train(sketch).vehicles.flat_map(vehicle => vehicle.cargo)
  cargo.filter(item => item.is_fixed).map(item => item.name)
}

test "a fixed line may go anywhere, and fixes every item of that name" {
  var lines = train_to_scale.replace("    [hay", "[A] [hay").lines()
  lines.insert(each(0, 1, 7, 10, 18), "fixed A")
  expect fixed_names(lines.join("\n")) == ["A", "A"]
  expect fixed_names("{train_to_scale}\nfixed hay") == ["hay"]
}

test "a fixed line has to name an item that's drawn" {
  name = each("lathe", "Hay", "hay: 5 t", "dolly")
  expect refusal_after("cargo A", " fixed {name}\ncargo A")
    == "line 18, column 2: the drawing has no item named {name}"
}

test "a row that starts with a sloping windshield keeps its cargo" {
  expect read_train(train_to_scale.replace("          [hay", " //       [hay"))
    == read_train(train_to_scale)
}

test "frames, wheels and cargo have to match the legend" {
  expect refusal_after("cargo A", "vehicle spare: 1 t\ncargo A")
    == "line 18, column 1: the sketch has 4 frames but 5 vehicle lines"
  expect refusal_after("vehicle rear: 5 t", "")
    == "line 3, column 30: the sketch has 4 frames but 3 vehicle lines"
  expect refusal_after("O-O-O", "O-O O") == "line 12, column 1: lead has 2 axle groups but 1 limit"
  expect refusal_after("cargo A", "cargo B: 1 t\ncargo A")
    == "line 18, column 1: the drawing has no [B]"
  expect refusal_after("cargo A: 900 kg", "")
    .starts_with("line 2, column 32: expected a name, a colon")
}

test "a vehicle has to stand on supports that statics can solve" {
  three_groups = "#####\nO O O\n|4m |\nvehicle a: 1 t\n" + "limit b: 1 t\n".repeat(3)
  expect read_train(three_groups) fails Mistake {
    reason: "a has to stand on two axle groups, one behind the other",
    ..,
  }

  wheels_ahead_of_kingpin = """
      ====
      O  V
    ######
    O    O
    |5 m |
    vehicle truck: 1 t
      limit steer: 1 t
      limit drive: 1 t
    vehicle semi: 1 t
      limit single: 1 t
    """
  expect read_train(wheels_ahead_of_kingpin) fails Mistake {
    reason: "semi has to stand on its V and one axle group behind that",
    ..,
  }
}

test "a towed vehicle on three supports, or on two at one place, is refused" {
  (drawing, group_count, needed) = each(
    ("   ######\n   V\n####\nO  O  O O", 2, "its V and one axle group behind that"),
    ("###-#####\nO O O O O", 3, "one axle group, or two with one behind the other"),
    ("###-#####\nO O   O\n      O", 2, "one axle group, or two with one behind the other"),
  )
  legend = "vehicle truck: 1 t\nlimit steer: 1 t\nlimit drive: 1 t\nvehicle trailer: 1 t\n"
    + "limit wheels: 1 t\n".repeat(group_count)
  expect refusal(() => read_train("{drawing}\n|  8 m  |\n{legend}"))
    .ends_with("trailer has to stand on {needed}")
}

test "two supports that are measured to be at one place are refused" {
  legend = "vehicle truck: 1 t\nlimit steer: 1 t\nlimit drive: 1 t\n"
  expect read_train("########\nO O\n| 1 mm |\n{legend}") fails Mistake {
    reason: "truck has to stand on two axle groups, one behind the other",
    ..,
  }

  wheels_at_kingpin = """
       ====
       V O
    ####
    O O
    |3m|1mm  |
    """
  expect read_train(
    "{wheels_at_kingpin}\n{legend}vehicle semi: 1 t\nlimit single: 1 t"
  ) fails Mistake { reason: "semi has to stand on its V and one axle group behind that", .. }
}

test "wheels have to be under one vehicle" {
  expect refusal_after("O-O-O       O", "O-O-O  O     ")
    == "line 6, column 26: these wheels have to be under one vehicle's frame"
  expect refusal_after("O      OO", "O-------O")
    == "line 6, column 31: these wheels have to be under one vehicle's frame"
}

test "cargo has to stand wholly on a deck" {
  expect refusal_after("[hay: 5 t]    ", "    [hay: 5 t]")
    == "line 2, column 15: all of hay has to stand on a deck (===) with no trailer over it"
  expect refusal_after("; A truck,", "           [A]\n;")
    .contains("all of A has to stand on a deck")
}

test "cargo that's shorter than a millimeter is refused" {
  expect refusal_after("- 20 m -", "- 1 mm -")
    == "line 2, column 11: the dimensions give hay no length"
}

test "other slips are refused too" {
  expect refusal_after("##*##", "#**##") == "line 5, column 3: this vehicle already has a *"
  expect refusal_after("/_|    V", "/_|\tV").starts_with("line 4, column 4: use spaces here")
  expect refusal_after("---------------->|", "-------------->|")
    == "line 3, column 40: the dimension lines have to reach this far"
  expect read_train("|1m|") fails Mistake { place: none, .. }
}
