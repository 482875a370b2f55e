// What a sketch is read as. Those that are refused are in refusals.tests.
import ./testing/samples { train_to_scale }
import ./testing/sketcher { Layout, Stretch, sketch_of }

test "each vehicle gets its coupling, its center and its wheels" {
  vehicles = read_train(train_to_scale).vehicles
  expect vehicles.map(vehicle => vehicle.coupling)
    == [:leading, :carrying(3500), :pulling_only, :carrying(15_000)]
  expect vehicles.map(vehicle => Int(vehicle.center)) == [1000, 7250, 15_000, 16_000]
  expect vehicles.flat_map(vehicle => vehicle.groups.map(g => "{g.name} {g.limit} at {g.center}"))
    == [
      "steer 6000 at 500",
      "drive 16000 at 3500",
      "tri 20000 at 10000",
      "single 9000 at 15000",
      "tandem 16000 at 18750",
    ]
}

test "an axle group runs from its first axle to its last" {
  groups = read_train(train_to_scale).vehicles.flat_map(vehicle => copy vehicle.groups)
  expect groups.map(group => (Int(group.span.from), Int(group.span.to)))
    == [(500, 500), (3000, 4000), (9000, 11_000), (15_000, 15_000), (18_500, 19_000)]
}

test "a train is read just as it was drawn" (
  truck: Layout,
  towed: [Layout?; 3],
  scales: [Stretch; 5],
) {
  drawn = sketch_of(truck, towed, scales)
  expect read_train(drawn.text) == drawn.train
}

test "each item gets its weight, its place and its deck" {
  vehicles = read_train(train_to_scale).vehicles
  lead_deck = Deck { level: 2, span: Span { from: 3000, to: 11_000 } }
  rear_deck = Deck { level: 2, span: Span { from: 14_500, to: 19_500 } }
  expect vehicles[1].cargo
    == [Item { name: "hay", weight: 5000, span: Span { from: 5000, to: 9500 }, deck: lead_deck }]
  expect vehicles[3].cargo
    == [Item { name: "A", weight: 900, span: Span { from: 15_500, to: 16_500 }, deck: rear_deck }]
}

test "a row that starts with a sloping windshield keeps its cargo" {
  expect read_train(train_to_scale.replace("          [hay", " //       [hay"))
    == read_train(train_to_scale)
}
