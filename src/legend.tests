import ./testing/reading { refusal }

fn legend_of(lines: [Str]) -> Legend {
  var legend = Legend {}
  for row, line in lines { _ = legend.read_line(line, row) }
  legend
}

test "each limit belongs to the vehicle above it" {
  legend = legend_of([
    "vehicle prime mover: 9 t",
    "  limit steer: 6500 kg",
    "  limit drive: 16.5 t",
    "vehicle trailer 1 : 6000kg",
    "  limit tri: 20 t",
  ])
  expect legend.vehicles.map(listed => "{listed.label.name}={listed.label.weight}")
    == ["prime mover=9000", "trailer 1=6000"]
  expect legend.vehicles.map(listed => listed.limits.map(limit => Int(limit.weight)))
    == [[6500, 16_500], [20_000]]
}

test "cargo is listed by name" {
  expect legend_of(["cargo pallet 2: 500 kg"]).cargo.get(key_of("pallet 2"))?.weight == 500
}

test "other lines are left for the drawing" {
  var legend = Legend {}
  expect not legend.read_line(each("", "  [cargo A: 5 kg]", "vehicles"), 0)
}

test "a line that can't be read is refused" {
  expect refusal(() => legend_of([each("vehicle", "vehicle truck 9 t", "vehicle : 9 t")]))
    .starts_with("line 1, column 1: expected a name, a colon and a weight")
  expect refusal(() => legend_of(["", "  cargo A: 12 500 kg"]))
    .starts_with("line 2, column 3: expected a weight")
  expect refusal(() => legend_of(["cargo A: 12.500 kg"]))
    == "line 1, column 1: the point could be taken as one between thousands, "
      + "so write whole kilograms with no point, as in 18000 kg or 18 kg"
  expect refusal(() => legend_of(["limit steer: 6 t"]))
    == "line 1, column 1: a limit goes below its vehicle's line"
  expect refusal(() => legend_of(["cargo A: 1 t", "cargo A: 2 t"]))
    == "line 2, column 1: A already has a cargo line"
}

test "a fixed line has to have a name of its own" {
  expect refusal(() => legend_of(["", each("  fixed", "  fixed  ", "  fixed \u{200b}")]))
    == "line 2, column 3: expected an item's name, as in fixed crane"
  expect refusal(() => legend_of([
    "fixed big crane",
    each("fixed big crane", "fixed  big cra\u{200b}ne "),
  ])) == "line 2, column 1: big crane already has a fixed line"
  expect refusal(() => legend_of(["fixed A", "cargo A: 1 t", "fixed B"])) == "accepted"
}
