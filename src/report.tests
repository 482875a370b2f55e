// These go all the way from a sketch's text to the numbers in its report.
import ./sketch { read_train }
import ./slides { Slide }
import ./testing/builders { Kind, group, item, loads_of, vehicle }
import ./testing/drafting { in_meters, paint }
import ./testing/reading { report_on }
import ./testing/samples { road_train }
import ./testing/sketcher { Drawn, Layout, Stretch, sketch_of }
import ./testing/sliding { follow_advice }
import ./train { AxleGroup, Item }

// Returns the loads in the first table of axle groups, where each group is named "wheels".
fn printed_loads(text: Str) -> List<Int> {
  text.cut_text("Total").0.lines().filter(line => line.contains("wheels")).map(line => {
    line.words().get(4)?.to_int() else panic("the fifth word is the load")
  })
}

type Columns = Int where 0 <= it <= 5
type Kilograms = Int where 0 <= it <= 40_000
type Scale = Int where 1 <= it <= 400
data Flatbed { kind: Kind, tare: Kilograms, cargo: Kilograms, indent: Columns, overhang: Columns }

// Each vehicle is 25 columns long. It has a deck, and then a low tail for the next one's coupling.
fn start_of(flatbeds: [Flatbed], at: Size) -> Int {
  flatbeds[1..at + 1].sum(flatbed => if flatbed.kind is :semi { 23 } else { 27 })
}

fn draw(flatbeds: [Flatbed], millimeters_per_column: Int) -> Text {
  var rows: List<Text> = ["", "", "", "", ""], legend = ""
  for at, flatbed in flatbeds {
    start = start_of(flatbeds, at)
    paint(edit rows[0], start + 3 * flatbed.indent, "[{at}]")
    paint(edit rows[1], start, "=".repeat(20) + "#")
    paint(edit rows[2], start, if flatbed.kind is :semi { "V" } else { "#" })
    paint(edit rows[2], start + 20, "#")
    if flatbed.kind is not :semi and at > 0 { paint(edit rows[3], start - 2, "--#") }
    paint(edit rows[3], start + 20, "#####")
    if flatbed.kind is :dog { paint(edit rows[4], start + 2, "O") }
    paint(edit rows[4], start + 19 - flatbed.overhang, "O-O")
    legend += "vehicle v{at}: {flatbed.tare} kg\ncargo {at}: {flatbed.cargo} kg\n"
    legend += "limit wheels: 20 t\n".repeat(if flatbed.kind is :dog { 2 } else { 1 })
  }

  width = rows[3].size - 1
  dimension = "{width * millimeters_per_column} mm".pad_end(width - 1)
  "{rows.join("\n")}\n|{dimension}|\n{legend}"
}

// Works in columns from each vehicle's own front, so it needs no positions and no scale.
fn model_loads(flatbeds: [Flatbed]) -> List<Int> {
  var loads = List<Int>(), on_tail = 0
  for flatbed in reverse flatbeds {
    weights = [(flatbed.tare, 12), (flatbed.cargo, 3 * flatbed.indent + 1), (on_tail, 23)]
    total = weights.sum(((weight, _)) => weight)
    (front_at, rear_at) = (if flatbed.kind is :dog { 2 } else { 0 }, 20 - flatbed.overhang)
    moment = weights.sum(((weight, at)) => weight * (at - front_at))
    rear = (F64(moment) / F64(rear_at - front_at) + 0.5).floor().to_int() else panic("it's small")
    on_tail = if flatbed.kind is :semi { total - rear } else { 0 }
    own: List<Int> = match flatbed.kind {
      :semi => [rear]
      :dolly => [total]
      :dog => [total - rear, rear]
    }

    loads = own + loads
  }

  loads
}

test "the printed loads match a model, and add up" (
  truck: Flatbed,
  towed: [Flatbed?; 6],
  scale: Scale,
) {
  var flatbeds: List<Flatbed> = [Flatbed { ..truck, kind: :dog }]
  flatbeds.append(towed.filter_map(flatbed => flatbed))
  loads = printed_loads(report_on(draw(flatbeds, scale)))
  expect loads == model_loads(flatbeds)
  expect loads.sum() == flatbeds.sum(flatbed => flatbed.tare + flatbed.cargo)
}

// Returns the lines that aren't blank, with one space between words.
fn plain_lines(text: Str) -> List<Text> {
  text.lines().filter(line => not line.is_blank()).map(line => line.words().list().join(" "))
}

fn expected_measurements(train: Train) -> List<Text> {
  var items = List<Text>(), couplings = List<Text>()
  bearings = loads_of(train)
  for at, vehicle in train.vehicles {
    for Item { name, weight, span, is_fixed, .. } in vehicle.cargo {
      remark = if is_fixed { " fixed" } else { "" }
      items.push("{name} v{at} {in_meters(span.from)} {in_meters(span.to)} {weight} kg{remark}")
    }

    match vehicle.coupling {
      :leading => {}
      :pulling_only => couplings.push("v{at} is only pulled by v{at - 1} 0 kg")
      :carrying(kingpin) =>
        couplings.push("v{at} rests on v{at - 1} {in_meters(kingpin)} {bearings[at].coupling} kg")
    }
  }

  if not items.is_empty() { items.insert(0, "Cargo On From To Weight") }
  if not couplings.is_empty() { couplings.insert(0, "Coupling At Passes on") }
  items + couplings
}

// Returns the table of axle groups, and the verdict on it.
fn expected_loads(train: Train) -> (List<Text>, List<Text>) {
  var rows: List<Text> = ["Vehicle Axle group At Load Limit"], faults = List<Text>()
  for at, Bearing { coupling, axles, tips } in loads_of(train) {
    if coupling < 0 {
      faults.push("Unstable: v{at} pulls up on its coupling by {-coupling} kg.")
    }

    if tips {
      faults.push("Unstable: v{at} isn't balanced over its only axle group.")
    }

    for index, AxleGroup { name, limit, center, .. } in train.vehicles[at].groups {
      load = axles[index]
      var remark = "{limit - load} kg to spare"
      if load < 0 {
        remark = "LIFTS"
        faults.push("Unstable: {name} on v{at} lifts off the road.")
      } else if load > limit {
        remark = "OVER by {load - limit} kg"
        faults.push("Overload: {name} on v{at} is {load - limit} kg over.")
      }

      rows.push("v{at} {name} {in_meters(center)} {load} kg {limit} kg {remark}")
    }
  }

  rows.push("Total {tare_of(train) + cargo_of(train)} kg")
  if faults.is_empty() { faults.push("Every axle group is within its limit.") }
  (rows, faults)
}

fn tare_of(train: Train) -> Int { train.vehicles.sum(vehicle => vehicle.tare) }

fn cargo_of(train: Train) -> Int {
  train.vehicles.sum(vehicle => vehicle.cargo.sum(item => item.weight))
}

// Returns the shortest and farthest slides that a reader would take from a line such as "Slide 7
// (now at 9.480 m on v1) forward by between 1.129 m and 1.440 m."
fn read_advice(line: Str, train: Train) -> (Slide, Slide)? {
  words = line.words().list()
  ["Slide", name, "(now", "at", place, "m", "on", carrier, direction, "by", ..] =
    words else return none
  vehicle = try train.vehicles.find_where(vehicle => "{vehicle.name})" == carrier)
  item = try train.vehicles[vehicle].cargo.find_where(item => {
    item.name == name and in_meters(item.span.from) == "{place} m"
  })

  (least, most) = match words[10..] {
    ["exactly", distance, "m."] => (distance, distance)
    ["between", low, "m", "and", high, "m."] if low != high => (low, high)
    else => return none
  }

  sign = match direction {
    "forward" => -1
    "back" => 1
    else => return none
  }

  (
    Slide { vehicle, item, offset: sign * try least.replace(".", "").to_int() },
    Slide { vehicle, item, offset: sign * try most.replace(".", "").to_int() },
  )
}

// Returns the lines from the cargo table to the verdict.
fn expected_findings(train: Train) -> List<Text> {
  (rows, faults) = expected_loads(train)
  (tare, cargo) = (tare_of(train), cargo_of(train))
  totals: List<Text> = ["Vehicles {tare} kg + cargo {cargo} kg = {tare + cargo} kg"]
  expected_measurements(train) + rows + totals + faults
}

fn is_overloaded(train: Train) -> Bool {
  expected_loads(train).1.any(fault => fault.starts_with("Overload"))
}

// The loads and the search are proved, so this relies on them, but gives them the train as it was
// laid out and not as it was read.
test "every line of the report fits the drawing" (
  truck: Layout,
  towed: [Layout?; 3],
  scales: [Stretch; 5],
) {
  Drawn { text, train } = sketch_of(truck, towed, scales)
  increment = each(1, 50)
  printed = plain_lines(report_on(text, increment: increment))
  var expected = expected_findings(train)
  if suggest(train, loads_of(train)) is some(exact) {
    found = round_range(train, loads_of(train), exact, increment)
    line = printed.get(expected.size) else ""
    (least, most) = read_advice(line, train) else panic("expected a slide, but got: {line}")
    expect (least, most) == (found.shortest.slide, found.farthest.slide)

    _ = follow_advice(train, most)
    (rows_after, faults_after) = expected_loads(follow_advice(train, least))
    expected.push(line)
    expected.push("After sliding it {in_meters(least.offset.abs())}:")
    expected.append(rows_after + faults_after)
  } else if is_overloaded(train) {
    expected.push("No slide of one item safely cures an overload.")
  }

  expect printed == expected
}

// Reads a step from where its number ends, as in "slide the row of 2 that starts with 7 (now at
// 9.480 m on v1) forward by 1.129 m."
fn read_step(text: Str, train: Train) -> Slide? {
  var rest = try text.strip_prefix("slide "), count = 1
  if rest.strip_prefix("the row of ") is some(row) {
    (number, front) = row.cut_text(" that starts with ")
    count = try number.to_int()
    expect count > 1
    rest = try front
  }

  (slide, _) = try read_advice("Slide {rest.replace(" by ", " by exactly ")}", train)
  Slide { ..slide, count }
}

test "following the printed plan ends with just what it printed" (
  truck: Layout,
  towed: [Layout?; 3],
  scales: [Stretch; 5],
) {
  Drawn { text, train } = sketch_of(truck, towed, scales)
  increment = each(1, 50)
  printed = plain_lines(report_on(text, wants_plan: true, increment: increment))
  var expected = expected_findings(train), now = train
  outcomes = plan(train, loads_of(train), increment)
  for at, outcome in outcomes {
    line = printed.get(expected.size) else ""
    step = line.strip_prefix("Step {at + 1}: ") else panic("expected a step, but got: {line}")
    expect read_step(step, now) == outcome.slide
    now = follow_advice(now, outcome.slide)
    expected.push(line)
  }

  if not outcomes.is_empty() {
    expected.push("After the plan:")
    expected.append(expected_findings(now))
  }

  if is_overloaded(now) { expected.push("No slide of a row safely cures an overload.") }
  expect printed == expected
}

// Whatever one slip of the keyboard does to the picture, no weight goes missing.
test "a damaged drawing is refused, or still adds up" {
  symbol = each(" ", "=", "#", "*", "V", "O", "-", "[", "]", "|", "\n", "é", "")
  for at in road_train.cut_text("   ___").0.size..road_train.cut_text("vehicle").0.size {
    if road_train[at].is_digit() { continue }  // That would be another weight or length.
    damaged = "{road_train[..at]}{symbol}{road_train[at + 1..]}"
    text = report_on(damaged) catch _ { continue }
    expect text.contains("Vehicles 24000 kg + cargo 35400 kg = 59400 kg")
    expect text.lines().first_where(line => line.starts_with("Total"))?.ends_with(" 59400 kg")
      == true
  }
}

type Pallet = blank | short | long

// Draws a truck with three decks. Each has six bays of 5 columns, and a column is 100 mm. Returns
// the drawing, and the line and position of each pallet in reading order.
fn draw_pallets(decks: [[Pallet; 6]; 3]) -> (Text, List<(Int, Int)>) {
  var text = "", pallets = List<(Int, Int)>()
  for level, bays in decks {
    var row = ""
    for bay, pallet in bays {
      if pallet is :blank { continue }
      paint(edit row, 5 * bay, if pallet is :short { "[P]" } else { "[P ]" })
      pallets.push((2 * level + 1, 500 * bay))
    }

    text += "{row.pad_end(30)}#\n{"=".repeat(30)}#\n"
  }

  ("{text}{"O".pad_end(30)}O\n{"|3 m".pad_end(30)}|\n", pallets)
}

test "the advice fits just one pallet in the drawing" (decks: [[Pallet; 6]; 3]) {
  (drawing, pallets) = draw_pallets(decks)
  if pallets.is_empty() { return }
  var train =
    read_train("{drawing}vehicle truck: 8 t\nlimit steer: 90 t\nlimit drive: 90 t\ncargo P: 1 t")
  overloaded = each(0, 1)
  train.vehicles[0].groups[overloaded].limit = loads_of(train)[0].axles[overloaded] - 50

  found = suggest(train, loads_of(train)) else return
  printed = report(train, loads_of(train)).text
  fitting = pallets.filter(((line, position)) => {
    place = "Slide P (now at {in_meters(position)} on truck"
    printed.contains("{place})") or printed.contains("{place}, drawn on line {line})")
  })

  expect fitting == [pallets[found.shortest.slide.item]]
}

test "a step says which line its row is on, if a namesake is at its place just then" {
  // The lower item moves twice, from 5.000 m and from 5.099 m. The upper one weighs nothing.
  line = ", drawn on line 3"
  (place, first, second) = each((5000, line, ""), (5099, "", line))
  deck = (4000, 7900)
  var cargo = [item(0, place, 6000, deck), item(4000, 5000, 7000, deck), item(0, 7200, 7700, deck)]
  for at, level in [1, 3, 3] { cargo[at].deck.level = level }

  truck = vehicle(:leading, 0, 0, [group(0, 950), group(8000, 851)])
  train = Train { vehicles: [truck, vehicle(:carrying(4000), 0, 0, [group(8000)], cargo)] }
  expect report(train, loads_of(train), wants_plan: true).text.contains(
    "Step 1: slide item (now at 5.000 m on vehicle{first}) back by 0.099 m.\n"
      + "Step 2: slide the row of 2 that starts with item (now at 5.099 m on vehicle{second}) back"
  )
}
