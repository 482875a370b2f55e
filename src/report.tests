// Checks every line of the report on generated trains, and follows the slide or the plan in it.
import ./slides { Slide }
import ./testing/builders { loads_of }
import ./testing/drafting { in_meters }
import ./testing/reading { report_on }
import ./testing/sketcher { Drawn, Layout, Stretch, sketch_of }
import ./testing/sliding { follow_advice }
import ./train { AxleGroup, Item }

// Returns the lines that aren't blank, with one space between words.
fn plain_lines(text: Str) -> List<Text> {
  text.lines().filter(line => not line.is_blank()).map(line => line.words().list().join(" "))
}

fn expected_measurements(train: Train) -> List<Text> {
  var items = List<Text>(), couplings = List<Text>()
  bearings = loads_of(train)
  for at, vehicle in train.vehicles {
    for Item { name, weight, span, is_fixed, .. } in vehicle.cargo {
      remark = if is_fixed { " fixed" } else { "" }
      items.push("{name} v{at} {in_meters(span.from)} {in_meters(span.to)} {weight} kg{remark}")
    }

    match vehicle.coupling {
      :leading => {}
      :pulling_only => couplings.push("v{at} is only pulled by v{at - 1} 0 kg")
      :carrying(kingpin) =>
        couplings.push("v{at} rests on v{at - 1} {in_meters(kingpin)} {bearings[at].coupling} kg")
    }
  }

  if not items.is_empty() { items.insert(0, "Cargo On From To Weight") }
  if not couplings.is_empty() { couplings.insert(0, "Coupling At Passes on") }
  items + couplings
}

// Returns the table of axle groups, and the verdict on it.
fn expected_loads(train: Train) -> (List<Text>, List<Text>) {
  var rows: List<Text> = ["Vehicle Axle group At Load Limit"], faults = List<Text>()
  for at, Bearing { coupling, axles, tips } in loads_of(train) {
    if coupling < 0 {
      faults.push("Unstable: v{at} pulls up on its coupling by {-coupling} kg.")
    }

    if tips {
      faults.push("Unstable: v{at} isn't balanced over its only axle group.")
    }

    for index, AxleGroup { name, limit, center, .. } in train.vehicles[at].groups {
      load = axles[index]
      var remark = "{limit - load} kg to spare"
      if load < 0 {
        remark = "LIFTS"
        faults.push("Unstable: {name} on v{at} lifts off the road.")
      } else if load > limit {
        remark = "OVER by {load - limit} kg"
        faults.push("Overload: {name} on v{at} is {load - limit} kg over.")
      }

      rows.push("v{at} {name} {in_meters(center)} {load} kg {limit} kg {remark}")
    }
  }

  rows.push("Total {tare_of(train) + cargo_of(train)} kg")
  if faults.is_empty() { faults.push("Every axle group is within its limit.") }
  (rows, faults)
}

fn tare_of(train: Train) -> Int { train.vehicles.sum(vehicle => vehicle.tare) }

fn cargo_of(train: Train) -> Int {
  train.vehicles.sum(vehicle => vehicle.cargo.sum(item => item.weight))
}

// Returns the shortest and farthest slides that a reader would take from a line such as "Slide 7
// (now at 9.480 m on v1) forward by between 1.129 m and 1.440 m."
fn read_advice(line: Str, train: Train) -> (Slide, Slide)? {
  words = line.words().list()
  ["Slide", name, "(now", "at", place, "m", "on", carrier, direction, "by", ..] =
    words else return none
  vehicle = try train.vehicles.find_where(vehicle => "{vehicle.name})" == carrier)
  item = try train.vehicles[vehicle].cargo.find_where(item => {
    item.name == name and in_meters(item.span.from) == "{place} m"
  })

  (least, most) = match words[10..] {
    ["exactly", distance, "m."] => (distance, distance)
    ["between", low, "m", "and", high, "m."] if low != high => (low, high)
    else => return none
  }

  sign = match direction {
    "forward" => -1
    "back" => 1
    else => return none
  }

  (
    Slide { vehicle, item, offset: sign * try least.replace(".", "").to_int() },
    Slide { vehicle, item, offset: sign * try most.replace(".", "").to_int() },
  )
}

// Returns the lines from the cargo table to the verdict.
fn expected_findings(train: Train) -> List<Text> {
  (rows, faults) = expected_loads(train)
  (tare, cargo) = (tare_of(train), cargo_of(train))
  totals: List<Text> = ["Vehicles {tare} kg + cargo {cargo} kg = {tare + cargo} kg"]
  expected_measurements(train) + rows + totals + faults
}

fn is_overloaded(train: Train) -> Bool {
  expected_loads(train).1.any(fault => fault.starts_with("Overload"))
}

// Reads a step from where its number ends, as in "slide the row of 2 that starts with 7 (now at
// 9.480 m on v1) forward by 1.129 m."
fn read_step(text: Str, train: Train) -> Slide? {
  var rest = try text.strip_prefix("slide "), count = 1
  if rest.strip_prefix("the row of ") is some(row) {
    (number, front) = row.cut_text(" that starts with ")
    count = try number.to_int()
    expect count > 1
    rest = try front
  }

  (slide, _) = try read_advice("Slide {rest.replace(" by ", " by exactly ")}", train)
  Slide { ..slide, count }
}

// The loads and the search are proved, so this relies on them, but gives them the train as it was
// laid out and not as it was read.
test "every line of the report fits the drawing" (
  truck: Layout,
  towed: [Layout?; 3],
  scales: [Stretch; 5],
) {
  Drawn { text, train } = sketch_of(truck, towed, scales)
  increment = each(1, 50)
  printed = plain_lines(report_on(text, increment: increment))
  var expected = expected_findings(train)
  if suggest(train, loads_of(train)) is some(exact) {
    found = round_range(train, loads_of(train), exact, increment)
    line = printed.get(expected.size) else ""
    (least, most) = read_advice(line, train) else panic("expected a slide, but got: {line}")
    expect (least, most) == (found.shortest.slide, found.farthest.slide)

    _ = follow_advice(train, most)
    (rows_after, faults_after) = expected_loads(follow_advice(train, least))
    expected.push(line)
    expected.push("After sliding it {in_meters(least.offset.abs())}:")
    expected.append(rows_after + faults_after)
  } else if is_overloaded(train) {
    expected.push("No slide of one item safely cures an overload.")
  }

  expect printed == expected
}

test "following the printed plan ends with just what it printed" (
  truck: Layout,
  towed: [Layout?; 3],
  scales: [Stretch; 5],
) {
  Drawn { text, train } = sketch_of(truck, towed, scales)
  increment = each(1, 50)
  printed = plain_lines(report_on(text, wants_plan: true, increment: increment))
  var expected = expected_findings(train), now = train
  outcomes = plan(train, loads_of(train), increment)
  for at, outcome in outcomes {
    line = printed.get(expected.size) else ""
    step = line.strip_prefix("Step {at + 1}: ") else panic("expected a step, but got: {line}")
    expect read_step(step, now) == outcome.slide
    now = follow_advice(now, outcome.slide)
    expected.push(line)
  }

  if not outcomes.is_empty() {
    expected.push("After the plan:")
    expected.append(expected_findings(now))
  }

  if is_overloaded(now) { expected.push("No slide of a row safely cures an overload.") }
  expect printed == expected
}
