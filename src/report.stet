// Writes out what was measured from the sketch, and the loads that follow from it.
import unicode
import ./advice { suggest }
import ./loads { Bearing, Load, are_loads_of }
import ./names { key_of }
import ./plan { plan }
import ./rounding { round_range }
import ./slides { Outcome, Slide }
import ./train { Item, Train, Vehicle }
import ./units { Increment, Weight, meters }

pub data Report { text: Text, is_all_clear: Bool }

// Nothing is over its limit, lifts or tips.
spec fn is_fit(vehicle: Vehicle, bearing: Bearing) -> Bool {
  bearing.coupling >= 0
    and not bearing.tips
    and every index, group in vehicle.groups { 0 <= bearing.axles[index] <= group.limit }
}

pub fn report(
  train: Train,
  bearings: [Bearing],
  wants_plan: Bool = false,
  increment: Increment = 1,
) -> Report {
  proved require are_loads_of(train, bearings)
  claim result.is_all_clear == every at, vehicle in train.vehicles { is_fit(vehicle, bearings[at]) }

  var text = findings(train, bearings)
  if has_overload(train, bearings) {
    text += "\n"
      + if wants_plan {
        steps(train, bearings, increment)
      } else {
        advice(train, bearings, increment)
      }
  }

  Report { text, is_all_clear: problems(train, bearings).is_empty() }
}

// Everything from the cargo table to the verdict.
fn findings(train: Train, bearings: [Bearing]) -> Text {
  sections = [
    cargo_table(train),
    coupling_table(train, bearings),
    axle_table(train, bearings),
    totals(train),
    summary(train, bearings),
  ]
  sections.filter(section => not section.is_empty()).join("\n")
}

fn cargo_table(train: Train) -> Text {
  var rows: List<List<Text>> = [["Cargo", "On", "From", "To", "Weight"]]
  for vehicle in train.vehicles {
    for item in vehicle.cargo {
      span = item.span
      var row: List<Text> = [
        item.name,
        vehicle.name,
        meters(span.from),
        meters(span.to),
        "{item.weight} kg",
      ]
      if item.is_fixed { row.push("fixed") }
      rows.push(row)
    }
  }

  if rows.size == 1 { return "" }
  unicode.format_table(rows, [:left, :left, :right, :right, :right])
}

fn coupling_table(train: Train, bearings: [Bearing]) -> Text {
  var rows: List<List<Text>> = [["Coupling", "At", "Passes on"]]
  for at in 1..train.vehicles.size {
    (ahead, vehicle) = (train.vehicles[at - 1], train.vehicles[at])
    load = "{bearings[at].coupling} kg"
    rows.push(
      if vehicle.coupling is :carrying(kingpin) {
        ["{vehicle.name} rests on {ahead.name}", meters(kingpin), load]
      } else {
        ["{vehicle.name} is only pulled by {ahead.name}", "", load]
      }
    )
  }

  if rows.size == 1 { return "" }
  unicode.format_table(rows, [:left, :right, :right])
}

fn axle_table(train: Train, bearings: [Bearing]) -> Text {
  var rows: List<List<Text>> = [["Vehicle", "Axle group", "At", "Load", "Limit"]]
  for at, vehicle in train.vehicles {
    for index, group in vehicle.groups {
      load = bearings[at].axles[index]
      rows.push([
        vehicle.name,
        group.name,
        meters(group.center),
        "{load} kg",
        "{group.limit} kg",
        verdict(load, group.limit),
      ])
    }
  }

  rows.push(["Total", "", "", "{bearings.sum(bearing => bearing.axles.sum())} kg"])
  unicode.format_table(rows, [:left, :left, :right, :right, :right])
}

fn verdict(load: Load, limit: Weight) -> Text {
  if load < 0 { return "LIFTS" }
  if load > limit { "OVER by {load - limit} kg" } else { "{limit - load} kg to spare" }
}

fn totals(train: Train) -> Text {
  tare = train.vehicles.sum(vehicle => vehicle.tare)
  total = train.vehicles.sum(vehicle => vehicle.weight())
  "Vehicles {tare} kg + cargo {total - tare} kg = {total} kg\n"
}

fn summary(train: Train, bearings: [Bearing]) -> Text {
  lines = problems(train, bearings)
  if lines.is_empty() { "Every axle group is within its limit.\n" } else { lines.join("") }
}

// Returns a line for each thing that makes the train unfit to drive.
fn problems(train: Train, bearings: [Bearing]) -> List<Text> {
  claim if are_loads_of(train, bearings) {
    result.is_empty() == every at, vehicle in train.vehicles { is_fit(vehicle, bearings[at]) }
  }

  var lines = List<Text>()
  for at, vehicle in train.vehicles {
    bearing = bearings[at]
    if bearing.coupling < 0 {
      lines.push("Unstable: {vehicle.name} pulls up on its coupling by {-bearing.coupling} kg.\n")
    }

    if bearing.tips {
      lines.push("Unstable: {vehicle.name} isn't balanced over its only axle group.\n")
    }

    spec was_clear = lines.is_empty()
    for index, group in vehicle.groups {
      invariant if bearing.axles.size == vehicle.groups.size {
        lines.is_empty()
          == (was_clear
            and every done in 0..index { 0 <= bearing.axles[done] <= vehicle.groups[done].limit })
      }

      load = bearing.axles[index]
      name = "{group.name} on {vehicle.name}"
      if load < 0 { lines.push("Unstable: {name} lifts off the road.\n") }
      if load > group.limit {
        lines.push("Overload: {name} is {load - group.limit} kg over.\n")
      }
    }
  }

  lines
}

fn has_overload(train: Train, bearings: [Bearing]) -> Bool {
  any at, vehicle in train.vehicles {
    any index, group in vehicle.groups { bearings[at].axles[index] > group.limit }
  }
}

// Items may share a name, so this says where the item is too. On decks one above the other, they
// may also share a position.
fn describe(item: Item, vehicle: Vehicle, train: Train) -> Text {
  is_one_of_several = train.vehicles.any(carrier => {
    carrier.name == vehicle.name and carrier.cargo.any(other => {
      other.span.from == item.span.from
        and other.deck.level != item.deck.level
        and key_of(other.name) == key_of(item.name)
    })
  })

  line = if is_one_of_several { ", drawn on line {item.deck.level}" } else { "" }
  "{item.name} (now at {meters(item.span.from)} on {vehicle.name}{line})"
}

// Says what slides and which way, for the train as it stands just before.
fn instruction(slide: Slide, train: Train) -> Text {
  vehicle = train.vehicles[slide.vehicle]
  row = if slide.count > 1 { "the row of {slide.count} that starts with " } else { "" }
  direction = if slide.offset < 0 { "forward" } else { "back" }
  "{row}{describe(vehicle.cargo[slide.item], vehicle, train)} {direction}"
}

fn advice(train: Train, bearings: [Bearing], increment: Increment) -> Text {
  proved require are_loads_of(train, bearings)

  exact = suggest(train, bearings) else return "No slide of one item safely cures an overload.\n"
  found = round_range(train, bearings, exact, increment)
  outcome = found.shortest
  slide = outcome.slide
  (least, most) = (meters(slide.offset.abs()), meters(found.farthest.slide.offset.abs()))
  distance = if least == most { "exactly {least}" } else { "between {least} and {most}" }
  "Slide {instruction(slide, train)} by {distance}.\n"
    + "After sliding it {least}:\n\n"
    + "{axle_table(outcome.moved, outcome.bearings)}\n{summary(outcome.moved, outcome.bearings)}"
}

const nothing_cures = "No slide of a row safely cures an overload.\n"

fn steps(train: Train, bearings: [Bearing], increment: Increment) -> Text {
  proved require are_loads_of(train, bearings)

  outcomes = plan(train, bearings, increment)
  last = outcomes.last() else return nothing_cures
  var text = ""
  for at, Outcome { slide, .. } in outcomes {
    now = if at == 0 { train } else { outcomes[at - 1].moved }
    text += "Step {at + 1}: slide {instruction(slide, now)} by {meters(slide.offset.abs())}.\n"
  }

  text += "\nAfter the plan:\n\n{findings(last.moved, last.bearings)}"
  if has_overload(last.moved, last.bearings) { text += "\n{nothing_cures}" }
  text
}
