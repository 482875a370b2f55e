// Writes out what was measured from the sketch, and the loads that follow from it.
import unicode
import ./advice { suggest }
import ./loads { Bearing, Load, are_loads_of }
import ./train { Item, Train, Vehicle }
import ./units { Weight, meters }

pub data Report { text: Text, is_all_clear: Bool }

// Nothing is over its limit, lifts or tips.
spec fn is_fit(vehicle: Vehicle, bearing: Bearing) -> Bool {
  bearing.coupling >= 0
    and not bearing.tips
    and every index, group in vehicle.groups { 0 <= bearing.axles[index] <= group.limit }
}

pub fn report(train: Train, bearings: [Bearing]) -> Report {
  proved require are_loads_of(train, bearings)
  claim result.is_all_clear == every at, vehicle in train.vehicles { is_fit(vehicle, bearings[at]) }

  sections = [
    cargo_table(train),
    coupling_table(train, bearings),
    axle_table(train, bearings),
    totals(train),
    summary(train, bearings),
    advice(train, bearings),
  ]
  text = sections.filter(section => not section.is_empty()).join("\n")
  Report { text, is_all_clear: problems(train, bearings).is_empty() }
}

fn cargo_table(train: Train) -> Text {
  var rows: List<List<Text>> = [["Cargo", "On", "From", "To", "Weight"]]
  for vehicle in train.vehicles {
    for item in vehicle.cargo {
      span = item.span
      var row: List<Text> = [
        item.name,
        vehicle.name,
        meters(span.from),
        meters(span.to),
        "{item.weight} kg",
      ]
      if item.is_fixed { row.push("fixed") }
      rows.push(row)
    }
  }

  if rows.size == 1 { return "" }
  unicode.format_table(rows, [:left, :left, :right, :right, :right])
}

fn coupling_table(train: Train, bearings: [Bearing]) -> Text {
  var rows: List<List<Text>> = [["Coupling", "At", "Passes on"]]
  for at in 1..train.vehicles.size {
    (ahead, vehicle) = (train.vehicles[at - 1], train.vehicles[at])
    load = "{bearings[at].coupling} kg"
    rows.push(
      if vehicle.coupling is :carrying(kingpin) {
        ["{vehicle.name} rests on {ahead.name}", meters(kingpin), load]
      } else {
        ["{vehicle.name} is only pulled by {ahead.name}", "", load]
      }
    )
  }

  if rows.size == 1 { return "" }
  unicode.format_table(rows, [:left, :right, :right])
}

fn axle_table(train: Train, bearings: [Bearing]) -> Text {
  var rows: List<List<Text>> = [["Vehicle", "Axle group", "At", "Load", "Limit"]]
  for at, vehicle in train.vehicles {
    for index, group in vehicle.groups {
      load = bearings[at].axles[index]
      rows.push([
        vehicle.name,
        group.name,
        meters(group.center),
        "{load} kg",
        "{group.limit} kg",
        verdict(load, group.limit),
      ])
    }
  }

  rows.push(["Total", "", "", "{bearings.sum(bearing => bearing.axles.sum())} kg"])
  unicode.format_table(rows, [:left, :left, :right, :right, :right])
}

fn verdict(load: Load, limit: Weight) -> Text {
  if load < 0 { return "LIFTS" }
  if load > limit { "OVER by {load - limit} kg" } else { "{limit - load} kg to spare" }
}

fn totals(train: Train) -> Text {
  tare = train.vehicles.sum(vehicle => vehicle.tare)
  total = train.vehicles.sum(vehicle => vehicle.weight())
  "Vehicles {tare} kg + cargo {total - tare} kg = {total} kg\n"
}

fn summary(train: Train, bearings: [Bearing]) -> Text {
  lines = problems(train, bearings)
  if lines.is_empty() { "Every axle group is within its limit.\n" } else { lines.join("") }
}

// Returns a line for each thing that makes the train unfit to drive.
fn problems(train: Train, bearings: [Bearing]) -> List<Text> {
  claim if are_loads_of(train, bearings) {
    result.is_empty() == every at, vehicle in train.vehicles { is_fit(vehicle, bearings[at]) }
  }

  var lines = List<Text>()
  for at, vehicle in train.vehicles {
    bearing = bearings[at]
    if bearing.coupling < 0 {
      lines.push("Unstable: {vehicle.name} pulls up on its coupling by {-bearing.coupling} kg.\n")
    }

    if bearing.tips {
      lines.push("Unstable: {vehicle.name} isn't balanced over its only axle group.\n")
    }

    spec was_clear = lines.is_empty()
    for index, group in vehicle.groups {
      invariant if bearing.axles.size == vehicle.groups.size {
        lines.is_empty()
          == (was_clear
            and every done in 0..index { 0 <= bearing.axles[done] <= vehicle.groups[done].limit })
      }

      load = bearing.axles[index]
      name = "{group.name} on {vehicle.name}"
      if load < 0 { lines.push("Unstable: {name} lifts off the road.\n") }
      if load > group.limit {
        lines.push("Overload: {name} is {load - group.limit} kg over.\n")
      }
    }
  }

  lines
}

fn has_overload(train: Train, bearings: [Bearing]) -> Bool {
  any at, vehicle in train.vehicles {
    any index, group in vehicle.groups { bearings[at].axles[index] > group.limit }
  }
}

// Items may share a name, so this says where the item is too. On decks one above the other, they
// may also share a position.
fn describe(item: Item, vehicle: Vehicle, train: Train) -> Text {
  is_one_of_several = train.vehicles.any(carrier => {
    carrier.name == vehicle.name and carrier.cargo.any(other => {
      other.name == item.name
        and other.span.from == item.span.from
        and other.deck.level != item.deck.level
    })
  })

  line = if is_one_of_several { ", drawn on line {item.deck.level}" } else { "" }
  "{item.name} (now at {meters(item.span.from)} on {vehicle.name}{line})"
}

fn advice(train: Train, bearings: [Bearing]) -> Text {
  proved require are_loads_of(train, bearings)

  if not has_overload(train, bearings) { return "" }
  found = suggest(train, bearings) else return "No slide of one item safely cures an overload.\n"
  outcome = found.shortest
  slide = outcome.slide
  vehicle = train.vehicles[slide.vehicle]
  item = describe(vehicle.cargo[slide.item], vehicle, train)
  direction = if slide.offset < 0 { "forward" } else { "back" }
  (least, most) = (meters(slide.offset.abs()), meters(found.farthest.slide.offset.abs()))
  distance = if least == most { "exactly {least}" } else { "between {least} and {most}" }
  "Slide {item} {direction} by {distance}.\n"
    + "After sliding it {least}:\n\n"
    + "{axle_table(outcome.moved, outcome.bearings)}\n{summary(outcome.moved, outcome.bearings)}"
}
