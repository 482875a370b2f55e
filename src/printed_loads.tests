// The loads that are printed for a sketch have to match a model's, and add up.
import ./testing/builders { Kind }
import ./testing/drafting { paint }
import ./testing/reading { report_on }
import ./testing/samples { road_train }

type Columns = Int where 0 <= it <= 5
type Kilograms = Int where 0 <= it <= 40_000
type Scale = Int where 1 <= it <= 400
data Flatbed { kind: Kind, tare: Kilograms, cargo: Kilograms, indent: Columns, overhang: Columns }

// Each vehicle is 25 columns long. It has a deck, and then a low tail for the next one's coupling.
fn start_of(flatbeds: [Flatbed], at: Size) -> Int {
  flatbeds[1..at + 1].sum(flatbed => if flatbed.kind is :semi { 23 } else { 27 })
}

fn draw(flatbeds: [Flatbed], millimeters_per_column: Int) -> Text {
  var rows: List<Text> = ["", "", "", "", ""], legend = ""
  for at, flatbed in flatbeds {
    start = start_of(flatbeds, at)
    paint(edit rows[0], start + 3 * flatbed.indent, "[{at}]")
    paint(edit rows[1], start, "=".repeat(20) + "#")
    paint(edit rows[2], start, if flatbed.kind is :semi { "V" } else { "#" })
    paint(edit rows[2], start + 20, "#")
    if flatbed.kind is not :semi and at > 0 { paint(edit rows[3], start - 2, "--#") }
    paint(edit rows[3], start + 20, "#####")
    if flatbed.kind is :dog { paint(edit rows[4], start + 2, "O") }
    paint(edit rows[4], start + 19 - flatbed.overhang, "O-O")
    legend += "vehicle v{at}: {flatbed.tare} kg\ncargo {at}: {flatbed.cargo} kg\n"
    legend += "limit wheels: 20 t\n".repeat(if flatbed.kind is :dog { 2 } else { 1 })
  }

  width = rows[3].size - 1
  dimension = "{width * millimeters_per_column} mm".pad_end(width - 1)
  "{rows.join("\n")}\n|{dimension}|\n{legend}"
}

// Works in columns from each vehicle's own front, so it needs no positions and no scale.
fn model_loads(flatbeds: [Flatbed]) -> List<Int> {
  var loads = List<Int>(), on_tail = 0
  for flatbed in reverse flatbeds {
    weights = [(flatbed.tare, 12), (flatbed.cargo, 3 * flatbed.indent + 1), (on_tail, 23)]
    total = weights.sum(((weight, _)) => weight)
    (front_at, rear_at) = (if flatbed.kind is :dog { 2 } else { 0 }, 20 - flatbed.overhang)
    moment = weights.sum(((weight, at)) => weight * (at - front_at))
    rear = (F64(moment) / F64(rear_at - front_at) + 0.5).floor().to_int() else panic("it's small")
    on_tail = if flatbed.kind is :semi { total - rear } else { 0 }
    own: List<Int> = match flatbed.kind {
      :semi => [rear]
      :dolly => [total]
      :dog => [total - rear, rear]
    }

    loads = own + loads
  }

  loads
}

// Returns the loads in the first table of axle groups, where each group is named "wheels".
fn printed_loads(text: Str) -> List<Int> {
  text.cut_text("Total").0.lines().filter(line => line.contains("wheels")).map(line => {
    line.words().get(4)?.to_int() else panic("the fifth word is the load")
  })
}

test "the printed loads match a model, and add up" (
  truck: Flatbed,
  towed: [Flatbed?; 6],
  scale: Scale,
) {
  var flatbeds: List<Flatbed> = [Flatbed { ..truck, kind: :dog }]
  flatbeds.append(towed.filter_map(flatbed => flatbed))
  loads = printed_loads(report_on(draw(flatbeds, scale)))
  expect loads == model_loads(flatbeds)
  expect loads.sum() == flatbeds.sum(flatbed => flatbed.tare + flatbed.cargo)
}

// Whatever one slip of the keyboard does to the picture, no weight goes missing.
test "a damaged drawing is refused, or still adds up" {
  symbol = each(" ", "=", "#", "*", "V", "O", "-", "[", "]", "|", "\n", "é", "")
  for at in road_train.cut_text("   ___").0.size..road_train.cut_text("vehicle").0.size {
    if road_train[at].is_digit() { continue }  // That would be another weight or length.
    damaged = "{road_train[..at]}{symbol}{road_train[at + 1..]}"
    text = report_on(damaged) catch _ { continue }
    expect text.contains("Vehicles 24000 kg + cargo 35400 kg = 59400 kg")
    expect text.lines().first_where(line => line.starts_with("Total"))?.ends_with(" 59400 kg")
      == true
  }
}
