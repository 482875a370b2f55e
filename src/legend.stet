// Reads the lines that give names and weights, such as `vehicle dolly: 2500 kg`.
import unicode
import ./back_to_front { check_limit_order }
import ./mistakes { mistake_at }
import ./names { NameKey, key_of }
import ./places { Place }
import ./screen { visible }
import ./units { UnclearPoint, Weight, parse_weight }

pub data Label { place: Place, name: Text, weight: Weight }

// The limits are for the vehicle's axle groups, from the front.
pub data ListedVehicle { label: Label, limits: List<Label> }

pub data FixedLine { place: Place, name: Text }

pub data Legend {
  vehicles: List<ListedVehicle> = [],
  cargo: Map<NameKey, Label> = Map(),  // These are for items drawn too short to hold their weight.
  fixed: Map<NameKey, FixedLine> = Map(),
}

type Keyword = vehicle | limit | cargo | fixed

// A name is read as it would be from the drawing, which leaves out what doesn't show.
fn read_name(text: Str) -> Text { unicode.trim(visible(text)) }

// Reads `NAME: WEIGHT`. Without the colon, "pallet 2 500 kg" could be read in two ways.
pub fn read_label(text: Str, place: Place) -> Label {
  (before, after) = text.cut(':')
  name = read_name(before)
  if name.is_empty() or after is none {
    fail mistake_at(place, "expected a name, a colon and a weight, as in hay: 900 kg")
  }

  found = parse_weight(unicode.trim(text[before.size + 1..])) catch UnclearPoint(_) {
    fail mistake_at(
      place,
      "the point could be taken as one between thousands, "
        + "so write whole kilograms with no point, as in 18000 kg or 18 kg",
    )
  }

  weight = found else fail mistake_at(
    place,
    "expected a weight such as 9500 kg or 9.5 t, in whole kilograms up to a million tonnes",
  )
  Label { place, name, weight }
}

// Takes in a line of the sketch, or returns false if it isn't one of the legend's.
pub fn Legend.read_line(edit self, line: Str, row: Int) -> Bool {
  text = line.trim_start()
  (word, rest) = text.cut(' ')
  keyword = Keyword.from_name(word) else return false
  place = Place { row, column: line.size - text.size }
  details = rest else ""
  match keyword {
    :vehicle => @vehicles.push(ListedVehicle { label: read_label(details, place), limits: [] })
    :limit => @add_limit(read_label(details, place))
    :cargo => {
      label = read_label(details, place)
      key = key_of(label.name)
      if @cargo.has(key) {
        fail mistake_at(place, "{label.name} already has a cargo line")
      }

      @cargo[key] = label
    }
    :fixed => {
      name = read_name(details)
      if name.is_empty() {
        fail mistake_at(place, "expected an item's name, as in fixed crane")
      }

      key = key_of(name)
      if @fixed.has(key) { fail mistake_at(place, "{name} already has a fixed line") }
      @fixed[key] = FixedLine { place, name }
    }
  }

  true
}

fn Legend.add_limit(edit self, limit: Label) {
  if @vehicles.is_empty() {
    fail mistake_at(limit.place, "a limit goes below its vehicle's line")
  }

  is_truck = @vehicles.size == 1
  edit limits = @vehicles[@vehicles.size - 1].limits
  limits.push(limit)
  if is_truck and limits.size == 2 { check_limit_order(limits[0], limits[1]) }
}
