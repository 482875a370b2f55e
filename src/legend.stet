// Reads the lines that give names and weights, such as `vehicle dolly: 2500 kg`.
import unicode
import ./mistakes { Place }
import ./screen { visible }
import ./units { UnclearPoint, Weight, parse_weight }

pub data Label { place: Place, name: Text, weight: Weight }

// The limits are for the vehicle's axle groups, from the front.
pub data ListedVehicle { label: Label, limits: List<Label> }

pub data Legend {
  vehicles: List<ListedVehicle> = [],
  cargo: Map<Text, Label> = Map(),  // These are for items drawn too short to hold their weight.
}

type Keyword = vehicle | limit | cargo

// Reads `NAME: WEIGHT`. Without the colon, "pallet 2 500 kg" could be read in two ways.
pub fn read_label(text: Str, place: Place) -> Label {
  (before, after) = text.cut(':')
  name: Text = unicode.trim(visible(before))  // It has to match the name in the drawing.
  if name.is_empty() or after is none {
    fail place.mistake("expected a name, a colon and a weight, as in hay: 900 kg")
  }

  found = parse_weight(unicode.trim(text[before.size + 1..])) catch UnclearPoint(_) {
    fail place.mistake(
      "the point could be taken as one between thousands, "
        + "so write whole kilograms with no point, as in 18000 kg or 18 kg"
    )
  }

  weight = found else fail place.mistake(
    "expected a weight such as 9500 kg or 9.5 t, in whole kilograms up to a million tonnes"
  )
  Label { place, name, weight }
}

// Takes in a line of the sketch, or returns false if it isn't one of the legend's.
pub fn Legend.read_line(edit self, line: Str, row: Int) -> Bool {
  text = line.trim_start()
  (word, rest) = text.cut(' ')
  keyword = Keyword.from_name(word) else return false
  place = Place { row, column: line.size - text.size }
  label = read_label(rest else "", place)
  match keyword {
    :vehicle => @vehicles.push(ListedVehicle { label, limits: [] })
    :limit => {
      if @vehicles.is_empty() { fail place.mistake("a limit goes below its vehicle's line") }
      @vehicles[@vehicles.size - 1].limits.push(label)
    }
    :cargo => {
      if @cargo.has(label.name) { fail place.mistake("{label.name} already has a cargo line") }
      @cargo[label.name] = label
    }
  }

  true
}
