// Puts a sketch's drawing, dimensions and legend together into a train.
import unicode
import ./back_to_front { check_facing }
import ./drawing { Drawing, Extent, Part }
import ./legend { Label, Legend, ListedVehicle, read_label }
import ./mistakes { mistake_at }
import ./names { NameKey, key_of }
import ./places { Place }
import ./refusals {
  check_can_stand, check_comment, check_limit_count, check_names_are_drawn, check_on_the_road,
  check_printable, check_vehicle_count,
}
import ./ruler { Dimension, Ruler, is_dimension_line, read_dimensions }
import ./train { AxleGroup, Coupling, Deck, Item, Span, Train, Vehicle }
import ./units { Length }

type Sketch { drawing: Drawing, ruler: Ruler, legend: Legend }

// What's been found on one frame so far.
type Findings {
  center: Length? = none,
  coupling: Coupling? = none,
  wheels: List<Part> = [],
  cargo: List<Item> = [],
}

// A sketch with several mistakes is refused for the first that this comes to, so the order of its
// steps matters.
pub fn read_train(text: Str) -> Train {
  sketch = read_sketch(text.trim_prefix("\u{feff}"))
  frames = sketch.drawing.frames
  listed = sketch.legend.vehicles
  check_vehicle_count(frames, listed)

  var findings = List.filled(frames.size, Findings {})
  findings[0].coupling = :leading
  for part in sketch.drawing.parts { sketch.attach(part, edit findings) }
  check_names_are_drawn(sketch.legend, sketch.bracket_keys(), item_keys(findings))

  var vehicles = List<Vehicle>()
  for at, found in findings { vehicles.push(sketch.vehicle(frames[at], listed[at], found)) }

  Train { vehicles }
}

fn read_sketch(text: Str) -> Sketch {
  var legend = Legend {}, dimensions = List<Dimension>(), drawn = List<Str>()
  for row, line in text.lines() {
    drawn.push("")
    if line.trim_start().starts_with(";") {
      check_comment(line, row)
      continue
    }

    check_printable(line.trim_end(), row)
    if legend.read_line(line, row) { continue }
    if is_dimension_line(line) {
      dimensions.append(read_dimensions(line, row))
    } else {
      drawn[row] = line.trim_end()
    }
  }

  Sketch { drawing: Drawing(drawn), ruler: Ruler(dimensions), legend }
}

// Adds a part to the vehicle that it belongs to.
fn Sketch.attach(self, part: Part, edit findings: [Findings]) {
  place = part.place
  end = place.in_column(part.last)
  match part.kind {
    :blank | :outline | :deck | :chassis => {}
    :center => {
      edit found = findings[@drawing.frame_at(place) else panic("a * is part of a frame")]
      if found.center is not none { fail mistake_at(place, "this vehicle already has a *") }
      found.center = @ruler.position(place)
    }
    :wheels => {
      frame = @drawing.frame_over(place)
      if frame is some(at) and frame == @drawing.frame_over(end) {
        findings[at].wheels.push(part)
      } else {
        fail mistake_at(place, "these wheels have to be under one vehicle's frame")
      }
    }
    :kingpin => {
      at = @trailer_of(part) else fail mistake_at(
        place,
        "a V needs a trailer just above, and the vehicle ahead just below",
      )
      findings[at].couple(:carrying(@ruler.position(place)), place)
    }
    :drawbar => {
      at = @trailer_of(part)
        else fail mistake_at(place, "a drawbar has to touch one vehicle and then the next")
      findings[at].couple(:pulling_only, place)
    }
    :cargo => {
      item = @item(part)
      at = @drawing.frame_at(place.below()) else panic("a deck is part of a frame")
      findings[at].cargo.push(item)
    }
  }
}

// Returns the vehicle behind, if a coupling's two ends are on consecutive ones.
fn Sketch.trailer_of(self, coupling: Part) -> Size? {
  (ahead, behind) = try @drawing.joined_by(coupling)
  if ahead + 1 == behind { behind } else { none }
}

fn Findings.couple(edit self, coupling: Coupling, place: Place) {
  if @coupling is not none {
    fail mistake_at(place, "these two vehicles already have a coupling")
  }

  @coupling = coupling
}

fn Sketch.span(self, place: Place, last: Int) -> Span {
  Span { from: @ruler.position(place), to: @ruler.position(place.in_column(last)) }
}

// Returns where an item ends. `beyond` is the cell just outside its bracket.
fn Sketch.item_end(self, bracket: Place, beyond: Place) -> Length {
  if @drawing.cell(beyond) is :cargo {
    @ruler.touching_edge(bracket, beyond)
  } else {
    @ruler.position(bracket)
  }
}

fn between_brackets(part: Part) -> Str { unicode.trim(part.text[1..part.text.size - 1]) }

fn Sketch.item(self, part: Part) -> Item {
  text = between_brackets(part)
  label = @legend.cargo.get(key_of(text)) else read_label(text, part.place)
  found = @drawing.deck_around(part.place.below())
  if found is some(deck) and part.last <= deck.last {
    (front, rear) = (part.place, part.place.in_column(part.last))
    span = Span { from: @item_end(front, front.left()), to: @item_end(rear, rear.right()) }
    if span.from == span.to {
      fail mistake_at(part.place, "the dimensions give {label.name} no length")
    }

    return Item {
      name: label.name,
      weight: label.weight,
      span,
      deck: Deck { level: part.place.line_number(), span: @span(deck.place, deck.last) },
      is_fixed: @legend.fixed.has(key_of(label.name)),
    }
  }

  fail mistake_at(
    part.place,
    "all of {label.name} has to stand on a deck (===) with no trailer over it",
  )
}

fn Sketch.bracket_keys(self) -> Set<NameKey> {
  Set.of(@drawing.parts.filter_map(part => {
    if part.kind is :cargo { key_of(between_brackets(part)) } else { none }
  }))
}

fn item_keys(findings: [Findings]) -> Set<NameKey> {
  Set.of(findings.flat_map(found => found.cargo.map(item => key_of(item.name))))
}

fn Sketch.vehicle(self, frame: Extent, listed: ListedVehicle, found: Findings) -> Vehicle {
  (coupling, groups) = @supports(frame.place, listed, found)
  Label { name, weight: tare, .. } = listed.label
  body = @span(frame.place, frame.last)
  center = found.center else (body.from + body.to) / 2
  Vehicle { name, tare, center, coupling, groups, cargo: found.cargo }
}

// Returns what holds a vehicle up, or refuses it. `nose` is its frame's leftmost cell.
fn Sketch.supports(
  self,
  nose: Place,
  listed: ListedVehicle,
  found: Findings,
) -> (Coupling, List<AxleGroup>) {
  name = listed.label.name
  coupling = found.coupling
    else fail mistake_at(nose, "{name} needs a coupling to the vehicle ahead, V or ---")
  wheels = found.wheels.sorted_by(part => part.place.column)
  check_limit_count(listed, wheels)

  groups = List.filled_by(wheels.size, at => @axle_group(wheels[at], listed.limits[at]))
  check_can_stand(name, nose, coupling, groups)
  check_on_the_road(@drawing, found.wheels)
  if coupling is :leading { check_facing(name, wheels[0], wheels[1]) }
  (coupling, groups)
}

fn Sketch.axle_group(self, wheels: Part, limit: Label) -> AxleGroup {
  AxleGroup {
    name: limit.name,
    limit: limit.weight,
    center: @ruler.group_center(wheels.place, wheels.last),
    span: @span(wheels.place, wheels.last),
  }
}
