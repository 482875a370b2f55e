// Puts a sketch's drawing, dimensions and legend together into a train.
import unicode
import ./back_to_front { check_facing }
import ./drawing { Drawing, Extent, Part }
import ./legend { Legend, ListedVehicle, read_label }
import ./mistakes { Mistake, Place }
import ./names { NameKey, key_of }
import ./ruler { Dimension, Ruler, is_dimension_line, read_dimensions }
import ./train { AxleGroup, Coupling, Deck, Item, Span, Train, Vehicle, can_stand }
import ./units { Length }

type Sketch { drawing: Drawing, ruler: Ruler, legend: Legend }

// What's been found on one frame so far.
type Findings {
  center: Length? = none,
  coupling: Coupling? = none,
  wheels: List<Part> = [],
  cargo: List<Item> = [],
}

pub fn read_train(text: Str) -> Train {
  sketch = read_sketch(text.trim_prefix("\u{feff}"))
  extents = sketch.drawing.extents
  listed = sketch.legend.vehicles
  if extents.is_empty() {
    fail Mistake { place: none, reason: "the sketch has no vehicle, whose frame is drawn as ##==" }
  }

  if extents.size != listed.size {
    place = extents.get(listed.size)?.place else listed[extents.size].label.place
    fail place.mistake(
      "the sketch has {extents.size.with_noun("frame", "frames")} "
        + "but {listed.size.with_noun("vehicle line", "vehicle lines")}"
    )
  }

  var findings = List.filled(extents.size, Findings {})
  findings[0].coupling = :leading
  for part in sketch.drawing.parts { sketch.attach(part, edit findings) }
  sketch.check_listed_cargo()
  sketch.check_fixed_cargo(findings)

  var vehicles = List<Vehicle>()
  for at, found in findings {
    vehicles.push(sketch.vehicle(extents[at], listed[at], found))
  }

  Train { vehicles }
}

fn read_sketch(text: Str) -> Sketch {
  var legend = Legend {}, dimensions = List<Dimension>(), drawn = List<Str>()
  for row, line in text.lines() {
    drawn.push("")
    if line.trim_start().starts_with(";") {
      check_comment(line, row)
      continue
    }

    check_printable(line.trim_end(), row)
    if legend.read_line(line, row) { continue }
    if is_dimension_line(line) {
      dimensions.append(read_dimensions(line, row))
    } else {
      drawn[row] = line.trim_end()
    }
  }

  Sketch { drawing: Drawing(drawn), ruler: Ruler(dimensions), legend }
}

// Returns the place of a line's first character that `is_wanted` accepts.
fn locate(line: Str, row: Int, is_wanted: fn(Char) -> Bool) -> Place? {
  (before, rest) = unicode.split_prefix_where(line, c => not is_wanted(c))
  if rest.is_empty() { none } else { Place { row, column: unicode.display_width(before) } }
}

// A tab's width depends on the editor, and other control characters could garble the report.
fn check_printable(line: Str, row: Int) {
  if locate(line, row, c => c.is_unsafe_to_print()) is some(place) {
    fail place.mistake("use spaces here, and not a tab or another control character")
  }
}

fn is_line_break(c: Char) -> Bool {
  c is '\r' | '\u{b}' | '\u{c}' | '\u{85}' | '\u{2028}' | '\u{2029}'
}

// An editor may show the rest of a comment as a line of its own, which would then be left out.
fn check_comment(line: Str, row: Int) {
  if locate(line.trim_end(), row, is_line_break) is some(place) {
    fail place.mistake("end this comment with an ordinary line break")
  }
}

// Adds a part to the vehicle that it belongs to.
fn Sketch.attach(self, part: Part, edit findings: [Findings]) {
  place = part.place
  end = place.in_column(part.last)
  match part.kind {
    :blank | :outline | :deck | :chassis => {}
    :center => {
      edit found = findings[@drawing.frame_at(place) else panic("a * is part of a frame")]
      if found.center is not none { fail place.mistake("this vehicle already has a *") }
      found.center = @ruler.position(place)
    }
    :wheels => {
      frame = @drawing.frame_over(place)
      if frame is some(at) and frame == @drawing.frame_over(end) {
        findings[at].wheels.push(part)
      } else {
        fail place.mistake("these wheels have to be under one vehicle's frame")
      }
    }
    :kingpin => {
      at = @trailer_of(part)
        else fail place.mistake("a V needs a trailer just above, and the vehicle ahead just below")
      findings[at].couple(:carrying(@ruler.position(place)), place)
    }
    :drawbar => {
      at = @trailer_of(part)
        else fail place.mistake("a drawbar has to touch one vehicle and then the next")
      findings[at].couple(:pulling_only, place)
    }
    :cargo => {
      item = @item(part)
      at = @drawing.frame_at(place.below()) else panic("a deck is part of a frame")
      findings[at].cargo.push(item)
    }
  }
}

// Returns the vehicle behind, if a coupling's two ends are on consecutive ones.
fn Sketch.trailer_of(self, coupling: Part) -> Size? {
  (ahead, behind) = try @drawing.joined_by(coupling)
  if ahead + 1 == behind { behind } else { none }
}

fn Findings.couple(edit self, coupling: Coupling, place: Place) {
  if @coupling is not none {
    fail place.mistake("these two vehicles already have a coupling")
  }

  @coupling = coupling
}

fn Sketch.span(self, place: Place, last: Int) -> Span {
  Span { from: @ruler.position(place), to: @ruler.position(place.in_column(last)) }
}

// Returns where an item ends. `beyond` is the cell just outside its bracket.
fn Sketch.item_end(self, bracket: Place, beyond: Place) -> Length {
  if @drawing.cell(beyond) is :cargo {
    @ruler.touching_edge(bracket, beyond)
  } else {
    @ruler.position(bracket)
  }
}

fn between_brackets(part: Part) -> Str { unicode.trim(part.text[1..part.text.size - 1]) }

fn Sketch.item(self, part: Part) -> Item {
  text = between_brackets(part)
  label = @legend.cargo.get(key_of(text)) else read_label(text, part.place)
  found = @drawing.deck_around(part.place.below())
  if found is some(deck) and part.last <= deck.last {
    (front, rear) = (part.place, part.place.in_column(part.last))
    span = Span { from: @item_end(front, front.left()), to: @item_end(rear, rear.right()) }
    if span.from == span.to {
      fail part.place.mistake("the dimensions give {label.name} no length")
    }

    return Item {
      name: label.name,
      weight: label.weight,
      span,
      deck: Deck { level: deck.place.row, span: @span(deck.place, deck.last) },
      is_fixed: @legend.fixed.has(key_of(label.name)),
    }
  }

  fail part.place.mistake(
    "all of {label.name} has to stand on a deck (===) with no trailer over it"
  )
}

// A listed item that isn't drawn would be left out of the loads.
fn Sketch.check_listed_cargo(self) {
  var drawn = Set<NameKey>()
  for part in @drawing.parts {
    if part.kind is :cargo { drawn.add(key_of(between_brackets(part))) }
  }

  for key, label in @legend.cargo {
    if not drawn.has(key) {
      fail label.place.mistake("the drawing has no [{label.name}]")
    }
  }
}

// A misspelled name would leave the real item free to be slid.
fn Sketch.check_fixed_cargo(self, findings: [Findings]) {
  var drawn = Set<NameKey>()
  for found in findings {
    for item in found.cargo { drawn.add(key_of(item.name)) }
  }

  for key, line in @legend.fixed {
    if not drawn.has(key) {
      fail line.place.mistake("the drawing has no item named {line.name}")
    }
  }
}

fn Sketch.vehicle(self, extent: Extent, listed: ListedVehicle, found: Findings) -> Vehicle {
  name = listed.label.name
  coupling = found.coupling
    else fail extent.place.mistake("{name} needs a coupling to the vehicle ahead, V or ---")
  if found.wheels.size != listed.limits.size {
    fail listed.label.place.mistake(
      "{name} has {found.wheels.size.with_noun("axle group", "axle groups")} "
        + "but {listed.limits.size.with_noun("limit", "limits")}"
    )
  }

  drawn = found.wheels.sorted_by(part => part.place.column)
  var groups = List<AxleGroup>()
  for at, wheels in drawn {
    groups.push(AxleGroup {
      name: listed.limits[at].name,
      limit: listed.limits[at].weight,
      center: @ruler.group_center(wheels.place, wheels.last),
      span: @span(wheels.place, wheels.last),
    })
  }

  if not can_stand(coupling, groups) {
    fail extent.place.mistake("{name} has to stand on {supports_needed(coupling)}")
  }

  if found.wheels.first_where(wheels => not @drawing.is_on_the_road(wheels)) is some(wheels) {
    fail wheels.place.mistake("these wheels are over another vehicle, and not on the road")
  }

  if coupling is :leading { check_facing(name, drawn[0], drawn[1]) }

  body = @span(extent.place, extent.last)
  center = found.center else (body.from + body.to) / 2
  Vehicle { name, tare: listed.label.weight, center, coupling, groups, cargo: found.cargo }
}

table supports_needed(coupling: Coupling) -> Str {
  :leading      => "two axle groups, one behind the other"
  :pulling_only => "one axle group, or two with one behind the other"
  :carrying(_)  => "its V and one axle group behind that"
}
