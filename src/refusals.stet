// The checks that sketch.stet makes as it reads. Each fails with the reason and the place.
import unicode
import ./drawing { Drawing, Extent, Part }
import ./legend { Legend, ListedVehicle }
import ./mistakes { Mistake, mistake_at }
import ./names { NameKey }
import ./places { Place }
import ./train { AxleGroup, Coupling, can_stand }

// A tab's width depends on the editor, and other control characters could garble the report.
pub fn check_printable(line: Str, row: Int) {
  if locate(line, row, c => c.is_unsafe_to_print()) is some(place) {
    fail mistake_at(place, "use spaces here, and not a tab or another control character")
  }
}

// An editor may show the rest of a comment as a line of its own, which would then be left out.
pub fn check_comment(line: Str, row: Int) {
  if locate(line.trim_end(), row, is_line_break) is some(place) {
    fail mistake_at(place, "end this comment with an ordinary line break")
  }
}

fn is_line_break(c: Char) -> Bool {
  c is '\r' | '\u{b}' | '\u{c}' | '\u{85}' | '\u{2028}' | '\u{2029}'
}

// Returns the place of a line's first character that `is_wanted` accepts.
fn locate(line: Str, row: Int, is_wanted: fn(Char) -> Bool) -> Place? {
  (before, rest) = unicode.split_prefix_where(line, c => not is_wanted(c))
  if rest.is_empty() { none } else { Place { row, column: unicode.display_width(before) } }
}

pub fn check_vehicle_count(frames: [Extent], listed: [ListedVehicle]) {
  if frames.is_empty() {
    fail Mistake { place: none, reason: "the sketch has no vehicle, whose frame is drawn as ##==" }
  }

  if frames.size != listed.size {
    place = frames.get(listed.size)?.place else listed[frames.size].label.place
    fail mistake_at(
      place,
      "the sketch has {frames.size.with_noun("frame", "frames")} "
        + "but {listed.size.with_noun("vehicle line", "vehicle lines")}",
    )
  }
}

// A `cargo` line has to match all that's between some pair of brackets, or its weight would be left
// out of the loads. A `fixed` line has to match an item's name, or the real one could be slid.
pub fn check_names_are_drawn(legend: Legend, in_brackets: Set<NameKey>, items: Set<NameKey>) {
  if first_undrawn(legend.cargo, in_brackets) is some(line) {
    fail mistake_at(line.place, "the drawing has no [{line.name}]")
  }

  if first_undrawn(legend.fixed, items) is some(line) {
    fail mistake_at(line.place, "the drawing has no item named {line.name}")
  }
}

fn first_undrawn<Line>(lines: Map<NameKey, Line>, drawn: Set<NameKey>) -> read Line? {
  for key, line in lines {
    if not drawn.has(key) { return line }
  }

  none
}

pub fn check_limit_count(listed: ListedVehicle, wheels: [Part]) {
  if wheels.size != listed.limits.size {
    fail mistake_at(
      listed.label.place,
      "{listed.label.name} has {wheels.size.with_noun("axle group", "axle groups")} "
        + "but {listed.limits.size.with_noun("limit", "limits")}",
    )
  }
}

pub fn check_can_stand(name: Str, nose: Place, coupling: Coupling, groups: [AxleGroup]) {
  if not can_stand(coupling, groups) {
    fail mistake_at(nose, "{name} has to stand on {supports_needed(coupling)}")
  }
}

table supports_needed(coupling: Coupling) -> Str {
  :leading      => "two axle groups, one behind the other"
  :pulling_only => "one axle group, or two with one behind the other"
  :carrying(_)  => "its V and one axle group behind that"
}

pub fn check_on_the_road(drawing: Drawing, wheels: [Part]) {
  if wheels.first_where(group => not drawing.is_on_the_road(group)) is some(group) {
    fail mistake_at(group.place, "these wheels are over another vehicle, and not on the road")
  }
}
