// Draws a generated road train, and works out from its layouts what its sketch has to be read as.
//
// Each vehicle is laid out like this, though its bays are longer, and its upper deck is optional:
//
//      [0][1] | [2]
//     ==============#
//       [3]     [4] #
//     ===*====#=====#
//     V             #
//                   #####
//             O-O
import ../train { AxleGroup, Coupling, Deck, Item, Span, Train, Vehicle }
import ../units { Weight, max_kilograms }
import ./builders { Hold, Kind, loads_of }
import ./drafting { Tick, halfway, paint }

type Divider = absent | chassis | outline

table Wheels | symbol: Str {
  single     | "O"
  close      | "OO"
  tandem     | "O-O"
  triple     | "O-O-O"
}

type Blanks = Int where 0 <= it <= 2
type Columns = Int where 0 <= it <= 19
type Kilograms = Int where 0 <= it <= 9000
type Slack = Int where -400 <= it <= 3000

data Parcel { blanks: Blanks, is_long: Bool, weight: Kilograms, hold: Hold }
data Level { bays: [[Parcel?; 3]; 2], divider: Divider }
data GroupLayout { wheels: Wheels, indent: Columns, slack: Slack }

pub data Layout {
  kind: Kind,
  tare: Kilograms,
  star: Columns?,
  upper: Level?,
  lower: Level,
  groups: [GroupLayout; 2],
}

// One dimension. Its length is `scale` millimeters for each column, and `extra` more.
type Width = Int where 9 <= it <= 40
type Scale = Int where 10 <= it <= 400
pub data Stretch { columns: Width, scale: Scale, extra: Columns }

const divider_column = 22
const post_column = 45
const tail_column = 49

type Canvas { rows: List<Text>, ticks: List<Tick>, item_count: Int = 0 }

fn Canvas.span(self, first: Int, last: Int) -> Span {
  Span { from: halfway(@ticks, first, first), to: halfway(@ticks, last, last) }
}

// Where the bracket in one column is measured, given what's in the column just outside it.
fn Canvas.edge(self, row: Size, column: Int, outside: Int) -> Int {
  if @rows[row].get(outside) is not some('[' | ']') { return halfway(@ticks, column, column) }

  // Ticks are far apart, so at most one of the two brackets has one.
  tick = @ticks.first_where(tick => tick.column == column or tick.column == outside)
  tick?.position else halfway(@ticks, column, outside)
}

// Draws a deck along `row`, and its cargo above it.
fn Canvas.draw_level(edit self, level: Level, row: Size, start: Int) -> List<Item> {
  (divider, post) = (start + divider_column, start + post_column)
  paint(edit @rows[row], start, "=".repeat(post_column) + "#")
  if level.divider is :chassis { paint(edit @rows[row], divider, "#") }
  if level.divider is :outline { paint(edit @rows[row - 1], divider, "|") }

  var drawn = List<(Item, Int, Int)>()
  for bay, (first, last) in [(start, divider - 1), (divider + 1, post - 1)] {
    floor = if level.divider is :absent { @span(start, post - 1) } else { @span(first, last) }
    var column = first
    for parcel in level.bays[bay].filter_map(parcel => parcel) {
      name = "{@item_count}"
      @item_count += 1
      symbols = "[{name}".pad_end(if parcel.is_long { 4 } else { 3 }) + "]"
      column += parcel.blanks
      paint(edit @rows[row - 1], column, symbols)
      deck = Deck { level: row, span: floor }
      is_fixed = parcel.hold is :bolted
      item = Item { name, weight: parcel.weight, span: floor, deck, is_fixed }
      drawn.push((item, column, column + symbols.size - 1))
      column += symbols.size
    }
  }

  // An item can only be measured once its neighbors are drawn.
  drawn.map(((item, first, last)) => {
    span = Span { from: @edge(row - 1, first, first - 1), to: @edge(row - 1, last, last + 1) }
    Item { ..item, span }
  })
}

fn Canvas.draw_group(edit self, layout: GroupLayout, name: Str, column: Int) -> AxleGroup {
  paint(edit @rows[6], column, layout.wheels.symbol)
  last = column + layout.wheels.symbol.size - 1
  AxleGroup { name, limit: 0, center: halfway(@ticks, column, last), span: @span(column, last) }
}

fn Canvas.draw_vehicle(edit self, layout: Layout, name: Str, start: Int) -> Vehicle {
  var cargo = List<Item>()
  if layout.upper is some(level) {
    cargo = @draw_level(level, 1, start)
    paint(edit @rows[2], start + post_column, "#")
  }

  cargo.append(@draw_level(layout.lower, 3, start))
  paint(edit @rows[4], start + post_column, "#")
  paint(edit @rows[5], start + post_column, "#####")

  body = @span(start, start + tail_column)
  var center = (body.from + body.to) / 2
  if layout.star is some(indent) {
    paint(edit @rows[3], start + 1 + indent, "*")
    center = halfway(@ticks, start + 1 + indent, start + 1 + indent)
  }

  var coupling = Coupling.leading
  if layout.kind is :semi {
    paint(edit @rows[4], start, "V")
    coupling = :carrying(halfway(@ticks, start, start))
  } else if start > 0 {
    paint(edit @rows[4], start, "#")
    paint(edit @rows[5], start - 2, "--#")
    coupling = :pulling_only
  }

  var groups = List<AxleGroup>()
  var front = layout.groups[0], rear = layout.groups[1]

  // A truck with more axles at the front would be refused, as facing right.
  if start == 0 and front.wheels.symbol.count("O") > rear.wheels.symbol.count("O") {
    swap(edit front.wheels, edit rear.wheels)
  }

  if layout.kind is :dog {
    groups.push(@draw_group(front, "front", start + front.indent / 2))
  }

  groups.push(@draw_group(rear, "rear", start + 40 - rear.indent))
  Vehicle { name, tare: layout.tare, center, coupling, groups, cargo }
}

// Repeats the stretches until they reach the column `last`.
fn Canvas.new(stretches: [Stretch], last: Int) -> Canvas {
  var ticks: List<Tick> = [Tick { column: 0, position: 0 }], line = "|"
  while ticks.last() is some(Tick { column, position }) and column < last {
    stretch = stretches[ticks.size % stretches.size]
    length = stretch.columns * stretch.scale + stretch.extra
    line += "{length} mm".pad_end(stretch.columns - 1) + "|"
    ticks.push(Tick { column: column + stretch.columns, position: position + length })
  }

  Canvas { rows: List.filled(7, "") + [line], ticks }
}

fn legend_of(vehicles: [Vehicle]) -> Text {
  var legend = ""
  for vehicle in vehicles {
    legend += "vehicle {vehicle.name}: {vehicle.tare} kg\n"
    for group in vehicle.groups { legend += "limit {group.name}: {group.limit} kg\n" }
    for item in vehicle.cargo {
      legend += "cargo {item.name}: {item.weight} kg\n"
      if item.is_fixed { legend += "fixed {item.name}\n" }
    }
  }

  legend
}

pub data Drawn { text: Text, train: Train }

// The limits are close to the loads, so that there's often an overload that a slide can cure.
pub fn sketch_of(truck: Layout, towed: [Layout?], stretches: [Stretch]) -> Drawn {
  var layouts: List<Layout> = [Layout { ..truck, kind: :dog }], starts: List<Int> = [0]
  for layout in towed.filter_map(layout => layout) {
    layouts.push(layout)
    starts.push(starts[starts.size - 1] + tail_column + if layout.kind is :semi { -1 } else { 3 })
  }

  var canvas = Canvas(stretches, starts[starts.size - 1] + tail_column), vehicles = List<Vehicle>()
  for at, layout in layouts {
    vehicles.push(canvas.draw_vehicle(layout, "v{at}", starts[at]))
  }

  bearings = loads_of(Train { vehicles })
  for at, layout in layouts {
    for index, load in bearings[at].axles {
      vehicles[at].groups[index].limit =
        Weight.of(max(load + layout.groups[index].slack, 0)) else max_kilograms
    }
  }

  Drawn { text: "{canvas.rows.join("\n")}\n{legend_of(vehicles)}", train: Train { vehicles } }
}
