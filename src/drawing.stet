// Recognizes the parts in the drawing, and which frame cells make up one vehicle.
import ./mistakes { mistake_at }
import ./places { Place }
import ./screen { screen_columns }

pub type Cell =
  | blank
  | outline  // _ / \ or |, as for a cab. It weighs nothing, but it's in cargo's way.
  | deck     // =
  | chassis  // #
  | center   // *, which is part of a frame
  | kingpin  // V
  | wheels   // O, OO or O-O-O
  | drawbar  // ---
  | cargo    // [hay: 900 kg]

// A part that's drawn along one row, from `place` to the column `last`.
pub data Part { kind: Cell, place: Place, last: Int, text: Text }

pub type Drawing {
  cells: List<List<Cell>>,
  frame_numbers: Map<Place, Size>,
  pub readonly parts: List<Part>,     // In reading order, and without blanks and outlines.
  pub readonly frames: List<Extent>,  // From the front, in towing order.
}

// The columns that a frame or a deck takes up, from its leftmost cell to the column `last`.
pub data Extent { place: Place, last: Int }

table cell_for(symbol: Str) -> Cell? {
  " "                       => :blank
  "_" or "/" or "\\" or "|" => :outline
  "="                       => :deck
  "#"                       => :chassis
  "*"                       => :center
  "V"                       => :kingpin
  "O"                       => :wheels
  "-"                       => :drawbar
  "["                       => :cargo
  else                      => none
}

fn Cell.is_frame(self) -> Bool { self is :deck | :chassis | :center }

// Returns the last column of the part that starts at `place`.
fn part_end(kind: Cell, columns: [Str], place: Place) -> Int {
  var last = place.column
  match kind {
    :cargo => {
      while columns[last] != "]" {
        last += 1
        if last == columns.size or columns[last] == "[" {
          fail mistake_at(place, "this [ has no ]")
        }
      }
    }
    :wheels => while columns[last + 1..].find_where(symbol => symbol != "-") is some(dashes)
        and columns[last + 1 + dashes] == "O" {
      last += dashes + 1
    }
    :blank | :outline | :deck | :chassis | :drawbar => {
      while columns.get(last + 1) == columns[last] { last += 1 }
    }
    :center | :kingpin => {}
  }

  last
}

// There's a line for each row of the sketch. Those that aren't part of the drawing are empty.
pub fn Drawing.new(lines: [Str]) -> Drawing {
  var drawing = Drawing { cells: [], frame_numbers: Map(), parts: [], frames: [] }
  for line in lines { drawing.add_row(screen_columns(line)) }

  starts = drawing.parts.filter(part => part.kind.is_frame()).map(part => part.place)
  drawing.number_frames(starts.sorted_by(place => place.column))
  drawing.number_frames(drawing.towing_order())
  drawing
}

fn Drawing.add_row(edit self, columns: [Str]) {
  var row = List<Cell>()
  while row.size < columns.size {
    place = Place { row: @cells.size, column: row.size }
    symbol = columns[place.column]
    kind = cell_for(symbol) else fail mistake_at(place, "\"{symbol}\" means nothing in a drawing")
    last = part_end(kind, columns, place)
    row.grow_to(last + 1, kind)
    if kind is not :blank | :outline {
      @parts.push(Part { kind, place, last, text: columns[place.column..last + 1].join("") })
    }
  }

  @cells.push(row)
}

// Numbers the frames afresh, in the order that `starts` comes to them.
fn Drawing.number_frames(edit self, starts: [Place]) {
  @frame_numbers = Map()
  @frames = []
  for start in starts {
    if not @frame_numbers.has(start) { @add_frame(start) }
  }
}

// Returns each frame's leftmost cell, with a vehicle always after the one that tows it. Left to
// right isn't enough, since a trailer's nose may reach ahead of its dolly.
fn Drawing.towing_order(self) -> List<Place> {
  var towed_by = Map<Size, Size>()
  for part in @parts {
    if @joined_by(part) is some((ahead, behind)) { towed_by[behind] = ahead }
  }

  var order = List<Place>(), seen = Set<Size>()
  for frame in 0..@frames.size {
    var chain = List<Place>(), next: Size? = frame
    while next is some(at) and seen.add(at) {
      chain.push(@frames[at].place)
      next = towed_by.get(at)
    }

    order.append(chain.reversed())
  }

  order
}

// Numbers all the frame cells that are joined to `start`, side by side or one above the other.
fn Drawing.add_frame(edit self, start: Place) {
  var waiting: List<Place> = [start], last = start.column
  while waiting.pop() is some(place) {
    if not @cell(place).is_frame() or @frame_numbers.has(place) { continue }
    @frame_numbers[place] = @frames.size
    last = max(last, place.column)
    waiting.extend([place.above(), place.below(), place.left(), place.right()])
  }

  @frames.push(Extent { place: start, last })
}

pub fn Drawing.cell(self, place: Place) -> Cell {
  row = @cells.get(place.row) else return :blank
  row.get(place.column) else :blank
}

// Returns the number of the vehicle whose frame is drawn here, counting from the front.
pub fn Drawing.frame_at(self, place: Place) -> Size? { @frame_numbers.get(place) }

// Returns the vehicles ahead of and behind a coupling, if it touches a frame at each end.
pub fn Drawing.joined_by(self, part: Part) -> (Size, Size)? {
  (ahead, behind) = match part.kind {
    :kingpin => (part.place.below(), part.place.above())
    :drawbar => (part.place.left(), part.place.in_column(part.last).right())
    else => return none
  }

  (try @frame_at(ahead), try @frame_at(behind))
}

// Returns the vehicle whose frame is nearest above this place.
pub fn Drawing.frame_over(self, place: Place) -> Size? {
  for row in reverse 0..place.row {
    if @frame_at(Place { ..place, row }) is some(frame) { return frame }
  }

  none
}

// Whether there's no other vehicle anywhere below a group of wheels.
pub fn Drawing.is_on_the_road(self, wheels: Part) -> Bool {
  own = @frame_over(wheels.place)
  every row in wheels.place.row + 1..@cells.size {
    every column in wheels.place.column..=wheels.last {
      beneath = @frame_at(Place { row, column })
      beneath is none or beneath == own
    }
  }
}

// Whether cargo can stand on this cell. That takes a deck with nothing but cargo just above it, and
// no other vehicle overhead, such as a trailer's nose.
fn Drawing.takes_cargo(self, place: Place) -> Bool {
  is_deck = match @cell(place) {
    :deck => true
    :center => @cell(place.left()) is :deck and @cell(place.right()) is :deck
    else => false
  }

  own = @frame_at(place)
  is_deck and @cell(place.above()) is :blank | :cargo and every row in 0..place.row {
    overhead = @frame_at(Place { ..place, row })
    overhead is none or overhead == own
  }
}

// Returns the unbroken stretch of deck that this cell is in, if cargo can stand on it.
pub fn Drawing.deck_around(self, place: Place) -> Extent? {
  if not @takes_cargo(place) { return none }
  var first = place, last = place
  while @takes_cargo(first.left()) { first = first.left() }
  while @takes_cargo(last.right()) { last = last.right() }
  Extent { place: first, last: last.column }
}
