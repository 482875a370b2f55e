// Helps tests to draw a sketch, and to work out where its columns are. It shares no code with
// ruler.stet, which it's used to check.

// Writes over a row from this column on, and makes the row longer if it has to.
pub fn paint(edit row: Text, column: Int, symbols: Str) {
  line = row.pad_end(column + symbols.size)
  row = "{line[..column]}{symbols}{line[column + symbols.size..]}"
}

pub data Tick { column: Int, position: Int }

// The position halfway between two columns, to the nearest millimeter, with a half going up.
pub fn halfway(ticks: [Tick], a: Int, b: Int) -> Int {
  left = ticks.last_where(tick => 2 * tick.column <= a + b) else panic("the nose has a tick")
  right = ticks.first_where(tick => tick.column > left.column) else return left.position
  columns = right.column - left.column
  left.position
    + ((right.position - left.position) * (a + b - 2 * left.column) + columns) / (2 * columns)
}

pub fn in_meters(millimeters: Int) -> Text { "{(F64(millimeters) / 1000.0).to_fixed(3)} m" }
