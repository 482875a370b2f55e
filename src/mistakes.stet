// Why a sketch is refused, and where.

// Both count from 0. A column is one on the screen, where some characters take two, or none.
pub data Place { row: Int, column: Int }

pub data Mistake { place: Place?, reason: Text }

pub fn Place.mistake(self, reason: Str) -> Mistake { Mistake { place: self, reason } }

pub fn Place.above(self) -> Place { Place { ..self, row: @row - 1 } }

pub fn Place.below(self) -> Place { Place { ..self, row: @row + 1 } }

pub fn Place.left(self) -> Place { @in_column(@column - 1) }

pub fn Place.right(self) -> Place { @in_column(@column + 1) }

pub fn Place.in_column(self, column: Int) -> Place { Place { ..self, column } }

pub fn Mistake.message(self) -> Text {
  place = @place else return @reason
  "line {place.row + 1}, column {place.column + 1}: {@reason}"
}
