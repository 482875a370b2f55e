// A cell of the sketch, and the ways to get from it to others.

// Both count from 0. A column is one on the screen, where some characters take two, or none.
pub data Place { row: Int, column: Int }

// The line that it's on, counting from 1, as messages and the report do.
pub fn Place.line_number(self) -> Int { @row + 1 }

pub fn Place.above(self) -> Place { Place { ..self, row: @row - 1 } }

pub fn Place.below(self) -> Place { Place { ..self, row: @row + 1 } }

pub fn Place.left(self) -> Place { @in_column(@column - 1) }

pub fn Place.right(self) -> Place { @in_column(@column + 1) }

pub fn Place.in_column(self, column: Int) -> Place { Place { ..self, column } }
