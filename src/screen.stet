// Counts columns as a screen does, so that a sketch lines up as it did for the person who drew it.
import unicode

// Splits a line into what each column shows. A wide symbol is in the first of its columns, and one
// that takes no room, such as a zero-width space, is in none.
pub fn screen_columns(line: Str) -> List<Str> {
  var columns = List<Str>()
  for symbol in unicode.graphemes(line) {
    for at in 0..unicode.display_width(symbol) {
      columns.push(if at == 0 { symbol } else { "" })
    }
  }

  columns
}

// Leaves out whatever takes no room.
pub fn visible(text: Str) -> Text { screen_columns(text).join("") }
