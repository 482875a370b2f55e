// Counts columns as a screen does, so that a sketch lines up as it did for the person who drew it.
import unicode

// Splits a line into what each column shows. A wide symbol is in the first of its columns, and one
// that takes no room, such as a zero-width space, is in none.
pub fn screen_columns(line: Str) -> List<Text> {
  var columns = List<Text>()
  for symbol in unicode.graphemes(line) {
    width = unicode.display_width(symbol)
    for at in 0..width {
      columns.push(if at == 0 { symbol } else { "" })
    }

    // An accent still shows on its letter, even if something invisible comes between them.
    if width == 0 and not columns.is_empty() and symbol.chars.any(is_part_of_a_letter) {
      columns[columns.size - 1] += symbol
    }
  }

  columns
}

// Accents take no room of their own, and nor do the vowels and last consonants of Korean syllables.
fn is_part_of_a_letter(c: Char) -> Bool {
  unicode.category(c) is :nonspacing_mark | :enclosing_mark | :other_letter
    and not unicode.is_default_ignorable(c)
}

// Leaves out whatever doesn't show.
pub fn visible(text: Str) -> Text { screen_columns(text).join("") }
