// A sketch has to be measured as it looks on a screen, whatever characters it's written in.
import unicode
import ./mistakes { Mistake }
import ./places { Place }
import ./sketch { read_train }
import ./testing/reading { item_ends, refusal }
import ./testing/samples { flatbed, road_train, train_to_scale }

table Symbol       | text: Str {
  letter           | "a"
  wide             | "鋼"
  accent           | "\u{301}"
  no_break_space   | "\u{a0}"
  wide_space       | "\u{3000}"
  zero_width_space | "\u{200b}"
  non_joiner       | "\u{200c}"
  joiner           | "\u{200d}"
  word_joiner      | "\u{2060}"
  byte_order_mark  | "\u{feff}"
  consonant        | "\u{91f}"
  virama           | "\u{94d}"
  vowel_sign       | "\u{940}"
  emoji            | "\u{1f404}"
  skin_tone        | "\u{1f3fd}"
  flag_letter      | "\u{1f1e6}"
}

fn text_of(symbols: [Symbol?]) -> Text { symbols.filter_map(symbol => symbol?.text).join("") }

// On a flatbed of 41 columns, this makes each of them 100 mm.
const four_meters = "|4 m".pad_end(40) + "|"

test "a name takes as many columns as it does on a screen" (symbols: [Symbol?; 8]) {
  name = "a{text_of(symbols)}z"
  last = unicode.display_width("[{name}")
  expect item_ends(flatbed("[{name}] [P: 1 t]", four_meters, 41, "cargo {name}: 1 t"))
    == [(0, 100 * last), (100 * (last + 2), 100 * (last + 9))]
}

test "a blank between dimensions takes as many columns as on a screen" (symbols: [Symbol?; 8]) {
  blank = text_of(symbols.filter(symbol => symbol?.text.is_blank() == true))

  // The second dimension starts below the [, and ends at the tail.
  first = unicode.display_width("|1m|{blank}")
  dimensions = "{four_meters}\n|1m|{blank}{"|2 m".pad_end(40 - first)}|"
  expect item_ends(flatbed("{" ".repeat(first)}[P: 1 t]", dimensions, 41, legend: ""))[0].0 == 2000
}

test "a character that takes no column, or three, moves nothing that's drawn after it" {
  // Each name is three columns wide. The first has a zero-width space, and the second is one
  // cluster of Devanagari letters.
  name = each("ha\u{200b}y", "\u{91f}\u{94d}\u{91f}\u{940}")
  expect item_ends(train_to_scale.replace("hay", name)) == item_ends(train_to_scale)
}

test "a warning sign that's shown as an emoji takes two columns" {
  expect item_ends(flatbed("[\u{26a0}\u{fe0f}: 1 t] [P]", "|  1600 mm      |", 17))
    == [(0, 800), (1000, 1200)]
}

test "a [ that's directly followed by a zero-width non-joiner is refused" {
  expect refusal(() => read_train(flatbed("[\u{200c}P]", "|  1100 mm |")))
    == "line 1, column 1: \"[\u{200c}\" means nothing in a drawing"
}

test "a no-break space between two dimensions moves no tick" {
  dimensions = "|1m|2m|\n|  3.1m|\n|1m|  |5 m |"
  expect item_ends(flatbed("       [P]", dimensions.replace("|  |", "|\u{a0} |")))
    == item_ends(flatbed("       [P]", dimensions))
}

// These are all the characters at which Unicode says that a line has to break, other than LF.
test "no kind of line break lets a comment hide a line" {
  line_break = each("\r", "\u{b}", "\u{c}", "\u{85}", "\u{2028}", "\u{2029}")
  lines = road_train.lines().map(line => "{line}")
  for row, line in lines {
    var commented = copy lines
    commented[row] = "; A note{line_break}{line}"
    found = read_train(commented.join("\n")) catch mistake {
      expect mistake.place == Place { row, column: 8 }
      continue
    }

    expect found == read_train(road_train)
  }
}

test "a comment may hold anything else" (symbols: [Symbol?; 8]) {
  comment = "\t; {text_of(symbols)}\t\u{200f}[hay: 5 t] \u{c}\r"
  expect read_train("{road_train}\n{comment}\n") == read_train(road_train)
}

test "a comment that ends in a lone CR doesn't swallow the cargo below it" {
  sketch = "; Load 7\r[hay: 9 t]\n==========\nO        O\n|  9 m   |\n"
  legend = "vehicle truck: 1 t\nlimit steer: 1 t\nlimit drive: 1 t"
  expect read_train(sketch + legend) fails Mistake {
    place: some(Place { row: 0, column: 8 }),
    reason: "end this comment with an ordinary line break",
  }
}

test "a byte-order mark, CR LF and trailing blanks change nothing" {
  expect read_train("\u{feff}" + train_to_scale.replace("\n", " \t\r\n"))
    == read_train(train_to_scale)
}
