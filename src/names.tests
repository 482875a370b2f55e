// Two names are generated letter by letter, and each is then encoded in a way of its own. Wherever
// they're compared, they have to be the same just when their letters are.
import unicode
import server/scenarios { CommandResult }
import ./main { run_axles }
import ./sketch { read_train }
import ./testing/reading { refusal, report_on }

// No letter can be spelled by putting others together.
table Letter | spellings: List<Text> {
  plain      | ["u"]
  capital    | ["U"]
  umlaut     | ["\u{fc}", "u\u{308}"]
  acute      | ["\u{fa}", "u\u{301}", "u\u{341}"]
  ring       | ["\u{c5}", "A\u{30a}", "\u{212b}"]
  two_marks  | ["\u{1ec7}", "e\u{323}\u{302}", "e\u{302}\u{323}", "\u{ea}\u{323}"]
  hangul     | ["\u{d55c}", "\u{1112}\u{1161}\u{11ab}", "\u{d558}\u{11ab}"]
  two        | ["2"]
  squared    | ["\u{b2}"]
  space      | [" ", "\u{a0}", "\u{2009}", "\u{202f}", "\u{3000}"]
}

table Invisible      | text: Str {
  soft_hyphen        | "\u{ad}"
  grapheme_joiner    | "\u{34f}"
  zero_width_space   | "\u{200b}"
  non_joiner         | "\u{200c}"
  joiner             | "\u{200d}"
  word_joiner        | "\u{2060}"
  variation_selector | "\u{fe0f}"
  byte_order_mark    | "\u{feff}"
}

type Choice = Int where 0 <= it < 60

// An invisible character may follow any character, even between a letter and its accent.
data Encoding { choices: [Choice; 4], invisibles: [Invisible?; 7], is_padded: Bool }

// The second name has the same letters as the first, or else one is changed or added.
type Change = same | replaced(Letter) | added(Letter)
data Pair { letters: [Letter; 3], change: Change, encodings: [Encoding; 2] }

fn Encoding.spell(self, letters: [Letter]) -> Text {
  var bare = "<"
  for at, letter in letters {
    bare += letter.spellings[@choices[at] % letter.spellings.size]
  }

  var name = ""
  for at, c in (bare + if @is_padded { "> " } else { ">" }).char_list() {
    name += "{c}{@invisibles[at % 7]?.text else ""}"
  }

  if @is_padded { " {@invisibles[0]?.text else ""} {name}" } else { name }
}

// Returns the two names, and whether they're the same.
fn Pair.names(self) -> (Text, Text, Bool) {
  var others = copy @letters[..]
  match @change {
    :same => {}
    :replaced(letter) => others[1] = letter
    :added(letter) => others.push(letter)
  }

  (@encodings[0].spell(@letters), @encodings[1].spell(others), others == @letters[..])
}

// Draws a truck with two decks, and an item at the front of each. Its steer is overloaded.
fn draw(upper: Str, lower: Str, legend: Str) -> Text {
  """
    {unicode.pad_end("[{upper}]", 80)}#
    {"=".repeat(80)}#
    {unicode.pad_end("[{lower}]", 80)}#
    {"=".repeat(80)}#
    {"O".pad_end(80)}O
    {"|8 m".pad_end(80)}|
    vehicle truck: 2 t
    limit steer: 2200 kg
    limit drive: 9 t
    {legend}
    """
}

test "a fixed line fixes just the items of its name" (pair: Pair) {
  (a, b, are_same) = pair.names()
  sketch = draw("{a}: 1 t", "{b}: 1 t", "fixed {each(a, b)}")
  expect read_train(sketch).vehicles[0].cargo.all(item => item.is_fixed) == are_same
  expect report_on(sketch, wants_plan: each(false, true)).contains("No slide of") == are_same
}

test "a fixed line is refused just when no item has its name" (pair: Pair) {
  (a, b, are_same) = pair.names()
  sketch = draw("{a}: 1 t", "P: 1 t", "fixed {b}")
  if are_same {
    expect report_on(sketch).contains("1000 kg  fixed")
  } else {
    expect refusal(() => read_train(sketch)).contains("has no item named")
  }
}

test "a cargo line weighs just the items of its name" (pair: Pair) {
  (a, b, are_same) = pair.names()
  sketch = draw(a, each(a, b), "cargo {b}: 700 kg")
  if are_same {
    expect report_on(sketch).contains("cargo 1400 kg")
  } else {
    expect refusal(() => read_train(sketch)).contains("line 1, column 1: expected")
  }
}

test "a line is a repeat just when its name is" (pair: Pair) {
  (a, b, are_same) = pair.names()
  (keyword, sketch) = each(
    ("cargo", draw(a, b, "cargo {a}: 1 t\ncargo {b}: 1 t")),
    ("fixed", draw("{a}: 1 t", "{b}: 1 t", "fixed {a}\nfixed {b}")),
  )
  if are_same {
    expect refusal(() => read_train(sketch)).contains("already has a {keyword} line")
  } else {
    expect report_on(sketch).contains("Total")
  }
}

test "a slide says which line just when the other item has its name" (pair: Pair) {
  (a, b, are_same) = pair.names()
  printed = report_on(draw("{a}: 1 t", "{b}: 1 t", ""), wants_plan: each(false, true))
  expect printed.contains(if are_same { "on truck, drawn on line" } else { "on truck) back" })
}

test "an accent is kept, even if a zero-width space parts it from its letter" {
  sketch = draw("Ku\u{200b}\u{308}hler: 1 t", "Kuhler: 1 t", "fixed K\u{fc}hler")
  expect read_train(sketch).vehicles[0].cargo.map(item => (item.name, item.is_fixed))
    == [("Ku\u{308}hler", true), ("Kuhler", false)]
}

test "an item has the name on its cargo line, as that spells it" {
  sketch = draw("oil drum", "oil\u{2009}drum", "cargo oil\u{a0}drum: 1 t")
  expect read_train(sketch).vehicles[0].cargo.all(item => item.name == "oil\u{a0}drum")
}

test "a name that isn't drawn is refused as it was written" {
  name = "Ku\u{308}hler\u{a0}2"
  expect refusal(() => read_train(draw("P: 1 t", "P: 1 t", "fixed {name}")))
    .ends_with("no item named {name}")
  expect refusal(() => read_train(draw("P: 1 t", "P: 1 t", "cargo {name}: 1 t")))
    .ends_with("has no [{name}]")
}

test "a fixed line fixes an item whose accent is a character of its own" with scenarios {
  sketch = """
            [K\u{fc}hler: 4 t]     [Ku\u{308}hler: 5 t]
    #####*===================================
       O                          O-O
    |1m|<---------- 5 m ---------->|<- 2 m >|
    vehicle truck: 7 t
      limit steer: 12 t
      limit drive: 6500 kg
    fixed K\u{fc}hler
    """
  stdout = """
    Cargo   On        From       To   Weight
    K\u{fc}hler  truck  1.893 m  4.036 m  4000 kg  fixed
    Ku\u{308}hler  truck  5.107 m  7.556 m  5000 kg  fixed

    Vehicle  Axle group       At      Load     Limit
    truck    steer       1.000 m   8597 kg  12000 kg  3403 kg to spare
    truck    drive       6.000 m   7403 kg   6500 kg  OVER by 903 kg
    Total                         16000 kg

    Vehicles 7000 kg + cargo 9000 kg = 16000 kg

    Overload: drive on truck is 903 kg over.

    No slide of one item safely cures an overload.

    """
  expect run_axles(sketch) == CommandResult { exit_code: 1, stdout }
}

test "a fixed line fixes an item with another kind of space, and an invisible character"
    with scenarios {
  sketch = """
            [oil drum: 4 t]   [oil\u{a0}drum\u{200c}: 5 t]
    #####*=======================================
       O                          O-O
    |1m|<---------- 5 m ---------->|<-- 2.5 m ->|
    vehicle truck: 7 t
      limit steer: 12 t
      limit drive: 7 t
    fixed oil drum
    """
  stdout = """
    Cargo     On        From       To   Weight
    oil drum  truck  1.893 m  4.393 m  4000 kg  fixed
    oil\u{a0}drum\u{200c}  truck  5.107 m  7.731 m  5000 kg  fixed

    Vehicle  Axle group       At      Load     Limit
    truck    steer       1.000 m   8367 kg  12000 kg  3633 kg to spare
    truck    drive       6.000 m   7633 kg   7000 kg  OVER by 633 kg
    Total                         16000 kg

    Vehicles 7000 kg + cargo 9000 kg = 16000 kg

    Overload: drive on truck is 633 kg over.

    No slide of a row safely cures an overload.

    """
  expect run_axles(sketch, "--plan") == CommandResult { exit_code: 1, stdout }
}
