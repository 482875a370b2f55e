// Which orders of limits are refused, for having the steer's second.
import server/scenarios
import ./main { refused, run_axles }
import ./sketch { read_train }
import ./testing/reading { refusal }

// Draws a truck and a pulled trailer, and gives their four axle groups these names.
fn draw(names: [Text]) -> Text {
  """
    #######################-########################
    O           O           O           O
    |20 m                                          |
    vehicle truck: 7 t
      limit {names[0]}: 9 t
      limit {names[1]}: 9 t
    vehicle trailer: 3 t
      limit {names[2]}: 9 t
      limit {names[3]}: 9 t
    """
}

// The last three only look like the word.
table Word | text: Str   | is_steer: Bool {
  steer    | "steer"     | true
  steering | "steering"  | true
  twin     | "twinsteer" | true
  drive    | "drive"     | false
  stee     | "stee"      | false
  teer     | "teer"      | false
  steel    | "steel"     | false
}

data Name { first: Word, second: Word?, capitals: [Bool; 5] }

fn Name.text(self) -> Text {
  var text = ""
  for at, letter in "{@first.text} {@second?.text else ""}".char_list() {
    text += if @capitals[at % 5] { "{letter}".upper_ascii() } else { "{letter}" }
  }

  text
}

fn Name.has_steer(self) -> Bool { @first.is_steer or @second?.is_steer == true }

test "a train is refused just when only its second limit says steer" (names: [Name; 4]) {
  found = refusal(() => read_train(draw(names.map(name => name.text()))))
  if names[1].has_steer() and not names[0].has_steer() {
    expect found.starts_with("line 6, column 3: ") and found.contains("from the front")
  } else {
    expect found == "accepted"
  }
}

test "a truck whose steer's limit comes second is refused" with scenarios {
  sketch = """
         [press: 10 t]
    #####==*===========================
       O              O-O
    |1m|<---- 4 m ---->|<---- 4 m --->|
    vehicle truck: 6 t
      limit drive: 17 t
      limit Steer axle: 7 t
    """
  expect run_axles(sketch) == refused(
    "line 7, column 3: list the limits from the front, "
      + "or if the rear group steers too, put \"steer\" in both names"
  )
}
