// These draw a truck and a pulled trailer, to see which are refused for being back to front.
import ./sketch { read_train }
import ./testing/reading { refusal }

type Axles = Int where 1 <= it <= 4
type Dashes = Int where 0 <= it <= 2
data Wheels { axles: Axles = 1, dashes: Dashes = 0 }

fn Wheels.draw(self) -> Text {
  ("O" + "{"-".repeat(@dashes)}O".repeat(@axles - 1)).pad_end(12)
}

// The groups are 12 columns apart, and the first two are the truck's.
fn draw(groups: [Wheels; 4], names: [Text]) -> Text {
  """
    {"#".repeat(23)}-{"#".repeat(24)}
    {groups.map(group => group.draw()).join("")}
    {"|20 m".pad_end(47)}|
    vehicle truck: 7 t
      limit {names[0]}: 9 t
      limit {names[1]}: 9 t
    vehicle trailer: 3 t
      limit {names[2]}: 9 t
      limit {names[3]}: 9 t
    """
}

test "a train is refused just when its truck has more axles at the front" (groups: [Wheels; 4]) {
  found = refusal(() => read_train(draw(groups, ["steer", "drive", "front", "rear"])))
  if groups[0].axles > groups[1].axles {
    expect found.starts_with("line 2, column 1: ") and found.contains("facing left")
  } else {
    expect found == "accepted"
  }
}

test "a semi-trailer's truck that faces right is told so" {
  sketch = """
    ==============
      O-O       V
               ########
               O-O   O
    |<----- 16 m ---->|
    vehicle truck: 7 t
      limit steer: 7 t
      limit drive: 17 t
    vehicle semi: 3 t
      limit tandem: 17 t
    """
  expect refusal(() => read_train(sketch)).contains("facing left")
}

// The last three only look like the word.
table Word | text: Str   | is_steer: Bool {
  steer    | "steer"     | true
  steering | "steering"  | true
  twin     | "twinsteer" | true
  drive    | "drive"     | false
  stee     | "stee"      | false
  teer     | "teer"      | false
  steel    | "steel"     | false
}

data Name { first: Word, second: Word?, capitals: [Bool; 5] }

fn Name.text(self) -> Text {
  var text = ""
  for at, letter in "{@first.text} {@second?.text else ""}".char_list() {
    text += if @capitals[at % 5] { "{letter}".upper_ascii() } else { "{letter}" }
  }

  text
}

fn Name.has_steer(self) -> Bool { @first.is_steer or @second?.is_steer == true }

test "a train is refused just when only its second limit says steer" (names: [Name; 4]) {
  found = refusal(() => read_train(draw([Wheels {}; 4], names.map(name => name.text()))))
  if names[1].has_steer() and not names[0].has_steer() {
    expect found.starts_with("line 6, column 3: ") and found.contains("from the front")
  } else {
    expect found == "accepted"
  }
}
