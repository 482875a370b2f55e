// Which trucks are refused for facing right, by the axles in their two groups.
import server/scenarios
import ./main { refused, run_axles }
import ./sketch { read_train }
import ./testing/reading { refusal }

type Axles = Int where 1 <= it <= 4
type Dashes = Int where 0 <= it <= 2
data Wheels { axles: Axles, dashes: Dashes }

fn Wheels.draw(self) -> Text {
  ("O" + "{"-".repeat(@dashes)}O".repeat(@axles - 1)).pad_end(12)
}

// Draws a truck and a pulled trailer, with their four groups 12 columns apart.
fn draw(groups: [Wheels; 4]) -> Text {
  """
    {"#".repeat(23)}-{"#".repeat(24)}
    {groups.map(group => group.draw()).join("")}
    {"|20 m".pad_end(47)}|
    vehicle truck: 7 t
      limit steer: 9 t
      limit drive: 9 t
    vehicle trailer: 3 t
      limit front: 9 t
      limit rear: 9 t
    """
}

test "a train is refused just when its truck has more axles at the front" (groups: [Wheels; 4]) {
  found = refusal(() => read_train(draw(groups)))
  if groups[0].axles > groups[1].axles {
    expect found.starts_with("line 2, column 1: ") and found.contains("facing left")
  } else {
    expect found == "accepted"
  }
}

test "a semi-trailer's truck that faces right is told so" {
  sketch = """
    ==============
      O-O       V
               ########
               O-O   O
    |<----- 16 m ---->|
    vehicle truck: 7 t
      limit steer: 7 t
      limit drive: 17 t
    vehicle semi: 3 t
      limit tandem: 17 t
    """
  expect refusal(() => read_train(sketch)).contains("facing left")
}

test "a truck that's drawn facing right is refused" with scenarios {
  sketch = """
                           ___
             [bricks: 8 t]| |_\\
    ==================*===#####
         O-O               O
    |<-2m>|<---- 5 m ----->|1m|
    vehicle truck: 7 t
      limit steer: 7 t
      limit drive: 13 t
    """
  expect run_axles(sketch) == refused(
    "line 4, column 6: truck has more axles in its front group than in its rear one, "
      + "so draw it facing left, with a twin steer as one O"
  )
}
