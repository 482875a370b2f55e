// These draw tightly loaded trucks with two decks, and put ticks under some of the brackets.
import ./advice { suggest }
import ./sketch { read_train }
import ./testing/builders { loads_of }
import ./testing/drafting { Tick, halfway }
import ./testing/reading { item_ends }

type Blanks = Int where 0 <= it <= 2
type Kilograms = Int where 100 <= it <= 5000
type Stretch = Int where 1 <= it <= 900

// A bracket's tick, if it has one, is this many millimeters behind the tick before it, and 10 more
// for each column between them. So every stretch has its own scale.
data Parcel {
  is_tight: Bool,
  blanks: Blanks,
  padding: Blanks,
  weight: Kilograms,
  front_tick: Stretch?,
  rear_tick: Stretch?,
}

data Brackets { row: Int, first: Int, last: Int }

// The items are in reading order, as a vehicle's cargo is.
data Drawn { text: Text, items: List<Brackets>, ticks: List<Tick> }

const cab_columns = 12
const tail_column = 50

fn draw(decks: [[Parcel; 4]; 2]) -> Drawn {
  var text = "", legend = "vehicle truck: 8 t\nlimit steer: 90 t\nlimit drive: 90 t\n"
  var items = List<Brackets>(), stretches = Map.of_pairs([(tail_column, 500)])
  for row, parcels in decks {
    var line = " ".repeat(cab_columns)
    for parcel in parcels {
      if not parcel.is_tight { line += " ".repeat(parcel.blanks) }
      first = line.size
      line += "[{items.size}{" ".repeat(parcel.padding)}]"
      legend += "cargo {items.size}: {parcel.weight} kg\n"
      items.push(Brackets { row, first, last: line.size - 1 })
      if parcel.front_tick is some(stretch) { stretches[first] = stretch }
      if parcel.rear_tick is some(stretch) { stretches[line.size - 1] = stretch }
    }

    text += "{line.pad_end(tail_column)}#\n"
    text += "{"#".repeat(cab_columns).pad_end(tail_column, '=')}#\n"
  }

  text += "{"O".pad_end(tail_column)}O\n"
  var ticks: List<Tick> = [Tick { column: 0, position: 0 }]
  for column in stretches.keys().sorted() {
    previous = ticks[ticks.size - 1]
    position = previous.position + 10 * (column - previous.column) + stretches[column]
    ticks.push(Tick { column, position })
    text += "{"|{position} mm".pad_end(column)}|\n"
  }

  Drawn { text: text + legend, items, ticks }
}

fn Drawn.has_tick(self, column: Int) -> Bool { @ticks.any(tick => tick.column == column) }

// Whether the rear item's [ directly follows the front one's ], with no gap measured between them.
fn Drawn.touches(self, front: Brackets, rear: Brackets) -> Bool {
  front.row == rear.row
    and front.last + 1 == rear.first
    and not (@has_tick(front.last) and @has_tick(rear.first))
}

test "items that touch meet, and other brackets stay put" (decks: [[Parcel; 4]; 2]) {
  drawn = draw(decks)
  var expected = drawn.items.map(item => {
    (halfway(drawn.ticks, item.first, item.first), halfway(drawn.ticks, item.last, item.last))
  })

  for at in 1..drawn.items.size {
    (front, rear) = (drawn.items[at - 1], drawn.items[at])
    if not drawn.touches(front, rear) { continue }
    tick = drawn.ticks.first_where(tick => tick.column == front.last or tick.column == rear.first)
    meeting = tick?.position else halfway(drawn.ticks, front.last, rear.first)
    expected[at - 1].1 = meeting
    expected[at].0 = meeting
  }

  expect item_ends(drawn.text) == expected
}

// With a group just a kilogram over, almost any room that an item is thought to have gets used.
test "no item is slid toward one that it's drawn touching" (decks: [[Parcel; 4]; 2]) {
  drawn = draw(decks)
  var train = read_train(drawn.text)
  before = loads_of(train)
  overloaded = each(0, 1)
  train.vehicles[0].groups[overloaded].limit = before[0].axles[overloaded] - 1

  found = suggest(train, before) else return
  for slide in [found.shortest.slide, found.farthest.slide] {
    item = drawn.items[slide.item]
    expect not drawn.items.any(other => {
      if slide.offset > 0 { drawn.touches(item, other) } else { drawn.touches(other, item) }
    })
  }
}
