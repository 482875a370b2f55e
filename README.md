# axles

Reads a side view of a truck and its trailers, drawn in plain text, and finds the load on every axle
group. It compares the loads with your own limits, and suggests sliding one item to cure an overload,
or gives a plan that slides whole rows.

    stet release -o out/axles              # builds it
    out/axles examples/road-train.txt      # with no file, it reads standard input

That sketch is:

```
; A prime mover, a semi-trailer, a dolly and a second semi-trailer.

   ___     [hay: 6 t]   [steel: 18 t]              [wool: 9 t][P][P]
  /_| |  ==============================#        ==============================
  |   |    V                           #          V
  #####*#######                        #-------#######
     O    O-O                O-O-O               O-O                O-O-O
  |1m|3.8m |<---- 7.2 m ------>|<3.2m->|<- 4.4m ->|<----- 8 m ------->|<3.2m>|

vehicle prime mover: 9000 kg
  limit steer: 6500 kg
  limit drive: 16500 kg
vehicle lead trailer: 6500 kg
  limit tri-axle: 20000 kg
vehicle dolly: 2500 kg
  limit tandem: 16500 kg
vehicle rear trailer: 6000 kg
  limit tri-axle: 20000 kg
cargo P: 1200 kg
```

The report lists where each item was measured to be and what each coupling passes on. Then it says:

```
Vehicle       Axle group        At      Load     Limit
prime mover   steer        1.000 m   5999 kg   6500 kg  501 kg to spare
prime mover   drive        4.800 m  10679 kg  16500 kg  5821 kg to spare
lead trailer  tri-axle    12.000 m  22822 kg  20000 kg  OVER by 2822 kg
dolly         tandem      19.600 m  11462 kg  16500 kg  5038 kg to spare
rear trailer  tri-axle    27.600 m   8438 kg  20000 kg  11562 kg to spare
Total                               59400 kg

Vehicles 24000 kg + cargo 35400 kg = 59400 kg

Overload: tri-axle on lead trailer is 2822 kg over.

Slide steel (now at 9.480 m on lead trailer) forward by between 1.129 m and 1.440 m.
```

It ends with the loads after the shortest of those slides. It picks the slide that cures the most
overloads, so if some are left, ask for a plan. If an item on another deck has
the same name and position, it also says which line of the sketch the one to slide is drawn on.

If a dolly tips as drawn and the shortest slide balances it, the range stops at the last millimeter
at which it's still balanced.

The exit code is 0 if all is well, 1 if the train is overloaded or unstable, 2 if the sketch can't be
read, and 3 if the report can't be written. If it's piped to a program that has stopped reading, the
code is 141, as for other commands.

## A loading plan

    out/axles --plan examples/two-overloads.txt

With `--plan`, the report has numbered steps in place of the suggested slide:

```
Step 1: slide the row of 4 that starts with P (now at 5.880 m on lead trailer) forward by 0.618 m.
Step 2: slide wool (now at 23.200 m on rear trailer) forward by 0.631 m.
```

A row is one item, or several that follow one another on one deck, touching or not. They all go the
same distance. It's named by its front item, where that stands just before the step, so follow the
steps in order. An item may move in several of them.

Each step is the safe slide that cures the most overloads. Ties go to the shortest distance, then
the fewest items, the lightest row, the row that starts earliest in the cargo table, and forward.
The plan ends when no overload is left, or no slide cures one, so it has no step that only makes
room for another. Then comes "After the plan:" and the whole report for the train as it then stands.
If an overload is left, the last line is "No slide of a row safely cures an overload." The exit code
is always for the train as drawn.

To keep the wool where it is, add the line `fixed wool` to that sketch. The plan is then just step 1.

## Distances for a forklift

    out/axles --round examples/road-train.txt

`--round` gives the distances to slide in multiples of 5 cm, with or without `--plan`. The item and
its direction are the same, but the range's shortest distance is rounded up, and its longest down:

```
Slide steel (now at 9.480 m on lead trailer) forward by between 1.150 m and 1.400 m.
After sliding it 1.150 m:
```

In a plan, each step is chosen as above and then rounded up, so 0.618 m becomes 0.650 m. The next step
is chosen for the train that this leaves, so the later steps, and how the plan ends, may differ. The
positions and loads are never rounded, and are always for the distances that were printed.

**A distance that can't be rounded safely is still given to the millimeter,** so don't round it
yourself. That's a range with no multiple of 5 cm in it, such as 1.409 m to 1.440 m, or a step whose
extra distance wouldn't be safe, as when it would hit other cargo or overload another group. A step
also stays in millimeters if a dolly would tip after the rounded distance, but not after the exact
one. No other item or row is chosen for the sake of a round distance.

If it takes the rounded distance to balance a dolly, the range also stops before that tips again.

## Drawing a sketch

Draw the truck facing left, with spaces and not tabs. examples/rigid-truck.txt is a small start.

A sketch is refused if the first vehicle's front group has more axles (`O`s) than its rear group.
**Other trucks that face right aren't caught,** and their loads are held against the wrong limits.
Draw a twin steer ahead of a single axle as one `O`.

| Draw | For |
|-|-|
| `===` | A deck, which can take cargo |
| `###` | The rest of a frame. Any `=`, `#` and `*` that touch, side by side or one above the other, are one vehicle |
| `*` | Where the empty vehicle's weight acts. Without one it's the middle of the frame, so give a truck one, nearer its engine |
| `O`, `OO`, `O-O-O` | One axle group, which holds up the nearest frame above it. `O-O` gives a tandem a middle column to measure to |
| `V` | A coupling that carries weight, with the trailer just above it and the vehicle ahead just below |
| `---` | A coupling that only pulls, touching a frame at each end |
| `[steel: 18 t]` | An item, just above a deck. It runs from bracket to bracket, and its weight acts at its middle |
| `[P]` | An item whose weight is on a line such as `cargo P: 1200 kg`. Several may share that line |
| `_ / \ \|` | An outline, such as a cab. It weighs nothing |
| `; words` | A comment, on a line of its own |

**Dimension lines,** such as `|<- 3.8 m ->|90cm|`, give the distance between ticks, in m, cm or mm.
They have to reach from the front of the drawing to its tail. The sketch needn't be to scale, since
each stretch between ticks has its own, so put a tick under whatever you've measured. Further lines
can add ticks, if they're tied to the others by a tick in the same column.

**An axle group** whose first and last axles both have ticks acts halfway between those two, to the
nearest millimeter, with a half going up. No tick between them changes that, even one in its middle
column. Any other group acts at its middle column.

**Items touch** where a `]` is directly followed by a `[` on the same row, as in `[P][P]`. One ends
exactly where the other begins, so neither can slide toward the other, unless they go as a row.
- If neither bracket has a tick in its column, they meet halfway between the two columns, to the
  nearest millimeter, with a half going up.
- If just one has a tick, they meet at that tick.
- If both have ticks, you've measured a gap, and each stays at its own tick.

Every other bracket is measured at its own column.

**The legend** has a `vehicle` line for each frame, from the front, with its empty weight in kg or t.
A dolly comes before the trailer that rests on it, even if that trailer's nose reaches ahead of it.
Below each goes a `limit` line for each of its axle groups, also from the front. A sketch is refused
if the name in the first vehicle's second `limit` line contains "steer", in any capitals, and the name
in its first doesn't. **No other order is checked.**

**Fixed cargo** has a line such as `fixed crane`, which may go anywhere that a `cargo` line may. It
fixes every item of that name, on every vehicle. A fixed item still weighs and is still in the way,
but it's never slid, and no row reaches across it. The cargo table has `fixed` after its weight. A
`fixed` line is refused if it has no name, repeats another, or names no item in the drawing.

**Two items' names are the same** if they differ only in Unicode's equivalent spellings of a letter,
such as `ü` and `u` with U+0308, in the kind of space, or in invisible characters. That holds for
`fixed` lines, `cargo` lines, repeats of either, and "drawn on line". Capitals, accents and the number
of spaces between words still tell names apart.

**Numbers** have nothing between their thousands, so write `18000 kg` or `18 t`. A number in kg, cm
or mm with exactly three digits after its point, such as `18.000 kg`, is refused, since the point
could be taken as one between thousands. Any other point is a decimal point, so `18.000 t` is 18
tonnes, `5.000 m` is 5 meters and `7000.0 kg` is 7000 kg. Comments and names may hold such text.

The truck stands on two axle groups. A semi-trailer stands on its `V` and one group. A vehicle that's
only pulled stands on two groups, or on one, as a dolly does.

## What's proved, and what's tested

The proofs of loads and slides start from the train as it was measured, and end at the numbers that
go into the report. Reading the sketch and wording the report are only tested, except as said below.

Proved of the loads, for every train:
- It gets its loads, unless one of them would be over a billion tonnes.
- The axle loads add up exactly to the vehicles plus their cargo.
- A pulling-only coupling passes on nothing: the axles behind it carry exactly what's behind it.
- A vehicle on two supports shares its load by the lever rule, to the nearest kilogram, with a half
  going to the rear.
- A dolly is found to tip just when its load is negative, or is centered more than 0.5 m beyond its
  outer axles. No other vehicle is.
- The train is judged fit to drive just when nothing is over its limit, lifts or tips.

Below, a slide is **safe** if all of these hold:
- Nothing that moves is fixed, and it stays on its deck and clear of the other cargo there, all the way.
- No overload is created, and none gets worse.
- No axle group or coupling starts to lift, or lifts more, and no dolly starts to tip.
- No load goes past a billion tonnes.

So a safe slide needn't leave the train fit to drive. Other overloads may be left, and **a dolly that
already tips may be left tipping, or made worse.** Read the verdict that follows the slide or the plan.

Proved of a suggested range, rounded or not:
- Every distance in it is a safe slide of the same item, the same way. So the item never moves toward
  one that was measured to be right against it.
- Every distance cures the same number of overloads, and at least one.
- A dolly that's balanced at the shortest distance is balanced at all of them.
- The loads that are worked out for its two ends are right.

Proved of the search for that range, before any rounding:
- It always finishes, and if any safe slide of one item cures an overload, it finds a range.
- No safe slide of one item is better than the range's shortest: none cures more, or as many in less
  distance, or as many in the same distance with a lighter item. A row may do better.
- The range has every safe distance that way which cures as many, except those that would tip a dolly
  which the shortest one balances.

Proved of rounding that range:
- Rounding never adds a distance to it. If it has no round distance, it's unchanged.
- Otherwise it starts at the first round distance, and ends at the last one that doesn't tip a dolly
  which the first balances.

Proved of a plan, rounded or not, where a row is items on one deck that follow one another in the
cargo table:
- Each step is a safe slide of one row, from where the steps before left it, and cures an overload.
  Nothing else moves, and the row never reaches across an item that isn't in it.
- The positions and loads that are worked out after each step are right.
- Fixed cargo is always just where it was drawn. No group is ever over its limit by more than it was
  as drawn.
- Before a step is rounded, no safe slide of any row is better, by the order of ties given above.
- A step is rounded up just when the longer slide is safe, and leaves no dolly tipping that the exact
  one would have balanced. It still cures as many.
- The plan never goes on forever, and never ends while a safe slide of some row would cure an overload.

Proved of measuring, once the ticks have their positions:
- No column between the outer ticks is refused. Its position is to scale between the ticks on either
  side, to the nearest millimeter, and a column with a tick is measured at that tick.
- A column is never measured to be ahead of one to its left.
- An axle group with ticks at its first and last columns acts halfway between those two, whatever
  other ticks there are. Any other group acts at its middle column, to scale.
- Whenever two touching brackets both get a position, it's the same one, unless both have ticks.

Checked as it runs, and relied on by the proofs: the ticks are in order, every item has a length,
and every vehicle stands on supports that a lever can solve.

Only tested:
- Reading the sketch: its numbers, the ticks' positions, the vehicles, their wheels and couplings,
  the ends of each deck and item, and what's refused. Generated trains with several scales, two
  levels and split decks have to be read just as they were drawn. So do trains whose frames overhang
  one another, axle groups with ticks under any of their columns, and names with wide or invisible
  characters.
- Which items a `fixed` line fixes, and that the cargo table lists each deck's items together, from
  the front. The proofs of a plan rely on both, and those generated trains check them.
- Which names are the same. Generated names are encoded in several ways, and tried everywhere that
  names are compared.
- Refusing a truck with more axles at the front, or with its steer's limit second, on generated wheels
  and names.
- Refusing a point that could be between thousands. Generated numbers, in every unit and every place
  that takes one, have to be read as they were meant or else refused.
- Finding which brackets touch, where they meet, that the items' ends are put there, and that a
  measured gap is kept. Generated decks are compared with a model.
- Printing the report, which includes asking for a slide when there's an overload. Every line is
  checked for those generated trains, and the printed slide is tried on the deck as it was drawn.
  Among generated pallets that share a name, its words have to fit just one.
- Printing a plan. On those generated trains, the printed steps are followed in order, and have to
  end with every line of the printed report. "Drawn on line" in a step has fixed examples.
- That `--round` means 5 cm, that nothing is rounded without it, and that the rounded distances are the
  ones printed. The generated slides and plans above are followed both with it and without.
- That the program doesn't crash while it reads, measures, plans or prints. Working out the loads, and
  finding and rounding a range, are proved not to.
- The time that a plan takes, which is about 2 s for five trailers with 40 items each. It grows
  quickly beyond that, to about half a minute for 15 such trailers that each need a step.
- That the printed report calls a dolly unstable, and gives no all-clear, whenever it tips as drawn,
  after the shortest slide or after a plan. Generated dollies are checked against their printed
  loads.
- The exit codes, on fixed examples.
