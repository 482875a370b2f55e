# axles

A truck can be within its total weight limit and still overload one set of wheels. You draw the truck
and its trailers from the side, in plain text, and `axles` finds the load on every axle group. It
compares those loads with your own limits, and tells you which cargo to slide to cure an overload.
Read [its limits](#limits-that-you-have-to-know) before you rely on it.

## A first example

The file examples/rigid-truck.txt has this sketch, of a 7 t truck that carries 8 t of bricks:

```
 ___
/_| |        [bricks: 8 t]
#####===*==================
   O               O-O
|1m|<---- 5 m ----->|<-2m>|

vehicle truck: 7 t
  limit steer: 7 t
  limit drive: 13 t
```

Build the program, and run it on that file:

    stet release -o out/axles
    out/axles examples/rigid-truck.txt

It prints this report, whose positions are measured from the front:

```
Cargo   On        From       To   Weight
bricks  truck  3.941 m  7.667 m  8000 kg

Vehicle  Axle group       At      Load     Limit
truck    steer       1.000 m   5254 kg   7000 kg  1746 kg to spare
truck    drive       6.000 m   9746 kg  13000 kg  3254 kg to spare
Total                         15000 kg

Vehicles 7000 kg + cargo 8000 kg = 15000 kg

Every axle group is within its limit.
```

Check the positions against the real truck, since every load follows from them.

## Drawing a truck

Draw the truck facing left, with spaces and not tabs. The file examples/road-train.txt has a longer
one, which uses most of what you can draw:

```
; A prime mover, a semi-trailer, a dolly and a second semi-trailer.

   ___     [hay: 6 t]   [steel: 18 t]              [wool: 9 t][P][P]
  /_| |  ==============================#        ==============================
  |   |    V                           #          V
  #####*#######                        #-------#######
     O    O-O                O-O-O               O-O                O-O-O
  |1m|3.8m |<---- 7.2 m ------>|<3.2m->|<- 4.4m ->|<----- 8 m ------->|<3.2m>|

vehicle prime mover: 9000 kg
  limit steer: 6500 kg
  limit drive: 16500 kg
vehicle lead trailer: 6500 kg
  limit tri-axle: 20000 kg
vehicle dolly: 2500 kg
  limit tandem: 16500 kg
vehicle rear trailer: 6000 kg
  limit tri-axle: 20000 kg
cargo P: 1200 kg
```

| Symbol | What it means |
|-|-|
| `===` | This is a deck, which can take cargo. |
| `###` | This is the rest of a frame. Any `=`, `#` and `*` that touch, side by side or one above the other, are one vehicle. |
| `*` | The empty vehicle's weight acts here. Without one it acts at the middle of the frame, so give a truck one, nearer its engine. |
| `O`, `OO`, `O-O-O` | Each is one axle group, which holds up the nearest frame above it. |
| `V` | This coupling carries weight. The trailer is just above it, and the vehicle ahead is just below. |
| `---` | This coupling only pulls. It touches a frame at each end. |
| `[steel: 18 t]` | This item stands just above a deck. It runs from bracket to bracket, and its weight acts at its middle. Items such as `[P][P]` touch. |
| `_ / \ \|` | These draw an outline, such as a cab, which weighs nothing. |
| `; words` | This is a comment, on a line of its own. |

The truck stands on two axle groups, and a semi-trailer on its `V` and one group. A vehicle that's
only pulled stands on two groups, or on one, as a dolly does.

**Dimension lines,** such as `|<- 3.8 m ->|90cm|`, give the distance from one tick (`|`) to the next,
in m, cm or mm. They have to reach from the front of the drawing to its tail. Each stretch between
ticks has its own scale, so put a tick under whatever you've measured. For an axle group, that's its
middle column, or else both of its outer axles. Further lines can add ticks, if a tick in the same
column ties them to the others.

**The legend** gives names and weights, in kg or t. Write `18000 kg` or `18 t`, with nothing between
the thousands.
- A `vehicle` line gives a vehicle's empty weight. List them from the front, with a dolly before the
  trailer that rests on it.
- Below each, a `limit` line gives the limit for each of its axle groups, also from the front.
- A line such as `cargo P: 1200 kg` gives the weight of every item that's drawn as `[P]`.
- A line such as `fixed crane` says that no item of that name may be slid. Fixed cargo still weighs,
  and is still in the way. The cargo table has `fixed` after its weight.

A sketch that can't be read is refused, with the reason and, where it has one, the line and column.
NOTES.md has the finer rules of measuring, names and ties.

## Options

    out/axles [--plan] [--round] [SKETCH]

With no file, the program reads standard input. If a group is overloaded, it suggests sliding the one
item that cures the most overloads, and gives the loads after the shortest distance. For the road
train above, it says:

```
Slide steel (now at 9.480 m on lead trailer) forward by between 1.129 m and 1.440 m.
```

**`--plan`** gives numbered steps in place of that slide, and then the whole report for the train that
they leave. Each step slides a row, which is one item, or several that follow one another on a deck,
touching or not. A row is named by its front item, where that stands just before the step, so follow
the steps in order. For examples/two-overloads.txt, they are:

```
Step 1: slide the row of 4 that starts with P (now at 5.880 m on lead trailer) forward by 0.618 m.
Step 2: slide wool (now at 23.200 m on rear trailer) forward by 0.631 m.
```

**`--round`** gives distances in multiples of 5 cm, for a forklift. A range is rounded inward, so the
steel above is slid by between 1.150 m and 1.400 m. A step is rounded up, so the later steps may
differ. The positions and loads are always for the distances that were printed.

The exit code is for the train as drawn. It's 0 if all is well, 1 if the train is overloaded or
unstable, 2 if the sketch can't be read, and 3 if the report can't be written. It's 141 if the report
is piped to a program that has stopped reading.

## Limits that you have to know

**An all-clear doesn't cover everything.**
- There's no gross limit, and no least load for a steer axle. The far end of a suggested range can
  leave 0 kg on the steer, and the report shows the loads only for the near end.
- A truck that faces right is refused only if its left group has more axles (`O`s) than its right one.
  Any other isn't caught, and its loads are held against the wrong limits. Draw a twin steer ahead of
  a single axle as one `O`.
- Limits in the wrong order are refused only if the truck's second one has "steer" in its name, in any
  capitals, and its first doesn't. No other order is checked.
- Some emoji, such as U+26A0 U+FE0F, count as two columns but take one in some terminals. The cargo
  after them is then measured farther back than it looks, which can hide an overload.

**Advice may not make the train fit to drive,** so read the verdict that follows it.
- Other overloads may be left. A plan may cure what one slide can't, but it has no step that only
  makes room for another.
- A dolly that already tips may be left tipping, or made worse.
- With `--round`, a distance that can't be rounded safely is still given to the millimeter, with no
  warning. Don't round it yourself.
- An outline that stands on a deck ends the deck there, even a `|` that's drawn down from a tick. No
  item is slid past it.
- A plan takes about 2 s for five trailers with 40 items each. That grows quickly, to about half a
  minute for 15 such trailers that each need a step.

**Some sketches are refused.**
- A vehicle can't stand on three supports, since its loads would depend on its springs.
- Cargo can't be stacked, so draw a stack as one item. Draw a carried trailer as an item too.
- A number in kg, cm or mm can't have exactly three digits after its point, since `18.000 kg` could
  mean 18 t. Any other point is a decimal point.
- A `[` that's directly followed by U+200C is refused.
- A weight is at most a million tonnes, a load a billion tonnes, and a sketch 10 km.

## What's proved

These proofs start from the train as it was measured, and end at the numbers that go into the report.
The claims on slides and plans are written in the few words that src/vocabulary.stet defines.

Of the loads, it's proved that:
- Every train gets its loads, unless one of them would be over a billion tonnes.
- The axle loads add up exactly to the vehicles plus their cargo.
- A pulling-only coupling passes on nothing.
- A vehicle on two supports shares its load by the lever rule, to the nearest kilogram.
- A dolly tips just when its load is negative, or is centered more than 0.5 m beyond its outer axles.
- The train is judged fit to drive just when nothing is over its limit, lifts or tips.

A slide is **safe** if it moves nothing that's fixed, and stays on its deck and clear of other cargo
all the way. It also mustn't start or add to an overload or a lift, start a dolly tipping, or take a
load past a billion tonnes. A **cure** is a safe slide that brings an overloaded group within its limit.

Of a suggested range, it's proved that:
- The search always finishes, and finds a range if any slide of one item is a cure. Before rounding,
  no such slide cures more than its shortest, or as many in less distance.
- Every distance in it is a cure, of as many overloads, and the loads at its two ends are right.
- A dolly that's balanced at the shortest distance is balanced at all of them. Before rounding, that's
  the only reason for which it leaves out a safe distance that way which cures as many.
- Rounding adds no distance to it. It then runs from its first round distance to the last that doesn't
  tip a dolly which the first balances. A range with no round distance is unchanged.

Of a plan, rounded or not, it's proved that:
- Each step is a cure that slides one row from where the steps before left it, and the positions and
  loads after it are right.
- Fixed cargo never moves, and no group is ever over its limit by more than it was as drawn.
- Before a step is rounded, no safe slide of any row is better, by the order of ties in NOTES.md.
- A step is rounded up just when that's safe, and leaves no dolly tipping that the exact distance
  would have balanced. It still cures as many.
- The plan always ends, but never while a slide of some row is a cure.

Of measuring, once the ticks have their positions, it's proved that:
- Every column between the outer ticks is measured to scale, and never ahead of one to its left. A
  column with a tick is measured at that tick.
- An axle group with ticks at both outer axles acts halfway between them, whatever other ticks there
  are. Any other group acts at its middle column.
- Two touching brackets are never given different positions, unless both have ticks.

The proofs rely on three things that are checked as the program runs. The ticks are in order, every
item has a length, and every vehicle stands on supports that a lever can solve.

## What's only tested

- Reading the sketch is tested, mostly on generated ones. That covers its numbers, ticks, vehicles,
  decks and items, which brackets touch, which names are the same, and what's refused.
- So is finding which items are fixed, and listing each deck's items in order from the front. The
  proofs of a plan rely on both.
- Printing the report is tested. For generated trains, every line is checked, and the printed slide or
  plan is followed, with and without `--round`. A dolly that tips has to be called unstable.
- The exit codes, the time that a plan takes, and that `--round` means 5 cm are tested on examples.
- That the program doesn't crash as it reads, measures, plans or prints is tested. Working out the
  loads, and finding and rounding a range, are proved not to.

To run every check, use `stet prove --thorough` and then `stet test --thorough --scripts`. Each
`.tests` file in src/ is named for the module or the rule that it checks, and src/testing/ has the
helpers that they share. The scripts in test/ run the built program.
