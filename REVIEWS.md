# Reviews

## 2027-01-09, at 7808fc3
One small bug was found, and none in the loads, the slides, the plans or `--round`.

### What was tried
- 3,000 generated sketches, each with and without `--plan` and `--round`, against a separate model
  that tries every millimeter. They had semi-trailers, dollies, pulled trailers, split and upper
  decks, touching and fixed items, ties, and limits close to the loads. Every position, axle load,
  verdict, slide, step and exit code agreed.
- The road train cut short at every byte, and 15,000 copies with a few cells changed. None panicked.
- Odd numbers, names that look like parts or keywords, wide and invisible characters, CR LF, CR, a
  byte order mark, UTF-16, a sketch given twice, the report piped back in, wrong options, a full disk.
- Size, with `--plan --round`: four trailers of 26 items took 0.2 s, 500 items on one deck 10 s, and
  15 trailers of 40 items 27 s, as README.md warns. One slide among 3,000 items took 1.2 s.

### Bug: a `fixed` line misses an item whose name looks the same but is encoded differently
```
        [Kühler: 4 t]     [Kühler: 5 t]
#####*===================================
   O                          O-O
|1m|<---------- 5 m ---------->|<- 2 m >|
vehicle truck: 7 t
  limit steer: 12 t
  limit drive: 6500 kg
fixed Kühler
```
**Input:** that sketch, with the second item's `ü` written as `u` and U+0308, as pasted text can have
it. The other two are U+00FC. Above, all three are U+00FC, so change that one before you run it.

**The right answer** is the one for the sketch as it stands above: both items are fixed, and "No slide
of one item safely cures an overload." Unicode holds the two spellings to be the same text, and they
look the same. README.md says that the line "fixes every item of that name", and rule 14 in NOTES.md
is "I'm never told to move fixed cargo."

**The program** fixes just the first, and says "Slide Kühler (now at 5.107 m on truck) forward by
between 0.903 m and 1.071 m." `--plan` slides it too. The only sign is that its row in the cargo table
lacks `fixed`. The same happens if one of two names ends in an invisible U+200C, or has a no-break space
for its space, though a U+200B is rightly ignored. It takes two items, since a `fixed` line that
matches none is refused.

### For the owner to decide
README.md or NOTES.md allows each of these, but each could hurt a user.

1. **`--plan --round` can leave a dolly tipping that `--plan` balances.** For the sketch below,
   `--plan` slides the steel 3.373 m and ends with the all-clear. With `--round` it's 3.400 m, and
   ends with "Unstable: dolly isn't balanced". Nothing says that the exact distance would have done.
   A single slide's range does stop at 3.379 m. This is the second open question in NOTES.md.
   ```
                                         [steel: 10 t]
                              ========================
   #####*#######               V
      O      O #-----*##########
                          O                    O-O
   |1m|<-4m->|<-3m-->|2m  |2m  |<----- 8 m ---->| 2m |
   vehicle truck: 7 t
     limit steer: 7 t
     limit drive: 13 t
   vehicle dolly: 3500 kg
     limit axle: 20 t
   vehicle trailer: 2 t
     limit tandem: 6175 kg
   ```
2. **`--round` can give millimeters with no warning.** Set the first tri-axle's limit in
   examples/road-train.txt to 19300 kg, and it says "between 1.409 m and 1.440 m". A driver who rounds
   that by habit leaves the overload at 1.400 m, and reaches the hay before 1.450 m. Only README.md
   says not to. With limits close to the loads, this was about a quarter of the generated ranges, and
   three in ten steps. Should the report say so? See the first open question in NOTES.md.
3. **A truck drawn facing right can get a false all-clear.** README.md says to draw it facing left,
   but this isn't refused. Its steer axle carries 9176 kg, which is held against the drive's limit, so
   it exits with 0. Its mirror image is reported as 2176 kg over.
   ```
                          ___
            [bricks: 8 t]| |_\
   ==================*===#####
        O-O               O
   |<-2m>|<---- 5 m ----->|1m|
   vehicle truck: 7 t
     limit steer: 7 t
     limit drive: 13 t
   ```
4. **A slide can make a tipping dolly worse.** In the sketch of 1, move the dolly's `*` six columns
   right, and set the tandem's limit to 7000 kg. The suggested 2.713 m takes the dolly's load from
   about 0.9 m off its axle to 1.3 m. The report calls it unstable before and after, but not worse.
   The owner has accepted this before.

## 2027-01-09, a second look, at 3af2eac
The code is the same as above, so that bug and those four points are still open. This review looked at
other ways to draw and measure a truck, and found one bug, which can give a false all-clear.

### What was tried
- Trucks drawn by hand: a B-double, a center-axle trailer, a box body with two decks, twin steer and
  lifted axles, overhanging cargo, dimensions above the truck, and ticks inside an axle group.
- 25 sketches laid out 2,500 other ways, in all four modes: legend, dimension and comment lines moved,
  dimensions repeated, weights in other units, and everything indented. No answer changed. The 32
  given cases pass.
- The columns of 41 names, in Indian, Thai, Arabic, Korean and other scripts, against the C library's
  widths. Only some emoji differ (point 4), and a direction mark is refused.
- Links, a dangling link, a link loop, a folder, a slow pipe, closed input, and odd file names.
- Five trailers of 40 items got their plan in about 1 s, with dollies, long names and very long decks.

### Bug: a tick between an axle group's measured axles moves the group, and hides an overload
```
           [steel: 16 t]
#####*==========================
   O            O-----------O
|1m|<--- 4 m -->|<- 1.4 m ->|1m|
   |<-3m ->|<- 2.3 m ->|
vehicle truck: 7 t
  limit steer: 9 t
  limit drive: 15 t
```
**Input:** that sketch. The tandem's axles are measured to be at 5.000 m and 6.400 m, and the steel
to run from 4.000 m to 6.300 m.

**The right answer** has the tandem halfway between its axles, at 5.700 m. It carries 15245 kg, which
is 245 kg over, and the exit code is 1. The program says just that if you add the line
`   |<---- 4.7 m ----->|`, which measures to the tandem's middle and tells it nothing new. It also puts
the tandem at 5.700 m if you remove the steel's dimensions. README.md says that "the sketch needn't be
to scale", and to "put a tick under whatever you've measured".

**The program** puts the tandem at 6.114 m, gives it 14011 kg, says "Every axle group is within its
limit." and exits with 0. A kingpin's tick does the same: if a `V` is measured to be 0.4 m ahead of the
middle of a drive tandem, and is drawn over its middle column, the tandem is put at the kingpin. The
steer then gets none of the trailer's weight.

NOTES.md does say that "an axle group acts at its middle column". It's listed as a bug all the same,
since measuring the cargo can't move the wheels.

### For the owner to decide
1. **A suggested range can end with no weight on the steer axle.** This says "back by between 1.000 m
   and 3.800 m", and shows only the loads at 1.000 m. At 3.800 m the steer carries 0 kg, so the truck
   can't be steered. Drawn that way, it gets the all-clear and exit code 0. A load only "lifts" below
   zero. Should a steer axle or a kingpin have a least load?
   ```
        [press: 10 t]
   #####==*===========================
      O              O-O
   |1m|<---- 4 m ---->|<---- 4 m --->|
   vehicle truck: 6 t
     limit steer: 7 t
     limit drive: 17 t
   ```
2. **Limits in the wrong order can give a false all-clear.** In the sketch of 1, swap the two `limit`
   lines. The front axle's 9500 kg is held against `drive`, and it exits with 0. README.md gives the
   order, but a group named `steer` behind one named `drive` isn't questioned. Refusing that would also
   catch the truck that faces right, in the review above.
3. **A line drawn from a tick down to the deck is a wall.** This says "No slide of one item safely cures
   an overload." Without the bars on line 3, it says to slide the item back by 1.734 m. NOTES.md says
   that an outline ends a deck, but README.md says only that it weighs nothing, and the report doesn't
   show where a deck ends.
   ```
   |1m|<--- 3 m --->|<-2m->|<-2m>|
      |             |      |
      |    [a: 9 t] |      |
   #####*=========================
      O                   O-O
   vehicle truck: 7 t
     limit steer: 9 t
     limit drive: 13 t
   ```
4. **Some emoji move the rest of their row by a column.** A warning sign (U+26A0 U+FE0F) counts as two
   columns, as in some terminals, but tmux 3.3 and Vim give it one. Put one in place of both `!` below.
   In those it lines up as before, but the steel is measured to start 0.25 m farther back, and the steer's
   overload of 300 kg becomes the all-clear. Should names whose width depends on the terminal be refused?
   ```
         [!]    [steel: 12 t]
   #####*========================
      O                  O-O
   |1m|<------- 5 m ----->|<-2m>|
   cargo !: 1 t
   vehicle truck: 7 t
     limit steer: 9 t
     limit drive: 13 t
   ```
