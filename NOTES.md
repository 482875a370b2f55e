# Notes

## Rules that must always hold
1. The axle loads, in whole kilograms, add up exactly to the vehicles plus their cargo.
2. A coupling marked as pulling only transfers no weight.
3. Each vehicle's weight is shared between its two supports by the lever rule, to the nearest kilogram.
4. A suggested slide, or a step of a plan that I follow in order, keeps every item on its deck and
   clear of other cargo all the way. So no item passes another, or moves toward one that it touches,
   unless both are in the row that slides.
5. Each such slide or step cures an overload, creates no new one, and makes none worse.
6. If sliding one item that isn't fixed can safely cure an overload, I'm told how. A plan never stops
   while a safe slide of some row would cure one.
7. The loads and positions printed after a slide or a plan are the ones that I get by sliding just
   the distances that were printed, in order.
8. I'm never told to move fixed cargo, however its name was encoded.
9. While a dolly tips, I never get the all-clear, before or after a suggested slide or a plan.
10. Rounding a step never leaves a dolly tipping that the exact step would have balanced.
11. Nothing that I drew or listed is silently left out: a sketch that can't be read is refused, with
    the place and the reason.
12. Items that I drew touching have no gap between them and never overlap, unless I measured a gap,
    which is kept.
13. Once I've measured a group's first and last axles, nothing else that I measure changes where it
    acts between them.
14. A weight or length in kg, cm or mm is never read as a thousandth of what I meant because I put a
    point between its thousands.

## Other rules
- Each vehicle's rear support is rounded to the nearest kilogram, with a half going up, and its front
  support takes the rest. The rounded coupling load is what the vehicle ahead carries.
- Positions are in whole millimeters from the leftmost tick.
- A vehicle with no `*` has its weight halfway between its measured ends, rounded toward the front.
- A load that's exactly at its limit is legal.
- A negative load on an axle group or a coupling is printed as it is, and reported as unstable. No
  slide is suggested for that alone, and a slide never starts it, adds to it, or tips a vehicle.
- A vehicle on one axle group behind a pulling-only coupling (a dolly) can't be balanced by a
  lever. Its group takes all of its weight, and it's reported as tipping if that weight is centered
  more than 0.5 m beyond the group's outer axles, or if it's negative.
- A slide may put more weight off center on a dolly that already tips, since that dolly has to be
  put right anyway. The report after the slide goes on calling it unstable, as long as it tips.
- Where the shortest slide balances a dolly that tipped as drawn, the range stops at the last
  millimeter at which it's still balanced. Once a step of a plan balances one, no later step tips it.
- With `--round`, a range's shortest distance is rounded up to a multiple of 5 cm, and its longest
  down. If it's only the rounded shortest distance that balances a dolly, the range stops at the last
  multiple at which that's still balanced.
- With `--round`, a step's distance is rounded up if that's safe and keeps rule 18, and the next step
  is chosen for the train that it leaves.
- Of the slides that cure the most overloads, the shortest is suggested, and then the lightest item.
- A row is on one deck, so it never reaches past a `#` or an outline. Fixed cargo on another level
  doesn't break a row.
- A `fixed` line has just a name. `fixed crane: 3 t` is refused, since no item has that name.
- Equivalent spellings are Unicode's canonical ones, so `m²` isn't `m2`, and `Ａ` isn't `A`. Invisible
  characters are its default ignorable ones, which include the soft hyphen. A mark that changes the
  direction of text is refused, except in a comment.
- An item that gets its weight from a `cargo` line is printed with that line's spelling of its name.
- An accent belongs to the letter before it, even if an invisible character comes between them.
- A deck ends at a `#`, under an outline that stands on it, and where another vehicle overhangs it.
  A `*` is part of a deck only if it has a `=` on each side.
- A vehicle may have decks at several heights. Cargo can't be stacked, so draw a stack as one item.
- Columns are counted as a terminal shows them: two for `鋼`, and none for a zero-width space.
- Lines end in LF or CR LF. Any other line break before more text is refused, even in a comment.
- A `|` is a tick only if a dimension starts or ends at it, so a stray one doesn't move a bracket.
- Only cargo touches cargo: a bracket beside a `#` or an outline stays at its own column.
- An item that the dimensions give no length, even once it meets those that it touches, is refused.
- A vehicle on three supports is refused, since its loads would depend on its springs.
- Wheels that are over another vehicle's frame are refused. Draw a carried trailer as an item.
- Dimensions that disagree, even by a millimeter, are refused. So is a `cargo` line that isn't drawn.
- Numbers have no commas, and are never rounded as they're read. So that the arithmetic stays exact,
  a weight is at most a million tonnes, a load a billion tonnes, and a sketch 10 km.
