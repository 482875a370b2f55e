# Notes

## Rules that must always hold
1. The axle loads, in whole kilograms, add up exactly to the vehicles plus their cargo.
2. A coupling marked as pulling only transfers no weight.
3. Each vehicle's weight is shared between its two supports by the lever rule, to the nearest kilogram.
4. A suggested slide, or a step of a plan that I follow in order, keeps every item on its deck and
   clear of other cargo all the way. So no item passes another, or moves toward one that it touches,
   unless both are in the row that slides.
5. Each such slide or step cures an overload, creates no new one, and makes none worse.
6. If sliding one item that isn't fixed can safely cure an overload, I'm told how. A plan never stops
   while a safe slide of some row would cure one.
7. The loads and positions printed after a slide or a plan are the ones that I get by sliding just
   the distances that were printed, in order.
8. I'm never told to move fixed cargo, however its name was encoded.
9. While a dolly tips, I never get the all-clear, before or after a suggested slide or a plan.
10. Rounding a step never leaves a dolly tipping that the exact step would have balanced.
11. Nothing that I drew or listed is silently left out: a sketch that can't be read is refused, with
    the place and the reason.
12. Items that I drew touching have no gap between them and never overlap, unless I measured a gap,
    which is kept.
13. Once I've measured a group's first and last axles, nothing else that I measure changes where it
    acts between them.
14. A weight or length in kg, cm or mm is never read as a thousandth of what I meant because I put a
    point between its thousands.

## Other rules

### Loads
- Each vehicle's rear support is rounded to the nearest kilogram, with a half going up, and its front
  support takes the rest. The rounded coupling load is what the vehicle ahead carries.
- A load that's exactly at its limit is legal.
- A negative load on an axle group or a coupling is printed as it is, and reported as unstable. No
  slide is suggested for that alone.
- A vehicle on one axle group behind a pulling-only coupling (a dolly) can't be balanced by a lever,
  so its group takes all of its weight.

### Slides and plans
- Of the safe slides that cure the most overloads, the shortest is chosen. Further ties go to the
  fewest items, the lightest row, the row that starts earliest in the cargo table, and then forward.
- A row is on one deck, so it never reaches past a `#` or an outline. Nor does it reach across fixed
  cargo, though fixed cargo on another level doesn't break it. An item may move in several steps.
- If an overload is left after a plan, the last line is "No slide of a row safely cures an overload."
- `--round` never chooses another item, row or direction for the sake of a round distance.
- If an item on another deck has the same name and position, a slide or a step also says which line
  its own is drawn on.

### Measuring
- Positions are in whole millimeters from the leftmost tick, with a half going up. But a vehicle with
  no `*` has its weight halfway between its measured ends, rounded toward the front.
- Items touch where a `]` is directly followed by a `[`. If neither bracket has a tick, they meet
  halfway between the two columns. If just one has, they meet at that tick. If both have, each stays
  at its own. Every other bracket is measured at its own column, even beside a `#` or an outline.
- A `|` is a tick only if a dimension starts or ends at it, so a stray one doesn't move a bracket.
- Columns are counted as a terminal shows them: two for `鋼`, and none for a zero-width space.
- A deck ends at a `#`, and where another vehicle overhangs it. A `*` is part of a deck only if it has
  a `=` on each side. A vehicle may have decks at several heights.
- Vehicles are in the order that they're towed, even if a trailer's nose reaches ahead of its dolly.

### Names
- Two items' names are the same if they differ only in Unicode's equivalent spellings of a letter, in
  the kind of space, or in invisible characters. That holds for `fixed` lines, `cargo` lines, repeats
  of either, and "drawn on line". Capitals, accents and the number of spaces between words still tell
  names apart.
- Equivalent spellings are Unicode's canonical ones, so `m²` isn't `m2`, and `Ａ` isn't `A`. Invisible
  characters are its default ignorable ones, which include the soft hyphen.
- An accent belongs to the letter before it, even if an invisible character comes between them.
- An item that gets its weight from a `cargo` line is printed with that line's spelling of its name.

### Refusals
- A `fixed` line may go anywhere that a `cargo` line may, and has just a name. So `fixed crane: 3 t` is
  refused. Either line is refused if it has no name, repeats another, or names nothing that's drawn.
- Dimensions that disagree, even by a millimeter, are refused.
- An item that the dimensions give no length, even once it meets those that it touches, is refused.
- Wheels that are over another vehicle's frame are refused.
- Numbers have no commas, and are never rounded as they're read. A comment or a name may hold text that
  would be refused as a number.
- Lines end in LF or CR LF. Any other line break before more text is refused, even in a comment.
- A mark that changes the direction of text is refused, except in a comment.
