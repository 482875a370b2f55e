# Notes

## Open questions about the spec
- The spec gives no notation for a sketch, so README.md defines one.
- A vehicle on one axle group behind a pulling-only coupling (a dolly) can't be balanced by a
  lever. Its group takes all of its weight, and it's reported as tipping if that weight is centered
  more than 0.5 m beyond the group's outer axles. Is 0.5 m, about a wheel's radius, the right margin?
- "Creates no new overload" doesn't say whether an overload that's already there may grow. It may not.
- "Sliding" is taken literally: an item can't pass other cargo to reach a gap beyond it.

## Rules that must always hold
1. The axle loads, in whole kilograms, add up exactly to the vehicles plus their cargo.
2. A coupling marked as pulling only transfers no weight.
3. Each vehicle's weight is shared between its two supports by the lever rule, to the nearest kilogram.
4. A suggested move keeps the item on its deck and clear of other cargo, all the way.
5. A suggested move cures an overload, creates no new one, and makes none worse.
6. If sliding one item can safely cure an overload, I'm told how.
7. Nothing that I drew or listed is silently left out: a sketch that can't be read is refused, with
   the place and the reason.
