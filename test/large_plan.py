#!/usr/bin/env python3
# Five trailers with 40 items each have to get their plan within seconds. Every row has room to move
# and every trailer needs a step of its own, which is about the most work that they can take.
import re

from long_trains import Sketch, cure

TRAILERS, ITEMS, DECK = 5, 40, 260

sketch = Sketch(drive_limit="9 t", pallet_weight="500 kg")
for trailer in range(TRAILERS):
    start = 8 + trailer * (DECK + 3)
    sketch.paint(0, start + 30, "[P]  " * ITEMS)
    sketch.paint(1, start, "=" * DECK + "#")
    sketch.paint(2, start, "#".ljust(DECK) + "#")
    sketch.paint(3, start - 2, "--#".ljust(DECK + 2) + "#")
    sketch.paint(4, start, "O".ljust(DECK) + "O")
    sketch.legend += [f"vehicle trailer {trailer}: 5 t", "limit front: 12500 kg", "limit rear: 13 t"]

text = sketch.text(millimeters_per_column=50)

report, seconds = cure(text, "--plan")
steps = re.findall(r"^Step \d+: slide the row of 40 .* on trailer (\d)\) back", report, re.M)
assert steps == list("01234"), report[-3000:]
assert seconds < 10, f"the plan took {seconds} s"

report, seconds = cure(text, "--plan", "--round")
steps = re.findall(r"^Step .* on trailer (\d)\) back by \d+\.\d[05]0 m", report, re.M)
assert steps == list("01234"), report[-3000:]
assert seconds < 10, f"the rounded plan took {seconds} s"
