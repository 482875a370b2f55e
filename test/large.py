#!/usr/bin/env python3
# Runs the built program on a train far longer than any real one: 50 trailers and 1,000 items.
import re

from long_trains import Sketch, cure

TRAILERS, ITEMS, PITCH = 50, 20, 110

# The drive group carries 18466 kg, which one slide can bring within this limit.
sketch = Sketch(drive_limit="18450 kg", pallet_weight="1 t")
for trailer in range(TRAILERS):
    start = 4 + trailer * PITCH
    sketch.paint(0, start, "  [P]" * ITEMS)
    sketch.paint(1, start, "=" * (PITCH - 4) + "#")
    sketch.paint(2, start, "V".ljust(PITCH - 4) + "#")
    sketch.paint(3, start + PITCH - 4, "######")
    sketch.paint(4, start + PITCH - 3, "O-O")
    sketch.legend += [f"vehicle trailer {trailer}: 5 t", "limit tandem: 26 t"]

text = sketch.text(millimeters_per_column=120)

report = cure(text).report
loads = [int(load) for load in re.findall(r" m +(-?\d+) kg +\d+ kg", report)]
before, after = loads[: TRAILERS + 2], loads[TRAILERS + 2 :]
assert sum(before) == sum(after) == 9000 + TRAILERS * (5000 + ITEMS * 1000), report[-3000:]

report = cure(text, "--round").report
assert re.search(r"^After sliding it \d+\.\d[05]0 m:$", report, re.M), report[-3000:]
