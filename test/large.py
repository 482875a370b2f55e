#!/usr/bin/env python3
# Runs the built program on a train far longer than any real one: 50 trailers and 1,000 items.
import os
import re
import subprocess

TRAILERS, ITEMS, PITCH = 50, 20, 110
rows = ["", "", "", "######", "O   O"]

# The drive group carries 18466 kg, which one slide can bring within this limit.
legend = ["vehicle truck: 9 t", "limit steer: 9 t", "limit drive: 18450 kg", "cargo P: 1 t"]


def paint(row, column, text):
    rows[row] = rows[row].ljust(column) + text


for trailer in range(TRAILERS):
    start = 4 + trailer * PITCH
    paint(0, start, "  [P]" * ITEMS)
    paint(1, start, "=" * (PITCH - 4) + "#")
    paint(2, start, "V".ljust(PITCH - 4) + "#")
    paint(3, start + PITCH - 4, "######")
    paint(4, start + PITCH - 3, "O-O")
    legend += [f"vehicle trailer {trailer}: 5 t", "limit tandem: 26 t"]

width = len(rows[3]) - 1
rows.append("|" + f"{width * 120} mm".center(width - 1) + "|")
sketch = "\n".join(rows + legend)
run = subprocess.run([os.environ["PROGRAM"]], input=sketch, capture_output=True, text=True)

assert run.returncode == 1, run.stderr
loads = [int(load) for load in re.findall(r" m +(-?\d+) kg +\d+ kg", run.stdout)]
before, after = loads[: TRAILERS + 2], loads[TRAILERS + 2 :]
assert sum(before) == sum(after) == 9000 + TRAILERS * (5000 + ITEMS * 1000), run.stdout[-3000:]
assert run.stdout.endswith("Every axle group is within its limit.\n"), run.stdout[-3000:]

command = [os.environ["PROGRAM"], "--round"]
rounded = subprocess.run(command, input=sketch, capture_output=True, text=True)
assert rounded.returncode == 1, rounded.stderr
assert re.search(r"^After sliding it \d+\.\d[05]0 m:$", rounded.stdout, re.M), rounded.stdout[-3000:]
assert rounded.stdout.endswith("Every axle group is within its limit.\n"), rounded.stdout[-3000:]
