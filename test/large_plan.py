#!/usr/bin/env python3
# Five trailers with 40 items each have to get their plan within seconds. Every row has room to move
# and every trailer needs a step of its own, which is about the most work that they can take.
import os
import re
import resource
import subprocess

TRAILERS, ITEMS, DECK = 5, 40, 260
rows = ["", "", "", "######", "O   O"]
legend = ["vehicle truck: 9 t", "limit steer: 9 t", "limit drive: 9 t", "cargo P: 500 kg"]


def paint(row, column, text):
    rows[row] = rows[row].ljust(column) + text


for trailer in range(TRAILERS):
    start = 8 + trailer * (DECK + 3)
    paint(0, start + 30, "[P]  " * ITEMS)
    paint(1, start, "=" * DECK + "#")
    paint(2, start, "#".ljust(DECK) + "#")
    paint(3, start - 2, "--#".ljust(DECK + 2) + "#")
    paint(4, start, "O".ljust(DECK) + "O")
    legend += [f"vehicle trailer {trailer}: 5 t", "limit front: 12500 kg", "limit rear: 13 t"]

width = len(rows[3]) - 1
rows.append("|" + f"{width * 50} mm".center(width - 1) + "|")
sketch = "\n".join(rows + legend)
command = [os.environ["PROGRAM"], "--plan"]
run = subprocess.run(command, input=sketch, capture_output=True, text=True)

assert run.returncode == 1, run.stderr
steps = re.findall(r"^Step \d+: slide the row of 40 .* on trailer (\d)\) back", run.stdout, re.M)
assert steps == list("01234"), run.stdout[-3000:]
assert run.stdout.endswith("Every axle group is within its limit.\n"), run.stdout[-3000:]

# This is processor time, which other work on the machine doesn't add to.
seconds = resource.getrusage(resource.RUSAGE_CHILDREN).ru_utime
assert seconds < 10, f"the plan took {seconds} s"

rounded = subprocess.run(command + ["--round"], input=sketch, capture_output=True, text=True)
assert rounded.returncode == 1, rounded.stderr
steps = re.findall(r"^Step .* on trailer (\d)\) back by \d+\.\d[05]0 m", rounded.stdout, re.M)
assert steps == list("01234"), rounded.stdout[-3000:]
assert rounded.stdout.endswith("Every axle group is within its limit.\n"), rounded.stdout[-3000:]

seconds = resource.getrusage(resource.RUSAGE_CHILDREN).ru_utime - seconds
assert seconds < 10, f"the rounded plan took {seconds} s"
