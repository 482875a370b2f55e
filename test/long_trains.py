# Draws a truck with many trailers, and runs the built program on it. The scripts import this.
import os
import resource
import subprocess
from collections import namedtuple

# The seconds are processor time, which other work on the machine doesn't add to.
Run = namedtuple("Run", "report seconds")


class Sketch:
    """It starts as just the truck, whose frame is in row 3 and wheels in row 4."""

    def __init__(self, drive_limit, pallet_weight):
        self.rows = ["", "", "", "######", "O   O"]
        self.legend = ["vehicle truck: 9 t", "limit steer: 9 t", f"limit drive: {drive_limit}"]
        self.legend.append(f"cargo P: {pallet_weight}")

    def paint(self, row, column, text):
        self.rows[row] = self.rows[row].ljust(column) + text

    def text(self, millimeters_per_column):
        width = len(self.rows[3]) - 1
        dimension = "|" + f"{width * millimeters_per_column} mm".center(width - 1) + "|"
        return "\n".join(self.rows + [dimension] + self.legend)


def cure(sketch, *options):
    """Runs the program, which has to find the train overloaded, and then cure all of it."""
    start = resource.getrusage(resource.RUSAGE_CHILDREN).ru_utime
    command = [os.environ["PROGRAM"], *options]
    run = subprocess.run(command, input=sketch, capture_output=True, text=True)
    seconds = resource.getrusage(resource.RUSAGE_CHILDREN).ru_utime - start

    assert run.returncode == 1, run.stderr
    assert run.stdout.endswith("Every axle group is within its limit.\n"), run.stdout[-3000:]
    return Run(run.stdout, seconds)
