#!/usr/bin/env python3
"""Runs the built program on a season's worth of samples, whose true origins are known.

To try another size: large_batch.py TRAYS MARKERS
"""
import csv
import io
import os
import random
import subprocess
import sys
import tempfile

TRAYS, MARKERS = map(int, sys.argv[1:]) if sys.argv[1:] else (100, 300)
WELLS = [f"{row}{column}" for row in "ABCDEFGH" for column in range(1, 13)]
PARENTS = 96  # They fill the first tray.
FAMILY_SIZE = 48
TURNED_TRAY = 7

rng = random.Random(1)


def inbred():
    return rng.choices("AG", k=MARKERS)


def grow():
    """Yields each sample's name, stated parents, two sets of letters and expected verdict."""
    lines = [inbred() for _ in range(PARENTS)]
    for index, line in enumerate(lines):
        yield f"P{index}", "", "", line, line, None
    for index in range((TRAYS - 1) * len(WELLS)):
        if index % FAMILY_SIZE == 0:
            mother, father, neighbor = rng.sample(range(PARENTS), 3)
        egg, pollen, verdict = rng.choices(
            [
                (mother, father, "true cross"),
                (mother, mother, "self-pollination"),
                (mother, neighbor, "stray pollen"),
                (neighbor, neighbor, "likely mix-up"),
            ],
            weights=[80, 10, 7, 3],
        )[0]
        yield f"s{index}", f"P{mother}", f"P{father}", lines[egg], lines[pollen], verdict


scratch = tempfile.TemporaryDirectory()
program = os.path.abspath(os.environ["PROGRAM"])
os.chdir(scratch.name)

samples = list(grow())
with open("readings.csv", "w") as readings, open("samples.csv", "w") as sheet:
    print("sample", *(f"m{at}" for at in range(MARKERS)), sep=",", file=readings)
    print("sample,mother,father,tray,well", file=sheet)
    for index, (name, mother, father, *_) in enumerate(samples):
        tray, place = divmod(index, len(WELLS))
        source = (tray + 1) * len(WELLS) - 1 - place if tray == TURNED_TRAY else index
        cells = ("--" if rng.random() < 0.02 else a + b for a, b in zip(*samples[source][3:5]))
        print(name, ",".join(cells), sep=",", file=readings)
        print(name, mother, father, f"T{tray}", WELLS[place], sep=",", file=sheet)

command = [program, "readings.csv", "samples.csv", "--csv"]
output = subprocess.run(command, check=True, stdout=subprocess.PIPE, text=True).stdout
rows = list(csv.DictReader(io.StringIO(output)))
assert len(rows) == len(samples), len(rows)
for index, (row, (name, *_, verdict)) in enumerate(zip(rows, samples)):
    assert row["sample"] == name, row
    if index // len(WELLS) == TURNED_TRAY:
        assert row["verdict"] == "likely mix-up" and "rotated" in row["notes"], row
    else:
        assert row["verdict"] in ([verdict] if verdict else ["parent", "no pedigree"]), row
