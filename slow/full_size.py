#!/usr/bin/env python3
"""Gives `analyze` and `split` 30 seconds for each file of 100,000 rows, in each order. It takes
some minutes, and needs four cores to itself:

    stet build && PROGRAM=tmp/main slow/full_size.py
"""
import os
import random
import subprocess
import sys
import tempfile
import time

sys.path.insert(0, os.path.join(os.path.dirname(__file__), "..", "test"))
import shapes

ROWS = 100_000


def check(name, make, verdict):
    rng = random.Random(1)
    rows = make(rng)
    for order, arrange in shapes.ORDERS.items():
        with tempfile.TemporaryDirectory() as folder:
            shapes.save(f"{folder}/in.csv", arrange(rng, rows))
            for arguments in [["analyze", f"{folder}/in.csv"], ["split", f"{folder}/in.csv", f"{folder}/pieces"]]:
                start = time.monotonic()
                command = [os.environ["PROGRAM"], *arguments]
                output = subprocess.run(command, check=True, capture_output=True, timeout=30).stdout
                print(f"{name}, {order}: {arguments[0]} took {time.monotonic() - start:.1f} s", flush=True)
                assert verdict in output.decode(), output[:500]


def with_duplicate(rng):
    rows = shapes.measurements(rng, ROWS, 200)
    return rows + rows[-1:]


check("people", lambda rng: shapes.people(rng, ROWS, 100, 20, 200), "save 115,")
check("survey", lambda rng: shapes.survey(rng, ROWS, 400, 10_000), "No split saves")
check("flags", lambda rng: shapes.with_ids(shapes.flags(rng, ROWS, 399, 50)), "No split saves")
check("duplicate", with_duplicate, "No split saves")
