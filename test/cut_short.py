#!/usr/bin/env python3
"""Splits a file that has too many possible plans for the search's real limit on steps."""
import glob
import os
import random

from commands import run

WIDTH = 40
WARNING = "There were too many ways to split this to try them all. The best that were found"

# With so few different rows, most pairs determine many columns by chance.
rng = random.Random(1)
kinds = [",".join(f"value {rng.randrange(4)}" for _ in range(WIDTH)) for _ in range(9)]
header = ",".join(f"c{column}" for column in range(WIDTH))
original = "".join(f"{line}\n" for line in [header, *kinds * 20])
with open("wide.csv", "w", encoding="utf-8") as file:
    file.write(original)

summary = run("split", "wide.csv", "pieces").decode()
saving = len(original) - sum(map(os.path.getsize, glob.glob("pieces/*.csv")))
verdict = f"{WARNING} save {saving:,} bytes"
assert saving > 0 and summary.splitlines()[0] == verdict, summary
assert run("join", "pieces").decode() == original

# A second search stops at the same place.
report = run("analyze", "wide.csv").decode()
assert report.splitlines()[2] == verdict
with open("pieces/report.txt", encoding="utf-8") as file:
    assert file.read() == report
