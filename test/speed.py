#!/usr/bin/env python3
"""No shape of file, and no order of its rows, may make the search much slower than usual. It goes
by processor time, and by an ordinary file on the same machine, so a busy one doesn't matter."""
import math
import os
import random
import resource
import shutil
import subprocess

import shapes

ROWS = 40_000
TIMES_USUAL = 6


def seconds_to_split(rows, limit=resource.RLIM_INFINITY):
    """Returns infinity if the run is stopped at the limit."""
    shapes.save("in.csv", rows)
    shutil.rmtree("pieces", ignore_errors=True)
    stop_at_limit = lambda: resource.setrlimit(resource.RLIMIT_CPU, (limit, limit))
    command = [os.environ["PROGRAM"], "split", "in.csv", "pieces"]
    child = subprocess.Popen(command, stdout=subprocess.DEVNULL, preexec_fn=stop_at_limit)
    _, status, usage = os.wait4(child.pid, 0)
    if os.WIFSIGNALED(status):
        return math.inf
    assert status == 0, status
    return usage.ru_utime + usage.ru_stime


def fixed_by_pair(rng):
    """Other columns may stand among the figures, and a few figures may be slips."""
    rows = shapes.people(rng, ROWS, rng.randint(20, 100), rng.randint(5, 20), 90)
    for _ in range(rng.randrange(3)):
        rng.choice(rows)[rng.randrange(3, 93)] = "?"
    place, flagged = rng.randrange(1, 93), rng.choice(rows)
    for row in rows:
        row[place:place] = [str(rng.randrange(80)), "y" if row is flagged else "n"]
    return rows


def late_answers(rng):
    late_rows = ROWS // rng.choice([3, 10, 30, 100])
    return shapes.survey(rng, ROWS, 200, late_rows, rng.randint(2, 8), rng.randint(2, 30))


def rare_flags(rng):
    """They may be too common to be almost constant, and may stand beside ordinary answers."""
    answers, most = rng.choice([0, 60]), rng.choice([5, 50, 500])
    rows = shapes.flags(rng, ROWS, 200 - answers, most)
    return shapes.with_ids([rng.choices("12345", k=answers) + row for row in rows])


def duplicates(rng):
    """From one row to half of them are duplicates, and a few more nearly are."""
    copies = rng.choice([1, 100, ROWS // 2])
    rows = shapes.measurements(rng, ROWS - copies, 100)
    rows += rng.choices(rows, k=copies)
    for _ in range(rng.choice([0, 5, 20])):
        rows.append(list(rng.choice(rows)))
        rows[-1][rng.randrange(100)] = "?"
    return rows


KINDS = [fixed_by_pair, late_answers, rare_flags, duplicates]

limit = math.ceil(TIMES_USUAL * seconds_to_split(shapes.measurements(random.Random(1), ROWS, 120)))
too_slow = []
for kind in KINDS:
    for order, arrange in shapes.ORDERS.items():
        rng = random.Random(order)
        seconds = seconds_to_split(arrange(rng, kind(rng)), limit)
        print(f"{kind.__name__}, {order}: {seconds:.1f} s of {limit}")
        if seconds > limit:
            too_slow.append(f"{kind.__name__}, {order}")
assert not too_slow, too_slow
