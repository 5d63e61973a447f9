"""Helpers that make up a file's rows, and split it into the folder `pieces`. A cell is text, or none
if it's missing."""
import re
import shutil

from commands import run


class Quoted(str):
    """A cell that's written in quotes, though it needs none."""


def spelling(cell):
    if cell is None:
        return ""
    has_quotes = isinstance(cell, Quoted) or re.search(r'^\Z|[",\r\n]', cell)
    return '"' + cell.replace('"', '""') + '"' if has_quotes else cell


def split(header, rows, *options, encoding="utf-8"):
    shutil.rmtree("pieces", ignore_errors=True)
    with open("in.csv", "w", newline="", encoding=encoding, errors="surrogateescape") as out:
        out.writelines(",".join(map(spelling, row)) + "\n" for row in [header, *rows])
    run("split", "-d", ",", *options, "in.csv", "pieces")


AWKWARD = [
    "it's", '"', "back\\slash\\", "a\r\nb", "\r \r\r\n\n\r", "\r\n" * 1100, "x\n.quit\n", "x;\ngo\n/\n",
    "\n\\.\n\\q\n", ":name :'name'", "$$ -- /*", "*/", "NULL", "\t ", "\x1a\x01", "Grüße", "\ufeff\uffff😀",
]  # fmt: skip

# Each has the value that stands in for a missing key, or a few that are nearly of one type.
POOLS = [
    ["", *AWKWARD],
    ["0", "-1", "7", "9223372036854775807", "-9223372036854775808", "9223372036854775806"],
    ["0", "19.90", "249.00", "-0.25", "0.00000000000001", "99999999999999.9", "123456789012345"],
    ["0001-01-01", "9999-12-31", "2024-02-29", "1582-10-10", "0099-03-04"],
    ["1.5", "1.50", "1", "1.0", "01", "-0", "1e3", "0.123456789012345", "2023-02-29", "2024-02-29"],
]


def generated_rows(rng, more_cells=()):
    """Each column is random, or follows one or two earlier ones."""
    row_count, columns = rng.choice([1, 5, 80, 400, 400]), []
    for _ in range(rng.randint(3, 12)):
        pool = rng.sample(rng.choice(POOLS), rng.randint(2, 5)) + [None] * rng.randrange(2)
        if more_cells:
            pool += rng.choice(more_cells)
        key = rng.sample(columns, min(len(columns), rng.choice([0, 0, 1, 2, 2])))
        keys = zip(*key) if key else range(row_count)
        chosen = {}
        columns.append([chosen.setdefault(values, rng.choice(pool)) for values in keys])
    return list(zip(*columns))
