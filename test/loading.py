"""The suite that load_sqlite.py and load_postgres.py run. It gives the built program's scripts to a
real database, and compares its view with the original."""
import bisect
import datetime
import json
import os
import random
import re
import string
import time

from commands import attempt, run
from exports import AWKWARD, Quoted, generated_rows, spelling, split


def model_type(cells):
    """A model of README.md's table of types. NOTES.md says how digits and spellings are counted."""
    values = {cell for cell in cells if cell is not None}
    if not values:
        return "TEXT"
    if all(re.fullmatch(r"0|-?[1-9][0-9]*", v) and len(v) < 22 and -(2**63) <= int(v) < 2**63 for v in values):
        return "BIGINT"
    if all(re.fullmatch(r"(?!-[0.]*\Z)-?(0|[1-9][0-9]*)(\.[0-9]+)?", v) for v in values):
        is_short = all(sum(map(str.isdigit, value)) <= 15 for value in values)
        if is_short and len(set(map(float, values))) == len(values):
            return "NUMERIC"
    try:
        is_date = all(datetime.date.fromisoformat(value).isoformat() == value for value in values)
    except ValueError:
        is_date = False
    return "DATE" if is_date else "TEXT"


def with_nulls(rows, nulls):
    return [[None if cell in nulls and spelling(cell) == cell else cell for cell in row] for row in rows]


def sql_arguments(nulls):
    return ["sql", *(word for text in nulls for word in ["--null", text]), "pieces"]


def check_pieces(database, header, rows, names=None, nulls=()):
    """Returns the outline, and how many seconds it took to read the view."""
    if os.path.exists("load.sql"):
        os.remove("load.sql")
    outline = run(*sql_arguments(nulls), "-o", "load.sql").decode()
    database.load()
    start = time.monotonic()
    found_names, found = database.view()
    seconds = time.monotonic() - start

    rows = with_nulls(rows, nulls)
    names = names or ["row_number", *header]
    assert found_names == [database.shown_name(name) for name in names], found_names
    kinds = ["BIGINT", *(model_type(row[column] for row in rows) for column in range(len(header)))]
    for name, kind in zip(names, kinds):
        assert f"\n  {name} {kind}" in outline, (name, kind, outline)
    assert len(found) == len(rows), len(found)
    for number, row in enumerate(rows):
        cells = zip([str(number + 1), *row], kinds)
        expected = tuple(None if cell is None else database.shown(cell, kind) for cell, kind in cells)
        assert found[number] == expected, (found[number], expected)
    return outline, seconds


def check(database, header, rows, *options, names=None, nulls=(), encoding="utf-8"):
    split(header, rows, *options, encoding=encoding)
    return check_pieces(database, header, rows, names, nulls)[0]


def check_generated(database):
    outlines = ""
    for seed in range(120):
        rows = generated_rows(random.Random(seed))
        outlines += check(database, [f"c{column}" for column in range(len(rows[0]))], rows)
    for key in [r"UNIQUE \(\w+\)", r"UNIQUE \(\w+, ", r"PRIMARY KEY \(\w+, ", r"FOREIGN KEY \(\w+, "]:
        assert len(re.findall(key, outlines)) >= 3, key


def has_clash(header, rows):
    """Whether two rows have the key of one of the pieces, and differ in its other columns."""
    with open("pieces/schema.json", encoding="utf-8") as file:
        lookups = json.load(file)["lookups"]
    records = [dict(zip(header, row)) for row in rows]
    count = lambda names: len({tuple(record[name] for name in names) for record in records})
    keys = [[part["column"] for part in lookup["key"]] for lookup in lookups]
    return any(count(key) != count(key + lookup["columns"]) for key, lookup in zip(keys, lookups))


def check_generated_nulls(database):
    nulls, outlines, refusals = ["NA", "-999"], "", 0
    more_cells = [[], [], ["NA"], [Quoted("NA")], ["NA", Quoted("NA")], ["-999", Quoted("-999")], nulls]
    for seed in range(200):
        rows = generated_rows(random.Random(seed), more_cells)
        header = [f"c{column}" for column in range(len(rows[0]))]
        split(header, rows)
        if has_clash(header, with_nulls(rows, nulls)):
            done = attempt(*sql_arguments(nulls))
            assert (done.returncode, done.stdout) == (1, b"") and b"but differ in" in done.stderr, seed
            refusals += 1
        else:
            outlines += check_pieces(database, header, rows, nulls=nulls)[0]
    assert 3 <= refusals <= 100, refusals
    for key in [r"UNIQUE \(\w+\)", r"UNIQUE \(\w+, ", r"FOREIGN KEY \(\w+, "]:
        assert len(re.findall(key, outlines)) >= 3, key


def check_nulls(database):
    # The key NA becomes two, whichever spelling its table has.
    for codes in [["NA", Quoted("NA")], [Quoted("NA"), "NA"]]:
        rows = [[code, "Republic of Namibia"] for code in codes] + [["DE", "Federal Republic of Germany"]]
        assert "UNIQUE (code)" in check(database, ["code", "country"], rows * 9, nulls=["NA"])

    # Three keys become one.
    rows = [[code, "no address was given"] for code in ["NA", None, "-"]] + [["0", "Nirgendwo am See"]]
    assert "UNIQUE (zip)" in check(database, ["zip", "city"], rows * 9, nulls=["-", "NA"])

    # The argument may be in either encoding too.
    for encoding in ["utf-8", "latin-1"]:
        split(["a"], [["·"], ["7"]], encoding=encoding)
        assert "a BIGINT\n" in check_pieces(database, ["a"], [["·"], ["7"]], nulls=["·"])[0]
        assert run(*sql_arguments([b"\xb7"])) == run(*sql_arguments(["·"]))


def check_values(database):
    check(database, ["a"], [])
    check(database, ["a"], [[None]] * 30_000)
    check(database, ["a", "b"], [[value, value + " is repeated"] for value in AWKWARD] * 9)
    check(database, ["Straße", "b"], [["Süd", "ÿ\x80"], [None, "\xa0"]] * 9, encoding="latin-1")


def check_encodings(database):
    """One row of 10,000 is in Latin-1, in a table's key and in what that determines."""
    places = [["München", "an der Isar in Südbayern"], ["Nürnberg", "nördlich der Donau"], ["Köln", "am Rhein"]]
    header, rows = ["city", "place"], [places[row % 3] for row in range(10_000)]
    written = list(rows)
    written[4] = [cell.encode("latin-1").decode(errors="surrogateescape") for cell in rows[4]]
    split(header, written)
    assert "PRIMARY KEY (city)" in check_pieces(database, header, rows)[0]

    written[4][1] = "an der Pegnitz"
    split(header, written)
    done = attempt("sql", "pieces")
    assert (done.returncode, done.stdout) == (1, b""), done
    assert "by_city have (city) = (Nürnberg), but differ in place" in done.stderr.decode(), done


def check_names(database):
    staying = [name for name in AWKWARD if len(name) < 64] + ["order", "main", "original", "rowid", "oid", "XMAX"]
    renamed = {name: name + "_2" for name in ["tableoid", "xmin", "cmin", "xmax", "cmax", "ctid", "True", "false"]}
    renamed |= {"ORDER": "ORDER_2", "a\nb": "a\nb_2", "ü" * 40: "ü" * 31, "ü" * 41: "ü" * 30 + "_2"}
    header = [*staying, *renamed, "row_number"]
    names = ["row_number_2", *staying, *renamed.values(), "row_number"]
    rows = [[f"{row % (2 + column % 5)}" * (1 + column) for column in range(len(header))] for row in range(60)]
    assert "FOREIGN KEY" in check(database, header, rows, names=names)

    # These tables have the names that another's index could get, and either may be created first.
    for keys in [["a", "a_pkey", "a_key", "a_join", "a_a_key"], ["a_a_key", "a_join", "a_key", "a_pkey", "a"]]:
        rng = random.Random(1)
        rows = [[rng.choice([None, "1", "2"]) for _ in keys] for _ in range(300)]
        rows = [row + [f"the label of {cell}" for cell in row] for row in rows]
        outline = check(database, keys + [f"label_{key}" for key in keys], rows)
        assert all(f"\nby_{key}\n" in outline for key in keys), outline


def check_many_tables(database, lookup_count, row_count=200):
    """Each column of codes has a column of labels, which gets a table."""
    rng = random.Random(1)
    header = [f"{kind}{number}" for number in range(lookup_count) for kind in ["code", "label"]]
    choices = [(None, "no code was given"), ("0", "the first of them"), ("1", "the second of them")]
    rows = [[cell for _ in range(lookup_count) for cell in rng.choice(choices)] for _ in range(row_count)]
    assert check(database, header, rows, "--no-pairs").count("UNIQUE") == lookup_count


def check_edited(database):
    """The join accepts rows that nothing uses, and a description that's wrong about its keys."""
    header = ["zip", "city"]
    rows = [["80331", "München (Altstadt)"], ["0", "Nirgendwo am See"], [None, "no address given"]] * 9
    split(header, rows)
    with open("pieces/by_zip.csv", "a", encoding="utf-8") as piece:
        piece.write("90402,\n")
    with open("pieces/schema.json", encoding="utf-8") as file:
        description = json.load(file)
    description["lookups"][0]["key"][0] |= {"has_missing": False, "referenced_by": "by_zip.csv"}
    with open("pieces/schema.json", "w", encoding="utf-8") as file:
        json.dump(description, file)
    outline, _ = check_pieces(database, header, rows)
    assert outline.endswith("REFERENCES by_zip\nby_zip\n  zip BIGINT\n  city TEXT\n  UNIQUE (zip)\n"), outline


def is_accepted(header, rows):
    split(header, rows, "--no-pairs")
    done = attempt("sql", "pieces")
    assert done.returncode == 0 or (done.returncode == 1 and b"the limit for" in done.stderr), done.stderr
    return done.returncode == 0


def largest_accepted(make, limit):
    """`make` returns a header and rows of the size that it's given."""
    return bisect.bisect_left(range(1, limit), True, key=lambda size: not is_accepted(*make(size)))


def check_limits(database):
    """The widest rows and the longest key that get a script have to load."""
    rng = random.Random(1)
    noise = "".join(rng.choices(string.ascii_letters + string.digits, k=3000))
    kinds = ["x", "7", "2024-02-29", "10000.0001", "-1234567.12345678", noise[:23], noise[:24], noise[:200]]
    kinds += ["x" * 40, "abcdefghij" * 9, "abcdefghijklm" * 9, "ü" * 12]
    for pool in [[kind] for kind in kinds] + [rng.sample(kinds, 3) + [None] for _ in range(6)]:
        cells = rng.choices(pool, k=1700)
        make = lambda width: ([f"c{column}" for column in range(width)], [cells[:width]])
        width = largest_accepted(make, len(cells))
        assert 338 <= width <= 1599, width
        check(database, *make(width), "--no-pairs")

    labels = ["the first label" * 300, "the second label" * 300]
    make = lambda size: (["a", "b"], [[noise[:size], labels[0]], [None, labels[1]], ["x", labels[1]]] * 5)
    assert largest_accepted(make, len(noise)) == 2692
    assert "UNIQUE (a)" in check(database, *make(2692))


def check_large(database, row_count):
    """A tenth of each key is missing. A join that tried every pair of rows would take minutes."""
    rng, rows = random.Random(1), []
    for _ in range(row_count):
        customer, shop, item = (rng.randrange(n) if rng.random() < 0.9 else -1 for n in (row_count // 10, 100, 200))
        cells = [customer, f"Customer {customer // 2}", customer % 7001 - 1, f"Town number {customer % 7001 // 2}"]
        cells += [shop, item, f"Price list {(shop * 7919 + item * 104729) % 997}"]
        rows.append([None if cell == -1 else str(cell) for cell in cells])
    header = ["customer", "name", "zip", "town", "shop", "item", "price"]
    split(header, rows)
    outline, seconds = check_pieces(database, header, rows)
    assert all(f"UNIQUE ({key})" in outline for key in ["customer", "zip", "shop, item"]), outline
    assert seconds < 40, seconds

    # Those cells are now written as NA, or in half of the rows left empty.
    rows = [[cell or ("NA" if number % 2 else None) for cell in row] for number, row in enumerate(rows)]
    split(header, rows)
    outline, seconds = check_pieces(database, header, rows, nulls=["NA"])
    assert all(f"UNIQUE ({key})" in outline for key in ["customer", "zip", "shop, item"]), outline
    assert seconds < 40, seconds


def check_all(database):
    check_values(database)
    check_encodings(database)
    check_names(database)
    check_generated(database)
    check_nulls(database)
    check_generated_nulls(database)
    for lookup_count in [63, 64, 130]:
        check_many_tables(database, lookup_count)
    check_edited(database)
    check_limits(database)
    check_large(database, 300_000)
