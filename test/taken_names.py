#!/usr/bin/env python3
"""Gives the built program's scripts to SQLite databases that aren't empty."""
import contextlib
import os
import random
import sqlite3
import subprocess

from commands import run
from exports import generated_rows, split


def script_for(header, rows):
    split(header, rows)
    return run("sql", "pieces")


def pipe_to_shell(script):
    """As README.md shows, with no options. Returns whether it reported a failure."""
    done = subprocess.run(["sqlite3", "x.db"], input=script, capture_output=True)
    assert (done.returncode != 0) == (done.stderr != b""), done
    return done.returncode != 0


def saved_bytes():
    assert not os.path.exists("x.db-journal")
    with open("x.db", "rb") as file:
        return file.read()


def orders(count, cities):
    zips = ["80331", "90402", "50667"]
    rows = [[str(row), zips[row % 3], cities[row % 3]] for row in range(count)]
    return script_for(["order", "zip", "city"], rows)


def check_second_export():
    assert not pipe_to_shell(orders(100, ["München", "Nürnberg", "Köln"]))
    before = saved_bytes()
    assert pipe_to_shell(orders(20_000, ["Hamburg", "Bremen", "Rostock"]))
    assert saved_bytes() == before, "the second export changed the database"


def run_until_error(script):
    """A program that hands over plain SQL, and commits whatever came of it."""
    with contextlib.closing(sqlite3.connect("x.db")) as database:
        try:
            database.executescript(script.decode())
        except sqlite3.Error:
            database.commit()
            return True
    return False


def run_past_errors(script):
    """A program that hands over one statement at a time, whatever became of the last."""
    has_failed, statement = False, ""
    with contextlib.closing(sqlite3.connect("x.db", isolation_level=None)) as database:
        for part in script.decode().split(";"):
            statement += part + ";"
            if sqlite3.complete_statement(statement):
                try:
                    database.execute(statement)
                except sqlite3.Error:
                    has_failed = True
                statement = ""
    return has_failed


LOADERS = [pipe_to_shell, run_until_error, run_past_errors]


def start_database(setup):
    if os.path.exists("x.db"):
        os.remove("x.db")
    with contextlib.closing(sqlite3.connect("x.db")) as database:
        database.executescript("CREATE TABLE mine (a); INSERT INTO mine VALUES (1);" + setup)


def dump():
    with contextlib.closing(sqlite3.connect("x.db")) as database:
        entries = database.execute("SELECT type, name, sql FROM sqlite_master").fetchall()
        rows = lambda name: tuple(database.execute(f'SELECT * FROM "{name}"'))
        return {(sql, rows(name) if kind == "table" else ()) for kind, name, sql in entries}


def created_by(script):
    """Asks SQLite for the names that a script creates, and how many columns each has."""
    with contextlib.closing(sqlite3.connect(":memory:")) as database:
        database.executescript(script.decode())
        assert database.execute("SELECT * FROM sqlite_temp_master").fetchall() == []
        query = "SELECT name, (SELECT count(*) FROM pragma_table_info(made.name)) FROM sqlite_master made"
        return database.execute(query + " WHERE sql IS NOT NULL").fetchall()


def holders(name, width):
    """What may have a name. Some would accept the script's rows, and some end its transaction."""
    name, columns = f'"{name}"', ", ".join(f"c{column}" for column in range(max(width, 1)))
    table = f"CREATE TABLE {name} ({columns});"
    view = f"CREATE VIEW {name} ({columns}) AS SELECT {', '.join('a' * max(width, 1))} FROM mine;"
    return [
        table,
        view,
        f"CREATE INDEX {name} ON mine (a);",
        f"CREATE TABLE {name} ({columns}, other);",
        f"CREATE TABLE {name} ({columns}, never AS (NULL) NOT NULL ON CONFLICT ROLLBACK);",
        table + f"CREATE TRIGGER refuse BEFORE INSERT ON {name} BEGIN SELECT RAISE(ROLLBACK, 'no'); END;",
        view + f"CREATE TRIGGER pass INSTEAD OF INSERT ON {name} BEGIN DELETE FROM mine; END;",
    ]


def check_script(script, rng):
    """Returns the names that it creates."""
    created = created_by(script)
    for name, width in created:
        for holder in holders(rng.choice([name, name.upper()]), width):
            start_database(holder)
            before = saved_bytes()
            for load in LOADERS:
                assert load(script) and saved_bytes() == before, (load.__name__, holder)

    # Names that are only alike aren't taken, and nor is a trigger's. The rest stays as it was.
    start_database("")
    assert not pipe_to_shell(script)
    loaded = dump()
    others = "".join(f'CREATE TABLE "{name} " (a); CREATE TABLE "{name[:-1]}%" (a);' for name, _ in created)
    others = others.replace("TABLE", "TABLE IF NOT EXISTS")
    others += f'CREATE TRIGGER "{created[0][0]}" AFTER DELETE ON mine BEGIN SELECT 1; END;'
    for load in LOADERS:
        start_database(others)
        before = dump()
        assert not load(script) and dump() == before | loaded, load.__name__
    return [name for name, _ in created]


def check_generated():
    names = []
    for seed in range(10):
        rng = random.Random(seed)
        rows = generated_rows(rng)
        names += check_script(script_for([f"c{column}" for column in range(len(rows[0]))], rows), rng)
    assert any(name.endswith("_join") for name in names), names


def check_renamed_pieces():
    """A piece may be given a name that would end a comment, or the one that the check itself uses."""
    for name in ["a*/b", "a/*b", "it's", "tablesplit_permit"]:
        orders(30, ["München", "Nürnberg", "Köln"])
        os.renames("pieces/by_zip.csv", f"pieces/{name}.csv")
        with open("pieces/schema.json", encoding="utf-8") as file:
            description = file.read().replace("by_zip.csv", f"{name}.csv")
        with open("pieces/schema.json", "w", encoding="utf-8") as file:
            file.write(description)
        assert name in check_script(run("sql", "pieces"), random.Random(1))


def check_one_connection():
    """A temporary table would get the rows. Once it's gone, the same connection takes the script."""
    script = orders(30, ["München", "Nürnberg", "Köln"]).decode()
    with contextlib.closing(sqlite3.connect(":memory:")) as database:
        database.execute("CREATE TEMP TABLE by_zip (zip, city)")
        with contextlib.suppress(sqlite3.IntegrityError):
            database.executescript(script)
        assert database.execute("SELECT * FROM by_zip").fetchall() == []
        database.executescript("DROP TABLE by_zip;" + script)
        assert database.execute("SELECT count(city) FROM original").fetchall() == [(30,)]


def check_lock_lifted():
    """Another load holds the database at first, and commits a name while this one is under way."""
    start, rest = orders(30, ["München", "Nürnberg", "Köln"]).split(b"\nCREATE TABLE", 1)
    start_database("")
    with contextlib.closing(sqlite3.connect("x.db")) as other:
        other.executescript("BEGIN EXCLUSIVE; CREATE TABLE original (a);")
        with subprocess.Popen(["sqlite3", "x.db"], stdin=subprocess.PIPE, stderr=subprocess.PIPE) as shell:
            shell.stdin.write(start + b"\n.end_of_start\n")
            shell.stdin.flush()
            assert any(b"end_of_start" in line for line in shell.stderr)
            other.commit()
            before = saved_bytes()
            shell.communicate(b"CREATE TABLE" + rest)
    assert shell.returncode != 0 and saved_bytes() == before


check_second_export()
check_generated()
check_renamed_pieces()
check_one_connection()
check_lock_lifted()
