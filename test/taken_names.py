#!/usr/bin/env python3
"""Gives the built program's scripts to SQLite databases that aren't empty."""
import contextlib
import os
import random
import sqlite3
import subprocess

import loading


def script_for(header, rows):
    loading.split(header, rows)
    return loading.succeed(*loading.sql_command([]))


def pipe_to_shell(script):
    """As README.md shows, with no options. Returns whether it reported a failure."""
    done = subprocess.run(["sqlite3", "x.db"], input=script, capture_output=True)
    assert (done.returncode != 0) == (done.stderr != b""), done
    return done.returncode != 0


def saved_bytes():
    assert not os.path.exists("x.db-journal")
    with open("x.db", "rb") as file:
        return file.read()


def orders(count, cities):
    zips = ["80331", "90402", "50667"]
    rows = [[str(row), zips[row % 3], cities[row % 3]] for row in range(count)]
    return script_for(["order", "zip", "city"], rows)


def check_second_export():
    assert not pipe_to_shell(orders(100, ["München", "Nürnberg", "Köln"]))
    before = saved_bytes()
    assert pipe_to_shell(orders(20_000, ["Hamburg", "Bremen", "Rostock"]))
    assert saved_bytes() == before, "the second export changed the database"


def run_until_error(script):
    """A program that hands over plain SQL, and commits whatever came of it."""
    with contextlib.closing(sqlite3.connect("x.db")) as database:
        try:
            database.executescript(script.decode())
        except sqlite3.Error:
            database.commit()
            return True
    return False


def run_past_errors(script):
    """A program that hands over one statement at a time, whatever became of the last."""
    has_failed, statement = False, ""
    with contextlib.closing(sqlite3.connect("x.db", isolation_level=None)) as database:
        for part in script.decode().split(";"):
            statement += part + ";"
            if sqlite3.complete_statement(statement):
                try:
                    database.execute(statement)
                except sqlite3.Error:
                    has_failed = True
                statement = ""
    return has_failed


LOADERS = [pipe_to_shell, run_until_error, run_past_errors]


def start_database(setup):
    if os.path.exists("x.db"):
        os.remove("x.db")
    with contextlib.closing(sqlite3.connect("x.db")) as database:
        database.executescript("CREATE TABLE mine (a); INSERT INTO mine VALUES (1);" + setup)


def dump():
    with contextlib.closing(sqlite3.connect("x.db")) as database:
        return set(database.iterdump())


def created_by(script):
    """Asks SQLite for the names that a script creates, and how many columns each has."""
    with contextlib.closing(sqlite3.connect(":memory:")) as database:
        database.executescript(script.decode())
        assert database.execute("SELECT * FROM sqlite_temp_master").fetchall() == []
        query = "SELECT name, (SELECT count(*) FROM pragma_table_info(made.name)) FROM sqlite_master made"
        return database.execute(query + " WHERE sql IS NOT NULL").fetchall()


def holders(name, width):
    """What may have a name. Some would accept the script's rows, and some end its transaction."""
    name, columns = f'"{name}"', ", ".join(f"c{column}" for column in range(max(width, 1)))
    table = f"CREATE TABLE {name} ({columns});"
    view = f"CREATE VIEW {name} ({columns}) AS SELECT {', '.join('a' * max(width, 1))} FROM mine;"
    return [
        table,
        view,
        f"CREATE INDEX {name} ON mine (a);",
        f"CREATE TABLE {name} ({columns}, other);",
        f"CREATE TABLE {name} ({columns}, never AS (NULL) NOT NULL ON CONFLICT ROLLBACK);",
        table + f"CREATE TRIGGER refuse BEFORE INSERT ON {name} BEGIN SELECT RAISE(ROLLBACK, 'no'); END;",
        view + f"CREATE TRIGGER pass INSTEAD OF INSERT ON {name} BEGIN DELETE FROM mine; END;",
    ]


def check_script(script, rng):
    """Returns the names that it creates."""
    created = created_by(script)
    for name, width in created:
        for holder in holders(rng.choice([name, name.upper()]), width):
            start_database(holder)
            before = saved_bytes()
            for load in LOADERS:
                assert load(script) and saved_bytes() == before, (load.__name__, holder)

    # Names that are only alike aren't taken, and nor is a trigger's. The rest stays as it was.
    start_database("")
    assert not pipe_to_shell(script)
    loaded = dump()
    others = "".join(f'CREATE TABLE "{name} " (a); CREATE TABLE "{name[:-1]}%" (a);' for name, _ in created)
    others = others.replace("TABLE", "TABLE IF NOT EXISTS")
    others += f'CREATE TRIGGER "{created[0][0]}" AFTER DELETE ON mine BEGIN SELECT 1; END;'
    for load in LOADERS:
        start_database(others)
        before = dump()
        assert not load(script) and dump() == before | loaded, load.__name__
    return [name for name, _ in created]


def check_generated():
    names = []
    for seed in range(10):
        rng = random.Random(seed)
        rows = loading.generated_rows(rng)
        names += check_script(script_for([f"c{column}" for column in range(len(rows[0]))], rows), rng)
    assert any(name.endswith("_join") for name in names), names


check_second_export()
check_generated()
