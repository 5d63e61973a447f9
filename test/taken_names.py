#!/usr/bin/env python3
"""Gives the built program's scripts to SQLite databases that aren't empty."""
import os
import subprocess

import loading


def script_for(header, rows):
    loading.split(header, rows)
    return loading.succeed(*loading.sql_command([]))


def pipe_to_shell(script):
    """As README.md shows, with no options. Returns whether it reported a failure."""
    done = subprocess.run(["sqlite3", "x.db"], input=script, capture_output=True)
    assert (done.returncode != 0) == (done.stderr != b""), done
    return done.returncode != 0


def saved_bytes():
    assert not os.path.exists("x.db-journal")
    with open("x.db", "rb") as file:
        return file.read()


def orders(count, cities):
    zips = ["80331", "90402", "50667"]
    rows = [[str(row), zips[row % 3], cities[row % 3]] for row in range(count)]
    return script_for(["order", "zip", "city"], rows)


def check_second_export():
    assert not pipe_to_shell(orders(100, ["München", "Nürnberg", "Köln"]))
    before = saved_bytes()
    assert pipe_to_shell(orders(20_000, ["Hamburg", "Bremen", "Rostock"]))
    assert saved_bytes() == before, "the second export changed the database"


check_second_export()
