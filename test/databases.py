"""Helpers that give load.sql to a real database, and read its view."""
import json
import os
import sqlite3

from commands import succeed


class SQLite:
    def load(self):
        if os.path.exists("loaded.db"):
            os.remove("loaded.db")
        with open("load.sql", "rb") as script:
            succeed("sqlite3", "-bail", "-cmd", "PRAGMA foreign_keys = ON", "loaded.db", stdin=script)

    def view(self):
        database = sqlite3.connect("loaded.db")
        found = database.execute("SELECT * FROM original ORDER BY 1")
        names, rows = [column[0] for column in found.description], found.fetchall()
        database.close()
        return names, rows

    def shown_name(self, name):
        return name.replace("\r\n", "\n")

    def shown(self, cell, kind):
        return {"BIGINT": int, "NUMERIC": float}.get(kind, str)(cell)


class PostgreSQL:
    """Works in a schema of its own, in the database that the URL names."""

    def __init__(self, url):
        self.url, self.schema = url, f"tablesplit_test_{os.getpid()}"

    def psql(self, *arguments, encoding="UTF8"):
        options = f"-c search_path={self.schema} -c client_min_messages=warning"
        options += " -c standard_conforming_strings=off -c statement_timeout=300s"
        env = {**os.environ, "PGOPTIONS": options, "PGCLIENTENCODING": encoding}
        return succeed("psql", "-XqAt", "-v", "ON_ERROR_STOP=1", *arguments, self.url, env=env)

    def clear(self):
        self.psql("-c", f"DROP SCHEMA IF EXISTS {self.schema} CASCADE")

    def load(self):
        self.clear()
        self.psql("-c", f"CREATE SCHEMA {self.schema}", "-f", "load.sql", encoding="LATIN1")

    def view(self):
        query = "SELECT json_agg(attname ORDER BY attnum) FROM pg_attribute"
        names = json.loads(self.psql("-c", query + " WHERE attrelid = 'original'::regclass"))
        lines = self.psql("-c", "SELECT row_to_json(o.*) FROM original o").splitlines()
        rows = [tuple(json.loads(line, parse_float=str, parse_int=str).values()) for line in lines]
        return names, sorted(rows, key=lambda row: int(row[0]))

    def shown_name(self, name):
        return name

    def shown(self, cell, kind):
        return cell
