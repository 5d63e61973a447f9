#!/usr/bin/env python3
"""Loads the built program's scripts through psql. It needs a database that it may add a schema to:

    GATE_DATABASE_URL=postgres://... stet test --scripts
"""
import os

import loading
from databases import PostgreSQL

if "DATABASE_URL" in os.environ:
    database = PostgreSQL(os.environ["DATABASE_URL"])
    try:
        loading.check_all(database)
    finally:
        database.clear()
else:
    with open(os.environ["SKIP_FILE"], "w", encoding="utf-8") as out:
        out.write("GATE_DATABASE_URL doesn't name a PostgreSQL database")
