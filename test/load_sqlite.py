#!/usr/bin/env python3
"""Loads the built program's scripts through sqlite3."""
import loading
from databases import SQLite

loading.check_all(SQLite())
