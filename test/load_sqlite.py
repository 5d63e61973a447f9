#!/usr/bin/env python3
"""Loads the built program's scripts through sqlite3."""
import loading

loading.check_all(loading.SQLite())
