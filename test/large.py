#!/usr/bin/env python3
"""Splits 300,000 rows of sales with the built program, and joins the pieces again in SQLite,
using nothing but the keys in schema.json."""
import csv
import json
import random
import sqlite3

from commands import run

ROWS = 300_000
MISSPELLED_ROWS = [7, 150_000, ROWS - 1]
HEADER = "order,customer,name,zip,town,sku,product,maker,shop,price,quantity"


def write_sales(path):
    rng = random.Random(1)
    with open(path, "w", newline="", encoding="utf-8") as out:
        out.write(HEADER + "\n")
        order = 0
        for row in range(ROWS):
            if row == 0 or rng.random() < 0.3:
                order, customer, shop = order + 1, rng.randrange(5000), rng.randrange(12)
            zip_code, sku = 80000 + customer % 700, rng.randrange(300)
            maker = "Unknown" if row in MISSPELLED_ROWS else f"Maker {sku % 40}"
            price = (sku * 7919 + shop * 104729) % 97 + 1000
            out.write(
                f'{order},{customer},"Müller {customer}, GmbH",{zip_code},Town {zip_code // 4},'
                f"{sku},Product number {sku},{maker},{shop},{price}.99,{rng.randrange(1, 9)}"
                + rng.choice(["\n", "\r\n"])
            )


def read_rows(path):
    with open(path, newline="", encoding="utf-8") as file:
        return [tuple(row) for row in csv.reader(file)]


def quoted(names):
    return ", ".join(f'"{name}"' for name in names)


def join_in_sqlite(schema):
    database = sqlite3.connect(":memory:")
    for table in [schema["main"], *schema["lookups"]]:
        header, *rows = read_rows("pieces/" + table["file"])
        assert len(rows) == table["rows"]
        key = [part["column"] for part in table.get("key", [])]
        primary_key = f", primary key ({quoted(key)})" if key else ""
        database.execute(f'create table "{table["file"]}" ({quoted(header)}{primary_key})')
        database.executemany(f'insert into "{table["file"]}" values ({",".join("?" * len(header))})', rows)

    query = f'select {quoted(schema["original"]["columns"])} from "main.csv"'
    for table in schema["lookups"]:
        query += f' join "{table["file"]}" using ({quoted(part["column"] for part in table["key"])})'
    return database.execute(query + ' order by "main.csv".rowid').fetchall()


write_sales("sales.csv")
assert run("split", "sales.csv", "pieces").startswith(b"The best splits save")
with open("sales.csv", "rb") as original:
    assert run("join", "pieces") == original.read()

with open("pieces/schema.json", encoding="utf-8") as file:
    schema = json.load(file)
assert {table["file"]: table["columns"] for table in schema["lookups"]} == {
    "by_order.csv": ["customer", "shop"],
    "by_customer.csv": ["name", "zip"],
    "by_zip.csv": ["town"],
    "by_sku.csv": ["product"],
    "by_sku_shop.csv": ["price"],
}, schema["lookups"]
assert join_in_sqlite(schema) == read_rows("sales.csv")[1:]

with open("pieces/report.txt", encoding="utf-8") as file:
    report = file.read().splitlines()
start = report.index("  sku -> maker, but for 3 rows") + 1
assert [line.split(":")[0] for line in report[start : start + 3]] == [
    f"    line {row + 2}" for row in MISSPELLED_ROWS
]
