# Reviews

## 2027-01-09, of 131c2f6

**Tried, and found right.** 6,000 generated files, against a model written for this review: the join,
the supported dependencies, the best saving (by brute force, on 5,167 of them), and the view in
SQLite, with and without `--null`, including when it's refused. They mixed `NA`, `"NA"`, `""`, missing
values, Latin-1 and all three line endings. By hand: a file of 4.4 GB, 71 tables with `NA` in their
keys, pairs with NULLs on 300,000 rows, 200,000 numbers of up to 15 digits, odd names and `--null`
texts, pipes, links, taken names, full output, and pieces that were cut short or edited.
**Not tried:** PostgreSQL, whose server won't run as root. No script made with `--null` has run there.

### Bugs
**1. Columns that start out blank make the search take minutes, where the same rows reversed take
seconds.** This is a survey of 62 MB, sorted by date, whose last wave added 200 questions:

    import random
    random.seed(1)
    print(",".join(f"q{i}" for i in range(400)))
    for row in range(100_000):
        asked = 400 if row >= 90_000 else 200
        print(",".join(random.choices("12345", k=asked) + [""] * (400 - asked)))

- Right: `analyze` takes seconds. With the rows in reverse order, it prints the same report, "No
  split saves any space", in 4 seconds. So README.md's warning about wide files doesn't explain it.
- Seen: 217 seconds on four cores, with nothing printed meanwhile. Similar files took 2 seconds with
  100 columns and 25 with 200. `--no-pairs` takes a second, but gives up the pairs.
- Rare flags are as slow. 100,000 rows with an id and 399 columns of `0`, each with `1` in 1 to 50
  random rows, took 247 seconds.

**2. One changed word in schema.json gives a script with wrong rows or values, and no warning.** It
takes an edit by hand, so it's minor. Split examples/orders.csv, change `"has_header": true` to
`false`, leave the checksum alone, and run `sql`.
- Right: a refusal, or the original's 12 rows. Rule 10 is about any script, and rule 6 only lets off
  a changed checksum.
- Seen: exit 0, and a view of 13 rows. The first is the headings, and `quantity` is TEXT. `join` still
  gives the original.
- Likewise, split the lines `id,name,note`, `1,"Anna",""`, `2,"Bob",` and `3,"NA",x`. With
  `"has_quotes": false`, the script keeps the quotes in `"Anna"`, and `""` becomes two quotation
  marks. With `name` and `note` swapped throughout schema.json, each gets the other's values.

### For the owner to decide
Each of these was seen. They follow the rules as written, but could hurt a user.
- **One Latin-1 byte garbles a whole UTF-8 column, with no warning.** Beside a Latin-1 `Nürnberg`,
  `München` loads as `MÃ¼nchen`. A Windows file's `€` and `–` load as control characters, and
  `--null –` doesn't match them. Should `sql` say which columns it read as Latin-1?
- **If the file has its own `row_number`, the added one is `row_number_2`.** README.md and rule 10
  still say to order by `row_number`, which then gives another order.
- **In a database that isn't empty, `sqlite3` prints errors but commits a mixture.** After a 100-row
  export, I loaded one of 20,000 with the same columns. The view had 16,713 rows, and new rows had the
  old export's cities. README.md asks for an empty database, but its example has no `-bail`.
- **SQLite stores a NUMERIC such as `10.00` as a whole number,** so `price / 4` is 2, and not 2.5.
- **`--null -998 --null -999` is refused if those keys have different labels,** and `split` has no
  option to leave that table out. This is the open question in NOTES.md.
- **`--null NA` does nothing in an export that quotes every cell,** and nothing says so.
- **The outline prints a heading's line breaks and terminal escapes as they are.** The summary of
  `split` replaces them.
- **Three of README.md's limits give no warning when they apply.** Two exports that quote differently
  got "No split saves any space". `csv.DictReader` read 5 of the 10 rows of a one-column main.csv.
  A file of 0.8 MB and 12,000 columns got a report of 255 MB, even with `--no-pairs`.
