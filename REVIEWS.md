# Reviews

## 2027-01-09, of 131c2f6

**Tried, and found right.** 6,000 generated files, against a model written for this review: the join,
the supported dependencies, the best saving (by brute force, on 5,167 of them), and the view in
SQLite, with and without `--null`, including when it's refused. They mixed `NA`, `"NA"`, `""`, missing
values, Latin-1 and all three line endings. By hand: a file of 4.4 GB, 71 tables with `NA` in their
keys, pairs with NULLs on 300,000 rows, 200,000 numbers of up to 15 digits, odd names and `--null`
texts, pipes, links, taken names, full output, and pieces that were cut short or edited.
**Not tried:** PostgreSQL, whose server won't run as root. No script made with `--null` has run there.

### Bugs
**1. Columns that start out blank make the search take minutes, where the same rows reversed take
seconds.** This is a survey of 62 MB, sorted by date, whose last wave added 200 questions:

    import random
    random.seed(1)
    print(",".join(f"q{i}" for i in range(400)))
    for row in range(100_000):
        asked = 400 if row >= 90_000 else 200
        print(",".join(random.choices("12345", k=asked) + [""] * (400 - asked)))

- Right: `analyze` takes seconds. With the rows in reverse order, it prints the same report, "No
  split saves any space", in 4 seconds. So README.md's warning about wide files doesn't explain it.
- Seen: 217 seconds on four cores, with nothing printed meanwhile. Similar files took 2 seconds with
  100 columns and 25 with 200. `--no-pairs` takes a second, but gives up the pairs.
- Rare flags are as slow. 100,000 rows with an id and 399 columns of `0`, each with `1` in 1 to 50
  random rows, took 247 seconds.

**2. One changed word in schema.json gives a script with wrong rows or values, and no warning.** It
takes an edit by hand, so it's minor. Split examples/orders.csv, change `"has_header": true` to
`false`, leave the checksum alone, and run `sql`.
- Right: a refusal, or the original's 12 rows. Rule 10 is about any script, and rule 6 only lets off
  a changed checksum.
- Seen: exit 0, and a view of 13 rows. The first is the headings, and `quantity` is TEXT. `join` still
  gives the original.
- Likewise, split the lines `id,name,note`, `1,"Anna",""`, `2,"Bob",` and `3,"NA",x`. With
  `"has_quotes": false`, the script keeps the quotes in `"Anna"`, and `""` becomes two quotation
  marks. With `name` and `note` swapped throughout schema.json, each gets the other's values.

### For the owner to decide
Each of these was seen. They follow the rules as written, but could hurt a user.
- **One Latin-1 byte garbles a whole UTF-8 column, with no warning.** Beside a Latin-1 `Nürnberg`,
  `München` loads as `MÃ¼nchen`. A Windows file's `€` and `–` load as control characters, and
  `--null –` doesn't match them. Should `sql` say which columns it read as Latin-1?
- **If the file has its own `row_number`, the added one is `row_number_2`.** README.md and rule 10
  still say to order by `row_number`, which then gives another order.
- **In a database that isn't empty, `sqlite3` prints errors but commits a mixture.** After a 100-row
  export, I loaded one of 20,000 with the same columns. The view had 16,713 rows, and new rows had the
  old export's cities. README.md asks for an empty database, but its example has no `-bail`.
- **SQLite stores a NUMERIC such as `10.00` as a whole number,** so `price / 4` is 2, and not 2.5.
- **`--null -998 --null -999` is refused if those keys have different labels,** and `split` has no
  option to leave that table out. This is the open question in NOTES.md.
- **`--null NA` does nothing in an export that quotes every cell,** and nothing says so.
- **The outline prints a heading's line breaks and terminal escapes as they are.** The summary of
  `split` replaces them.
- **Three of README.md's limits give no warning when they apply.** Two exports that quote differently
  got "No split saves any space". `csv.DictReader` read 5 of the 10 rows of a one-column main.csv.
  A file of 0.8 MB and 12,000 columns got a report of 255 MB, even with `--no-pairs`.

## 2027-01-09, of 74a4326

The code is as it was in the review above, so those findings still stand.

**Tried, and found right.** 5,000 generated files, against a new model of NOTES.md: which spoiled
dependencies are listed, on no, one or two columns, and the line of each blamed row. They had six
delimiters, blank lines, cells of several lines, and every option of `split`. Each was also joined,
and its view read in SQLite, with cells that look like the shell's commands. 10,000 files of odd bytes
gave no panic or wrong join, and nor did changing a random field of their schema.json. By hand: 16,384
columns, a million rows of only commas, four runs racing for one name, 40 kills during or just after
the save, a split inside another's folder, and `join` piped into `split`.
**Not tried:** PostgreSQL, for the same reason as above.

### Bugs
The times are on four cores. Unlike those above, these slow files have no mostly constant column.

**1. A file in which a pair fixes many columns takes minutes, where the same file with one more column
takes seconds.** This is 119 MB of people, each with 200 figures for their country and year:

    import random
    random.seed(1)
    facts = [[c, y] + random.choices(range(100_000), k=200) for c in range(100) for y in range(20)]
    print("id,country,year," + ",".join(f"i{i}" for i in range(200)))
    for row in range(100_000):
        print(row, *random.choice(facts), sep=",")

- Right: `analyze` takes seconds. With an added column that combines the two, made by
  `awk -F, '{print $0 "," $2 "-" $3}'`, it takes 10, for a report of the same size. So README.md's
  warning about wide files doesn't explain it, and such a pair is what SPEC.md asks to have found.
- Seen: 464 seconds, with nothing printed meanwhile. With 100 figures it's 55 seconds, against 2 with
  the added column. `--no-pairs` is no way out, since it finds no split, and the pair saves 115 MB.

**2. One duplicate row makes the search 40 times as slow.** This is 138 MB of measurements:

    import random
    random.seed(1)
    print(",".join(f"m{i}" for i in range(200)))
    for row in range(100_000):
        print(*random.choices(range(1_000_000), k=200), sep=",")

Save it as a.csv, and repeat its last row with `(cat a.csv; tail -1 a.csv) > b.csv`.
- Right: `analyze b.csv` takes about the 3 seconds that a.csv does. Both say "No split saves any
  space", and SPEC.md expects duplicates.
- Seen: 129 seconds. A similar file of 100 columns went from 1 second to 17.

**3. A sound file whose quoted cells have several lines is refused as damaged.** It's minor, since
`-d` gets it read, but the message blames a good line and doesn't suggest that.

    print("id;address;amount")
    for i in range(10):
        print(f'{i};"Weg 2, Hinterhaus\nNuernberg, Bayern";9,50')

- Right: 10 rows of 3 columns. The semicolon is the only delimiter in the header, and fits every row.
- Seen: exit 1, and `line 2: expected 1 cell, but found 2 (with cells separated by ',')`. With 18 rows
  it's read correctly.
- It happens to large files too, if their rows are long. A comma-separated `id,project,source` of
  1,000 rows, each with 10,000 lines of `int a;` in quotes, is refused as separated by `;`.

### For the owner to decide
Each of these was seen. They follow the rules as written, but could hurt a user.
- **Two exports put end to end load their second header as a row, with no warning.** Every column is
  then TEXT, and SQLite gave `price` as the largest price. Should a row that repeats the header be
  pointed out?
- **In a file that doesn't quote, two cells of just `"` swallow the rows between them.** A
  tab-separated list of the four words `"`, `Hallo`, `"` and `sagte`, with a number and a tag for each,
  gave tables and a view of two rows, with exit 0. `join` is still exact. Nothing suggests
  `--no-quotes`.
- **A comma in a heading can win the guess with no error.** `Name, Vorname;PLZ` over rows such as
  `Huber, Anna;80331` is cut at the comma. The summary of `split` doesn't name the delimiter.
- **A spoiling row can look just like the right one.** A Latin-1 row among UTF-8 ones is reported as
  `80331 -> München, not München`, so the user can't see what to mend.
- **The pieces of a private file aren't private.** An input of mode 600 gave files of mode 644, under
  the usual umask.
- **`split FILE nope/pieces` only fails after the whole search** if `nope` doesn't exist. The message,
  "couldn't save the pieces: no such file or folder", names no path.
