# tablesplit

Public data often comes as one wide file that's full of repetition: every order repeats its item's
description, and every customer's zip code. tablesplit finds the columns that determine others,
alone or in pairs, and splits such a file into smaller linked tables that rebuild it byte for byte.
It also points out the rows that spoil a dependency, and can load the tables into SQLite or
PostgreSQL.

## Split a file

Build the program, and split the example. Run these from the top of the project:

    $ stet build -o tmp/tablesplit
    $ tmp/tablesplit split examples/orders.csv tmp/pieces
    The best splits save 138 bytes

    file             rows  bytes  key       columns
    main.csv           12    282            order, customer, city, item, quantity
    by_customer.csv     3     40  customer  zip
    by_item.csv         4     78  item      description

    The tables take 400 bytes, and the original 538.
    A few rows spoil 3 dependencies. See report.txt.

In that file, rows with the same item always have the same description. That's a *dependency*, which
is written `item -> description`, and `item` is its *key*. So each description is now stored once:

    $ cat tmp/pieces/by_item.csv
    item,description
    pen,"Fountain pen, black"
    ink,"Ink, royal blue"
    pad,""
    clip,

An empty value is written as `""` and a missing one as nothing, as in PostgreSQL's CSV. main.csv
keeps every original row, in order. Each other table has one row for each key, and may refer to
further tables. Beside them, schema.json gives each table's key, the file that each key column is
`referenced_by`, and an order to join them in. The folder has to be new, so remove it before you run
the example again.

`join` prints the original, or saves it as a new file with `--out FILE`. It refuses pieces that were
edited, unless they still give the original. This prints nothing, since the two are the same:

    $ tmp/tablesplit join tmp/pieces | cmp - examples/orders.csv

## See what was found

`analyze` prints the best splits, every dependency, and the rows that spoil some, and writes no
file. `split` saves the same text as report.txt. Here are two parts of it:

    $ tmp/tablesplit analyze examples/orders.csv | sed -n '7,10p;18,21p'
    Dependencies
      customer -> zip  [3 keys]
      city -> zip  [3 keys]
      item -> description  [4 keys]

    Dependencies that a few rows spoil, and that no split uses
      zip -> city, but for 1 row
        line 9: 80331 -> Muenchen, not München as on line 2 and 6 more

The zip code would determine the city if line 9 didn't spell it differently. A dependency with even
one exception is never used for a split, so mend such rows and split again. A spoiled dependency is
only listed if enough other rows bear it out, and NOTES.md says how many that takes.

| Option of `analyze` and `split` | What it does |
|-|-|
| `-d`, `--delimiter` | It takes one character, or `tab`. Otherwise the delimiter is guessed from comma, semicolon, tab and bar. |
| `--no-header` | The first line is a row like the others. |
| `--no-quotes` | A quotation mark is an ordinary character. |
| `--no-pairs` | Only single columns are tried as keys, which is much faster on a very wide file. The output says so. |
| `--max-exceptions N` | It lists dependencies that up to N rows spoil. The default is 1% of the rows, from 1 to 100. It never affects the splits. |

Every command exits with 1 if a file is damaged or can't be read or written, or if a database
couldn't hold the pieces. It exits with 2 for a wrong command line.

## Load the tables into a database

`sql` prints one script that creates and fills the tables in one transaction. Give it to `sqlite3`,
`psql` or any program that runs plain SQL:

    $ tmp/tablesplit sql tmp/pieces | sqlite3 tmp/orders.db
    $ sqlite3 tmp/orders.db 'SELECT city, description FROM original ORDER BY row_number LIMIT 2'
    München|Fountain pen, black
    Nürnberg|Ink, royal blue

The view `original` has all of the file's rows, even those whose key is missing, which a plain join
loses. Order it by its first column, which is added to number the rows. That's called `row_number`,
but if your file has a column of that name, the added one is `row_number_2`, or has the next ending
that's free.

If one of the script's names is taken, the database reports an error and stays as it was, and
`sqlite3` exits with a failure. `--out FILE` saves the script as a new file, and prints an outline of
the tables, their types and their keys.

A missing value is NULL. Each cell is read by itself, as UTF-8 if all of it is valid UTF-8, and
otherwise as Latin-1. A column's type is the first of these that fits all its values:

| Type | Values |
|-|-|
| BIGINT | Whole numbers that fit in 64 signed bits |
| NUMERIC | Numbers of at most 15 digits, if none is written in two ways |
| DATE | Real dates as `YYYY-MM-DD` |
| TEXT | Anything else, such as `01067`, `+1`, `1e3` or `-0` |

A table's key is its PRIMARY KEY, or UNIQUE if it has a missing value. The table that references it
has a FOREIGN KEY, unless it's a pair whose columns are referenced from two tables. A name that's
illegal, or matches an earlier one but for ASCII case, gets `_2`, `_3` and so on. One over 63 bytes
is shortened.

### Load NA as NULL

With `--null TEXT`, as in `--null NA --null -999`, each cell that's exactly TEXT is loaded as NULL.
Case and spaces count, and a quoted `"NA"` stays the text NA. After `split --no-quotes`, no cell
counts as quoted. TEXT can't be empty, and is compared with the cell as it's read, in UTF-8 or
Latin-1. It applies to every column, but not to the headings or the added row numbers. The new NULLs
count as missing for types and keys, and the pieces aren't changed.

If that gives two rows of a table one key, as it does for `NA` and a missing key, they're loaded as
one. If they still differ in another column, the view couldn't tell them apart, so `sql` names the
table and the column, and refuses. Then leave that text out, or mend the original and split it again.
The same goes for two keys that read the same because one is in UTF-8 and the other in Latin-1.

## Limits

**Reading a file**
- The delimiter can be guessed wrong if cells have several lines, or headings have commas. `-d`
  overrides the guess.
- Two cells of just `"` swallow the rows between them, unless you give `--no-quotes`.
- A repeated header is a row, which makes every column TEXT.

**The report and the pieces**
- A slip that too few rows bear out isn't listed, whatever `--max-exceptions` says. Duplicate rows
  count as evidence, so they can get dependencies listed that only hold by chance.
- In the report, a spoiling row in Latin-1 can look just like the right one.
- A column only moves if the rows with one key quote it alike. So two exports that quote
  differently, put end to end, may get no split.
- Where there are too many ways to split a file to rule them all out, the best that was found is
  used, and the output says so.
- If main.csv is left with one column, a missing value is a blank line. `join` reads that as a row,
  but some readers, such as Python's `csv.DictReader`, skip it.
- The pieces don't take the input's permissions.

**Databases**
- The script needs SQLite 3.35 or PostgreSQL 12, or later. It was tried in 3.40 and 15.
- `--null NA` does nothing in an export that quotes every cell.
- SQLite may show `1.50` as `1.5`. It stores `10.00` as a whole number, so `price / 4` is 2.
- Latin-1 is a guess, and there's no warning. Windows' `€` and `–` aren't Latin-1, so they load as
  control characters. A Latin-1 cell that happens to be valid UTF-8 is read as UTF-8.
- The `sqlite3` shell turns CR LF in a column's name into LF. Values keep theirs.
- If the column names, `has_header` or `has_quotes` in schema.json were edited, a script can have
  wrong names, rows or values, with no warning.
- `sql` refuses what `join` refuses, and also what PostgreSQL can't be relied on to hold:
  - A NUL byte in a value or a name.
  - More than 1,599 columns, or more than 1,600 tables.
  - A key of more than 2,692 bytes of UTF-8, or a few less for a pair, even if it would compress.
  - A row of one table that may not fit in a page of 8,160 bytes. 300 columns always fit, and so do
    about 1,000 BIGINTs, 450 long texts or 338 very repetitive ones.
  - More than 250 MB in the longest values of all the columns together.

**Time and space**

The file is held in memory. These times are on four cores.

| Job | Time | Memory |
|-|-|-|
| `split`, a million rows of 21 columns (190 MB) | 5 s | 650 MB |
| `split`, a million rows of 100 columns (360 MB) | 35 s | 2 GB |
| `split`, 100,000 rows of 200 to 400 columns, in any order | about 10 s or less | |
| `split`, 2,000 rows of 1,000 columns | 33 s, or 0.1 s with `--no-pairs` | 1 GB |
| `sql`, a million rows of 14 columns | 1 s, and 4 s to load in SQLite or 26 s in PostgreSQL | |
| `sql`, a 355 MB file with no repeated value | | 2.4 GB |
| `sql`, a million rows of 100 columns, with `--null` in every key | 9 s | 1.5 GB |

- A `--max-exceptions` far above 100 slows the search of a wide file. So do hundreds of columns that
  nearly every pair almost fixes.
- The report has no cap, and lists even what holds by chance. Ten rows of 400 columns got a report
  of 450 MB. `--no-pairs` makes it much smaller.
- schema.json grows when line endings keep changing. Six million rows (59 MB) that alternate LF and
  CR LF got 414 MB of it.

## How sure is it?

**Checked on every run.** Before `split` saves anything, it joins the pieces and compares the result
with your file. Before `join` or `sql` writes anything, it compares the joined file with the SHA-256
in schema.json. That stops damage, but not someone who changes the checksum too. It's proved that
these checks can't be skipped, and only tested that a sound file passes them.

**Proved,** for files of any width. The proofs start from the cells that were read, and stop before
the results are put into words or SQL. They say nothing of a run that crashes.
- Every dependency that the search finds is true. It overlooks none on one column or, without
  `--no-pairs`, on two, and leaves out just those that a part of the key already gives.
- No split uses a dependency that has an exception, even if the search was cut short.
- The search never takes an empty value for a missing one, and nor does the join as it matches keys.
- Each row that's blamed for spoiling a dependency differs from one with the same key, and without
  those rows the dependency is perfect.
- The join gives each row the lookup row that has its key.
- `sql` reads a cell as NULL just if it's missing, or is a `--null` text with no quotes. It reads
  any other cell that's valid UTF-8 as just that text. Taking those texts from the command line, and
  decoding Latin-1, are only tested.
- When two rows get one key in a table that `sql` rebuilds, neither replaces the other. Finding those
  tables, and giving them all of their rows, are only tested.
- The names that are chosen for a table's columns, or for the tables, differ by more than ASCII case
  and have 1 to 63 bytes.
- `analyze` changes no file, and the other commands never ask to replace a file or a folder.

**Only tested.** The tests use generated files, and compare many results with slow models.
- Files are cut into the right cells, and the report, the summary and schema.json are true of them.
- No other splits save more than those that are called the best, on files of up to nine columns.
- The right spoiled dependencies are listed, each with the fewest rows that you'd have to mend.
- Scripts load with every key enforced, their types follow the table above, and the view has the
  original's values. That includes `--null`, mixed encodings and 300,000 rows. The limit of 250 MB
  was only tried by hand.
- A script that meets a taken name leaves an SQLite database as it was.
- Nothing is overwritten, and a kill, a power loss or a failing disk leaves a whole result or none.
- Awkward shapes of file take the search at most six times the usual work, in four orders of rows.

The gate skips PostgreSQL unless it's given a database. test/load_postgres.py has been run by hand on
PostgreSQL 15, and passes, with `--null` and the script's lines for taken names. A second export
there left the first as it was.

## Working on it

The gate is `stet prove --thorough`, and then `stet test --thorough --scripts`. To include
PostgreSQL, set `GATE_DATABASE_URL=postgres://…`. slow/full_size.py times files of 100,000 rows, and
isn't part of the gate.

A module's unit tests are beside it in src/. src/command_tests/ runs each command on a simulated
machine, src/test_helpers/ has the generated files and the shared models, and the scripts in test/
run the built program. NOTES.md has the rules that must always hold, and the smaller ones.
