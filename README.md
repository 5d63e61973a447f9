# tablesplit

Finds which columns of a wide delimited file, alone or in pairs, determine others, and splits the
file into smaller linked tables that rebuild it byte for byte.

    stet build -o tmp/tablesplit
    tmp/tablesplit analyze examples/orders.csv
    tmp/tablesplit split examples/orders.csv tmp/pieces
    tmp/tablesplit join tmp/pieces | cmp - examples/orders.csv
    tmp/tablesplit sql tmp/pieces | sqlite3 tmp/orders.db

**analyze** prints the splits that save the most, the dependencies, and the rows that spoil some:

    zip -> city, but for 1 row
      line 9: 80331 -> Muenchen, not München as on line 2 and 6 more

A dependency on one column is always listed if its spoiling rows are within the limit, and five rows
*support* it for each of them. Those are right rows that repeat an earlier row's key and spelling,
where that spelling isn't the column's commonest. NOTES.md has the other reasons for listing one.

**split** makes those splits, in a new folder:

    file             rows  bytes  key       columns
    main.csv           12    282            order, customer, city, item, quantity
    by_customer.csv     3     40  customer  zip
    by_item.csv         4     78  item      description

main.csv has every original row, in order. Each other table has one row for each key, and may refer
to further tables. Beside them are report.txt, which is what `analyze` prints, and schema.json, which
gives each table's key, the file that each key column is `referenced_by`, and an order to join them
in. A missing value is written as nothing and an empty one as `""`, as in PostgreSQL's CSV.

**join** prints the original, or saves it as a new file with `--out FILE`.

**sql** prints one script that creates and fills the tables in one transaction, through `sqlite3`,
`psql` or any program that runs plain SQL. If one of its names is taken, the database reports an
error and stays as it was, and `sqlite3` exits with a failure. `--out FILE` saves the script as a new
file, and prints an outline of the tables, their types and their keys. Read the rows from the view
`original`, in the order of `row_number`. It keeps the rows whose key is missing, which a plain join
loses.

A missing value is NULL. Each cell is read by itself, as UTF-8 if all of it is valid UTF-8, and
otherwise as Latin-1. A column's type is the first that fits all its values:

| Type | Values |
|-|-|
| BIGINT | Whole numbers that fit in 64 signed bits |
| NUMERIC | Numbers of at most 15 digits, if none is written in two ways. SQLite may show `1.50` as `1.5` |
| DATE | Real dates as `YYYY-MM-DD` |
| TEXT | Anything else, such as `01067`, `+1`, `1e3` or `-0` |

A table's key is its PRIMARY KEY, or UNIQUE if it has a missing value. The table that references it
has a FOREIGN KEY, unless it's a pair that's referenced from two tables. A name that's illegal, or
matches an earlier one but for ASCII case, gets `_2`, `_3` and so on. One over 63 bytes is shortened.

`--null TEXT` also loads each cell that's exactly TEXT, with no quotes around it, as NULL:

    tmp/tablesplit sql tmp/pieces --null NA --null -999

Case and spaces count, and a quoted `"NA"` stays the text NA. After `split --no-quotes`, no cell
counts as quoted. TEXT can't be empty, and is compared with the cell as it's read, in UTF-8
or Latin-1. It applies to every column, but not to headings or `row_number`. The new NULLs count as
missing for types and keys, and the pieces aren't changed.

If that gives two rows of a table one key, as it does for `NA` and a missing key, they're loaded as
one. If they still differ in another column, the view couldn't tell them apart, so `sql` names the
table and the column, and refuses. Then leave that text out, or mend the original and split it again.
The same goes for two keys that read the same because one is in UTF-8 and the other in Latin-1.

| Option of `analyze` and `split` | |
|-|-|
| `-d`, `--delimiter` | One character, or `tab`. Otherwise it's guessed from comma, semicolon, tab and bar |
| `--no-header` | The first line is a row like the others |
| `--no-quotes` | A quotation mark is an ordinary character |
| `--no-pairs` | Only single columns are tried as keys, which is much faster on a very wide file. The output says so |
| `--max-exceptions N` | Lists dependencies that up to N rows spoil. The default is 1% of the rows, from 1 to 100. It never affects the splits |

The exit code is 1 if a file is damaged or can't be read or written, or if a database couldn't hold
the pieces. It's 2 for a wrong command line.

The file is held in memory. On four cores, splitting a million rows of 21 columns (190 MB) took
5 seconds and 650 MB, and a million of 100 columns (360 MB) took 35 seconds and 2 GB. Pairs cost
much more in a very wide file: 2,000 rows of 1,000 columns took 33 seconds and 1 GB, and a tenth of
a second with `--no-pairs`. Where there are too many ways to split a file to rule them all out, the
best that was found is used, and the output says so.

100,000 rows of 200 to 400 columns take about ten seconds or less, in any order, even if a pair fixes
200 of them, most are blank or rare flags, or a row is a duplicate.

For a million rows of 14 columns in seven tables, `sql` took a second. SQLite loaded the script in 4
seconds and read the view in 5, and PostgreSQL took 26 and 2. With 100 columns in 49 tables, reading
took 18 and 13 seconds. A 355 MB file with no repeated value needed 2.4 GB to make its script.
`--null` about doubles the time that `sql` takes if it's in every key: a million rows of 100 columns
in 51 tables took 9 seconds and 1.5 GB.

## Limits
- Slips with less evidence than the rules ask for aren't listed, whatever `--max-exceptions` says.
- Duplicate rows count as support, so they can get dependencies listed that only hold by chance.
- Two exports that quote differently, put end to end, may get no split, since a column only moves
  if the rows with one key quote it alike.
- If main.csv is left with one column, a missing value is a blank line. `join` reads that as a row,
  but some readers, such as Python's `csv.DictReader`, skip it.
- The report has no cap, and `--no-pairs` makes it much smaller. With pairs, ten rows of 400 columns
  got a report of 450 MB.
- A `--max-exceptions` far above 100 slows the search of a wide file, since each column has to be
  read until that many are found. So do hundreds of columns that nearly every pair almost fixes.
- schema.json grows when line endings keep changing. Six million rows (59 MB) that alternate LF and
  CR LF got 414 MB of it.
- Latin-1 is a guess, and there's no warning. Windows' `€` and `–` aren't Latin-1, so they load as
  control characters. A Latin-1 cell that happens to be valid UTF-8 is read as UTF-8.
- The script needs SQLite 3.35 or PostgreSQL 12, or later. It was tried in 3.40 and 15.
- The `sqlite3` shell turns CR LF in a column's name into LF. Values keep theirs.

`sql` refuses what `join` refuses, and also these, which PostgreSQL can't be relied on to hold:
- A NUL byte in a value or a name.
- More than 1,599 columns, or more than 1,600 tables.
- A key of more than 2,692 bytes of UTF-8, or a few less for a pair, even if it would compress.
- A row of one table that may not fit in a page of 8,160 bytes. 300 columns always fit, and so do
  about 1,000 BIGINTs or 450 long texts. Very repetitive texts are counted at their worst, and stop
  at 338.
- More than 250 MB in the longest values of all the columns together.

Of pieces that were edited but still join, it refuses an added row that breaks a foreign key, two
columns with one name, and a file whose name starts with the word `pg` or `sqlite`, as in
pg_class.csv, or has a line feed.

## How sure is it?

**Checked on every run.** Before `split` saves anything, it joins the pieces and compares the result
with the input. `join` compares its result with the SHA-256 in schema.json before it writes any of
it, which stops damage, but not someone who changes that checksum too. It's proved that neither
check can be skipped. That the checks pass for a sound file is only tested.

`sql` makes the same check as `join`. That covers the original's bytes, but not the column names,
`has_header` or `has_quotes` in schema.json. If those were edited, a script can have wrong names, rows
or values, with no warning.

**Proved,** for files of any width. These start from the cells that were read, and say nothing of a
run that crashes. Reading and saving files, cutting them into cells, and putting the results into
words or SQL are only tested. So it isn't proved that a script loads, or that its view is right.
- Two cells of a key count as one value just if they hold the same text, quoted or not, and both or
  neither are missing. Only a cell with no bytes at all is missing, so `""` never is. In the column
  that the key determines, cells have to match byte for byte, so quotes alone can spoil a dependency.
- Every dependency that the search finds is true, and it overlooks none on one column or, without
  `--no-pairs`, on two. It leaves out just those that a part of the key already gives. Counting a
  key's values, and so calling it unique, is only tested.
- The chosen splits only use dependencies that have no exception, even if the search was cut short.
- The rows that are picked for a lookup table are the first with each key, and no others.
- Each row that's blamed for spoiling a dependency differs from one with the same key, and without
  those rows the dependency is perfect. That they're the fewest, and which spoiled dependencies get
  listed, are only tested.
- The spelling that's picked as the commonest, in a column or among the rows with one key, really is,
  and the earliest wins a tie. Using it to blame rows and to count support is only tested.
- The join gives every row, in order, the lookup row that has its key's values. That step refuses
  just if a key or its column is absent, or a key occurs twice.
- In schema.json, no two columns get one name, and a heading names the first column that has it.
  A script may rename that column.
- `sql` prints and saves nothing unless the folder has passed all of `join`'s checks, and the check
  against PostgreSQL's limits. That this last check is strict enough is only tested.
- `sql` reads a cell as NULL just if it's missing, or has no quotes and is exactly a `--null` text.
  Any other cell is read as it is without the option, and one that's valid UTF-8 is read as just
  that text. Taking those texts from the command line, and decoding Latin-1, are only tested.
- `--null` or mixed encodings can give two rows of a lookup table the same key. While such a table is
  rebuilt, equal rows become one, and rows that differ are refused, so neither replaces the other.
  Finding the tables to rebuild, and giving them all of their rows, are only tested.
- The names that are chosen for a script's columns and tables have 1 to 63 bytes, and differ by more
  than ASCII case. A name is only changed if it's illegal or taken. Which names are illegal is only
  tested.
- `analyze` changes no file. The other commands never ask to replace a file or a folder. That Stet's
  library then refuses a name that's taken is only tested.

**Only tested.**
- The report's dependencies, counts and spoiling rows match those of a slow model, word for word, on
  generated files of up to 12 columns with chains and duplicate rows. The findings do on up to 16.
- A dependency with five supporting rows for each exception is reported with its spoiling rows, on
  generated files of up to 2,000 rows whose keys seldom repeat or whose columns are almost constant.
  On such files, the tables and schema.json are the same whether or not anything is listed.
- No other splits save more than those that are called the best, on generated files of up to nine
  columns. Wherever the limit on steps stops the search, the plan can be joined and saves what it
  says. A file that reaches the real limit gets the warning in the summary and the report.
- The search's shortcuts change nothing that's found, on generated files of up to 47 columns, and
  each split's price is what its rows come to.
- Generated files in which a pair fixes many columns, most columns are nearly one value, or rows are
  duplicates take at most six times an ordinary file's work, in four orders. slow/full_size.py gives
  such files of 100,000 rows 30 seconds each, and isn't part of the gate.
- Choosing among the splits keeps to its limit, for generated choices of up to 3,000 columns.
- The saved tables hold the right cells, and schema.json and the summary are true of them, on
  generated files of up to ten columns.
- Reading and writing keep every byte. A file of 300,000 rows is also joined again by SQLite.
- Scripts load through `sqlite3` and `psql` with every key enforced, their types follow a model of
  the rules, and the view has the original's values. That's on generated files, awkward names and
  values, 131 tables, 300,000 rows with missing keys, and the widest rows and longest key that are
  accepted. The limit of 250 MB was only tried by hand.
- With `--null`, the view has NULL for just the named and the missing cells, and the pieces are
  refused just if two rows with one key differ. That's on generated files whose keys mix `NA`, `"NA"`
  and missing values, and on 300,000 rows. So far those scripts have only been run in SQLite.
- In generated files that mix UTF-8 and Latin-1 in their keys, the tables join to each cell as it
  reads by itself, or are refused just if two rows with one key differ.
- If a table, a view or an index has any of a script's names, SQLite's file keeps its bytes. That's
  through `sqlite3` with no options, and through programs that stop at an error or carry on. The
  lines that see to it are comments to PostgreSQL, which has only been checked against a model.
- PostgreSQL is left out of those tests, and so of the gate, unless you give them a database:
  `GATE_DATABASE_URL=postgres://… stet test --scripts`.
- Nothing is overwritten, and a kill, a power loss or a failing disk leaves a whole result or none.

NOTES.md has the open questions, and the smaller rules.
