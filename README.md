# tablesplit

Finds which columns of a wide delimited file, alone or in pairs, determine others, and splits the
file into smaller linked tables that rebuild it byte for byte.

    stet build -o tmp/tablesplit
    tmp/tablesplit analyze examples/orders.csv
    tmp/tablesplit split examples/orders.csv tmp/pieces
    tmp/tablesplit join tmp/pieces | cmp - examples/orders.csv

**analyze** prints the splits that save the most, the dependencies, and the rows that spoil some:

    zip -> city, but for 1 row
      line 9: 80331 -> Muenchen, not München as on line 2 and 6 more

A dependency on one column is always listed if its spoiling rows are within the limit, and five rows
*support* it for each of them. Those are right rows that repeat an earlier row's key and spelling,
where that spelling isn't the column's commonest. NOTES.md has the other reasons for listing one.

**split** makes those splits, in a new folder:

    file             rows  bytes  key       columns
    main.csv           12    282            order, customer, city, item, quantity
    by_customer.csv     3     40  customer  zip
    by_item.csv         4     78  item      description

main.csv has every original row, in order. Each other table has one row for each key, and may refer
to further tables. Beside them are report.txt, which is what `analyze` prints, and schema.json, which
gives each table's key, the file that each key column is `referenced_by`, and an order to join them
in. A missing value is written as nothing and an empty one as `""`, as in PostgreSQL's CSV.

**join** prints the original, or saves it as a new file with `--out FILE`.

| Option of `analyze` and `split` | |
|-|-|
| `-d`, `--delimiter` | One character, or `tab`. Otherwise it's guessed from comma, semicolon, tab and bar |
| `--no-header` | The first line is a row like the others |
| `--no-quotes` | A quotation mark is an ordinary character |
| `--no-pairs` | Only single columns are tried as keys, which is much faster on a very wide file. The output says so |
| `--max-exceptions N` | Lists dependencies that up to N rows spoil. The default is 1% of the rows, from 1 to 100. It never affects the splits |

The exit code is 1 if a file is damaged or can't be read or written, and 2 for a wrong command line.

The file is held in memory. On four cores, splitting a million rows of 21 columns (190 MB) took
5 seconds and 650 MB, and a million of 100 columns (360 MB) took 35 seconds and 2 GB. Pairs cost
much more in a very wide file: 2,000 rows of 1,000 columns took 33 seconds and 1 GB, and a tenth of
a second with `--no-pairs`. Where there are too many ways to split a file to rule them all out, the
best that was found is used, and the output says so.

## Limits
- Slips with less evidence than the rules ask for aren't listed, whatever `--max-exceptions` says.
- Duplicate rows count as support, so they can get dependencies listed that only hold by chance.
- Two exports that quote differently, put end to end, may get no split, since a column only moves
  if the rows with one key quote it alike.
- If main.csv is left with one column, a missing value is a blank line. `join` reads that as a row,
  but some readers, such as Python's `csv.DictReader`, skip it.
- The report has no cap, and `--no-pairs` makes it much smaller. With pairs, ten rows of 400 columns
  got a report of 450 MB.
- schema.json grows when line endings keep changing. Six million rows (59 MB) that alternate LF and
  CR LF got 414 MB of it.

## How sure is it?

**Checked on every run.** Before `split` saves anything, it joins the pieces and compares the result
with the input. `join` compares its result with the SHA-256 in schema.json before it writes any of
it, which stops damage, but not someone who changes that checksum too. It's proved that neither
check can be skipped. That the checks pass for a sound file is only tested.

**Proved,** for files of any width. These start from the cells that were read, and say nothing of a
run that crashes. Cutting the file into cells, and putting the results into words, are only tested.
- Two cells of a key count as one value just if they hold the same text, quoted or not, and both or
  neither are missing. Only a cell with no bytes at all is missing, so `""` never is. In the column
  that the key determines, cells have to match byte for byte, so quotes alone can spoil a dependency.
- Every dependency that the search finds is true, and it overlooks none on one column or, without
  `--no-pairs`, on two. It leaves out just those that a part of the key already gives. Counting a
  key's values, and so calling it unique, is only tested.
- The chosen splits only use dependencies that have no exception, even if the search was cut short.
- The rows that are picked for a lookup table are the first with each key, and no others.
- Each row that's blamed for spoiling a dependency differs from one with the same key, and without
  those rows the dependency is perfect. That they're the fewest, and which spoiled dependencies get
  listed, are only tested.
- The steps that pick the commonest spelling, in a column or among the rows with one key, are right,
  and pick the earliest in a tie. Using it to blame rows and to count support is only tested.
- The join gives every row, in order, the lookup row that has its key's values. That step refuses
  just if a key or its column is absent, or a key occurs twice.
- No two columns get one name, and a heading always names the first column that has it.
- `analyze` changes no file. The other commands only write by two calls of Stet's library, which
  aren't told to replace anything.

**Only tested.**
- The report's dependencies, counts and spoiling rows match those of a slow model, word for word, on
  generated files of up to 12 columns with chains and duplicate rows. The findings do on up to 16.
- A dependency with five supporting rows for each exception is reported with its spoiling rows, on
  generated files of up to 2,000 rows whose keys seldom repeat or whose columns are almost constant.
  On such files, the tables and schema.json are the same whether or not anything is listed.
- No other splits save more than those that are called the best, on generated files of up to nine
  columns. Wherever the limit on steps stops the search, the plan can be joined and saves what it
  says. A file that reaches the real limit gets the warning in the summary and the report.
- Choosing among the splits keeps to its limit, for generated choices of up to 3,000 columns.
- The saved tables hold the right cells, and schema.json and the summary are true of them, on
  generated files of up to ten columns.
- Reading and writing keep every byte. A file of 300,000 rows is also joined again by SQLite.
- Nothing is overwritten, and a kill, a power loss or a failing disk leaves a whole result or none.

NOTES.md has the open questions, and the smaller rules.
