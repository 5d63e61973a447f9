# tablesplit

Finds which columns of a wide delimited file, alone or in pairs, determine others, and splits the
file into smaller linked tables that rebuild it byte for byte.

    stet build -o tmp/tablesplit
    tmp/tablesplit analyze examples/orders.csv
    tmp/tablesplit split examples/orders.csv tmp/pieces
    tmp/tablesplit join tmp/pieces | cmp - examples/orders.csv

**analyze** prints the splits that save the most, the dependencies, and the rows that spoil some:

    zip -> city, but for 1 row
      line 9: 80331 -> Muenchen, not München as on line 2 and 6 more

**split** makes those splits, in a new folder:

    file             rows  bytes  key       columns
    main.csv           12    282            order, customer, city, item, quantity
    by_customer.csv     3     40  customer  zip
    by_item.csv         4     78  item      description

main.csv has every original row, in order. Each other table has one row for each key, and may refer
to further tables. Beside them are report.txt, which is what `analyze` prints, and schema.json, which
gives each table's key, the file that each key column is `referenced_by`, and an order to join them
in. A missing value is written as nothing and an empty one as `""`, as in PostgreSQL's CSV.

**join** prints the original, or saves it as a new file with `--out FILE`.

| Option of `analyze` and `split` | |
|-|-|
| `-d`, `--delimiter` | One character, or `tab`. Otherwise it's guessed from comma, semicolon, tab and bar |
| `--no-header` | The first line is a row like the others |
| `--no-quotes` | A quotation mark is an ordinary character |
| `--no-pairs` | Only single columns are tried as keys, which is much faster on a very wide file |
| `--max-exceptions N` | Lists dependencies that up to N rows spoil. It never affects the splits |

The exit code is 1 if a file is damaged or can't be read or written, and 2 for a wrong command line.

The file is held in memory. On four cores, splitting a million rows of 21 columns (190 MB) took
5 seconds and 650 MB, and a million of 100 columns (360 MB) took 35 seconds and 2 GB. Where there
are too many ways to split a file to rule them all out, the best that was found is used, and the
output says so.

## How sure is it?

**Checked on every run.** Before `split` saves anything, it joins the pieces and compares the result
with the input. It's proved that it saves no pieces but those that passed. The join refuses a key that
has two rows, so this also stops a split by a dependency with an exception. `join` compares its result
with the original's SHA-256 before it writes any of it.

**Proved.**
- A cell is read as missing exactly if it has no bytes at all, so `""` never is.
- The test of whether a group of rows agrees in a column is exact. Forming the groups is only tested.
- Given the rows' keys as numbers, the join gives every row, in order, the lookup row with its key.
  It refuses exactly if a key is absent or occurs twice. Numbering the keys is only tested.
- `analyze` changes no file.

**Only tested.**
- The dependencies, the spoiling rows and the size of the chosen tables match those of slow models,
  on generated files of up to five columns.
- Reading and writing keep every byte. A file of 300,000 rows is also joined again by SQLite.
- Nothing is overwritten, and a kill, a power loss or a failing disk leaves a whole result or none.

NOTES.md has the open questions, and the smaller rules.
