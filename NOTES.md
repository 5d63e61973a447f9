# Notes

## Rules that must always hold
1. Joining the pieces gives me my file back byte for byte: every row, in order, duplicates included.
2. A dependency with even one exception is never used for a split. Whatever is listed as spoiled,
   the tables and schema.json are the same, byte for byte.
3. An empty quoted value and a missing value are never taken for each other.
4. Every dependency that I'm told of is true, and none on one or two columns is overlooked (on one,
   with `--no-pairs`). I'm also told of each on one column that a few rows spoil, within the limit,
   if five rows support it for each of them. The rows that are said to spoil a dependency are the
   fewest that I'd have to mend.
5. No other choice of splits saves more space, unless I'm told that the search was cut short or
   that pairs weren't tried.
6. I never get a wrong file from pieces that were damaged or changed, unless their checksum was
   changed to match, and I never get a script from pieces that `join` would refuse.
7. Nothing of mine is overwritten, and a run that fails leaves no half-written result. A script that
   meets a name that's taken leaves my database as it was.
8. Any script that I'm given loads in SQLite and in PostgreSQL if its names are free, even with
   every key enforced. Its view has every original row once, duplicates included, in the order of
   its first column. That's the added `row_number`, which gets an ending, as in `row_number_2`, if my
   file has its own. The cells that I named with `--null` are NULL, and no other value is changed,
   though SQLite may show `1.50` as `1.5`. This doesn't cover a schema.json that was edited by hand.
   A cell that's valid UTF-8 is never loaded as other text, whatever else is in its column.
9. If `--null` gives two rows of a table one key and they differ, there's no script.

## Other rules

### Reading a file
- Lines may end in LF, CR LF or CR, in any mix. The pieces use LF, and schema.json keeps the rest.
  Each of the three counts in a line number, even inside quotes.
- A blank line isn't a row, except in a file of one column, where it's a missing value. Blank lines
  at the start of a file never are.
- Any encoding that extends ASCII is kept as it is, and the search and the pieces go by bytes. Names
  and reports read what isn't UTF-8 as Latin-1.
- UTF-16 with a byte-order mark, an empty file, more than 2^32 - 1 rows, a row with too few cells
  and text after a closing quote are refused. A quote inside an unquoted cell is an ordinary
  character.
- Only an empty cell with no quotes is missing. `NULL`, `NA` and `\N` are ordinary values, and
  spaces count.
- In reports and schema.json, a column with no heading is `column_N`, and a repeated name gets `_2`,
  `_3` and so on, skipping any name that's another column's heading.

### What's listed
- In a key, `Munich` and `"Munich"` are one value. In the column that it determines, a row that
  differs only in its quotes is an exception.
- A pair is only listed with the columns that neither of its own determines, and a constant column
  isn't listed under any key. A file of fewer than two rows has nothing listed.
- Among the rows with one key, the commonest spelling counts as right, and the earliest wins a tie.
- A spoiled dependency within the limit is listed if the rows that repeat a key and agree,
  duplicates included, are at least a tenth of the file and no fewer than the exceptions. If several
  rows spoil a pair, the other rows with their keys also have to outnumber them two to one.
- A row *supports* a dependency, as in rule 4, if it isn't an exception, has the key and the spelling
  of an earlier row, and doesn't have the whole column's commonest spelling. The earliest wins a tie
  for that too, and a missing value and `""` are two spellings.
- A column isn't listed as spoiled under a pair if it already is under one of the two, or as almost
  constant. An almost constant column is listed under a single one only if it has that support.
  Almost constant allows 1% of the rows, or one row, however high `--max-exceptions` is.

### Splitting
- Space means the bytes of the tables, with their headers. schema.json and report.txt don't count,
  however large they get.
- Any true dependency may be used, even one that holds by chance. So a constant column goes to
  whichever table it costs least in, or gets one under a column with few values.
- A missing value is a key like any other, and matches only another missing value. SQL's `=` and
  `PRIMARY KEY` don't allow that, so schema.json marks such keys.
- The search for the best splits has a fixed number of steps, so its result is the same everywhere.
- The pieces keep their headings, or have none if the original had none. They end in .tsv if the
  delimiter is a tab, and otherwise in .csv.
- `split` refuses a folder that exists, even an empty one.

### Scripts
- An ending is free if no name that stays has it, even a later one, and no earlier column was given
  it. So `Name`, `name`, `NAME_2` become `Name`, `name_3`, `NAME_2`, and `XMIN` keeps its name after
  an earlier `xmin`, which has become `xmin_2`.
- The illegal names are `tableoid`, `xmin`, `cmin`, `xmax`, `cmax` and `ctid` in lowercase, `true`
  and `false` in any case, and the empty name. SQLite would rename a view's `true` or `false`,
  however it's quoted.
- A long name is cut to 63 bytes, between characters. If that's taken, it's cut further to make room
  for an ending. Tables are named by the same rules, and the view keeps the name `original`.
- In SQLite, a script's name is taken if a table, a view or an index has it in any ASCII case, even
  a temporary one. A trigger's name doesn't count, and nor do the names of the script's constraints.
- A number's digits include the zero of `0.5`. `1` and `1.0` are one number written in two ways, but
  `1` and `"1"` aren't.
- With `--null NA`, a key that the original writes both as `NA` and as `"NA"` gets two rows in its
  table, one for NULL and one for the text.
- A table whose key has a missing value gets an extra index, which the outline doesn't show.

### Pieces that were edited
- `sql` goes by the pieces themselves, and not by `rows`, `referenced_by` or `has_missing` in
  schema.json, which `join` doesn't check either.
- A row that was added to a piece by hand is loaded, and counts toward its columns' types. It's
  refused if it breaks a foreign key, or if its key reads as another row's and they differ.
- `sql` refuses two columns with one name, and a file whose name has a line feed or starts with the
  word `pg` or `sqlite`, as in pg_class.csv.
