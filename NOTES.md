# Notes

## Open questions
None.

## Rules that must always hold
1. Joining the pieces gives me my file back byte for byte: every row, in order, duplicates included.
2. A dependency with even one exception is never used for a split.
3. An empty quoted value and a missing value are never taken for each other.
4. Every dependency that I'm told of is true, none on one or two columns is overlooked (on one,
   with `--no-pairs`), and the rows that are said to spoil one are the fewest that I'd have to mend.
5. No other choice of splits saves more space, unless I'm told that the search was cut short or
   that pairs weren't tried.
6. I never get a wrong file from pieces that were damaged or changed, unless their checksum was
   changed to match.
7. Nothing of mine is overwritten, and a run that fails leaves no half-written result.
8. If a few rows spoil a dependency on one column, within the limit, and five rows support it for
   each of them, I'm told of it, and of the fewest rows that I'd have to mend.
9. What's listed as spoiled never affects the splits: the tables and schema.json are the same, byte
   for byte.
10. Any script that I'm given loads in SQLite and in PostgreSQL if its names are free, even with
    every key enforced. Its view, ordered by `row_number`, has every original row once, duplicates
    included, with no value changed but as rule 12 says. SQLite may show `1.50` as `1.5`. This
    doesn't cover a schema.json that was edited by hand.
11. I never get a script from pieces that `join` would refuse.
12. In a script made with `--null`, the cells that I named are NULL, and no other value becomes NULL.
13. A script that meets a name that's taken leaves my database as it was.
14. A cell that's valid UTF-8 is never loaded as other text, whatever else is in its column.
15. If `--null` gives two rows of a table one key and they differ, there's no script.

## Other rules
- Space means the bytes of the tables, with their headers. schema.json and report.txt don't count,
  however large they get. The report lists all that's found, even by chance.
- In a key, `Munich` and `"Munich"` are one value. But a column only moves to a smaller file if the
  rows with one key also quote it alike, and a row that differs only in its quotes is an exception.
- A missing value is a key like any other, and matches only another missing value. SQL's `=` and
  `PRIMARY KEY` don't allow that, so schema.json marks such keys.
- main.csv may be left with one column. No second one is kept to avoid blank lines.
- Any true dependency may be used, even one that holds by chance. So a constant column goes to
  whichever table it costs least in, or gets one under a column with few values.
- The two columns of a key may be referenced from different files.
- The search for the best splits has a fixed number of steps, so its result is the same everywhere.
- A pair is only listed with the columns that neither of its own determines, and a constant column
  isn't listed under any key. A file of fewer than two rows has nothing listed.
- Among the rows with one key, the commonest spelling counts as right, and the earliest wins a tie.
- A spoiled dependency is only listed if its exceptions are within the limit, which is 1% of the
  rows, at least 1 and at most 100, unless `--max-exceptions` gives another.
- Within that limit, it's listed if the rows that repeat a key and agree, duplicates included,
  are at least a tenth of the file and no fewer than the exceptions. If several rows spoil a pair,
  the other rows with their keys also have to outnumber them two to one.
- One whose key is a single column is also listed if five rows *support* it for each exception. Such
  a row isn't an exception, has the key and the spelling of an earlier row (duplicates count), and
  doesn't have the whole column's commonest spelling. The earliest wins a tie for that too, and a
  missing value and `""` are two spellings.
- A column isn't listed as spoiled under a pair if it already is under one of the two, or as almost
  constant. An almost constant column is listed under a single one only if it has that support.
  Almost constant allows 1% of the rows, or one row, however high the option is.
- Lines may end in LF, CR LF or CR, in any mix. The pieces use LF, and schema.json keeps the rest.
  Each of the three counts in a line number, even inside quotes.
- A blank line isn't a row, except in a file of one column, where it's a missing value. Blank lines
  at the start of a file never are.
- Any encoding that extends ASCII is kept as it is. Names and reports read what isn't UTF-8 as
  Latin-1. UTF-16 with a byte-order mark, an empty file, and more than 2^32 - 1 rows are refused.
- A row with too few cells is damage, and the file is refused.
- A quote inside an unquoted cell is an ordinary character. Text after a closing quote is refused.
- Only an empty cell with no quotes is missing. `NULL`, `NA` and `\N` are ordinary values, and
  spaces count. `sql --null` changes how they're loaded, and not the pieces.
- In reports and schema.json, a column with no heading is `column_N`, and a repeated name gets `_2`,
  `_3` and so on, skipping any name that's another column's heading. The pieces keep their headings,
  or have none if the original had none.
- The pieces end in .tsv if the delimiter is a tab, and otherwise in .csv.
- `split` refuses a folder that exists, even an empty one.
- `join` refuses pieces that were edited, unless they still give the original. It can't detect a
  deliberate change if the checksum in schema.json was changed to match.
- In a script, an ending is free if no name that stays has it, even a later one, and no earlier
  column was given it. So `Name`, `name`, `NAME_2` become `Name`, `name_3`, `NAME_2`.
- The illegal names are `tableoid`, `xmin`, `cmin`, `xmax`, `cmax` and `ctid` in lowercase, `true`
  and `false` in any case, and the empty name. SQLite would rename a view's `true` or `false`,
  however it's quoted.
- `XMIN` keeps its name after an earlier `xmin`, which has become `xmin_2`.
- A long name is cut to 63 bytes, between characters. If that's taken, it's cut further to make room
  for an ending. Tables are named by the same rules, and the view keeps the name `original`.
- In SQLite, a script's name is taken if a table, a view or an index has it in any ASCII case, even
  a temporary one. A trigger's name doesn't count, and nor do the names of the script's constraints.
- A number's digits include the zero of `0.5`. `1` and `1.0` are one number written in two ways, but
  `1` and `"1"` aren't.
- Only `sql` takes a text in UTF-8 and in Latin-1 for one value. The search and the pieces go by bytes.
- With `--null NA`, a key that the original writes both as `NA` and as `"NA"` gets two rows in its
  table, one for NULL and one for the text. Rows that `--null` makes the same are loaded once.
- A missing key finds its row in the view. A table with such a key gets an extra index for that,
  which the outline doesn't show.
- `sql` goes by the pieces themselves, and not by `rows`, `referenced_by` or `has_missing` in
  schema.json, which `join` doesn't check either.
- A row that was added to a piece by hand is loaded, and counts toward its columns' types. It's
  refused if it breaks a foreign key, or if its key reads as another row's and they differ.
