# Notes

## Open questions
- **Are `Munich` and `"Munich"` one value?** In a key they are, as they would be in a database. But a
  column only moves to a smaller file if the rows with one key also quote it alike, or the original
  couldn't be rebuilt byte for byte. A row that differs only in its quotes counts as an exception.
- **May a key be missing?** Yes: a missing value is a key like any other, and matches only another
  missing value. SQL's `=` and `PRIMARY KEY` don't allow that, so the description marks such keys.
- **How many exceptions leave a dependency "otherwise perfect"?** The spec gives no number. We take
  1% of the rows, at least 1 and at most 100, and `--max-exceptions` changes that.
- **Is a row with too few cells a row with missing values?** We take it for damage, and refuse the
  file. A missing value is an empty cell with no quotes.

## Rules that must always hold
1. Joining the pieces gives me my file back byte for byte: every row, in order, duplicates included.
2. A dependency with even one exception is never used for a split.
3. An empty quoted value and a missing value are never taken for each other.
4. Every dependency that I'm told of is true, none on one or two columns is overlooked, and the rows
   that are said to spoil one are the fewest that I'd have to mend.
5. No other choice of splits saves more space, unless I'm told that the search was cut short.
6. I never get a wrong file from pieces that were damaged or changed.
7. Nothing of mine is overwritten, and a run that fails leaves no half-written result.
