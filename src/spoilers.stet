// Dependencies that only a few rows spoil: which ones are worth listing, and which rows those are.
// Among the rows that share a key, the commonest spelling is taken to be right, and the earliest
// wins a tie. Every other row is an *exception*.
import ./groups { Groups }
import ./tables { Code, Row, Table }

fn one_percent(row_count: Size) -> Size { max(1, row_count / 100) }

// The most exceptions that a listed dependency may have. `wanted` is the user's choice, if any.
pub fn exception_limit(wanted: Size?, row_count: Size, key_size: Size) -> Size {
  limit = wanted else min(one_percent(row_count), 100)

  // Calling a column almost constant hides what almost determines it, so that takes more.
  if key_size == 0 { min(limit, one_percent(row_count)) } else { limit }
}

// How a dependency fared. `contested` counts the rows that share a key with an exception, and the
// exceptions themselves.
pub data Tally { exceptions: Size = 0, contested: Size = 0 }

// Whether enough rows bear a dependency out. Without this, a key that hardly ever repeats would
// almost determine every column.
pub fn Tally.is_convincing(self, key_size: Size, repeats: Size, row_count: Size) -> Bool {
  // A wide file has thousands of pairs that tell all of its customers apart but two. Those two
  // have about as many rows as each other, whereas a slip is outvoted.
  if key_size == 2 and @exceptions > 1 and @contested < 3 * @exceptions { return false }
  agreeing = repeats - @exceptions
  agreeing >= @exceptions and agreeing * 10 >= row_count
}

// `usual_row` is the first row that has the same key and the commonest spelling, and `usual_count`
// is how many do.
pub data Spoiler { row: Row, usual_row: Row, usual_count: Size }

// Returns the exceptions to a dependency in the file's order, given the groups of its key.
pub fn find(source: Table, key_groups: Groups, column: Size) -> List<Spoiler> {
  codes = source.columns[column].codes
  var found = List<Spoiler>()
  for index in 0..key_groups.count() {
    rows = key_groups.get(index)
    if groups.agree(rows, codes) { continue }
    var counts = Map<Code, Int>()
    for row in rows { counts.increment(codes[row]) }
    usual_row = rows.min_by(row => -counts[codes[row]]) else panic("a group has rows")
    usual_count = counts[codes[usual_row]]
    for row in rows {
      if codes[row] != codes[usual_row] { found.push(Spoiler { row, usual_row, usual_count }) }
    }
  }

  found.sort_by(spoiler => spoiler.row)
  found
}
