// Dependencies that only a few rows spoil: which ones are worth listing, and which rows those are.
// Among the rows that share a key, the commonest spelling is taken to be right, and the earliest
// wins a tie. Every other row is an *exception*. A row that's right *supports* the dependency if
// an earlier one has its key and its spelling, and that isn't the commonest in the whole column.
import ./groups { Groups, Sorter, spelled_alike }
import ./tables { Code, Column, Row, Table }

const support_per_exception = 5

fn one_percent(row_count: Size) -> Size { max(1, row_count / 100) }

// The most exceptions that a listed dependency may have. `wanted` is the user's choice, if any.
pub fn exception_limit(wanted: Size?, row_count: Size, key_size: Size) -> Size {
  limit = wanted else min(one_percent(row_count), 100)

  // Calling a column almost constant hides much of what almost determines it, so that takes more.
  if key_size == 0 { min(limit, one_percent(row_count)) } else { limit }
}

// How a dependency fared. `contested` counts the rows that share a key with an exception, and the
// exceptions themselves.
pub data Tally { exceptions: Size = 0, contested: Size = 0 }

// A column that a key may yet turn out to determine, with at most `limit` exceptions.
pub data Suspect { column: Size, limit: Size, tally: Tally = Tally {} }

// Whether enough rows bear a dependency out. Without this, a key that hardly ever repeats would
// almost determine every column.
pub fn Tally.is_convincing(self, key_size: Size, repeats: Size, row_count: Size) -> Bool {
  // A wide file has thousands of pairs that tell all of its customers apart but two. Those two
  // have about as many rows as each other, whereas a slip is outvoted.
  if key_size == 2 and @exceptions > 1 and @contested < 3 * @exceptions { return false }
  agreeing = repeats - @exceptions
  agreeing >= @exceptions and agreeing * 10 >= row_count
}

// Whether enough rows support a dependency on one column, given the groups of its key. That gets it
// listed even if its tally isn't convincing.
pub fn is_supported(key_groups: Groups, codes: [Code], commonest: Code?, exceptions: Size) -> Bool {
  var support = 0
  for index in 0..key_groups.count() {
    rows = key_groups.get(index)
    (usual_row, usual_count) = if groups.agree(rows, codes) {
      (rows[0], rows.size)
    } else {
      find_usual(rows, codes)
    }

    if codes[usual_row] != commonest { support += usual_count - 1 }
    if support >= support_per_exception * exceptions { return true }
  }

  false
}

// Returns false only if `is_supported` would. It reads just the column's `rare` rows, so it's quick
// if the column is almost constant. `key_counts` has how many rows of the file have each key.
pub fn may_be_supported(
  rare: [Row],
  codes: [Code],
  key_codes: [Code],
  key_counts: [Int],
  edit sorter: Sorter,
) -> Bool {
  // A rare row that shares its key makes one exception, unless other rare rows have that key too.
  var exceptions = rare.count(row => key_counts[key_codes[row]] > 1), most_support = 0
  var by_key = Groups.empty()
  sorter.split(rare, key_codes, edit by_key)
  for index in 0..by_key.count() {
    rows = by_key.get(index)
    common_count = key_counts[key_codes[rows[0]]] - rows.size
    best_rare_count = rows.size - sorter.count_exceptions(rows, codes, rows.size)

    // A tie may go either way, so it's taken for support.
    if best_rare_count >= common_count {
      exceptions -= best_rare_count - common_count
      most_support += best_rare_count - 1
    }
  }

  most_support >= support_per_exception * exceptions
}

// The rows that don't have the commonest spelling.
pub fn rare_rows(codes: [Code], commonest: Code?) -> List<Row> {
  var rows = List<Row>()
  for row, code in codes {
    if code != commonest { rows.push(Row(row)) }
  }

  rows
}

spec fn occurrences(codes: [Code], code: Int) -> Int { codes.count(other => other == code) }

// Returns the code that the most rows have, and the earliest in a tie, or none if there are no
// rows.
pub fn commonest_code(column: Column) -> Code? {
  claim (result is none) == column.codes.is_empty()
  claim if result is some(best) {
    spec most = occurrences(column.codes, best)
    (every code in column.codes { occurrences(column.codes, code) <= most })
      and column.codes.first_where(code => occurrences(column.codes, code) == most) == best
  }

  counts = count_each(column.codes, column.spellings.size)
  column.codes.min_by(code => -counts[code])
}

// Returns how many rows have each code.
pub fn count_each(codes: [Code], code_count: Size) -> List<Int> {
  claim every code in codes { result.get(code) == occurrences(codes, code) }

  var counts = List.filled(code_count, 0)
  for code in codes { counts[code] += 1 }
  counts
}

// `usual_row` is the first row that has the same key and the commonest spelling, and `usual_count`
// is how many do.
pub data Spoiler { row: Row, usual_row: Row, usual_count: Size }

spec fn lists(found: [Spoiler], row: Row) -> Bool {
  any spoiler in found { spoiler.row == row }
}

// The row shares a group with its usual row, and is spelled differently.
spec fn Spoiler.is_real(self, source: Table, key_groups: Groups, column: Size) -> Bool {
  key_groups.joins(@row, @usual_row) and not spelled_alike(source, column, @row, @usual_row)
}

// The rows that aren't listed agree with each other.
spec fn leaves_alike(found: [Spoiler], rows: [Row], source: Table, column: Size) -> Bool {
  every a in rows {
    every b in rows {
      lists(found, a) or lists(found, b) or spelled_alike(source, column, a, b)
    }
  }
}

// Returns the exceptions to a dependency in the file's order, given the groups of its key.
pub fn find(source: Table, key_groups: Groups, column: Size) -> List<Spoiler> {
  // No row is blamed without a reason, and the dependency is perfect without those that are.
  claim every spoiler in result { spoiler.is_real(source, key_groups, column) }
  claim every index in 0..key_groups.size() {
    leaves_alike(result, key_groups.members(index), source, column)
  }

  codes = source.columns[column].codes
  var found = List<Spoiler>()
  for index in 0..key_groups.count() {
    rows = key_groups.get(index)
    if groups.agree(rows, codes) { continue }
    (usual_row, usual_count) = find_usual(rows, codes)
    spec before = found
    for at, row in rows {
      invariant every spoiler in found { spoiler.is_real(source, key_groups, column) }
      invariant every other: Row {
        if lists(before, other) { lists(found, other) }
      }

      invariant every done in rows[..at] {
        lists(found, done) or spelled_alike(source, column, done, usual_row)
      }

      if codes[row] != codes[usual_row] { found.push(Spoiler { row, usual_row, usual_count }) }
    }
  }

  found.sort_by(spoiler => spoiler.row)
  found
}

spec fn count_alike(rows: [Row], codes: [Code], code: Code?) -> Int {
  rows.count(row => codes.get(row) == code)
}

// Returns the first row that has the commonest code, and how many do.
fn find_usual(rows: [Row], codes: [Code]) -> (Row, Size) {
  claim rows.has(result.0) and result.1 == count_alike(rows, codes, codes.get(result.0))
  claim every row in rows { count_alike(rows, codes, codes.get(row)) <= result.1 }
  claim rows.first_where(row => count_alike(rows, codes, codes.get(row)) == result.1) == result.0

  // A group may be most of the file, and then its first row is nearly always in the majority.
  first_code = codes[rows[0]]
  first_count = rows.count(row => codes[row] == first_code)
  if 2 * first_count >= rows.size { return (rows[0], first_count) }

  var counts = Map<Code, Int>()
  for at, row in rows {
    invariant every done in rows[..at] { done < codes.size and counts.has(codes[done]) }
    invariant every code: Code {
      (counts.get(code) else 0) == count_alike(rows[..at], codes, code)
    }

    counts.increment(codes[row])
  }

  usual_row = rows.min_by(row => -counts[codes[row]]) else panic("a group has rows")
  (usual_row, counts[codes[usual_row]])
}
