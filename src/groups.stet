// The rows that share a key, group by group. A row that has its key to itself can't break a
// dependency or save any space, so it's in no group.
part sorter, proofs/groups, proofs/sorter

import ./tables { Code, Row, Table }

// One or two columns, by position and in order. The search also starts from the key with none.
pub type Key = List<Size>

// Each group has two rows or more, in the file's order.
pub type Groups { rows: List<Row> = [], ends: List<Size> = [] }
  claim @rows.size == start_of(@ends, @ends.size) and is_rising(@ends)

spec fn start_of(ends: [Size], index: Int) -> Int { ends.get(index - 1) else 0 }

spec fn is_rising(ends: [Size]) -> Bool {
  every j in 0..ends.size {
    every i in 0..j { ends[i] <= ends[j] }
  }
}

pub spec fn Groups.size(self) -> Int { @ends.size }

// The same as `get`, for claims.
pub spec fn Groups.members(self, index: Int) -> [Row] {
  start = start_of(@ends, index)
  end = @ends.get(index) else return []
  if start <= end <= @rows.size { @rows[start..end] } else { [] }
}

// Whether some group has both of these rows.
pub spec fn Groups.joins(self, a: Row, b: Row) -> Bool {
  any index in 0..@size() { @members(index).has(a) and @members(index).has(b) }
}

pub spec fn same_key(source: Table, key: [Size], a: Row, b: Row) -> Bool {
  a < source.row_count() and b < source.row_count() and every position in key {
    if source.columns.get(position) is some(column) { column.value_code(a) == column.value_code(b) }
  }
}

spec fn is_in_order(rows: [Row]) -> Bool {
  every j in 0..rows.size {
    every i in 0..j { rows[i] < rows[j] }
  }
}

spec fn Groups.are_in_order(self) -> Bool {
  every index in 0..@size() { is_in_order(@members(index)) }
}

// Two rows are in one group just if they have the same key.
pub spec fn Groups.are_for(self, source: Table, key: [Size]) -> Bool {
  @are_in_order() and every a: Row {
    every b: Row {
      (if @joins(a, b) { same_key(source, key, a, b) })
        and if a != b and same_key(source, key, a, b) { @joins(a, b) }
    }
  }
}

pub fn Groups.empty() -> Groups { Groups {} }

pub fn Groups.of(source: Table, key: [Size]) -> Groups {
  claim result.are_for(source, key)

  row_count = source.row_count()
  if row_count < 2 { return Groups {} }
  var groups = Groups { rows: List.filled_by(row_count, row => Row(row)), ends: [row_count] }
  var sorter = Sorter(source)

  for at, column in key {
    invariant groups.are_for(source, key[..at])

    groups = sorter.refine(groups, source.columns[column].value_codes())
  }

  groups
}

pub spec fn spelled_alike(source: Table, position: Int, a: Row, b: Row) -> Bool {
  if source.columns.get(position) is some(column) { column.codes.get(a) == column.codes.get(b) }
}

// Rows that have one of these codes in common are spelled alike in this column.
pub spec fn vouches(codes: [Code], source: Table, column: Int) -> Bool {
  every a: Row {
    every b: Row {
      if a < source.row_count() and b < source.row_count() and codes.get(a) == codes.get(b) {
        spelled_alike(source, column, a, b)
      }
    }
  }
}

// Returns a code for each row, which only rows that are spelled alike throughout have in common.
pub fn whole_row_codes(source: Table) -> List<Code> {
  claim every column: Size { vouches(result, source, column) }

  row_codes(source, List.filled_by(source.columns.size, column => Size(column)))
}

// The same for just these columns.
pub fn row_codes(source: Table, columns: [Size]) -> List<Code> {
  claim every column in columns { vouches(result, source, column) }

  var duplicates = Groups.of(source, []), sorter = Sorter(source)
  for at, column in columns {
    invariant every a: Row {
      every b: Row {
        if duplicates.joins(a, b) {
          every done in columns[..at] { spelled_alike(source, done, a, b) }
        }
      }
    }

    duplicates = sorter.refine(duplicates, source.columns[column].codes)
  }

  var codes = List.filled_by(source.row_count(), row => Code(row))
  for index in 0..duplicates.count() {
    invariant codes.size == source.row_count()
      and every row, code in codes { code == row or duplicates.joins(Row(row), code) }

    rows = duplicates.get(index)
    for row in rows { codes[row] = rows[0] }
  }

  codes
}

pub fn Groups.count(self) -> Size { @ends.size }

pub fn Groups.get(self, index: Int) -> [Row] {
  claim result == @members(index)

  @rows[if index == 0 { 0 } else { @ends[index - 1] }..@ends[index]]
}

// The number of rows whose key an earlier row has too.
pub fn Groups.repeats(self) -> Size { @rows.size - @ends.size }

// The first row with each key, in order. These are the rows that a lookup table keeps.
pub fn first_rows(source: Table, key: [Size]) -> List<Row> {
  claim is_in_order(result)
  claim every row: Row {
    result.has(row)
      == (row < source.row_count()
        and not any earlier: Row { earlier < row and same_key(source, key, earlier, row) })
  }

  key_groups = Groups.of(source, key)
  var is_repeat = List.filled(source.row_count(), false)
  for index in 0..key_groups.count() {
    invariant every row: Row {
      (is_repeat.get(row) == true)
        == any done in 0..index { follows_another(key_groups.members(done), row) }
    }

    repeats = key_groups.get(index)[1..]
    spec before = is_repeat
    for at, row in repeats {
      invariant every other: Row {
        (is_repeat.get(other) == true) == (before.get(other) == true or repeats[..at].has(other))
      }

      is_repeat[row] = true
    }
  }

  prove every row: Row {
    (is_repeat.get(row) == true)
      == any earlier: Row { earlier < row and same_key(source, key, earlier, row) }
  } by {
    repeats_follow_another(key_groups, source, key, row)
  }

  var rows = List<Row>()
  for row, repeats in is_repeat {
    invariant every other: Row { rows.has(other) == (other < row and not is_repeat[other]) }

    if not repeats { rows.push(Row(row)) }
  }

  rows
}

pub fn Groups.clear(edit self) {
  claim @size() == 0

  @rows.clear()
  @ends.clear()
}

// Whether these rows all have the same code. Every exact dependency rests on this test.
pub fn agree(rows: [Row], codes: [Code]) -> Bool {
  claim result == every a in rows {
    every b in rows { codes.get(a) == codes.get(b) }
  }

  first = codes[rows.first() else return true]
  rows.all(row => codes[row] == first)
}
