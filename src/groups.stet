// The rows that share a key, group by group. A row that has its key to itself can't break a
// dependency or save any space, so it's in no group.
import ./tables { Code, Row, Table }

// One or two columns, by position and in order. The search also starts from the key with none.
pub type Key = List<Size>

// Each group has two rows or more, in the file's order.
pub type Groups { rows: List<Row> = [], ends: List<Size> = [] }

pub fn Groups.empty() -> Groups { Groups {} }

pub fn Groups.of(source: Table, key: [Size]) -> Groups {
  row_count = source.row_count()
  if row_count < 2 { return Groups {} }
  var groups = Groups { rows: List.filled_by(row_count, row => Row(row)), ends: [row_count] }
  var sorter = Sorter(source)
  for column in key {
    groups = sorter.refine(groups, source.columns[column].value_codes())
  }

  groups
}

// Returns a code for each row, which only rows that are spelled alike throughout have in common.
pub fn whole_row_codes(source: Table) -> List<Code> {
  var duplicates = Groups.of(source, []), sorter = Sorter(source)
  for column in source.columns { duplicates = sorter.refine(duplicates, column.codes) }
  var codes = List.filled_by(source.row_count(), row => Code(row))
  for index in 0..duplicates.count() {
    rows = duplicates.get(index)
    for row in rows { codes[row] = rows[0] }
  }

  codes
}

pub fn Groups.count(self) -> Size { @ends.size }

pub fn Groups.get(self, index: Int) -> [Row] {
  @rows[if index == 0 { 0 } else { @ends[index - 1] }..@ends[index]]
}

// The number of rows whose key an earlier row has too.
pub fn Groups.repeats(self) -> Size { @rows.size - @ends.size }

// The first row with each key, in order. These are the rows that a lookup table keeps.
pub fn Groups.first_rows(self, row_count: Size) -> List<Row> {
  var is_repeat = List.filled(row_count, false)
  for index in 0..@count() {
    for row in @get(index)[1..] { is_repeat[row] = true }
  }

  var rows = List<Row>()
  for row, repeats in is_repeat {
    if not repeats { rows.push(Row(row)) }
  }

  rows
}

pub fn Groups.clear(edit self) {
  @rows.clear()
  @ends.clear()
}

// Whether these rows all have the same code. Every exact dependency rests on this test.
pub fn agree(rows: [Row], codes: [Code]) -> Bool {
  claim result == every a in rows {
    every b in rows { codes.get(a) == codes.get(b) }
  }

  first = codes[rows.first() else return true]
  rows.all(row => codes[row] == first)
}

// Scratch space for sorting rows by their codes. `slots` has one number for each code, and they're
// all 0 between calls, so a call takes time for its own rows and not for the whole column.
pub type Sorter { slots: List<u32>, seen: List<Code> = [] }

pub fn Sorter.new(source: Table) -> Sorter {
  code_count = source.columns.map(column => column.spellings.size).max() else 0
  Sorter { slots: List.filled(code_count, u32(0)) }
}

// Splits every group by another column.
pub fn Sorter.refine(edit self, groups: Groups, codes: [Code]) -> Groups {
  var refined = Groups {}
  for index in 0..groups.count() { @split(groups.get(index), codes, edit refined) }
  refined
}

// Adds a group to `into` for each code that several of these rows have.
pub fn Sorter.split(edit self, rows: [Row], codes: [Code], edit into: Groups) {
  for row in rows {
    code = codes[row]
    if @slots[code] == 0 { @seen.push(code) }
    @slots[code] += 1
  }

  // Each count becomes the end of its group, or 0 if there's no group. Those are filled backward.
  var end = into.rows.size
  for code in @seen {
    if @slots[code] == 1 {
      @slots[code] = 0
    } else {
      end += @slots[code]
      @slots[code] = u32(end)
      into.ends.push(end)
    }
  }

  if end > into.rows.size {
    into.rows.grow_to(end, 0)
    for row in reverse rows {
      edit slot = @slots[codes[row]]
      if slot == 0 { continue }
      slot -= 1
      into.rows[slot] = row
    }
  }

  @reset()
}

// Counts the rows that don't have the commonest code. It stops once the count is over `limit`.
pub fn Sorter.count_exceptions(edit self, rows: [Row], codes: [Code], limit: Size) -> Size {
  var commonest: u32 = 0, exceptions = 0
  for row in rows {
    code = codes[row]
    if @slots[code] == 0 { @seen.push(code) }
    @slots[code] += 1
    if @slots[code] > commonest { commonest += 1 } else { exceptions += 1 }
    if exceptions > limit { break }
  }

  @reset()
  exceptions
}

fn Sorter.reset(edit self) {
  for code in @seen { @slots[code] = 0 }
  @seen.clear()
}
