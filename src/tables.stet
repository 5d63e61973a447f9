// A table in memory, and the file that it's read from or written to. Cells are kept as they were
// spelled and are never decoded, so any encoding that extends ASCII comes through unchanged.
import ./cells { Dialect, Value, is_line_break }

// Rows and spellings are numbered in 32 bits, since there's such a number for every cell.
pub type Row = u32
pub type Code = u32

pub data Column {
  heading: [u8],              // empty if the file has no header
  spellings: List<[u8]>,      // each different spelling, once
  codes: List<Code>,          // for each row, its position in `spellings`
  merged_codes: List<Code>?,  // see `value_codes`; none if no value is spelled in two ways
}

pub data Table { dialect: Dialect, columns: List<Column> }
  where columns.size > 0 and every column in columns { column.codes.size == columns[0].codes.size }

// Records in a row that all end in `text`, which includes any blank lines after them.
pub data EndingRun { text: Text, records: Size }

// All of a file that isn't a cell or a delimiter. The header counts as a record.
pub data Layout { preamble: Text, endings: List<EndingRun> }

// `lines` has the line that each row starts on.
pub data Document { contents: Table, layout: Layout, lines: List<Size> }

pub type Problem =
  | empty
  | utf16
  | too_many_rows
  | bad_quotes(cells.QuoteError)
  | wrong_width(found: Size, expected: Size)

pub data ReadError { line: Size, problem: Problem }

ReadError is Shown {
  fn text(self) -> Text {
    match @problem {
      :empty => "the file is empty"
      :utf16 => "the file is in UTF-16, so convert it to UTF-8 first"
      :too_many_rows => "the file has more than {Row.max_value()} rows"
      :bad_quotes(:unclosed_quote) => "line {@line}: a quote is never closed"
      :bad_quotes(:text_after_quote) => "line {@line}: a cell goes on after its closing quote"
      :wrong_width(found, expected) =>
        "line {@line}: expected {expected.with_noun("cell", "cells")}, but found {found}"
    }
  }
}

const byte_order_mark = "\u{feff}"
const line_breaks = ascii_set("\r\n")

// Cells are looked up in batches, so that each core can take its own columns.
const batch_cells = 1 << 20

pub fn Column.spelling(self, row: Int) -> [u8] { @spellings[@codes[row]] }

// The same as `spelling`, for claims.
pub spec fn Column.cell(self, row: Int) -> [u8] {
  code = @codes.get(row) else return []
  @spellings.get(code) else []
}

pub spec fn Column.value_code(self, row: Int) -> Code? {
  if @merged_codes is some(merged) { merged.get(row) } else { @codes.get(row) }
}

// Two rows have one code just if they're spelled alike, and one value code just if they have one
// value. So the search, which only sees codes, finds what's true of the cells.
pub spec fn Column.is_numbered(self, dialect: Dialect) -> Bool {
  every a in 0..@codes.size {
    every b in 0..@codes.size {
      (@codes[a] == @codes[b]) == (@cell(a) == @cell(b))
        and (@value_code(a) == @value_code(b)) == dialect.same_value(@cell(a), @cell(b))
    }
  }
}

pub spec fn Table.is_numbered(self) -> Bool {
  every column in @columns { column.is_numbered(@dialect) }
}

// Like `codes`, but rows with one value have one code, whether or not they quote it.
pub fn Column.value_codes(self) -> [Code] {
  claim every row: Int { result.get(row) == @value_code(row) }

  if @merged_codes is some(merged) { merged } else { @codes }
}

// Returns a column with the cells of these rows, which may repeat.
pub fn Column.select(self, rows: [Row]) -> Column {
  claim result.codes.size == rows.size
  claim every at, row in rows { result.cell(at) == @cell(row) }

  Column {
    heading: @heading,
    spellings: @spellings,
    codes: rows.map(row => @codes[row]),
    merged_codes: @merged_codes.map(merged => rows.map(row => merged[row])),
  }
}

pub fn Table.row_count(self) -> Size { @columns[0].codes.size }

// Reads a file from outside, which may start with a byte-order mark and blank lines.
pub fn read_document(input: [u8], dialect: Dialect) -> Document {
  claim if succeeds { result.contents.is_numbered() }

  if input.starts_with([0xff, 0xfe]) or input.starts_with([0xfe, 0xff]) {
    fail ReadError { line: 1, problem: :utf16 }
  }

  mark_size = if input.starts_with(byte_order_mark) { byte_order_mark.size } else { 0 }
  read_from(input, input.skip(mark_size, line_breaks), dialect)
}

// Reads what `Table.write_rows` wrote, in which the first byte already belongs to a cell.
pub fn read_table(input: [u8], dialect: Dialect) -> Table { read_from(input, 0, dialect).contents }

fn read_from(input: [u8], start: Size, dialect: Dialect) -> Document {
  claim if succeeds { result.contents.is_numbered() }

  if start == input.size { fail ReadError { line: 1, problem: :empty } }
  var layout = Layout { preamble: input[..start].utf8_lossy(), endings: [] }
  var builders = List<ColumnBuilder>(), record = List<[u8]>(), pending = List<[u8]>()
  var lines = List<Size>(), at = start, line = 1 + count_line_ends(input[..start])
  while at < input.size {
    invariant every cell in pending { dialect.is_cell(cell) }
    invariant every builder in builders { builder.has_cells(dialect) }

    record_size = read_record(input[at..], dialect, edit record) catch problem {
      fail ReadError { line, problem: :bad_quotes(problem) }
    }

    is_header = at == start and dialect.has_header
    if at == start {
      builders = record.map(cell => ColumnBuilder { heading: if is_header { cell } else { [] } })
    }

    if record.size != builders.size {
      fail ReadError { line, problem: :wrong_width(record.size, builders.size) }
    }

    if not is_header {
      if lines.size == Row.max_value() { fail ReadError { line, problem: :too_many_rows } }
      pending.extend(record)
      lines.push(line)
    }

    ending = line_ending(input[at + record_size..], record.size)
    layout.add_ending(ending)
    line += count_line_ends(input[at..at + record_size]) + count_line_ends(ending)
    at += record_size + ending.size
    if pending.size >= batch_cells or at == input.size {
      builders.parallel_each((position, edit builder) => {
        for i in position..pending.size by record.size { builder.add(pending[i]) }
      })

      pending.clear()
    }
  }

  var columns = List<Column>()
  for builder in take builders { columns.push(builder.finish(dialect)) }

  Document { contents: Table { dialect, columns }, layout, lines }
}

// Puts the first record's cells in `record`, and returns its size without its line ending.
fn read_record(input: [u8], dialect: Dialect, edit record: List<[u8]>) -> Size {
  from input
  claim if succeeds {
    every cell in record { dialect.is_cell(cell) }
  }

  record.clear()
  var at = 0
  loop {
    end = at + dialect.cell_size(input[at..])
    record.push(input[at..end])
    if end == input.size or input[end] != dialect.delimiter { return end }
    at = end + 1
  }
}

// Returns the line ending that `rest` starts with. Blank lines are part of it, except in a table of
// one column, where a blank line is a row whose value is missing.
fn line_ending(rest: [u8], width: Size) -> [u8] {
  if width > 1 { return rest[..rest.skip(0, line_breaks)] }
  rest.first_items(if rest.starts_with("\r\n") { 2 } else { 1 })
}

// CR LF ends one line, and so does a CR or an LF by itself.
fn count_line_ends(bytes: [u8]) -> Size {
  var count = bytes.count(is_line_break)
  if count < 2 { return count }
  for at in 1..bytes.size {
    if bytes[at - 1] == '\r' and bytes[at] == '\n' { count -= 1 }
  }

  count
}

fn Layout.add_ending(edit self, ending: [u8]) {
  if edit @endings.last() is some(run) and run.text.bytes == ending {
    run.records += 1
  } else {
    @endings.push(EndingRun { text: ending.utf8_lossy(), records: 1 })
  }
}

type ColumnBuilder { heading: [u8], spellings: Map<[u8], ()> = Map(), codes: List<Code> = [] }
  claim every code in @codes { code < @spellings.size }

spec fn ColumnBuilder.has_cells(self, dialect: Dialect) -> Bool {
  every spelling, _ in @spellings { dialect.is_cell(spelling) }
}

fn ColumnBuilder.add(edit self, spelling: [u8]) {
  from spelling
  claim @codes.size == old @codes.size + 1 and (old @codes).is_prefix_of(@codes)
  claim (old @spellings.keys()).is_prefix_of(@spellings.keys())
  claim @spellings.keys()[@codes[@codes.size - 1]] == spelling
  claim every known, _ in @spellings { known == spelling or (old @spellings).has(known) }

  @codes.push(Code(@spellings.position_or_insert(spelling, ())))
}

fn ColumnBuilder.finish(take self, dialect: Dialect) -> Column {
  proved require @has_cells(dialect)
  claim result.is_numbered(dialect)
  claim result.codes == old @codes and result.spellings == old @spellings.keys()

  spellings = @spellings.keys()
  merged_codes = merge_spellings(spellings, @codes, dialect)
  Column { heading: @heading, spellings, codes: take @codes, merged_codes }
}

fn merge_spellings(spellings: [[u8]], codes: [Code], dialect: Dialect) -> List<Code>? {
  proved require every spelling in spellings { dialect.is_cell(spelling) }
  proved require every a in 0..spellings.size {
    every b in 0..a { spellings[a] != spellings[b] }
  }

  proved require every code in codes { code < spellings.size }
  claim if result is some(merged) { merged.size == codes.size }
  claim every a in 0..codes.size {
    every b in 0..codes.size {
      dialect.same_value(spellings[codes[a]], spellings[codes[b]])
        == if result is some(merged) { merged[a] == merged[b] } else { codes[a] == codes[b] }
    }
  }

  // Most columns quote all of their values or none, and then there's nothing to compare.
  quoted = spellings.count(spelling => dialect.is_quoted(spelling))
  if quoted == 0 or quoted == spellings.count(spelling => spelling.size > 0) {
    prove every spelling in spellings {
      if dialect.opens_quote(spelling) {
        spelling == ['"'] + cells.escaped(dialect.text_of(spelling)) + ['"']
      }
    } by {
      cells.unquoting_is_reversible(dialect, spelling)
    }

    return none
  }

  var values = Map<Value, ()>()
  merged = dialect.number_values(spellings, edit values)
  if values.size == spellings.size { none } else { codes.map(code => merged[code]) }
}

// Adds a row, or the header if `row` is none, without its line ending.
fn Table.add_record(self, edit out: List<u8>, columns: [Size], row: Int?) {
  for i, position in columns {
    if i > 0 { out.push(@dialect.delimiter) }
    column = @columns[position]
    out.extend(if row is some(number) { column.spelling(number) } else { column.heading })
  }
}

// Writes some of the columns and rows as a file of their own, whose lines all end in LF.
pub fn Table.write_rows(self, columns: [Size], rows: [Row]) -> List<u8> {
  var out = List<u8>()
  if @dialect.has_header {
    @add_record(edit out, columns, none)
    out.push('\n')
  }

  for row in rows {
    @add_record(edit out, columns, row)
    out.push('\n')
  }

  out
}

// Writes the whole table with its original layout. Returns none if the layout is for another
// number of rows.
pub fn Table.write_document(self, layout: Layout) -> List<u8>? {
  columns = List.filled_by(@columns.size, i => Size(i))
  var out = copy layout.preamble.bytes
  var row = if @dialect.has_header { -1 } else { 0 }
  for run in layout.endings {
    if run.records > @row_count() - row { return none }
    for _ in 0..run.records {
      @add_record(edit out, columns, if row < 0 { none } else { row })
      out.extend(run.text)
      row += 1
    }
  }

  if row == @row_count() { out } else { none }
}
