// Rebuilds the original file from its pieces. Anyone may have changed those since the split.
import json
import ./cells { Dialect, Value }
import ./schema { Files, KeyColumn, LookupTable, Schema }
import ./tables { Column, Row, Table }

pub data Damage { file: Text, problem: Text }

Damage is Shown {
  fn text(self) -> Text { "{@file}: {@problem}" }
}

fn bad_schema(problem: Str) -> Damage { Damage { file: schema.file_name, problem } }

pub fn read_schema(contents: [u8]) -> Schema {
  json.decode<Schema>(contents) catch e { fail bad_schema("{e}") }
}

pub fn rebuild(files: Files) -> List<u8> {
  claim if succeeds {
    files.get(schema.file_name) is some(description)
      and schema.checksum(result) == read_schema(description).original.sha256
  }

  described = read_schema(contents_of(files, schema.file_name))
  rebuilt = join_tables(files, described)
  if schema.checksum(rebuilt) != described.original.sha256 {
    fail bad_schema("the pieces no longer join to a file with the original's checksum")
  }

  rebuilt
}

pub fn rebuilds(files: Files, original: [u8]) -> Bool {
  claim result == (rebuild(files) returns rebuilt and rebuilt == original)

  rebuilt = rebuild(files) catch _ { return false }
  rebuilt == original
}

fn contents_of(files: Files, name: Str) -> [u8] {
  files.get(name) else fail Damage { file: name, problem: "the file is missing" }
}

// The columns that have been joined so far, by name. Each has a cell for every original row.
type Joined = Map<Text, Column>

spec fn has_rows(joined: Joined, row_count: Int) -> Bool {
  every _, column in joined { column.codes.size == row_count }
}

fn join_tables(files: Files, described: Schema) -> List<u8> {
  original = joined_table(files, described, described.original.columns)
  original.write_document(described.original.layout) else fail Damage {
    file: described.main.file,
    problem: "it has another number of rows than the original",
  }
}

// Returns these columns, for every original row. They aren't compared with the checksum, as what
// `rebuild` returns is.
pub fn joined_table(files: Files, described: Schema, wanted: [Text]) -> Table {
  from files, described

  dialect = described.dialect()
  main = read_piece(files, described.main.file, described.main.columns.size, dialect)
  var joined = Joined()
  row_count = main.row_count()
  for position, column in take main.columns { joined[described.main.columns[position]] = column }

  for lookup in described.lookups {
    piece = read_piece(files, lookup.file, lookup.key.size + lookup.columns.size, dialect)
    rows = find_rows(joined, row_count, lookup, piece)
    for position, name in lookup.columns {
      joined[name] = piece.columns[lookup.key.size + position].select(rows)
    }
  }

  var columns = List<Column>()
  for name in wanted {
    columns.push(joined.swap_remove(name) else fail bad_schema("no table has the column {name}"))
  }

  if columns.is_empty() { fail bad_schema("the original has no columns") }
  Table { dialect, columns }
}

pub fn read_piece(files: Files, name: Str, width: Size, dialect: Dialect) -> Table {
  claim if succeeds { result.columns.size == width }

  contents = contents_of(files, name)
  piece = tables.read_table(contents, dialect) catch e {
    fail Damage { file: name, problem: "{e}" }
  }

  if piece.columns.size != width {
    fail Damage { file: name, problem: "it should have {width.with_noun("column", "columns")}" }
  }

  piece
}

// Whether an original row has the values that a piece's row `found` starts with.
spec fn refers_to(joined: Joined, key: [KeyColumn], row: Int, piece: Table, found: Int) -> Bool {
  every position, part in key {
    joined.get(part.column) is some(column)
      and piece.columns.get(position) is some(own)
      and piece.dialect.same_value(column.cell(row), own.cell(found))
  }
}

spec fn start_alike(piece: Table, key_size: Int, a: Int, b: Int) -> Bool {
  every position in 0..key_size {
    piece.columns.get(position) is some(own) and piece.dialect.same_value(own.cell(a), own.cell(b))
  }
}

// For each original row, returns the row of this piece that has its key.
fn find_rows(joined: Joined, row_count: Size, lookup: LookupTable, piece: Table) -> List<Row> {
  proved require has_rows(joined, row_count)

  // It succeeds just if the piece has no key twice, and has the key of every original row.
  claim succeeds
    == ((every part in lookup.key { joined.has(part.column) })
      and (every a in 0..piece.row_count() {
        every b in 0..a { not start_alike(piece, lookup.key.size, a, b) }
      })
      and every row in 0..row_count {
        any found in 0..piece.row_count() { refers_to(joined, lookup.key, row, piece, found) }
      })

  // Keys are compared by their values, in which a missing one is never an empty one.
  claim if succeeds {
    result.size == row_count and every row, found in result {
      found < piece.row_count() and refers_to(joined, lookup.key, row, piece, found)
    }
  }

  var wanted = List.filled(row_count, KeyCode(0))
  var offered = List.filled(piece.row_count(), KeyCode(0))
  for position, part in lookup.key {
    invariant every earlier in lookup.key[..position] { joined.has(earlier.column) }
    invariant every a in 0..offered.size {
      every b in 0..offered.size {
        (offered[a] == offered[b]) == start_alike(piece, position, a, b)
      }
    }

    invariant every row in 0..row_count {
      every found in 0..offered.size {
        (wanted[row] == offered[found])
          == refers_to(joined, lookup.key[..position], row, piece, found)
      }
    }

    column =
      joined.get(part.column) else fail bad_schema("no earlier table has the key {part.column}")
    add_key_part(edit wanted, column, edit offered, piece.columns[position], piece.dialect)
  }

  match_keys(wanted, offered) catch mismatch {
    problem = match mismatch {
      :repeated(row) => "row {row + 1} has the key of an earlier row"
      :absent(row) => "it lacks the key for row {row + 1} of the original"
    }

    fail Damage { file: lookup.file, problem }
  }
}

// A key of up to two values, each numbered in 32 bits.
type KeyCode = u64

// Adds a column to the keys on each side. Their values are numbered together, to be compared.
fn add_key_part(
  edit wanted: List<KeyCode>,
  foreign: Column,
  edit offered: List<KeyCode>,
  own: Column,
  dialect: Dialect,
) {
  proved require wanted.size == foreign.codes.size and offered.size == own.codes.size
  claim wanted.size == old wanted.size and offered.size == old offered.size
  claim every a in 0..offered.size {
    every b in 0..offered.size {
      (offered[a] == offered[b])
        == ((old offered)[a] == (old offered)[b] and dialect.same_value(own.cell(a), own.cell(b)))
    }
  }

  claim every a in 0..wanted.size {
    every b in 0..offered.size {
      (wanted[a] == offered[b])
        == ((old wanted)[a] == (old offered)[b]
          and dialect.same_value(foreign.cell(a), own.cell(b)))
    }
  }

  var values = Map<Value, ()>()
  add_numbers(edit offered, own, dialect, edit values)
  add_numbers(edit wanted, foreign, dialect, edit values)
}

const numbers_per_part = 1 << 32

fn add_numbers(
  edit keys: List<KeyCode>,
  column: Column,
  dialect: Dialect,
  edit values: Map<Value, ()>,
) {
  proved require keys.size == column.codes.size
  claim keys.size == old keys.size and (old values.keys()).is_prefix_of(values.keys())
  claim every row, key in keys {
    key / numbers_per_part == (old keys)[row]
      and values.keys().get(key % numbers_per_part) is some(value)
      and dialect.spells(column.cell(row), value)
  }

  numbers = dialect.number_values(column.spellings, edit values)
  for row, code in column.codes { keys[row] = keys[row] * numbers_per_part + numbers[code] }
}

type Mismatch = repeated(row: Size) | absent(row: Size)

fn match_keys(wanted: [KeyCode], offered: [KeyCode]) -> List<Row> {
  // It succeeds just if no key is offered twice and every wanted key is offered.
  claim succeeds
    == ((every a in 0..offered.size {
      every b in 0..a { offered[a] != offered[b] }
    }) and every key in wanted { offered.has(key) })

  // Then each row is given the one with its key, and none is dropped, added or put out of order.
  claim if succeeds {
    result.size == wanted.size
      and every row in 0..wanted.size { offered.get(result[row]) == wanted[row] }
  }

  var row_of = Map<KeyCode, Row>()
  for row, key in offered {
    invariant every earlier in 0..row { row_of.get(offered[earlier]) == earlier }
    invariant every known, at in row_of { at < row and offered[at] == known }

    if row_of.put(key, Row(row)) is not none { fail Mismatch.repeated(row) }
  }

  var rows = List<Row>()
  for row, key in wanted { rows.push(row_of.get(key) else fail Mismatch.absent(row)) }

  rows
}
