// Rebuilds the original file from its pieces. Anyone may have changed those since the split.
import json
import ./cells { Dialect, Value }
import ./schema { Files, LookupTable, Schema }
import ./tables { Column, Row, Table }

pub data Damage { file: Text, problem: Text }

Damage is Shown {
  fn text(self) -> Text { "{@file}: {@problem}" }
}

fn bad_schema(problem: Str) -> Damage { Damage { file: schema.file_name, problem } }

pub fn read_schema(contents: [u8]) -> Schema {
  json.decode<Schema>(contents) catch e { fail bad_schema("{e}") }
}

pub fn rebuild(files: Files) -> List<u8> {
  described = read_schema(contents_of(files, schema.file_name))
  rebuilt = join_tables(files, described)
  if schema.checksum(rebuilt) != described.original.sha256 {
    fail bad_schema("the pieces no longer join to a file with the original's checksum")
  }

  rebuilt
}

pub fn rebuilds(files: Files, original: [u8]) -> Bool {
  rebuilt = rebuild(files) catch _ { return false }
  rebuilt == original
}

fn contents_of(files: Files, name: Str) -> [u8] {
  files.get(name) else fail Damage { file: name, problem: "the file is missing" }
}

// The columns that have been joined so far, by name. Each has a cell for every original row.
type Joined = Map<Text, Column>

fn join_tables(files: Files, described: Schema) -> List<u8> {
  dialect = described.dialect()
  main = read_piece(files, described.main.file, described.main.columns.size, dialect)
  var joined = Joined()
  for position, column in take main.columns { joined[described.main.columns[position]] = column }
  for lookup in described.lookups {
    piece = read_piece(files, lookup.file, lookup.key.size + lookup.columns.size, dialect)
    rows = find_rows(joined, lookup, piece)
    for position, name in lookup.columns {
      joined[name] = piece.columns[lookup.key.size + position].select(rows)
    }
  }

  var columns = List<Column>()
  for name in described.original.columns {
    columns.push(joined.swap_remove(name) else fail bad_schema("no table has the column {name}"))
  }

  if columns.is_empty() { fail bad_schema("the original has no columns") }
  Table { dialect, columns }.write_document(described.original.layout) else fail Damage {
    file: described.main.file,
    problem: "it has another number of rows than the original",
  }
}

fn read_piece(files: Files, name: Str, width: Size, dialect: Dialect) -> Table {
  contents = contents_of(files, name)
  piece = tables.read_table(contents, dialect) catch e {
    fail Damage { file: name, problem: "{e}" }
  }

  if piece.columns.size != width {
    fail Damage { file: name, problem: "it should have {width.with_noun("column", "columns")}" }
  }

  piece
}

// For each original row, returns the row of this piece that has its key.
fn find_rows(joined: Joined, lookup: LookupTable, piece: Table) -> List<Row> {
  var wanted = List<KeyCode>(), offered = List<KeyCode>()
  for position, part in lookup.key {
    column =
      joined.get(part.column) else fail bad_schema("no earlier table has the key {part.column}")
    var values = Map<Value, ()>()
    add_key_column(edit offered, piece.columns[position], piece.dialect, edit values)
    add_key_column(edit wanted, column, piece.dialect, edit values)
  }

  match_keys(wanted, offered) catch mismatch {
    problem = match mismatch {
      :repeated(row) => "row {row + 1} has the key of an earlier row"
      :absent(row) => "it lacks the key for row {row + 1} of the original"
    }

    fail Damage { file: lookup.file, problem }
  }
}

// A key of up to two values, each numbered in 32 bits.
type KeyCode = u64

// `values` numbers the values, so that two tables can be compared.
fn add_key_column(
  edit keys: List<KeyCode>,
  column: Column,
  dialect: Dialect,
  edit values: Map<Value, ()>,
) {
  numbers = column.spellings.map(cell => u32(values.position_or_insert(dialect.value(cell), ())))
  keys.grow_to(column.codes.size, 0)
  for row, code in column.codes { keys[row] = (keys[row] << 32) | numbers[code] }
}

type Mismatch = repeated(row: Size) | absent(row: Size)

fn match_keys(wanted: [KeyCode], offered: [KeyCode]) -> List<Row> {
  // It succeeds just if no key is offered twice and every wanted key is offered.
  claim succeeds
    == ((every a in 0..offered.size {
      every b in 0..a { offered[a] != offered[b] }
    }) and every key in wanted { offered.has(key) })

  // Then each row is given the one with its key, and none is dropped, added or put out of order.
  claim if succeeds {
    result.size == wanted.size
      and every row in 0..wanted.size { offered.get(result[row]) == wanted[row] }
  }

  var row_of = Map<KeyCode, Row>()
  for row, key in offered {
    invariant every earlier in 0..row { row_of.get(offered[earlier]) == earlier }
    invariant every known, at in row_of { at < row and offered[at] == known }

    if row_of.put(key, Row(row)) is not none { fail Mismatch.repeated(row) }
  }

  var rows = List<Row>()
  for row, key in wanted { rows.push(row_of.get(key) else fail Mismatch.absent(row)) }

  rows
}
