// The tables that a folder of pieces becomes, with their names, types, keys and values.
part rekeying

import parallel
import ./cells { Dialect }
import ./encoding
import ./join
import ./schema { Files, Schema }
import ./sql_names { Namespace }
import ./sql_types { SqlType }
import ./tables { Code, Column, Table }

pub const view_name = "original"

// A column of one table. For each row, `codes` has a position in `values`, where none is NULL.
pub data Field { name: Text, sql_type: SqlType, values: List<Text?>, codes: List<Code> }

// Its key is its first `key_size` fields. `references` has the positions of the tables that it has
// foreign keys to. Such a key's columns have the same names on both sides.
pub data SqlTable { name: Text, fields: List<Field>, key_size: Size, references: List<Size> }

// The first table is main, and each other one's key is in the tables before it. `namespace` has the
// names of the tables and the view.
pub data Database { tables: List<SqlTable>, view_columns: List<Text>, namespace: Namespace }

// Why there's no script for pieces that the join accepts.
pub data Refusal { reason: Text }

pub fn Field.value(self, row: Int) -> Str? {
  if @values[@codes[row]] is some(text) { text } else { none }
}

pub fn Field.has_missing(self) -> Bool { @values.any(value => value is none) }

pub fn SqlTable.row_count(self) -> Size { @fields[0].codes.size }

pub fn SqlTable.key(self) -> [Field] { @fields[..@key_size] }

pub fn SqlTable.has_missing_key(self) -> Bool { @key().any(field => field.has_missing()) }

// `labels` are the names that schema.json gives its columns. The first `key_size` are its key.
data Piece { file: Text, labels: List<Text>, key_size: Size, contents: Table }

// How a column is loaded, in every table that has it.
data Reading { name: Text, sql_type: SqlType }

// The texts that are loaded as NULL where they have no quotes around them.
pub type Nulls = List<Text>

// `readings` has each column by its label, and `row_number` is the name of the one that's added.
type Columns { readings: Map<Text, Reading>, row_number: Text, nulls: Nulls }

pub fn from_pieces(files: Files, nulls: Nulls = []) -> Database {
  claim if succeeds { join.rebuild(files) succeeds }

  _ = join.rebuild(files)
  described = join.read_schema(files[schema.file_name])
  pieces = read_pieces(files, described)
  homes = find_homes(pieces)

  // A piece may have been given a column that the original doesn't have.
  shown = described.original.columns
  columns = Columns(pieces, Set.of(shown + homes.keys()).keys(), nulls)
  var namespace = Namespace()
  table_names = name_tables(edit namespace, pieces)
  var made = build_tables(pieces, table_names, homes, columns)
  rekey_tables(edit made, pieces, columns, files, described)
  check_references(made)
  view_columns = [columns.row_number] + shown.map(label => columns.readings[label].name)
  Database { tables: made, view_columns, namespace }
}

fn read_pieces(files: Files, described: Schema) -> List<Piece> {
  dialect = described.dialect()
  [read_piece(files, described.main.file, [], described.main.columns, dialect)]
    + described.lookups.map(lookup => {
      read_piece(files, lookup.file, lookup.key.map(part => part.column), lookup.columns, dialect)
    })
}

fn read_piece(files: Files, file: Str, key: [Text], others: [Text], dialect: Dialect) -> Piece {
  from files, file

  contents = join.read_piece(files, file, key.size + others.size, dialect)
  Piece { file, labels: key + others, key_size: key.size, contents }
}

// Returns the piece that each column is in, other than as a key. The join doesn't check what
// schema.json says of that, so it isn't used.
fn find_homes(pieces: [Piece]) -> Map<Text, Size> {
  var homes = Map<Text, Size>()
  for position, piece in pieces {
    for at, label in piece.labels {
      is_repeated = if at < piece.key_size {
        piece.labels[..at].has(label)
      } else {
        homes.put(label, position) is not none
      }

      if is_repeated {
        fail Refusal { reason: "{piece.file}: a second column is called {label}" }
      }
    }
  }

  homes
}

// Returns the pieces whose whole key is at home in this one.
fn find_references(pieces: [Piece], homes: Map<Text, Size>, from: Size) -> List<Size> {
  var targets = List<Size>()
  for target in from + 1..pieces.size {
    key = pieces[target].labels[..pieces[target].key_size]
    if key.all(label => homes[label] == from) { targets.push(target) }
  }

  targets
}

// Names each column and chooses its type. The file's own columns get their names first.
fn Columns.new(pieces: [Piece], labels: [Text], nulls: Nulls) -> Columns {
  var namespace = Namespace()
  names = namespace.add_all(labels)
  readings = Map.of_pairs(parallel.filled_by(labels.size, position => {
    (labels[position], choose_reading(pieces, labels[position], names[position], nulls))
  }))

  Columns { readings, row_number: namespace.add("row_number"), nulls }
}

fn choose_reading(pieces: [Piece], label: Str, name: Str, nulls: Nulls) -> Reading {
  var spellings = List<[u8]>()
  for piece in pieces {
    if piece.labels.find_where(own => own == label) is some(position) {
      spellings.extend(piece.contents.columns[position].spellings)
    }
  }

  dialect = pieces[0].contents.dialect
  values = spellings.filter_map(spelling => load(dialect, spelling, nulls))
  Reading { name, sql_type: sql_types.type_of(values) }
}

// Each cell is read by itself, as UTF-8 or else as Latin-1.
fn decode(dialect: Dialect, spelling: [u8]) -> Text? {
  if dialect.value(spelling) is :text(bytes) { encoding.decode(bytes) } else { none }
}

// Returns the value that the database gets for a cell.
fn load(dialect: Dialect, spelling: [u8], nulls: Nulls) -> Text? {
  // A cell is NULL just if it's missing, or has no quotes and is exactly one of `nulls`.
  claim (result is none)
    == (spelling.size == 0
      or (not dialect.opens_quote(spelling) and any named in nulls {
        if spelling.utf8() is none {
          named == encoding.from_latin1(spelling)
        } else {
          named.bytes == spelling
        }
      }))

  // Any other cell gets the value that it would have with no `nulls`.
  claim result is none or result == decode(dialect, spelling)

  // A cell that's valid UTF-8 is never loaded as other text.
  claim if result is some(text) and dialect.text_of(spelling).utf8() is some(written) {
    text == written
  }

  text = try decode(dialect, spelling)
  if not dialect.is_quoted(spelling) and nulls.has(text) { none } else { text }
}

fn Columns.field(self, label: Str, dialect: Dialect, column: Column) -> Field {
  reading = @readings[label]
  values = column.spellings.map(spelling => load(dialect, spelling, @nulls))
  Field { name: reading.name, sql_type: reading.sql_type, values, codes: column.codes }
}

// A table is named after its piece's file, once the view has its name.
fn name_tables(edit namespace: Namespace, pieces: [Piece]) -> List<Text> {
  _ = namespace.add(view_name)
  names = namespace.add_all(pieces.map(piece => piece.file.cut_last('.').0))
  for position, piece in pieces {
    if not sql_names.can_name_table(names[position]) {
      fail Refusal { reason: "{piece.file}: a table can't have this name, so rename the file" }
    }
  }

  names
}

// Returns a table for each piece, with the rows that the piece has. Main's key is the row number.
fn build_tables(
  pieces: [Piece],
  names: [Text],
  homes: Map<Text, Size>,
  columns: Columns,
) -> List<SqlTable> {
  List.filled_by(pieces.size, position => {
    piece = pieces[position]
    var fields = parallel.filled_by(piece.labels.size, at => {
      columns.field(piece.labels[at], piece.contents.dialect, piece.contents.columns[at])
    })

    is_main = position == 0
    if is_main {
      fields.insert(0, row_numbers(columns.row_number, piece.contents.row_count()))
    }

    SqlTable {
      name: names[position],
      fields,
      key_size: if is_main { 1 } else { piece.key_size },
      references: find_references(pieces, homes, position),
    }
  })
}

fn field_of(name: Str, sql_type: SqlType, take values: List<Text?>) -> Field {
  codes = List.filled_by(values.size, row => Code(row))
  Field { name, sql_type, values, codes }
}

fn row_numbers(name: Str, row_count: Size) -> Field {
  field_of(name, :bigint, List<Text?>.filled_by(row_count, row => "{row + 1}"))
}

// The join has found the keys that main refers to, but not those of a row that nothing uses.
fn check_references(made: [SqlTable]) {
  for own in made[1..] {
    for target in own.references { check_reference(own, made[target]) }
  }
}

fn check_reference(own: SqlTable, target: SqlTable) {
  offered = Set.of(List.filled_by(target.row_count(), row => {
    target.key().map(field => field.value(row))
  }))

  positions = target.key().map(key => {
    own.fields.find_where(field => field.name == key.name) else panic("it references that key")
  })

  for row in 0..own.row_count() {
    wanted = positions.map(position => own.fields[position].value(row))
    if wanted.all(value => value is not none) and not offered.has(wanted) {
      fail Refusal { reason: "row {row + 1} of {own.name} has a key that {target.name} lacks" }
    }
  }
}

// A column's type and constraint, as SQL writes them.
pub fn Field.definition(self) -> Text {
  if @has_missing() { @sql_type.keyword } else { "{@sql_type.keyword} NOT NULL" }
}

pub fn SqlTable.key_kind(self) -> Str {
  if @has_missing_key() { "UNIQUE" } else { "PRIMARY KEY" }
}

fn SqlTable.key_names(self) -> Text { @key().map(field => field.name).join(", ") }

pub fn Database.outline(self) -> Text {
  var text = ""
  for own in @tables {
    text += "{own.name}\n"
    for field in own.fields { text += "  {field.name} {field.definition()}\n" }
    text += "  {own.key_kind()} ({own.key_names()})\n"
    for target in own.references {
      text += "  FOREIGN KEY ({@tables[target].key_names()}) REFERENCES {@tables[target].name}\n"
    }
  }

  text
}
