// Rebuilds the lookup tables whose keys, once they're loaded, may not be one for each of their
// rows. With NA named, the keys NA and missing become one, as a key in UTF-8 and in Latin-1 do. And
// the one row for NA and "NA" has to become two.
part of database

// Why a table's keys may change, and how a refusal says so.
table KeyChange   | wording: Str {
  named_null      | "--null"
  mixed_encodings | "a key in both UTF-8 and Latin-1"
}

// `made` has a table for each piece.
fn rekey_tables(
  edit made: [SqlTable],
  pieces: [Piece],
  columns: Columns,
  files: Files,
  described: Schema,
) {
  changes = pieces.map(piece => piece.key_changes(columns.nulls))
  if changes.all(own => own.is_empty()) { return }

  // Only the joined rows show which spellings go with which key.
  labels = columns.readings.keys()
  joined = join.joined_table(files, described, labels)
  for position, piece in pieces {
    if changes[position].is_empty() { continue }
    fields = piece.labels.map(label => {
      at = labels.find(label) else panic("every column has a label")
      columns.field(label, joined.dialect, joined.columns[at])
    })

    made[position].rekey(fields) catch refused {
      causes = changes[position].map(change => change.wording).join(" and ")
      fail Refusal { reason: "with {causes}, {refused.reason}" }
    }
  }
}

fn Piece.key_changes(self, nulls: Nulls) -> List<KeyChange> {
  (dialect, key) = (@contents.dialect, @contents.columns[..@key_size])
  KeyChange.all.filter(change => key.any(column => match change {
    :named_null => has_named_text(dialect, column, nulls)
    :mixed_encodings => has_text_in_both_encodings(dialect, column)
  }))
}

// It counts with or without quotes.
fn has_named_text(dialect: Dialect, column: Column, nulls: Nulls) -> Bool {
  not nulls.is_empty()
    and column.spellings.any(
      spelling => decode(dialect, spelling) is some(text) and nulls.has(text)
    )
}

fn has_text_in_both_encodings(dialect: Dialect, column: Column) -> Bool {
  latin1 = column.spellings.filter(spelling => spelling.utf8() is none)
  texts = Set.of(latin1.filter_map(spelling => decode(dialect, spelling)))
  not texts.is_empty() and column.spellings.any(spelling => {
    spelling.utf8() is not none and decode(dialect, spelling) is some(text) and texts.has(text)
  })
}

// Gives the table one row for each key that it or `joined` has. That has the same columns.
fn SqlTable.rekey(edit self, joined: [Field]) {
  var rows = KeyedRows()
  for fields in [@fields[..], joined] {
    for row in 0..fields[0].codes.size {
      add_row(edit rows, self, fields.map(field => field.values[field.codes[row]]))
    }
  }

  @fields = List.filled_by(@fields.size, position => {
    (name, sql_type) = (@fields[position].name, @fields[position].sql_type)
    field_of(name, sql_type, rows.map((_, row) => row[position]))
  })
}

// Whole rows, by their keys.
type KeyedRows = Map<List<Text?>, List<Text?>>

fn add_row(edit rows: KeyedRows, own: SqlTable, values: [Text?]) {
  // It fails just if another row has this key. Otherwise the key finds these very values.
  claim fails == ((old rows).get(values[..own.key_size]) is some(other) and other != values)
  claim if succeeds {
    rows.get(values[..own.key_size]) is some(found) and found == values
  }

  // No key that was there loses its row, or gets another's values.
  claim every key, earlier in old rows { rows.get(key) is some(found) and found == earlier }

  kept = rows.get_or_insert(values[..own.key_size], values)
  if kept != values { fail clash(own, kept, values) }
}

// The view couldn't tell which of the two rows such a key refers to.
fn clash(own: SqlTable, a: [Text?], b: [Text?]) -> Refusal {
  key = a[..own.key_size].map(value => value else "NULL").join(", ")
  position = List.filled_by(a.size, at => a[at] == b[at]).find(false) else panic("they differ")
  Refusal {
    reason: "two rows of {own.name} have ({own.key_names()}) = ({key}), "
      + "but differ in {own.fields[position].name}",
  }
}
