// Refuses tables that a database couldn't load. The limits are PostgreSQL's, which are lower than
// SQLite's, in its usual 64-bit build with pages of 8 KB.
import ./database { Database, Field, Refusal, SqlTable }
import ./sql_types { SqlType }

// This applies to the view too, and includes row_number.
const max_columns = 1600

// These include the header of the row, or of the key's entry in its index.
const max_row_bytes = 8160
const max_key_bytes = 2704

// Escapes can double a value's size, and a quoted string has to stay under 512 MiB.
const max_text_bytes = 250_000_000

pub fn check(made: Database) {
  width = 1 + made.tables.sum(own => own.fields.size - own.key_size)
  if width > max_columns {
    fail too_large("there are {(width - 1).with_commas()} columns", max_columns - 1)
  }

  // Each table holds some locks until the commit. Only pieces made by hand can be this many.
  if made.tables.size > max_columns {
    fail too_large("there are {made.tables.size.with_commas()} tables", max_columns)
  }

  for own in made.tables {
    for field in own.fields { check_text(field) }
    check_keys(own)
    check_rows(own)
  }

  longest = made.tables.sum(own => own.fields.sum(field => longest_value(field)))
  if longest > max_text_bytes {
    fail too_large("the columns' longest values take {longest.with_commas()} bytes", max_text_bytes)
  }
}

fn too_large(what: Str, limit: Int) -> Refusal {
  Refusal { reason: "{what}, and the limit for PostgreSQL is {limit.with_commas()}" }
}

fn has_nul(text: Str) -> Bool { text.bytes.has(0) }

fn check_text(field: Field) {
  if has_nul(field.name) {
    fail Refusal { reason: "a column's name has a NUL byte, which PostgreSQL can't hold" }
  }

  if field.values.any(value => value is some(text) and has_nul(text)) {
    fail Refusal { reason: "the column {field.name} has a NUL byte, which PostgreSQL can't hold" }
  }
}

fn longest_value(field: Field) -> Size {
  field.values.filter_map(value => value?.size).max() else 0
}

// The room that a value takes. It starts at a multiple of `alignment`.
data Footprint { size: Size, alignment: Size = 1 }

fn Footprint.end_after(self, offset: Int) -> Int { offset.round_up(@alignment) + @size }

// A value that's neither compressed nor stored apart from its row.
fn footprint(sql_type: SqlType, value: Str) -> Footprint {
  match sql_type {
    :bigint => Footprint { size: 8, alignment: 8 }
    :date => Footprint { size: 4, alignment: 4 }
    :numeric => Footprint { size: 3 + 2 * digit_groups(value) }
    :text if value.size < 127 => Footprint { size: 1 + value.size }
    :text => Footprint { size: 4 + value.size, alignment: 4 }
  }
}

// A NUMERIC is kept in groups of four digits, counted from the point, with no zero group at an end.
fn digit_groups(number: Str) -> Size {
  digits = sql_types.parse_number(number) else panic("a NUMERIC's values are numbers")
  padded = digits.whole.pad_start(digits.whole.size.round_up(4), '0') + digits.fraction
  first = padded.bytes.find_where(digit => digit != '0') else return 0
  last = padded.bytes.find_last_where(digit => digit != '0') else panic("there's a first one")
  last / 4 - first / 4 + 1
}

// A key may be compressed, but that can't be counted on. A missing part takes the room of the flags
// that mark it, or of the value that stands in for it.
fn check_keys(own: SqlTable) {
  for row in 0..own.row_count() {
    var size = 8
    for field in own.key() {
      size = if field.value(row) is some(value) {
        footprint(field.sql_type, value).end_after(size)
      } else {
        size + 8
      }
    }

    if size > max_key_bytes {
      what = "the key of row {row + 1} of {own.name} takes {size.with_commas()} bytes"
      fail too_large(what, max_key_bytes)
    }
  }
}

// In a row that's too large, any value that takes more than this is compressed or stored apart.
const max_inline_bytes = 24
const pointer_bytes = 18
const compressed_header_bytes = 8

// The most room that a value takes once its row has been made as small as it can be.
fn squeezed_footprint(sql_type: SqlType, value: Str) -> Footprint {
  plain = footprint(sql_type, value)
  if plain.size <= max_inline_bytes { return plain }
  if may_compress_to(value, max_inline_bytes - compressed_header_bytes) {
    Footprint { size: max_inline_bytes, alignment: 4 }
  } else {
    Footprint { size: pointer_bytes }
  }
}

// Both of PostgreSQL's compressors need at least a byte for each different run of three bytes.
fn may_compress_to(text: [u8], size: Size) -> Bool {
  var runs = Set<[u8]>()
  for end in 3..=text.size {
    runs.add(text[end - 3..end])
    if runs.size > size { return false }
  }

  true
}

fn header_size(width: Size, has_missing: Bool) -> Int {
  (23 + if has_missing { width.ceil_div(8) } else { 0 }).round_up(8)
}

fn check_rows(own: SqlTable) {
  // Most tables have too few columns to fill a page, whatever their values are.
  width = own.fields.size
  if header_size(width, true) + width * (max_inline_bytes + 3) <= max_row_bytes { return }

  footprints = own.fields.map(field => {
    field.values.map(value => value.map(text => squeezed_footprint(field.sql_type, text)))
  })

  for row in 0..own.row_count() {
    var size = header_size(width, own.fields.any(field => field.value(row) is none))
    for position, field in own.fields {
      if footprints[position][field.codes[row]] is some(room) { size = room.end_after(size) }
    }

    if size > max_row_bytes {
      what = "row {row + 1} of {own.name} has so many columns that it takes up to"
      fail too_large("{what} {size.with_commas()} bytes", max_row_bytes)
    }
  }
}
