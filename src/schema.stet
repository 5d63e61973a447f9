// The description that's saved beside the pieces: their keys, and all else that a join needs.
import codec
import json { Json }
import sha256
import ./cells { Delimiter, Dialect }
import ./tables { Layout }

pub const file_name = "schema.json"

// The files in a folder of pieces, by name.
pub type Files = Map<Text, List<u8>>

// `lookups` are in the order that they're joined in.
pub data Schema {
  delimiter: DelimiterText,
  has_header: Bool,
  has_quotes: Bool,
  main: MainTable,
  lookups: List<LookupTable>,
  original: Original,
}

pub type DelimiterText = Text where it.size == 1 and Delimiter.of(it[0]) is not none

// It has one row for each of the original's, in the same order.
pub data MainTable { file: Text, rows: Size, columns: List<Text> }

// Its file has the key's columns and then the others, and one row for each key.
pub data LookupTable { file: Text, rows: Size, key: KeyColumns, columns: List<Text> }

pub type KeyColumns = List<KeyColumn> where 1 <= it.size <= 2

// `referenced_by` is the file where this column is a foreign key.
pub data KeyColumn { column: Text, referenced_by: Text, has_missing: Bool }

pub data Original { bytes: Size, sha256: Text, columns: List<Text>, layout: Layout }

pub Schema is Json { is_saved = true }

pub fn Schema.dialect(self) -> Dialect {
  Dialect { delimiter: @delimiter[0], has_quotes: @has_quotes, has_header: @has_header }
}

pub fn Schema.table_files(self) -> List<Text> { [@main.file] + @lookups.map(lookup => lookup.file) }

pub fn checksum(contents: [u8]) -> Text { codec.hex(sha256.sha256(contents)) }
