// Carries a plan out: makes the smaller files and their description, in memory.
import json
import ./groups
import ./join
import ./names
import ./planner { Plan }
import ./schema { Files, KeyColumn, LookupTable, MainTable, Original, Schema }
import ./tables { Document, Row, Table }

pub data Pieces { described: Schema, files: Files }

// `document` was read from `input`. The pieces are joined again before they're returned, so a bug
// anywhere in the search or the plan ends in a panic, and never in pieces that have lost something.
pub fn make_pieces(input: [u8], document: Document, plan: Plan) -> Pieces {
  claim join.rebuilds(result.files, input)

  pieces = cut(input, document, plan)
  if not join.rebuilds(pieces.files, input) { panic("the pieces don't rebuild the original") }
  pieces
}

fn cut(input: [u8], document: Document, plan: Plan) -> Pieces {
  source = document.contents
  labels = names.column_names(source)
  extension = if source.dialect.delimiter == '\t' { "tsv" } else { "csv" }
  main_file = "main.{extension}"
  var files = Files(), lookups = List<LookupTable>(), stems = Set<Text>()

  // The file that each column is in, other than as a lookup table's key.
  var homes = List.filled(labels.size, main_file)
  for lookup in plan.lookups {
    file = "{names.file_stem(edit stems, lookup.key.map(column => labels[column]))}.{extension}"
    rows = groups.first_rows(source, lookup.key)
    files[file] = source.write_rows(lookup.key + lookup.moved, rows)
    key = lookup.key.map(column => KeyColumn {
      column: labels[column],
      referenced_by: homes[column],
      has_missing: source.columns[column].spellings.any(spelling => spelling.is_empty()),
    })

    columns = lookup.moved.map(column => labels[column])
    lookups.push(LookupTable { file, rows: rows.size, key, columns })
    for column in lookup.moved { homes[column] = file }
  }

  kept = List.filled_by(labels.size, i => Size(i)).filter(column => homes[column] == main_file)
  files[main_file] = source.write_rows(kept, List.filled_by(source.row_count(), row => Row(row)))
  described = Schema {
    delimiter: "{Char(source.dialect.delimiter)}",
    has_header: source.dialect.has_header,
    has_quotes: source.dialect.has_quotes,
    main: MainTable {
      file: main_file,
      rows: source.row_count(),
      columns: kept.map(column => labels[column]),
    },
    lookups,
    original: Original {
      bytes: input.size,
      sha256: schema.checksum(input),
      columns: labels,
      layout: document.layout,
    },
  }

  files[schema.file_name] = (json.pretty(json.encode(described)) + "\n").into_bytes()
  Pieces { described, files }
}
