// What the search found and what the split made, in words.
import parallel
import printf
import unicode
import ./dependencies { Finding, Findings }
import ./encoding
import ./groups { Groups }
import ./names
import ./planner { Plan }
import ./split { Pieces }
import ./spoilers { Spoiler }
import ./tables { Column, Document, Row }

pub const file_name = "report.txt"
const max_listed_columns = 5

pub fn describe(document: Document, findings: Findings, plan: Plan) -> Text {
  source = document.contents
  labels = names.column_names(source).map(name => printf.replace_control_chars(name))
  var out = "{counted(source.row_count(), "row")} of {counted(source.columns.size, "column")}, "
  out += "separated by {delimiter_name(source.dialect.delimiter)}\n"

  // With fewer than two rows, everything would be constant and unique.
  if source.row_count() < 2 { return out }
  out += "\n{verdict(findings, plan)}\n"
  for lookup in plan.lookups {
    out += "  {key_label(labels, lookup.key)} -> {list_labels(labels, lookup.moved)}\n"
  }

  add_section(edit out, "Constant columns", findings.constants.fixed.map(column => labels[column]))
  found = (findings.singles + findings.pairs).filter(finding => not finding.fixed.is_empty())
  add_section(
    edit out,
    "Unique keys, which determine every other column",
    found.filter(finding => finding.repeats == 0).map(finding => key_label(labels, finding.key)),
  )

  // The more often a key repeats, the less likely it is to determine anything by chance.
  repeating = found.filter(finding => finding.repeats > 0).sorted_by(finding => -finding.repeats)
  add_section(edit out, "Dependencies", repeating.map(finding => {
    keys = counted(source.row_count() - finding.repeats, "key")
    "{key_label(labels, finding.key)} -> {fixed_label(labels, findings, finding)}  [{keys}]"
  }))

  spoiled = findings.all()
    .filter(finding => not finding.spoiled.is_empty())
    .sorted_by(finding => -finding.repeats)
  add_section(
    edit out,
    "Dependencies that a few rows spoil, and that no split uses",
    parallel.map(spoiled, finding => spoiler_lines(document, labels, finding)).join([]),
  )

  out
}

pub fn summarize(findings: Findings, plan: Plan, pieces: Pieces) -> Text {
  described = pieces.described
  var rows: List<List<Text>> = [["file", "rows", "bytes", "key", "columns"]]
  rows.push(file_row(pieces, described.main.file, described.main.rows, [], described.main.columns))
  for lookup in described.lookups {
    key = lookup.key.map(part => part.column)
    rows.push(file_row(pieces, lookup.file, lookup.rows, key, lookup.columns))
  }

  size = described.table_files().sum(file => pieces.files[file].size)
  spoiled = findings.all().sum(finding => finding.spoiled.size)
  var out = "{verdict(findings, plan)}\n\n{unicode.format_table(rows, [:left, :right, :right])}\n"
  out += "The tables take {counted(size, "byte")}, "
  out += "and the original {described.original.bytes.with_commas()}.\n"
  if spoiled > 0 {
    out += "A few rows spoil {spoiled.with_noun("dependency", "dependencies")}. See {file_name}.\n"
  }

  out
}

fn file_row(pieces: Pieces, file: Str, rows: Size, key: [Text], columns: [Text]) -> List<Text> {
  size = pieces.files[file].size
  [file, rows.with_commas(), size.with_commas(), key.join(", "), columns.join(", ")]
}

fn verdict(findings: Findings, plan: Plan) -> Text {
  (warning, kind) = if findings.has_tried_pairs {
    ("", "")
  } else {
    ("Pairs of columns weren't tried. ", " by one column")
  }

  if plan.lookups.is_empty() and plan.is_best { return "{warning}No split{kind} saves any space" }
  splits = if plan.is_best {
    "The best splits{kind}"
  } else {
    "There were too many ways to split this to try them all. The best that were found"
  }

  "{warning}{splits} save {counted(plan.saving, "byte")}"
}

fn spoiler_lines(document: Document, labels: [Text], finding: Finding) -> List<Text> {
  key_groups = Groups.of(document.contents, finding.key)
  var lines = List<Text>()
  for column in finding.spoiled {
    found = spoilers.find(document.contents, key_groups, column)
    rule = if finding.key.is_empty() {
      "{labels[column]} is constant"
    } else {
      "{key_label(labels, finding.key)} -> {labels[column]}"
    }

    lines.push("{rule}, but for {counted(found.size, "row")}")
    for spoiler in found {
      lines.push("  " + spoiler_line(document, finding.key, column, spoiler))
    }
  }

  lines
}

fn spoiler_line(document: Document, key: [Size], column: Size, spoiler: Spoiler) -> Text {
  columns = document.contents.columns
  key_cells = key.map(position => cell_label(columns[position], spoiler.row)).join(", ")
  subject = match key.size {
    0 => ""
    1 => "{key_cells} -> "
    else => "({key_cells}) -> "
  }

  found = cell_label(columns[column], spoiler.row)
  usual = cell_label(columns[column], spoiler.usual_row)
  others = if spoiler.usual_count > 1 {
    " and {(spoiler.usual_count - 1).with_commas()} more"
  } else {
    ""
  }

  "line {document.lines[spoiler.row]}: {subject}{found}, "
    + "not {usual} as on line {document.lines[spoiler.usual_row]}{others}"
}

fn cell_label(column: Column, row: Row) -> Text {
  spelling = column.spelling(row)
  if spelling.is_empty() {
    "(missing)"
  } else {
    printf.replace_control_chars(encoding.decode(spelling))
  }
}

fn add_section(edit out: Text, title: Str, lines: [Text]) {
  if lines.is_empty() { return }
  out += "\n{title}\n"
  for line in lines { out += "  {line}\n" }
}

fn counted(count: Int, noun: Str) -> Text {
  "{count.with_commas()} {noun}{if count == 1 { "" } else { "s" }}"
}

fn list_labels(labels: [Text], columns: [Size]) -> Text {
  columns.map(column => labels[column]).join(", ")
}

// In a wide file with duplicate rows, most pairs may determine the whole row.
fn fixed_label(labels: [Text], findings: Findings, finding: Finding) -> Text {
  is_whole_row = finding.key.size + findings.determined_by(finding).size == labels.size
  if is_whole_row and finding.fixed.size > max_listed_columns { return "every other column" }
  list_labels(labels, finding.fixed)
}

fn key_label(labels: [Text], key: [Size]) -> Text {
  if key.size == 1 { labels[key[0]] } else { "({list_labels(labels, key)})" }
}

pub fn delimiter_name(delimiter: u8) -> Text {
  if delimiter == '\t' { "tabs" } else { printf.replace_control_chars("'{Char(delimiter)}'") }
}
