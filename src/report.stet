// What the search found, in words.
import printf
import ./dependencies { Findings }
import ./names
import ./tables { Document }

pub fn describe(document: Document, findings: Findings) -> Text {
  source = document.contents
  labels = names.column_names(source).map(name => printf.replace_control_chars(name))
  var out = "{counted(source.row_count(), "row")} of {counted(source.columns.size, "column")}, "
  out += "separated by {delimiter_name(source.dialect.delimiter)}\n"

  // With fewer than two rows, everything would be constant and unique.
  if source.row_count() < 2 { return out }
  add_section(edit out, "Constant columns", findings.constants.fixed.map(column => labels[column]))
  found = (findings.singles + findings.pairs).filter(finding => not finding.fixed.is_empty())
  add_section(
    edit out,
    "Unique keys, which determine every other column",
    found.filter(finding => finding.repeats == 0).map(finding => key_label(labels, finding.key)),
  )

  // The more often a key repeats, the less likely it is to determine anything by chance.
  repeating = found.filter(finding => finding.repeats > 0).sorted_by(finding => -finding.repeats)
  add_section(edit out, "Dependencies", repeating.map(finding => {
    keys = counted(source.row_count() - finding.repeats, "key")
    "{key_label(labels, finding.key)} -> {list_labels(labels, finding.fixed)}  [{keys}]"
  }))

  out
}

fn add_section(edit out: Text, title: Str, lines: [Text]) {
  if lines.is_empty() { return }
  out += "\n{title}\n"
  for line in lines { out += "  {line}\n" }
}

fn counted(count: Int, noun: Str) -> Text {
  "{count.with_commas()} {noun}{if count == 1 { "" } else { "s" }}"
}

fn list_labels(labels: [Text], columns: [Size]) -> Text {
  columns.map(column => labels[column]).join(", ")
}

fn key_label(labels: [Text], key: [Size]) -> Text {
  if key.size == 1 { labels[key[0]] } else { "({list_labels(labels, key)})" }
}

pub fn delimiter_name(delimiter: u8) -> Text {
  if delimiter == '\t' { "tabs" } else { printf.replace_control_chars("'{Char(delimiter)}'") }
}
