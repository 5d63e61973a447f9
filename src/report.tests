import ./cells { Dialect }
import ./dependencies { Search }
import ./planner { Lookup }
import ./split
import ./tables
import ./test_helpers/model { KeyFacts }
import ./test_helpers/sparse
import ./test_helpers/wide { Export }

fn report_on(input: Str, plan: Plan, search: Search = Search {}) -> Text {
  document = tables.read_document(input, Dialect {})
  describe(document, dependencies.discover(document.contents, search), plan)
}

fn model_names(columns: [Size]) -> Text { columns.map(wide.heading).join(", ") }

fn model_key(parts: [Text]) -> Text {
  if parts.size == 2 { "({parts[0]}, {parts[1]})" } else { parts[0] }
}

fn model_rule(key: [Size], right: Str) -> Text { "{model_key(key.map(wide.heading))} -> {right}" }

fn model_cell(export: Export, row: Int, column: Size) -> Text {
  if export.rows[row][column].value == 0 { return "(missing)" }
  export.spelling(row, column).replace("\n", "\u{fffd}")
}

// The line that each row starts on. A cell with the value 2 has a line break in it.
fn model_lines(export: Export) -> List<Int> {
  var lines: List<Int> = [2]
  for row, cells in export.rows {
    lines.push(lines[row] + 1 + cells.count(cell => cell.value == 2))
  }

  lines
}

fn model_spoilers(export: Export, facts: KeyFacts, column: Size) -> List<Text> {
  found = facts.groups.flat_map(group => model.exceptions(export, group, column))
  name = wide.heading(column)
  rule = if facts.key.is_empty() { "{name} is constant" } else { model_rule(facts.key, name) }
  lines = model_lines(export)
  var out: List<Text> = ["{rule}, but for {found.size.with_noun("row", "rows")}"]
  for odd in found.sorted_by(exception => exception.row) {
    var line = "  line {lines[odd.row]}: "
    if not facts.key.is_empty() {
      line += "{model_key(facts.key.map(part => model_cell(export, odd.row, part)))} -> "
    }

    line += "{model_cell(export, odd.row, column)}, not {model_cell(export, odd.usual_row, column)}"
    line += " as on line {lines[odd.usual_row]}"
    if odd.usual_count > 1 { line += " and {(odd.usual_count - 1).with_commas()} more" }
    out.push(line)
  }

  out
}

fn model_section(title: Str, lines: [Text]) -> Text {
  if lines.is_empty() { "" } else { "\n{title}\n" + lines.map(line => "  {line}\n").join("") }
}

// All of the report that comes after the splits.
fn model_findings(export: Export, max_exceptions: Size?) -> Text {
  known = model.study(export, max_exceptions)
  var unique_keys = List<Text>(), rules = List<Text>(), spoiled = List<Text>()
  for facts in known.sorted_by(each_key => each_key.groups.size) {
    for column in facts.spoiled { spoiled.append(model_spoilers(export, facts, column)) }
    if facts.key.is_empty() or facts.fixed.is_empty() { continue }
    if facts.groups.size == export.rows.size {
      unique_keys.push(model_key(facts.key.map(wide.heading)))
    } else {
      is_all = facts.fixed.size > 5 and facts.determined.size == export.width() - facts.key.size
      right = if is_all { "every other column" } else { model_names(facts.fixed) }
      rules.push("{model_rule(facts.key, right)}  [{facts.groups.size.with_noun("key", "keys")}]")
    }
  }

  model_section("Constant columns", known[0].fixed.map(wide.heading))
    + model_section("Unique keys, which determine every other column", unique_keys)
    + model_section("Dependencies", rules)
    + model_section("Dependencies that a few rows spoil, and that no split uses", spoiled)
}

test "the report says just what the model finds" (seed: u64, max_exceptions: u8?) {
  set_time_limit(120s)
  export = wide.generate(seed, 12)
  limit = max_exceptions.map(count => Size(count))
  lookups = [Lookup { key: [1, 4], moved: [0, 5] }, Lookup { key: [5], moved: [2] }]
  plan = Plan { lookups, saving: 1234, is_best: true }
  expect report_on(export.text(), plan, Search { max_exceptions: limit })
    == "{export.rows.size} rows of {export.width()} columns, separated by ','\n"
      + "\nThe best splits save 1,234 bytes\n  (c1, c4) -> c0, c5\n  c5 -> c2\n"
      + model_findings(export, limit)
}

// Checks that the report has each dependency with enough support, and returns how many there are.
fn check_supported(export: Export, limit: Size?) -> Int {
  plan = Plan { lookups: [], saving: 0, is_best: true }
  report = report_on(export.text(), plan, Search { max_exceptions: limit })
  var supported = 0
  for key in export.columns() {
    key_groups = model.groups(export, [key])
    facts = KeyFacts { key: [key], groups: key_groups, determined: [], fixed: [], spoiled: [] }
    for column in export.columns().filter(column => column != key) {
      wrong = key_groups.sum(group => model.exceptions(export, group, column).size)
      if 1 <= wrong <= (limit else max(1, export.rows.size / 100))
          and model.supporting_rows(export, key_groups, column) >= 5 * wrong {
        lines = model_spoilers(export, facts, column)
        expect report.contains(lines.map(line => "  {line}\n").join(""))
        supported += 1
      }
    }
  }

  supported
}

test "whatever has five supporting rows for each exception is in the report, with those rows" {
  set_time_limit(120s)
  limit: Size? = each(none, 2, 50)
  var supported = 0
  for seed in 0..200 {
    supported += check_supported(sparse.generate(u64(seed)), limit)
  }

  expect supported >= 100
}

test "a heading or a cell can't put an escape sequence or a line of its own in the report" {
  input = "\"k\u{1b}[2J\",\"v\nw\"\n1,x\n1,x\n2,z\n2,z\n1,\"\u{1b}[2J\n\"\n"
  report = report_on(input, Plan { lookups: [], saving: 0, is_best: true }).replace("\u{fffd}", "?")
  expect report.contains("\n  k?[2J -> v?w, but for 1 row\n    line 7: 1 -> \"?[2J?\", not x as on")
}

// The first words about a plan, in the report and in the summary.
fn verdicts(plan: Plan) -> [Text; 2] {
  input = "a,b\n1,Augsburg\n2,Ulm\n1,Augsburg\n1,Augsburg\n"
  document = tables.read_document(input, Dialect {})
  findings = dependencies.discover(document.contents, Search {})
  summary = summarize(findings, plan, split.make_pieces(input, document, plan))
  [describe(document, findings, plan).lines()[2], summary.lines()[0]]
}

test "the report and the summary both say if the search was cut short" {
  lookups = [Lookup { key: [0], moved: [1] }]
  warning = "There were too many ways to split this to try them all. The best that were found"
  for said in verdicts(Plan { lookups, saving: 11, is_best: true }) {
    expect said == "The best splits save 11 bytes"
  }

  for said in verdicts(Plan { lookups, saving: 11, is_best: false }) {
    expect said == "{warning} save 11 bytes"
  }

  for said in verdicts(Plan { lookups: [], saving: 0, is_best: true }) {
    expect said == "No split saves any space"
  }

  for said in verdicts(Plan { lookups: [], saving: 0, is_best: false }) {
    expect said == "{warning} save 0 bytes"
  }
}
