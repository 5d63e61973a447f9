// Finds which columns, alone or in pairs, fix the values of others.
import parallel
import ./groups { Groups, Key, Sorter, agree }
import ./tables { Table }

pub data Search { tries_pairs: Bool = true }

// What one key determines. It leaves out the columns that a part of the key determines by itself.
pub data Finding {
  key: Key,
  repeats: Size,  // the rows whose key an earlier row has too
  fixed: List<Size>,
}

pub data Findings {
  constants: Finding,      // for the key of no columns
  singles: List<Finding>,  // one for each column
  pairs: List<Finding>,    // only those that found something
}

// The findings for the keys that this one contains.
pub fn Findings.parts_of(self, key: [Size]) -> List<read Finding> {
  var parts = List<read Finding>()
  parts.push(@constants)
  if key.size == 2 {
    for column in key { parts.push(@singles[column]) }
  }

  parts
}

pub fn discover(source: Table, search: Search) -> Findings {
  width = source.columns.size
  all_rows = Groups.of(source, [])
  var audit = Audit(source, [], [])
  audit.add(source, all_rows)
  var findings = Findings { constants: audit.finish(), singles: [], pairs: [] }
  findings.singles = parallel.filled_by(width, column => {
    var sorter = Sorter(source)
    examine(source, findings, [column], all_rows, column, edit sorter)
  })

  if search.tries_pairs {
    by_column = parallel.filled_by(width, column => examine_pairs(source, findings, column))
    findings.pairs = by_column.join([]).sorted_by(finding => finding.key)
  }

  findings
}

// Examines the pairs in which `lead` is the column that repeats less, so that it has the fewer rows
// to split.
fn examine_pairs(source: Table, findings: Findings, lead: Size) -> List<Finding> {
  lead_groups = Groups.of(source, [lead])
  lead_finding = findings.singles[lead]
  var sorter = Sorter(source), found = List<Finding>()
  for other, other_finding in findings.singles {
    if (other_finding.repeats, other) <= (lead_finding.repeats, lead) { continue }

    // A column that `lead` determines splits none of its groups, so the pair would tell no more.
    if lead_finding.fixed.has(other) or findings.constants.fixed.has(other) { continue }
    key: Key = [min(lead, other), max(lead, other)]
    finding = examine(source, findings, key, lead_groups, other, edit sorter)
    if not finding.fixed.is_empty() { found.push(finding) }
  }

  found
}

// Examines the key whose groups are those of `coarse`, split by the column `last`. It makes them as
// it goes, since most keys are ruled out by their first few.
fn examine(
  source: Table,
  findings: Findings,
  key: Key,
  coarse: Groups,
  last: Size,
  edit sorter: Sorter,
) -> Finding {
  var audit = Audit(source, key, findings.parts_of(key)), batch = Groups.empty()
  for index in 0..coarse.count() {
    batch.clear()
    sorter.split(coarse.get(index), source.columns[last].value_codes(), edit batch)
    audit.add(source, batch)
    if audit.suspects.is_empty() { break }
  }

  audit.finish()
}

// The check of one key. `suspects` are the columns that it has determined in the groups so far.
type Audit { key: Key, repeats: Size = 0, suspects: List<Size> }

fn Audit.new(source: Table, key: Key, parts: [read Finding]) -> Audit {
  var is_open = List.filled(source.columns.size, true)
  for column in key { is_open[column] = false }
  for part in parts {
    for column in part.fixed { is_open[column] = false }
  }

  var suspects = List<Size>()
  for column, open in is_open {
    if open { suspects.push(column) }
  }

  Audit { key, suspects }
}

fn Audit.add(edit self, source: Table, batch: Groups) {
  @repeats += batch.repeats()
  for index in 0..batch.count() {
    @suspects.retain(column => agree(batch.get(index), source.columns[column].codes))
  }
}

fn Audit.finish(take self) -> Finding {
  Finding { key: take @key, repeats: @repeats, fixed: take @suspects }
}
