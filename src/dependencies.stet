// Finds which columns, alone or in pairs, fix the values of others.
import parallel
import ./groups { Groups, Key, Sorter, agree }
import ./spoilers
import ./tables { Table }

pub data Search { tries_pairs: Bool = true, max_exceptions: Size? = none }

// What one key determines. It leaves out the columns that a part of the key determines by itself.
pub data Finding {
  key: Key,
  repeats: Size,  // the rows whose key an earlier row has too
  fixed: List<Size>,
  // would be fixed but for a few rows, and aren't listed for a part of the key
  spoiled: List<Size>,
}

pub data Findings {
  constants: Finding,      // for the key of no columns
  singles: List<Finding>,  // one for each column
  pairs: List<Finding>,    // only those that found something
}

pub fn Findings.all(self) -> List<Finding> { [@constants] + @singles + @pairs }

// The findings for the keys that this one contains.
pub fn Findings.parts_of(self, key: [Size]) -> List<read Finding> {
  var parts = List<read Finding>()
  parts.push(@constants)
  if key.size == 2 {
    for column in key { parts.push(@singles[column]) }
  }

  parts
}

pub fn discover(source: Table, search: Search) -> Findings {
  width = source.columns.size
  all_rows = Groups.of(source, [])
  var audit = Audit(source, search, [], []), first_sorter = Sorter(source)
  audit.add(source, all_rows, edit first_sorter)
  var findings = Findings { constants: audit.finish(source), singles: [], pairs: [] }
  findings.singles = parallel.filled_by(width, column => {
    var sorter = Sorter(source)
    examine(source, search, findings, [column], all_rows, column, edit sorter)
  })

  if search.tries_pairs {
    by_column = parallel.filled_by(width, column => examine_pairs(source, search, findings, column))
    findings.pairs = by_column.join([]).sorted_by(finding => finding.key)
  }

  findings
}

// Examines the pairs in which `lead` is the column that repeats less, so that it has the fewer rows
// to split.
fn examine_pairs(source: Table, search: Search, findings: Findings, lead: Size) -> List<Finding> {
  lead_groups = Groups.of(source, [lead])
  lead_finding = findings.singles[lead]
  var sorter = Sorter(source), found = List<Finding>()
  for other, other_finding in findings.singles {
    if (other_finding.repeats, other) <= (lead_finding.repeats, lead) { continue }

    // A column that `lead` determines splits none of its groups, so the pair would tell no more.
    if lead_finding.fixed.has(other) or findings.constants.fixed.has(other) { continue }
    key: Key = [min(lead, other), max(lead, other)]
    finding = examine(source, search, findings, key, lead_groups, other, edit sorter)
    if finding.fixed.size + finding.spoiled.size > 0 { found.push(finding) }
  }

  found
}

// Examines the key whose groups are those of `coarse`, split by the column `last`. It makes them as
// it goes, since most keys are ruled out by their first few.
fn examine(
  source: Table,
  search: Search,
  findings: Findings,
  key: Key,
  coarse: Groups,
  last: Size,
  edit sorter: Sorter,
) -> Finding {
  var audit = Audit(source, search, key, findings.parts_of(key)), batch = Groups.empty()
  for index in 0..coarse.count() {
    batch.clear()
    sorter.split(coarse.get(index), source.columns[last].value_codes(), edit batch)
    audit.add(source, batch, edit sorter)
    if audit.suspects.is_empty() { break }
  }

  audit.finish(source)
}

// A column that the key may yet turn out to determine, with at most `limit` exceptions.
type Suspect { column: Size, limit: Size, exceptions: Size = 0 }

// The check of one key, as far as it has got.
type Audit { key: Key, repeats: Size = 0, suspects: List<Suspect> }

fn Audit.new(source: Table, search: Search, key: Key, parts: [read Finding]) -> Audit {
  usual_limit = spoilers.exception_limit(search.max_exceptions, source.row_count(), key.size)
  var limits = List<Size?>.filled(source.columns.size, usual_limit)
  for part in parts {
    for column in part.spoiled { limits[column] = 0 }
  }

  for part in parts {
    for column in part.fixed { limits[column] = none }
  }

  for column in key { limits[column] = none }
  var suspects = List<Suspect>()
  for column, open in limits {
    if open is some(limit) { suspects.push(Suspect { column, limit }) }
  }

  Audit { key, suspects }
}

fn Audit.add(edit self, source: Table, batch: Groups, edit sorter: Sorter) {
  @repeats += batch.repeats()
  for index in 0..batch.count() {
    rows = batch.get(index)
    var has_ruled_out = false
    for edit suspect in @suspects {
      codes = source.columns[suspect.column].codes
      if agree(rows, codes) { continue }
      suspect.exceptions += sorter.count_exceptions(rows, codes, suspect.limit - suspect.exceptions)
      if suspect.exceptions > suspect.limit { has_ruled_out = true }
    }

    if has_ruled_out {
      @suspects.retain(suspect => suspect.exceptions <= suspect.limit)
    }
  }
}

fn Audit.finish(take self, source: Table) -> Finding {
  var finding = Finding { key: take @key, repeats: @repeats, fixed: [], spoiled: [] }
  for suspect in @suspects {
    if suspect.exceptions == 0 {
      finding.fixed.push(suspect.column)
    } else if spoilers.is_convincing(suspect.exceptions, @repeats, source.row_count()) {
      finding.spoiled.push(suspect.column)
    }
  }

  finding
}
