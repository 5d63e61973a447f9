// Finds which columns, alone or in pairs, fix the values of others.
import parallel
import ./groups { Groups, Key, Sorter, agree }
import ./spoilers { Tally }
import ./tables { Code, Table }

pub data Search { tries_pairs: Bool = true, max_exceptions: Size? = none }

// What one key determines. It leaves out the columns that a part of the key determines by itself.
pub data Finding {
  key: Key,
  repeats: Size,  // the rows whose key an earlier row has too
  fixed: List<Size>,
  spoiled: List<Size>,  // the columns that would be fixed but for a few rows
}

pub data Findings {
  constants: Finding,      // for the key of no columns
  singles: List<Finding>,  // one for each column
  pairs: List<Finding>,    // only those that found something
}

pub fn Findings.all(self) -> List<Finding> { [@constants] + @singles + @pairs }

// The findings for the keys that this one contains.
fn Findings.parts_of(self, key: [Size]) -> List<read Finding> {
  var parts = List<read Finding>()
  parts.push(@constants)
  if key.size == 2 {
    for column in key { parts.push(@singles[column]) }
  }

  parts
}

// All of the other columns that a key determines, including those that a part of it does.
pub fn Findings.determined_by(self, finding: Finding) -> Set<Size> {
  var columns = Set.of(finding.fixed)
  for part in @parts_of(finding.key) { columns.extend(part.fixed) }
  columns.retain(column => not finding.key.has(column))
  columns
}

pub fn discover(source: Table, search: Search) -> Findings {
  width = source.columns.size
  all_rows = Groups.of(source, [])
  var audit = Audit(source, search, [], []), first_sorter = Sorter(source)
  audit.check(source, all_rows, none, edit first_sorter)
  var findings = Findings { constants: audit.finish(source), singles: [], pairs: [] }
  inquiry = Inquiry { source, search, whole_rows: groups.whole_row_codes(source) }
  findings.singles = parallel.filled_by(width, column => {
    var sorter = Sorter(source)
    inquiry.examine(findings, [column], all_rows, column, edit sorter)
  })

  if search.tries_pairs {
    by_column = parallel.filled_by(width, column => inquiry.examine_pairs(findings, column))
    findings.pairs = by_column.join([]).sorted_by(finding => finding.key)
  }

  findings
}

// What's the same for every key.
type Inquiry { source: read Table, search: Search, whole_rows: List<Code> }

// Examines the pairs in which `lead` is the column that repeats less, so that it has the fewer rows
// to split.
fn Inquiry.examine_pairs(self, findings: Findings, lead: Size) -> List<Finding> {
  lead_groups = Groups.of(@source, [lead])
  lead_finding = findings.singles[lead]
  var sorter = Sorter(@source), found = List<Finding>()
  for other, other_finding in findings.singles {
    if (other_finding.repeats, other) <= (lead_finding.repeats, lead) { continue }

    // A column that `lead` determines splits none of its groups, so the pair would tell no more.
    if lead_finding.fixed.has(other) or findings.constants.fixed.has(other) { continue }
    key: Key = [min(lead, other), max(lead, other)]
    finding = @examine(findings, key, lead_groups, other, edit sorter)
    if finding.fixed.size + finding.spoiled.size > 0 { found.push(finding) }
  }

  found
}

// Examines the key whose groups are those of `coarse`, split by the column `last`. It makes them as
// it goes, since most keys are ruled out by their first few.
fn Inquiry.examine(
  self,
  findings: Findings,
  key: Key,
  coarse: Groups,
  last: Size,
  edit sorter: Sorter,
) -> Finding {
  var audit = Audit(@source, @search, key, findings.parts_of(key)), batch = Groups.empty()
  var witness: [Code]? = none, next_review = 0
  for index in 0..coarse.count() {
    // Fewer suspects may have a better witness. Looking for one is slow, so it's done ever less.
    if audit.repeats >= next_review {
      witness = @best_witness(findings, audit.suspects)
      next_review = 2 * audit.repeats + 1
    }

    batch.clear()
    sorter.split(coarse.get(index), @source.columns[last].value_codes(), edit batch)
    audit.check(@source, batch, witness, edit sorter)
    if audit.suspects.is_empty() { break }
  }

  audit.finish(@source)
}

// Returns the codes of a *witness*: rows that agree in it agree in every suspect. Many pairs of a
// customer's columns identify the customer, and checking its id stands in for all of the others.
fn Inquiry.best_witness(self, findings: Findings, suspects: [Suspect]) -> [Code] {
  from self

  var codes: [Code] = @whole_rows, most_repeats = 0
  for column, single in findings.singles {
    if single.repeats <= most_repeats or single.fixed.size + 1 < suspects.size { continue }
    if suspects.all(suspect => suspect.column == column or single.fixed.has(suspect.column)) {
      (codes, most_repeats) = (@source.columns[column].codes, single.repeats)
    }
  }

  codes
}

// A column that the key may yet turn out to determine, with at most `limit` exceptions.
type Suspect { column: Size, limit: Size, tally: Tally = Tally {} }

// The check of one key, as far as it has got.
type Audit { key: Key, repeats: Size = 0, suspects: List<Suspect> }

fn Audit.new(source: Table, search: Search, key: Key, parts: [read Finding]) -> Audit {
  usual_limit = spoilers.exception_limit(search.max_exceptions, source.row_count(), key.size)
  var limits = List<Size?>.filled(source.columns.size, usual_limit)
  for part in parts {
    for column in part.spoiled { limits[column] = 0 }
  }

  for part in parts {
    for column in part.fixed { limits[column] = none }
  }

  for column in key { limits[column] = none }
  var suspects = List<Suspect>()
  for column, open in limits {
    if open is some(limit) { suspects.push(Suspect { column, limit }) }
  }

  Audit { key, suspects }
}

fn Audit.check(edit self, source: Table, batch: Groups, witness: [Code]?, edit sorter: Sorter) {
  @repeats += batch.repeats()
  for index in 0..batch.count() {
    rows = batch.get(index)
    if witness is some(codes) and agree(rows, codes) { continue }
    var has_ruled_out = false
    for edit suspect in @suspects {
      codes = source.columns[suspect.column].codes
      if agree(rows, codes) { continue }
      edit tally = suspect.tally
      tally.exceptions += sorter.count_exceptions(rows, codes, suspect.limit - tally.exceptions)
      tally.contested += rows.size
      if tally.exceptions > suspect.limit { has_ruled_out = true }
    }

    if has_ruled_out {
      @suspects.retain(suspect => suspect.tally.exceptions <= suspect.limit)
    }
  }
}

fn Audit.finish(take self, source: Table) -> Finding {
  var finding = Finding { key: take @key, repeats: @repeats, fixed: [], spoiled: [] }
  for suspect in @suspects {
    if suspect.tally.exceptions == 0 {
      finding.fixed.push(suspect.column)
    } else if suspect.tally.is_convincing(finding.key.size, @repeats, source.row_count()) {
      finding.spoiled.push(suspect.column)
    }
  }

  finding
}
