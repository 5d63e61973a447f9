// Finds which columns, alone or in pairs, fix the values of others. It takes the key of no columns,
// then each single column and then each pair, groups the rows by that key, and has an audit
// (audit.stet) check every other column in those groups.
//
// Two shortcuts save reading, and never change what's found. The sieve (sieve.stet) rules columns
// out beforehand, and witnesses (witnesses.stet) vouch for a group in many columns at once.
part audit, witnesses, proofs/dependencies

import parallel
import ./groups { Groups, Key, Sorter, agree, same_key, spelled_alike, vouches }
import ./sieve { Sieve }
import ./spoilers { Suspect }
import ./tables { Code, Row, Table }

pub data Search {
  tries_pairs: Bool = true,
  max_exceptions: Size? = none,
  // A shortcut takes time to prepare, so it waits until there's work to save. These never change
  // what's found, and the tests lower them.
  reads_per_sort: Size = 8,  // the cells to read for each that a precedent has to sort
  large_group: Size = 32,    // the repeats that groups need on average before the sieve is asked
}

fn Search.are_large(self, key_groups: Groups) -> Bool {
  key_groups.repeats() > @large_group * key_groups.count()
}

// What one key determines. It leaves out the columns that a part of the key determines by itself.
pub data Finding {
  key: Key,
  repeats: Size,  // the rows whose key an earlier row has too
  fixed: List<Size>,
  spoiled: List<Size>,  // the columns that would be fixed but for a few rows
}

pub data Findings {
  constants: Finding,      // for the key of no columns
  singles: List<Finding>,  // one for each column
  pairs: List<Finding>,    // only those that found something
  has_tried_pairs: Bool,
}

// Any two rows that have the same values in the key are spelled alike in the column.
pub spec fn determines(source: Table, key: [Size], column: Int) -> Bool {
  every a: Row {
    every b: Row {
      if same_key(source, key, a, b) { spelled_alike(source, column, a, b) }
    }
  }
}

// `determines` is stated in codes. This is what it means for the cells themselves.
pub proof fn codes_stand_for_cells(source: Table, key: [Size], column: Size) {
  require source.is_numbered() and column < source.columns.size
  require every part in key { part < source.columns.size }

  spec columns = source.columns
  claim determines(source, key, column) == every a: Row {
    every b: Row {
      if a < source.row_count() and b < source.row_count() and every part in key {
        source.dialect.same_value(columns[part].cell(a), columns[part].cell(b))
      } {
        columns[column].cell(a) == columns[column].cell(b)
      }
    }
  }
}

// The key determines this other column, and no part of the key does.
pub spec fn is_minimal(source: Table, key: [Size], column: Size) -> Bool {
  column < source.columns.size
    and not key.has(column)
    and determines(source, key, column)
    and (key.size == 0 or not determines(source, [], column))
    and (key.size != 2 or every part in key { not determines(source, [part], column) })
}

pub spec fn Finding.is_exact(self, source: Table) -> Bool {
  every column: Size { @fixed.has(column) == is_minimal(source, @key, column) }
}

// Each finding so far is for the right key, and lists all that it should and nothing else.
pub spec fn Findings.are_exact(self, source: Table) -> Bool {
  @singles.size <= source.columns.size
    and @constants.key == []
    and @constants.is_exact(source)
    and (every column, single in @singles { single.key == [column] and single.is_exact(source) })
    and every pair in @pairs { is_pair(source, pair.key) and pair.is_exact(source) }
}

pub spec fn is_pair(source: Table, key: [Size]) -> Bool {
  key.size == 2 and key[0] < key[1] < source.columns.size
}

// If this pair determines anything that its columns don't, it's among these findings.
pub spec fn covers(pairs: [Finding], source: Table, a: Size, b: Size) -> Bool {
  every column: Size {
    if is_minimal(source, [a, b], column) {
      any pair in pairs { pair.key == [a, b] }
    }
  }
}

pub fn Findings.all(self) -> List<Finding> { [@constants] + @singles + @pairs }

pub spec fn Findings.part_fixes(self, key: [Size], column: Size) -> Bool {
  @constants.fixed.has(column)
    or (key.size == 2 and any part in key {
      @singles.get(part) is some(single) and single.fixed.has(column)
    })
}

// The findings for the keys that this one contains.
fn Findings.parts_of(self, key: [Size]) -> List<read Finding> {
  claim every column: Size {
    (any part in result { part.fixed.has(column) }) == @part_fixes(key, column)
  }

  var parts = List<read Finding>()
  parts.push(@constants)
  if key.size == 2 {
    for column in key { parts.push(@singles[column]) }
  }

  parts
}

// All of the other columns that a key determines, including those that a part of it does.
pub fn Findings.determined_by(self, finding: Finding) -> Set<Size> {
  claim every column: Size {
    result.has(column)
      == (not finding.key.has(column)
        and (finding.fixed.has(column) or @part_fixes(finding.key, column)))
  }

  var columns = Set.of(finding.fixed)
  parts = @parts_of(finding.key)
  for at, part in parts {
    invariant every column: Size {
      columns.has(column)
        == (finding.fixed.has(column) or any done in parts[..at] { done.fixed.has(column) })
    }

    columns.extend(part.fixed)
  }

  columns.retain(column => not finding.key.has(column))
  columns
}

pub fn discover(source: Table, search: Search) -> Findings {
  proved require source.is_numbered()

  // Every dependency that's found is true, and none on one or two columns is overlooked.
  claim result.are_exact(source) and result.singles.size == source.columns.size
  claim if search.tries_pairs {
    every b in 0..source.columns.size {
      every a in 0..b { covers(result.pairs, source, a, b) }
    }
  }

  all_rows = Groups.of(source, [])
  whole_rows = Witness.of_whole_rows(source)
  var findings = Findings {
    constants: find_constants(source, search, all_rows, whole_rows),
    singles: [],
    pairs: [],
    has_tried_pairs: search.tries_pairs,
  }

  commonest = parallel.map(source.columns, spoilers.commonest_code)
  rare_rows = Map.of_pairs(parallel.map(findings.constants.spoiled, column => {
    (column, spoilers.rare_rows(source.columns[column].codes, commonest[column]))
  }))

  limit = spoilers.exception_limit(search.max_exceptions, source.row_count(), 2)
  sieve = Sieve(source, commonest, limit)
  var inquiry = Inquiry { source, search, whole_rows, commonest, rare_rows, sieve }
  findings.singles = inquiry.find_singles(findings, all_rows)
  if search.tries_pairs {
    inquiry.single_witnesses = single_witnesses(source, findings)
    findings.pairs = inquiry.find_pairs(findings)
  }

  findings
}

fn find_constants(source: Table, search: Search, all_rows: Groups, whole_rows: Witness) -> Finding {
  proved require all_rows.are_for(source, [])
  proved require whole_rows.is_sound(source) and whole_rows.covers_table(source)
  claim result.key == [] and result.is_exact(source)

  var audit = Audit(source, search, [], [], _ => false), sorter = Sorter(source)
  var panel = Panel { for_suspects: whole_rows }
  audit.check(source, all_rows, edit panel, edit sorter)
  prove every column: Size {
    agree_in(all_rows, all_rows.size(), source, column) == determines(source, [], column)
  } by {
    agreement_is_dependency(all_rows, source, [], column)
  }

  audit.finish(suspect => audit.is_convinced(source, suspect))
}

// What's the same for every key.
type Inquiry {
  source: read Table,
  search: Search,
  whole_rows: Witness,
  single_witnesses: List<Witness> = [],  // once the single columns have been examined
  commonest: List<Code?>,                // for each column
  rare_rows: Map<Size, List<Row>>,       // for each column that's almost constant
  sieve: Sieve,
}
  claim @source.is_numbered()
    and @whole_rows.is_sound(@source)
    and @whole_rows.covers_table(@source)
  claim every witness in @single_witnesses { witness.is_sound(@source) }

fn Inquiry.find_singles(self, findings: Findings, all_rows: Groups) -> List<Finding> {
  proved require findings.are_exact(@source) and all_rows.are_for(@source, [])
  claim result.size == @source.columns.size
  claim every column, single in result { single.key == [column] and single.is_exact(@source) }

  parallel.filled_by(@source.columns.size, column => @examine_single(findings, all_rows, column))
}

fn Inquiry.examine_single(self, findings: Findings, all_rows: Groups, column: Size) -> Finding {
  proved require findings.are_exact(@source) and all_rows.are_for(@source, [])
  proved require column < @source.columns.size
  claim result.key == [column] and result.is_exact(@source)

  key_codes = @source.columns[column].value_codes()
  key_counts = spoilers.count_each(key_codes, @source.columns[column].spellings.size)
  var sorter = Sorter(@source)

  // An almost constant column stays within the limit under every key, so without this, each would
  // be read to its end each time.
  var audit = Audit(@source, @search, [column], findings.parts_of([column]), other => {
    codes = @source.columns[other].codes
    spoilers.may_be_supported(@rare_rows[other], codes, key_codes, key_counts, edit sorter)
  })

  key_groups = sorter.refine(all_rows, key_codes)
  if @search.are_large(key_groups) { audit.sift(@source, @sieve) }
  var panel = Panel { for_suspects: @whole_rows }
  audit.check(@source, key_groups, edit panel, edit sorter)
  prove every other: Size {
    agree_in(key_groups, key_groups.size(), @source, other) == determines(@source, [column], other)
  } by {
    agreement_is_dependency(key_groups, @source, [column], other)
  }

  audit.finish(suspect => {
    // Any key would be convincing for an almost constant column, so there only support counts.
    if not @rare_rows.has(suspect.column) and audit.is_convinced(@source, suspect) { return true }
    codes = @source.columns[suspect.column].codes
    spoilers.is_supported(key_groups, codes, @commonest[suspect.column], suspect.tally.exceptions)
  })
}

// The leads are dealt out into this many shares, which run side by side.
const share_count = 32

fn Inquiry.find_pairs(self, findings: Findings) -> List<Finding> {
  proved require findings.are_exact(@source) and findings.singles.size == @source.columns.size
  claim every pair in result { is_pair(@source, pair.key) and pair.is_exact(@source) }
  claim every b in 0..@source.columns.size {
    every a in 0..b { covers(result, @source, a, b) }
  }

  shares = parallel.filled_by(share_count, share => @examine_share(findings, share))
  pairs = in_order(shares)
  prove every b in 0..@source.columns.size {
    every a in 0..b { covers(pairs, @source, a, b) }
  } by {
    prove covers(shares[a % share_count], @source, a, b)
      or covers(shares[b % share_count], @source, a, b)
  }

  pairs
}

fn in_order(lists: [List<Finding>]) -> List<Finding> {
  claim every finding: Finding {
    result.has(finding) == any list in lists { list.has(finding) }
  }

  lists.flat_map(list => list).sorted_by(finding => (finding.key[0], finding.key[1]))
}

// Examines the pairs of each lead in one share. They hand a precedent on from one to the next.
fn Inquiry.examine_share(self, findings: Findings, share: Size) -> List<Finding> {
  proved require findings.are_exact(@source) and findings.singles.size == @source.columns.size
  claim @has_share(findings, share, @source.columns.size, result)

  var found = List<Finding>(), precedents = Precedents {}
  for lead in 0..@source.columns.size {
    invariant precedents.is_sound(@source) and @has_share(findings, share, lead, found)

    if lead % share_count != share { continue }
    precedents.start_lead()
    found.append(@examine_pairs(findings, lead, edit precedents))
  }

  found
}

// Examines the pairs in which `lead` is the column that repeats less, so that it has the fewer rows
// to split.
fn Inquiry.examine_pairs(
  self,
  findings: Findings,
  lead: Size,
  edit precedents: Precedents,
) -> List<Finding> {
  from self

  proved require findings.are_exact(@source) and findings.singles.size == @source.columns.size
  proved require precedents.is_sound(@source)
  claim @has_pairs_of(findings, lead, result) and precedents.is_sound(@source)

  // A constant column adds nothing to another, and a file may have thousands of them.
  if findings.constants.fixed.has(lead) {
    prove every other in 0..@source.columns.size {
      covers([], @source, min(lead, other), max(lead, other))
    } by {
      pair_adds_nothing(@source, other, lead)
    }

    return []
  }

  lead_groups = Groups.of(@source, [lead])
  lead_finding = findings.singles[lead]
  var sorter = Sorter(@source), found = List<Finding>()
  for other, other_finding in findings.singles {
    invariant precedents.is_sound(@source)
    invariant every done in 0..other {
      if findings.leads(lead, done) { covers(found, @source, min(lead, done), max(lead, done)) }
    }

    if (other_finding.repeats, other) <= (lead_finding.repeats, lead) { continue }

    // A column that `lead` determines splits none of its groups, so the pair would tell no more.
    if lead_finding.fixed.has(other) or findings.constants.fixed.has(other) {
      proof pair_adds_nothing(@source, lead, other)
      continue
    }

    key: Key = [min(lead, other), max(lead, other)]
    finding = @examine_pair(findings, key, lead_groups, other, edit precedents, edit sorter)
    if finding.fixed.size + finding.spoiled.size > 0 { found.push(finding) }
  }

  found
}

// Examines the pair whose groups are those of `coarse`, split by the column `last`. It makes them
// as it goes, since most pairs are ruled out by their first few.
fn Inquiry.examine_pair(
  self,
  findings: Findings,
  key: Key,
  coarse: Groups,
  last: Size,
  edit precedents: Precedents,
  edit sorter: Sorter,
) -> Finding {
  from self

  proved require findings.are_exact(@source) and findings.singles.size == @source.columns.size
  proved require is_pair(@source, key) and splits_into(coarse, @source, last, key)
  proved require precedents.is_sound(@source)
  claim result.key == key and result.is_exact(@source) and precedents.is_sound(@source)

  var audit = Audit(@source, @search, key, findings.parts_of(key), _ => false)
  if @search.are_large(coarse) { audit.sift(@source, @sieve) }
  var panel = Panel {
    for_suspects: @whole_rows,
    precedent: precedents.latest,
    singles: @single_witnesses,
  }

  var batch = Groups.empty()
  for index in 0..coarse.count() {
    invariant audit.key == key and panel.suits(@source, audit.suspects)
    invariant every column: Size {
      spec is_open = findings.is_open(@source, key, column)
      (if audit.is_clear(column) { is_open and holds_in(coarse, index, @source, key, column) })
        and if is_open and determines(@source, key, column) { audit.is_clear(column) }
    }

    if audit.suspects.is_empty() { break }
    panel.review(audit, last)
    rows = coarse.get(index)
    if panel.settles(rows) {
      audit.repeats += rows.size - 1
      continue
    }

    batch.clear()
    sorter.split(rows, @source.columns[last].value_codes(), edit batch)
    prove every column: Size {
      agree_in(batch, batch.size(), @source, column)
        == holds_among(coarse.members(index), @source, key, column)
    } by {
      batch_stands_for_group(coarse, index, batch, @source, last, key, column)
    }

    audit.check(@source, batch, edit panel, edit sorter)
  }

  finding = audit.finish(suspect => audit.is_convinced(@source, suspect))
  precedents.consider(self, findings, finding, audit.suspects, panel.reads)
  finding
}
