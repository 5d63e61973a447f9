// The shortcut that spares an audit from reading a group of rows in each suspect. A *witness* gives
// every row a code, and rows with one code are spelled alike in each column that it *covers*. There
// are three sources of them:
// - Whole rows, since duplicates are alike everywhere.
// - A single column, for those that it determines. Many pairs of a customer's columns identify the
//   customer, and checking its id stands in for all of the others.
// - An earlier pair, which is called a *precedent*. If (country, year) fixes 200 figures, so does
//   nearly any pair of those figures, and no single column is a witness for them.
part of dependencies

type Witness { codes: Codes, is_covered: List<Bool>, covered_count: Size }

// A column's codes are borrowed, since a copy for each would double the table's size.
type Codes = borrowed([Code]) | owned(List<Code>)

fn Codes.by_row(self) -> [Code] {
  match self {
    :borrowed(codes) => codes
    :owned(codes) => codes
  }
}

fn Witness.new(source: Table, take codes: Codes, columns: [Size]) -> Witness {
  from codes
  proved require every column in columns { vouches(codes.by_row(), source, column) }
  claim result.is_sound(source) and every column in columns { result.covers(column) }

  var is_covered = List.filled(source.columns.size, false)
  for column in columns { is_covered[column] = true }
  Witness { codes, is_covered, covered_count: is_covered.count(covered => covered) }
}

fn Witness.of_whole_rows(source: Table) -> Witness {
  claim result.is_sound(source) and result.covers_table(source)

  columns = List.filled_by(source.columns.size, column => Size(column))
  Witness(source, :owned(groups.whole_row_codes(source)), columns)
}

fn Witness.of_single(source: Table, single: Finding) -> Witness {
  from source
  proved require source.is_numbered() and single.is_exact(source)
  proved require single.key.size == 1 and single.key[0] < source.columns.size
  claim result.is_sound(source)

  Witness(source, :borrowed(source.columns[single.key[0]].codes), single.key + single.fixed)
}

// `sorted` has the pair's key, and any other columns to cover that it doesn't determine.
fn Witness.of_pair(source: Table, findings: Findings, pair: Finding, sorted: [Size]) -> Witness {
  from source
  proved require source.is_numbered() and findings.are_exact(source) and pair.is_exact(source)
  proved require every part in pair.key { sorted.has(part) }
  claim result.is_sound(source)

  determined = findings.determined_by(pair)
  codes = groups.row_codes(source, sorted)
  prove every column: Size {
    if determined.has(column) { vouches(codes, source, column) }
  } by {
    prove determines(source, pair.key, column)
  }

  Witness(source, :owned(codes), determined.keys() + sorted)
}

fn Witness.covers(self, column: Size) -> Bool { @is_covered.get(column) == true }

fn Witness.covers_all(self, suspects: [Suspect]) -> Bool {
  suspects.size <= @covered_count and suspects.all(suspect => @covers(suspect.column))
}

// Whether it shows these rows to be alike in each column that it covers.
fn Witness.vouches_for(self, rows: [Row]) -> Bool { agree(rows, @codes.by_row()) }

// The single columns that may be of use as witnesses. Those that repeat most come first, since they
// vouch for the most rows.
fn single_witnesses(source: Table, findings: Findings) -> List<Witness> {
  from source
  proved require source.is_numbered() and findings.are_exact(source)
  claim every witness in result { witness.is_sound(source) }

  constants = Set.of(findings.constants.fixed)
  var useful = List<Size>()
  for column, single in findings.singles {
    if single.repeats > 0 and not constants.has(column) { useful.push(column) }
  }

  useful.sort_by(column => -findings.singles[column].repeats)
  useful.map(column => Witness.of_single(source, findings.singles[column]))
}

// A *panel* is the witnesses that one audit consults. It counts what was read in spite of them.
type Panel {
  for_suspects: read Witness,       // it covers every suspect
  for_pair: read Witness? = none,   // it covers them and the pair's last column
  precedent: read Witness? = none,  // it may cover only some of them
  singles: [Witness] = [],
  next_review: Int = 0,  // in the audit's repeats
  reads: Reads = Reads {},
}

// The rows in the groups that had to be read, and those of them that the precedent vouched for.
type Reads { rows: Size = 0, spared_rows: Size = 0 }

// Fewer suspects may have a better witness. Looking for one is slow, so it's done ever less often.
// `last` is the column of the pair that its groups have yet to be split by.
fn Panel.review(edit self, audit: Audit, last: Size) {
  if audit.repeats < @next_review { return }
  @next_review = 2 * audit.repeats + 1
  if @singles.first_where(single => single.covers_all(audit.suspects)) is some(best) {
    @for_suspects = best
  }

  if @precedent is some(earlier) and earlier.covers(last) and earlier.covers_all(audit.suspects) {
    @for_pair = earlier
  }
}

// Rows that are alike in a pair's last column and in every suspect have one key, and no exception.
// So there's no need to split them.
fn Panel.settles(self, rows: [Row]) -> Bool {
  @for_pair is some(witness) and witness.vouches_for(rows)
}

// Counts a group that's about to be read, and returns the precedent if that vouches for it.
fn Panel.start_reading(edit self, rows: [Row]) -> read Witness? {
  @reads.rows += rows.size
  precedent = try @precedent
  if not precedent.vouches_for(rows) { return none }
  @reads.spared_rows += rows.size
  precedent
}

// The precedent that one pair hands on to the next, and the accounts that say when to make another.
// `cells_read` is what the pairs of this lead have cost since the last one was made.
type Precedents { latest: Witness? = none, cells_read: Int = 0 }

fn Precedents.start_lead(edit self) { @cells_read = 0 }

// The suspects that a pair is left with may be read in full for each later pair too. So once they
// have cost much more than sorting for a precedent would, this pair becomes one.
fn Precedents.consider(
  edit self,
  inquiry: Inquiry,
  findings: Findings,
  pair: Finding,
  suspects: [Suspect],
  reads: Reads,
) {
  from inquiry

  proved require findings.are_exact(inquiry.source) and pair.is_exact(inquiry.source)
  claim if (old self).is_sound(inquiry.source) { @is_sound(inquiry.source) }

  // A quick pair doesn't count.
  sort_cost = inquiry.search.reads_per_sort * inquiry.source.row_count()
  if reads.rows * suspects.size <= sort_cost { return }

  spared_columns = suspects.count(suspect => @latest?.covers(suspect.column) == true)
  @cells_read += reads.rows * suspects.size - reads.spared_rows * spared_columns
  inexact = suspects.filter(suspect => suspect.tally.exceptions > 0)
  sorted = pair.key + inexact.map(suspect => suspect.column)
  if @cells_read > sort_cost * sorted.size {
    @latest = Witness.of_pair(inquiry.source, findings, pair, sorted)
    @cells_read = 0
  }
}
