// What each possible split would save, in bytes of the files that `Table.write_rows` writes.
import parallel
import ./dependencies { Finding, Findings, determines }
import ./groups { Groups, Key }
import ./tables { Column, Row, Table }

// `gain` is the size of the cells that are no longer repeated once the column has moved.
pub data Move { column: Size, gain: Int }

// A lookup table that could be made. `cost` is the size of its copy of the key, and it may take any
// of `moves`.
pub data Offer { key: Key, cost: Int, moves: List<Move> }

pub spec fn Offer.is_true_of(self, source: Table) -> Bool {
  every move in @moves { determines(source, @key, move.column) }
}

// Returns the offers that could pay for themselves, single columns first. A pair that determines
// nothing of its own isn't among them, since a table for each of its columns would be no larger.
pub fn collect(source: Table, findings: Findings) -> List<Offer> {
  proved require findings.are_exact(source)
  claim every offer in result { offer.is_true_of(source) }

  totals = parallel.map(source.columns, column => {
    column.codes.sum(code => column.spellings[code].size + 1)
  })

  outdone = outdone_constants(source, findings.constants.fixed, totals)
  useful = (
    findings.singles + findings.pairs.filter(finding => not finding.fixed.is_empty())
  ).filter(finding => finding.repeats > 0 and not outdone.has(finding.key[0]))
  priced = price_all(source, findings, totals, useful)
  priced.filter(offer => offer.moves.sum(move => move.gain) > offer.cost)
}

// Constant columns all determine just each other, and a plan needs at most one table of them. So
// one makes no better a key than another whose cell and heading are no longer, and can change
// places with it. A file may have thousands, and an offer for each would list all of the rest.
fn outdone_constants(source: Table, constants: [Size], totals: [Int]) -> Set<Size> {
  sizes = constants.map(column => (totals[column], source.columns[column].heading.size, column))
  var outdone = Set<Size>(), shortest_heading = Int.max_value()
  for (_, heading_size, column) in sizes.sorted() {
    if heading_size < shortest_heading {
      shortest_heading = heading_size
    } else {
      outdone.add(column)
    }
  }

  outdone
}

// The bytes that some columns take in the rows whose key an earlier row has too.
type Repeated = Map<Size, Int>

// Two keys that *span* the same columns, as themselves or as what they determine, have the same
// groups. Thousands of pairs may do that, so each span is measured just once.
fn price_all(source: Table, findings: Findings, totals: [Int], useful: [Finding]) -> List<Offer> {
  proved require findings.are_exact(source) and every finding in useful { finding.is_exact(source) }
  claim every offer in result { offer.is_true_of(source) }

  var spans = Map<List<Size>, Size>(), positions = List<Size>()
  for at, span in take parallel.map(useful, finding => span_of(findings, finding)) {
    positions.push(spans.position_or_insert(span, at))
  }

  measured =
    parallel.map(spans.entry_list(), span => measure(source, totals, useful[span.value], span.key))
  parallel.filled_by(useful.size, at => {
    price(source, findings, totals, useful[at], measured[positions[at]])
  })
}

fn span_of(findings: Findings, finding: Finding) -> List<Size> {
  (finding.key + findings.determined_by(finding).keys()).sorted()
}

// It reads the rows that repeat a key or the others, whichever are fewer.
fn measure(source: Table, totals: [Int], finding: Finding, columns: [Size]) -> Repeated {
  if 2 * finding.repeats < source.row_count() {
    key_groups = Groups.of(source, finding.key)
    var repeats = List<Row>()
    for index in 0..key_groups.count() { repeats.extend(key_groups.get(index)[1..]) }
    return Map.of(columns, column => (column, stored_size(source.columns[column], repeats)))
  }

  kept = groups.first_rows(source, finding.key)
  Map.of(columns, column => (column, totals[column] - stored_size(source.columns[column], kept)))
}

fn price(
  source: Table,
  findings: Findings,
  totals: [Int],
  finding: Finding,
  repeated: Repeated,
) -> Offer {
  claim if findings.are_exact(source) and finding.is_exact(source) { result.is_true_of(source) }

  cost = finding.key.sum(column => {
    heading = if source.dialect.has_header { source.columns[column].heading.size + 1 } else { 0 }
    totals[column] - repeated[column] + heading
  })

  moves =
    findings.determined_by(finding).keys().map(column => Move { column, gain: repeated[column] })
  Offer { key: finding.key, cost, moves }
}

// Each cell is followed by one byte, which is a delimiter or a line feed.
fn stored_size(column: Column, rows: [Row]) -> Int {
  rows.sum(row => column.spelling(row).size + 1)
}
