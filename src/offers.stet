// What each possible split would save, in bytes of the files that `Table.write_rows` writes.
import parallel
import ./dependencies { Finding, Findings, determines }
import ./groups { Key }
import ./tables { Column, Row, Table }

// `gain` is the size of the cells that are no longer repeated once the column has moved.
pub data Move { column: Size, gain: Int }

// A lookup table that could be made. `cost` is the size of its copy of the key, and it may take any
// of `moves`.
pub data Offer { key: Key, cost: Int, moves: List<Move> }

pub spec fn Offer.is_true_of(self, source: Table) -> Bool {
  every move in @moves { determines(source, @key, move.column) }
}

// Returns the offers that could pay for themselves, single columns first. A pair that determines
// nothing of its own isn't among them, since a table for each of its columns would be no larger.
pub fn collect(source: Table, findings: Findings) -> List<Offer> {
  proved require findings.are_exact(source)
  claim every offer in result { offer.is_true_of(source) }

  totals = parallel.map(source.columns, column => {
    column.codes.sum(code => column.spellings[code].size + 1)
  })

  outdone = outdone_constants(source, findings.constants.fixed, totals)
  useful = (
    findings.singles + findings.pairs.filter(finding => not finding.fixed.is_empty())
  ).filter(finding => finding.repeats > 0 and not outdone.has(finding.key[0]))
  prove every finding in useful { finding.is_exact(source) }
  priced = parallel.map(useful, finding => price(source, findings, totals, finding))
  priced.filter(offer => offer.moves.sum(move => move.gain) > offer.cost)
}

// Constant columns all determine just each other, and a plan needs at most one table of them. So
// one makes no better a key than another whose cell and heading are no longer, and can change
// places with it. A file may have thousands, and an offer for each would list all of the rest.
fn outdone_constants(source: Table, constants: [Size], totals: [Int]) -> Set<Size> {
  sizes = constants.map(column => (totals[column], source.columns[column].heading.size, column))
  var outdone = Set<Size>(), shortest_heading = Int.max_value()
  for (_, heading_size, column) in sizes.sorted() {
    if heading_size < shortest_heading {
      shortest_heading = heading_size
    } else {
      outdone.add(column)
    }
  }

  outdone
}

fn price(source: Table, findings: Findings, totals: [Int], finding: Finding) -> Offer {
  claim if findings.are_exact(source) and finding.is_exact(source) { result.is_true_of(source) }

  rows = groups.first_rows(source, finding.key)
  cost = finding.key.sum(position => {
    column = source.columns[position]
    stored_size(column, rows) + if source.dialect.has_header { column.heading.size + 1 } else { 0 }
  })

  moves = findings.determined_by(finding).keys().map(column => {
    Move { column, gain: totals[column] - stored_size(source.columns[column], rows) }
  })

  Offer { key: finding.key, cost, moves }
}

// Each cell is followed by one byte, which is a delimiter or a line feed.
fn stored_size(column: Column, rows: [Row]) -> Int {
  rows.sum(row => column.spelling(row).size + 1)
}
