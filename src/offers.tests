import random
import ./cells { Dialect }
import ./dependencies { Search }
import ./planner
import ./test_helpers/model
import ./test_helpers/wide

fn offers_for(text: Str, dialect: Dialect = Dialect {}) -> List<Offer> {
  source = tables.read_table(text, dialect)
  collect(source, dependencies.discover(source, Search {}))
}

test "an offer costs a copy of its key, and gains the repeated cells" {
  rows = "1,Augsburg\n2,Ulm\n1,Augsburg\n1,Augsburg\n"
  moves: List<Move> = [Move { column: 1, gain: 18 }]
  expect offers_for("id,city\n" + rows) == [Offer { key: [0], cost: 7, moves }]
  expect offers_for(rows, Dialect { has_header: false }) == [Offer { key: [0], cost: 4, moves }]
}

test "a split that would only break even isn't offered" {
  expect offers_for("a,b\n1,x\n1,x\n1,x\n").is_empty()
  expect offers_for("a,b\n1,x\n1,x\n1,x\n1,x\n").size == 1
}

test "a pair's table may also take what one of its columns determines" {
  rows = "1,a,5,M\n1,b,6,M\n2,a,6,N\n2,b,6,N\n3,a,6,N\n".repeat(9)
  offer = try offers_for("shop,item,price,town\n" + rows).first_where(found => found.key == [0, 1])
  expect offer.moves == [Move { column: 2, gain: 80 }, Move { column: 3, gain: 80 }]
}

test "a price is what the key's own rows come to, though others share its span" (seed: u64) {
  set_time_limit(120s)
  export = wide.generate(seed, 10)
  for offer in offers_for(export.text()) {
    key_groups = model.groups(export, offer.key)
    expect offer.cost == offer.key.sum(column => {
      wide.heading(column).size
        + 1
        + key_groups.sum(rows => export.spelling(rows[0], column).size + 1)
    })

    for move in offer.moves {
      expect move.gain
        == key_groups.sum(rows => rows[1..].sum(row => export.spelling(row, move.column).size + 1))
    }
  }
}

// A spreadsheet may export all of its 16,384 columns, however few are in use.
test "blank columns aren't each offered as the key to all the others" {
  set_time_limit(120s)
  lines = ["zip,city", "1,Augsburg", "2,Ulm", "1,Augsburg", "1,Augsburg"]
  found = offers_for(lines.map(line => line + ",".repeat(2000) + "\n").join(""))
  expect found.sum(offer => offer.moves.size) <= 3 * 2001
}

const cell_sizes = 4

// Up to two columns that vary, and then constant ones whose cells and headings are of any size.
fn with_constants(seed: u64, count: Size) -> Text {
  var rng = random.new(seed)
  varying = rng.below(3)
  cells = List.filled_by(count, _ => "x".repeat(rng.below(cell_sizes)))
  var text = List.filled_by(varying + count, _ => "h".repeat(rng.between(1, 30))).join(",") + "\n"
  for _ in 0..rng.between(2, 30) {
    text += (List.filled_by(varying, _ => "{rng.below(3)}") + cells).join(",") + "\n"
  }

  text
}

test "the number of offers doesn't grow with the number of constant columns" (seed: u64) {
  set_time_limit(120s)
  expect offers_for(with_constants(seed, each(10, 100))).size <= 2 + cell_sizes
}

test "the offers save as much as a table for any column could" (seed: u64) {
  set_time_limit(120s)
  source = tables.read_table(with_constants(seed, each(2..=5)), Dialect {})
  findings = dependencies.discover(source, Search {})
  all_rows = List.filled_by(source.row_count(), row => Row(row))
  totals = source.columns.map(column => stored_size(column, all_rows))
  every_offer = price_all(source, findings, totals, findings.singles)
  best = planner.plan(source.columns.size, every_offer)
  found = planner.plan(source.columns.size, collect(source, findings))
  expect best.is_best and found.is_best and found.saving == best.saving
}
