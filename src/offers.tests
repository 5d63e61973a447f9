import ./cells { Dialect }
import ./dependencies { Search }

fn offers_for(text: Str, dialect: Dialect = Dialect {}) -> List<Offer> {
  source = tables.read_table(text, dialect)
  collect(source, dependencies.discover(source, Search {}))
}

test "an offer costs a copy of its key, and gains the repeated cells" {
  rows = "1,Augsburg\n2,Ulm\n1,Augsburg\n1,Augsburg\n"
  moves: List<Move> = [Move { column: 1, gain: 18 }]
  expect offers_for("id,city\n" + rows) == [Offer { key: [0], cost: 7, moves }]
  expect offers_for(rows, Dialect { has_header: false }) == [Offer { key: [0], cost: 4, moves }]
}

test "a split that would only break even isn't offered" {
  expect offers_for("a,b\n1,x\n1,x\n1,x\n").is_empty()
  expect offers_for("a,b\n1,x\n1,x\n1,x\n1,x\n").size == 2
}
