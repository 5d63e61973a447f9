// test/loading.py gives the real databases the largest tables that are accepted.
import ./planner { Lookup }
import ./test_helpers/folders

fn refusal_of(input: Str, lookups: List<Lookup> = []) -> Text? {
  made = database.from_pieces(folders.planned(input, lookups)) catch _ { panic("it's a new split") }
  check(made) catch e { return e.reason }
  none
}

fn one_row(cell: Str, width: Size) -> Text {
  List.filled_by(width, column => "c{column}").join(",")
    + "\n"
    + List<Text>.filled(width, cell).join(",")
    + "\n"
}

test "a NUL byte is refused in a name, a key or a value" {
  expect refusal_of("a\u{0}\n1\n") == "a column's name has a NUL byte, which PostgreSQL can't hold"
  lookups = [Lookup { key: [0], moved: [1] }]
  expect refusal_of("a,b\n\u{0},1\n", lookups)
    == "the column a has a NUL byte, which PostgreSQL can't hold"
  expect refusal_of("a,b\n1,x\u{0}\n", lookups)
    == "the column b has a NUL byte, which PostgreSQL can't hold"
}

test "the view has room for 1,599 columns, whichever tables they're in" {
  lookups: List<Lookup> = if each(true, false) { [Lookup { key: [0], moved: [1, 2] }] } else { [] }
  expect refusal_of(one_row("x", 1599), lookups) is none
  expect refusal_of(one_row("x", 1600), lookups)
    == "there are 1,600 columns, and the limit for PostgreSQL is 1,599"
}

test "tables that are nothing but a key count too" {
  expect refusal_of("a\n1\n", List.filled(1600, Lookup { key: [0], moved: [] }))
    == "there are 1,601 tables, and the limit for PostgreSQL is 1,600"
}

// Except for the last, PostgreSQL 15 loaded each of these, and refused it with one more column.
test "a row has to fit in a page" {
  (cell, width) = each(
    ("7", 1016),
    ("10000.0001", 903),
    ("1.5", 1161),
    ("twenty-three bytes long", 338),
    ("twenty-four bytes; this.", 451),
    ("xxxxxxxxxxxxxxxxxxxxxxxxxxxxxxxxxxxxxxxx", 338),
  )
  expect refusal_of(one_row(cell, width)) is none
  expect refusal_of(one_row(cell, width + 1)) is not none
}

test "the flags for missing values take room too" {
  input = one_row("7", 1016) + ",7".repeat(1015) + "\n"
  expect refusal_of(input)
    == "row 2 of main has so many columns that it takes up to 8,280 bytes, "
      + "and the limit for PostgreSQL is 8,160"
}

test "a key has to fit in an index, and other values needn't" {
  (single, pair) = ([Lookup { key: [0], moved: [1] }], [Lookup { key: [0, 1], moved: [2] }])
  expect refusal_of("a,b\n{"k".repeat(2692)},{"v".repeat(100_000)}\n", single) is none
  expect refusal_of("a,b\n{"k".repeat(2693)},v\n", single)
    == "the key of row 1 of by_a takes 2,705 bytes, and the limit for PostgreSQL is 2,704"
  other = each("", "7", "seven 7")
  expect refusal_of("a,b,c\n{"k".repeat(2684)},{other},v\n", pair) is none
  expect refusal_of("a,b,c\n{"k".repeat(2685)},{other},v\n", pair) is not none
}

test digit_groups {
  "0.00"       => 0
  "-9999"      => 1
  "10001"      => 2
  "20000.0"    => 1
  "0.00005"    => 1
  "1.5"        => 2
  "10000.0001" => 3
}
