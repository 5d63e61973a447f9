// Generated files for the tests, and a slow model that works on their cells directly.

// With so few values, and columns that often follow others, most samples have dependencies.
pub table SampleCell | spelling: Str   | value: Str {
  missing            | ""              | "(missing)"
  empty              | `""`            | ""
  bare               | "Aachen"        | "Aachen"
  quoted             | `"Aachen"`      | "Aachen"
  awkward            | "\"a,\n\"\"b\"" | "a,\n\"b"
  short              | "7"             | "7"
}

pub type Width = Int where 1 <= it <= 5
type Earlier = Int where 0 <= it < 4

// How a column gets its cells: freely, or by looking up one or two earlier columns' in `cells`.
pub type Recipe = free | follows(first: Earlier, second: Earlier, cells: [SampleCell; 7])

pub data Sample {
  width: Width,
  recipes: [Recipe; 5],
  seeds: List<[SampleCell; 5]>,
  slips: List<Slip>,
}

// A cell that's changed afterward.
pub data Slip { row: u8, column: u8, cell: SampleCell }

pub fn Sample.rows(self) -> List<List<SampleCell>> {
  var rows = List<List<SampleCell>>()
  for seed in @seeds {
    var row = List<SampleCell>()
    for column in 0..@width {
      row.push(
        if column > 0 and @recipes[column] is :follows(first, second, cells) {
          cells[(Int(row[first % column]) + 2 * Int(row[second % column])) % 7]
        } else {
          seed[column]
        }
      )
    }

    rows.push(row)
  }

  if not rows.is_empty() {
    for slip in @slips.first_items(2) {
      rows[Int(slip.row) % rows.size][Int(slip.column) % @width] = slip.cell
    }
  }

  rows
}

pub fn Sample.text(self) -> Text {
  var text = List.filled_by(@width, column => "c{column}").join(",") + "\n"
  for row in @rows() { text += row.map(cell => cell.spelling).join(",") + "\n" }
  text
}

// Every key of one or two columns, singles first.
pub fn all_keys(width: Width) -> List<List<Size>> {
  var keys = List<List<Size>>()
  for a in 0..width { keys.push([a]) }
  for a in 0..width {
    for b in a + 1..width { keys.push([a, b]) }
  }

  keys
}

pub fn have_same_key(a: [SampleCell], b: [SampleCell], key: [Size]) -> Bool {
  key.all(column => a[column].value == b[column].value)
}

pub fn determines(rows: [List<SampleCell>], key: [Size], column: Size) -> Bool {
  rows.all(a => rows.all(b => not have_same_key(a, b, key) or a[column] == b[column]))
}

// The first row with each key.
pub fn distinct_rows(rows: [List<SampleCell>], key: [Size]) -> List<List<SampleCell>> {
  var distinct = List<List<SampleCell>>()
  for row in rows {
    if not distinct.any(seen => have_same_key(seen, row, key)) { distinct.push(row) }
  }

  distinct
}

// How few rows have to go for the key to determine the column.
pub fn fewest_exceptions(rows: [List<SampleCell>], key: [Size], column: Size) -> Int {
  kept = distinct_rows(rows, key).sum(first => {
    group = rows.filter(row => have_same_key(first, row, key))
    SampleCell.all.map(cell => group.count(row => row[column] == cell)).max() else 0
  })

  rows.size - kept
}
