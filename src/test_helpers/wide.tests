// Generated files that are wide enough for the search's shortcuts to matter. Their columns follow
// one another in chains, some rows are duplicates, and a few cells are slips.
import random

// Value 0 is missing, and 1 is empty.
pub data ExportCell { value: Int, is_quoted: Bool }

// `paddings` makes some columns longer than others, so that one split saves more than another.
pub data Export { rows: List<List<ExportCell>>, paddings: List<Size> }

pub fn Export.width(self) -> Size { @paddings.size }

pub fn Export.columns(self) -> List<Size> { List.filled_by(@width(), column => Size(column)) }

pub fn heading(column: Size) -> Text { "c{column}" }

pub fn Export.spelling(self, row: Int, column: Size) -> Text {
  cell = @rows[row][column]
  text = match cell.value {
    0 | 1 => ""
    2 => "a,\nb"
    3 => `5" disk`
    else => "{cell.value}{"x".repeat(@paddings[column])}"
  }

  if cell.is_quoted { `"` + text.replace(`"`, `""`) + `"` } else { text }
}

// A file with a header, and just these columns and rows.
pub fn Export.part(self, columns: [Size], rows: [Int]) -> Text {
  var text = columns.map(heading).join(",") + "\n"
  for row in rows {
    text += columns.map(column => @spelling(row, column)).join(",") + "\n"
  }

  text
}

pub fn Export.text(self) -> Text { @part(@columns(), List.filled_by(@rows.size, row => row)) }

pub fn generate(seed: u64, max_width: Size) -> Export {
  var rng = random.new(seed)
  width = rng.between(6, max_width)

  // From 200 rows on, more than one exception is allowed.
  row_count = if rng.below(8) == 0 { rng.between(200, 320) } else { rng.between(2, 60) }
  var values = List<List<Int>>()
  for _ in 0..width { values.push(next_column(edit rng, values, row_count)) }
  var columns = values.map(column => quote(edit rng, column))
  rng.shuffle(edit columns)

  var rows = List.filled_by(row_count, row => columns.map(column => column[row]))
  for _ in 0..rng.below(2) * rng.below(row_count) {
    rows[rng.below(row_count)] = rows[rng.below(row_count)]
  }

  for _ in 0..rng.below(6) {
    rows[rng.below(row_count)][rng.below(width)] = cell_for(rng.below(6), rng.chance(0.5))
  }

  Export { rows, paddings: List.filled_by(width, _ => Size(rng.below(12))) }
}

fn next_column(edit rng: random.Rng, earlier: [List<Int>], row_count: Size) -> List<Int> {
  kind = if earlier.is_empty() { 0 } else { rng.below(16) }
  if kind < 2 {
    value_count = rng.between(2, 16)
    return List.filled_by(row_count, _ => rng.below(value_count))
  }

  if kind == 2 { return List.filled_by(row_count, row => row) }

  // Following one of the latest columns makes a chain.
  first = earlier[max(0, earlier.size - 1 - rng.below(3))]
  second = earlier[rng.below(earlier.size)]
  if kind == 3 { return first.map(value => value + 1) }
  value_count = rng.between(1, 12)
  var chosen = Map<(Int, Int), Int>()
  List.filled_by(row_count, row => {
    chosen.get_or_insert(
      (first[row], if kind < 8 { second[row] } else { 0 }),
      rng.below(value_count),
    )
  })
}

// A column quotes only what it has to, or everything, or some of its values, or some of its rows.
fn quote(edit rng: random.Rng, values: [Int]) -> List<ExportCell> {
  style = rng.below(8)
  values.map(value => cell_for(value, match style {
    0 | 1 => true
    2 => value % 2 == 0
    3 => rng.below(8) == 0
    else => false
  }))
}

pub fn cell_for(value: Int, likes_quotes: Bool) -> ExportCell {
  ExportCell { value, is_quoted: value == 1 or value == 2 or (likes_quotes and value != 0) }
}
