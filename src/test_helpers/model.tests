// What NOTES.md says should be found in a wide file. It tries every key on every column, with no
// shortcuts, and shares no code with the program.
import ./wide { Export, ExportCell }

pub data Exception { row: Int, usual_row: Int, usual_count: Int }

// `determined` has every other column that the key determines, and `fixed` only those that no part
// of the key does.
pub data KeyFacts {
  key: List<Size>,
  groups: List<List<Int>>,
  determined: List<Size>,
  fixed: List<Size>,
  spoiled: List<Size>,
}

// The rows with each key, even if there's only one.
pub fn groups(export: Export, key: [Size]) -> List<List<Int>> {
  var by_key = Map<List<Int>, List<Int>>()
  for row, cells in export.rows {
    by_key.get_or_insert(key.map(column => cells[column].value), []).push(row)
  }

  by_key.values()
}

pub fn exceptions(export: Export, group: [Int], column: Size) -> List<Exception> {
  var usual_row = 0, usual_count = 0
  for row in group {
    count = group.count(other => export.rows[other][column] == export.rows[row][column])
    if count > usual_count { (usual_row, usual_count) = (row, count) }
    if 2 * count > group.size { break }
  }

  group
    .filter(row => export.rows[row][column] != export.rows[usual_row][column])
    .map(row => Exception { row, usual_row, usual_count })
}

pub fn supporting_rows(export: Export, key_groups: [List<Int>], column: Size) -> Int {
  cells = export.rows.map(row => row[column])
  var counts = Map<ExportCell, Int>(), commonest = cells[0]
  for cell in cells { counts.increment(cell) }
  for cell in cells {
    if counts[cell] > counts[commonest] { commonest = cell }
  }

  key_groups.sum(group => {
    wrong = exceptions(export, group, column).map(exception => exception.row)
    group.count(row => {
      not wrong.has(row)
        and group.any(earlier => earlier < row and cells[earlier] == cells[row])
        and cells[row] != commonest
    })
  })
}

// The key of no columns comes first, then the single columns, and then the pairs.
pub fn study(export: Export, max_exceptions: Size? = none) -> List<KeyFacts> {
  var keys: List<List<Size>> = [[]], known = List<KeyFacts>()
  for a in export.columns() { keys.push([a]) }
  for a in export.columns() {
    for b in a + 1..export.width() { keys.push([a, b]) }
  }

  for key in keys {
    parts = known.filter(part => part.key.all(column => key.has(column)))
    var facts = KeyFacts {
      key,
      groups: groups(export, key),
      determined: [],
      fixed: [],
      spoiled: [],
    }

    for column in export.columns().filter(column => not key.has(column)) {
      counts = facts.groups.map(group => exceptions(export, group, column).size)
      if counts.sum() == 0 {
        facts.determined.push(column)
        if not parts.any(part => part.determined.has(column)) { facts.fixed.push(column) }
      } else if counts.sum() <= (max_exceptions else (export.rows.size / 100).clamp(1, 100)) {
        is_supported =
          key.size == 1 and supporting_rows(export, facts.groups, column) >= 5 * counts.sum()
        is_new = not parts.any(part => part.spoiled.has(column))
        if is_supported or (is_new and is_borne_out(facts, counts)) { facts.spoiled.push(column) }
      }
    }

    known.push(facts)
  }

  known
}

// `counts` has the number of exceptions in each group.
fn is_borne_out(facts: KeyFacts, counts: [Int]) -> Bool {
  row_count = facts.groups.sum(group => group.size)
  wrong = counts.sum()
  agreeing = row_count - facts.groups.size - wrong
  var outvoting = 0
  for index, group in facts.groups {
    if counts[index] > 0 { outvoting += group.size - counts[index] }
  }

  (not facts.key.is_empty() or wrong == 1 or 100 * wrong <= row_count)
    and (facts.key.size < 2 or wrong == 1 or outvoting >= 2 * wrong)
    and agreeing >= wrong
    and 10 * agreeing >= row_count
}
