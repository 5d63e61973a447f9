// Generated files in which only a few rows say anything about a dependency: the key seldom repeats,
// or the other column seldom varies. Many have just enough support to be listed, or just too
// little.
import random
import ./wide { Export, ExportCell, cell_for }

pub fn generate(seed: u64) -> Export {
  var rng = random.new(seed)

  // It takes 600 rows for a column with five supporting rows to be almost constant.
  row_count = if rng.chance(0.5) { rng.between(40, 300) } else { rng.between(600, 2000) }

  // The first few keys are the regulars, whose rows are the interesting ones.
  var keys = List<Int>()
  regulars = rng.between(1, 3)
  for key in 0..regulars { keys.grow_by(rng.between(2, 13), key) }
  rows_per_key = [1, 1, 10, row_count][rng.below(4)]
  while keys.size < row_count { keys.push(regulars + keys.size / rows_per_key) }

  var columns: List<List<ExportCell>> = [keys.map(key => cell_for(key, rng.chance(0.1)))]
  for _ in 0..rng.between(2, 4) {
    columns.push(follow(edit rng, keys, regulars).map(value => cell_for(value, false)))
  }

  rng.shuffle(edit columns)
  var rows = List.filled_by(row_count, row => columns.map(column => column[row]))
  rng.shuffle(edit rows)
  Export { rows, paddings: List.filled(columns.size, Size(0)) }
}

// A column that the keys determine, but for a few slips.
fn follow(edit rng: random.Rng, keys: [Int], regulars: Int) -> List<Int> {
  usual = rng.below(3)
  of_regulars = List.filled_by(regulars, _ => rng.below(5))
  variety = [1, 1, 2, 7][rng.below(4)]
  var values = keys.map(key => of_regulars.get(key) else usual + key % variety)
  regular_rows = keys.count(key => key < regulars)
  for _ in 0..rng.below(4) {
    values[rng.below(if rng.chance(0.7) { regular_rows } else { keys.size })] = rng.below(5)
  }

  // One regular has two spellings about equally often.
  if rng.chance(0.2) {
    for row, key in keys {
      if key == 0 and row % 2 == 0 { values[row] = usual }
    }
  }

  values
}
