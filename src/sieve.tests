import ./cells { Dialect }
import ./test_helpers/model
import ./test_helpers/sparse
import ./test_helpers/wide { Export }

// Gives each column a limit of its exceptions less `shortfall`, under each key of up to two
// columns, and returns how many are ruled out.
fn count_ruled_out(export: Export, shortfall: Size) -> Int {
  source = tables.read_table(export.text(), Dialect {})
  sieve = Sieve(source, source.columns.map(spoilers.commonest_code), source.row_count())
  var keys = List<List<Size>>()
  for b in export.columns() {
    keys.push([b])
    for a in 0..b { keys.push([a, b]) }
  }

  keys.sum(key => {
    key_groups = model.groups(export, key)
    suspects = export.columns().filter_map(column => {
      exceptions = key_groups.sum(group => model.exceptions(export, group, column).size)
      Suspect { column, limit: try Size.of(exceptions - shortfall) }
    })

    sieve.rule_out(source, key, suspects).count(is_out => is_out)
  })
}

test "it never counts more exceptions than there are, and often counts them all" {
  set_time_limit(120s)
  is_sparse = each(true, false)
  exports = List.filled_by(30, seed => {
    if is_sparse { sparse.generate(u64(seed)) } else { wide.generate(u64(seed), 8) }
  })

  expect exports.all(export => count_ruled_out(export, 0) == 0)
  expect exports.sum(export => count_ruled_out(export, 1)) >= 30
}

test "it finds rare rows that aren't in its sample, wherever they are" {
  set_time_limit(120s)
  (usual, rare) = ("1,x,0\n2,x,0\n".repeat(2 * sample_size), "1,x,1\n2,x,1\n".repeat(20))
  source = tables.read_table("a,b,flag\n" + each(usual + rare, rare + usual), Dialect {})
  sieve = Sieve(source, source.columns.map(spoilers.commonest_code), 40)
  limit: Size = each(39, 40)
  expect sieve.rule_out(source, [0, 1], [Suspect { column: 2, limit }])
    == [false, false, limit < 40]
}
