import ./cells { Dialect }
import ./test_helpers/model
import ./test_helpers/samples { Sample }
import ./test_helpers/sparse

test "the odd row is blamed even if it comes first, and the later one in a tie" {
  source = tables.read_table("a,b\n1,x\n2,p\n1,y\n2,q\n1,y\n", Dialect {})
  expect find(source, Groups.of(source, [0]), 1) == [
    Spoiler { row: 0, usual_row: 2, usual_count: 2 },
    Spoiler { row: 3, usual_row: 1, usual_count: 1 },
  ]
}

test "the limit is 1% of the rows, from 1 to 100, unless the user chooses" {
  expect [5, 199, 200, 9_999, 50_000].map(rows => exception_limit(none, rows, 1))
    == [1, 1, 2, 99, 100]
  expect exception_limit(500, 1_000, 2) == 500
  expect exception_limit(500, 1_000, 0) == 10
  expect exception_limit(0, 1_000, each(0..3)) == 0
}

test "a tenth of the rows have to bear a dependency out, and no fewer than spoil it" {
  expect Tally { exceptions: 1, contested: 2 }.is_convincing(1, 11, 100)
  expect not Tally { exceptions: 1, contested: 2 }.is_convincing(1, 10, 100)
  expect Tally { exceptions: 20, contested: 41 }.is_convincing(1, 40, 100)
  expect not Tally { exceptions: 21, contested: 42 }.is_convincing(1, 41, 100)
}

test "several rows that spoil a pair have to be outvoted two to one" {
  expect Tally { exceptions: 1, contested: 2 }.is_convincing(2, 50, 100)
  expect Tally { exceptions: 2, contested: 6 }.is_convincing(2, 50, 100)
  expect not Tally { exceptions: 2, contested: 5 }.is_convincing(2, 50, 100)
}

test "the listed rows are the fewest that leave a perfect dependency" (sample: Sample) {
  rows = sample.rows()
  source = tables.read_table(sample.text(), Dialect {})
  for key in samples.all_keys(sample.width) {
    for column in 0..sample.width {
      found = find(source, Groups.of(source, key), column)
      expect found.size == samples.fewest_exceptions(rows, key, column)
      var rest = copy rows
      for spoiler in reverse found { _ = rest.remove(spoiler.row) }
      expect samples.determines(rest, key, column)
    }
  }
}

test "of two spellings that are equally common, the earlier is the commonest" {
  source = tables.read_table("a,b\nx,x\n\"\",\n,\"\"\n,\"\"\n\"\",\n", Dialect {})
  expect source.columns.map(
    column => commonest_code(column).map(code => column.spellings[code].size)
  ) == [2, 0]
}

test "the usual row is found whether or not the first one has a majority" {
  rows: List<Row> = [0, 1, 2, 3]
  expect find_usual(rows, [7, 8, 8, 7]) == (0, 2)
  expect find_usual(rows, [7, 8, 8, 9]) == (1, 2)
  expect find_usual(rows + [4], [7, 8, 8, 7, 8]) == (1, 3)
}

// Letting too much through would only be slow, so the tests of the whole search can't see that.
test "the rare rows rule out no supported dependency, and all others but those with a tie" {
  set_time_limit(120s)
  for seed in 0..200 {
    export = sparse.generate(u64(seed))
    source = tables.read_table(export.text(), Dialect {})
    var sorter = Sorter(source)
    for key in export.columns() {
      key_groups = model.groups(export, [key])
      key_codes = source.columns[key].value_codes()
      key_counts = count_each(key_codes, source.columns[key].spellings.size)
      for position, column in source.columns {
        wrong = key_groups.map(group => model.exceptions(export, group, position))
        is_enough =
          model.supporting_rows(export, key_groups, position) >= 5 * wrong.sum(rows => rows.size)
        may_have_tie = wrong.any(rows => rows.any(odd => odd.usual_count <= rows.size))
        rare = rare_rows(column.codes, commonest_code(column))
        may_be = may_be_supported(rare, column.codes, key_codes, key_counts, edit sorter)
        expect may_be == is_enough or (may_be and may_have_tie)
      }
    }
  }
}
