import ./cells { Dialect }

fn groups_of(text: Str, key: [Size]) -> List<List<Row>> {
  groups = Groups.of(tables.read_table(text, Dialect {}), key)
  List.filled_by(groups.count(), index => copy groups.get(index))
}

test "rows that share a key are grouped, and lone rows are left out" {
  text = "a,b\nx,1\ny,1\n\"x\",2\nz,2\ny,1\nx,1\n"
  expect groups_of(text, []) == [[0, 1, 2, 3, 4, 5]]
  expect groups_of(text, [0]) == [[0, 2, 5], [1, 4]]
  expect groups_of(text, [0, 1]) == [[0, 5], [1, 4]]
  expect groups_of(each("a\n", "a\nx\n"), [0]).is_empty()
}

test "an empty key and a missing one are different keys" {
  expect groups_of("a,b\n,1\n\"\",1\n,1\n\"\",1\n", [0]) == [[0, 2], [1, 3]]
}

test "among many rows, the largest group comes last" {
  text = "a,b\n" + ",1\n".repeat(few_rows) + "x,1\ny,1\nx,1\ny,1\ny,1\n"
  expect groups_of(text, [0]).map(rows => rows.size) == [3, 2, few_rows]
}
