import ./cells { Dialect }

test "every column gets a name of its own" {
  expect column_names(tables.read_table("a,\"a\",,\"\",a_2\n", Dialect {}))
    == ["a", "a_3", "column_3", "column_4", "a_2"]
  expect column_names(tables.read_table(",column_1\n", Dialect {})) == ["column_1_2", "column_1"]
  expect column_names(tables.read_table("a,b\n", Dialect { has_header: false }))
    == ["column_1", "column_2"]
}

test "a file's name is safe, short and different from the others, whatever the case" {
  var taken = Set<Text>()
  expect file_stem(edit taken, ["Zip", "../x"]) == "by_zip____x"
  expect file_stem(edit taken, ["ZIP", "öäüx"]) == "by_zip____x_2"
  expect file_stem(edit taken, ["a".repeat(500)]).size == 63
}
