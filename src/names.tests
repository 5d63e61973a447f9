import ./cells { Dialect }

test "every column gets a name of its own" {
  expect column_names(tables.read_table("a,\"a\",,\"\",a_2\n", Dialect {}))
    == ["a", "a_2", "column_3", "column_4", "a_2_2"]
  expect column_names(tables.read_table("a,b\n", Dialect { has_header: false }))
    == ["column_1", "column_2"]
}

expect decode(['S', 0xfc, 'd']) == "Süd"
expect decode("Süd") == "Süd"
