test "a cell ends at a delimiter or a line break, unless that's in quotes" {
  dialect = Dialect {}
  expect dialect.cell_size("ab,c") == 2
  expect dialect.cell_size("ab\r\n") == 2
  expect dialect.cell_size(",c") == 0
  expect dialect.cell_size("") == 0
  expect dialect.cell_size("\"a,\n\"\"b\",c") == 8
  expect dialect.cell_size(`5" disk,c`) == 7
  expect Dialect { has_quotes: false }.cell_size(`"a,b"`) == 2
}

test "broken quotes are refused" {
  expect Dialect {}.cell_size(each(`"`, `"a,b`, `"a""`)) fails :unclosed_quote
  expect Dialect {}.cell_size(`"a"b,c`) fails :text_after_quote
}

test "quotes aren't part of a value, but an empty value isn't a missing one" {
  dialect = Dialect {}
  expect dialect.value(`"a"`) == dialect.value("a")
  expect dialect.value(`"5"" disk"`) == dialect.value(`5" disk`)
  expect dialect.value(`""""""`) == :text(copy `""`.bytes)
  expect dialect.value(`""`) == :text([])
  expect dialect.value("") == :missing
  expect Dialect { has_quotes: false }.value(`"a"`) == :text(copy `"a"`.bytes)
}
