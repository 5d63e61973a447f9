fn renamed(wanted: [Text]) -> List<Text> {
  var names = Namespace()
  names.add_all(wanted)
}

test "a name that matches an earlier one gets the first ending that's free" {
  expect renamed(["Name", "name", "NAME_2", "NAME"]) == ["Name", "name_3", "NAME_2", "NAME_4"]
  expect renamed(["ä", "Ä", "select", `say "hi"`]) == ["ä", "Ä", "select", `say "hi"`]
  expect renamed(["a\nb", "a\r\nb", "a\rb"]) == ["a\nb", "a\r\nb_2", "a\rb"]
}

test "a name that no quoting makes legal gets an ending" {
  name = each("tableoid", "xmin", "cmin", "xmax", "cmax", "ctid", "true", "FALSE", "")
  expect renamed([name]) == ["{name}_2"]
  expect renamed([name, "{name}_2"]) == ["{name}_3", "{name}_2"]
}

expect renamed(["xmin", "XMIN", "oid", "rowid"]) == ["xmin_2", "XMIN", "oid", "rowid"]

test "a long name is cut between characters, and leaves a shorter one its name" {
  (long, cut) = ("a".repeat(63), "a".repeat(61))
  expect renamed([long + "x", long + "y"]) == [long, "{cut}_2"]
  expect renamed([long + "x", long, long]) == ["{cut}_2", long, "{cut}_3"]
  expect renamed(["ü".repeat(32), "ü".repeat(33)]) == ["ü".repeat(31), "ü".repeat(30) + "_2"]
  expect renamed(List.filled(10, long))[9] == "a".repeat(60) + "_10"
}

test "a name that's added later comes last" {
  var names = Namespace()
  expect names.add_all(["row_number", "Row_Number"]) == ["row_number", "Row_Number_2"]
  expect names.add("row_number") == "row_number_3"
}
