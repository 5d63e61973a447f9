test type_of {
  []                                         => :text
  ["9223372036854775807", "0", "-9223372036854775808"] => :bigint
  ["9223372036854775808"]                    => :text
  ["-9223372036854775809"]                   => :text
  ["12", "-0.25", "0.0", "120", "1.20"]      => :numeric
  ["0.12345678901234", "-123456789012345"]   => :numeric
  ["0.123456789012345"]                      => :text
  ["1234567890123456", "0.5"]                => :text
  ["2024-02-29", "0001-01-01", "9999-12-31"] => :date
  ["2024-02-29", "7"]                        => :text
}

test "a number that's written in two ways makes its column text" {
  expect type_of(["1.5", "2", "1.5"]) == :numeric
  expect type_of(["1.5", "-1.50", "10", "1.0", "100.0"]) == :numeric
  expect type_of(["1.5", "2", "1.50"]) == :text
  expect type_of(["10", "10.0"]) == :text
  expect type_of(["0.00", "0"]) == :text
}

test "what a database would write differently is text" {
  value = each(
    "01067",
    "00",
    "-01",
    "00.5",
    "-0",
    "-0.0",
    "+1",
    "1e3",
    ".5",
    "5.",
    "-.5",
    "1.2.3",
    "--1",
    "-",
    "",
    " 1",
    "1 ",
    "1,5",
    "1_000",
    "0x10",
    "NaN",
    "١",
  )
  expect type_of([value]) == :text
}

test "only a real date, written in full, is a date" {
  value = each(
    "2023-02-29",
    "1900-02-29",
    "2024-04-31",
    "2024-13-01",
    "2024-00-10",
    "0000-01-01",
    "2024-1-01",
    "-024-01-01",
    "+024-01-01",
    "2024-+1-01",
    "12024-01-01",
    "2024/01/01",
    "2024-01-01 ",
  )
  expect type_of([value]) == :text
}

test "every whole number is a BIGINT" (number: Int) { expect type_of(["{number}"]) == :bigint }
