fn Table.cell_texts(self) -> List<List<Text>> {
  List.filled_by(@row_count(), row => @columns.map(column => column.spelling(row).utf8_lossy()))
}

test "cells keep their spelling, and rows know their lines" {
  document = read_document("\u{feff}\na,b\r\n\"x\ny\",\r\n\r\n\"\",z", Dialect {})
  expect document.contents.columns.map(column => column.heading.utf8_lossy()) == ["a", "b"]
  expect document.contents.cell_texts() == [["\"x\ny\"", ""], [`""`, "z"]]
  expect document.lines == [3, 6]
}

test "lines are counted alike, whichever way they end" {
  text = "\na,b\n\n1,\"x\ny\"\n2,\"\n\n\"\n3,z"
  expect read_document(text.replace("\n", each("\n", "\r\n", "\r")), Dialect {}).lines == [4, 6, 9]
  expect read_document("a,b\r\r\n1,\"x\ny\"\r2,z\n\r3,z", Dialect {}).lines == [3, 5, 7]
}

test "in a table of one column, a blank line is a missing value" {
  expect read_table("a\n\nx\n\n", Dialect {}).cell_texts() == [[""], ["x"], [""]]
  expect read_table("\n\n", Dialect { has_header: false }).cell_texts() == [[""], [""]]
}

test "a damaged file is refused, with its line" {
  expect read_document("a,b\n1,2\n3\n", Dialect {}) fails ReadError {
    line: 3,
    problem: :wrong_width(1, 2),
  }

  expect read_document("a,b\n1,2,3\n", Dialect {}) fails ReadError {
    line: 2,
    problem: :wrong_width(3, 2),
  }

  expect read_document("a,b\n1,\"2\n3,4\n", Dialect {}) fails ReadError {
    line: 2,
    problem: :bad_quotes(:unclosed_quote),
  }

  expect read_document(each("", "\n\n", "\u{feff}"), Dialect {}) fails ReadError {
    problem: :empty,
    ..,
  }

  expect read_document([0xff, 0xfe, 'a', 0], Dialect {}) fails ReadError { problem: :utf16, .. }
}

test "some columns and rows make a file of their own" {
  contents = read_table("a,b,c\r\n1,2,\r\n4,5,6\r\n7,8,\"\"", Dialect {})
  expect contents.write_rows([2, 0], [0, 2]) == "c,a\n,1\n\"\",7\n".bytes
}

test "a layout for another number of rows is refused" {
  layout = Layout { preamble: "", endings: [EndingRun { text: "\n", records: each(1, 3) }] }
  expect read_table("a,b\n1,2\n", Dialect {}).write_document(layout) is none
}

test "every short file that can be read is written back exactly" {
  alphabet = "a,\"\r\n".bytes
  dialect = Dialect { has_header: each(true, false), has_quotes: each(true, false) }
  for size in 1..=6 {
    for number in 0..alphabet.size.pow(size) {
      input = List.filled_by(size, i => alphabet[number / alphabet.size.pow(i) % alphabet.size])
      document = read_document(input, dialect) catch _ { continue }
      expect document.contents.write_document(document.layout) == input
    }
  }
}

test "rows with one value share a code, however they quote it" {
  column = read_table("a\nx\n\"x\"\n\n\"\"\nx\n", Dialect {}).columns[0]
  expect column.codes == [0, 1, 2, 3, 0]
  expect column.value_codes() == [0, 0, 1, 2, 0]
  expect column.select([1, 3, 0]).value_codes() == [0, 2, 0]
}

test "a file of several batches is read whole" {
  input = "a,b,c\n" + "1,2,3\n4,,3\n".repeat(batch_cells / 5)
  document = read_document(input, Dialect {})
  expect document.contents.columns.map(column => column.spellings.size) == [2, 2, 1]
  expect document.contents.write_document(document.layout) == input.bytes
}
