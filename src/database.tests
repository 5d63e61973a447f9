import ./folders
import ./planner { Lookup }
import ./samples { Sample }

fn SqlTable.rows(self) -> List<List<Text?>> {
  List.filled_by(@row_count(), row => @fields.map(field => field.values[field.codes[row]]))
}

test "a missing value is NULL, an empty one is text, and quotes are taken off" {
  made = from_pieces(folders.planned("a,b\n,\"7\"\n\"\",8\n\"x\"\"y\",7\n"))
  expect made.tables[0].rows() == [["1", none, "7"], ["2", "", "8"], ["3", `x"y`, "7"]]
  expect made.view_columns == ["row_number", "a", "b"]
}

test "a column that isn't all UTF-8 is all read as Latin-1, in each table that has it" {
  input = concat(["k,v\nü,ä\n", [0xfc], ",ö\n"])
  made = from_pieces(folders.planned(input, [Lookup { key: [0], moved: [1] }]))
  expect made.tables[0].rows() == [["1", "Ã¼"], ["2", "ü"]]
  expect made.tables[1].rows() == [["Ã¼", "ä"], ["ü", "ö"]]
}

test "a cell is NULL if it's exactly a named text, with no quotes" {
  made = from_pieces(folders.planned("NA,b\nNA,\"NA\"\nna, NA\n1,\"\"\n1.0,\n"), ["1", "NA"])
  expect made.tables[0].rows()
    == [["1", none, "NA"], ["2", "na", " NA"], ["3", none, ""], ["4", "1.0", none]]
  expect made.view_columns == ["row_number", "NA", "b"]
}

test "a named text is compared with a cell as its whole column is read" {
  files = folders.planned(concat(["utf8,latin1\n·,·\n7,", [0xb7], "\n"]))
  expect from_pieces(files, ["·"]).tables[0].rows() == [["1", none, "Â·"], ["2", "7", none]]
  expect from_pieces(files, ["Â·"]).tables[0].rows() == [["1", "·", none], ["2", "7", "·"]]
}

test "a file with no rows has columns of text that can't be missing" {
  expect from_pieces(folders.planned("a\n")).outline()
    == "main\n  row_number BIGINT NOT NULL\n  a TEXT NOT NULL\n  PRIMARY KEY (row_number)\n"
}

test "a pair has a foreign key just if one table references it, and a name is one everywhere" {
  lookups = [
    Lookup { key: [0], moved: [1, 2] },
    Lookup { key: [1, 2], moved: [4] },
    Lookup { key: [2, 3], moved: [5] },
  ]
  expect from_pieces(folders.planned("a,A,c,d,e,f\n1,,3,4,5,6\n", lookups)).outline() == """
    main
      row_number BIGINT NOT NULL
      a BIGINT NOT NULL
      d BIGINT NOT NULL
      PRIMARY KEY (row_number)
      FOREIGN KEY (a) REFERENCES by_a
    by_a
      a BIGINT NOT NULL
      A_2 TEXT
      c BIGINT NOT NULL
      PRIMARY KEY (a)
      FOREIGN KEY (A_2, c) REFERENCES by_a_c
    by_a_c
      A_2 TEXT
      c BIGINT NOT NULL
      e BIGINT NOT NULL
      UNIQUE (A_2, c)
    by_c_d
      c BIGINT NOT NULL
      d BIGINT NOT NULL
      f BIGINT NOT NULL
      PRIMARY KEY (c, d)

    """
}

test "long names of tables stay distinct" {
  long = "k".repeat(60)
  lookups = [Lookup { key: [0, 1], moved: [3] }, Lookup { key: [0, 2], moved: [4] }]
  made = from_pieces(folders.planned("{long},b,c,d,e\n1,2,3,4,5\n", lookups))
  expect made.tables.map(own => own.name) == ["main", "by_{long}", "by_{"k".repeat(58)}_2"]
}

test "the tables join to the original's values, if a NULL key matches a NULL" (sample: Sample) {
  made = from_pieces(folders.best(sample.text()))
  expect made.tables[0].row_count() == sample.rows().size
  for row, cells in sample.rows() {
    var known = Map.of(made.tables[0].fields, field => (field.name, field.values[field.codes[row]]))
    for lookup in made.tables[1..] {
      wanted = lookup.key().map(field => known[field.name])
      matches = lookup.rows().filter(values => values[..lookup.key_size] == wanted)
      expect matches.size == 1
      for position, field in lookup.fields { known[field.name] = matches[0][position] }
    }

    var expected: List<Text?> = ["{row + 1}"]
    for cell in cells {
      expected.push(if cell is :missing { none } else { cell.value })
    }

    expect made.view_columns.map(name => known[name]) == expected
  }
}

// The join accepts each of the changes that the tests below make to these.
fn customers() -> Files {
  lookups = [Lookup { key: [0], moved: [1] }, Lookup { key: [1], moved: [2] }]
  folders.planned("id,zip,city\n1,80,München\n2,90,Fürth\n", lookups)
}

fn changed(take files: Files, file: Str, before: [u8], after: [u8]) -> Files {
  files[file] = files[file].replace(before, after)
  files
}

fn renamed(file: Str) -> Files {
  var files = changed(customers(), "schema.json", "by_zip.csv", file.replace("\n", `\n`))
  files[file] = customers()["by_zip.csv"]
  files
}

test "what the join doesn't check in schema.json isn't believed" {
  (before, after) = each(
    (`"has_missing": false`, `"has_missing": true`),
    (`"referenced_by": "by_id.csv"`, `"referenced_by": "main.csv"`),
    (`"rows": 2`, `"rows": 1`),
  )
  files = changed(customers(), "schema.json", before, after)
  expect files != customers() and from_pieces(files).tables == from_pieces(customers()).tables
}

test "a row that was added is loaded, and counts toward a type everywhere" {
  made = from_pieces(changed(customers(), "by_id.csv", "2,90\n", "2,90\nx,\n,80\n"))
  expect made.tables[1].rows() == [["1", "80"], ["2", "90"], ["x", none], [none, "80"]]
  expect made.outline().contains("  id TEXT NOT NULL\n  PRIMARY KEY (row_number)\n")
  expect made.outline().contains("by_id\n  id TEXT\n  zip BIGINT\n  UNIQUE (id)\n")
}

test "a row that was added can't break a foreign key, or change an encoding" {
  expect from_pieces(changed(customers(), "by_id.csv", "2,90\n", "2,90\n3,70\n")) fails Refusal {
    reason: "row 3 of by_id has a key that by_zip lacks",
  }

  expect from_pieces(changed(customers(), "by_zip.csv", "90,", concat([
    "50,K",
    [0xf6],
    "ln\n90,",
  ]))) fails Refusal { reason: "the column city is UTF-8, but a row that was added to it isn't" }
  expect from_pieces(changed(customers(), "by_zip.csv", "90,", concat([
    [0xf6],
    ",Ulm\n90,",
  ]))) succeeds
}

fn with_column(label: Str) -> Files {
  files = changed(customers(), "by_id.csv", "\n", ",more\n")
  changed(files, "schema.json", "\"zip\"\n      ]", "\"zip\", \"{label}\"]")
}

test "a column that was added is in its table, but not in the view" {
  made = from_pieces(with_column("CITY"))
  expect made.tables[1].fields.map(field => field.name) == ["id", "zip", "CITY_2"]
  expect made.view_columns == ["row_number", "id", "zip", "city"]
  expect from_pieces(with_column("city")) fails Refusal {
    reason: "by_zip.csv: a second column is called city",
  }
}

test "a key can't have one column twice" {
  expect from_pieces(folders.planned("a,b\n1,2\n", [
    Lookup { key: [0, 0], moved: [1] },
  ])) fails Refusal { reason: "by_a_a.csv: a second column is called a" }
}

test "a piece that was renamed doesn't take a name that's in use" {
  expect from_pieces(renamed("Original.csv")).tables[2].name == "Original_2"
  expect from_pieces(renamed("MAIN.txt")).tables[2].name == "MAIN_2"
  expect from_pieces(renamed("zip.codes.csv")).tables[2].name == "zip.codes"
  expect from_pieces(
    renamed(each("pg_class.csv", "SQLite_x.csv", "sqlite.csv", "a\nb.csv"))
  ) fails Refusal { .. }
}
