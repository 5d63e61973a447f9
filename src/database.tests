import ./planner { Lookup }
import ./test_helpers/folders
import ./test_helpers/samples { Sample }

fn SqlTable.rows(self) -> List<List<Text?>> {
  List.filled_by(@row_count(), row => @fields.map(field => field.values[field.codes[row]]))
}

test "a missing value is NULL, an empty one is text, and quotes are taken off" {
  made = from_pieces(folders.planned("a,b\n,\"7\"\n\"\",8\n\"x\"\"y\",7\n"))
  expect made.tables[0].rows() == [["1", none, "7"], ["2", "", "8"], ["3", `x"y`, "7"]]
  expect made.view_columns == ["row_number", "a", "b"]
}

test "a cell that isn't all UTF-8 is all read as Latin-1, in each table that has it" {
  input = concat(["k,v\nü,ä\n", [0xfc], "ü,ö\n"])
  made = from_pieces(folders.planned(input, [Lookup { key: [0], moved: [1] }]))
  expect made.tables[0].rows() == [["1", "ü"], ["2", "üÃ¼"]]
  expect made.tables[1].rows() == [["ü", "ä"], ["üÃ¼", "ö"]]
}

test "a cell is NULL if it's exactly a named text, with no quotes" {
  made = from_pieces(folders.planned("NA,b\nNA,\"NA\"\nna, NA\n1,\"\"\n1.0,\n"), ["1", "NA"])
  expect made.tables[0].rows()
    == [["1", none, "NA"], ["2", "na", " NA"], ["3", none, ""], ["4", "1.0", none]]
  expect made.view_columns == ["row_number", "NA", "b"]
}

test "a named text is compared with a cell as that cell is read" {
  files = folders.planned(concat(["utf8,mixed\n·,·\n7,", [0xb7], "\n"]))
  expect from_pieces(files, ["·"]).tables[0].rows() == [["1", none, none], ["2", "7", none]]
  expect from_pieces(files, ["Â·"]).tables[0].rows() == [["1", "·", "·"], ["2", "7", "·"]]
}

test "a file with no rows has columns of text that can't be missing" {
  expect from_pieces(folders.planned("a\n")).outline()
    == "main\n  row_number BIGINT NOT NULL\n  a TEXT NOT NULL\n  PRIMARY KEY (row_number)\n"
}

test "a pair has a foreign key just if one table references it, and a name is one everywhere" {
  lookups = [
    Lookup { key: [0], moved: [1, 2] },
    Lookup { key: [1, 2], moved: [4] },
    Lookup { key: [2, 3], moved: [5] },
  ]
  expect from_pieces(folders.planned("a,A,c,d,e,f\n1,,3,4,5,6\n", lookups)).outline() == """
    main
      row_number BIGINT NOT NULL
      a BIGINT NOT NULL
      d BIGINT NOT NULL
      PRIMARY KEY (row_number)
      FOREIGN KEY (a) REFERENCES by_a
    by_a
      a BIGINT NOT NULL
      A_2 TEXT
      c BIGINT NOT NULL
      PRIMARY KEY (a)
      FOREIGN KEY (A_2, c) REFERENCES by_a_c
    by_a_c
      A_2 TEXT
      c BIGINT NOT NULL
      e BIGINT NOT NULL
      UNIQUE (A_2, c)
    by_c_d
      c BIGINT NOT NULL
      d BIGINT NOT NULL
      f BIGINT NOT NULL
      PRIMARY KEY (c, d)

    """
}

test "long names of tables stay distinct" {
  long = "k".repeat(60)
  lookups = [Lookup { key: [0, 1], moved: [3] }, Lookup { key: [0, 2], moved: [4] }]
  made = from_pieces(folders.planned("{long},b,c,d,e\n1,2,3,4,5\n", lookups))
  expect made.tables.map(own => own.name) == ["main", "by_{long}", "by_{"k".repeat(58)}_2"]
}

// Joins the tables, where a NULL key matches a NULL, and expects the rows after their numbers.
fn expect_view(made: Database, rows: [List<Text?>]) {
  expect made.tables[0].row_count() == rows.size
  for row, cells in rows {
    var known = Map.of(made.tables[0].fields, field => (field.name, field.values[field.codes[row]]))
    for lookup in made.tables[1..] {
      wanted = lookup.key().map(field => known[field.name])
      matches = lookup.rows().filter(values => values[..lookup.key_size] == wanted)
      expect matches.size == 1
      for position, field in lookup.fields { known[field.name] = matches[0][position] }
    }

    var expected: List<Text?> = ["{row + 1}"]
    expected.extend(cells)
    expect made.view_columns.map(name => known[name]) == expected
  }
}

// The sample's values, where the cells that are spelled as one of `nulls` are missing too.
fn loaded_rows(sample: Sample, nulls: Nulls) -> List<List<Text?>> {
  sample.rows().map(cells => cells.map(cell => {
    value: Text? = if cell is :missing or nulls.has(cell.spelling) { none } else { cell.value }
    value
  }))
}

test "the tables join to the original's values, if a NULL key matches a NULL" (sample: Sample) {
  expect_view(from_pieces(folders.best(sample.text())), loaded_rows(sample, []))
}

// Splits off every column that the first key before it determines, whether or not that saves space.
fn eager_lookups(sample: Sample) -> List<Lookup> {
  var lookups = List<Lookup>()
  for column in 1..sample.width {
    keys = samples.all_keys(samples.Width(column))
    if keys.first_where(key => samples.determines(sample.rows(), key, column)) is some(key) {
      lookups.push(Lookup { key, moved: [column] })
    }
  }

  lookups
}

// Whether two rows have the key of a lookup table, and differ in its other columns.
fn has_clash(rows: [List<Text?>], lookups: [Lookup]) -> Bool {
  lookups.any(lookup => rows.any(a => rows.any(b => {
    lookup.key.all(at => a[at] == b[at]) and lookup.moved.any(at => a[at] != b[at])
  })))
}

test "just the named cells become NULL, unless two rows with one key then differ" (sample: Sample) {
  nulls: Nulls = each(["Aachen"], ["7"], ["7", "Aachen"])
  (rows, lookups) = (loaded_rows(sample, nulls), eager_lookups(sample))
  files = folders.planned(sample.text(), lookups)
  if has_clash(rows, lookups) {
    expect from_pieces(files, nulls) fails Refusal { .. }
    return
  }

  made = from_pieces(files, nulls)
  expect_view(made, rows)
  for position, lookup in lookups {
    used = Set.of(rows.map(row => (lookup.key + lookup.moved).map(at => row[at])))
    expect made.tables[position + 1].row_count() == used.size
  }
}

// A cell in a file of mixed encodings. In its spelling, ~ stands for the byte that's ü in Latin-1.
table Word | spelling: Str | text: Str {
  missing  | ""            | ""
  ascii    | "u"           | "u"
  utf8     | "ü"           | "ü"
  latin1   | "~"           | "ü"
  garbled  | "Ã¼"          | "Ã¼"
  both     | "ü~"          | "Ã¼ü"
  euro     | "€"           | "€"
}

// The first two columns of a row. Either may be in quotes.
data MixedKey { words: [Word; 2], is_quoted: [Bool; 2] }

test "each cell loads as it reads by itself, unless two rows with one key then differ" (
  keys: List<MixedKey>,
  labels: [Word; 7],
) {
  key: List<Size> = each([0], [0, 1])
  nulls: Nulls = each([], ["ü"])
  var input = "a,b,c,d\n", rows = List<List<Text?>>()
  for mixed in keys {
    label = labels[key.sum(at => Int(mixed.words[at])) % 7]
    var spellings = List<Text>(), row = List<Text?>()
    for at, word in [mixed.words[0], mixed.words[1], label, labels[Int(label)]] {
      is_quoted = at < 2 and mixed.is_quoted[at] and word is not :missing
      spellings.push(if is_quoted { "\"{word.spelling}\"" } else { word.spelling })
      is_null = word is :missing or (not is_quoted and nulls.has(word.text))
      row.push(if is_null { none } else { word.text })
    }

    input += spellings.join(",") + "\n"
    rows.push(row)
  }

  lookups = [Lookup { key, moved: [2] }, Lookup { key: [2], moved: [3] }]
  files = folders.planned(with_latin1(input), lookups)
  if has_clash(rows, lookups) {
    expect from_pieces(files, nulls) fails Refusal { .. }
  } else {
    expect_view(from_pieces(files, nulls), rows)
  }
}

// Each ~ becomes the byte that's ü in Latin-1.
fn with_latin1(text: Str) -> List<u8> { text.bytes.replace("~", [0xfc]) }

fn lookup_rows(input: Str, key: List<Size>, nulls: Nulls) -> List<List<Text?>> {
  lookups = [Lookup { key, moved: [Size(key.size)] }]
  from_pieces(folders.planned(with_latin1(input), lookups), nulls).tables[1].rows()
}

test "a key that's named only where it has no quotes gets a row for each reading" {
  expect lookup_rows("k,v\nNA,x\nDE,y\n\"NA\",x\n", [0], ["NA"])
    == [[none, "x"], ["DE", "y"], ["NA", "x"]]
  expect lookup_rows("k,v\n\"NA\",x\nNA,x\n", [0], ["NA"]) == [["NA", "x"], [none, "x"]]
  expect lookup_rows("k,v\n\"NA\",x\n,y\n", [0], ["NA"]) == [["NA", "x"], [none, "y"]]
}

test "a pair only gets the readings that the original has" {
  expect lookup_rows("a,b,v\n\"NA\",1,x\n,1,y\nNA,2,z\n", [0, 1], ["NA"])
    == [["NA", "1", "x"], [none, "1", "y"], [none, "2", "z"]]
}

test "rows that become the same are loaded once" {
  expect lookup_rows("k,v\nNA,-\n1,x\n,\n-,NA\n", [0], ["NA", "-"]) == [[none, none], ["1", "x"]]
  expect lookup_rows("k,v\nNA,7\n,\"7\"\n", [0], ["NA"]) == [[none, "7"]]
}

test "rows that get one key but still differ are refused" {
  input = each("k,v\nNA,x\n,y\n", "k,v\nNA,\"\"\n-,\n", "k,v\n\"NA\",x\n,y\nNA,x\n")
  expect lookup_rows(input, [0], ["NA", "-"]) fails Refusal {
    reason: "with --null, two rows of by_k have (k) = (NULL), but differ in v",
  }

  expect lookup_rows("a,b,v\nNA,1,x\n,1,y\n", [0, 1], ["NA"]) fails Refusal {
    reason: "with --null, two rows of by_a_b have (a, b) = (NULL, 1), but differ in v",
  }
}

test "keys that read the same are loaded once if their rows do, and are refused otherwise" {
  expect lookup_rows("k,v\nü,~\nu,x\n\"~\",ü\n", [0], []) == [["ü", "ü"], ["u", "x"]]
  expect lookup_rows("k,v\nü,NA\n~,\n", [0], ["NA"]) == [["ü", none]]
  expect lookup_rows("a,b,v\n1,ü,x\n2,~,y\n", [0, 1], []) == [["1", "ü", "x"], ["2", "ü", "y"]]

  clash = "a key in both UTF-8 and Latin-1, two rows of by_k have (k) = (ü), but differ in v"
  input = "k,v\nü,x\n~,y\nNA,z\n"
  expect lookup_rows(input, [0], []) fails Refusal { reason: "with {clash}" }
  expect lookup_rows(input, [0], ["NA"]) fails Refusal { reason: "with --null and {clash}" }
}

// The join accepts each of the changes that the tests below make to these.
fn customers() -> Files {
  lookups = [Lookup { key: [0], moved: [1] }, Lookup { key: [1], moved: [2] }]
  folders.planned("id,zip,city\n1,80,München\n2,90,Fürth\n", lookups)
}

fn changed(take files: Files, file: Str, before: [u8], after: [u8]) -> Files {
  files[file] = files[file].replace(before, after)
  files
}

fn renamed(file: Str) -> Files {
  var files = changed(customers(), "schema.json", "by_zip.csv", file.replace("\n", `\n`))
  files[file] = customers()["by_zip.csv"]
  files
}

test "what the join doesn't check in schema.json isn't believed" {
  (before, after) = each(
    (`"has_missing": false`, `"has_missing": true`),
    (`"referenced_by": "by_id.csv"`, `"referenced_by": "main.csv"`),
    (`"rows": 2`, `"rows": 1`),
  )
  files = changed(customers(), "schema.json", before, after)
  expect files != customers() and from_pieces(files).tables == from_pieces(customers()).tables
}

test "a row that was added is loaded, and counts toward a type everywhere" {
  made = from_pieces(changed(customers(), "by_id.csv", "2,90\n", "2,90\nx,\n,80\n"))
  expect made.tables[1].rows() == [["1", "80"], ["2", "90"], ["x", none], [none, "80"]]
  expect made.outline().contains("  id TEXT NOT NULL\n  PRIMARY KEY (row_number)\n")
  expect made.outline().contains("by_id\n  id TEXT\n  zip BIGINT\n  UNIQUE (id)\n")
}

test "a row that was added can't break a foreign key" {
  expect from_pieces(changed(customers(), "by_id.csv", "2,90\n", "2,90\n3,70\n")) fails Refusal {
    reason: "row 3 of by_id has a key that by_zip lacks",
  }
}

test "a row that was added in Latin-1 is loaded, and changes no other" {
  files = changed(customers(), "by_zip.csv", "90,", with_latin1("50,M~nster\n~,Ulm\n90,"))
  expect from_pieces(files).tables[2].rows()
    == [["80", "München"], ["50", "Münster"], ["ü", "Ulm"], ["90", "Fürth"]]
}

fn with_column(label: Str) -> Files {
  files = changed(customers(), "by_id.csv", "\n", ",more\n")
  changed(files, "schema.json", "\"zip\"\n      ]", "\"zip\", \"{label}\"]")
}

test "a column that was added is in its table, but not in the view" {
  made = from_pieces(with_column("CITY"))
  expect made.tables[1].fields.map(field => field.name) == ["id", "zip", "CITY_2"]
  expect made.view_columns == ["row_number", "id", "zip", "city"]
  expect from_pieces(with_column("city")) fails Refusal {
    reason: "by_zip.csv: a second column is called city",
  }
}

test "a row or a column that was added stays when a key is named" {
  files = changed(with_column("extra"), "by_id.csv", "2,90,more\n", "2,90,more\n3,80,2\n")
  expect from_pieces(files, ["2"]).tables[1].rows()
    == [["1", "80", "more"], [none, "90", "more"], ["3", "80", none]]
}

test "a key can't have one column twice" {
  expect from_pieces(folders.planned("a,b\n1,2\n", [
    Lookup { key: [0, 0], moved: [1] },
  ])) fails Refusal { reason: "by_a_a.csv: a second column is called a" }
}

test "a piece that was renamed doesn't take a name that's in use" {
  expect from_pieces(renamed("Original.csv")).tables[2].name == "Original_2"
  expect from_pieces(renamed("MAIN.txt")).tables[2].name == "MAIN_2"
  expect from_pieces(renamed("zip.codes.csv")).tables[2].name == "zip.codes"
  expect from_pieces(
    renamed(each("pg_class.csv", "SQLite_x.csv", "sqlite.csv", "a\nb.csv"))
  ) fails Refusal { .. }
}
