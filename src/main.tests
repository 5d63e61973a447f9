// These tests run the real main on a simulated machine.
import server/scenarios {
  CommandResult, check_all_or_nothing, check_concurrent, read_file, run_command, write_file,
}
import unix
import ./schema { KeyColumn, Schema }
import ./test_helpers/model
import ./test_helpers/pipeline
import ./test_helpers/wide { Export }

const orders = """
  order,customer,zip,city,item,currency
  1,Anna Huber,80331,München,pen,EUR
  2,Bernd Maier,90402,Nürnberg,ink,EUR
  3,Anna Huber,80331,München,ink,EUR
  4,Clara Wolf,80331,München,pen,EUR
  5,Bernd Maier,90402,Nürnberg,pen,EUR
  6,Anna Huber,80331,München,pen,EUR
  7,Doris Lang,80333,München,ink,EUR

  """

fn with_tool(scene: fn()) {
  scenarios.run(main, autostart: false, files: [("orders.csv", orders)], scene)
}

fn refusal(message: Str) -> CommandResult {
  CommandResult { exit_code: 1, stderr: "tablesplit: {message}\n" }
}

// Writes the file `in`, and splits it into the folder `pieces`.
fn run_split(input: [u8], options: Str = "") -> CommandResult {
  write_file("in", input)
  run_command("split in pieces {options}")
}

// The same, for a test that only needs the pieces.
fn write_pieces(input: [u8], options: Str = "") { expect run_split(input, options).exit_code == 0 }

fn saved(file: Str) -> Text {
  read_file("pieces/{file}") else panic("the split didn't save {file}")
}

test "analyze lists what it found" with scenarios {
  expected = """
    7 rows of 6 columns, separated by ','

    The best splits save 31 bytes
      zip -> city, currency

    Constant columns
      currency

    Unique keys, which determine every other column
      order

    Dependencies
      zip -> city  [3 keys]
      customer -> zip, city  [4 keys]

    Dependencies that a few rows spoil, and that no split uses
      city -> zip, but for 1 row
        line 8: München -> 80333, not 80331 as on line 2 and 3 more
      zip -> customer, but for 1 row
        line 5: 80331 -> Clara Wolf, not Anna Huber as on line 2 and 2 more

    """
  with_tool(() => expect run_command("analyze orders.csv") == CommandResult { stdout: expected })
}

test "the delimiter is guessed, unless it's given" with scenarios {
  with_tool(() => {
    write_file("prices", "item;price\npen;1,50\n")
    expect run_command("analyze prices").stdout == "1 row of 2 columns, separated by ';'\n"
    expect run_command("analyze prices -d tab --no-header").stdout
      .starts_with("2 rows of 1 column, separated by tabs\n")
    expect run_command("analyze prices -d ,")
      == refusal("line 2: expected 1 cell, but found 2 (with cells separated by ',')")
    expect run_command("analyze prices -d ab").exit_code == 2
  })
}

test "a file whose quotes are just characters needs --no-quotes" with scenarios {
  with_tool(() => {
    write_file("artists", "id\tname\n1\t\"Weird Al\" Yankovic\n")
    expect run_command("analyze artists") == refusal(
      "line 2: a cell goes on after its closing quote"
        + " (if this file doesn't quote its cells, use --no-quotes)"
    )
    expect run_command("analyze artists --no-quotes").stdout
      == "1 row of 2 columns, separated by tabs\n"
  })
}

test "a file that's missing or empty is refused" with scenarios {
  with_tool(() => {
    write_file("empty", "")
    expect run_command("analyze empty") == refusal("the file is empty")
    expect run_command("analyze nothing") == refusal(`"nothing": no such file or folder`)
  })
}

test "a pair of columns can be a key" with scenarios {
  with_tool(() => {
    write_file("prices", "shop,item,price\n1,a,5\n1,b,6\n2,a,6\n2,b,6\n1,a,5\n")
    expect run_command("analyze prices").stdout.contains("  (shop, item) -> price  [4 keys]\n")
    expect run_command("analyze prices --max-exceptions 0").stdout.contains("(shop, item) -> price")
    expect not run_command("analyze prices --no-pairs").stdout.contains("(")
  })
}

test "spoiling rows are listed by line, with missing and empty values told apart" with scenarios {
  with_tool(() => {
    write_file("in", "a,b\n1,\n2,\"x\ny\"\n1,\n1,\"\"\n3,p\n3,p\n3,q\n")
    expect not run_command("analyze in").stdout.contains("a -> b")
    expect run_command("analyze in --max-exceptions 2").stdout.ends_with("""
        a -> b, but for 2 rows
          line 6: 1 -> "", not (missing) as on line 2 and 1 more
          line 9: 3 -> q, not p as on line 7 and 1 more

      """)
  })
}

test "a column that's almost constant is listed once, and not under every key" with scenarios {
  with_tool(() => {
    write_file("in", "a,b\n1,x\n1,x\n2,x\n2,x\n3,x\n3,y\n")
    expect run_command("analyze in").stdout.ends_with(
      "uses\n  b is constant, but for 1 row\n    line 7: y, not x as on line 2 and 4 more\n"
    )
  })
}

test "split writes the tables, their description and the report" with scenarios {
  summary = """
    The best splits save 31 bytes

    file        rows  bytes  key  columns
    main.csv       7    187       order, customer, zip, item
    by_zip.csv     3     76  zip  city, currency

    The tables take 263 bytes, and the original 294.
    A few rows spoil 2 dependencies. See report.txt.

    """
  with_tool(() => {
    expect run_split(orders) == CommandResult { stdout: summary }
    expect saved("by_zip.csv")
      == "zip,city,currency\n80331,München,EUR\n90402,Nürnberg,EUR\n80333,München,EUR\n"
    expect saved("report.txt") == run_command("analyze in").stdout
    expect read_file("in") == orders
  })
}

test "split replaces nothing, and writes nothing for a damaged file" with scenarios {
  with_tool(() => {
    write_file("taken/main.csv", "mine")
    expect run_command("split orders.csv taken") == refusal(`"taken": it already exists`)
    expect run_command("split orders.csv orders.csv") == refusal(`"orders.csv": it already exists`)
    expect read_file("taken/main.csv") == "mine" and read_file("orders.csv") == orders
    expect run_split("a,b\n1\n").exit_code == 1
    expect run_split(orders).exit_code == 0
  })
}

test "whatever fails, the folder is whole or absent" with scenarios {
  set_time_limit(120s)
  with_tool(() => check_all_or_nothing("split orders.csv pieces"))
}

test "of two splits into one folder, one wins whole" with scenarios {
  with_tool(() => {
    write_file("other.csv", "a,b\n1,2\n")
    check_concurrent("split orders.csv pieces", "split other.csv pieces", reads: ["join pieces"])
  })
}

test "join prints the original, or saves it as a new file" with scenarios {
  with_tool(() => {
    write_pieces(orders)
    expect run_command("join pieces") == CommandResult { stdout: orders }
    expect run_command("join pieces -o again.csv") == CommandResult {}
    expect read_file("again.csv") == orders
    expect run_command("join pieces -o pieces/main.csv")
      == refusal(`"pieces/main.csv": it already exists`)
  })
}

test "join remembers the options that the file was split with" with scenarios {
  input = "1\t\"Weird Al\" Yankovic\r\n".repeat(3) + "\r\n"
  with_tool(() => {
    write_pieces(input, "--no-header --no-quotes")
    expect saved("by_column_1.tsv") == "1\t\"Weird Al\" Yankovic\n"
    expect run_command("join pieces") == CommandResult { stdout: input }
  })
}

test "a file with a header and no rows comes back too" with scenarios {
  with_tool(() => {
    expect run_split("a,b").stdout.starts_with("No split saves any space\n")
    expect run_command("join pieces") == CommandResult { stdout: "a,b" }
  })
}

test "join writes nothing from pieces that were changed" with scenarios {
  with_tool(() => {
    write_pieces(orders)
    write_file("pieces/by_zip.csv", "zip,city,currency\n80331,M,EUR\n90402,N,EUR\n80333,M,EUR\n")
    expect run_command(each("join pieces", "join pieces -o again.csv"))
      == refusal("schema.json: the pieces no longer join to a file with the original's checksum")
    expect read_file("again.csv") is none
  })
}

test "a description can't name a file outside its folder" with scenarios {
  with_tool(() => {
    write_pieces(orders)
    write_file("pieces/schema.json", saved("schema.json").replace("main.csv", "../in"))
    result = run_command("join pieces")
    expect result.exit_code == 1 and result.stdout == ""
    expect result.stderr.contains("a path in a folder can't have . or .. as a name")
  })
}

test "whatever fails, the rebuilt file is whole or absent" with scenarios {
  with_tool(() => {
    write_pieces(orders)
    check_all_or_nothing("join pieces -o again.csv")
  })
}

test "a key that only duplicate rows share doesn't list a long row's columns" with scenarios {
  with_tool(() => {
    write_file("in", "k,a,b,c,d,e,f\n1,0,0,0,0,0,0\n2,1,1,1,1,1,1\n3,1,1,1,1,1,1\n1,0,0,0,0,0,0\n")
    report = run_command("analyze in").stdout
    expect report.contains("  k -> every other column  [3 keys]\n")
    expect report.contains("  a -> b, c, d, e, f  [2 keys]\n")
  })
}

fn position_of(export: Export, name: Str) -> Size {
  export.columns().first_where(column => wide.heading(column) == name) else panic("no {name}")
}

// Checks the saved tables, and all that `described` says of them, against the file's own cells.
fn check_tables(export: Export, described: Schema) {
  kept = described.main.columns.map(name => position_of(export, name))
  expect saved(described.main.file) == export.part(kept, List.filled_by(export.rows.size, i => i))
  expect described.main.rows == export.rows.size
  var homes = Map.of(kept, column => (column, described.main.file))
  for lookup in described.lookups {
    key = lookup.key.map(part => position_of(export, part.column))
    moved = lookup.columns.map(name => position_of(export, name))
    groups = model.groups(export, key)
    expect saved(lookup.file) == export.part(key + moved, groups.map(group => group[0]))
    expect lookup.rows == groups.size
    expect lookup.key == key.map(column => KeyColumn {
      column: wide.heading(column),
      referenced_by: homes.get(column) else "no earlier table",
      has_missing: export.rows.any(cells => cells[column].value == 0),
    })

    for column in moved {
      expect groups.all(group => model.exceptions(export, group, column).is_empty())
      expect homes.put(column, lookup.file) is none
    }
  }

  expect homes.keys().sorted() == export.columns()
  expect described.original.columns == export.columns().map(wide.heading)
}

// Checks what the split printed against the files that it saved.
fn check_summary(export: Export, input: Str, described: Schema, summary: Str) {
  size = described.table_files().sum(file => saved(file).size)
  saving = export.text().size - size
  plan = pipeline.run(input).plan
  verdict = if not plan.is_best {
    "There were too many ways to split this to try them all. "
      + "The best that were found save {saving.with_noun("byte", "bytes")}"
  } else if saving == 0 {
    "No split saves any space"
  } else {
    "The best splits save {saving.with_noun("byte", "bytes")}"
  }

  var listed: List<(Text, Size, List<Text>, List<Text>)> = [
    (described.main.file, described.main.rows, [], described.main.columns),
  ]
  for lookup in described.lookups {
    listed.push((lookup.file, lookup.rows, lookup.key.map(part => part.column), lookup.columns))
  }

  var expected = "{verdict} file rows bytes key columns "
  for (file, rows, key, columns) in listed {
    bytes = saved(file).size.with_commas()
    expected += "{file} {rows} {bytes} {key.join(", ")} {columns.join(", ")} "
  }

  expected += "The tables take {size.with_commas()} bytes, "
  expected += "and the original {input.size.with_commas()}. "
  spoiled = model.study(export).sum(facts => facts.spoiled.size)
  if spoiled > 0 {
    expected += "A few rows spoil {spoiled.with_noun("dependency", "dependencies")}. "
    expected += "See report.txt."
  }

  expect summary.words().list() == expected.words().list()
  expect saved("report.txt").lines()[2] == verdict
}

test "the description and the summary are true of the tables" (seed: u64) with scenarios {
  set_time_limit(120s)
  export = wide.generate(seed, 10)
  input = "\u{feff}\r\n" + export.text() + "\r\n"
  with_tool(() => {
    result = run_split(input)
    expect result.exit_code == 0 and result.stderr == ""
    described = join.read_schema(saved("schema.json"))
    check_tables(export, described)
    check_summary(export, input, described, result.stdout)
    expect described.original.bytes == input.size
    expect run_command("join pieces") == CommandResult { stdout: input }
  })
}

// The name may be taken during the search, after `split` has seen that it's free.
test "the save itself refuses a name that's taken, even by an empty folder"
    with Fs, Disk, FileInfo, FileControl = system.FakeDisk.new(), Process = unix.FakeProcess.new() {
  io.make_folders("empty")
  io.make_folders("full")
  io.save("full/main.csv", "mine")
  io.save("file", "mine")
  var files = Files()
  files["main.csv"] = copy "theirs".bytes
  save_folder("free", files, "report")
  expect io.read_text("free/main.csv") == "theirs"
  expect save_folder("./{each("empty", "full", "file")}", files, "report") fails Failure { .. }
  expect io.list_names(".") == ["empty", "file", "free", "full"]
  expect io.list_names("empty").is_empty() and io.list_names("full") == ["main.csv"]
  expect io.read_text("full/main.csv") == "mine" and io.read_text("file") == "mine"
}

test "a repeated heading isn't given the name of a later column" with scenarios {
  with_tool(() => {
    write_pieces("a,a,a_2,town\n1,p,1,Fürth\n2,p,2,Fürth\n3,q,1,Ulm\n4,q,2,Ulm\n5,p,1,Fürth\n")
    report = run_command("analyze in").stdout
    expect report.contains("  a_3 -> town  [2 keys]\n") and not report.contains("  a_2 -> town")
    expect join.read_schema(saved("schema.json")).original.columns == ["a", "a_3", "a_2", "town"]
  })
}

test "without pairs, the report and the summary don't say that no split saves space"
    with scenarios {
  with_tool(() => {
    prices = "shop,item,price\n" + "1,a,5.00\n1,b,6.00\n2,a,6.00\n2,b,6.00\n".repeat(9)
    verdict = "Pairs of columns weren't tried. No split by one column saves any space"
    expect run_split(prices, "--no-pairs").stdout.lines()[0] == verdict
    expect saved("report.txt").lines()[2] == verdict
    expect run_command("analyze in").stdout.contains("\nThe best splits save 134 bytes\n")
    expect run_command("analyze orders.csv --no-pairs").stdout.lines()[2]
      == "Pairs of columns weren't tried. The best splits by one column save 31 bytes"
  })
}

// A file whose rows are numbered from 1 in its first column. `cells` is given that number less one.
fn numbered_file(header: Str, row_count: Size, cells: fn(Int) -> Text) -> Text {
  var text = "{header}\n"
  for row in 0..row_count { text += "{row + 1},{cells(row)}\n" }
  text
}

const spoiled_title = "\nDependencies that a few rows spoil, and that no split uses\n"

// The start of the report on a file of three columns, of which only the first determines any.
fn plain_report(row_count: Str, id: Str) -> Text {
  "{row_count} rows of 3 columns, separated by ','\n\nNo split saves any space\n\n"
    + "Unique keys, which determine every other column\n  {id}\n"
}

test "a misspelling is listed though only 90 customers in 910 come twice" with scenarios {
  input = numbered_file("order,customer,town", 1000, row => {
    if row == 999 { "C89,Twon89" } else { "C{row % 910},Town{row % 910 % 300}" }
  })

  listed = plain_report("1,000", "order") + spoiled_title + """
      customer -> town, but for 1 row
        line 1001: C89 -> Twon89, not Town89 as on line 91

    """
  summary = """
    No split saves any space

    file       rows   bytes  key  columns
    main.csv  1,000  16,253       order, customer, town

    The tables take 16,253 bytes, and the original 16,253.
    A few rows spoil 1 dependency. See report.txt.

    """
  with_tool(() => {
    expect run_split(input) == CommandResult { stdout: summary }
    expect saved("report.txt") == listed
    expect run_command("analyze in") == CommandResult { stdout: listed }
    expect run_command("analyze in --max-exceptions 0")
      == CommandResult { stdout: plain_report("1,000", "order") }
    expect run_command("join pieces") == CommandResult { stdout: input }
  })
}

test "five supporting rows list an exception, and four don't" with scenarios {
  with_tool(() => {
    support = each(4, 5)
    write_file("in", numbered_file("id,key,note", 100, row => {
      key = if row <= support or row == 6 { 0 } else if row is 7 | 8 { 1 } else { row }
      "K{key},{if row < 6 { `""` } else if row < 60 { "" } else { "a{row % 4}" }}"
    }))

    listed = spoiled_title + """
        key -> note, but for 1 row
          line 8: K0 -> (missing), not "" as on line 2 and 5 more

      """
    expected = plain_report("100", "id") + if support == 5 { listed } else { "" }
    expect run_command("analyze in") == CommandResult { stdout: expected }
  })
}

test "ten supporting rows list two exceptions, and nine don't" with scenarios {
  input = numbered_file("id,key,ten,nine,none", 200, row => match row {
    0..=9 => "K0,a,a,-"
    10 => "K0,-,-,a"
    11 | 12 => "K1,b,-,-"
    13 => "K1,-,b,b"
    else => "K{row}," + [3, 5, 7].map(n => if row % n < 2 { "-" } else { "v{row % n}" }).join(",")
  })

  expected = """
    200 rows of 5 columns, separated by ','

    Pairs of columns weren't tried. No split by one column saves any space

    Unique keys, which determine every other column
      id

    Dependencies that a few rows spoil, and that no split uses
      key -> ten, but for 2 rows
        line 12: K0 -> -, not a as on line 2 and 9 more
        line 15: K1 -> -, not b as on line 13 and 1 more

    """
  with_tool(() => {
    write_file("in", input)
    expect run_command("analyze in --no-pairs") == CommandResult { stdout: expected }
  })
}

test "the one wrong row of a closed shop is listed, though few shops are closed" with scenarios {
  input = numbered_file("sale,shop,closed", 2000, row => {
    "S{row / 10},{if row / 10 == 7 and row != 75 { "yes" } else { "no" }}"
  })

  listed = """
      closed is constant, but for 9 rows
        line 72: yes, not no as on line 2 and 1,990 more
        line 73: yes, not no as on line 2 and 1,990 more
        line 74: yes, not no as on line 2 and 1,990 more
        line 75: yes, not no as on line 2 and 1,990 more
        line 76: yes, not no as on line 2 and 1,990 more
        line 78: yes, not no as on line 2 and 1,990 more
        line 79: yes, not no as on line 2 and 1,990 more
        line 80: yes, not no as on line 2 and 1,990 more
        line 81: yes, not no as on line 2 and 1,990 more
      shop -> closed, but for 1 row
        line 77: S7 -> no, not yes as on line 72 and 8 more

    """
  with_tool(() => {
    expect run_split(input).stdout.contains("A few rows spoil 2 dependencies.")
    expect run_command("analyze in")
      == CommandResult { stdout: plain_report("2,000", "sale") + spoiled_title + listed }
  })
}

fn furniture_orders() -> Text {
  customers = [
    "C1,Anna O'Neill,80331,München (Altstadt-Lehel)",
    "C2,Bernd Huber,01067,Dresden (Innere Altstadt)",
    "C3,Clara Vogel,80331,München (Altstadt-Lehel)",
    "C4,Dieter Maier,01067,Dresden (Innere Altstadt)",
    "C5,Eva Schuster,80331,München (Altstadt-Lehel)",
  ]
  items = [
    `7,"Lamp, with a brass foot",19.90`,
    `8,"Desk, 120 by 60 cm",249.00`,
    `9,Folding chair in beech,35.50`,
  ]
  var text = "order,day,customer,name,zip,city,item,description,price\n"
  for row in List.filled_by(15, row => row) + [3] {
    text += "{1001 + row},2026-03-{(row + 1).zero_pad(2)},{customers[row % 5]},{items[row % 3]}\n"
  }

  text
}

test "sql saves the script that it would print as a new file, and outlines it" with scenarios {
  outline = """
    main
      row_number BIGINT NOT NULL
      order BIGINT NOT NULL
      day DATE NOT NULL
      customer TEXT NOT NULL
      item BIGINT NOT NULL
      PRIMARY KEY (row_number)
      FOREIGN KEY (customer) REFERENCES by_customer
      FOREIGN KEY (item) REFERENCES by_item
    by_customer
      customer TEXT NOT NULL
      name TEXT NOT NULL
      zip TEXT NOT NULL
      PRIMARY KEY (customer)
      FOREIGN KEY (zip) REFERENCES by_zip
    by_item
      item BIGINT NOT NULL
      description TEXT NOT NULL
      price NUMERIC NOT NULL
      PRIMARY KEY (item)
    by_zip
      zip TEXT NOT NULL
      city TEXT NOT NULL
      PRIMARY KEY (zip)

    """
  with_tool(() => {
    write_pieces(furniture_orders())
    expect run_command("sql pieces {each("--out", "-o")} load.sql")
      == CommandResult { stdout: outline }
    saved_script = read_file("load.sql") else panic("it was saved")
    expect saved_script.starts_with("BEGIN;\n") and saved_script.ends_with("\nCOMMIT;\n")
    expect run_command("sql pieces") == CommandResult { stdout: saved_script }
    write_file("load.sql", "mine")
    expect run_command("sql pieces --out load.sql") == refusal(`"load.sql": it already exists`)
    expect read_file("load.sql") == "mine"
  })
}

test "sql makes a key with a missing value UNIQUE" with scenarios {
  rows = "80331,München\n,no address given\n\"\",address withheld\n\"80331\",München\n"
  outline = """
    main
      row_number BIGINT NOT NULL
      zip TEXT
      PRIMARY KEY (row_number)
      FOREIGN KEY (zip) REFERENCES by_zip
    by_zip
      zip TEXT
      city TEXT NOT NULL
      UNIQUE (zip)

    """
  with_tool(() => {
    write_pieces("zip,city\n" + rows.repeat(3))
    expect run_command("sql pieces {each("--out", "-o")} load.sql")
      == CommandResult { stdout: outline }
  })
}

test "sql gives each column the first type that fits" with scenarios {
  lines: List<Text> = [
    `whole,too_big,mixed,digits_15,digits_16,two_ways,zero_led,minus_zero,plus,`
      + `exponent,bare_point,empty,day,no_day,nothing`,
    `9223372036854775807,9223372036854775808,"12",0.12345678901234,0.123456789012345,`
      + `1.5,01067,-0.0,+1,1e3,.5,"",2024-02-29,2023-02-29,`,
    `"0",1,-0.25,123456789012345,1,1.50,80331,1,2,2,2,2,"0001-01-01",2024-01-01,`,
    `-9223372036854775808,2,,3,3,3,90402,3,3,3,3,3,,2024-01-02,`,
  ]
  outline = """
    main
      row_number BIGINT NOT NULL
      whole BIGINT NOT NULL
      too_big TEXT NOT NULL
      mixed NUMERIC
      digits_15 NUMERIC NOT NULL
      digits_16 TEXT NOT NULL
      two_ways TEXT NOT NULL
      zero_led TEXT NOT NULL
      minus_zero TEXT NOT NULL
      plus TEXT NOT NULL
      exponent TEXT NOT NULL
      bare_point TEXT NOT NULL
      empty TEXT NOT NULL
      day DATE
      no_day TEXT NOT NULL
      nothing TEXT
      PRIMARY KEY (row_number)

    """
  with_tool(() => {
    write_pieces(lines.join("\n") + "\n")
    expect run_command("sql pieces {each("--out", "-o")} load.sql")
      == CommandResult { stdout: outline }
  })
}

test "sql renames just the columns that it has to" with scenarios {
  input = """
    Name,name,NAME_2,xmin,XMAX,Row_Number,select,"say ""hi""",,select
    a,b,c,1,2,3,d,e,f,g
    h,i,j,4,5,6,k,l,m,n

    """
  outline = """
    main
      row_number_2 BIGINT NOT NULL
      Name TEXT NOT NULL
      name_3 TEXT NOT NULL
      NAME_2 TEXT NOT NULL
      xmin_2 BIGINT NOT NULL
      XMAX BIGINT NOT NULL
      Row_Number BIGINT NOT NULL
      select TEXT NOT NULL
      say "hi" TEXT NOT NULL
      column_9 TEXT NOT NULL
      select_2 TEXT NOT NULL
      PRIMARY KEY (row_number_2)

    """
  with_tool(() => {
    write_pieces(input)
    expect run_command("sql pieces {each("--out", "-o")} load.sql")
      == CommandResult { stdout: outline }
  })
}

test "sql gives no foreign key to a pair that two tables reference" with scenarios {
  var input = "item,price,quantity,total,zone,carrier\n"
  for position, item in ["A", "B", "C", "D", "E", "F"] {
    price = 1000 + 1500 * (position / 2)
    for quantity in [1, 2, 4] {
      for zone in ["N", "S"] {
        carrier = if (quantity == 1) == (zone == "N") { "courier" } else { "freight train" }
        input += "{item},{price}.00,{quantity},{price * quantity}.00,{zone},by {carrier}\n"
      }
    }
  }

  outline = """
    main
      row_number BIGINT NOT NULL
      item TEXT NOT NULL
      quantity BIGINT NOT NULL
      zone TEXT NOT NULL
      PRIMARY KEY (row_number)
      FOREIGN KEY (item) REFERENCES by_item
      FOREIGN KEY (quantity, zone) REFERENCES by_quantity_zone
    by_item
      item TEXT NOT NULL
      price NUMERIC NOT NULL
      PRIMARY KEY (item)
    by_quantity_zone
      quantity BIGINT NOT NULL
      zone TEXT NOT NULL
      carrier TEXT NOT NULL
      PRIMARY KEY (quantity, zone)
    by_price_quantity
      price NUMERIC NOT NULL
      quantity BIGINT NOT NULL
      total NUMERIC NOT NULL
      PRIMARY KEY (price, quantity)

    """
  with_tool(() => {
    write_pieces(input)
    expect run_command("sql pieces {each("--out", "-o")} load.sql")
      == CommandResult { stdout: outline }
  })
}

// The outline of a file that isn't split.
fn main_outline(columns: [Str]) -> CommandResult {
  listed = columns.map(column => "  {column}\n").join("")
  CommandResult {
    stdout: "main\n  row_number BIGINT NOT NULL\n{listed}  PRIMARY KEY (row_number)\n",
  }
}

test "--null gives columns the types of their other values, if it matches" with scenarios {
  items = [
    `7,"Lamp, with a brass foot",19.90`,
    `8,"Desk, 120 by 60 cm",NA`,
    `9,Folding chair in beech,35.50`,
  ]
  var input = "order,day,item,description,price\n"
  for row, day in [1, 2, 0, 4, 4, 6, 7, 7, 9] {
    input += "{1001 + row},{if day == 0 { "NA" } else { "2026-03-0{day}" }},{items[row % 3]}\n"
  }

  (text, day_type, price_type) =
    each(("NA", "DATE", "NUMERIC"), ("N/A", "TEXT NOT NULL", "TEXT NOT NULL"))
  outline = """
    main
      row_number BIGINT NOT NULL
      order BIGINT NOT NULL
      day {day_type}
      item BIGINT NOT NULL
      PRIMARY KEY (row_number)
      FOREIGN KEY (item) REFERENCES by_item
    by_item
      item BIGINT NOT NULL
      description TEXT NOT NULL
      price {price_type}
      PRIMARY KEY (item)

    """
  with_tool(() => {
    write_pieces(input)
    expect run_command("sql pieces --null {text} --out load.sql")
      == CommandResult { stdout: outline }
    expect (read_file("load.sql") == run_command("sql pieces").stdout) == (text == "N/A")
    expect run_command("join pieces") == CommandResult { stdout: input }
  })
}

fn addresses(last_zip: Str) -> Text {
  places = [
    "80331,München (Altstadt-Lehel)",
    "NA,No address was given",
    "{last_zip},Köln (Altstadt-Nord)",
  ]
  "order,zip,city\n" + List.filled_by(9, row => "{1001 + row},{places[row % 3]}\n").join("")
}

test "--null makes a key UNIQUE" with scenarios {
  outline = """
    main
      row_number BIGINT NOT NULL
      order BIGINT NOT NULL
      zip BIGINT
      PRIMARY KEY (row_number)
      FOREIGN KEY (zip) REFERENCES by_zip
    by_zip
      zip BIGINT
      city TEXT NOT NULL
      UNIQUE (zip)

    """
  with_tool(() => {
    write_pieces(addresses("50667"))
    expect run_command("sql --null NA pieces --out load.sql") == CommandResult { stdout: outline }
  })
}

test "there's no script if --null would leave two rows with one key" with scenarios {
  with_tool(() => {
    write_pieces(addresses(""))
    expect run_command(each("sql pieces --null NA", "sql pieces --null NA -o load.sql"))
      == refusal("with --null, two rows of by_zip have (zip) = (NULL), but differ in city")
    expect read_file("load.sql") is none
  })
}

test "there's no script if two named codes have different labels" with scenarios {
  incomes = ["-998,refused to answer", "-999,was not asked at all", "1200,stated by the person"]
  input = "id,income,label\n" + List.filled_by(12, row => "{row + 1},{incomes[row % 3]}\n").join("")
  with_tool(() => {
    write_pieces(input)
    expect run_command("sql pieces --null -998 --null -999")
      == refusal("with --null, two rows of by_income have (income) = (NULL), but differ in label")
  })
}

test "--null leaves headings, quoted cells and other spellings alone" with scenarios {
  input = """
    NA,country,lower,spaced,blank,all,mixed
    1,"NA",na, NA,"",NA,NA
    2,"DE",5,6,7,NA,
    3,"FR",8,9,10,NA,4

    """
  with_tool(() => {
    write_pieces(input)
    expect run_command("sql pieces --null NA --out load.sql") == main_outline([
      "NA BIGINT NOT NULL",
      "country TEXT NOT NULL",
      "lower TEXT NOT NULL",
      "spaced TEXT NOT NULL",
      "blank TEXT NOT NULL",
      "all TEXT",
      "mixed BIGINT",
    ])
  })
}

test "--null may be repeated in any order, and its text may start with a dash" with scenarios {
  nulls = each("--null -999 --null -", "--null - --null -Inf --null -- --null=-999 --null -")
  with_tool(() => {
    write_pieces("station,depth,temperature,wind\n1,-,-999,-999.0\n2,12,3.5,4.5\n3,-999,-9999,7\n")
    expect run_command("sql pieces {nulls} --out load.sql") == main_outline([
      "station BIGINT NOT NULL",
      "depth BIGINT",
      "temperature NUMERIC",
      "wind NUMERIC NOT NULL",
    ])
  })
}

test "--null doesn't apply to row_number" with scenarios {
  with_tool(() => {
    write_pieces("n,share\n1,1\n2,1.0\n3,2.5\n")
    expect run_command("sql pieces --null 1 --out load.sql")
      == main_outline(["n BIGINT", "share NUMERIC"])
  })
}

test "after --no-quotes, --null counts no cell as quoted" with scenarios {
  with_tool(() => {
    write_pieces("a,b\n\"NA\",NA\n5,6\n", "--no-quotes")
    expect run_command(`sql pieces --null '"NA"' --out load.sql`)
      == main_outline(["a BIGINT", "b TEXT NOT NULL"])
  })
}

test "--null can't be empty, and is only for sql" with scenarios {
  with_tool(() => {
    write_pieces(orders)
    refused = run_command(
      each(
        "sql pieces --null ''",
        "sql pieces --null NA --null=",
        "join pieces --null NA",
        "analyze in --null NA",
        "split in more --null NA",
      )
    )
    expect refused.exit_code == 2 and refused.stdout == "" and refused.stderr.contains("--null")
  })
}

test "one cell in Latin-1 doesn't garble the others" with scenarios {
  input = concat(["city\nMünchen\nNürnberg\nN", [0xfc], "rnberg\nKöln\n"])
  with_tool(() => {
    write_pieces(input)
    rows = "(1,'München'),\n(2,'Nürnberg'),\n(3,'Nürnberg'),\n(4,'Köln')\n"
    expect run_command("sql pieces").stdout.contains(rows)
  })
}

test "sql refuses pieces just as join does" with scenarios {
  with_tool(() => {
    write_pieces(furniture_orders())
    (file, before, after, reason) = each(
      ("by_zip.csv", "Dresden", "Leipzig", "checksum"),
      ("by_zip.csv", "01067", "1067", "lacks the key"),
      ("main.csv", ",C2", "", "expected 4 cells"),
      ("schema.json", "by_item.csv", "../in", "can't have . or .."),
      ("schema.json", "lookups", "others", "lookups"),
    )
    write_file("pieces/{file}", saved(file).replace(before, after))
    refused = run_command(each("sql pieces", "sql pieces -o load.sql"))
    expect refused == run_command("join pieces") and read_file("load.sql") is none
    expect refused.exit_code == 1 and refused.stdout == "" and refused.stderr.contains(reason)
  })
}

test "sql prints and saves nothing if a database couldn't hold the pieces" with scenarios {
  with_tool(() => {
    write_pieces("id,note\n1,fine\n2,a\u{0}b\n")
    expect run_command(each("sql pieces", "sql pieces -o load.sql"))
      == refusal("the column note has a NUL byte, which PostgreSQL can't hold")
    expect read_file("load.sql") is none
  })
}

test "whatever fails, the script is whole or absent" with scenarios {
  with_tool(() => {
    write_pieces(orders)
    check_all_or_nothing("sql pieces -o load.sql")
  })
}

fn expect_report(lines: [Text], expected: Str) {
  with_tool(() => {
    write_file("in", lines.join("\n") + "\n")
    expect run_command("analyze in") == CommandResult { stdout: expected }
  })
}

fn people() -> List<Text> {
  facts = [
    "DE,2025,9189948,6330159,9036998",
    "IT,2024,2495477,6330159,5568605",
    "FR,2026,3840213,6678731,4021917",
    "DE,2026,5597553,5882549,8886647",
    "FR,2024,7774462,3457968,2888449",
    "IT,2025,9643267,9435995,7062048",
    "FR,2025,7325022,9921315,4009769",
    "DE,2024,3840213,9760967,8609138",
    "IT,2026,2058789,6967635,4009769",
  ]
  var lines: List<Text> = ["id,country,year,gdp,births,deaths"]
  for row, digit in "012034546344556728881177230736156820".bytes {
    lines.push("{row + 1},{facts[digit - '0']}")
  }

  lines
}

test "every pair that identifies a country's year is listed" with scenarios {
  expect_report(people(), """
    36 rows of 6 columns, separated by ','

    The best splits save 563 bytes
      (country, year) -> gdp, births, deaths

    Unique keys, which determine every other column
      id

    Dependencies
      (country, year) -> gdp, births, deaths  [9 keys]
      (country, gdp) -> year, births, deaths  [9 keys]
      (country, births) -> year, gdp, deaths  [9 keys]
      (country, deaths) -> year, gdp, births  [9 keys]
      (year, gdp) -> country, births, deaths  [9 keys]
      (year, births) -> country, gdp, deaths  [9 keys]
      (year, deaths) -> country, gdp, births  [9 keys]
      (gdp, births) -> country, year, deaths  [9 keys]
      (gdp, deaths) -> country, year, births  [9 keys]
      (births, deaths) -> country, year, gdp  [9 keys]

    """)
}

test "one slip in a year's figures is listed under each such pair" with scenarios {
  var lines = people()
  lines[36] = "36,DE,2025,9189948,6330159,1"
  expect_report(lines, """
    36 rows of 6 columns, separated by ','

    The best splits save 427 bytes
      (country, deaths) -> year, gdp, births

    Unique keys, which determine every other column
      id

    Dependencies
      (country, year) -> gdp, births  [9 keys]
      (country, gdp) -> year, births  [9 keys]
      (country, births) -> year, gdp  [9 keys]
      (year, gdp) -> country, births  [9 keys]
      (year, births) -> country, gdp  [9 keys]
      (gdp, births) -> country, year  [9 keys]
      (country, deaths) -> year, gdp, births  [10 keys]
      (year, deaths) -> country, gdp, births  [10 keys]
      (gdp, deaths) -> country, year, births  [10 keys]
      (births, deaths) -> country, year, gdp  [10 keys]

    Dependencies that a few rows spoil, and that no split uses
      (country, year) -> deaths, but for 1 row
        line 37: (DE, 2025) -> 1, not 9036998 as on line 2 and 2 more
      (country, gdp) -> deaths, but for 1 row
        line 37: (DE, 9189948) -> 1, not 9036998 as on line 2 and 2 more
      (country, births) -> deaths, but for 1 row
        line 37: (DE, 6330159) -> 1, not 9036998 as on line 2 and 2 more
      (year, gdp) -> deaths, but for 1 row
        line 37: (2025, 9189948) -> 1, not 9036998 as on line 2 and 2 more
      (year, births) -> deaths, but for 1 row
        line 37: (2025, 6330159) -> 1, not 9036998 as on line 2 and 2 more
      (gdp, births) -> deaths, but for 1 row
        line 37: (9189948, 6330159) -> 1, not 9036998 as on line 2 and 2 more

    """)
}

test "questions that only the last rows answer are searched, in either order" with scenarios {
  var rows = List<Text>()
  ages = "223325222431342231335515313334324421313415434514125212435353415331412355323351333212"
  for age in ages.chars { rows.push("{age},,,,") }
  answers = """
    3,3,3,6,3 4,3,3,6,3 2,1,2,3,2 1,2,2,4,2 1,3,3,6,3 5,2,1,3,2 5,1,1,2,1 4,1,2,3,2 1,1,2,3,2
    2,1,1,2,1 5,2,1,3,2 3,2,3,5,3 3,1,3,4,3 4,2,2,4,2 4,2,3,5,3 2,3,1,4,3 1,1,1,2,1 1,3,2,5,3
    4,1,1,2,1 3,3,2,5,3 2,3,3,6,3 2,2,1,3,2 5,2,2,4,2 2,3,1,4,3 4,1,3,4,3 1,2,1,3,2 2,2,3,5,3
    4,2,3,5,3 3,1,3,4,3 2,3,2,5,3 1,3,1,4,3 4,1,3,4,3 3,1,2,3,2 2,3,1,4,3 4,2,2,4,2 5,3,2,5,9
    """
  for row in answers.words() { rows.push(row) }

  (is_reversed, line, usual) = each((false, 121, 103), (true, 2, 8))
  if is_reversed { rows.reverse() }
  rows.insert(0, "age,q1,q2,sum,max")
  expect_report(rows, """
    120 rows of 5 columns, separated by ','

    The best splits save 93 bytes
      (q1, q2) -> sum

    Dependencies
      (q1, q2) -> sum  [10 keys]
      (q1, sum) -> q2  [10 keys]
      (q2, sum) -> q1  [10 keys]

    Dependencies that a few rows spoil, and that no split uses
      (q1, q2) -> max, but for 1 row
        line {line}: (3, 2) -> 9, not 3 as on line {usual} and 2 more
      (q1, sum) -> max, but for 1 row
        line {line}: (3, 5) -> 9, not 3 as on line {usual} and 2 more
      (q2, sum) -> max, but for 1 row
        line {line}: (2, 5) -> 9, not 3 as on line {usual} and 2 more

    """)
}

test "rare flags can fix one another" with scenarios {
  var lines = List.filled_by(121, id => "{id},0,0,0,0")
  lines[0] = "id,a,b,either,c"
  for id in [52, 91, 119] { lines[id] = "{id},1,0,1,0" }
  for id in [71, 120] { lines[id] = "{id},0,1,1,0" }
  for (id, flags) in [(11, "1,0,1,1"), (31, "0,1,1,1"), (51, "1,1,1,0"), (101, "0,0,0,1")] {
    lines[id] = "{id},{flags}"
  }

  expect_report(lines, """
    120 rows of 5 columns, separated by ','

    The best splits save 212 bytes
      (a, b) -> either

    Unique keys, which determine every other column
      id

    Dependencies
      (a, b) -> either  [4 keys]

    Dependencies that a few rows spoil, and that no split uses
      (a, either) -> b, but for 1 row
        line 52: (1, 1) -> 1, not 0 as on line 12 and 3 more
      (b, either) -> a, but for 1 row
        line 52: (1, 1) -> 1, not 0 as on line 32 and 2 more

    """)
}

fn measured_twice() -> List<Text> {
  rows = """
    m1,m2,m3,m4 481969,450580,643308,248749 655053,274244,308302,977259
    479614,995331,600421,396598 825012,182666,854645,803445 865831,536871,280173,746741
    918278,709060,641542,797886 541232,417368,754035,680080 912336,767803,383855,855409
    128963,305100,267796,714935 562493,754386,781697,289522 329678,895866,819278,289302
    761510,853362,143895,594493 761510,853362,143895,594493
    """
  rows.words().map(row => "{row}")
}

test "a duplicate row makes each unique column a dependency" with scenarios {
  expect_report(measured_twice(), """
    13 rows of 4 columns, separated by ','

    No split saves any space

    Dependencies
      m1 -> m2, m3, m4  [12 keys]
      m2 -> m1, m3, m4  [12 keys]
      m3 -> m1, m2, m4  [12 keys]
      m4 -> m1, m2, m3  [12 keys]

    """)
}

test "a row that's nearly a duplicate takes some of those away" with scenarios {
  expect_report(measured_twice() + ["761510,853362,143895,5"], """
    14 rows of 4 columns, separated by ','

    No split saves any space

    Dependencies
      m1 -> m2, m3  [12 keys]
      m2 -> m1, m3  [12 keys]
      m3 -> m1, m2  [12 keys]
      m4 -> m1, m2, m3  [13 keys]

    """)
}

// A German export with a byte-order mark, two kinds of line ending, a blank line and a duplicate.
fn receipts() -> Text {
  from_windows = """
    beleg;kunde;land;name
    101;K1;NA;keine Angabe gemacht
    102;K2;DE;"Deutschland; Bund"
    103;K3;;keine Angabe gemacht
    104;K4;"FR";Frankreich (Republik)
    105;K5;DE;"Deutschland; Bund"
    106;K6;"";leer gelassen vom Kunden
    107;K7;FR;Frankreich (Republik)
    108;K8;NA;keine Angabe gemacht
    109;K2;DE;"Deutschland; Bund"
    110;K4;"FR";Frankreich (Republik)
    """
  appended = """
    111;K1;NA;keine Angabe gemacht
    112;K3;;keine Angabe gemacht
    113;K6;"";leer gelassen vom Kunden
    114;K8;NA;keine Angabe gemacht
    115;K5;DE;"Deutschland; Bund"
    116;K7;FR;Frankreich (Republik)
    117;K1;NA;keine Angabe gemacht
    118;K2;DE;"Deutschland; Bund"
    119;K6;"";leer gelassen vom Kunden
    119;K6;"";leer gelassen vom Kunden
    """
  "\u{feff}" + from_windows.replace("\n", "\r\n") + "\r\n\r\n" + appended
}

test "an untidy export is split along a chain of keys, but only once" with scenarios {
  summary = """
    The best splits save 312 bytes

    file          rows  bytes  key    columns
    main.csv        20    152         beleg, kunde
    by_kunde.csv     8     59  kunde  land
    by_land.csv      5    134  land   name

    The tables take 345 bytes, and the original 672.

    """
  with_tool(() => {
    expect run_split(receipts()) == CommandResult { stdout: summary }
    expect run_split(receipts()) == refusal(`"pieces": it already exists`)
  })
}

test "an untidy export comes back as it was" with scenarios {
  with_tool(() => {
    write_pieces(receipts())
    expect run_command("join pieces") == CommandResult { stdout: receipts() }
  })
}

const receipts_script: Str = embed "golden/receipts.sql"

test "the whole script of an untidy export, whose keys NA and missing become one" with scenarios {
  with_tool(() => {
    write_pieces(receipts())
    expect run_command("sql pieces --null NA") == CommandResult { stdout: receipts_script }
  })
}

test "with no header, columns are named by their numbers, and line 1 is a row" with scenarios {
  input = """
    1\tEUR\tA\tNena\tDE
    2\tEUR\tA\tKraftwerk\tDE
    3\tEUR\tA\t"Weird Al" Yankovic\tUS
    4\tEUR\tA\tNena\tDE
    5\tEUR\tB\tKraftwerk\tDE
    6\tEUR\tA\t"Weird Al" Yankovic\tUS
    7\tEUR\tA\tNena\tDE
    8\tEUR\tA\tKraftwerk\tDE
    9\tEUR\tA\t"Weird Al" Yankovic\tUS

    """
  expected = """
    9 rows of 5 columns, separated by tabs

    The best splits save 24 bytes
      column_3 -> column_2

    Constant columns
      column_2

    Unique keys, which determine every other column
      column_1

    Dependencies
      column_4 -> column_5  [3 keys]

    Dependencies that a few rows spoil, and that no split uses
      column_3 is constant, but for 1 row
        line 5: B, not A as on line 1 and 7 more

    """
  with_tool(() => {
    write_file("in", input)
    expect run_command("analyze in --no-header --no-quotes -d tab")
      == CommandResult { stdout: expected }
  })
}

test "a short row is refused by its line, counting every kind of line break" with scenarios {
  with_tool(() => {
    expect run_split("id,note,town\r\n1,\"two\nlines\",Ulm\r2,plain,Hof\n\n3,Bonn\n", "-d ,")
      == refusal("line 6: expected 3 cells, but found 2 (with cells separated by ',')")
  })
}

// A pair fixes 28 of its columns, but for one slip. It's wide enough for the search's shortcuts.
const wide_file: Str = embed "golden/wide.csv"

test "a pair, its one slip and a rare flag are found among 32 columns" with scenarios {
  fixed = List.filled_by(28, at => "c{at + 2}").filter(name => name != "c5").join(", ")
  expect_report(wide_file.lines().map(line => "{line}"), """
    300 rows of 32 columns, separated by ','

    The best splits save 14,802 bytes
      (c0, c1) -> {fixed}

    Dependencies
      (c0, c1) -> {fixed}  [24 keys]

    Dependencies that a few rows spoil, and that no split uses
      c31 is constant, but for 3 rows
        line 9: 1, not 0 as on line 2 and 296 more
        line 142: 1, not 0 as on line 2 and 296 more
        line 301: 1, not 0 as on line 2 and 296 more
      (c0, c1) -> c5, but for 1 row
        line 252: (W, 4) -> 9, not 2 as on line 37 and 10 more

    """)
}
