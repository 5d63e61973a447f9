import server/scenarios {
  CommandResult, check_all_or_nothing, check_concurrent, read_file, run_command, write_file,
}
import ../join
import ../main { orders, receipts, refusal, run_split, saved, with_tool, write_pieces }
import ../schema { KeyColumn, Schema }
import ../test_helpers/model
import ../test_helpers/pipeline
import ../test_helpers/wide { Export }

fn position_of(export: Export, name: Str) -> Size {
  export.columns().first_where(column => wide.heading(column) == name) else panic("no {name}")
}

// Checks the saved tables, and all that `described` says of them, against the file's own cells.
fn check_tables(export: Export, described: Schema) {
  kept = described.main.columns.map(name => position_of(export, name))
  expect saved(described.main.file) == export.part(kept, List.filled_by(export.rows.size, i => i))
  expect described.main.rows == export.rows.size
  var homes = Map.of(kept, column => (column, described.main.file))
  for lookup in described.lookups {
    key = lookup.key.map(part => position_of(export, part.column))
    moved = lookup.columns.map(name => position_of(export, name))
    groups = model.groups(export, key)
    expect saved(lookup.file) == export.part(key + moved, groups.map(group => group[0]))
    expect lookup.rows == groups.size
    expect lookup.key == key.map(column => KeyColumn {
      column: wide.heading(column),
      referenced_by: homes.get(column) else "no earlier table",
      has_missing: export.rows.any(cells => cells[column].value == 0),
    })

    for column in moved {
      expect groups.all(group => model.exceptions(export, group, column).is_empty())
      expect homes.put(column, lookup.file) is none
    }
  }

  expect homes.keys().sorted() == export.columns()
  expect described.original.columns == export.columns().map(wide.heading)
}

// Checks what the split printed against the files that it saved.
fn check_summary(export: Export, input: Str, described: Schema, summary: Str) {
  size = described.table_files().sum(file => saved(file).size)
  saving = export.text().size - size
  plan = pipeline.run(input).plan
  verdict = if not plan.is_best {
    "There were too many ways to split this to try them all. "
      + "The best that were found save {saving.with_noun("byte", "bytes")}"
  } else if saving == 0 {
    "No split saves any space"
  } else {
    "The best splits save {saving.with_noun("byte", "bytes")}"
  }

  var listed: List<(Text, Size, List<Text>, List<Text>)> = [
    (described.main.file, described.main.rows, [], described.main.columns),
  ]
  for lookup in described.lookups {
    listed.push((lookup.file, lookup.rows, lookup.key.map(part => part.column), lookup.columns))
  }

  var expected = "{verdict} file rows bytes key columns "
  for (file, rows, key, columns) in listed {
    bytes = saved(file).size.with_commas()
    expected += "{file} {rows} {bytes} {key.join(", ")} {columns.join(", ")} "
  }

  expected += "The tables take {size.with_commas()} bytes, "
  expected += "and the original {input.size.with_commas()}. "
  spoiled = model.study(export).sum(facts => facts.spoiled.size)
  if spoiled > 0 {
    expected += "A few rows spoil {spoiled.with_noun("dependency", "dependencies")}. "
    expected += "See report.txt."
  }

  expect summary.words().list() == expected.words().list()
  expect saved("report.txt").lines()[2] == verdict
}

// What's saved and printed

test "split writes the tables, their description and the report" with scenarios {
  summary = """
    The best splits save 31 bytes

    file        rows  bytes  key  columns
    main.csv       7    187       order, customer, zip, item
    by_zip.csv     3     76  zip  city, currency

    The tables take 263 bytes, and the original 294.
    A few rows spoil 2 dependencies. See report.txt.

    """
  with_tool(() => {
    expect run_split(orders) == CommandResult { stdout: summary }
    expect saved("by_zip.csv")
      == "zip,city,currency\n80331,München,EUR\n90402,Nürnberg,EUR\n80333,München,EUR\n"
    expect saved("report.txt") == run_command("analyze in").stdout
    expect read_file("in") == orders
  })
}

test "an untidy export is split along a chain of keys, but only once" with scenarios {
  summary = """
    The best splits save 312 bytes

    file          rows  bytes  key    columns
    main.csv        20    152         beleg, kunde
    by_kunde.csv     8     59  kunde  land
    by_land.csv      5    134  land   name

    The tables take 345 bytes, and the original 672.

    """
  with_tool(() => {
    expect run_split(receipts()) == CommandResult { stdout: summary }
    expect run_split(receipts()) == refusal(`"pieces": it already exists`)
  })
}

test "the description and the summary are true of the tables" (seed: u64) with scenarios {
  set_time_limit(120s)
  export = wide.generate(seed, 10)
  input = "\u{feff}\r\n" + export.text() + "\r\n"
  with_tool(() => {
    result = run_split(input)
    expect result.exit_code == 0 and result.stderr == ""
    described = join.read_schema(saved("schema.json"))
    check_tables(export, described)
    check_summary(export, input, described, result.stdout)
    expect described.original.bytes == input.size
    expect run_command("join pieces") == CommandResult { stdout: input }
  })
}

test "a repeated heading isn't given the name of a later column" with scenarios {
  with_tool(() => {
    write_pieces("a,a,a_2,town\n1,p,1,Fürth\n2,p,2,Fürth\n3,q,1,Ulm\n4,q,2,Ulm\n5,p,1,Fürth\n")
    report = run_command("analyze in").stdout
    expect report.contains("  a_3 -> town  [2 keys]\n") and not report.contains("  a_2 -> town")
    expect join.read_schema(saved("schema.json")).original.columns == ["a", "a_3", "a_2", "town"]
  })
}

test "without pairs, the report and the summary don't say that no split saves space"
    with scenarios {
  with_tool(() => {
    prices = "shop,item,price\n" + "1,a,5.00\n1,b,6.00\n2,a,6.00\n2,b,6.00\n".repeat(9)
    verdict = "Pairs of columns weren't tried. No split by one column saves any space"
    expect run_split(prices, "--no-pairs").stdout.lines()[0] == verdict
    expect saved("report.txt").lines()[2] == verdict
    expect run_command("analyze in").stdout.contains("\nThe best splits save 134 bytes\n")
    expect run_command("analyze orders.csv --no-pairs").stdout.lines()[2]
      == "Pairs of columns weren't tried. The best splits by one column save 31 bytes"
  })
}

// Refusals and failures

test "split replaces nothing, and writes nothing for a damaged file" with scenarios {
  with_tool(() => {
    write_file("taken/main.csv", "mine")
    expect run_command("split orders.csv taken") == refusal(`"taken": it already exists`)
    expect run_command("split orders.csv orders.csv") == refusal(`"orders.csv": it already exists`)
    expect read_file("taken/main.csv") == "mine" and read_file("orders.csv") == orders
    expect run_split("a,b\n1\n").exit_code == 1
    expect run_split(orders).exit_code == 0
  })
}

test "a short row is refused by its line, counting every kind of line break" with scenarios {
  with_tool(() => {
    expect run_split("id,note,town\r\n1,\"two\nlines\",Ulm\r2,plain,Hof\n\n3,Bonn\n", "-d ,")
      == refusal("line 6: expected 3 cells, but found 2 (with cells separated by ',')")
  })
}

test "whatever fails, the folder is whole or absent" with scenarios {
  set_time_limit(120s)
  with_tool(() => check_all_or_nothing("split orders.csv pieces"))
}

test "of two splits into one folder, one wins whole" with scenarios {
  with_tool(() => {
    write_file("other.csv", "a,b\n1,2\n")
    check_concurrent("split orders.csv pieces", "split other.csv pieces", reads: ["join pieces"])
  })
}
