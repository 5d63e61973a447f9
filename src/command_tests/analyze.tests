import server/scenarios { CommandResult, run_command, write_file }
import ../main { refusal, run_split, saved, with_tool }

fn expect_report(lines: [Text], expected: Str) {
  with_tool(() => {
    write_file("in", lines.join("\n") + "\n")
    expect run_command("analyze in") == CommandResult { stdout: expected }
  })
}

// A file whose rows are numbered from 1 in its first column. `cells` is given that number less one.
fn numbered_file(header: Str, row_count: Size, cells: fn(Int) -> Text) -> Text {
  var text = "{header}\n"
  for row in 0..row_count { text += "{row + 1},{cells(row)}\n" }
  text
}

const spoiled_title = "\nDependencies that a few rows spoil, and that no split uses\n"

// The start of the report on a file of three columns, of which only the first determines any.
fn plain_report(row_count: Str, id: Str) -> Text {
  "{row_count} rows of 3 columns, separated by ','\n\nNo split saves any space\n\n"
    + "Unique keys, which determine every other column\n  {id}\n"
}

fn people() -> List<Text> {
  facts = [
    "DE,2025,9189948,6330159,9036998",
    "IT,2024,2495477,6330159,5568605",
    "FR,2026,3840213,6678731,4021917",
    "DE,2026,5597553,5882549,8886647",
    "FR,2024,7774462,3457968,2888449",
    "IT,2025,9643267,9435995,7062048",
    "FR,2025,7325022,9921315,4009769",
    "DE,2024,3840213,9760967,8609138",
    "IT,2026,2058789,6967635,4009769",
  ]
  var lines: List<Text> = ["id,country,year,gdp,births,deaths"]
  for row, digit in "012034546344556728881177230736156820".bytes {
    lines.push("{row + 1},{facts[digit - '0']}")
  }

  lines
}

fn measured_twice() -> List<Text> {
  rows = """
    m1,m2,m3,m4 481969,450580,643308,248749 655053,274244,308302,977259
    479614,995331,600421,396598 825012,182666,854645,803445 865831,536871,280173,746741
    918278,709060,641542,797886 541232,417368,754035,680080 912336,767803,383855,855409
    128963,305100,267796,714935 562493,754386,781697,289522 329678,895866,819278,289302
    761510,853362,143895,594493 761510,853362,143895,594493
    """
  rows.words().map(row => "{row}")
}

// A pair fixes 28 of its columns, but for one slip. It's wide enough for the search's shortcuts.
const wide_file: Str = embed "golden/wide.csv"

// Reading the file

test "the delimiter is guessed, unless it's given" with scenarios {
  with_tool(() => {
    write_file("prices", "item;price\npen;1,50\n")
    expect run_command("analyze prices").stdout == "1 row of 2 columns, separated by ';'\n"
    expect run_command("analyze prices -d tab --no-header").stdout
      .starts_with("2 rows of 1 column, separated by tabs\n")
    expect run_command("analyze prices -d ,")
      == refusal("line 2: expected 1 cell, but found 2 (with cells separated by ',')")
    expect run_command("analyze prices -d ab").exit_code == 2
  })
}

test "a file whose quotes are just characters needs --no-quotes" with scenarios {
  with_tool(() => {
    write_file("artists", "id\tname\n1\t\"Weird Al\" Yankovic\n")
    expect run_command("analyze artists") == refusal(
      "line 2: a cell goes on after its closing quote"
        + " (if this file doesn't quote its cells, use --no-quotes)"
    )
    expect run_command("analyze artists --no-quotes").stdout
      == "1 row of 2 columns, separated by tabs\n"
  })
}

test "with no header, columns are named by their numbers, and line 1 is a row" with scenarios {
  input = """
    1\tEUR\tA\tNena\tDE
    2\tEUR\tA\tKraftwerk\tDE
    3\tEUR\tA\t"Weird Al" Yankovic\tUS
    4\tEUR\tA\tNena\tDE
    5\tEUR\tB\tKraftwerk\tDE
    6\tEUR\tA\t"Weird Al" Yankovic\tUS
    7\tEUR\tA\tNena\tDE
    8\tEUR\tA\tKraftwerk\tDE
    9\tEUR\tA\t"Weird Al" Yankovic\tUS

    """
  expected = """
    9 rows of 5 columns, separated by tabs

    The best splits save 24 bytes
      column_3 -> column_2

    Constant columns
      column_2

    Unique keys, which determine every other column
      column_1

    Dependencies
      column_4 -> column_5  [3 keys]

    Dependencies that a few rows spoil, and that no split uses
      column_3 is constant, but for 1 row
        line 5: B, not A as on line 1 and 7 more

    """
  with_tool(() => {
    write_file("in", input)
    expect run_command("analyze in --no-header --no-quotes -d tab")
      == CommandResult { stdout: expected }
  })
}

test "a file that's missing or empty is refused" with scenarios {
  with_tool(() => {
    write_file("empty", "")
    expect run_command("analyze empty") == refusal("the file is empty")
    expect run_command("analyze nothing") == refusal(`"nothing": no such file or folder`)
  })
}

// Dependencies that hold

test "analyze lists what it found" with scenarios {
  expected = """
    7 rows of 6 columns, separated by ','

    The best splits save 31 bytes
      zip -> city, currency

    Constant columns
      currency

    Unique keys, which determine every other column
      order

    Dependencies
      zip -> city  [3 keys]
      customer -> zip, city  [4 keys]

    Dependencies that a few rows spoil, and that no split uses
      city -> zip, but for 1 row
        line 8: München -> 80333, not 80331 as on line 2 and 3 more
      zip -> customer, but for 1 row
        line 5: 80331 -> Clara Wolf, not Anna Huber as on line 2 and 2 more

    """
  with_tool(() => expect run_command("analyze orders.csv") == CommandResult { stdout: expected })
}

test "a pair of columns can be a key" with scenarios {
  with_tool(() => {
    write_file("prices", "shop,item,price\n1,a,5\n1,b,6\n2,a,6\n2,b,6\n1,a,5\n")
    expect run_command("analyze prices").stdout.contains("  (shop, item) -> price  [4 keys]\n")
    expect run_command("analyze prices --max-exceptions 0").stdout.contains("(shop, item) -> price")
    expect not run_command("analyze prices --no-pairs").stdout.contains("(")
  })
}

test "every pair that identifies a country's year is listed" with scenarios {
  expect_report(people(), """
    36 rows of 6 columns, separated by ','

    The best splits save 563 bytes
      (country, year) -> gdp, births, deaths

    Unique keys, which determine every other column
      id

    Dependencies
      (country, year) -> gdp, births, deaths  [9 keys]
      (country, gdp) -> year, births, deaths  [9 keys]
      (country, births) -> year, gdp, deaths  [9 keys]
      (country, deaths) -> year, gdp, births  [9 keys]
      (year, gdp) -> country, births, deaths  [9 keys]
      (year, births) -> country, gdp, deaths  [9 keys]
      (year, deaths) -> country, gdp, births  [9 keys]
      (gdp, births) -> country, year, deaths  [9 keys]
      (gdp, deaths) -> country, year, births  [9 keys]
      (births, deaths) -> country, year, gdp  [9 keys]

    """)
}

test "rare flags can fix one another" with scenarios {
  var lines = List.filled_by(121, id => "{id},0,0,0,0")
  lines[0] = "id,a,b,either,c"
  for id in [52, 91, 119] { lines[id] = "{id},1,0,1,0" }
  for id in [71, 120] { lines[id] = "{id},0,1,1,0" }
  for (id, flags) in [(11, "1,0,1,1"), (31, "0,1,1,1"), (51, "1,1,1,0"), (101, "0,0,0,1")] {
    lines[id] = "{id},{flags}"
  }

  expect_report(lines, """
    120 rows of 5 columns, separated by ','

    The best splits save 212 bytes
      (a, b) -> either

    Unique keys, which determine every other column
      id

    Dependencies
      (a, b) -> either  [4 keys]

    Dependencies that a few rows spoil, and that no split uses
      (a, either) -> b, but for 1 row
        line 52: (1, 1) -> 1, not 0 as on line 12 and 3 more
      (b, either) -> a, but for 1 row
        line 52: (1, 1) -> 1, not 0 as on line 32 and 2 more

    """)
}

test "a key that only duplicate rows share doesn't list a long row's columns" with scenarios {
  with_tool(() => {
    write_file("in", "k,a,b,c,d,e,f\n1,0,0,0,0,0,0\n2,1,1,1,1,1,1\n3,1,1,1,1,1,1\n1,0,0,0,0,0,0\n")
    report = run_command("analyze in").stdout
    expect report.contains("  k -> every other column  [3 keys]\n")
    expect report.contains("  a -> b, c, d, e, f  [2 keys]\n")
  })
}

test "a duplicate row makes each unique column a dependency" with scenarios {
  expect_report(measured_twice(), """
    13 rows of 4 columns, separated by ','

    No split saves any space

    Dependencies
      m1 -> m2, m3, m4  [12 keys]
      m2 -> m1, m3, m4  [12 keys]
      m3 -> m1, m2, m4  [12 keys]
      m4 -> m1, m2, m3  [12 keys]

    """)
}

test "a row that's nearly a duplicate takes some of those away" with scenarios {
  expect_report(measured_twice() + ["761510,853362,143895,5"], """
    14 rows of 4 columns, separated by ','

    No split saves any space

    Dependencies
      m1 -> m2, m3  [12 keys]
      m2 -> m1, m3  [12 keys]
      m3 -> m1, m2  [12 keys]
      m4 -> m1, m2, m3  [13 keys]

    """)
}

// Dependencies that a few rows spoil

test "spoiling rows are listed by line, with missing and empty values told apart" with scenarios {
  with_tool(() => {
    write_file("in", "a,b\n1,\n2,\"x\ny\"\n1,\n1,\"\"\n3,p\n3,p\n3,q\n")
    expect not run_command("analyze in").stdout.contains("a -> b")
    expect run_command("analyze in --max-exceptions 2").stdout.ends_with("""
        a -> b, but for 2 rows
          line 6: 1 -> "", not (missing) as on line 2 and 1 more
          line 9: 3 -> q, not p as on line 7 and 1 more

      """)
  })
}

test "a column that's almost constant is listed once, and not under every key" with scenarios {
  with_tool(() => {
    write_file("in", "a,b\n1,x\n1,x\n2,x\n2,x\n3,x\n3,y\n")
    expect run_command("analyze in").stdout.ends_with(
      "uses\n  b is constant, but for 1 row\n    line 7: y, not x as on line 2 and 4 more\n"
    )
  })
}

test "one slip in a year's figures is listed under each such pair" with scenarios {
  var lines = people()
  lines[36] = "36,DE,2025,9189948,6330159,1"
  expect_report(lines, """
    36 rows of 6 columns, separated by ','

    The best splits save 427 bytes
      (country, deaths) -> year, gdp, births

    Unique keys, which determine every other column
      id

    Dependencies
      (country, year) -> gdp, births  [9 keys]
      (country, gdp) -> year, births  [9 keys]
      (country, births) -> year, gdp  [9 keys]
      (year, gdp) -> country, births  [9 keys]
      (year, births) -> country, gdp  [9 keys]
      (gdp, births) -> country, year  [9 keys]
      (country, deaths) -> year, gdp, births  [10 keys]
      (year, deaths) -> country, gdp, births  [10 keys]
      (gdp, deaths) -> country, year, births  [10 keys]
      (births, deaths) -> country, year, gdp  [10 keys]

    Dependencies that a few rows spoil, and that no split uses
      (country, year) -> deaths, but for 1 row
        line 37: (DE, 2025) -> 1, not 9036998 as on line 2 and 2 more
      (country, gdp) -> deaths, but for 1 row
        line 37: (DE, 9189948) -> 1, not 9036998 as on line 2 and 2 more
      (country, births) -> deaths, but for 1 row
        line 37: (DE, 6330159) -> 1, not 9036998 as on line 2 and 2 more
      (year, gdp) -> deaths, but for 1 row
        line 37: (2025, 9189948) -> 1, not 9036998 as on line 2 and 2 more
      (year, births) -> deaths, but for 1 row
        line 37: (2025, 6330159) -> 1, not 9036998 as on line 2 and 2 more
      (gdp, births) -> deaths, but for 1 row
        line 37: (9189948, 6330159) -> 1, not 9036998 as on line 2 and 2 more

    """)
}

test "questions that only the last rows answer are searched, in either order" with scenarios {
  var rows = List<Text>()
  ages = "223325222431342231335515313334324421313415434514125212435353415331412355323351333212"
  for age in ages.chars { rows.push("{age},,,,") }
  answers = """
    3,3,3,6,3 4,3,3,6,3 2,1,2,3,2 1,2,2,4,2 1,3,3,6,3 5,2,1,3,2 5,1,1,2,1 4,1,2,3,2 1,1,2,3,2
    2,1,1,2,1 5,2,1,3,2 3,2,3,5,3 3,1,3,4,3 4,2,2,4,2 4,2,3,5,3 2,3,1,4,3 1,1,1,2,1 1,3,2,5,3
    4,1,1,2,1 3,3,2,5,3 2,3,3,6,3 2,2,1,3,2 5,2,2,4,2 2,3,1,4,3 4,1,3,4,3 1,2,1,3,2 2,2,3,5,3
    4,2,3,5,3 3,1,3,4,3 2,3,2,5,3 1,3,1,4,3 4,1,3,4,3 3,1,2,3,2 2,3,1,4,3 4,2,2,4,2 5,3,2,5,9
    """
  for row in answers.words() { rows.push(row) }

  (is_reversed, line, usual) = each((false, 121, 103), (true, 2, 8))
  if is_reversed { rows.reverse() }
  rows.insert(0, "age,q1,q2,sum,max")
  expect_report(rows, """
    120 rows of 5 columns, separated by ','

    The best splits save 93 bytes
      (q1, q2) -> sum

    Dependencies
      (q1, q2) -> sum  [10 keys]
      (q1, sum) -> q2  [10 keys]
      (q2, sum) -> q1  [10 keys]

    Dependencies that a few rows spoil, and that no split uses
      (q1, q2) -> max, but for 1 row
        line {line}: (3, 2) -> 9, not 3 as on line {usual} and 2 more
      (q1, sum) -> max, but for 1 row
        line {line}: (3, 5) -> 9, not 3 as on line {usual} and 2 more
      (q2, sum) -> max, but for 1 row
        line {line}: (2, 5) -> 9, not 3 as on line {usual} and 2 more

    """)
}

test "a pair, its one slip and a rare flag are found among 32 columns" with scenarios {
  fixed = List.filled_by(28, at => "c{at + 2}").filter(name => name != "c5").join(", ")
  expect_report(wide_file.lines().map(line => "{line}"), """
    300 rows of 32 columns, separated by ','

    The best splits save 14,802 bytes
      (c0, c1) -> {fixed}

    Dependencies
      (c0, c1) -> {fixed}  [24 keys]

    Dependencies that a few rows spoil, and that no split uses
      c31 is constant, but for 3 rows
        line 9: 1, not 0 as on line 2 and 296 more
        line 142: 1, not 0 as on line 2 and 296 more
        line 301: 1, not 0 as on line 2 and 296 more
      (c0, c1) -> c5, but for 1 row
        line 252: (W, 4) -> 9, not 2 as on line 37 and 10 more

    """)
}

// The support that gets a spoiled dependency listed

test "a misspelling is listed though only 90 customers in 910 come twice" with scenarios {
  input = numbered_file("order,customer,town", 1000, row => {
    if row == 999 { "C89,Twon89" } else { "C{row % 910},Town{row % 910 % 300}" }
  })

  listed = plain_report("1,000", "order") + spoiled_title + """
      customer -> town, but for 1 row
        line 1001: C89 -> Twon89, not Town89 as on line 91

    """
  summary = """
    No split saves any space

    file       rows   bytes  key  columns
    main.csv  1,000  16,253       order, customer, town

    The tables take 16,253 bytes, and the original 16,253.
    A few rows spoil 1 dependency. See report.txt.

    """
  with_tool(() => {
    expect run_split(input) == CommandResult { stdout: summary }
    expect saved("report.txt") == listed
    expect run_command("analyze in") == CommandResult { stdout: listed }
    expect run_command("analyze in --max-exceptions 0")
      == CommandResult { stdout: plain_report("1,000", "order") }
    expect run_command("join pieces") == CommandResult { stdout: input }
  })
}

test "five supporting rows list an exception, and four don't" with scenarios {
  with_tool(() => {
    support = each(4, 5)
    write_file("in", numbered_file("id,key,note", 100, row => {
      key = if row <= support or row == 6 { 0 } else if row is 7 | 8 { 1 } else { row }
      "K{key},{if row < 6 { `""` } else if row < 60 { "" } else { "a{row % 4}" }}"
    }))

    listed = spoiled_title + """
        key -> note, but for 1 row
          line 8: K0 -> (missing), not "" as on line 2 and 5 more

      """
    expected = plain_report("100", "id") + if support == 5 { listed } else { "" }
    expect run_command("analyze in") == CommandResult { stdout: expected }
  })
}

test "ten supporting rows list two exceptions, and nine don't" with scenarios {
  input = numbered_file("id,key,ten,nine,none", 200, row => match row {
    0..=9 => "K0,a,a,-"
    10 => "K0,-,-,a"
    11 | 12 => "K1,b,-,-"
    13 => "K1,-,b,b"
    else => "K{row}," + [3, 5, 7].map(n => if row % n < 2 { "-" } else { "v{row % n}" }).join(",")
  })

  expected = """
    200 rows of 5 columns, separated by ','

    Pairs of columns weren't tried. No split by one column saves any space

    Unique keys, which determine every other column
      id

    Dependencies that a few rows spoil, and that no split uses
      key -> ten, but for 2 rows
        line 12: K0 -> -, not a as on line 2 and 9 more
        line 15: K1 -> -, not b as on line 13 and 1 more

    """
  with_tool(() => {
    write_file("in", input)
    expect run_command("analyze in --no-pairs") == CommandResult { stdout: expected }
  })
}

test "the one wrong row of a closed shop is listed, though few shops are closed" with scenarios {
  input = numbered_file("sale,shop,closed", 2000, row => {
    "S{row / 10},{if row / 10 == 7 and row != 75 { "yes" } else { "no" }}"
  })

  listed = """
      closed is constant, but for 9 rows
        line 72: yes, not no as on line 2 and 1,990 more
        line 73: yes, not no as on line 2 and 1,990 more
        line 74: yes, not no as on line 2 and 1,990 more
        line 75: yes, not no as on line 2 and 1,990 more
        line 76: yes, not no as on line 2 and 1,990 more
        line 78: yes, not no as on line 2 and 1,990 more
        line 79: yes, not no as on line 2 and 1,990 more
        line 80: yes, not no as on line 2 and 1,990 more
        line 81: yes, not no as on line 2 and 1,990 more
      shop -> closed, but for 1 row
        line 77: S7 -> no, not yes as on line 72 and 8 more

    """
  with_tool(() => {
    expect run_split(input).stdout.contains("A few rows spoil 2 dependencies.")
    expect run_command("analyze in")
      == CommandResult { stdout: plain_report("2,000", "sale") + spoiled_title + listed }
  })
}
