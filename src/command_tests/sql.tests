import server/scenarios { CommandResult, check_all_or_nothing, read_file, run_command, write_file }
import ../main { orders, receipts, refusal, saved, with_tool, write_pieces }

fn furniture_orders() -> Text {
  customers = [
    "C1,Anna O'Neill,80331,München (Altstadt-Lehel)",
    "C2,Bernd Huber,01067,Dresden (Innere Altstadt)",
    "C3,Clara Vogel,80331,München (Altstadt-Lehel)",
    "C4,Dieter Maier,01067,Dresden (Innere Altstadt)",
    "C5,Eva Schuster,80331,München (Altstadt-Lehel)",
  ]
  items = [
    `7,"Lamp, with a brass foot",19.90`,
    `8,"Desk, 120 by 60 cm",249.00`,
    `9,Folding chair in beech,35.50`,
  ]
  var text = "order,day,customer,name,zip,city,item,description,price\n"
  for row in List.filled_by(15, row => row) + [3] {
    text += "{1001 + row},2026-03-{(row + 1).zero_pad(2)},{customers[row % 5]},{items[row % 3]}\n"
  }

  text
}

fn addresses(last_zip: Str) -> Text {
  places = [
    "80331,München (Altstadt-Lehel)",
    "NA,No address was given",
    "{last_zip},Köln (Altstadt-Nord)",
  ]
  "order,zip,city\n" + List.filled_by(9, row => "{1001 + row},{places[row % 3]}\n").join("")
}

// The outline of a file that isn't split.
fn main_outline(columns: [Str]) -> CommandResult {
  listed = columns.map(column => "  {column}\n").join("")
  CommandResult {
    stdout: "main\n  row_number BIGINT NOT NULL\n{listed}  PRIMARY KEY (row_number)\n",
  }
}

const receipts_script: Str = embed "golden/receipts.sql"

// The script and its outline

test "sql saves the script that it would print as a new file, and outlines it" with scenarios {
  outline = """
    main
      row_number BIGINT NOT NULL
      order BIGINT NOT NULL
      day DATE NOT NULL
      customer TEXT NOT NULL
      item BIGINT NOT NULL
      PRIMARY KEY (row_number)
      FOREIGN KEY (customer) REFERENCES by_customer
      FOREIGN KEY (item) REFERENCES by_item
    by_customer
      customer TEXT NOT NULL
      name TEXT NOT NULL
      zip TEXT NOT NULL
      PRIMARY KEY (customer)
      FOREIGN KEY (zip) REFERENCES by_zip
    by_item
      item BIGINT NOT NULL
      description TEXT NOT NULL
      price NUMERIC NOT NULL
      PRIMARY KEY (item)
    by_zip
      zip TEXT NOT NULL
      city TEXT NOT NULL
      PRIMARY KEY (zip)

    """
  with_tool(() => {
    write_pieces(furniture_orders())
    expect run_command("sql pieces {each("--out", "-o")} load.sql")
      == CommandResult { stdout: outline }
    saved_script = read_file("load.sql") else panic("it was saved")
    expect saved_script.starts_with("BEGIN;\n") and saved_script.ends_with("\nCOMMIT;\n")
    expect run_command("sql pieces") == CommandResult { stdout: saved_script }
    write_file("load.sql", "mine")
    expect run_command("sql pieces --out load.sql") == refusal(`"load.sql": it already exists`)
    expect read_file("load.sql") == "mine"
  })
}

test "the whole script of an untidy export, whose keys NA and missing become one" with scenarios {
  with_tool(() => {
    write_pieces(receipts())
    expect run_command("sql pieces --null NA") == CommandResult { stdout: receipts_script }
  })
}

test "sql makes a key with a missing value UNIQUE" with scenarios {
  rows = "80331,München\n,no address given\n\"\",address withheld\n\"80331\",München\n"
  outline = """
    main
      row_number BIGINT NOT NULL
      zip TEXT
      PRIMARY KEY (row_number)
      FOREIGN KEY (zip) REFERENCES by_zip
    by_zip
      zip TEXT
      city TEXT NOT NULL
      UNIQUE (zip)

    """
  with_tool(() => {
    write_pieces("zip,city\n" + rows.repeat(3))
    expect run_command("sql pieces {each("--out", "-o")} load.sql")
      == CommandResult { stdout: outline }
  })
}

test "sql gives no foreign key to a pair that two tables reference" with scenarios {
  var input = "item,price,quantity,total,zone,carrier\n"
  for position, item in ["A", "B", "C", "D", "E", "F"] {
    price = 1000 + 1500 * (position / 2)
    for quantity in [1, 2, 4] {
      for zone in ["N", "S"] {
        carrier = if (quantity == 1) == (zone == "N") { "courier" } else { "freight train" }
        input += "{item},{price}.00,{quantity},{price * quantity}.00,{zone},by {carrier}\n"
      }
    }
  }

  outline = """
    main
      row_number BIGINT NOT NULL
      item TEXT NOT NULL
      quantity BIGINT NOT NULL
      zone TEXT NOT NULL
      PRIMARY KEY (row_number)
      FOREIGN KEY (item) REFERENCES by_item
      FOREIGN KEY (quantity, zone) REFERENCES by_quantity_zone
    by_item
      item TEXT NOT NULL
      price NUMERIC NOT NULL
      PRIMARY KEY (item)
    by_quantity_zone
      quantity BIGINT NOT NULL
      zone TEXT NOT NULL
      carrier TEXT NOT NULL
      PRIMARY KEY (quantity, zone)
    by_price_quantity
      price NUMERIC NOT NULL
      quantity BIGINT NOT NULL
      total NUMERIC NOT NULL
      PRIMARY KEY (price, quantity)

    """
  with_tool(() => {
    write_pieces(input)
    expect run_command("sql pieces {each("--out", "-o")} load.sql")
      == CommandResult { stdout: outline }
  })
}

test "sql gives each column the first type that fits" with scenarios {
  lines: List<Text> = [
    `whole,too_big,mixed,digits_15,digits_16,two_ways,zero_led,minus_zero,plus,`
      + `exponent,bare_point,empty,day,no_day,nothing`,
    `9223372036854775807,9223372036854775808,"12",0.12345678901234,0.123456789012345,`
      + `1.5,01067,-0.0,+1,1e3,.5,"",2024-02-29,2023-02-29,`,
    `"0",1,-0.25,123456789012345,1,1.50,80331,1,2,2,2,2,"0001-01-01",2024-01-01,`,
    `-9223372036854775808,2,,3,3,3,90402,3,3,3,3,3,,2024-01-02,`,
  ]
  outline = """
    main
      row_number BIGINT NOT NULL
      whole BIGINT NOT NULL
      too_big TEXT NOT NULL
      mixed NUMERIC
      digits_15 NUMERIC NOT NULL
      digits_16 TEXT NOT NULL
      two_ways TEXT NOT NULL
      zero_led TEXT NOT NULL
      minus_zero TEXT NOT NULL
      plus TEXT NOT NULL
      exponent TEXT NOT NULL
      bare_point TEXT NOT NULL
      empty TEXT NOT NULL
      day DATE
      no_day TEXT NOT NULL
      nothing TEXT
      PRIMARY KEY (row_number)

    """
  with_tool(() => {
    write_pieces(lines.join("\n") + "\n")
    expect run_command("sql pieces {each("--out", "-o")} load.sql")
      == CommandResult { stdout: outline }
  })
}

test "sql renames just the columns that it has to" with scenarios {
  input = """
    Name,name,NAME_2,xmin,XMAX,Row_Number,select,"say ""hi""",,select
    a,b,c,1,2,3,d,e,f,g
    h,i,j,4,5,6,k,l,m,n

    """
  outline = """
    main
      row_number_2 BIGINT NOT NULL
      Name TEXT NOT NULL
      name_3 TEXT NOT NULL
      NAME_2 TEXT NOT NULL
      xmin_2 BIGINT NOT NULL
      XMAX BIGINT NOT NULL
      Row_Number BIGINT NOT NULL
      select TEXT NOT NULL
      say "hi" TEXT NOT NULL
      column_9 TEXT NOT NULL
      select_2 TEXT NOT NULL
      PRIMARY KEY (row_number_2)

    """
  with_tool(() => {
    write_pieces(input)
    expect run_command("sql pieces {each("--out", "-o")} load.sql")
      == CommandResult { stdout: outline }
  })
}

test "one cell in Latin-1 doesn't garble the others" with scenarios {
  input = concat(["city\nMünchen\nNürnberg\nN", [0xfc], "rnberg\nKöln\n"])
  with_tool(() => {
    write_pieces(input)
    rows = "(1,'München'),\n(2,'Nürnberg'),\n(3,'Nürnberg'),\n(4,'Köln')\n"
    expect run_command("sql pieces").stdout.contains(rows)
  })
}

// The option --null

test "--null gives columns the types of their other values, if it matches" with scenarios {
  items = [
    `7,"Lamp, with a brass foot",19.90`,
    `8,"Desk, 120 by 60 cm",NA`,
    `9,Folding chair in beech,35.50`,
  ]
  var input = "order,day,item,description,price\n"
  for row, day in [1, 2, 0, 4, 4, 6, 7, 7, 9] {
    input += "{1001 + row},{if day == 0 { "NA" } else { "2026-03-0{day}" }},{items[row % 3]}\n"
  }

  (text, day_type, price_type) =
    each(("NA", "DATE", "NUMERIC"), ("N/A", "TEXT NOT NULL", "TEXT NOT NULL"))
  outline = """
    main
      row_number BIGINT NOT NULL
      order BIGINT NOT NULL
      day {day_type}
      item BIGINT NOT NULL
      PRIMARY KEY (row_number)
      FOREIGN KEY (item) REFERENCES by_item
    by_item
      item BIGINT NOT NULL
      description TEXT NOT NULL
      price {price_type}
      PRIMARY KEY (item)

    """
  with_tool(() => {
    write_pieces(input)
    expect run_command("sql pieces --null {text} --out load.sql")
      == CommandResult { stdout: outline }
    expect (read_file("load.sql") == run_command("sql pieces").stdout) == (text == "N/A")
    expect run_command("join pieces") == CommandResult { stdout: input }
  })
}

test "--null makes a key UNIQUE" with scenarios {
  outline = """
    main
      row_number BIGINT NOT NULL
      order BIGINT NOT NULL
      zip BIGINT
      PRIMARY KEY (row_number)
      FOREIGN KEY (zip) REFERENCES by_zip
    by_zip
      zip BIGINT
      city TEXT NOT NULL
      UNIQUE (zip)

    """
  with_tool(() => {
    write_pieces(addresses("50667"))
    expect run_command("sql --null NA pieces --out load.sql") == CommandResult { stdout: outline }
  })
}

test "there's no script if --null would leave two rows with one key" with scenarios {
  with_tool(() => {
    write_pieces(addresses(""))
    expect run_command(each("sql pieces --null NA", "sql pieces --null NA -o load.sql"))
      == refusal("with --null, two rows of by_zip have (zip) = (NULL), but differ in city")
    expect read_file("load.sql") is none
  })
}

test "there's no script if two named codes have different labels" with scenarios {
  incomes = ["-998,refused to answer", "-999,was not asked at all", "1200,stated by the person"]
  input = "id,income,label\n" + List.filled_by(12, row => "{row + 1},{incomes[row % 3]}\n").join("")
  with_tool(() => {
    write_pieces(input)
    expect run_command("sql pieces --null -998 --null -999")
      == refusal("with --null, two rows of by_income have (income) = (NULL), but differ in label")
  })
}

test "--null leaves headings, quoted cells and other spellings alone" with scenarios {
  input = """
    NA,country,lower,spaced,blank,all,mixed
    1,"NA",na, NA,"",NA,NA
    2,"DE",5,6,7,NA,
    3,"FR",8,9,10,NA,4

    """
  with_tool(() => {
    write_pieces(input)
    expect run_command("sql pieces --null NA --out load.sql") == main_outline([
      "NA BIGINT NOT NULL",
      "country TEXT NOT NULL",
      "lower TEXT NOT NULL",
      "spaced TEXT NOT NULL",
      "blank TEXT NOT NULL",
      "all TEXT",
      "mixed BIGINT",
    ])
  })
}

test "--null may be repeated in any order, and its text may start with a dash" with scenarios {
  nulls = each("--null -999 --null -", "--null - --null -Inf --null -- --null=-999 --null -")
  with_tool(() => {
    write_pieces("station,depth,temperature,wind\n1,-,-999,-999.0\n2,12,3.5,4.5\n3,-999,-9999,7\n")
    expect run_command("sql pieces {nulls} --out load.sql") == main_outline([
      "station BIGINT NOT NULL",
      "depth BIGINT",
      "temperature NUMERIC",
      "wind NUMERIC NOT NULL",
    ])
  })
}

test "--null doesn't apply to row_number" with scenarios {
  with_tool(() => {
    write_pieces("n,share\n1,1\n2,1.0\n3,2.5\n")
    expect run_command("sql pieces --null 1 --out load.sql")
      == main_outline(["n BIGINT", "share NUMERIC"])
  })
}

test "after --no-quotes, --null counts no cell as quoted" with scenarios {
  with_tool(() => {
    write_pieces("a,b\n\"NA\",NA\n5,6\n", "--no-quotes")
    expect run_command(`sql pieces --null '"NA"' --out load.sql`)
      == main_outline(["a BIGINT", "b TEXT NOT NULL"])
  })
}

test "--null can't be empty, and is only for sql" with scenarios {
  with_tool(() => {
    write_pieces(orders)
    refused = run_command(
      each(
        "sql pieces --null ''",
        "sql pieces --null NA --null=",
        "join pieces --null NA",
        "analyze in --null NA",
        "split in more --null NA",
      )
    )
    expect refused.exit_code == 2 and refused.stdout == "" and refused.stderr.contains("--null")
  })
}

// Refusals and failures

test "sql refuses pieces just as join does" with scenarios {
  with_tool(() => {
    write_pieces(furniture_orders())
    (file, before, after, reason) = each(
      ("by_zip.csv", "Dresden", "Leipzig", "checksum"),
      ("by_zip.csv", "01067", "1067", "lacks the key"),
      ("main.csv", ",C2", "", "expected 4 cells"),
      ("schema.json", "by_item.csv", "../in", "can't have . or .."),
      ("schema.json", "lookups", "others", "lookups"),
    )
    write_file("pieces/{file}", saved(file).replace(before, after))
    refused = run_command(each("sql pieces", "sql pieces -o load.sql"))
    expect refused == run_command("join pieces") and read_file("load.sql") is none
    expect refused.exit_code == 1 and refused.stdout == "" and refused.stderr.contains(reason)
  })
}

test "sql prints and saves nothing if a database couldn't hold the pieces" with scenarios {
  with_tool(() => {
    write_pieces("id,note\n1,fine\n2,a\u{0}b\n")
    expect run_command(each("sql pieces", "sql pieces -o load.sql"))
      == refusal("the column note has a NUL byte, which PostgreSQL can't hold")
    expect read_file("load.sql") is none
  })
}

test "whatever fails, the script is whole or absent" with scenarios {
  with_tool(() => {
    write_pieces(orders)
    check_all_or_nothing("sql pieces -o load.sql")
  })
}
