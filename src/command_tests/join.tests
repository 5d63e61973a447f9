import server/scenarios { CommandResult, check_all_or_nothing, read_file, run_command, write_file }
import ../main { orders, receipts, refusal, run_split, saved, with_tool, write_pieces }

test "join prints the original, or saves it as a new file" with scenarios {
  with_tool(() => {
    write_pieces(orders)
    expect run_command("join pieces") == CommandResult { stdout: orders }
    expect run_command("join pieces -o again.csv") == CommandResult {}
    expect read_file("again.csv") == orders
    expect run_command("join pieces -o pieces/main.csv")
      == refusal(`"pieces/main.csv": it already exists`)
  })
}

test "join remembers the options that the file was split with" with scenarios {
  input = "1\t\"Weird Al\" Yankovic\r\n".repeat(3) + "\r\n"
  with_tool(() => {
    write_pieces(input, "--no-header --no-quotes")
    expect saved("by_column_1.tsv") == "1\t\"Weird Al\" Yankovic\n"
    expect run_command("join pieces") == CommandResult { stdout: input }
  })
}

test "a file with a header and no rows comes back too" with scenarios {
  with_tool(() => {
    expect run_split("a,b").stdout.starts_with("No split saves any space\n")
    expect run_command("join pieces") == CommandResult { stdout: "a,b" }
  })
}

test "an untidy export comes back as it was" with scenarios {
  with_tool(() => {
    write_pieces(receipts())
    expect run_command("join pieces") == CommandResult { stdout: receipts() }
  })
}

test "join writes nothing from pieces that were changed" with scenarios {
  with_tool(() => {
    write_pieces(orders)
    write_file("pieces/by_zip.csv", "zip,city,currency\n80331,M,EUR\n90402,N,EUR\n80333,M,EUR\n")
    expect run_command(each("join pieces", "join pieces -o again.csv"))
      == refusal("schema.json: the pieces no longer join to a file with the original's checksum")
    expect read_file("again.csv") is none
  })
}

test "a description can't name a file outside its folder" with scenarios {
  with_tool(() => {
    write_pieces(orders)
    write_file("pieces/schema.json", saved("schema.json").replace("main.csv", "../in"))
    result = run_command("join pieces")
    expect result.exit_code == 1 and result.stdout == ""
    expect result.stderr.contains("a path in a folder can't have . or .. as a name")
  })
}

test "whatever fails, the rebuilt file is whole or absent" with scenarios {
  with_tool(() => {
    write_pieces(orders)
    check_all_or_nothing("join pieces -o again.csv")
  })
}
