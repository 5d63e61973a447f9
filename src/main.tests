// What the tests in command_tests/ share. They run the real main on a simulated machine.
import unix
import server/scenarios { CommandResult, read_file, run_command, write_file }

pub const orders = """
  order,customer,zip,city,item,currency
  1,Anna Huber,80331,München,pen,EUR
  2,Bernd Maier,90402,Nürnberg,ink,EUR
  3,Anna Huber,80331,München,ink,EUR
  4,Clara Wolf,80331,München,pen,EUR
  5,Bernd Maier,90402,Nürnberg,pen,EUR
  6,Anna Huber,80331,München,pen,EUR
  7,Doris Lang,80333,München,ink,EUR

  """

// A German export with a byte-order mark, two kinds of line ending, a blank line and a duplicate.
pub fn receipts() -> Text {
  from_windows = """
    beleg;kunde;land;name
    101;K1;NA;keine Angabe gemacht
    102;K2;DE;"Deutschland; Bund"
    103;K3;;keine Angabe gemacht
    104;K4;"FR";Frankreich (Republik)
    105;K5;DE;"Deutschland; Bund"
    106;K6;"";leer gelassen vom Kunden
    107;K7;FR;Frankreich (Republik)
    108;K8;NA;keine Angabe gemacht
    109;K2;DE;"Deutschland; Bund"
    110;K4;"FR";Frankreich (Republik)
    """
  appended = """
    111;K1;NA;keine Angabe gemacht
    112;K3;;keine Angabe gemacht
    113;K6;"";leer gelassen vom Kunden
    114;K8;NA;keine Angabe gemacht
    115;K5;DE;"Deutschland; Bund"
    116;K7;FR;Frankreich (Republik)
    117;K1;NA;keine Angabe gemacht
    118;K2;DE;"Deutschland; Bund"
    119;K6;"";leer gelassen vom Kunden
    119;K6;"";leer gelassen vom Kunden
    """
  "\u{feff}" + from_windows.replace("\n", "\r\n") + "\r\n\r\n" + appended
}

pub fn with_tool(scene: fn()) {
  scenarios.run(main, autostart: false, files: [("orders.csv", orders)], scene)
}

pub fn refusal(message: Str) -> CommandResult {
  CommandResult { exit_code: 1, stderr: "tablesplit: {message}\n" }
}

// Writes the file `in`, and splits it into the folder `pieces`.
pub fn run_split(input: [u8], options: Str = "") -> CommandResult {
  write_file("in", input)
  run_command("split in pieces {options}")
}

// The same, for a test that only needs the pieces.
pub fn write_pieces(input: [u8], options: Str = "") {
  expect run_split(input, options).exit_code == 0
}

pub fn saved(file: Str) -> Text {
  read_file("pieces/{file}") else panic("the split didn't save {file}")
}

// The name may be taken during the search, after `split` has seen that it's free.
test "the save itself refuses a name that's taken, even by an empty folder"
    with Fs, Disk, FileInfo, FileControl = system.FakeDisk.new(), Process = unix.FakeProcess.new() {
  io.make_folders("empty")
  io.make_folders("full")
  io.save("full/main.csv", "mine")
  io.save("file", "mine")
  var files = Files()
  files["main.csv"] = copy "theirs".bytes
  save_folder("free", files, "report")
  expect io.read_text("free/main.csv") == "theirs"
  expect save_folder("./{each("empty", "full", "file")}", files, "report") fails Failure { .. }
  expect io.list_names(".") == ["empty", "file", "free", "full"]
  expect io.list_names("empty").is_empty() and io.list_names("full") == ["main.csv"]
  expect io.read_text("full/main.csv") == "mine" and io.read_text("file") == "mine"
}
