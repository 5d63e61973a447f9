// The command line, and all of the reading and writing of files.
import cli
import csv
import file_trees
import io
import system
import ./cells { Delimiter, Dialect }
import ./database { Nulls }
import ./dependencies { Findings, Search }
import ./encoding
import ./join
import ./offers
import ./planner { Plan }
import ./report
import ./schema { Files }
import ./script
import ./split
import ./tables { Document, Table }

const program = "tablesplit"

// Splits a wide delimited file into smaller linked ones that rebuild it exactly.
data CommandLine { command: Command }

type Command =
  | analyze(file: cli.File, Options)  // list a file's dependencies, and the rows that spoil some
  | split(file: cli.File, folder: cli.File, Options)  // write the smaller files to a new folder
  | join(folder: cli.File, JoinOptions)  // rebuild the original from such a folder
  | sql(folder: cli.File, SqlOptions)  // print a script that loads it into SQLite or PostgreSQL

data Options {
  delimiter: DelimiterName?,  // the character between cells, or "tab" (default: guessed)
  no_header: Bool,  // the first line is a row like the others
  no_quotes: Bool,  // a quotation mark is an ordinary character
  no_pairs: Bool,  // only try single columns as keys, which is much faster on a very wide file
  // list dependencies spoiled by up to N rows (default: 1% of rows, 1 to 100)
  max_exceptions: Size?,
}

data JoinOptions {
  out: cli.File?,  // save it as this new file (default: print it)
}

data SqlOptions {
  out: cli.File?,            // save it as this new file, and print an outline of the tables
  nulls: List<cli.AnyText>,  // load each cell that's exactly TEXT, with no quotes, as NULL
} where nulls.all(argument => not argument.text().is_empty()), "--null can't be empty"

type DelimiterName = Text
  where parse_delimiter(it) is not none, "must be \"tab\" or one ASCII character, and not a quote"

CommandLine is cli.Cli { command as "COMMAND" }
Options is cli.Cli { delimiter as "-d --delimiter CHARACTER" }
JoinOptions is cli.Cli { out as "-o --out FILE" }
SqlOptions is cli.Cli { out as "-o --out FILE", nulls as "--null TEXT" }

// Why a run failed, as the user is told.
data Failure { message: Text }

fn parse_delimiter(name: Str) -> Delimiter? {
  if name == "tab" { '\t' } else if name.size == 1 { Delimiter.of(name[0]) } else { none }
}

// This is plenty for the few rows that the guess looks at.
const guess_bytes = 1 << 20

fn Options.dialect(self, input: [u8]) -> Dialect {
  delimiter = if @delimiter is some(name) {
    parse_delimiter(name) else panic("a DelimiterName can be parsed")
  } else {
    start = input.first_items(guess_bytes).utf8_lossy()
    csv.guess_separator(if @no_quotes { start.replace(`"`, "'") } else { start })
  }

  Dialect { delimiter, has_quotes: not @no_quotes, has_header: not @no_header }
}

fn Options.search(self) -> Search {
  Search { tries_pairs: not @no_pairs, max_exceptions: @max_exceptions }
}

// An argument that isn't UTF-8 is read as Latin-1, as a cell is.
fn SqlOptions.null_texts(self) -> Nulls {
  @nulls.map(argument => encoding.decode(system.raw_name_bytes(argument.text())))
}

fn read_document(input: [u8], options: Options) -> Document {
  claim if succeeds { result.contents.is_numbered() }

  dialect = options.dialect(input)
  tables.read_document(input, dialect) catch e {
    hint = match e.problem {
      :wrong_width(_, _) => " (with cells separated by {report.delimiter_name(dialect.delimiter)})"
      :bad_quotes(_) => " (if this file doesn't quote its cells, use --no-quotes)"
      :empty | :utf16 | :too_many_rows => ""
    }

    fail Failure { message: "{e}{hint}" }
  }
}

spec fn is_exception_free(plan: Plan, source: Table) -> Bool {
  every lookup in plan.lookups {
    every column in lookup.moved { dependencies.determines(source, lookup.key, column) }
  }
}

fn study(source: Table, options: Options) -> (Findings, Plan) {
  proved require source.is_numbered()
  claim result.0.are_exact(source) and is_exception_free(result.1, source)
  claim result.0.singles.size == source.columns.size
  claim options.no_pairs or every b in 0..source.columns.size {
    every a in 0..b { dependencies.covers(result.0.pairs, source, a, b) }
  }

  findings = dependencies.discover(source, options.search())
  (findings, planner.plan(source.columns.size, offers.collect(source, findings)))
}

fn analyze(file: Path, options: Options) {
  claim never uses files except [io.read]

  input = io.read(file)
  document = read_document(input, options)
  (findings, plan) = study(document.contents, options)
  io.with_stdout(add => add(report.describe(document, findings, plan)))
}

fn split_file(file: Path, folder: Path, options: Options) {
  // Only pieces that have been joined again and compared with the input are saved.
  claim before save_folder(_, saved, _) {
    any split.make_pieces(_, _, _) returned made { identical(made.files, saved) }
  }

  // They were compared with the file that the user named.
  claim before split.make_pieces(original, _, _) {
    any io.read(from, _) returned contents { from == file and contents == original }
  }

  // A dependency with even one exception is never used for a split.
  claim before split.make_pieces(_, studied, chosen) { is_exception_free(chosen, studied.contents) }

  // The save would refuse too, but only after a search that may be long.
  if io.exists(folder) { fail io.error(folder, :exists) }
  input = io.read(file)
  document = read_document(input, options)
  (findings, plan) = study(document.contents, options)
  pieces = split.make_pieces(input, document, plan)
  save_folder(folder, pieces.files, report.describe(document, findings, plan))
  io.with_stdout(add => add(report.summarize(findings, plan, pieces)))
}

// The folder appears whole or not at all, and only if nothing has its name.
fn save_folder(folder: Path, files: Files, report_text: Str) {
  claim never uses files except [file_trees.save_tree_with, file_trees.TreeWriter.add_file]
  claim before file_trees.save_tree_with(_, given, _) {
    not given.replace_target and not given.allow_empty_target
  }

  options = system.TreeOptions { max_total_bytes: Size.largest(), mode: 0o666 }
  file_trees.save_tree_with(folder, options, (edit tree) => {
    for name, contents in files { tree.add_file(name, add => add(contents)) }
    tree.add_file(report.file_name, add => add(report_text))
  }) catch e {
    fail Failure { message: "couldn't save the pieces: {e}" }
  }
}

fn read_folder(path: Path) -> Files {
  // A Folder doesn't follow links or leave itself, whatever names the description gives.
  folder = io.Folder.open_to_read(path)
  var files = Files()
  files[schema.file_name] = folder.read(schema.file_name)
  for name in join.read_schema(files[schema.file_name]).table_files() {
    files[name] = folder.read(name)
  }

  files
}

fn join_folder(path: Path, out: Path?) {
  // Only what has passed the join's checks is saved or printed.
  claim before io.save_new(_, contents, _) {
    any join.rebuild(_) returned original { contents == original }
  }

  claim before io.with_stdout(_) { join.rebuild returned _ }
  claim if succeeds and out is none {
    any join.rebuild(_) returned original { io.printed() == original }
  }

  original = join.rebuild(read_folder(path))
  if out is some(file) { io.save_new(file, original) } else { io.with_stdout(add => add(original)) }
}

fn export_folder(path: Path, out: Path?, nulls: Nulls) {
  // A script is only made from the folder that the user named, and only if the join accepts that.
  claim before database.from_pieces(given, _) {
    any read_folder(from) returned files { from == path and identical(files, given) }
  }

  claim before database.from_pieces(_, named) { named == nulls }
  claim before script.write(given) {
    any database.from_pieces(_) returned made { identical(made, given) }
  }

  // Nothing is printed or saved until the whole script has been made, and an outline comes last.
  claim before io.save_new(_, contents, _) {
    any script.write(_) returned text { contents == text.bytes }
  }

  claim before io.with_stdout(_) {
    script.write returned _ and (out is none or io.save_new returned _)
  }

  claim if succeeds and out is none {
    any script.write(_) returned text { io.printed() == text.bytes }
  }

  made = database.from_pieces(read_folder(path), nulls)
  text = script.write(made)
  if out is some(file) {
    io.save_new(file, text)
    io.with_stdout(add => add(made.outline()))
  } else {
    io.with_stdout(add => add(text))
  }
}

fn run(command: Command) {
  // Files are only read, or saved in the two ways that refuse a name that's taken.
  claim never uses files except [
    io.exists,
    io.read,
    io.Folder.open_to_read,
    io.Folder.read,
    io.save_new,
    save_folder,
  ]

  match command {
    :analyze(file, options) => analyze(file.path(), options)
    :split(file, folder, options) => split_file(file.path(), folder.path(), options)
    :join(folder, options) => join_folder(folder.path(), options.out?.path())
    :sql(folder, options) => export_folder(folder.path(), options.out?.path(), options.null_texts())
  }
}

fn main() -> u8 {
  command_line = cli.read<CommandLine>(program) catch e { return cli.report(e) }
  run(command_line.command) catch e {
    message = match e {
      Failure(failure) => failure.message
      join.Damage(damage) => "{damage}"
      database.Refusal(refused) => refused.reason
      io.Error(failure) => "{failure}"
    }

    return io.report(1, "tablesplit: {system.unquoted_line(message)}")
  }

  0
}
