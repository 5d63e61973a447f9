// Writes one script that both sqlite3 and psql can run.
import ./database { Database, Field, SqlTable }
import ./sql_types { SqlType }

// The reader's locale and settings mustn't change how PostgreSQL reads the values.
const opening = """
  BEGIN;

  -- Only PostgreSQL nests comments, so SQLite skips these two settings.
  /* /* */ -- */ SET LOCAL client_encoding = 'UTF8';
  /* /* */ -- */ SET LOCAL standard_conforming_strings = on;

  """

// An INSERT ends with the row that takes it past this size.
const statement_bytes = 1 << 16

pub fn write(made: Database) -> Text {
  var out: Text = opening, namespace = copy made.namespace

  // A table comes after those that it references, so that every key holds all along.
  for own in reverse made.tables {
    // An index needs a name that no table has, and PostgreSQL's choice might be a later table's.
    out.add(create_table(made, own, namespace.add("{own.name}_key")))
    add_rows(edit out, own)
    if own.has_missing_key() { out.add(create_index(own, namespace.add("{own.name}_join"))) }
  }

  out.add(create_view(made))
  out.add("\nCOMMIT;\n")
  out
}

fn quoted(name: Str) -> Text { `"` + name.replace(`"`, `""`) + `"` }

fn key_list(own: SqlTable) -> Text { own.key().map(field => quoted(field.name)).join(", ") }

fn create_table(made: Database, own: SqlTable, key_name: Str) -> Text {
  var lines = own.fields.map(field => "{quoted(field.name)} {field.definition()}")
  lines.push("CONSTRAINT {quoted(key_name)} {own.key_kind()} ({key_list(own)})")
  for position in own.references {
    target = made.tables[position]
    key = key_list(target)
    lines.push("FOREIGN KEY ({key}) REFERENCES {quoted(target.name)} ({key})")
  }

  "\nCREATE TABLE {quoted(own.name)} (\n  {lines.join(",\n  ")}\n);\n"
}

fn add_rows(edit out: Text, own: SqlTable) {
  var row = 0
  while row < own.row_count() {
    start = out.size
    out.add("INSERT INTO {quoted(own.name)} VALUES\n")
    loop {
      add_row(edit out, own, row)
      row += 1
      if row == own.row_count() or out.size - start > statement_bytes { break }
      out.add(",\n")
    }

    out.add(";\n")
  }
}

fn add_row(edit out: Text, own: SqlTable, row: Int) {
  out.push('(')
  for position, field in own.fields {
    if position > 0 { out.push(',') }
    if field.value(row) is some(value) {
      if field.sql_type is :bigint | :numeric { out.add(value) } else { out.add(literal(value)) }
    } else {
      out.add("NULL")
    }
  }

  out.push(')')
}

// The sqlite3 shell drops a CR that ends a line, even inside quotes. So each CR is written with a
// space after it, which the database takes out again.
fn literal(text: Str) -> Text {
  plain = "'{text.replace("'", "''")}'"
  if not text.contains("\r\n") { return plain }
  "replace({plain.replace("\r", "\r ")}, '\r ', '\r')"
}

// `=` never matches NULL, and PostgreSQL can only answer IS NOT DISTINCT FROM by trying every pair
// of rows. So a missing key is joined as this value, and told from the real one by a second test.
table stand_in(sql_type: SqlType) -> Str {
  :bigint or :numeric => "0"
  :date               => "'0001-01-01'"
  :text               => "''"
}

// What's compared for one column of a key. `column` is either side's, in SQL.
fn join_value(key: Field, column: Str) -> Text {
  if key.has_missing() { "coalesce({column}, {stand_in(key.sql_type)})" } else { column }
}

// Without this, SQLite would read the whole table for each row of the view.
fn create_index(own: SqlTable, name: Str) -> Text {
  values = own.key().map(key => join_value(key, quoted(key.name)))
  "CREATE INDEX {quoted(name)} ON {quoted(own.name)} ({values.join(", ")});\n"
}

// The table that each column is taken from.
type Sources = Map<Text, Text>

fn qualified(source: Str, column: Str) -> Text { "{quoted(source)}.{quoted(column)}" }

// Every row has its match. The join is LEFT so that neither planner can misjudge how many do.
fn join_clause(lookup: SqlTable, sources: Sources) -> Text {
  var tests = List<Text>()
  for key in lookup.key() {
    (offered, wanted) = (qualified(lookup.name, key.name), qualified(sources[key.name], key.name))
    tests.push("{join_value(key, offered)} = {join_value(key, wanted)}")
    if key.has_missing() { tests.push("({offered} IS NULL) = ({wanted} IS NULL)") }
  }

  "LEFT JOIN {quoted(lookup.name)} ON {tests.join("\n  AND ")}\n"
}

fn select_clause(columns: [Text], sources: Sources) -> Text {
  listed = columns.map(name => "{qualified(sources[name], name)} AS {quoted(name)}")
  "SELECT\n  {listed.join(",\n  ")}\n"
}

fn create_view(made: Database) -> Text {
  main = made.tables[0]
  var sources = Map.of(main.fields, field => (field.name, main.name))
  var joins = "FROM {quoted(main.name)}\n"
  for lookup in made.tables[1..] {
    joins += join_clause(lookup, sources)
    for field in lookup.fields[lookup.key_size..] { sources[field.name] = lookup.name }
  }

  query = select_clause(made.view_columns, sources) + joins
  "\nCREATE VIEW {quoted(database.view_name)} AS\n{query.trim_end()};\n"
}
