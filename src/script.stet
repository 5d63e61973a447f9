// Writes one script that both sqlite3 and psql can run.
import ./capacity
import ./database { Database, Field, SqlTable }
import ./sql_names { Namespace }
import ./sql_types { SqlType }

// PostgreSQL nests comments, and runs the rest of a line that starts like this. SQLite skips it.
const only_postgres = "/* /* */ -- */"

// The other way round: this is all one comment to PostgreSQL, so `sql` can't hold /* or */.
fn only_sqlite(sql: Str) -> Text { "/* /* */ {sql} -- */\n" }

// The reader's locale and settings mustn't change how PostgreSQL reads the values.
const opening: Text = """
  BEGIN;

  -- Only PostgreSQL nests comments, so SQLite skips the lines that start like these.
  {only_postgres} SET LOCAL client_encoding = 'UTF8';
  {only_postgres} SET LOCAL standard_conforming_strings = on;

  """

// An INSERT ends with the row that takes it past this size.
const statement_bytes = 1 << 16

pub fn write(made: Database) -> Text {
  claim if succeeds { capacity.check(made) succeeds }

  capacity.check(made)
  var namespace = copy made.namespace
  permit = Permit { name: quoted(namespace.add("tablesplit_permit")) }
  indexes = made.tables.map(own => {
    if own.has_missing_key() { some(namespace.add("{own.name}_join")) } else { none }
  })

  names = made.tables.map(own => own.name) + indexes.filter_map(name => name)
  var out = opening + permit.request(names + [database.view_name])

  // A table comes after those that it references, so that every key holds all along.
  for position, own in reverse made.tables {
    // An index needs a name that no table has, and PostgreSQL's choice might be a later table's.
    out.add(create_table(made, own, namespace.add("{own.name}_key")))
    add_rows(edit out, own, permit)
    if indexes[position] is some(name) { out.add(create_index(own, name)) }

    // Without statistics, PostgreSQL expects each join on a missing key to multiply the rows.
    out.add("{only_postgres} ANALYZE {quoted(own.name)};\n")
  }

  out.add(create_view(made, edit namespace))
  out.add("\n{permit.roll_back_if_refused()}COMMIT;\n")
  out
}

// After an error, PostgreSQL ignores the rest of a transaction, but the sqlite3 shell carries on
// and commits. So in SQLite a script first asks for a *permit*: a row in a temporary table, which
// it only gets if its names are free. Without that, it inserts nothing and is rolled back.
type Permit { name: Text }

fn Permit.create_table(self) -> Text {
  rule = `CONSTRAINT "a name that this script creates is already taken" CHECK (is_free)`
  only_sqlite("CREATE TEMP TABLE IF NOT EXISTS {@name} (is_free {rule});")
}

// This comes first, so that a program that stops at an error has changed nothing.
fn Permit.request(self, names: [Text]) -> Text {
  listed = names.map(name => literal(name).replace("/", "' || '/' || '")).join(", ")
  "\n-- Only SQLite reads these lines. It loads nothing if one of the names is taken.\n"
    + @create_table()
    + only_sqlite(
      "INSERT INTO temp.{@name} SELECT count(*) = 0 "
        + "FROM (SELECT * FROM sqlite_master UNION ALL SELECT * FROM sqlite_temp_master) "
        + "WHERE type <> 'trigger' AND name COLLATE NOCASE IN ({listed});"
    )
}

fn Permit.is_granted(self) -> Text { "EXISTS (SELECT * FROM temp.{@name})" }

// The table isn't there yet if another program had the database locked at the start.
fn Permit.roll_back_if_refused(self) -> Text {
  @create_table()
    + only_sqlite("INSERT OR ROLLBACK INTO temp.{@name} SELECT 0 WHERE NOT {@is_granted()};")
    + only_sqlite("DROP TABLE IF EXISTS temp.{@name};")
}

fn quoted(name: Str) -> Text { `"` + name.replace(`"`, `""`) + `"` }

fn key_list(own: SqlTable) -> Text { own.key().map(field => quoted(field.name)).join(", ") }

fn create_table(made: Database, own: SqlTable, key_name: Str) -> Text {
  var lines = own.fields.map(field => "{quoted(field.name)} {field.definition()}")
  lines.push("CONSTRAINT {quoted(key_name)} {own.key_kind()} ({key_list(own)})")
  for position in own.references {
    target = made.tables[position]
    key = key_list(target)
    lines.push("FOREIGN KEY ({key}) REFERENCES {quoted(target.name)} ({key})")
  }

  "\nCREATE TABLE {quoted(own.name)} (\n  {lines.join(",\n  ")}\n);\n"
}

// Rolling back isn't enough for rows. Someone else's table could end the transaction by a trigger
// or a constraint, and then each later statement would be committed by itself.
fn add_rows(edit out: Text, own: SqlTable, permit: Permit) {
  var row = 0
  while row < own.row_count() {
    start = out.size
    out.add("INSERT INTO {quoted(own.name)} {only_sqlite("SELECT * FROM (")}VALUES\n")
    loop {
      add_row(edit out, own, row)
      row += 1
      if row == own.row_count() or out.size - start > statement_bytes { break }
      out.add(",\n")
    }

    out.add("\n{only_sqlite(") WHERE {permit.is_granted()}")};\n")
  }
}

fn add_row(edit out: Text, own: SqlTable, row: Int) {
  out.push('(')
  for position, field in own.fields {
    if position > 0 { out.push(',') }
    if field.value(row) is some(value) {
      if field.sql_type is :bigint | :numeric { out.add(value) } else { out.add(literal(value)) }
    } else {
      out.add("NULL")
    }
  }

  out.push(')')
}

// The sqlite3 shell drops a CR that ends a line, even inside quotes. So each CR is written with a
// space after it, which the database takes out again.
fn literal(text: Str) -> Text {
  plain = "'{text.replace("'", "''")}'"
  if not text.contains("\r\n") { return plain }
  "replace({plain.replace("\r", "\r ")}, '\r ', '\r')"
}

// `=` never matches NULL, and PostgreSQL can only answer IS NOT DISTINCT FROM by trying every pair
// of rows. So a missing key is joined as this value, and told from the real one by a second test.
table stand_in(sql_type: SqlType) -> Str {
  :bigint or :numeric => "0"
  :date               => "'0001-01-01'"
  :text               => "''"
}

// What's compared for one column of a key. `column` is either side's, in SQL.
fn join_value(key: Field, column: Str) -> Text {
  if key.has_missing() { "coalesce({column}, {stand_in(key.sql_type)})" } else { column }
}

// Without this, SQLite would read the whole table for each row of the view.
fn create_index(own: SqlTable, name: Str) -> Text {
  values = own.key().map(key => join_value(key, quoted(key.name)))
  "CREATE INDEX {quoted(name)} ON {quoted(own.name)} ({values.join(", ")});\n"
}

// The table that each column is taken from.
type Sources = Map<Text, Text>

fn qualified(source: Str, column: Str) -> Text { "{quoted(source)}.{quoted(column)}" }

// Every row has its match. The join is LEFT so that neither planner can misjudge how many do.
fn join_clause(lookup: SqlTable, sources: Sources) -> Text {
  var tests = List<Text>()
  for key in lookup.key() {
    (offered, wanted) = (qualified(lookup.name, key.name), qualified(sources[key.name], key.name))
    tests.push("{join_value(key, offered)} = {join_value(key, wanted)}")
    if key.has_missing() { tests.push("({offered} IS NULL) = ({wanted} IS NULL)") }
  }

  "\nLEFT JOIN {quoted(lookup.name)} ON {tests.join("\n  AND ")}"
}

fn select(columns: [Text], sources: Sources, start: Str, joins: [Text]) -> Text {
  listed = columns.map(name => "{qualified(sources[name], name)} AS {quoted(name)}")
  "SELECT\n  {listed.join(",\n  ")}\nFROM {quoted(start)}{joins.join("")}"
}

// SQLite joins at most 64 tables at once.
const lookups_per_step = 63

// If there are too many tables for one join, each step's result is the next one's first table.
fn create_view(made: Database, edit namespace: Namespace) -> Text {
  var start = made.tables[0].name, steps = List<Text>()
  var sources = Map.of(made.tables[0].fields, field => (field.name, start))
  var joins = List<Text>()
  for lookup in made.tables[1..] {
    if joins.size == lookups_per_step {
      query = select(sources.keys(), sources, start, joins)
      start = namespace.add("step_{steps.size + 1}")
      steps.push("{quoted(start)} AS MATERIALIZED (\n{query}\n)")
      sources = Map.of(sources.keys(), name => (name, start))
      joins.clear()
    }

    joins.push(join_clause(lookup, sources))
    for field in lookup.fields[lookup.key_size..] { sources[field.name] = lookup.name }
  }

  earlier = if steps.is_empty() { "" } else { "WITH {steps.join(",\n")}\n" }
  query = select(made.view_columns, sources, start, joins)
  "\nCREATE VIEW {quoted(database.view_name)} AS\n{earlier}{query};\n"
}
