// Names that SQLite and PostgreSQL both accept, and both tell apart.

// PostgreSQL cuts a longer name short, and two of them could then be the same.
const max_bytes = 63

// Every table in PostgreSQL has these columns already.
fn is_system_column(name: Str) -> Bool {
  name is "tableoid" | "xmin" | "cmin" | "xmax" | "cmax" | "ctid"
}

// SQLite takes the name away from a view's column that's called true or false, even in quotes.
fn is_legal(name: Str) -> Bool {
  1 <= name.size <= max_bytes
    and not is_system_column(name)
    and name.lower_ascii() is not ("true" | "false")
}

// All that SQLite can tell of a name. It ignores ASCII case, and its shell reads CR LF as LF.
fn folded(name: Str) -> Text { name.lower_ascii().replace("\r\n", "\n") }

// Each database keeps a prefix for its own tables, which no ending mends, and an index's name adds
// an underscore to its table's. A line break would end one of the script's comments.
pub fn can_name_table(name: Str) -> Bool {
  name.cut('_').0.lower_ascii() is not ("pg" | "sqlite") and not name.has('\n')
}

// The names that have been given out, among a table's columns or among a database's tables.
pub type Namespace { taken: Set<Text> = Set() }

pub fn Namespace.new() -> Namespace { Namespace {} }

// Takes this name if it's legal and free.
fn Namespace.keep(edit self, name: Str) -> Bool { is_legal(name) and @taken.add(folded(name)) }

// Takes this name, or else the first of name_2, name_3 and so on that's free, each cut to fit.
pub fn Namespace.add(edit self, wanted: Str) -> Text {
  var name: Text = wanted.first_bytes(max_bytes), number = 1
  while not @keep(name) {
    number += 1
    ending = "_{number}"
    name = wanted.first_bytes(max_bytes - ending.size) + ending
  }

  name
}

// The names that can stay are taken first, so that one that's made up avoids the later ones too.
pub fn Namespace.add_all(edit self, wanted: [Text]) -> List<Text> {
  var stays = List<Bool>(), names = List<Text>()
  for name in wanted { stays.push(@keep(name)) }
  for position, name in wanted {
    names.push(if stays[position] { name } else { @add(name) })
  }

  names
}
