// Names that SQLite and PostgreSQL both accept, and both tell apart.

// PostgreSQL cuts a longer name short, and two of them could then be the same.
const max_bytes = 63

// Every table in PostgreSQL has these columns already.
fn is_system_column(name: Str) -> Bool {
  name is "tableoid" | "xmin" | "cmin" | "xmax" | "cmax" | "ctid"
}

// SQLite takes the name away from a view's column that's called true or false, even in quotes.
fn is_legal(name: Str) -> Bool {
  1 <= name.size <= max_bytes
    and not is_system_column(name)
    and name.lower_ascii() is not ("true" | "false")
}

// All that SQLite can tell of a name. It ignores ASCII case, and its shell reads CR LF as LF.
fn folded(name: Str) -> Text { name.lower_ascii().replace("\r\n", "\n") }

// Each database keeps a prefix for its own tables, which no ending mends, and an index's name adds
// an underscore to its table's. A line break would end one of the script's comments.
pub fn can_name_table(name: Str) -> Bool {
  name.cut('_').0.lower_ascii() is not ("pg" | "sqlite") and not name.has('\n')
}

// The names that have been given out, among a table's columns or among a database's tables.
pub type Namespace { taken: Set<Text> = Set() }

pub fn Namespace.new() -> Namespace { Namespace {} }

// Takes this name if it's legal and free.
fn Namespace.keep(edit self, name: Str) -> Bool {
  claim result == (is_legal(name) and not (old @taken).has(folded(name)))
  claim every other: Text {
    @taken.has(other) == ((old @taken).has(other) or (result and other == folded(name)))
  }

  is_legal(name) and @taken.add(folded(name))
}

// Takes this name, or else the first of name_2, name_3 and so on that's free, each cut to fit.
pub fn Namespace.add(edit self, wanted: Str) -> Text {
  claim is_legal(result) and not (old @taken).has(folded(result))
  claim every other: Text {
    @taken.has(other) == ((old @taken).has(other) or other == folded(result))
  }

  var name: Text = wanted.first_bytes(max_bytes), number = 1
  while not @keep(name) {
    number += 1
    ending = "_{number}"
    name = wanted.first_bytes(max_bytes - ending.size) + ending
  }

  name
}

// The names that can stay are taken first, so that one that's made up avoids the later ones too.
pub fn Namespace.add_all(edit self, wanted: [Text]) -> List<Text> {
  claim result.size == wanted.size and every name in result {
    is_legal(name) and @taken.has(folded(name)) and not (old @taken).has(folded(name))
  }

  // Neither database can take two of them for one.
  claim every a, name in result {
    1 <= name.size <= 63 and every b in 0..a { name.lower_ascii() != result[b].lower_ascii() }
  }

  // A name is only changed if it has to be.
  claim every a, name in wanted {
    if may_stay(old self, wanted, a) { result[a] == name }
  }

  var stays = List<Bool>()
  for position, name in wanted {
    invariant every other in @taken {
      (old @taken).has(other) or any b in 0..position { folded(wanted[b]) == other }
    }

    invariant every a in 0..position {
      if may_stay(old self, wanted, a) { stays[a] }
    }

    stays.push(@keep(name))
  }

  var names = copy wanted
  for position, name in wanted {
    invariant names.size == wanted.size and @holds(old self, names, stays, position)

    if not stays[position] { names[position] = @add(name) }
  }

  names
}

spec fn may_stay(before: Namespace, wanted: [Text], position: Int) -> Bool {
  wanted.get(position) is some(name)
    and is_legal(name)
    and not before.taken.has(folded(name))
    and every b in 0..position { folded(wanted[b]) != folded(name) }
}

// The names that stay, and all of the first `settled`, have each been taken just once since
// `before`.
spec fn Namespace.holds(
  self,
  before: Namespace,
  names: [Text],
  stays: [Bool],
  settled: Int,
) -> Bool {
  stays.size <= names.size
    and (every other in before.taken { @taken.has(other) })
    and every a in 0..stays.size {
      if stays[a] or a < settled {
        is_legal(names[a])
          and @taken.has(folded(names[a]))
          and not before.taken.has(folded(names[a]))
          and every b in 0..a {
            if stays[b] or b < settled { folded(names[a]) != folded(names[b]) }
          }
      }
    }
}
