// The names that reports and descriptions use. The pieces keep the headings as they were.
import ./cells { Dialect }
import ./encoding
import ./tables { Table }

// The name that a column's heading gives it, unless that's blank.
fn heading_name(dialect: Dialect, heading: [u8]) -> Text? {
  if dialect.value(heading) is :text(bytes) and not bytes.is_empty() {
    encoding.decode(bytes)
  } else {
    none
  }
}

// Returns a different name for each column, even if headings are blank or repeat.
pub fn column_names(source: Table) -> List<Text> {
  unique_names(source.columns.map(column => heading_name(source.dialect, column.heading)))
}

fn unique_names(headings: [Text?]) -> List<Text> {
  claim result.size == headings.size and every a in 0..result.size {
    every b in 0..a { result[a] != result[b] }
  }

  // A heading is the name of the first column that has it, and so of no other.
  claim every position, heading in headings {
    if heading is some(name) and not headings[..position].has(heading) { result[position] == name }
  }

  // A name that's made up has to avoid the later headings too.
  var taken = Set.of(headings.filter_map(heading => heading)), names = List<Text>()
  for position, heading in headings {
    invariant every name in names { taken.has(name) }
    invariant every other in headings {
      if other is some(name) { taken.has(name) }
    }

    invariant every other in headings {
      if other is some(name) { names.has(name) == headings[..position].has(other) }
    }

    if heading is some(name) and not names.has(name) {
      names.push(name)
    } else {
      names.push(claim_name(edit taken, heading else "column_{position + 1}"))
    }
  }

  names
}

// Two of these fit in a file's name on any system.
const max_stem_part = 60

// Returns a name such as by_zip for the lookup table with this key, which is safe on any system
// whatever the headings hold.
pub fn file_stem(edit taken: Set<Text>, key: [Text]) -> Text {
  var stem = "by"
  for name in key {
    stem.push('_')
    for character in name.first_bytes(max_stem_part).lower_ascii().chars {
      stem.push_char(if character is 'a'..='z' | '0'..='9' { character } else { '_' })
    }
  }

  claim_name(edit taken, stem)
}

// Takes this name, or else the first of name_2, name_3 and so on that's free.
fn claim_name(edit taken: Set<Text>, wanted: Str) -> Text {
  claim not (old taken).has(result)
  claim every name: Text { taken.has(name) == (name == result or (old taken).has(name)) }

  var name: Text = wanted, number = 1
  while taken.has(name) {
    number += 1
    name = "{wanted}_{number}"
  }

  taken.add(name)
  name
}
