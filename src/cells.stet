// One cell of a delimited file: where it ends, and which value it stands for. A cell's *spelling*
// is its bytes in the file, with any quotes.
part proofs/cells

pub type Delimiter = u8 where it < 128 and it != '"' and it != '\r' and it != '\n'

// How a file is written. If `has_quotes` is false, a quotation mark is a character like any other.
pub data Dialect { delimiter: Delimiter = ',', has_quotes: Bool = true, has_header: Bool = true }

pub type Value = missing | text(List<u8>)

pub type QuoteError = unclosed_quote | text_after_quote

pub fn is_line_break(byte: u8) -> Bool { byte == '\n' or byte == '\r' }

fn Dialect.ends_cell(self, byte: u8) -> Bool { byte == @delimiter or is_line_break(byte) }

pub fn Dialect.is_quoted(self, spelling: [u8]) -> Bool {
  @has_quotes and spelling.size > 0 and spelling[0] == '"'
}

// Whether every quotation mark in this text is one of a pair.
spec fn is_escaped(text: [u8]) -> Bool {
  if text.size == 0 { return true }
  if text[0] != '"' { return is_escaped(text[1..]) }
  text.size >= 2 and text[1] == '"' and is_escaped(text[2..])
}

// A text as it's written between quotes.
pub spec fn escaped(text: [u8]) -> [u8] {
  text.flat_map(byte => if byte == '"' { ['"', '"'] } else { [byte] })
}

pub spec fn Dialect.opens_quote(self, spelling: [u8]) -> Bool {
  @has_quotes and spelling.size > 0 and spelling[0] == '"'
}

// A cell that opens a quote closes it, and doubles any that it holds.
pub spec fn Dialect.is_cell(self, spelling: [u8]) -> Bool {
  not @opens_quote(spelling)
    or (spelling.size >= 2
      and spelling[spelling.size - 1] == '"'
      and is_escaped(spelling[1..spelling.size - 1]))
}

pub spec fn Dialect.text_of(self, spelling: [u8]) -> [u8] {
  if not @opens_quote(spelling) or spelling.size < 2 { return spelling }
  spelling[1..spelling.size - 1].replace(['"', '"'], ['"'])
}

// Two cells have one value if they hold the same text, and both or neither are missing.
pub spec fn Dialect.same_value(self, a: [u8], b: [u8]) -> Bool {
  (a.size == 0) == (b.size == 0) and @text_of(a) == @text_of(b)
}

// Taking off the quotes loses nothing, since they can be put back.
pub proof fn unquoting_is_reversible(dialect: Dialect, spelling: [u8]) {
  require dialect.is_cell(spelling) and dialect.opens_quote(spelling)
  claim spelling == ['"'] + escaped(dialect.text_of(spelling)) + ['"']

  escaping_undoes_replace(spelling[1..spelling.size - 1])
}

// Returns the size of the cell that `input` starts with.
pub fn Dialect.cell_size(self, input: [u8]) -> Size {
  claim if succeeds {
    result == input.size or (result < input.size and @ends_cell(input[result]))
  }

  claim if succeeds { @is_cell(input[..result]) }

  if not @is_quoted(input) {
    return input.find_where(byte => @ends_cell(byte)) else input.size
  }

  var at = 1
  loop {
    // Every quotation mark since the opening one has been doubled.
    invariant 1 <= at <= input.size and is_escaped(input[1..at])

    spec start = at
    at += 1 + (input[at..].find('"') else fail QuoteError.unclosed_quote)
    prove is_escaped(input[1..at - 1]) by {
      escaped_parts_join(input[1..start], input[start..at - 1])
    }

    if at == input.size or @ends_cell(input[at]) { return at }
    if input[at] != '"' { fail QuoteError.text_after_quote }
    proof escaped_parts_join(input[1..at - 1], ['"', '"'])
    at += 1
  }
}

// Takes a spelling that `cell_size` has accepted.
pub fn Dialect.value(self, spelling: [u8]) -> Value {
  // Only a cell with nothing in it, not even quotes, is missing.
  claim (result is :missing) == (spelling.size == 0)
  claim if result is :text(text) { text == @text_of(spelling) }

  if spelling.is_empty() { return :missing }
  if not @is_quoted(spelling) { return :text(copy spelling) }
  :text(spelling[1..spelling.size - 1].replace(`""`, `"`))
}

pub spec fn Dialect.spells(self, spelling: [u8], value: Value) -> Bool {
  match value {
    :missing => spelling.size == 0
    :text(text) => spelling.size > 0 and text == @text_of(spelling)
  }
}

// Returns the position of each spelling's value in `values`, and adds those that aren't there yet.
pub fn Dialect.number_values(self, spellings: [[u8]], edit values: Map<Value, ()>) -> List<u32> {
  claim result.size == spellings.size and (old values.keys()).is_prefix_of(values.keys())
  claim every i, number in result {
    number < values.size and @spells(spellings[i], values.keys()[number])
  }

  // If every spelling added a value, no two have the same.
  claim if values.size == old values.size + spellings.size {
    every i, number in result { number == old values.size + i }
  }

  var numbers = List<u32>()
  numbers.reserve(spellings.size)
  for at, spelling in spellings {
    invariant values.size <= old values.size + at

    numbers.push(u32(values.position_or_insert(@value(spelling), ())))
  }

  numbers
}
