// One cell of a delimited file: where it ends, and which value it stands for. A cell's *spelling*
// is its bytes in the file, with any quotes.

pub type Delimiter = u8 where it < 128 and it != '"' and it != '\r' and it != '\n'

// How a file is written. If `has_quotes` is false, a quotation mark is a character like any other.
pub data Dialect { delimiter: Delimiter = ',', has_quotes: Bool = true, has_header: Bool = true }

pub type Value = missing | text(List<u8>)

pub type QuoteError = unclosed_quote | text_after_quote

pub fn is_line_break(byte: u8) -> Bool { byte == '\n' or byte == '\r' }

fn Dialect.ends_cell(self, byte: u8) -> Bool { byte == @delimiter or is_line_break(byte) }

pub fn Dialect.is_quoted(self, spelling: [u8]) -> Bool {
  @has_quotes and spelling.size > 0 and spelling[0] == '"'
}

// Returns the size of the cell that `input` starts with.
pub fn Dialect.cell_size(self, input: [u8]) -> Size {
  claim if succeeds {
    result == input.size or (result < input.size and @ends_cell(input[result]))
  }

  if not @is_quoted(input) {
    return input.find_where(byte => @ends_cell(byte)) else input.size
  }

  var at = 1
  loop {
    at += 1 + (input[at..].find('"') else fail QuoteError.unclosed_quote)
    if at == input.size or @ends_cell(input[at]) { return at }
    if input[at] != '"' { fail QuoteError.text_after_quote }
    at += 1
  }
}

// Takes a spelling that `cell_size` has accepted.
pub fn Dialect.value(self, spelling: [u8]) -> Value {
  // Only a cell with nothing in it, not even quotes, is missing.
  claim (result is :missing) == (spelling.size == 0)

  if spelling.is_empty() { return :missing }
  if not @is_quoted(spelling) { return :text(copy spelling) }
  :text(spelling[1..spelling.size - 1].replace(`""`, `"`))
}
