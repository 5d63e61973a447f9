// Chooses a column's type, such that neither database changes a value or takes two for one.
import time

pub table SqlType | keyword: Str {
  bigint          | "BIGINT"
  numeric         | "NUMERIC"
  date            | "DATE"
  text            | "TEXT"
}

// SQLite keeps a NUMERIC as a float, which is exact to this many digits.
const max_digits = 15

// The digits on each side of a number's point.
pub data Digits { whole: Str, fraction: Str }

fn is_digits(text: Str) -> Bool {
  not text.is_empty() and text.bytes.all(byte => byte.is_digit())
}

// Returns none unless a database would write the number in just this way.
pub fn parse_number(text: Str) -> Digits? {
  unsigned = text.trim_prefix("-")
  (whole, fraction) = unsigned.cut('.')
  if not is_digits(whole) or (whole.size > 1 and whole[0] == '0') { return none }
  if fraction is some(digits) and not is_digits(digits) { return none }
  if text.starts_with("-") and unsigned.bytes.all(byte => byte is '0' | '.') { return none }
  Digits { whole, fraction: fraction else "" }
}

fn is_bigint(text: Str) -> Bool { parse_number(text) is not none and text.to_int() is not none }

fn is_numeric(text: Str) -> Bool {
  parse_number(text) is some(digits) and digits.whole.size + digits.fraction.size <= max_digits
}

fn is_date(text: Str) -> Bool { time.Date.parse(text) is some(date) and date.year >= 1 }

// A number without the zeros that end its fraction, or a point that's left with no digits.
fn shortest_form(number: Str) -> Str {
  if not number.has('.') { return number }
  last = number.bytes.find_last_where(byte => byte != '0') else panic("it has a point")
  number.first_bytes(last + 1).trim_suffix(".")
}

fn has_two_forms(numbers: [Text]) -> Bool {
  var forms = Map<Str, Str>()
  for number in numbers {
    if forms.put(shortest_form(number), number) is some(other) and other != number { return true }
  }

  false
}

// Takes the values that aren't missing, which may repeat.
pub fn type_of(values: [Text]) -> SqlType {
  if values.is_empty() { return :text }
  if values.all(value => is_bigint(value)) { return :bigint }
  if values.all(value => is_numeric(value)) and not has_two_forms(values) { return :numeric }
  if values.all(value => is_date(value)) { :date } else { :text }
}
