// Lemmas about quotes.
part of cells

proof fn escaping_undoes_replace(text: [u8]) {
  require is_escaped(text)
  claim escaped(text.replace(['"', '"'], ['"'])) == text
  decreases text.size

  if text.size == 0 { return }
  if text[0] == '"' {
    prove text.find_bytes(['"', '"']) == 0
    escaping_undoes_replace(text[2..])
  } else {
    replace_skips(text)
    escaping_undoes_replace(text[1..])
  }
}

proof fn replace_skips(text: [u8]) {
  require text.size > 0 and text[0] != '"'
  claim text.replace(['"', '"'], ['"']) == [text[0]] + text[1..].replace(['"', '"'], ['"'])
}

proof fn escaped_parts_join(a: [u8], b: [u8]) {
  require is_escaped(a) and is_escaped(b)
  claim is_escaped(a + b)
}
