// Reads bytes from a file, or from the command line, as text.

// What isn't UTF-8 is most likely Latin-1, so it's read as that.
pub fn decode(bytes: [u8]) -> Text {
  if bytes.utf8() is some(text) { text } else { from_latin1(bytes) }
}

pub fn from_latin1(bytes: [u8]) -> Text {
  var text = ""
  for byte in bytes { text.push_char(Char(byte)) }
  text
}
