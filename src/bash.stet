// Writes a path as one word of a bash script.

// The word is all printable ASCII, so it can't end a comment, and it reads the same in any locale.
// Bash can't pass a zero byte to a program, so a word that has one belongs only in a comment.
pub fn quote(path: [u8]) -> Text {
  var word = if path.all(is_literal) { "'" } else { "$'" }
  for byte in path {
    if is_literal(byte) { word.push(byte) } else { word.add("\\x{byte.hex(2)}") }
  }

  word + "'"
}

// True if the byte can stand for itself in either kind of quotes.
fn is_literal(byte: u8) -> Bool { byte is ' '..='~' and byte is not '\'' | '\\' }
