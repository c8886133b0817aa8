// Writes a path as one word of a bash script.

part proofs/bash

// The bytes that bash reads `word` as, or none unless it's a single quoted string of a kind that's
// modeled here. Bash expands nothing in either kind.
pub spec fn value_of(word: [u8]) -> [u8]? {
  if word.size >= 2 and word[0] == '\'' and word[word.size - 1] == '\'' {
    inside = word[1..word.size - 1]
    if inside.has('\'') { none } else { inside }
  } else if word.size >= 3 and word[0] == '$' and word[1] == '\'' and word[word.size - 1] == '\'' {
    unescaped(word[2..word.size - 1])
  } else {
    none
  }
}

// Reads the inside of $'…'. Bash has other escapes than \xNN, but a script mustn't use them.
spec fn unescaped(text: [u8]) -> [u8]? {
  first = text.first() else return some([])
  if first == '\'' { return none }
  if first != '\\' { return [first] + try unescaped(text[1..]) }
  if text.size < 4 or text[1] != 'x' { return none }
  [u8(16 * try hex_value(text[2]) + try hex_value(text[3]))] + try unescaped(text[4..])
}

spec fn hex_value(digit: u8) -> Int? {
  match digit {
    '0'..='9' => Int(digit) - '0'
    'a'..='f' => Int(digit) - 'a' + 10
    else => none
  }
}

pub spec fn is_printable(text: [u8]) -> Bool {
  every byte in text { ' ' <= byte <= '~' }
}

// The word is all printable ASCII, so it can't end a comment, and it reads the same in any locale.
// Bash can't pass a zero byte to a program, so a word that has one belongs only in a comment.
pub fn quote(path: [u8]) -> Text {
  claim value_of(result) == path
  claim is_printable(result)
  claim (result.bytes[0] == '\'')
    == (is_printable(path) and not path.has('\'') and not path.has('\\'))

  var inside = ""
  for done, byte in path {
    invariant inside.bytes == escaped(path[..done])

    if is_literal(byte) { inside.push(byte) } else { inside.add("\\x{byte.hex(2)}") }
  }

  proof reads_back(path, [])
  if path.all(is_literal) { "'{inside}'" } else { "$'{inside}'" }
}

// True if the byte can stand for itself in either kind of quotes.
fn is_literal(byte: u8) -> Bool { byte is ' '..='~' and byte is not '\'' | '\\' }
