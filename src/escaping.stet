// Escapes what would be unsafe or misleading to print in a path or an error.

// True if `text` has no tab or line break, nor any other control character below the space.
pub spec fn is_one_column(text: [u8]) -> Bool {
  every byte in text { byte >= ' ' }
}

// A stored path may hold any bytes. They're escaped so that a path can't forge a column or a line,
// control the terminal or hide a character, and so that two paths are never written the same way.
pub fn printable(path: [u8]) -> Text {
  claim is_one_column(result)
  claim every char in result.chars { not char.is_unsafe_to_print() and not is_invisible(char) }
  claim if path.all(byte => ' ' <= byte <= '~' and byte != '\\') { result.bytes == path }

  var text = "", at = 0
  while at < path.size {
    if path.decode_char(at) is some((char, size))
        and char != '\\'
        and not char.is_unsafe_to_print()
        and not is_invisible(char) {
      text.push_char(char)
      at += size
    } else {
      text.add("\\x{path[at].hex(2)}")
      at += 1
    }
  }

  text
}

// For an error's message, which may repeat a path that was typed.
pub fn escape_invisible(message: Str) -> Text {
  claim every char in result.chars { not is_invisible(char) }

  var text = ""
  for char in message.chars {
    if is_invisible(char) { text.add(printable("{char}")) } else { text.push_char(char) }
  }

  text
}

// The characters that show as nothing, or as if they were a plain space. README.md lists them too.
fn is_invisible(char: Char) -> Bool {
  Int(char) is 0xa0 | 0xad | 0x34f | 0x61c | 0x115f..=0x1160 | 0x1680 | 0x17b4..=0x17b5
    | 0x180b..=0x180f | 0x2000..=0x200f | 0x202a..=0x202f | 0x205f..=0x206f | 0x3000 | 0x3164
    | 0xfe00..=0xfe0f | 0xfeff | 0xffa0 | 0xfff0..=0xfff8 | 0x1bca0..=0x1bca3 | 0x1d173..=0x1d17a
    | 0xe0000..=0xe0fff
}
