// Proves that bash reads an escaped path back as the same bytes.

part of bash

spec fn hex_digit(value: Int) -> u8 { "0123456789abcdef".bytes.get(value) else '0' }

spec fn escaped_byte(byte: u8) -> [u8] {
  if is_literal(byte) { [byte] } else { ['\\', 'x', hex_digit(byte / 16), hex_digit(byte % 16)] }
}

spec fn escaped(path: [u8]) -> [u8] {
  claim is_printable(result)
  claim if path.all(is_literal) { result == path }

  last = path.last() else return []
  escaped(path[..path.size - 1]) + escaped_byte(last)
}

proof fn reads_back(path: [u8], rest: [u8]) {
  claim if unescaped(rest) is some(value) { unescaped(escaped(path) + rest) == path + value }

  if path.last() is some(last) { reads_back(path[..path.size - 1], escaped_byte(last) + rest) }
}
