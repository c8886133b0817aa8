expect printable("/opt/café bar") == "/opt/café bar"
expect printable("a\tb\nc\\d") == `a\x09b\x0ac\x5cd`
expect printable([0xff, 0x1b, 0, 0x7f]) == `\xff\x1b\x00\x7f`
expect printable("\u{202e}") == `\xe2\x80\xae`

test "a printed path can be read back" (path: List<u8>) {
  var bytes = List<u8>()
  for index, piece in printable(path).bytes.split('\\').list() {
    if index == 0 {
      bytes.extend(piece)
    } else {
      bytes.push(u8(piece[1..3].parse_digits(16) else panic("an escape has two hex digits")))
      bytes.extend(piece[3..])
    }
  }

  expect bytes == path
}
