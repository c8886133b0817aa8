test "printable ASCII goes in single quotes, where bash expands nothing" {
  expect quote("") == "''"
  expect quote("/opt/my app/$(id);*") == "'/opt/my app/$(id);*'"
  expect quote(" !\"#`~") == "' !\"#`~'"
}

test "a single quote, a backslash and any other byte are written in hex" {
  expect quote("/opt/it's") == `$'/opt/it\x27s'`
  expect quote(`/opt/a\x41`) == `$'/opt/a\x5cx41'`
  expect quote("/opt/a\necho hi") == `$'/opt/a\x0aecho hi'`
  expect quote("/opt/café") == `$'/opt/caf\xc3\xa9'`
  expect quote([0, 0x1f, 0x7f, 0xff]) == `$'\x00\x1f\x7f\xff'`
}
