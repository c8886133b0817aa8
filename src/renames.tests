fn apply(given: Renames, path: Str) -> List<u8> { Renamer.new(given).new_path(path) }

test "a rename replaces its OLD, and keeps whatever is below it" {
  rename: Rename = (each("/bin", "/bin/"), each("/usr/bin", "/usr/bin/"))
  rest = each("", "/", "/ping", "//ping", "/../bin", "/bin/bin", "/a\0b")
  expect apply([rename], "/bin{rest}") == "/usr/bin{rest}"
}

test "a rename doesn't fit a longer name, a parent, a later part or another spelling" {
  path = each("/opt/mailer", "/opt/mai", "/opt", "", "/x/opt/mail", "/opt//mail", "opt/mail")
  expect apply([("/opt/mail", "/srv")], path) == path
}

test "the longest OLD that fits wins, in either order" {
  var given: List<Rename> = [
    ("/opt", "/a/long/name"),
    ("/opt/mail", "/b"),
    ("/opt/web", "/opt/web"),
  ]
  if each(false, true) { given.reverse() }
  expect apply(given, "/opt/mail/send") == "/b/send"
  expect apply(given, "/opt/mailer") == "/a/long/name/mailer"
  expect apply(given, "/opt/web/run") == "/opt/web/run"
}

test "a path is renamed only once" {
  expect apply([("/a", "/b"), ("/b", "/a")], "/a/x") == "/b/x"
  expect apply([("/a", "/b"), ("/b", "/a")], "/b/x") == "/a/x"
  expect apply([("/a", "/a/a")], "/a/x") == "/a/a/x"
}

test "an OLD can't be repeated, but a NEW can" {
  expect Renames.of([("/a", "/b"), ("/c", "/d"), (each("/a", "/a/"), each("/b", "/e"))]) is none
  expect Renames.of([("/a", "/b"), ("/c", "/b")]) is not none
}
