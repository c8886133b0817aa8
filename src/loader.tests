// These tests call the real C code, in its sandbox. test/tables.py lists what the tables hold.

fn open(name: Str) -> Table { Table.open(grants.readable("testdata/tables"), name) }

test "an open table gives its records in any order, and more than once" {
  table = open("capabilities.fcap")
  relay = Record {
    number: 5,
    path: "/opt/relay".bytes,
    version: 2,
    root_owner: 100_000,
    mask: 0x8000_0000_0400,
  }

  expect table.count() == 6
  expect table.record(5) == relay
  expect table.record(1).path == "/usr/bin/ping".bytes
  expect table.record(5) == relay
}

test "an owner of 0 isn't the same as no owner" {
  table = open("capabilities.fcap")
  expect table.record(1).root_owner is none
  expect table.record(2).root_owner == 0
}

test "a record with an unknown version is refused, and the table stays usable" {
  table = open("capabilities.fcap")
  expect table.record(6) fails UnknownVersion { number: 6, version: 3, .. }
  expect table.record(1).version == 1
}

test "a path finds each of its records, and only an exact path does" {
  table = open("capabilities.fcap")
  expect table.find("/opt/relay") == [4, 5]
  expect table.find("/opt/next") == [6]
  expect table.find(each("", "/opt", "/opt/relay/", "/opt/relaz", "/opt/relay\0")) == []
}

test "a table may be empty" {
  table = open("empty.fcap")
  expect table.count() == 0 and table.find("/opt/relay") == []
}

test "a table that can't be loaded is refused" {
  name = each("missing", "cut_short.fcap", "", "..", "../tables/empty.fcap", "empty.fcap\0x")
  expect open(name) fails glue.LibraryError { .. }
}
