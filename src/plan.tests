import ./loader { Record }

// Numbers the entries from 1. Each row is a path, a mask and a root owner.
fn accept(rows: [(Str, u64, u32?)]) -> List<Entry> {
  var accepted = List<Entry>()
  for index, (path, mask, root_owner) in rows {
    version: u8 = if root_owner is none { 1 } else { 2 }
    record = Record { number: u32(index + 1), path: path.bytes, version, root_owner, mask }
    :accepted(entry) = entries.judge(record) else panic("the version fits the owner")
    accepted.push(entry)
  }

  accepted
}

fn actions(rows: [(Str, u64, u32?)]) -> List<Action> {
  steps(accept(rows), Renamer.new([])).map(step => step.action)
}

test "each path has one step, where its first entry stands" {
  expect steps(accept([("/b", 1, 7), ("/a", 0, none), ("/b", 1, 7)]), Renamer.new([])) == [
    Step { path: "/b".bytes, numbers: [1, 3], action: :set(Grant { mask: 1, root_owner: 7 }) },
    Step { path: "/a".bytes, numbers: [2], action: :empty },
  ]
}

test "a path is held if any of its entries differs in its bits or its owner" {
  disagree: List<Action> = [:held([:entries_disagree])]
  expect actions([("/a", 1, none), ("/a", 3, none), ("/a", 1, none)]) == disagree
  expect actions([("/a", 0, none), ("/a", 1, none)]) == disagree
  expect actions([("/a", 1, 7), ("/a", 1, 8)]) == disagree
  expect actions([("/a", 1, none), ("/a", 1, 0)]) == disagree
  expect actions([("/a", 0, 0), ("/a", 0, none)]) == disagree
}

test "an unknown bit holds a path, and the last known one doesn't" {
  expect actions([("/a", 1 << 41, none)]) == [:held([:unknown_bits(1 << 41)])]
  expect actions([("/a", 1 << 40, none)]) == [:set(Grant { mask: 1 << 40, root_owner: none })]
}

test "a held path has every reason, and the unknown bits of all its entries" {
  expect actions([("a", 1 << 63, none), ("a", 1, none), ("a", 1 << 41, none)])
    == [:held([:entries_disagree, :unknown_bits((1 << 63) | (1 << 41)), :path_not_plain])]
}

test "a path that isn't plain is held, even with no capabilities" {
  expect actions([("/a/", 0, none)]) == [:held([:path_not_plain])]
}

test "paths that are renamed to the same one share its step" {
  renamer = Renamer.new([("/a", "/c"), ("/b", "/c")])
  expect steps(accept([("/a/x", 1, 7), ("/b/x", 1, 7), ("/c/x", 1, 7)]), renamer) == [
    Step { path: "/c/x".bytes, numbers: [1, 2, 3], action: :set(Grant { mask: 1, root_owner: 7 }) },
  ]

  other = each("/b/x", "/c/x")
  expect steps(accept([("/a/x", 1, 7), (other, each(0, 3), 7)]), renamer)
    == [Step { path: "/c/x".bytes, numbers: [1, 2], action: :held([:entries_disagree]) }]
}

test "a command is held if an entry outside the plan has its path and grants something else" {
  renamer = Renamer.new([("/a", "/b")])
  table = accept([("/a", 1, none), ("/b", 1, none), ("/b", 3, none), ("/c", 2, none), ("/b", 1, 0)])
  planned = steps(table[..1], renamer)
  expect hold_if_outside_disagrees(planned, table[..2], renamer) == planned
  expect hold_if_outside_disagrees(planned, table, renamer)
    == [Step { path: "/b".bytes, numbers: [1], action: :held([:disagrees_outside([3, 5])]) }]
}

test "an entry outside the plan doesn't change a line that's only a comment" {
  renamer = Renamer.new([("/a", "/b")])
  table = accept([("/a", each(0, 1 << 41), none), ("/b", 1, none)])
  planned = steps(table[..1], renamer)
  expect hold_if_outside_disagrees(planned, table, renamer) == planned
}
