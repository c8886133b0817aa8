// Gives a path the name that it has on the new system.

import ./paths { TopFinder, TypedPath, covers, has_plain_form, is_at_or_below, top_of }

// One `--rename`'s OLD and NEW.
pub type Rename = (TypedPath, TypedPath)

pub type Renames = List<Rename> where has_no_repeats(it), "has the same OLD twice"

fn has_no_repeats(given: [Rename]) -> Bool {
  claim result == every at in 0..given.size {
    every earlier in 0..at { top_of(given[earlier].0) != top_of(given[at].0) }
  }

  Set.of(given.map(rename => top_of(rename.0))).size == given.size
}

pub type Renamer { olds: TopFinder, new_by_old: Map<List<u8>, List<u8>> }
  claim every top: List<u8> { @olds.tops.has(top) == @new_by_old.has(top) }

pub fn Renamer.new(given: Renames) -> Renamer {
  claim if given.is_empty() {
    every path: List<u8> { result.renamed(path) == path }
  }

  claim every rename in given { result.new_by_old.get(top_of(rename.0)) == top_of(rename.1) }
  claim every top, _ in result.new_by_old {
    any rename in given { top_of(rename.0) == top }
  }

  Renamer {
    olds: TopFinder.new(given.map(rename => rename.0)),
    new_by_old: Map.of(given, rename => (top_of(rename.0), top_of(rename.1))),
  }
}

spec fn Renamer.fits(self, path: [u8], size: Int) -> Bool {
  0 <= size <= path.size and @new_by_old.has(path[..size]) and is_at_or_below(path, path[..size])
}

// The size of the longest OLD that fits the path and has at most `limit` bytes.
spec fn Renamer.longest_fit(self, path: [u8], limit: Int) -> Int? {
  claim if result is some(size) { size <= limit and @fits(path, size) }
  claim every size in 0..=limit {
    if @fits(path, size) { result is some(longest) and size <= longest }
  }

  if limit < 0 { return none }
  if @fits(path, limit) { limit } else { @longest_fit(path, limit - 1) }
}

pub spec fn Renamer.renamed(self, path: [u8]) -> [u8] {
  size = @longest_fit(path, path.size) else return path
  new = @new_by_old.get(path[..size]) else return path
  new + path[size..]
}

// Replaces the longest OLD that the path is at or below, if there is one.
pub fn Renamer.new_path(self, path: [u8]) -> List<u8> {
  claim result == @renamed(path)

  fitting = @olds.tops_covering(path)
  longest = fitting.max_by(top => top.size) else return path
  new = @new_by_old.get(longest) else panic("each OLD has a NEW")
  new + path[longest.size..]
}

pub proof fn other_paths_stay(given: Renames, path: [u8]) {
  require every rename in given { not covers(rename.0, path) }
  claim Renamer.new(given).renamed(path) == path
}

// A rename replaces only whole parts at the start of a path, and keeps every byte after them.
pub proof fn longest_old_is_replaced(given: Renames, rename: Rename, path: [u8], rest: [u8]) {
  require given.has(rename)
  require path == top_of(rename.0) + rest, rest.is_empty() or rest[0] == '/'
  require every other in given {
    if covers(other.0, path) { top_of(other.0).size <= top_of(rename.0).size }
  }

  claim Renamer.new(given).renamed(path) == top_of(rename.1) + rest
}

// A rename doesn't change whether a path is plain, so it can't get a command for one that isn't.
pub proof fn plainness_is_kept(rename: Rename, rest: [u8]) {
  require rest.is_empty() or rest[0] == '/'
  claim has_plain_form(top_of(rename.1) + rest) == has_plain_form(top_of(rename.0) + rest)

  if rest.size > 0 {
    parts_below(top_of(rename.0), rest)
    parts_below(top_of(rename.1), rest)
  }
}

proof fn parts_below(top: [u8], rest: [u8]) {
  require top.size > 0, rest.first() == '/'
  claim (top + rest)[1..].parts('/') == top[1..].parts('/') + rest[1..].parts('/')

  prove (top + rest)[1..] == top[1..] + ['/'] + rest[1..]
}
