// Gives a path the name that it has on the new system.

import ./stages { Index, Stage, top_of }

// One `--rename`'s OLD and NEW, as they were typed. Each follows the rule for a stage.
pub type Rename = (Stage, Stage)

pub type Renames = List<Rename> where has_no_repeats(it), "has the same OLD twice"

fn has_no_repeats(given: [Rename]) -> Bool {
  Set.of(given.map(rename => top_of(rename.0))).size == given.size
}

pub type Renamer { olds: Index, new_by_old: Map<List<u8>, List<u8>> }

pub fn Renamer.new(given: Renames) -> Renamer {
  Renamer {
    olds: Index.new(given.map(rename => rename.0)),
    new_by_old: Map.of(given, rename => (top_of(rename.0), top_of(rename.1))),
  }
}

pub spec fn Renamer.renamed(self, path: [u8]) -> [u8] { @renamed_within(path, path.size) }

// Tries each beginning of the path that has at most `size` bytes, longest first.
spec fn Renamer.renamed_within(self, path: [u8], size: Int) -> [u8] {
  if not 0 <= size <= path.size { return path }
  if @new_by_old.get(path[..size]) is some(new) and stages.is_at_or_below(path, path[..size]) {
    return new + path[size..]
  }

  @renamed_within(path, size - 1)
}

// Replaces the longest OLD that the path is at or below, if there is one.
pub fn Renamer.new_path(self, path: [u8]) -> List<u8> {
  claim result == @renamed(path)

  fitting = @olds.tops_covering(path)
  longest = fitting.max_by(top => top.size) else return path
  new = @new_by_old.get(longest) else panic("each OLD has a NEW")
  new + path[longest.size..]
}
