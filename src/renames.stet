// Gives a path the name that it has on the new system.

import ./stages { Index, Stage, top_of }

// One `--rename`'s OLD and NEW, as they were typed. Each follows the rule for a stage.
pub type Rename = (Stage, Stage)

pub type Renames = List<Rename> where has_no_repeats(it), "has the same OLD twice"

fn has_no_repeats(given: [Rename]) -> Bool {
  Set.of(given.map(rename => top_of(rename.0))).size == given.size
}

pub type Renamer { olds: Index, new_by_old: Map<List<u8>, List<u8>> }

pub fn Renamer.new(given: Renames) -> Renamer {
  Renamer {
    olds: Index.new(given.map(rename => rename.0)),
    new_by_old: Map.of(given, rename => (top_of(rename.0), top_of(rename.1))),
  }
}

// Replaces the longest OLD that the path is at or below, if there is one.
pub fn Renamer.new_path(self, path: [u8]) -> List<u8> {
  fitting = @olds.tops_covering(path)
  longest = fitting.max_by(top => top.size) else return path
  new = @new_by_old.get(longest) else panic("each OLD has a NEW")
  new + path[longest.size..]
}
