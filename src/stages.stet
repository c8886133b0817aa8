// Picks the entries that belong to the applications being moved.

import system
import ./entries { Entry, Verdict }
import ./plan

// One of `plan`'s PATHs, as it was typed.
pub type Stage = Text
  where plan.is_plain(top_of(it)), "must start with /, and have no part that's empty, . or .."

// The path that a stage covers, along with all that's below it.
fn top_of(stage: Str) -> List<u8> {
  typed = system.raw_name_bytes(stage)
  typed.strip_suffix("/") else typed
}

// A shell pattern can give thousands of stages, which is too many to try on each entry. So a path
// is cut at each size that a top has, and those cuts are looked up.
type Index { tops: Set<List<u8>>, sizes: Set<Size> }

fn Index.new(stages: [Stage]) -> Index {
  var index = Index { tops: Set(), sizes: Set() }
  for stage in stages {
    top = top_of(stage)
    index.sizes.add(top.size)
    index.tops.add(top)
  }

  index
}

fn Index.tops_covering(self, path: [u8]) -> List<List<u8>> {
  var found = List<List<u8>>()
  for size in @sizes {
    ends_part = size == path.size or path.get(size) == '/'
    if ends_part and @tops.has(path[..size]) { found.push(path[..size]) }
  }

  found
}

// Returns the verdicts that some stage covers, or all of them if there are no stages.
pub fn covered(verdicts: [Verdict], stages: [Stage]) -> List<Verdict> {
  index = Index.new(stages)
  verdicts.filter(
    verdict => stages.is_empty() or not index.tops_covering(verdict.path()).is_empty()
  )
}

// Returns the stages that cover none of these entries, in order.
pub fn unmatched(accepted: [Entry], stages: [Stage]) -> List<Stage> {
  index = Index.new(stages)
  var matched = Set<List<u8>>()
  for entry in accepted { matched.extend(index.tops_covering(entry.record.path)) }
  stages.filter(stage => not matched.has(top_of(stage)))
}
