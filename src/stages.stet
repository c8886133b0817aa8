// Picks the entries that belong to the applications being moved.

import system
import ./entries { Entry, Verdict }
import ./plan

// One of `plan`'s PATHs, as it was typed.
pub type Stage = Text
  where plan.is_plain(top_of(it)), "must start with /, and have no part that's empty, . or .."

// The path that a stage covers, along with all that's below it.
pub fn top_of(stage: Str) -> List<u8> {
  claim if system.raw_name_bytes(stage).last() == '/' {
    result + "/" == system.raw_name_bytes(stage)
  } else {
    result == system.raw_name_bytes(stage)
  }

  typed = system.raw_name_bytes(stage)
  typed.strip_suffix("/") else typed
}

pub spec fn is_at_or_below(path: [u8], top: [u8]) -> Bool {
  top.size <= path.size
    and path[..top.size] == top
    and (path.size == top.size or path[top.size] == '/')
}

pub spec fn covers(stage: Stage, path: [u8]) -> Bool { is_at_or_below(path, top_of(stage)) }

// A shell pattern can give thousands of stages, which is too many to try on each entry. So a path
// is cut at each size that a top has, and those cuts are looked up.
pub type Index { pub readonly tops: Set<List<u8>>, sizes: Set<Size> }
  claim every top in @tops { @sizes.has(top.size) }

pub fn Index.new(stages: [Stage]) -> Index {
  claim every top: List<u8> {
    result.tops.has(top) == any stage in stages { top_of(stage) == top }
  }

  var index = Index { tops: Set(), sizes: Set() }
  for stage in stages {
    top = top_of(stage)
    index.sizes.add(top.size)
    index.tops.add(top)
  }

  index
}

pub fn Index.tops_covering(self, path: [u8]) -> List<List<u8>> {
  claim every top: List<u8> {
    result.has(top) == (@tops.has(top) and is_at_or_below(path, top))
  }

  var found = List<List<u8>>()
  for size in @sizes {
    invariant every top: List<u8> {
      found.has(top) == (@tops.has(top) and is_at_or_below(path, top) and not _rest.has(top.size))
    }

    ends_part = size == path.size or path.get(size) == '/'
    if ends_part and @tops.has(path[..size]) { found.push(path[..size]) }
  }

  found
}

// Returns the verdicts that some stage covers, or all of them if there are no stages.
pub fn covered(verdicts: [Verdict], stages: [Stage]) -> List<Verdict> {
  claim result == verdicts.filter(verdict => {
    stages.is_empty() or stages.any(stage => covers(stage, verdict.path()))
  })

  index = Index.new(stages)
  var found = List<Verdict>()
  for verdict in verdicts {
    tops = index.tops_covering(verdict.path())
    prove if tops.size > 0 { tops.has(tops[0]) and index.tops.has(tops[0]) }
    prove every stage in stages { tops.has(top_of(stage)) == covers(stage, verdict.path()) }
    prove tops.is_empty() != stages.any(stage => covers(stage, verdict.path()))
    if stages.is_empty() or not tops.is_empty() { found.push(verdict) }
  }

  found
}

// Returns the stages that cover none of these entries, in order.
pub fn unmatched(accepted: [Entry], stages: [Stage]) -> List<Stage> {
  claim result
    == stages.filter(stage => not accepted.any(entry => covers(stage, entry.record.path)))

  index = Index.new(stages)
  var matched = Set<List<u8>>()
  for done, entry in accepted {
    invariant every stage in stages {
      matched.has(top_of(stage))
        == accepted[..done].any(earlier => covers(stage, earlier.record.path))
    }

    matched.extend(index.tops_covering(entry.record.path))
  }

  stages.filter(stage => not matched.has(top_of(stage)))
}
