// Picks the entries that belong to the applications being moved.

import ./entries { Entry, Verdict }
import ./paths { TopFinder, TypedPath, covers, top_of }

// One of `plan`'s PATHs.
pub type Stage = TypedPath

// Returns the verdicts that some stage covers, or all of them if there are no stages.
pub fn covered(verdicts: [Verdict], stages: [Stage]) -> List<Verdict> {
  claim result == verdicts.filter(verdict => {
    stages.is_empty() or stages.any(stage => covers(stage, verdict.path()))
  })

  finder = TopFinder.new(stages)
  var found = List<Verdict>()
  for verdict in verdicts {
    tops = finder.tops_covering(verdict.path())
    prove if tops.size > 0 { tops.has(tops[0]) and finder.tops.has(tops[0]) }
    prove every stage in stages { tops.has(top_of(stage)) == covers(stage, verdict.path()) }
    prove tops.is_empty() != stages.any(stage => covers(stage, verdict.path()))
    if stages.is_empty() or not tops.is_empty() { found.push(verdict) }
  }

  found
}

// Returns the stages that cover none of these entries, in order.
pub fn unmatched(accepted: [Entry], stages: [Stage]) -> List<Stage> {
  claim result
    == stages.filter(stage => not accepted.any(entry => covers(stage, entry.record.path)))

  finder = TopFinder.new(stages)
  var matched = Set<List<u8>>()
  for done, entry in accepted {
    invariant every stage in stages {
      matched.has(top_of(stage))
        == accepted[..done].any(earlier => covers(stage, earlier.record.path))
    }

    matched.extend(finder.tops_covering(entry.record.path))
  }

  stages.filter(stage => not matched.has(top_of(stage)))
}
