// Finds the entries that somebody has to look at before the table is moved.

import ./agreement
import ./capabilities { has_only_known_bits }
import ./entries { Reason, Verdict }
import ./holds { Hold, is_no_user }
import ./paths { has_plain_form, is_plain }
import ./queries

pub data Finding { number: u32, path: List<u8>, problem: Problem }

// Of the reasons to hold a path, a rejected entry can have only its unknown bits.
pub type Problem = rejected(Reason) | hold(Hold)

// True if `finding` names this entry, and says something that's really wrong with it. Here and
// below, `entries_disagree` is said of the accepted entries that have its path.
spec fn is_about(finding: Finding, verdict: Verdict, entries_disagree: Bool) -> Bool {
  finding.number == verdict.number() and finding.path == verdict.path() and match finding.problem {
    :rejected(reason) => verdict is :rejected(rejection) and rejection.reason == reason
    :hold(:entries_disagree) => verdict is :accepted(_) and entries_disagree
    :hold(:unknown_bits(bits)) => bits != 0 and bits == verdict.unknown_bits()
    :hold(:path_not_plain) => verdict is :accepted(_) and not has_plain_form(verdict.path())
    :hold(:invalid_owner) => verdict is :accepted(entry) and is_no_user(entry.record.root_owner)
    :hold(:disagrees_outside(_)) => false  // No entry is outside an audit.
  }
}

// What the audit has to list for an entry, in the order that it's printed.
pub spec fn findings_due(verdict: Verdict, entries_disagree: Bool) -> [Finding] {
  unknown = only_if(verdict.unknown_bits() != 0, :unknown_bits(verdict.unknown_bits()))
  problems = match verdict {
    :rejected(rejection) => [Problem.rejected(rejection.reason)] + unknown
    :accepted(entry) => only_if(entries_disagree, :entries_disagree)
      + unknown
      + only_if(not has_plain_form(entry.record.path), :path_not_plain)
      + only_if(is_no_user(entry.record.root_owner), :invalid_owner)
  }

  problems.map(problem => Finding { number: verdict.number(), path: verdict.path(), problem })
}

spec fn only_if(applies: Bool, hold: Hold) -> [Problem] {
  if applies { [:hold(hold)] } else { [] }
}

pub spec fn is_clean(verdict: Verdict, entries_disagree: Bool) -> Bool {
  verdict is :accepted(entry)
    and not entries_disagree
    and has_only_known_bits(entry.record.mask)
    and has_plain_form(entry.record.path)
    and not is_no_user(entry.record.root_owner)
}

fn findings_for(verdict: Verdict, entries_disagree: Bool) -> List<Finding> {
  claim result == findings_due(verdict, entries_disagree)
  claim every finding: Finding {
    result.has(finding) == is_about(finding, verdict, entries_disagree)
  }

  claim result.is_empty() == is_clean(verdict, entries_disagree)

  var problems = List<Problem>()
  match verdict {
    :rejected(rejection) => problems.push(:rejected(rejection.reason))
    :accepted(_) => if entries_disagree { problems.push(:hold(:entries_disagree)) }
  }

  bits = verdict.unknown_bits()
  if bits != 0 { problems.push(:hold(:unknown_bits(bits))) }
  if verdict is :accepted(entry) {
    if not is_plain(entry.record.path) { problems.push(:hold(:path_not_plain)) }
    if holds.has_invalid_owner(entry) { problems.push(:hold(:invalid_owner)) }
  }

  problems.map(problem => Finding { number: verdict.number(), path: verdict.path(), problem })
}

pub spec fn has_disagreeing_path(verdict: Verdict, verdicts: [Verdict]) -> Bool {
  agreement.entries_disagree(verdict.path(), queries.accepted_in(verdicts))
}

pub fn findings(verdicts: [Verdict]) -> List<Finding> {
  claim result
    == verdicts.flat_map(verdict => findings_due(verdict, has_disagreeing_path(verdict, verdicts)))

  // Nothing that's wrong is left out, and nothing is made up.
  claim every finding: Finding {
    result.has(finding) == any verdict in verdicts {
      is_about(finding, verdict, has_disagreeing_path(verdict, verdicts))
    }
  }

  claim result.is_empty()
    == verdicts.all(verdict => is_clean(verdict, has_disagreeing_path(verdict, verdicts)))

  disagreeing = agreement.disagreeing_paths(queries.accepted(verdicts))
  var found = List<Finding>()
  for done, verdict in verdicts {
    invariant every finding: Finding {
      found.has(finding) == any earlier in verdicts[..done] {
        is_about(finding, earlier, has_disagreeing_path(earlier, verdicts))
      }
    }

    invariant found.is_empty()
      == verdicts[..done].all(earlier => is_clean(earlier, has_disagreeing_path(earlier, verdicts)))

    entries_disagree = disagreeing.has(verdict.path())
    prove entries_disagree == has_disagreeing_path(verdict, verdicts)
    found.append(findings_for(verdict, entries_disagree))
  }

  found
}
