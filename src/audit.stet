// Finds the entries that somebody has to look at before the table is moved.

import ./entries { Reason, Verdict }

pub data Finding { number: u32, path: List<u8>, problem: Problem }
pub type Problem = rejected(Reason) | unknown_bits(u64)

// True if `finding` names this entry, and says something that's really wrong with it.
spec fn is_about(finding: Finding, verdict: Verdict) -> Bool {
  finding.number == verdict.number() and finding.path == verdict.path() and match finding.problem {
    :rejected(reason) => verdict is :rejected(rejection) and rejection.reason == reason
    :unknown_bits(bits) => bits != 0 and bits == verdict.unknown_bits()
  }
}

// What the audit has to list for an entry: why it's rejected, and then its unknown bits.
pub spec fn findings_due(verdict: Verdict) -> [Finding] {
  rejected: [Problem] = if verdict is :rejected(rejection) {
    [:rejected(rejection.reason)]
  } else {
    []
  }

  unknown: [Problem] = if verdict.unknown_bits() != 0 {
    [:unknown_bits(verdict.unknown_bits())]
  } else {
    []
  }

  (rejected + unknown).map(problem => Finding {
    number: verdict.number(),
    path: verdict.path(),
    problem,
  })
}

fn findings_for(verdict: Verdict) -> List<Finding> {
  claim result == findings_due(verdict)
  claim every finding: Finding { result.has(finding) == is_about(finding, verdict) }
  claim result.count(finding => finding.problem is :rejected(_))
    == if verdict is :rejected(_) { 1 } else { 0 }
  claim result.is_empty() == (verdict is :accepted(_) and verdict.unknown_bits() == 0)

  number = verdict.number()
  path = verdict.path()
  var found = List<Finding>()
  if verdict is :rejected(rejection) {
    found.push(Finding { number, path, problem: :rejected(rejection.reason) })
  }

  bits = verdict.unknown_bits()
  if bits != 0 {
    found.push(Finding { number, path, problem: :unknown_bits(bits) })
  }

  found
}

pub fn findings(verdicts: [Verdict]) -> List<Finding> {
  claim result == verdicts.flat_map(verdict => findings_due(verdict))

  // Nothing that's wrong is left out, and nothing is made up.
  claim every finding: Finding {
    result.has(finding) == any verdict in verdicts { is_about(finding, verdict) }
  }

  claim result.count(finding => finding.problem is :rejected(_))
    == verdicts.count(verdict => verdict is :rejected(_))
  claim result.is_empty()
    == verdicts.all(verdict => verdict is :accepted(_) and verdict.unknown_bits() == 0)

  var found = List<Finding>()
  for verdict in verdicts { found.append(findings_for(verdict)) }
  found
}
