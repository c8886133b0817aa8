// Finds the entries that somebody has to look at before the table is moved.

import ./entries { Reason, Verdict }

pub data Finding { number: u32, path: List<u8>, problem: Problem }
pub type Problem = rejected(Reason) | unknown_bits(u64)

fn findings_for(verdict: Verdict) -> List<Finding> {
  claim result.count(finding => finding.problem is :rejected(_))
    == if verdict is :rejected(_) { 1 } else { 0 }
  claim result.any(finding => finding.problem == :unknown_bits(verdict.unknown_bits()))
    == (verdict.unknown_bits() != 0)
  claim result.is_empty() == (verdict is :accepted(_) and verdict.unknown_bits() == 0)

  number = verdict.number()
  path = verdict.path()
  var found = List<Finding>()
  if verdict is :rejected(rejection) {
    found.push(Finding { number, path, problem: :rejected(rejection.reason) })
  }

  bits = verdict.unknown_bits()
  if bits != 0 {
    found.push(Finding { number, path, problem: :unknown_bits(bits) })
  }

  found
}

pub fn findings(verdicts: [Verdict]) -> List<Finding> {
  // There's a finding for each rejected entry, and a table with none is clean.
  claim result.count(finding => finding.problem is :rejected(_))
    == verdicts.count(verdict => verdict is :rejected(_))
  claim result.is_empty()
    == verdicts.all(verdict => verdict is :accepted(_) and verdict.unknown_bits() == 0)

  var found = List<Finding>()
  for verdict in verdicts { found.append(findings_for(verdict)) }
  found
}
