// Words what each command prints. Columns are separated by tabs.

import ./audit { Finding }
import ./capabilities
import ./entries { Reason, Verdict }

// `answer` is for standard output, and `warnings` are for standard error.
pub data Report { answer: Text = "", warnings: List<Text> = [], is_success: Bool = true }

pub fn audit_table(verdicts: [Verdict]) -> Report {
  findings = audit.findings(verdicts)
  var answer = ""
  for finding in findings { answer.add(finding_line(finding)) }

  rejected = verdicts.count(verdict => verdict is :rejected(_))
  total = verdicts.size.with_noun("entry", "entries")
  answer.add("{total}: {verdicts.size - rejected} accepted, {rejected} rejected\n")
  Report { answer, is_success: findings.is_empty() }
}

fn finding_line(finding: Finding) -> Text {
  problem = match finding.problem {
    :rejected(reason) => "rejected: {explain(reason)}"
    :unknown_bits(bits) => "has unknown bits: {names(bits)}"
  }

  "{printable(finding.path)}\tentry {finding.number}\t{problem}\n"
}

fn explain(reason: Reason) -> Text {
  match reason {
    :unexpected_owner(owner) => "version 1 must carry no root owner, but it has {owner}"
    :missing_owner => "version 2 must carry a root owner, but it has none"
    :unknown_version(version) => "version {version} is unknown"
  }
}

fn names(mask: u64) -> Text {
  if mask == 0 { return "none" }
  capabilities.decode(mask).map(capability => capability.name()).join(",")
}

// A stored path may hold any bytes. They're escaped so that a path can't forge a column or a line,
// or control the terminal, and so that two paths are never written the same way.
pub fn printable(path: [u8]) -> Text {
  var text = "", at = 0
  while at < path.size {
    if path.decode_char(at) is some((char, size))
        and char != '\\'
        and not char.is_unsafe_to_print() {
      text.push_char(char)
      at += size
    } else {
      text.add("\\x{path[at].hex(2)}")
      at += 1
    }
  }

  text
}
