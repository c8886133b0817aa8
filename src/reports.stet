// Words each command's answer and warnings, and says whether it succeeded. Except in a plan's
// script, columns are separated by tabs.

import system
import ./audit { Finding, has_disagreeing_path }
import ./capabilities { Capability, names }
import ./entries { Entry, Rejection, Verdict }
import ./escaping { is_one_column, printable }
import ./phrases { entry_noun, explain, explain_hold }
import ./plan { Plan }
import ./queries
import ./script
import ./stages { Stage }

// `answer` is for standard output, and `warnings` are for standard error.
pub data Report { answer: Text = "", warnings: List<Text> = [], is_success: Bool = true }

pub spec fn entry_lines(found: [Entry]) -> [u8] { found.flat_map(entry => entry_line(entry).bytes) }

// A warning for each of a path's rejected entries, and one if it has no other.
pub spec fn path_warnings(path: [u8], verdicts: [Verdict]) -> [[u8]] {
  skipped = verdicts.flat_map(verdict => if verdict is :rejected(rejection) {
    ["{printable(path)}: skipped entry {rejection.number}: {explain(rejection.reason)}".bytes]
  } else {
    []
  })

  if verdicts.any(verdict => verdict is :accepted(_)) {
    skipped
  } else {
    skipped + ["{printable(path)}: no accepted entry".bytes]
  }
}

pub spec fn are_single_lines(warnings: [Text]) -> Bool {
  every warning in warnings { is_one_column(warning) }
}

// Adds the answer for one path, given the verdicts on its records.
pub fn Report.show(edit self, path: [u8], verdicts: [Verdict]) {
  claim @answer.bytes == (old @answer).bytes + entry_lines(queries.accepted_in(verdicts))
  claim @warnings == old @warnings + path_warnings(path, verdicts)
  claim if are_single_lines(old @warnings) { are_single_lines(@warnings) }
  claim @is_success == (old @is_success and verdicts.any(verdict => verdict is :accepted(_)))

  found = queries.accepted(verdicts)
  for entry in found { @answer.add(entry_line(entry)) }
  for verdict in verdicts {
    :rejected(rejection) = verdict else continue
    @warnings.push(skipped_warning(path, rejection))
  }

  if found.is_empty() {
    @warnings.push(unmatched_warning(path))
    @is_success = false
  }
}

fn skipped_warning(path: [u8], rejection: Rejection) -> Text {
  "{printable(path)}: skipped entry {rejection.number}: {explain(rejection.reason)}"
}

fn unmatched_warning(path: [u8]) -> Text { "{printable(path)}: no accepted entry" }

pub spec fn rejected_count(verdicts: [Verdict]) -> Int {
  verdicts.count(verdict => verdict is :rejected(_))
}

pub fn granting(verdicts: [Verdict], wanted: [Capability]) -> Report {
  spec matching = queries.accepted_in(verdicts).filter(entry => queries.grants_all(entry, wanted))
  claim result.answer.bytes == entry_lines(matching)
  claim result.is_success == (matching.size > 0)
  claim are_single_lines(result.warnings)
  claim result.warnings == match rejected_count(verdicts) {
    0 => []
    1 => ["skipped 1 rejected entry, which the audit lists"]
    else => ["skipped {rejected_count(verdicts)} rejected entries, which the audit lists"]
  }

  found = queries.granting(verdicts, wanted)
  var report = Report { is_success: not found.is_empty() }
  for entry in found { report.answer.add(entry_line(entry)) }

  // This counts every rejected entry, since saying which of them match would draw on their masks.
  rejected = verdicts.count(verdict => verdict is :rejected(_))
  if rejected > 0 {
    report.warnings.push(
      "skipped {rejected} rejected {entry_noun(rejected)}, which the audit lists"
    )
  }

  report
}

spec fn totals_line(verdicts: [Verdict]) -> [u8] {
  accepted = verdicts.count(verdict => verdict is :accepted(_))
  noun = if verdicts.size == 1 { "entry" } else { "entries" }
  "{verdicts.size} {noun}: {accepted} accepted, {rejected_count(verdicts)} rejected\n"
}

pub fn audit_table(verdicts: [Verdict]) -> Report {
  spec due = verdicts.flat_map(
    verdict => audit.findings_due(verdict, has_disagreeing_path(verdict, verdicts))
  )
  claim result.answer.bytes
    == due.flat_map(finding => finding_line(finding).bytes) + totals_line(verdicts)
  claim result.is_success
    == verdicts.all(verdict => audit.is_clean(verdict, has_disagreeing_path(verdict, verdicts)))
  claim result.warnings.is_empty()

  findings = audit.findings(verdicts)
  var answer = ""
  for finding in findings { answer.add(finding_line(finding)) }

  rejected = verdicts.count(verdict => verdict is :rejected(_))
  total = verdicts.size
  answer.add("{total} {entry_noun(total)}: {total - rejected} accepted, {rejected} rejected\n")
  Report { answer, is_success: findings.is_empty() }
}

pub fn describe_plan(planned: Plan) -> Report {
  claim result.answer == script.write(planned.steps, planned.skipped.size)
  claim result.warnings == plan_warnings(planned.skipped, planned.unmatched)
  claim are_single_lines(result.warnings)
  claim result.is_success
    == (result.warnings.is_empty() and planned.steps.all(step => step.action is not :held(_)))

  answer = script.write(planned.steps, planned.skipped.size)
  warnings = plan_warnings(planned.skipped, planned.unmatched)
  is_success = warnings.is_empty() and not planned.steps.any(step => step.action is :held(_))
  Report { answer, warnings, is_success }
}

fn plan_warnings(skipped: [Rejection], unmatched: [Stage]) -> List<Text> {
  spec for_skipped = skipped.map(rejection => {
    "{printable(rejection.path)}: skipped entry {rejection.number}: {explain(rejection.reason)}".bytes
  })

  claim result
    == for_skipped
      + unmatched.map(stage => "{printable(system.raw_name_bytes(stage))}: no accepted entry".bytes)
  claim are_single_lines(result)
  claim result.is_empty() == (skipped.is_empty() and unmatched.is_empty())

  var warnings = List<Text>()
  for rejection in skipped { warnings.push(skipped_warning(rejection.path, rejection)) }
  for stage in unmatched {
    warnings.push(unmatched_warning(system.raw_name_bytes(stage)))
  }

  warnings
}

// True if `text` is one whole line, and splitting it at its tabs gives just these columns.
spec fn has_columns(text: [u8], columns: [[u8]]) -> Bool {
  text == columns.join("\t") + "\n" and every column in columns { is_one_column(column) }
}

fn entry_line(entry: Entry) -> Text {
  claim has_columns(result, [
    printable(entry.record.path).bytes,
    "entry {entry.record.number}".bytes,
    if entry.record.root_owner is some(id) {
      "version 2, root owner {id}".bytes
    } else {
      "version 1".bytes
    },
    names(entry.record.mask).bytes,
  ])

  record = entry.record
  owner = if record.root_owner is some(id) { ", root owner {id}" } else { "" }
  "{printable(record.path)}\tentry {record.number}\tversion {record.version}{owner}\t{names(record.mask)}\n"
}

fn finding_line(finding: Finding) -> Text {
  claim has_columns(result, [
    printable(finding.path).bytes,
    "entry {finding.number}".bytes,
    match finding.problem {
      :rejected(reason) => "rejected: {explain(reason)}".bytes
      :hold(hold) => explain_hold(hold).bytes
    },
  ])

  problem = match finding.problem {
    :rejected(reason) => "rejected: {explain(reason)}"
    :hold(hold) => explain_hold(hold)
  }

  "{printable(finding.path)}\tentry {finding.number}\t{problem}\n"
}
