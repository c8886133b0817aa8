// Proves that the audit is clean exactly when a plan of the whole table, without renames, is.

import ../agreement
import ../audit
import ../entries { Entry, Verdict }
import ../holds { holds_due }
import ../plan
import ../queries
import ../renames { Renamer, Renames }
import ../reports { audit_table, describe_plan }
import ../stages

// A clean audit means that the move needs no decision, and the audit fails for nothing else.
pub proof fn audit_agrees_with_plan(verdicts: [Verdict], given: Renames) {
  require given.is_empty()
  claim if describe_plan(plan.make(verdicts, [], given)) returns planned {
    audit_table(verdicts).is_success == planned.is_success
  }

  table = queries.accepted(verdicts)
  prove stages.covered(verdicts, []) == verdicts
  plan_holds_unless_clean(table, Renamer.new(given))
  prove audit_table(verdicts).is_success
    == (verdicts.all(verdict => verdict is :accepted(_))
      and table.all(entry => is_clean_entry(entry, table)))
}

spec fn is_clean_entry(entry: Entry, table: [Entry]) -> Bool {
  audit.is_clean(:accepted(entry), agreement.entries_disagree(entry.record.path, table))
}

proof fn path_is_held_unless_clean(entry: Entry, table: [Entry], renamer: Renamer) {
  spec path = entry.record.path
  spec own = plan.entries_for(table, renamer, path)

  require every other: List<u8> { renamer.renamed(other) == other }
  require table.has(entry)

  claim if holds_due(path, own) == [] { is_clean_entry(entry, table) }
  claim if table.all(other => is_clean_entry(other, table)) { holds_due(path, own) == [] }

  prove own.has(entry)
}

proof fn plan_holds_unless_clean(table: [Entry], renamer: Renamer) {
  spec steps = plan.steps(table, renamer)

  require every path: List<u8> { renamer.renamed(path) == path }

  claim steps.all(step => step.action is not :held(_))
    == table.all(entry => is_clean_entry(entry, table))

  prove every entry in table {
    if steps.all(step => step.action is not :held(_)) { is_clean_entry(entry, table) }
  } by {
    path_is_held_unless_clean(entry, table, renamer)
  }

  prove every step in steps {
    if table.all(entry => is_clean_entry(entry, table)) { step.action is not :held(_) }
  } by {
    path_is_held_unless_clean(plan.entries_for(table, renamer, step.path)[0], table, renamer)
  }
}
