// Decides what the move does with each path. Steps are made only from Entry values, so a record
// that was rejected can't change one.

import ./agreement { Grant, agrees_with, grant_of }
import ./capabilities { has_only_known_bits }
import ./entries { Entry, Rejection, Verdict }
import ./holds { Hold, holds_due, is_no_user }
import ./queries
import ./renames { Renamer, Renames }
import ./stages { Stage }

pub data Plan {
  steps: List<Step>,
  skipped: List<Rejection>,  // The rejected entries that the plan covers.
  unmatched: List<Stage>,    // The stages that cover no accepted entry.
}

// One line of the plan, for a path on the new system. `numbers` are those of the accepted entries
// that have that path once they're renamed.
pub data Step { path: List<u8>, numbers: List<u32>, action: Action }

pub type Action = set(Grant) | empty | held(List<Hold>)

// Plans the stages that were asked for, or the whole table if there are none.
pub fn make(verdicts: [Verdict], asked: [Stage], given: Renames) -> Plan {
  spec in_plan = stages.covered(verdicts, asked)
  claim result.steps == steps_for_part(verdicts, queries.accepted(in_plan), given)
  claim result.skipped == queries.rejected_in(in_plan)
  claim result.unmatched == stages.unmatched(queries.accepted(in_plan), asked)

  covered = stages.covered(verdicts, asked)
  accepted = queries.accepted(covered)
  Plan {
    steps: steps_for_part(verdicts, accepted, given),
    skipped: queries.rejected(covered),
    unmatched: stages.unmatched(accepted, asked),
  }
}

pub spec fn entries_for(accepted: [Entry], renamer: Renamer, path: [u8]) -> [Entry] {
  accepted.filter(entry => renamer.renamed(entry.record.path) == path)
}

// The entries' new paths, each where it first appears.
pub spec fn paths_of(accepted: [Entry], renamer: Renamer) -> [List<u8>] {
  last = accepted.last() else return []
  earlier = paths_of(accepted[..accepted.size - 1], renamer)
  path = renamer.renamed(last.record.path)
  if earlier.has(path) { earlier } else { earlier + [path] }
}

// True unless the step is a command that setcap would refuse whatever is on the disk. It needs
// capabilities that it has names for, one of Linux's user ids, and a path that's passed on whole
// and isn't an option.
pub spec fn is_runnable(step: Step) -> Bool {
  if step.action is :set(grant) {
    grant.mask != 0
      and has_only_known_bits(grant.mask)
      and not is_no_user(grant.root_owner)
      and step.path.first() == '/'
      and not step.path.has(0)
  } else {
    true
  }
}

// True unless the step is a command that disagrees with one of these entries that has its path.
pub spec fn agrees_with_entries(step: Step, table: [Entry], renamer: Renamer) -> Bool {
  every entry in table {
    if step.action is :set(grant) and renamer.renamed(entry.record.path) == step.path {
      agrees_with(entry, grant)
    }
  }
}

// Returns a step for each new path, in the order of their first entries. Paths that are renamed to
// the same one share a step, since a second command would replace what the first had set.
pub fn steps(accepted: [Entry], renamer: Renamer) -> List<Step> {
  claim result.map(step => step.path) == paths_of(accepted, renamer)
  claim every step in result {
    step.numbers == entries_for(accepted, renamer, step.path).map(entry => entry.record.number)
      and is_action_for(step.action, step.path, entries_for(accepted, renamer, step.path))
  }

  claim every step in result { is_runnable(step) }

  // No two steps name the same path, and each entry is on the one for its path.
  claim every at in 0..result.size {
    every earlier in 0..at { result[earlier].path != result[at].path }
  }

  claim every entry in accepted {
    any step in result {
      step.path == renamer.renamed(entry.record.path) and step.numbers.has(entry.record.number)
    }
  }

  // A command gives its path just what each of that path's entries grants.
  claim every step in result { agrees_with_entries(step, accepted, renamer) }

  by_path(accepted, renamer).map((path, own) => Step {
    path,
    numbers: own.map(entry => entry.record.number),
    action: decide(path, own),
  })
}

// This is `group_by`, whose claims don't give the order of its groups.
fn by_path(accepted: [Entry], renamer: Renamer) -> Map<List<u8>, List<Entry>> {
  claim result.keys() == paths_of(accepted, renamer)
  claim every entry in accepted { result.has(renamer.renamed(entry.record.path)) }
  claim every path, own in result { own.size > 0 and own == entries_for(accepted, renamer, path) }

  var groups = Map<List<u8>, List<Entry>>()
  for done, entry in accepted {
    invariant groups.keys() == paths_of(accepted[..done], renamer)
    invariant every earlier in accepted[..done] { groups.has(renamer.renamed(earlier.record.path)) }
    invariant every path, own in groups {
      own.size > 0 and own == entries_for(accepted[..done], renamer, path)
    }

    groups.get_or_insert(renamer.new_path(entry.record.path), []).push(entry)
  }

  groups
}

pub spec fn is_action_for(action: Action, path: [u8], own: [Entry]) -> Bool {
  own.size > 0 and match action {
    :held(reasons) => reasons.size > 0 and reasons == holds_due(path, own)
    :empty => holds_due(path, own) == [] and every entry in own { entry.record.mask == 0 }
    :set(grant) => holds_due(path, own) == []
      and grant.mask != 0
      and has_only_known_bits(grant.mask)
      and every entry in own { agrees_with(entry, grant) }
  }
}

fn decide(path: [u8], own: [Entry]) -> Action {
  require own.size > 0
  claim is_action_for(result, path, own)

  reasons = holds.for_path(path, own)
  if not reasons.is_empty() { return :held(reasons) }
  grant = grant_of(own[0])
  if grant.mask == 0 { :empty } else { :set(grant) }
}

// Returns the steps for `accepted`, which is the part of the table that a plan covers.
fn steps_for_part(verdicts: [Verdict], accepted: [Entry], given: Renames) -> List<Step> {
  spec table = queries.accepted(verdicts)
  spec alone = steps(accepted, Renamer.new(given))  // As if no entry were outside the plan.
  proved require every entry in table {
    if accepted.any(other => other.record.path == entry.record.path) { accepted.has(entry) }
  }

  claim result.size == alone.size
  claim every at, step in result {
    if given.is_empty() {
      step == alone[at]
    } else {
      is_held_if_outside_disagrees(step, alone[at], table, Renamer.new(given))
    }
  }

  // Whatever the stages and the renames, no two steps name the same path, and no command
  // disagrees with an accepted entry anywhere in the table.
  claim every at in 0..result.size {
    every earlier in 0..at { result[earlier].path != result[at].path }
  }

  claim every step in result { agrees_with_entries(step, table, Renamer.new(given)) }
  claim every step in result { is_runnable(step) }

  renamer = Renamer.new(given)
  planned = steps(accepted, renamer)

  // Without renames, a plan covers either all of a path's entries or none.
  if given.is_empty() { return planned }
  hold_if_outside_disagrees(planned, queries.accepted(verdicts), renamer)
}

// The numbers of the table's entries that have this new path, and disagree with `grant`.
pub spec fn disagreeing_numbers(
  table: [Entry],
  renamer: Renamer,
  path: [u8],
  grant: Grant,
) -> [u32] {
  entries_for(table, renamer, path)
    .filter(entry => not agrees_with(entry, grant))
    .map(entry => entry.record.number)
}

// True if `step` is `planned`, but held if that's a command that some entry disagrees with.
pub spec fn is_held_if_outside_disagrees(
  step: Step,
  planned: Step,
  table: [Entry],
  renamer: Renamer,
) -> Bool {
  disagreeing: [u32] = if planned.action is :set(grant) {
    disagreeing_numbers(table, renamer, planned.path, grant)
  } else {
    []
  }

  step.path == planned.path
    and step.numbers == planned.numbers
    and if disagreeing.is_empty() {
      step.action == planned.action
    } else {
      step.action is :held([:disagrees_outside(numbers)]) and numbers == disagreeing
    }
}

// A rename can give a path entries in several stages, and a later stage's command would replace an
// earlier one's. So this holds each command that any of the whole table's entries disagrees with.
pub fn hold_if_outside_disagrees(
  take planned: List<Step>,
  table: [Entry],
  renamer: Renamer,
) -> List<Step> {
  claim result.size == (old planned).size
  claim every at, step in result {
    is_held_if_outside_disagrees(step, (old planned)[at], table, renamer)
  }

  claim every step in result { agrees_with_entries(step, table, renamer) }

  groups = by_path(table, renamer)
  for edit step in planned {
    :set(grant) = step.action else continue
    own = groups.get(step.path) else panic("a step is made from the table's entries")
    numbers = own.filter(entry => grant_of(entry) != grant).map(entry => entry.record.number)
    if not numbers.is_empty() { step.action = :held([:disagrees_outside(numbers)]) }
  }

  planned
}
