// Decides what the move does with each path. It's given only Entry values, so a record that was
// rejected can't change a step.

import ./capabilities
import ./entries { Entry }

// One line of the plan. `numbers` are those of all the path's accepted entries.
pub data Step { path: List<u8>, numbers: List<u32>, action: Action }

pub type Action = set(Grant) | empty | held(List<Hold>)
pub data Grant { mask: u64, root_owner: u32? }

// Why a person has to decide about a path.
pub type Hold = entries_disagree | unknown_bits(u64) | path_not_plain

// Returns a step for each path, in the order of their first entries.
pub fn steps(accepted: [Entry]) -> List<Step> {
  accepted.group_by(entry => entry.record.path).map((path, own) => Step {
    path,
    numbers: own.map(entry => entry.record.number),
    action: decide(path, own),
  })
}

fn decide(path: [u8], own: [Entry]) -> Action {
  require own.size > 0

  grant = grant_of(own[0])
  unknown = capabilities.unknown_bits(all_bits(own))
  var holds = List<Hold>()
  if own.any(entry => grant_of(entry) != grant) { holds.push(:entries_disagree) }
  if unknown != 0 { holds.push(:unknown_bits(unknown)) }
  if not is_plain(path) { holds.push(:path_not_plain) }

  if not holds.is_empty() { return :held(holds) }
  if grant.mask == 0 { :empty } else { :set(grant) }
}

fn grant_of(entry: Entry) -> Grant {
  Grant { mask: entry.record.mask, root_owner: entry.record.root_owner }
}

fn all_bits(own: [Entry]) -> u64 {
  var bits: u64 = 0
  for entry in own { bits |= entry.record.mask }
  bits
}

// A plain path can't be taken for an option, and isn't another spelling of some other plain path.
pub fn is_plain(path: [u8]) -> Bool {
  below_root = path.strip_prefix("/") else return false
  not path.has(0) and below_root.split('/').all(part => part != "" and part != "." and part != "..")
}
