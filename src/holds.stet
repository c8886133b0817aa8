// Finds the reasons that a person has to decide about a path. A plan holds such a path, and the
// audit lists its entries.

import ./agreement { all_agree, grant_of }
import ./capabilities { bits_above_known, has_only_known_bits }
import ./entries { Entry }
import ./paths { has_plain_form, is_plain }

pub type Hold =
  | entries_disagree
  | unknown_bits(u64)
  | path_not_plain
  | invalid_owner
  | disagrees_outside(List<u32>)  // The numbers are those of entries that the plan doesn't cover.

// Linux uses the highest number to mean "no user", so setcap refuses it as a root owner.
pub spec fn is_no_user(root_owner: u32?) -> Bool { root_owner == 4_294_967_295 }

spec fn any_mask_bits(own: [Entry]) -> u64 {
  claim every bit in 0..64 {
    has_bit(result, bit) == any entry in own { has_bit(entry.record.mask, bit) }
  }

  claim has_only_known_bits(result) == every entry in own { has_only_known_bits(entry.record.mask) }

  last = own.last() else return 0
  any_mask_bits(own[..own.size - 1]) | last.record.mask
}

// Each reason that applies to a path with these entries, in the order that they're printed.
pub spec fn holds_due(path: [u8], own: [Entry]) -> [Hold] {
  unknown = bits_above_known(any_mask_bits(own))
  disagree: [Hold] = if all_agree(own) { [] } else { [:entries_disagree] }
  has_unknown: [Hold] = if unknown == 0 { [] } else { [:unknown_bits(unknown)] }
  not_plain: [Hold] = if has_plain_form(path) { [] } else { [:path_not_plain] }
  invalid: [Hold] = if own.any(entry => is_no_user(entry.record.root_owner)) {
    [:invalid_owner]
  } else {
    []
  }

  disagree + has_unknown + not_plain + invalid
}

// Returns the reasons to hold a path whose accepted entries are `own`.
pub fn for_path(path: [u8], own: [Entry]) -> List<Hold> {
  require own.size > 0
  claim result == holds_due(path, own)

  grant = grant_of(own[0])
  unknown = capabilities.unknown_bits(all_bits(own))
  var found = List<Hold>()
  if own.any(entry => grant_of(entry) != grant) { found.push(:entries_disagree) }
  if unknown != 0 { found.push(:unknown_bits(unknown)) }
  if not is_plain(path) { found.push(:path_not_plain) }
  if own.any(has_invalid_owner) { found.push(:invalid_owner) }
  found
}

pub fn has_invalid_owner(entry: Entry) -> Bool { entry.record.root_owner == u32.max_value() }

fn all_bits(own: [Entry]) -> u64 {
  claim result == any_mask_bits(own)

  var bits: u64 = 0
  for entry in own { bits |= entry.record.mask }
  bits
}
