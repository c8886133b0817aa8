// Picks the entries that answer a question. An answer is a list of Entry, so it can't hold a record
// that was rejected.

import ./capabilities { Capability }
import ./entries { Entry, Rejection, Verdict }

// The accepted entries, each once and in order.
pub spec fn accepted_in(verdicts: [Verdict]) -> [Entry] {
  verdicts.flat_map(verdict => if verdict is :accepted(entry) { [entry] } else { [] })
}

pub spec fn rejected_in(verdicts: [Verdict]) -> [Rejection] {
  verdicts.flat_map(verdict => if verdict is :rejected(rejection) { [rejection] } else { [] })
}

pub spec fn grants_all(entry: Entry, wanted: [Capability]) -> Bool {
  wanted.all(capability => has_bit(entry.record.mask, capability.bit()))
}

// Returns the accepted entries that grant every one of `wanted`.
pub fn granting(verdicts: [Verdict], wanted: [Capability]) -> List<Entry> {
  claim result == accepted_in(verdicts).filter(entry => grants_all(entry, wanted))

  mask = capabilities.encode(wanted)
  accepted(verdicts).filter(entry => has_all_bits(entry.record.mask, mask))
}

fn has_all_bits(mask: u64, bits: u64) -> Bool {
  claim result == every bit in 0..64 {
    if has_bit(bits, bit) { has_bit(mask, bit) }
  }

  mask & bits == bits
}

pub fn accepted(verdicts: [Verdict]) -> List<Entry> {
  claim result == accepted_in(verdicts)
  claim every entry: Entry { result.has(entry) == verdicts.has(:accepted(entry)) }

  verdicts.filter_map(verdict => verdict.entry())
}

// These are only for warnings and counts.
pub fn rejected(take verdicts: List<Verdict>) -> List<Rejection> {
  claim result == rejected_in(old verdicts)
  claim result.size == (old verdicts).count(verdict => verdict is :rejected(_))

  var found = List<Rejection>()
  for verdict in take verdicts {
    :rejected(rejection) = take verdict else continue
    found.push(rejection)
  }

  found
}

// Wherever a rejected entry stands and whatever it holds, the answer is as if it weren't there.
pub proof fn granting_ignores_rejections(
  before: [Verdict],
  rejected: Verdict,
  after: [Verdict],
  wanted: [Capability],
) {
  require rejected is :rejected(_), before.size + after.size < Size.max_items()
  claim granting(before + [rejected] + after, wanted) == granting(before + after, wanted)
}
