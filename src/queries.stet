// Picks the entries that answer a question. An answer is a list of Entry, so it can't hold a record
// that was rejected.

import ./capabilities { Capability }
import ./entries { Entry, Verdict }

// Returns the accepted entries that grant every one of `wanted`.
pub fn granting(verdicts: [Verdict], wanted: [Capability]) -> List<Entry> {
  claim result == accepted(verdicts).filter(entry => {
    wanted.all(capability => has_bit(entry.record.mask, capability.bit()))
  })

  mask = capabilities.encode(wanted)
  accepted(verdicts).filter(entry => entry.record.mask & mask == mask)
}

pub fn accepted(verdicts: [Verdict]) -> List<Entry> {
  claim every entry: Entry { result.has(entry) == verdicts.has(:accepted(entry)) }

  verdicts.filter_map(verdict => verdict.entry())
}

// Wherever a rejected entry stands and whatever it holds, the answer is as if it weren't there.
pub proof fn granting_ignores_rejections(
  before: [Verdict],
  rejected: Verdict,
  after: [Verdict],
  wanted: [Capability],
) {
  require rejected is :rejected(_), before.size + after.size < Size.max_items()
  claim granting(before + [rejected] + after, wanted) == granting(before + after, wanted)
}
