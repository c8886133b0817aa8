// Decides which records are accepted. Only this module can make an Entry, and answers are made only
// from those.

import ./capabilities
import ./loader { Record, Table, is_known_version }

// A record that was accepted.
pub type Entry { pub readonly record: Record }
  claim fields_agree(@record)

// A record that wasn't accepted. Of its mask it keeps only the unknown bits, which the audit
// reports.
pub data Rejection { number: u32, path: List<u8>, reason: Reason, unknown_bits: u64 = 0 }

pub type Reason = unexpected_owner(u32) | missing_owner | unknown_version(u8)
pub type Verdict = accepted(Entry) | rejected(Rejection)

// Version-one entries must carry no owner, and version-two entries must carry one.
pub spec fn fields_agree(record: Record) -> Bool {
  (record.version == 1 and record.root_owner is none)
    or (record.version == 2 and record.root_owner is not none)
}

// True if `reason` is what's really wrong with a record whose version is known.
spec fn is_reason_for(reason: Reason, record: Record) -> Bool {
  match reason {
    :unexpected_owner(owner) => record.version == 1 and record.root_owner == owner
    :missing_owner => record.version == 2 and record.root_owner is none
    :unknown_version(_) => false
  }
}

pub fn judge(take record: Record) -> Verdict {
  proved require is_known_version(record.version)
  claim (result is :accepted(_)) == fields_agree(old record)
  claim result.number() == old record.number, result.path() == old record.path
  claim result.unknown_bits() == capabilities.unknown_bits(old record.mask)
  claim match result {
    :accepted(entry) => entry.record == old record
    :rejected(rejection) => rejection.number == old record.number
      and rejection.path == old record.path
      and is_reason_for(rejection.reason, old record)
  }

  reason: Reason = match record.root_owner {
    some(owner) if record.version == 1 => :unexpected_owner(owner)
    none if record.version == 2 => :missing_owner
    else => return :accepted(Entry { record })
  }

  unknown_bits = capabilities.unknown_bits(record.mask)
  :rejected(Rejection { number: record.number, path: record.path, reason, unknown_bits })
}

// True if C was asked for this number, and `verdict` is what its answer deserves: the verdict of
// `judge` on a record, or a rejection for an unknown version.
spec fn is_verdict_on(verdict: Verdict, number: Int) -> Bool {
  is_judged = any Table.record(_, asked) returned record {
    asked == number and is_known_version(record.version) and verdict == judge(record)
  }

  is_refused = any Table.record(_, asked) failed unknown {
    asked == number
      and unknown.number == number
      and verdict is :rejected(rejection)
      and rejection.number == number
      and rejection.path == unknown.path
      and rejection.reason == :unknown_version(unknown.version)
      and rejection.unknown_bits == 0
  }

  is_judged or is_refused
}

fn read_one(table: Table, number: u32) -> Verdict {
  claim result.number() == number
  claim is_verdict_on(result, number)

  record = table.record(number) catch unknown {
    if unknown.number != number {
      panic("the C module refused another entry than was asked for")
    }

    return :rejected(Rejection {
      number,
      path: unknown.path,
      reason: :unknown_version(unknown.version),
    })
  }

  judge(record)
}

// Returns a verdict on each of the table's records, in order.
pub fn read_all(table: Table) -> List<Verdict> {
  claim every index, verdict in result { verdict.number() == index + 1 }
  claim any Table.count returned count { result.size == count }
  claim every index, verdict in result { is_verdict_on(verdict, index + 1) }

  var verdicts = List<Verdict>()
  for number in 1..=table.count() { verdicts.push(read_one(table, number)) }
  verdicts
}

// Returns a verdict on each record that has exactly this path, in order.
pub fn read_path(table: Table, path: [u8]) -> List<Verdict> {
  claim every verdict in result { verdict.path() == path }
  claim any Table.find(_, asked) returned numbers {
    asked == path
      and result.size == numbers.size
      and every index, verdict in result { is_verdict_on(verdict, numbers[index]) }
  }

  var verdicts = List<Verdict>()
  numbers = table.find(path)
  for done, number in numbers {
    invariant verdicts.size == done
    invariant every index, verdict in verdicts { is_verdict_on(verdict, numbers[index]) }

    verdict = read_one(table, number)
    if verdict.path() != path { panic("the C module found an entry for another path") }
    verdicts.push(verdict)
  }

  verdicts
}

pub fn Verdict.entry(self) -> read Entry? {
  if self is :accepted(entry) { entry } else { none }
}

pub fn Verdict.unknown_bits(self) -> u64 {
  match self {
    :accepted(entry) => capabilities.unknown_bits(entry.record.mask)
    :rejected(rejection) => rejection.unknown_bits
  }
}

pub fn Verdict.number(self) -> u32 {
  match self {
    :accepted(entry) => entry.record.number
    :rejected(rejection) => rejection.number
  }
}

pub fn Verdict.path(self) -> [u8] {
  match self {
    :accepted(entry) => entry.record.path
    :rejected(rejection) => rejection.path
  }
}
