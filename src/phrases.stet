// Words the reasons and the entries' numbers that go inside a line of an answer, a warning or a
// script.

import ./capabilities { names }
import ./entries { Reason }
import ./escaping { is_one_column }
import ./holds { Hold }

pub fn explain(reason: Reason) -> Text {
  match reason {
    :unexpected_owner(owner) => "version 1 must carry no root owner, but it has {owner}"
    :missing_owner => "version 2 must carry a root owner, but it has none"
    :unknown_version(version) => "version {version} is unknown"
  }
}

pub fn explain_holds(holds: [Hold]) -> Text {
  claim is_one_column(result)

  holds.map(explain_hold).join("; ")
}

pub fn explain_hold(hold: Hold) -> Text {
  claim result == match hold {
    :entries_disagree => "entries disagree".bytes
    :unknown_bits(bits) => "has unknown bits: {names(bits)}".bytes
    :path_not_plain => "path isn't plain".bytes
    :invalid_owner => "root owner is invalid".bytes
    :disagrees_outside(numbers) => "disagrees with {cite(numbers)}, outside this plan".bytes
  }

  match hold {
    :entries_disagree => "entries disagree"
    :unknown_bits(bits) => "has unknown bits: {names(bits)}"
    :path_not_plain => "path isn't plain"
    :invalid_owner => "root owner is invalid"
    :disagrees_outside(numbers) => "disagrees with {cite(numbers)}, outside this plan"
  }
}

pub fn cite(numbers: [u32]) -> Text {
  claim result
    == "{entry_noun(numbers.size)} ".bytes + numbers.map(number => signed_decimal(number)).join(",")
  claim is_one_column(result)

  "{entry_noun(numbers.size)} {numbers.map(number => "{number}").join(",")}"
}

pub fn entry_noun(count: Int) -> Str {
  if count == 1 { "entry" } else { "entries" }
}
