import grants

fn reason_in(verdict: Verdict) -> Reason? {
  if verdict is :rejected(rejection) { rejection.reason } else { none }
}

fn reason_for(version: u8, root_owner: u32?) -> Reason? {
  require is_known_version(version)

  reason_in(judge(Record { number: 1, path: [], version, root_owner, mask: 0 }))
}

test "version 1 carries no owner, not even root" {
  expect reason_for(1, none) is none
  expect reason_for(1, 0) == :unexpected_owner(0)
  expect reason_for(1, 1000) == :unexpected_owner(1000)
}

test "version 2 carries an owner, which may be root" {
  expect reason_for(2, none) == :missing_owner
  expect reason_for(2, 0) is none
  expect reason_for(2, 1000) is none
}

test "each record of a real table gets a verdict" {
  verdicts = read_all(Table.open(grants.readable("testdata/tables"), "capabilities.fcap"))
  expect verdicts.map(reason_in)
    == [none, none, :unexpected_owner(1000), :missing_owner, none, :unknown_version(3)]
}
