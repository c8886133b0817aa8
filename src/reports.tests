import ./loader { Record }

fn verdict(number: u32, version: u8, root_owner: u32?, mask: u64) -> Verdict {
  require loader.is_known_version(version)

  entries.judge(Record { number, path: "/a".bytes, version, root_owner, mask })
}

test "the audit reports the unknown bits of a rejected entry too" {
  expect audit_table([verdict(1, 2, none, 0x8000_0000_0000_0001)]).answer == """
    /a\tentry 1\trejected: version 2 must carry a root owner, but it has none
    /a\tentry 1\thas unknown bits: unknown_bit_63
    1 entry: 0 accepted, 1 rejected

    """
}

test "an unknown bit fails the audit, though its entry is accepted" {
  expect audit_table([verdict(1, 1, none, 1 << 40)]).is_success
  expect not audit_table([verdict(1, 1, none, 1 << 41)]).is_success
}

test "the audit's counts are all plain digits" {
  verdicts = List.filled(1000, verdict(1, 1, none, 0))
  expect audit_table(verdicts).answer == "1000 entries: 1000 accepted, 0 rejected\n"
}

test "two accepted entries for one path are both shown, even if one grants nothing" {
  var report = Report {}
  report.show("/a", [verdict(1, 1, none, 1), verdict(2, 2, 7, 0)])
  answer = "/a\tentry 1\tversion 1\tcap_chown\n/a\tentry 2\tversion 2, root owner 7\tnone\n"
  expect report == Report { answer }
}
