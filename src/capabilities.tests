fn names_of(mask: u64) -> Text { decode(mask).map(capability => capability.name()).join(",") }

expect Known.all.size == known_count
expect names_of(0) == ""
expect names_of(0x3001) == "cap_chown,cap_net_admin,cap_net_raw"

test "the bits on each side of the known set's end are named" {
  expect names_of(0x8000_0300_0000_0000) == "cap_checkpoint_restore,unknown_bit_41,unknown_bit_63"
}

test "the printed names of a mask encode to that mask" (mask: u64) {
  names = decode(mask).map(capability => capability.name())
  expect encode(names.filter_map(name => Capability.from_name(name))) == mask
}

test "a capability that's given twice sets its bit once" {
  expect encode([:known(:cap_kill), :known(:cap_kill)]) == 0x20
}

test "a word that names no bit is refused" {
  word = each("", "net_raw", "cap_fly", "unknown_bit_", "unknown_bit_40", "unknown_bit_64")
  expect Capability.from_name(word) is none
}
