// Names the bits of a capability mask, and turns names back into bits.

part proofs/capabilities

import ./escaping { is_one_column }

// The capabilities that the old system knew. They have the same names and bits as Linux's.
pub table Known          | bit: Bit {
  cap_chown              | 0
  cap_dac_override       | 1
  cap_dac_read_search    | 2
  cap_fowner             | 3
  cap_fsetid             | 4
  cap_kill               | 5
  cap_setgid             | 6
  cap_setuid             | 7
  cap_setpcap            | 8
  cap_linux_immutable    | 9
  cap_net_bind_service   | 10
  cap_net_broadcast      | 11
  cap_net_admin          | 12
  cap_net_raw            | 13
  cap_ipc_lock           | 14
  cap_ipc_owner          | 15
  cap_sys_module         | 16
  cap_sys_rawio          | 17
  cap_sys_chroot         | 18
  cap_sys_ptrace         | 19
  cap_sys_pacct          | 20
  cap_sys_admin          | 21
  cap_sys_boot           | 22
  cap_sys_nice           | 23
  cap_sys_resource       | 24
  cap_sys_time           | 25
  cap_sys_tty_config     | 26
  cap_mknod              | 27
  cap_lease              | 28
  cap_audit_write        | 29
  cap_audit_control      | 30
  cap_setfcap            | 31
  cap_mac_override       | 32
  cap_mac_admin          | 33
  cap_syslog             | 34
  cap_wake_alarm         | 35
  cap_block_suspend      | 36
  cap_audit_read         | 37
  cap_perfmon            | 38
  cap_bpf                | 39
  cap_checkpoint_restore | 40
}

const known_count = 41
const unknown_prefix = "unknown_bit_"

pub type Bit = Int where 0 <= it < 64
pub type UnknownBit = Int where known_count <= it < 64

// What one bit of a mask stands for. A bit beyond the known set has a case too, so that code can't
// drop it by accident.
pub type Capability = known(Known) | unknown(UnknownBit)

fn Capability.at(bit: Bit) -> Capability {
  claim result.bit() == bit

  if bit < known_count { :known(Known.all[bit]) } else { :unknown(bit) }
}

pub fn Capability.bit(self) -> Bit {
  match self {
    :known(known) => known.bit
    :unknown(bit) => bit
  }
}

pub fn Capability.name(self) -> Text {
  claim result != "none"
  claim every byte in result.bytes { byte is 'a'..='z' | '0'..='9' | '_' }

  match self {
    :known(known) => known.name
    :unknown(bit) => "{unknown_prefix}{bit}"
  }
}

pub fn Capability.from_name(name: Str) -> Capability? {
  if Known.from_name(name) is some(known) { return :known(known) }
  digits = try name.strip_prefix(unknown_prefix)
  :unknown(try UnknownBit.of(try digits.to_int()))
}

pub Capability is Shown {
  fn text(self) -> Text { @name() }
}

pub Capability is FromText {
  misfit = "must be a name such as cap_net_raw, or unknown_bit_41 to unknown_bit_63"
  fn read(text: Str) -> Capability? { Capability.from_name(text) }
}

// Returns what each set bit stands for, lowest bit first.
pub fn decode(mask: u64) -> List<Capability> {
  // Each set bit, known or not, appears exactly once, and no other bit does.
  claim every bit in 0..64 {
    result.count(capability => capability.bit() == bit) == if has_bit(mask, bit) { 1 } else { 0 }
  }

  var found = List<Capability>()
  for next in 0..64 {
    invariant every bit in 0..64 {
      found.count(capability => capability.bit() == bit)
        == if bit < next and has_bit(mask, bit) { 1 } else { 0 }
    }

    if (mask >> next) & 1 == 1 { found.push(Capability.at(next)) }
  }

  found
}

// Lists the names of a mask's set bits, as they're printed.
pub fn names(mask: u64) -> Text {
  claim is_one_column(result)
  claim if mask == 0 { result == "none" }
  claim if mask != 0 {
    result.parts(',') == decode(mask).map(capability => capability.name().bytes)
  }

  // Whoever splits the text at its commas finds each set bit's name once, and no other bit's.
  claim every capability: Capability {
    result.parts(',').count_of(capability.name().bytes)
      == if has_bit(mask, capability.bit()) { 1 } else { 0 }
  }

  if mask == 0 { return "none" }
  decoded = decode(mask)
  words = decoded.map(capability => capability.name())
  prove decoded.size > 0
  prove every capability: Capability {
    decoded.map(other => other.name().bytes).count_of(capability.name().bytes)
      == decoded.count(other => other.bit() == capability.bit())
  } by {
    names_count_as_bits(decoded, capability)
  }

  words.join(",")
}

pub fn encode(capabilities: [Capability]) -> u64 {
  claim every bit in 0..64 {
    has_bit(result, bit) == capabilities.any(capability => capability.bit() == bit)
  }

  var mask: u64 = 0
  for capability in capabilities { mask |= u64(1) << capability.bit() }
  mask
}

// Bits 0 to 40 are known. These two say so for claims, without the code's `known_count`.
pub spec fn has_only_known_bits(mask: u64) -> Bool { mask < 1 << 41 }
pub spec fn bits_above_known(mask: u64) -> u64 { mask & 0xffff_fe00_0000_0000 }

// Returns the part of `mask` that's beyond the known set.
pub fn unknown_bits(mask: u64) -> u64 {
  claim every capability: Capability {
    has_bit(result, capability.bit())
      == (capability is :unknown(_) and has_bit(mask, capability.bit()))
  }

  (mask >> known_count) << known_count
}

pub proof fn encoding_undoes_decoding(mask: u64) { claim encode(decode(mask)) == mask }

// A name reads back as the capability that it was printed for, so no two bits share a name.
pub proof fn names_read_back(capability: Capability) {
  claim Capability.from_name(capability.name()) == capability
}

// A bit has only one capability, and so only one name.
pub proof fn one_name_for_each_bit(a: Capability, b: Capability) {
  claim (a.bit() == b.bit()) == (a.name() == b.name())
}
