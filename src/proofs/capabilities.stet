// Proves that a list of capabilities has a name as often as it has that name's bit.

part of capabilities

proof fn names_count_as_bits(found: [Capability], capability: Capability) {
  claim found.map(other => other.name().bytes).count_of(capability.name().bytes)
    == found.count(other => other.bit() == capability.bit())

  if found.last() is some(last) {
    one_name_for_each_bit(last, capability)
    names_count_as_bits(found[..found.size - 1], capability)
  }
}
