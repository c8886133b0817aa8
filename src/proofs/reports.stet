part of reports

proof fn splitting_undoes_joining(words: [[u8]]) {
  require words.size > 0, every word in words { not word.has(',') }
  claim words.join(",").parts(',') == words

  parts_join(words[..words.size - 1].join(","), ',', words[words.size - 1])
  if words.size > 1 { splitting_undoes_joining(words[..words.size - 1]) }
}

proof fn names_count_as_bits(found: [Capability], capability: Capability) {
  claim found.map(other => other.name().bytes).count_of(capability.name().bytes)
    == found.count(other => other.bit() == capability.bit())

  if found.last() is some(last) {
    capabilities.one_name_for_each_bit(last, capability)
    names_count_as_bits(found[..found.size - 1], capability)
  }
}
