part of tags

spec fn is_index(text: Str) -> Bool {
  text.size >= 2 and text.bytes.all(it => it is 'A' | 'C' | 'G' | 'T')
}

// A pair that's typed with a plus is divided there.
pub proof fn pairs_are_read_as_typed(first: Str, second: Str, typed: Str) {
  require is_index(first) and is_index(second) and typed == "{first}+{second}"
  claim if Tag.parse(typed) returns parsed {
    parsed is some(tag)
      and tag.is_sequence
      and tag.first == first.bytes
      and tag.second == second.bytes
  }

  prove typed.trim() == typed
  prove typed.bytes[..first.size] == first.bytes

  bases_count_as_typed(second)
  prove typed.bytes[first.size..].flat_map(counted) == second.bytes
  prove first.bytes.count(it => it == '+') == 0 and second.bytes.count(it => it == '+') == 0
  prove typed.bytes.count(it => it == '+') == 1
  prove divider_in(typed) == first.size
  prove if read_tag(typed) returns found {
    found is some(tag)
      and tag.is_sequence
      and tag.first == first.bytes
      and tag.second == second.bytes
  }
}

proof fn bases_count_as_typed(bases: [u8]) {
  require bases.all(it => it is 'A' | 'C' | 'G' | 'T')
  claim bases.flat_map(counted) == bases
}

proof fn longer_has_no_fewer(a: [u8], b: [u8], longer_a: [u8], longer_b: [u8]) {
  require a.is_prefix_of(longer_a) and b.is_prefix_of(longer_b)
  claim mismatches(a, b) <= mismatches(longer_a, longer_b)
}
