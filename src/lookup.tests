import ./buffers

// The bytes around the key are there to be ignored.
fn Lookup.index_of(self, key: [u8]) -> Size? {
  @find(concat(["a", key, "a".repeat(buffers.slack)]), 1, key.size)
}

test "it finds what a search would" (drawn: List<List<u8>>, other: List<u8>) {
  keys = Set.of(drawn).keys()
  lookup = Lookup(keys)
  for key in keys + [other] { expect lookup.index_of(key) == keys.find(key) }
}

test "keys that differ only in size, or after their heads, are told apart" {
  filler = each(u8(0), 'a')
  keys = List.filled_by(40, size => List.filled(size, filler))
    + List.filled_by(200, i => List.filled(head_size, filler) + [1, u8(i)])
  lookup = Lookup(keys)
  for index, key in keys { expect lookup.index_of(key) == index }
  expect lookup.index_of(List.filled(head_size, filler) + [1, 200]) is none
}
