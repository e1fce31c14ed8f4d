// Finds a record's type by its code or its name. Types come in any order, so a search that tried
// each in turn would often be mispredicted.

// How much of a key is hashed, and compared without a loop.
const head_size = 16

// A key's first 16 bytes, with zeros after its end.
type Head { first: u64, second: u64 }

type Slot { head: Head, size: Size, index: Size }

// A hash table, which always has an empty slot.
pub type Lookup { keys: List<List<u8>>, slots: List<Slot?> }

pub fn Lookup.new(keys: [List<u8>]) -> Lookup {
  // With so many empty slots, two keys seldom want the same one.
  var slots = List<Slot?>.filled(256 << (keys.size / 32).bit_width(), none)
  for index, key in keys {
    head = head_of(concat([key, [0; head_size]]), 0, key.size)
    var at = head.hash() & (slots.size - 1)
    while slots[at] is not none { at = (at + 1) & (slots.size - 1) }
    slots[at] = Slot { head, size: key.size, index }
  }

  Lookup { keys, slots }
}

// Returns the index of the key that's the `size` bytes at `from`. `bytes` needs slack.
pub inline fn Lookup.find(self, bytes: [u8], from: Size, size: Size) -> Size? {
  head = head_of(bytes, from, size)
  var at = head.hash()
  loop {
    slot = try @slots[at & (@slots.size - 1)]
    if slot.head == head and slot.size == size {
      if size <= head_size or @keys[slot.index] == bytes[from..from + size] { return slot.index }
    }

    at += 1
  }
}

// For each size, the bits of a head that belong to the key.
const key_bits: List<Head> = List.filled_by(head_size + 1, size => {
  bits = List.filled_by(head_size, i => if i < size { u8(0xff) } else { 0 })
  Head { first: bits.load_le64(0), second: bits.load_le64(8) }
})

inline fn head_of(bytes: [u8], from: Size, size: Size) -> Head {
  (head, bits) = (bytes[from..from + head_size], key_bits[min(size, head_size)])
  Head { first: head.load_le64(0) & bits.first, second: head.load_le64(8) & bits.second }
}

inline fn Head.hash(self) -> Size {
  Int(((@first ^ @second.rotate_left(5)) *% 0x9e37_79b9_7f4a_7c15).swap_bytes() & 0xffff_ffff)
}
