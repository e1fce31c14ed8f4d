// Tells whether a packed field that may be left unset has been.
import ./buffers { first_lanes, vector_size }
import ./bundles { Member, Members, Records }

// Where such a field is in its record, and the blank of its encoding.
pub data Optional { at: Size, size: Size, blank: u8 }

pub spec fn Optional.has_byte(self, at: Int) -> Bool { @at <= at < @at + @size }

// The field has only blanks, or only zero bytes, in the record that starts at `bytes[start]`.
pub spec fn Optional.is_unset_in(self, bytes: [u8], start: Int) -> Bool {
  (every at in @at..@at + @size { bytes.get(start + at) == @blank })
    or every at in @at..@at + @size { bytes.get(start + at) == 0 }
}

pub inline fn Optional.is_unset(self, bytes: [u8], start: Size) -> Bool {
  claim result == @is_unset_in(bytes, start)

  // The last byte has the sign, which rules out most values at once.
  field = bytes[start + @at..start + @at + @size]
  last = field[@size - 1]
  (last == @blank or last == 0) and field.all(byte => byte == last)
}

// The field has a byte in the vector of its record that starts at the byte `first`.
pub fn Optional.meets(self, first: Size) -> Bool { first - @size < @at < first + vector_size }

// A mask of its bytes in that vector.
pub inline fn Optional.lanes(self, first: Size) -> u64 {
  claim every k in 0..vector_size { has_bit(result, k) == @has_byte(first + k) }

  first_lanes(max(@at + @size - first, 0)) & ~first_lanes(max(@at - first, 0))
}

// The members whose records have something in the field.
pub simd fn Optional.set_among(self, records: Records, members: [Member]) -> Members {
  claim result.all()
    == members.filter(member => not @is_unset_in(records.bytes, records.start(member)))

  var set = Members()
  for member in members {
    if not @is_unset(records.bytes, records.offset(member, 0)) { set.add(member) }
  }

  set
}
