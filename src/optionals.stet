// Tells whether a packed field that may be left unset has been.
import ./groups { Member, Members, Records }

// Where such a field is in its record, and the blank of its encoding.
pub data Optional { at: Size, size: Size, blank: u8 }

// The field has only blanks, or only zero bytes, in the record that starts at `bytes[start]`.
pub spec fn Optional.is_unset_in(self, bytes: [u8], start: Int) -> Bool {
  (every at in @at..@at + @size { bytes.get(start + at) == @blank })
    or every at in @at..@at + @size { bytes.get(start + at) == 0 }
}

pub inline fn Optional.is_unset(self, bytes: [u8], start: Size) -> Bool {
  claim result == @is_unset_in(bytes, start)

  // The last byte has the sign, which rules out most values at once.
  field = bytes[start + @at..start + @at + @size]
  last = field[@size - 1]
  (last == @blank or last == 0) and field.all(byte => byte == last)
}

// The members whose records have something in the field.
pub simd fn Optional.set_among(self, records: Records, members: [Member]) -> Members {
  claim result.all()
    == members.filter(member => not @is_unset_in(records.bytes, records.start(member)))

  var set = Members()
  for member in members {
    if not @is_unset(records.bytes, records.offset(member, 0)) { set.add(member) }
  }

  set
}
