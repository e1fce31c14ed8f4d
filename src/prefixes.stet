// A record of varying length starts with a prefix: its length, which counts the prefix, in two
// bytes with the high one first, and then two zero bytes.
import codec

pub const prefix_size = 4

// Nothing says where the next record starts, so the run can't go on.
pub data BrokenPrefix { offset: Size, hex: Text }

pub spec fn length_at(bytes: [u8], at: Int) -> Int {
  256 * (bytes.get(at) else 0) + (bytes.get(at + 1) else 0)
}

pub spec fn is_broken(bytes: [u8], at: Int) -> Bool {
  0 <= at <= bytes.size - 4
    and (length_at(bytes, at) < 4 or bytes[at + 2] != 0 or bytes[at + 3] != 0)
}

pub spec fn is_whole(bytes: [u8], at: Int) -> Bool {
  0 <= at <= bytes.size - 4 and not is_broken(bytes, at) and at + length_at(bytes, at) <= bytes.size
}

// How many whole records follow each other from `at` on.
pub spec fn whole_count(bytes: [u8], at: Int) -> Int {
  decreases max(bytes.size - at, 0)
  claim result >= 0

  if is_whole(bytes, at) { 1 + whole_count(bytes, at + length_at(bytes, at)) } else { 0 }
}

// Where the last of them ends.
pub spec fn whole_end(bytes: [u8], at: Int) -> Int {
  decreases max(bytes.size - at, 0)

  if is_whole(bytes, at) { whole_end(bytes, at + length_at(bytes, at)) } else { at }
}

// The records from `at` on, counting a last one that's cut short.
pub spec fn count_from(bytes: [u8], at: Int) -> Int {
  whole_count(bytes, at) + Int(whole_end(bytes, at) < bytes.size)
}

pub spec fn are_unbroken(bytes: [u8]) -> Bool { not is_broken(bytes, whole_end(bytes, 0)) }

// Cutting off what follows the whole records leaves them as they were.
pub proof fn whole_records_stay(bytes: [u8], at: Int) {
  spec end = whole_end(bytes, at)

  require 0 <= at <= bytes.size
  decreases bytes.size - at

  claim at <= end <= bytes.size, (at < end) == (whole_count(bytes, at) > 0)
  claim whole_end(bytes[..end], at) == end, whole_count(bytes[..end], at) == whole_count(bytes, at)

  if is_whole(bytes, at) { whole_records_stay(bytes, at + length_at(bytes, at)) }
}

// The length that the prefix at `at` gives, unless it's cut short or broken.
pub inline fn read(bytes: [u8], at: Size) -> Size? {
  length = try bytes.be16(at)
  if length >= prefix_size and bytes.be16(at + 2) == 0 { Int(length) } else { none }
}

// Writes the prefix of a record that's all of `record`.
pub inline fn write(edit record: [u8]) {
  claim is_whole(record, 0), length_at(record, 0) == record.size

  length = u16(record.size)
  record[..prefix_size].copy_from([u8(length / 256), u8(length % 256), 0, 0])
}

// Where the record at `at` ends, if it's whole.
pub inline fn end_of(bytes: [u8], at: Size) -> Size? {
  claim result == if is_whole(bytes, at) { at + length_at(bytes, at) } else { none }

  end = at + (try read(bytes, at))
  if end <= bytes.size { end } else { none }
}

// Returns how many whole records `bytes` starts with, and where they end. It's at `offset` in its
// file.
pub fn find_whole(bytes: [u8], offset: Size) -> (Size, Size) {
  spec end = whole_end(bytes, 0)
  claim if is_broken(bytes, end) {
    fails BrokenPrefix(broken) and broken.offset == offset + end
  } else {
    succeeds and result.0 == whole_count(bytes, 0) and result.1 == end
  }

  var count: Size = 0, at: Size = 0
  while end_of(bytes, at) is some(next) {
    invariant whole_end(bytes, at) == end, count + whole_count(bytes, at) == whole_count(bytes, 0)

    count += 1
    at = next
  }

  if bytes.slice(at, at + prefix_size) is some(prefix) and read(bytes, at) is none {
    fail BrokenPrefix { offset: offset + at, hex: codec.hex(prefix).upper_ascii() }
  }

  (count, at)
}
