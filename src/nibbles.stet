// The vector kernels, which spread, check and repack half bytes (nibbles).
//
// They work on whole blocks, so that a short record needs no scalar tail. Callers pad their buffers
// to allow for that.
import masks
import ./buffers { Vector, load, vector_size }
import ./groups { Members, Records }

pub const block_size = 32

pub type Nibble = u8 where it < 16

pub fn hex_digit(nibble: Nibble) -> u8 {
  if nibble < 10 { '0' + nibble } else { 'A' - 10 + nibble }
}

spec fn stands_for(character: u8, nibble: Int) -> Bool {
  "0123456789ABCDEF".get(nibble) == character
}

// Writes each byte as two hex digits. Where the bytes are packed decimal, those are its digits.
pub simd fn spread(packed: [u8], edit digits: [u8]) {
  require digits.size == 2 * packed.size
  claim every i in 0..packed.size {
    stands_for(digits[2 * i], packed[i] / 16) and stands_for(digits[2 * i + 1], packed[i] % 16)
  }

  for i, byte in packed {
    digits[2 * i] = hex_digit(byte >> 4)
    digits[2 * i + 1] = hex_digit(byte & 15)
  }
}

// Packs each pair of decimal digits, and merges it into its byte of `packed` with an OR. So a '0'
// leaves a sign or a letter that's already there as it is. Returns false if a character isn't a
// digit, and then `packed` is spoiled.
pub simd fn repack(digits: [u8], edit packed: [u8]) -> Bool {
  require digits.size == 2 * packed.size, packed.size % block_size == 0
  claim result == every i in 0..packed.size { is_digit_pair(digits, i) }

  for at in 0..packed.size by block_size {
    var largest = [u8(0); block_size]
    for k in 0..block_size {
      // Subtracting wraps, so that a character below '0' is above 9 too.
      high = digits[2 * (at + k)] -% '0'
      low = digits[2 * (at + k) + 1] -% '0'
      largest[k] = max(high, low)
      packed[at + k] |= (high <<% 4) | low
    }

    if masks.bitmask_x32(k => largest[k] > 9) != 0 { return false }
  }

  true
}

spec fn is_digit_pair(digits: [u8], i: Int) -> Bool {
  digits[2 * i].is_digit() and digits[2 * i + 1].is_digit()
}

// Undoes `spread`, for hex digits of either case. Returns false if they aren't two for each byte.
pub inline fn from_hex(digits: [u8], edit packed: [u8]) -> Bool {
  if digits.size != 2 * packed.size { return false }
  for i in 0..packed.size {
    high = digits[2 * i].to_digit(16) else return false
    low = digits[2 * i + 1].to_digit(16) else return false
    packed[i] = u8(16 * high + low)
  }

  true
}

// What a layout expects of one nibble. Each has a bit, so that one table lookup tests them all.
pub table Expected | bit: Nibble {
  anything         | 0
  digit            | 1
  zero             | 2
  signed_code      | 4
  unsigned_code    | 8
}

// Checks all the nibbles of a record at once.
pub type Checker {
  // For each value of a nibble, the bits of the expectations that it breaks, in both halves.
  broken_by: [u8; 16],
  // Only the parts of a record that have rules are looked at.
  parts: List<Part>,
}

// For each byte from `at` on, the bits of what its two nibbles have to be.
type Part { rules: Vector, at: u16 }

pub fn Checker.new(
  expected: [Expected],
  signed_codes: [Nibble],
  unsigned_codes: [Nibble],
) -> Checker {
  require expected.size % 2 == 0

  var broken_by = [u8(0); 16]
  for value in 0..16 {
    var broken: u8 = 0
    if value > 9 { broken |= Expected.digit.bit }
    if value > 0 { broken |= Expected.zero.bit }
    if not signed_codes.has(u8(value)) { broken |= Expected.signed_code.bit }
    if not unsigned_codes.has(u8(value)) { broken |= Expected.unsigned_code.bit }
    broken_by[value] = (broken << 4) | broken
  }

  var parts = List<Part>()
  for at in 0..expected.size / 2 {
    rule = (expected[2 * at].bit << 4) | expected[2 * at + 1].bit
    if rule == 0 { continue }
    if not (parts.last() is some(last) and at - last.at < vector_size) {
      parts.push(Part { rules: [0; vector_size], at: u16(at) })
    }

    edit part = parts[parts.size - 1]
    part.rules[at - part.at] = rule
  }

  Checker { broken_by, parts }
}

// Removes the members that have a nibble that isn't as expected.
pub simd fn Checker.keep_sound(self, records: Records, edit members: Members) {
  for part in @parts {
    members.retain(member => {
      broken = @broken_rules(part, load(records.bytes, records.offset(member, part.at)))
      masks.bitmask_x64(k => broken[k] != 0) == 0
    })
  }
}

// Returns the position of the first nibble that isn't as expected. `record` needs slack.
pub simd fn Checker.first_fault(self, record: [u8]) -> Size? {
  for part in @parts {
    broken = @broken_rules(part, load(record, part.at))
    lane = masks.bitmask_x64(k => broken[k] != 0).trailing_zeros()
    if lane < vector_size { return 2 * (part.at + lane) + Int(broken[lane] <= 0x0f) }
  }

  none
}

inline fn Checker.broken_rules(self, part: Part, bytes: Vector) -> Vector {
  var broken: Vector = [0; vector_size]
  for k in 0..vector_size {
    (high, low) = (@broken_by[Int(bytes[k] >> 4)], @broken_by[Int(bytes[k] & 15)])
    broken[k] = ((high & 0xf0) | (low & 0x0f)) & part.rules[k]
  }

  broken
}
