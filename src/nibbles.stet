// The vector kernels, which spread, check and repack half bytes (nibbles).
//
// They work on whole blocks, so that a short record needs no scalar tail. Callers pad their buffers
// to allow for that.
import masks

pub const block_size = 32

pub type Nibble = u8 where it < 16

pub fn hex_digit(nibble: Nibble) -> u8 {
  if nibble < 10 { '0' + nibble } else { 'A' - 10 + nibble }
}

spec fn stands_for(character: u8, nibble: Int) -> Bool {
  "0123456789ABCDEF".get(nibble) == character
}

// Writes each byte as two hex digits. Where the bytes are packed decimal, those are its digits.
pub simd fn spread(packed: [u8], edit digits: [u8]) {
  require digits.size == 2 * packed.size
  claim every i in 0..packed.size {
    stands_for(digits[2 * i], packed[i] / 16) and stands_for(digits[2 * i + 1], packed[i] % 16)
  }

  for i, byte in packed {
    digits[2 * i] = hex_digit(byte >> 4)
    digits[2 * i + 1] = hex_digit(byte & 15)
  }
}

// Packs each pair of decimal digits, and merges it into its byte of `packed` with an OR. So a '0'
// leaves a sign or a letter that's already there as it is. Returns false if a character isn't a
// digit, and then `packed` is spoiled.
pub simd fn repack(digits: [u8], edit packed: [u8]) -> Bool {
  require digits.size == 2 * packed.size, packed.size % block_size == 0
  claim result == every i in 0..packed.size { is_digit_pair(digits, i) }

  for at in 0..packed.size by block_size {
    var largest = [u8(0); block_size]
    for k in 0..block_size {
      // Subtracting wraps, so that a character below '0' is above 9 too.
      high = digits[2 * (at + k)] -% '0'
      low = digits[2 * (at + k) + 1] -% '0'
      largest[k] = max(high, low)
      packed[at + k] |= (high <<% 4) | low
    }

    if masks.bitmask_x32(k => largest[k] > 9) != 0 { return false }
  }

  true
}

spec fn is_digit_pair(digits: [u8], i: Int) -> Bool {
  digits[2 * i].is_digit() and digits[2 * i + 1].is_digit()
}

// What a layout expects of one nibble. Each has a bit, so that one table lookup tests them all.
pub table Expected | bit: Nibble {
  anything         | 0
  digit            | 1
  zero             | 2
  signed_code      | 4
  unsigned_code    | 8
}

// Checks all the nibbles of a record at once.
pub type Checker {
  // For each value of a nibble, the bits of the expectations that it breaks, in both halves.
  broken_by: [u8; 16],
  // For each byte of a record, the bits of what its two nibbles have to be.
  rules: List<u8>,
} where rules.size % block_size == 0

pub fn Checker.new(
  expected: [Expected],
  signed_codes: [Nibble],
  unsigned_codes: [Nibble],
) -> Checker {
  require expected.size % 2 == 0

  var broken_by = [u8(0); 16]
  for value in 0..16 {
    var broken: u8 = 0
    if value > 9 { broken |= Expected.digit.bit }
    if value > 0 { broken |= Expected.zero.bit }
    if not signed_codes.has(u8(value)) { broken |= Expected.signed_code.bit }
    if not unsigned_codes.has(u8(value)) { broken |= Expected.unsigned_code.bit }
    broken_by[value] = (broken << 4) | broken
  }

  var rules = List<u8>()
  for at in 0..expected.size by 2 { rules.push((expected[at].bit << 4) | expected[at + 1].bit) }
  rules.grow_to(rules.size.round_up(block_size), 0)
  Checker { broken_by, rules }
}

// Returns the position of the first nibble that isn't as expected. `bytes` starts with the record,
// and goes on at least to the end of its last block.
pub simd fn Checker.first_fault(self, bytes: [u8]) -> Size? {
  require bytes.size >= @rules.size

  broken_by = @broken_by
  for at in 0..@rules.size by block_size {
    var high = [u8(0); block_size], low = [u8(0); block_size]
    for k in 0..block_size {
      high[k] = broken_by[Int(bytes[at + k] >> 4)] & @rules[at + k] & 0xf0
      low[k] = broken_by[Int(bytes[at + k] & 15)] & @rules[at + k] & 0x0f
    }

    faults = masks.bitmask_x32(k => (high[k] | low[k]) != 0)
    if faults != 0 {
      lane = faults.trailing_zeros()
      is_high = masks.bitmask_x32(k => high[k] != 0).trailing_zeros() == lane
      return 2 * (at + lane) + Int(not is_high)
    }
  }

  none
}
