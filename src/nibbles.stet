// The vector kernels, which spread, check and repack half bytes (nibbles).
//
// They work on whole blocks, so that a short record needs no scalar tail. Callers pad their buffers
// to allow for that.
part proofs/nibbles

import masks
import ./buffers { Vector, load, vector_size }
import ./bundles { Members, Records }
import ./optionals { Optional }

pub const block_size = 32

pub type Nibble = u8 where it < 16

// A byte's high half comes first, and has the even position.
pub spec fn half_of(byte: u8, position: Int) -> Nibble {
  if position % 2 == 0 { byte / 16 } else { byte % 16 }
}

// The nibble at `position` of the record that starts at `bytes[start]`.
pub spec fn nibble_of(bytes: [u8], start: Int, position: Int) -> Nibble {
  half_of(bytes.get(start + position / 2) else 0, position)
}

// The number whose decimal digits are the record's nibbles `from..to`.
pub spec fn decimal_value(bytes: [u8], start: Int, from: Int, to: Int) -> Int {
  decreases max(to - from, 0)
  claim result >= 0

  if to <= from { return 0 }
  10 * decimal_value(bytes, start, from, to - 1) + nibble_of(bytes, start, to - 1)
}

pub fn hex_digit(nibble: Nibble) -> u8 {
  claim stands_for(result, nibble)

  if nibble < 10 { '0' + nibble } else { 'A' - 10 + nibble }
}

spec fn stands_for(character: u8, nibble: Int) -> Bool {
  "0123456789ABCDEF".get(nibble) == character
}

// Writes each byte as two hex digits. Where the bytes are packed decimal, those are its digits.
pub simd fn spread(packed: [u8], edit digits: [u8]) {
  require digits.size == 2 * packed.size
  claim every i in 0..packed.size {
    stands_for(digits[2 * i], packed[i] / 16) and stands_for(digits[2 * i + 1], packed[i] % 16)
  }

  for i, byte in packed {
    digits[2 * i] = hex_digit(byte >> 4)
    digits[2 * i + 1] = hex_digit(byte & 15)
  }
}

// Packs each pair of decimal digits, and merges it into its byte of `packed` with an OR. So a '0'
// leaves a sign or a letter that's already there as it is. Returns false if a character isn't a
// digit, and then `packed` is spoiled.
pub simd fn repack(digits: [u8], edit packed: [u8]) -> Bool {
  require digits.size == 2 * packed.size, packed.size % block_size == 0
  claim result == every i in 0..packed.size { is_digit_pair(digits, i) }
  claim if result {
    every i in 0..packed.size { packed[i] == (old packed)[i] | packed_pair(digits, i) }
  }

  for at in 0..packed.size by block_size {
    invariant is_repacked(digits, old packed, packed, at)

    var largest = [u8(0); block_size]
    for k in 0..block_size {
      // Subtracting wraps, so that a character below '0' is above 9 too.
      high = digits[2 * (at + k)] -% '0'
      low = digits[2 * (at + k) + 1] -% '0'
      largest[k] = max(high, low)
      packed[at + k] |= (high <<% 4) | low
    }

    if masks.bitmask_x32(k => largest[k] > 9) != 0 { return false }
  }

  true
}

spec fn is_digit_pair(digits: [u8], i: Int) -> Bool {
  digits[2 * i].is_digit() and digits[2 * i + 1].is_digit()
}

spec fn packed_pair(digits: [u8], i: Int) -> u8 {
  u8((16 * (digits[2 * i] - '0') + (digits[2 * i + 1] - '0')).clamp(0, 255))
}

// Undoes `spread`, for hex digits of either case. Returns false if they aren't two for each byte.
pub inline fn from_hex(digits: [u8], edit packed: [u8]) -> Bool {
  if digits.size != 2 * packed.size { return false }
  for i in 0..packed.size {
    high = digits[2 * i].to_digit(16) else return false
    low = digits[2 * i + 1].to_digit(16) else return false
    packed[i] = u8(16 * high + low)
  }

  true
}

// What a layout expects of one nibble. Each has a bit, so that one table lookup tests them all.
pub table Expected | bit: Nibble {
  anything         | 0
  digit            | 1
  zero             | 2
  signed_code      | 4
  unsigned_code    | 8
}

// What each nibble of a record has to be, unless it's in one of the `optionals` and that's unset.
pub spec data Rules {
  expected: List<Expected>,
  optionals: List<Optional>,
  signed_codes: List<Nibble>,
  unsigned_codes: List<Nibble>,
}

pub spec fn Rules.allows(self, expected: Expected, value: Nibble) -> Bool {
  match expected {
    :anything => true
    :digit => value <= 9
    :zero => value == 0
    :signed_code => @signed_codes.has(value)
    :unsigned_code => @unsigned_codes.has(value)
  }
}

spec fn Rules.is_as_expected(self, bytes: [u8], start: Int, position: Int) -> Bool {
  @allows(@expected.get(position) else :anything, nibble_of(bytes, start, position))
}

// The record's byte `at` is in a field that's unset.
pub spec fn is_excused(optionals: [Optional], bytes: [u8], start: Int, at: Int) -> Bool {
  any optional in optionals { optional.has_byte(at) and optional.is_unset_in(bytes, start) }
}

pub spec fn Rules.holds_at(self, bytes: [u8], start: Int, position: Int) -> Bool {
  @is_as_expected(bytes, start, position) or is_excused(@optionals, bytes, start, position / 2)
}

pub spec fn Rules.is_sound(self, bytes: [u8], start: Int) -> Bool {
  every position in 0..@expected.size { @holds_at(bytes, start, position) }
}

// Checks all the nibbles of a record at once.
pub type Checker {
  // For each value of a nibble, the bits of the expectations that it breaks, in both halves.
  broken_by: [u8; 16],
  // Only the parts of a record that have rules are looked at.
  parts: List<Part>,
  pub readonly rules: ProofOnly<Rules>,
}
  claim every value in 0..16 { @broken_by[value] == 17 * @rules.broken_bits(u8(value)) }
  claim @rules.expected.size % 2 == 0, @rules.are_in(@parts, @rules.expected.size / 2)

// For each byte from `at` on, the bits of what its two nibbles have to be. `optionals` are
// those that have any of these bytes.
type Part { rules: Vector, at: u16, optionals: List<Optional> }

pub fn Checker.new(
  expected: [Expected],
  optionals: [Optional],
  signed_codes: [Nibble],
  unsigned_codes: [Nibble],
) -> Checker {
  spec rules = Rules { expected, optionals, signed_codes, unsigned_codes }
  require expected.size % 2 == 0
  claim result.rules == rules

  var broken_by = [u8(0); 16]
  for value in 0..16 {
    var broken: u8 = 0
    if value > 9 { broken |= Expected.digit.bit }
    if value > 0 { broken |= Expected.zero.bit }
    if not signed_codes.has(u8(value)) { broken |= Expected.signed_code.bit }
    if not unsigned_codes.has(u8(value)) { broken |= Expected.unsigned_code.bit }
    broken_by[value] = (broken << 4) | broken
  }

  var parts = List<Part>()
  for at in 0..expected.size / 2 {
    invariant rules.are_in(parts, at)

    rule = (expected[2 * at].bit << 4) | expected[2 * at + 1].bit
    prove rule == rules.bits_at(at)
    if rule == 0 { continue }
    if not (parts.last() is some(last) and at - last.at < vector_size) {
      within = optionals.filter(optional => optional.meets(at))
      parts.push(Part { rules: [0; vector_size], at: u16(at), optionals: within })
    }

    edit part = parts[parts.size - 1]
    part.rules[at - part.at] = rule
  }

  Checker { broken_by, parts, rules: proof_only(rules) }
}

// Removes the members that have a nibble that isn't as expected.
pub simd fn Checker.keep_sound(self, records: Records, edit members: Members) {
  claim members.all()
    == (old members).all().filter(member => @rules.is_sound(records.bytes, records.start(member)))

  for done, part in @parts {
    invariant members.all()
      == (old members).all().filter(member => @passes(done, records.bytes, records.start(member)))

    spec before = members.all()
    members.retain(member => @is_part_sound(part, records.bytes, records.offset(member, 0)))

    proof filter_twice(
      (old members).all(),
      member => @passes(done, records.bytes, records.start(member)),
      member => @rules.holds_in(part, records.bytes, records.start(member)),
      member => @passes(done + 1, records.bytes, records.start(member)),
    )
    proof filter_same(
      before,
      member => @is_part_sound(part, records.bytes, records.offset(member, 0)),
      member => @rules.holds_in(part, records.bytes, records.start(member)),
    )
  }

  prove every member in (old members).all() {
    @passes(@parts.size, records.bytes, records.start(member))
      == @rules.is_sound(records.bytes, records.start(member))
  } by {
    parts_cover_the_rules(self, records.bytes, records.start(member))
  }
}

inline fn Checker.is_part_sound(self, part: Part, bytes: [u8], start: Size) -> Bool {
  claim if @parts.has(part) { result == @rules.holds_in(part, bytes, start) }

  part.faults(@broken_rules(part, bytes, start), bytes, start) == 0
}

// A mask of the lanes that have broken a rule, and aren't in a field that's unset.
inline fn Part.faults(self, broken: Vector, bytes: [u8], start: Size) -> u64 {
  claim every k in 0..vector_size {
    has_bit(result, k) == (broken[k] != 0 and not is_excused(@optionals, bytes, start, @at + k))
  }

  var faults = masks.bitmask_x64(k => broken[k] != 0)
  if faults == 0 { return 0 }
  for optional in @optionals {
    if optional.is_unset(bytes, start) { faults &= ~optional.lanes(@at) }
  }

  faults
}

// The record starts at `bytes[start]`, and needs slack.
pub inline fn Checker.is_sound(self, bytes: [u8], start: Size) -> Bool {
  claim result == @rules.is_sound(bytes, start)

  for part in @parts {
    if not @is_part_sound(part, bytes, start) { return false }
  }

  true
}

// Returns the position of the first nibble that isn't as expected. `record` needs slack.
pub simd fn Checker.first_fault(self, record: [u8]) -> Size? {
  claim (result is none) == @rules.is_sound(record, 0)
  claim if result is some(fault) {
    not @rules.holds_at(record, 0, fault)
      and every earlier in 0..fault { @rules.holds_at(record, 0, earlier) }
  }

  for done, part in @parts {
    invariant @passes(done, record, 0)

    broken = @broken_rules(part, record, 0)
    lane = part.faults(broken, record, 0).trailing_zeros()
    if lane < vector_size { return 2 * (part.at + lane) + Int(broken[lane] <= 0x0f) }
  }

  none
}

// Each half of a lane is 0 if that nibble is as expected. The record starts at `record[start]`.
inline fn Checker.broken_rules(self, part: Part, record: [u8], start: Size) -> Vector {
  claim if @parts.has(part) {
    every k in 0..vector_size { @rules.is_verdict(result[k], record, start, part.at + k) }
  }

  bytes = load(record, start + part.at)
  var broken: Vector = [0; vector_size]
  for k in 0..vector_size {
    invariant every j in 0..k { broken[j] == broken_in(@broken_by, bytes[j], part.rules[j]) }

    broken[k] = broken_in(@broken_by, bytes[k], part.rules[k])
  }

  prove every k in 0..vector_size {
    if @parts.has(part) { @rules.is_verdict(broken[k], record, start, part.at + k) }
  } by {
    lane_is_checked(self, record, start, part.at + k, bytes[k])
  }

  broken
}

inline fn broken_in(broken_by: [u8; 16], byte: u8, rules: u8) -> u8 {
  (high, low) = (broken_by[Int(byte >> 4)], broken_by[Int(byte & 15)])
  ((high & 0xf0) | (low & 0x0f)) & rules
}
