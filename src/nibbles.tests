import codec

test "spreading gives the bytes in hex" (packed: List<u8>) {
  var digits = List.filled(2 * packed.size, u8(0))
  spread(packed, edit digits)
  expect digits == codec.hex(packed).upper_ascii().bytes
}

test "repacking accepts only digits, and puts each in its own nibble" {
  for at in [0, 1, 30, 63, 64, 127] {
    for character in 0..256 {
      var digits = [u8('0'); 128], packed = [u8(0); 64]
      digits[at] = u8(character)
      is_digit = u8(character).is_digit()
      expect repack(digits, edit packed) == is_digit
      if is_digit { expect codec.hex(packed).bytes == digits[..] }
    }
  }
}

test "repacking keeps the signs and text that are already there" {
  var packed = [u8(0); 32]
  packed[..4].copy_from([0xc1, 0x00, 0x00, 0x0d])
  expect repack("00123450".pad_end(64, '0'), edit packed)
  expect packed[..4] == [0xc1, 0x12, 0x34, 0x5d]
}

fn plain_allows(expected: Expected, value: Nibble) -> Bool {
  match expected {
    :anything => true
    :digit => value <= 9
    :zero => value == 0
    :signed_code => value is 0xc | 0xd
    :unsigned_code => value == 0xf
  }
}

fn first_fault_in(nibbles: [(Expected, Nibble)], optionals: [Optional] = []) -> Size? {
  checker = Checker.new(nibbles.map(nibble => nibble.0), optionals, [0xc, 0xd], [0xf])
  var bytes = List.filled_by(nibbles.size / 2, i => nibbles[2 * i].1 * 16 + nibbles[2 * i + 1].1)
  bytes.grow_by(vector_size, 0xee)  // What follows a record mustn't count against it.
  fault = checker.first_fault(bytes)

  var members = Members()
  members.add(0)
  checker.keep_sound(Records { bytes, starts: [0] }, edit members)
  expect members.all().is_empty() == (fault is not none)
  fault
}

test "every value is checked against every expectation, in either half of any block" {
  at = each(0, 1, 63, 64, 69, 127, 128, 133)
  for expected in Expected.all {
    for value in 0..16 {
      var nibbles = List<(Expected, Nibble)>.filled(134, (:digit, 9))
      nibbles[at] = (expected, u8(value))
      expect first_fault_in(nibbles) == if plain_allows(expected, u8(value)) { none } else { at }
    }
  }
}

test "the first of several faults is found" (drawn: List<(Expected, Nibble)>) {
  nibbles = drawn[..drawn.size / 2 * 2]
  expect first_fault_in(nibbles)
    == nibbles.find_where(((expected, value)) => not plain_allows(expected, value))
}

test "an unset field has no faults, and hides none of its neighbors'" {
  (at, size) = (each(1, 62, 64), each(1, 3, 70))
  optional = Optional { at, size, blank: 0x40 }
  var unset = List<(Expected, Nibble)>.filled(2 * (at + size + 1), (:digit, 9))
  for position in 2 * at..2 * (at + size) {
    unset[position] = (:signed_code, if position % 2 == 0 { 4 } else { 0 })
  }

  expect first_fault_in(unset, [optional]) is none

  // A change inside the field makes it one that's set, so all of it is checked.
  sign_at = 2 * (at + size) - 1
  for (changed, fault) in [
    (2 * at - 1, 2 * at - 1),
    (sign_at, 2 * at),
    (sign_at + 1, sign_at + 1),
  ] {
    var nibbles = copy unset
    nibbles[changed].1 = 0xa
    expect first_fault_in(nibbles, [optional]) == fault
  }
}
