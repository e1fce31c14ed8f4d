// How a Checker's tables stand for its rules, and how far repacking has got.
part of nibbles

// The bits of the expectations that a value breaks.
spec fn Rules.broken_bits(self, value: Nibble) -> Nibble {
  u8(
    Int(value > 9)
      + 2 * Int(value > 0)
      + 4 * Int(not @signed_codes.has(value))
      + 8 * Int(not @unsigned_codes.has(value))
  )
}

// The bits of what's expected of a byte's two halves.
spec fn Rules.bits_at(self, at: Int) -> u8 {
  16 * (@expected.get(2 * at) else :anything).bit + (@expected.get(2 * at + 1) else :anything).bit
}

// The part has each optional field that has one of its bytes.
spec fn Rules.has_optionals(self, part: Part) -> Bool {
  part.optionals == @optionals.filter(optional => optional.meets(part.at))
}

// The parts are in order, and have the rules of all the bytes before `end` and no others.
spec fn Rules.are_in(self, parts: [Part], end: Int) -> Bool {
  (every part in parts { part.at < end })
    and (every j in 0..parts.size {
      every i in 0..j { parts[i].at + vector_size <= parts[j].at }
    })
    and (every part in parts {
      every k in 0..vector_size {
        part.rules[k] == if part.at + k < end { @bits_at(part.at + k) } else { 0 }
      }
    })
    and (every part in parts { @has_optionals(part) })
    and every at in 0..end {
      @bits_at(at) == 0 or any part in parts { part.at <= at < part.at + vector_size }
    }
}

spec fn Rules.holds_in_byte(self, bytes: [u8], start: Int, at: Int) -> Bool {
  @holds_at(bytes, start, 2 * at) and @holds_at(bytes, start, 2 * at + 1)
}

spec fn Rules.holds_in(self, part: Part, bytes: [u8], start: Int) -> Bool {
  every k in 0..vector_size { @holds_in_byte(bytes, start, part.at + k) }
}

// The record is sound in the first `count` parts.
spec fn Checker.passes(self, count: Int, bytes: [u8], start: Int) -> Bool {
  every i in 0..min(count, @parts.size) { @rules.holds_in(@parts[i], bytes, start) }
}

spec fn Rules.is_verdict(self, broken: u8, bytes: [u8], start: Int, at: Int) -> Bool {
  (broken <= 0x0f) == @is_as_expected(bytes, start, 2 * at)
    and (broken == 0)
      == (@is_as_expected(bytes, start, 2 * at) and @is_as_expected(bytes, start, 2 * at + 1))
}

proof fn halves_are_apart(
  high: u8,
  low: u8,
  rules: u8,
  a: Nibble,
  b: Nibble,
  x: Nibble,
  y: Nibble,
) {
  spec broken = ((high & 0xf0) | (low & 0x0f)) & rules

  require high == 17 * a, low == 17 * b, rules == 16 * x + y

  claim (broken <= 0x0f) == (a & x == 0) by bits
  claim (broken == 0) == (a & x == 0 and b & y == 0) by bits
}

proof fn lane_is_checked(checker: Checker, bytes: [u8], start: Int, at: Int, byte: u8) {
  spec rules = checker.rules

  require at >= 0, bytes.get(start + at) == byte

  claim rules.is_verdict(broken_in(checker.broken_by, byte, rules.bits_at(at)), bytes, start, at)

  (high, low) = (byte >> 4, byte & 15)
  first = rules.expected.get(2 * at) else :anything
  second = rules.expected.get(2 * at + 1) else :anything
  halves_are_apart(
    checker.broken_by[Int(high)],
    checker.broken_by[Int(low)],
    rules.bits_at(at),
    rules.broken_bits(high),
    rules.broken_bits(low),
    first.bit,
    second.bit,
  )
}

pub proof fn filter_twice<T: Exact>(
  items: [T],
  first: fn(T) -> Bool,
  second: fn(T) -> Bool,
  both: fn(T) -> Bool,
) {
  require every item in items { both(item) == (first(item) and second(item)) }
  claim items.filter(first).filter(second) == items.filter(both)
}

proof fn parts_cover_the_rules(checker: Checker, bytes: [u8], start: Int) {
  claim checker.passes(checker.parts.size, bytes, start) == checker.rules.is_sound(bytes, start)
}

// The first `count` bytes have had their digits merged in, and the rest are as they were.
spec fn is_repacked(digits: [u8], before: [u8], after: [u8], count: Int) -> Bool {
  after.size == before.size and digits.size == 2 * after.size and every i in 0..after.size {
    if i >= count {
      after[i] == before[i]
    } else {
      not is_digit_pair(digits, i) or after[i] == before[i] | packed_pair(digits, i)
    }
  }
}
