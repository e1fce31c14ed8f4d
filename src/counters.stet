// Writes the numbers of records in a row, without dividing for each.

pub const counter_digits = 20  // Enough for any Size.

// A record's number. All but its last two digits are kept as text, which seldom changes.
pub type Counter { hundreds: Size, text: [u8; 32], size: u8, rest: Int where 0 <= it < 100 }
  claim @size <= 32, @text[..@size] == digits_of(@hundreds)

pub spec fn Counter.value(self) -> Int { 100 * @hundreds + @rest }

// Zero has no digits here.
spec fn digits_of(number: Int) -> [u8] {
  claim if number > 0 { result == signed_decimal(number) and result.size > 0 }

  if number <= 0 { [] } else { digits_of(number / 10) + [u8('0' + number % 10)] }
}

pub fn Counter.new(number: Size) -> Counter {
  claim result.value() == number

  // The digits are written backward from the middle, so that a whole vector can be read from them.
  hundreds = number / 100
  var digits = [u8(0); 64], at = 32, unwritten = hundreds
  while unwritten > 0 {
    invariant 0 <= at <= 32, digits_of(unwritten) + digits[at..32] == digits_of(hundreds)

    at -= 1
    digits[at] = '0' + u8(unwritten % 10)
    unwritten /= 10
  }

  var text = [u8(0); 32]
  text.copy_from(digits[at..at + 32])
  Counter { hundreds, text, size: u8(32 - at), rest: number % 100 }
}

// Returns the size of what it wrote. `out` needs slack.
pub inline fn Counter.write(self, edit out: [u8]) -> Size {
  claim result <= out.size, out[..result] == signed_decimal(@value())

  if @size == 0 and @rest < 10 {
    out[0] = '0' + u8(@rest)
    return 1
  }

  (tens, units) = ('0' + u8(@rest) / 10, '0' + u8(@rest) % 10)

  out[..32].copy_from(@text)
  out[@size] = tens
  out[Int(@size) + 1] = units
  Int(@size) + 2
}

pub inline fn Counter.advance(edit self) {
  claim @value() == (old self).value() + 1

  if @rest < 99 { @rest += 1 } else { self = Counter(100 * (@hundreds + 1)) }
}
