// A packed field's picture, and its readable form. An amount is never turned into a number here:
// its digits are only moved.
import masks
import ./buffers { put_byte, put_padded }

// `places` of the digits come after the decimal point.
pub data Picture { digits: u16, places: u16, is_signed: Bool } where 0 < digits, places <= digits

// Reads a COBOL picture, such as S9(7)V99.
pub fn Picture.parse(text: Str) -> Picture? {
  upper = text.upper_ascii()
  (whole, fraction) = upper.trim_prefix("S").cut('V')
  places = try count_nines(fraction else "")
  digits = try places.checked_add(try count_nines(whole))
  if digits == 0 { return none }
  Picture { digits, places, is_signed: upper.starts_with("S") }
}

fn count_nines(text: Str) -> u16? {
  var rest = text, count: u16 = 0
  while not rest.is_empty() {
    if rest.strip_prefix("9(") is some(inside) {
      (repeats, after) = inside.cut(')')
      count = try count.checked_add(try u16.of(try repeats.parse_digits(10)))
      rest = try after
    } else {
      count = try count.checked_add(1)
      rest = try rest.strip_prefix("9")
    }
  }

  count
}

// The bytes that the digits and the sign take. An even count of digits gets a zero in front.
pub fn Picture.packed_size(self) -> Size { Int(@digits) / 2 + 1 }

// The size of the longest cell, with a minus. There's always a digit before the point.
pub fn Picture.max_cell_size(self) -> Size {
  1 + max(Int(@digits - @places), 1) + Int(@places > 0) + @places
}

// How far a digit is from the end of a cell that has all its places. Digits count up from the last,
// which is digit 0 and is at a distance of 1.
pub fn Picture.distance_of(self, digit: u16) -> Size { Int(digit) + 1 + Int(0 < @places <= digit) }

// `text[from..to]` is an amount with no sign, as `unpack` writes one. It has a digit before the
// point and all its places, and no digit but a zero that the field has no room for.
pub spec fn Picture.is_usual(self, text: [u8], from: Int, to: Int) -> Bool {
  point = to - @places - Int(@places > 0)
  0 <= from < point and to <= text.size and every at in from..to {
    if at == point {
      text[at] == '.'
    } else if at < point - (@digits - @places) {
      text[at] == '0'
    } else {
      '0' <= text[at] <= '9'
    }
  }
}

// The value of such an amount's digit, which is 0 if the amount is too short to have it.
pub spec fn Picture.digit_in(self, text: [u8], from: Int, to: Int, digit: Int) -> Int {
  at = to - 1 - digit - Int(0 < @places <= digit)
  if at < from { 0 } else { (text.get(at) else 0) - '0' }
}

// Writes the amount whose digits end at `spread[sign_at]`. Both buffers need slack.
pub inline fn Picture.write_cell(
  self,
  edit out: [u8],
  start: Size,
  spread: [u8],
  sign_at: Size,
  is_negative: Bool,
) -> Size {
  // The minus is overwritten if it isn't wanted, since a branch would be hard to predict.
  out[start] = '-'
  var at: Size = start + Int(is_negative)

  point = sign_at - @places
  if @digits == @places {
    at = put_byte(edit out, at, '0')
  } else {
    first = find_or_end(spread, sign_at - @digits, point - 1, digit => digit != '0')
    at = put_padded(edit out, at, spread, first, point)
  }

  if @places == 0 { return at }
  at = put_byte(edit out, at, '.')
  put_padded(edit out, at, spread, point, sign_at)
}

// Searches `bytes[from..to]` a vector at a time, and returns `to` if nothing there matches.
inline fn find_or_end(bytes: [u8], from: Size, to: Size, matches: fn(u8) -> Bool) -> Size {
  var at = from
  loop {
    block = bytes[at..at + 16]
    found = min(at + masks.bitmask_x16(k => matches(block[k])).trailing_zeros(), to)
    if found < at + 16 { return found }
    at += 16
  }
}

pub type AmountFault = not_a_number | too_large | too_precise | negative

// Lines up the digits of the cell `text[from..to]` so that they end at `spread[sign_at]`, and
// returns whether it's negative. `spread` has to hold only '0' from this field on, and both buffers
// need slack. It's left to `nibbles.repack` to check that what was copied is digits.
pub inline fn Picture.read_cell(
  self,
  text: [u8],
  from: Size,
  to: Size,
  edit spread: [u8],
  sign_at: Size,
) -> Bool {
  if from == to { fail AmountFault.not_a_number }
  is_negative = text[from] == '-'
  start = from + Int(is_negative | (text[from] == '+'))
  point = find_or_end(text, start, to, character => character == '.')
  if point == start or point + 1 == to { fail AmountFault.not_a_number }

  // The field has room for text[first..end].
  first = max(start, point - (@digits - @places))
  end = min(to, point + 1 + @places)
  if first > start or end < to or (not @is_signed and is_negative) {
    check_digits(text[start..point])
    if point < to { check_digits(text[point + 1..to]) }
    if text[start..first].any(digit => digit != '0') { fail AmountFault.too_large }
    if text[end..to].any(digit => digit != '0') { fail AmountFault.too_precise }
    if not @is_signed and is_negative { fail AmountFault.negative }
  }

  put_digits(edit spread, sign_at - @places - (point - first), text, first, point)
  put_digits(edit spread, sign_at - @places, text, point + 1, end)
  is_negative
}

fn check_digits(text: [u8]) {
  if not text.all(character => character.is_digit()) { fail AmountFault.not_a_number }
}

// Copies `text[from..to]` a vector at a time, and fills the rest of the last vector with '0'.
inline fn put_digits(edit spread: [u8], at: Size, text: [u8], from: Size, to: Size) {
  var done: Size = 0
  while done < to - from {
    source = text[from + done..from + done + 16]
    edit target = spread[at + done..at + done + 16]
    wanted = u8(min(to - from - done, 16))
    for k in 0..16 {
      character = source[k]
      target[k] = if u8(k) < wanted { character } else { '0' }
    }

    done += 16
  }
}
