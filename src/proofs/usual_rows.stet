// Why a strip's lanes only pass an amount in the usual form, and pack its own digits.
part of usual_rows

spec fn Amount.has_rules(self, rules: Rules) -> Bool {
  every k in @lane..@end() { rules.get(k) == @rule(k) }
}

spec fn Amount.is_followed_by(
  self,
  later_amounts: [LaterAmounts; vector_size],
  count: Int,
) -> Bool {
  every k in @lane..@end() { later_amounts[k] == count }
}

spec fn Amount.has_byte(self, at: Int) -> Bool { @cell.at <= at < @cell.at + @cell.size }

spec fn Amount.has_halves(self, at: Int, high: Int, low: Int) -> Bool {
  0 <= at < @cell.size and high == @lane_of(2 * at) and low == @lane_of(2 * at + 1)
}

spec fn Amount.is_placed(self, first: Int, high_halves: Lanes, low_halves: Lanes) -> Bool {
  0 <= first <= vector_size - @cell.size and every k in first..first + @cell.size {
    @has_halves(k - first, high_halves[k], low_halves[k])
  }
}

spec fn Rule.gives(self, text: Vector, after: Lane, end: Lane, value: u8, sign: u8) -> Bool {
  @read(text, after, end) == (value, sign)
}

spec fn Strip.is_lined_up(
  self,
  text: Vector,
  ends: [u8; 8],
  values: Vector,
  signs: Vector,
  count: Int,
) -> Bool {
  every k in 0..min(count, vector_size) {
    @rules.get(k).gives(
      text,
      ends[@later_amounts[k] + 1] & 63,
      ends[@later_amounts[k]] & 63,
      values[k],
      signs[k],
    )
  }
}

spec fn Strip.is_joined(self, values: Vector, signs: Vector, bytes: Vector) -> Bool {
  every k in 0..vector_size {
    (high, low) = (@high_halves[k], @low_halves[k])
    bytes[k] == ((values[high] | signs[high]) <<% 4) | (values[low] | signs[low])
  }
}

spec fn Amount.is_negative(self, text: Vector, after: Lane) -> Bool {
  @picture.is_signed and text.get(after + @cell.commas) == '-'
}

spec fn Amount.first_digit(self, text: Vector, after: Lane) -> Int {
  after + @cell.commas + Int(@is_negative(text, after))
}

// All the amount's lanes were read from its cell, and are in range.
spec fn Amount.has_passed(
  self,
  text: Vector,
  after: Lane,
  end: Lane,
  values: Vector,
  signs: Vector,
) -> Bool {
  every k in @lane..@end() {
    @rule(k).gives(text, after, end, values[k], signs[k]) and values[k] <= @rule(k).highest
  }
}

proof fn lane_has_passed(
  amount: Amount,
  text: Vector,
  after: Lane,
  end: Lane,
  values: Vector,
  signs: Vector,
  k: Int,
) {
  spec at = end - (amount.end() - k)
  spec point = end - amount.picture.places - Int(amount.picture.places > 0)
  spec code = if amount.is_negative(text, after) { amount.negative } else { amount.positive }

  require amount.has_passed(text, after, end, values, signs), amount.lane <= k < amount.end()

  claim values[k] <= 9
  claim if at < amount.first_digit(text, after) {
    values[k] == 0 and at < point - 1
  } else if at == point {
    k > amount.lane and text[at] == '.'
  } else {
    k > amount.lane and text[at] == '0' + values[k]
  }

  claim if at < point - (amount.picture.digits - amount.picture.places) { values[k] == 0 }
  claim if after + amount.cell.commas < vector_size {
    signs[k] == if k == amount.lane { code } else { 0 }
  }
}

proof fn cell_is_usual(
  amount: Amount,
  text: Vector,
  after: Lane,
  end: Lane,
  values: Vector,
  signs: Vector,
) {
  spec from = amount.first_digit(text, after)
  spec point = end - amount.picture.places - Int(amount.picture.places > 0)

  require amount.has_passed(text, after, end, values, signs)

  claim amount.picture.is_usual(text, from, end)
  claim end - amount.picture.max_cell_size() < from < point

  lane_has_passed(amount, text, after, end, values, signs, amount.end() - (end - point) - 1)
  prove every at in from..Int(end) {
    if at == point {
      text[at] == '.'
    } else if at < point - (amount.picture.digits - amount.picture.places) {
      text[at] == '0'
    } else {
      '0' <= text[at] <= '9'
    }
  } by {
    lane_has_passed(amount, text, after, end, values, signs, amount.end() - (end - at))
  }
}

// What the field should have at `position`.
spec fn Amount.nibble(self, text: Vector, after: Lane, end: Lane, position: Int) -> Int {
  digit = 2 * @cell.size - 2 - position
  if digit >= 0 {
    return @picture.digit_in(text, @first_digit(text, after), end, digit)
  }

  if @is_negative(text, after) { @negative } else { @positive }
}

proof fn lane_has_its_nibble(
  amount: Amount,
  text: Vector,
  after: Lane,
  end: Lane,
  values: Vector,
  signs: Vector,
  position: Size,
) {
  spec k = amount.lane_of(position)

  require amount.has_passed(text, after, end, values, signs), position < 2 * amount.cell.size
  require values[max_strip_size] == 0, signs[max_strip_size] == 0

  claim values[k] | signs[k] == amount.nibble(text, after, end, position), values[k] | signs[k] < 16

  cell_is_usual(amount, text, after, end, values, signs)
}

proof fn halves_join(high: u8, low: u8) {
  require high < 16, low < 16
  claim (high <<% 4) | low == 16 * high + low
}

proof fn nibble_is_stored(
  strip: Strip,
  amount: Amount,
  text: Vector,
  after: Lane,
  end: Lane,
  values: Vector,
  signs: Vector,
  bytes: Vector,
  position: Size,
) {
  spec k = amount.cell.at - strip.at + position / 2

  require amount.has_passed(text, after, end, values, signs), position < 2 * amount.cell.size
  require values[max_strip_size] == 0,
    signs[max_strip_size] == 0,
    strip.is_joined(values, signs, bytes)
  require amount.is_placed(amount.cell.at - strip.at, strip.high_halves, strip.low_halves)

  claim nibbles.half_of(bytes[k], position) == amount.nibble(text, after, end, position)

  (high, low) = (strip.high_halves[k], strip.low_halves[k])
  lane_has_its_nibble(amount, text, after, end, values, signs, 2 * (position / 2))
  lane_has_its_nibble(amount, text, after, end, values, signs, 2 * (position / 2) + 1)
  halves_join(values[high] | signs[high], values[low] | signs[low])
}

proof fn amount_is_packed(
  strip: Strip,
  index: Int,
  text: Vector,
  ends: [u8; 8],
  values: Vector,
  signs: Vector,
  bytes: Vector,
  records: [u8],
  start: Int,
) {
  spec amount = strip.placed[index]
  spec (after, end) = (strip.cell_end(ends, index - 1), strip.cell_end(ends, index))

  require 0 <= index < strip.placed.size
  require strip.is_lined_up(text, ends, values, signs, vector_size),
    strip.is_joined(values, signs, bytes)
  require every k in 0..vector_size { values[k] <= strip.rules.highest[k] }
  require every k in 0..vector_size {
    if has_bit(strip.filled, k) { records.get(start + strip.at + k) == bytes[k] }
  }

  claim amount.is_packed(text, after + amount.cell.commas, end, records, start + amount.cell.at)

  cell_is_usual(amount, text, after, end, values, signs)
  prove every position in 0..2 * amount.cell.size {
    nibble_of(records, start + amount.cell.at, position)
      == amount.nibble(text, after, end, position)
  } by {
    nibble_is_stored(strip, amount, text, after, end, values, signs, bytes, position)
  }
}
