// Why adding up in columns gives each limb's exact sums.
part of totals

spec fn are_masks(negative_signs: [u8; 16]) -> Bool {
  every code in 0..16 { negative_signs[code] is 0 | 0xff }
}

spec fn Limb.end(self) -> Int { @at + (@digits + 1) / 2 }

spec fn are_in_order(limbs: [Limb]) -> Bool {
  every j in 0..limbs.size {
    every i in 0..j { limbs[i].end() <= limbs[j].at }
  }
}

// The window has a lane for the record's byte `at`, with its digits and its sign.
spec fn Window.has_byte(self, at: Int, sign_byte: Int) -> Bool {
  0 <= at - @at < vector_size
    and @digit_bits[at - @at] == (if at == sign_byte { 0xf0 } else { 0xff })
    and @signs_at + @sign_lanes[at - @at] == sign_byte
}

spec fn Window.has(self, limb: Limb) -> Bool {
  limb.optional == @optional
    and every at in Int(limb.at)..limb.end() { @has_byte(at, limb.sign_byte) }
}

spec fn Window.has_its(self, limbs: [Limb]) -> Bool {
  @from <= @to <= limbs.size and every i in @from..@to { @has(limbs[i]) }
}

spec fn limbs_in(windows: [Window], count: Int) -> Int {
  if 0 < count <= windows.size { windows[count - 1].to } else { 0 }
}

// Each of the first `count` limbs is in one window.
spec fn are_windows_of(windows: [Window], limbs: [Limb], count: Int) -> Bool {
  limbs_in(windows, windows.size) == count and every i in 0..windows.size {
    windows[i].from == limbs_in(windows, i) and windows[i].has_its(limbs)
  }
}

proof fn set_members_are_set(
  optional: Optional,
  records: Records,
  members: [Member],
  negative_signs: [u8; 16],
) {
  spec set =
    members.filter(member => not optional.is_unset_in(records.bytes, records.start(member)))

  decreases members.size

  claim addends(records, set, negative_signs)
    == addends(records, members, negative_signs).where_set(optional)

  if members.size > 0 {
    set_members_are_set(optional, records, members[..members.size - 1], negative_signs)
  }
}

// What a record adds to a lane's column.
spec fn Window.term(self, added: Addends, start: Int, lane: Int, is_negative: Bool) -> Int {
  opaque
  if not 0 <= lane < vector_size { return 0 }
  sign = nibble_of(added.bytes, start, 2 * (@signs_at + @sign_lanes[lane]) + 1)
  if (added.negative_signs[Int(sign)] != 0) != is_negative { return 0 }
  digits = (added.bytes.get(start + @at + lane) else 0) & @digit_bits[lane]
  10 * (digits / 16) + digits % 16
}

spec fn Window.column(self, added: Addends, count: Int, lane: Int, is_negative: Bool) -> Int {
  decreases max(count, 0)

  if not 0 < count <= added.starts.size { return 0 }
  @column(added, count - 1, lane, is_negative)
    + @term(added, added.starts[count - 1], lane, is_negative)
}

spec fn Window.has_added(
  self,
  added: Addends,
  count: Int,
  all: [u16; vector_size],
  negative: [u16; vector_size],
) -> Bool {
  every k in 0..vector_size {
    negative[k] == @column(added, count, k, true)
      and all[k] == negative[k] + @column(added, count, k, false)
  }
}

spec fn in_hundreds(columns: [u16], from: Int, to: Int) -> Int {
  decreases max(to - from, 0)

  if to <= from {
    0
  } else {
    100 * in_hundreds(columns, from, to - 1) + (columns.get(to - 1) else 0)
  }
}

spec fn joined(columns: [u16], first: Int, digits: Int) -> Int {
  whole = in_hundreds(columns, first, first + (digits + 1) / 2)
  if digits % 2 == 1 { whole / 10 } else { whole }
}

proof fn value_splits(bytes: [u8], start: Int, from: Int, middle: Int, to: Int) {
  require from <= middle <= to
  decreases to - middle
  claim decimal_value(bytes, start, from, to)
    == decimal_value(bytes, start, from, middle) * 10.power(to - middle)
      + decimal_value(bytes, start, middle, to)

  if middle < to { value_splits(bytes, start, from, middle, to - 1) }
}

proof fn sum_is_linear<T: Exact>(
  items: [T],
  factor: Int,
  high: fn(T) -> Int,
  low: fn(T) -> Int,
  whole: fn(T) -> Int,
) {
  require every item in items { whole(item) == high(item) * factor + low(item) }
  claim items.sum(whole) == items.sum(high) * factor + items.sum(low)
}

proof fn sum_splits(
  added: Addends,
  from: Int,
  middle: Int,
  to: Int,
  sign_byte: Int,
  is_negative: Bool,
) {
  spec weight = 10.power(to - middle)

  require from <= middle <= to

  claim added.sum(from, to, sign_byte, is_negative)
    == added.sum(from, middle, sign_byte, is_negative) * weight
      + added.sum(middle, to, sign_byte, is_negative)

  prove every start in added.starts {
    added.term(start, from, to, sign_byte, is_negative)
      == added.term(start, from, middle, sign_byte, is_negative) * weight
        + added.term(start, middle, to, sign_byte, is_negative)
  } by {
    value_splits(added.bytes, start, from, middle, to)
  }

  sum_is_linear(
    added.starts,
    weight,
    start => added.term(start, from, middle, sign_byte, is_negative),
    start => added.term(start, middle, to, sign_byte, is_negative),
    start => added.term(start, from, to, sign_byte, is_negative),
  )
}

// A column has the sum of its byte's two digits, or of the digit before the sign and a zero.
proof fn column_is_a_sum(
  window: Window,
  added: Addends,
  at: Int,
  sign_byte: Int,
  is_negative: Bool,
) {
  spec (lane, count) = (at - window.at, added.starts.size)
  spec factor = if at == sign_byte { 10 } else { 1 }
  spec to = if at == sign_byte { 2 * at + 1 } else { 2 * at + 2 }

  require window.has_byte(at, sign_byte)

  claim window.column(added, count, lane, is_negative)
    == factor * added.sum(2 * at, to, sign_byte, is_negative)

  prove every start in added.starts {
    window.term(added, start, lane, is_negative)
      == factor * added.term(start, 2 * at, to, sign_byte, is_negative)
  }
}

// The columns of a limb's bytes before `end`, which is at most its sign's byte.
proof fn whole_bytes_join_up(
  window: Window,
  added: Addends,
  columns: Columns,
  limb: Limb,
  end: Int,
) {
  spec negative = added.sum(2 * limb.at, 2 * end, limb.sign_byte, true)

  require window.has(limb), limb.at <= end <= limb.at + limb.digits / 2
  require window.has_added(added, added.starts.size, columns.all, columns.negative)
  decreases end

  claim in_hundreds(columns.negative, limb.at - window.at, end - window.at) == negative
  claim in_hundreds(columns.all, limb.at - window.at, end - window.at)
    == negative + added.sum(2 * limb.at, 2 * end, limb.sign_byte, false)

  if end == limb.at { return }
  whole_bytes_join_up(window, added, columns, limb, end - 1)
  column_is_a_sum(window, added, end - 1, limb.sign_byte, true)
  column_is_a_sum(window, added, end - 1, limb.sign_byte, false)
  sum_splits(added, 2 * limb.at, 2 * end - 2, 2 * end, limb.sign_byte, true)
  sum_splits(added, 2 * limb.at, 2 * end - 2, 2 * end, limb.sign_byte, false)
}

proof fn columns_join_up(window: Window, added: Addends, columns: Columns, limb: Limb) {
  require window.has(limb),
    window.has_added(added, added.starts.size, columns.all, columns.negative)
  claim joined(columns.negative, limb.at - window.at, limb.digits) == added.sum_of(limb, true)
  claim joined(columns.all, limb.at - window.at, limb.digits)
    == added.sum_of(limb, true) + added.sum_of(limb, false)

  end = limb.at + limb.digits / 2
  whole_bytes_join_up(window, added, columns, limb, end)
  if limb.digits % 2 == 0 { return }
  column_is_a_sum(window, added, end, limb.sign_byte, true)
  column_is_a_sum(window, added, end, limb.sign_byte, false)
  sum_splits(added, 2 * limb.at, 2 * end, 2 * end + 1, limb.sign_byte, true)
  sum_splits(added, 2 * limb.at, 2 * end, 2 * end + 1, limb.sign_byte, false)
}

// The digits in the amount's first `count` limbs.
spec fn Amount.digits_in(self, count: Int) -> Int { max(min(16 * count, 2 * @field.size - 1), 0) }

spec fn Amount.has_its(self, limbs: [Limb], count: Int) -> Bool {
  @first_limb + count <= limbs.size and every index in 0..count {
    limb = limbs[@first_limb + index]
    limb.at == @field.at + 8 * index
      and limb.digits == @digits_in(index + 1) - 16 * index
      and limb.sign_byte == @field.at + @field.size - 1
      and limb.optional == @field.optional
  }
}

spec fn Amount.total_of_limbs(self, sums: [Sums], count: Int, is_negative: Bool) -> Int {
  decreases max(count, 0)

  if count <= 0 { return 0 }
  weight = 10.power(@digits_in(count) - @digits_in(count - 1))
  @total_of_limbs(sums, count - 1, is_negative) * weight
    + sum_at(sums, @first_limb + count - 1, is_negative)
}

spec fn sum_at(sums: [Sums], at: Int, is_negative: Bool) -> Int {
  if 0 <= at < sums.size { sums[at].of_sign(is_negative) } else { 0 }
}

proof fn limbs_join_up(
  amount: Amount,
  limbs: [Limb],
  before: [Sums],
  after: [Sums],
  added: Addends,
  count: Int,
  is_negative: Bool,
) {
  spec (from, sign_byte) = (2 * amount.field.at, amount.field.at + amount.field.size - 1)
  spec set = added.where_set(amount.field.optional)

  require count >= 0,
    amount.has_its(limbs, count),
    added.went_to(before, after, limbs, 0, limbs.size)
  decreases count

  claim amount.total_of_limbs(after, count, is_negative)
    == amount.total_of_limbs(before, count, is_negative)
      + set.sum(from, from + amount.digits_in(count), sign_byte, is_negative)

  if count == 0 { return }
  limbs_join_up(amount, limbs, before, after, added, count - 1, is_negative)
  (at, middle, to) = (
    amount.first_limb + count - 1,
    from + amount.digits_in(count - 1),
    from + amount.digits_in(count),
  )
  sum_splits(set, from, middle, to, sign_byte, is_negative)
}

proof fn sums_join(earlier: Addends, later: Addends, both: Addends, field: Field) {
  spec (from, last) = (2 * field.at, field.at + field.size - 1)
  spec optional = field.optional

  require later == Addends { ..earlier, starts: later.starts }
  require both == Addends { ..earlier, starts: earlier.starts + later.starts }

  claim every is_negative: Bool {
    both.where_set(optional).sum(from, 2 * last + 1, last, is_negative)
      == earlier.where_set(optional).sum(from, 2 * last + 1, last, is_negative)
        + later.where_set(optional).sum(from, 2 * last + 1, last, is_negative)
  }
}
