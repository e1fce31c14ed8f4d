// Exact control totals, for amounts of any width.
//
// Records of one type are added up as on paper, in columns: each byte's two digits go in a vector
// lane of their own. After each bundle of records, the columns are joined into limbs of up to 16
// digits, which have a sum for each sign. A limb is below 2^54, so an i128 holds the sum of 2^73 of
// them, and no carry is needed until the report.
part proofs/totals

import big
import ./buffers { Lanes, Vector, load, vector_size }
import ./bundles { Member, Members, Records, bundle_size }
import ./layout { Field, Fields, Layout, RecordType, Repeat }
import ./nibbles { decimal_value, nibble_of }
import ./optionals { Optional }

// Some records of one type, which are to be added up.
spec data Addends { bytes: List<u8>, starts: List<Int>, negative_signs: [u8; 16] }

spec fn addends(records: Records, members: [Member], negative_signs: [u8; 16]) -> Addends {
  starts = members.map(member => records.start(member))
  Addends { bytes: records.bytes, starts, negative_signs }
}

// Leaves out the records in which a field is unset, if it's optional.
spec fn Addends.where_set(self, optional: Optional?) -> Addends {
  field = optional else return self
  Addends { ..self, starts: @starts.filter(start => not field.is_unset_in(@bytes, start)) }
}

// The number in a record's nibbles `from..to`, or 0 if the record has the other sign.
spec fn Addends.term(
  self,
  start: Int,
  from: Int,
  to: Int,
  sign_byte: Int,
  is_negative: Bool,
) -> Int {
  sign = nibble_of(@bytes, start, 2 * sign_byte + 1)
  if (@negative_signs[Int(sign)] != 0) != is_negative { return 0 }
  decimal_value(@bytes, start, from, to)
}

spec fn Addends.sum(self, from: Int, to: Int, sign_byte: Int, is_negative: Bool) -> Int {
  opaque
  @starts.sum(start => @term(start, from, to, sign_byte, is_negative))
}

// `at` and `sign_byte` are positions in a record. `optional` is the limb's field, if it may be
// unset.
type Limb { at: u16, digits: LimbDigits, sign_byte: u16, optional: Optional? }
  where if digits % 2 == 1 { at + digits / 2 == sign_byte } else { at + digits / 2 <= sign_byte }

type LimbDigits = Int where 1 <= it <= 16

fn Limb.new(field: Field, index: Size) -> Limb {
  Limb {
    at: u16(field.at + 8 * index),
    digits: min(2 * field.size - 1 - 16 * index, 16),
    sign_byte: u16(field.at + field.size - 1),
    optional: field.optional,
  }
}

fn Limb.size(self) -> Size { (@digits + 1) / 2 }

// The limbs `from..to`, which are in one vector of a record, and whose signs are in another. An
// optional amount has windows of its own, which skip the records where it's unset.
type Window {
  optional: Optional?,
  at: u16,
  signs_at: u16,
  from: Size,
  to: Size,
  // For each lane, the bits that are digits, and which lane of the signs' vector has their sign.
  digit_bits: Vector = [0; vector_size],
  sign_lanes: Lanes = [0; vector_size],
}

type Amount { field: Field, places: Size, first_limb: Size }
  claim @field.kind is :packed(picture) and @places == picture.places

fn Amount.limb_count(self) -> Size { @field.size.ceil_div(8) }

// Where the amounts are in a record, or in an occurrence.
type Plan { amounts: List<Amount>, limbs: List<Limb>, windows: List<Window> }
  claim are_windows_of(@windows, @limbs, @limbs.size)
  claim every amount in @amounts { amount.has_its(@limbs, amount.limb_count()) }

// Occurrences are added up as if each were a record, so they all share their sums.
type TypePlan { record: RecordType, once: Plan, repeated: Plan }

pub type Adder { plans: List<TypePlan>, negative_signs: [u8; 16] }
  claim are_masks(@negative_signs)

// Only the Adder that made these can add to them or report them.
pub type Totals { tallies: List<Tally> }

// One type's count of records, and the sums of each limb of its two plans.
type Tally { records: Size, once: List<Sums>, repeated: List<Sums> }
type Sums { positive: i128 = 0, negative: i128 = 0 }

fn Sums.of_sign(self, is_negative: Bool) -> i128 {
  if is_negative { @negative } else { @positive }
}

// Each of the limbs `from..to` has had its exact value in every record where it's set added to the
// sum for that record's sign, and no other sum has changed.
spec fn Addends.went_to(
  self,
  before: [Sums],
  after: [Sums],
  limbs: [Limb],
  from: Int,
  to: Int,
) -> Bool {
  after.size == before.size
    and to <= limbs.size
    and (to <= from or to <= after.size)
    and every i in 0..after.size {
      if from <= i < to {
        set = @where_set(limbs[i].optional)
        after[i].positive == before[i].positive + set.sum_of(limbs[i], false)
          and after[i].negative == before[i].negative + set.sum_of(limbs[i], true)
      } else {
        after[i] == before[i]
      }
    }
}

spec fn Addends.sum_of(self, limb: Limb, is_negative: Bool) -> Int {
  @sum(2 * limb.at, 2 * limb.at + limb.digits, limb.sign_byte, is_negative)
}

fn Sums.add(edit self, other: Sums) {
  @positive += other.positive
  @negative += other.negative
}

// An amount's total for one sign, in units of its last digit.
spec fn Amount.total(self, sums: [Sums], is_negative: Bool) -> Int {
  @total_of_limbs(sums, @limb_count(), is_negative)
}

// The total has grown by the whole amount of each record where it's set and has that sign.
spec fn Amount.has_grown(
  self,
  before: [Sums],
  after: [Sums],
  added: Addends,
  is_negative: Bool,
) -> Bool {
  last = @field.at + @field.size - 1
  set = added.where_set(@field.optional)
  @total(after, is_negative)
    == @total(before, is_negative) + set.sum(2 * @field.at, 2 * last + 1, last, is_negative)
}

pub fn Adder.new(layout: Layout) -> Adder {
  claim every code in 0..16 {
    (result.negative_signs[code] != 0) == layout.signs.negative.has(u8(code))
  }

  claim result.plans.size == layout.types.size
  claim every i, record in layout.types {
    result.plans[i].record == record
      and result.plans[i].once.fields() == record.fields.filter(is_amount)
      and result.plans[i].repeated.fields() == record.repeated_fields().filter(is_amount)
  }

  Adder {
    plans: layout.types.map(record => TypePlan {
      record,
      once: Plan(record.fields),
      repeated: Plan(record.repeated_fields()),
    }),
    negative_signs: layout.signs.negative_table(),
  }
}

spec fn is_amount(field: Field) -> Bool { field.is_totaled and field.kind is :packed(_) }

spec fn Plan.fields(self) -> List<Field> { @amounts.map(amount => amount.field) }

fn Plan.new(fields: Fields) -> Plan {
  claim result.fields() == fields.filter(is_amount)

  var amounts = List<Amount>(), limbs = List<Limb>()
  for done, field in fields {
    spec end = if done == 0 { 0 } else { fields[done - 1].at + fields[done - 1].size }

    invariant are_in_order(limbs), every limb in limbs { limb.end() <= end }

    if field.is_totaled and field.kind is :packed(picture) {
      amount = Amount { field, places: picture.places, first_limb: limbs.size }
      amount.push_limbs(edit limbs)
      amounts.push(amount)
    }
  }

  Plan { amounts, limbs, windows: windows_for(limbs) }
}

fn Amount.push_limbs(self, edit limbs: List<Limb>) {
  proved require are_in_order(limbs), every limb in limbs { limb.end() <= @field.at }
  proved require @first_limb == limbs.size
  claim (old limbs).is_prefix_of(limbs), @has_its(limbs, @limb_count())
  claim are_in_order(limbs), every limb in limbs { limb.end() <= @field.at + @field.size }

  for index in 0..@limb_count() { limbs.push(Limb(@field, index)) }
}

fn windows_for(limbs: [Limb]) -> List<Window> {
  proved require are_in_order(limbs)
  claim are_windows_of(result, limbs, limbs.size)

  var windows = List<Window>(), from: Size = 0
  while from < limbs.size {
    window = Window(limbs, from)
    from = window.to
    windows.push(window)
  }

  windows
}

// Takes as many limbs as there's room for.
fn Window.new(limbs: [Limb], from: Size) -> Window {
  proved require are_in_order(limbs)
  claim result.from == from, result.has_its(limbs)

  first = limbs[from]
  var window = Window {
    optional: first.optional,
    at: first.at,
    signs_at: first.sign_byte,
    from,
    to: from,
  }

  while window.to < limbs.size and window.has_room_for(limbs[window.to]) {
    window.push(limbs[window.to])
  }

  window
}

fn Window.has_room_for(self, limb: Limb) -> Bool {
  limb.optional == @optional
    and limb.at + limb.size() - @at <= vector_size
    and limb.sign_byte - @signs_at < vector_size
}

fn Window.push(edit self, limb: Limb) {
  proved require limb.optional == @optional
  claim @has(limb), @from == old @from, @to == old @to + 1
  claim every earlier: Limb {
    if (old self).has(earlier) and earlier.end() <= limb.at { @has(earlier) }
  }

  for at in Int(limb.at)..limb.at + limb.size() {
    @digit_bits[at - @at] = if at == limb.sign_byte { 0xf0 } else { 0xff }
    @sign_lanes[at - @at] = u8(limb.sign_byte - @signs_at)
  }

  @to += 1
}

pub fn Adder.zero(self) -> Totals {
  claim result.tallies.size == @plans.size
  claim every i, plan in @plans {
    result.tallies[i].records == 0
      and plan.once.is_zero(result.tallies[i].once)
      and plan.repeated.is_zero(result.tallies[i].repeated)
  }

  Totals {
    tallies: @plans.map(plan => Tally {
      records: 0,
      once: plan.once.zero(),
      repeated: plan.repeated.zero(),
    }),
  }
}

spec fn Plan.is_zero(self, sums: [Sums]) -> Bool {
  sums.size == @limbs.size and every sum in sums { sum.positive == 0 and sum.negative == 0 }
}

fn Plan.zero(self) -> List<Sums> { List.filled(@limbs.size, Sums {}) }

// Where each occurrence that its record's count calls for starts, for each of the members.
spec fn occurrences(record: RecordType, records: Records, members: [Member]) -> [Int] {
  repeat = record.repeat else return []
  last = members.last() else return []
  start = records.start(last)
  occurrences(record, records, members[..members.size - 1])
    + range_list(0, repeat.count_at(records.bytes, start))
      .map(index => start + record.size + index * repeat.size)
}

// Adds records of one type, whose digits, signs and lengths have been checked.
pub fn Adder.add(self, edit totals: Totals, type_index: Size, records: Records, members: Members) {
  spec added = addends(records, members.all(), @negative_signs)
  spec before = old totals.tallies
  claim totals.tallies.size == before.size, type_index < min(before.size, @plans.size)
  claim every other in 0..before.size {
    other == type_index or totals.tallies[other] == before[other]
  }

  claim totals.tallies[type_index].records == before[type_index].records + members.all().size
  claim @plans[type_index].once.has_grown(
    before[type_index].once,
    totals.tallies[type_index].once,
    added,
  )

  // A repeated amount's total gains each occurrence once, and nothing beyond a record's count.
  claim @plans[type_index].repeated.has_grown(
    before[type_index].repeated,
    totals.tallies[type_index].repeated,
    Addends { ..added, starts: occurrences(@plans[type_index].record, records, members.all()) },
  ) or @plans[type_index].record.repeat is none

  edit tally = totals.tallies[type_index]
  tally.records += members.all().size
  plan = @plans[type_index]
  plan.once.add(edit tally.once, records, members.all(), @negative_signs)
  if plan.record.repeat is some(repeat) {
    starts = find_occurrences(plan.record, repeat, records, members.all())
    plan.repeated.add_all(edit tally.repeated, records.bytes, starts, @negative_signs)
  }
}

spec fn Plan.has_grown(self, before: [Sums], after: [Sums], added: Addends) -> Bool {
  every amount in @amounts {
    every is_negative: Bool { amount.has_grown(before, after, added, is_negative) }
  }
}

fn find_occurrences(
  record: RecordType,
  repeat: Repeat,
  records: Records,
  members: [Member],
) -> List<Size> {
  proved require record.repeat == repeat
  claim result == occurrences(record, records, members)

  var starts = List<Size>()
  for done, member in members {
    invariant starts == occurrences(record, records, members[..done])

    start = records.offset(member, 0)
    count = repeat.read_count(records.bytes, start) else panic("the count has been checked")
    for index in 0..Int(count) { starts.push(start + record.size + index * repeat.size) }
  }

  starts
}

const whole_bundle: List<Member> = List.filled_by(bundle_size, position => Member(position))

// Adds what's at each of the starts, a bundle at a time.
fn Plan.add_all(self, edit sums: [Sums], bytes: [u8], starts: [Size], negative_signs: [u8; 16]) {
  proved require are_masks(negative_signs)
  claim @has_grown(old sums, sums, Addends { bytes, starts, negative_signs })

  var done: Size = 0
  while done < starts.size {
    invariant done <= starts.size,
      @has_grown(old sums, sums, Addends { bytes, starts: starts[..done], negative_signs })

    count = min(starts.size - done, bundle_size)
    (records, members) = (Records { bytes, starts: starts[done..] }, whole_bundle[..count])
    @add(edit sums, records, members, negative_signs)

    spec earlier = Addends { bytes, starts: starts[..done], negative_signs }
    spec later = addends(records, members, negative_signs)
    spec both = Addends { ..earlier, starts: starts[..done + count] }
    prove later.starts == starts[done..done + count]
    prove every amount in @amounts {
      amount.has_grown(old sums, sums, both, false) and amount.has_grown(old sums, sums, both, true)
    } by {
      sums_join(earlier, later, both, amount.field)
    }

    done += count
  }
}

fn Plan.add(
  self,
  edit sums: [Sums],
  records: Records,
  members: [Member],
  negative_signs: [u8; 16],
) {
  spec added = addends(records, members, negative_signs)
  proved require are_masks(negative_signs)
  claim added.went_to(old sums, sums, @limbs, 0, @limbs.size)
  claim @has_grown(old sums, sums, added)

  for done, window in @windows {
    invariant added.went_to(old sums, sums, @limbs, 0, limbs_in(@windows, done))

    window.add(edit sums, @limbs, records, members, negative_signs)
  }

  prove every amount in @amounts {
    amount.has_grown(old sums, sums, added, false) and amount.has_grown(old sums, sums, added, true)
  } by {
    limbs_join_up(amount, @limbs, old sums, sums, added, amount.limb_count(), false)
    limbs_join_up(amount, @limbs, old sums, sums, added, amount.limb_count(), true)
  }
}

inline fn Window.add(
  self,
  edit sums: [Sums],
  limbs: [Limb],
  records: Records,
  members: [Member],
  negative_signs: [u8; 16],
) {
  spec added = addends(records, members, negative_signs)
  proved require are_masks(negative_signs), @has_its(limbs)
  claim added.went_to(old sums, sums, limbs, @from, @to)

  columns = if @optional is some(optional) {
    set = optional.set_among(records, members)
    proof set_members_are_set(optional, records, members, negative_signs)
    @add_columns(records, set.all(), negative_signs)
  } else {
    @add_columns(records, members, negative_signs)
  }

  for i in @from..@to {
    proof columns_join_up(self, added.where_set(@optional), columns, limbs[i])
    sums[i].add(columns.join(Int(limbs[i].at - @at), limbs[i].digits))
  }
}

// `all` adds up the digits of both signs.
type Columns { all: [u16; vector_size], negative: [u16; vector_size] }

simd fn Window.add_columns(
  self,
  records: Records,
  members: [Member],
  negative_signs: [u8; 16],
) -> Columns {
  spec added = addends(records, members, negative_signs)
  require members.size <= bundle_size
  proved require are_masks(negative_signs)
  claim @has_added(added, members.size, result.all, result.negative)

  var all = [u16(0); vector_size], negative = [u16(0); vector_size]
  (digit_bits, sign_lanes, is_negative) = (@digit_bits, @sign_lanes, negative_signs)
  for i, member in members {
    // This takes the overflow guards off the sums.
    invariant every k in 0..vector_size { negative[k] <= all[k] <= 165 * i }

    // Each column has the digits of the records so far, under their signs.
    invariant @has_added(added, i, all, negative)

    bytes = load(records.bytes, records.offset(member, @at))
    signs = load(records.bytes, records.offset(member, @signs_at))
    var pairs: Vector = [0; vector_size], negatives: Vector = [0; vector_size]
    for k in 0..vector_size {
      pairs[k] = pair_value(bytes[k] & digit_bits[k])
      negatives[k] = pairs[k] & is_negative[Int(signs[sign_lanes[k]] & 15)]
    }

    prove every k in 0..vector_size {
      negatives[k] == @term(added, records.start(member), k, true)
        and pairs[k] - negatives[k] == @term(added, records.start(member), k, false)
    }

    for k in 0..vector_size {
      all[k] += u16(pairs[k])
      negative[k] += u16(negatives[k])
    }
  }

  Columns { all, negative }
}

// Vectors can't multiply bytes, so ten is eight and two.
inline fn pair_value(byte: u8) -> u8 {
  claim result == 10 * (byte / 16) + byte % 16

  ((byte & 0xf0) >> 1) + ((byte & 0xf0) >> 3) + (byte & 15)
}

// Joins the columns of a limb that starts in lane `first`.
inline fn Columns.join(self, first: Size, digits: LimbDigits) -> Sums {
  claim result.negative == joined(@negative, first, digits)
  claim result.positive == joined(@all, first, digits) - result.negative

  var all = 0, negative = 0
  for lane in first..first + (digits + 1) / 2 {
    invariant all == in_hundreds(@all, first, lane), negative == in_hundreds(@negative, first, lane)

    all = 100 * all + @all[lane]
    negative = 100 * negative + @negative[lane]
  }

  // The sign's half of a byte was added as a zero.
  if digits % 2 == 1 { (all, negative) = (all / 10, negative / 10) }
  Sums { positive: all - negative, negative }
}

pub fn Totals.merge(edit self, other: Totals) {
  claim @tallies.size == old @tallies.size, other.tallies.size <= @tallies.size
  claim every i, tally in other.tallies { @tallies[i].is_sum_of((old @tallies)[i], tally) }

  for i, tally in other.tallies { @tallies[i].merge(tally) }
}

spec fn Tally.is_sum_of(self, first: Tally, second: Tally) -> Bool {
  @records == first.records + second.records
    and are_sums_of(@once, first.once, second.once)
    and are_sums_of(@repeated, first.repeated, second.repeated)
}

spec fn are_sums_of(merged: [Sums], first: [Sums], second: [Sums]) -> Bool {
  merged.size == first.size and second.size <= merged.size and every i, sums in second {
    merged[i].positive == first[i].positive + sums.positive
      and merged[i].negative == first[i].negative + sums.negative
  }
}

fn Tally.merge(edit self, other: Tally) {
  claim @is_sum_of(old self, other)

  @records += other.records
  for i, sums in other.once { @once[i].add(sums) }
  for i, sums in other.repeated { @repeated[i].add(sums) }
}

// The contents of totals.csv.
pub fn Adder.report(self, totals: Totals) -> Text {
  var report = "type,field,records,positive,negative,net\n"
  for i, plan in @plans {
    (name, tally) = (plan.record.name, totals.tallies[i])
    report.add(plan.once.report(name, tally.records, tally.once))
    report.add(plan.repeated.report(name, tally.records, tally.repeated))
  }

  report
}

fn Plan.report(self, name: Str, records: Size, sums: [Sums]) -> Text {
  @amounts.map(amount => "{name},{amount.field.name},{records},{amount.figures(sums)}\n").join("")
}

// A number of units, with all its digits and at least one before the point.
spec fn figure(units: Int, places: Size) -> [u8] {
  digits = zero_padded(units.abs(), places + 1)
  point = max(digits.size - places, 0)
  number = if places == 0 { digits } else { digits[..point] + "." + digits[point..] }
  if units < 0 { "-" + number } else { number }
}

fn Amount.figures(self, sums: [Sums]) -> Text {
  spec gains = @total(sums, false)
  spec losses = @total(sums, true)
  claim result
    == figure(gains, @places)
      + ","
      + figure(-losses, @places)
      + ","
      + figure(gains - losses, @places)

  positive = @magnitude(sums, is_negative: false)
  negative = @magnitude(sums, is_negative: true).neg()
  net = positive.add(negative)
  "{with_point(positive, @places)},{with_point(negative, @places)},{with_point(net, @places)}"
}

fn Amount.magnitude(self, sums: [Sums], is_negative: Bool) -> big.Integer {
  claim result.value() == @total(sums, is_negative)

  var total = big.Integer.from_int(0)
  for index in 0..@limb_count() {
    sum = big.Integer.from_i128(sums[@first_limb + index].of_sign(is_negative))
    total = total.mul_int(10.pow(Limb(@field, index).digits)).add(sum)
  }

  total
}

fn with_point(units: big.Integer, places: Size) -> Text {
  claim result == figure(units.value(), places)

  unpadded = units.magnitude.decimal()
  digits = "0".repeat(max(places + 1 - unpadded.size, 0)) + unpadded
  point = digits.size - places
  text = if places > 0 { "{digits[..point]}.{digits[point..]}" } else { digits }
  if units.negative { "-{text}" } else { text }
}
