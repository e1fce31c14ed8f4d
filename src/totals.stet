// Exact control totals, for amounts of any width.
//
// Records of one type are added up as on paper, in columns: each byte's two digits go in a vector
// lane of their own. After each group of records, the columns are joined into limbs of up to 16
// digits, which have a sum for each sign. A limb is below 2^54, so an i128 holds the sum of 2^73 of
// them, and no carry is needed until the report.
import big
import ./buffers { Lanes, Vector, load, vector_size }
import ./groups { Member, Members, Records, group_size }
import ./layout { Field, Layout, RecordType }

// `at` and `sign_byte` are positions in a record.
type Limb { at: u16, digits: LimbDigits, sign_byte: u16 }
type LimbDigits = Int where 1 <= it <= 16

fn Limb.new(field: Field, index: Size) -> Limb {
  Limb {
    at: u16(field.at + 8 * index),
    digits: min(2 * field.size - 1 - 16 * index, 16),
    sign_byte: u16(field.at + field.size - 1),
  }
}

fn Limb.size(self) -> Size { (@digits + 1) / 2 }

// The limbs `from..to`, which are in one vector of a record, and whose signs are in another.
type Window {
  at: u16,
  signs_at: u16,
  from: Size,
  to: Size,
  // For each lane, the bits that are digits, and which lane of the signs' vector has their sign.
  digit_bits: Vector = [0; vector_size],
  sign_lanes: Lanes = [0; vector_size],
}

type Amount { field: Field, places: Size, first_limb: Size }

fn Amount.limb_count(self) -> Size { @field.size.ceil_div(8) }

// Where one type's amounts are.
type Plan { name: Text, amounts: List<Amount>, limbs: List<Limb>, windows: List<Window> }

pub type Adder { plans: List<Plan>, negative_signs: [u8; 16] }

// Only the Adder that made these can add to them or report them.
pub type Totals { tallies: List<Tally> }

// One type's count of records, and the sums of each of its limbs.
type Tally { records: Size, sums: List<Sums> }
type Sums { positive: i128 = 0, negative: i128 = 0 }

fn Sums.of_sign(self, is_negative: Bool) -> i128 {
  if is_negative { @negative } else { @positive }
}

fn Sums.add(edit self, other: Sums) {
  @positive += other.positive
  @negative += other.negative
}

pub fn Adder.new(layout: Layout) -> Adder {
  Adder {
    plans: layout.types.map(record => Plan(record)),
    negative_signs: layout.signs.negative_table(),
  }
}

fn Plan.new(record: RecordType) -> Plan {
  var amounts = List<Amount>(), limbs = List<Limb>()
  for field in record.fields {
    if field.is_totaled and field.kind is :packed(picture) {
      amount = Amount { field, places: picture.places, first_limb: limbs.size }
      for index in 0..amount.limb_count() { limbs.push(Limb(field, index)) }
      amounts.push(amount)
    }
  }

  Plan { name: record.name, amounts, limbs, windows: windows_for(limbs) }
}

// Limbs come in the order of their bytes.
fn windows_for(limbs: [Limb]) -> List<Window> {
  var windows = List<Window>(), from: Size = 0
  while from < limbs.size {
    window = Window(limbs, from)
    from = window.to
    windows.push(window)
  }

  windows
}

// Takes as many limbs as there's room for.
fn Window.new(limbs: [Limb], from: Size) -> Window {
  var window = Window { at: limbs[from].at, signs_at: limbs[from].sign_byte, from, to: from }
  while window.to < limbs.size and window.has_room_for(limbs[window.to]) {
    window.push(limbs[window.to])
  }

  window
}

fn Window.has_room_for(self, limb: Limb) -> Bool {
  limb.at + limb.size() - @at <= vector_size and limb.sign_byte - @signs_at < vector_size
}

fn Window.push(edit self, limb: Limb) {
  for at in Int(limb.at)..limb.at + limb.size() {
    @digit_bits[at - @at] = if at == limb.sign_byte { 0xf0 } else { 0xff }
    @sign_lanes[at - @at] = u8(limb.sign_byte - @signs_at)
  }

  @to += 1
}

pub fn Adder.zero(self) -> Totals {
  Totals {
    tallies: @plans.map(plan => Tally { records: 0, sums: List.filled(plan.limbs.size, Sums {}) }),
  }
}

// Adds records of one type, whose digits and signs have been checked.
pub fn Adder.add(self, edit totals: Totals, type_index: Size, records: Records, members: Members) {
  edit tally = totals.tallies[type_index]
  tally.records += members.all().size
  @plans[type_index].add(edit tally.sums, records, members.all(), @negative_signs)
}

fn Plan.add(
  self,
  edit sums: [Sums],
  records: Records,
  members: [Member],
  negative_signs: [u8; 16],
) {
  for window in @windows {
    columns = window.add_columns(records, members, negative_signs)
    for i in window.from..window.to {
      sums[i].add(columns.join(Int(@limbs[i].at - window.at), @limbs[i].digits))
    }
  }
}

// `all` adds up the digits of both signs.
type Columns { all: [u16; vector_size], negative: [u16; vector_size] }

simd fn Window.add_columns(
  self,
  records: Records,
  members: [Member],
  negative_signs: [u8; 16],
) -> Columns {
  require members.size <= group_size

  var all = [u16(0); vector_size], negative = [u16(0); vector_size]
  (digit_bits, sign_lanes, is_negative) = (@digit_bits, @sign_lanes, negative_signs)
  for i, member in members {
    // This takes the overflow guards off the sums.
    invariant every k in 0..vector_size { negative[k] <= all[k] <= 165 * i }

    bytes = load(records.bytes, records.offset(member, @at))
    signs = load(records.bytes, records.offset(member, @signs_at))
    var pairs: Vector = [0; vector_size], negatives: Vector = [0; vector_size]
    for k in 0..vector_size {
      pairs[k] = pair_value(bytes[k] & digit_bits[k])
      negatives[k] = pairs[k] & is_negative[Int(signs[sign_lanes[k]] & 15)]
    }

    for k in 0..vector_size {
      all[k] += u16(pairs[k])
      negative[k] += u16(negatives[k])
    }
  }

  Columns { all, negative }
}

// Vectors can't multiply bytes, so ten is eight and two.
inline fn pair_value(byte: u8) -> u8 {
  claim result == 10 * (byte / 16) + byte % 16

  ((byte & 0xf0) >> 1) + ((byte & 0xf0) >> 3) + (byte & 15)
}

// Joins the columns of a limb that starts in lane `first`.
inline fn Columns.join(self, first: Size, digits: LimbDigits) -> Sums {
  var all = 0, negative = 0
  for lane in first..first + (digits + 1) / 2 {
    all = 100 * all + @all[lane]
    negative = 100 * negative + @negative[lane]
  }

  // The sign's half of a byte was added as a zero.
  if digits % 2 == 1 { (all, negative) = (all / 10, negative / 10) }
  Sums { positive: all - negative, negative }
}

pub fn Totals.merge(edit self, other: Totals) {
  for i, tally in other.tallies { @tallies[i].merge(tally) }
}

fn Tally.merge(edit self, other: Tally) {
  @records += other.records
  for i, sums in other.sums { @sums[i].add(sums) }
}

// The contents of totals.csv.
pub fn Adder.report(self, totals: Totals) -> Text {
  var report = "type,field,records,positive,negative,net\n"
  for i, plan in @plans {
    tally = totals.tallies[i]
    for amount in plan.amounts {
      report.add("{plan.name},{amount.field.name},{tally.records},{amount.figures(tally.sums)}\n")
    }
  }

  report
}

fn Amount.figures(self, sums: [Sums]) -> Text {
  positive = @magnitude(sums, is_negative: false)
  negative = @magnitude(sums, is_negative: true).neg()
  net = positive.add(negative)
  "{with_point(positive, @places)},{with_point(negative, @places)},{with_point(net, @places)}"
}

fn Amount.magnitude(self, sums: [Sums], is_negative: Bool) -> big.Integer {
  var total = big.Integer.from_int(0)
  for index in 0..@limb_count() {
    sum = big.Integer.from_i128(sums[@first_limb + index].of_sign(is_negative))
    total = total.mul_int(10.pow(Limb(@field, index).digits)).add(sum)
  }

  total
}

fn with_point(units: big.Integer, places: Size) -> Text {
  var text = units.magnitude.decimal().pad_start(places + 1, '0')
  if places > 0 { text.insert(text.size - places, ".") }
  if units.negative { "-{text}" } else { text }
}
