// Exact control totals, for amounts of any width.
//
// Records of one type are added up as on paper, in columns: each byte's two digits go in a vector
// lane of their own. After each group of records, the columns are joined into limbs of up to 16
// digits, which have a sum for each sign. A limb is below 2^54, so an i128 holds the sum of 2^73 of
// them, and no carry is needed until the report.
import big
import ./buffers { Lanes, Vector, load, vector_size }
import ./groups { Member, Members, Records, group_size }
import ./layout { Field, Layout }

// `at` and `sign_byte` are positions in a record. The limb's positive sum is `sums[slot]`, and its
// negative sum is the next.
type Limb { at: u16, digits: LimbDigits, sign_byte: u16, slot: Size }
type LimbDigits = Int where 1 <= it <= 16

fn Limb.size(self) -> Size { (@digits + 1) / 2 }

// Limbs that are in one vector of a record, and whose signs are in another.
type Window {
  at: u16,
  signs_at: u16,
  limbs: List<Limb> = [],
  // For each lane, the bits that are digits, and which lane of the signs' vector has their sign.
  digit_bits: Vector = [0; vector_size],
  sign_lanes: Lanes = [0; vector_size],
}

type AmountField { type_index: Size, label: Text, places: Size, limbs: List<Limb> }

// Where a layout's amounts are.
pub type Adder {
  windows_by_type: List<List<Window>>,
  fields: List<AmountField>,
  slot_count: Size,
  negative_signs: [u8; 16],
}

// Only the Adder that made these can add to them or report them.
pub type Totals { records_by_type: List<Size>, sums: List<i128> }

pub fn Adder.new(layout: Layout) -> Adder {
  var windows_by_type = List.filled(layout.types.size, List<Window>())
  var fields = List<AmountField>(), slot_count: Size = 0
  for type_index, record in layout.types {
    for field in record.fields {
      if field.is_totaled and field.kind is :packed(picture) {
        limbs = limbs_of(field, slot_count)
        slot_count += 2 * limbs.size
        for limb in limbs { place(limb, edit windows_by_type[type_index]) }
        label = "{record.name},{field.name}"
        fields.push(AmountField { type_index, label, places: picture.places, limbs })
      }
    }
  }

  Adder { windows_by_type, fields, slot_count, negative_signs: layout.signs.negative_table() }
}

fn limbs_of(field: Field, first_slot: Size) -> List<Limb> {
  digits = 2 * field.size - 1
  List.filled_by(digits.ceil_div(16), i => Limb {
    at: u16(field.at + 8 * i),
    digits: min(digits - 16 * i, 16),
    sign_byte: u16(field.at + field.size - 1),
    slot: first_slot + 2 * i,
  })
}

// Limbs come in the order of their bytes.
fn place(limb: Limb, edit windows: List<Window>) {
  if not (windows.last() is some(last) and last.has_room_for(limb)) {
    windows.push(Window { at: limb.at, signs_at: limb.sign_byte })
  }

  edit window = windows[windows.size - 1]
  window.limbs.push(limb)
  for at in Int(limb.at)..limb.at + limb.size() {
    window.digit_bits[at - window.at] = if at == limb.sign_byte { 0xf0 } else { 0xff }
    window.sign_lanes[at - window.at] = u8(limb.sign_byte - window.signs_at)
  }
}

fn Window.has_room_for(self, limb: Limb) -> Bool {
  limb.at + limb.size() - @at <= vector_size and limb.sign_byte - @signs_at < vector_size
}

pub fn Adder.zero(self) -> Totals {
  Totals {
    records_by_type: List.filled(@windows_by_type.size, 0),
    sums: List.filled(@slot_count, 0),
  }
}

// Adds records of one type, whose digits and signs have been checked.
pub fn Adder.add(self, edit totals: Totals, type_index: Size, records: Records, members: Members) {
  totals.records_by_type[type_index] += members.all().size
  for window in @windows_by_type[type_index] {
    window.carry(window.add_columns(records, members.all(), @negative_signs), edit totals.sums)
  }
}

// `all` adds up the digits of both signs.
type Columns { all: [u16; vector_size], negative: [u16; vector_size] }

simd fn Window.add_columns(
  self,
  records: Records,
  members: [Member],
  negative_signs: [u8; 16],
) -> Columns {
  require members.size <= group_size

  var all = [u16(0); vector_size], negative = [u16(0); vector_size]
  (digit_bits, sign_lanes, is_negative) = (@digit_bits, @sign_lanes, negative_signs)
  for i, member in members {
    // This takes the overflow guards off the sums.
    invariant every k in 0..vector_size { negative[k] <= all[k] <= 165 * i }

    bytes = load(records.bytes, records.offset(member, @at))
    signs = load(records.bytes, records.offset(member, @signs_at))
    var pairs: Vector = [0; vector_size], negatives: Vector = [0; vector_size]
    for k in 0..vector_size {
      pairs[k] = pair_value(bytes[k] & digit_bits[k])
      negatives[k] = pairs[k] & is_negative[Int(signs[sign_lanes[k]] & 15)]
    }

    for k in 0..vector_size {
      all[k] += u16(pairs[k])
      negative[k] += u16(negatives[k])
    }
  }

  Columns { all, negative }
}

// Vectors can't multiply bytes, so ten is eight and two.
inline fn pair_value(byte: u8) -> u8 {
  claim result == 10 * (byte / 16) + byte % 16

  ((byte & 0xf0) >> 1) + ((byte & 0xf0) >> 3) + (byte & 15)
}

fn Window.carry(self, columns: Columns, edit sums: [i128]) {
  for limb in @limbs {
    var all = 0, negative = 0
    for lane in Int(limb.at - @at)..limb.at - @at + limb.size() {
      all = 100 * all + columns.all[lane]
      negative = 100 * negative + columns.negative[lane]
    }

    // The sign's half of a byte was added as a zero.
    if limb.digits % 2 == 1 { (all, negative) = (all / 10, negative / 10) }
    sums[limb.slot] += all - negative
    sums[limb.slot + 1] += negative
  }
}

pub fn Totals.merge(edit self, other: Totals) {
  for i, count in other.records_by_type { @records_by_type[i] += count }
  for i, sum in other.sums { @sums[i] += sum }
}

// The contents of totals.csv.
pub fn Adder.report(self, totals: Totals) -> Text {
  var report = "type,field,records,positive,negative,net\n"
  for field in @fields {
    positive = field.magnitude(totals, is_negative: false)
    negative = field.magnitude(totals, is_negative: true).neg()
    cells = [positive, negative, positive.add(negative)].map(sum => with_point(sum, field.places))
    report.add("{field.label},{totals.records_by_type[field.type_index]},{cells.join(",")}\n")
  }

  report
}

fn AmountField.magnitude(self, totals: Totals, is_negative: Bool) -> big.Integer {
  var total = big.Integer.from_int(0)
  for limb in @limbs {
    sum = big.Integer.from_i128(totals.sums[limb.slot + Int(is_negative)])
    total = total.mul_int(10.pow(limb.digits)).add(sum)
  }

  total
}

fn with_point(units: big.Integer, places: Size) -> Text {
  var text = units.magnitude.decimal().pad_start(places + 1, '0')
  if places > 0 { text.insert(text.size - places, ".") }
  if units.negative { "-{text}" } else { text }
}
