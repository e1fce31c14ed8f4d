// Exact control totals, for amounts of any width.
//
// An amount is cut into limbs of up to 16 digits, and each limb has a sum for each sign. A limb is
// below 2^54, so an i128 holds the sum of 2^73 of them, and no carry is needed until the report.
import big
import ./layout { Field, Layout }

// `at` and `sign_byte` are positions in a record. The limb's positive sum is `sums[slot]`, and its
// negative sum is the next.
type Limb { at: u16, digits: LimbDigits, sign_byte: u16, slot: Size }
type LimbDigits = Int where 1 <= it <= 16

type AmountField { type_index: Size, label: Text, places: Size, limbs: List<Limb> }

// Where a layout's amounts are.
pub type Adder {
  limbs_by_type: List<List<Limb>>,
  fields: List<AmountField>,
  slot_count: Size,
  is_negative: [Bool; 16],
}

// Only the Adder that made these can add to them or report them.
pub type Totals { records_by_type: List<Size>, sums: List<i128> }

pub fn Adder.new(layout: Layout) -> Adder {
  var limbs_by_type = List.filled(layout.types.size, List<Limb>())
  var fields = List<AmountField>(), slot_count: Size = 0
  for type_index, record in layout.types {
    for field in record.fields {
      if field.is_totaled and field.kind is :packed(picture) {
        limbs = limbs_of(field, slot_count)
        slot_count += 2 * limbs.size
        limbs_by_type[type_index].extend(limbs)
        label = "{record.name},{field.name}"
        fields.push(AmountField { type_index, label, places: picture.places, limbs })
      }
    }
  }

  Adder { limbs_by_type, fields, slot_count, is_negative: layout.signs.negative_table() }
}

fn limbs_of(field: Field, first_slot: Size) -> List<Limb> {
  digits = 2 * field.size - 1
  List.filled_by(digits.ceil_div(16), i => Limb {
    at: u16(field.at + 8 * i),
    digits: min(digits - 16 * i, 16),
    sign_byte: u16(field.at + field.size - 1),
    slot: first_slot + 2 * i,
  })
}

pub fn Adder.zero(self) -> Totals {
  var totals = Totals {
    records_by_type: List.filled(@limbs_by_type.size, 0),
    sums: List.filled(@slot_count, 0),
  }

  // The spare room keeps two cores' totals out of the same cache line.
  totals.records_by_type.reserve(32)
  totals.sums.reserve(16)
  totals
}

// Adds a packed record whose digits and signs have been checked. `record` needs slack after it.
pub inline fn Adder.add(self, edit totals: Totals, type_index: Size, record: [u8]) {
  totals.records_by_type[type_index] += 1
  for limb in @limbs_by_type[type_index] {
    is_negative = @is_negative[Int(record[limb.sign_byte] & 15)]
    word = record.load_be64(limb.at) >> (64 - 4 * limb.digits)
    totals.sums[limb.slot + Int(is_negative)] += decimal_value(word)
  }
}

// Returns the number whose 16 digits are the word's nibbles. Each step joins neighbors, in all
// parts of the word at once.
inline fn decimal_value(word: u64) -> u64 {
  claim result == 100_000_000 * eight_digits(word, 32) + eight_digits(word, 0)

  twos = ((word >> 4) & 0x0f0f_0f0f_0f0f_0f0f) * 10 + (word & 0x0f0f_0f0f_0f0f_0f0f)
  fours = ((twos >> 8) & 0x00ff_00ff_00ff_00ff) * 100 + (twos & 0x00ff_00ff_00ff_00ff)
  eights = ((fours >> 16) & 0x0000_ffff_0000_ffff) * 10_000 + (fours & 0x0000_ffff_0000_ffff)
  (eights >> 32) * 100_000_000 + (eights & 0xffff_ffff)
}

spec fn eight_digits(word: u64, bit: Int) -> Int {
  10_000 * four_digits(word, bit + 16) + four_digits(word, bit)
}

spec fn four_digits(word: u64, bit: Int) -> Int {
  100 * two_digits(word, bit + 8) + two_digits(word, bit)
}

spec fn two_digits(word: u64, bit: Int) -> Int {
  10 * Int((word >> (bit + 4)) & 15) + Int((word >> bit) & 15)
}

pub fn Totals.merge(edit self, other: Totals) {
  for i, count in other.records_by_type { @records_by_type[i] += count }
  for i, sum in other.sums { @sums[i] += sum }
}

// The contents of totals.csv.
pub fn Adder.report(self, totals: Totals) -> Text {
  var report = "type,field,records,positive,negative,net\n"
  for field in @fields {
    positive = field.magnitude(totals, is_negative: false)
    negative = field.magnitude(totals, is_negative: true).neg()
    cells = [positive, negative, positive.add(negative)].map(sum => with_point(sum, field.places))
    report.add("{field.label},{totals.records_by_type[field.type_index]},{cells.join(",")}\n")
  }

  report
}

fn AmountField.magnitude(self, totals: Totals, is_negative: Bool) -> big.Integer {
  var total = big.Integer.from_int(0)
  for limb in @limbs {
    sum = big.Integer.from_i128(totals.sums[limb.slot + Int(is_negative)])
    total = total.mul_int(10.pow(limb.digits)).add(sum)
  }

  total
}

fn with_point(units: big.Integer, places: Size) -> Text {
  var text = units.magnitude.decimal().pad_start(places + 1, '0')
  if places > 0 { text.insert(text.size - places, ".") }
  if units.negative { "-{text}" } else { text }
}
