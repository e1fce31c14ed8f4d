// From packed records to rows of CSV.
import codec
import ./batches { Batch, Fault, Outcome, Position }
import ./buffers { put_padded, slack }
import ./code_page
import ./layout { Field, Layout, RecordType, type_column }
import ./lookup { Lookup }
import ./nibbles { Checker, Expected }
import ./totals { Adder }

pub type Unpacker {
  layout: Layout,
  pub readonly adder: Adder,
  codes: Lookup,
  plans: List<RowPlan>,
  is_negative: [u8; 16],
}

// All that can be worked out ahead for one record type. `fixed_text` is the row without its number
// and its fields' cells, which leaves the type's name, the commas and the newline.
type RowPlan {
  checker: Checker,
  cells: List<Cell>,
  fixed_text: List<u8>,
  fixed_size: Size,
  max_row_size: Size,
}

// The field's cell goes at `fixed_at` in the fixed text.
type Cell { fixed_at: Size, field: Field }

pub fn Unpacker.new(layout: Layout) -> Unpacker {
  plans = layout.types.map(record => RowPlan(layout, record))
  codes = Lookup(layout.types.map(record => record.code))
  Unpacker {
    layout,
    adder: Adder(layout),
    codes,
    plans,
    is_negative: layout.signs.negative_table(),
  }
}

fn RowPlan.new(layout: Layout, record: RecordType) -> RowPlan {
  start = ",{record.name}"
  fixed = "{start}{",".repeat(layout.columns.size - 1 - type_column)}\n"
  fields = record.fields.sorted_by(field => field.column)
  signed_codes = layout.signs.positive + layout.signs.negative
  RowPlan {
    checker: Checker(expected_nibbles(record, layout.length), signed_codes, layout.signs.unsigned),
    cells: fields.map(field => Cell { fixed_at: start.size + field.column - type_column, field }),
    fixed_text: concat([fixed, " ".repeat(slack)]),
    fixed_size: fixed.size,
    max_row_size: counter_digits + fixed.size + fields.sum(max_cell_size),
  }
}

fn expected_nibbles(record: RecordType, length: Size) -> List<Expected> {
  var expected = List.filled(2 * length, Expected.anything)
  for field in record.fields {
    :packed(picture) = field.kind else continue
    sign_at = field.sign_at()
    expected[2 * field.at..sign_at - picture.digits].fill(:zero)
    expected[sign_at - picture.digits..sign_at].fill(:digit)
    expected[sign_at] = if picture.is_signed { :signed_code } else { :unsigned_code }
  }

  expected
}

fn max_cell_size(field: Field) -> Int {
  match field.kind {
    :text => code_page.max_cell_size(field.size)
    :hex => 2 * field.size
    :packed(picture) => picture.max_cell_size()
  }
}

pub simd fn Unpacker.convert(self, take batch: Batch) -> Outcome {
  // Every record is counted once, even a last one that's cut short.
  claim result.converted + result.rejected == (old batch).bytes.size.ceil_div(@layout.length)

  size = batch.bytes.size
  length = @layout.length
  var packed = take batch.bytes
  packed.grow_by(slack, 0)
  var spread = List.filled(2 * packed.size, u8(0))
  nibbles.spread(packed, edit spread)

  var outcome = Outcome { totals: @adder.zero() }, rows = List<u8>(), written: Size = 0
  var starts_by_type = List.filled(@plans.size, List<Size>())
  var counter = Counter(batch.start.number)
  for index in 0..size.ceil_div(length) {
    invariant outcome.converted + outcome.rejected == index

    at = index * length
    end = min(at + length, size)
    position = Position { number: batch.start.number + index, offset: batch.start.offset + at }
    match @judge(packed[at..], end - at, position.offset) {
      :sound(type_index) => {
        plan = @plans[type_index]
        buffers.make_room(edit rows, written, plan.max_row_size)
        written = counter.write(edit rows, written)
        written = @write_row(edit rows, written, plan, packed[at..], spread[2 * at..])
        starts_by_type[type_index].push(at)
        outcome.converted += 1
      }
      :faulty(fault) => outcome.reject(position, fault, spread[2 * at..2 * end].utf8_lossy())
    }

    counter.advance()
  }

  outcome.totals = @adder.add_up(packed, starts_by_type)
  rows.truncate(written)
  outcome.records = rows
  outcome
}

type Verdict = sound(type_index: Size) | faulty(Fault)

// The record is the first `size` of `bytes`, and is at `offset` in its file.
inline fn Unpacker.judge(self, bytes: [u8], size: Size, offset: Size) -> Verdict {
  if size < @layout.length {
    return :faulty(Fault { reason: :incomplete, detail: "only {size} of {@layout.length} bytes" })
  }

  type_index = @codes.find(bytes, @layout.type_at, @layout.type_size) else {
    code = bytes[@layout.type_at..@layout.type_at + @layout.type_size]
    detail = "the type field holds {codec.hex(code).upper_ascii()} in hex"
    return :faulty(Fault { reason: :unknown_type, detail })
  }

  nibble_at = @plans[type_index].checker.first_fault(bytes) else return :sound(type_index)
  :faulty(nibble_fault(@layout.types[type_index], bytes, nibble_at, offset))
}

fn nibble_fault(record: RecordType, bytes: [u8], nibble_at: Size, offset: Size) -> Fault {
  at = nibble_at / 2
  field = record.fields.last_where(field => field.at <= at) else panic("only fields are checked")
  (half, value) = if nibble_at % 2 == 0 {
    ("high", bytes[at] >> 4)
  } else {
    ("low", bytes[at] & 15)
  }

  Fault {
    reason: if nibble_at == field.sign_at() { :unknown_sign } else { :bad_digit },
    field: field.name,
    detail: "{Char(nibbles.hex_digit(value))} in the {half} half of the byte at offset {offset + at}",
  }
}

// Writes all of a row but its number.
inline fn Unpacker.write_row(
  self,
  edit out: [u8],
  start: Size,
  plan: RowPlan,
  packed: [u8],
  spread: [u8],
) -> Size {
  var at = start, fixed_at: Size = 0
  for cell in plan.cells {
    at = put_padded(edit out, at, plan.fixed_text, fixed_at, cell.fixed_at)
    fixed_at = cell.fixed_at

    field = cell.field
    end = field.at + field.size
    at = match field.kind {
      :text => @layout.page.write_cell(edit out, at, packed[field.at..end])
      :hex => put_padded(edit out, at, spread, 2 * field.at, 2 * end)
      :packed(picture) => {
        is_negative = @is_negative[Int(packed[end - 1] & 15)] != 0
        picture.write_cell(edit out, at, spread, field.sign_at(), is_negative)
      }
    }
  }

  put_padded(edit out, at, plan.fixed_text, fixed_at, plan.fixed_size)
}

const counter_digits = 20  // Enough for any Size.

// The record's number, kept as text so that no row needs a division. It's in
// `digits[first..counter_digits]`, after zeros and before slack.
type Counter { digits: List<u8>, first: Size }

fn Counter.new(number: Size) -> Counter {
  digits = concat([number.zero_pad(counter_digits), " ".repeat(slack)])
  Counter { digits, first: counter_digits - "{number}".size }
}

inline fn Counter.write(self, edit out: [u8], at: Size) -> Size {
  put_padded(edit out, at, @digits, @first, counter_digits)
}

inline fn Counter.advance(edit self) {
  var at = counter_digits - 1
  while @digits[at] == '9' {
    @digits[at] = '0'
    at -= 1
  }

  @digits[at] += 1
  @first = min(@first, at)
}
