// From packed records to rows of CSV.
part proofs/unpack

import codec
import ./batches { Batch, Fault, Outcome, Position }
import ./buffers { slack }
import ./counters { Counter, counter_digits }
import ./groups { Members, Records, group_size }
import ./layout { Field, Layout, RecordType, SignCodes }
import ./lookup { Lookup }
import ./nibbles { Checker, Expected, Rules }
import ./rows { Drafts, RowPlan }
import ./totals { Adder, Totals }

pub type Unpacker {
  layout: Layout,
  pub readonly adder: Adder,
  codes: Lookup,
  plans: List<Plan>,
  negative_signs: [u8; 16],
  max_row_size: Size,
}
  claim @plans.size == @layout.types.size
  claim every i in 0..min(@plans.size, @layout.types.size) {
    are_rules_of(@plans[i].checker.rules, @layout.types[i], @layout.signs)
  }

// All that can be worked out ahead for one record type.
type Plan { checker: Checker, row: RowPlan }

fn Plan.new(layout: Layout, record: RecordType) -> Plan {
  claim are_rules_of(result.checker.rules, record, layout.signs)

  signed_codes = layout.signs.positive + layout.signs.negative
  Plan {
    checker: Checker(expected_nibbles(record, layout.length), signed_codes, layout.signs.unsigned),
    row: RowPlan(layout, record),
  }
}

// A type's checker passes just the records whose fields have the digits and signs of their
// pictures.
pub proof fn Unpacker.checks_the_layout(self, type_index: Size, bytes: [u8], start: Int) {
  require type_index < @layout.types.size
  claim @plans[type_index].checker.rules.is_sound(bytes, start)
    == @layout.types[type_index].is_sound(@layout.signs, bytes, start)

  rules_agree(
    @plans[type_index].checker.rules,
    @layout.types[type_index],
    @layout.signs,
    bytes,
    start,
  )
}

pub fn Unpacker.new(layout: Layout) -> Unpacker {
  plans = layout.types.map(record => Plan(layout, record))
  codes = Lookup(layout.types.map(record => record.code))
  negative_signs = layout.signs.negative_table()
  max_row_size = plans.map(plan => plan.row.max_size).max() else panic("a layout has a record")
  Unpacker { layout, adder: Adder(layout), codes, plans, negative_signs, max_row_size }
}

fn expected_nibbles(record: RecordType, length: Size) -> List<Expected> {
  claim is_expected_by(result, record.fields, record.fields.size)

  proof record.fields_are_apart()
  var expected = List.filled(2 * length, Expected.anything)
  for done, field in record.fields {
    invariant is_expected_by(expected, record.fields, done)

    :packed(picture) = field.kind else continue
    sign_at = field.sign_at()
    expected[2 * field.at..sign_at - picture.digits].fill(:zero)
    expected[sign_at - picture.digits..sign_at].fill(:digit)
    expected[sign_at] = if picture.is_signed { :signed_code } else { :unsigned_code }
  }

  expected
}

// Buffers that each group uses in turn.
pub type Scratch { members_by_type: List<Members>, drafts: Drafts }

pub fn Unpacker.new_scratch(self) -> Scratch {
  Scratch { members_by_type: List.filled(@plans.size, Members()), drafts: Drafts(@max_row_size) }
}

// Adds the batch's results to `outcome`. The batch is spoiled.
pub fn Unpacker.convert(self, edit batch: Batch, edit scratch: Scratch, edit outcome: Outcome) {
  // Every record is counted once, even a last one that's cut short.
  claim outcome.count() == old outcome.count() + (old batch.bytes.size).ceil_div(@layout.length)

  size = batch.bytes.size
  length = @layout.length
  whole = size / length
  batch.bytes.grow_by(slack, 0)
  packed = batch.bytes[..]
  scratch.drafts.make_room(min(whole, group_size))

  var written: Size = outcome.records.size
  for first in 0..whole by group_size {
    invariant outcome.count() == old outcome.count() + min(first, whole)

    count = min(whole - first, group_size)
    records = Records { bytes: packed[first * length..], length: u16(length) }
    @draft_rows(edit scratch, edit outcome.totals, records, count)

    var done: Size = 0
    while done < count {
      invariant done <= count, outcome.count() == old outcome.count() + first + done

      number = batch.start.number + first + done
      sound = @copy_rows(edit outcome.records, edit written, scratch.drafts, done, count, number)
      outcome.converted += sound
      done += sound
      if done < count {
        @reject(edit outcome, batch.start, packed, first + done, length)
        done += 1
      }
    }
  }

  if size % length > 0 {
    @reject(edit outcome, batch.start, packed, whole, size % length)
  }

  outcome.records.truncate(written)
}

// Drafts and adds up the sound records of a group, and leaves the others' rows empty.
fn Unpacker.draft_rows(
  self,
  edit scratch: Scratch,
  edit totals: Totals,
  records: Records,
  count: Size,
) {
  @sort_by_type(edit scratch.members_by_type, edit scratch.drafts, records, count)
  for type_index, plan in @plans {
    edit members = scratch.members_by_type[type_index]
    if members.all().is_empty() { continue }
    plan.checker.keep_sound(records, edit members)
    plan.row.write(edit scratch.drafts, records, members.all(), @layout.page, @negative_signs)
    @adder.add(edit totals, type_index, records, members)
    members.clear()
  }
}

simd fn Unpacker.sort_by_type(
  self,
  edit members_by_type: [Members],
  edit drafts: Drafts,
  records: Records,
  count: Size,
) {
  require count <= group_size

  (type_at, type_size) = (u16(@layout.type_at), @layout.type_size)
  for position in 0..count {
    drafts.start(u8(position))
    type_index =
      @codes.find(records.bytes, records.offset(u8(position), type_at), type_size) else continue
    members_by_type[type_index].add(u8(position))
  }
}

// Numbers the drafts `from..to` and adds them to `rows[..written]`, but stops at one that's empty.
// Returns how many it added.
simd fn Unpacker.copy_rows(
  self,
  edit rows: List<u8>,
  edit written: Size,
  drafts: Drafts,
  from: Size,
  to: Size,
  number: Size,
) -> Size {
  require from <= to <= group_size
  claim result <= to - from

  var counter = Counter(number), at = written
  for position in from..to {
    buffers.make_room(edit rows, at, counter_digits + @max_row_size + slack)
    row_at = at + counter.write(edit rows[at..])
    size = drafts.copy_row(u8(position), edit rows[row_at..])
    if size == 0 {
      written = at
      return position - from
    }

    at = row_at + size
    counter.advance()
  }

  written = at
  to - from
}

// Sets aside the batch's record `index`, which has `size` bytes.
fn Unpacker.reject(
  self,
  edit outcome: Outcome,
  start: Position,
  packed: [u8],
  index: Size,
  size: Size,
) {
  claim outcome.count() == old outcome.count() + 1

  at = index * @layout.length
  position = Position { number: start.number + index, offset: start.offset + at }
  var raw = List.filled(2 * size, u8(0))
  nibbles.spread(packed[at..at + size], edit raw)
  outcome.reject(position, @fault_of(packed[at..], size, position.offset), raw.utf8_lossy())
}

// The record is the first `size` of `bytes`, and is at `offset` in its file.
fn Unpacker.fault_of(self, bytes: [u8], size: Size, offset: Size) -> Fault {
  if size < @layout.length {
    return Fault { reason: :incomplete, detail: "only {size} of {@layout.length} bytes" }
  }

  type_index = @codes.find(bytes, @layout.type_at, @layout.type_size) else {
    code = bytes[@layout.type_at..@layout.type_at + @layout.type_size]
    detail = "the type field holds {codec.hex(code).upper_ascii()} in hex"
    return Fault { reason: :unknown_type, detail }
  }

  nibble_at = @plans[type_index].checker.first_fault(bytes) else panic("a reject has a fault")
  nibble_fault(@layout.types[type_index], bytes, nibble_at, offset)
}

fn nibble_fault(record: RecordType, bytes: [u8], nibble_at: Size, offset: Size) -> Fault {
  at = nibble_at / 2
  field = record.fields.last_where(field => field.at <= at) else panic("only fields are checked")
  (half, value) = if nibble_at % 2 == 0 {
    ("high", bytes[at] >> 4)
  } else {
    ("low", bytes[at] & 15)
  }

  Fault {
    reason: if nibble_at == field.sign_at() { :unknown_sign } else { :bad_digit },
    field: field.name,
    detail: "{Char(nibbles.hex_digit(value))} in the {half} half of the byte at offset {offset + at}",
  }
}
