// From packed records to rows of CSV.
part proofs/unpack

import codec
import ./batches { Batch, Fault, Line, Outcome, Position, listed }
import ./buffers { slack }
import ./bundles { Member, Members, Records, bundle_size }
import ./counters { Counter, counter_digits }
import ./layout { Field, Fields, Layout, RecordType, SignCodes, are_sound }
import ./lookup { Lookup }
import ./nibbles { Checker, Expected, Rules }
import ./prefixes { prefix_size }
import ./rows { Drafts, RowPlan }
import ./totals { Adder, Totals }

// Each record of a bundle has room for the layout's longest row, however short it is itself.
const max_draft_bytes = 2 << 20

pub type Unpacker {
  layout: Layout,
  pub readonly adder: Adder,
  codes: Lookup,
  plans: List<Plan>,
  negative_signs: [u8; 16],
  max_row_size: Size,
}
  claim @plans.size == @layout.types.size
  claim every i in 0..min(@plans.size, @layout.types.size) {
    @plans[i].checks(@layout.types[i], @layout.signs)
  }
  claim every code in 0..16 {
    (@negative_signs[code] != 0) == @layout.signs.negative.has(u8(code))
  }

// All that can be worked out ahead for one record type. `checker` is for the fields before any
// `repeat`. If there's none, the other two have nothing to check.
type Plan { checker: Checker, count: Checker, occurrence: Checker, row: RowPlan }

fn Plan.new(layout: Layout, record: RecordType) -> Plan {
  claim result.checks(record, layout.signs)

  count: Fields = if record.repeat is some(repeat) { [repeat.count] } else { [] }
  Plan {
    checker: checker_for(record.fields, layout.signs),
    count: checker_for(count, layout.signs),
    occurrence: checker_for(record.repeated_fields(), layout.signs),
    row: RowPlan(layout, record),
  }
}

fn checker_for(fields: Fields, signs: SignCodes) -> Checker {
  claim are_rules_of(result.rules, fields, signs)

  optionals = fields.filter_map(field => field.optional)
  Checker(expected_nibbles(fields), optionals, signs.positive + signs.negative, signs.unsigned)
}

// A type's checkers pass just the records and occurrences whose fields have the digits and signs of
// their pictures, or are unset.
pub proof fn Unpacker.checks_the_layout(self, type_index: Size, bytes: [u8], start: Int) {
  require type_index < @layout.types.size
  claim @plans[type_index].checker.rules.is_sound(bytes, start)
    == are_sound(@layout.types[type_index].fields, @layout.signs, bytes, start)
  claim @plans[type_index].occurrence.rules.is_sound(bytes, start)
    == are_sound(@layout.types[type_index].repeated_fields(), @layout.signs, bytes, start)

  (plan, record) = (@plans[type_index], @layout.types[type_index])
  rules_pass_the_sound(plan.checker.rules, record.fields, @layout.signs, bytes, start)

  // An occurrence is checked in just the same way.
  rules_pass_the_sound(plan.occurrence.rules, record.repeated_fields(), @layout.signs, bytes, start)
}

pub fn Unpacker.new(layout: Layout) -> Unpacker {
  plans = layout.types.map(record => Plan(layout, record))
  codes = Lookup(layout.types.map(record => record.code))
  negative_signs = layout.signs.negative_table()
  row_sizes = layout.types.map(record => rows.max_size(layout, record, record.most()))
  max_row_size = row_sizes.max() else panic("a layout has a record")
  Unpacker { layout, adder: Adder(layout), codes, plans, negative_signs, max_row_size }
}

// The most that a record adds to records.csv.
pub inline fn Unpacker.max_line_size(self) -> Size { counter_digits + @max_row_size }

// The sizes of each type's shortest and longest records, and the most that they add to records.csv.
pub fn Unpacker.extremes(self) -> List<(Size, Size)> {
  var sizes = List<(Size, Size)>()
  for record in @layout.types {
    for count in [0, record.most()] {
      sizes.push((record.size_with(count), counter_digits + rows.max_size(@layout, record, count)))
    }
  }

  sizes
}

fn expected_nibbles(fields: Fields) -> List<Expected> {
  claim is_expected_by(result, fields, fields.size)

  proof layout.fields_are_apart(fields)
  size = fields.last().map(last => last.at + last.size) else 0
  var expected = List.filled(2 * size, Expected.anything)
  for field in fields {
    :packed(picture) = field.kind else continue
    sign_at = field.sign_at()
    expected[2 * field.at..sign_at - picture.digits].fill(:zero)
    expected[sign_at - picture.digits..sign_at].fill(:digit)
    expected[sign_at] = if picture.is_signed { :signed_code } else { :unsigned_code }
  }

  expected
}

// Buffers that each bundle uses in turn.
pub type Scratch { members_by_type: List<Members>, drafts: Drafts }

pub fn Unpacker.new_scratch(self) -> Scratch {
  Scratch { members_by_type: List.filled(@plans.size, Members()), drafts: Drafts(@max_row_size) }
}

// Since `before`, each of these records has been counted once and has added its one line. `rows` is
// all of records.csv that's in the outcome, and `old_rows` is what that was.
spec fn has_gained(
  before: Outcome,
  old_rows: [u8],
  after: Outcome,
  rows: [u8],
  lines: [Line],
  first: Int,
) -> Bool {
  rows == old_rows + listed(lines, first, true)
    and after.rejects == before.rejects + listed(lines, first, false)
    and after.converted == before.converted + lines.count(line => line.is_row)
    and after.count() == before.count() + lines.size
}

// The records from `at` on, counting a last one that's cut short.
spec fn Unpacker.count_from(self, bytes: [u8], at: Int) -> Int {
  if @layout.is_variable {
    prefixes.count_from(bytes, at)
  } else {
    (bytes.size - at).ceil_div(@layout.length)
  }
}

spec fn Unpacker.count_in(self, bytes: [u8]) -> Int { @count_from(bytes, 0) }

spec fn Unpacker.is_record(self, bytes: [u8], from: Int, to: Int) -> Bool {
  if not @layout.is_variable { return to - from == @layout.length }
  prefixes.is_whole(bytes, from) and to - from == prefixes.length_at(bytes, from)
}

// Adds the batch's results to `outcome`. The batch is spoiled.
pub fn Unpacker.convert(self, edit batch: Batch, edit scratch: Scratch, edit outcome: Outcome) {
  // Every record is counted once, even a last one that's cut short.
  claim outcome.count() == old outcome.count() + @count_in(old batch.bytes)

  size = batch.bytes.size
  batch.bytes.grow_by(slack, 0)
  _ = @write_lines(batch.bytes, size, batch.start, edit scratch, edit outcome)
}

// The records are the first `size` bytes of `packed`.
fn Unpacker.write_lines(
  self,
  packed: [u8],
  size: Size,
  start: Position,
  edit scratch: Scratch,
  edit outcome: Outcome,
) -> ProofOnly<List<Line>> {
  proved require size <= packed.size

  // Every record gets one line, under its own number and in order, and nothing else is written.
  claim result.size == @count_in(packed[..size])
  claim has_gained(old outcome, old outcome.records, outcome, outcome.records, result, start.number)

  spec var lines: List<Line> = []
  var starts = [Size(0); bundle_size + 1]
  var written: Size = outcome.records.size, number = start.number, from: Size = 0
  loop {
    invariant number == start.number + lines.size, written <= outcome.records.size
    invariant from <= size,
      lines.size + @count_from(packed[..size], from) == @count_in(packed[..size])

    count = @find_records(edit starts, packed[..size], from)
    if count == 0 { break }

    records = Records { bytes: packed, starts }
    scratch.drafts.make_room(count)
    @draft_rows(edit scratch, edit outcome.totals, records, count)
    added = @write_bundle(edit outcome, edit written, scratch.drafts, records, count, Position {
      number,
      offset: start.offset,
    })

    proof batches.lists_join(lines, added, start.number)
    spec lines = lines + added
    number += count
    from = starts[count]
  }

  outcome.records.truncate(written)
  if from < size {
    position = Position { number, offset: start.offset + from }
    cut = reject(edit outcome, position, @incomplete(packed[from..size]), packed[from..size])
    spec lines = lines + [cut]
  }

  proof_only(lines)
}

// Finds where a bundle of whole records starts, from `from` on, and returns how many it has. The
// start after those is where the last one ends.
fn Unpacker.find_records(
  self,
  edit starts: [Size; bundle_size + 1],
  packed: [u8],
  from: Size,
) -> Size {
  proved require from <= packed.size

  // Each record starts where the one before ends, so that no byte is skipped or read twice.
  claim result <= bundle_size, starts[0] == from, starts[result] <= packed.size
  claim every i in 0..result { @is_record(packed, starts[i], starts[i + 1]) }
  claim @count_from(packed, from) == result + @count_from(packed, starts[result])
  claim result > 0 or @count_from(packed, from) == Int(from < packed.size)

  if not @layout.is_variable {
    length = @layout.length
    count = min((packed.size - from) / length, bundle_size)
    for i in 0..=count { starts[i] = from + i * length }
    return count
  }

  most = (max_draft_bytes / @max_line_size()).clamp(1, bundle_size)
  var at = from
  starts[0] = from
  for count in 0..most {
    invariant starts[0] == from, starts[count] == at <= packed.size

    at = prefixes.end_of(packed, at) else return count
    starts[count + 1] = at
  }

  most
}

// Adds each record's draft to `outcome.records[..written]`, or rejects it if it has none. `start`
// has the number of the first, and the offset of `records.bytes`.
fn Unpacker.write_bundle(
  self,
  edit outcome: Outcome,
  edit written: Size,
  drafts: Drafts,
  records: Records,
  count: Size,
  start: Position,
) -> ProofOnly<List<Line>> {
  proved require written <= outcome.records.size
  claim result.size == count, are_drafted(result, drafts, 0), written <= outcome.records.size
  claim has_gained(
    old outcome,
    (old outcome.records)[..old written],
    outcome,
    outcome.records[..written],
    result,
    start.number,
  )

  spec var lines: List<Line> = []
  var done: Size = 0
  while done < count {
    invariant lines.size == done <= count,
      are_drafted(lines, drafts, 0),
      written <= outcome.records.size

    (sound, copied) =
      @copy_rows(edit outcome.records, edit written, drafts, done, count, start.number + done)
    proof batches.lists_join(lines, copied, start.number)
    spec lines = lines + copied
    outcome.converted += sound
    done += sound
    if done < count {
      (from, to) = (records.starts[done], records.starts[done + 1])
      position = Position { number: start.number + done, offset: start.offset + from }
      fault = @fault_of(records.bytes[from..], to - from, position.offset)
      line = reject(edit outcome, position, fault, records.bytes[from..to])
      spec lines = lines + [line]
      done += 1
    }
  }

  proof_only(lines)
}

// A record's line is its draft, unless that's empty. The first is at `from` in its bundle.
spec fn are_drafted(lines: [Line], drafts: Drafts, from: Int) -> Bool {
  every i, line in lines {
    draft = drafts.row(from + i)
    if draft.size > 0 { line.is_row and line.cells == draft } else { not line.is_row }
  }
}

// Drafts and adds up the sound records of a bundle, and leaves the others' rows empty.
fn Unpacker.draft_rows(
  self,
  edit scratch: Scratch,
  edit totals: Totals,
  records: Records,
  count: Size,
) {
  @sort_by_type(edit scratch.members_by_type, edit scratch.drafts, records, count)
  for type_index, edit members in scratch.members_by_type {
    if members.all().is_empty() { continue }
    @draft_type(type_index, records, edit members, edit scratch.drafts, edit totals)
    members.clear()
  }
}

fn Unpacker.draft_type(
  self,
  type_index: Size,
  records: Records,
  edit members: Members,
  edit drafts: Drafts,
  edit totals: Totals,
) {
  spec sound = (old members).all().filter(
    member => @layout.is_sound(
      @layout.types[type_index],
      records.bytes,
      records.start(member),
      records.size(member),
    )
  )
  require type_index < @layout.types.size

  // The records that are drafted, and those that are added up, are exactly the sound ones.
  claim before RowPlan.write(records: source, members: drafted) {
    source == records and drafted.all() == sound
  }

  claim before Adder.add(type_index: index, records: source, members: added) {
    index == type_index and source == records and added.all() == sound
  }

  claim before RowPlan.write(negative_signs: signs) { signs == @negative_signs }
  claim RowPlan.write.calls.size == 1, Adder.add.calls.size == 1

  plan = @plans[type_index]

  if @layout.is_variable {
    plan.keep_whole(@layout.types[type_index], records, edit members)
    proof whole_and_sound(plan, @layout.types[type_index], @layout, records, (old members).all())
  }

  plan.checker.keep_sound(records, edit members)
  plan.row.write(edit drafts, records, members, @layout.page, @negative_signs)
  @adder.add(edit totals, type_index, records, members)
}

// Removes the members that have the wrong count or length, or a fault in an occurrence.
simd fn Plan.keep_whole(self, record: RecordType, records: Records, edit members: Members) {
  claim members.all() == (old members).all().filter(
    member => @passes_whole(record, records.bytes, records.start(member), records.size(member))
  )

  members.retain(
    member => @is_whole(record, records.bytes, records.offset(member, 0), records.size_of(member))
  )
}

inline fn Plan.is_whole(self, record: RecordType, bytes: [u8], start: Size, size: Int) -> Bool {
  claim result == @passes_whole(record, bytes, start, size)

  repeat = record.repeat else return size == record.size
  if size < record.size { return false }
  count = repeat.read_count(bytes, start) else return false
  if size != record.size_with(count) { return false }
  for index in 0..Int(count) {
    invariant every earlier in 0..index {
      @occurrence.rules.is_sound(bytes, start + record.size + earlier * repeat.size)
    }

    if not @occurrence.is_sound(bytes, start + record.size + index * repeat.size) { return false }
  }

  true
}

simd fn Unpacker.sort_by_type(
  self,
  edit members_by_type: [Members],
  edit drafts: Drafts,
  records: Records,
  count: Size,
) {
  require count <= bundle_size

  (type_at, type_size) = (u16(@layout.type_at), @layout.type_size)
  for position in 0..count {
    drafts.start(u8(position))
    if records.size_of(u8(position)) < type_at + type_size { continue }
    type_index =
      @codes.find(records.bytes, records.offset(u8(position), type_at), type_size) else continue
    members_by_type[type_index].add(u8(position))
  }
}

// Numbers the drafts `from..to` and adds them to `rows[..written]`, but stops at one that's empty.
// Returns how many it added.
simd fn Unpacker.copy_rows(
  self,
  edit rows: List<u8>,
  edit written: Size,
  drafts: Drafts,
  from: Size,
  to: Size,
  number: Size,
) -> (Size, ProofOnly<List<Line>>) {
  require from <= to <= bundle_size
  proved require written <= rows.size
  claim result.0 <= to - from, from + result.0 == to or drafts.row(from + result.0).size == 0
  claim result.1.size == result.0, are_drafted(result.1, drafts, from)
  claim written <= rows.size,
    are_all_rows((old rows)[..old written], rows[..written], result.1, number)

  spec var lines: List<Line> = []
  var counter = Counter(number), at = written
  for position in from..to {
    invariant lines.size == position - from,
      are_drafted(lines, drafts, from),
      counter.value() == number + lines.size
    invariant at <= rows.size, are_all_rows((old rows)[..old written], rows[..at], lines, number)

    buffers.make_room(edit rows, at, @max_line_size() + slack)
    end = copy_row(edit rows, at, counter, drafts, u8(position)) else {
      written = at
      return (position - from, proof_only(lines))
    }

    spec lines = lines + [Line { is_row: true, cells: drafts.row(position) }]
    at = end
    counter.advance()
  }

  written = at
  (to - from, proof_only(lines))
}

// Writes a number and a draft at `out[at]`, and returns where they end, or none if it's empty.
inline fn copy_row(
  edit out: [u8],
  at: Size,
  counter: Counter,
  drafts: Drafts,
  position: Member,
) -> Size? {
  claim at <= out.size,
    out[..at] == (old out)[..at],
    (result is none) == (drafts.row(position).size == 0)
  claim if result is some(end) {
    end <= out.size
      and out[..end] == (old out)[..at] + signed_decimal(counter.value()) + drafts.row(position)
  }

  row_at = at + counter.write(edit out[at..])
  size = drafts.copy_row(position, edit out[row_at..])
  if size == 0 { none } else { row_at + size }
}

fn reject(
  edit outcome: Outcome,
  position: Position,
  fault: Fault,
  record: [u8],
) -> ProofOnly<Line> {
  claim outcome.count() == old outcome.count() + 1, outcome.converted == old outcome.converted
  claim not result.is_row, outcome.records == old outcome.records
  claim outcome.rejects == old outcome.rejects + signed_decimal(position.number) + result.cells

  var raw = List.filled(2 * record.size, u8(0))
  nibbles.spread(record, edit raw)
  raw_cell = raw.utf8_lossy()
  outcome.reject(position, fault, raw_cell)
  proof_only(Line { is_row: false, cells: batches.reject_cells(position.offset, fault, raw_cell) })
}

// `rest` is what the input has of its last record.
fn Unpacker.incomplete(self, rest: [u8]) -> Fault {
  length: Size? = if @layout.is_variable { prefixes.read(rest, 0) } else { @layout.length }
  detail = match length {
    some(whole) => "only {rest.size} of {whole} bytes"
    none => "only {rest.size} of the prefix's {prefix_size} bytes"
  }

  Fault { reason: :incomplete, detail }
}

// The record is the first `size` of `bytes`, and is at `offset` in its file.
fn Unpacker.fault_of(self, bytes: [u8], size: Size, offset: Size) -> Fault {
  if size < @layout.type_at + @layout.type_size {
    return Fault { reason: :wrong_length, detail: "its {size} bytes are too few to hold its type" }
  }

  type_index = @codes.find(bytes, @layout.type_at, @layout.type_size) else {
    code = bytes[@layout.type_at..@layout.type_at + @layout.type_size]
    detail = "the type field holds {codec.hex(code).upper_ascii()} in hex"
    return Fault { reason: :unknown_type, detail }
  }

  @plans[type_index].fault_of(@layout.types[type_index], bytes, size, offset)
}

fn Plan.fault_of(self, record: RecordType, bytes: [u8], size: Size, offset: Size) -> Fault {
  var count: Size = 0
  if record.repeat is some(repeat) {
    if size < repeat.count.at + repeat.count.size {
      return Fault {
        reason: :wrong_length,
        detail: "its {size} bytes are too few to hold its count",
      }
    }

    if nibble_fault(@count, record.fields, bytes, offset) is some(fault) { return fault }
    count = repeat.read_count(bytes, 0) else return batches.bad_count(repeat)
  }

  expected = record.size_with(count)
  if size != expected {
    return Fault { reason: :wrong_length, detail: "it has {size} bytes and not {expected}" }
  }

  if nibble_fault(@checker, record.fields, bytes, offset) is some(fault) { return fault }
  fields = record.repeated_fields()
  for index in 0..count {
    at = record.size_with(index)
    fault = nibble_fault(@occurrence, fields, bytes[at..], offset + at) else continue
    return Fault { ..fault, field: layout.column_name(fault.field, index) }
  }

  panic("a reject has a fault")
}

fn nibble_fault(checker: Checker, fields: [Field], bytes: [u8], offset: Size) -> Fault? {
  nibble_at = try checker.first_fault(bytes)
  at = nibble_at / 2
  field = fields.last_where(field => field.at <= at) else panic("only fields are checked")
  (half, value) = if nibble_at % 2 == 0 {
    ("high", bytes[at] >> 4)
  } else {
    ("low", bytes[at] & 15)
  }

  Fault {
    reason: if nibble_at == field.sign_at() { :unknown_sign } else { :bad_digit },
    field: field.name,
    detail: "{Char(nibbles.hex_digit(value))} in the {half} half of the byte at offset {offset + at}",
  }
}
