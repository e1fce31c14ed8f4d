// Writes sound records as rows of CSV, by a plan that's worked out once for their type.
//
// Most of a row is made in strips. A strip is a vector with some of the row's commas, hex digits
// and amounts, each amount at its full width. One shuffle spreads all their digits, and then the
// runs between the leading zeros are copied out. No branch depends on an amount's size or sign.
import masks
import ./amounts { Picture }
import ./buffers { Lane, Lanes, Vector, first_lanes, load, slack, store, vector_size }
import ./code_page { CodePage }
import ./groups { Member, Members, Records, group_size }
import ./layout { Field, Layout, RecordType, type_column }
import ./nibbles

// The last lane is left empty, so that a mask can mark where the strip ends.
const max_strip_size = vector_size - 1
type StripSize = Int where 0 <= it <= max_strip_size

pub type RowPlan { steps: List<Step>, pub readonly max_size: Size }

type Step = strip(Strip) | text(TextCell) | wide_amount(Picture, at: u16)

// A text field, and the commas that come before it.
type TextCell { commas: Int where 0 <= it <= max_commas, at: u16, size: u16 }
const max_commas = 16

type Strip {
  // The character in each lane, or 0 if it shows a nibble.
  fixed: Vector = [0; vector_size],
  // For each lane, the bytes that have its nibble and its amount's sign, counting from `at`.
  sources: Lanes = [0; vector_size],
  signs: Lanes = [0; vector_size],
  // Where in the record the strip's bytes start, once it has any.
  at: u16? = none,
  size: StripSize = 0,
  // Masks of the lanes that show a high half, and of those that have each amount's room for a minus
  // and its last digit before the point.
  high_halves: u64 = 0,
  minuses: u64 = 0,
  units: u64 = 0,
}

// `strip` is the one that's being filled.
type Planner { steps: List<Step> = [], strip: Strip = Strip {} }

pub fn RowPlan.new(layout: Layout, record: RecordType) -> RowPlan {
  var planner = Planner {}, column = type_column
  planner.add_fixed(",{record.name}")
  for field in record.fields.sorted_by(field => field.column) {
    planner.add_fixed(",".repeat(field.column - column))
    column = field.column
    match field.kind {
      :text => planner.add_text(field)
      :hex => planner.add_hex(field)
      :packed(picture) => planner.add_amount(field, picture)
    }
  }

  planner.add_fixed("{",".repeat(layout.columns.size - 1 - column)}\n")
  planner.end_strip()
  max_size = record.name.size + layout.columns.size + record.fields.sum(max_cell_size)
  RowPlan { steps: planner.steps, max_size }
}

fn max_cell_size(field: Field) -> Int {
  match field.kind {
    :text => code_page.max_cell_size(field.size)
    :hex => 2 * field.size
    :packed(picture) => picture.max_cell_size()
  }
}

fn Planner.end_strip(edit self) {
  if @strip.size > 0 { @steps.push(:strip(replace(edit @strip, Strip {}))) }
}

// Makes sure that the strip has `lanes` to spare, and can reach the record's bytes `from..to`.
fn Planner.make_room(edit self, lanes: Size, from: Size, to: Size) {
  is_in_reach = @strip.at is not some(at) or (at <= from and to - at <= vector_size)
  if @strip.size + lanes > max_strip_size or not is_in_reach { @end_strip() }
  if @strip.at is none { @strip.at = u16(from) }
}

fn Planner.add_fixed(edit self, text: Str) {
  for character in text.bytes {
    if @strip.size == max_strip_size { @end_strip() }
    @strip.push_fixed(character)
  }
}

fn Planner.add_text(edit self, field: Field) {
  // Commas alone aren't worth a strip.
  var commas = 0
  if @strip.size <= max_commas and @strip.fixed[..@strip.size].all(character => character == ',') {
    commas = replace(edit @strip, Strip {}).size
  }

  @end_strip()
  @steps.push(:text(TextCell { commas, at: u16(field.at), size: u16(field.size) }))
}

fn Planner.add_hex(edit self, field: Field) {
  for at in field.at..field.at + field.size {
    @make_room(2, at, at + 1)
    @strip.push_nibble(2 * at)
    @strip.push_nibble(2 * at + 1)
  }
}

fn Planner.add_amount(edit self, field: Field, picture: Picture) {
  lanes = picture.max_cell_size()
  if lanes > max_strip_size {
    @end_strip()
    @steps.push(:wide_amount(picture, u16(field.at)))
    return
  }

  @make_room(lanes, field.at, field.at + field.size)
  edit strip = @strip
  sign_at = field.sign_at()
  strip.signs[strip.size..strip.size + lanes].fill(strip.source_of(sign_at))
  strip.minuses |= u64(1) << strip.size
  strip.push_fixed('-')

  point = sign_at - picture.places
  if picture.digits == picture.places { strip.push_fixed('0') }
  for nibble_at in sign_at - picture.digits..point { strip.push_nibble(nibble_at) }
  strip.units |= u64(1) << (strip.size - 1)
  if picture.places > 0 { strip.push_fixed('.') }
  for nibble_at in point..sign_at { strip.push_nibble(nibble_at) }
}

fn Strip.source_of(self, nibble_at: Size) -> Lane {
  u8(nibble_at / 2 - (@at else panic("making room sets where a strip starts")))
}

fn Strip.push_fixed(edit self, character: u8) {
  @fixed[@size] = character
  @size += 1
}

fn Strip.push_nibble(edit self, nibble_at: Size) {
  @sources[@size] = @source_of(nibble_at)
  if nibble_at % 2 == 0 { @high_halves |= u64(1) << @size }
  @size += 1
}

// Where a group's rows are drafted, all but their numbers. Each has `room` bytes of `text`, which
// includes slack, and `ends` says how far it has got.
pub type Drafts { text: List<u8>, room: Size, ends: [Size; group_size], strips: Strips }

// One strip of each member, with a mask of the lanes where its runs start. `texts` has slack.
type Strips { texts: [u8; (group_size + 1) * vector_size], run_starts: [u64; group_size] }

pub fn Drafts.new(max_row_size: Size) -> Drafts {
  // With an odd count of cache lines, the rows don't compete for the same places in the cache.
  room = ((max_row_size + 2 * slack).ceil_div(vector_size) | 1) * vector_size
  strips = Strips { texts: [0; (group_size + 1) * vector_size], run_starts: [0; group_size] }
  Drafts { text: [], room, ends: [0; group_size], strips }
}

pub fn Drafts.make_room(edit self, rows: Size) { @text.grow_to(rows * @room, 0) }

pub inline fn Drafts.start(edit self, position: Member) { @ends[position] = position * @room }

// Copies a row, and returns its size, which is 0 if it wasn't written. `out` needs as much room as
// the draft has.
pub inline fn Drafts.copy_row(self, position: Member, edit out: [u8]) -> Int {
  start = position * @room
  size = @ends[position] - start

  // Most rows need no more than this, so the loop is seldom mispredicted.
  out[..2 * vector_size].copy_from(@text[start..start + 2 * vector_size])
  for done in 2 * vector_size..size by vector_size {
    store(edit out, done, load(@text, start + done))
  }

  size
}

pub fn RowPlan.write(
  self,
  edit drafts: Drafts,
  records: Records,
  members: [Member],
  page: CodePage,
  negative_signs: [u8; 16],
) {
  for step in @steps {
    match step {
      :strip(strip) => {
        strip.fill(edit drafts.strips, records, members, negative_signs)
        strip.copy_runs(edit drafts.text, edit drafts.ends, drafts.strips, members)
      }
      :text(text) => text.write(edit drafts.text, edit drafts.ends, records, members, page)
      :wide_amount(picture, at) => for member in members {
        field = records.bytes[records.offset(member, at)..]
        edit end = drafts.ends[member]
        end = write_wide_amount(edit drafts.text, end, picture, field, negative_signs)
      }
    }
  }
}

simd fn TextCell.write(
  self,
  edit out: [u8],
  edit ends: [Size; group_size],
  records: Records,
  members: [Member],
  page: CodePage,
) {
  // Long and unusual text is left for a second loop, so that the first makes no calls.
  var left = Members()
  in_field = first_lanes(@size)
  for member in members {
    edit cell = out[ends[member]..ends[member] + max_commas + vector_size]
    decoded = page.decode(load(records.bytes, records.offset(member, @at)), in_field)
    cell[..max_commas].copy_from([u8(','); max_commas])
    store(edit cell, @commas, decoded.text)
    if decoded.is_plain and @size <= vector_size {
      ends[member] += @commas + decoded.used
    } else {
      left.add(member)
    }
  }

  for member in left.all() {
    from = records.offset(member, @at)
    ends[member] = page.write_cell(edit out, ends[member] + @commas, records.bytes, from, @size)
  }
}

const hex_digits: [u8; 16] = [
  '0', '1', '2', '3', '4', '5', '6', '7', '8', '9', 'A', 'B', 'C', 'D', 'E', 'F',
]

simd fn Strip.fill(
  self,
  edit strips: Strips,
  records: Records,
  members: [Member],
  negative_signs: [u8; 16],
) {
  from = @at else 0
  for member in members {
    bytes = load(records.bytes, records.offset(member, from))
    var text: Vector = [0; vector_size]
    for k in 0..vector_size {
      byte = bytes[@sources[k]]
      nibble = if (@high_halves >> k) & 1 != 0 { byte >> 4 } else { byte & 15 }
      (digit, fixed) = (hex_digits[Int(nibble)], @fixed[k])
      text[k] = if fixed == 0 { digit } else { fixed }
    }

    // A bit that's subtracted at an amount's start borrows from its first digit that's shown.
    shown = masks.bitmask_x64(k => text[k] != '0') | @units
    firsts = shown & ~(shown - (@minuses << 1))
    negatives = masks.bitmask_x64(k => negative_signs[Int(bytes[@signs[k]] & 15)] != 0)
    minuses = (firsts & negatives) >> 1
    for k in 0..vector_size {
      text[k] = if (minuses >> k) & 1 != 0 { '-' } else { text[k] }
    }

    store(edit strips.texts, Int(member) * vector_size, text)
    strips.run_starts[member] = (firsts & ~negatives) | minuses
  }
}

simd fn Strip.copy_runs(
  self,
  edit out: [u8],
  edit ends: [Size; group_size],
  strips: Strips,
  members: [Member],
) {
  // Each run ends where the next amount's lanes start.
  all_run_ends = @minuses | (u64(1) << @size)
  for member in members {
    text = strips.texts[Int(member) * vector_size..(Int(member) + 2) * vector_size]
    var run_starts = strips.run_starts[member], run_ends = all_run_ends
    var at = put_short(edit out, ends[member], text, 0, masks.first_set_bit(run_ends))
    while run_starts != 0 {
      run_ends = masks.clear_first_set_bit(run_ends)
      from = masks.first_set_bit(run_starts)
      at = put_short(edit out, at, text, from, masks.first_set_bit(run_ends))
      run_starts = masks.clear_first_set_bit(run_starts)
    }

    ends[member] = at
  }
}

// Copies `text[from..to]`, which is at most a vector, and returns the position after it.
inline fn put_short(edit out: [u8], at: Int, text: [u8], from: Int, to: Int) -> Int {
  out[at..at + 32].copy_from(text[from..from + 32])
  if to - from > 32 { out[at + 32..at + 64].copy_from(text[from + 32..from + 64]) }
  at + (to - from)
}

fn write_wide_amount(
  edit out: [u8],
  at: Size,
  picture: Picture,
  field: [u8],
  negative_signs: [u8; 16],
) -> Size {
  size = picture.packed_size()
  var spread = List.filled(2 * size + slack, u8(0))
  nibbles.spread(field[..size], edit spread[..2 * size])
  is_negative = negative_signs[Int(field[size - 1] & 15)] != 0
  picture.write_cell(edit out, at, spread, 2 * size - 1, is_negative)
}
