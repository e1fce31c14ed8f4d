// Writes sound records as rows of CSV, by a plan that's worked out once for their type.
//
// Most of a row is made in strips. A strip is a vector with some of the row's commas, hex digits
// and amounts, each amount at its full width. One shuffle spreads all their digits, and then the
// runs between the leading zeros are copied out. No branch depends on an amount's size or sign.
part glyphs, proofs/rows

import masks
import ./amounts { Picture }
import ./buffers { Lane, Lanes, Vector, first_lanes, load, slack, store, vector_size }
import ./bundles { Member, Members, Records, bundle_size }
import ./code_page { CodePage }
import ./layout { Field, Layout, RecordType }
import ./nibbles { Nibble, hex_digit, nibble_of }
import ./optionals { Optional }
import ./sections { Run }

// The last lane is left empty, so that a mask can mark where the strip ends.
const max_strip_size = vector_size - 1
type StripSize = Int where 0 <= it <= max_strip_size

pub type RowPlan { stages: List<Stage> }

// The steps for one section, which are taken for each occurrence if it's a run.
type Stage { steps: List<Step>, run: Run? }

type Step =
  | strip(Strip)
  | text(TextCell)
  | wide_amount(Picture, at: u16)
  | commas(Size)
  // The steps for an optional amount's cell, which the records where it's unset don't take.
  | if_set(Optional, List<Step>)

// A text field, and the commas that come before it.
type TextCell { commas: Int where 0 <= it <= max_commas, at: u16, size: u16 }
const max_commas = 16

type Strip {
  // The character in each lane, or 0 if it shows a nibble.
  fixed: Vector = [0; vector_size],
  // For each lane, the bytes that have its nibble and its amount's sign, counting from `at`.
  sources: Lanes = [0; vector_size],
  signs: Lanes = [0; vector_size],
  // Where in the record the strip's bytes start, once it has any.
  at: u16? = none,
  size: StripSize = 0,
  // Masks of the lanes that show a high half, and of those with a minus and a leading digit.
  high_halves: u64 = 0,
  minuses: u64 = 0,
  leading: u64 = 0,
  glyphs: ProofOnly<List<Glyph>> = proof_only([]),
} where minuses & ((minuses | leading) <<% 1) == 0
  claim @glyphs.size == @size
  claim every k in 0..vector_size {
    are_masks_of(
      @glyphs.get(k),
      has_bit(@high_halves, k),
      has_bit(@minuses, k),
      has_bit(@leading, k),
    )
  }
  claim every k in 0..min(@glyphs.size, vector_size) {
    is_lane_of(@glyphs[k], @at, @fixed[k], @sources[k], @signs[k])
  }

// `strip` is the one that's being filled.
type Planner { steps: List<Step> = [], strip: Strip = Strip {} }

pub fn RowPlan.new(layout: Layout, record: RecordType) -> RowPlan {
  all = sections.of(layout, record)
  var stages = List<Stage>()
  for index, section in all {
    var planner = Planner {}
    if index == 0 { planner.add_fixed(",{record.name}") }
    for cell in section.cells {
      planner.add_fixed(",".repeat(cell.commas))
      match cell.field.kind {
        :text => planner.add_text(cell.field)
        :hex => planner.add_hex(cell.field)
        :packed(picture) if cell.field.optional is some(optional) =>
          planner.add_optional(optional, cell.field, picture)
        :packed(picture) => planner.add_amount(cell.field, picture)
      }
    }

    if index == all.size - 1 { planner.add_fixed("{",".repeat(section.commas_after)}\n") }
    planner.end_strip()
    stages.push(Stage { steps: planner.steps, run: section.run })
  }

  RowPlan { stages }
}

// The size of the longest row that has `count` occurrences, without its number.
pub fn max_size(layout: Layout, record: RecordType, count: Size) -> Size {
  occurrence = record.repeat.map(repeat => repeat.fields.sum(max_cell_size)) else 0
  record.name.size + layout.columns.size + record.fields.sum(max_cell_size) + count * occurrence
}

fn max_cell_size(field: Field) -> Int {
  match field.kind {
    :text => code_page.max_cell_size(field.size)
    :hex => 2 * field.size
    :packed(picture) => picture.max_cell_size()
  }
}

fn Planner.end_strip(edit self) {
  if @strip.size > 0 { @steps.push(:strip(replace(edit @strip, Strip {}))) }
}

// Makes sure that the strip has `lanes` to spare, and can reach the record's bytes `from..to`.
fn Planner.make_room(edit self, lanes: Size, from: Size, to: Size) {
  is_in_reach = @strip.at is not some(at) or (at <= from and to - at <= vector_size)
  if @strip.size + lanes > max_strip_size or not is_in_reach { @end_strip() }
  if @strip.at is none { @strip.at = u16(from) }
}

fn Planner.add_fixed(edit self, text: Str) {
  for character in text.bytes {
    if @strip.size == max_strip_size { @end_strip() }
    @strip.push(:fixed(character))
  }
}

// Commas alone aren't worth a strip, so if that's all it has, this returns their count instead.
fn Planner.end_strip_or_take_commas(edit self) -> Size {
  var commas = 0
  if @strip.size <= max_commas and @strip.fixed[..@strip.size].all(character => character == ',') {
    commas = replace(edit @strip, Strip {}).size
  }

  @end_strip()
  commas
}

fn Planner.add_text(edit self, field: Field) {
  commas = @end_strip_or_take_commas()
  @steps.push(:text(TextCell { commas, at: u16(field.at), size: u16(field.size) }))
}

fn Planner.add_hex(edit self, field: Field) {
  for at in field.at..field.at + field.size {
    @make_room(2, at, at + 1)
    @strip.push(:nibble(2 * at))
    @strip.push(:nibble(2 * at + 1))
  }
}

fn Planner.add_amount(edit self, field: Field, picture: Picture) {
  lanes = picture.max_cell_size()
  if lanes > max_strip_size {
    @end_strip()
    @steps.push(:wide_amount(picture, u16(field.at)))
    return
  }

  @make_room(lanes, field.at, field.at + field.size)
  @strip.push_amount(picture, field.sign_at())
}

fn Planner.add_optional(edit self, optional: Optional, field: Field, picture: Picture) {
  commas = @end_strip_or_take_commas()
  if commas > 0 { @steps.push(:commas(commas)) }

  var alone = Planner {}
  alone.add_amount(field, picture)
  alone.end_strip()
  @steps.push(:if_set(optional, alone.steps))
}

fn Strip.push_amount(edit self, picture: Picture, sign_at: Size) {
  claim (old @glyphs).is_prefix_of(@glyphs), @size == old @size + picture.max_cell_size()

  // Whatever comes after them, the new lanes write the amount's sign, its digits and its point.
  claim every record: Record {
    every later: List<Glyph> {
      record.written(@glyphs + later, @size)
        == record.written(@glyphs + later, old @size) + record.amount(picture, sign_at)
    }
  }

  glyphs = glyphs_of(picture, sign_at)
  for done, glyph in glyphs {
    invariant @glyphs == old @glyphs + glyphs[..done]

    @push(glyph)
  }

  proof amount_is_always_written(@glyphs, old @size, picture, sign_at)
}

fn source_of(nibble_at: Size, strip_at: u16?) -> Lane {
  u8(nibble_at / 2 - (strip_at else panic("making room sets where a strip starts")))
}

fn Strip.push(edit self, glyph: Glyph) {
  claim @glyphs == old @glyphs + [glyph]

  lane = @size
  @fixed[lane] = match glyph {
    :fixed(character) => character
    :minus(_) => '-'
    :nibble(_) | :leading(_, _) => 0
  }

  if glyph is :nibble(at) | :leading(at, _) { @sources[lane] = source_of(at, @at) }
  if glyph is :minus(sign_at) | :leading(_, sign_at) {
    if sign_at % 2 == 0 { panic("a sign is in the low half of its byte") }
    @signs[lane] = source_of(sign_at, @at)
  }

  @high_halves = with_lane(@high_halves, lane, glyph.is_high_half())
  @minuses = with_lane(@minuses, lane, glyph is :minus(_))
  @leading = with_lane(@leading, lane, glyph is :leading(_, _))
  @glyphs = proof_only(@glyphs + [glyph])
  @size += 1
}

fn Glyph.is_high_half(self) -> Bool { self is :nibble(at) | :leading(at, _) and at % 2 == 0 }

inline fn with_lane(mask: u64, lane: StripSize, is_set: Bool) -> u64 {
  claim every k in 0..64 {
    has_bit(result, k) == (has_bit(mask, k) or is_set and k == lane)
  }

  mask | (if is_set { u64(1) <<% lane } else { 0 })
}

// Where a bundle's rows are drafted, all but their numbers. Each has `room` bytes of `text`, which
// includes slack, and `ends` says how far it has got.
pub type Drafts { text: List<u8>, room: Size, ends: [Size; bundle_size], strips: Strips }

// One strip of each member, with a mask of the lanes where its runs start. `texts` has slack.
type Strips { texts: [u8; (bundle_size + 1) * vector_size], run_starts: [u64; bundle_size] }

pub fn Drafts.new(max_row_size: Size) -> Drafts {
  // With an odd count of cache lines, the rows don't compete for the same places in the cache.
  room = ((max_row_size + 2 * slack).ceil_div(vector_size) | 1) * vector_size
  strips = Strips { texts: [0; (bundle_size + 1) * vector_size], run_starts: [0; bundle_size] }
  Drafts { text: [], room, ends: [0; bundle_size], strips }
}

pub fn Drafts.make_room(edit self, rows: Size) { @text.grow_to(rows * @room, 0) }

pub inline fn Drafts.start(edit self, position: Member) { @ends[position] = position * @room }

pub spec fn Drafts.row(self, position: Int) -> [u8] {
  (start, end) = (position * @room, @ends.get(position) else 0)
  if 0 <= start <= end <= @text.size { @text[start..end] } else { [] }
}

// Copies a row, and returns its size, which is 0 if it wasn't written. `out` needs as much room as
// the draft has.
pub inline fn Drafts.copy_row(self, position: Member, edit out: [u8]) -> Size {
  claim result <= out.size, out[..result] == @row(position)

  start = position * @room
  size: Size = @ends[position] - start
  if size > @room - 2 * slack { panic("a row never reaches into the next one's draft") }

  // Most rows need no more than this, so the loop is seldom mispredicted.
  out[..2 * vector_size].copy_from(@text[start..start + 2 * vector_size])
  for done in 2 * vector_size..size by vector_size {
    invariant done <= out.size, start + done <= @text.size
    invariant every i in 0..done { out[i] == @text[start + i] }

    store(edit out, done, load(@text, start + done))
  }

  size
}

// Each member's length has to be the one that its count calls for.
pub fn RowPlan.write(
  self,
  edit drafts: Drafts,
  records: Records,
  members: Members,
  page: CodePage,
  negative_signs: [u8; 16],
) {
  for stage in @stages {
    run = stage.run else {
      take_steps(stage.steps, edit drafts, records, members.all(), page, negative_signs)
      continue
    }

    var left = members
    for index in 0..run.occurrences {
      at = run.start_of(index)
      ended = left.remove_where(member => records.size_of(member) <= at)
      write_commas(edit drafts.text, edit drafts.ends, ended.all(), run.commas_from(index))
      if left.all().is_empty() { break }

      occurrences = Records { bytes: records.bytes[at..], starts: records.starts }
      take_steps(stage.steps, edit drafts, occurrences, left.all(), page, negative_signs)
    }
  }
}

simd fn write_commas(
  edit out: [u8],
  edit ends: [Size; bundle_size],
  members: [Member],
  count: Size,
) {
  for member in members {
    start = ends[member]
    for at in start..start + count by vector_size { store(edit out, at, [','; vector_size]) }
    ends[member] = start + count
  }
}

fn take_steps(
  steps: [Step],
  edit drafts: Drafts,
  records: Records,
  members: [Member],
  page: CodePage,
  negative_signs: [u8; 16],
) {
  for step in steps {
    match step {
      :strip(strip) => {
        strip.fill(edit drafts.strips, records, members, negative_signs)
        strip.copy_runs(
          edit drafts.text,
          edit drafts.ends,
          drafts.strips,
          members,
          proof_only(members.map(member => record_of(records, member, negative_signs))),
        )
      }
      :text(text) => text.write(edit drafts.text, edit drafts.ends, records, members, page)
      :wide_amount(picture, at) => for member in members {
        field = records.bytes[records.offset(member, at)..]
        edit end = drafts.ends[member]
        end = write_wide_amount(edit drafts.text, end, picture, field, negative_signs)
      }
      :commas(count) => write_commas(edit drafts.text, edit drafts.ends, members, count)
      :if_set(optional, own) => {
        set = optional.set_among(records, members)
        take_steps(own, edit drafts, records, set.all(), page, negative_signs)
      }
    }
  }
}

simd fn TextCell.write(
  self,
  edit out: [u8],
  edit ends: [Size; bundle_size],
  records: Records,
  members: [Member],
  page: CodePage,
) {
  // Long and unusual text is left for a second loop, so that the first makes no calls.
  var left = Members()
  in_field = first_lanes(@size)
  for member in members {
    edit cell = out[ends[member]..ends[member] + max_commas + vector_size]
    decoded = page.decode(load(records.bytes, records.offset(member, @at)), in_field)
    cell[..max_commas].copy_from([u8(','); max_commas])
    store(edit cell, @commas, decoded.text)
    if decoded.is_plain and @size <= vector_size {
      ends[member] += @commas + decoded.used
    } else {
      left.add(member)
    }
  }

  for member in left.all() {
    from = records.offset(member, @at)
    ends[member] = page.write_cell(edit out, ends[member] + @commas, records.bytes, from, @size)
  }
}

const hex_digits: [u8; 16] = [
  '0', '1', '2', '3', '4', '5', '6', '7', '8', '9', 'A', 'B', 'C', 'D', 'E', 'F',
]

simd fn Strip.fill(
  self,
  edit strips: Strips,
  records: Records,
  members: [Member],
  negative_signs: [u8; 16],
) {
  claim every member in members {
    strips.has(member, record_of(records, member, negative_signs), @glyphs)
  }

  for member in members {
    (text, run_starts) = @show(records, member, negative_signs)
    strips.put(member, text, run_starts)
  }
}

inline fn Strips.put(edit self, member: Member, text: Vector, run_starts: u64) {
  claim @text_of(member) == text, @run_starts[member] == run_starts
  claim every other: Member {
    other == member
      or (@text_of(other) == (old self).text_of(other)
        and @run_starts[other] == (old @run_starts)[other])
  }

  store(edit @texts, Int(member) * vector_size, text)
  @run_starts[member] = run_starts
}

// Returns each lane's character, and a mask of the lanes where a run starts.
inline fn Strip.show(
  self,
  records: Records,
  member: Member,
  negative_signs: [u8; 16],
) -> (Vector, u64) {
  spec record = record_of(records, member, negative_signs)
  claim record.is_shown(@glyphs, result.0, result.1)

  bytes = load(records.bytes, records.offset(member, @at else 0))
  spread = @spread(bytes)

  // Each digit is its own half byte's.
  prove every k in 0..@size { spread[k] == record.character(@glyphs[k]) }

  not_zeros = masks.bitmask_x64(k => spread[k] != '0')
  negatives = masks.bitmask_x64(k => negative_signs[Int(bytes[@signs[k]] & 15)] != 0)

  // A bit that's subtracted at an amount's start borrows from its first digit that's shown.
  shown = not_zeros | ~@leading
  firsts = shown & ~(shown -% (@minuses <<% 1))
  minuses = (firsts >> 1) & negatives
  run_starts = (firsts & ~(minuses <<% 1)) | minuses
  proof masks_find_the_padding(self, record, bytes, spread, not_zeros, negatives)

  (with_minuses(spread, minuses), run_starts)
}

inline fn Strip.spread(self, bytes: Vector) -> Vector {
  claim every k in 0..vector_size { result[k] == @character_in(bytes, k) }

  var text: Vector = [0; vector_size]
  for k in 0..vector_size { text[k] = @character_in(bytes, k) }
  text
}

inline fn Strip.character_in(self, bytes: Vector, k: masks.Lane64) -> u8 {
  byte = bytes[@sources[k]]
  nibble = if (@high_halves >> k) & 1 != 0 { byte >> 4 } else { byte & 15 }
  (digit, fixed) = (hex_digits[Int(nibble)], @fixed[k])
  if fixed == 0 { digit } else { fixed }
}

inline fn with_minuses(text: Vector, minuses: u64) -> Vector {
  claim every k in 0..vector_size {
    result[k] == if has_bit(minuses, k) { '-' } else { text[k] }
  }

  var signed: Vector = [0; vector_size]
  for k in 0..vector_size {
    character = text[k]
    signed[k] = if (minuses >> k) & 1 != 0 { '-' } else { character }
  }

  signed
}

simd fn Strip.copy_runs(
  self,
  edit out: [u8],
  edit ends: [Size; bundle_size],
  strips: Strips,
  members: [Member],
  shown: ProofOnly<List<Record>>,
) {
  require ((@minuses | @leading) <<% 1) >> @size == 0
  proved require shown.size == members.size,
    every i, member in members { strips.has(member, shown[i], @glyphs) }

  proof last_bits_are_clear(@minuses, @leading, @size)
  for i, member in members {
    text = strips.texts[Int(member) * vector_size..(Int(member) + 2) * vector_size]
    ends[member] =
      @copy_runs_of(edit out, ends[member], text, strips.run_starts[member], proof_only(shown[i]))
  }
}

// Writes one record's strip at `out[start]`, and returns the position after it.
inline fn Strip.copy_runs_of(
  self,
  edit out: [u8],
  start: Size,
  text: [u8],
  all_run_starts: u64,
  record: ProofOnly<Record>,
) -> Int {
  proved require @is_whole()
  proved require text.size >= vector_size,
    record.is_shown(@glyphs, text[..vector_size], all_run_starts)
  claim is_added(old out, start, out, result, record.written(@glyphs, @size))

  // Each run ends where the next amount's lanes start.
  var run_starts = all_run_starts, run_ends = with_lane(@minuses, @size, true)
  proof first_run_is_written(
    self,
    record,
    text[..vector_size],
    all_run_starts,
    run_ends,
    masks.first_set_bit(run_ends),
  )
  var at = put_short(edit out, start, text, 0, masks.first_set_bit(run_ends))
  spec var done = masks.first_set_bit(run_ends)
  while run_starts != 0 {
    // The masks have just the runs that are still to be copied.
    invariant @are_runs_from(record, done, run_starts, run_ends),
      done == masks.first_set_bit(run_ends)
    invariant is_added(old out, start, out, at, record.written(@glyphs, done))

    (later_starts, later_ends) =
      (masks.clear_first_set_bit(run_starts), masks.clear_first_set_bit(run_ends))
    (from, to) = (masks.first_set_bit(run_starts), masks.first_set_bit(later_ends))
    proof next_run_is_found(
      self, record, done, run_starts, run_ends, from, to, later_starts, later_ends,
    )
    proof run_is_written(record, @glyphs, text[..vector_size], all_run_starts, done, from, to)
    at = put_short(edit out, at, text, from, to)
    (run_starts, run_ends) = (later_starts, later_ends)
    spec done = to
  }

  proof no_run_is_left(self, record, done, run_ends)
  at
}

// `after[..end]` is `before[..start]` and then `added`.
spec fn is_added(before: [u8], start: Int, after: [u8], end: Int, added: [u8]) -> Bool {
  0 <= start <= before.size and 0 <= end <= after.size and after[..end] == before[..start] + added
}

// Copies `text[from..to]`, which is at most a vector, and returns the position after it.
inline fn put_short(edit out: [u8], at: Int, text: [u8], from: Int, to: Int) -> Int {
  claim if from <= to <= from + vector_size { is_added(old out, at, out, result, text[from..to]) }

  out[at..at + 32].copy_from(text[from..from + 32])
  if to - from > 32 { out[at + 32..at + 64].copy_from(text[from + 32..from + 64]) }
  at + (to - from)
}

fn write_wide_amount(
  edit out: [u8],
  at: Size,
  picture: Picture,
  field: [u8],
  negative_signs: [u8; 16],
) -> Size {
  size = picture.packed_size()
  var spread = List.filled(2 * size + slack, u8(0))
  nibbles.spread(field[..size], edit spread[..2 * size])
  is_negative = negative_signs[Int(field[size - 1] & 15)] != 0
  picture.write_cell(edit out, at, spread, 2 * size - 1, is_negative)
}
