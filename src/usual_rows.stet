// Packs rows that are in the form that `unpack` writes, by a plan that's worked out once for their
// type. It never says what's wrong with a row. It only gives up on it, and src/pack.stet decides.
//
// Amounts are read in strips. One shuffle lines up several of them at their full widths, where
// they're checked together, and two more put their digits in the record.
part proofs/usual_rows

import masks
import ./amounts { Picture }
import ./buffers { Lane, Lanes, Vector, first_lanes, load, store_lanes, vector_size }
import ./bundles { Member, Members, bundle_size }
import ./cells
import ./code_page { CodePage }
import ./layout { Layout, RecordType, Repeat, SignCodes, type_column }
import ./nibbles { Nibble, nibble_of }
import ./prefixes
import ./sections { Run, Section }

// A strip's last lane is always 0, and its last comma has to be in the same vector of text.
const max_strip_size = vector_size - 1

// The ends of a strip's cells have to fit in a word, after a 0.
const max_amounts = 7
type LaterAmounts = u8 where it < max_amounts

const max_commas = 16
type Commas = Int where 0 <= it <= max_commas

// `template` is a blank record. Each line has a place of `length` bytes for its own.
pub type ReadingPlan { template: List<u8>, length: u16, record: RecordType, stages: List<Stage> }

// The steps for one section, which are taken for each occurrence if it's a run.
type Stage { steps: List<Step>, run: Run? }

// Each step starts at the comma after a cell, and reads some commas before any cell of its own.
// An optional amount has a strip of its own, which the rows where it's empty skip.
type Step = commas(Commas) | strip(Strip, is_optional: Bool) | text(Cell) | hex(Cell)
type Cell { commas: Commas, at: u16, size: u16 }

// An amount in a strip. It has `lane` for its sign, and then one for each character of its widest
// form.
type Amount { cell: Cell, picture: Picture, positive: Nibble, negative: Nibble, lane: Size }
  where cell.size == picture.packed_size(), lane + picture.max_cell_size() <= max_strip_size

// The cell `text[start..end]` is an amount in the usual form, and the field at `bytes[at]` has each
// of its digits, and the code for its sign.
spec fn Amount.is_packed(self, text: [u8], start: Int, end: Int, bytes: [u8], at: Int) -> Bool {
  is_negative = @picture.is_signed and text.get(start) == '-'
  from = start + Int(is_negative)
  sign_at = 2 * @cell.size - 1
  @picture.is_usual(text, from, end)
    and nibble_of(bytes, at, sign_at) == (if is_negative { @negative } else { @positive })
    and every position in 0..sign_at {
      nibble_of(bytes, at, position) == @picture.digit_in(text, from, end, sign_at - 1 - position)
    }
}

// How one lane is read.
type Rule {
  // How many commas come before the cell, and how far the lane's character is from the cell's end.
  commas_before: Lane = 0,
  distance: Distance = vector_size,
  // A lane's value is its character less `lowest`, and mustn't be above `highest`.
  lowest: u8 = 0,
  highest: u8 = 0,
  // These spoil the value of a lane that has to get a character, and of one that mustn't.
  if_absent: u8 = 0,
  if_present: u8 = 0,
  // The size of a minus, which is 0 in an unsigned amount.
  minus_size: MinusSize = 0,
  // The sign codes, in their amount's first lane.
  positive: u8 = 0,
  negative: u8 = 0,
}

// The rules of all the lanes, with a vector for each field.
type Rules {
  commas_before: Lanes = [0; vector_size],
  distance: [Distance; vector_size] = [vector_size; vector_size],
  lowest: Vector = [0; vector_size],
  highest: Vector = [0; vector_size],
  if_absent: Vector = [0; vector_size],
  if_present: Vector = [0; vector_size],
  minus_size: [MinusSize; vector_size] = [0; vector_size],
  positive: Vector = [0; vector_size],
  negative: Vector = [0; vector_size],
}

type Strip {
  rules: Rules = Rules {},
  // For each lane, how many amounts come after its own.
  later_amounts: [LaterAmounts; vector_size] = [0; vector_size],
  // For each of the record's bytes from `at` on, the lanes that have its halves.
  high_halves: Lanes = [max_strip_size; vector_size],
  low_halves: Lanes = [max_strip_size; vector_size],
  // A mask of the bytes that it fills.
  filled: u64 = 0,
  at: u16 = 0,
  size: Size = 0,
  amounts: Int where 0 <= it <= max_amounts = 0,
  commas: Size = 0,
  placed: ProofOnly<List<Amount>> = proof_only([]),
}
  claim @placed.size == @amounts, @rules.get(max_strip_size) == Rule {}
  claim every amount in @placed { amount.end() <= @size and amount.has_rules(@rules) }
  claim every i, amount in @placed { amount.is_followed_by(@later_amounts, @amounts - 1 - i) }
  claim every amount in @placed {
    amount.is_placed(amount.cell.at - @at, @high_halves, @low_halves)
  }
  claim every k in 0..vector_size {
    has_bit(@filled, k) == any amount in @placed { amount.has_byte(@at + k) }
  }

// A lane that no amount uses is too far away to get a character.
type Distance = u8 where it <= vector_size

type MinusSize = u8 where it <= 1

const spoiled = 0xff

// Returns none if the type has an amount that's too wide for a strip, or that could look unset once
// it's packed.
pub fn ReadingPlan.new(layout: Layout, record: RecordType) -> ReadingPlan? {
  var stages = List<Stage>()
  for section in sections.of(layout, record) { stages.push(try Stage(section, layout.signs)) }
  ReadingPlan { template: layout.blank_record(record), length: u16(layout.length), record, stages }
}

fn Stage.new(section: Section, signs: SignCodes) -> Stage? {
  var stage = Stage { steps: [], run: section.run }
  for placed in section.cells {
    (field, commas) = (placed.field, stage.skip_commas(placed.commas))
    cell = Cell { commas, at: u16(field.at), size: u16(field.size) }
    match field.kind {
      :text => stage.steps.push(:text(cell))
      :hex => stage.steps.push(:hex(cell))
      :packed(picture) => {
        is_optional = field.optional is not none
        if not stage.add_amount(cell, picture, signs, is_optional) { return none }
      }
    }
  }

  commas = stage.skip_commas(section.commas_after)
  if commas > 0 { stage.steps.push(:commas(commas)) }
  stage
}

// Returns false if no strip can read it.
fn Stage.add_amount(
  edit self,
  cell: Cell,
  picture: Picture,
  signs: SignCodes,
  is_optional: Bool,
) -> Bool {
  can_share = not is_optional
    and @steps.last() is some(:strip(last, false))
    and last.has_room_for(cell, picture)
  if not can_share { @steps.push(:strip(Strip { at: cell.at }, is_optional)) }

  some(:strip(strip, _)) = edit @steps.last() else panic("the last step is a strip")
  if not strip.has_room_for(cell, picture) { return false }
  amount = Amount(cell, picture, signs, strip.size)

  // With the code 0, some values would look unset, and a strip can't give those another code.
  if is_optional and (amount.positive == 0 or amount.negative == 0) { return false }
  strip.add(amount)
  true
}

// Adds steps for as many of the commas as a cell's step can't read, and returns the rest.
fn Stage.skip_commas(edit self, count: Size) -> Commas {
  var left = count
  while left > max_commas {
    @steps.push(:commas(max_commas))
    left -= max_commas
  }

  left
}

fn Strip.has_room_for(self, cell: Cell, picture: Picture) -> Bool {
  @amounts < max_amounts
    and @size + @commas + cell.commas + picture.max_cell_size() <= max_strip_size
    and @at <= cell.at
    and Int(cell.at) + cell.size <= Int(@at) + vector_size
}

fn Amount.new(cell: Cell, picture: Picture, signs: SignCodes, lane: Size) -> Amount {
  claim result.cell == cell, result.picture == picture
  claim if picture.is_signed {
    signs.positive.first() == result.positive and signs.negative.first() == result.negative
  } else {
    signs.unsigned.first() == result.positive
  }

  positive = signs.usual_code(picture, is_negative: false)
  negative = signs.usual_code(picture, is_negative: true)
  Amount { cell, picture, positive, negative, lane }
}

fn Amount.end(self) -> Size { @lane + @picture.max_cell_size() }

fn Amount.rule(self, lane: Int) -> Rule {
  if not @lane <= lane < @end() { return Rule {} }
  (distance, places, is_sign) = (@end() - lane, Int(@picture.places), lane == @lane)
  is_point = places > 0 and distance == places + 1
  is_digit = not is_point and distance < @picture.distance_of(@picture.digits)
  Rule {
    commas_before: u8(@cell.commas),
    distance: u8(distance),
    lowest: if is_point { '.' } else { '0' },
    highest: if is_digit { 9 } else { 0 },
    if_absent: if distance <= @picture.distance_of(@picture.places) { spoiled } else { 0 },
    if_present: if is_sign { spoiled } else { 0 },
    minus_size: u8(@picture.is_signed),
    positive: if is_sign { @positive } else { 0 },
    negative: if is_sign { @negative } else { 0 },
  }
}

// The lane that has the field's nibble at `position`.
fn Amount.lane_of(self, position: Size) -> Lane {
  digit = 2 * Int(@cell.size) - 2 - position
  if digit < 0 { return u8(@lane) }
  if digit < @picture.digits {
    u8(@end() - @picture.distance_of(u16(digit)))
  } else {
    max_strip_size
  }
}

inline fn Rules.get(self, lane: masks.Lane64) -> Rule {
  Rule {
    commas_before: @commas_before[lane],
    distance: @distance[lane],
    lowest: @lowest[lane],
    highest: @highest[lane],
    if_absent: @if_absent[lane],
    if_present: @if_present[lane],
    minus_size: @minus_size[lane],
    positive: @positive[lane],
    negative: @negative[lane],
  }
}

fn Rules.set(edit self, lane: masks.Lane64, rule: Rule) {
  claim every k in 0..vector_size {
    @get(k) == if k == lane { rule } else { (old self).get(k) }
  }

  @commas_before[lane] = rule.commas_before
  @distance[lane] = rule.distance
  @lowest[lane] = rule.lowest
  @highest[lane] = rule.highest
  @if_absent[lane] = rule.if_absent
  @if_present[lane] = rule.if_present
  @minus_size[lane] = rule.minus_size
  @positive[lane] = rule.positive
  @negative[lane] = rule.negative
}

fn Rules.add(edit self, amount: Amount) {
  claim every k in 0..vector_size {
    @get(k) == if amount.lane <= k < amount.end() { amount.rule(k) } else { (old self).get(k) }
  }

  for lane in amount.lane..amount.end() {
    invariant every k in 0..vector_size {
      @get(k) == if amount.lane <= k < lane { amount.rule(k) } else { (old self).get(k) }
    }

    @set(lane, amount.rule(lane))
  }
}

fn Amount.follow(self, edit later_amounts: [LaterAmounts; vector_size]) {
  claim every k in 0..@lane { later_amounts[k] == (old later_amounts)[k] + 1 }
  claim @is_followed_by(later_amounts, 0)

  for lane in 0..@end() {
    later_amounts[lane] = if lane < @lane { later_amounts[lane] + 1 } else { 0 }
  }
}

// The amount's field starts at the strip's byte `first`.
fn Amount.place(self, first: Size, edit high_halves: Lanes, edit low_halves: Lanes) {
  claim @is_placed(first, high_halves, low_halves)
  claim every k in 0..vector_size {
    first <= k < first + @cell.size
      or (high_halves[k] == (old high_halves)[k] and low_halves[k] == (old low_halves)[k])
  }

  for at in 0..Int(@cell.size) {
    high_halves[first + at] = @lane_of(2 * at)
    low_halves[first + at] = @lane_of(2 * at + 1)
  }
}

// Adds `size` bytes from `first` on to a mask.
fn with_bytes(filled: u64, first: Size, size: Size) -> u64 {
  require first < vector_size, first + size <= vector_size
  claim every k in first..first + size { not has_bit(filled, k) }
  claim every k in 0..vector_size {
    has_bit(result, k) == (has_bit(filled, k) or first <= k < first + size)
  }

  added = first_lanes(size) <<% first
  if filled & added != 0 { panic("fields don't overlap") }
  filled | added
}

fn Strip.add(edit self, amount: Amount) {
  require amount.lane == @size
  claim @placed == old @placed + [amount]

  first = Int(amount.cell.at - @at)
  @filled = with_bytes(@filled, first, amount.cell.size)
  amount.place(first, edit @high_halves, edit @low_halves)
  @rules.add(amount)
  amount.follow(edit @later_amounts)
  @size = amount.end()
  @amounts += 1
  @commas += amount.cell.commas
  @placed = proof_only(@placed + [amount])
}

// A bundle's lines. Each has a comma in place of its ending, and `text` has slack.
pub data Lines { text: [u8], ends: [Size] }

pub type Cursors {
  // How far each line has been read, which is never past its end.
  pub at: [Size; bundle_size] = [0; bundle_size],
  // The strip's cells in each line. From its lowest byte up, a word says where the last cell ends,
  // then where those before it do, and then has a 0. Those count from where the strip starts.
  cell_ends: [u64; bundle_size] = [0; bundle_size],
  // The size of each line's record, if its type has a count.
  sizes: [Size; bundle_size] = [0; bundle_size],
}

pub fn Cursors.new() -> Cursors { Cursors {} }

// Fills the members' records, and removes the members that it gives up on. `records` needs slack.
pub fn ReadingPlan.read(
  self,
  lines: Lines,
  edit cursors: Cursors,
  edit members: Members,
  edit records: [u8],
  page: CodePage,
) {
  if @record.repeat is some(repeat) { @guess_sizes(repeat, lines, edit cursors, edit members) }

  for member in members.all() {
    size = if @record.repeat is none { @template.size } else { cursors.sizes[member] }
    records.chunk(member, @length)[..size].copy_from(@template[..size])
  }

  for stage in @stages {
    if stage.run is some(run) {
      stage.read_run(run, lines, edit cursors, edit members, edit records, @length, page)
    } else {
      stage.read(lines, edit cursors, edit members, edit records, @length, page)
    }
  }

  members.retain(member => cursors.at[member] == lines.ends[member])
  if @record.repeat is some(repeat) { @confirm_sizes(repeat, cursors, edit members, edit records) }
}

// A count's column may come after those of its occurrences, so it's looked up ahead.
simd fn ReadingPlan.guess_sizes(
  self,
  repeat: Repeat,
  lines: Lines,
  edit cursors: Cursors,
  edit members: Members,
) {
  members.retain(member => {
    var count = 0
    var at = lines.find_cell(member, cursors.at[member], repeat.count.column - type_column)
      else return false
    while lines.text[at].is_digit() {
      count = 10 * count + (lines.text[at] - '0')
      if count > repeat.most { return false }
      at += 1
    }

    cursors.sizes[member] = @record.size + count * repeat.size
    true
  })
}

// Keeps the records whose packed count calls for the size that was guessed, and gives them
// prefixes.
fn ReadingPlan.confirm_sizes(
  self,
  repeat: Repeat,
  cursors: Cursors,
  edit members: Members,
  edit records: [u8],
) {
  members.retain(member => {
    edit record = records.chunk(member, @length)[..cursors.sizes[member]]
    prefixes.write(edit record)
    repeat.read_count(record, 0) is some(count) and @record.size_with(count) == record.size
  })
}

fn Stage.read_run(
  self,
  run: Run,
  lines: Lines,
  edit cursors: Cursors,
  edit members: Members,
  edit records: [u8],
  length: u16,
  page: CodePage,
) {
  var left = replace(edit members, Members())
  for index in 0..run.occurrences {
    at = run.start_of(index)
    ended = left.remove_where(member => cursors.sizes[member] <= at)
    read_empty_cells(run.commas_from(index), lines, edit cursors, ended.all(), edit members)
    if left.all().is_empty() { return }
    @read(lines, edit cursors, edit left, edit records[at..], length, page)
  }

  for member in left.all() { members.add(member) }
}

// Adds to `read` each of the members that has `count` commas next.
simd fn read_empty_cells(
  count: Size,
  lines: Lines,
  edit cursors: Cursors,
  members: [Member],
  edit read: Members,
) {
  for member in members {
    (from, to) = (cursors.at[member], cursors.at[member] + count)
    if to > lines.ends[member] { continue }
    var others: u64 = 0
    for at in from..to by vector_size {
      text = load(lines.text, at)
      others |= masks.bitmask_x64(k => text[k] != ',') & first_lanes(to - at)
    }

    cursors.at[member] = to
    if others == 0 { read.add(member) }
  }
}

fn Stage.read(
  self,
  lines: Lines,
  edit cursors: Cursors,
  edit members: Members,
  edit records: [u8],
  length: u16,
  page: CodePage,
) {
  for step in @steps {
    match step {
      :commas(count) => read_commas(count, lines, edit cursors, edit members)
      :strip(strip, is_optional) => {
        // The template has blanks for the fields that are unset.
        unset = if is_optional {
          take_empty_cells(strip.commas, lines, edit cursors, edit members)
        } else {
          Members()
        }

        strip.find_cells(lines, edit cursors, edit members)
        strip.read(lines.text, cursors, edit members, edit records, length)
        for member in unset.all() { members.add(member) }
      }
      :text(cell) => cell.read_text(lines, edit cursors, edit members, edit records, length, page)
      :hex(cell) => cell.read_hex(lines, edit cursors, edit members, edit records, length)
    }
  }
}

// Returns where the cell starts that comes `count` cells after the one that ends at `from`.
inline fn Lines.find_cell(self, member: Member, from: Size, count: Size) -> Size? {
  var unseen = count, in_quotes: u64 = 0
  for at in from..@ends[member] by vector_size {
    text = load(@text, at)
    in_quotes = quoted_lanes(masks.bitmask_x64(k => text[k] == '"') ^ (in_quotes >> 63))
    var commas =
      masks.bitmask_x64(k => text[k] == ',') & ~in_quotes & first_lanes(@ends[member] - at)
    if unseen <= commas.count_ones() {
      for _ in 1..unseen { commas = masks.clear_first_set_bit(commas) }
      return at + masks.first_set_bit(commas) + 1
    }

    unseen -= commas.count_ones()
  }

  none
}

// The lanes that have an odd count of quotes up to them.
inline fn quoted_lanes(quotes: u64) -> u64 {
  var odd = quotes
  for step in 0..6 { odd ^= odd <<% (1 << step) }
  odd
}

// Returns where the cell after `count` commas starts.
inline fn Lines.after_commas(self, member: Member, at: Size, count: Commas) -> Size? {
  next = @text[at..at + max_commas]
  found = (~masks.bitmask_x16(k => next[k] == ',')).trailing_zeros()
  if found >= count and at + count <= @ends[member] { at + count } else { none }
}

simd fn read_commas(count: Commas, lines: Lines, edit cursors: Cursors, edit members: Members) {
  members.retain(member => {
    cursors.at[member] = lines.after_commas(member, cursors.at[member], count) else return false
    true
  })
}

// Removes and returns the members that have an empty cell after `count` commas, and reads those.
simd fn take_empty_cells(
  count: Commas,
  lines: Lines,
  edit cursors: Cursors,
  edit members: Members,
) -> Members {
  empty = members.remove_where(
    member => lines.after_commas(member, cursors.at[member], count) is some(from)
      and lines.text[from] == ','
  )

  for member in empty.all() { cursors.at[member] += count }
  empty
}

simd fn Strip.find_cells(self, lines: Lines, edit cursors: Cursors, edit members: Members) {
  members.retain(member => {
    text = load(lines.text, cursors.at[member])
    commas = masks.bitmask_x64(k => text[k] == ',')

    // A strip's amount is never empty, so each ends at the first of a run of commas.
    var unseen = commas & ~((commas <<% 1) | 1), ends: u64 = 0, wanted = first_lanes(@amounts)
    while wanted != 0 {
      ends = (ends <<% 8) | u64(masks.first_set_bit(unseen))
      unseen = masks.clear_first_set_bit(unseen)
      wanted = masks.clear_first_set_bit(wanted)
    }

    size = Int(ends & 0xff)
    if size >= vector_size or cursors.at[member] + size > lines.ends[member] { return false }
    cursors.at[member] += size
    cursors.cell_ends[member] = ends

    // If a run is too long, `read` finds a comma among the digits. So the count is enough to show
    // that none is too short.
    (commas & first_lanes(size)).count_ones() == @commas
  })
}

simd fn Strip.read(
  self,
  lines: [u8],
  cursors: Cursors,
  edit members: Members,
  edit records: [u8],
  length: u16,
) {
  members.retain(member => {
    ends = cursors.cell_ends[member].le_bytes()
    text = load(lines, cursors.at[member] - ends[0])
    @pack(text, ends, edit records, Int(member) * length)
  })
}

// Packs one row's amounts into the record at `records[start]`, or returns false. `ends` says where
// their cells end in `text`, from the last to the first.
inline fn Strip.pack(self, text: Vector, ends: [u8; 8], edit records: [u8], start: Size) -> Bool {
  claim if result {
    every i, amount in @placed {
      amount.is_packed(
        text,
        @cell_end(ends, i - 1) + amount.cell.commas,
        @cell_end(ends, i),
        records,
        start + amount.cell.at,
      )
    }
  }

  // No other field or record is touched.
  claim every at in 0..records.size {
    records[at] == (old records)[at]
      or (result and any amount in @placed { amount.has_byte(at - start) })
  }

  (values, signs) = @line_up(text, ends)
  if masks.bitmask_x64(k => values[k] > @rules.highest[k]) != 0 { return false }
  bytes = @join_halves(values, signs)
  store_lanes(edit records, start + @at, bytes, @filled)
  prove every i, amount in @placed {
    amount.is_packed(
      text,
      @cell_end(ends, i - 1) + amount.cell.commas,
      @cell_end(ends, i),
      records,
      start + amount.cell.at,
    )
  } by {
    amount_is_packed(self, i, text, ends, values, signs, bytes, records, start)
  }

  true
}

// Where the cell of amount `index` ends. For -1, that's where the strip's first comma is.
spec fn Strip.cell_end(self, ends: [u8; 8], index: Int) -> Lane {
  (ends.get(@amounts - 1 - index) else 0) & 63
}

// Returns each lane's value, and its sign code.
inline fn Strip.line_up(self, text: Vector, ends: [u8; 8]) -> (Vector, Vector) {
  claim @is_lined_up(text, ends, result.0, result.1, vector_size)

  var values: Vector = [0; vector_size], signs: Vector = [0; vector_size]
  for k in 0..vector_size {
    later = @later_amounts[k]
    (values[k], signs[k]) = @rules.get(k).read(text, ends[later + 1] & 63, ends[later] & 63)
  }

  (values, signs)
}

// The cell's commas start at `text[after]`.
inline fn Rule.read(self, text: Vector, after: Lane, end: Lane) -> (u8, u8) {
  start = after + @commas_before
  minus_size = if text[Int(start & 63)] == '-' { @minus_size } else { 0 }
  is_present = start + minus_size + @distance <= end

  // Subtracting wraps, so that a character below the lowest is above the highest too.
  value = (text[Int((end -% @distance) & 63)] -% @lowest) | @if_present
  (if is_present { value } else { @if_absent }, if minus_size == 0 { @positive } else { @negative })
}

inline fn Strip.join_halves(self, values: Vector, signs: Vector) -> Vector {
  claim @is_joined(values, signs, result)

  var halves: Vector = [0; vector_size], bytes: Vector = [0; vector_size]
  for k in 0..vector_size { halves[k] = values[k] | signs[k] }
  for k in 0..vector_size {
    bytes[k] = (halves[@high_halves[k]] <<% 4) | halves[@low_halves[k]]
  }

  bytes
}

simd fn Cell.read_text(
  self,
  lines: Lines,
  edit cursors: Cursors,
  edit members: Members,
  edit records: [u8],
  length: u16,
  page: CodePage,
) {
  // Long and unusual text is left for a second loop, so that the first makes no calls.
  var left = Members()
  longest = min(Int(@size), vector_size - 1)
  members.retain(member => {
    from = lines.after_commas(member, cursors.at[member], @commas) else return false
    text = load(lines.text, from)
    bytes = page.encode_plain(text)
    size = masks.first_set_bit(masks.bitmask_x64(k => text[k] == ','))
    if size > longest or masks.first_set_bit(masks.bitmask_x64(k => bytes[k] == 0)) < size {
      cursors.at[member] = from
      left.add(member)
      return false
    }

    store_lanes(edit records, Int(member) * length + @at, bytes, first_lanes(size))
    cursors.at[member] = from + size
    true
  })

  for member in left.all() {
    (cell, end) = cells.first(lines.text, cursors.at[member], lines.ends[member]) else continue
    edit field = records[Int(member) * length + @at..][..@size]
    page.read_cell(lines.text[cell.from..cell.to], edit field) catch _ { continue }
    cursors.at[member] = end
    members.add(member)
  }
}

fn Cell.read_hex(
  self,
  lines: Lines,
  edit cursors: Cursors,
  edit members: Members,
  edit records: [u8],
  length: u16,
) {
  members.retain(member => {
    from = lines.after_commas(member, cursors.at[member], @commas) else return false
    end = from + 2 * Int(@size)
    cursors.at[member] = end
    end <= lines.ends[member]
      and nibbles.from_hex(
        lines.text[from..end],
        edit records[Int(member) * length + @at..][..@size],
      )
  })
}
