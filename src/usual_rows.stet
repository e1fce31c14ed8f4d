// Packs rows that are in the form that `unpack` writes, by a plan that's worked out once for their
// type. It never says what's wrong with a row. It only gives up on it, and src/pack.stet decides.
//
// Amounts are read in strips. One shuffle lines up several of them at their full widths, where
// they're checked together, and two more put their digits in the record.
import masks
import ./amounts { Picture }
import ./buffers { Lanes, Vector, first_lanes, load, store_lanes, vector_size }
import ./cells
import ./code_page { CodePage }
import ./groups { Member, Members, group_size }
import ./layout { Layout, RecordType, SignCodes, type_column }
import ./nibbles

// A strip's last lane is always 0, and its last comma has to be in the same vector of text.
const max_strip_size = vector_size - 1

// The ends of a strip's cells have to fit in a word, after a 0.
const max_amounts = 7
type LaterAmounts = u8 where it < max_amounts

const max_commas = 16
type Commas = Int where 0 <= it <= max_commas

// `template` has the type code, and blanks elsewhere.
pub type ReadingPlan { template: List<u8>, steps: List<Step> }

// Each step starts at the comma after a cell, and reads some commas before any cell of its own.
type Step = commas(Commas) | strip(Strip) | text(Cell) | hex(Cell)
type Cell { commas: Commas, at: u16, size: u16 }

// Each amount has a lane for its sign, and then one for each character of its widest form.
type Strip {
  // For each lane: how many amounts come after its own, how many commas come before that, and how
  // far the lane's character is from the cell's end.
  later_amounts: [LaterAmounts; vector_size] = [0; vector_size],
  commas_before: Lanes = [0; vector_size],
  distance: [Distance; vector_size] = [vector_size; vector_size],
  // A lane's value is its character less `lowest`, and mustn't be above `highest`.
  lowest: Vector = [0; vector_size],
  highest: Vector = [0; vector_size],
  // These spoil the value of a lane that has to get a character, and of one that mustn't.
  if_absent: Vector = [0; vector_size],
  if_present: Vector = [0; vector_size],
  // The size of a minus, which is 0 in an unsigned amount.
  minus_size: [MinusSize; vector_size] = [0; vector_size],
  // The sign codes, in their amounts' first lanes.
  positive: Vector = [0; vector_size],
  negative: Vector = [0; vector_size],
  // For each of the record's bytes from `at` on, the lanes that have its halves.
  high_halves: Lanes = [max_strip_size; vector_size],
  low_halves: Lanes = [max_strip_size; vector_size],
  // A mask of the bytes that it fills.
  filled: u64 = 0,
  at: u16 = 0,
  size: Size = 0,
  amounts: Int where 0 <= it <= max_amounts = 0,
  commas: Size = 0,
}

// A lane that no amount uses is too far away to get a character.
type Distance = u8 where it <= vector_size

type MinusSize = u8 where it <= 1

const spoiled = 0xff

// Returns none if the type has an amount that's too wide for a strip.
pub fn ReadingPlan.new(layout: Layout, record: RecordType) -> ReadingPlan? {
  var template = List.filled(layout.length, layout.page.blank)
  template[layout.type_at..layout.type_at + layout.type_size].copy_from(record.code)

  var plan = ReadingPlan { template, steps: [] }, column = type_column
  for field in record.fields.sorted_by(field => field.column) {
    commas = plan.skip_commas(field.column - column)
    column = field.column
    cell = Cell { commas, at: u16(field.at), size: u16(field.size) }
    match field.kind {
      :text => plan.steps.push(:text(cell))
      :hex => plan.steps.push(:hex(cell))
      :packed(picture) => {
        if not (plan.steps.last() is some(:strip(last)) and last.has_room_for(cell, picture)) {
          strip = Strip { at: cell.at }
          if not strip.has_room_for(cell, picture) { return none }
          plan.steps.push(:strip(strip))
        }

        if edit plan.steps.last() is some(:strip(strip)) { strip.add(cell, picture, layout.signs) }
      }
    }
  }

  commas = plan.skip_commas(layout.columns.size - 1 - column)
  if commas > 0 { plan.steps.push(:commas(commas)) }
  plan
}

// Adds steps for as many of the commas as a cell's step can't read, and returns the rest.
fn ReadingPlan.skip_commas(edit self, count: Size) -> Commas {
  var left = count
  while left > max_commas {
    @steps.push(:commas(max_commas))
    left -= max_commas
  }

  left
}

fn Strip.has_room_for(self, cell: Cell, picture: Picture) -> Bool {
  @amounts < max_amounts
    and @size + @commas + cell.commas + picture.max_cell_size() <= max_strip_size
    and @at <= cell.at
    and Int(cell.at) + cell.size <= Int(@at) + vector_size
}

fn Strip.add(edit self, cell: Cell, picture: Picture, signs: SignCodes) {
  (sign_lane, end) = (@size, @size + picture.max_cell_size())
  point = end - picture.places - Int(picture.places > 0)
  for lane in 0..sign_lane { @later_amounts[lane] += 1 }
  for lane in sign_lane..end {
    @commas_before[lane] = u8(cell.commas)
    @distance[lane] = u8(end - lane)
    @lowest[lane] = if lane == point { '.' } else { '0' }
    @minus_size[lane] = u8(picture.is_signed)
    if lane >= point - 1 { @if_absent[lane] = spoiled }
  }

  @if_present[sign_lane] = spoiled
  @positive[sign_lane] = if picture.is_signed { signs.positive[0] } else { signs.unsigned[0] }
  if picture.is_signed { @negative[sign_lane] = signs.negative[0] }

  // The nibbles are placed from the last to the first.
  first_byte = Int(cell.at - @at)
  var nibble_at = 2 * (first_byte + cell.size) - 1
  @place(nibble_at, sign_lane)
  for lane in reverse point - (picture.digits - picture.places)..end {
    if lane == point { continue }
    @highest[lane] = 9
    nibble_at -= 1
    @place(nibble_at, lane)
  }

  @filled |= first_lanes(cell.size) << first_byte
  @size = end
  @amounts += 1
  @commas += cell.commas
}

fn Strip.place(edit self, nibble_at: Size, lane: Size) {
  edit halves = if nibble_at % 2 == 0 { @high_halves } else { @low_halves }
  halves[nibble_at / 2] = u8(lane)
}

// A group's lines. Each has a comma in place of its ending, and `text` has slack.
pub data Lines { text: [u8], ends: [Size] }

pub type Cursors {
  // How far each line has been read, which is never past its end.
  pub at: [Size; group_size] = [0; group_size],
  // The strip's cells in each line. From its lowest byte up, a word says where the last cell ends,
  // then where those before it do, and then has a 0. Those count from where the strip starts.
  cell_ends: [u64; group_size] = [0; group_size],
}

pub fn Cursors.new() -> Cursors { Cursors {} }

// Fills the members' records, and removes the members that it gives up on. `records` needs slack.
pub fn ReadingPlan.read(
  self,
  lines: Lines,
  edit cursors: Cursors,
  edit members: Members,
  edit records: [u8],
  page: CodePage,
) {
  length = u16(@template.size)
  for member in members.all() { records.chunk(member, length).copy_from(@template) }
  for step in @steps {
    match step {
      :commas(count) => read_commas(count, lines, edit cursors, edit members)
      :strip(strip) => {
        strip.find_cells(lines, edit cursors, edit members)
        strip.read(lines.text, cursors, edit members, edit records, length)
      }
      :text(cell) => cell.read_text(lines, edit cursors, edit members, edit records, length, page)
      :hex(cell) => cell.read_hex(lines, edit cursors, edit members, edit records, length)
    }
  }

  members.retain(member => cursors.at[member] == lines.ends[member])
}

// Returns where the cell after `count` commas starts.
inline fn Lines.after_commas(self, member: Member, at: Size, count: Commas) -> Size? {
  next = @text[at..at + max_commas]
  found = (~masks.bitmask_x16(k => next[k] == ',')).trailing_zeros()
  if found >= count and at + count <= @ends[member] { at + count } else { none }
}

simd fn read_commas(count: Commas, lines: Lines, edit cursors: Cursors, edit members: Members) {
  members.retain(member => {
    cursors.at[member] = lines.after_commas(member, cursors.at[member], count) else return false
    true
  })
}

simd fn Strip.find_cells(self, lines: Lines, edit cursors: Cursors, edit members: Members) {
  members.retain(member => {
    text = load(lines.text, cursors.at[member])
    commas = masks.bitmask_x64(k => text[k] == ',')

    // An amount is never empty, so each ends at the first of a run of commas.
    var unseen = commas & ~((commas <<% 1) | 1), ends: u64 = 0, wanted = first_lanes(@amounts)
    while wanted != 0 {
      ends = (ends <<% 8) | u64(masks.first_set_bit(unseen))
      unseen = masks.clear_first_set_bit(unseen)
      wanted = masks.clear_first_set_bit(wanted)
    }

    size = Int(ends & 0xff)
    if size >= vector_size or cursors.at[member] + size > lines.ends[member] { return false }
    cursors.at[member] += size
    cursors.cell_ends[member] = ends

    // If a run is too long, `read` finds a comma among the digits. So the count is enough to show
    // that none is too short.
    (commas & first_lanes(size)).count_ones() == @commas
  })
}

simd fn Strip.read(
  self,
  lines: [u8],
  cursors: Cursors,
  edit members: Members,
  edit records: [u8],
  length: u16,
) {
  members.retain(member => {
    ends = cursors.cell_ends[member].le_bytes()
    text = load(lines, cursors.at[member] - ends[0])
    var values: Vector = [0; vector_size], signs: Vector = [0; vector_size]
    for k in 0..vector_size {
      start = (ends[@later_amounts[k] + 1] & 63) + @commas_before[k]
      end = ends[@later_amounts[k]]
      minus_size = if text[Int(start & 63)] == '-' { @minus_size[k] } else { 0 }
      is_present = start + minus_size + @distance[k] <= end

      // Subtracting wraps, so that a character below the lowest is above the highest too.
      value = (text[Int((end -% @distance[k]) & 63)] -% @lowest[k]) | @if_present[k]
      (absent, positive, negative) = (@if_absent[k], @positive[k], @negative[k])
      values[k] = if is_present { value } else { absent }
      signs[k] = if minus_size == 0 { positive } else { negative }
    }

    if masks.bitmask_x64(k => values[k] > @highest[k]) != 0 { return false }
    var halves: Vector = [0; vector_size], bytes: Vector = [0; vector_size]
    for k in 0..vector_size { halves[k] = values[k] | signs[k] }
    for k in 0..vector_size {
      bytes[k] = (halves[@high_halves[k]] <<% 4) | halves[@low_halves[k]]
    }

    store_lanes(edit records, Int(member) * length + @at, bytes, @filled)
    true
  })
}

simd fn Cell.read_text(
  self,
  lines: Lines,
  edit cursors: Cursors,
  edit members: Members,
  edit records: [u8],
  length: u16,
  page: CodePage,
) {
  // Long and unusual text is left for a second loop, so that the first makes no calls.
  var left = Members()
  longest = min(Int(@size), vector_size - 1)
  members.retain(member => {
    from = lines.after_commas(member, cursors.at[member], @commas) else return false
    text = load(lines.text, from)
    bytes = page.encode_plain(text)
    size = masks.first_set_bit(masks.bitmask_x64(k => text[k] == ','))
    if size > longest or masks.first_set_bit(masks.bitmask_x64(k => bytes[k] == 0)) < size {
      cursors.at[member] = from
      left.add(member)
      return false
    }

    store_lanes(edit records, Int(member) * length + @at, bytes, first_lanes(size))
    cursors.at[member] = from + size
    true
  })

  for member in left.all() {
    (cell, end) = cells.first(lines.text, cursors.at[member], lines.ends[member]) else continue
    edit field = records.chunk(member, length)[@at..Int(@at) + @size]
    page.read_cell(lines.text[cell.from..cell.to], edit field) catch _ { continue }
    cursors.at[member] = end
    members.add(member)
  }
}

fn Cell.read_hex(
  self,
  lines: Lines,
  edit cursors: Cursors,
  edit members: Members,
  edit records: [u8],
  length: u16,
) {
  members.retain(member => {
    from = lines.after_commas(member, cursors.at[member], @commas) else return false
    end = from + 2 * Int(@size)
    cursors.at[member] = end
    end <= lines.ends[member]
      and nibbles.from_hex(
        lines.text[from..end],
        edit records.chunk(member, length)[@at..Int(@at) + @size],
      )
  })
}
