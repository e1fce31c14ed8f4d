// From rows of CSV to packed records. Most rows are packed by src/usual_rows.stet, and the ones
// that it gives up on go to src/cell_reader.stet.
part proofs/pack

import masks
import ./batches { Batch, Fault, Outcome, Position }
import ./buffers { first_lanes, load, slack, vector_size }
import ./cell_reader { CellReader, RowScratch }
import ./cells { Span }
import ./code_page { CodePage }
import ./bundles { Member, Members, Records, bundle_size }
import ./layout { Layout }
import ./lookup { Lookup }
import ./prefixes
import ./totals { Adder }
import ./usual_rows { Cursors, Lines, ReadingPlan }

// Room is made for a record for every line of a bundle, so a bundle of long records has fewer
// lines. Variable records seldom use all their room, so more of it fits in a cache.
table max_bundle_bytes(is_variable: Bool) -> Size {
  false => 1 << 17
  true  => 2 << 20
}

pub type Packer {
  layout: Layout,
  pub readonly adder: Adder,
  names: Lookup,
  // The quick way to read each type's rows, if there is one.
  plans: List<ReadingPlan?>,
  reader: CellReader,
  // Where each line of a bundle has its record, until the gaps are closed.
  place_starts: List<Size>,
  // Spells out a rejected line, which may not be UTF-8.
  ascii: CodePage,
}

// Fixed records are packed in the outcome itself, and variable ones in `places`.
pub type Scratch { bundle: Bundle, row: RowScratch, places: List<u8> }

// Up to `bundle_size` lines, with where each starts and ends. `starts` also has the next line's,
// and room for those of a whole vector of newlines.
type Bundle {
  count: Int where 0 <= it <= bundle_size = 0,
  starts: [Size; bundle_size + vector_size + 1] = [0; bundle_size + vector_size + 1],
  ends: [Size; bundle_size] = [0; bundle_size],
  cursors: Cursors = Cursors(),
  members_by_type: List<Members>,
}

pub fn Packer.new(layout: Layout) -> Packer {
  plans = layout.types.map(record => ReadingPlan(layout, record))
  names = layout.type_names()
  place_starts = List.filled_by(bundle_size, member => Size(member * layout.length))
  (adder, reader) = (Adder(layout), CellReader(layout))
  Packer { layout, adder, names, plans, reader, place_starts, ascii: CodePage(:ascii) }
}

pub fn Packer.new_scratch(self) -> Scratch {
  Scratch {
    bundle: Bundle { members_by_type: List.filled(@plans.size, Members()) },
    row: @reader.new_scratch(),
    places: [],
  }
}

spec fn newlines_in(text: [u8]) -> Int { text.count(byte => byte == '\n') }

spec fn lines_in(text: [u8]) -> Int {
  newlines_in(text) + Int(text.last() is some(last) and last != '\n')
}

// Adds the batch's results to `outcome`. The batch is spoiled.
pub fn Packer.convert(self, edit batch: Batch, edit scratch: Scratch, edit outcome: Outcome) {
  // Every line is counted once, even a last one that's cut short, and each that's converted adds a
  // record's worth of bytes.
  claim outcome.count() == old outcome.count() + lines_in(old batch.bytes)
  claim @layout.is_variable
    or outcome.records.size
      == old outcome.records.size + (outcome.converted - old outcome.converted) * @layout.length

  spec input = batch.bytes
  size = batch.bytes.size
  length = @layout.length
  batch.bytes.grow_by(slack, 0)
  edit text = batch.bytes[..]
  var written = outcome.records.size, records = replace(edit outcome.records, [])
  most_lines = (max_bundle_bytes(@layout.is_variable) / length).clamp(1, bundle_size)
  var number = batch.start.number, from: Size = 0
  loop {
    invariant from <= size <= text.size, from == 0 or input[from - 1] == '\n'
    invariant every at in from..size { text[at] == input[at] }
    invariant outcome.count() == old outcome.count() + newlines_in(input[..from])

    scratch.bundle.find_lines(text, from, size, most_lines)
    count = scratch.bundle.count
    if count == 0 { break }

    proof lines_are_counted(input, text, scratch.bundle.starts, count, size)
    start = Position { number, offset: batch.start.offset }
    if @layout.is_variable {
      var places = replace(edit scratch.places, [])
      buffers.make_room(edit places, 0, count * length)
      rejects = @pack_bundle(edit text, start, edit scratch, edit places, edit outcome)
      add_prefixed(edit records, places[..count * length], length, rejects)
      outcome.converted += count - rejects.size
      written = records.size
      scratch.places = places
    } else {
      buffers.make_room(edit records, written, count * length)
      rejects = @pack_bundle(edit text, start, edit scratch, edit records[written..], edit outcome)
      close_gaps(edit records[written..written + count * length], length, rejects)
      outcome.converted += count - rejects.size
      written += (count - rejects.size) * length
    }

    number += count
    from = scratch.bundle.starts[count]
  }

  // What's left of "12.34" in a file that was cut off would look like a sound amount.
  if from < size {
    position = Position { number, offset: batch.start.offset + from }
    fault = Fault { reason: :incomplete, detail: "the line has no ending" }
    outcome.reject(position, fault, @ascii.spell(text[from..size - Int(text[size - 1] == '\r')]))
  }

  records.truncate(written)
  outcome.records = records
}

// Puts each line's record in its own place in `out`, and returns the lines that it rejected.
// `start` has the number of the bundle's first line, and the offset of `text`.
fn Packer.pack_bundle(
  self,
  edit text: [u8],
  start: Position,
  edit scratch: Scratch,
  edit out: [u8],
  edit outcome: Outcome,
) -> List<Member> {
  spec count = old scratch.bundle.count
  spec starts = old scratch.bundle.starts
  proved require are_rising(starts, count)
  claim outcome.rejected == old outcome.rejected + result.size, result.size <= count
  claim outcome.converted == old outcome.converted, scratch.bundle.starts == starts
  claim every at in starts[count]..text.size { text[at] == (old text)[at] }

  length = @layout.length
  edit bundle = scratch.bundle
  @sort_by_type(edit bundle, edit text)
  left = @pack_usual_rows(edit bundle, text, edit out)

  var rejects = List<Member>()
  for member in left.all() {
    line = Span { from: bundle.starts[member], to: bundle.ends[member] }
    (type_index, size) = @reader.pack_row(text, line, edit scratch.row) catch fault {
      position = Position { number: start.number + member, offset: start.offset + line.from }
      outcome.reject(position, fault, @ascii.spell(text[line.from..line.to]))
      rejects.push(member)
      continue
    }

    out.chunk(member, length)[..size].copy_from(scratch.row.record[..size])
    bundle.members_by_type[type_index].add(member)
  }

  records = Records { bytes: out, starts: @place_starts }
  for type_index, edit members in bundle.members_by_type {
    if members.all().is_empty() { continue }
    @adder.add(edit outcome.totals, type_index, records, members)
    members.clear()
  }

  rejects
}

spec fn has_no_newline(text: [u8], from: Int, to: Int) -> Bool {
  0 <= from and to <= text.size and every at in from..to { text[at] != '\n' }
}

// Each of the first `count` starts is followed by one whole line, and then by the next start.
spec fn are_lines(text: [u8], starts: [Size], count: Int) -> Bool {
  0 <= count < starts.size and every i in 0..count {
    starts[i] < starts[i + 1] <= text.size
      and text[starts[i + 1] - 1] == '\n'
      and has_no_newline(text, starts[i], starts[i + 1] - 1)
  }
}

// Finds where up to `most` whole lines of `text[from..to]` start.
simd fn Bundle.find_lines(edit self, text: [u8], from: Size, to: Size, most: Size) {
  require most <= bundle_size
  proved require from <= to <= text.size
  claim @starts[0] == from, @starts[@count] <= to, are_lines(text, @starts, @count)
  claim @count == most or has_no_newline(text, @starts[@count], to)

  var at = from, count = 0
  @starts[0] = from
  while at < to and count < most {
    count = add_starts(edit @starts, count, text, at, to)
    at += vector_size
  }

  @count = min(count, most)
}

// Adds the lines that end in the vector at `text[at]` to the `known` ones, and returns the count.
inline fn add_starts(edit starts: [Size], known: Int, text: [u8], at: Size, to: Size) -> Int {
  proved require at < to <= text.size, are_all_lines(text, starts, known, at)
  claim starts[0] == (old starts)[0], are_all_lines(text, starts, result, min(at + vector_size, to))

  block = load(text, at)
  (in_block, in_text) = (masks.bitmask_x64(k => block[k] == '\n'), first_lanes(to - at))
  var newlines = in_block & in_text, count = known

  spec var seen = at

  // A start is stored even if there's none, since a branch would be hard to predict.
  loop {
    invariant at <= seen <= min(at + vector_size, to), starts[0] == (old starts)[0]
    invariant are_all_lines(text, starts, count, seen)
    invariant every k in 0..64 {
      has_bit(newlines, k) == (seen <= at + k < to and text[at + k] == '\n')
    }

    next = at + masks.first_set_bit(newlines) + 1
    starts[count + 1] = next
    count += Int(newlines != 0)
    spec seen = if newlines != 0 { next } else { seen }
    newlines = masks.clear_first_set_bit(newlines)

    if newlines == 0 { return count }
  }
}

// Puts a comma in place of each line's ending, and sorts the lines whose first two cells are plain.
simd fn Packer.sort_by_type(self, edit bundle: Bundle, edit text: [u8]) {
  proved require are_rising(bundle.starts, bundle.count)
  claim bundle.count == old bundle.count, bundle.starts == old bundle.starts
  claim every at in bundle.starts[bundle.count]..text.size { text[at] == (old text)[at] }

  for member in 0..bundle.count {
    (start, newline) = (bundle.starts[member], bundle.starts[member + 1] - 1)
    end = newline - Int(newline > start and text[newline - 1] == '\r')
    bundle.ends[member] = end
    text[end] = ','
  }

  for member in 0..bundle.count {
    start = bundle.starts[member]
    block = text[start..start + vector_size]
    marks = masks.bitmask_x64(k => (block[k] == ',') | (block[k] == '"'))
    number_end = masks.first_set_bit(marks)
    name_end = masks.first_set_bit(masks.clear_first_set_bit(marks))
    if name_end >= vector_size or start + name_end > bundle.ends[member] { continue }
    if block[number_end] != ',' { continue }

    type_index = @names.find(text, start + number_end + 1, name_end - number_end - 1) else continue
    bundle.cursors.at[member] = start + name_end
    bundle.members_by_type[type_index].add(u8(member))
  }
}

// Returns the lines that are still to be read, in order.
fn Packer.pack_usual_rows(self, edit bundle: Bundle, text: [u8], edit out: [u8]) -> Members {
  var packed = 0
  lines = Lines { text, ends: bundle.ends }
  for type_index, edit members in bundle.members_by_type {
    if members.all().is_empty() { continue }
    if @plans[type_index] is some(plan) {
      plan.read(lines, edit bundle.cursors, edit members, edit out, @layout.page)
    } else {
      members.clear()
    }

    packed += members.all().size
  }

  var left = Members()
  if packed == bundle.count { return left }

  var is_packed = [false; bundle_size]
  for members in bundle.members_by_type {
    for member in members.all() { is_packed[member] = true }
  }

  for member in 0..bundle.count {
    if not is_packed[member] { left.add(u8(member)) }
  }

  left
}

// The records before the byte `end`, but for the rejects.
spec fn without(records: [u8], length: Size, rejects: [Member], end: Int) -> [u8] {
  last = rejects.last() else return records.slice(0, end) else []
  without(records, length, rejects[..rejects.size - 1], last * length)
    + (records.slice(last * length + length, end) else [])
}

// Moves records down, over the places of the rejects.
fn close_gaps(edit records: [u8], length: Size, rejects: [Member]) {
  spec kept = without(old records, length, rejects, old records.size)
  claim kept.is_prefix_of(records), kept.size == records.size - rejects.size * length

  first = rejects.first() else return
  var size = Int(first) * length
  for i, member in rejects {
    spec next = if i < rejects.size { rejects[i] * length } else { records.size }

    invariant size == next - i * length, 0 <= size <= next
    invariant if next <= records.size {
      records[..size] == without(old records, length, rejects[..i], next)
    }

    invariant every at in next..records.size { records[at] == (old records)[at] }

    from = Int(member) * length + length
    to = if i + 1 < rejects.size { rejects[i + 1] * length } else { records.size }
    records.copy_items(from, size, to - from)
    size += to - from
  }
}

// The records in the first `count` places, but for the rejects.
spec fn prefixed_in(places: [u8], length: Size, rejects: [Member], count: Int) -> [u8] {
  decreases max(count, 0)

  if count <= 0 { return [] }
  (before, start) = (prefixed_in(places, length, rejects, count - 1), (count - 1) * length)
  if count <= bundle_size and rejects.has(u8(count - 1)) { return before }
  before + (places.slice(start, start + prefixes.length_at(places, start)) else [])
}

// Adds the record from each place of `length` bytes that isn't a reject's, as far as its prefix
// says.
fn add_prefixed(edit records: List<u8>, places: [u8], length: Size, rejects: [Member]) {
  claim records == old records + prefixed_in(places, length, rejects, places.size / max(length, 1))

  var is_rejected = [false; bundle_size]
  for done, member in rejects {
    invariant every other: Member { is_rejected[other] == rejects[..done].has(other) }

    is_rejected[member] = true
  }

  for member in 0..places.size / length {
    invariant records == old records + prefixed_in(places, length, rejects, member)

    if is_rejected[member] { continue }
    start = member * length
    records.extend(places[start..start + places.load_be16(start)])
  }
}
