// From rows of CSV to packed records. Most rows are packed by src/usual_rows.stet, and the ones
// that it gives up on go to src/cell_reader.stet.
import masks
import ./batches { Batch, Fault, Outcome, Position }
import ./buffers { slack, vector_size }
import ./bundles { Member, Members, Records, bundle_size }
import ./cell_reader { CellReader, RowScratch }
import ./cells { Span }
import ./code_page { CodePage }
import ./layout { Layout }
import ./line_bounds { LineBounds, are_rising, lines_in, newlines_in }
import ./lookup { Lookup }
import ./places { Places }
import ./totals { Adder }
import ./usual_rows { Cursors, Lines, ReadingPlan }

pub type Packer {
  layout: Layout,
  pub readonly adder: Adder,
  names: Lookup,
  // The quick way to read each type's rows, if there is one.
  plans: List<ReadingPlan?>,
  reader: CellReader,
  // Where each line of a bundle has its record, until the gaps are closed.
  place_starts: List<Size>,
  // Spells out a rejected line, which may not be UTF-8.
  ascii: CodePage,
}

// Buffers that each batch uses in turn. `spare` is lent to its places.
pub type Scratch { bundle: Bundle, row: RowScratch, spare: List<u8> }

// The lines that are being packed, and how far each has got.
type Bundle {
  lines: LineBounds = LineBounds(),
  cursors: Cursors = Cursors(),
  members_by_type: List<Members>,
}

pub fn Packer.new(layout: Layout) -> Packer {
  plans = layout.types.map(record => ReadingPlan(layout, record))
  names = layout.type_names()
  place_starts = List.filled_by(bundle_size, member => Size(member * layout.length))
  (adder, reader) = (Adder(layout), CellReader(layout))
  Packer { layout, adder, names, plans, reader, place_starts, ascii: CodePage(:ascii) }
}

pub fn Packer.new_scratch(self) -> Scratch {
  Scratch {
    bundle: Bundle { members_by_type: List.filled(@plans.size, Members()) },
    row: @reader.new_scratch(),
    spare: [],
  }
}

// Adds the batch's results to `outcome`. The batch is spoiled.
pub fn Packer.convert(self, edit batch: Batch, edit scratch: Scratch, edit outcome: Outcome) {
  // Every line is counted once, even a last one that's cut short, and each that's converted adds a
  // record's worth of bytes.
  claim outcome.count() == old outcome.count() + lines_in(old batch.bytes)
  claim @layout.is_variable
    or outcome.records.size
      == old outcome.records.size + (outcome.converted - old outcome.converted) * @layout.length

  spec input = batch.bytes
  size = batch.bytes.size
  batch.bytes.grow_by(slack, 0)
  edit text = batch.bytes[..]
  var places = Places(@layout, replace(edit outcome.records, []), replace(edit scratch.spare, []))
  most_lines = places.most_lines()
  var number = batch.start.number, from: Size = 0
  loop {
    invariant from <= size <= text.size, from == 0 or input[from - 1] == '\n'
    invariant every at in from..size { text[at] == input[at] }
    invariant outcome.count() == old outcome.count() + newlines_in(input[..from])

    scratch.bundle.lines.find(text, from, size, most_lines)
    count = scratch.bundle.lines.count
    if count == 0 { break }

    proof line_bounds.lines_are_counted(input, text, scratch.bundle.lines.starts, count, size)
    start = Position { number, offset: batch.start.offset }
    places.make_room(count)
    rejects = @pack_bundle(edit text, start, edit scratch, edit places.room(), edit outcome)
    places.keep(count, rejects)
    outcome.converted += count - rejects.size

    number += count
    from = scratch.bundle.lines.starts[count]
  }

  // What's left of "12.34" in a file that was cut off would look like a sound amount.
  if from < size {
    position = Position { number, offset: batch.start.offset + from }
    fault = Fault { reason: :incomplete, detail: "the line has no ending" }
    outcome.reject(position, fault, @ascii.spell(text[from..size - Int(text[size - 1] == '\r')]))
  }

  (outcome.records, scratch.spare) = places.finish()
}

// Puts each line's record in its own place in `out`, and returns the lines that it rejected.
// `start` has the number of the bundle's first line, and the offset of `text`.
fn Packer.pack_bundle(
  self,
  edit text: [u8],
  start: Position,
  edit scratch: Scratch,
  edit out: [u8],
  edit outcome: Outcome,
) -> List<Member> {
  spec count = old scratch.bundle.lines.count
  spec starts = old scratch.bundle.lines.starts
  proved require are_rising(starts, count)
  claim outcome.rejected == old outcome.rejected + result.size, result.size <= count
  claim outcome.converted == old outcome.converted, scratch.bundle.lines.starts == starts
  claim every at in starts[count]..text.size { text[at] == (old text)[at] }

  length = @layout.length
  edit bundle = scratch.bundle
  bundle.lines.end_with_commas(edit text)
  @sort_by_type(edit bundle, text)
  left = @pack_usual_rows(edit bundle, text, edit out)

  var rejects = List<Member>()
  for member in left.all() {
    line = Span { from: bundle.lines.starts[member], to: bundle.lines.ends[member] }
    (type_index, size) = @reader.pack_row(text, line, edit scratch.row) catch fault {
      position = Position { number: start.number + member, offset: start.offset + line.from }
      outcome.reject(position, fault, @ascii.spell(text[line.from..line.to]))
      rejects.push(member)
      continue
    }

    out.chunk(member, length)[..size].copy_from(scratch.row.record[..size])
    bundle.members_by_type[type_index].add(member)
  }

  records = Records { bytes: out, starts: @place_starts }
  for type_index, edit members in bundle.members_by_type {
    if members.all().is_empty() { continue }
    @adder.add(edit outcome.totals, type_index, records, members)
    members.clear()
  }

  rejects
}

// Sorts the lines whose first two cells are plain.
simd fn Packer.sort_by_type(self, edit bundle: Bundle, text: [u8]) {
  for member in 0..bundle.lines.count {
    start = bundle.lines.starts[member]
    block = text[start..start + vector_size]
    marks = masks.bitmask_x64(k => (block[k] == ',') | (block[k] == '"'))
    number_end = masks.first_set_bit(marks)
    name_end = masks.first_set_bit(masks.clear_first_set_bit(marks))
    if name_end >= vector_size or start + name_end > bundle.lines.ends[member] { continue }
    if block[number_end] != ',' { continue }

    type_index = @names.find(text, start + number_end + 1, name_end - number_end - 1) else continue
    bundle.cursors.at[member] = start + name_end
    bundle.members_by_type[type_index].add(u8(member))
  }
}

// Returns the lines that are still to be read, in order.
fn Packer.pack_usual_rows(self, edit bundle: Bundle, text: [u8], edit out: [u8]) -> Members {
  var packed = 0
  lines = Lines { text, ends: bundle.lines.ends }
  for type_index, edit members in bundle.members_by_type {
    if members.all().is_empty() { continue }
    if @plans[type_index] is some(plan) {
      plan.read(lines, edit bundle.cursors, edit members, edit out, @layout.page)
    } else {
      members.clear()
    }

    packed += members.all().size
  }

  var left = Members()
  if packed == bundle.lines.count { return left }

  var is_packed = [false; bundle_size]
  for members in bundle.members_by_type {
    for member in members.all() { is_packed[member] = true }
  }

  for member in 0..bundle.lines.count {
    if not is_packed[member] { left.add(u8(member)) }
  }

  left
}
