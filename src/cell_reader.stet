// Packs a row in any form, cell by cell, or says what's wrong with it. That's slower than
// src/usual_rows.stet, which only takes rows as `unpack` writes them.
import ./amounts { AmountFault }
import ./batches { Fault, Reason }
import ./buffers { slack }
import ./cells { Span }
import ./code_page { TextFault }
import ./layout { Field, Layout, RecordType, Repeat, fixed_columns, type_column }
import ./lookup { Lookup }
import ./nibbles
import ./optionals { Optional }
import ./prefixes

pub type CellReader { layout: Layout, names: Lookup, plans: List<RecordPlan> }

// `template` has the type code, blanks in the filler and zeros elsewhere, up to a whole block.
// Both it and `fields` have every occurrence.
type RecordPlan { template: List<u8>, fields: List<Field>, unused_columns: List<Size> }

// Buffers that each row uses in turn.
pub type RowScratch { cells: List<Span>, spread: List<u8>, pub readonly record: List<u8> }

type BadHex {}
type LooksUnset {}

pub fn CellReader.new(layout: Layout) -> CellReader {
  plans = layout.types.map(record => RecordPlan(layout, record))
  CellReader { layout, names: layout.type_names(), plans }
}

fn RecordPlan.new(layout: Layout, record: RecordType) -> RecordPlan {
  var template = layout.blank_record(record)
  fields = record.all_fields()
  for field in fields { template[field.at..field.at + field.size].fill(0) }
  template.grow_to(template.size.round_up(nibbles.block_size), 0)

  used = Set.of(fields.map(field => field.column))
  var unused_columns = List<Size>()
  for column in fixed_columns.size..layout.columns.size {
    if not used.has(column) { unused_columns.push(column) }
  }

  RecordPlan { template, fields, unused_columns }
}

pub fn CellReader.new_scratch(self) -> RowScratch {
  padded_length = @layout.length.round_up(nibbles.block_size)
  RowScratch {
    cells: [],
    spread: List.filled(2 * padded_length + slack, 0),
    record: List.filled(padded_length, 0),
  }
}

// Fills the start of `scratch.record`, and returns the index of the record's type, and its size.
pub simd fn CellReader.pack_row(
  self,
  text: [u8],
  line: Span,
  edit scratch: RowScratch,
) -> (Size, Size) {
  if not cells.split(text, line.from, line.to, edit scratch.cells) {
    fail Fault { reason: :bad_row, detail: "a quote is out of place" }
  }

  type_index = @check_row(text, scratch.cells)
  (record, plan) = (@layout.types[type_index], @plans[type_index])
  var size = record.size, used = record.fields.size
  if record.repeat is some(repeat) {
    count = @read_count(repeat, plan.template, text, edit scratch)
    size = record.size_with(count)
    used += count * repeat.fields.size
    check_beyond_count(plan.fields[used..], scratch.cells)
  }

  @pack_fields(plan.fields[..used], plan.template, size, text, edit scratch)
  if record.repeat is not none { prefixes.write(edit scratch.record[..size]) }
  (type_index, size)
}

fn CellReader.read_count(
  self,
  repeat: Repeat,
  template: [u8],
  text: [u8],
  edit scratch: RowScratch,
) -> Size {
  field = repeat.count
  @pack_fields([field], template, field.at + field.size, text, edit scratch) catch fault {
    // A count that's too large is a bad one, even if its picture can't hold it either.
    cell = scratch.cells[field.column]
    is_bad =
      fault.reason is :does_not_fit and is_whole_and_above(text[cell.from..cell.to], repeat.most)
    fail if is_bad { batches.bad_count(repeat) } else { fault }
  }

  repeat.read_count(scratch.record, 0) else fail batches.bad_count(repeat)
}

// `number` is a cell such as +012.00, of any length.
fn is_whole_and_above(number: [u8], most: u16) -> Bool {
  (whole, fraction) = number.cut('.')
  if whole.starts_with("-") or (fraction else []).any(digit => digit != '0') { return false }
  whole.to_int() is not some(value) or value > most
}

fn check_beyond_count(fields: [Field], row: [Span]) {
  for field in fields {
    if row[field.column].from != row[field.column].to {
      fail Fault { reason: :bad_row, field: field.name, detail: "it's beyond the record's count" }
    }
  }
}

// Fills the first `size` bytes of `scratch.record`, which have these fields.
inline fn CellReader.pack_fields(
  self,
  fields: [Field],
  template: [u8],
  size: Size,
  text: [u8],
  edit scratch: RowScratch,
) {
  padded_size = size.round_up(nibbles.block_size)
  edit record = scratch.record[..padded_size]
  edit spread = scratch.spread[..2 * padded_size + slack]
  record.copy_from(template[..padded_size])
  spread.fill('0')
  for field in fields {
    @read_cell(field, text, scratch.cells[field.column], edit spread, edit record) catch e {
      check_digits(fields, spread)  // An earlier field's fault comes first.
      (reason, detail) = match e {
        AmountFault(fault) => explain_amount(fault)
        TextFault(fault) => explain_text(fault)
        BadHex(_) => (Reason.bad_digit, "it isn't two hex digits for each byte")
        LooksUnset(_) => (Reason.does_not_fit, "with the sign code 0 it would be read as unset")
      }

      fail Fault { reason, field: field.name, detail }
    }
  }

  if not nibbles.repack(spread[..2 * record.size], edit record) {
    check_digits(fields, spread)
    panic("repack only refuses what isn't a digit")
  }
}

// Returns the index of the row's type, if it has the cells of one.
inline fn CellReader.check_row(self, text: [u8], row: [Span]) -> Size {
  if row.size != @layout.columns.size {
    detail = "it has {row.size.with_noun("cell", "cells")} and not {@layout.columns.size}"
    fail Fault { reason: :bad_row, detail }
  }

  name = row[type_column]
  type_index = @names.find(text, name.from, name.to - name.from)
    else fail Fault { reason: :unknown_type, detail: "the layout has no record of that name" }

  for column in @plans[type_index].unused_columns {
    if row[column].from != row[column].to {
      field = @layout.columns[column]
      fail Fault { reason: :bad_row, field, detail: "this type of record has no such field" }
    }
  }

  type_index
}

// Puts an amount's digits in `spread`, and anything else straight in the record.
inline fn CellReader.read_cell(
  self,
  field: Field,
  text: [u8],
  cell: Span,
  edit spread: [u8],
  edit record: [u8],
) {
  end = field.at + field.size
  if cell.from == cell.to and field.optional is some(optional) {
    record[field.at..end].fill(optional.blank)
    return
  }

  match field.kind {
    :text => @layout.page.read_cell(text[cell.from..cell.to], edit record[field.at..end])
    :hex => if not nibbles.from_hex(text[cell.from..cell.to], edit record[field.at..end]) {
      fail BadHex {}
    }
    :packed(picture) => {
      is_negative = picture.read_cell(text, cell.from, cell.to, edit spread, field.sign_at())
      signs = @layout.signs
      record[end - 1] = signs.usual_code(picture, is_negative)
      if record[end - 1] == 0
          and field.optional is some(optional)
          and looks_unset(optional, spread) {
        record[end - 1] = signs.other_than_zero(picture, is_negative) else fail LooksUnset {}
      }
    }
  }
}

// Whether the field would be unset, if it had these digits and the sign code 0.
fn looks_unset(optional: Optional, spread: [u8]) -> Bool {
  var bytes = List.filled(optional.size, u8(0))
  nibbles.from_hex(spread[2 * optional.at..][..2 * optional.size], edit bytes)
    and Optional { ..optional, at: 0 }.is_unset(bytes, 0)
}

// Blames the first field that has put anything but digits in `spread`.
fn check_digits(fields: [Field], spread: [u8]) {
  nibble_at = spread.find_where(character => not character.is_digit()) else return
  field = fields.last_where(field => field.at <= nibble_at / 2) else panic("only fields are spread")
  (reason, detail) = explain_amount(:not_a_number)
  fail Fault { reason, field: field.name, detail }
}

table explain_amount(fault: AmountFault) -> (Reason, Str) {
  :not_a_number => (:bad_digit, "it isn't a number such as -12.34")
  :too_large    => (:does_not_fit, "it has too many digits before the point")
  :too_precise  => (:does_not_fit, "it has too many decimal places")
  :negative     => (:unknown_sign, "an unsigned field can't be negative")
}

table explain_text(fault: TextFault) -> (Reason, Str) {
  :bad_character => (:bad_character, "it has a wrong escape or a character that the encoding lacks")
  :too_long      => (:does_not_fit, "it's longer than its field")
}
