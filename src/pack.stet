// From rows of CSV to packed records.
import ./amounts { AmountFault }
import ./batches { Batch, Fault, Outcome, Position, Reason }
import ./buffers { slack }
import ./cells { Span }
import ./code_page { CodePage, TextFault }
import ./groups { Members, Records, group_size }
import ./layout { Field, Layout, RecordType, fixed_columns, type_column }
import ./lookup { Lookup }
import ./nibbles
import ./totals { Adder }

pub type Packer {
  layout: Layout,
  pub readonly adder: Adder,
  names: Lookup,
  plans: List<RecordPlan>,
  // Spells out a rejected line, which may not be UTF-8.
  ascii: CodePage,
}

// `template` has the type code, blanks in the filler and zeros elsewhere, up to a whole block.
type RecordPlan { template: List<u8>, unused_columns: List<Size> }

// Buffers that each row uses in turn.
type Scratch { cells: List<Span>, spread: List<u8> }

type BadHex {}

pub fn Packer.new(layout: Layout) -> Packer {
  plans = layout.types.map(record => RecordPlan(layout, record))
  names = Lookup(layout.types.map(record => copy record.name.bytes))
  Packer { layout, adder: Adder(layout), names, plans, ascii: CodePage(:ascii) }
}

fn RecordPlan.new(layout: Layout, record: RecordType) -> RecordPlan {
  var template = List.filled(layout.length, layout.page.blank)
  template[layout.type_at..layout.type_at + layout.type_size].copy_from(record.code)
  for field in record.fields { template[field.at..field.at + field.size].fill(0) }
  template.grow_to(layout.length.round_up(nibbles.block_size), 0)

  used = Set.of(record.fields.map(field => field.column))
  var unused_columns = List<Size>()
  for column in fixed_columns.size..layout.columns.size {
    if not used.has(column) { unused_columns.push(column) }
  }

  RecordPlan { template, unused_columns }
}

pub simd fn Packer.convert(self, take batch: Batch) -> Outcome {
  size = batch.bytes.size
  var text = take batch.bytes
  text.grow_by(slack, 0)
  padded_length = @layout.length.round_up(nibbles.block_size)
  var scratch = Scratch { cells: [], spread: List.filled(2 * padded_length + slack, u8(0)) }

  var outcome = Outcome { totals: @adder.zero() }, records = List<u8>()
  var type_indexes = List<Size>()
  var number = batch.start.number, from: Size = 0
  while from < size {
    newline = from + text[from..size].find_or_end('\n')
    line = Span { from, to: newline - Int(newline > from and text[newline - 1] == '\r') }
    at = outcome.converted * @layout.length
    buffers.make_room(edit records, at, padded_length)
    {
      // What's left of "12.34" in a file that was cut off would look like a sound amount.
      if newline == size {
        fail Fault { reason: :incomplete, detail: "the line has no ending" }
      }

      type_index = @pack_row(text, line, edit scratch, edit records[at..at + padded_length])
      type_indexes.push(type_index)
      outcome.converted += 1
    } catch fault {
      position = Position { number, offset: batch.start.offset + from }
      outcome.reject(position, fault, @ascii.spell(text[line.from..line.to]))
    }

    number += 1
    from = newline + 1
  }

  for first in 0..type_indexes.size by group_size {
    var members_by_type = List.filled(@plans.size, Members())
    for position, type_index in type_indexes[first..].first_items(group_size) {
      members_by_type[type_index].add(u8(position))
    }

    group = Records { bytes: records[first * @layout.length..], length: u16(@layout.length) }
    for type_index, members in members_by_type {
      @adder.add(edit outcome.totals, type_index, group, members)
    }
  }

  records.truncate(outcome.converted * @layout.length)
  outcome.records = records
  outcome
}

// Fills `record`, and returns the index of its type.
inline fn Packer.pack_row(
  self,
  text: [u8],
  line: Span,
  edit scratch: Scratch,
  edit record: [u8],
) -> Size {
  if not cells.split(text, line.from, line.to, edit scratch.cells) {
    fail Fault { reason: :bad_row, detail: "a quote is out of place" }
  }

  type_index = @check_row(text, scratch.cells)
  fields = @layout.types[type_index].fields
  record.copy_from(@plans[type_index].template)
  scratch.spread.fill('0')
  for field in fields {
    @read_cell(field, text, scratch.cells[field.column], edit scratch.spread, edit record) catch e {
      check_digits(fields, scratch.spread)  // An earlier field's fault comes first.
      (reason, detail) = match e {
        AmountFault(fault) => explain_amount(fault)
        TextFault(fault) => explain_text(fault)
        BadHex(_) => (Reason.bad_digit, "it isn't two hex digits for each byte")
      }

      fail Fault { reason, field: field.name, detail }
    }
  }

  if not nibbles.repack(scratch.spread[..2 * record.size], edit record) {
    check_digits(fields, scratch.spread)
    panic("repack only refuses what isn't a digit")
  }

  type_index
}

// Returns the index of the row's type, if it has the cells of one.
inline fn Packer.check_row(self, text: [u8], row: [Span]) -> Size {
  if row.size != @layout.columns.size {
    detail = "it has {row.size.with_noun("cell", "cells")} and not {@layout.columns.size}"
    fail Fault { reason: :bad_row, detail }
  }

  name = row[type_column]
  type_index = @names.find(text, name.from, name.to - name.from)
    else fail Fault { reason: :unknown_type, detail: "the layout has no record of that name" }

  for column in @plans[type_index].unused_columns {
    if row[column].from != row[column].to {
      field = @layout.columns[column]
      fail Fault { reason: :bad_row, field, detail: "this type of record has no such field" }
    }
  }

  type_index
}

// Puts an amount's digits in `spread`, and anything else straight in the record.
inline fn Packer.read_cell(
  self,
  field: Field,
  text: [u8],
  cell: Span,
  edit spread: [u8],
  edit record: [u8],
) {
  end = field.at + field.size
  match field.kind {
    :text => @layout.page.read_cell(text[cell.from..cell.to], edit record[field.at..end])
    :hex => read_hex(text[cell.from..cell.to], edit record[field.at..end])
    :packed(picture) => {
      is_negative = picture.read_cell(text, cell.from, cell.to, edit spread, field.sign_at())
      signs = @layout.signs
      record[end - 1] = if picture.is_signed {
        [signs.positive[0], signs.negative[0]][Int(is_negative)]
      } else {
        signs.unsigned[0]
      }
    }
  }
}

inline fn read_hex(cell: [u8], edit field: [u8]) {
  if cell.size != 2 * field.size { fail BadHex {} }
  for i in 0..field.size {
    high = cell[2 * i].to_digit(16) else fail BadHex {}
    low = cell[2 * i + 1].to_digit(16) else fail BadHex {}
    field[i] = u8(16 * high + low)
  }
}

// Blames the first field that has put anything but digits in `spread`.
fn check_digits(fields: [Field], spread: [u8]) {
  nibble_at = spread.find_where(character => not character.is_digit()) else return
  field = fields.last_where(field => field.at <= nibble_at / 2) else panic("only fields are spread")
  (reason, detail) = explain_amount(:not_a_number)
  fail Fault { reason, field: field.name, detail }
}

table explain_amount(fault: AmountFault) -> (Reason, Str) {
  :not_a_number => (:bad_digit, "it isn't a number such as -12.34")
  :too_large    => (:does_not_fit, "it has too many digits before the point")
  :too_precise  => (:does_not_fit, "it has too many decimal places")
  :negative     => (:unknown_sign, "an unsigned field can't be negative")
}

table explain_text(fault: TextFault) -> (Reason, Str) {
  :bad_character => (:bad_character, "it has a wrong escape or a character that the encoding lacks")
  :too_long      => (:does_not_fit, "it's longer than its field")
}
