// What goes into a conversion in either direction, and what comes out. Batches don't depend on each
// other, so they can be converted on several cores.
import ./layout { Repeat }
import ./totals { Totals }

// Where a record or a line starts. Numbers count from 1, and offsets are bytes from 0.
pub data Position { number: Size, offset: Size }

// Whole records or lines. Only the input's last one may be cut short.
pub data Batch { start: Position, bytes: List<u8> }

pub type Reason =
  | bad_digit
  | unknown_sign
  | unknown_type
  | bad_count
  | wrong_length
  | incomplete
  | bad_row
  | bad_character
  | does_not_fit

// Why a record can't be trusted. `field` is empty if no one field is to blame. `detail` is written
// unquoted, so it has no commas, quotes or text from the input.
pub data Fault { reason: Reason, field: Text = "", detail: Text }

pub fn bad_count(repeat: Repeat) -> Fault {
  Fault { reason: :bad_count, field: repeat.count.name, detail: "it's above {repeat.most}" }
}

// `records` and `rejects` are the next pieces of those two files.
pub data Outcome {
  records: List<u8> = [],
  rejects: Text = "",
  converted: Size = 0,
  rejected: Size = 0,
  totals: Totals,
}

pub spec fn Outcome.count(self) -> Int { @converted + @rejected }

// What a record adds to the results: a row or a reject, which is written after its number.
pub spec data Line { is_row: Bool, cells: List<u8> }

// The rows or the rejects of some records in a row, the first of which has the number `first`.
pub spec fn listed(lines: [Line], first: Int, is_row: Bool) -> [u8] {
  line = lines.last() else return []
  before = listed(lines[..lines.size - 1], first, is_row)
  if line.is_row == is_row {
    before + signed_decimal(first + lines.size - 1) + line.cells
  } else {
    before
  }
}

pub proof fn lists_join(earlier: [Line], later: [Line], first: Int) {
  decreases later.size
  claim every is_row: Bool {
    listed(earlier + later, first, is_row)
      == listed(earlier, first, is_row) + listed(later, first + earlier.size, is_row)
  }

  if later.size > 0 { lists_join(earlier, later[..later.size - 1], first) }
}

// `unit` is what the input is counted in.
pub fn rejects_header(unit: Str) -> Text { "{unit},offset,reason,field,detail,raw\n" }

pub spec fn reject_cells(offset: Int, fault: Fault, raw_cell: [u8]) -> [u8] {
  ","
    + signed_decimal(offset)
    + ","
    + fault.reason.name
    + ","
    + fault.field
    + ","
    + fault.detail
    + ","
    + raw_cell
    + "\n"
}

// `raw_cell` is the whole record, as a CSV cell.
pub fn Outcome.reject(edit self, position: Position, fault: Fault, raw_cell: Str) {
  claim @rejects
    == old @rejects
      + signed_decimal(position.number)
      + reject_cells(position.offset, fault, raw_cell)
  claim @rejected == old @rejected + 1

  @rejects.add("{position.number},{position.offset},{fault.reason.name},{fault.field},")
  @rejects.add("{fault.detail},{raw_cell}\n")
  @rejected += 1
}
