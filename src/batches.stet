// What goes into a conversion in either direction, and what comes out. Batches don't depend on each
// other, so they can be converted on several cores.
import ./totals { Totals }

// Where a record or a line starts. Numbers count from 1, and offsets are bytes from 0.
pub data Position { number: Size, offset: Size }

// Whole records or lines. Only the input's last one may be cut short.
pub data Batch { start: Position, bytes: List<u8> }

pub type Reason =
  | bad_digit
  | unknown_sign
  | unknown_type
  | incomplete
  | bad_row
  | bad_character
  | does_not_fit

// Why a record can't be trusted. `field` is empty if no one field is to blame. `detail` is written
// unquoted, so it has no commas, quotes or text from the input.
pub data Fault { reason: Reason, field: Text = "", detail: Text }

// `records` and `rejects` are the next pieces of those two files.
pub data Outcome {
  records: List<u8> = [],
  rejects: Text = "",
  converted: Size = 0,
  rejected: Size = 0,
  totals: Totals,
}

pub spec fn Outcome.count(self) -> Int { @converted + @rejected }

// `unit` is what the input is counted in.
pub fn rejects_header(unit: Str) -> Text { "{unit},offset,reason,field,detail,raw\n" }

// `raw_cell` is the whole record, as a CSV cell.
pub fn Outcome.reject(edit self, position: Position, fault: Fault, raw_cell: Str) {
  @rejects.add("{position.number},{position.offset},{fault.reason.name},{fault.field},")
  @rejects.add("{fault.detail},{raw_cell}\n")
  @rejected += 1
}
