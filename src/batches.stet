// What goes into a conversion in either direction, and what comes out. Batches don't depend on each
// other, so they can be converted on several cores.
import csv
import ./totals { Totals }

// Where a record or a line starts. Numbers count from 1, and offsets are bytes from 0.
pub data Position { number: Size, offset: Size }

// Whole records or lines. Only the input's last one may be cut short.
pub data Batch { start: Position, bytes: List<u8> }

pub type Reason = bad_digit | unknown_sign | unknown_type | incomplete

// Why a record can't be trusted. `field` is empty if no one field is to blame.
pub data Fault { reason: Reason, field: Text = "", detail: Text }

// `records` and `rejects` are the next pieces of those two files.
pub data Outcome {
  records: List<u8> = [],
  rejects: Text = "",
  converted: Size = 0,
  rejected: Size = 0,
  totals: Totals,
}

// `unit` is what the input is counted in.
pub fn rejects_header(unit: Str) -> Text { "{unit},offset,reason,field,detail,raw\n" }

pub fn Outcome.reject(edit self, position: Position, fault: Fault, raw: Str) {
  @rejects.add("{position.number},{position.offset},{fault.reason.name},{fault.field},")
  csv.add_exact_row(edit @rejects, [fault.detail, raw], ',', :lf)
  @rejected += 1
}
