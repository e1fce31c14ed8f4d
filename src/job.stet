// Runs a conversion on all cores, and saves its three files.
import cores
import csv
import file_changes { Writer }
import io
import ./batches { Batch, Outcome }
import ./inputs { Lines, Records }
import ./layout { Layout }
import ./pack { Packer }
import ./totals { Adder, Totals }
import ./unpack { Unpacker }

const rejects_name = "rejects.csv"
const totals_name = "totals.csv"

pub data Counts { converted: Size = 0, rejected: Size = 0 }

// What differs between the two directions' files.
type Outputs { folder: Path, records_name: Text, records_header: Text, rejects_header: Text }

fn Outputs.path(self, name: Str) -> Path { "{@folder}/{name}" }

pub fn unpack_file(layout: Layout, take input: io.Reader, folder: Path) -> Counts {
  unpacker = Unpacker(layout)
  outputs = Outputs {
    folder,
    records_name: "records.csv",
    records_header: layout.header(),
    rejects_header: batches.rejects_header("record"),
  }

  source = Records(input, layout.length)
  run(outputs, unpacker.adder, source, Records.next, (take batch) => unpacker.convert(batch))
}

pub data WrongHeader { expected: Text }

pub fn pack_file(layout: Layout, take input: io.Reader, folder: Path) -> Counts {
  // Columns in another order would put amounts in the wrong fields.
  if not (input.read_line() is some(line) and is_header(line, layout)) {
    fail WrongHeader { expected: layout.header().trim_end() }
  }

  packer = Packer(layout)
  outputs = Outputs {
    folder,
    records_name: "records.dat",
    records_header: "",
    rejects_header: batches.rejects_header("line"),
  }

  run(outputs, packer.adder, Lines(input), Lines.next, (take batch) => packer.convert(batch))
}

fn is_header(line: [u8], layout: Layout) -> Bool {
  rows = csv.rows(line.utf8_lossy(), ',') catch _ { return false }
  rows == [layout.columns]
}

fn run<Source: Owned>(
  outputs: Outputs,
  adder: Adder,
  take source: Source,
  next: concurrent fn(edit Source) -> Batch? fails io.Error,
  convert: concurrent fn(take Batch) -> Outcome,
) -> Counts {
  // The totals come last, since they're the sign that a run finished.
  claim before io.save_new(_, _, _) {
    file_changes.save_by_writer(path: outputs.path(rejects_name)) returned _
      and file_changes.save_by_writer(path: outputs.path(outputs.records_name)) returned _
  }

  io.make_folders(outputs.folder)
  _lock = io.lock("{outputs.folder}/")
  for name in [totals_name, rejects_name, outputs.records_name] {
    path = outputs.path(name)
    if io.exists(path) { fail io.error(path, :exists) }
  }

  var counts = Counts {}, report = "", unread: Source? = source
  file_changes.save_by_writer(outputs.path(rejects_name), (edit rejects) => {
    file_changes.save_by_writer(outputs.path(outputs.records_name), (edit records) => {
      records.add(outputs.records_header)
      rejects.add(outputs.rejects_header)
      empty = Sink { records: records.take(), rejects: rejects.take(), totals: adder.zero() }
      input = unread.take() else panic("a save fills its file only once")
      (sink, _) = cores.fold_stream(input, next, :in_order, empty, convert, Sink.add)
      (counts, report) = (sink.counts, adder.report(sink.totals))
      records = take sink.records
      rejects = take sink.rejects
    })
  })

  io.save_new(outputs.path(totals_name), report)
  counts
}

type Sink { records: Writer, rejects: Writer, totals: Totals, counts: Counts = Counts {} }

fn Sink.add(edit self, take outcome: Outcome) {
  @records.add(outcome.records)
  @rejects.add(outcome.rejects)
  @totals.merge(outcome.totals)
  @counts.converted += outcome.converted
  @counts.rejected += outcome.rejected
}
