// Runs a conversion, and saves its three files.
import cores
import csv
import file_changes
import io
import ./batch_sizes
import ./batches { Batch, Outcome }
import ./inputs { Input, Source }
import ./layout { Layout }
import ./outputs { UnsavedFile, Writer }
import ./pack { Packer }
import ./pipeline { Sink }
import ./totals { Adder }
import ./unpack { Unpacker }

const rejects_name = "rejects.csv"
const totals_name = "totals.csv"

pub data Counts { converted: Size = 0, rejected: Size = 0 }

// Where the results go, and what differs between the two commands' files.
type Destination { folder: Path, records_name: Text, records_header: Text, rejects_header: Text }
  where records_name != totals_name

pub fn unpack_file(layout: Layout, take input: Input, folder: Path) -> Counts {
  unpacker = Unpacker(layout)
  destination = Destination {
    folder,
    records_name: "records.csv",
    records_header: layout.header(),
    rejects_header: batches.rejects_header("record"),
  }

  batch_size = batch_sizes.for_unpack(unpacker)
  source = if layout.is_variable {
    inputs.prefixed_records(input, batch_size)
  } else {
    inputs.records(input, layout.length, batch_size)
  }

  run(
    destination,
    unpacker.adder,
    source,
    () => unpacker.new_scratch(),
    (edit batch, edit scratch, edit outcome) => unpacker.convert(
      edit batch,
      edit scratch,
      edit outcome,
    ),
  )
}

pub data WrongHeader { expected: Text }

pub fn pack_file(layout: Layout, take input: Input, folder: Path) -> Counts {
  // Columns in another order would put amounts in the wrong fields.
  if not skip_header(edit input, layout) {
    input.check_unchanged()  // The header may have been cut off since the file was opened.
    fail WrongHeader { expected: layout.header().trim_end() }
  }

  packer = Packer(layout)
  destination = Destination {
    folder,
    records_name: "records.dat",
    records_header: "",
    rejects_header: batches.rejects_header("line"),
  }

  (read_size, scale) = batch_sizes.for_pack(layout)
  source = inputs.lines(input, read_size, scale)
  run(
    destination,
    packer.adder,
    source,
    () => packer.new_scratch(),
    (edit batch, edit scratch, edit outcome) => packer.convert(
      edit batch,
      edit scratch,
      edit outcome,
    ),
  )
}

// Returns false if the first line isn't the layout's header. It stops where the longest way of
// writing that would end, since a packed file may have no line ending at all.
fn skip_header(edit input: Input, layout: Layout) -> Bool {
  quoted = layout.columns.map(column => "\"{column}\"").join(",")
  longest = "\u{feff}{quoted}\r\n".size
  first = input.read_first_line(longest) catch io.Error { reason: :too_large, .. } { none }
  line = first else return false
  rows = csv.rows(line.utf8_lossy(), ',') catch _ { return false }
  rows == [layout.columns]
}

fn run<Scratch: Owned>(
  destination: Destination,
  adder: Adder,
  take source: Source,
  new_scratch: concurrent fn() -> Scratch,
  convert: concurrent fn(edit Batch, edit Scratch, edit Outcome),
) -> Counts {
  // The totals come last, since they're the sign that a run finished.
  claim before outputs.commit(_name: named) {
    named != totals_name
      or (outputs.commit(_name: rejects_name) returned _
        and outputs.commit(_name: destination.records_name) returned _)
  }

  // No file gets its name in any other way, and a run that succeeds has saved them.
  claim never uses file_changes.PendingFile.commit except [outputs.commit]
  claim if succeeds { outputs.commit(_name: totals_name) returned _ }

  // No file gets its name while there's still something to write.
  claim before Disk.write_at(_, _, _) { file_changes.PendingFile.commit never called }

  // A path can lead to another folder each time that it's followed, so that's done just once. The
  // claims in src/main.stet rule out saving a file by its path.
  claim io.Folder.open_or_create.calls.size <= 1

  // A closure can't give away what it captures, so this one takes the source out of an optional.
  var unread: Source? = source
  save_files(destination, files => {
    input = unread.take() else panic("the files are filled only once")
    var sink = Sink { records: Writer(files.records), rejects: Writer(files.rejects) }
    sink.records.add(destination.records_header)
    sink.rejects.add(destination.rejects_header)
    empty = Outcome { totals: adder.zero() }
    outcome = pipeline.run(input, sink, cores.count(), empty, new_scratch, convert)

    var report = Writer(files.totals)
    report.add(adder.report(outcome.totals))
    report.finish()
    Counts { converted: outcome.converted, rejected: outcome.rejected }
  })
}

type UnsavedFiles { records: UnsavedFile, rejects: UnsavedFile, totals: UnsavedFile }

// Once `fill` has finished all three files, the records get their name, then the rejects, and then
// the totals.
fn save_files<E>(destination: Destination, fill: fn(UnsavedFiles) -> Counts fails E) -> Counts {
  folder = io.Folder.open_or_create(destination.folder)
  _lock = folder.lock()

  // Each save would refuse a name that's taken, but only after the work.
  for name in [totals_name, rejects_name, destination.records_name] {
    if folder.exists(name) { fail folder.error(name, :exists) }
  }

  outputs.save(folder, totals_name, totals => {
    outputs.save(folder, rejects_name, rejects => {
      outputs.save(folder, destination.records_name, records => {
        fill(UnsavedFiles { records, rejects, totals })
      })
    })
  })
}
