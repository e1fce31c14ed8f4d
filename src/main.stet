// packdec converts files of packed decimal records to CSV, and back.
import cli
import file_changes
import io
import system
import ./inputs
import ./job { Counts, WrongHeader }
import ./layout_file { LayoutError }
import ./prefixes { BrokenPrefix }

// Converts packed decimal records, and sets aside those that can't be trusted.
type Command =
  | unpack(Operands)  // turn packed records into records.csv, rejects.csv and totals.csv
  | pack(Operands)    // turn a records.csv into records.dat, rejects.csv and totals.csv

data Operands {
  layout: cli.File,       // describes the records
  input: cli.FileOrDash,  // the file to convert, or - for standard input
  folder: cli.File,       // where the results go
}

Command is cli.Cli
Operands is cli.Cli { layout as "LAYOUT", input as "INPUT", folder as "FOLDER" }

const exit_rejects = 1
const exit_failed = 2

// No file is ever replaced. There's just one way to save one, which needs its name to be free at
// the moment that the file gets it.
claim before file_changes.with_uncommitted_file_in(_, _, options, _) {
  options.overwrite is :nothing
}

// These are the only ways that the program uses files. Each save goes through an open folder.
claim never uses files except [
  files.read,
  io.Folder.open_or_create,
  io.Folder.lock,
  file_changes.with_uncommitted_file_in,
  file_changes.PendingFile.commit,
  Disk.write_at,
  Disk.sync,
]

// That list says how, and this says where: only in `job.run`, whose claims say in what order.
claim never uses files except [files.read, job.run]

fn convert(command: Command) -> Counts {
  operands = match command {
    :unpack(named) | :pack(named) => named
  }

  layout = layout_file.parse(io.read_text(operands.layout.path()))
  input = inputs.open(operands.input.path())
  match command {
    :unpack(_) => job.unpack_file(layout, input, operands.folder.path())
    :pack(_) => job.pack_file(layout, input, operands.folder.path())
  }
}

fn main() -> u8 {
  command = cli.read<Command>("packdec") catch e { return cli.report(e) }
  Counts { converted, rejected } = convert(command) catch failure {
    message = match failure {
      LayoutError(e) => "line {e.line} of the layout: {e.message}"
      WrongHeader(e) => "the input's first line has to be {e.expected}"
      BrokenPrefix(e) => "the record prefix at offset {e.offset} is broken: it's {e.hex} in hex"
      io.Error(e) => "{e}"
    }

    return io.report(exit_failed, "packdec: {system.unquoted_line(message)}")
  }

  exit_code: u8 = if rejected > 0 { exit_rejects } else { 0 }
  io.write_stdout("{converted} converted, {rejected} rejected\n") catch e {
    return io.report(exit_code, "packdec: the files are saved, but the summary was lost: {e}")
  }

  exit_code
}
