// Cuts an input into batches, so that a file of any size takes little memory.
import io
import ./batches { Batch, Position }
import ./buffers { slack }

// A batch and its output should stay in a core's cache.
const batch_bytes = 1 << 16

// A large file is read straight into each batch. Anything else goes through a reader's buffer.
pub type Input = file(Opened, at: Size) | stream(io.Reader, Opened?)

// A regular file, and how it was when it was opened. It's only read as far as the size it had then.
type Opened { file: io.File, stat: io.Stat }

fn Opened.check_unchanged(self) {
  now = @file.stat()
  if (now.size, now.modified) != (@stat.size, @stat.modified) { fail @file.error(:changed) }
}

// Opens standard input if there's no path.
pub fn open(path: Path?) -> Input {
  file = match path {
    some(named) => io.open(named)
    none => io.open_stdin() else return :stream(io.stdin(), none)
  }

  stat = file.stat()
  if stat.kind is not :file { return :stream(file.into_reader(), none) }
  if stat.size > batch_bytes { return :file(Opened { file, stat }, 0) }

  // A small size may be a wrong one, as in /proc.
  reader = file.reader()
  :stream(reader, Opened { file, stat })
}

// Drops the line's ending, and a byte-order mark.
pub fn Input.read_first_line(edit self) -> List<u8>? {
  match edit self {
    :stream(reader, _) => reader.read_line()
    :file(opened, at) => {
      var reader = opened.file.reader()
      line = reader.read_line()
      at = reader.position()
      line
    }
  }
}

fn Input.position(self) -> Size {
  match self {
    :stream(reader, _) => reader.position()
    :file(_, at) => at
  }
}

// Reads into `bytes[from..wanted]`, and cuts the list off after what it read. That's only short
// at the input's end, where it fails if the file has changed since it was opened.
fn Input.fill(edit self, edit bytes: List<u8>, from: Size, wanted: Size) {
  match edit self {
    :stream(reader, origin) => {
      bytes.truncate(from)
      while bytes.size < wanted and reader.fill(1) > 0 {
        piece = reader.buffered().first_items(wanted - bytes.size)
        bytes.extend(piece)
        reader.skip(piece.size)
      }

      if bytes.size < wanted and origin is some(opened) { opened.check_unchanged() }
    }
    :file(opened, at) => {
      size = min(wanted - from, max(opened.stat.size - at, 0))
      bytes.reserve(max(from + size + slack - bytes.size, 0))
      bytes.grow_to(from + size, 0)
      bytes.truncate(from + size)

      // A file that has shrunk mustn't pass for a shorter one.
      if opened.file.read_at(at, edit bytes[from..]) < size { fail opened.file.error(:busy) }
      at += size
      if bytes.size < wanted { opened.check_unchanged() }
    }
  }
}

// `rest` is the start of a line that the last batch had no room for.
type Unit = record(length: Size) | line(rest: List<u8>)

pub type Source { input: Input, unit: Unit, target_bytes: Size, next_at: Position }

pub fn records(take input: Input, length: Size, target_bytes: Size = batch_bytes) -> Source {
  require length > 0, target_bytes > 0

  next_at = Position { number: 1, offset: 0 }
  Source { input, unit: :record(length), target_bytes: target_bytes.round_up(length), next_at }
}

// The header has already been read.
pub fn lines(take input: Input, target_bytes: Size = batch_bytes) -> Source {
  require target_bytes > 0

  next_at = Position { number: 2, offset: input.position() }
  Source { input, unit: :line([]), target_bytes, next_at }
}

// Puts the next batch in place of the one before. It's empty at the input's end.
pub fn Source.read(edit self, edit batch: Batch) {
  batch.start = @next_at
  match edit @unit {
    :record(length) => {
      @input.fill(edit batch.bytes, 0, @target_bytes)
      @next_at.number += batch.bytes.size.ceil_div(length)
    }
    :line(rest) => {
      @input.fill_whole_lines(edit batch.bytes, edit rest, @target_bytes)
      @next_at.number += count_newlines(batch.bytes)
    }
  }

  @next_at.offset += batch.bytes.size
}

// It reads on until a line ends.
fn Input.fill_whole_lines(
  edit self,
  edit bytes: List<u8>,
  edit rest: List<u8>,
  target_bytes: Size,
) {
  var from = rest.size
  bytes.grow_to(from, 0)
  bytes[..from].copy_from(rest)
  rest.clear()
  loop {
    wanted = from + target_bytes
    @fill(edit bytes, from, wanted)
    if bytes.size < wanted { return }
    if bytes[from..].find_last('\n') is some(newline) {
      rest.extend(bytes[from + newline + 1..])
      bytes.truncate(from + newline + 1)
      return
    }

    from = wanted
  }
}

simd fn count_newlines(bytes: [u8]) -> Size { bytes.count(byte => byte == '\n') }
