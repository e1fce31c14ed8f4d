// Cuts an input into batches, so that a file of any size takes little memory.
import io
import ./batch_sizes { batch_bytes }
import ./batches { Batch, Position }
import ./buffers { slack }
import ./prefixes
import ./scale { Scale }

// A large file is read straight into each batch. Anything else goes through a reader's buffer.
pub type Input = file(Opened, at: Size) | stream(io.Reader, Opened?)

// A regular file, and how it was when it was opened. It's only read as far as the size it had then.
type Opened { file: io.File, stat: io.Stat }

fn Opened.check_unchanged(self) {
  now = @file.stat()
  if (now.size, now.modified) != (@stat.size, @stat.modified) { fail @file.error(:changed) }
}

pub fn Input.check_unchanged(self) {
  if self is :file(opened, _) | :stream(_, some(opened)) { opened.check_unchanged() }
}

// A reader calls a file busy if it has been cut. So a change is looked for before a read is blamed.
fn Input.blame(self, take error: io.Error) -> io.Error {
  @check_unchanged()
  error
}

// Opens standard input if there's no path.
pub fn open(path: Path?) -> Input {
  file = match path {
    some(named) => io.open(named)
    none => io.open_stdin() else return :stream(io.stdin(), none)
  }

  stat = file.stat()
  if stat.kind is not :file { return :stream(file.into_reader(), none) }
  if stat.size > batch_bytes { return :file(Opened { file, stat }, 0) }

  // A small size may be a wrong one, as in /proc.
  reader = file.reader()
  :stream(reader, Opened { file, stat })
}

// Drops the line's ending, and a byte-order mark. Fails with :too_large if they and the line take
// more than `max_bytes`.
pub fn Input.read_first_line(edit self, max_bytes: Size) -> List<u8>? {
  match edit self {
    :stream(reader, _) => reader.read_line(max_bytes) catch e { fail @blame(e) }
    :file(opened, at) => {
      var reader = opened.file.reader()
      line = reader.read_line(max_bytes) catch e { fail @blame(e) }
      at = reader.position()
      line
    }
  }
}

spec fn Input.name(self) -> Str {
  match self {
    :stream(reader, _) => reader.name
    :file(opened, _) => opened.file.name
  }
}

// All the reads so far have agreed with `contents`, and nothing stops the next ones short of its
// end.
spec fn Input.holds(self, contents: [u8]) -> Bool {
  io.holds(@name(), contents) and @reaches(contents.size)
}

spec fn Input.reaches(self, size: Int) -> Bool {
  match self {
    :stream(reader, _) => size <= reader.end
    :file(opened, _) => size == opened.stat.size
  }
}

fn Input.position(self) -> Size {
  match self {
    :stream(reader, _) => reader.position()
    :file(_, at) => at
  }
}

// Reads into `bytes[from..wanted]`, and cuts the list off after what it read. That's only short
// at the input's end, where it fails if the file has changed since it was opened.
fn Input.fill(edit self, edit bytes: List<u8>, from: Size, wanted: Size) {
  proved require from <= bytes.size, from < wanted
  claim @name() == (old self).name(), every size: Int { @reaches(size) == (old self).reaches(size) }
  claim every contents: List<u8> {
    if succeeds and @holds(contents) and (old self).position() <= contents.size {
      is_filled(contents, (old self).position(), @position(), (old bytes)[..from], bytes, wanted)
    }
  }

  match edit self {
    :stream(reader, _) => fill_from_stream(edit reader, edit bytes, from, wanted) catch e {
      fail @blame(e)
    }
    :file(opened, at) => at += opened.fill(at, edit bytes, from, wanted)
  }

  if bytes.size < wanted { @check_unchanged() }
}

spec fn is_filled(
  contents: [u8],
  start: Int,
  end: Int,
  kept: [u8],
  bytes: [u8],
  wanted: Int,
) -> Bool {
  0 <= start <= end <= contents.size
    and bytes == kept + contents[start..end]
    and bytes.size <= wanted
    and (bytes.size == wanted or end == contents.size)
}

fn fill_from_stream(edit reader: io.Reader, edit bytes: List<u8>, from: Size, wanted: Size) {
  spec start = (old reader).position()
  proved require from <= bytes.size, from < wanted
  claim reader.name == old reader.name, reader.end == old reader.end
  claim every contents: List<u8> {
    if succeeds and io.holds(reader.name, contents) and start <= contents.size <= reader.end {
      is_filled(contents, start, reader.position(), (old bytes)[..from], bytes, wanted)
    }
  }

  bytes.truncate(from)
  while bytes.size < wanted and reader.fill(1) > 0 {
    invariant every contents: List<u8> {
      if io.holds(reader.name, contents) and start <= contents.size <= reader.end {
        is_filled(contents, start, reader.position(), (old bytes)[..from], bytes, bytes.size)
      }
    }

    piece = reader.buffered().first_items(wanted - bytes.size)
    bytes.extend(piece)
    reader.skip(piece.size)
  }
}

// Returns how much it read.
fn Opened.fill(self, at: Size, edit bytes: List<u8>, from: Size, wanted: Size) -> Size {
  proved require from <= bytes.size, from < wanted
  claim every contents: List<u8> {
    if succeeds
        and io.holds(@file.name, contents)
        and at <= contents.size
        and contents.size == @stat.size {
      is_filled(contents, at, at + result, (old bytes)[..from], bytes, wanted)
    }
  }

  size = min(wanted - from, max(@stat.size - at, 0))
  bytes.reserve(max(from + size + slack - bytes.size, 0))
  bytes.grow_to(from + size, 0)
  bytes.truncate(from + size)

  // A file that has shrunk mustn't pass for a shorter one.
  if @file.read_at(at, edit bytes[from..]) < size { fail @file.error(:changed) }
  size
}

// `rest` is the start of a record or a line that the last batch had no room for.
type Unit =
  | record(length: Size)
  | prefixed(rest: List<u8>)
  | line(rest: List<u8>)
  | weighed_line(Scale, Backlog)

// What has been read beyond the last batch, which may have whole lines too. Batches have had the
// first `used` bytes, which saves moving the others each time.
type Backlog { bytes: List<u8> = [], used: Size = 0 }

spec fn Backlog.has_left(self, expected: [u8]) -> Bool {
  @used <= @bytes.size and @bytes[@used..] == expected
}

pub type Source { input: Input, unit: Unit, target_bytes: Size, next_at: Position }
  claim @target_bytes > 0,
    @unit is not :record(length) or (length > 0 and @target_bytes % length == 0)

pub fn records(take input: Input, length: Size, target_bytes: Size) -> Source {
  require length > 0, target_bytes > 0

  next_at = Position { number: 1, offset: 0 }
  Source { input, unit: :record(length), target_bytes: target_bytes.round_up(length), next_at }
}

pub fn prefixed_records(take input: Input, target_bytes: Size) -> Source {
  require target_bytes > 0

  Source { input, unit: :prefixed([]), target_bytes, next_at: Position { number: 1, offset: 0 } }
}

// The header has already been read. A scale ends a batch early if its records would be too large.
pub fn lines(take input: Input, target_bytes: Size, scale: Scale? = none) -> Source {
  require target_bytes > 0

  unit: Unit = if scale is some(given) { :weighed_line(given, Backlog {}) } else { :line([]) }
  next_at = Position { number: 2, offset: input.position() }
  Source { input, unit, target_bytes, next_at }
}

// The next batch starts at `next_at`, and what has been read beyond that is in the unit.
spec fn Source.is_in_step(self, contents: [u8]) -> Bool {
  (from, to) = (@next_at.offset, @input.position())
  from <= to <= contents.size and match @unit {
    :record(_) => from == to
    :prefixed(rest) | :line(rest) => rest == contents[from..to]
    :weighed_line(_, backlog) => backlog.has_left(contents[from..to])
  }
}

spec fn Source.is_whole(self, bytes: [u8]) -> Bool {
  match @unit {
    :record(length) => length > 0 and bytes.size > 0 and bytes.size % length == 0
    :prefixed(_) => bytes.size > 0 and prefixes.whole_end(bytes, 0) == bytes.size
    :line(_) | :weighed_line(_, _) => bytes.last() == '\n'
  }
}

spec fn Source.count_in(self, bytes: [u8]) -> Int {
  match @unit {
    :record(length) => bytes.size.ceil_div(max(length, 1))
    :prefixed(_) => prefixes.count_from(bytes, 0)
    :line(_) | :weighed_line(_, _) => bytes.count(byte => byte == '\n')
  }
}

// Puts the next batch in place of the one before. It's empty at the input's end.
pub fn Source.read(edit self, edit batch: Batch) {
  spec start = old @next_at
  claim never uses files except [files.read]
  claim batch.start == start
  claim if succeeds {
    @next_at.offset == start.offset + batch.bytes.size
      and @next_at.number == start.number + @count_in(batch.bytes)
  }

  // A broken prefix never passes for a record that's cut short.
  claim if succeeds and @unit is :prefixed(_) { prefixes.are_unbroken(batch.bytes) }

  // Each batch is the input's next bytes, and only the last one can be empty or cut short.
  claim every contents: List<u8> {
    if succeeds and @input.holds(contents) and (old self).is_in_step(contents) {
      @is_in_step(contents)
        and batch.bytes == contents[start.offset..@next_at.offset]
        and (@is_whole(batch.bytes) or @next_at.offset == contents.size)
    }
  }

  batch.start = @next_at
  match edit @unit {
    :record(length) => {
      @input.fill(edit batch.bytes, 0, @target_bytes)
      @next_at.number += batch.bytes.size.ceil_div(length)
    }
    :prefixed(rest) => {
      count =
        @input.fill_whole_records(edit batch.bytes, edit rest, @target_bytes, batch.start.offset)
      @next_at.number += count
    }
    :line(rest) => {
      @input.fill_whole_lines(edit batch.bytes, edit rest, @target_bytes)
      @next_at.number += count_newlines(batch.bytes)
    }
    :weighed_line(scale, backlog) => {
      @input.fill_weighed_lines(edit batch.bytes, edit backlog, @target_bytes, scale)
      @next_at.number += count_newlines(batch.bytes)
    }
  }

  @next_at.offset += batch.bytes.size
}

// Moves `rest` to the start of `bytes`, and returns its size.
fn start_with(edit bytes: List<u8>, edit rest: List<u8>) -> Size {
  size = rest.size
  bytes.grow_to(size, 0)
  bytes[..size].copy_from(rest)
  rest.clear()
  size
}

// It reads on until a record ends, and returns how many there are. The first is at `offset`.
fn Input.fill_whole_records(
  edit self,
  edit bytes: List<u8>,
  edit rest: List<u8>,
  target_bytes: Size,
  offset: Size,
) -> Size {
  spec start = (old self).position() - old rest.size
  proved require target_bytes > 0
  claim if succeeds {
    result == prefixes.count_from(bytes, 0) and prefixes.are_unbroken(bytes)
  }

  claim every contents: List<u8> {
    if succeeds and @holds(contents) and appears_at(contents, old rest, start) {
      start <= @position() <= contents.size
        and bytes + rest == contents[start..@position()]
        and (0 < bytes.size == prefixes.whole_end(bytes, 0) or start + bytes.size == contents.size)
    }
  }

  var from = start_with(edit bytes, edit rest)
  loop {
    invariant every contents: List<u8> {
      if @holds(contents) and appears_at(contents, old rest, start) {
        start + from == @position() <= contents.size
          and bytes[..from] == contents[start..start + from]
      }
    }

    // Once its length is known, a long record takes just one more read.
    wanted = max(from + target_bytes, prefixes.read(bytes[..from], 0) else 0)
    @fill(edit bytes, from, wanted)
    (count, end) = prefixes.find_whole(bytes, offset)
    if bytes.size < wanted { return count + Int(end < bytes.size) }
    if count > 0 {
      proof prefixes.whole_records_stay(bytes, 0)
      rest.extend(bytes[end..])
      bytes.truncate(end)
      return count
    }

    from = wanted
  }
}

// It reads on until a line ends.
fn Input.fill_whole_lines(
  edit self,
  edit bytes: List<u8>,
  edit rest: List<u8>,
  target_bytes: Size,
) {
  spec start = (old self).position() - old rest.size
  proved require target_bytes > 0
  claim every contents: List<u8> {
    if succeeds and @holds(contents) and appears_at(contents, old rest, start) {
      start <= @position() <= contents.size
        and bytes + rest == contents[start..@position()]
        and (bytes.last() == '\n' or start + bytes.size == contents.size)
    }
  }

  var from = start_with(edit bytes, edit rest)
  loop {
    invariant every contents: List<u8> {
      if @holds(contents) and appears_at(contents, old rest, start) {
        start + from == @position() <= contents.size
          and bytes[..from] == contents[start..start + from]
      }
    }

    wanted = from + target_bytes
    @fill(edit bytes, from, wanted)
    if bytes.size < wanted { return }
    if bytes[from..].find_last('\n') is some(newline) {
      rest.extend(bytes[from + newline + 1..])
      bytes.truncate(from + newline + 1)
      return
    }

    from = wanted
  }
}

// Takes as many whole lines as the scale allows. It only reads once the backlog has none left.
fn Input.fill_weighed_lines(
  edit self,
  edit bytes: List<u8>,
  edit backlog: Backlog,
  target_bytes: Size,
  scale: Scale,
) {
  spec start = (old self).position() - (old backlog.bytes.size - old backlog.used)
  proved require target_bytes > 0
  claim every contents: List<u8> {
    if succeeds
        and @holds(contents)
        and 0 <= start <= (old self).position() <= contents.size
        and (old backlog).has_left(contents[start..(old self).position()]) {
      start + bytes.size <= @position() <= contents.size
        and bytes == contents[start..start + bytes.size]
        and backlog.has_left(contents[start + bytes.size..@position()])
        and (bytes.last() == '\n' or start + bytes.size == contents.size)
    }
  }

  left = backlog.bytes[backlog.used..]
  if left.has('\n') {
    bytes.clear()
    bytes.extend(left[..scale.fit(left)])
    backlog.used += bytes.size
    return
  }

  backlog.bytes.remove_range(0, backlog.used)
  backlog.used = 0
  @fill_whole_lines(edit bytes, edit backlog.bytes, target_bytes)
  backlog.bytes = bytes.split_off(scale.fit(bytes)) + backlog.bytes
}

simd fn count_newlines(bytes: [u8]) -> Size { bytes.count(byte => byte == '\n') }
