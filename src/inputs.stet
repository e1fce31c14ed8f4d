// Cuts an input into batches, so that a file of any size takes little memory.
import io
import ./batches { Batch, Position }

// A batch, its spread digits and its output should stay in a core's cache.
const batch_bytes = 1 << 17

pub type Records { reader: io.Reader, length: Size, per_batch: Size, next_at: Position }

pub fn Records.new(
  take reader: io.Reader,
  length: Size,
  target_bytes: Size = batch_bytes,
) -> Records {
  require length > 0, target_bytes > 0

  next_at = Position { number: 1, offset: 0 }
  Records { reader, length, per_batch: target_bytes.ceil_div(length), next_at }
}

pub fn Records.next(edit self) -> Batch? {
  wanted = @per_batch * @length
  size = min(@reader.fill(wanted), wanted)
  if size == 0 { return none }

  batch = Batch { start: @next_at, bytes: @reader.buffered()[..size] }
  @reader.skip(size)
  @next_at.number += size.ceil_div(@length)
  @next_at.offset += size
  batch
}

pub type Lines { reader: io.Reader, target_bytes: Size, next_number: Size }

// `reader` has already read the header.
pub fn Lines.new(take reader: io.Reader, target_bytes: Size = batch_bytes) -> Lines {
  require target_bytes > 0

  Lines { reader, target_bytes, next_number: 2 }
}

pub fn Lines.next(edit self) -> Batch? {
  size = @fill_whole_lines()
  if size == 0 { return none }

  start = Position { number: @next_number, offset: @reader.position() }
  batch = Batch { start, bytes: @reader.buffered()[..size] }
  @reader.skip(size)
  @next_number += count_newlines(batch.bytes)
  batch
}

// Buffers the next batch, and returns its size. It looks further ahead until a line ends.
fn Lines.fill_whole_lines(edit self) -> Size {
  var wanted = @target_bytes
  loop {
    available = @reader.fill(wanted)
    if available < wanted { return available }
    if @reader.buffered()[..wanted].find_last('\n') is some(newline) { return newline + 1 }
    wanted *= 2
  }
}

simd fn count_newlines(bytes: [u8]) -> Size { bytes.count(byte => byte == '\n') }
