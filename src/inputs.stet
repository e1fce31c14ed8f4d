// Cuts an input into batches, so that a file of any size takes little memory.
import io
import ./batches { Batch, Position }

// A batch, its spread digits and its output should stay in a core's cache.
const batch_bytes = 1 << 17

pub type Records { reader: io.Reader, length: Size, per_batch: Size, next_at: Position }

pub fn Records.new(
  take reader: io.Reader,
  length: Size,
  target_bytes: Size = batch_bytes,
) -> Records {
  require length > 0, target_bytes > 0

  next_at = Position { number: 1, offset: 0 }
  Records { reader, length, per_batch: target_bytes.ceil_div(length), next_at }
}

pub fn Records.next(edit self) -> Batch? {
  wanted = @per_batch * @length
  size = min(@reader.fill(wanted), wanted)
  if size == 0 { return none }

  batch = Batch { start: @next_at, bytes: @reader.buffered()[..size] }
  @reader.skip(size)
  @next_at.number += size.ceil_div(@length)
  @next_at.offset += size
  batch
}
