// How much of the input goes in a batch. Large batches are quicker, since each read and each batch
// has a cost of its own, but their results take more memory.
import ./layout { Layout }
import ./scale { Scale }
import ./unpack { Unpacker }

// The usual size, with which a batch and its results stay in a core's cache.
pub const batch_bytes = 1 << 16

// A batch's rows or records are held whole until they're written, and a layout can make them
// thousands of times the size of their input. A batch is made smaller to keep within this.
const max_result_bytes = 2 << 20

// `pack` doesn't read less than this at a time. If the worst rows would call for that, it reads the
// usual size and weighs the rows that it finds, which are often far longer than the worst.
const min_pack_read_bytes = batch_bytes / 4

// The limit for rows that are weighed. A variable record seldom takes all that it weighs. A fixed
// one always does, so every batch of short rows would reach the usual limit.
table max_weight(is_variable: Bool) -> Size {
  true  => max_result_bytes
  false => max_result_bytes / 4
}

// A size that suits the shortest and the longest record of every type.
pub fn for_unpack(unpacker: Unpacker) -> Size {
  sizes = unpacker.extremes().map(((record, line)) => size_for(record, line))
  sizes.min() else panic("a layout has a record")
}

// How much to read at a time, and a scale if that has to be cut into smaller batches.
pub fn for_pack(layout: Layout) -> (Size, Scale?) {
  // The shortest row has just a comma or a newline for each cell.
  size = size_for(layout.columns.size, layout.length)
  if size >= min_pack_read_bytes { return (size, none) }
  (batch_bytes, Scale(layout, max_weight(layout.is_variable)))
}

// The size of a batch, if each record or line that's converted takes at least `least_read` bytes
// and turns into at most `most_written`.
fn size_for(least_read: Size, most_written: Size) -> Size {
  require least_read > 0, most_written > 0

  min(max(max_result_bytes / most_written, 1) * least_read, batch_bytes)
}
