// Loading and storing vectors, and writing at a cursor, in a buffer that's already large enough.
// Each `put` returns the position after what it wrote.

const copy_size = 16

pub const vector_size = 64
pub type Vector = [u8; vector_size]
pub type Lane = u8 where it < vector_size
pub type Lanes = [Lane; vector_size]

// The spare bytes that a buffer needs at its end, since vectors read and write past the data.
pub const slack = vector_size

pub inline fn load(bytes: [u8], at: Int) -> Vector {
  claim 0 <= at <= bytes.size - vector_size
  claim every k in 0..vector_size { result[k] == bytes[at + k] }

  source = bytes[at..at + vector_size]
  var vector: Vector = [0; vector_size]
  for k in 0..vector_size { vector[k] = source[k] }
  vector
}

pub inline fn store(edit bytes: [u8], at: Int, vector: Vector) {
  claim 0 <= at <= bytes.size - vector_size
  claim every i in 0..bytes.size {
    bytes[i] == if at <= i < at + vector_size { vector[i - at] } else { (old bytes)[i] }
  }

  edit target = bytes[at..at + vector_size]
  for k in 0..vector_size { target[k] = vector[k] }
}

// Stores only the lanes that are in the mask.
pub inline fn store_lanes(edit bytes: [u8], at: Int, vector: Vector, lanes: u64) {
  claim 0 <= at <= bytes.size - vector_size
  claim every i in 0..bytes.size {
    bytes[i] == if has_bit(lanes, i - at) { vector[i - at] } else { (old bytes)[i] }
  }

  edit target = bytes[at..at + vector_size]
  for k in 0..vector_size {
    target[k] = if (lanes >> k) & 1 != 0 { vector[k] } else { target[k] }
  }
}

// A mask of a vector's first lanes.
pub inline fn first_lanes(count: Size) -> u64 {
  claim every k in 0..vector_size { has_bit(result, k) == (k < count) }

  if count < vector_size { (u64(1) << count) - 1 } else { u64.max_value() }
}

// Makes sure that `size` bytes can be written at `at`. It adds a few pages at a time, so that
// they're still in the cache when they're written.
pub inline fn make_room(edit out: List<u8>, at: Size, size: Size) {
  if out.size < at + size + slack { out.grow_to(at + size + slack + 8192, 0) }
}

pub inline fn put_byte(edit out: [u8], at: Size, byte: u8) -> Size {
  out[at] = byte
  at + 1
}

fn put(edit out: [u8], at: Size, bytes: [u8]) -> Size {
  out[at..at + bytes.size].copy_from(bytes)
  at + bytes.size
}

// Writes `source[from..to]` as one whole vector if it fits, which is much quicker than
// `put`. Both buffers need slack, and the bytes just past the result are overwritten.
pub inline fn put_padded(edit out: [u8], at: Size, source: [u8], from: Size, to: Size) -> Size {
  if to - from > copy_size { return put(edit out, at, source[from..to]) }

  out[at..at + copy_size].copy_from(source[from..from + copy_size])
  at + (to - from)
}
