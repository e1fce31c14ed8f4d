// Where `pack` puts a batch's records. A bundle's lines aren't packed in order, so each has a place
// as large as the longest record. The records that weren't rejected are then put end to end.
import ./buffers
import ./bundles { Member, bundle_size }
import ./layout { Layout }
import ./prefixes

// Room is made for a record for every line of a bundle, so a bundle of long records has fewer
// lines. Variable records seldom use all their room, so more of it fits in a cache.
table max_bundle_bytes(is_variable: Bool) -> Size {
  false => 1 << 17
  true  => 2 << 20
}

// The first `kept` bytes of `records` are finished. Fixed records have their places just after
// those, so they seldom have to move. Variable ones have theirs in `spare`.
pub type Places {
  pub readonly length: Size,
  pub readonly is_variable: Bool,
  pub readonly kept: Size,
  records: List<u8>,
  spare: List<u8>,
}
  claim @kept <= @records.size

// New records go after `records`. `spare` is a buffer to use again, whatever it holds.
pub fn Places.new(layout: Layout, take records: List<u8>, take spare: List<u8>) -> Places {
  claim result.kept == old records.size
  claim result.length == layout.length, result.is_variable == layout.is_variable

  kept = records.size
  Places { length: layout.length, is_variable: layout.is_variable, kept, records, spare }
}

// How many lines a bundle may have.
pub fn Places.most_lines(self) -> Size {
  (max_bundle_bytes(@is_variable) / @length).clamp(1, bundle_size)
}

pub fn Places.make_room(edit self, count: Size) {
  if @is_variable {
    buffers.make_room(edit @spare, 0, count * @length)
  } else {
    buffers.make_room(edit @records, @kept, count * @length)
  }
}

// The next bundle's places, with slack after them.
pub fn Places.room(self) -> edit [u8] {
  if @is_variable { @spare[..] } else { @records[@kept..] }
}

// Keeps the records in the first `count` places, but for the rejects.
pub fn Places.keep(edit self, count: Size, rejects: [Member]) {
  claim @is_variable or @kept == old @kept + (count - rejects.size) * @length

  if @is_variable {
    add_prefixed(edit @records, @spare[..count * @length], @length, rejects)
    @kept = @records.size
  } else {
    close_gaps(edit @records[@kept..@kept + count * @length], @length, rejects)
    @kept += (count - rejects.size) * @length
  }
}

// Returns the records, and the spare buffer.
pub fn Places.finish(take self) -> (List<u8>, List<u8>) {
  claim result.0.size == old @kept

  @records.truncate(@kept)
  (@records, @spare)
}

// The records before the byte `end`, but for the rejects.
spec fn without(records: [u8], length: Size, rejects: [Member], end: Int) -> [u8] {
  last = rejects.last() else return records.slice(0, end) else []
  without(records, length, rejects[..rejects.size - 1], last * length)
    + (records.slice(last * length + length, end) else [])
}

// Moves records down, over the places of the rejects.
fn close_gaps(edit records: [u8], length: Size, rejects: [Member]) {
  spec kept = without(old records, length, rejects, old records.size)
  claim kept.is_prefix_of(records), kept.size == records.size - rejects.size * length

  first = rejects.first() else return
  var size = Int(first) * length
  for i, member in rejects {
    spec next = if i < rejects.size { rejects[i] * length } else { records.size }

    invariant size == next - i * length, 0 <= size <= next
    invariant if next <= records.size {
      records[..size] == without(old records, length, rejects[..i], next)
    }

    invariant every at in next..records.size { records[at] == (old records)[at] }

    from = Int(member) * length + length
    to = if i + 1 < rejects.size { rejects[i + 1] * length } else { records.size }
    records.copy_items(from, size, to - from)
    size += to - from
  }
}

// The records in the first `count` places, but for the rejects.
spec fn prefixed_in(places: [u8], length: Size, rejects: [Member], count: Int) -> [u8] {
  decreases max(count, 0)

  if count <= 0 { return [] }
  (before, start) = (prefixed_in(places, length, rejects, count - 1), (count - 1) * length)
  if count <= bundle_size and rejects.has(u8(count - 1)) { return before }
  before + (places.slice(start, start + prefixes.length_at(places, start)) else [])
}

// Adds the record from each place of `length` bytes that isn't a reject's, as far as its prefix
// says.
fn add_prefixed(edit records: List<u8>, places: [u8], length: Size, rejects: [Member]) {
  claim records == old records + prefixed_in(places, length, rejects, places.size / max(length, 1))

  var is_rejected = [false; bundle_size]
  for done, member in rejects {
    invariant every other: Member { is_rejected[other] == rejects[..done].has(other) }

    is_rejected[member] = true
  }

  for member in 0..places.size / length {
    invariant records == old records + prefixed_in(places, length, rejects, member)

    if is_rejected[member] { continue }
    start = member * length
    records.extend(places[start..start + places.load_be16(start)])
  }
}
