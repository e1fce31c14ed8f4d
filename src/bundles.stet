// A batch is converted in bundles of records, which are sorted by type. Each step of a type's plan
// is then one short loop over that type's records, with its constants in registers and no branch on
// the type.

// A bundle and what's made from it should stay in a core's first cache.
pub const bundle_size = 128

pub type Member = u8 where it < bundle_size

// The positions in their bundle of one type's records.
pub type Members { positions: [Member; bundle_size] = [0; bundle_size], count: Int = 0 }
  where 0 <= count <= bundle_size

pub fn Members.new() -> Members { Members {} }

pub inline fn Members.all(self) -> [Member] {
  claim result.size <= bundle_size

  @positions[..@count]
}

pub inline fn Members.add(edit self, position: Member) {
  @positions[@count] = position
  @count += 1
}

pub fn Members.clear(edit self) { @count = 0 }

pub inline fn Members.retain(edit self, is_kept: fn(Member) -> Bool) {
  claim @all() == (old self).all().filter(is_kept)
  claim every member in (old self).all() { asks(is_kept, member) returns _ }

  var kept = 0
  for i in 0..@count {
    // The list starts with the members that have been kept so far.
    invariant @positions[..kept] == (old @positions)[..i].filter(is_kept)
    invariant every earlier in 0..i { asks(is_kept, (old @positions)[earlier]) returns _ }
    invariant every later in i..bundle_size { @positions[later] == (old @positions)[later] }

    // With no branch here, each pass would wait to learn where the one before had stored.
    position = @positions[i]
    if not asks(is_kept, position) { continue }
    @positions[kept] = position
    kept += 1
  }

  @count = kept
}

// Removes the members that match, and returns them.
pub inline fn Members.remove_where(edit self, matches: fn(Member) -> Bool) -> Members {
  var removed = Members(), kept = 0
  for i in 0..@count {
    // Each goes in both lists, since a branch would be hard to predict.
    position = @positions[i]
    is_removed = matches(position)
    removed.positions[removed.count] = position
    removed.count += Int(is_removed)
    @positions[kept] = position
    kept += Int(not is_removed)
  }

  @count = kept
  removed
}

// A claim can only say that a closure returned by way of a function.
inline fn asks(is_kept: fn(Member) -> Bool, member: Member) -> Bool { is_kept(member) }

// A bundle's packed records, and where each starts. `bytes` has slack after the last.
pub data Records { bytes: [u8], starts: [Size] }

pub spec fn Records.start(self, position: Int) -> Int { @starts.get(position) else 0 }

pub inline fn Records.offset(self, position: Member, at: u16) -> Size { @starts[position] + at }

pub spec fn Records.size(self, position: Int) -> Int { @start(position + 1) - @start(position) }

// Only for records that follow each other, with a start after the last.
pub inline fn Records.size_of(self, position: Member) -> Int {
  @starts[Int(position) + 1] - @starts[position]
}
