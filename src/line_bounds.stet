// Finds the lines of a batch, a bundle at a time.
part proofs/line_bounds

import masks
import ./buffers { first_lanes, load, vector_size }
import ./bundles { bundle_size }

// Up to `bundle_size` lines, with where each starts and ends. `starts` also has the next line's,
// and room for those of a whole vector of newlines.
pub type LineBounds {
  pub readonly count: Int where 0 <= it <= bundle_size = 0,
  pub readonly starts: [Size; bundle_size + vector_size + 1] = [0; bundle_size + vector_size + 1],
  pub readonly ends: [Size; bundle_size] = [0; bundle_size],
}

pub fn LineBounds.new() -> LineBounds { LineBounds {} }

pub spec fn newlines_in(text: [u8]) -> Int { text.count(byte => byte == '\n') }

pub spec fn lines_in(text: [u8]) -> Int {
  newlines_in(text) + Int(text.last() is some(last) and last != '\n')
}

spec fn has_no_newline(text: [u8], from: Int, to: Int) -> Bool {
  0 <= from and to <= text.size and every at in from..to { text[at] != '\n' }
}

// Each of the first `count` starts is followed by one whole line, and then by the next start.
spec fn are_lines(text: [u8], starts: [Size], count: Int) -> Bool {
  0 <= count < starts.size and every i in 0..count {
    starts[i] < starts[i + 1] <= text.size
      and text[starts[i + 1] - 1] == '\n'
      and has_no_newline(text, starts[i], starts[i + 1] - 1)
  }
}

// Finds where up to `most` whole lines of `text[from..to]` start.
pub simd fn LineBounds.find(edit self, text: [u8], from: Size, to: Size, most: Size) {
  require most <= bundle_size
  proved require from <= to <= text.size
  claim @starts[0] == from, @starts[@count] <= to, are_lines(text, @starts, @count)
  claim @count == most or has_no_newline(text, @starts[@count], to)

  var at = from, count = 0
  @starts[0] = from
  while at < to and count < most {
    count = add_starts(edit @starts, count, text, at, to)
    at += vector_size
  }

  @count = min(count, most)
}

// Adds the lines that end in the vector at `text[at]` to the `known` ones, and returns the count.
inline fn add_starts(edit starts: [Size], known: Int, text: [u8], at: Size, to: Size) -> Int {
  proved require at < to <= text.size, are_all_lines(text, starts, known, at)
  claim starts[0] == (old starts)[0], are_all_lines(text, starts, result, min(at + vector_size, to))

  block = load(text, at)
  (in_block, in_text) = (masks.bitmask_x64(k => block[k] == '\n'), first_lanes(to - at))
  var newlines = in_block & in_text, count = known

  spec var seen = at

  // A start is stored even if there's none, since a branch would be hard to predict.
  loop {
    invariant at <= seen <= min(at + vector_size, to), starts[0] == (old starts)[0]
    invariant are_all_lines(text, starts, count, seen)
    invariant every k in 0..64 {
      has_bit(newlines, k) == (seen <= at + k < to and text[at + k] == '\n')
    }

    next = at + masks.first_set_bit(newlines) + 1
    starts[count + 1] = next
    count += Int(newlines != 0)
    spec seen = if newlines != 0 { next } else { seen }
    newlines = masks.clear_first_set_bit(newlines)

    if newlines == 0 { return count }
  }
}

// Finds where each line ends, and puts a comma in place of its ending, so that every cell has one.
pub fn LineBounds.end_with_commas(edit self, edit text: [u8]) {
  proved require are_rising(@starts, @count)
  claim @count == old @count, @starts == old @starts
  claim every at in @starts[@count]..text.size { text[at] == (old text)[at] }

  for member in 0..@count {
    (start, newline) = (@starts[member], @starts[member + 1] - 1)
    end = newline - Int(newline > start and text[newline - 1] == '\r')
    @ends[member] = end
    text[end] = ','
  }
}
