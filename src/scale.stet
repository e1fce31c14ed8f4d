// Weighs rows by the records that they could turn into, before they're packed. Without that, a long
// type would make every batch small, however long its rows are and however seldom it's used.
import ./buffers { slack }
import ./cells
import ./layout { Layout }
import ./lookup { Lookup }

// `sizes` has the longest record of each type.
pub type Scale { names: Lookup, sizes: List<Size>, most_bytes: Size }

pub fn Scale.new(layout: Layout, most_bytes: Size) -> Scale {
  Scale {
    names: layout.type_names(),
    sizes: layout.types.map(record => record.max_size()),
    most_bytes,
  }
}

// Returns the size of the first whole lines whose records come to at most `most_bytes`. That's at
// least one line, or all of the text if it has no line ending.
pub simd fn Scale.fit(self, text: [u8]) -> Size {
  claim result == text.size or (0 < result < text.size and text[result - 1] == '\n')

  var from: Size = 0, weight: Size = 0
  while text[from..].find('\n') is some(size) {
    // The lines that have been weighed are whole ones.
    invariant from == 0 or (from <= text.size and text[from - 1] == '\n')

    weight += @weigh(text, from, from + size - Int(size > 0 and text[from + size - 1] == '\r'))
    if weight > @most_bytes and from > 0 { break }
    from += size + 1
  }

  if from > 0 { from } else { text.size }
}

// A line that names no type will be rejected, so it weighs nothing.
inline fn Scale.weigh(self, text: [u8], from: Size, to: Size) -> Size {
  (_, comma) = cells.first(text, from, to) else return 0
  if comma == to { return 0 }
  (name, _) = cells.first(text, comma + 1, to) else return 0
  found = if name.from + slack <= text.size {
    @names.find(text, name.from, name.to - name.from)
  } else {
    @names.find(concat([text[name.from..], [0; slack]]), 0, name.to - name.from)
  }

  @sizes[found else return 0]
}
