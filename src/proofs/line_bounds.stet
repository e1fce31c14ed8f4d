// Why the bundles of a batch have each of its lines once.
part of line_bounds

// They're all the lines that end before `end`.
spec fn are_all_lines(text: [u8], starts: [Size], count: Int, end: Int) -> Bool {
  are_lines(text, starts, count)
    and starts[count] <= end
    and has_no_newline(text, starts[count], end)
}

pub spec fn are_rising(starts: [Size], count: Int) -> Bool {
  0 <= count < starts.size and every i in 0..count { starts[i] <= starts[count] }
}

proof fn no_line_ends(text: [u8], from: Int, to: Int) {
  require from <= to, has_no_newline(text, from, to)
  decreases to - from
  claim newlines_in(text[..to]) == newlines_in(text[..from])

  if from < to { no_line_ends(text, from, to - 1) }
}

// `text` is `input`, but for the lines before these, whose endings have been replaced.
pub proof fn lines_are_counted(input: [u8], text: [u8], starts: [Size], count: Int, size: Int) {
  require are_lines(text, starts, count), starts[count] <= size, size <= min(input.size, text.size)
  require every at in starts[0]..size { text[at] == input[at] }
  decreases count
  claim are_rising(starts, count), starts[0] <= starts[count]
  claim newlines_in(input[..starts[count]]) == newlines_in(input[..starts[0]]) + count
  claim count == 0 or input[starts[count] - 1] == '\n'

  if count == 0 { return }
  lines_are_counted(input, text, starts, count - 1, size)
  no_line_ends(input, starts[count - 1], starts[count] - 1)
}
