// Finds the cells of one line of CSV, a vector at a time and without copying them. A row is always
// one line here, so a stray quote can't swallow the records after it.
import masks

// A cell's place in the text, without any quotes around it. Quotes inside it are still doubled.
pub data Span { from: Size, to: Size }

// Sets `cells` to those of `text[from..to]`, or returns false if a quote is out of place. `text`
// needs slack.
pub inline fn split(text: [u8], from: Size, to: Size, edit cells: List<Span>) -> Bool {
  cells.clear()
  var start = from, is_in_quotes = false
  for block_at in from..to by 32 {
    block = text[block_at..block_at + 32]
    var marks: u64 = masks.bitmask_x32(k => (block[k] == ',') | (block[k] == '"'))
    marks &= (u64(1) << min(to - block_at, 32)) - 1
    while marks != 0 {
      at = block_at + masks.first_set_bit(marks)
      marks = masks.clear_first_set_bit(marks)
      if text[at] == '"' {
        // A doubled quote counts as one that closes and one that opens.
        may_open = at == start or text[at - 1] == '"'
        may_close = at + 1 == to or text[at + 1] is ',' | '"'
        if not (if is_in_quotes { may_close } else { may_open }) { return false }
        is_in_quotes = not is_in_quotes
      } else if not is_in_quotes {
        cells.push(unquoted(text, start, at))
        start = at + 1
      }
    }
  }

  if is_in_quotes { return false }
  cells.push(unquoted(text, start, to))
  true
}

inline fn unquoted(text: [u8], from: Size, to: Size) -> Span {
  quotes = Int((from < to) & (text[from] == '"'))
  Span { from: from + quotes, to: to - quotes }
}

// Returns the first cell of `text[from..to]` and where it ends, or none if one of its quotes is out
// of place.
pub fn first(text: [u8], from: Size, to: Size) -> (Span, Size)? {
  if from == to or text[from] != '"' {
    end = from + text[from..to].find_or_end(',')
    return if text[from..end].has('"') { none } else { (Span { from, to: end }, end) }
  }

  var at = from + 1
  loop {
    end = at + (try text[at..to].find('"')) + 1
    if end == to or text[end] == ',' { return (Span { from: from + 1, to: end - 1 }, end) }
    if text[end] != '"' { return none }
    at = end + 1
  }
}
