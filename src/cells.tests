import csv
import ./buffers

fn one_by_one(text: [u8], from: Size, to: Size) -> List<Span>? {
  var spans = List<Span>(), at = from
  while at <= to {
    (span, end) = try first(text, at, to)
    spans.push(span)
    at = end + 1
  }

  spans
}

// The text around the line is there to be ignored.
fn cells_of(line: Str) -> List<Text>? {
  text = `",` + line + `",`.repeat(buffers.slack)
  var spans = List<Span>()
  is_sound = split(text, 2, 2 + line.size, edit spans)
  expect one_by_one(text, 2, 2 + line.size) == if is_sound { spans } else { none }
  if not is_sound { return none }
  spans.map(span => text[span.from..span.to].replace(`""`, `"`))
}

test "cells may be empty or quoted" {
  expect cells_of(`a,,"b,""c""",""`) == ["a", "", `b,"c"`, ""]
  expect cells_of("") == [""]
}

test "a quote out of place is refused" {
  expect cells_of(each(`"`, `"a`, `a"`, `a""b`, `"a"b`, `"a"b"c"`, ` "a"`)) is none
}

table Piece | text: Str {
  comma     | ","
  quote     | `"`
  word      | "eleven long"
  quoted    | `,"a,""b",`
}

test "it agrees with the CSV library" (pieces: List<Piece>) {
  line = "a," + pieces.map(piece => piece.text).join("")
  rows = csv.rows(line, ',') catch _ { [] }
  expect cells_of(line) == rows.first()
}
