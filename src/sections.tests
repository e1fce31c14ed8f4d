import ./samples { layout_of }

// Shows each cell after its commas, and each run with its count of occurrences and its position.
fn shown(section: Section) -> Text {
  cells = section.cells.map(cell => ",".repeat(cell.commas) + cell.field.name).join("")
  run = section.run else return cells + ",".repeat(section.commas_after)
  "{run.occurrences}({cells})@{run.at}"
}

test "occurrences that are alike share a section, wherever other types put their columns" {
  settings = "length variable;encoding ascii;unsigned F"
  first = "record a;type text A;number n 9;repeat n 3;text x 1;text y 1"
  second = "record b;type text B;number m 9;repeat m 5;text z 2;text y 1"
  parsed = layout_of("{settings};{first};{second}")
  expect of(parsed, parsed.types[0]).map(shown) == [",n", "3(,x,y)@6", ",,,,,,,,"]
  expect of(parsed, parsed.types[1]).map(shown)
    == ["", "1(,,,y)@6", "2(,,y)@9", ",m", "3(,z)@6", "2(,z,y)@15", ""]
}
