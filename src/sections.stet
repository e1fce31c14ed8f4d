// The order of a type's fields in a row. Types share columns, so that needn't be the order of the
// bytes: an occurrence's columns may be far apart, or come before those of its count.
import ./layout { Field, Layout, RecordType, type_column }

// Some columns in a row, which have the cells of one type's fields and the empty ones of others.
// It's those of a `run` of occurrences, or else they're in every record.
pub data Section { cells: List<Cell>, commas_after: Size = 0, run: Run? = none }

// `commas` come between the cell before and this one.
pub data Cell { commas: Size, field: Field }

// Occurrences that follow each other, and that each have the section's cells in `width` columns.
// The first is at `at` in a record, and each takes `size` bytes.
pub data Run { occurrences: Size, at: Size, size: Size, width: Size }

pub inline fn Run.start_of(self, index: Size) -> Size { @at + index * @size }

// A record that ends before the occurrence `index` has this many empty cells left in the run.
pub inline fn Run.commas_from(self, index: Size) -> Size { (@occurrences - index) * @width }

// The sections that follow the type's name. Neither the first nor the last is a run.
pub fn of(layout: Layout, record: RecordType) -> List<Section> {
  var sections: List<Section> = [Section { cells: [] }], column = type_column
  for neighbors in in_row_order(record).chunks_by(placed => placed.occurrence) {
    var cells = List<Cell>()
    for placed in neighbors {
      cells.push(Cell { commas: placed.column - column, field: placed.field })
      column = placed.column
    }

    if neighbors[0].occurrence is some(index) {
      at = record.size_with(index)
      add_occurrence(edit sections, cells, at, size: record.size_with(index + 1) - at)
    } else {
      add_once(edit sections, cells)
    }
  }

  add_once(edit sections, [])
  sections[sections.size - 1].commas_after = layout.columns.size - 1 - column
  sections
}

type Placed { field: Field, occurrence: Size?, column: Size }

fn in_row_order(record: RecordType) -> List<Placed> {
  var all = record.fields.map(field => Placed { field, occurrence: none, column: field.column })
  if record.repeat is some(repeat) {
    for i, column in repeat.columns {
      field = repeat.fields[i % repeat.fields.size]
      all.push(Placed { field, occurrence: i / repeat.fields.size, column })
    }
  }

  all.sort_by(placed => placed.column)
  all
}

fn add_once(edit sections: List<Section>, cells: [Cell]) {
  edit last = sections[sections.size - 1]
  if last.run is none { last.cells.extend(cells) } else { sections.push(Section { cells }) }
}

// Occurrences that are alike share a section, so that a plan doesn't grow with their count.
fn add_occurrence(edit sections: List<Section>, cells: [Cell], at: Size, size: Size) {
  edit last = sections[sections.size - 1]
  if last.cells == cells and edit last.run is some(run) and run.start_of(run.occurrences) == at {
    run.occurrences += 1
    return
  }

  width = cells.sum(cell => cell.commas)
  sections.push(Section { cells, run: Run { occurrences: 1, at, size, width } })
}
