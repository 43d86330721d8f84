// Cells that were pasted from a spreadsheet, or read from a CSV file, and the rules for how many a
// row has.
import ./row { Problem, Row, width }
import ./splitting { split_rows }

pub data Sheet { headings: List<Text>, rows: List<Row> }

pub fn read_sheet(text: Str) -> Sheet {
  var rows = split_rows(text)
  if rows.size < 2 {
    fail Problem { message: "This needs a row of headings, with rows under it." }
  }

  first = rows.remove(0)
  Sheet { headings: first.cells, rows }
}

// There's no telling which cell was left out or added, so any of the row's could be out of place.
// `subject` is what the refusal calls the row, and `advice` is a sentence to end it with.
pub fn Sheet.refuse_uneven_row(self, row: Row, subject: Str, advice: Str? = none) {
  claim succeeds == (row.cells.size == @headings.size)

  if row.cells.size == @headings.size { return }
  cells = row.cells.size.with_noun("cell", "cells")
  reason = "{subject} has {cells}, but needs {@headings.size}, counting blank ones."
  fail row.problem(if advice is some(sentence) { "{reason} {sentence}" } else { reason })
}

// A stray separator pushes each later cell into the wrong column. Counting the cells may not show
// that, since a spreadsheet pads its headings with blanks, to the width of its widest row.
pub fn Sheet.refuse_cells_beyond_headings(self) {
  headed = width(@headings)
  for row in @rows {
    if width(row.cells) > headed {
      fail row.problem("it has more cells than there are headings.")
    }
  }
}
