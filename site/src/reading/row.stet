// One row of a sheet, and how a mistake is reported.

// Why some text can't be used, in a sentence for the trainer.
pub data Problem { message: Text }

// `number` is the one that a spreadsheet shows beside the row.
pub data Row { number: Int, cells: List<Text> }

// A cell is empty if the sheet has no such column, or the row stops short of it.
pub fn Row.cell(self, column: Int?) -> Text {
  claim if column is some(at) and 0 <= at < @cells.size {
    result == @cells[at]
  } else {
    result == ""
  }

  @cells.get(column else return "") else ""
}

pub fn Row.problem(self, reason: Str) -> Problem { Problem { message: "Row {@number}: {reason}" } }

// The number of cells, without any blanks at the end.
pub fn width(cells: [Text]) -> Int {
  (cells.find_last_where(cell => not cell.is_empty()) else return 0) + 1
}
