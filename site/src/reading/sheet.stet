// Cells that were pasted from a spreadsheet, or read from a CSV file.
import csv
import unicode

// Why some text can't be used, in a sentence for the trainer.
pub data Problem { message: Text }

// `number` is the one that a spreadsheet shows beside the row.
pub data Row { number: Int, cells: List<Text> }

pub data Sheet { headings: List<Text>, rows: List<Row> }

pub fn read_sheet(text: Str) -> Sheet {
  var rows = read_rows(text) catch error {
    fail Problem { message: "Line {error.line} can't be read: {error.kind.message()}." }
  }

  if rows.size < 2 {
    fail Problem { message: "This needs a row of headings, with rows under it." }
  }

  headings = rows.remove(0).cells
  for row in rows {
    // A stray separator pushes each later cell into the wrong column.
    if row.cells.find_last_where(cell => not cell.is_empty()) is some(last)
        and last >= headings.size {
      fail row.problem("it has more cells than there are headings.")
    }
  }

  Sheet { headings, rows }
}

fn read_rows(text: Str) -> List<Row> {
  separator = csv.guess_separator(text)
  repaired = csv.repair(text, separator, csv.Leniency { quotes: :allow_bare })
  var reader = csv.reader(repaired, separator), rows = List<Row>()
  while reader.next() {
    cells = reader.row.map(cell => Text(unicode.trim(cell)))
    if cells.any(cell => not cell.is_empty()) {
      rows.push(Row { number: reader.row_number, cells })
    }
  }

  rows
}

// Finds the column that has the earliest of `names` as its heading.
pub fn Sheet.column(self, names: [Str]) -> Int? {
  for name in names {
    if @headings.find_where(heading => plain(heading) == plain(name)) is some(at) { return at }
  }

  none
}

pub fn Sheet.needed_column(self, names: [Str]) -> Int {
  @column(names) else fail Problem { message: "The first row needs a heading “{names[0]}”." }
}

// "Must-know?" and "must know" are the same heading.
fn plain(heading: Str) -> Text {
  unicode.lower(heading).replace(" ", "").replace("-", "").replace("_", "").replace("?", "")
}

// A cell is empty if the sheet has no such column, or the row stops short of it.
pub fn Row.cell(self, column: Int?) -> Text { @cells.get(column else return "") else "" }

pub fn Row.problem(self, reason: Str) -> Problem { Problem { message: "Row {@number}: {reason}" } }
