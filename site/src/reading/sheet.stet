// Cells that were pasted from a spreadsheet, or read from a CSV file.
import csv
import unicode

// Why some text can't be used, in a sentence for the trainer.
pub data Problem { message: Text }

// `number` is the one that a spreadsheet shows beside the row.
pub data Row { number: Int, cells: List<Text> }

pub data Sheet { headings: List<Text>, rows: List<Row> }

pub fn read_sheet(text: Str) -> Sheet {
  var rows = read_rows(text) catch csv.ParseError(error) {
    fail Problem { message: "Line {error.line} can't be read: {error.kind.message()}." }
  }

  if rows.size < 2 {
    fail Problem { message: "This needs a row of headings, with rows under it." }
  }

  first = rows.remove(0)
  Sheet { headings: first.cells, rows }
}

// There's no telling which cell was left out or added, so any of the row's could be out of place.
// `subject` is what the refusal calls the row, and `advice` is a sentence to end it with.
pub fn Sheet.refuse_uneven_row(self, row: Row, subject: Str, advice: Str? = none) {
  claim succeeds == (row.cells.size == @headings.size)

  if row.cells.size == @headings.size { return }
  cells = row.cells.size.with_noun("cell", "cells")
  reason = "{subject} has {cells}, but needs {@headings.size}, counting blank ones."
  fail row.problem(if advice is some(sentence) { "{reason} {sentence}" } else { reason })
}

// A stray separator pushes each later cell into the wrong column. Counting the cells may not show
// that, since a spreadsheet pads its headings with blanks, to the width of its widest row.
pub fn Sheet.refuse_cells_beyond_headings(self) {
  headed = width(@headings)
  for row in @rows {
    if width(row.cells) > headed {
      fail row.problem("it has more cells than there are headings.")
    }
  }
}

fn read_rows(text: Str) -> List<Row> {
  separator = separator_of(text)
  repaired = repair(text, separator)
  var reader = csv.reader(repaired, separator), rows = List<Row>()
  while reader.next() {
    row = Row { number: reader.row_number, cells: reader.row.map(cell => Text(unicode.trim(cell))) }
    for at, cell in reader.row {
      if is_between_dittos(cell, separator) {
        fail row.problem("a ditto mark runs it into a later row. Write the cell out in full.")
      }

      if is_joined_by_phrase(cell, text) {
        fail row.problem("a quote runs one cell into the next. Close it or take it out.")
      }

      if holds_rows(cell, separator, at, reader.row.size - 1 - at) {
        fail row.problem("a quote runs it into a later row. Put each cell on one line.")
      }
    }

    if width(row.cells) > 0 { rows.push(row) }
  }

  rows
}

// A spreadsheet copies its cells with tabs between them, and leaves `"Stop" means what?` as it is.
fn repair(text: Str, separator: csv.Separator) -> Text {
  quotes: csv.QuoteMode = if separator == '\t' { :allow_stray } else { :allow_bare }
  csv.repair(text, separator, csv.Leniency { quotes })
}

// The library lets such a phrase run across tabs. A cell that was quoted in full can be told from
// that, since the text has its own quotes doubled.
fn is_joined_by_phrase(cell: Str, text: Str) -> Bool {
  cell.starts_with("\"") and cell.has('\t') and not text.contains(cell.replace("\"", "\"\""))
}

// The library's guess may take the headings for a title, and go by a semicolon that's in each row.
fn separator_of(text: Str) -> csv.Separator {
  guess = csv.guess_separator(text)
  candidates: List<csv.Separator> = [guess, '\t', ',', ';']
  candidates.first_where(separator => splits_headings(text, separator)) else guess
}

fn splits_headings(text: Str, separator: csv.Separator) -> Bool {
  repaired = repair(text, separator)
  var reader = csv.reader(repaired, separator)
  (reader.next() catch _ { return false }) and reader.row.size > 1
}

// Two ditto marks read as the quotes around one cell, which gives a trainee someone else's answers.
// Such a cell starts where one cell ended, and ends where another began.
fn is_between_dittos(cell: Str, separator: u8) -> Bool {
  edges: [u8] = [separator, '\r', '\n']
  bare = cell.replace(" ", "")
  (bare.has('\n') or bare.has('\r'))
    and bare.has(separator)
    and edges.has(bare[0])
    and edges.has(bare[bare.size - 1])
}

// Any two stray quotes in one column do the same. Then the cell's first line has the cells that
// should come `after` it, and its last has those that come `before`, or some line is a whole row.
fn holds_rows(cell: Str, separator: u8, before: Int, after: Int) -> Bool {
  lines = cell.replace("\r", "\n").split('\n').list()
  counts = lines.map(line => line.bytes.count(byte => byte == separator))
  if counts.size < 2 { return false }
  (counts.first() == after and counts.last() == before) or counts.has(before + after)
}

// Finds the column that has the earliest of `names` as its heading.
pub fn Sheet.column(self, names: [Str]) -> Int? {
  claim if result is none {
    every heading in @headings { not is_one_of(heading, names) }
  }

  claim if result is some(at) { 0 <= at < @headings.size and is_one_of(@headings[at], names) }

  for name in names {
    if @headings.find_where(heading => plain(heading) == plain(name)) is some(at) { return at }
  }

  none
}

pub fn Sheet.needed_column(self, names: [Str]) -> Int {
  @column(names) else fail Problem { message: "The first row needs a heading “{names[0]}”." }
}

// For a column that decides who passes, where the wrong one of two mustn't be picked.
pub fn Sheet.sole_column(self, names: [Str]) -> Int {
  claim if succeeds {
    0 <= result < @headings.size
      and every at, heading in @headings { is_one_of(heading, names) == (at == result) }
  }

  rivals = @headings.filter(heading => is_one_of(heading, names))
  if rivals.size > 1 {
    fail Problem { message: "There's more than one column for “{names[0]}”: {rivals.join(", ")}" }
  }

  @needed_column(names)
}

pub fn is_one_of(heading: Str, names: [Str]) -> Bool {
  names.any(name => plain(heading) == plain(name))
}

// "Must-know?" and "must know" are the same heading.
fn plain(heading: Str) -> Text {
  unicode.lower(heading).replace(" ", "").replace("-", "").replace("_", "").replace("?", "")
}

// The number of cells, without any blanks at the end.
fn width(cells: [Text]) -> Int {
  (cells.find_last_where(cell => not cell.is_empty()) else return 0) + 1
}

// A cell is empty if the sheet has no such column, or the row stops short of it.
pub fn Row.cell(self, column: Int?) -> Text {
  claim if column is some(at) and 0 <= at < @cells.size {
    result == @cells[at]
  } else {
    result == ""
  }

  @cells.get(column else return "") else ""
}

pub fn Row.problem(self, reason: Str) -> Problem { Problem { message: "Row {@number}: {reason}" } }
