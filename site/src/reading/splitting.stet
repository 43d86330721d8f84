// Splits text into rows of cells, at its tabs, commas or semicolons.
import csv
import unicode
import ./row { Problem, Row, width }
import ./stray_quotes { sign_of_stray_quotes }

// Each cell is trimmed, and a row that has only blank ones is left out.
pub fn split_rows(text: Str) -> List<Row> {
  split_at(text, separator_of(text)) catch csv.ParseError(error) {
    fail Problem { message: "Line {error.line} can't be read: {error.kind.message()}." }
  }
}

fn split_at(text: Str, separator: csv.Separator) -> List<Row> {
  repaired = repair(text, separator)
  var reader = csv.reader(repaired, separator), rows = List<Row>()
  while reader.next() {
    row = Row { number: reader.row_number, cells: reader.row.map(cell => Text(unicode.trim(cell))) }
    if sign_of_stray_quotes(reader.row, separator, text) is some(sign) {
      fail row.problem(sign.reason)
    }

    if width(row.cells) > 0 { rows.push(row) }
  }

  rows
}

// The library's guess may take the headings for a title, and go by a semicolon that's in each row.
fn separator_of(text: Str) -> csv.Separator {
  guess = csv.guess_separator(text)
  candidates: List<csv.Separator> = [guess, '\t', ',', ';']
  candidates.first_where(separator => splits_headings(text, separator)) else guess
}

fn splits_headings(text: Str, separator: csv.Separator) -> Bool {
  repaired = repair(text, separator)
  var reader = csv.reader(repaired, separator)
  (reader.next() catch _ { return false }) and reader.row.size > 1
}

// Puts quotes around any cell that has a quote of its own, such as the inch mark in `6"`. Between
// tabs, that includes `"Stop" means what?`, which a spreadsheet copies as it is.
fn repair(text: Str, separator: csv.Separator) -> Text {
  quotes: csv.QuoteMode = if separator == '\t' { :allow_stray } else { :allow_bare }
  csv.repair(text, separator, csv.Leniency { quotes })
}
