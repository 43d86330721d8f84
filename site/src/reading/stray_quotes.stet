// Two stray quotes read as the quotes around one cell, which swallows all that lies between them.
// That can lose a trainee, or give one another's answers. Mostly the row is then refused for its
// count of cells, so these guesses are for the slips that leave the count right.
//
// Each example is a sheet with the headings Name|Class|1, where | is a tab and / a line break. No
// other guess catches it, as stray_quotes.tests shows.

pub table Sign | reason: Str {
  dittos       | "a ditto mark runs it into a later row. Write the cell out in full."
  phrase       | "a quote runs one cell into the next. Close it or take it out."
  whole_rows   | "a quote runs it into a later row. Put each cell on one line."
}

// `cells` are one row's, before they're trimmed, and `text` is the whole sheet as it was pasted.
pub fn sign_of_stray_quotes(cells: [Text], separator: u8, text: Str) -> Sign? {
  for at, cell in cells {
    if is_between_dittos(cell, separator) { return :dittos }
    if is_joined_by_phrase(cell, text) { return :phrase }
    if holds_rows(cell, separator, at, cells.size - 1 - at) { return :whole_rows }
  }

  none
}

// Catches two ditto marks in different rows, even if one of those rows is short or long:
//
//     Ben|" / Cy|"|B
//
// A ditto mark is a whole cell, so what lies between two starts and ends with a separator or a line
// break. If no row is uneven, `holds_rows` would refuse it too, but wouldn't name the ditto mark.
fn is_between_dittos(cell: Str, separator: u8) -> Bool {
  edges: [u8] = [separator, '\r', '\n']
  bare = cell.replace(" ", "")
  (bare.has('\n') or bare.has('\r'))
    and bare.has(separator)
    and edges.has(bare[0])
    and edges.has(bare[bare.size - 1])
}

// Catches a quoted phrase that opens a cell and runs across a tab, in a row with a cell to spare:
//
//     "Ben|Ma"y|A|B
//
// Splitting allows a cell to open with a quoted phrase, and doesn't stop that phrase at a tab. A
// cell that was properly quoted may also open with a quote and hold a tab, but then the text has
// that cell's quotes doubled.
fn is_joined_by_phrase(cell: Str, text: Str) -> Bool {
  cell.starts_with("\"") and cell.has('\t') and not text.contains(cell.replace("\"", "\"\""))
}

// Catches two quotes in one column of different rows, whatever is beside them in their cells:
//
//     Ben|"May|A / Cy|June"|B
//
// The cell then has several lines. Either its first line has the cells that should come `after` it
// and its last has those that come `before`, or one of its lines is a whole row.
fn holds_rows(cell: Str, separator: u8, before: Int, after: Int) -> Bool {
  lines = cell.replace("\r", "\n").split('\n').list()
  counts = lines.map(line => line.bytes.count(byte => byte == separator))
  if counts.size < 2 { return false }
  (counts.first() == after and counts.last() == before) or counts.has(before + after)
}
