// Finds a sheet's columns by their headings.
import unicode
import ./row { Problem }
import ./sheet { Sheet }

// Finds the column that has the earliest of `names` as its heading.
pub fn find_column(sheet: Sheet, names: [Str]) -> Int? {
  claim if result is none {
    every heading in sheet.headings { not is_one_of(heading, names) }
  }

  claim if result is some(at) {
    0 <= at < sheet.headings.size and is_one_of(sheet.headings[at], names)
  }

  for name in names {
    if sheet.headings.find_where(heading => plain(heading) == plain(name)) is some(at) { return at }
  }

  none
}

pub fn needed_column(sheet: Sheet, names: [Str]) -> Int {
  find_column(sheet, names)
    else fail Problem { message: "The first row needs a heading “{names[0]}”." }
}

// For a column that decides who passes, where the wrong one of two mustn't be picked.
pub fn sole_column(sheet: Sheet, names: [Str]) -> Int {
  claim if succeeds {
    0 <= result < sheet.headings.size
      and every at, heading in sheet.headings { is_one_of(heading, names) == (at == result) }
  }

  rivals = sheet.headings.filter(heading => is_one_of(heading, names))
  if rivals.size > 1 {
    fail Problem { message: "There's more than one column for “{names[0]}”: {rivals.join(", ")}" }
  }

  needed_column(sheet, names)
}

pub fn is_one_of(heading: Str, names: [Str]) -> Bool {
  names.any(name => plain(heading) == plain(name))
}

// "Must-know?" and "must know" are the same heading.
fn plain(heading: Str) -> Text {
  unicode.lower(heading).replace(" ", "").replace("-", "").replace("_", "").replace("?", "")
}
