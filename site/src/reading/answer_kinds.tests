// An unworded question's key and answers have to be all of one kind.
import ./helpers { key_headings, problem_with, results }

test "a second row of headings under another name doesn't become a trainee who failed" {
  expect problem_with(
    "{key_headings}\n1,A,Gas,yes\n2,B,PPE,no",
    "Name,1,2\nAna,A,B\nStudent,2,1\nBen,A,B",
  ) == "Row 3: “2” doesn't fit Q1, whose key and answers so far are letters."
}

test "Yes isn't marked wrong against True, and T is right" {
  expect problem_with("{key_headings}\n1,True,Gas,yes", "Name,1\nAna,Yes")
    == "Row 2: “Yes” doesn't fit Q1, whose key and answers so far are true or false."
  expect results("{key_headings}\n1,True,Gas,yes", "Name,1\nAna,T") == ["Ana Pass"]
}

const families: List<List<Text>> = [
  ["A", "h", "Z", "T", "f", "Y", "n"],
  ["0", "1", "9"],
  ["True", "FALSE", "T", "f"],
  ["Yes", "no", "Y", "n"],
]

fn are_one_family(cells: [Text]) -> Bool {
  families.any(family => cells.all(cell => cell is "" | "-" or family.has(cell)))
}

test "any key and two answers are refused just if they mix kinds, at the first row that does" {
  spellings = families.flat_map(family => family)
  for keyed in spellings {
    for first in spellings + ["", "-"] {
      for second in spellings + ["", "-"] {
        problem =
          problem_with("{key_headings}\n1,{keyed},Gas,yes", "Name,1\nAna,{first}\nBen,{second}")
        if are_one_family([keyed, first, second]) {
          expect problem == "none"
        } else {
          row = if are_one_family([keyed, first]) { 3 } else { 2 }
          expect problem.starts_with("Row {row}: ") and problem.contains("Q1")
        }
      }
    }
  }
}
