// What the tests of reading share.
import ../rules/marking { mark }
import ../rules/quiz { Quiz }
import ./answer_key { read_key }
import ./pasted { Pasted }

pub const key_headings = "Question,Answer,Topic,Must know"

// Q1 is worded and Q2 isn't.
pub const mixed_key = "{key_headings},A,B\n1,B,Gas,yes,Stay,Leave\n2,True,Signs,no,,"

pub fn quiz_from(key_text: Str, answers_text: Str) -> Quiz {
  Pasted { key_text, answers_text }.read_quiz()
}

// Why the sheets are refused, or "none". Without answers, just the key is read.
pub fn problem_with(key_text: Str, answers_text: Str? = none) -> Text {
  {
    if answers_text is some(text) { _ = quiz_from(key_text, text) } else { _ = read_key(key_text) }
  } catch problem {
    return problem.message
  }

  "none"
}

// The refusal of a key whose row has the wrong number of cells.
pub fn uneven(row: Int, cells: Int, needed: Int) -> Text {
  "Row {row}: it has {cells} cells, but needs {needed}, counting blank ones. "
    + "Look for a comma or a stray quote, or blank cells left off the end."
}

// Each person's result, with the must-know topics that they missed.
pub fn results(key_text: Str, answers_text: Str) -> List<Text> {
  quiz = quiz_from(key_text, answers_text)
  quiz.trainees.map(one => {
    marks = mark(quiz, Map(), one)
    ([one.name, Text(marks.result.label)] + marks.missed).join(" ")
  })
}
