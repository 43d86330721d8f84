// Reads the answers, which have a row for each trainee and a column for each question.
import unicode
import ../rules/quiz { Question, Trainee }
import ./sheet { Problem, Row, Sheet, is_one_of, read_sheet }
import ./spelling { Names, question_id, read_choice, worded_as }

const name_headings: List<Str> = ["Name", "Trainee", "Full name"]

// `classes` are in the order that they first appear, and `ignored` lists the unused headings.
pub data Answers { trainees: List<Trainee>, classes: List<Text>, ignored: List<Text> }

pub fn read_answers(text: Str, questions: [Question]) -> Answers {
  sheet = read_sheet(text)
  name_column = sheet.needed_column(name_headings)
  class_column = sheet.column(["Class", "Intake", "Group", "Session", "Date"])
  columns = questions.map(question => column_for(sheet, question))

  var trainees = List<Trainee>(), classes = Names(), seen = Set<(Text, Text)>()
  for row in sheet.rows {
    // A class that's pasted under another often brings its own headings.
    if row.cells == sheet.headings { continue }
    name = row.cell(name_column)
    if is_one_of(name, name_headings) {
      fail row.problem("these headings differ from the first row's.")
    }

    if name.is_empty() { fail row.problem("the name is missing.") }

    class = classes.settle(if class_column is none { "Everyone" } else { row.cell(class_column) })
    if class.is_empty() { fail row.problem("{name} has no class.") }
    if not seen.add((unicode.name_key(name), class)) {
      fail row.problem(
        "{name} is in this class twice. If they're two people, tell their names apart."
      )
    }

    // There's no telling which cell was left out, so any of the answers could be out of place.
    if columns.any(column => column >= row.cells.size) {
      fail row.problem("{name} has too few answers. Put a dash for each blank.")
    }

    answers = List.filled_by(questions.size, at => read_answer(row, columns[at], questions[at]))
    trainees.push(Trainee { name, class, answers })
  }

  if trainees.is_empty() {
    fail Problem { message: "There are headings here, but no trainees." }
  }

  var ignored = List<Text>()
  for at, heading in sheet.headings {
    is_used = at == name_column or class_column == at or columns.has(at)
    if not is_used and not heading.is_empty() { ignored.push(heading) }
  }

  Answers { trainees, classes: classes.all(), ignored }
}

fn column_for(sheet: Sheet, question: Question) -> Int {
  if sheet.headings.count(heading => question_id(heading) == question.id) > 1 {
    fail Problem { message: "There's more than one column for {question.id}." }
  }

  sheet.headings.find_where(heading => question_id(heading) == question.id)
    else fail Problem { message: "The key has {question.id}, but there's no column for it here." }
}

fn read_answer(row: Row, column: Int, question: Question) -> Text? {
  cell = row.cell(column)
  if cell is "" | "-" | "–" | "—" { return none }
  if read_choice(cell, question.options) is some(choice) { return choice }
  if worded_as(cell, question.options).size > 1 {
    fail row.problem("“{cell}” could be more than one choice for {question.id}. Put its letter.")
  }

  fail row.problem("“{cell}” isn't a choice for {question.id}. Put a dash for a spoiled answer.")
}
