// Reads the answers, which have a row for each trainee and a column for each question.
import ../rules/names { Person }
import ../rules/quiz { AnswerKind, Trainee }
import ./answer_key { KeyQuestion }
import ./headings { find_column, is_one_of, needed_column }
import ./row { Problem, Row }
import ./sheet { Sheet, read_sheet }
import ./spelling { Names, is_blank, is_ditto, kinds_of, question_id, read_choice, worded_as }

const name_headings: List<Str> = ["Name", "Trainee", "Full name"]

// `classes` are in the order that they first appear, and `ignored` lists the unused headings.
// `kinds` has, for each question, those that fit its key and all of its answers.
pub data Answers {
  trainees: List<Trainee>,
  classes: List<Text>,
  ignored: List<Text>,
  kinds: List<List<AnswerKind>>,
}

pub fn read_answers(text: Str, questions: [KeyQuestion]) -> Answers {
  claim if succeeds {
    are_trainees_of(result.trainees, read_sheet(text), questions)
      and are_told_apart(result.trainees)
  }

  claim if succeeds { result.kinds.size == questions.size }

  answers_in(read_sheet(text), questions)
}

fn answers_in(sheet: Sheet, questions: [KeyQuestion]) -> Answers {
  claim if succeeds { are_trainees_of(result.trainees, sheet, questions) }
  claim if succeeds { are_told_apart(result.trainees) }
  claim if succeeds { result.kinds.size == questions.size }

  sheet.refuse_cells_beyond_headings()
  columns = columns_in(sheet, questions)

  // A class that's pasted under another often brings its own headings.
  rows = sheet.rows.filter(row => row.cells != sheet.headings)
  if rows.is_empty() {
    fail Problem { message: "There are headings here, but no trainees." }
  }

  var classes = Names()
  trainees = read_trainees(sheet, rows, columns, questions, edit classes)
  kinds = kinds_by_question(sheet, rows, columns, questions)
  Answers { trainees, classes: classes.all(), ignored: unused_headings(sheet, columns), kinds }
}

// `answers` has the column of each question, in the key's order.
data Columns { name: Int, class: Int?, answers: List<Int> }

fn columns_in(sheet: Sheet, questions: [KeyQuestion]) -> Columns {
  claim if succeeds { result.name == find_column(sheet, name_headings) }
  claim if succeeds { are_columns_of(result.answers, sheet, questions) }

  Columns {
    name: needed_column(sheet, name_headings),
    class: find_column(sheet, ["Class", "Intake", "Group", "Session", "Date"]),
    answers: questions.map(question => column_for(sheet, question)),
  }
}

fn column_for(sheet: Sheet, question: KeyQuestion) -> Int {
  claim if succeeds {
    has_one_column(sheet, question) and every at, heading in sheet.headings {
      (question_id(heading) == question.id) == (at == result)
    }
  }

  if sheet.headings.count(heading => question_id(heading) == question.id) > 1 {
    fail Problem { message: "There's more than one column for {question.id}." }
  }

  sheet.headings.find_where(heading => question_id(heading) == question.id)
    else fail Problem { message: "The key has {question.id}, but there's no column for it here." }
}

fn unused_headings(sheet: Sheet, columns: Columns) -> List<Text> {
  var unused = List<Text>()
  for at, heading in sheet.headings {
    is_used = at == columns.name or columns.class == at or columns.answers.has(at)
    if not is_used and not heading.is_empty() { unused.push(heading) }
  }

  unused
}

fn read_trainees(
  sheet: Sheet,
  rows: [Row],
  columns: Columns,
  questions: [KeyQuestion],
  edit classes: Names,
) -> List<Trainee> {
  proved require are_columns_of(columns.answers, sheet, questions)
  proved require columns.name == find_column(sheet, name_headings)
  claim if succeeds { result.size == rows.size and are_told_apart(result) }
  claim if succeeds {
    every seat, trainee in result { is_trainee_in(trainee, sheet, rows[seat], questions) }
  }

  var trainees = List<Trainee>(), seen = Set<Person>()
  for row in rows {
    invariant every one in trainees { seen.has(Person(one.name, one.class)) }

    name = read_name(row, columns.name)
    class = read_class(row, columns.class, name, edit classes)
    if not seen.add(Person(name, class)) {
      fail row.problem(
        "{name} is in this class twice. If they're two people, tell their names apart."
      )
    }

    sheet.refuse_uneven_row(row, name)
    trainees.push(Trainee { name, class, answers: read_row(row, columns.answers, questions) })
  }

  trainees
}

fn read_name(row: Row, column: Int) -> Text {
  name = row.cell(column)
  if is_one_of(name, name_headings) {
    fail row.problem("these headings differ from the first row's.")
  }

  if name.is_empty() { fail row.problem("the name is missing.") }
  name
}

fn read_class(row: Row, column: Int?, name: Str, edit classes: Names) -> Text {
  class = classes.settle(if column is none { "Everyone" } else { row.cell(column) })
  if class.is_empty() { fail row.problem("{name} has no class.") }
  if is_ditto(class) {
    fail row.problem("{name} has a ditto mark for a class. Write it out in full.")
  }

  class
}

fn read_row(row: Row, columns: [Int], questions: [KeyQuestion]) -> List<Text?> {
  require columns.size == questions.size
  claim if succeeds {
    result.size == questions.size
      and every at, answer in result { is_answer_in(answer, row.cell(columns[at]), questions[at]) }
  }

  var answers = List<Text?>()
  for at, question in questions { answers.push(read_answer(row, columns[at], question)) }

  answers
}

fn read_answer(row: Row, column: Int, question: KeyQuestion) -> Text? {
  claim if succeeds { is_answer_in(result, row.cell(column), question) }

  cell = row.cell(column)
  if is_blank(cell) { return none }
  if read_choice(cell, question.options) is some(choice) { return choice }
  if worded_as(cell, question.options).size > 1 {
    fail row.problem("“{cell}” could be more than one choice for {question.id}. Put its letter.")
  }

  fail row.problem("“{cell}” isn't a choice for {question.id}. Put a dash for a spoiled answer.")
}

fn kinds_by_question(
  sheet: Sheet,
  rows: [Row],
  columns: Columns,
  questions: [KeyQuestion],
) -> List<List<AnswerKind>> {
  proved require are_columns_of(columns.answers, sheet, questions)
  claim if succeeds {
    result.size == questions.size
      and every question in questions { has_one_kind(sheet, rows, question) }
  }

  var kinds = List<List<AnswerKind>>()
  for at, question in questions {
    kinds.push(shared_kinds(question, rows, columns.answers[at]))
  }

  kinds
}

// The kinds that fit both the key's answer to a question and everyone's answers.
fn shared_kinds(question: KeyQuestion, rows: [Row], column: Int) -> List<AnswerKind> {
  claim if succeeds and not question.keyed_kinds.is_empty() {
    any kind in question.keyed_kinds { are_all_in(kind, rows, column) }
  }

  claim if succeeds {
    every kind: AnswerKind {
      result.has(kind) == (question.keyed_kinds.has(kind) and are_all_in(kind, rows, column))
    }
  }

  var shared = copy question.keyed_kinds
  if shared.is_empty() { return shared }
  for row in rows {
    cell = row.cell(column)
    if is_blank(cell) { continue }
    own = kinds_of(cell)
    if not shared.any(kind => own.has(kind)) {
      fail row.problem(
        "“{cell}” doesn't fit {question.id}, whose key and answers so far are {shared[0].label}."
      )
    }

    shared.retain(kind => own.has(kind))
  }

  shared
}

// Each question has one column, and each row gives one trainee, unless it repeats the headings.
pub spec fn are_trainees_of(trainees: [Trainee], sheet: Sheet, questions: [KeyQuestion]) -> Bool {
  rows = sheet.rows.filter(row => row.cells != sheet.headings)
  trainees.size == rows.size
    and (every question in questions { has_one_column(sheet, question) })
    and (every question in questions { has_one_kind(sheet, rows, question) })
    and every seat, trainee in trainees { is_trainee_in(trainee, sheet, rows[seat], questions) }
}

// A name and a class pick out one trainee, so a save can tell whose result would change. This makes
// the Person just as `read_trainees` does, since the prover has to know that the call returns.
spec fn are_told_apart(trainees: [Trainee]) -> Bool {
  every seat, one in trainees {
    every earlier in 0..seat {
      Person(one.name, one.class) != Person(trainees[earlier].name, trainees[earlier].class)
    }
  }
}

spec fn are_columns_of(columns: [Int], sheet: Sheet, questions: [KeyQuestion]) -> Bool {
  columns.size == questions.size and every at, question in questions {
    has_one_column(sheet, question) and every column, heading in sheet.headings {
      (question_id(heading) == question.id) == (column == columns[at])
    }
  }
}

spec fn has_one_column(sheet: Sheet, question: KeyQuestion) -> Bool {
  sheet.headings.count(heading => question_id(heading) == question.id) == 1
}

// An unworded question's key and answers are of one kind, so nobody is marked wrong for how they
// wrote.
spec fn has_one_kind(sheet: Sheet, rows: [Row], question: KeyQuestion) -> Bool {
  every column, heading in sheet.headings {
    if question_id(heading) == question.id and not question.keyed_kinds.is_empty() {
      any kind in question.keyed_kinds { are_all_in(kind, rows, column) }
    }
  }
}

spec fn are_all_in(kind: AnswerKind, rows: [Row], column: Int) -> Bool {
  every row in rows {
    row.cell(column) is "" | "-" | "–" | "—" or kinds_of(row.cell(column)).has(kind)
  }
}

spec fn is_trainee_in(trainee: Trainee, sheet: Sheet, row: Row, questions: [KeyQuestion]) -> Bool {
  row.cells.size == sheet.headings.size
    and trainee.name == row.cell(find_column(sheet, name_headings))
    and trainee.answers.size == questions.size
    and every at, question in questions {
      every column, heading in sheet.headings {
        if question_id(heading) == question.id {
          is_answer_in(trainee.answers[at], row.cell(column), question)
        }
      }
    }
}

spec fn is_answer_in(answer: Text?, cell: Text, question: KeyQuestion) -> Bool {
  if cell is "" | "-" | "–" | "—" { return answer is none }
  answer is not none and answer == read_choice(cell, question.options)
}
