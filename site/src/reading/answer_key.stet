// Reads the key, which has a row for each question.
import ../rules/names { fold_name }
import ../rules/quiz { AnswerKind, Option }
import ./headings { find_column, is_one_of, needed_column, sole_column }
import ./row { Row }
import ./sheet { Sheet, read_sheet }
import ./spelling {
  Names, is_another_letter, is_blank, is_ditto, kinds_of, question_id, question_number, read_choice,
}

const number_headings: List<Str> = ["#", "Number", "Id", "Q", "Question"]
const answer_headings: List<Str> = ["Answer", "Key", "Correct", "Correct answer"]
const topic_headings: List<Str> = ["Topic"]
const must_know_headings: List<Str> = ["Must know", "Critical"]

// What the key alone says of a question. `options` are its worded choices. If it has none, it's
// unworded, and `keyed_kinds` are the kinds that its answer could be of.
pub data KeyQuestion {
  id: Text,
  topic: Text,
  keyed: Text,
  wording: Text,
  options: List<Option>,
  keyed_kinds: List<AnswerKind>,
}

pub data AnswerKey { questions: List<KeyQuestion> = [], must_know: List<Text> = [] }

// The topics that aren't must-know.
pub fn AnswerKey.other_topics(self) -> List<Text> {
  claim every topic: Text {
    result.has(topic)
      == (not @must_know.has(topic) and any question in @questions { question.topic == topic })
  }

  var topics = List<Text>()
  for question in @questions {
    if not @must_know.has(question.topic) and not topics.has(question.topic) {
      topics.push(question.topic)
    }
  }

  topics
}

pub fn read_key(text: Str) -> AnswerKey {
  claim if succeeds {
    is_key_of(result, read_sheet(text)) and are_told_apart(result.questions)
  }

  claim if succeeds {
    every question in result.questions { is_never_misread(question.options) }
  }

  key_in(read_sheet(text))
}

fn key_in(sheet: Sheet) -> AnswerKey {
  claim if succeeds { is_key_of(result, sheet) }

  // No two questions share an id, so a verdict is on just one. A topic has just one spelling, so a
  // yes covers all of its questions.
  claim if succeeds { are_told_apart(result.questions) }
  claim if succeeds {
    every question in result.questions { is_never_misread(question.options) }
  }

  refuse_uneven_rows(sheet)
  sheet.refuse_cells_beyond_headings()
  columns = columns_in(sheet)

  var found = AnswerKey {}, topics = Names()
  for done, row in sheet.rows {
    invariant found.questions.size == done and are_told_apart(found.questions)
    invariant every question in found.questions { topics.has_settled(question.topic) }
    invariant every at, question in found.questions {
      is_question_in(question, sheet, sheet.rows[at]) and is_never_misread(question.options)
    }

    invariant every listed: Text {
      found.must_know.has(listed) == any at, question in found.questions {
        question.topic == listed and is_yes(sheet.rows[at].cell(columns.must_know))
      }
    }

    id = read_id(sheet, row, columns.id, found.questions)
    topic = topics.settle(row.cell(columns.topic))
    refuse_missing_topic(row, id, topic)
    if read_must_know(row, columns.must_know) and not found.must_know.has(topic) {
      found.must_know.push(topic)
    }

    found.questions.push(read_question(sheet, row, columns, id, topic))
  }

  found
}

data Columns { id: Int, answer: Int, topic: Int, must_know: Int, wording: Int? }

fn columns_in(sheet: Sheet) -> Columns {
  id = find_column(sheet, number_headings) else needed_column(sheet, ["Question"])
  answer = sole_column(sheet, answer_headings)
  topic = sole_column(sheet, topic_headings)

  // This isn't optional, or a misspelled heading would quietly switch off the must-know rule.
  must_know = sole_column(sheet, must_know_headings)

  // If another column has the numbers, "Question" has the wording.
  var wording = find_column(sheet, ["Wording", "Text", "Question text", "Question"])
  if wording == id { wording = none }
  Columns { id, answer, topic, must_know, wording }
}

fn refuse_uneven_rows(sheet: Sheet) {
  claim succeeds == every row in sheet.rows { row.cells.size == sheet.headings.size }

  advice = "Look for a comma or a stray quote, or blank cells left off the end."
  for row in sheet.rows { sheet.refuse_uneven_row(row, "it", advice: advice) }
}

fn read_id(sheet: Sheet, row: Row, column: Int, earlier: [KeyQuestion]) -> Text {
  refuse_two_numbers(sheet, row)
  id = question_id(row.cell(column))
  if id.is_empty() { fail row.problem("the question has no number.") }
  if earlier.any(other => other.id == id) { fail row.problem("{id} is listed twice.") }
  id
}

fn refuse_two_numbers(sheet: Sheet, row: Row) {
  claim if succeeds { has_one_number(sheet, row) }

  var earlier: Int? = none
  for column, heading in sheet.headings {
    invariant every at in 0..column {
      if is_one_of(sheet.headings[at], number_headings) {
        question_number(row.cell(at)) is none or question_number(row.cell(at)) == earlier
      }
    }

    if not is_one_of(heading, number_headings) { continue }
    number = question_number(row.cell(column)) else continue
    if earlier is some(other) and other != number {
      fail row.problem(
        "it's numbered both Q{other} and Q{number}. Make them agree, or remove one of those columns."
      )
    }

    earlier = number
  }
}

fn refuse_missing_topic(row: Row, id: Str, topic: Str) {
  if topic.is_empty() { fail row.problem("{id} has no topic.") }
  if is_ditto(topic) {
    fail row.problem("{id} has a ditto mark for its topic. Write it out in full.")
  }
}

fn read_must_know(row: Row, column: Int) -> Bool {
  read_yes(row.cell(column)) else fail row.problem("“Must know” has to be yes, no or blank.")
}

fn read_yes(text: Str) -> Bool? {
  claim (result == some(true)) == is_yes(text)

  // A tick or a misspelled yes is refused, and never taken for a no.
  claim (result == some(false)) == (text.lower_ascii() is "no" | "n" | "false" | "0" | "")

  match text.lower_ascii() {
    "yes" | "y" | "true" | "1" | "x" => true
    "no" | "n" | "false" | "0" | "" => false
    else => none
  }
}

fn read_question(sheet: Sheet, row: Row, columns: Columns, id: Text, topic: Text) -> KeyQuestion {
  options = read_options(sheet, row)
  refuse_letters_as_wordings(row, id, options)
  answer = row.cell(columns.answer)
  KeyQuestion {
    id,
    topic,
    keyed: read_choice(answer, options)
      else fail row.problem("the answer to {id} has to be one of its choices, such as A."),
    wording: row.cell(columns.wording),
    keyed_kinds: if options.is_empty() { kinds_of(answer) } else { [] },
    options,
  }
}

fn refuse_letters_as_wordings(row: Row, id: Str, options: [Option]) {
  option = options.first_where(it => is_another_letter(it, options)) else return
  fail row.problem(
    "in {id}, the wording “{option.wording}” is another choice's letter. "
      + "Reword it in both sheets, such as “Class {option.wording}”."
  )
}

fn read_options(sheet: Sheet, row: Row) -> List<Option> {
  claim result == real_choices(sheet, row)

  lettered_cells(sheet, row).filter(option => not is_unused(option.wording))
}

fn lettered_cells(sheet: Sheet, row: Row) -> List<Option> {
  ["A", "B", "C", "D", "E", "F", "G", "H"].map(choice => Option {
    choice,
    wording: row.cell(find_column(sheet, [choice, "Option {choice}"])),
  })
}

// People fill in the cells of the choices that a question doesn't have.
fn is_unused(cell: Str) -> Bool { is_blank(cell) or cell.lower_ascii() == "n/a" }

// Each row gives a question, and has one cell for each heading. A topic is must-know just if one of
// its rows says so.
pub spec fn is_key_of(found: AnswerKey, sheet: Sheet) -> Bool {
  found.questions.size == sheet.rows.size
    and (every at, question in found.questions { is_question_in(question, sheet, sheet.rows[at]) })
    and every topic: Text {
      found.must_know.has(topic) == any at, question in found.questions {
        question.topic == topic and says_must_know(sheet, sheet.rows[at])
      }
    }
}

spec fn is_question_in(question: KeyQuestion, sheet: Sheet, row: Row) -> Bool {
  row.cells.size == sheet.headings.size
    and has_one_number(sheet, row)
    and question.options == real_choices(sheet, row)
    and every column, heading in sheet.headings {
      (if is_one_of(heading, topic_headings) {
        fold_name(question.topic) == fold_name(row.cell(column))
      })
        and if is_one_of(heading, answer_headings) {
          read_choice(row.cell(column), question.options) == question.keyed
            and if question.options.is_empty() {
              question.keyed_kinds == kinds_of(row.cell(column))
            }
        }
    }
}

// A question's choices are all of its row's lettered cells that say something.
pub spec fn real_choices(sheet: Sheet, row: Row) -> [Option] {
  lettered_cells(sheet, row).filter(cell => {
    cell.wording is not ("" | "-" | "–" | "—") and cell.wording.lower_ascii() != "n/a"
  })
}

// Whichever column the answers were numbered from, it gives the row the same number.
spec fn has_one_number(sheet: Sheet, row: Row) -> Bool {
  every column, heading in sheet.headings {
    every rival, other in sheet.headings {
      if is_one_of(heading, number_headings)
          and is_one_of(other, number_headings)
          and question_number(row.cell(column)) is some(first)
          and question_number(row.cell(rival)) is some(second) {
        first == second
      }
    }
  }
}

pub spec fn says_must_know(sheet: Sheet, row: Row) -> Bool {
  any column, heading in sheet.headings {
    is_one_of(heading, must_know_headings) and is_yes(row.cell(column))
  }
}

// Whoever writes a choice's wording, in either sheet, is never taken to mean another choice.
spec fn is_never_misread(options: [Option]) -> Bool {
  every option in options {
    if read_choice(option.wording, options) is some(found) { found == option.choice }
  }
}

spec fn is_yes(cell: Text) -> Bool { cell.lower_ascii() is "yes" | "y" | "true" | "1" | "x" }

spec fn are_told_apart(questions: [KeyQuestion]) -> Bool {
  every at, one in questions {
    every earlier in 0..at {
      other = questions[earlier]
      one.id != other.id
        and (one.topic == other.topic or fold_name(one.topic) != fold_name(other.topic))
    }
  }
}
