// Reads the key, which has a row for each question.
import ../rules/quiz { Option, Question }
import ./sheet { Row, Sheet, read_sheet }
import ./spelling { Names, question_id, read_choice }

pub data AnswerKey { questions: List<Question> = [], must_know: List<Text> = [] }

pub fn read_key(text: Str) -> AnswerKey {
  sheet = read_sheet(text)
  id_column = sheet.column(["#", "Number", "Id", "Q"]) else sheet.needed_column(["Question"])
  answer_column = sheet.sole_column(["Answer", "Key", "Correct", "Correct answer"])
  topic_column = sheet.sole_column(["Topic"])

  // This isn't optional, or a misspelled heading would quietly switch off the must-know rule.
  must_know_column = sheet.sole_column(["Must know", "Critical"])

  // If another column has the numbers, "Question" has the wording.
  var wording_column = sheet.column(["Wording", "Text", "Question text", "Question"])
  if wording_column == id_column { wording_column = none }

  var found = AnswerKey {}, topics = Names()
  for row in sheet.rows {
    id = question_id(row.cell(id_column))
    if id.is_empty() { fail row.problem("the question has no number.") }
    if found.questions.any(other => other.id == id) { fail row.problem("{id} is listed twice.") }

    topic = topics.settle(row.cell(topic_column))
    if topic.is_empty() { fail row.problem("{id} has no topic.") }
    is_must_know = read_yes(row.cell(must_know_column))
      else fail row.problem("“Must know” has to be yes, no or blank.")
    if is_must_know and not found.must_know.has(topic) { found.must_know.push(topic) }

    options = read_options(sheet, row)
    keyed = read_choice(row.cell(answer_column), options)
      else fail row.problem("the answer to {id} has to be one of its choices, such as A.")
    found.questions.push(Question { id, topic, keyed, wording: row.cell(wording_column), options })
  }

  found
}

fn read_yes(text: Str) -> Bool? {
  match text.lower_ascii() {
    "yes" | "y" | "true" | "1" | "x" => true
    "no" | "n" | "false" | "0" | "" => false
    else => none
  }
}

fn read_options(sheet: Sheet, row: Row) -> List<Option> {
  ["A", "B", "C", "D", "E", "F", "G", "H"]
    .map(choice => Option { choice, wording: row.cell(sheet.column([choice, "Option {choice}"])) })
    .filter(option => not option.wording.is_empty())
}
