// What the trainer entered, word for word. The quiz is read afresh from this at each visit.
import json { Json }
import ../rules/marking { is_right, mark, still_counts }
import ../rules/names { fold_name }
import ../rules/quiz { Choices, PassMark, Question, Quiz, Trainee }
import ../rules/verdict { Verdicts }
import ./answer_key { KeyQuestion, read_key, real_choices, says_must_know }
import ./answers { Answers, read_answers }
import ./sheet { read_sheet }
import ./spelling { question_id, read_choice }

pub data Pasted {
  title: Text = "",
  key_text: Text = "",
  answers_text: Text = "",
  pass_mark: PassMark = 80,
  class_order: List<Text> = [],
}

pub Pasted is Json

pub fn Pasted.read_quiz(self) -> Quiz {
  // What was read reaches the marking unchanged.
  claim if succeeds {
    found = read_key(@key_text)
    result.must_know == found.must_know
      and result.pass_mark == @pass_mark
      and result.trainees == read_answers(@answers_text, found.questions).trainees
      and result.questions.size == found.questions.size
      and every at, question in found.questions { is_marked_alike(result.questions[at], question) }
  }

  answer_key = read_key(@key_text)
  answers = read_answers(@answers_text, answer_key.questions)
  Quiz {
    questions: List.filled_by(answer_key.questions.size, at => {
      listed = answer_key.questions[at]
      Question {
        id: listed.id,
        topic: listed.topic,
        keyed: listed.keyed,
        wording: listed.wording,
        choices: choices_of(listed, at, answers),
      }
    }),
    must_know: answer_key.must_know,
    trainees: answers.trainees,
    classes: @in_order(answers.classes),
    pass_mark: @pass_mark,
  }
}

spec fn is_marked_alike(one: Question, other: KeyQuestion) -> Bool {
  one.id == other.id
    and one.topic == other.topic
    and one.keyed == other.keyed
    and match one.choices {
      :worded(options) => options == other.options and not options.is_empty()
      :unworded(_, _) => other.options.is_empty()
    }
}

// Puts classes in the trainer's order. Any that it doesn't have were added since, and so go last.
pub fn Pasted.in_order(self, classes: [Text]) -> List<Text> {
  claim is_permutation(result, classes)

  // A class that the trainer placed never comes after a newer one, or one that wasn't placed.
  spec placed = @class_order.map(class => fold_name(class))
  claim every at in 1..result.size {
    if placed.find(fold_name(result[at])) is some(place) {
      placed.find(fold_name(result[at - 1])) is some(earlier) and earlier <= place
    }
  }

  order = @class_order.map(class => fold_name(class))
  classes.sorted_by(class => order.find(fold_name(class)) else order.size)
}

// If the key doesn't list a question's choices, they're its answer and whatever anyone chose.
fn choices_of(question: KeyQuestion, at: Int, answers: Answers) -> Choices {
  if not question.options.is_empty() { return :worded(question.options) }
  var seen: List<Text> = [question.keyed]
  for trainee in answers.trainees {
    if trainee.answer(at) is some(choice) and not seen.has(choice) { seen.push(choice) }
  }

  :unworded(seen.sorted(), answers.kinds[at])
}

// The harm to rule out, from the pasted cells to the result. If the key's row `flagged` says yes,
// then whoever passes has a right answer in their own row, under each question on that row's topic.
pub proof fn a_pass_is_backed_by_the_cells(
  pasted: Pasted,
  verdicts: Verdicts,
  seat: Size,
  flagged: Size,
  at: Size,
  column: Size,
) {
  require pasted.read_quiz() returns _

  spec quiz = pasted.read_quiz()
  spec key_sheet = read_sheet(pasted.key_text)
  spec questions = read_key(pasted.key_text).questions
  spec sheet = read_sheet(pasted.answers_text)
  spec rows = sheet.rows.filter(row => row.cells != sheet.headings)

  require flagged < key_sheet.rows.size and says_must_know(key_sheet, key_sheet.rows[flagged])
  require at < questions.size and still_counts(verdicts, quiz.questions[at])
  require fold_name(questions[at].topic) == fold_name(questions[flagged].topic)
  require seat < rows.size and mark(quiz, verdicts, quiz.trainees[seat]).result == :passed

  require column < sheet.headings.size and question_id(sheet.headings[column]) == questions[at].id

  claim is_right(
    verdicts,
    quiz.questions[at],
    read_choice(rows[seat].cell(column), questions[at].options),
  )

  prove is_right(verdicts, quiz.questions[at], quiz.trainees[seat].answer(at))
}

// Nor may a pass come from accepting every choice that the key's row really has, whatever is in its
// unused cells.
pub proof fn accepting_both_choices_passes_nobody(
  pasted: Pasted,
  verdicts: Verdicts,
  trainee: Trainee,
  at: Size,
) {
  require pasted.read_quiz() returns _

  spec quiz = pasted.read_quiz()
  spec key_sheet = read_sheet(pasted.key_text)

  require at < key_sheet.rows.size

  spec question = quiz.questions[at]
  spec choices = real_choices(key_sheet, key_sheet.rows[at])

  require choices.size == 2
  require verdicts.get(question.id) is some(:accept_two(first, second))
    and first != second
    and every one in choices { one.choice == first or one.choice == second }

  claim not still_counts(verdicts, question)
  claim if quiz.must_know.has(question.topic)
      and every other in quiz.questions { other.topic != question.topic or other == question } {
    mark(quiz, verdicts, trainee).result != :passed
  }

  prove question.choices is :worded(options) and options == choices
}
