// What the trainer entered, word for word. The quiz is read afresh from this at each visit.
import json { Json }
import ../rules/quiz { Option, PassMark, Question, Quiz, Trainee }
import ./answer_key { read_key }
import ./answers { read_answers }

pub data Pasted {
  title: Text = "",
  key_text: Text = "",
  answers_text: Text = "",
  pass_mark: PassMark = 80,
  class_order: List<Text> = [],
}

pub Pasted is Json

pub fn Pasted.read_quiz(self) -> Quiz {
  answer_key = read_key(@key_text)
  answers = read_answers(@answers_text, answer_key.questions)
  Quiz {
    questions: List.filled_by(
      answer_key.questions.size,
      at => with_options(answer_key.questions[at], at, answers.trainees),
    ),
    must_know: answer_key.must_know,
    trainees: answers.trainees,
    classes: @in_order(answers.classes),
    pass_mark: @pass_mark,
  }
}

// Puts classes in the trainer's order. Any that it doesn't have were added since, and so go last.
pub fn Pasted.in_order(self, classes: [Text]) -> List<Text> {
  classes.sorted_by(class => @class_order.find(class) else @class_order.size)
}

// If the key doesn't list a question's choices, they're its answer and whatever anyone chose.
fn with_options(question: Question, at: Int, trainees: [Trainee]) -> Question {
  if not question.options.is_empty() { return question }
  var choices: List<Text> = [question.keyed]
  for trainee in trainees {
    if trainee.answer(at) is some(choice) and not choices.has(choice) { choices.push(choice) }
  }

  Question { ..question, options: choices.sorted().map(choice => Option { choice }) }
}
