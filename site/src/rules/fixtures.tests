// Short ways to write a quiz in a test.
import time
import ./quiz { Question, Quiz, Trainee }
import ./record { Assessment, Record }
import ./verdict { Verdict, Verdicts }

// Each character of `answers` is a choice, and a dash is a blank.
pub fn trainee(name: Str, answers: Str, class: Str = "May") -> Trainee {
  var choices = List<Text?>()
  for choice in answers.chars {
    choices.push(if choice == '-' { none } else { "{choice}" })
  }

  Trainee { name, class, answers: choices }
}

// Each character is one trainee's answer to Q1. `others` is what they all gave for the rest.
pub fn answering(
  first_answers: Str,
  others: Str = "AAAAAAAAA",
  class: Str = "May",
) -> List<Trainee> {
  first_answers.bytes.map(first => trainee("Someone", "{Char(first)}{others}", class))
}

// Every key is A, and the pass mark is 60%. Q1 is the only question on Gas, Q2 and Q3 are on
// Isolation, and both of those topics are must-know. Q4 to Q10 are on Signs, which isn't.
pub fn small_quiz(trainees: [Trainee]) -> Quiz {
  questions = List.filled_by(10, at => Question {
    id: "Q{at + 1}",
    topic: if at == 0 { "Gas" } else if at < 3 { "Isolation" } else { "Signs" },
    keyed: "A",
    choices: :unworded(["A", "B", "C"], [:letters]),
  })

  var classes = List<Text>()
  for one in trainees {
    if not classes.has(one.class) { classes.push(one.class) }
  }

  Quiz { questions, must_know: ["Gas", "Isolation"], trainees, classes, pass_mark: 60 }
}

// Low is under the pass mark, Chose B misses Gas, and Slipped misses Isolation.
pub fn crew() -> Quiz {
  small_quiz([
    trainee("Low", "AAABBBBBBB"),
    trainee("Chose B", "BAAAAAAAAA"),
    trainee("Perfect", "AAAAAAAAAA"),
    trainee("Slipped", "ABAAAAAAAA"),
  ])
}

pub fn verdicts_of(pairs: [(Text, Verdict)]) -> Verdicts { Map.of(pairs, pair => pair) }

pub fn in_june(day: Int) -> time.Date { time.Date.of(2026, 6, day) else panic("June has that day") }

pub fn recorded(name: Str, assessment: Assessment, day: Int = 15, class: Str = "May") -> Record {
  Record { name, class, assessment, date: in_june(day), assessor: "Shift trainer" }
}
