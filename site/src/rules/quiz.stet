// A quiz as it was sat. Verdicts are kept apart from it, so nothing here changes after it's read.
import ./names { Person }

pub type PassMark = Int where 1 <= it <= 100, "Enter a whole number from 1 to 100."

// An answer that the key words. Its `choice` is the letter that it's under, such as "B".
pub data Option { choice: Text, wording: Text }

// The ways to answer a question whose choices the key doesn't word.
pub table AnswerKind | label: Str      | choices: Str {
  true_false         | "true or false" | "T F"
  yes_no             | "yes or no"     | "Y N"
  letters            | "letters"       | "A B C D E F G H"
  digits             | "digits"        | "1 2 3 4 5 6 7 8 9"
}

// A question is worded if the key lists its choices. Otherwise, all that's known is what was `seen`
// in the key and the answers, and the `kinds` that fit all of that. There may be two kinds, since F
// is both a letter and false.
pub type Choices = worded(List<Option>) | unworded(seen: List<Text>, kinds: List<AnswerKind>)

// `keyed` is the choice that the original key calls right.
pub data Question { id: Text, topic: Text, keyed: Text, wording: Text = "", choices: Choices }

// `answers` has a choice for each question, in the quiz's order, or none where it was left blank.
pub data Trainee { name: Text, class: Text, answers: List<Text?> }

// `must_know` lists topics, and `classes` runs from the oldest to the newest.
pub data Quiz {
  questions: List<Question>,
  must_know: List<Text>,
  trainees: List<Trainee>,
  classes: List<Text>,
  pass_mark: PassMark,
}

// Those that the key lists, or that were seen.
pub fn Choices.known(self) -> List<Text> {
  match self {
    :worded(options) => options.map(option => option.choice)
    :unworded(seen, _) => seen
  }
}

pub fn Choices.wording_of(self, choice: Str) -> Text? {
  :worded(options) = self else return none
  options.first_where(option => option.choice == choice)?.wording
}

pub fn Trainee.person(self) -> Person { Person(@name, @class) }

pub fn Trainee.answer(self, at: Int) -> Text? {
  claim if 0 <= at < @answers.size { result == @answers[at] } else { result is none }

  @answers.get(at) else none
}

pub fn Trainee.chose(self, at: Int, choice: Str) -> Bool {
  @answer(at) is some(answer) and answer == choice
}
