// A quiz as it was sat. Verdicts are kept apart from it, so nothing here changes after it's read.

pub type PassMark = Int where 1 <= it <= 100, "Enter a whole number from 1 to 100."

// One of a question's answers. Its `choice` is what a trainee writes, such as "B".
pub data Option { choice: Text, wording: Text = "" }

// The ways to answer a question whose choices the key doesn't word.
pub table AnswerKind | label: Str      | choices: Str {
  true_false         | "true or false" | "T F"
  yes_no             | "yes or no"     | "Y N"
  letters            | "letters"       | "A B C D E F G H"
  digits             | "digits"        | "1 2 3 4 5 6 7 8 9"
}

// `keyed` is the choice that the original key calls right. `kinds` are those that an unworded
// question could be of. There may be two, since F is both a letter and false.
pub data Question {
  id: Text,
  topic: Text,
  keyed: Text,
  wording: Text = "",
  options: List<Option> = [],
  kinds: List<AnswerKind> = [],
}

// `answers` has a choice for each question, in the quiz's order, or none where it was left blank.
pub data Trainee { name: Text, class: Text, answers: List<Text?> }

// `must_know` lists topics, and `classes` runs from the oldest to the newest.
pub data Quiz {
  questions: List<Question>,
  must_know: List<Text>,
  trainees: List<Trainee>,
  classes: List<Text>,
  pass_mark: PassMark,
}

pub fn Question.choices(self) -> List<Text> { @options.map(option => option.choice) }

// Whether the key lists its choices. If not, `options` has just those that have been seen.
pub fn Question.is_worded(self) -> Bool { @options.any(option => not option.wording.is_empty()) }

// Whether the key lists its choices, and this isn't one of them.
pub fn Question.lacks(self, choice: Text) -> Bool { @is_worded() and not @choices().has(choice) }

// What an unworded question's kind allows, and neither the key nor anyone chose.
pub fn Question.unchosen(self) -> List<Text> {
  seen = @choices()

  // T, Y and N are taken for words if they can be, but F alone could as well be one of A to H.
  likely = @kinds.filter(kind => kind != :letters or @kinds.size == 1 or seen == ["F"])
  likely
    .flat_map(kind => kind.choices.words().list().map(choice => Text(choice)))
    .filter(choice => not seen.has(choice))
}

pub fn Trainee.answer(self, at: Int) -> Text? {
  claim if 0 <= at < @answers.size { result == @answers[at] } else { result is none }

  @answers.get(at) else none
}

pub fn Trainee.chose(self, at: Int, choice: Str) -> Bool {
  @answer(at) is some(answer) and answer == choice
}
