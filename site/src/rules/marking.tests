import ./fixtures { small_quiz, trainee, verdicts_of }
import ./verdict { Verdict }

fn marks_for(answers: Str, verdicts: [(Text, Verdict)]) -> Marks {
  mark(small_quiz([]), verdicts_of(verdicts), trainee("Ana", answers))
}

test "a score exactly on the pass mark passes, and one under it fails" {
  expect marks_for("AAAAAABBBB", []).result == :passed
  expect marks_for("AAAAABBBBB", []).result == :failed
}

test "a wrong or blank must-know answer fails nine out of ten" {
  marks = marks_for(each("AABAAAAAAA", "AA-AAAAAAA"), [])
  expect marks.right == 9 and marks.result == :failed
  expect marks.missed == ["Isolation"]
}

test "a new key gives the mark to one answer and takes it from the other" {
  expect marks_for("BAAAAAAAAA", [("Q1", :rekey("B"))]).result == :passed
  expect marks_for("AAAAAAAAAA", [("Q1", :rekey("B"))]).result == :failed
}

test "accepting two answers doesn't accept a third" {
  expect marks_for(each("AAAAAAAAAA", "BAAAAAAAAA"), [("Q1", :accept_two("A", "B"))]).right == 10
  expect marks_for("CAAAAAAAAA", [("Q1", :accept_two("A", "B"))]).result == :failed
}

test "a withdrawn question leaves both the score and the total" {
  marks = marks_for("AAAAAABBBB", [("Q4", :withdraw)])
  expect marks.right == 5 and marks.counted == 9 and marks.result == :failed
}

test "a mark that's given is one mark, whatever was put, and stays in the total" {
  marks = marks_for(each("AAAAAABBBB", "AAABAABBBB", "AAA-AABBBB"), [("Q4", :give_mark)])
  expect marks.right == 6 and marks.counted == 10 and marks.result == :passed
}

test "a mark that's given doesn't excuse a wrong or blank must-know answer" {
  alone = marks_for(each("BAAAAAAAAA", "-AAAAAAAAA"), [("Q1", :give_mark)])
  expect alone.right == 10 and alone.result == :failed and alone.missed == ["Gas"]
  one_of_two = marks_for("ABAAAAAAAA", [("Q2", :give_mark)])
  expect one_of_two.right == 10 and one_of_two.missed == ["Isolation"]
}

test "giving the mark for a topic's only question leaves the pass of someone who was right" {
  expect marks_for("AAAAAABBBB", [("Q1", :give_mark)]) == marks_for("AAAAAABBBB", [])
}

test "withdrawing a topic's only question holds people whichever way they answered it" {
  marks = marks_for(each("AAAAAAAAAA", "BAAAAAAAAA"), [("Q1", :withdraw)])
  expect marks.result == :on_hold and marks.untested == ["Gas"] and marks.missed.is_empty()
}

test "a topic with two questions is tested until both are withdrawn" {
  expect marks_for("ABAAAAAAAA", [("Q2", :withdraw)]).result == :passed
  expect marks_for("ABBAAAAAAA", [("Q2", :withdraw)]).result == :failed
  expect marks_for("ABBAAAAAAA", [("Q2", :withdraw), ("Q3", :withdraw)]).result == :on_hold
}

test "a quiz with no questions left passes nobody, even with no must-know topics" {
  quiz = Quiz { ..small_quiz([]), must_know: [] }
  verdicts = Map.of(quiz.questions, question => (question.id, Verdict.withdraw))
  expect mark(quiz, verdicts, trainee("Ana", "AAAAAAAAAA")).result == :on_hold
}

// Ana chose `first`, which is accepted with `second` on an unworded Gas question.
fn result_accepting(first: Text, second: Text) -> Result {
  var quiz = small_quiz([])
  quiz.questions[0].choices = :unworded([first, second], [])
  mark(
    quiz,
    verdicts_of([("Q1", :accept_two(first, second))]),
    trainee("Ana", first + "AAAAAAAAA"),
  ).result
}

test result_accepting {
  "T", "F" => :on_hold
  "Y", "N" => :on_hold
  "N", "Y" => :on_hold
  "A", "B" => :passed
  "E", "F" => :passed
  "0", "1" => :passed
}
