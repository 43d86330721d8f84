// What a trainer can decide about a question.
import json { Json }
import ./quiz { Question }

pub type Verdict = keep | rekey(Text) | accept_two(Text, Text) | withdraw | give_mark
pub Verdict is Json

// Each verdict is under its question's id. A question that has none is kept.
pub type Verdicts = Map<Text, Verdict>

// Accepting both of a question's only two choices tests nothing, so that withdraws it too.
pub fn Verdict.withdraws(self, question: Question) -> Bool {
  :accept_two(first, second) = self else return self is :withdraw
  :worded(options) = question.choices else return opposite(first) == some(second)

  // There may be just one choice, if the other was a dash when an old verdict accepted both.
  first != second and options.all(it => it.choice == first or it.choice == second)
}

table opposite(choice: Str) -> Text? {
  "T"  => "F"
  "F"  => "T"
  "Y"  => "N"
  "N"  => "Y"
  else => none
}

pub fn is_withdrawn(verdicts: Verdicts, question: Question) -> Bool {
  verdicts.get(question.id) is some(verdict) and verdict.withdraws(question)
}

pub fn is_mark_given(verdicts: Verdicts, question: Question) -> Bool {
  verdicts.get(question.id) is some(:give_mark)
}

// Whether an answer is a right one, which is what a must-know topic needs. A blank never is, and
// giving everyone the mark makes no other answer right.
pub fn accepts(verdicts: Verdicts, question: Question, answer: Text?) -> Bool {
  choice = answer else return false
  match verdicts.get(question.id) {
    none | some(:keep) | some(:give_mark) => choice == question.keyed
    some(:rekey(keyed)) => choice == keyed
    some(:accept_two(first, second)) =>
      (choice == first or choice == second) and not is_withdrawn(verdicts, question)
    some(:withdraw) => false
  }
}

// The answers that are right, in order.
pub fn right_answers(verdicts: Verdicts, question: Question) -> List<Text> {
  claim every choice: Text { result.has(choice) == accepts(verdicts, question, choice) }

  named_answers(verdicts, question).filter(choice => accepts(verdicts, question, choice)).sorted()
}

// The answers that a question's verdict names, or the key's if the verdict goes by that.
pub fn named_answers(verdicts: Verdicts, question: Question) -> List<Text> {
  match verdicts.get(question.id) else :keep {
    :keep | :give_mark => [question.keyed]
    :rekey(keyed) => [keyed]
    :accept_two(first, second) => [first, second]
    :withdraw => []
  }
}

pub fn Verdict.label(self, question: Question) -> Text {
  match self {
    :keep => "Kept"
    :rekey(keyed) => "Key changed to {keyed}"
    :accept_two(first, second) if @withdraws(question) =>
      "{first} and {second} accepted, so withdrawn"
    :accept_two(first, second) => "{first} and {second} accepted"
    :withdraw => "Withdrawn"
    :give_mark => "Mark given to everyone"
  }
}
