// What a trainer can decide about a question.
import json { Json }
import ./quiz { Question }

pub type Verdict = keep | rekey(Text) | accept_two(Text, Text) | withdraw | give_mark
pub Verdict is Json

// Each verdict is under its question's id. A question that has none is kept.
pub type Verdicts = Map<Text, Verdict>

// Accepting both of a question's only two choices tests nothing, so that withdraws it too.
pub fn Verdict.withdraws(self, question: Question) -> Bool {
  :accept_two(first, second) = self else return self is :withdraw
  :worded(options) = question.choices else return opposite(first) == some(second)

  // There may be just one choice, if the other was a dash when an old verdict accepted both.
  first != second and options.all(it => it.choice == first or it.choice == second)
}

table opposite(choice: Str) -> Text? {
  "T"  => "F"
  "F"  => "T"
  "Y"  => "N"
  "N"  => "Y"
  else => none
}

pub fn is_withdrawn(verdicts: Verdicts, question: Question) -> Bool {
  verdicts.get(question.id) is some(verdict) and verdict.withdraws(question)
}

pub fn is_mark_given(verdicts: Verdicts, question: Question) -> Bool {
  verdicts.get(question.id) is some(:give_mark)
}

// Whether an answer is a right one, which is what a must-know topic needs. A blank never is, and
// giving everyone the mark makes no other answer right.
pub fn accepts(verdicts: Verdicts, question: Question, answer: Text?) -> Bool {
  choice = answer else return false
  match verdicts.get(question.id) {
    none | some(:keep) | some(:give_mark) => choice == question.keyed
    some(:rekey(keyed)) => choice == keyed
    some(:accept_two(first, second)) =>
      (choice == first or choice == second) and not is_withdrawn(verdicts, question)
    some(:withdraw) => false
  }
}

// A question's choices, with any that its verdict names. If the key doesn't word them, a verdict
// may name one that none of today's trainees chose.
pub fn choices_under(verdicts: Verdicts, question: Question) -> List<Text> {
  claim every choice: Text {
    result.has(choice)
      == (question.choices.known().has(choice)
        or accepts(verdicts, question, choice)
        or (verdicts.get(question.id) is some(:accept_two(first, second))
          and (choice == first or choice == second)))
  }

  named: List<Text> = match verdicts.get(question.id) else :keep {
    :keep | :give_mark => [question.keyed]
    :rekey(keyed) => [keyed]
    :accept_two(first, second) => [first, second]
    :withdraw => []
  }

  listed = question.choices.known()
  (listed + named.filter(choice => not listed.has(choice))).sorted()
}

// Whether the key lists the question's choices, and this isn't one of them.
pub fn lacks(question: Question, choice: Text) -> Bool {
  question.choices is :worded(_) and not question.choices.known().has(choice)
}

// What an unworded question's kind allows, and neither the key nor anyone chose.
pub fn unchosen(question: Question) -> List<Text> {
  :unworded(seen, kinds) = question.choices else return []

  // T, Y and N are taken for words if they can be, but F alone could as well be one of A to H.
  likely = kinds.filter(kind => kind != :letters or kinds.size == 1 or seen == ["F"])
  likely
    .flat_map(kind => kind.choices.words().list().map(choice => Text(choice)))
    .filter(choice => not seen.has(choice))
}

// What a question's key can be changed to.
pub fn new_keys(verdicts: Verdicts, question: Question) -> List<Text> {
  listed = choices_under(verdicts, question)
  (listed + unchosen(question).filter(choice => not listed.has(choice)))
    .filter(choice => choice != question.keyed)
    .sorted()
}

pub fn Verdict.label(self, question: Question) -> Text {
  match self {
    :keep => "Kept"
    :rekey(keyed) => "Key changed to {keyed}"
    :accept_two(first, second) if @withdraws(question) =>
      "{first} and {second} accepted, so withdrawn"
    :accept_two(first, second) => "{first} and {second} accepted"
    :withdraw => "Withdrawn"
    :give_mark => "Mark given to everyone"
  }
}
