// What a trainer can decide about a question.
import json { Json }
import ./quiz { Question }

pub type Verdict = keep | rekey(Text) | accept_two(Text, Text) | withdraw
pub Verdict is Json

// Each verdict is under its question's id. A question that has none is kept.
pub type Verdicts = Map<Text, Verdict>

pub fn is_withdrawn(verdicts: Verdicts, question: Question) -> Bool {
  verdicts.get(question.id) is some(:withdraw)
}

// Whether an answer earns the question's mark. A blank never does.
pub fn accepts(verdicts: Verdicts, question: Question, answer: Text?) -> Bool {
  choice = answer else return false
  match verdicts.get(question.id) {
    none | some(:keep) => choice == question.keyed
    some(:rekey(keyed)) => choice == keyed
    some(:accept_two(first, second)) => choice == first or choice == second
    some(:withdraw) => false
  }
}

pub spec fn has_choices(question: Question, verdict: Verdict) -> Bool {
  match verdict {
    :rekey(keyed) => offers(question, keyed)
    :accept_two(first, second) => offers(question, first) and offers(question, second)
    else => true
  }
}

spec fn offers(question: Question, choice: Text) -> Bool {
  any option in question.options { option.choice == choice }
}

// Whether the question has each choice that this names.
pub fn Verdict.fits(self, question: Question) -> Bool {
  claim result == has_choices(question, self)

  choices = question.choices()
  match self {
    :keep | :withdraw => true
    :rekey(keyed) => choices.has(keyed)
    :accept_two(first, second) => choices.has(first) and choices.has(second)
  }
}

pub fn Verdict.label(self) -> Text {
  match self {
    :keep => "Kept"
    :rekey(keyed) => "Key changed to {keyed}"
    :accept_two(first, second) => "{first} and {second} accepted"
    :withdraw => "Withdrawn"
  }
}
