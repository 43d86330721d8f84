// The answers that a trainer may pick for a verdict.
import ./quiz { Question }
import ./suspicion { Rival }
import ./verdict { Verdicts, accepts, named_answers }

// One line in a list of answers to pick from.
pub data Offer { key choice: Text, can_pick: Bool }

// The list for either answer of "Accept two answers". `picked` is the one that it's on now.
pub fn answers_to_accept(verdicts: Verdicts, question: Question, picked: Str) -> List<Offer> {
  offers(choices_under(verdicts, question), question, picked)
}

pub fn has_two_answers(verdicts: Verdicts, question: Question) -> Bool {
  choices_under(verdicts, question).size >= 2
}

// The list for "Change the key", which also has what nobody chose.
pub fn new_keys(verdicts: Verdicts, question: Question, picked: Str) -> List<Offer> {
  listed = choices_under(verdicts, question)
  choices = listed + unchosen(question).filter(choice => not listed.has(choice))
  offers(choices.filter(choice => choice != question.keyed).sorted(), question, picked)
}

// Where that list starts, which is on the key's own answer only if there's no other.
pub fn first_new_key(question: Question, rival: Rival?) -> Text {
  rival?.choice else unchosen(question).first() else question.keyed
}

// An old verdict may name a letter whose cell is now read as empty. That shows while the list is on
// it, but can't be picked.
fn offers(choices: [Text], question: Question, picked: Str) -> List<Offer> {
  known = question.choices.known()
  is_unworded = question.choices is :unworded(_, _)
  choices
    .map(choice => Offer { choice, can_pick: is_unworded or known.has(choice) })
    .filter(offer => offer.can_pick or offer.choice == picked)
}

// A question's choices, with any that its verdict names. If the key doesn't word them, a verdict
// may name one that none of today's trainees chose.
fn choices_under(verdicts: Verdicts, question: Question) -> List<Text> {
  claim every choice: Text {
    result.has(choice)
      == (question.choices.known().has(choice)
        or accepts(verdicts, question, choice)
        or (verdicts.get(question.id) is some(:accept_two(first, second))
          and (choice == first or choice == second)))
  }

  known = question.choices.known()
  (known + named_answers(verdicts, question).filter(choice => not known.has(choice))).sorted()
}

// What an unworded question's kind allows, and neither the key nor anyone chose.
fn unchosen(question: Question) -> List<Text> {
  :unworded(seen, kinds) = question.choices else return []

  // T, Y and N are taken for words if they can be, but F alone could as well be one of A to H.
  likely = kinds.filter(kind => kind != :letters or kinds.size == 1 or seen == ["F"])
  likely
    .flat_map(kind => kind.choices.words().list().map(choice => Text(choice)))
    .filter(choice => not seen.has(choice))
}
