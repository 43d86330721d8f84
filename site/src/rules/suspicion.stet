// Finds the questions whose answers look wrong. It goes by the original key alone, so the queue
// stays the same while the trainer works through it.
import ./groups { Bands, Group, by_class, by_strength, smallest_group }
import ./quiz { Question, Quiz }
import ./share { Share }

const strong_miss_percent = 40
const backwards_points = 25
const drop_points = 30

// Luck gives this chi-squared one time in a hundred. It's strict since every class is tried.
const unlikely_contrast = 6.63

// The share of right answers before the class `first`, and from there to the class `last`.
pub data Drop { first: Int, last: Int, before: Share, after: Share }

pub type Sign =
  | strong_miss(missed: Share)
  | backwards(strongest: Share, weakest: Share)
  | got_harder(Drop)

// A choice that the key calls wrong, and how many of the strongest trainees made it.
pub data Rival { choice: Text, backing: Share }

// What was found about the question at `at`. With no signs, it isn't a suspect.
pub data Finding { key at: Int, signs: List<Sign>, rival: Rival? }

pub fn Finding.is_suspect(self) -> Bool { not @signs.is_empty() }

pub fn Finding.drop(self) -> Drop? {
  for sign in @signs {
    if sign is :got_harder(drop) { return drop }
  }

  none
}

// One finding for each question. The suspects come first, led by those on must-know topics.
pub fn examine(quiz: Quiz) -> List<Finding> {
  // The harm to rule out is a wrong key that fails a whole class, and that nobody is told about.
  claim every at, question in quiz.questions {
    if quiz.trainees.size >= 4
        and quiz.trainees.all(one => one.answer(at) != some(question.keyed)) {
      any finding in result { finding.at == at and finding.is_suspect() }
    }
  }

  List.filled_by(quiz.questions.size, at => examine_question(quiz, at)).sorted_by(finding => {
    is_must_know = quiz.must_know.has(quiz.questions[finding.at].topic)
    if not finding.is_suspect() { 2 } else if is_must_know { 0 } else { 1 }
  })
}

fn examine_question(quiz: Quiz, at: Int) -> Finding {
  question = quiz.questions[at]
  bands = by_strength(quiz, at)
  var signs = List<Sign>()
  if strength_sign(bands, question) is some(sign) { signs.push(sign) }
  if sharpest_drop(by_class(quiz, at), question) is some(drop) { signs.push(:got_harder(drop)) }
  Finding { at, signs, rival: main_rival(bands, question) }
}

fn strength_sign(bands: Bands, question: Question) -> Sign? {
  (strongest, weakest) =
    (right_in([bands.strongest], question), right_in([bands.weakest], question))
  if strongest.whole < smallest_group { return none }
  missed = Share { part: strongest.whole - strongest.part, whole: strongest.whole }
  if missed.is_at_least(strong_miss_percent) { return :strong_miss(missed) }

  // One strong trainee's slip isn't a pattern.
  is_backwards = missed.part > 1
    and weakest.whole >= smallest_group
    and strongest.trails(weakest, backwards_points)
  if is_backwards { :backwards(strongest, weakest) } else { none }
}

// Compares each class with all those before it, both alone and together with all those after it.
// The first finds one bad class, and the second finds a lasting change among small classes.
fn sharpest_drop(classes: [Group], question: Question) -> Drop? {
  var sharpest: Drop? = none, highest = unlikely_contrast
  for first in 1..classes.size {
    for last in [first, classes.size - 1] {
      (before, after) =
        (right_in(classes[..first], question), right_in(classes[first..last + 1], question))
      if min(before.whole, after.whole) < smallest_group { continue }
      if after.trails(before, drop_points) and after.contrast(before) > highest {
        sharpest = Drop { first, last, before, after }
        highest = after.contrast(before)
      }
    }
  }

  sharpest
}

fn right_in(groups: [Group], question: Question) -> Share {
  Share {
    part: groups.sum(group => group.chose(question.keyed)),
    whole: groups.sum(group => group.size()),
  }
}

fn main_rival(bands: Bands, question: Question) -> Rival? {
  others = question.choices().filter(choice => choice != question.keyed)
  choice = try others.max_by(
    it => (bands.strongest.chose(it), bands.middle.chose(it) + bands.weakest.chose(it))
  )
  Rival {
    choice,
    backing: Share { part: bands.strongest.chose(choice), whole: bands.strongest.size() },
  }
}
