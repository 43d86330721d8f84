// Finds the questions whose answers look wrong. It goes by the original key alone, so the queue
// stays the same while the trainer works through it.
import ./groups { Bands, Group, by_class, by_strength, smallest_group }
import ./quiz { Question, Quiz }
import ./share { Share }

const strong_miss_percent = 40
const backwards_points = 25
const drop_points = 30

// Luck gives this chi-squared one time in a hundred. It's strict since every class is tried.
const unlikely_contrast = 6.63

// Among more classes than this, luck often gives one of them that much. So one old class needs what
// luck gives about one time in ten thousand.
const few_classes = 8
const rare_contrast = 15.0

// The share of right answers before the class `first`, and from there to the class `last`.
pub data Drop { first: Int, last: Int, before: Share, after: Share }

pub type Sign =
  | strong_miss(missed: Share)
  | backwards(strongest: Share, weakest: Share)
  | got_harder(Drop)

// A choice that the key calls wrong, and how many of the strongest trainees made it.
pub data Rival { choice: Text, backing: Share }

// What was found about the question at `at`. With no signs, it isn't a suspect.
pub data Finding { key at: Int, signs: List<Sign>, rival: Rival? }

pub fn Finding.is_suspect(self) -> Bool { not @signs.is_empty() }

pub fn Finding.drop(self) -> Drop? {
  for sign in @signs {
    if sign is :got_harder(drop) { return drop }
  }

  none
}

// The three rules of README.md. They have their own figures, so that a slip in a constant shows.
spec fn deserves_suspicion(quiz: Quiz, at: Int) -> Bool {
  question = quiz.questions.get(at) else return false
  strongest_miss_it(by_strength(quiz, at), question)
    or weakest_do_better(by_strength(quiz, at), question)
    or has_got_harder(by_class(quiz, at), question)
}

spec fn misses(group: Group, question: Question) -> Int {
  group.responses.count(one => one.choice != some(question.keyed))
}

spec fn strongest_miss_it(bands: Bands, question: Question) -> Bool {
  strong = bands.strongest.responses.size
  strong >= 4 and 100 * misses(bands.strongest, question) >= 40 * strong
}

spec fn weakest_do_better(bands: Bands, question: Question) -> Bool {
  (strong, weak) = (bands.strongest.responses.size, bands.weakest.responses.size)
  (strong_misses, weak_misses) =
    (misses(bands.strongest, question), misses(bands.weakest, question))
  strong >= 4
    and weak >= 4
    and strong_misses >= 2
    and 100 * (strong_misses * weak - weak_misses * strong) >= 25 * strong * weak
}

spec fn has_got_harder(classes: [Group], question: Question) -> Bool {
  any first in 1..classes.size { falls_at(classes, question, first) }
}

spec fn falls_at(classes: [Group], question: Question, first: Int) -> Bool {
  if not 1 <= first < classes.size { return false }
  before = right_in(classes[..first], question)
  is_real_fall(before, right_in(classes[first..first + 1], question), first, classes.size)
    or is_real_fall(
      before,
      right_in(classes[first..classes.size], question),
      classes.size - 1,
      classes.size,
    )
}

spec fn is_true_drop(drop: Drop, classes: [Group], question: Question) -> Bool {
  1 <= drop.first <= drop.last < classes.size
    and (drop.last == drop.first or drop.last == classes.size - 1)
    and drop.before == right_in(classes[..drop.first], question)
    and drop.after == right_in(classes[drop.first..drop.last + 1], question)
    and is_real_fall(drop.before, drop.after, drop.last, classes.size)
}

// `after` ends with the class at `last`, out of so many `classes`.
spec fn is_real_fall(before: Share, after: Share, last: Int, classes: Int) -> Bool {
  before.whole >= 4
    and after.whole >= 4
    and 100 * (before.part * after.whole - after.part * before.whole)
      >= 30 * after.whole * before.whole
    and after.contrast(before) > 6.63
    and if classes > 8 and last != classes - 1 { after.contrast(before) > 15.0 }
}

spec fn is_on_must_know(quiz: Quiz, at: Int) -> Bool {
  quiz.questions.get(at) is some(question) and quiz.must_know.has(question.topic)
}

spec fn belongs_ahead(quiz: Quiz, one: Finding, other: Finding) -> Bool {
  if one.is_suspect() != other.is_suspect() { return one.is_suspect() }
  if one.is_suspect() and is_on_must_know(quiz, one.at) != is_on_must_know(quiz, other.at) {
    return is_on_must_know(quiz, one.at)
  }

  one.at < other.at
}

// One finding for each question. The suspects come first, led by those on must-know topics.
pub fn examine(quiz: Quiz) -> List<Finding> {
  claim result.size == quiz.questions.size
  claim every at in 0..quiz.questions.size {
    any finding in result { finding.at == at }
  }

  claim every finding in result { finding.is_suspect() == deserves_suspicion(quiz, finding.at) }
  claim every place in 1..result.size { belongs_ahead(quiz, result[place - 1], result[place]) }

  // The harm to rule out is a wrong key that fails a whole class, and that nobody is told about.
  claim every at, question in quiz.questions {
    if quiz.trainees.size >= 4
        and quiz.trainees.all(one => one.answer(at) != some(question.keyed)) {
      any finding in result { finding.at == at and finding.is_suspect() }
    }
  }

  List.filled_by(quiz.questions.size, at => examine_question(quiz, at)).sorted_by(finding => {
    is_must_know = quiz.must_know.has(quiz.questions[finding.at].topic)
    if not finding.is_suspect() { 2 } else if is_must_know { 0 } else { 1 }
  })
}

fn examine_question(quiz: Quiz, at: Int) -> Finding {
  claim result.at == at and result.is_suspect() == deserves_suspicion(quiz, at)

  question = quiz.questions[at]
  bands = by_strength(quiz, at)
  var signs = List<Sign>()
  if strength_sign(bands, question) is some(sign) { signs.push(sign) }
  if sharpest_drop(by_class(quiz, at), question) is some(drop) { signs.push(:got_harder(drop)) }
  Finding { at, signs, rival: main_rival(bands, question) }
}

fn strength_sign(bands: Bands, question: Question) -> Sign? {
  claim match result {
    some(:strong_miss(missed)) => strongest_miss_it(bands, question)
      and missed.part == misses(bands.strongest, question)
      and missed.whole == bands.strongest.responses.size
    some(:backwards(strongest, weakest)) => weakest_do_better(bands, question)
      and strongest == right_in([bands.strongest], question)
      and weakest == right_in([bands.weakest], question)
    some(:got_harder(_)) => false
    none => not strongest_miss_it(bands, question) and not weakest_do_better(bands, question)
  }

  (strongest, weakest) =
    (right_in([bands.strongest], question), right_in([bands.weakest], question))
  if strongest.whole < smallest_group { return none }
  missed = Share { part: strongest.whole - strongest.part, whole: strongest.whole }
  if missed.is_at_least(strong_miss_percent) { return :strong_miss(missed) }

  // One strong trainee's slip isn't a pattern.
  is_backwards = missed.part > 1
    and weakest.whole >= smallest_group
    and strongest.trails(weakest, backwards_points)
  if is_backwards { :backwards(strongest, weakest) } else { none }
}

// Compares each class with all those before it, both alone and together with all those after it.
// The first finds one bad class, and the second finds a lasting change among small classes.
fn sharpest_drop(classes: [Group], question: Question) -> Drop? {
  claim (result is not none) == has_got_harder(classes, question)
  claim if result is some(drop) { is_true_drop(drop, classes, question) }

  var sharpest: Drop? = none, highest = unlikely_contrast
  for first in 1..classes.size {
    invariant (sharpest is not none) == any tried in 1..first { falls_at(classes, question, tried) }
    invariant if sharpest is some(drop) {
      is_true_drop(drop, classes, question) and highest > unlikely_contrast
    } else {
      identical(highest, unlikely_contrast)
    }

    for last in [first, classes.size - 1] {
      (before, after) =
        (right_in(classes[..first], question), right_in(classes[first..last + 1], question))
      if min(before.whole, after.whole) < smallest_group { continue }
      is_old_among_many = classes.size > few_classes and last < classes.size - 1
      if is_old_among_many and after.contrast(before) <= rare_contrast { continue }
      if after.trails(before, drop_points) and after.contrast(before) > highest {
        sharpest = Drop { first, last, before, after }
        highest = after.contrast(before)
      }
    }
  }

  sharpest
}

fn right_in(groups: [Group], question: Question) -> Share {
  claim result.whole == groups.sum(group => group.responses.size)
  claim result.part == result.whole - groups.sum(group => misses(group, question))

  Share {
    part: groups.sum(group => group.chose(question.keyed)),
    whole: groups.sum(group => group.size()),
  }
}

fn main_rival(bands: Bands, question: Question) -> Rival? {
  others = question.choices.known().filter(choice => choice != question.keyed)
  choice = try others.max_by(
    it => (bands.strongest.chose(it), bands.middle.chose(it) + bands.weakest.chose(it))
  )
  Rival {
    choice,
    backing: Share { part: bands.strongest.chose(choice), whole: bands.strongest.size() },
  }
}
