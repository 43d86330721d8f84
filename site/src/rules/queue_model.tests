// Compares the queue with a slow version, written from README.md. It covers what the claims leave
// out: the chi-squared, which drop is shown, and the suggested answer. The strength groups have a
// model of their own, in groups.tests.
import random
import ./fixtures { small_quiz, trainee }
import ./groups { Group, by_strength }
import ./quiz { Quiz, Trainee }
import ./share { Share }
import ./suspicion { Drop, Finding, Rival, Sign, examine }

fn chose(people: [Trainee], at: Int, choice: Text) -> Share {
  Share { part: people.count(one => one.answers[at] == choice), whole: people.size }
}

// The hair that's added keeps rounding from taking a gap that's just on a threshold under it.
fn points_ahead(one: Share, other: Share) -> F64 {
  100.0 * (F64(one.part) / F64(one.whole) - F64(other.part) / F64(other.whole)) + 0.000001
}

// The textbook's sum over the four cells of the table.
fn chi_squared(one: Share, other: Share) -> F64 {
  rate = F64(one.part + other.part) / F64(one.whole + other.whole)
  var total = 0.0
  for row in [one, other] {
    for (seen, chance) in [(row.part, rate), (row.whole - row.part, 1.0 - rate)] {
      expected = F64(row.whole) * chance
      total += (F64(seen) - expected) * (F64(seen) - expected) / expected
    }
  }

  total
}

fn modeled_drop(quiz: Quiz, at: Int) -> Drop? {
  keyed = quiz.questions[at].keyed
  var drops = List<Drop>()
  for first in 1..quiz.classes.size {
    for last in first..quiz.classes.size {
      if last != first and last != quiz.classes.size - 1 { continue }
      before = chose(quiz.trainees.filter(one => quiz.classes[..first].has(one.class)), at, keyed)
      after =
        chose(quiz.trainees.filter(one => quiz.classes[first..last + 1].has(one.class)), at, keyed)
      if before.whole < 4 or after.whole < 4 { continue }
      is_one_old_class = first == last and quiz.classes.last() != quiz.classes[first]

      // Whole numbers can give just 15, which rounding mustn't take over it.
      needed = if quiz.classes.size > 8 and is_one_old_class { 15.000000001 } else { 6.63 }
      if points_ahead(before, after) >= 30.0 and chi_squared(before, after) > needed {
        drops.push(Drop { first, last, before, after })
      }
    }
  }

  drops.first_where(drop => {
    own = chi_squared(drop.before, drop.after)
    drops.all(other => chi_squared(other.before, other.after) < own + 0.000000001)
  })
}

fn people_in(group: Group, quiz: Quiz) -> List<Trainee> {
  group.responses.map(one => quiz.trainees[one.seat])
}

fn modeled_finding(quiz: Quiz, at: Int) -> Finding {
  (question, bands) = (quiz.questions[at], by_strength(quiz, at))
  strongest = people_in(bands.strongest, quiz)
  strong = chose(strongest, at, question.keyed)
  weak = chose(people_in(bands.weakest, quiz), at, question.keyed)
  missed = Share { part: strong.whole - strong.part, whole: strong.whole }
  var signs = List<Sign>()
  if strong.whole >= 4 and 5 * missed.part >= 2 * missed.whole {
    signs.push(:strong_miss(missed))
  } else if min(strong.whole, weak.whole) >= 4
      and missed.part >= 2
      and points_ahead(weak, strong) >= 25.0 {
    signs.push(:backwards(strong, weak))
  }

  if modeled_drop(quiz, at) is some(drop) { signs.push(:got_harder(drop)) }
  rivals = question.choices.known()
    .filter(choice => choice != question.keyed)
    .map(choice => Rival { choice, backing: chose(strongest, at, choice) })
    .sorted_by(rival => (-rival.backing.part, -chose(quiz.trainees, at, rival.choice).part))
  Finding { at, signs, rival: rivals.first() }
}

fn modeled_queue(quiz: Quiz) -> List<Finding> {
  var urgent = List<Finding>(), routine = List<Finding>(), sound = List<Finding>()
  for at, question in quiz.questions {
    finding = modeled_finding(quiz, at)
    if finding.signs.is_empty() {
      sound.push(finding)
    } else if quiz.must_know.has(question.topic) {
      urgent.push(finding)
    } else {
      routine.push(finding)
    }
  }

  urgent + routine + sound
}

// Up to twelve classes, each of which finds each question easy or hard in its own way.
fn drawn_quiz(seed: u32) -> Quiz {
  var rng = random.new(seed), trainees = List<Trainee>()
  for class in 0..1 + rng.below(12) {
    miss_percents = List.filled_by(10, _ => [0, 15, 30, 70][rng.below(4)])
    for _ in 0..1 + rng.below(14) {
      answers = miss_percents.map(percent => {
        if rng.below(100) < percent { Text(["B", "C", "-"][rng.below(3)]) } else { "A" }
      })

      trainees.push(trainee("Someone", answers.join(""), "Class {class}"))
    }
  }

  var quiz = small_quiz(trainees)
  rng.shuffle(edit quiz.trainees)
  rng.shuffle(edit quiz.questions)
  quiz
}

test "the queue is the one that the model gives" (seed: u32) {
  quiz = drawn_quiz(seed)
  expect examine(quiz) == modeled_queue(quiz)
}

test "the drawn quizzes have every kind of sign, and sound questions too" {
  var findings = List<Finding>()
  for seed in 0..60 {
    quiz = drawn_quiz(u32(seed))
    expect examine(quiz) == modeled_queue(quiz)
    findings += examine(quiz)
  }

  signs = findings.flat_map(finding => finding.signs)
  expect signs.any(sign => sign is :strong_miss(_)) and signs.any(sign => sign is :backwards(_, _))
  expect signs.any(sign => sign is :got_harder(drop) and drop.first < drop.last)
  expect findings.any(finding => finding.signs.is_empty())
}

// The harm to rule out is a queue that's mostly noise. This doesn't go by the rules at all.
test "luck queues under one sound question in eight, after a month, a quarter or a year of classes" {
  set_time_limit(120s)
  weeks = each(4, 13, 52)
  var rng = random.new(1), queued = 0
  for _ in 0..20 {
    trainees = List.filled_by(weeks * 8, seat => {
      answers = List.filled_by(10, _ => Text(if rng.below(10) == 0 { "B" } else { "A" }))
      trainee("Someone", answers.join(""), "Week {seat / 8}")
    })

    queued += examine(small_quiz(trainees)).count(finding => finding.is_suspect())
  }

  expect queued < 200 / 8
}
