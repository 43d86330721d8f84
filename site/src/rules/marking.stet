// Marks one trainee's original answers under a set of verdicts. Every score on the page comes from
// `mark`, and none is ever stored.
import ./quiz { Question, Quiz, Trainee }
import ./verdict { Verdicts, accepts, is_mark_given, is_withdrawn }

// Someone is on hold if all that stops their pass is a must-know topic that went untested.
pub table Result | label: Str {
  passed         | "Pass"
  on_hold        | "On hold"
  failed         | "Fail"
}

// `right` is the score, with any marks that were given. `missed` and `untested` list must-know
// topics.
pub data Marks {
  right: Int,
  counted: Int,
  is_below_mark: Bool,
  missed: List<Text>,
  untested: List<Text>,
  result: Result,
}

// The spec functions in this file say what the verdicts mean. They share nothing with the code that
// they judge.
pub spec fn still_counts(verdicts: Verdicts, question: Question) -> Bool {
  match verdicts.get(question.id) else :keep {
    :keep | :rekey(_) | :give_mark => true
    :accept_two(first, second) => not are_only_choices(question, first, second)
      and not are_only_choices(question, second, first)
    :withdraw => false
  }
}

// Whether these are all that anyone could have chosen. Without worded choices, the page knows that
// only of true and false, and of yes and no.
spec fn are_only_choices(question: Question, one: Text, other: Text) -> Bool {
  match question.choices {
    :worded(options) => one != other
      and not any option in options { option.choice != one and option.choice != other }
    :unworded(_, _) => (one == "T" and other == "F") or (one == "Y" and other == "N")
  }
}

pub spec fn is_right(verdicts: Verdicts, question: Question, answer: Text?) -> Bool {
  match verdicts.get(question.id) else :keep {
    :keep | :give_mark => answer == some(question.keyed)
    :rekey(keyed) => answer == some(keyed)
    :accept_two(first, second) =>
      still_counts(verdicts, question) and (answer == some(first) or answer == some(second))
    :withdraw => false
  }
}

spec fn earns_mark(verdicts: Verdicts, question: Question, answer: Text?) -> Bool {
  verdicts.get(question.id) is some(:give_mark) or is_right(verdicts, question, answer)
}

spec fn has_nothing_left(quiz: Quiz, verdicts: Verdicts, topic: Text) -> Bool {
  every question in quiz.questions {
    question.topic != topic or not still_counts(verdicts, question)
  }
}

// The must-know topics that have no question left.
pub fn untested_topics(quiz: Quiz, verdicts: Verdicts) -> List<Text> {
  claim every topic: Text {
    result.has(topic)
      == (quiz.must_know.has(topic) and every question in quiz.questions {
        question.topic != topic or not still_counts(verdicts, question)
      })
  }

  // They come in the quiz's order.
  claim result == quiz.must_know.filter(topic => has_nothing_left(quiz, verdicts, topic))

  quiz.must_know.filter(topic => {
    quiz.questions.all(question => question.topic != topic or is_withdrawn(verdicts, question))
  })
}

// Whether any of a topic's questions that still count was answered wrongly or left blank.
fn has_missed(quiz: Quiz, verdicts: Verdicts, trainee: Trainee, topic: Str) -> Bool {
  claim result == any at, question in quiz.questions {
    question.topic == topic
      and still_counts(verdicts, question)
      and not is_right(verdicts, question, trainee.answer(at))
  }

  for at, question in quiz.questions {
    if question.topic != topic or is_withdrawn(verdicts, question) { continue }
    if not accepts(verdicts, question, trainee.answer(at)) { return true }
  }

  false
}

pub fn mark(quiz: Quiz, verdicts: Verdicts, trainee: Trainee) -> Marks {
  // The score is a count of the original answers, with at most one mark for each.
  claim result.counted == quiz.questions.count(question => still_counts(verdicts, question))
  claim result.right == range_list(0, quiz.questions.size)
    .count(at => earns_mark(verdicts, quiz.questions[at], trainee.answer(at)))
  claim 0 <= result.right <= result.counted

  // Only a low score or a wrong must-know answer fails anyone, and each always does.
  spec misses_must_know = any at, question in quiz.questions {
    quiz.must_know.has(question.topic)
      and still_counts(verdicts, question)
      and not is_right(verdicts, question, trainee.answer(at))
  }

  claim (result.result == :failed)
    == (misses_must_know or result.right * 100 < quiz.pass_mark * result.counted)

  // Anyone else passes, so long as the quiz and each must-know topic have a question left.
  spec tests_must_know = every topic in quiz.must_know {
    any question in quiz.questions { question.topic == topic and still_counts(verdicts, question) }
  }

  claim if result.result != :failed {
    (result.result == :passed) == (tests_must_know and result.counted > 0)
  }

  // The reasons that come with a result are the true ones.
  claim result.is_below_mark == (result.right * 100 < quiz.pass_mark * result.counted)
  claim result.untested == untested_topics(quiz, verdicts)
  claim result.missed == quiz.must_know.filter(topic => has_missed(quiz, verdicts, trainee, topic))
  claim every topic: Text {
    result.missed.has(topic)
      == (quiz.must_know.has(topic) and has_missed(quiz, verdicts, trainee, topic))
  }

  var right = 0, counted = 0
  for at, question in quiz.questions {
    invariant counted == quiz.questions[..at].count(done => still_counts(verdicts, done))

    if not is_withdrawn(verdicts, question) { counted += 1 }
    if is_mark_given(verdicts, question) or accepts(verdicts, question, trainee.answer(at)) {
      right += 1
    }
  }

  is_below_mark = right * 100 < quiz.pass_mark * counted
  missed = quiz.must_know.filter(topic => has_missed(quiz, verdicts, trainee, topic))
  untested = untested_topics(quiz, verdicts)
  result: Result = if is_below_mark or not missed.is_empty() {
    :failed
  } else if counted == 0 or not untested.is_empty() {
    :on_hold
  } else {
    :passed
  }

  Marks { right, counted, is_below_mark, missed, untested, result }
}

// Neither the order of the verdicts matters, nor whether a question was kept or never decided.
pub proof fn like_verdicts_give_like_marks(
  quiz: Quiz,
  first: Verdicts,
  second: Verdicts,
  trainee: Trainee,
) {
  require every id: Text { (first.get(id) else :keep) == (second.get(id) else :keep) }
  claim mark(quiz, first, trainee) == mark(quiz, second, trainee)

  spec one = mark(quiz, first, trainee)
  spec other = mark(quiz, second, trainee)
  prove every question in quiz.questions {
    still_counts(first, question) == still_counts(second, question)
  }

  prove every at, question in quiz.questions {
    is_right(first, question, trainee.answer(at)) == is_right(second, question, trainee.answer(at))
  }

  prove every at, question in quiz.questions {
    earns_mark(first, question, trainee.answer(at))
      == earns_mark(second, question, trainee.answer(at))
  }

  prove every topic in quiz.must_know {
    has_missed(quiz, first, trainee, topic) == has_missed(quiz, second, trainee, topic)
  }

  prove every topic in quiz.must_know {
    has_nothing_left(quiz, first, topic) == has_nothing_left(quiz, second, topic)
  }

  prove one.right == other.right
  prove one.counted == other.counted
  prove one.missed == other.missed
  prove one.untested == other.untested
  prove one.result == other.result
}

// The harm to rule out is a newcomer cleared for site who never showed that they know a topic. An
// answer shows nothing if the only other one would have done as well.
pub proof fn a_pass_needs_an_answer_that_could_be_wrong(
  quiz: Quiz,
  verdicts: Verdicts,
  trainee: Trainee,
  topic: Text,
) {
  require quiz.must_know.has(topic) and mark(quiz, verdicts, trainee).result == :passed
  claim any at, question in quiz.questions {
    question.topic == topic
      and is_right(verdicts, question, trainee.answer(at))
      and every one: Text {
        every other: Text {
          if are_only_choices(question, one, other) {
            not (is_right(verdicts, question, one) and is_right(verdicts, question, other))
          }
        }
      }
  }
}

pub proof fn withdrawing_the_only_question_passes_nobody(
  quiz: Quiz,
  verdicts: Verdicts,
  trainee: Trainee,
  only: Question,
) {
  require quiz.must_know.has(only.topic) and verdicts.get(only.id) == some(:withdraw)
  require every other in quiz.questions { other.topic != only.topic or other.id == only.id }
  claim untested_topics(quiz, verdicts).has(only.topic)
  claim mark(quiz, verdicts, trainee).untested.has(only.topic)
  claim mark(quiz, verdicts, trainee).result != :passed
}

// Nor may a mark that everyone was given stand in for knowing a topic.
pub proof fn a_given_mark_excuses_no_must_know_answer(
  quiz: Quiz,
  verdicts: Verdicts,
  trainee: Trainee,
  at: Size,
) {
  require at < quiz.questions.size

  spec question = quiz.questions[at]

  require quiz.must_know.has(question.topic) and verdicts.get(question.id) is some(:give_mark)
  require trainee.answer(at) != some(question.keyed)

  claim mark(quiz, verdicts, trainee).result == :failed
  claim mark(quiz, verdicts, trainee).missed.has(question.topic)
}

// `kept` and `given` differ just in the verdict on the question at `at`. No other question has its
// id, as in any quiz that was read.
pub proof fn giving_the_mark_adds_at_most_one(
  quiz: Quiz,
  kept: Verdicts,
  given: Verdicts,
  trainee: Trainee,
  at: Size,
) {
  require at < quiz.questions.size

  spec question = quiz.questions[at]
  spec before = mark(quiz, kept, trainee)
  spec after = mark(quiz, given, trainee)

  require every place, other in quiz.questions { place == at or other.id != question.id }
  require every id: Text { id == question.id or given.get(id) == kept.get(id) }
  require (kept.get(question.id) else :keep) is :keep and given.get(question.id) is some(:give_mark)

  claim after.counted == before.counted
  claim after.right == before.right + if trainee.answer(at) == some(question.keyed) { 0 } else { 1 }
  claim after.missed == before.missed and after.untested == before.untested

  // The harm to rule out is the one that a withdrawal can do.
  claim if before.result == :passed { after.result == :passed }

  one_question_adds_one(quiz, kept, given, trainee, at, quiz.questions.size)
  prove every topic in quiz.must_know {
    has_missed(quiz, kept, trainee, topic) == has_missed(quiz, given, trainee, topic)
  }

  prove every topic in quiz.must_know {
    has_nothing_left(quiz, kept, topic) == has_nothing_left(quiz, given, topic)
  }
}

// The same for the scores on the first `size` questions.
proof fn one_question_adds_one(
  quiz: Quiz,
  kept: Verdicts,
  given: Verdicts,
  trainee: Trainee,
  at: Size,
  size: Size,
) {
  require at < quiz.questions.size and size <= quiz.questions.size
  require earns_mark(given, quiz.questions[at], trainee.answer(at))
  require every place, question in quiz.questions {
    place == at
      or earns_mark(given, question, trainee.answer(place))
        == earns_mark(kept, question, trainee.answer(place))
  }

  spec gains = at < size and not earns_mark(kept, quiz.questions[at], trainee.answer(at))
  claim range_list(0, size)
      .count(place => earns_mark(given, quiz.questions[place], trainee.answer(place)))
    == range_list(0, size)
        .count(place => earns_mark(kept, quiz.questions[place], trainee.answer(place)))
      + if gains { 1 } else { 0 }

  if size > 0 {
    one_question_adds_one(quiz, kept, given, trainee, at, size - 1)
  }
}
