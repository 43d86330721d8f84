// What each person still owes, given their marks and their records. None of it is ever stored.
import ./marking { Marks, is_right, mark, still_counts }
import ./names { Person, fold_name }
import ./quiz { Quiz, Trainee }
import ./record { Competence, Record, Subject, by_person, is_latest, latest }
import ./recount { Recount, corrected }
import ./verdict { Verdicts }

pub table Standing | label: Str {
  passed           | "Passed"
  cleared          | "Cleared"
  due              | "Due"
}

// `topics` are must-know ones.
pub data Owed { whole_quiz: Bool, topics: List<Text> }

// One person's marks, with their own records and what those leave them owing.
pub data Progress { recount: Recount, records: List<Record>, owed: Owed }

pub fn Owed.has(self, subject: Subject) -> Bool {
  match subject {
    :whole_quiz => @whole_quiz
    :topic(topic) => @topics.has(topic)
  }
}

fn Owed.is_empty(self) -> Bool { not @whole_quiz and @topics.is_empty() }

pub fn Progress.person(self) -> Person { @recount.person() }

pub fn Progress.standing(self) -> Standing {
  claim (result == :due) == any subject: Subject { @owed.has(subject) }
  claim if result != :due { (result == :passed) == (@recount.after.result == :passed) }

  prove @owed.is_empty() or @owed.has(:whole_quiz) or @owed.has(:topic(@owed.topics[0]))
  if not @owed.is_empty() { return :due }
  if @recount.after.result == :passed { :passed } else { :cleared }
}

spec fn was_last_found(records: [Record], topic: Text, competence: Competence) -> Bool {
  any at, record in records {
    is_latest(records, at, :topic(topic))
      and record.assessment is :topic(_, found)
      and found == competence
  }
}

spec fn last_reached(records: [Record], pass_mark: Int) -> Bool {
  any at, record in records {
    is_latest(records, at, :whole_quiz)
      and record.assessment is :whole_quiz(percent)
      and percent >= pass_mark
  }
}

// `marks` and `records` are the same person's.
pub fn owed(quiz: Quiz, marks: Marks, records: [Record]) -> Owed {
  claim result.whole_quiz
    == ((marks.is_below_mark or marks.counted == 0) and not last_reached(records, quiz.pass_mark))
  claim every topic: Text {
    is_gap = marks.missed.has(topic) or marks.untested.has(topic)
    result.topics.has(topic)
      == ((is_gap and not was_last_found(records, topic, :competent))
        or (quiz.must_know.has(topic) and was_last_found(records, topic, :not_yet)))
  }

  is_made_up =
    latest(records, :whole_quiz) is some(:whole_quiz(percent)) and percent >= quiz.pass_mark
  gaps = marks.missed + marks.untested
  Owed {
    whole_quiz: (marks.is_below_mark or marks.counted == 0) and not is_made_up,
    topics: gaps.filter(topic => not is_found(records, topic, :competent))
      + quiz.must_know.filter(topic => not gaps.has(topic) and is_found(records, topic, :not_yet)),
  }
}

fn is_found(records: [Record], topic: Text, competence: Competence) -> Bool {
  claim result == was_last_found(records, topic, competence)

  latest(records, :topic(topic)) is some(:topic(_, found)) and found == competence
}

// `records` are everyone's.
pub fn progress_of(quiz: Quiz, recounts: [Recount], records: [Record]) -> List<Progress> {
  claim result.size == recounts.size and every seat, one in recounts {
    result[seat].recount == one
      and result[seat].records == records.filter(record => record.person() == one.person())
      and result[seat].owed == owed(quiz, one.after, result[seat].records)
  }

  grouped = by_person(records)
  recounts.map(one => {
    own = grouped.get(one.person()) else []
    Progress { recount: one, records: own, owed: owed(quiz, one.after, own) }
  })
}

// Those who passed by the original key come first, since they may already be working on site.
pub fn to_reassess(everyone: [Progress]) -> List<Progress> {
  claim is_permutation(result, everyone.filter(one => one.standing() == :due))
  claim every at in 1..result.size {
    if result[at].recount.before.result == :passed {
      result[at - 1].recount.before.result == :passed
    }
  }

  everyone
    .filter(one => one.standing() == :due)
    .sorted_by(one => if one.recount.before.result == :passed { 0 } else { 1 })
}

// How many people are cleared now, and would be due with the marks in `forecast`.
pub fn newly_due(quiz: Quiz, everyone: [Progress], forecast: [Recount]) -> Int {
  claim result == forecast.count(one => {
    everyone.get(one.seat) is some(now)
      and now.standing() == :cleared
      and Progress {
        recount: one,
        records: now.records,
        owed: owed(quiz, one.after, now.records),
      }.standing() == :due
  })

  forecast.count(one => {
    everyone.get(one.seat) is some(now)
      and now.standing() == :cleared
      and not owed(quiz, one.after, now.records).is_empty()
  })
}

// Without records, only a low score or a quiz with nothing left means the whole quiz again. The
// topics are just those that were missed or went untested. So a pass leaves nothing to sit, and
// anything else leaves something.
pub proof fn without_records_the_marks_decide(quiz: Quiz, verdicts: Verdicts, trainee: Trainee) {
  spec marks = mark(quiz, verdicts, trainee)
  spec to_sit = owed(quiz, marks, [])
  claim to_sit.whole_quiz
    == (marks.counted == 0 or marks.right * 100 < quiz.pass_mark * marks.counted)
  claim every topic: Text {
    to_sit.topics.has(topic) == (marks.missed.has(topic) or marks.untested.has(topic))
  }

  claim (marks.result == :passed) == (not to_sit.whole_quiz and to_sit.topics.is_empty())
}

// Whoever is off the list owes nothing, by their own marks and their own records. The next two say
// what it takes to owe nothing.
pub proof fn off_the_list_owes_nothing(
  quiz: Quiz,
  verdicts: Verdicts,
  records: [Record],
  everyone: [Progress],
  seat: Size,
) {
  require everyone == progress_of(quiz, corrected(quiz, verdicts), records)
  require seat < everyone.size and not to_reassess(everyone).has(everyone[seat])

  spec trainee = quiz.trainees[seat]
  spec own = everyone[seat].records
  claim owed(quiz, mark(quiz, verdicts, trainee), own).is_empty()
  claim every record: Record {
    own.has(record) == (records.has(record) and record.person() == trainee.person())
  }

  prove everyone[seat].standing() != :due
}

spec fn finds(record: Record, topic: Text, competence: Competence) -> Bool {
  record.assessment is :topic(assessed, found)
    and fold_name(assessed) == fold_name(topic)
    and found == competence
}

// The harm to rule out is someone who's off the list, and never showed that they know a topic, or
// has since been found not to.
pub proof fn owing_nothing_shows_every_must_know_topic(
  quiz: Quiz,
  verdicts: Verdicts,
  trainee: Trainee,
  own: [Record],
  topic: Text,
) {
  require owed(quiz, mark(quiz, verdicts, trainee), own).is_empty() and quiz.must_know.has(topic)
  require latest(own, :topic(topic)) returns _

  spec was_asked = any question in quiz.questions {
    question.topic == topic and still_counts(verdicts, question)
  }

  spec was_right = every at, question in quiz.questions {
    if question.topic == topic and still_counts(verdicts, question) {
      is_right(verdicts, question, trainee.answer(at))
    }
  }

  claim (was_asked and was_right) or any record in own { finds(record, topic, :competent) }
  claim every doubt in own {
    if doubt.is_on(:topic(topic)) returns _ and finds(doubt, topic, :not_yet) {
      any record in own {
        finds(record, topic, :competent) and record.date >= doubt.date
      }
    }
  }

  spec marks = mark(quiz, verdicts, trainee)
  prove not owed(quiz, marks, own).topics.has(topic)
  prove not was_last_found(own, topic, :not_yet)
  prove latest(own, :topic(topic)) is none or was_last_found(own, topic, :competent)
}

// Nor is anyone off it who has never reached today's pass mark.
pub proof fn owing_nothing_needs_the_pass_mark(
  quiz: Quiz,
  verdicts: Verdicts,
  trainee: Trainee,
  own: [Record],
) {
  spec marks = mark(quiz, verdicts, trainee)

  require owed(quiz, marks, own).is_empty()

  claim (marks.counted > 0 and marks.right * 100 >= quiz.pass_mark * marks.counted)
    or any record in own {
      record.assessment is :whole_quiz(percent) and percent >= quiz.pass_mark
    }
}

// Adding other people's records, or taking them back, changes nothing for the person in `seat`.
pub proof fn a_record_affects_only_its_person(
  quiz: Quiz,
  recounts: [Recount],
  seat: Size,
  fewer: [Record],
  more: [Record],
  others: [Record],
  at: Size,
) {
  require seat < recounts.size and at <= fewer.size and more == fewer[..at] + others + fewer[at..]
  require every record in others { record.person() != recounts[seat].person() }
  claim progress_of(quiz, recounts, more)[seat] == progress_of(quiz, recounts, fewer)[seat]
}
