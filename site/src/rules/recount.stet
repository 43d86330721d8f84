// Compares everyone's marks under two sets of verdicts.
import ./marking { Marks, Outcome, like_verdicts_give_like_marks, mark }
import ./quiz { Quiz, Trainee }
import ./verdict { Verdict, Verdicts }

// `seat` is the trainee's place in the quiz's list.
pub data Result { key seat: Int, name: Text, class: Text, before: Marks, after: Marks }

pub fn Result.has_changed(self) -> Bool { @before.outcome != @after.outcome }

pub fn Result.has_lost_pass(self) -> Bool {
  // Being put on hold loses a pass, just as failing does.
  claim result == (@before.outcome is :passed and @after.outcome is :on_hold | :failed)

  @before.outcome == :passed and @after.outcome != :passed
}

pub fn Result.has_gained_pass(self) -> Bool {
  claim result == (@after.outcome is :passed and @before.outcome is :on_hold | :failed)

  @before.outcome != :passed and @after.outcome == :passed
}

pub fn count_of(results: [Result], outcome: Outcome) -> Int {
  results.count(one => one.after.outcome == outcome)
}

// Everyone has a result, under their own name, and it's marked afresh from their own answers.
spec fn is_recount(results: [Result], quiz: Quiz, before: Verdicts, after: Verdicts) -> Bool {
  results.size == quiz.trainees.size and every seat, trainee in quiz.trainees {
    results[seat].seat == seat
      and results[seat].name == trainee.name
      and results[seat].class == trainee.class
      and results[seat].before == mark(quiz, before, trainee)
      and results[seat].after == mark(quiz, after, trainee)
  }
}

fn recount(quiz: Quiz, before: Verdicts, after: Verdicts) -> List<Result> {
  claim is_recount(result, quiz, before, after)

  List.filled_by(quiz.trainees.size, seat => {
    trainee = quiz.trainees[seat]
    Result {
      seat,
      name: trainee.name,
      class: trainee.class,
      before: mark(quiz, before, trainee),
      after: mark(quiz, after, trainee),
    }
  })
}

// Everyone's marks by the original key, and with the verdicts.
pub fn corrected(quiz: Quiz, verdicts: Verdicts) -> List<Result> {
  claim is_recount(result, quiz, Map(), verdicts)

  recount(quiz, Map(), verdicts)
}

// What a verdict on one question would change, compared with keeping that question. The verdicts on
// the other questions stand.
pub fn what_if(quiz: Quiz, verdicts: Verdicts, id: Str, verdict: Verdict) -> List<Result> {
  claim is_recount(
    result,
    quiz,
    with_verdict(verdicts, id, :keep),
    with_verdict(verdicts, id, verdict),
  )

  recount(quiz, with_verdict(verdicts, id, :keep), with_verdict(verdicts, id, verdict))
}

fn with_verdict(take verdicts: Verdicts, id: Str, verdict: Verdict) -> Verdicts {
  claim differs_only_at(result, verdicts, id) and result.get(id) == verdict

  verdicts[id] = verdict
  verdicts
}

pub spec fn differs_only_at(changed: Verdicts, verdicts: Verdicts, id: Str) -> Bool {
  every other: Text { other == id or changed.get(other) == verdicts.get(other) }
}

// The harm to rule out is a verdict that's chosen for results which it doesn't then give.
// `recorded` is any set of verdicts that has this one, and `undecided` any that has none on this
// question.
pub proof fn a_preview_comes_true(
  quiz: Quiz,
  verdicts: Verdicts,
  id: Text,
  verdict: Verdict,
  undecided: Verdicts,
  recorded: Verdicts,
) {
  require differs_only_at(undecided, verdicts, id) and not undecided.has(id)
  require differs_only_at(recorded, verdicts, id) and recorded.get(id) == verdict
  claim is_recount(what_if(quiz, verdicts, id, verdict), quiz, undecided, recorded)

  spec kept = with_verdict(verdicts, id, :keep)
  spec tried = with_verdict(verdicts, id, verdict)
  prove every one in quiz.trainees {
    mark(quiz, kept, one) == mark(quiz, undecided, one)
      and mark(quiz, tried, one) == mark(quiz, recorded, one)
  } by {
    like_verdicts_give_like_marks(quiz, kept, undecided, one)
    like_verdicts_give_like_marks(quiz, tried, recorded, one)
  }
}

// Those who have lost a pass come first, since they may already be working on site.
pub fn to_reassess(results: [Result]) -> List<Result> {
  claim is_permutation(result, results.filter(one => one.after.outcome != :passed))
  claim every at in 1..result.size {
    if result[at].before.outcome == :passed { result[at - 1].before.outcome == :passed }
  }

  results
    .filter(one => one.after.outcome != :passed)
    .sorted_by(one => if one.has_lost_pass() { 0 } else { 1 })
}

pub type Reassessment = whole_quiz | topics(List<Text>)

// What someone who hasn't passed has to sit again.
pub fn reassessment(marks: Marks) -> Reassessment {
  if marks.is_below_mark or marks.counted == 0 {
    :whole_quiz
  } else {
    :topics(marks.missed + marks.untested)
  }
}

// Only a low score, or a quiz with nothing left, means the whole quiz again. Anyone else sits just
// the must-know topics that they got wrong or that went untested, and so a pass leaves nothing to
// sit.
pub proof fn reassessment_asks_for_no_more(quiz: Quiz, verdicts: Verdicts, trainee: Trainee) {
  spec marks = mark(quiz, verdicts, trainee)
  claim (reassessment(marks) is :whole_quiz)
    == (marks.counted == 0 or marks.right * 100 < quiz.pass_mark * marks.counted)
  claim if reassessment(marks) is :topics(topics) {
    every topic: Text {
      topics.has(topic) == (marks.missed.has(topic) or marks.untested.has(topic))
    }
  }

  claim if marks.outcome == :passed { reassessment(marks) is :topics(topics) and topics.is_empty() }
}

// Nobody is sent for a reassessment that's empty, or that skips a topic that they haven't shown.
pub proof fn reassessment_covers_every_gap(quiz: Quiz, verdicts: Verdicts, trainee: Trainee) {
  spec marks = mark(quiz, verdicts, trainee)
  claim if marks.outcome != :passed and reassessment(marks) is :topics(topics) {
    not topics.is_empty()
      and marks.missed.all(topic => topics.has(topic))
      and marks.untested.all(topic => topics.has(topic))
  }
}
