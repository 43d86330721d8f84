// Compares everyone's marks under two sets of verdicts.
import ./marking { Marks, Result, like_verdicts_give_like_marks, mark }
import ./names { Person }
import ./quiz { Quiz }
import ./verdict { Verdict, Verdicts }

// One trainee's marks under each set. `seat` is their place in the quiz's list.
pub data Recount { key seat: Int, name: Text, class: Text, before: Marks, after: Marks }

pub fn Recount.person(self) -> Person { Person(@name, @class) }

pub fn Recount.has_changed(self) -> Bool { @before.result != @after.result }

pub fn Recount.has_lost_pass(self) -> Bool {
  // Being put on hold loses a pass, just as failing does.
  claim result == (@before.result is :passed and @after.result is :on_hold | :failed)

  @before.result == :passed and @after.result != :passed
}

pub fn Recount.has_gained_pass(self) -> Bool {
  claim result == (@after.result is :passed and @before.result is :on_hold | :failed)

  @before.result != :passed and @after.result == :passed
}

pub fn count_of(recounts: [Recount], result: Result) -> Int {
  recounts.count(one => one.after.result == result)
}

// Everyone has a recount, under their own name, and it's marked afresh from their own answers.
spec fn is_recount(recounts: [Recount], quiz: Quiz, before: Verdicts, after: Verdicts) -> Bool {
  recounts.size == quiz.trainees.size and every seat, trainee in quiz.trainees {
    recounts[seat].seat == seat
      and recounts[seat].name == trainee.name
      and recounts[seat].class == trainee.class
      and recounts[seat].before == mark(quiz, before, trainee)
      and recounts[seat].after == mark(quiz, after, trainee)
  }
}

fn recount(quiz: Quiz, before: Verdicts, after: Verdicts) -> List<Recount> {
  claim is_recount(result, quiz, before, after)

  List.filled_by(quiz.trainees.size, seat => {
    trainee = quiz.trainees[seat]
    Recount {
      seat,
      name: trainee.name,
      class: trainee.class,
      before: mark(quiz, before, trainee),
      after: mark(quiz, after, trainee),
    }
  })
}

// Everyone's marks by the original key, and with the verdicts.
pub fn corrected(quiz: Quiz, verdicts: Verdicts) -> List<Recount> {
  claim is_recount(result, quiz, Map(), verdicts)

  recount(quiz, Map(), verdicts)
}

// What a verdict on one question would change, compared with keeping that question. The verdicts on
// the other questions stand.
pub fn what_if(quiz: Quiz, verdicts: Verdicts, id: Str, verdict: Verdict) -> List<Recount> {
  claim is_recount(
    result,
    quiz,
    with_verdict(verdicts, id, :keep),
    with_verdict(verdicts, id, verdict),
  )

  recount(quiz, with_verdict(verdicts, id, :keep), with_verdict(verdicts, id, verdict))
}

fn with_verdict(take verdicts: Verdicts, id: Str, verdict: Verdict) -> Verdicts {
  claim differs_only_at(result, verdicts, id) and result.get(id) == verdict

  verdicts[id] = verdict
  verdicts
}

pub spec fn differs_only_at(changed: Verdicts, verdicts: Verdicts, id: Str) -> Bool {
  every other: Text { other == id or changed.get(other) == verdicts.get(other) }
}

// The harm to rule out is a verdict that's chosen for results which it doesn't then give.
// `recorded` is any set of verdicts that has this one, and `undecided` any that has none on this
// question.
pub proof fn a_preview_comes_true(
  quiz: Quiz,
  verdicts: Verdicts,
  id: Text,
  verdict: Verdict,
  undecided: Verdicts,
  recorded: Verdicts,
) {
  require differs_only_at(undecided, verdicts, id) and not undecided.has(id)
  require differs_only_at(recorded, verdicts, id) and recorded.get(id) == verdict
  claim is_recount(what_if(quiz, verdicts, id, verdict), quiz, undecided, recorded)

  spec kept = with_verdict(verdicts, id, :keep)
  spec tried = with_verdict(verdicts, id, verdict)
  prove every one in quiz.trainees {
    mark(quiz, kept, one) == mark(quiz, undecided, one)
      and mark(quiz, tried, one) == mark(quiz, recorded, one)
  } by {
    like_verdicts_give_like_marks(quiz, kept, undecided, one)
    like_verdicts_give_like_marks(quiz, tried, recorded, one)
  }
}
