// All that's saved: what was pasted, and what was decided. There are no scores here to go stale.
import json { Json }
import ../reading/pasted { Pasted }
import ../rules/quiz { Question, Quiz }
import ../rules/verdict { Verdict, Verdicts }

pub data Decision { verdict: Verdict, reason: Text = "" }

// Each decision is under its question's id.
pub data Review { original: Pasted? = none, decisions: Map<Text, Decision> = Map() }
pub Review is Json

pub fn quiz_of(original: Pasted?) -> Quiz? {
  (try original).read_quiz() catch _ { return none }
}

pub fn Review.verdicts(self) -> Verdicts {
  var verdicts = Map<Text, Verdict>()
  for id, decision in @decisions { verdicts[id] = decision.verdict }

  verdicts
}

// The ids of the verdicts that wouldn't carry over to a new paste, since their question has changed
// or gone.
pub fn Review.outdated_by(self, entered: Pasted) -> List<Text> {
  before = quiz_of(@original)?.questions else []
  after = quiz_of(copy entered)?.questions else []
  var outdated = List<Text>()
  for id, decision in @decisions {
    stands = after.any(question => {
      question.id == id
        and decision.verdict.fits(question)
        and before.any(earlier => is_same(earlier, question))
    })

    if not stands { outdated.push(id) }
  }

  outdated
}

pub fn Review.load(edit self, entered: Pasted) {
  outdated = @outdated_by(entered)
  @decisions.retain((id, _) => not outdated.has(id))
  @original = entered
}

// Options with no wording are gathered from the answers, so a new class may add to them.
fn is_same(first: Question, second: Question) -> Bool { as_written(first) == as_written(second) }

fn as_written(question: Question) -> Question {
  Question { ..question, options: question.options.filter(option => not option.wording.is_empty()) }
}
