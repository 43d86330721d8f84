// What the browser keeps, and what's worked out from it.
import storage
import time
import ../reading/pasted { Pasted }
import ../rules/entry { Entry }
import ../rules/marking { untested_topics }
import ../rules/quiz { Quiz }
import ../rules/record { Record }
import ../rules/recount { Recount, corrected }
import ../rules/standing { Progress, progress_of, to_reassess }
import ../rules/suspicion { Finding, examine }
import ./impact { Impact }
import ./review { Decision, Review, quiz_of }

live saved = storage.slot("review", Review {})

pub live has_failed_to_save = @saved.has_failed
pub live original: Pasted? = @saved.value.original
pub live decisions = @saved.value.decisions
pub live records = @saved.value.records
pub live verdicts = @saved.value.verdicts()
pub live quiz: Quiz? = quiz_of(@original)
pub live findings: List<Finding> = @quiz.map(examine) else []
pub live recounts: List<Recount> = @quiz.map(quiz => corrected(quiz, @verdicts)) else []

pub live progress: List<Progress> =
  @quiz.map(quiz => progress_of(quiz, @recounts, @records)) else []

pub live due = to_reassess(@progress)
pub live untested: List<Text> = @quiz.map(quiz => untested_topics(quiz, @verdicts)) else []

// The suspects that have no verdict yet.
pub live waiting = @findings.filter(finding => {
  finding.is_suspect() and @quiz is some(quiz) and not @decisions.has(quiz.questions[finding.at].id)
})

pub fn outdated_by(entered: Pasted) -> List<Text> { @saved.value.outdated_by(entered) }

pub fn load(entered: Pasted, agreed: Impact) { @saved.change(it => it.load(entered, agreed)) }

pub fn decide(id: Str, decision: Decision) { @saved.change(it => it.decide(id, decision)) }

pub fn take_back(id: Str) { @saved.change(it => it.take_back(id)) }

pub fn record(entry: Entry, today: time.Date) { @saved.change(it => it.record(entry, today)) }

pub fn take_back_record(at: Int, taken: Record) {
  @saved.change(it => it.take_back_record(at, taken))
}

pub fn clear() { @saved.set(Review {}) }
