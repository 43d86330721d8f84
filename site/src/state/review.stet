// All that's saved: what was pasted, decided and recorded. There are no scores here to go stale.
import json { Json }
import time
import ../reading/answer_key { KeyQuestion, read_key }
import ../reading/pasted { Pasted }
import ../rules/entry { Entry }
import ../rules/marking { like_verdicts_give_like_marks, mark }
import ../rules/quiz { Quiz }
import ../rules/record { Record }
import ../rules/recount { corrected }
import ../rules/standing { progress_of }
import ../rules/verdict { Verdict, Verdicts }
import ./impact {
  Impact, Snapshot, impact_between, names_each_change, names_each_loss, names_each_move,
  names_each_topic,
}

pub data Decision { verdict: Verdict, reason: Text = "" }

// Each decision is under its question's id. `records` are in the order that they were recorded.
pub data Review {
  original: Pasted? = none,
  decisions: Map<Text, Decision> = Map(),
  records: List<Record> = [],
}

pub Review is Json

pub fn quiz_of(original: Pasted?) -> Quiz? {
  claim if original is some(pasted) and pasted.read_quiz() succeeds {
    result == pasted.read_quiz()
  } else {
    result is none
  }

  (try original).read_quiz() catch _ { return none }
}

pub fn Review.verdicts(self) -> Verdicts {
  claim every id: Text { result.get(id) == @decisions.get(id)?.verdict }

  var verdicts = Map<Text, Verdict>()
  for id, decision in @decisions { verdicts[id] = decision.verdict }

  verdicts
}

fn Review.snapshot(self) -> Snapshot {
  claim never panics
  claim result.records == @records
  claim if quiz_of(@original) is some(quiz) {
    result.must_know == quiz.must_know
      and result.progress == progress_of(quiz, corrected(quiz, @verdicts()), @records)
  } else {
    result == Snapshot { records: @records }
  }

  quiz = quiz_of(@original) else return Snapshot { records: @records }
  Snapshot {
    topics: quiz.questions.map(question => question.topic),
    must_know: quiz.must_know,
    progress: progress_of(quiz, corrected(quiz, @verdicts()), @records),
    records: @records,
  }
}

pub fn Review.decide(edit self, id: Str, decision: Decision) {
  claim @decisions.get(id) == decision and is_otherwise_unchanged(self, old self, id)

  @decisions[id] = decision
}

pub fn Review.take_back(edit self, id: Str) {
  claim not @decisions.has(id) and is_otherwise_unchanged(self, old self, id)

  @decisions.retain((other, _) => other != id)
}

// A verdict never touches the original answers, the records, or the verdict on another question.
spec fn is_otherwise_unchanged(now: Review, before: Review, id: Str) -> Bool {
  now.original == before.original and now.records == before.records and every other: Text {
    other == id or now.decisions.get(other) == before.decisions.get(other)
  }
}

// `never_given` has no verdict on the question, and `taken_back` is what `take_back` leaves of one
// that's otherwise the same. So they may both have records and verdicts that came in between.
pub proof fn taking_back_leaves_no_trace(
  never_given: Review,
  given: Review,
  taken_back: Review,
  id: Text,
) {
  require not never_given.decisions.has(id) and is_otherwise_unchanged(given, never_given, id)
  require not taken_back.decisions.has(id) and is_otherwise_unchanged(taken_back, given, id)
  claim taken_back.snapshot().progress == never_given.snapshot().progress

  if quiz_of(never_given.original) is some(quiz) {
    prove every one in quiz.trainees {
      mark(quiz, taken_back.verdicts(), one) == mark(quiz, never_given.verdicts(), one)
    } by {
      like_verdicts_give_like_marks(quiz, taken_back.verdicts(), never_given.verdicts(), one)
    }
  }
}

// Adds a record for each person who's ticked, or changes nothing and fails with a Refusal.
pub fn Review.record(edit self, entry: Entry, today: time.Date) {
  spec before = (old self).snapshot().progress
  claim succeeds == (entry.records(before, today) succeeds)
  claim if succeeds {
    @records == old @records + entry.records(before, today)
  } else {
    identical(self, old self)
  }

  claim identical(self, Review { ..old self, records: @records })

  @records.append(entry.records(@snapshot().progress, today))
}

// `record` is the one that the trainer saw at that place, in case another tab has moved it since.
pub fn Review.take_back_record(edit self, at: Int, record: Record) {
  spec before = old @records
  claim if before.get(at) == record {
    @records == before[..at] + before[at + 1..]
  } else {
    @records == before
  }

  claim identical(self, Review { ..old self, records: @records })

  if @records.get(at) == record { _ = @records.remove(at) }
}

// A verdict outlasts a new paste if both keys have its question, written in just the same way.
spec fn outlasts(id: Text, before: Pasted?, after: Pasted) -> Bool {
  saved = before else return false
  earlier = read_key(saved.key_text) catch _ { return false }
  later = read_key(after.key_text) catch _ { return false }
  any question in later.questions {
    question.id == id and any other in earlier.questions {
      other.id == id
        and other.keyed == question.keyed
        and other.topic == question.topic
        and other.wording == question.wording
        and other.options == question.options
    }
  }
}

// The ids of the verdicts that wouldn't carry over to a new paste, since their question has changed
// or gone.
pub fn Review.outdated_by(self, entered: Pasted) -> List<Text> {
  claim every id: Text {
    result.has(id) == (@decisions.has(id) and not outlasts(id, @original, entered))
  }

  before = @original.map(questions_in) else []
  unedited =
    questions_in(entered).filter(question => before.any(other => is_unedited(other, question)))
  @decisions.keys().filter(id => not unedited.any(question => question.id == id))
}

// Kinds are left out, since T and True are the same answer.
fn is_unedited(before: KeyQuestion, after: KeyQuestion) -> Bool {
  KeyQuestion { ..before, keyed_kinds: after.keyed_kinds } == after
}

// A key that's refused has no question that a verdict could be matched with.
fn questions_in(pasted: Pasted) -> List<KeyQuestion> {
  (read_key(pasted.key_text) catch _ { return [] }).questions
}

// The only way to replace a saved quiz. If that would have an impact other than the one that the
// trainer `agreed` to, it changes nothing, and fails with the Impact to ask about.
pub fn Review.load(edit self, entered: Pasted, agreed: Impact) {
  claim if fails { identical(self, old self) } else { self == (old self).replaced_by(entered) }
  claim if fails Impact(asked) { not asked.is_empty() and asked != agreed }

  // No result changes, and no must-know topic is switched off, unless the trainer agreed to that.
  claim if succeeds {
    (before, after) = ((old self).snapshot(), @snapshot())
    names_each_change(agreed.shifts, before.progress, after.progress)
      and names_each_topic(agreed, before.must_know, after.must_know)
  }

  // Nor does a record go, or the standing of someone with records change.
  claim if succeeds { names_each_loss(agreed.losses, old @records, @records) }
  claim if succeeds {
    names_each_move(agreed.moves, (old self).snapshot().progress, @snapshot().progress)
  }

  // A quiz that can't be read is replaced without a question, unless that would drop a record.
  claim if quiz_of(old @original) is none
      and every record in old @records { has_person(entered, record) } {
    succeeds
  }

  next = @replaced_by(entered)
  impact = impact_between(@snapshot(), next.snapshot())
  if not impact.is_empty() and impact != agreed { fail impact }
  self = next
}

fn Review.replaced_by(self, entered: Pasted) -> Review {
  claim result.original == entered

  // It drops just the verdicts that the form warned of, and the rest are as they were.
  spec warned = @outdated_by(entered)
  claim every id: Text {
    if warned.has(id) {
      not result.decisions.has(id)
    } else {
      result.decisions.get(id) == @decisions.get(id)
    }
  }

  // The harm to rule out is a class that's marked by a key which the trainer has corrected. So no
  // change to the answers costs a verdict.
  claim if @original?.key_text == entered.key_text and read_key(entered.key_text) succeeds {
    every question in read_key(entered.key_text).questions {
      result.decisions.get(question.id) == @decisions.get(question.id)
    }
  }

  // Records stay, in their order, just if their person does.
  claim are_those_in(result.records, entered, @records)

  outdated = @outdated_by(entered)
  var decisions = copy @decisions
  decisions.retain((id, _) => not outdated.has(id))
  Review { original: entered, decisions, records: records_in(entered, @records) }
}

spec fn has_person(pasted: Pasted, record: Record) -> Bool {
  quiz_of(pasted) is some(quiz) and any one in quiz.trainees { record.person() == one.person() }
}

spec fn are_those_in(kept: [Record], pasted: Pasted, records: [Record]) -> Bool {
  kept == records.filter(record => has_person(pasted, record))
    and if every record in records { has_person(pasted, record) } { kept == records }
}

fn records_in(pasted: Pasted, records: [Record]) -> List<Record> {
  claim are_those_in(result, pasted, records)

  // A large quiz takes a while to read.
  if records.is_empty() { return [] }
  quiz = pasted.read_quiz() catch _ { return [] }
  people = Set.of(quiz.trainees.map(one => one.person()))
  var kept = List<Record>()
  for at, record in records {
    invariant kept == records[..at].filter(done => has_person(pasted, done))
    invariant if every done in records[..at] { has_person(pasted, done) } { kept == records[..at] }

    is_there = people.has(record.person())
    prove is_there == has_person(pasted, record)
    if is_there { kept.push(record) }
  }

  kept
}
