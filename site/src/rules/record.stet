// What's recorded when someone is reassessed, and which of their records counts.
import json { Json }
import time
import ./names { Person, fold_name }

pub type Percent = Int where 0 <= it <= 100

pub table Competence | label: Str {
  competent          | "Competent"
  not_yet            | "Not yet competent"
}

pub Competence is Json

// What someone can be reassessed on.
pub type Subject = whole_quiz | topic(Text)

// A subject, with how the person did on it.
pub type Assessment = whole_quiz(Percent) | topic(Text, Competence)
pub Assessment is Json

// The name, the class and any topic are spelled as they were when this was recorded.
pub data Record {
  name: Text,
  class: Text,
  assessment: Assessment,
  date: time.Date,
  assessor: Text,
  note: Text = "",
}

pub Record is Json

pub fn Subject.label(self) -> Text {
  match self {
    :whole_quiz => "The whole quiz"
    :topic(topic) => topic
  }
}

pub fn Assessment.subject(self) -> Subject {
  match self {
    :whole_quiz(_) => :whole_quiz
    :topic(topic, _) => :topic(topic)
  }
}

pub fn Assessment.outcome(self) -> Text {
  match self {
    :whole_quiz(percent) => "{percent}%"
    :topic(_, competence) => competence.label
  }
}

pub fn Record.person(self) -> Person { Person(@name, @class) }

pub fn Record.is_on(self, subject: Subject) -> Bool {
  match (@assessment, subject) {
    (:whole_quiz(_), :whole_quiz) => true
    (:topic(assessed, _), :topic(topic)) => fold_name(assessed) == fold_name(topic)
    else => false
  }
}

// No other record on the subject has a later date, or the same date and a later place.
pub spec fn is_latest(records: [Record], at: Int, subject: Subject) -> Bool {
  0 <= at < records.size and records[at].is_on(subject) and every place, other in records {
    if other.is_on(subject) {
      other.date < records[at].date or (other.date == records[at].date and place <= at)
    }
  }
}

// The assessment that counts. `records` are one person's, in the order that they were recorded.
pub fn latest(records: [Record], subject: Subject) -> Assessment? {
  claim (result is none) == every record in records { not record.is_on(subject) }
  claim if result is some(found) {
    any at, record in records {
      is_latest(records, at, subject) and record.assessment == found
    }
  }

  var newest: Int? = none
  for at, record in records {
    invariant if newest is some(found) {
      is_latest(records[..at], found, subject)
    } else {
      every done in 0..at { not records[done].is_on(subject) }
    }

    if not record.is_on(subject) { continue }
    if newest is some(before) and record.date < records[before].date { continue }
    newest = at
  }

  records[try newest].assessment
}

// Each person's records, in the order that they were recorded.
pub fn by_person(records: [Record]) -> Map<Person, List<Record>> {
  claim every who: Person {
    (result.get(who) else []) == records.filter(record => record.person() == who)
  }

  var grouped = Map<Person, List<Record>>()
  for record in records { grouped.get_or_insert(record.person(), []).push(record) }

  grouped
}
