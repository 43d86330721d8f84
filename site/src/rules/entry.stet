// A reassessment of one or more people, as the trainer entered it.
import time
import unicode
import ./names { Person }
import ./record { Assessment, Competence, Percent, Record, Subject }
import ./standing { Progress }

// `ticked` has what was typed for each person's percentage, which only the whole quiz needs.
pub data Entry {
  subject: Subject?,
  ticked: Map<Person, Text>,
  competence: Competence?,
  date: time.Date?,
  assessor: Text,
  note: Text = "",
}

// There's a sentence for each thing that's missing or wrong.
pub data Refusal { problems: List<Text> }

// A record for each person who's ticked, in the answers' order. It gives all of them or none.
pub fn Entry.records(self, everyone: [Progress], today: time.Date) -> List<Record> {
  spec people = everyone.filter(one => @is_for(one))
  claim succeeds
    == (not people.is_empty()
      and people.size == @ticked.size
      and (every one in people { @assessment_of(one) is not none })
      and @date is some(date)
      and date <= today
      and not unicode.trim(@assessor).is_empty())
  claim if succeeds {
    result.size == people.size and every at, record in result {
      record.name == people[at].recount.name
        and record.class == people[at].recount.class
        and some(record.assessment) == @assessment_of(people[at])
        and some(record.date) == @date
        and record.assessor == unicode.trim(@assessor)
        and record.note == unicode.trim(@note)
    }
  }

  chosen = everyone.filter(one => @is_for(one))
  problems = @problems_with_people(chosen) + @problems_with_details(today)
  if not problems.is_empty() { fail Refusal { problems } }
  chosen.map(one => Record {
    name: one.recount.name,
    class: one.recount.class,
    assessment: @assessment_of(one) else panic("a missing outcome was refused"),
    date: @date else panic("a missing date was refused"),
    assessor: unicode.trim(@assessor),
    note: unicode.trim(@note),
  })
}

// Whether this person is ticked, and owes the subject.
fn Entry.is_for(self, one: Progress) -> Bool {
  @subject is some(subject) and one.owed.has(subject) and @ticked.has(one.person())
}

fn Entry.assessment_of(self, one: Progress) -> Assessment? {
  // It's on what was picked, with the outcome that was chosen.
  claim if result is some(found) { some(found.subject()) == @subject }
  claim if result is some(:topic(_, competence)) { @competence == competence }

  match try @subject {
    :topic(topic) => :topic(topic, try @competence)
    :whole_quiz => {
      typed = try @ticked.get(one.person())
      :whole_quiz(try Percent.of(try unicode.trim(typed).parse_digits(10)))
    }
  }
}

fn Entry.problems_with_people(self, chosen: [Progress]) -> List<Text> {
  subject = @subject else return ["Choose what was assessed."]
  var problems = List<Text>()
  if @ticked.is_empty() { problems.push("Tick at least one person.") }

  // Another tab may have got there first.
  if chosen.size != @ticked.size { problems.push("Someone who's ticked no longer owes this.") }
  if subject is :topic(_) {
    if @competence is none { problems.push("Choose an outcome.") }
    return problems
  }

  names = chosen.filter(one => @assessment_of(one) is none).map(one => one.recount.name)
  if not names.is_empty() {
    problems.push("The percentage for {names.join(", ")} has to be a whole number from 0 to 100.")
  }

  problems
}

fn Entry.problems_with_details(self, today: time.Date) -> List<Text> {
  var problems = List<Text>()
  if @date is none { problems.push("Give the date.") }
  if @date is some(date) and date > today { problems.push("The date can't be in the future.") }
  if unicode.trim(@assessor).is_empty() { problems.push("Give the assessor's name.") }
  problems
}
