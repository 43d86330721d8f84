import ../rules/fixtures { in_june, recorded }
import ../rules/names { Person }

const key_text = "Question,Answer,Topic,Must know\n1,A,Gas,yes\n2,A,Signs,no"
const first_paste = Pasted { key_text, answers_text: "Name,1,2\nAna,B,A" }

// Says yes to whatever is asked.
fn save(edit review: Review, entered: Pasted) {
  review.load(entered, Impact {}) catch impact { review.load(entered, impact) }
}

fn verdicts_after(entered: Pasted) -> List<Text> {
  var review = Review { original: first_paste }
  review.decisions["Q1"] = Decision { verdict: :rekey("B") }
  review.decisions["Q2"] = Decision { verdict: :withdraw }
  save(edit review, entered)
  review.verdicts().keys()
}

test "verdicts stand when more trainees are added" {
  expect verdicts_after(Pasted { key_text, answers_text: "Name,1,2\nAna,B,A\nBen,C,D" })
    == ["Q1", "Q2"]
}

test "a verdict is dropped if its question has a new key, or has gone" {
  changed = key_text.replace("\n2,A,Signs,no", each("\n2,C,Signs,no", ""))
  expect verdicts_after(Pasted { ..first_paste, key_text: changed }) == ["Q1"]
}

test "a verdict stands though nobody now makes the choice that it names" {
  expect verdicts_after(Pasted { key_text, answers_text: "Name,1,2\nAna,A,A" }) == ["Q1", "Q2"]
}

const worded_key = """
  Question,Answer,Topic,Must know,Wording,A,B
  1,A,Gas,yes,Alarm?,Leave,Stay
  2,A,Signs,no,Red?,Stop,Go
  """

// The verdicts that are left after an edit to the key, in which both questions were withdrawn.
fn left_after(from: Str, to: Str) -> List<Text> {
  var review = Review { original: Pasted { ..first_paste, key_text: worded_key } }
  decision = Decision { verdict: :withdraw, reason: "Vague" }
  for id in ["Q1", "Q2"] { review.decide(id, decision) }
  entered = Pasted { ..first_paste, key_text: worded_key.replace(from, to) }
  expect entered.key_text != worded_key and quiz_of(entered) is not none
  save(edit review, entered)
  expect review.decisions.all((_, left) => left == decision)
  review.verdicts().keys()
}

test "a verdict is dropped if its question has a new topic or wording, or a choice is reworded" {
  expect left_after("Signs", "Traffic") == ["Q1"]
  expect left_after("Alarm?", each("Siren?", "")) == ["Q2"]
  expect left_after("Stop,Go", each("Stop,Slow", "Go,Stop", "Stop,")) == ["Q1"]
}

test "a verdict doesn't pass to another question that takes its number" {
  expect left_after("1,A,Gas,yes,Alarm?,Leave,Stay\n2,", "2,A,Gas,yes,Alarm?,Leave,Stay\n1,")
    .is_empty()
}

test "a verdict stands if its topic becomes must-know, or the key says the same in other words" {
  expect left_after("Signs,no", "Signs,yes") == ["Q1", "Q2"]
  expect left_after("1,A,Gas", "q01,leave,Gas") == ["Q1", "Q2"]
}

test "a verdict stands if the key's T is written out as True" {
  var review = Review { original: Pasted { key_text: key_text.replace("1,A", "1,T") } }
  review.decide("Q1", Decision { verdict: :withdraw })
  expect review.outdated_by(Pasted { key_text: key_text.replace("1,A", "1,True") }).is_empty()
}

test "verdicts stand under a new title and pass mark" {
  expect verdicts_after(Pasted { ..first_paste, title: "June", pass_mark: 50 }) == ["Q1", "Q2"]
}

const two_classes = Pasted {
  key_text,
  answers_text: "Name,Class,1,2\nAna,May,A,A\nAna,June,B,A\nBen,May,A,B",
}

// What the trainer is asked before `entered` replaces those two classes.
fn question_for(entered: Pasted) -> Text {
  var review = Review { original: two_classes }
  review.load(entered, Impact {}) catch impact { return impact.describe() }
  "none"
}

fn after_key_edit(from: Str, to: Str) -> Text {
  question_for(Pasted { ..two_classes, key_text: key_text.replace(from, to) })
}

test "a must-know topic that's switched off is named, whether or not a result changes" {
  expect after_key_edit("Gas,yes", "Gas,") == "Gas would stop being must-know."
  expect after_key_edit("Gas,yes", "Gass,yes") == "The must-know topic Gas would go."
  expect after_key_edit("Gas,yes", "GAS,y") == "none"
  expect after_key_edit("Signs,no", "Signs,yes") == "none"
}

test "a new pass mark names just those whose result it changes" {
  expect question_for(Pasted { ..two_classes, pass_mark: 50 })
    == "1 result would change:\nBen (May): Fail to Pass"
  expect question_for(Pasted { ..two_classes, pass_mark: 51, title: "June" }) == "none"
}

fn after_answers(rows: Str) -> Text {
  question_for(Pasted { ..two_classes, answers_text: "Name,Class,1,2\n{rows}" })
}

test "people are matched by name and class, and not by their row or their score" {
  expect after_answers("BEN,may,B,B\nana,June,B,A\nCy,May,A,A\nAna,May,A,A") == "none"
  expect after_answers("Ana,June,A,A\nAna,May,B,A\nBen,May,A,B")
    == "2 results would change:\nAna (May): Pass to Fail\nAna (June): Fail to Pass"
}

test "someone who's removed, renamed or moved to another class is named" {
  expect after_answers("Ana,May,A,A\nAna,June,B,A\n" + each("", "Benn,May,A,A", "Ben,June,A,A"))
    == "1 result would change:\nBen (May): Fail to removed"
}

// Ana of June has missed Gas and Ben is under the pass mark, but both have been cleared.
fn cleared_review() -> Review {
  Review {
    original: two_classes,
    records: [
      recorded("Ben", :whole_quiz(70)),
      recorded("Ana", :topic("Gas", :competent), class: "June"),
      recorded("Ana", :whole_quiz(100), class: "June"),
      recorded("Ben", :whole_quiz(80)),
    ],
  }
}

fn question_with_records(take review: Review, entered: Pasted) -> Text {
  before = copy review
  review.load(entered, Impact {}) catch impact {
    expect review == before
    return impact.describe()
  }

  expect review.records == before.records
  "none"
}

test "records follow their person through a new order, a respelling and a new class" {
  entered = Pasted {
    ..two_classes,
    key_text: key_text.replace("Gas", "GAS"),
    answers_text: "Name,Class,1,2\nCy,July,B,B\nBEN,may,A,B\nana,June,B,A\nAna,May,A,A",
  }

  expect question_with_records(cleared_review(), entered) == "none"
}

test "a save names someone with records whose standing would change" {
  expect question_with_records(cleared_review(), Pasted { ..two_classes, pass_mark: 81 })
    == "1 standing would change:\nBen (May): Cleared to Due"
}

test "a topic's records are kept while it isn't must-know, and count again afterwards" {
  var review = cleared_review()
  save(edit review, Pasted {
    ..two_classes,
    key_text: key_text.replace("Gas,yes", each("Gas,no", "Air,yes")),
  })

  save(edit review, two_classes)
  expect review == cleared_review()
}

test "records go with their person, and only after a yes, even if the saved quiz can't be read" {
  var review = cleared_review()
  is_readable = each(true, false)
  if not is_readable {
    review.original = Pasted { ..two_classes, answers_text: "Name" }
  }

  entered = Pasted {
    ..two_classes,
    answers_text: two_classes.answers_text.replace("Ben,May", each("Benn,May", "Ben,June")),
  }

  expect question_with_records(review, entered)
    == "Ben (May): 2 records of reassessment would go."
      + if is_readable { "\n1 result would change:\nBen (May): Fail to removed" } else { "" }
  save(edit review, entered)
  expect review.records == cleared_review().records[1..3]
}

test "mending a quiz that can't be read keeps its records without a question" {
  broken = Review { ..cleared_review(), original: Pasted { ..two_classes, key_text: "Question" } }
  expect question_with_records(broken, two_classes) == "none"
}

test "a yes doesn't cover a record that was added since" {
  var review = cleared_review()
  entered = Pasted { ..two_classes, answers_text: "Name,Class,1,2\nAna,May,A,A\nAna,June,B,A" }
  review.load(entered, Impact {}) catch asked {
    review.records.push(recorded("Ben", :whole_quiz(90)))
    expect review.load(entered, asked) fails Impact { .. }
  }

  expect review.records.size == 5
}

test "a second entry for someone who's just been cleared is refused" {
  var review = Review { original: two_classes }
  entry = Entry {
    subject: :topic("Gas"),
    ticked: Map.of(["June"], class => (Person("Ana", class), "")),
    competence: :competent,
    date: in_june(15),
    assessor: "Shift trainer",
  }

  review.record(entry, in_june(15))
  expect review.record(entry, in_june(15)) fails
  expect review.records == [recorded("Ana", :topic("Gas", :competent), class: "June")]
}

test "of two records that are alike, just the one that was picked is taken back" {
  (low, high) = (recorded("Ben", :whole_quiz(10)), recorded("Ben", :whole_quiz(90)))
  var review = Review { original: two_classes, records: [low, high, low] }
  review.take_back_record(each(1, 3, -1), low)
  expect review.records == [low, high, low]
  review.take_back_record(2, low)
  expect review.records == [low, high]
}
