import ./fixtures { in_june, recorded, small_quiz, trainee }
import ./recount { corrected }
import ./standing { progress_of }

// Ben and Cy owe Gas, and Cy and Di owe the whole quiz. Today is the 15th.
fn records_for(entry: Entry) -> List<Record> {
  quiz = small_quiz([
    trainee("Ben", "BAAAAAAAAA"),
    trainee("Cy", "BAABBBBBBB"),
    trainee("Di", "AAABBBBBBB"),
  ])
  entry.records(progress_of(quiz, corrected(quiz, Map()), []), in_june(15))
}

fn problems_of(entry: Entry) -> List<Text> {
  _ = records_for(entry) catch refusal { return refusal.problems }
  []
}

fn entry_for(subject: Subject, typed: [(Text, Text)]) -> Entry {
  Entry {
    subject,
    ticked: Map.of(typed, ((name, percent)) => (Person(name, "May"), percent)),
    competence: :competent,
    date: in_june(15),
    assessor: " Shift trainer ",
  }
}

test "each person gets their own record, in the answers' order" {
  expect records_for(entry_for(:whole_quiz, [("Di", " 0"), ("Cy", "100")]))
    == [recorded("Cy", :whole_quiz(100)), recorded("Di", :whole_quiz(0))]
  expect records_for(entry_for(:topic("Gas"), [("Cy", "left over")]))
    == [recorded("Cy", :topic("Gas", :competent))]
}

test "one wrong percentage refuses everyone's" {
  wrong = each("", "101", "-1", "79.5", "8O", "99999999999999999999")
  expect problems_of(entry_for(:whole_quiz, [("Cy", "90"), ("Di", wrong)]))
    == ["The percentage for Di has to be a whole number from 0 to 100."]
}

test "everything that's missing is named at once" {
  blank = Entry { subject: none, ticked: Map(), competence: none, date: none, assessor: "\u{a0} " }
  expect problems_of(blank)
    == ["Choose what was assessed.", "Give the date.", "Give the assessor's name."]
  expect problems_of(Entry { ..blank, subject: :topic("Gas"), date: in_june(16), assessor: "Jo" })
    == ["Tick at least one person.", "Choose an outcome.", "The date can't be in the future."]
}

test "nothing is recorded for someone who doesn't owe it, or isn't in the quiz" {
  expect problems_of(entry_for(:topic("Gas"), [("Ben", ""), (each("Di", "Zed"), "")]))
    == ["Someone who's ticked no longer owes this."]
}
