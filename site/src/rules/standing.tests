import ./fixtures { crew, recorded, verdicts_of }
import ./recount { corrected }
import ./verdict { Verdict }

fn progress_with(verdicts: [(Text, Verdict)], records: [Record]) -> List<Progress> {
  progress_of(crew(), corrected(crew(), verdicts_of(verdicts)), records)
}

fn standings(verdicts: [(Text, Verdict)], records: [Record]) -> List<Standing> {
  progress_with(verdicts, records).map(one => one.standing())
}

fn listed(verdicts: [(Text, Verdict)], records: [Record]) -> List<Text> {
  to_reassess(progress_with(verdicts, records)).map(one => one.recount.name)
}

test "a low score means the whole quiz again, beside the missed and untested topics" {
  expect progress_with([("Q1", :withdraw)], []).map(one => one.owed) == [
    Owed { whole_quiz: true, topics: ["Gas"] },
    Owed { whole_quiz: false, topics: ["Gas"] },
    Owed { whole_quiz: false, topics: ["Gas"] },
    Owed { whole_quiz: false, topics: ["Isolation", "Gas"] },
  ]
}

test "those who passed by the original key come first, even if they still pass" {
  expect listed([("Q1", :rekey("B"))], []) == ["Perfect", "Low", "Slipped"]
  expect listed([], [recorded("Perfect", :topic("Gas", :not_yet))])
    == ["Perfect", "Low", "Chose B", "Slipped"]
}

test "a record settles only what it assessed, for its own person" {
  expect standings([], [recorded("Chose B", :topic("Gas", :competent))])
    == [:due, :cleared, :passed, :due]
  for record in [
    recorded("Chose B", :topic("Gas", :competent), class: "June"),
    recorded("Slipped", :topic("Gas", :competent)),
    recorded("Chose B", :whole_quiz(100)),
    recorded("Low", :topic("Gas", :competent)),
  ] {
    expect standings([], [record]) == [:due, :due, :passed, :due]
  }
}

test "only the latest percentage counts, and it has to meet the pass mark" {
  (met, short) = (recorded("Low", :whole_quiz(60)), recorded("Low", :whole_quiz(59)))
  expect standings([], [short, met])[0] == :cleared
  expect standings([], [met, short])[0] == :due
}

test "a pass isn't undone by a low percentage, or by a topic that isn't must-know" {
  records = [recorded("Perfect", :whole_quiz(0)), recorded("Perfect", :topic("Signs", :not_yet))]
  expect standings([], records)[2] == :passed
}

test "with no question left, everyone owes the whole quiz and each must-know topic" {
  verdicts = crew().questions.map(question => (question.id, Verdict.withdraw))
  expect progress_with(verdicts, [recorded("Perfect", :whole_quiz(60))])[1..3].map(one => one.owed)
    == [
      Owed { whole_quiz: true, topics: ["Gas", "Isolation"] },
      Owed { whole_quiz: false, topics: ["Gas", "Isolation"] },
    ]
}
