const key_text = "Question,Answer,Topic,Must know\n1,A,Gas,yes\n2,A,Signs,no"
const first_paste = Pasted { key_text, answers_text: "Name,1,2\nAna,B,A" }

fn verdicts_after(entered: Pasted) -> List<Text> {
  var review = Review { original: first_paste }
  review.decisions["Q1"] = Decision { verdict: :rekey("B") }
  review.decisions["Q2"] = Decision { verdict: :withdraw }
  review.load(entered)
  review.verdicts().keys()
}

test "verdicts stand when more trainees are added" {
  expect verdicts_after(Pasted { key_text, answers_text: "Name,1,2\nAna,B,A\nBen,C,D" })
    == ["Q1", "Q2"]
}

test "a verdict is dropped if its question has a new key, or has gone" {
  changed = key_text.replace("\n2,A,Signs,no", each("\n2,C,Signs,no", ""))
  expect verdicts_after(Pasted { ..first_paste, key_text: changed }) == ["Q1"]
}

test "a verdict stands though nobody now makes the choice that it names" {
  expect verdicts_after(Pasted { key_text, answers_text: "Name,1,2\nAna,A,A" }) == ["Q1", "Q2"]
}

const worded_key = """
  Question,Answer,Topic,Must know,Wording,A,B
  1,A,Gas,yes,Alarm?,Leave,Stay
  2,A,Signs,no,Red?,Stop,Go
  """

// The verdicts that are left after an edit to the key, in which both questions were withdrawn.
fn left_after(from: Str, to: Str) -> List<Text> {
  var review = Review { original: Pasted { ..first_paste, key_text: worded_key } }
  decision = Decision { verdict: :withdraw, reason: "Vague" }
  for id in ["Q1", "Q2"] { review.decide(id, decision) }
  entered = Pasted { ..first_paste, key_text: worded_key.replace(from, to) }
  expect entered.key_text != worded_key and quiz_of(entered) is not none
  review.load(entered)
  expect review.decisions.all((_, left) => left == decision)
  review.verdicts().keys()
}

test "a verdict is dropped if its question has a new topic or wording, or a choice is reworded" {
  expect left_after("Signs", "Traffic") == ["Q1"]
  expect left_after("Alarm?", each("Siren?", "")) == ["Q2"]
  expect left_after("Stop,Go", each("Stop,Slow", "Go,Stop", "Stop,")) == ["Q1"]
}

test "a verdict doesn't pass to another question that takes its number" {
  expect left_after("1,A,Gas,yes,Alarm?,Leave,Stay\n2,", "2,A,Gas,yes,Alarm?,Leave,Stay\n1,")
    .is_empty()
}

test "a verdict stands if its topic becomes must-know, or the key says the same in other words" {
  expect left_after("Signs,no", "Signs,yes") == ["Q1", "Q2"]
  expect left_after("1,A,Gas", "q01,leave,Gas") == ["Q1", "Q2"]
}

test "verdicts stand under a new title and pass mark" {
  expect verdicts_after(Pasted { ..first_paste, title: "June", pass_mark: 50 }) == ["Q1", "Q2"]
}
