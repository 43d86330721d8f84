const key_text = "Question,Answer,Topic,Must know\n1,A,Gas,yes\n2,A,Signs,no"
const first_paste = Pasted { key_text, answers_text: "Name,1,2\nAna,B,A" }

fn verdicts_after(entered: Pasted) -> List<Text> {
  var review = Review { original: first_paste }
  review.decisions["Q1"] = Decision { verdict: :rekey("B") }
  review.decisions["Q2"] = Decision { verdict: :withdraw }
  review.load(entered)
  review.verdicts().keys()
}

test "verdicts stand when more trainees are added" {
  expect verdicts_after(Pasted { key_text, answers_text: "Name,1,2\nAna,B,A\nBen,C,D" })
    == ["Q1", "Q2"]
}

test "a verdict is dropped if its question has a new key, or has gone" {
  changed = key_text.replace("\n2,A,Signs,no", each("\n2,C,Signs,no", ""))
  expect verdicts_after(Pasted { ..first_paste, key_text: changed }) == ["Q1"]
}

test "a verdict is dropped if it names a choice that's no longer there" {
  expect verdicts_after(Pasted { key_text, answers_text: "Name,1,2\nAna,A,A" }) == ["Q2"]
}
