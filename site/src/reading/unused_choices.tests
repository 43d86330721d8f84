// A dash or N/A under a choice's letter is read as an empty cell.
import ../rules/fixtures { verdicts_of }
import ../rules/marking { mark }
import ./helpers { problem_with, results }
import ./pasted { Pasted }

const headings = "Question,Answer,Topic,Must know,Wording,A,B"

const not_a_choice = "Row 2: the answer to Q1 has to be one of its choices, such as A."

test "a key can't name a choice that's a dash, but one may be worded Minus" {
  row = "1,B,Batteries,yes,Which lead comes off first?"
  expect problem_with("{headings}\n{row},+,-", "Name,1\nAna,-\nBen,+") == not_a_choice
  expect results("{headings}\n{row},Plus,Minus", "Name,1\nAna,Minus\nBen,Plus")
    == ["Ana Pass", "Ben Fail Batteries"]
}

test "neither the key nor a trainee can name a choice that's N/A" {
  named = each("C", "N/A")
  key_text = "{headings},C\n1,B,Gas,yes,Reset it?,True,False,N/A"
  expect problem_with(key_text.replace("1,B", "1,{named}"), "Name,1\nAna,B") == not_a_choice
  expect problem_with(key_text, "Name,1\nAna,{named}")
    == "Row 2: “{named}” isn't a choice for Q1. Put a dash for a spoiled answer."
}

test "any other filler is still a choice" {
  filler = each("None", "Not applicable", "NA", "N/A here", "--", "-5")
  expect results("{headings}\n1,B,Gas,yes,Reset it?,True,{filler}", "Name,1\nAna,{filler}\nBen,A")
    == ["Ana Pass", "Ben Fail Gas"]
}

test "both choices that were accepted earlier stay withdrawn, though one of them was a dash" {
  quiz = Pasted {
    key_text: "{headings}\n1,A,Batteries,yes,Which lead comes off first?,+,-",
    answers_text: "Name,1\nAna,-\nBen,+",
  }.read_quiz()

  verdicts = verdicts_of([("Q1", each(:accept_two("A", "B"), :accept_two("B", "A")))])
  expect quiz.trainees.map(one => mark(quiz, verdicts, one).outcome) == [:on_hold, :on_hold]
}
