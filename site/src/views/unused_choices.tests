// A dash or N/A under a choice's letter is read as an empty cell, from the key to the page.
import test_tabs { BrowserTab, css }
import ../reading/helpers { problem_with }
import ../reading/pasted { Pasted }
import ../rules/fixtures { verdicts_of }
import ../rules/marking { mark }
import ./steps {
  decide, key_headings, open_question, open_quiz, open_saved, result_badges, results, save_with,
  two_choices_warning,
}

with test_tabs

const headings = "{key_headings},Wording,A,B"

const not_a_choice = "Row 2: the answer to Q1 has to be one of its choices, such as A."

test "a key can't name a choice that's a dash, but one may be worded Minus" {
  row = "1,B,Batteries,yes,Which lead comes off first?"
  expect problem_with("{headings}\n{row},+,-", "Name,1\nAna,-\nBen,+") == not_a_choice
  expect helpers.results("{headings}\n{row},Plus,Minus", "Name,1\nAna,Minus\nBen,Plus")
    == ["Ana Pass", "Ben Fail Batteries"]
}

test "neither the key nor a trainee can name a choice that's N/A" {
  named = each("C", "N/A")
  key_text = "{headings},C\n1,B,Gas,yes,Reset it?,True,False,N/A"
  expect problem_with(key_text.replace("1,B", "1,{named}"), "Name,1\nAna,B") == not_a_choice
  expect problem_with(key_text, "Name,1\nAna,{named}")
    == "Row 2: “{named}” isn't a choice for Q1. Put a dash for a spoiled answer."
}

test "any other filler is still a choice" {
  filler = each("None", "Not applicable", "NA", "N/A here", "--", "-5")
  expect helpers.results(
    "{headings}\n1,B,Gas,yes,Reset it?,True,{filler}",
    "Name,1\nAna,{filler}\nBen,A",
  ) == ["Ana Pass", "Ben Fail Gas"]
}

test "both choices that were accepted earlier stay withdrawn, though one of them was a dash" {
  quiz = Pasted {
    key_text: "{headings}\n1,A,Batteries,yes,Which lead comes off first?,+,-",
    answers_text: "Name,1\nAna,-\nBen,+",
  }.read_quiz()

  verdicts = verdicts_of([("Q1", each(:accept_two("A", "B"), :accept_two("B", "A")))])
  expect quiz.trainees.map(one => mark(quiz, verdicts, one).result) == [:on_hold, :on_hold]
}

fn with_unused(cells: Str) -> Pasted {
  Pasted {
    key_text: """
      {key_headings},Wording,A,B,C,D
      1,B,Gas,yes,Reset a gas alarm?,True,False,{cells}
      2,A,PPE,no,Headwear?,Hard hat,Cap,Hood,None
      """,
    answers_text: "Name,1,2\nAna,B,A\nBen,A,A",
  }
}

const both_on_hold: List<Text> = [
  "Ana | Everyone | Pass, 2 of 2 | On hold | Due | 1 of 1 · 100% | Lost a pass | Gas untested",
  "Ben | Everyone | Fail, 1 of 2 | On hold | Due | 1 of 1 · 100% | Now on hold | Gas untested",
]

fn charted(tab: BrowserTab) -> List<Text> { tab.texts(css(".choice-chart .option b")) }

test "accepting both answers passes nobody though the unused choices have dashes or N/A" {
  set_time_limit(120s)
  pasted = with_unused(each("-,-", "N/A,n/a", "–,—"))
  tab = open_quiz(pasted.key_text, pasted.answers_text)
  expect charted(tab) == ["A", "B"]
  expect tab.texts(css(".verdict option")) == ["A", "A", "B", "A", "B"]
  expect tab.is_visible(two_choices_warning)
  decide(tab, "Accept two answers")
  open_question(tab, "Q2")
  expect charted(tab) == ["A", "B", "C", "D"]
  expect results(tab) == both_on_hold
  expect tab.texts(css(".topics li")) == ["Gas Untested"]
}

test "both answers that were accepted earlier, beside dashes, now count as a withdrawal" {
  set_time_limit(120s)
  expect results(open_saved(with_unused("-,-"), verdict: :accept_two("B", "A"))) == both_on_hold
}

test "a key that was changed earlier to a dash's letter stands, but that letter isn't offered" {
  set_time_limit(120s)
  tab = open_saved(with_unused("-,-"), verdict: :rekey("C"))
  expect charted(tab) == ["A", "B"] and tab.value("New key") == "C"
  expect tab.texts(css(".rekey option:enabled")) == ["A"]
  expect tab.texts(css(".accept_two option")) == ["A", "B", "A", "B"]
  expect result_badges(tab) == ["Fail", "Fail"]
  expect tab.texts(css(".decisions li")) == ["Q1 · Gas Key changed to C Vague"]
}

test "a dash's letter that was accepted earlier lets no wrong answer pass, and isn't offered" {
  set_time_limit(120s)
  tab = open_saved(with_unused("-,-"), verdict: :accept_two("B", "C"))
  expect tab.value("Second answer") == "C"
  expect tab.texts(css(".verdict option:enabled")) == ["A", "A", "B", "A", "B"]
  expect result_badges(tab) == ["Pass", "Fail"]
}

test "a saved answer that names a dash's letter opens at the form, and mending it keeps the verdict" {
  set_time_limit(120s)
  mended = with_unused("-,-")
  saved = Pasted { ..mended, answers_text: mended.answers_text.replace("Ben,A", "Ben,C") }
  tab = open_saved(saved, verdict: :accept_two("B", "A"))
  expect tab.texts(css(".alert"))
    == ["Row 3: “C” isn't a choice for Q1. Put a dash for a spoiled answer."]
  save_with(tab, "Trainees' answers", mended.answers_text)
  expect results(tab) == both_on_hold
}

test "a question whose choices are all dashes or N/A is unworded, as if its cells were empty" {
  set_time_limit(120s)
  key_text = "{key_headings},A,B\n1,A,Gas,yes,{each("-,N/A", ",")}"
  tab = open_quiz(key_text, "Name,1\nAna,A\nBen,B\nCy,C")
  expect charted(tab) == ["A", "B", "C"]
  expect tab.texts(css(".rekey option:enabled")).join("") == "BCDEFGH"
  tab.type("Second answer", "B")
  decide(tab, "Accept two answers")
  expect result_badges(tab) == ["Pass", "Pass", "Fail"]
  tab.click("Cy")
  expect tab.texts(css(".answer-sheet .mark.failed")) == ["Should be A or B"]
}

test "a dash's letter that an old verdict names shows only until another answer is picked" {
  set_time_limit(120s)
  tab = open_saved(with_unused("-,-"), verdict: :rekey("C"))
  expect tab.texts(css(".rekey option")) == ["A", "C"]
  tab.type("New key", "A")
  expect tab.texts(css(".rekey option")) == ["A"]
}
