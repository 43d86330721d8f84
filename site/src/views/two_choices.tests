// Accepting both of a question's only two choices counts as withdrawing it.
import test_tabs { css }
import ../reading/pasted { Pasted }
import ./steps { decide, key_headings, open_quiz, open_saved, results, two_choices_warning }

with test_tabs

const answers_text = "Name,1,2\nAna,True,A\nBen,False,A\nCy,-,A"

const all_on_hold: List<Text> = [
  "Ana | Everyone | Pass, 2 of 2 | On hold | Due | 1 of 1 · 100% | Lost a pass | Gas untested",
  "Ben | Everyone | Fail, 1 of 2 | On hold | Due | 1 of 1 · 100% | Now on hold | Gas untested",
  "Cy | Everyone | Fail, 1 of 2 | On hold | Due | 1 of 1 · 100% | Now on hold | Gas untested",
]

fn key_with(choices: Str) -> Text {
  "{key_headings},A,B,C\n1,True,Gas,yes,{choices}\n2,A,PPE,no,,,"
}

test "accepting True and False on the only Gas question passes nobody" {
  set_time_limit(120s)
  tab = open_quiz(key_with(each(",,", "True,False,")), answers_text)
  expect tab.texts(css(".accept_two .tally")) == ["0 pass 3 on hold 0 fail"]
  expect tab.is_visible(two_choices_warning)
  decide(tab, "Accept two answers")
  expect results(tab) == all_on_hold
  expect tab.texts(css(".topics li")) == ["Gas Untested"]
}

test "accepting two of three choices still tests the topic" {
  set_time_limit(120s)
  tab = open_quiz(key_with("True,False,Depends"), answers_text)
  expect not tab.is_visible(two_choices_warning)
  decide(tab, "Accept two answers")
  expect results(tab) == [
    "Ana | Everyone | Pass, 2 of 2 | Pass | Passed | 2 of 2 · 100% | No change | ",
    "Ben | Everyone | Fail, 1 of 2 | Pass | Passed | 2 of 2 · 100% | Gained a pass | ",
    "Cy | Everyone | Fail, 1 of 2 | Fail | Due | 1 of 2 · 50% | No change | Under the pass mark; Missed Gas",
  ]
}

test "a verdict that was saved earlier counts as a withdrawal too" {
  set_time_limit(120s)
  tab = open_saved(
    Pasted { key_text: key_with(",,"), answers_text },
    verdict: :accept_two("F", "T"),
  )
  expect results(tab) == all_on_hold
  expect tab.texts(css(".decisions li")) == ["Q1 · Gas F and T accepted, so withdrawn Vague"]
  for item in ["Corrected results", "Verdicts and reasons"] {
    tab.click("Download")
    tab.click("{item} (CSV)")
  }

  expect tab.downloads().map(file => Text(file.text().lines()[1])) == [
    "Ana,Everyone,2 of 2,Pass,1 of 1,100,On hold,Lost a pass,Gas untested,Gas,Due",
    `Q1,Gas,,T,"F and T accepted, so withdrawn",Vague`,
  ]
  tab.click("Ana")
  expect tab.texts(css(".answer-sheet li"))[0]
    == "T Q1 · Gas Must-know F and T accepted, so withdrawn Not counted"
}
