// Accepting both of a question's only two choices counts as withdrawing it.
import test_tabs { BrowserTab, css }
import ../reading/pasted { Pasted }
import ./steps {
  decide, key_headings, open_question, open_quiz, open_saved, result_badges, results, save_with,
}

with test_tabs

const answers_text = "Name,1,2\nAna,True,A\nBen,False,A\nCy,-,A"

const warning = "These are its only two choices, so this counts as withdrawing it."

const all_on_hold: List<Text> = [
  "Ana | Everyone | Pass, 2 of 2 | On hold | Due | 1 of 1 · 100% | Lost a pass | Gas untested",
  "Ben | Everyone | Fail, 1 of 2 | On hold | Due | 1 of 1 · 100% | Now on hold | Gas untested",
  "Cy | Everyone | Fail, 1 of 2 | On hold | Due | 1 of 1 · 100% | Now on hold | Gas untested",
]

fn key_with(choices: Str) -> Text {
  "{key_headings},A,B,C\n1,True,Gas,yes,{choices}\n2,A,PPE,no,,,"
}

test "accepting True and False on the only Gas question passes nobody" {
  set_time_limit(120s)
  tab = open_quiz(key_with(each(",,", "True,False,")), answers_text)
  expect tab.texts(css(".accept_two .tally")) == ["0 pass 3 on hold 0 fail"]
  expect tab.is_visible(warning)
  decide(tab, "Accept two answers")
  expect results(tab) == all_on_hold
  expect tab.texts(css(".topics li")) == ["Gas Untested"]
}

test "accepting two of three choices still tests the topic" {
  set_time_limit(120s)
  tab = open_quiz(key_with("True,False,Depends"), answers_text)
  expect not tab.is_visible(warning)
  decide(tab, "Accept two answers")
  expect results(tab) == [
    "Ana | Everyone | Pass, 2 of 2 | Pass | Passed | 2 of 2 · 100% | No change | ",
    "Ben | Everyone | Fail, 1 of 2 | Pass | Passed | 2 of 2 · 100% | Gained a pass | ",
    "Cy | Everyone | Fail, 1 of 2 | Fail | Due | 1 of 2 · 50% | No change | Under the pass mark; Missed Gas",
  ]
}

test "a verdict that was saved earlier counts as a withdrawal too" {
  set_time_limit(120s)
  tab = open_saved(
    Pasted { key_text: key_with(",,"), answers_text },
    verdict: :accept_two("F", "T"),
  )
  expect results(tab) == all_on_hold
  expect tab.texts(css(".decisions li")) == ["Q1 · Gas F and T accepted, so withdrawn Vague"]
  for item in ["Corrected results", "Verdicts and reasons"] {
    tab.click("Download")
    tab.click("{item} (CSV)")
  }

  expect tab.downloads().map(file => Text(file.text().lines()[1])) == [
    "Ana,Everyone,2 of 2,Pass,1 of 1,100,On hold,Lost a pass,Gas untested,Gas,Due",
    `Q1,Gas,,T,"F and T accepted, so withdrawn",Vague`,
  ]
  tab.click("Ana")
  expect tab.texts(css(".answer-sheet li"))[0]
    == "T Q1 · Gas Must-know F and T accepted, so withdrawn Not counted"
}

fn with_unused(cells: Str) -> Pasted {
  Pasted {
    key_text: """
      {key_headings},Wording,A,B,C,D
      1,B,Gas,yes,Reset a gas alarm?,True,False,{cells}
      2,A,PPE,no,Headwear?,Hard hat,Cap,Hood,None
      """,
    answers_text: "Name,1,2\nAna,B,A\nBen,A,A",
  }
}

const both_on_hold: List<Text> = [
  "Ana | Everyone | Pass, 2 of 2 | On hold | Due | 1 of 1 · 100% | Lost a pass | Gas untested",
  "Ben | Everyone | Fail, 1 of 2 | On hold | Due | 1 of 1 · 100% | Now on hold | Gas untested",
]

fn charted(tab: BrowserTab) -> List<Text> { tab.texts(css(".choice-chart .option b")) }

test "accepting both answers passes nobody though the unused choices have dashes or N/A" {
  set_time_limit(120s)
  pasted = with_unused(each("-,-", "N/A,n/a", "–,—"))
  tab = open_quiz(pasted.key_text, pasted.answers_text)
  expect charted(tab) == ["A", "B"]
  expect tab.texts(css(".verdict option")) == ["A", "A", "B", "A", "B"]
  expect tab.is_visible(warning)
  decide(tab, "Accept two answers")
  open_question(tab, "Q2")
  expect charted(tab) == ["A", "B", "C", "D"]
  expect results(tab) == both_on_hold
  expect tab.texts(css(".topics li")) == ["Gas Untested"]
}

test "both answers that were accepted earlier, beside dashes, now count as a withdrawal" {
  set_time_limit(120s)
  expect results(open_saved(with_unused("-,-"), verdict: :accept_two("B", "A"))) == both_on_hold
}

test "a key that was changed earlier to a dash's letter stands, but that letter isn't offered" {
  set_time_limit(120s)
  tab = open_saved(with_unused("-,-"), verdict: :rekey("C"))
  expect charted(tab) == ["A", "B"] and tab.value("New key") == "C"
  expect tab.texts(css(".rekey option:enabled")) == ["A"]
  expect tab.texts(css(".accept_two option")) == ["A", "B", "A", "B"]
  expect result_badges(tab) == ["Fail", "Fail"]
  expect tab.texts(css(".decisions li")) == ["Q1 · Gas Key changed to C Vague"]
}

test "a dash's letter that was accepted earlier lets no wrong answer pass, and isn't offered" {
  set_time_limit(120s)
  tab = open_saved(with_unused("-,-"), verdict: :accept_two("B", "C"))
  expect tab.value("Second answer") == "C"
  expect tab.texts(css(".verdict option:enabled")) == ["A", "A", "B", "A", "B"]
  expect result_badges(tab) == ["Pass", "Fail"]
}

test "a saved answer that names a dash's letter opens at the form, and mending it keeps the verdict" {
  set_time_limit(120s)
  mended = with_unused("-,-")
  saved = Pasted { ..mended, answers_text: mended.answers_text.replace("Ben,A", "Ben,C") }
  tab = open_saved(saved, verdict: :accept_two("B", "A"))
  expect tab.texts(css(".alert"))
    == ["Row 3: “C” isn't a choice for Q1. Put a dash for a spoiled answer."]
  save_with(tab, "Trainees' answers", mended.answers_text)
  expect results(tab) == both_on_hold
}
