// Saving over a quiz asks first if it would change a result, or switch off a must-know topic.
import test_tabs { BrowserTab, css, open_tab }
import ./steps { decide, key_headings, open_quiz, paste_over }

with test_tabs

const key_text = "{key_headings}\n1,A,Gas,yes\n2,A,PPE,no"
const answers_text = "Name,1,2\nAna,A,A\nBen,B,A"

fn save_with(tab: BrowserTab, box: Str, text: Str) {
  tab.click("Quiz")
  paste_over(tab, box, text)
  tab.click("Save and recount")
}

fn asks(tab: BrowserTab, line: Str) -> Bool {
  tab.texts(css("dialog")).any(question => question.contains(line))
}

fn outcomes(tab: BrowserTab) -> List<Text> {
  tab.click("Results")
  tab.texts(css(".everyone .outcome"))
}

test "deleting a withdrawn must-know question's row lifts the holds only after a yes" {
  set_time_limit(120s)
  tab = open_quiz(key_text, answers_text)
  decide(tab, "Withdraw it")
  saved = tab.stored(:local, "review")
  edited = key_text.replace("\n1,A,Gas,yes", "")
  save_with(tab, "Answer key", edited)
  expect asks(tab, "The must-know topic Gas would go.")
  expect asks(tab, "Ana (Everyone): On hold to Pass")
  expect asks(tab, "Ben (Everyone): On hold to Pass")

  if each(false, true) { tab.press("escape") } else { tab.click("Cancel") }
  expect tab.stored(:local, "review") == saved
  expect outcomes(tab) == ["On hold", "On hold"]
  expect tab.texts(css(".decisions li")) == ["Q1 · Gas Withdrawn"]
  tab.click("Quiz")
  expect tab.value("Answer key") == edited

  tab.click("Save and recount")
  tab.click("Save anyway")
  expect outcomes(tab) == ["Pass", "Pass"]
}

test "correcting an answer in the key names those who'd lose or gain a pass" {
  set_time_limit(120s)
  tab = open_quiz(key_text, answers_text)
  save_with(tab, "Answer key", key_text.replace("1,A", "1,B"))
  expect asks(tab, "Ana (Everyone): Pass to Fail") and asks(tab, "Ben (Everyone): Fail to Pass")
  expect not asks(tab, "Gas")
}

test "adding a trainee saves without asking" {
  set_time_limit(120s)
  tab = open_quiz(key_text, answers_text)
  save_with(tab, "Trainees' answers", answers_text + "\nCy,A,A")
  expect tab.count(css("dialog")) == 0
  expect outcomes(tab) == ["Pass", "Fail", "Pass"]
}

test "a yes doesn't cover what another tab changed while the question was open" {
  set_time_limit(120s)
  tab = open_quiz(key_text, answers_text)
  save_with(tab, "Answer key", key_text.replace("1,A", "1,B"))
  decide(open_tab("/"), "Withdraw it")
  saved = tab.stored(:local, "review")
  tab.click("Save anyway")
  expect asks(tab, "Ana (Everyone): On hold to Fail") and tab.stored(:local, "review") == saved
  tab.click("Save anyway")
  expect outcomes(tab) == ["Fail", "Pass"]
}

test "the sample names the results of a quiz that another tab has just saved" {
  set_time_limit(120s)
  tab = open_tab("/")
  tab.paste("Answer key", key_text)
  tab.click("Try the sample quiz")
  _ = open_quiz(key_text, answers_text)
  tab.click("Replace it")
  expect asks(tab, "Ana (Everyone): Pass to removed")
  tab.click("Cancel")
  expect outcomes(tab) == ["Pass", "Fail"]
}
