import test_tabs { css }
import ./steps {
  decide, key_headings, open_crew, open_question, open_quiz, open_small_quiz, owing, record_percent,
  record_topic, results, rows_in, save_with,
}

with test_tabs

test "those who lost a pass are set apart, and each person is told what to sit" {
  tab = open_small_quiz()
  open_question(tab, "Q2")
  decide(tab, "Change the key")
  tab.click("Reassess")
  expect tab.is_visible("3 people to reassess")
  expect rows_in(tab, ".urgent") == ["Dee | June | Fail 60% | Under the pass mark | The whole quiz"]
  expect rows_in(tab, ".routine") == [
    "Cy | May | Fail 80% | Missed Gas | Gas",
    "Eve | June | Fail 60% | Under the pass mark; Missed Gas | The whole quiz, plus Gas",
  ]
}

test "an untested topic sends everyone for reassessment, even with full marks" {
  tab = open_small_quiz()
  decide(tab, "Withdraw it")
  open_question(tab, "Q2")
  decide(tab, "Change the key")
  tab.click("Reassess")
  expect tab.is_visible("6 people to reassess")
  expect rows_in(tab, ".urgent") == [
    "Ana | May | On hold 100% | Gas untested | Gas",
    "Ben | May | On hold 100% | Gas untested | Gas",
    "Dee | June | Fail 50% | Under the pass mark; Gas untested | The whole quiz, plus Gas",
  ]
}

test "the list says so if it's empty" {
  tab = open_small_quiz()
  save_with(tab, "Trainees' answers", "Name,1,2,3,4,5\nAna,A,A,A,A,A")
  tab.click("Save anyway")
  tab.click("Reassess")
  expect tab.is_visible("Everyone has passed.")
}

test "a record clears someone of an untested topic, which stays untested" {
  set_time_limit(120s)
  tab = open_crew()
  open_question(tab, "Q1")
  decide(tab, "Withdraw it")
  expect owing(tab)
    == ["Ana: Gas", "Ben: Gas", "Cy: The whole quiz, plus Gas", "Di: The whole quiz, plus Gas"]
  record_topic(tab, "Gas", "Ana", "Competent")
  record_percent(tab, "Di", "100")
  expect owing(tab) == ["Ben: Gas", "Cy: The whole quiz, plus Gas", "Di: Gas"]
  expect results(tab)[0].starts_with("Ana | Everyone | Pass, 6 of 6 | On hold | Cleared")
  expect tab.texts(css(".topics li")) == ["Gas Untested", "Isolation Nobody missed it"]
}

test "someone who's not yet competent stays on the list, even once a verdict passes them" {
  set_time_limit(120s)
  tab = open_crew()
  record_topic(tab, "Gas", "Ben", "Not yet competent")
  tab.click("Questions")
  open_question(tab, "Q1")
  decide(tab, "Accept two answers")
  expect owing(tab) == ["Ben: Gas", "Cy: The whole quiz", "Di: The whole quiz"]
  expect rows_in(tab, ".routine")[0]
    == "Ben | Everyone | Pass 100% | Not yet competent on Gas | Gas"
  expect results(tab)[1].contains("| Pass | Due | 6 of 6")
  record_topic(tab, "Gas", "Ben", "Competent")
  expect results(tab)[1].contains("| Pass | Passed | 6 of 6")
}

test "someone who has always passed, but is due, is among those to find first" {
  set_time_limit(120s)
  tab = open_crew()
  open_question(tab, "Q1")
  decide(tab, "Withdraw it")
  record_topic(tab, "Gas", "Ana", "Not yet competent")
  tab.click("Questions")
  open_question(tab, "Q1")
  tab.click("Take it back")
  tab.click("Reassess")
  expect rows_in(tab, ".urgent") == ["Ana | Everyone | Pass 100% | Not yet competent on Gas | Gas"]
}

test "a printout has the list, and not the form" {
  set_time_limit(120s)
  tab = open_crew()
  record_topic(tab, "Gas", "Ben", "Competent")
  expect tab.is_visible("Record a reassessment")
  tab.set_printing(true)
  expect not tab.is_visible("Record a reassessment")
  expect tab.texts(css(".trainee")) == ["Cy", "Di"]
}

test "once no question is left, someone who passed is held for the whole quiz and each topic" {
  set_time_limit(120s)
  tab = open_quiz("{key_headings}\n1,A,Gas,yes\n2,A,Fire,yes", "Name,1,2\nAna,A,A")
  decide(tab, "Withdraw it")
  open_question(tab, "Q2")
  expect tab.texts(css(".withdraw .untested"))
    == ["Gas and Fire would be untested, so nobody can pass."]
  decide(tab, "Withdraw it")
  why = "No questions are left; Gas, Fire untested"
  expect results(tab)
    == ["Ana | Everyone | Pass, 2 of 2 | On hold | Due | 0 of 0 · 0% | Lost a pass | {why}"]
  tab.click("Reassess")
  expect tab.texts(css(".urgent h2")) == ["Find these people first (1)"]
  expect rows_in(tab, ".urgent")
    == ["Ana | Everyone | On hold 0% | {why} | The whole quiz, plus Gas, Fire"]
}
