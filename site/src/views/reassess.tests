import test_tabs
import ./steps { decide, open_question, open_small_quiz, paste_over, rows_in }

with test_tabs

test "those who lost a pass are set apart, and each person is told what to sit" {
  tab = open_small_quiz()
  open_question(tab, "Q2")
  decide(tab, "Change the key")
  tab.click("Reassess")
  expect tab.is_visible("3 people to reassess")
  expect rows_in(tab, ".urgent") == ["Dee | June | Fail 60% | Under the pass mark | The whole quiz"]
  expect rows_in(tab, ".routine") == [
    "Cy | May | Fail 80% | Missed Gas | Gas",
    "Eve | June | Fail 60% | Under the pass mark; Missed Gas | The whole quiz, plus Gas",
  ]
}

test "an untested topic sends everyone for reassessment, even with full marks" {
  tab = open_small_quiz()
  decide(tab, "Withdraw it")
  open_question(tab, "Q2")
  decide(tab, "Change the key")
  tab.click("Reassess")
  expect tab.is_visible("6 people to reassess")
  expect rows_in(tab, ".urgent") == [
    "Ana | May | On hold 100% | Gas untested | Gas",
    "Ben | May | On hold 100% | Gas untested | Gas",
    "Dee | June | Fail 50% | Under the pass mark; Gas untested | The whole quiz, plus Gas",
  ]
}

test "the list says so if it's empty" {
  tab = open_small_quiz()
  tab.click("Quiz")
  paste_over(tab, "Trainees' answers", "Name,1,2,3,4,5\nAna,A,A,A,A,A")
  tab.click("Save and recount")
  tab.click("Save anyway")
  tab.click("Reassess")
  expect tab.is_visible("Everyone has passed.")
}
