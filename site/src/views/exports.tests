import test_tabs
import ./steps { decide, open_question, open_small_quiz }

test "the downloads hold the corrected results, and can't run a formula" with test_tabs {
  tab = open_small_quiz()
  open_question(tab, "Q2")
  tab.type("Reason", "=1+1")
  decide(tab, "Change the key")
  tab.click("Results")
  for item in ["Corrected results", "People to reassess", "Verdicts and reasons"] {
    tab.click("Download")
    tab.click("{item} (CSV)")
  }

  [results, unpassed, verdicts] =
    tab.downloads().map(file => file.text()) else panic("there are three")
  expect results.lines().size == 7
  expect results.lines()[6] == "Fay,June,3 of 5,Fail,4 of 5,80,Pass,Gained a pass,,"
  expect unpassed.lines().size == 4
  expect unpassed.lines()[1]
    == "Dee,June,4 of 5,Pass,3 of 5,60,Fail,Lost a pass,Under the pass mark,The whole quiz"
  expect verdicts.lines()[1].replace("\"", "") == "Q2,Traffic,,A,Key changed to B,'=1+1"
}
