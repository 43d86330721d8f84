import test_tabs { css }
import ./steps { decide, open_question, open_small_quiz }

test "a name opens that trainee's own answers, marked under the verdicts" with test_tabs {
  set_time_limit(120s)
  tab = open_small_quiz()
  open_question(tab, "Q3")
  decide(tab, "Withdraw it")
  open_question(tab, "Q2")
  decide(tab, "Change the key")
  tab.click("Show everyone")
  tab.click("Eve")
  expect tab.texts(css(".marks")) == ["Fail 2 of 4 · 50% Under the pass mark; Missed Gas"]
  expect tab.texts(css(".answer-sheet li")) == [
    "– Q1 · Gas Must-know Should be A",
    "A Q2 · Traffic Key changed to B Should be B",
    "A Q3 · Signs Withdrawn Not counted",
    "A Q4 · Signs Right",
    "A Q5 · Signs Right",
  ]
  tab.press("escape")
  expect tab.count(css(".answer-sheet")) == 0
}
