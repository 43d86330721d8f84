import test_tabs { css, open_tab }
import ./views/steps { decide, open_sample, open_small_quiz }

with test_tabs

test "every screen fits a phone" {
  set_time_limit(120s)
  tab = open_tab("/")
  tab.resize(390, 800)
  for step in ["Try the sample quiz", "Results", "Reassess", "Quiz"] {
    expect not tab.overflows_horizontally(css("html"))
    tab.click(step)
  }

  expect not tab.overflows_horizontally(css("html"))
}

test "clicking about at random never breaks the page" {
  set_time_limit(120s)
  tab = open_small_quiz()
  decide(tab, "Withdraw it")
  tab.run_random_steps(60)
}

test "a quiz that's removed in another tab takes an open answer sheet with it" {
  set_time_limit(120s)
  tab = open_sample()
  tab.click("Dev Patel")
  expect tab.count(css(".answer-sheet")) == 1
  other = open_tab("/")
  for step in ["Quiz", "Start a new quiz", "Remove this quiz", "Try the sample quiz"] {
    other.click(step)
  }

  expect tab.is_visible("4 suspect questions") and tab.count(css(".answer-sheet")) == 0
}
