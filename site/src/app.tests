import test_tabs { css, open_tab }
import ./views/steps { decide, open_quiz, open_sample, open_small_quiz, rows_in }

with test_tabs

const example_key = """
  Question,Answer,Topic,Must know
  1,A,Gas,yes
  2,A,Traffic,no
  3,C,Signs,no
  4,B,PPE,no
  5,D,PPE,no
  """

const example_answers = """
  Name,Class,1,2,3,4,5
  Ana,May,A,B,C,B,D
  Ben,May,A,B,C,B,D
  Cy,May,A,B,C,B,D
  Dee,May,A,A,C,B,A
  Eve,May,A,B,A,B,D
  Fay,May,C,B,C,B,D
  """

test "the example in README.md runs as shown" {
  set_time_limit(120s)
  tab = open_quiz(example_key, example_answers)
  expect tab.texts(css(".suspect strong")) == ["Q2 · Traffic"]
  expect tab.texts(css(".sign")) == [
    "5 of the 6 strongest trainees missed it. 5 of them chose B, so check the key and what was taught.",
  ]
  expect tab.value("New key") == "B"
  expect tab.texts(css(".rekey .moves")) == ["1 would gain a pass 1 would lose a pass"]
  decide(tab, "Change the key")
  expect rows_in(tab, ".everyone") == [
    "Ana | May | Pass, 4 of 5 | Pass | Passed | 5 of 5 · 100% | No change | ",
    "Ben | May | Pass, 4 of 5 | Pass | Passed | 5 of 5 · 100% | No change | ",
    "Cy | May | Pass, 4 of 5 | Pass | Passed | 5 of 5 · 100% | No change | ",
    "Dee | May | Pass, 4 of 5 | Fail | Due | 3 of 5 · 60% | Lost a pass | Under the pass mark",
    "Eve | May | Fail, 3 of 5 | Pass | Passed | 4 of 5 · 80% | Gained a pass | ",
    "Fay | May | Fail, 3 of 5 | Fail | Due | 4 of 5 · 80% | No change | Missed Gas",
  ]
  tab.click("Reassess")
  expect tab.texts(css("section h2")) == ["Find these people first (1)", "Yet to pass (1)"]
  expect rows_in(tab, ".urgent") == ["Dee | May | Fail 60% | Under the pass mark | The whole quiz"]
  expect rows_in(tab, ".routine") == ["Fay | May | Fail 80% | Missed Gas | Gas"]
}

test "every screen fits a phone" {
  set_time_limit(120s)
  tab = open_tab("/")
  tab.resize(390, 800)
  for step in ["Try the sample quiz", "Results", "Reassess", "Quiz"] {
    expect not tab.overflows_horizontally(css("html"))
    tab.click(step)
  }

  expect not tab.overflows_horizontally(css("html"))
}

test "clicking about at random never breaks the page" {
  set_time_limit(120s)
  tab = open_small_quiz()
  decide(tab, "Withdraw it")
  tab.run_random_steps(60)
}

test "a quiz that's removed in another tab takes an open answer sheet with it" {
  set_time_limit(120s)
  tab = open_sample()
  tab.click("Dev Patel")
  expect tab.count(css(".answer-sheet")) == 1
  other = open_tab("/")
  for step in ["Quiz", "Start a new quiz", "Remove this quiz", "Try the sample quiz"] {
    other.click(step)
  }

  expect tab.is_visible("4 suspect questions") and tab.count(css(".answer-sheet")) == 0
}
