// Giving everyone the mark for a question.
import test_tabs { BrowserTab, css, role }
import ./steps {
  decide, lines_of, open_question, open_quiz, owing, paste_over, record_percent, results, rows_in,
  save_with,
}

with test_tabs

const key_text = """
  Question,Answer,Topic,Must know
  1,A,Gas,yes
  2,A,PPE,no
  3,A,PPE,no
  4,A,Signs,no
  5,A,Signs,no
  """

// By the original key, Ana and Ben pass. Nobody misses Gas.
const answers_text = """
  Name,1,2,3,4,5
  Ana,A,A,A,A,A
  Ben,A,B,A,A,A
  Cy,A,B,A,A,B
  Di,A,A,B,A,-
  Ed,A,B,B,A,C
  """

fn give_mark(tab: BrowserTab, id: Str) {
  tab.click("Questions")
  open_question(tab, id)
  decide(tab, "Give everyone the mark")
}

fn take_back(tab: BrowserTab, id: Str) {
  tab.click("Questions")
  open_question(tab, id)
  tab.click("Take it back")
}

test "its card and its column come after withdrawing, and preview it in the same way" {
  set_time_limit(120s)
  tab = open_quiz(key_text, answers_text)
  open_question(tab, "Q5")
  titles: List<Text> = [
    "Keep it",
    "Change the key",
    "Accept two answers",
    "Withdraw it",
    "Give everyone the mark",
  ]
  expect tab.texts(css(".verdict label")) == titles
  expect tab.texts(css(".withdraw .tally, .withdraw .moves"))
    == ["1 pass 4 fail", "1 would lose a pass"]
  expect tab.texts(css(".give_mark .tally, .give_mark .moves"))
    == ["4 pass 1 fail", "2 would gain a pass"]

  // Di left it blank, so no other verdict changes her result.
  low = "Under the pass mark"
  expect tab.texts(css(".at-stake thead th"))[2..] == titles
  expect rows_in(tab, ".at-stake").last()
    == "Di Everyone | – Strongest | Fail 60% {low} | Fail 60% {low} | Fail 60% {low} | Fail 75% {low} | Pass 80%"
}

test "it's recorded with its reason, outlasts a reload and reaches the downloads" {
  set_time_limit(120s)
  tab = open_quiz(key_text, answers_text)
  open_question(tab, "Q5")
  evidence = tab.texts(css(".evidence, aside h2"))
  tab.type("Reason", "Two readings")
  decide(tab, "Give everyone the mark")
  expect results(tab) == [
    "Ana | Everyone | Pass, 5 of 5 | Pass | Passed | 5 of 5 · 100% | No change | ",
    "Ben | Everyone | Pass, 4 of 5 | Pass | Passed | 4 of 5 · 80% | No change | ",
    "Cy | Everyone | Fail, 3 of 5 | Pass | Passed | 4 of 5 · 80% | Gained a pass | ",
    "Di | Everyone | Fail, 3 of 5 | Pass | Passed | 4 of 5 · 80% | Gained a pass | ",
    "Ed | Everyone | Fail, 2 of 5 | Fail | Due | 3 of 5 · 60% | No change | Under the pass mark",
  ]
  expect tab.texts(css(".decisions li")) == ["Q5 · Signs Mark given to everyone Two readings"]
  expect owing(tab) == ["Ed: The whole quiz"]
  tab.reload()
  expect owing(tab) == ["Ed: The whole quiz"]
  expect lines_of(tab, "Corrected results")[3]
    == "Cy,Everyone,3 of 5,Fail,4 of 5,80,Pass,Gained a pass,,,Passed"
  expect lines_of(tab, "Verdicts and reasons")[1..]
    == ["Q5,Signs,,A,Mark given to everyone,Two readings"]

  tab.click("Questions")
  open_question(tab, "Q5")
  expect tab.is_checked(role(:radio, "Give everyone the mark"))
  expect tab.texts(css(".suspect .status")) == ["Mark given to everyone"]
  expect tab.texts(css(".evidence, aside h2")) == evidence
}

test "it adds up with a withdrawal of another question" {
  set_time_limit(120s)
  tab = open_quiz(key_text, answers_text)
  give_mark(tab, "Q5")
  open_question(tab, "Q2")
  decide(tab, "Withdraw it")
  expect results(tab) == [
    "Ana | Everyone | Pass, 5 of 5 | Pass | Passed | 4 of 4 · 100% | No change | ",
    "Ben | Everyone | Pass, 4 of 5 | Pass | Passed | 4 of 4 · 100% | No change | ",
    "Cy | Everyone | Fail, 3 of 5 | Pass | Passed | 4 of 4 · 100% | Gained a pass | ",
    "Di | Everyone | Fail, 3 of 5 | Fail | Due | 3 of 4 · 75% | No change | Under the pass mark",
    "Ed | Everyone | Fail, 2 of 5 | Fail | Due | 3 of 4 · 75% | No change | Under the pass mark",
  ]
}

test "it covers someone who's added later, and goes if the question's answer changes" {
  set_time_limit(120s)
  tab = open_quiz(key_text, answers_text)
  give_mark(tab, "Q5")
  save_with(tab, "Trainees' answers", answers_text + "\nFlo,A,A,A,B,B")
  expect tab.count(css("dialog")) == 0
  expect results(tab).last()
    == "Flo | Everyone | Fail, 3 of 5 | Pass | Passed | 4 of 5 · 80% | Gained a pass | "
  tab.click("Quiz")
  paste_over(tab, "Answer key", key_text.replace("5,A", "5,B"))
  expect tab.is_visible("Saving will drop your verdicts on questions that have changed: Q5")
  tab.click("Save and recount")
  expect tab.count(css("dialog")) == 1
  tab.click("Save anyway")
  expect results(tab)[0]
    == "Ana | Everyone | Pass, 4 of 5 | Pass | Passed | 4 of 5 · 80% | No change | "
  expect tab.count(css(".decisions li")) == 0
}

// Opens someone's marked answers, and reads the line for one question.
fn marked(tab: BrowserTab, name: Str, number: Int) -> Text {
  for step in ["Results", name] { tab.click(step) }
  line = copy tab.texts(css(".answer-sheet ol li"))[number - 1]
  tab.click("Close")
  line
}

test "marked answers show what was put, and that the mark was given until it's taken back" {
  set_time_limit(120s)
  tab = open_quiz(key_text, answers_text)
  original = results(tab)
  give_mark(tab, "Q5")
  for (name, put) in [("Ana", "A"), ("Cy", "B"), ("Di", "–")] {
    expect marked(tab, name, 5) == "{put} Q5 · Signs Mark given to everyone Mark given"
  }

  take_back(tab, "Q5")
  expect results(tab) == original
  expect original[2..4] == [
    "Cy | Everyone | Fail, 3 of 5 | Fail | Due | 3 of 5 · 60% | No change | Under the pass mark",
    "Di | Everyone | Fail, 3 of 5 | Fail | Due | 3 of 5 · 60% | No change | Under the pass mark",
  ]
  expect marked(tab, "Ana", 5) == "A Q5 · Signs Right"
}

test "a must-know topic is still missed, which the card and the marked answers both say" {
  set_time_limit(120s)
  tab = open_quiz(key_text, "Name,1,2,3,4,5\nAna,A,A,A,A,B\nBen,B,A,A,A,A\nCy,-,A,A,A,B")
  open_question(tab, "Q5")
  expect tab.count(css(".still-missed")) == 0
  open_question(tab, "Q1")
  expect tab.texts(css(".give_mark .tally, .still-missed"))
    == ["1 pass 2 fail", "Gas is must-know, so anyone who didn't put A still fails."]
  give_mark(tab, "Q1")
  expect results(tab) == [
    "Ana | Everyone | Pass, 4 of 5 | Pass | Passed | 4 of 5 · 80% | No change | ",
    "Ben | Everyone | Fail, 4 of 5 | Fail | Due | 5 of 5 · 100% | No change | Missed Gas",
    "Cy | Everyone | Fail, 3 of 5 | Fail | Due | 4 of 5 · 80% | No change | Missed Gas",
  ]
  expect tab.texts(css(".topics li")) == ["Gas 2 missed it"]
  expect owing(tab) == ["Ben: Gas", "Cy: Gas"]
  given = "Q1 · Gas Must-know Mark given to everyone Mark given"
  expect marked(tab, "Ana", 1) == "A {given}"
  expect marked(tab, "Ben", 1) == "B {given} Still missed: should be A"
  expect marked(tab, "Cy", 1) == "– {given} Still missed: should be A"
}

fn subjects(tab: BrowserTab) -> List<Text> {
  tab.click("Reassess")
  tab.texts(css(".subject option + option"))
}

test "someone who was cleared passes with the mark, and is cleared again without it" {
  set_time_limit(120s)
  tab = open_quiz(key_text, answers_text)
  expect subjects(tab) == ["Gas (0)", "The whole quiz (3)"]
  record_percent(tab, "Cy", "85")
  expect subjects(tab) == ["Gas (0)", "The whole quiz (2)"]
  expect lines_of(tab, "Reassessments")[1].starts_with("Cy,Everyone,The whole quiz,85%,")
  cleared = results(tab)
  expect cleared[2]
    == "Cy | Everyone | Fail, 3 of 5 | Fail | Cleared | 3 of 5 · 60% | No change | Under the pass mark"
  give_mark(tab, "Q5")
  expect results(tab)[2]
    == "Cy | Everyone | Fail, 3 of 5 | Pass | Passed | 4 of 5 · 80% | Gained a pass | "
  expect subjects(tab) == ["Gas (0)", "The whole quiz (1)"]
  take_back(tab, "Q5")
  expect results(tab) == cleared
}
