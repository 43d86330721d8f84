// Giving everyone the mark for a question.
import test_tabs { BrowserTab, css, role }
import ./steps { decide, lines_of, open_question, open_quiz, owing, paste_over, rows_in }

with test_tabs

const key_text = """
  Question,Answer,Topic,Must know
  1,A,Gas,yes
  2,A,PPE,no
  3,A,PPE,no
  4,A,Signs,no
  5,A,Signs,no
  """

// By the original key, Ana and Ben pass. Nobody misses Gas.
const answers_text = """
  Name,1,2,3,4,5
  Ana,A,A,A,A,A
  Ben,A,B,A,A,A
  Cy,A,B,A,A,B
  Di,A,A,B,A,-
  Ed,A,B,B,A,C
  """

fn give_mark(tab: BrowserTab, id: Str) {
  tab.click("Questions")
  open_question(tab, id)
  decide(tab, "Give everyone the mark")
}

// Each person's name, result, standing and score.
fn results(tab: BrowserTab) -> List<Text> {
  tab.click("Results")
  rows_in(tab, ".everyone").map(row => {
    cells = row.split_text(" | ").list()
    "{cells[0]}: {cells[3]}, {cells[4]}, {cells[5]}"
  })
}

test "its card and its column come after withdrawing, and preview it in the same way" {
  set_time_limit(120s)
  tab = open_quiz(key_text, answers_text)
  open_question(tab, "Q5")
  titles: List<Text> = [
    "Keep it",
    "Change the key",
    "Accept two answers",
    "Withdraw it",
    "Give everyone the mark",
  ]
  expect tab.texts(css(".verdict label")) == titles
  expect tab.texts(css(".withdraw .tally, .withdraw .moves"))
    == ["1 pass 4 fail", "1 would lose a pass"]
  expect tab.texts(css(".give_mark .tally, .give_mark .moves"))
    == ["4 pass 1 fail", "2 would gain a pass"]

  // Di left it blank, so no other verdict changes her result.
  low = "Under the pass mark"
  expect tab.texts(css(".at-stake thead th"))[2..] == titles
  expect rows_in(tab, ".at-stake").last()
    == "Di Everyone | – Strongest | Fail 60% {low} | Fail 60% {low} | Fail 60% {low} | Fail 75% {low} | Pass 80%"
}

test "it's recorded with its reason, outlasts a reload and reaches the downloads" {
  set_time_limit(120s)
  tab = open_quiz(key_text, answers_text)
  open_question(tab, "Q5")
  evidence = tab.texts(css(".evidence, aside h2"))
  tab.type("Reason", "Two readings")
  decide(tab, "Give everyone the mark")
  expect results(tab) == [
    "Ana: Pass, Passed, 5 of 5 · 100%",
    "Ben: Pass, Passed, 4 of 5 · 80%",
    "Cy: Pass, Passed, 4 of 5 · 80%",
    "Di: Pass, Passed, 4 of 5 · 80%",
    "Ed: Fail, Due, 3 of 5 · 60%",
  ]
  expect tab.texts(css(".decisions li")) == ["Q5 · Signs Mark given to everyone Two readings"]
  expect owing(tab) == ["Ed: The whole quiz"]
  tab.reload()
  expect owing(tab) == ["Ed: The whole quiz"]
  expect lines_of(tab, "Corrected results")[3]
    == "Cy,Everyone,3 of 5,Fail,4 of 5,80,Pass,Gained a pass,,,Passed"
  expect lines_of(tab, "Verdicts and reasons")[1..]
    == ["Q5,Signs,,A,Mark given to everyone,Two readings"]

  tab.click("Questions")
  open_question(tab, "Q5")
  expect tab.is_checked(role(:radio, "Give everyone the mark"))
  expect tab.texts(css(".suspect .status")) == ["Mark given to everyone"]
  expect tab.texts(css(".evidence, aside h2")) == evidence
}

test "it adds up with a withdrawal of another question" {
  set_time_limit(120s)
  tab = open_quiz(key_text, answers_text)
  give_mark(tab, "Q5")
  open_question(tab, "Q2")
  decide(tab, "Withdraw it")
  expect results(tab) == [
    "Ana: Pass, Passed, 4 of 4 · 100%",
    "Ben: Pass, Passed, 4 of 4 · 100%",
    "Cy: Pass, Passed, 4 of 4 · 100%",
    "Di: Fail, Due, 3 of 4 · 75%",
    "Ed: Fail, Due, 3 of 4 · 75%",
  ]
}

test "it covers someone who's added later, and goes if the question's answer changes" {
  set_time_limit(120s)
  tab = open_quiz(key_text, answers_text)
  give_mark(tab, "Q5")
  tab.click("Quiz")
  paste_over(tab, "Trainees' answers", answers_text + "\nFlo,A,A,A,B,B")
  tab.click("Save and recount")
  expect tab.count(css("dialog")) == 0
  expect results(tab).last() == "Flo: Pass, Passed, 4 of 5 · 80%"
  tab.click("Quiz")
  paste_over(tab, "Answer key", key_text.replace("5,A", "5,B"))
  expect tab.is_visible("Saving will drop your verdicts on questions that have changed: Q5")
  tab.click("Save and recount")
  expect tab.count(css("dialog")) == 1
  tab.click("Save anyway")
  expect results(tab)[0] == "Ana: Pass, Passed, 4 of 5 · 80%"
  expect tab.count(css(".decisions li")) == 0
}
