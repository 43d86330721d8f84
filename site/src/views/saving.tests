// Saving over a quiz asks first if it would change a result, switch off a must-know topic, or
// cost someone their records or their standing.
import json
import test_tabs { BrowserTab, css, open_tab }
import ./steps {
  crew_answers, crew_key, decide, key_headings, open_crew, open_quiz, owing, paste_over,
  record_percent, record_topic, result_badges, save_with, tick,
}

with test_tabs

const key_text = "{key_headings}\n1,A,Gas,yes\n2,A,PPE,no"
const answers_text = "Name,1,2\nAna,A,A\nBen,B,A"

fn asks(tab: BrowserTab, line: Str) -> Bool {
  tab.texts(css("dialog")).any(question => question.contains(line))
}

test "deleting a withdrawn must-know question's row lifts the holds only after a yes" {
  set_time_limit(120s)
  tab = open_quiz(key_text, answers_text)
  decide(tab, "Withdraw it")
  saved = tab.stored(:local, "review")
  edited = key_text.replace("\n1,A,Gas,yes", "")
  save_with(tab, "Answer key", edited)
  expect asks(tab, "The must-know topic Gas would go.")
  expect asks(tab, "Ana (Everyone): On hold to Pass")
  expect asks(tab, "Ben (Everyone): On hold to Pass")

  if each(false, true) { tab.press("escape") } else { tab.click("Cancel") }
  expect tab.stored(:local, "review") == saved
  expect result_badges(tab) == ["On hold", "On hold"]
  expect tab.texts(css(".decisions li")) == ["Q1 · Gas Withdrawn"]
  tab.click("Quiz")
  expect tab.value("Answer key") == edited

  tab.click("Save and recount")
  tab.click("Save anyway")
  expect result_badges(tab) == ["Pass", "Pass"]
}

test "correcting an answer in the key names those who'd lose or gain a pass" {
  set_time_limit(120s)
  tab = open_quiz(key_text, answers_text)
  save_with(tab, "Answer key", key_text.replace("1,A", "1,B"))
  expect asks(tab, "Ana (Everyone): Pass to Fail") and asks(tab, "Ben (Everyone): Fail to Pass")
  expect not asks(tab, "Gas")
}

test "adding a trainee saves without asking" {
  set_time_limit(120s)
  tab = open_quiz(key_text, answers_text)
  save_with(tab, "Trainees' answers", answers_text + "\nCy,A,A")
  expect tab.count(css("dialog")) == 0
  expect result_badges(tab) == ["Pass", "Fail", "Pass"]
}

test "a yes doesn't cover what another tab changed while the question was open" {
  set_time_limit(120s)
  tab = open_quiz(key_text, answers_text)
  save_with(tab, "Answer key", key_text.replace("1,A", "1,B"))
  decide(open_tab("/"), "Withdraw it")
  saved = tab.stored(:local, "review")
  tab.click("Save anyway")
  expect asks(tab, "Ana (Everyone): On hold to Fail") and tab.stored(:local, "review") == saved
  tab.click("Save anyway")
  expect result_badges(tab) == ["Fail", "Pass"]
}

test "the sample names the results of a quiz that another tab has just saved" {
  set_time_limit(120s)
  tab = open_tab("/")
  tab.paste("Answer key", key_text)
  tab.click("Try the sample quiz")
  _ = open_quiz(key_text, answers_text)
  tab.click("Replace it")
  expect asks(tab, "Ana (Everyone): Pass to removed")
  tab.click("Cancel")
  expect result_badges(tab) == ["Pass", "Fail"]
}

fn cleared(tab: BrowserTab) -> List<Text> {
  tab.click("Results")
  tab.texts(css(".trainee"))
    .filter(name => tab.has_text(css(".everyone tbody tr", showing: name), "Cleared"))
}

test "a record follows its person, and a save asks before it stops counting or goes" {
  set_time_limit(120s)
  tab = open_crew()
  record_percent(tab, "Di", "80")
  rows = crew_answers.lines()
  reversed = [rows[0], rows[4], rows[3], rows[2], rows[1]].join("\n")
  save_with(tab, "Trainees' answers", reversed)
  expect tab.count(css("dialog")) == 0 and cleared(tab) == ["Di"]

  save_with(tab, "Pass mark (%)", "81")
  expect asks(tab, "Di (Everyone): Cleared to Due") and not asks(tab, "result")
  for step in ["Cancel", "Discard changes"] { tab.click(step) }
  expect cleared(tab) == ["Di"]

  save_with(tab, "Trainees' answers", reversed.replace("Di", "Dianne"))
  expect asks(tab, "Di (Everyone): 1 record of reassessment would go.")
  tab.click("Save anyway")
  expect owing(tab).has("Dianne: The whole quiz")
  expect (tab.stored(:local, "review") else "").contains(`"records":[]`)
}

test "the sample asks before it drops the records of a quiz that can't be read" {
  set_time_limit(120s)
  tab = open_crew()
  record_percent(tab, "Di", "80")
  broken = (tab.stored(:local, "review") else "").replace("Ana,A,", "Ana,")
  tab.store(:local, "review", broken)
  tab.reload()
  for step in ["Try the sample quiz", "Replace it"] { tab.click(step) }
  expect asks(tab, "Di (Everyone): 1 record of reassessment would go.")
  tab.click("Cancel")
  expect tab.stored(:local, "review") == broken
  save_with(tab, "Trainees' answers", crew_answers)
  expect tab.count(css("dialog")) == 0 and cleared(tab) == ["Di"]
}

test "a new quiz says that it removes the records, and starts with none" {
  set_time_limit(120s)
  tab = open_crew()
  record_percent(tab, "Di", "80")
  tick(tab, "Gas", ["Ben"])
  for step in ["Quiz", "Start a new quiz"] { tab.click(step) }
  expect asks(tab, "the records of reassessments will be removed")
  tab.click("Remove this quiz")
  tab.paste("Answer key", crew_key)
  tab.paste("Trainees' answers", crew_answers)
  tab.click("Find suspect questions")
  expect owing(tab).has("Di: The whole quiz")
  expect tab.value("Assessed on") == "" and tab.value("Assessor") == ""
}

test "a quiz that was saved before there were records opens as it was" {
  set_time_limit(120s)
  tab = open_tab("/")
  earlier = json.fill(
    `{"original":{"title":"","key_text":?,"answers_text":?,"pass_mark":80,"class_order":[]},"decisions":{"Q1":{"verdict":"withdraw","reason":""}}}`,
    key_text,
    answers_text,
  )
  tab.store(:local, "review", earlier)
  tab.reload()
  expect result_badges(tab) == ["On hold", "On hold"] and owing(tab) == ["Ana: Gas", "Ben: Gas"]
}

test "a save with every kind of change lists the topics, then records, results and standings" {
  set_time_limit(120s)
  tab = open_quiz(
    "{key_headings}\n1,A,Gas,yes\n2,A,Fire,yes\n3,A,PPE,no",
    "Name,1,2,3\nAna,A,A,A\nBen,B,A,A\nCy,A,B,A",
  )
  save_with(tab, "Pass mark (%)", "60")
  record_topic(tab, "Gas", "Ben", "Competent")
  record_topic(tab, "Fire", "Cy", "Competent")
  tab.click("Quiz")
  paste_over(tab, "Answer key", "{key_headings}\n1,A,Gas,no\n3,A,PPE,no")
  paste_over(tab, "Trainees' answers", "Name,1,3\nAna,A,A\nBen,B,A")
  save_with(tab, "Pass mark (%)", "50")
  lines: List<Text> = [
    "The must-know topic Fire would go.",
    "Gas would stop being must-know.",
    "Cy (Everyone): 1 record of reassessment would go.",
    "2 results would change:",
    "Ben (Everyone): Fail to Pass",
    "Cy (Everyone): Fail to removed",
    "1 standing would change:",
    "Ben (Everyone): Cleared to Passed",
  ]
  expect tab.texts(css("dialog p")) == [lines.join(" ")]
}
