// What the page tests share.
import json
import test_tabs { BrowserTab, css, open_tab, role }
import ../reading/pasted { Pasted }
import ../rules/verdict { Verdict }
import ../state/review { Decision, Review }

pub const key_headings = "Question,Answer,Topic,Must know"

// Q1 is the only question on Gas, which is must-know. Q2 is keyed A, though B is right.
pub const key_text = """
  Question,Answer,Topic,Must know
  1,A,Gas,yes
  2,A,Traffic,no
  3,A,Signs,no
  4,A,Signs,no
  5,A,Signs,no
  """

// By the original key Ana, Ben and Dee pass. Cy and Eve miss Gas, and Cy and Fay are under 80%.
pub const answers_text = """
  Name,Class,1,2,3,4,5
  Ana,May,A,B,A,A,A
  Ben,May,A,B,A,A,A
  Cy,May,B,B,A,A,A
  Dee,June,A,A,A,A,B
  Eve,June,-,A,A,A,A
  Fay,June,A,B,A,A,C
  """

pub const two_choices_warning = "These are its only two choices, so this counts as withdrawing it."

pub fn open_small_quiz() -> BrowserTab { open_quiz(key_text, answers_text) }

pub fn open_quiz(answer_key: Str, answers: Str) -> BrowserTab {
  tab = open_tab("/")
  tab.paste("Answer key", answer_key)
  tab.paste("Trainees' answers", answers)
  tab.click("Find suspect questions")
  tab
}

// Opens what an earlier version of the page saved, with a verdict on Q1. It may be refused today.
pub fn open_saved(pasted: Pasted, verdict: Verdict = :withdraw) -> BrowserTab {
  var saved = Review { original: pasted }
  saved.decide("Q1", Decision { verdict, reason: "Vague" })
  tab = open_tab("/")
  tab.store(:local, "review", json.encode(saved))
  tab.reload()
  tab
}

pub fn open_sample() -> BrowserTab {
  tab = open_tab("/")
  tab.click("Try the sample quiz")
  tab
}

// Typing a sheet a key at a time would take seconds.
pub fn paste_over(tab: BrowserTab, box: Str, text: Str) {
  tab.type(box, "")
  tab.paste(box, text)
}

// Replaces what's in one field of the quiz's form, and saves. The page may then ask a question.
pub fn save_with(tab: BrowserTab, field: Str, text: Str) {
  tab.click("Quiz")
  paste_over(tab, field, text)
  tab.click("Save and recount")
}

// This works whether or not the question is suspect, so long as no other id begins with its own.
pub fn open_question(tab: BrowserTab, id: Str) { tab.click(css("aside button", showing: id)) }

// Records a verdict on the question that's open.
pub fn decide(tab: BrowserTab, verdict: Str) {
  tab.click(role(:radio, verdict))
  tab.click("Record verdict")
}

// The rows of the table inside `section`, with a bar between their cells.
pub fn rows_in(tab: BrowserTab, section: Str) -> List<Text> {
  width = tab.count(css("{section} thead th"))
  var rows = List<Text>()
  for cells in tab.texts(css("{section} tbody tr > *")).chunks(width) {
    rows.push(cells.join(" | "))
  }

  rows
}

// Each row of the corrected results.
pub fn results(tab: BrowserTab) -> List<Text> {
  tab.click("Results")
  rows_in(tab, ".everyone")
}

// Just each person's Pass, On hold or Fail.
pub fn result_badges(tab: BrowserTab) -> List<Text> {
  tab.click("Results")
  tab.texts(css(".everyone .result"))
}

// The lines of a new download, without its quotes or its byte-order mark.
pub fn lines_of(tab: BrowserTab, item: Str) -> List<Text> {
  tab.click("Download")
  tab.click("{item} (CSV)")
  file = tab.downloads().last() else panic("there's a download")
  file.text().replace("\u{feff}", "").replace("\"", "").lines().map(line => Text(line))
}

// Ana passes. Ben and Cy miss Gas, and Cy and Di are under 80%.
pub const crew_key = """
  Question,Answer,Topic,Must know
  1,A,Gas,yes
  2,A,Isolation,yes
  3,A,PPE,no
  4,A,PPE,no
  5,A,PPE,no
  6,A,PPE,no
  """

pub const crew_answers = """
  Name,1,2,3,4,5,6
  Ana,A,A,A,A,A,A
  Ben,B,A,A,A,A,A
  Cy,B,A,B,B,A,A
  Di,A,A,B,B,A,A
  """

// A test's clock starts on this day.
pub const today = "2027-03-01"
pub const yesterday = "2027-02-28"

pub fn open_crew() -> BrowserTab { open_quiz(crew_key, crew_answers) }

// Its choice ends with how many owe it.
pub fn pick_subject(tab: BrowserTab, subject: Str) {
  [choice] = tab.texts(css(".subject option")).filter(text => text.starts_with("{subject} ("))
    else panic("it's offered once")
  tab.type("Assessed on", choice)
}

// Fills in the form for a reassessment, all but its outcome.
pub fn tick(tab: BrowserTab, subject: Str, names: [Str]) {
  tab.click("Reassess")
  pick_subject(tab, subject)
  for name in names { tab.click("Select {name}") }
  paste_over(tab, "Assessor", "Shift trainer")
}

pub fn record_topic(tab: BrowserTab, topic: Str, name: Str, outcome: Str, date: Str? = none) {
  tick(tab, topic, [name])
  tab.click(role(:radio, outcome))
  if date is some(day) { tab.type("Date", day) }
  tab.click("Record")
}

pub fn record_percent(tab: BrowserTab, name: Str, percent: Str, date: Str? = none) {
  tick(tab, "The whole quiz", [name])
  tab.type("Percent for {name} (Everyone)", percent)
  if date is some(day) { tab.type("Date", day) }
  tab.click("Record")
}

// Each person on the list to reassess, with what they owe.
pub fn owing(tab: BrowserTab) -> List<Text> {
  tab.click("Reassess")
  owed = tab.texts(css("section tbody strong"))
  names = tab.texts(css("section .trainee"))
  List.filled_by(names.size, at => "{names[at]}: {owed[at]}")
}
