import test_tabs { BrowserTab, css }
import ./steps { open_quiz, open_sample }

with test_tabs

const gas_and_signs = """
  Question,Answer,Topic,Must know
  1,A,Gas,yes
  2,A,Signs,no
  3,A,Signs,no
  4,A,Signs,no
  5,A,Signs,no
  """

const few_trainees = "With so few trainees, a bad question can easily go unnoticed."

// Each word is one trainee's answers, from Q1 to Q5.
fn open_class(words: Str) -> BrowserTab {
  var answers = "Name,1,2,3,4,5"
  for seat, word in words.words().list() {
    answers.add("\nTrainee {seat}")
    for choice in word.chars { answers.add(",{choice}") }
  }

  open_quiz(gas_and_signs, answers)
}

fn suspects(tab: BrowserTab) -> List<Text> { tab.texts(css(".suspect strong")) }

fn signs(tab: BrowserTab) -> List<Text> { tab.texts(css(".sign strong")) }

fn charted(tab: BrowserTab) -> List<Text> { tab.texts(css(".choice-chart thead th + th")) }

test "the queue lists each suspect with its reason, and opens on the first" {
  tab = open_sample()
  expect tab.texts(css(".suspect strong"))
    == ["Q5 · Isolation", "Q12 · Self-rescuer", "Q7 · Traffic", "Q16 · Emergencies"]
  expect tab.texts(css(".suspect small")).last() == "Harder since November"
  expect tab.texts(css(".sign"))
    == ["10 of the 19 strongest trainees missed it. 10 of them chose C. Could that be right too?"]
  tab.click(css("strong", text: "Q12 · Self-rescuer"))
  expect tab.has_text(css(".sign"), "No other answer stands out, so check the wording.")
  tab.click(css("strong", text: "Q7 · Traffic"))
  expect tab.has_text(css(".sign"), "12 of them chose C, so check the key and what was taught.")
}

test "a question that a whole class of twelve missed heads the queue" {
  tab = open_class("CAAAA CAAAA CAAAA CBAAA CABAA CAABA CAAAB CBBAA CAABB CBABA CABAB CBAAB")
  expect suspects(tab) == ["Q1 · Gas"]
  expect signs(tab) == ["7 of the 7 strongest trainees missed it."]
  expect tab.has_text(css(".sign"), "7 of them chose C, so check the key and what was taught.")
  expect charted(tab) == ["Strongest (7)", "Weakest (5)"]
  expect tab.value("New key") == "C"
  expect not tab.is_visible(few_trainees)
}

test "a class of eight is judged by its best four, and is still warned that it's small" {
  tab = open_class("CAAAA CAAAA CAAAA CBAAA CABBA CAABB CBBAA CBABB")
  expect suspects(tab) == ["Q1 · Gas"]
  expect signs(tab) == ["4 of the 4 strongest trainees missed it."]
  expect charted(tab) == ["Strongest (4)", "Weakest (4)"]
  expect tab.is_visible(few_trainees)
}

test "one miss among the four strongest isn't suspect, but two among five are" {
  tab = open_class("CAAAA AAAAA AAAAA ABAAA AABBA AAABB ABBAA ABABB")
  expect suspects(tab) == ["Q2 · Signs"]
  expect signs(tab) == ["2 of the 5 strongest trainees missed it."]
  tab.click("Q1")
  expect charted(tab) == ["Strongest (4)", "Weakest (4)"]
  expect tab.texts(css(".keyed .count")) == ["3", "4"]
}

test "those whom the strongest don't need stay in the middle of the chart" {
  tab = open_class("CAAAA CAAAA CAAAA ABAAA BABBA ABBBB ABBBB")
  expect tab.texts(css(".evidence h1")) == ["Q1, keyed A"]
  expect charted(tab) == ["Strongest (4)", "Middle (1)", "Weakest (2)"]
  expect tab.texts(css(".count")).join(" ") == "1 0 2 0 1 0 3 0 0"
}

test "in a class of four, everyone is among the strongest" {
  tab = open_class("CAAAA CAAAA CAAAA CBAAA")
  expect suspects(tab) == ["Q1 · Gas"]
  expect charted(tab) == ["Strongest (4)"]
}

test "a class of three has no suspects, and is warned that it's small" {
  tab = open_class("CAAAA CAAAA CAAAA")
  expect suspects(tab).is_empty() and tab.is_visible("0 suspect questions")
  expect tab.is_visible(few_trainees)
}
