import test_tabs { css, open_tab }
import ../reading/pasted { Pasted }
import ./steps {
  answers_text, key_headings, key_text, open_question, open_saved, open_small_quiz, paste_over,
  result_badges, save_with,
}

with test_tabs

test "the form says what it read, and goes on only once both sheets and the pass mark are sound" {
  tab = open_tab("/")
  tab.paste("Answer key", key_text)
  expect tab.is_disabled("Find suspect questions")
  tab.paste("Trainees' answers", answers_text + "\nGus,June,A")
  expect tab.texts(css(".alert")) == ["Row 8: Gus has 3 cells, but needs 7, counting blank ones."]
  expect tab.is_disabled("Find suspect questions")
  paste_over(tab, "Trainees' answers", answers_text)
  expect tab.texts(css(".reading > p")) == [
    "5 questions",
    "Must-know topics: Gas",
    "Not must-know: Traffic, Signs",
    "6 trainees in 2 classes",
    "These should run from oldest to newest. Drag them if they don't.",
  ]
  expect not tab.is_disabled("Find suspect questions")
  for mistake in ["", "0", "101", "7.5"] {
    tab.type("Pass mark (%)", mistake)
    expect tab.is_disabled("Find suspect questions")
  }
}

test "the form warns of a key with nothing must-know, and of columns that it won't count" {
  tab = open_tab("/")
  paste_over(tab, "Answer key", "Question,Answer,Topic,Must know\n1,A,Gas,no")
  paste_over(tab, "Trainees' answers", answers_text)
  expect tab.texts(css(".alert")) == [
    "No topic is marked as must-know, so only the total will count.",
    "Not in the key, and so not counted: 2, 3, 4, 5",
  ]
}

test "the form refuses a question whose wordings could be taken for its letters" {
  tab = open_tab("/")
  tab.paste("Answer key", "Question,Answer,Topic,Must know,A,B\n1,A,Fire,yes,A,B\n2,A,Fire,yes,B,E")
  expect tab.texts(css(".alert")) == [
    "Row 3: in Q2, the wording “B” is another choice's letter. Reword it in both sheets, such as “Class B”.",
  ]
}

test "a dropped file fills its box, and one that isn't text leaves the box alone" {
  tab = open_tab("/")
  tab.add_file("key.csv", "text/csv", key_text.bytes)
  tab.add_file("key.xlsx", "application/zip", [0x50, 0x4b, 0xff, 0xfe])
  tab.drop_files("Answer key", ["key.csv"])
  tab.drop_files("Answer key", ["key.xlsx"])
  expect tab.value("Answer key") == key_text
  expect tab.has_text(css(".alert"), "That file can't be read.")
}

test "a half-made change outlasts a look at another screen, and can be discarded" {
  tab = open_small_quiz()
  tab.click("Quiz")
  tab.type("Pass mark (%)", "60")
  tab.click("Questions")
  tab.click("Quiz")
  expect tab.value("Pass mark (%)") == "60"
  tab.click("Discard changes")
  expect tab.value("Pass mark (%)") == "80" and tab.is_disabled("Save and recount")
}

test "a quiz outlasts a reload, and is removed only once that's confirmed" {
  tab = open_small_quiz()
  tab.reload()
  tab.click("Quiz")
  tab.click("Start a new quiz")
  tab.click("Cancel")
  expect tab.value("Trainees' answers") == answers_text
  tab.click("Start a new quiz")
  tab.click("Remove this quiz")
  expect tab.value("Trainees' answers") == ""
  tab.reload()
  expect tab.value("Trainees' answers") == ""
}

test "the sample doesn't replace a half-filled form without asking" {
  tab = open_tab("/")
  tab.paste("Answer key", key_text)
  tab.click("Try the sample quiz")
  tab.click("Cancel")
  expect tab.value("Answer key") == key_text
  tab.click("Try the sample quiz")
  tab.click("Replace it")
  expect tab.is_visible("4 suspect questions")
}

test "classes are charted in the order that they were put in" {
  tab = open_small_quiz()
  tab.click("Quiz")
  tab.focus(css(".class-order li:first-of-type button"))
  for pressed in ["space", "right", "space"] { tab.press(pressed) }
  expect tab.texts(css(".class-name")) == ["June", "May"]
  tab.click("Save and recount")
  open_question(tab, "Q5")
  expect tab.texts(css(".class-chart .bar, .class-chart small")) == ["33%", "June", "100%", "May"]
}

test "mending a saved sheet of answers keeps the verdicts and their reasons" {
  tab = open_saved(Pasted { key_text, answers_text: answers_text + "\nGus,June,A" })
  save_with(tab, "Trainees' answers", answers_text)
  tab.click("Results")
  expect tab.texts(css(".decisions li")) == ["Q1 · Gas Withdrawn Vague"]
}

test "a saved key with a short row opens at the form, which warns that mending it drops verdicts" {
  mended = "{key_headings},Wording\n1,A,Gas,yes,Alarm?\n2,A,PPE,no,"
  short = mended.replace("no,", "no")
  tab = open_saved(Pasted { key_text: short, answers_text: "Name,1,2\nAna,A,A" })
  expect tab.value("Answer key") == short and tab.is_disabled("Save and recount")
  expect tab.texts(css(".alert")) == [
    "Row 3: it has 4 cells, but needs 5, counting blank ones. "
      + "Look for a comma or a stray quote, or blank cells left off the end.",
  ]
  paste_over(tab, "Answer key", mended)
  expect tab.texts(css(".alert"))
    == ["Saving will drop your verdicts on questions that have changed: Q1"]
  tab.click("Save and recount")
  expect result_badges(tab) == ["Pass"]
}

test "a pasted key keeps the tabs that it ends in" {
  tab = open_tab("/")
  pasted = "{key_headings},A,B,C,D\n1,B,Gas,yes,True,False,,".replace(",", "\t")
  tab.paste("Answer key", pasted + each("", "\n"))
  expect tab.is_visible("1 question") and tab.count(css(".alert")) == 0
}

test "the sample doesn't replace a saved quiz that needs mending without asking" {
  tab = open_saved(Pasted { key_text, answers_text: answers_text + "\nGus,June,A" })
  saved = tab.stored(:local, "review")
  tab.click("Try the sample quiz")
  expect tab.stored(:local, "review") == saved
  tab.click("Replace it")
  expect tab.is_visible("4 suspect questions")
}

test "no one press on the form's screen changes a saved quiz, even one that needs mending" {
  set_time_limit(120s)
  tab = open_saved(
    each(
      Pasted { key_text, answers_text },
      Pasted { key_text, answers_text: "Name" },
      Pasted { key_text: "Question", answers_text },
    )
  )
  saved = tab.stored(:local, "review")
  tab.click("Quiz")
  labels = tab.texts(css(".welcome button, .setup > .row button:enabled"))
  expect not labels.is_empty()
  for label in labels {
    tab.click(label)
    expect tab.stored(:local, "review") == saved
    tab.press("escape")
  }
}

test "the form lists the topics that aren't must-know, so that a misspelling shows" {
  tab = open_tab("/")
  tab.paste("Answer key", "{key_headings}\n1,A,Gas,yes\n2,A,Gass,\n3,A,PPE,\n4,A,gas,\n5,A,ppe,no")
  expect tab.texts(css(".reading > p:not(.muted)"))
    == ["5 questions", "Must-know topics: Gas", "Not must-know: Gass, PPE"]
}

test "a name is the same in other capitals, and a class with a dash for a space too" {
  tab = open_tab("/")
  tab.paste("Answer key", "{key_headings}\n1,A,Gas,yes\n2,A,PPE,no")
  for (row, said) in [
    ("ANA ROE,night-shift,B,A", "Row 3: ANA ROE is in this class twice."),
    ("Ana-Roe,night-shift,B,A", "2 trainees in 1 class"),
    ("Ana Roe,Day shift,B,A", "2 trainees in 2 classes"),
  ] {
    paste_over(tab, "Trainees' answers", "Name,Class,1,2\nAna Roe,Night shift,A,A\n{row}")
    expect tab.texts(css(".reading > p")).any(line => line.starts_with(said))
  }
}
