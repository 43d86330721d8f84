// Nothing that a trainer has typed is lost without a question.
import test_tabs { open_tab }
import ./steps { answers_text, open_small_quiz, paste_over }

with test_tabs

test "a class that's being added outlasts a save in another tab" {
  set_time_limit(120s)
  tab = open_small_quiz()
  tab.click("Quiz")
  typed = answers_text + "\nGus,July,A,A,A,A,A"
  paste_over(tab, "Trainees' answers", typed)
  other = open_tab("/")
  other.click("Quiz")
  other.type("Quiz name", "June")
  other.click("Save and recount")
  expect tab.value("Trainees' answers") == typed
}

test "a reason outlasts a look at the results" {
  tab = open_small_quiz()
  tab.type("Reason", "See the manual")
  tab.click("Results")
  tab.click("Questions")
  expect tab.value("Reason") == "See the manual"
}

test "the browser asks before a reload loses a half-filled form" {
  tab = open_tab("/")
  tab.paste("Trainees' answers", answers_text)
  tab.reload()
  expect tab.browser_messages() == ["Leave site?"]
}
