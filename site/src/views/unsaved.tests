// Nothing that a trainer has typed is lost without a question.
import test_tabs { BrowserTab, open_tab }
import ./steps { answers_text, decide, open_question, open_small_quiz, paste_over, save_with }

with test_tabs

test "a class that's being added outlasts a save in another tab" {
  set_time_limit(120s)
  tab = open_small_quiz()
  tab.click("Quiz")
  typed = answers_text + "\nGus,July,A,A,A,A,A"
  paste_over(tab, "Trainees' answers", typed)
  other = open_tab("/")
  save_with(other, "Quiz name", "June")
  expect tab.value("Trainees' answers") == typed
  warning = "The quiz has changed in another tab. Saving will replace it with what's here."
  expect tab.is_visible(warning)
  tab.click("Discard changes")
  expect tab.value("Quiz name") == "June" and not tab.is_visible(warning)

  // A form that has no changes follows the other tab, and a reload.
  save_with(other, "Pass mark (%)", "60")
  other.click("Save anyway")
  expect tab.value("Pass mark (%)") == "60"
  tab.reload()
  tab.click("Quiz")
  expect tab.value("Pass mark (%)") == "60" and tab.browser_messages().is_empty()
}

test "a new quiz starts with nothing left of what was typed for the last" {
  set_time_limit(120s)
  tab = open_small_quiz()
  open_question(tab, "Q5")
  tab.type("Reason", "Vague")
  tab.click("Quiz")
  tab.type("Quiz name", "June")
  for step in ["Start a new quiz", "Remove this quiz"] { tab.click(step) }
  expect tab.value("Quiz name") == ""
  tab.type("Quiz name", "July")
  for step in ["Try the sample quiz", "Replace it"] { tab.click(step) }
  open_question(tab, "Q5")
  expect tab.value("Reason") == ""
  tab.click("Quiz")
  expect tab.value("Quiz name") == "Sample: Ironbark mine induction"
}

test "a reason outlasts a look at the results" {
  tab = open_small_quiz()
  tab.type("Reason", "See the manual")
  tab.click("Results")
  tab.click("Questions")
  expect tab.value("Reason") == "See the manual"
}

test "the browser asks before a reload loses a half-filled form" {
  tab = open_tab("/")
  tab.paste("Trainees' answers", answers_text)
  tab.reload()
  expect tab.browser_messages() == ["Leave site?"]
}

type Interruption = look_around | take_back | decide_elsewhere | save_elsewhere | clear_elsewhere

fn interrupt(tab: BrowserTab, how: Interruption) {
  other = open_tab("/")
  match how {
    :look_around => {
      for step in ["Quiz", "Results", "Questions"] { tab.click(step) }
      open_question(tab, "Q2")
      expect tab.value("Reason") == ""
      open_question(tab, "Q1")
    }
    :take_back => for step in ["Questions", "Take it back"] { tab.click(step) }
    :decide_elsewhere => decide(other, "Keep it")
    :save_elsewhere => { save_with(other, "Quiz name", "June") }
    :clear_elsewhere => for step in ["Quiz", "Start a new quiz", "Remove this quiz"] {
      other.click(step)
    }
  }
}

const form_fields: List<Text> = ["Answer key", "Trainees' answers", "Quiz name", "Pass mark (%)"]

fn open_decided() -> BrowserTab {
  tab = open_small_quiz()
  tab.type("Reason", "Vague")
  decide(tab, "Withdraw it")
  open_question(tab, "Q1")
  tab
}

test "each field of the form outlasts each interruption" {
  set_time_limit(120s)
  tab = open_decided()
  tab.click("Quiz")
  for field in form_fields { tab.type(field, "77") }
  interrupt(tab, Interruption.all[each(0..Interruption.all.size)])
  tab.click("Quiz")
  for field in form_fields { expect tab.value(field) == "77" }
}

test "a reason, recorded or not, outlasts each interruption but the removal of its quiz" {
  set_time_limit(120s)
  tab = open_decided()
  if each(false, true) { tab.type("Reason", "Unclear") }
  typed = tab.value("Reason")
  how = each(Interruption.look_around, :take_back, :decide_elsewhere, :save_elsewhere)
  interrupt(tab, how)
  expect tab.value("Reason") == typed
}

test "the browser asks before it leaves just if something isn't saved" {
  set_time_limit(120s)
  tab = open_decided()
  tab.reload()
  expect tab.browser_messages().is_empty()
  match each("reason", "form", "full") {
    "reason" => tab.type("Reason", "Unclear")
    "form" => {
      tab.click("Quiz")
      tab.type("Quiz name", "June")
    }
    else => {
      tab.set_storage_full(true)
      decide(tab, "Keep it")
    }
  }

  tab.click("Results")
  tab.reload()
  expect tab.browser_messages() == ["Leave site?"]
}
