import test_tabs { BrowserTab, css, open_blank_tab, open_tab, role, wait }
import ./steps {
  crew_answers, open_crew, owing, pick_subject, record_percent, record_topic, save_with, tick,
  today, yesterday,
}

with test_tabs

fn offered(tab: BrowserTab) -> List<Text> { tab.texts(css(".candidates tbody tr > :nth-child(2)")) }

test "several people are recorded on a topic in one go, and that outlasts a reload" {
  set_time_limit(120s)
  tab = open_crew()
  expect owing(tab) == ["Ben: Gas", "Cy: The whole quiz, plus Gas", "Di: The whole quiz"]
  expect tab.texts(css(".subject option"))
    == ["Choose…", "Gas (2)", "Isolation (0)", "The whole quiz (2)"]
  tick(tab, "Gas", [])
  expect offered(tab) == ["Ben", "Cy"] and tab.value("Date") == today
  expect tab.count(css(".recording input:checked")) == 0
  tab.click("Select all rows shown")
  expect tab.is_visible("2 of 2 ticked")
  tab.click(role(:radio, "Competent"))
  tab.click("Record")
  expect tab.is_visible("Nobody owes this.") and tab.count(css(".recording input:checked")) == 0
  expect tab.is_visible("2 people to reassess")
  expect tab.texts(css(".subject option"))[1..]
    == ["Gas (0)", "Isolation (0)", "The whole quiz (2)"]
  tab.reload()
  expect owing(tab) == ["Cy: The whole quiz", "Di: The whole quiz"]
  expect tab.is_visible("2 people to reassess") and tab.browser_messages().is_empty()
}

test "each person has their own percentage, which never settles a topic" {
  set_time_limit(120s)
  tab = open_crew()
  tick(tab, "The whole quiz", ["Cy", "Di"])
  tab.type("Percent for Cy (Everyone)", "100")
  tab.type("Percent for Di (Everyone)", "79")
  tab.click("Record")
  expect owing(tab) == ["Ben: Gas", "Cy: Gas", "Di: The whole quiz"]
  record_percent(tab, "Di", "80")
  expect owing(tab) == ["Ben: Gas", "Cy: Gas"]
  for name in ["Ben", "Cy"] { record_topic(tab, "Gas", name, "Competent") }
  expect tab.is_visible("Everyone has passed or been cleared.")
}

// Presses Record, which has to save nothing, and returns what the page says is wrong.
fn refusal(tab: BrowserTab) -> Text {
  saved = tab.stored(:local, "review")
  tab.click("Record")
  expect tab.stored(:local, "review") == saved
  tab.texts(css(".recording .alert")).join("|").replace("Nothing was recorded. ", "")
}

test "each mistake is named, and nothing is recorded or lost" {
  set_time_limit(120s)
  tab = open_crew()
  tick(tab, "Gas", ["Ben"])
  tab.type("Note (optional)", "Oral")
  expect refusal(tab) == "Choose an outcome."
  tab.click(role(:radio, "Competent"))
  tab.type("Assessor", " ")
  expect refusal(tab) == "Give the assessor's name."
  tab.type("Assessor", "Jo")
  tab.type("Date", "2027-03-02")
  expect refusal(tab) == "The date can't be in the future." and tab.value("Date") == "2027-03-02"
  tab.type("Date", "")
  expect refusal(tab) == "Give the date."
  tab.type("Date", yesterday)
  tab.click("Select Ben")
  expect refusal(tab) == "Tick at least one person." and tab.is_checked(role(:radio, "Competent"))

  tick(tab, "The whole quiz", ["Cy", "Di"])
  tab.type("Percent for Cy (Everyone)", "90")
  tab.type("Percent for Di (Everyone)", "101")
  expect refusal(tab) == "The percentage for Di has to be a whole number from 0 to 100."
  expect tab.value("Percent for Cy (Everyone)") == "90"
  expect tab.value("Percent for Di (Everyone)") == "101"
  expect tab.value("Note (optional)") == "Oral" and tab.value("Date") == yesterday

  // Only the subject and the assessor carry over to the next.
  tab.type("Percent for Di (Everyone)", "10")
  tab.click("Record")
  expect tab.count(css(".recording .alert")) == 0 and tab.is_visible("0 of 1 ticked")
  expect tab.value("Note (optional)") == "" and tab.value("Date") == today
  expect tab.value("Assessor") == "Shift trainer"
}

test "a tick or an outcome doesn't carry over to another subject" {
  set_time_limit(120s)
  tab = open_crew()
  tick(tab, "Gas", ["Cy"])
  tab.click(role(:radio, "Competent"))
  for subject in ["The whole quiz", "Gas"] {
    pick_subject(tab, subject)
    expect tab.is_visible("0 of 2 ticked") and tab.count(css(".recording input:checked")) == 0
  }
}

test "a half-filled form outlasts another screen and another tab's work, and is asked about" {
  set_time_limit(120s)
  tab = open_crew()
  tick(tab, "The whole quiz", ["Cy", "Di"])
  tab.type("Percent for Cy (Everyone)", "10")
  tab.type("Percent for Di (Everyone)", "90")
  tab.click("Results")
  other = open_tab("/")
  record_percent(other, "Cy", "85")
  rows = crew_answers.lines()
  save_with(other, "Trainees' answers", [rows[0], rows[4], rows[3], rows[2], rows[1]].join("\n"))
  tab.click("Reassess")
  expect tab.is_visible("1 of 1 ticked") and tab.value("Percent for Di (Everyone)") == "90"
  tab.click("Record")
  expect owing(other) == ["Cy: Gas", "Ben: Gas"]

  tick(tab, "Gas", ["Ben"])
  tab.reload()
  expect tab.browser_messages() == ["Leave site?"]
}

test "today is the trainer's own, and moves on at midnight" {
  set_time_limit(120s)
  open_crew().close()

  // It's just after 23:00 there, on the day before.
  tab = open_blank_tab()
  tab.set_time_zone("Pacific/Honolulu")
  tab.visit("/")
  tab.click("Reassess")
  expect tab.value("Date") == yesterday
  wait(1h)
  expect tab.value("Date") == today
}

test "a double click records once, and isn't told that nothing was recorded" {
  set_time_limit(120s)
  tab = open_crew()
  tick(tab, "Gas", ["Ben"])
  tab.click(role(:radio, "Not yet competent"))
  tab.double_click("Record")
  expect tab.count(css(".recording .alert")) == 0
  tab.click("Ben")
  expect tab.texts(css(".records strong")) == ["Gas: Not yet competent"]
}

test "the form fits a phone" {
  set_time_limit(120s)
  tab = open_crew()
  tab.resize(390, 800)
  tick(tab, each("Gas", "The whole quiz"), ["Cy"])
  expect not tab.overflows_horizontally(css("html"))
  expect not tab.overflows_horizontally(css(".candidates"))
}
