import test_tabs { BrowserTab, css, open_tab, role, wait }
import ./steps { open_crew, owing, record_percent, record_topic, tick, today, yesterday }

with test_tabs

// Opens someone's marked answers, and reads their standing and then each record.
fn records_of(tab: BrowserTab, name: Str) -> List<Text> {
  wait(6s)  // A test records so fast that its toasts pile up over the names.
  tab.click("Results")
  tab.click(name)
  tab.texts(css(".owed, .records .record"))
}

test "taking back one of two records that were made together leaves the other" {
  set_time_limit(120s)
  tab = open_crew()
  tick(tab, "Gas", ["Ben", "Cy"])
  tab.click(role(:radio, "Competent"))
  tab.type("Note (optional)", "Oral")
  tab.click("Record")
  expect records_of(tab, "Ben") == ["Cleared", "Gas: Competent {today} · Shift trainer Oral"]
  expect tab.texts(css(".marks")) == ["Fail 5 of 6 · 83% Missed Gas"]
  tab.click(css(".records button"))
  expect tab.texts(css(".owed")) == ["Due Reassess on: Gas"]
  expect tab.is_visible("None has been recorded.")
  tab.click("Close")
  expect owing(tab) == ["Ben: Gas", "Cy: The whole quiz", "Di: The whole quiz"]
}

test "the latest record counts, by date and then by when it was recorded" {
  set_time_limit(120s)
  tab = open_crew()
  record_topic(tab, "Gas", "Ben", "Not yet competent", date: yesterday)
  record_topic(tab, "Gas", "Ben", "Competent", date: "2027-02-27")
  expect owing(tab).has("Ben: Gas")
  record_topic(tab, "Gas", "Ben", "Competent", date: yesterday)
  expect records_of(tab, "Ben") == [
    "Cleared",
    "Gas: Not yet competent {yesterday} · Shift trainer",
    "Gas: Competent 2027-02-27 · Shift trainer",
    "Gas: Competent {yesterday} · Shift trainer",
  ]
}

test "a double click takes back just one record, while another tab takes back someone else's" {
  set_time_limit(120s)
  tab = open_crew()
  record_percent(tab, "Cy", "90")
  for percent in ["70", "80"] { record_percent(tab, "Di", percent) }
  expect records_of(tab, "Di").size == 3
  other = open_tab("/")
  expect records_of(other, "Cy")
    == ["Due Reassess on: Gas", "The whole quiz: 90% {today} · Shift trainer"]
  other.click(css(".records button"))
  tab.double_click("Take it back: The whole quiz: 70%, {today}")
  expect tab.texts(css(".owed, .records strong")) == ["Cleared", "The whole quiz: 80%"]
  expect tab.texts(css(".marks")) == ["Fail 4 of 6 · 66% Under the pass mark"]
}
