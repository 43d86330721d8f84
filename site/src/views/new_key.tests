// What "Change the key" offers.
import test_tabs { BrowserTab, css }
import ./steps { decide, key_headings, open_quiz, rows_in }

with test_tabs

fn open_gas_question(keyed: Str, first: Str, second: Str) -> BrowserTab {
  open_quiz("{key_headings}\n1,{keyed},Gas,yes", "Name,1\nAna,{first}\nBen,{second}")
}

fn offered(tab: BrowserTab) -> Text { tab.texts(css(".rekey option")).join("") }

test "a key can be changed to a letter that nobody chose" {
  set_time_limit(120s)
  tab = open_gas_question("A", "A", "A")
  expect offered(tab) == "BCDEFGH"
  tab.type("New key", "C")
  decide(tab, "Change the key")
  tab.reload()
  expect tab.value("New key") == "C"
  tab.click("Results")
  lost = "Pass, 1 of 1 | Fail | 0 of 1 · 0% | Lost a pass | Under the pass mark; Missed Gas"
  expect rows_in(tab, ".everyone") == ["Ana | Everyone | {lost}", "Ben | Everyone | {lost}"]
}

test "a key of True can be changed to F, though everyone chose True" {
  tab = open_gas_question("True", "True", "True")
  expect offered(tab) == "F"
  decide(tab, "Change the key")
  expect tab.texts(css(".suspect .status")) == ["Key changed to F"]
}
