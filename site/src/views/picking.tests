// The answers that a trainer may pick for a verdict.
import test_tabs { BrowserTab, css, role }
import ./steps { decide, key_headings, open_quiz, rows_in }

with test_tabs

fn open_gas_question(keyed: Str, first: Str, second: Str) -> BrowserTab {
  open_quiz("{key_headings}\n1,{keyed},Gas,yes", "Name,1\nAna,{first}\nBen,{second}")
}

fn offered(tab: BrowserTab) -> Text { tab.texts(css(".rekey option")).join("") }

test "a key can be changed to a letter that nobody chose" {
  set_time_limit(120s)
  tab = open_gas_question("A", "A", "A")
  expect offered(tab) == "BCDEFGH"
  tab.type("New key", "C")
  decide(tab, "Change the key")
  tab.reload()
  expect tab.value("New key") == "C"
  tab.click("Results")
  lost = "Pass, 1 of 1 | Fail | Due | 0 of 1 · 0% | Lost a pass | Under the pass mark; Missed Gas"
  expect rows_in(tab, ".everyone") == ["Ana | Everyone | {lost}", "Ben | Everyone | {lost}"]
}

test "a key of True can be changed to F, though everyone chose True" {
  set_time_limit(120s)
  tab = open_gas_question("True", "True", "True")
  expect offered(tab) == "F"
  decide(tab, "Change the key")
  expect tab.texts(css(".suspect .status")) == ["Key changed to F"]
}

// The key's answer, what the two trainees wrote, and what else the key could be.
const offers: List<(Text, Text, Text, Text)> = [
  ("C", "C", "-", "ABDEFGH"),
  ("A", "Z", "B", "BCDEFGHZ"),
  ("T", "A", "T", "ABCDEFGH"),
  ("3", "3", "0", "012456789"),
  ("T", "T", "-", "F"),
  ("F", "False", "F", "T"),
  ("F", "F", "F", "ABCDEGHT"),
  ("Yes", "Y", "yes", "N"),
  ("N", "N", "N", "Y"),
]

test "each kind of question offers all of its other answers, and starts on one of them" {
  set_time_limit(120s)
  (keyed, first, second, others) = offers[each(0..offers.size)]
  tab = open_gas_question(keyed, first, second)
  expect offered(tab) == others
  expect tab.value("New key").size == 1 and others.contains(tab.value("New key"))
  expect tab.count(css(".rekey .tally")) == 1
}

test "if nobody chose anything else, two answers can't be accepted, but the key can be changed" {
  set_time_limit(120s)
  tab = open_quiz("{key_headings}\ngas-1,A,Gas,yes", "Name,Gas-1\nAna,A\nBen,-")
  expect tab.texts(css(".evidence h1")) == ["GAS-1, keyed A"]
  expect tab.texts(css(".accept_two .muted"))
    == ["Nobody chose anything else. To pick another answer, list the choices in the key."]
  tab.click(role(:radio, "Accept two answers"))
  expect tab.is_disabled("Record verdict")
  expect offered(tab) == "BCDEFGH"
}
