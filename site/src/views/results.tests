import test_tabs { css }
import ./steps {
  decide, open_crew, open_question, open_sample, open_small_quiz, record_percent, record_topic,
  results, rows_in, save_with,
}

with test_tabs

test "a new key is carried into each score, result and total" {
  tab = open_small_quiz()
  open_question(tab, "Q2")
  tab.type("Reason", "Typo")
  decide(tab, "Change the key")
  expect results(tab) == [
    "Ana | May | Pass, 4 of 5 | Pass | Passed | 5 of 5 · 100% | No change | ",
    "Ben | May | Pass, 4 of 5 | Pass | Passed | 5 of 5 · 100% | No change | ",
    "Cy | May | Fail, 3 of 5 | Fail | Due | 4 of 5 · 80% | No change | Missed Gas",
    "Dee | June | Pass, 4 of 5 | Fail | Due | 3 of 5 · 60% | Lost a pass | Under the pass mark",
    "Eve | June | Fail, 4 of 5 | Fail | Due | 3 of 5 · 60% | No change | Under the pass mark; Missed Gas",
    "Fay | June | Fail, 3 of 5 | Pass | Passed | 4 of 5 · 80% | Gained a pass | ",
  ]
  expect tab.texts(css(".topics li")) == ["Gas 2 missed it"]
  expect tab.texts(css(".decisions li")) == ["Q2 · Traffic Key changed to B Typo"]
}

test "verdicts don't pile up, and taking the last one back restores the original results" {
  tab = open_small_quiz()
  original = results(tab)
  tab.click("Questions")
  for verdict in ["Change the key", "Give everyone the mark", "Accept two answers", "Withdraw it"] {
    decide(tab, verdict)
    open_question(tab, "Q1")
  }

  tab.click("Results")
  expect tab.texts(css(".topics li")) == ["Gas Untested"]
  expect tab.is_visible("Gas is untested.")
  expect tab.texts(css(".totals p")) == ["0 pass was 3", "1 on hold was 0", "5 fail was 3"]
  tab.click("Questions")
  tab.click("Take it back")
  expect results(tab) == original
  expect not tab.is_visible("Gas is untested.")
}

test "a new pass mark is applied to everyone, but doesn't excuse a must-know topic" {
  tab = open_small_quiz()
  save_with(tab, "Pass mark (%)", "60")
  tab.click("Save anyway")
  tab.click("Results")
  expect tab.texts(css(".totals b")) == ["4", "0", "2"]
}

// These figures were worked out from the sample's files by a separate program.
test "working through the sample's queue ends at its corrected results" {
  set_time_limit(120s)
  tab = open_sample()
  tab.click("Results")
  expect tab.has_text(css(".alert"), "4 suspect questions have no verdict")
  tab.click("Go to the queue")
  for verdict in ["Accept two answers", "Keep it", "Change the key", "Withdraw it"] {
    decide(tab, verdict)
  }

  expect tab.texts(css(".totals p")) == ["28 pass was 19", "0 on hold was 0", "20 fail was 29"]
  expect tab.is_visible("12 gained a pass, and 3 lost one.")
  expect tab.count(css(".alert")) == 0
  expect tab.texts(css(".topics li")) == [
    "Gas Nobody missed it",
    "Isolation 2 missed it",
    "Ground control Nobody missed it",
    "Self-rescuer 12 missed it",
  ]
  expect (tab.attribute(css(".proportions .passed"), "style") else "").contains("flex-grow: 28")
  expect (tab.attribute(css(".proportions .failed"), "style") else "").contains("flex-grow: 20")
}

test "the results can be narrowed to those who failed" {
  tab = open_small_quiz()
  tab.click("Results")
  tab.click("Filter by Result")
  tab.click(css("label", showing: "Fail"))
  expect tab.texts(css(".trainee")) == ["Cy", "Eve", "Fay"]
}

test "a gained pass is shown in full" {
  set_time_limit(120s)
  tab = open_sample()
  decide(tab, "Accept two answers")
  tab.click("Results")
  expect tab.texts(css(".decisions li")) == ["Q5 · Isolation A and C accepted"]
  for width in [900, 1280, 1920] {
    tab.resize(width, 1100)
    expect tab.texts(css(".totals .passed b")) == ["29"]
    expect rows_in(tab, ".everyone").has(
      "Dev Patel | September | Fail, 18 of 20 | Pass | Passed | 19 of 20 · 95% | Gained a pass | "
    )
    expect not tab.overflows_horizontally(css(".everyone td", showing: "Gained a pass"))
  }
}

test "standings are shown beside the results, counted and filtered by, and change no result" {
  set_time_limit(120s)
  tab = open_crew()
  record_topic(tab, "Gas", "Ben", "Competent")
  record_percent(tab, "Di", "80")
  expect results(tab) == [
    "Ana | Everyone | Pass, 6 of 6 | Pass | Passed | 6 of 6 · 100% | No change | ",
    "Ben | Everyone | Fail, 5 of 6 | Fail | Cleared | 5 of 6 · 83% | No change | Missed Gas",
    "Cy | Everyone | Fail, 3 of 6 | Fail | Due | 3 of 6 · 50% | No change | Under the pass mark; Missed Gas",
    "Di | Everyone | Fail, 4 of 6 | Fail | Cleared | 4 of 6 · 66% | No change | Under the pass mark",
  ]
  expect tab.texts(css(".standings > span")) == ["1 Passed", "2 Cleared", "1 Due"]
  expect tab.texts(css(".totals b")) == ["1", "0", "3"]
  expect tab.texts(css(".topics li")) == ["Gas 2 missed it", "Isolation Nobody missed it"]
  tab.click("Filter by Standing")
  tab.click(css("label", showing: "Cleared"))
  expect tab.texts(css(".trainee")) == ["Ben", "Di"]
}
