import test_tabs { css, open_tab, role }
import ./steps {
  decide, key_headings, key_text, open_crew, open_question, open_quiz, open_sample, open_small_quiz,
  owing, paste_over, record_percent, record_topic, rows_in, save_with,
}

with test_tabs

test "each verdict shows how many would pass, and who would move" {
  tab = open_small_quiz()
  open_question(tab, "Q2")

  // Fay gains a pass if B is right. Dee loses hers without Q2's mark, at 3 of 5 or 3 of 4.
  expect tab.texts(css(".tally"))
    == ["3 pass 3 fail", "3 pass 3 fail", "4 pass 2 fail", "2 pass 4 fail", "4 pass 2 fail"]
  expect tab.texts(css(".rekey .moves")) == ["1 would gain a pass 1 would lose a pass"]
  expect tab.texts(css(".accept_two .moves")) == ["1 would gain a pass"]
  expect tab.texts(css(".withdraw .moves")) == ["1 would lose a pass"]
  expect tab.attribute(css(".rekey .changed.passed"), "data-tip") == "Fay: Pass"
  expect tab.attribute(css(".withdraw .changed"), "data-tip") == "Dee: Fail"
  expect tab.count(css(".untested")) == 0
}

test "withdrawing a must-know topic's only question is shown to pass nobody" {
  tab = open_small_quiz()
  open_question(tab, "Q1")
  expect tab.texts(css(".withdraw .tally")) == ["0 pass 1 on hold 5 fail"]
  expect tab.texts(css(".untested")) == ["Gas would be untested, so nobody can pass."]
}

test "while a topic is untested, a forecast shows who'd move between failing and being on hold" {
  tab = open_small_quiz()
  decide(tab, "Withdraw it")
  open_question(tab, "Q2")
  expect tab.texts(css(".rekey .moves")) == ["3 from fail to on hold 1 from on hold to fail"]
}

test "a forecast includes the verdicts on other questions" {
  tab = open_small_quiz()
  open_question(tab, "Q2")
  decide(tab, "Accept two answers")
  open_question(tab, "Q1")
  expect tab.texts(css(".keep .tally, .accept_two .tally")) == ["4 pass 2 fail", "5 pass 1 fail"]
}

test "the letters that are picked are the ones recorded, and they have to differ" {
  tab = open_small_quiz()
  open_question(tab, "Q5")
  tab.click(role(:radio, "Accept two answers"))
  tab.type("Second answer", "A")
  expect tab.is_visible("Choose two different answers.") and tab.is_disabled("Record verdict")
  tab.type("Second answer", "C")
  expect tab.texts(css(".accept_two .tally")) == ["4 pass 2 fail"]
  tab.click("Record verdict")
  expect tab.texts(css(".suspect .status")) == ["A and C accepted"]
}

test "a worded question's key can't be changed if there's no other choice" {
  tab = open_quiz("{key_headings},A\n1,A,Gas,yes,Leave", "Name,1\nAna,A")
  tab.click(role(:radio, "Change the key"))
  expect tab.is_disabled("Record verdict")
}

test "a double click decides one question, and opens the next with nothing chosen" {
  tab = open_sample()
  tab.click(role(:radio, "Withdraw it"))
  tab.type("Reason", "Vague")
  tab.double_click("Record verdict")
  expect tab.is_visible("1 decided")
  expect tab.texts(css(".suspect[aria-current] strong")) == ["Q12 · Self-rescuer"]
  expect tab.value("Reason") == "" and tab.is_disabled("Record verdict")
}

test "a verdict outlasts a reload, and can be taken back from another tab" {
  set_time_limit(120s)
  tab = open_sample()
  tab.type("New key", "D")
  tab.type("Reason", "See the manual")
  decide(tab, "Change the key")
  tab.reload()
  expect tab.value("New key") == "D" and tab.value("Reason") == "See the manual"
  open_tab("/").click("Take it back")
  expect tab.is_visible("0 decided") and not tab.is_checked(role(:radio, "Change the key"))
}

test "the form warns before a change to the key drops a verdict" {
  tab = open_small_quiz()
  decide(tab, "Withdraw it")
  expect tab.texts(css(".suspect .status")) == ["Withdrawn"]
  tab.click("Quiz")
  paste_over(tab, "Answer key", key_text.replace("1,A", "1,B"))
  expect tab.is_visible("Saving will drop your verdicts on questions that have changed: Q1")
  tab.click("Save and recount")
  tab.click("Save anyway")
  expect tab.texts(css(".suspect strong")) == ["Q1 · Gas", "Q2 · Traffic"]
  expect tab.count(css(".suspect .status")) == 0
}

test "two tabs that decide different questions keep each other's verdicts" {
  set_time_limit(120s)
  tab = open_small_quiz()
  other = open_tab("/")
  open_question(tab, "Q1")
  open_question(other, "Q2")
  tab.click(role(:radio, "Withdraw it"))
  decide(other, "Change the key")
  tab.click("Record verdict")
  expect tab.texts(css(".suspect .status")) == ["Withdrawn", "Key changed to B"]
  other.reload()
  expect other.texts(css(".suspect .status")) == ["Withdrawn", "Key changed to B"]
}

test "a changed key still counts for a class in which nobody chose it" {
  tab = open_small_quiz()
  decide(tab, "Change the key")
  save_with(tab, "Trainees' answers", "Name,Class,1,2,3,4,5\nGus,July,A,A,A,A,A")
  tab.click("Save anyway")
  tab.click("Reassess")
  expect rows_in(tab, ".urgent") == ["Gus | July | Fail 80% | Missed Gas | Gas"]
  tab.click("Gus")
  expect tab.texts(css(".answer-sheet .mark.failed")) == ["Should be B"]
  tab.click("Close")
  tab.click("Questions")
  expect tab.value("New key") == "B" and tab.texts(css(".rekey .tally")) == ["0 pass 1 fail"]
}

test "a card warns of those who are cleared and would be due" {
  set_time_limit(120s)
  tab = open_crew()
  record_topic(tab, "Gas", "Ben", "Competent")
  tab.click("Questions")
  open_question(tab, "Q2")
  expect tab.texts(css(".withdraw .recalled")) == ["1 Cleared person would be Due."]
  expect tab.count(css(".keep .recalled")) == 0
  decide(tab, "Withdraw it")
  expect owing(tab).has("Ben: Isolation")
  tab.click("Questions")
  open_question(tab, "Q2")
  expect tab.count(css(".recalled")) == 0
  tab.click("Take it back")
  expect owing(tab) == ["Cy: The whole quiz, plus Gas", "Di: The whole quiz"]
}

test "keeping a question is warned of too, if people were cleared under another verdict" {
  set_time_limit(120s)
  tab = open_crew()
  open_question(tab, "Q1")
  decide(tab, "Accept two answers")
  for name in ["Cy", "Di"] { record_percent(tab, name, "80") }
  tab.click("Questions")
  open_question(tab, "Q1")
  expect tab.texts(css(".keep .recalled")) == ["1 Cleared person would be Due."]
  expect tab.texts(css(".withdraw .recalled")) == ["2 Cleared people would be Due."]
  expect tab.count(css(".accept_two .recalled")) == 0
}

test "the five cards are side by side on a laptop, and none overflows at any width" {
  set_time_limit(120s)
  tab = open_sample()
  for width in [320, 390, 700, 1000, 1250, 1280, 1920] {
    tab.resize(width, 800)
    expect not tab.overflows_horizontally(css("html"))
    expect not tab.overflows_horizontally(css(".verdict"))
    expect not tab.overflows_horizontally(css(".data-table"))
    if width < 1250 { continue }
    tops = VerdictKind.all.map(kind => tab.bounding_box(css(".{kind.name} .squares")).y)
    expect tops.size == 5 and tops.all(top => top == tops[0])
  }
}
