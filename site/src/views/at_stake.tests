import test_tabs { css }
import ./steps { open_question, open_small_quiz, rows_in }

test "those whose result depends on the verdict are named, with how each would come out"
    with test_tabs {
  tab = open_small_quiz()
  open_question(tab, "Q2")
  low = "Under the pass mark"
  expect rows_in(tab, ".at-stake") == [
    "Dee June | A | Pass 80% | Fail 60% {low} | Pass 80% | Fail 75% {low}",
    "Fay June | B | Fail 60% {low} | Pass 80% | Pass 80% | Fail 75% {low}",
  ]
  tab.click("Show everyone")
  expect rows_in(tab, ".at-stake").size == 6
  expect tab.is_visible("2 results depend on which of these you choose")
}

test "the keyboard can find out who is among the weakest" with test_tabs {
  tab = open_small_quiz()
  tab.press_in("Show everyone", "space")
  expect tab.has_text(css(".at-stake tbody tr", showing: "Fay"), "Weakest")
}
