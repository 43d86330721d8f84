import test_tabs { css }
import ./steps { open_question, open_sample, open_small_quiz, rows_in }

test "those whose result depends on the verdict are named, with how each would come out"
    with test_tabs {
  tab = open_small_quiz()
  open_question(tab, "Q2")
  low = "Under the pass mark"
  expect rows_in(tab, ".at-stake") == [
    "Dee June | A Strongest | Pass 80% | Fail 60% {low} | Pass 80% | Fail 75% {low} | Pass 80%",
    "Fay June | B Strongest | Fail 60% {low} | Pass 80% | Pass 80% | Fail 75% {low} | Pass 80%",
  ]
  tab.click("Show everyone")
  expect rows_in(tab, ".at-stake").size == 6
  expect tab.is_visible("2 results depend on which of these you choose")
}

test "the keyboard can find out who is among the weakest" with test_tabs {
  tab = open_small_quiz()
  tab.press_in("Show everyone", "space")
  expect tab.has_text(css(".at-stake tbody tr", showing: "Fay"), "Weakest")
}

test "all that hovering over a dot can tell is also in the table" with test_tabs {
  set_time_limit(120s)
  tab = open_sample()
  tab.click(each("By strength", "By class"))
  tab.click("Show everyone")
  tab.type("Rows per page", "50")
  rows = rows_in(tab, ".at-stake")
  var dots = 0
  for column, heading in tab.texts(css(".choice-chart thead th + th")) {
    (group, _) = heading.cut(' ')
    for line, choice in ["A", "B", "C", "D"] {
      cell = ".choice-chart tbody tr:nth-of-type({line + 1}) td:nth-of-type({column + 1})"
      for place in 1..=tab.count(css("{cell} .dot")) {
        name = tab.name_of(css("{cell} .dot:nth-of-type({place})"))
        expect rows.any(
          row => row.starts_with(name) and row.contains(group) and row.contains("| {choice} ")
        )
        dots += 1
      }
    }
  }

  expect dots == 48
}

test "all five verdicts show beside the queue in a small window" with test_tabs {
  set_time_limit(120s)
  tab = open_sample()
  tab.resize(1000, 800)
  expect not tab.overflows_horizontally(css(".data-table"))
}
