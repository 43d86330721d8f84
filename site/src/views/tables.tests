// Nothing in a table of trainees is cut off, on screen or on paper.
import test_tabs { BrowserTab, css }
import ./steps { decide, open_quiz }

with test_tabs

const cells = ".data-table tbody tr > *"

// Paper's width is what A4 leaves inside its margins.
table Medium   | width: Int | is_paper: Bool {
  phone        | 390        | false
  tablet       | 700        | false
  small_window | 900        | false
  half_monitor | 960        | false
  laptop       | 1280       | false
  monitor      | 1920       | false
  portrait     | 700        | true
  landscape    | 1030       | true
}

// Its scores have three digits. Only Q1 divides the trainees, and it's all of a must-know topic.
fn open_long_quiz() -> BrowserTab {
  var answer_key = "Question,Answer,Topic,Must know\n1,A,Gas,yes", answers = "Name,Class,1"
  for number in 2..=101 {
    answer_key.add("\n{number},A,Signs,no")
    answers.add(",{number}")
  }

  for start in [
    "Ana,May,A",
    "Ben,May,B",
    "Sivaramakrishnan Venkataraghavan,September night shift,-",
  ] {
    answers.add("\n" + start + ",A".repeat(100))
  }

  open_quiz(answer_key, answers)
}

// A screen can scroll to a wide table's last column, but paper can't.
fn cut_off_on(tab: BrowserTab) -> List<Text> {
  var found = List<Text>()
  for medium in Medium.all {
    tab.resize(medium.width, 1100)
    tab.set_printing(medium.is_paper)
    if tab.overflows_horizontally(css(cells)) { found.push("{medium.name}: a cell") }
    if medium.is_paper and tab.overflows_horizontally(css(".data-table")) {
      found.push("{medium.name}: the whole table")
    }
  }

  found
}

// Between them, these verdicts give every result and every kind of change.
test "the longest entries are readable in each table, at every width and on paper" {
  set_time_limit(120s)
  tab = open_long_quiz()
  decide(tab, each("Change the key", "Withdraw it"))
  tab.click(each("Results", "Reassess", "Questions"))
  expect tab.count(css(cells)) > 0
  expect cut_off_on(tab) == []
}
