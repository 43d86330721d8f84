// Which part of the page is showing.
import ../rules/suspicion { Finding }
import ./store

pub table Screen | label: Str {
  setup          | "Quiz"
  questions      | "Questions"
  results        | "Results"
  reassess       | "Reassess"
}

var chosen = Screen.questions
var chosen_question: Int? = none

pub live current: Screen = if store.quiz is none { :setup } else { @chosen }

// The question that's open, which is the head of the queue until another is chosen.
pub live open_finding: Finding? =
  store.findings.get(store.findings.find_where(finding => finding.at == @chosen_question) else 0)

task follow_saved_quiz {
  restart on store.original

  @chosen_question = none
}

pub fn open_question(at: Int) {
  @chosen_question = at
  Window.focus("case")
  show(:questions)
}

// Goes to the next suspect that has no verdict, or to the results if there's none.
pub fn move_on() {
  if store.waiting.first() is some(next) { open_question(next.at) } else { show(:results) }
}

pub fn show(screen: Screen) {
  @chosen = screen
  Window.scroll_into_view("top")
}
