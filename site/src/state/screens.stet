// Which part of the page is showing.
import ../rules/suspicion { Finding }
import ./store

pub table Screen | label: Str {
  setup          | "Quiz"
  questions      | "Questions"
}

var chosen = Screen.questions
var chosen_question: Int? = none

pub live current: Screen = if store.sitting is none { :setup } else { @chosen }

// The question that's open, which is the head of the queue until another is chosen.
pub live open_finding: Finding? =
  store.findings.get(store.findings.find_where(finding => finding.at == @chosen_question) else 0)

task follow_saved_quiz {
  restart on store.original

  @chosen_question = none
}

pub fn open_question(at: Int) {
  @chosen_question = at
  show(:questions)
}

pub fn show(screen: Screen) {
  @chosen = screen
  Window.scroll_into_view("top")
}
