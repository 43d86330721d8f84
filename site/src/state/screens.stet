// Which part of the page is showing.
import ./store

pub table Screen | label: Str {
  setup          | "Quiz"
  questions      | "Questions"
}

var chosen = Screen.questions

pub live current: Screen = if store.sitting is none { :setup } else { @chosen }

pub fn show(screen: Screen) {
  @chosen = screen
  Window.scroll_into_view("top")
}
