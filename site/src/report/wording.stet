// Marks in words, for the page and its downloads.
import ../rules/marking { Marks }
import ../rules/recount { reassessment }
import ../rules/share { Share }

pub fn percent(marks: Marks) -> Int { Share { part: marks.right, whole: marks.counted }.percent() }

pub fn score(marks: Marks) -> Text { "{marks.right} of {marks.counted}" }

// All that stands between someone and a pass.
pub fn reasons(marks: Marks) -> Text {
  var found = List<Text>()
  if marks.counted == 0 { found.push("No questions are left") }
  if marks.is_below_mark { found.push("Under the pass mark") }
  if not marks.missed.is_empty() { found.push("Missed {marks.missed.join(", ")}") }
  if not marks.untested.is_empty() { found.push("{marks.untested.join(", ")} untested") }
  found.join("; ")
}

// What someone has to sit again, which is nothing if they've passed.
pub fn to_sit(marks: Marks) -> Text {
  match reassessment(marks) {
    :topics(topics) => topics.join(", ")
    :whole_quiz if marks.untested.is_empty() => "The whole quiz"
    :whole_quiz => "The whole quiz, plus {marks.untested.join(", ")}"
  }
}
