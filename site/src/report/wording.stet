// Marks in words, for the page and its downloads.
import ../rules/marking { Marks }
import ../rules/share { Share }
import ../rules/standing { Owed }

pub fn percent(marks: Marks) -> Int { Share { part: marks.right, whole: marks.counted }.percent() }

pub fn score(marks: Marks) -> Text { "{marks.right} of {marks.counted}" }

// All that stands between someone and a pass.
pub fn reasons(marks: Marks) -> Text {
  var found = List<Text>()
  if marks.counted == 0 { found.push("No questions are left") }
  if marks.is_below_mark { found.push("Under the pass mark") }
  if not marks.missed.is_empty() { found.push("Missed {marks.missed.join(", ")}") }
  if not marks.untested.is_empty() { found.push("{marks.untested.join(", ")} untested") }
  found.join("; ")
}

// The same for the list to reassess, where someone may owe a topic because of a record alone.
pub fn why_due(marks: Marks, owed: Owed) -> Text {
  others =
    owed.topics.filter(topic => not marks.missed.has(topic) and not marks.untested.has(topic))
  var found = List<Text>()
  if marks.result != :passed { found.push(reasons(marks)) }
  if not others.is_empty() { found.push("Not yet competent on {others.join(", ")}") }
  found.join("; ")
}

// What someone still has to sit, which is nothing unless they're due.
pub fn to_sit(owed: Owed) -> Text {
  topics = owed.topics.join(", ")
  if not owed.whole_quiz { return topics }
  if owed.topics.is_empty() { "The whole quiz" } else { "The whole quiz, plus {topics}" }
}
