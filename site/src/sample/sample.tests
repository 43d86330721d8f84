import ../rules/suspicion { examine }

test "just the four planted faults are found, with the must-know ones first" {
  quiz = ironbark.read_quiz()
  suspects = examine(quiz).filter(finding => finding.is_suspect())
  expect suspects.map(finding => quiz.questions[finding.at].id) == ["Q5", "Q12", "Q7", "Q16"]
}
