import ./helpers { mixed_key, problem_with, quiz_from }
import ./sheet { Problem }

test "a class that's added after the others were put in order goes last" {
  expect Pasted { class_order: ["May", "Gone", "June"] }.in_order(["July", "June", "May"])
    == ["May", "June", "July"]
}

test "a class keeps its place when sorting the sheet changes its first spelling" {
  expect Pasted { class_order: ["May", "June"] }.in_order(["may", "June"]) == ["may", "June"]
}

test "ditto marks never give one trainee another's answers, or hide a trainee" {
  text = each(
    "Name,Class,1,2\nAna,May,B,T\nBen,\",A,T\nCy,\",B,T",
    "Class,Name,1,2\nMay,Ana,B,T\n\",Ben,A,T\n\",Cy,B,T",
    "Name,1,2,Notes\nAna,B,T,Late\nBen,A,T,\"\nCy,B,T,\"",
  )
  expect problem_with(
    mixed_key,
    text.replace(",", each(",", "\t")).replace("\n", each("\n", "\r\n", "\r")),
  ) == "Row 3: a ditto mark runs it into a later row. Write the cell out in full."
}

test "stray quotes that join rows are refused, whatever is beside them" {
  expect problem_with(mixed_key, "Name,Class,1,2\nAna,May,B,T\nBen,\" ,A,T\nCy,\",B,T")
    == "Row 3: a ditto mark runs it into a later row. Write the cell out in full."
  expect problem_with(mixed_key, "Name,1,2,Notes\nAna,B,T,\"Late\nBen,A,T,\nCy,B,T,Boots 11\"")
    == "Row 2: a quote runs it into a later row. Put each cell on one line."
}

test "no two stray quotes, wherever they are, lose a trainee or move an answer" {
  sound = "Name,Class,1,2,Notes\nAna,May,B,T,Late\nBen,May,A,F,\nCy,June,B,-,Ill"
    .replace(",", each(",", "\t"))
    .replace("\n", each("\n", "\r\n", "\r"))
  answers = quiz_from(mixed_key, sound).trainees.map(one => one.answers)
  for second in 0..=sound.size {
    for first in 0..=second {
      text = [sound[..first], sound[first..second], sound[second..]].join("\"")
      quiz = quiz_from(mixed_key, text) catch _ { continue }
      expect quiz.trainees.map(one => one.answers) == answers
    }
  }
}

test "a quoted cell may have several lines" {
  expect quiz_from(mixed_key, "Name,Notes,1,2\nAna,\"Late,\nand left early\n\",B,T").trainees[0]
      .answer(0)
    == "B"
}

test "a fire class that's given by its wording isn't marked as the choice with that letter" {
  pasted = Pasted {
    key_text: "Question,Answer,Topic,Must know,A,B\n1,E,Fire,yes,B,E",
    answers_text: "Name,1\nAna,E\nBen,B",
  }

  expect pasted.read_quiz() fails Problem {
    message: "Row 2: in Q1, the wording “B” is another choice's letter. Reword it in both sheets, such as “Class B”.",
  }
}

test "a pasted cell that opens with a quoted phrase keeps its quotes" {
  quiz = Pasted {
    key_text: "Question\tAnswer\tTopic\tMust know\tWording\n1\tA\tSigns\tyes\t\"Stop\" means what?",
    answers_text: "Name\t1\n\"Bluey\" Smith\tA",
  }.read_quiz()

  expect quiz.questions[0].wording == `"Stop" means what?`
  expect quiz.trainees[0].name == `"Bluey" Smith`
  expect mark(quiz, Map(), quiz.trainees[0]).result == :passed
}
