import ./row { Problem }

test "a class that's added after the others were put in order goes last" {
  expect Pasted { class_order: ["May", "Gone", "June"] }.in_order(["July", "June", "May"])
    == ["May", "June", "July"]
}

test "a class keeps its place when sorting the sheet changes its first spelling" {
  expect Pasted { class_order: ["May", "June"] }.in_order(["may", "June"]) == ["may", "June"]
}

test "a fire class that's given by its wording isn't marked as the choice with that letter" {
  pasted = Pasted {
    key_text: "Question,Answer,Topic,Must know,A,B\n1,E,Fire,yes,B,E",
    answers_text: "Name,1\nAna,E\nBen,B",
  }

  expect pasted.read_quiz() fails Problem {
    message: "Row 2: in Q1, the wording “B” is another choice's letter. Reword it in both sheets, such as “Class B”.",
  }
}
