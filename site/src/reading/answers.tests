import ./answer_key { read_key }
import ./helpers { key_headings, mixed_key, problem_with, quiz_from }

test "answers are matched to questions by heading, and to choices by letter or wording" {
  quiz = quiz_from(
    mixed_key,
    "Q2;Name;Question 1;Class\nfalse;Roe, Ana;b;May\nT;Ben;stay;June\n-;Cy;;may",
  )
  expect quiz.trainees.map(one => one.name) == ["Roe, Ana", "Ben", "Cy"]
  expect quiz.trainees.map(one => one.answers.map(answer => answer else "_").join(""))
    == ["BF", "AT", "__"]
  expect quiz.trainees.map(one => one.class) == ["May", "June", "May"]
  expect quiz.classes == ["May", "June"]
  expect quiz.questions[1].choices == :unworded(["F", "T"], [:true_false])
}

test "without a class column there's one class" {
  expect quiz_from(mixed_key, "Name,1,2\nAna,A,T").classes == ["Everyone"]
}

test "columns that the key doesn't have are reported" {
  answers = read_answers("Name,Score,1,2,Q3\nAna,1,A,T,C", read_key(mixed_key).questions)
  expect answers.ignored == ["Score", "Q3"]
}

test "each mistake in the answers is explained" {
  expect problem_with(mixed_key, "Ana,A,T\nBen,B,F") == "The first row needs a heading “Name”."
  expect problem_with(mixed_key, "Name,1\nAna,A")
    == "The key has Q2, but there's no column for it here."
  expect problem_with(mixed_key, "Name,1,Q1,2\nAna,A,B,T") == "There's more than one column for Q1."
  expect problem_with(mixed_key, "Name,1,2\n,A,T") == "Row 2: the name is missing."
  expect problem_with(mixed_key, "Name,Class,1,2\nAna,,A,T") == "Row 2: Ana has no class."
  expect problem_with(mixed_key, "Name,1,2\nAna,A")
    == "Row 2: Ana has 2 cells, but needs 3, counting blank ones."
  expect problem_with(mixed_key, "Name,1,2\nAna,C,T")
    .starts_with("Row 2: “C” isn't a choice for Q1.")
  expect problem_with(mixed_key, "Name,1,2\nAna,A,T\nana,B,T")
    .starts_with("Row 3: ana is in this class twice.")
}

const pieces: List<Text> = ["\n", ",", ",", "\t", "\"", "A", "T", "-", "é", " ", "\r", "Ana"]

test "jumbled answers are refused, or give everyone an answer to each question" (picks: List<u8>) {
  text = "Name,1,2\n" + picks.map(pick => pieces[Int(pick) % pieces.size]).join("")
  quiz = quiz_from(mixed_key, text) catch _ { return }
  expect not quiz.trainees.is_empty() and quiz.trainees.all(one => one.answers.size == 2)
}

test "a second row of headings is never taken for a trainee" {
  expect quiz_from(mixed_key, "Name,1,2\nAna,A,T\nName,1,2\nBen,B,F").trainees.size == 2
  expect problem_with(mixed_key, "Name,1,2\nAna,A,T\n{each("Name", "Trainee")},2,1\nBen,F,B")
    == "Row 3: these headings differ from the first row's."
  expect problem_with(mixed_key, "Name,1,2\nName,1,2")
    == "There are headings here, but no trainees."
}

test "a row that has slipped to the right is refused, though a spreadsheet pads the headings" {
  expect problem_with(mixed_key, "Name\t1\t2\t\nAna\tB\tT\t\nBen\tB\tA\tT")
    == "Row 3: it has more cells than there are headings."
  expect problem_with(mixed_key, "Name\t1\t2\t\nAna\tB\tT\t") == "none"
}

test "a row with a cell too few or too many is refused, though every answer looks like a choice" {
  expect problem_with(mixed_key, "Name,1,2,Score\nAna,B,1")
    == "Row 2: Ana has 3 cells, but needs 4, counting blank ones."
  expect problem_with(mixed_key, "Name,1,2,Notes\nRoe, B,A,T,")
    .starts_with("Row 2: Roe has 5 cells")
  expect problem_with(mixed_key, "Name,1,2\nRoe, B,A,").starts_with("Row 2: Roe has 4 cells")
}

test "two classes may each bring headings that a spreadsheet has padded" {
  expect problem_with(mixed_key, "Name\t1\t2\t\nAna\tB\tT\t\nName\t1\t2\t\nBen\tA\tT\t") == "none"
}

test "a ditto mark isn't taken for a new class" {
  expect problem_with(mixed_key, "Name,Class,1,2\nAna,May,B,T\nBen,”,A,T")
    == "Row 3: Ben has a ditto mark for a class. Write it out in full."
}

// The choice that a cell is read as, or else why it's refused.
fn choice_among(wordings: Str, cell: Str) -> Text {
  key_text = "{key_headings},A,B\n1,A,Gas,yes,{wordings}"
  quiz = quiz_from(key_text, "Name,1\nAna,{cell}") catch problem { return problem.message }
  quiz.trainees[0].answer(0) else "blank"
}

test choice_among {
  "CO,Co", "CO" => "A"
  "CO,Co", "Co" => "B"
  "CO,Co", "co" => "Row 2: “co” could be more than one choice for Q1. Put its letter."
  "Go,Go", "Go" => "Row 2: “Go” could be more than one choice for Q1. Put its letter."
  "A,D", "B"    => "B"
  "C,D", "D"    => "B"
}

const gas_and_ppe = "{key_headings}\n1,A,Gas,yes\n2,A,PPE,no"

test "answers with two mistakes are refused for a cell beyond the headings, and then row by row" {
  expect problem_with(gas_and_ppe, "Name,1,2\nAna,A\nBen,A,A,B")
    == "Row 3: it has more cells than there are headings."
  expect problem_with(gas_and_ppe, "Name,1,2\nAna,A\nBen,A,A,")
    == "Row 2: Ana has 2 cells, but needs 3, counting blank ones."
  expect problem_with(gas_and_ppe, "Name,1,2\n" + each(",A\nBen,A,A", ",A,A\nBen,A"))
    == "Row 2: the name is missing."
}

// Each row mends the first mistake of the one before.
test "a row of answers with several mistakes is refused for the first that's looked for" {
  for (row, problem) in [
    ("Name,,??", "these headings differ from the first row's."),
    (",,??", "the name is missing."),
    ("Ana,,??", "Ana has no class."),
    ("Ana,ditto,??", "Ana has a ditto mark for a class."),
    ("Ana,May,??", "Ana is in this class twice."),
    ("Ben,May,??", "Ben has 3 cells, but needs 4"),
    ("Ben,May,1,??", "“??” isn't a choice for Q2."),
    ("Ben,May,1,A", "“1” doesn't fit Q1"),
  ] {
    expect problem_with(gas_and_ppe, "Name,Class,1,2\nAna,May,A,A\n{row}")
      .starts_with("Row 3: {problem}")
  }
}
