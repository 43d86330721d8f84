import ./helpers { key_headings, problem_with, uneven }

const first_line = "{key_headings}\n"

test "a key is read from a spreadsheet's cells, with its columns in any order" {
  found = read_key(
    "topic\tMust-know?\t#\tKey\tText\tA\tOption B\r\nGas\tY\t1\tb\tAlarm, 6\" away?\tStay\tLeave\r\n"
  )
  options: List<Option> = [
    Option { choice: "A", wording: "Stay" },
    Option { choice: "B", wording: "Leave" },
  ]
  wording = "Alarm, 6\" away?"
  expect found.questions
    == [KeyQuestion { id: "Q1", topic: "Gas", keyed: "B", wording, options, keyed_kinds: [] }]
  expect found.must_know == ["Gas"]
}

test "one yes makes the whole topic must-know, however its other rows spell it" {
  found = read_key(first_line + "1,A,Gas tests,no\n2,A, gas  TESTS ,yes\n3,A,Signs,")
  expect found.questions.map(question => question.topic) == ["Gas tests", "Gas tests", "Signs"]
  expect found.must_know == ["Gas tests"]
}

test "a hyphen or an invisible character doesn't take a question out of its topic" {
  spelling = each("Self rescuer", "Self\u{2011}rescuer", "Self-rescuer\u{200b}")
  found = read_key(first_line + "1,A,Self-rescuer,yes\n2,A,{spelling},")
  expect found.questions[1].topic == "Self-rescuer"
}

test "a ditto mark isn't taken for a new topic" {
  expect problem_with(first_line + "1,A,Gas,yes\n2,A," + each(`",",`, `"""",`, "”,"))
    == "Row 3: Q2 has a ditto mark for its topic. Write it out in full."
  expect problem_with(first_line + "1,A,Gas,yes\n2,A," + `","`) == uneven(3, 3, 4)
}

test "a key is refused whichever ditto marks stand for its topic" {
  ditto = each(`"`, `""""`, `" `, "''", "“", "”", "’’", "„", "\u{2033}", "\u{3003}", `-"-`, "Ditto")
  row = "2,A,{ditto},{each(ditto, "")}\n"
  text = first_line + "1,A,Gas,yes\n" + row + each("", row.replace("2", "3"))
  expect read_key(text.replace(",", each(",", "\t", ";"))) fails _
}

test "each mistake in a key is explained, with its row" {
  expect problem_with(first_line) == "This needs a row of headings, with rows under it."
  expect problem_with("Question,Answer,Topic,Must no\n1,A,Gas,yes")
    == "The first row needs a heading “Must know”."
  expect problem_with(first_line + "1,A,Gas,yes\n\nQ1,B,Gas,yes") == "Row 4: Q1 is listed twice."
  expect problem_with(first_line + ",A,Gas,yes") == "Row 2: the question has no number."
  expect problem_with(first_line + "1,A,,yes") == "Row 2: Q1 has no topic."
  expect problem_with(first_line + "1,A,Gas,maybe")
    == "Row 2: “Must know” has to be yes, no or blank."
  expect problem_with(first_line + "1,,Gas,yes")
    == "Row 2: the answer to Q1 has to be one of its choices, such as A."
  expect problem_with(first_line + "1,A,Gas,no,yes") == uneven(2, 5, 4)
  expect problem_with(first_line.replace("\n", ",\n") + "1,A,Gas,no,yes")
    == "Row 2: it has more cells than there are headings."
  expect problem_with(first_line + "1,A,\"Gas,yes") == "Line 2 can't be read: a quote isn't closed."
}

test "a column called Question is the wording if another has the numbers" {
  question = read_key("Number,Question,Answer,Topic,Must know\n1,Why?,A,Gas,yes").questions[0]
  expect question.id == "Q1" and question.wording == "Why?"
  expect read_key(first_line + "1,A,Gas,yes").questions[0].wording == ""
}

test "a second column of answers, topics or must-knows isn't passed over" {
  expect problem_with("Question,Answer,Topic,Must know,Critical\n1,A,Gas,,yes")
    == "There's more than one column for “Must know”: Must know, Critical"
  expect problem_with("Question,Answer,Correct answer,Topic,Must know\n1,A,B,Gas,yes")
    == "There's more than one column for “Answer”: Answer, Correct answer"
  expect problem_with("Question,Answer,Topic,topic,Must know\n1,A,Air,Gas,yes")
    == "There's more than one column for “Topic”: Topic, topic"
}

test "a missing comma doesn't switch off must-know" {
  expect problem_with(first_line + "1,A,Gas yes\n2,A,PPE,no") == uneven(2, 3, 4)
}

fn problem_with_choices(row: Str) -> Text {
  problem_with("Question,Answer,Topic,Must know,A,B\n{row}")
}

test "a key is refused if one choice's wording is another's letter" {
  expect problem_with_choices("1,B,Fire,yes,B,E")
    == "Row 2: in Q1, the wording “B” is another choice's letter. "
      + "Reword it in both sheets, such as “Class B”."
  expect problem_with_choices(each("1,A,Fire,yes,Class B,Class E", "1,B,Fire,yes,A,B")) == "none"
}

fn problem_with_numbers(first: Str, second: Str, columns: Str = "#,Question") -> Text {
  problem_with("{columns},Answer,Topic,Must know\n1,{first},A,PPE,no\n2,{second},B,Gas,yes")
}

test "a key is refused if two of its columns number a question differently" {
  columns = each("#,Question", "Number,Question", "Q,Question", "#,Id", "Question,Question")
  expect problem_with_numbers("Q2", "Q1", columns: columns)
    == "Row 2: it's numbered both Q1 and Q2. Make them agree, or remove one of those columns."
  expect problem_with_numbers("Why?", "3", columns: columns).starts_with("Row 3: it's numbered")
  expect problem_with_numbers(each("Q1", "question 01", ""), "Q2", columns: columns) == "none"
  expect problem_with_numbers("Why?", "3 points of contact?", columns: columns) == "none"
}

test "a key with two mistakes is refused for a row's count of cells, before any cell or heading" {
  expect problem_with(first_line + "1,A,,yes\n2,A,PPE") == uneven(3, 3, 4)
  expect problem_with(first_line + "1,A,,yes\n2,A,PPE,") == "Row 2: Q1 has no topic."
  expect problem_with("Question,Answer,Topic,Must no\n1,A,Gas") == uneven(2, 3, 4)
}

// Each row mends the first mistake of the one before.
test "a row of the key with several mistakes is refused for the first that's looked for" {
  start = "#,Id,Answer,Topic,Must know,A,B\n1,1,A,Gas,yes,,\n"
  for (row, problem) in [
    ("1,2,Z,,maybe,B,E", "it's numbered both Q1 and Q2."),
    (",,Z,,maybe,B,E", "the question has no number."),
    ("1,1,Z,,maybe,B,E", "Q1 is listed twice."),
    ("2,2,Z,,maybe,B,E", "Q2 has no topic."),
    ("2,2,Z,ditto,maybe,B,E", "Q2 has a ditto mark for its topic."),
    ("2,2,Z,Fire,maybe,B,E", "“Must know” has to be yes, no or blank."),
    ("2,2,Z,Fire,yes,B,E", "in Q2, the wording “B” is another choice's letter."),
    ("2,2,Z,Fire,yes,Class B,Class E", "the answer to Q2 has to be one of its choices"),
  ] {
    expect problem_with(start + row).starts_with("Row 3: {problem}")
  }
}
