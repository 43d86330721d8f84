import csv
import ./helpers { key_headings, mixed_key, problem_with, quiz_from }

const examples: List<(Sign, Text)> = [
  (:dittos, `Ben|" / Cy|"|B`),
  (:phrase, `"Ben|Ma"y|A|B`),
  (:whole_rows, `Ben|"May|A / Cy|June"|B`),
]

test "each guess catches a slip that the others and the count of cells would miss" {
  (sign, rows) = examples[each(0..examples.size)]
  text = "Name|Class|1 / {rows}".replace("|", "\t").replace(" / ", "\n")
  expect problem_with("{key_headings}\n1,A,Gas,yes", text) == "Row 2: {sign.reason}"

  repaired = csv.repair(text, '\t', csv.Leniency { quotes: :allow_stray })
  var reader = csv.reader(repaired, '\t'), signs = List<Sign>()
  while reader.next() {
    expect reader.row.size == 3
    for at, cell in reader.row {
      if is_between_dittos(cell, '\t') { signs.push(:dittos) }
      if is_joined_by_phrase(cell, text) { signs.push(:phrase) }
      if holds_rows(cell, '\t', at, 2 - at) { signs.push(:whole_rows) }
    }
  }

  expect signs == [sign]
}

test "ditto marks never give one trainee another's answers, or hide a trainee" {
  text = each(
    "Name,Class,1,2\nAna,May,B,T\nBen,\",A,T\nCy,\",B,T",
    "Class,Name,1,2\nMay,Ana,B,T\n\",Ben,A,T\n\",Cy,B,T",
    "Name,1,2,Notes\nAna,B,T,Late\nBen,A,T,\"\nCy,B,T,\"",
  )
  expect problem_with(
    mixed_key,
    text.replace(",", each(",", "\t")).replace("\n", each("\n", "\r\n", "\r")),
  ) == "Row 3: a ditto mark runs it into a later row. Write the cell out in full."
}

test "stray quotes that join rows are refused, whatever is beside them" {
  expect problem_with(mixed_key, "Name,Class,1,2\nAna,May,B,T\nBen,\" ,A,T\nCy,\",B,T")
    == "Row 3: a ditto mark runs it into a later row. Write the cell out in full."
  expect problem_with(mixed_key, "Name,1,2,Notes\nAna,B,T,\"Late\nBen,A,T,\nCy,B,T,Boots 11\"")
    == "Row 2: a quote runs it into a later row. Put each cell on one line."
}

test "no two stray quotes, wherever they are, lose a trainee or move an answer" {
  sound = "Name,Class,1,2,Notes\nAna,May,B,T,Late\nBen,May,A,F,\nCy,June,B,-,Ill"
    .replace(",", each(",", "\t"))
    .replace("\n", each("\n", "\r\n", "\r"))
  answers = quiz_from(mixed_key, sound).trainees.map(one => one.answers)
  for second in 0..=sound.size {
    for first in 0..=second {
      text = [sound[..first], sound[first..second], sound[second..]].join("\"")
      quiz = quiz_from(mixed_key, text) catch _ { continue }
      expect quiz.trainees.map(one => one.answers) == answers
    }
  }
}
