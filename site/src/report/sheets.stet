// The reports as CSV, for a spreadsheet.
import csv
import ../rules/quiz { Quiz }
import ../rules/record { Record }
import ../rules/standing { Progress }
import ../state/review { Decision }
import ./lines { result_line }

const result_headings: List<Text> = [
  "Name", "Class", "Original score", "Original result", "Score", "Percent", "Result", "Change",
  "Why not a pass", "Reassess on", "Standing",
]

pub fn results_sheet(people: [Progress]) -> Text {
  sheet(result_headings, people.map(result_cells))
}

fn result_cells(one: Progress) -> List<Text> {
  line = result_line(one)
  [
    line.name, line.class, line.first_score, line.first_result.label, line.score, "{line.percent}",
    line.result.label, line.change, line.reasons, line.to_sit, line.standing.label,
  ]
}

pub fn verdicts_sheet(quiz: Quiz, decisions: Map<Text, Decision>) -> Text {
  var rows = List<List<Text>>()
  for question in quiz.questions {
    Decision { verdict, reason } = decisions.get(question.id) else continue
    rows.push([
      question.id,
      question.topic,
      question.wording,
      question.keyed,
      verdict.label(question),
      reason,
    ])
  }

  sheet(["Question", "Topic", "Wording", "Original key", "Verdict", "Reason"], rows)
}

data Spelling { name: Text, class: Text }

pub fn records_sheet(quiz: Quiz, records: [Record]) -> Text {
  // A name may have been respelled since, and this has to match the other sheets.
  spellings =
    Map.of(quiz.trainees, one => (one.person(), Spelling { name: one.name, class: one.class }))
  var rows = List<List<Text>>()
  for record in records {
    spelled = spellings.get(record.person())
      else Spelling { name: record.name, class: record.class }
    rows.push([
      spelled.name,
      spelled.class,
      record.assessment.subject().label(),
      record.assessment.outcome(),
      "{record.date}",
      record.assessor,
      record.note,
    ])
  }

  sheet(["Name", "Class", "Assessed on", "Outcome", "Date", "Assessor", "Note"], rows)
}

fn sheet(headings: [Text], rows: [List<Text>]) -> Text {
  var writer = csv.Writer.for_people(',')
  writer.write_row(headings)
  for row in rows { writer.write_row(row) }

  // Without the byte-order mark, Excel garbles names that have accents.
  "\u{feff}{writer.take_text()}"
}
