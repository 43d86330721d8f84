import ../rules/marking { mark }
import ./answer_key { read_key }
import ./helpers { mixed_key, quiz_from }
import ./pasted { Pasted }
import ./sheet { read_sheet }

const sound = "Name\tNotes\tQ1\nAna Roe\tWas late\tA\nBen\t\tB"

fn cells_in(text: Str) -> List<List<Text>> {
  sheet = read_sheet(text)

  // A quote that's left open in the headings hides the separator. Neither sheet can have just one
  // column, so that's refused once its headings are looked for.
  if sheet.headings.size == 1 { fail Problem { message: "It has one column." } }
  [sheet.headings] + sheet.rows.map(row => row.cells)
}

fn is_edge(at: Int) -> Bool { sound.bytes.get(at) is none | some('\t' | '\n') }

test "two quotes in a pasted sheet are read as written, unless they'd join cells or one is left open" {
  for second in 0..=sound.size {
    for first in 0..=second {
      // Quotes around whole cells are the usual kind.
      if is_edge(first - 1) and is_edge(second) { continue }
      phrase = sound[first..second]
      text = [sound[..first], phrase, sound[second..]].join("\"")
      joins_cells = is_edge(first - 1) and (phrase.has('\t') or phrase.has('\n'))
      is_left_open = first < second and is_edge(second - 1)
      if joins_cells or is_left_open {
        expect cells_in(text) fails _
      } else {
        expect cells_in(text)
          == text.lines().map(line => line.split('\t').list().map(it => Text(it)))
      }
    }
  }
}

test "a cell that's quoted in full may still open with a quote and hold a tab" {
  expect cells_in("Name\tNotes\nAna\t\"\"\"Stop\"\"\tgo\"")[1] == ["Ana", "\"Stop\"\tgo"]
}

test "between commas or semicolons, text after a closing quote is still refused" {
  expect read_sheet("Name,1\n\"Bluey\" Smith,A".replace(",", each(",", ";"))) fails _
}

test "a quoted cell may have several lines" {
  expect quiz_from(mixed_key, "Name,Notes,1,2\nAna,\"Late,\nand left early\n\",B,T").trainees[0]
      .answer(0)
    == "B"
}

test "a pasted cell that opens with a quoted phrase keeps its quotes" {
  quiz = Pasted {
    key_text: "Question\tAnswer\tTopic\tMust know\tWording\n1\tA\tSigns\tyes\t\"Stop\" means what?",
    answers_text: "Name\t1\n\"Bluey\" Smith\tA",
  }.read_quiz()

  expect quiz.questions[0].wording == `"Stop" means what?`
  expect quiz.trainees[0].name == `"Bluey" Smith`
  expect mark(quiz, Map(), quiz.trainees[0]).result == :passed
}

test "a semicolon in each row isn't the separator unless it splits the headings" {
  row = ",\"Stop;\nthen what?\",A,Signs; lights,yes\n"
  found = read_key("Question,Wording,Answer,Topic,Must know\n1{row}2{row}")
  expect found.must_know == ["Signs; lights"] and found.questions.size == 2
}
