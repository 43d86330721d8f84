// A comma or a quote in the wrong place moves a key's cells under the wrong headings.
import ./answer_key { read_key }
import ./helpers { problem_with, results, uneven }

const headings = "Question,Answer,Topic,Must know,Wording,A,B,C,D"
const alarm_answers = "Name,1\nAna,False\nBen,True"

test "a key is refused if a wording has a comma and no quotes" {
  key_text = "{headings}\n1,B,Gas,yes,If your alarm sounds, keep working,True,False"
  expect problem_with(key_text + ",,") == uneven(2, 10, 9)
  expect problem_with(key_text) == uneven(2, 8, 9)
  expect problem_with(key_text + ",Only outside,Never") == uneven(2, 10, 9)
}

test "a wording in quotes may have a comma or a line break" {
  wording = "\"If your alarm sounds,{each(" ", "\n")}keep working\""
  expect results("{headings}\n1,B,Gas,yes,{wording},True,False,,", alarm_answers)
    == ["Ana Pass", "Ben Fail Gas"]
}

test "two ditto marks side by side don't switch off must-know" {
  key_text = """
    Question|Answer|Topic|Must know|Source
    1|A|Gas|yes|Site rules
    2|A|Isolation|"|"
    """
  expect problem_with(key_text.replace("|", each("\t", ","))) == uneven(3, 4, 5)
}

test "two ditto marks side by side don't hide a question's choices" {
  key_text = """
    Question|Answer|Topic|Must know|Wording|A|B
    1|A|Signs|no|Red means stop?|True|False
    2|B|Gas|yes|Reset a gas alarm?|"|"
    """
  expect problem_with(key_text.replace("|", each("\t", ","))) == uneven(3, 6, 7)
}

const open_quote = """
  Question|Answer|Topic|Must know|Wording|A|B|C
  1|B|Ground|yes|"Keep clear means how far?|6"|12"|18"
  """

test "a quote that's left open doesn't run on to an inch mark in its row" {
  expect problem_with(open_quote.replace("|", each("\t", ","))) == uneven(2, 7, 8)
}

test "a quote that's left open doesn't run on to an inch mark in the next row" {
  key_text = """
    Question|Answer|Topic|Must know|Wording|A|B|C
    1|A|Signs|no|"Stop means what?|Halt|Go|Wait
    2|B|Ground|yes|Smallest gap?|6"|12"|18"
    3|A|Gas|yes|Alarm?|Leave|Stay|Wait
    """
  expect problem_with(key_text.replace("|", each("\t", ","))) == uneven(2, 7, 8)
}

test "inch marks are read as written once the quote is closed or taken out" {
  mended = open_quote.replace("\"Keep clear", each("\"Keep clear\"", "Keep clear"))
  expect results(mended.replace("|", "\t"), "Name\t1\nAna\t12\"\nBen\t18\"")
    == ["Ana Pass", "Ben Fail Ground"]
}

const short_key = "{headings}\n1,B,Gas,yes,Keep working?,True,False"

test "a row is refused if it leaves its blank cells off the end" {
  expect problem_with(short_key.replace(",", each(",", "\t"))) == uneven(2, 7, 9)
}

test "a key may end in blank cells, and then in empty lines" {
  key_text = short_key + ",," + each("", "\n", "\r\n", "\n\n \n,,\n")
  expect results(key_text.replace(",", each(",", "\t")), alarm_answers)
    == ["Ana Pass", "Ben Fail Gas"]
}

// It has blanks at the ends of rows, inch marks, and a column that isn't read.
const sound_rows: List<Text> = [
  "Q1|A|Signs|no|Rules|Stop means?|Halt|Go|Wait",
  "Q2|B|Ground|yes|Plan|Gap?|6\"|12\"|18\"",
  "Q3|B|Gas|yes||Reset it?|True|False|",
  "Q4|A|Isolation|yes|||||",
]

fn key_of(rows: [Text]) -> Text {
  "Question|Answer|Topic|Must know|Source|Wording|A|B|C\n{rows.join("\n")}"
}

// Each way to add a separator, lose one or add a quote, and to put ditto marks in two cells.
fn slips_in(row: Str) -> List<Text> {
  var slips = List<Text>()
  for at in 0..=row.size {
    slips.push("{row[..at]}\"{row[at..]}")

    // Before an inch mark, a separator also opens a quote. The last test has that case.
    if row.bytes.get(at) != '"' { slips.push("{row[..at]}|{row[at..]}") }
    if row.bytes.get(at) == '|' { slips.push("{row[..at]}{row[at + 1..]}") }
  }

  cells = row.split('|').list().map(cell => Text(cell))
  for at in 1..cells.size {
    slips.push((cells[..at - 1] + [Text("\"|\"")] + cells[at + 1..]).join("|"))
  }

  slips
}

// All that decides who passes. A quote that's read as part of its own cell does no harm here.
fn meaning_of(key_text: Str) -> List<Text> {
  found = read_key(key_text)
  found.questions.map(question => {
    choices = question.options.map(option => "{option.choice} {option.wording}").join(", ")
    is_must_know = found.must_know.has(question.topic)
    "{question.id} {question.keyed} {question.topic} {is_must_know} {choices}".replace("\"", "")
  })
}

test "any one slip in a key is refused, unless every question still means what it did" {
  separator = each(",", "\t", ";")
  meant = meaning_of(key_of(sound_rows).replace("|", separator))
  for at, row in sound_rows {
    for slipped in slips_in(row) {
      var rows = copy sound_rows
      rows[at] = slipped
      found = meaning_of(key_of(rows).replace("|", separator)) catch _ { continue }
      expect found == meant
    }
  }
}

test "a row that gains a cell and loses one can't be told from a cell that's properly quoted" {
  expect meaning_of("{headings}\n" + `1,B,Ground,yes,Gap?,6,",12",18",`)
    == ["Q1 B Ground true A 6, B ,12, C 18"]
}
