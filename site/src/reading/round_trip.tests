// Draws a quiz, writes its sheets in one of the many ways that a trainer might, and reads them
// back. This covers what the claims take on trust: the cells, the headings and the spellings.
import random { Rng }
import ../rules/quiz { Option, Question, Quiz, Trainee }
import ./pasted { Pasted }

const topics: List<Text> = ["Gas", "Gas tests", "Signs; lights", "Égress"]
const classes: List<Text> = ["May", "June 2", "June 20"]
const names: List<Text> = ["Roe, Ana", "Ben \"Digger\" Li", "Zoë", "Trainee"]
const wordings: List<Text> = ["", "Alarm, 6\" away?", "Stop;\nthen what?"]
const option_wordings: List<Text> = ["Stay", "Stay, then leave", "No", "1", "\"Run\""]
const letters: List<Text> = ["A", "B", "C", "D", "E", "F", "G", "H"]

// A heading, and the cells under it.
type Column = List<Text>

fn pick(edit rng: Rng, among: [Text]) -> Text { among[rng.below(among.size)] }

fn drawn_options(edit rng: Rng) -> List<Option> {
  var left = copy option_wordings, options = List<Option>()
  if rng.below(2) == 0 { return options }
  rng.shuffle(edit left)
  for choice in letters {
    if rng.below(2) == 0 and left.pop() is some(wording) {
      options.push(Option { choice, wording })
    }
  }

  options
}

// An unworded question's answers are all of one kind, which is that of its key.
const kinds: List<List<Text>> = [["A", "B", "Z"], ["0", "9"], ["T", "F"], ["Y", "N"]]

fn drawn_choice(edit rng: Rng, options: [Option], keyed: Text? = none) -> Text {
  if options.is_empty() {
    fitting = kinds.filter(kind => keyed is none or kind.any(choice => keyed == choice))
    return pick(edit rng, fitting.flat_map(kind => kind))
  }

  options[rng.below(options.size)].choice
}

fn options_of(question: Question) -> List<Option> {
  if question.choices is :worded(options) { options } else { [] }
}

// What's seen for an unworded question is left empty, since the answers decide that.
fn drawn_quiz(edit rng: Rng) -> Quiz {
  var numbers: List<Int> = [1, 2, 3, 10, 11, 21]
  rng.shuffle(edit numbers)
  var quiz = Quiz { questions: [], must_know: [], trainees: [], classes: [], pass_mark: 80 }
  for number in numbers[..1 + rng.below(numbers.size)] {
    options = drawn_options(edit rng)
    topic = pick(edit rng, topics)
    keyed = drawn_choice(edit rng, options)
    quiz.questions.push(Question {
      id: "Q{number}",
      topic,
      keyed,
      wording: pick(edit rng, wordings),
      choices: if options.is_empty() { :unworded([], []) } else { :worded(options) },
    })
  }

  for seat in 0..1 + rng.below(5) {
    var one = Trainee {
      name: "{pick(edit rng, names)} {seat}",
      class: pick(edit rng, classes),
      answers: [],
    }

    for question in quiz.questions {
      one.answers.push(
        if rng.below(5) == 0 {
          none
        } else {
          drawn_choice(edit rng, options_of(question), keyed: question.keyed)
        }
      )
    }

    if not quiz.classes.has(one.class) { quiz.classes.push(one.class) }
    quiz.trainees.push(one)
  }

  quiz
}

fn spelled_id(edit rng: Rng, id: Str) -> Text {
  id.replace("Q", pick(edit rng, ["Q", "", "q0", "Question "]))
}

// A name keeps its first spelling, so only the later ones vary.
fn spelled_name(edit rng: Rng, name: Text, column: Column) -> Text {
  if not column.has(name) { return name }
  gap = pick(edit rng, [" ", "  ", "\u{a0}", "-", " - ", "\u{2011}", "–"])
  unseen = pick(edit rng, ["", "\u{200b}", "\u{ad}", "\u{200e}"])
  spelled = name.replace(" ", gap).replace("a", "a{unseen}")
  pick(edit rng, [name, spelled, spelled.upper_ascii(), spelled.replace("É", "e\u{301}")])
}

fn spelled_choice(edit rng: Rng, answer: Text?, question: Question) -> Text {
  choice = answer else return pick(edit rng, ["", "-", "–", "—"])
  words: List<Text> = ["True", "False", "Yes", "No"]
  in_full = options_of(question).first_where(option => option.choice == choice)?.wording
    else words.first_where(word => word.starts_with(choice))
    else choice
  pick(edit rng, [choice, choice.lower_ascii(), in_full, in_full.upper_ascii()])
}

// `flags` says which rows get a yes.
fn key_columns(edit rng: Rng, questions: [Question], flags: [Bool]) -> List<Column> {
  var ids: Column = [pick(edit rng, ["Question", "#", "Number", "ID", "q"])]
  var keys: Column = [pick(edit rng, ["Answer", "key", "Correct", "correct_answer"])]
  var yeses: Column = [pick(edit rng, ["Must know", "Must-know?", "CRITICAL"])]
  var subjects: Column = ["Topic"]
  for at, question in questions {
    ids.push(spelled_id(edit rng, question.id))
    keys.push(spelled_choice(edit rng, question.keyed, question))
    subjects.push(spelled_name(edit rng, question.topic, subjects))
    yeses.push(
      pick(
        edit rng,
        if flags[at] { ["Yes", "y", "TRUE", "1", "x"] } else { ["No", "n", "FALSE", "0", ""] },
      )
    )
  }

  var columns: List<Column> = [ids, keys, yeses, subjects]
  columns.push(
    [pick(edit rng, ["Wording", "Text", "Question text"])] + questions.map(one => one.wording)
  )
  for letter in letters {
    cells: Column = questions.map(one => {
      options_of(one).first_where(option => option.choice == letter)?.wording
        else pick(edit rng, ["", "", "-", "–", "—", "N/A", "n/a", "N/a"])
    })

    columns.push([pick(edit rng, [letter, "Option {letter}"])] + cells)
  }

  columns
}

fn answer_columns(edit rng: Rng, quiz: Quiz) -> List<Column> {
  var intakes: Column = [pick(edit rng, ["Class", "intake", "Group", "Session", "Date"])]
  for one in quiz.trainees { intakes.push(spelled_name(edit rng, one.class, intakes)) }

  var columns: List<Column> = [intakes]
  columns.push(
    [pick(edit rng, ["Name", "Trainee", "Full name"])] + quiz.trainees.map(one => one.name)
  )
  columns.push([Text("Q100")] + quiz.trainees.map(_ => Text("A")))
  for at, question in quiz.questions {
    var column: Column = [spelled_id(edit rng, question.id)]
    for one in quiz.trainees {
      column.push(spelled_choice(edit rng, one.answers[at], question))
    }

    columns.push(column)
  }

  columns
}

fn written(edit rng: Rng, take columns: List<Column>, repeats_headings: Bool = false) -> Text {
  if rng.below(2) == 0 { columns.push(List.filled(columns[0].size, Text(""))) }
  rng.shuffle(edit columns)
  separator = pick(edit rng, [",", "\t", ";"])
  padding = pick(edit rng, ["", " ", "\u{a0}"])
  var lines = List<Text>()
  for row in 0..columns[0].size {
    cells = columns.map(column => {
      cell = column[row]
      needs_quotes = cell.contains(separator) or cell.has('"') or cell.has('\n')
      if needs_quotes { "\"{cell.replace("\"", "\"\"")}\"" } else { "{padding}{cell}{padding}" }
    })

    lines.push(cells.join(separator))
    if rng.below(6) == 0 {
      lines.push(separator.repeat(rng.below(2) * (columns.size - 1)))
    }

    if repeats_headings and rng.below(6) == 0 { lines.push(lines[0]) }
  }

  pick(edit rng, ["", "\u{feff}"]) + lines.join(pick(edit rng, ["\n", "\r\n", "\r"]))
}

test "a quiz reads back the same, however its sheets are written" (seed: u32) {
  var rng = random.new(seed)
  drawn = drawn_quiz(edit rng)
  flags = drawn.questions.map(_ => rng.below(3) == 0)
  key_text = written(edit rng, key_columns(edit rng, drawn.questions, flags))
  answers_text = written(edit rng, answer_columns(edit rng, drawn), repeats_headings: true)
  quiz = Pasted { key_text, answers_text }.read_quiz()

  expect quiz.trainees == drawn.trainees and quiz.classes == drawn.classes
  expect quiz.questions.size == drawn.questions.size
  var must_know = List<Text>()
  for at, question in drawn.questions {
    if flags[at] and not must_know.has(question.topic) { must_know.push(question.topic) }
    used = kinds
      .flat_map(kind => kind)
      .sorted()
      .filter(
        choice => choice == question.keyed or drawn.trainees.any(one => one.chose(at, choice))
      )
    found = quiz.questions[at]
    if question.choices is :worded(_) {
      expect found == question
    } else {
      expect Question { ..found, choices: question.choices } == question
      expect found.choices is :unworded(seen, _) and seen == used
    }
  }

  expect quiz.must_know == must_know
}

test "a key whose wordings are letters is refused just if one is another choice's letter" (
  seed: u32,
  is_in_words: Bool,
) {
  var rng = random.new(seed), fire_classes = copy letters
  rng.shuffle(edit fire_classes)
  size = 2 + rng.below(3)
  is_doubtful = letters[..size].any(letter => {
    fire_classes[..size].find(letter) is some(at) and letters[at] != letter
  })

  written_classes = fire_classes[..size].map(class => pick(edit rng, [class, class.lower_ascii()]))
  key_text = "Question,Answer,Topic,Must know,A,B,C,D\n"
    + "1,{if is_in_words { fire_classes[0] } else { "A" }},Fire,yes,{written_classes.join(",")}"
    + ",".repeat(4 - size)
    + "\n2,A,Gas,yes,Leave,Stay,,"
  var answers_text = "Name,1,2", meant = List<Text?>()
  for seat in 0..1 + rng.below(4) {
    at = rng.below(size)
    meant.push(letters[at])
    cells = if is_in_words { "{fire_classes[at]},Leave" } else { "{letters[at]},A" }
    answers_text.add("\nAna {seat},{pick(edit rng, [cells, cells.lower_ascii()])}")
  }

  quiz = Pasted { key_text, answers_text }.read_quiz() catch _ {
    expect is_doubtful
    return
  }

  expect not is_doubtful and quiz.questions[0].keyed == "A"
  expect quiz.trainees.map(one => one.answer(0)) == meant
}
