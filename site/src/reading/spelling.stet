// The different ways in which people write the same thing.
import unicode
import ../rules/names { fold_name }
import ../rules/quiz { AnswerKind, Option }

// "7", "q07" and "Question 7" are all Q7. Any other id is just put in capitals.
pub fn question_id(text: Str) -> Text {
  if question_number(text) is some(number) { "Q{number}" } else { unicode.upper(text) }
}

pub fn question_number(text: Str) -> Int? {
  id = unicode.upper(text)
  digits = id.strip_prefix("QUESTION") else id.strip_prefix("Q") else id
  digits.trim().parse_digits(10)
}

// Reads an answer. If the key words the question's `options`, it has to be one of those, by its
// letter or its wording. Otherwise it can be any letter or digit, or true, false, yes or no.
pub fn read_choice(text: Str, options: [Option]) -> Text? {
  spec capitals = unicode.upper(text)
  spec is_letter = any option in options { option.choice == capitals }
  claim if is_letter { result == capitals }

  // A wording is never read as a choice that doesn't have it, or as another than the one that has
  // it exactly.
  claim if not options.is_empty() and not is_letter and result is some(found) {
    (any option in options { option.choice == found and is_worded(option, text) })
      and every option in options { option.wording != text or option.choice == found }
  }

  claim if options.is_empty() and result is some(found) {
    found.size == 1
      and capitals.starts_with(found)
      and (capitals.size == 1 or capitals is "TRUE" | "FALSE" | "YES" | "NO")
  }

  choice = unicode.upper(text)
  if not options.is_empty() {
    if options.any(option => option.choice == choice) { return choice }
    [only] = worded_as(text, options) else return none
    return only.choice
  }

  if choice is "TRUE" | "FALSE" | "YES" | "NO" { return choice.first_bytes(1) }
  if choice.size == 1 and choice[0] is 'A'..='Z' | '0'..='9' { choice } else { none }
}

pub fn is_blank(cell: Str) -> Bool { cell is "" | "-" | "–" | "—" }

// The kinds that an answer to an unworded question could be of.
pub fn kinds_of(text: Str) -> List<AnswerKind> {
  claim result.is_empty() == (read_choice(text, []) is none)

  capitals = unicode.upper(text)
  match capitals {
    "TRUE" | "FALSE" => [:true_false]
    "YES" | "NO" => [:yes_no]
    "T" | "F" => [:true_false, :letters]
    "Y" | "N" => [:yes_no, :letters]
    _ if capitals.size == 1 and capitals[0] is 'A'..='Z' => [:letters]
    _ if capitals.size == 1 and capitals[0] is '0'..='9' => [:digits]
    else => []
  }
}

spec fn is_worded(option: Option, text: Str) -> Bool {
  option.wording == text or unicode.equals_no_case(option.wording, text)
}

// The options that `text` could be the wording of. Capitals count only if they tell two apart, as
// they do "CO" and "Co".
pub fn worded_as(text: Str, options: [Option]) -> List<Option> {
  exact = options.filter(option => option.wording == text)
  if not exact.is_empty() { return exact }
  options.filter(option => unicode.equals_no_case(option.wording, text))
}

// Whether a choice's wording is the letter of another of the `options`, as a fire class can be.
pub fn is_another_letter(option: Option, options: [Option]) -> Bool {
  letter = unicode.upper(option.wording)
  letter != option.choice and options.any(other => other.choice == letter)
}

// The names of topics or of classes. Each keeps its first spelling, so "gas" joins "Gas".
pub type Names { spellings: Map<Text, Text> = Map() }
  claim every folded, first in @spellings { folded == fold_name(first) }

pub fn Names.new() -> Names { Names {} }

pub fn Names.settle(edit self, name: Str) -> Text {
  claim fold_name(result) == fold_name(name) and @has_settled(result)
  claim every earlier: Text {
    if (old self).has_settled(earlier) { @has_settled(earlier) }
  }

  @spellings.get_or_insert(fold_name(name), name)
}

pub spec fn Names.has_settled(self, name: Text) -> Bool { @spellings.get(fold_name(name)) == name }

// Two ditto marks side by side read as the quotes around a separator, so those count too.
const ditto_marks = "\"'“”„‘’\u{2033}\u{3003},; "

// Whether a cell means "the same as above", and so isn't a name.
pub fn is_ditto(cell: Str) -> Bool {
  name = fold_name(cell)
  rest = unicode.trim_where(name, char => ditto_marks.contains("{char}"))
  name == "ditto" or (rest.is_empty() and not name.is_empty())
}

pub fn Names.all(self) -> List<Text> { @spellings.values() }

expect question_id(each("7", "q07", "Question 7", "Q 7")) == "Q7"
expect question_id("gas-1") == "GAS-1"
expect read_choice(each("t", "True"), []) == "T"
expect read_choice(each("AB", "?", "é"), []) is none
expect not is_ditto(each("-", "\"Gas\"", "7"))
