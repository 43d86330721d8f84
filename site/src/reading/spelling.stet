// The different ways in which people write the same thing.
import unicode
import ../rules/quiz { Option }

// "7", "q07" and "Question 7" are all Q7. Any other id is just put in capitals.
pub fn question_id(text: Str) -> Text {
  id = unicode.upper(text)
  digits = id.strip_prefix("QUESTION") else id.strip_prefix("Q") else id
  if digits.trim().parse_digits(10) is some(number) { "Q{number}" } else { id }
}

// Reads an answer. If the key words the question's `options`, it has to be one of those, by its
// letter or its wording. Otherwise it can be any letter or digit, or true, false, yes or no.
pub fn read_choice(text: Str, options: [Option]) -> Text? {
  choice = unicode.upper(text)
  if not options.is_empty() {
    if options.any(option => option.choice == choice) { return choice }
    [only] = worded_as(text, options) else return none
    return only.choice
  }

  if choice is "TRUE" | "FALSE" | "YES" | "NO" { return choice.first_bytes(1) }
  if choice.size == 1 and choice[0] is 'A'..='Z' | '0'..='9' { choice } else { none }
}

// The options that `text` could be the wording of. Capitals count only if they tell two apart, as
// they do "CO" and "Co".
pub fn worded_as(text: Str, options: [Option]) -> List<Option> {
  exact = options.filter(option => option.wording == text)
  if not exact.is_empty() { return exact }
  options.filter(option => unicode.equals_no_case(option.wording, text))
}

// The names of topics or of classes. Each keeps its first spelling, so "gas" joins "Gas".
pub type Names { spellings: Map<Text, Text> = Map() }

pub fn Names.new() -> Names { Names {} }

pub fn Names.settle(edit self, name: Str) -> Text {
  @spellings.get_or_insert(unicode.name_key(unicode.words(name).join(" ")), name)
}

pub fn Names.all(self) -> List<Text> { @spellings.values() }

expect question_id(each("7", "q07", "Question 7", "Q 7")) == "Q7"
expect question_id("gas-1") == "GAS-1"
expect read_choice(each("t", "True"), []) == "T"
expect read_choice(each("AB", "?", "é"), []) is none
