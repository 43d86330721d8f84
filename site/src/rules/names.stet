// When two spellings mean the same topic, class or person.
import unicode

// Two topics or classes are the same if only capitals, spacing, dashes or unseen marks differ.
pub fn fold_name(name: Str) -> Text {
  var seen = ""
  for char in name.chars {
    if unicode.is_default_ignorable(char) { continue }
    seen.push_char(if unicode.category(char) == :dash_punctuation { ' ' } else { char })
  }

  unicode.name_key(unicode.words(seen).join(" "))
}

// Who someone is, however their name and class are spelled. The `id` is not for showing.
pub type Person { pub readonly id: Text }

// A folded class has no line break, so a name can't run into it.
pub fn Person.new(name: Str, class: Str) -> Person {
  Person { id: "{unicode.name_key(name)}\n{fold_name(class)}" }
}

expect Person("Ana Roe", "Night shift") == Person("ANA ROE", "night-shift")
expect Person("Ana Roe", "May") != Person(each("Ana-Roe", "Ana  Roe"), "May")
expect Person("Ana\nRoe", "May") != Person("Ana", "Roe\nMay")
