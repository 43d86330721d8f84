// Says in words why a question is suspect.
import ./quiz { Quiz }
import ./suspicion { Drop, Rival, Sign }

// How many of the strongest have to back another choice before the page points to it.
const wrong_key_percent = 70
const second_answer_percent = 35

pub fn describe(sign: Sign, quiz: Quiz) -> Text {
  match sign {
    :strong_miss(missed) => "{missed.part} of the {missed.whole} strongest trainees missed it."
    :backwards(strongest, weakest) => "{weakest.percent()}% of the weakest trainees got it right, but only {strongest.percent()}% of the strongest."
    :got_harder(drop) => "Right answers fell from {drop.before.percent()}% to {drop.after.percent()}% {period(drop, quiz)}."
  }
}

// The same in a few words, for the queue.
pub fn headline(sign: Sign, quiz: Quiz) -> Text {
  match sign {
    :strong_miss(_) => "Strong trainees miss it"
    :backwards(_, _) => "Weak trainees do better"
    :got_harder(drop) => "Harder {period(drop, quiz)}"
  }
}

fn period(drop: Drop, quiz: Quiz) -> Text {
  class = quiz.classes[drop.first]
  if drop.first == drop.last { "in {class}" } else { "since {class}" }
}

// A lead for the trainer to follow. The numbers can't tell a bad question from a gap in training.
pub fn lead(sign: Sign, rival: Rival?) -> Text {
  if sign is :got_harder(_) { return "Did the site, the wording or the teaching change?" }
  match rival {
    some(Rival { choice, backing }) if backing.is_at_least(wrong_key_percent) =>
      "{backing.part} of them chose {choice}, so check the key and what was taught."
    some(Rival { choice, backing }) if backing.is_at_least(second_answer_percent) =>
      "{backing.part} of them chose {choice}. Could that be right too?"
    else => "No other answer stands out, so check the wording."
  }
}
