// What a save would do to a quiz, which the trainer has to agree to first.
import ../reading/spelling { fold_name, person }
import ../rules/marking { Outcome }
import ../rules/recount { Result }

// All of a quiz that a save is judged by. One that can't be read has none of it.
pub data Snapshot {
  topics: List<Text> = [],
  must_know: List<Text> = [],
  results: List<Result> = [],
}

// `afterwards` is none if the new answers have nobody with this name and class.
pub data Shift { name: Text, class: Text, now: Outcome, afterwards: Outcome? }

// Of the must-know topics, those in `gone` leave the key, and those in `demoted` stay in it but
// stop being must-know.
pub data Impact { gone: List<Text> = [], demoted: List<Text> = [], shifts: List<Shift> = [] }

// Whether `outcome` is what `results` give this person, or is none and they aren't there.
spec fn is_outcome_in(results: [Result], name: Text, class: Text, outcome: Outcome?) -> Bool {
  if outcome is none {
    return every one in results { person(one.name, one.class) != person(name, class) }
  }

  any one in results {
    person(one.name, one.class) == person(name, class) and outcome == some(one.after.outcome)
  }
}

// Everyone keeps their result, unless `shifts` names them, with their result now and afterwards.
pub spec fn names_each_change(shifts: [Shift], before: [Result], after: [Result]) -> Bool {
  every one in before {
    is_outcome_in(after, one.name, one.class, one.after.outcome) or any shift in shifts {
      shift.name == one.name
        and shift.class == one.class
        and shift.now == one.after.outcome
        and is_outcome_in(after, one.name, one.class, shift.afterwards)
    }
  }
}

// Each must-know topic stays so, unless `impact` names it.
pub spec fn names_each_topic(impact: Impact, before: [Text], after: [Text]) -> Bool {
  every topic in before {
    impact.gone.has(topic)
      or impact.demoted.has(topic)
      or any kept in after { fold_name(kept) == fold_name(topic) }
  }
}

pub fn impact_between(before: Snapshot, after: Snapshot) -> Impact {
  claim names_each_change(result.shifts, before.results, after.results)
  claim names_each_topic(result, before.must_know, after.must_know)
  claim if before.results.is_empty() and before.must_know.is_empty() { result.is_empty() }

  lost = missing_from(before.must_know, after.must_know)
  gone = missing_from(lost, after.topics)
  Impact {
    gone,
    demoted: lost.filter(topic => not gone.has(topic)),
    shifts: shifts_between(before.results, after.results),
  }
}

// Those whose result would change or go, in the order of the saved sheet.
fn shifts_between(before: [Result], after: [Result]) -> List<Shift> {
  claim names_each_change(result, before, after)

  // Nobody is named for a change that wouldn't happen.
  claim every shift in result {
    shift.afterwards != some(shift.now)
      and is_outcome_in(before, shift.name, shift.class, shift.now)
      and is_outcome_in(after, shift.name, shift.class, shift.afterwards)
  }

  outcomes = outcomes_by_person(after)
  var shifts = List<Shift>()
  for one in before {
    (now, afterwards) = (one.after.outcome, outcomes.get(person(one.name, one.class)))
    if afterwards != some(now) {
      shifts.push(Shift { name: one.name, class: one.class, now, afterwards })
    }
  }

  shifts
}

fn outcomes_by_person(results: [Result]) -> Map<(Text, Text), Outcome> {
  claim every name: Text {
    every class: Text {
      is_outcome_in(results, name, class, result.get(person(name, class)))
    }
  }

  var outcomes = Map<(Text, Text), Outcome>()
  for one in results { outcomes[person(one.name, one.class)] = one.after.outcome }

  outcomes
}

// Those of `topics` that aren't among `others`, however they're spelled there.
fn missing_from(topics: [Text], others: [Text]) -> List<Text> {
  claim every topic: Text {
    result.has(topic)
      == (topics.has(topic) and every other in others { fold_name(other) != fold_name(topic) })
  }

  folded = others.map(other => fold_name(other))
  topics.filter(topic => not folded.has(fold_name(topic)))
}

pub fn Impact.is_empty(self) -> Bool {
  @gone.is_empty() and @demoted.is_empty() and @shifts.is_empty()
}

// A line for each topic, and then for each person.
pub fn Impact.describe(self) -> Text {
  var lines = List<Text>()
  for topic in @gone { lines.push("The must-know topic {topic} would go.") }
  for topic in @demoted { lines.push("{topic} would stop being must-know.") }
  if not @shifts.is_empty() {
    lines.push("{@shifts.size.with_noun("result", "results")} would change:")
  }

  for shift in @shifts {
    afterwards = shift.afterwards?.label else "removed"
    lines.push("{shift.name} ({shift.class}): {shift.now.label} to {afterwards}")
  }

  lines.join("\n")
}
