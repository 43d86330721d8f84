// What a save would do to a quiz, which the trainer has to agree to first.
import ../reading/spelling { person }
import ../rules/marking { Outcome }
import ../rules/recount { Result }

// `afterwards` is none if the new answers have nobody with this name and class.
pub data Shift { name: Text, class: Text, now: Outcome, afterwards: Outcome? }

// Of the must-know topics, those in `gone` leave the key, and those in `demoted` stay in it but
// stop being must-know.
pub data Impact { gone: List<Text> = [], demoted: List<Text> = [], shifts: List<Shift> = [] }

// Whether `outcome` is what `results` give this person, or is none and they aren't there.
pub spec fn is_outcome_in(results: [Result], name: Text, class: Text, outcome: Outcome?) -> Bool {
  if outcome is none {
    return every one in results { person(one.name, one.class) != person(name, class) }
  }

  any one in results {
    person(one.name, one.class) == person(name, class) and outcome == some(one.after.outcome)
  }
}

// Everyone keeps their result, unless `shifts` names them, with their result now and afterwards.
pub spec fn names_each_change(shifts: [Shift], before: [Result], after: [Result]) -> Bool {
  every one in before {
    is_outcome_in(after, one.name, one.class, one.after.outcome) or any shift in shifts {
      shift.name == one.name
        and shift.class == one.class
        and shift.now == one.after.outcome
        and is_outcome_in(after, one.name, one.class, shift.afterwards)
    }
  }
}
