// The rows of the reports. The page's tables and its downloads share them, so they can't disagree.
import fields
import ../rules/marking { Outcome }
import ../rules/recount { Result }
import ./wording

pub data ResultLine {
  seat: Int,
  name: Text,
  class: Text,
  first_score: Text,
  first_outcome: Outcome,
  score: Text,
  percent: Int,
  outcome: Outcome,
  change: Text,
  reasons: Text,
  to_sit: Text,
}

pub ResultLine is fields.Fields

pub fn result_line(one: Result) -> ResultLine {
  // The original and the corrected marks each reach their own columns, under the right name.
  claim result.seat == one.seat and result.name == one.name and result.class == one.class
  claim result.first_outcome == one.before.outcome and result.outcome == one.after.outcome
  claim result.first_score == "{one.before.right} of {one.before.counted}"
  claim result.score == "{one.after.right} of {one.after.counted}"

  // The Change column agrees with the totals, and with how the list to reassess is split.
  claim (result.change == "Lost a pass") == one.has_lost_pass()
  claim (result.change == "Gained a pass") == one.has_gained_pass()

  ResultLine {
    seat: one.seat,
    name: one.name,
    class: one.class,
    first_score: wording.score(one.before),
    first_outcome: one.before.outcome,
    score: wording.score(one.after),
    percent: wording.percent(one.after),
    outcome: one.after.outcome,
    change: change(one.before.outcome, one.after.outcome),
    reasons: wording.reasons(one.after),
    to_sit: wording.to_sit(one.after),
  }
}

table change(before: Outcome, after: Outcome) -> Str {
  :passed             | :on_hold or :failed => "Lost a pass"
  :on_hold or :failed | :passed             => "Gained a pass"
  :failed             | :on_hold            => "Now on hold"
  _                   | _                   => "No change"
}
