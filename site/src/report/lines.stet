// The rows of the reports. The page's tables and its downloads share them, so they can't disagree.
import fields
import ../rules/marking { Result }
import ../rules/standing { Progress, Standing }
import ./wording

pub data ResultLine {
  seat: Int,
  name: Text,
  class: Text,
  first_score: Text,
  first_result: Result,
  score: Text,
  percent: Int,
  result: Result,
  change: Text,
  reasons: Text,
  why_due: Text,
  to_sit: Text,
  standing: Standing,
}

pub ResultLine is fields.Fields

pub fn result_line(progress: Progress) -> ResultLine {
  spec own = progress.recount

  // The original and the corrected marks each reach their own columns, under the right name.
  claim result.seat == own.seat and result.name == own.name and result.class == own.class
  claim result.first_result == own.before.result and result.result == own.after.result
  claim result.standing == progress.standing()
  claim result.first_score == "{own.before.right} of {own.before.counted}"
  claim result.score == "{own.after.right} of {own.after.counted}"

  // The Change column agrees with the totals.
  claim (result.change == "Lost a pass") == own.has_lost_pass()
  claim (result.change == "Gained a pass") == own.has_gained_pass()

  one = progress.recount
  ResultLine {
    seat: one.seat,
    name: one.name,
    class: one.class,
    first_score: wording.score(one.before),
    first_result: one.before.result,
    score: wording.score(one.after),
    percent: wording.percent(one.after),
    result: one.after.result,
    change: change(one.before.result, one.after.result),
    reasons: wording.reasons(one.after),
    why_due: wording.why_due(one.after, progress.owed),
    to_sit: wording.to_sit(progress.owed),
    standing: progress.standing(),
  }
}

table change(before: Result, after: Result) -> Str {
  :passed             | :on_hold or :failed => "Lost a pass"
  :on_hold or :failed | :passed             => "Gained a pass"
  :failed             | :on_hold            => "Now on hold"
  _                   | _                   => "No change"
}
