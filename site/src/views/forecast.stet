// How everyone would come out under one verdict.
import ../rules/marking { Result }
import ../rules/recount { Recount, count_of }
import ../rules/standing { newly_due }
import ../state/store

// With more trainees than this, the squares are drawn smaller.
const crowd = 120

pub view Forecast(recounts: List<Recount>) {
  // This order is the same for every verdict, so a trainee's square doesn't move between them.
  live seated = recounts.sorted_by(one => Int(one.before.result))
  live gained = recounts.count(one => one.has_gained_pass())
  live lost = recounts.count(one => one.has_lost_pass())

  // While a topic is untested nobody passes, so these are the only moves that there can be.
  live held = recounts.count(one => one.before.result == :failed and one.after.result == :on_hold)
  live dropped =
    recounts.count(one => one.before.result == :on_hold and one.after.result == :failed)

  // Unlike the others, this compares with how things stand, and not with keeping the question.
  live recalled = store.quiz.map(quiz => newly_due(quiz, store.progress, recounts)) else 0

  <div class="squares" class.crowded={recounts.size > crowd} aria-hidden="true">
    for one in @seated {
      <span
        class="square {one.after.result.name}"
        class.changed={one.has_changed()}
        data-tip="{one.name}: {one.after.result.label}"
      ></span>
    }
  </div>
  <p class="tally">
    for result in Result.all if result != :on_hold or count_of(recounts, result) > 0 {
      <span class={result.name}>
        <b>"{count_of(recounts, result)}"</b>" {result.label.lower_ascii()} "
      </span>
    }
  </p>
  <p class="moves">
    if @gained > 0 {
      <span class="badge success">"{@gained} would gain a pass "</span>
    }
    if @lost > 0 {
      <span class="badge danger">"{@lost} would lose a pass "</span>
    }
    if @held > 0 {
      <span class="badge warning">"{@held} from fail to on hold "</span>
    }
    if @dropped > 0 {
      <span class="badge danger">"{@dropped} from on hold to fail"</span>
    }
  </p>
  if @recalled > 0 {
    <p class="recalled">
      "{@recalled.with_noun("Cleared person", "Cleared people")} would be Due."
    </p>
  }
  if recounts.first() is some(one) and not one.after.untested.is_empty() {
    <p class="untested">
      "{one.after.untested.join(" and ")} would be untested, so nobody can pass."
    </p>
  }
}
