// What someone should know before they act on a report.
import ../state/screens
import ../state/store

pub view Caveats() {
  if not store.waiting.is_empty() {
    <p class="alert primary">
      <span>
        "This may still change, since {store.waiting.size.with_noun("suspect question has", "suspect questions have")} no verdict. "
        <button class="link no-print" on.click={screens.move_on()}>"Go to the queue"</button>
      </span>
    </p>
  }
  for topic in store.untested {
    <p class="alert warning">
      <span>
        <strong>"{topic} is untested."</strong>
        " It's a must-know topic with no question left, so nobody passes. Those who meet every "
        "other rule are on hold, and nobody is cleared until they're recorded as competent on it."
      </span>
    </p>
  }
}
