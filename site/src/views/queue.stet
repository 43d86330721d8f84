import ../rules/explaining
import ../rules/groups { smallest_group }
import ../rules/quiz { Quiz }
import ../rules/suspicion { Finding }
import ../state/screens
import ../state/store

pub view Queue(quiz: Quiz) {
  live suspects = store.findings.filter(finding => finding.is_suspect())
  live listed = store.findings.filter(finding => is_listed(quiz, finding))
  live others = store.findings.filter(finding => not is_listed(quiz, finding))
  live decided = @suspects.size - store.waiting.size

  <aside aria-label="Queue">
    <h2>{@suspects.size.with_noun("suspect question", "suspect questions")}</h2>
    if not @suspects.is_empty() {
      <label class="progress">
        <progress value={@decided} max={@suspects.size}></progress>
        <small class="muted">"{@decided} decided"</small>
      </label>
    }
    if quiz.trainees.size < 3 * smallest_group {
      <p class="muted">"With so few trainees, a bad question can easily go unnoticed."</p>
    } else if @suspects.is_empty() {
      <p class="muted">"Nothing in these answers looks odd. You can still open any question."</p>
    }
    <div class="suspects">
      for finding in @listed {
        <Suspect quiz={quiz} finding={finding}/>
      }
    </div>
    if not @others.is_empty() {
      <h3>"Not under suspicion"</h3>
      <div class="others">
        for finding in @others {
          question = quiz.questions[finding.at]
          <button
            class="small"
            data-tip={question.topic}
            aria-current={if is_open(finding) { "true" }}
            on.click={screens.open_question(finding.at)}
          >
            {question.id}
          </button>
        }
      </div>
    }
  </aside>
}

view Suspect(quiz: Quiz, finding: Finding) {
  live question = quiz.questions[finding.at]

  <button
    class="plain suspect"
    aria-current={if is_open(finding) { "true" }}
    on.click={screens.open_question(finding.at)}
  >
    <span class="row">
      <strong>"{@question.id} · {@question.topic}"</strong>
      if quiz.must_know.has(@question.topic) { <span class="must-know end">"Must-know"</span> }
    </span>
    for at, sign in finding.signs key at {
      <small class="muted">{explaining.headline(sign, quiz)}</small>
    }
    if store.decisions.get(@question.id) is some(decision) {
      <small class="status success">{decision.verdict.label(@question)}</small>
    }
  </button>
}

// Any question that has a verdict joins the suspects, so that no verdict is out of sight.
fn is_listed(quiz: Quiz, finding: Finding) -> Bool {
  finding.is_suspect() or store.decisions.has(quiz.questions[finding.at].id)
}

fn is_open(finding: Finding) -> Bool { screens.open_finding?.at == finding.at }
