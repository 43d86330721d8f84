// A question, why it's suspect, and the charts of its answers.
import icons { Icon }
import ../rules/explaining
import ../rules/groups { by_class, by_strength }
import ../rules/quiz { Quiz }
import ../rules/suspicion { Finding }
import ./choice_chart { ChoiceChart }
import ./class_chart { ClassChart }

pub view Evidence(quiz: Quiz, finding: Finding) {
  var is_by_class = finding.drop() is not none
  live question = quiz.questions[finding.at]
  live classes = by_class(quiz, finding.at)
  live bands = by_strength(quiz, finding.at).all()

  <section class="card evidence">
    <div class="row muted">
      "{@question.id} · {@question.topic}"
      if quiz.must_know.has(@question.topic) { <span class="must-know">"Must-know"</span> }
    </div>
    <h1>
      if @question.wording.is_empty() {
        "{@question.id}, keyed {@question.keyed}"
      } else {
        {@question.wording}
      }
    </h1>
    for at, sign in finding.signs key at {
      <p class="sign">
        <Icon
          name={if sign is :got_harder(_) { icons.trending_down } else { icons.triangle_alert }}
        />
        <span>
          <strong>{explaining.describe(sign, quiz)}</strong>
          " {explaining.lead(sign, finding.rival)}"
        </span>
      </p>
    }
    <div class="charts">
      <div class="choices">
        <div class="row heading">
          <h2>"Who chose what"</h2>
          <div class="segmented end" role="group" aria-label="Group the trainees">
            <button class="small" aria-pressed={not @is_by_class} on.click={@is_by_class = false}>
              "By strength"
            </button>
            <button class="small" aria-pressed={@is_by_class} on.click={@is_by_class = true}>
              "By class"
            </button>
          </div>
        </div>
        <ChoiceChart question={@question} columns={if @is_by_class { @classes } else { @bands }}/>
        <small class="muted">
          "Each dot is a trainee. Strength is their score on the other questions, by the original key."
        </small>
      </div>
      if @classes.size > 1 {
        <div class="classes" style.flex-basis="{max(17, 4 * @classes.size)}rem">
          <div class="row heading"><h2>"Chose the key, by class"</h2></div>
          <ClassChart keyed={@question.keyed} classes={@classes} drop={finding.drop()}/>
        </div>
      }
    </div>
  </section>
}
