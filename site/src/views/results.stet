// The corrected results.
import extra/data_table { FilterOption }
import ../report/lines { result_line }
import ../rules/marking { Result }
import ../rules/quiz { Quiz }
import ../rules/recount { count_of }
import ../rules/standing { Standing }
import ../state/store
import ./answer_sheet { TraineeLink }
import ./caveats { Caveats }
import ./exports { Exports }
import ./result_badge { ResultBadge }
import ./standing_badge { StandingBadge }

pub view Results(quiz: Quiz) {
  <header class="row">
    <hgroup>
      <h1>"Corrected results"</h1>
      <p>
        "Recounted from the original answers. A pass needs {quiz.pass_mark}% and every must-know topic."
      </p>
    </hgroup>
    <Exports quiz={quiz}/>
  </header>
  <Caveats/>
  <div class="summary">
    <Totals/>
    <Topics quiz={quiz}/>
    <Decisions quiz={quiz}/>
  </div>
  <Everyone/>
}

view Totals() {
  live gained = store.recounts.count(one => one.has_gained_pass())
  live lost = store.recounts.count(one => one.has_lost_pass())

  <section class="card">
    <h2>{store.recounts.size.with_noun("trainee", "trainees")}</h2>
    <div class="totals">
      for result in Result.all {
        <p class={result.name}>
          <b>"{count_of(store.recounts, result)}"</b>" {result.label.lower_ascii()} "
          <small class="detail">
            "was {store.recounts.count(one => one.before.result == result)}"
          </small>
        </p>
      }
    </div>
    <div class="proportions" aria-hidden="true">
      for result in Result.all {
        <span class={result.name} style.flex-grow="{count_of(store.recounts, result)}"></span>
      }
    </div>
    <p class="muted">"{@gained} gained a pass, and {@lost} lost one."</p>
    <p class="standings">
      for standing in Standing.all {
        <span>
          <b>"{store.progress.count(one => one.standing() == standing)} "</b>
          <StandingBadge standing={standing}/>
        </span>
      }
    </p>
  </section>
}

view Topics(quiz: Quiz) {
  <section class="card">
    <h2>"Must-know topics"</h2>
    if quiz.must_know.is_empty() { <p class="muted">"The key doesn't mark any."</p> }
    <ul class="topics">
      for topic in quiz.must_know {
        missed = store.recounts.count(one => one.after.missed.has(topic))
        <li>
          "{topic} "
          if store.untested.has(topic) {
            <span class="badge warning">"Untested"</span>
          } else {
            <span class="muted">
              if missed == 0 { "Nobody missed it" } else { "{missed} missed it" }
            </span>
          }
        </li>
      }
    </ul>
  </section>
}

view Decisions(quiz: Quiz) {
  <section class="card">
    <h2>"Verdicts"</h2>
    if store.decisions.is_empty() {
      <p class="muted">"There are none yet, so the original key stands."</p>
    }
    <ul class="decisions">
      for question in quiz.questions key question.id {
        decision = store.decisions.get(question.id) else continue
        <li>
          "{question.id} · {question.topic} "
          <strong>"{decision.verdict.label(question)} "</strong>
          <small class="detail">{decision.reason}</small>
        </li>
      }
    </ul>
  </section>
}

view Everyone() {
  live results = Result.all.map(result => FilterOption { value: result.name, label: result.label })
  live standings =
    Standing.all.map(standing => FilterOption { value: standing.name, label: standing.label })
  live columns = [
    data_table.column("name", "Trainee"),
    data_table.column("class", "Class", filter: true, cell_class: "wrap"),
    data_table.column("first_result", "Originally", searchable: false),
    data_table.column("result", "Result", options: @results),
    data_table.column("standing", "Standing", options: @standings),
    data_table.column("percent", "Score"),
    data_table.column("change", "Change", filter: true),
    data_table.column("reasons", "Why not a pass", cell_class: "wrap"),
  ]
  live table = data_table.table(
    store.progress.map(result_line),
    line => "{line.seat}",
    @columns,
    is_paged: false,
  )

  <section class="everyone card">
    <data_table.DataTable table={@table} label="Corrected results">
      view cell(line, field) {
        match field {
          "name" => <TraineeLink seat={line.seat} name={line.name}/>
          "first_result" => <span class="muted">
            "{line.first_result.label}, {line.first_score}"
          </span>
          "result" => <ResultBadge result={line.result} is_bold={line.result != line.first_result}/>
          "standing" => <StandingBadge standing={line.standing}/>
          "percent" => "{line.score} · {line.percent}%"
          "change" => <span class.muted={line.result == line.first_result}>{line.change}</span>
          else => "{@table.cell_text(line, field)}"
        }
      }
    </data_table.DataTable>
  </section>
}
