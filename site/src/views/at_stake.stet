// Who would pass or fail under each verdict, by name.
import fields
import extra/data_table
import ../report/wording
import ../rules/groups { by_strength }
import ../rules/proposal { VerdictKind }
import ../rules/quiz { Quiz }
import ../rules/recount { Recount }
import ./answer_sheet { TraineeLink }
import ./result_badge { ResultBadge }

data Line { seat: Int, name: Text, class: Text, strength: Text, choice: Text }
Line is fields.Fields

// The chart's dots, in the sheet's order. The chart names them only to a mouse.
fn lines(quiz: Quiz, at: Int) -> List<Line> {
  var found = List<Line>()
  for band in by_strength(quiz, at).all() {
    for one in band.responses {
      class = quiz.trainees[one.seat].class
      choice = one.choice else "–"
      found.push(Line { seat: one.seat, name: one.name, class, strength: band.label, choice })
    }
  }

  found.sorted_by(line => line.seat)
}

// `forecasts` has everyone's recounts for each kind of verdict on the question at `at`.
pub view AtStake(quiz: Quiz, at: Int, forecasts: List<List<Recount>>) {
  var shows_everyone = false

  live everyone = lines(quiz, at)
  live affected = @everyone.filter(line => {
    forecasts.any(recounts => recounts.get(line.seat) is some(one) and one.has_changed())
  })

  live columns = [data_table.column("name", "Trainee"), data_table.column("choice", "Chose")]
    + VerdictKind.all.map(
      kind => data_table.column(kind.name, kind.title, cell_class: "wrap", has_data: false)
    )

  live table = data_table.table(
    if @shows_everyone { @everyone } else { @affected },
    line => "{line.seat}",
    @columns,
  )

  <section class="at-stake card">
    <div class="row">
      <h2>
        "{@affected.size.with_noun("result depends", "results depend")} on which of these you choose"
      </h2>
      <label class="end">
        <input type="checkbox" role="switch" checked={edit @shows_everyone}/>"Show everyone"
      </label>
    </div>
    <data_table.Table
      table={@table}
      label="Results under each verdict"
      empty="Nobody's result depends on it."
    >
      view cell(line, field) {
        if VerdictKind.from_name(field) is some(kind) {
          if forecasts[Int(kind)].get(line.seat) is some(one) {
            <span>
              <ResultBadge result={one.after.result} is_bold={one.has_changed()}/>
              " {wording.percent(one.after)}% "
              <small class="detail">{wording.reasons(one.after)}</small>
            </span>
          }
        } else if field == "name" {
          <span>
            <TraineeLink seat={line.seat} name={line.name}/>
            <small class="detail">" {line.class}"</small>
          </span>
        } else {
          <span>{line.choice}<small class="detail">" {line.strength}"</small></span>
        }
      }
    </data_table.Table>
    <data_table.Footer table={@table}/>
  </section>
}
