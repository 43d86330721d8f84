// The people who have to be assessed again, and on what.
import extra/data_table
import ../report/lines { result_line }
import ../rules/quiz { Quiz }
import ../rules/standing { Progress }
import ../state/store
import ./answer_sheet { TraineeLink }
import ./caveats { Caveats }
import ./exports { Exports }
import ./recording { Recording }
import ./result_badge { ResultBadge }

pub view Reassess(quiz: Quiz) {
  <header class="row">
    <hgroup>
      <h1>"{store.due.size.with_noun("person", "people")} to reassess"</h1>
      <p>
        "Each person stays here until they've been reassessed on all that's shown beside their name."
      </p>
    </hgroup>
    <Exports quiz={quiz}/>
  </header>
  <Caveats/>
  if not store.due.is_empty() {
    <Recording/>
  } else if store.progress.all(one => one.standing() == :passed) {
    <p class="empty">"Everyone has passed."</p>
  } else {
    <p class="empty">"Everyone has passed or been cleared."</p>
  }
  <People
    class="urgent card"
    title="Find these people first"
    people={store.due.filter(one => one.recount.before.result == :passed)}
  >
    "They passed by the original key, so they may already be working on site."
  </People>
  <People
    class="routine card"
    title="Yet to pass"
    people={store.due.filter(one => one.recount.before.result != :passed)}
  >
    "They didn't pass by the original key."
  </People>
}

view People(title: Str, people: List<Progress>, children: view(), ...section) {
  live columns = [
    data_table.column("name", "Trainee", cell_class: "wrap"),
    data_table.column("class", "Class", cell_class: "wrap"),
    data_table.column("result", "Result"),
    data_table.column("why_due", "Why", cell_class: "wrap"),
    data_table.column("to_sit", "Reassess on", cell_class: "wrap"),
  ]

  // There are no pages, so that a printout has everyone on it.
  live table =
    data_table.table(people.map(result_line), line => "{line.seat}", @columns, is_paged: false)

  if people.is_empty() { return }
  <section ...>
    <hgroup>
      <h2>"{title} ({people.size})"</h2>
      <p>children()</p>
    </hgroup>
    <data_table.Table table={@table} label={title}>
      view cell(line, field) {
        match field {
          "name" => <TraineeLink seat={line.seat} name={line.name}/>
          "result" => <span><ResultBadge result={line.result}/>" {line.percent}%"</span>
          "to_sit" => <strong>{line.to_sit}</strong>
          else => "{@table.cell_text(line, field)}"
        }
      }
    </data_table.Table>
  </section>
}
