// The form where reassessments are recorded.
import fields
import locale
import time
import extra/data_table
import widgets/toasts
import ../rules/entry { Entry }
import ../rules/names { Person }
import ../rules/record { Competence, Subject }
import ../state/store

data Candidate { name: Text, class: Text }
Candidate is fields.Fields

fn Candidate.person(self) -> Person { Person(@name, @class) }

// These are outside the view, so that a half-filled form outlasts a look at another screen.
var picked: Subject? = none
var percents = Map<Person, Text>()
var competence: Competence? = none
var today = local_today()
var date: time.Date? = @today
var assessor = ""
var last_assessor = ""
var note = ""
var problems = List<Text>()

live subjects: List<Subject> =
  (store.quiz?.must_know else []).map(topic => Subject.topic(topic)) + [Subject.whole_quiz]

// A topic may stop being must-know after it's been picked.
live place: Int? = if @picked is some(subject) { @subjects.find(subject) } else { none }
live subject: Subject? = @place.map(at => @subjects[at])

live candidates = store.progress
  .filter(one => @subject is some(subject) and one.owed.has(subject))
  .map(one => Candidate { name: one.recount.name, class: one.recount.class })

live columns = [
  data_table.column("name", "Trainee", cell_class: "wrap"),
  data_table.column("class", "Class", cell_class: "wrap"),
  data_table.column("percent", "Percent", has_data: false),
].filter(column => column.field != "percent" or @subject is some(:whole_quiz))

// A tick goes by name and class, since another tab may reorder the answers.
live table =
  data_table.table(@candidates, one => one.person().id, @columns, is_paged: false, selectable: true)

pub live is_unsaved = not @table.selected.is_empty()
  or @competence is not none
  or @date != @today
  or @assessor != @last_assessor
  or not @note.is_blank()

task follow_saved_quiz {
  run while store.original is none

  pick(none)
  clear_details()
  (@assessor, @last_assessor) = ("", "")
}

// The page may be left open overnight.
task follow_clock {
  loop {
    await sleep(1m)
    catch_up()
  }
}

fn local_today() -> time.Date {
  locale.local_date(Clock.now()) else panic("a browser knows its own time zone")
}

fn catch_up() {
  now = local_today()
  if @date == @today { @date = now }
  @today = now
}

// What was ticked and chosen for one subject mustn't be recorded for another.
fn pick(subject: Subject?) {
  @picked = subject
  @table.clear_selection()
  @percents = Map()
  @competence = none
  @problems = []
}

fn clear_details() {
  @date = @today
  @note = ""
}

fn typed_for(one: Candidate) -> Text { @percents.get(one.person()) else "" }

fn record() {
  catch_up()
  ticked = Map.of(@table.selected_rows(), one => (one.person(), typed_for(one)))
  entry = Entry {
    subject: @subject,
    ticked,
    competence: @competence,
    date: @date,
    assessor: @assessor,
    note: @note,
  }

  store.record(entry, @today) catch refusal {
    @problems = refusal.problems
    return
  }

  toasts.show("Recorded for {entry.ticked.size.with_noun("person", "people")}", kind: :success)
  pick(entry.subject)
  clear_details()
  @last_assessor = @assessor
}

pub view Recording() {
  <form class="recording card" novalidate on.submit={record()}>
    <h2>"Record a reassessment"</h2>
    <label class="subject">
      "Assessed on"
      <select value={@place} on.change={pick(value.map(at => @subjects[at]))}>
        <option value="">"Choose…"</option>
        for at, subject in @subjects key at {
          owing = store.progress.count(one => one.owed.has(subject))
          <option value="{at}">"{subject.label()} ({owing})"</option>
        }
      </select>
    </label>
    if @subject is not none { <Candidates/> }
    if @subject is some(:topic(_)) {
      <fieldset class="row">
        <legend>"Outcome"</legend>
        for one in Competence.all {
          <label>
            <input
              type="radio"
              name="competence"
              checked={@competence == one}
              on.change={@competence = one}
            />
            {one.label}
          </label>
        }
      </fieldset>
    }
    <div class="details">
      <label>"Date" <input type="date" max="{@today}" value={edit @date}/></label>
      <label>"Assessor" <input value={edit @assessor}/></label>
      <label class="note">"Note (optional)" <input value={edit @note}/></label>
      // The rest of a double click would be refused, just after the first half was recorded.
      <button class="primary" on.click={if event.click_count > 1 { event.prevent_default() }}>
        "Record"
      </button>
    </div>
    if not @problems.is_empty() {
      <p class="alert danger" role="alert">"Nothing was recorded. {@problems.join(" ")}"</p>
    }
  </form>
}

view Candidates() {
  if not @candidates.is_empty() {
    <p class="ticked muted">"{@table.selected_on_page} of {@candidates.size} ticked"</p>
  }
  <data_table.Table
    class="candidates"
    table={@table}
    label="Who was assessed"
    empty="Nobody owes this."
    cards={false}
  >
    view cell(one, field) {
      if field != "percent" {
        "{@table.cell_text(one, field)}"
      } else if @table.selected.has(one.person().id) {
        <input
          aria-label="Percent for {one.name} ({one.class})"
          inputmode="numeric"
          value={typed_for(one)}
          on.input={@percents[one.person()] = value}
        />
      }
    }
  </data_table.Table>
}
