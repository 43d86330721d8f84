// The form where the key and the answers are pasted.
import extra/sortable { Sortable }
import widgets/dialog
import ../reading/answer_key { AnswerKey, read_key }
import ../reading/answers { Answers, read_answers }
import ../reading/pasted { Pasted }
import ../rules/quiz { PassMark }
import ../state/impact { Impact }
import ../state/screens
import ../state/store
import ./paste_box { PasteBox }

const key_example = "Question,Answer,Topic,Must know\nQ1,B,PPE,no\nQ2,A,Gas,yes\nQ3,C,Isolation,yes"
const answers_example = "Name,Class,Q1,Q2,Q3\nAisha Rahman,March,B,A,C\nBen Kowalski,March,B,D,C\nCarla Mendes,April,A,A,-"

type Reading<T> = waiting | refused(Text) | ready(T)

// These are outside the view, so that a half-filled form outlasts a look at another screen.
var started_from = store.original else Pasted {}
var draft = @started_from
var pass_mark: PassMark? = @draft.pass_mark

live key_reading = check_key(@draft.key_text)
live answers_reading = check_answers(@draft.answers_text, @key_reading)
live entered: Pasted? = @pass_mark.map(mark => Pasted { ..@draft, pass_mark: mark })
pub live is_changed = @entered != some(store.original else Pasted {})

task follow_saved_quiz {
  restart on store.original

  // A half-made change outlasts another tab's save.
  if @entered == some(@started_from) or not @is_changed { reset() }
}

pub fn reset() {
  @started_from = store.original else Pasted {}
  @draft = @started_from
  @pass_mark = @draft.pass_mark
}

fn check_key(text: Str) -> Reading<AnswerKey> {
  if text.is_blank() { return :waiting }
  :ready(read_key(text) catch problem { return :refused(problem.message) })
}

fn check_answers(text: Str, against: Reading<AnswerKey>) -> Reading<Answers> {
  :ready(found) = against else return :waiting
  if text.is_blank() { return :waiting }
  :ready(read_answers(text, found.questions) catch problem { return :refused(problem.message) })
}

// Returns false if the trainer declines. Another tab may change the impact while the question is
// open, and then it's asked again.
pub fn save(pasted: Pasted) -> Bool {
  var impact = Impact {}
  while impact.is_empty()
      or await dialog.confirm(
        "Save these changes?",
        detail: impact.describe(),
        accept: "Save anyway",
        is_destructive: true,
      ) {
    store.load(pasted, impact) catch asked {
      impact = asked
      continue
    }

    return true
  }

  false
}

action submit() {
  skip if running

  if @answers_reading is not :ready(_) { return }
  if await save(copy (@entered else return)) { screens.show(:questions) }
}

action start_over() {
  skip if running

  detail = "The key, the answers, your verdicts and the records of reassessments will be removed from this browser."
  if await dialog.confirm(
    "Start a new quiz?",
    detail: detail,
    accept: "Remove this quiz",
    is_destructive: true,
  ) {
    store.clear()
    reset()
  }
}

pub view Setup() {
  live can_save = @answers_reading is :ready(_) and @entered is not none and @is_changed
  live outdated: List<Text> = if @can_save and @entered is some(entered) {
    store.outdated_by(entered)
  } else {
    []
  }

  <form class="setup" on.submit={submit()}>
    <div class="boxes">
      <PasteBox
        label="Answer key"
        hint="A row for each question. Add the columns Wording, A, B, C and D to see each one in full."
        example={key_example}
        text={edit @draft.key_text}
      >
        <KeySummary/>
      </PasteBox>
      <PasteBox
        label="Trainees' answers"
        hint="A row for each trainee, and a column for each question. A dash is a blank."
        example={answers_example}
        text={edit @draft.answers_text}
      >
        <AnswersSummary/>
      </PasteBox>
    </div>
    <div class="settings">
      <label class="title">
        "Quiz name" <input placeholder="Site safety quiz" value={edit @draft.title}/>
      </label>
      <label class="mark">
        "Pass mark (%)" <input inputmode="numeric" required value={edit @pass_mark}/>
      </label>
    </div>
    if @pass_mark is none {
      <p class="alert danger">"The pass mark has to be a whole number from 1 to 100."</p>
    }
    if @is_changed and store.original is some(saved) and saved != @started_from {
      <p class="alert warning">
        "The quiz has changed in another tab. Saving will replace it with what's here."
      </p>
    }
    if not @outdated.is_empty() {
      <p class="alert warning">
        "Saving will drop your verdicts on questions that have changed: {@outdated.join(", ")}"
      </p>
    }
    <div class="row">
      <button class="primary" disabled={not @can_save}>
        if store.original is none { "Find suspect questions" } else { "Save and recount" }
      </button>
      if store.original is not none {
        if @is_changed {
          <button type="button" on.click={reset()}>"Discard changes"</button>
        }
        <button type="button" class="end" on.click={start_over()}>"Start a new quiz"</button>
      }
    </div>
  </form>
}

view KeySummary() {
  match @key_reading {
    :waiting => <p class="muted">"Copy the cells from a spreadsheet, with their headings."</p>
    :refused(message) => <p class="alert danger">{message}</p>
    :ready(found) => {
      <p class="status success">{found.questions.size.with_noun("question", "questions")}</p>
      if found.must_know.is_empty() {
        <p class="alert warning">
          "No topic is marked as must-know, so only the total will count."
        </p>
      } else {
        <p>"Must-know topics: {found.must_know.join(", ")}"</p>
      }
      others = found.other_topics()
      if not others.is_empty() { <p>"Not must-know: {others.join(", ")}"</p> }
    }
  }
}

view AnswersSummary() {
  match @answers_reading {
    :waiting => <p class="muted">"These are checked against the key, once that can be read."</p>
    :refused(message) => <p class="alert danger">{message}</p>
    :ready(found) => {
      trainees = found.trainees.size.with_noun("trainee", "trainees")
      <p class="status success">
        "{trainees} in {found.classes.size.with_noun("class", "classes")}"
      </p>
      if found.classes.size > 1 { <ClassOrder classes={@draft.in_order(found.classes)}/> }
      if not found.ignored.is_empty() {
        <p class="alert warning">
          "Not in the key, and so not counted: {found.ignored.join(", ")}"
        </p>
      }
    }
  }
}

// A sheet that's sorted by name has its classes in any order, which would turn a rise into a drop.
view ClassOrder(classes: List<Text>) {
  fn reorder(move: sortable.Move<Text>) {
    @draft.class_order = classes
    move.apply(edit @draft.class_order, class => class)
  }

  <p class="muted">"These should run from oldest to newest. Drag them if they don't."</p>
  <Sortable
    class="class-order"
    items={classes}
    id={class => class}
    name={class => class}
    label="Classes"
    flow={:across}
    on.move={reorder(value)}
  >
    view row(class) { <span class="class-name">{class}</span> }
  </Sortable>
}
