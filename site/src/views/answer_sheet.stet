// One trainee's original answers, and how each is marked now.
import widgets/dialog
import ../report/wording
import ../rules/quiz { Question, Quiz }
import ../rules/verdict { accepts, is_mark_given, is_withdrawn, right_answers }
import ../state/store
import ./records { Records }
import ./result_badge { ResultBadge }

var open_seat: Int? = none

// In another quiz, the seat would be someone else's.
task follow_saved_quiz {
  restart on store.original

  @open_seat = none
}

pub view TraineeLink(seat: Int, name: Str) {
  <button class="link trainee" on.click={@open_seat = seat}>{name}</button>
}

pub view AnswerSheet(quiz: Quiz) {
  progress = store.progress.get(@open_seat else return) else return
  one = progress.recount

  <dialog.Sheet side={:right} aria-label="Answers of {one.name}" on.close={@open_seat = none}>
    <div class="answer-sheet">
      <div class="row">
        <hgroup><h2>{one.name}</h2><p>{one.class}</p></hgroup>
        <button class="end no-print" on.click={@open_seat = none}>"Close"</button>
      </div>
      <p class="marks">
        <ResultBadge result={one.after.result} is_bold={true}/>
        " {wording.score(one.after)} · {wording.percent(one.after)}% "
        <small class="detail">{wording.reasons(one.after)}</small>
      </p>
      <Records one={progress}/>
      <h3>"Answers"</h3>
      <ol>
        for at, question in quiz.questions key question.id {
          <Answer
            question={question}
            answer={quiz.trainees[one.seat].answer(at)}
            is_must_know={quiz.must_know.has(question.topic)}
          />
        }
      </ol>
    </div>
  </dialog.Sheet>
}

view Answer(question: Question, answer: Text?, is_must_know: Bool) {
  live accepted = right_answers(store.verdicts, question)

  <li>
    <b>"{answer else "–"} "</b>
    <span class="question">
      "{question.id} · {question.topic} "
      if is_must_know { <span class="must-know">"Must-know"</span> }
      <small class="detail">" {store.verdicts.get(question.id)?.label(question) else ""} "</small>
    </span>
    if is_withdrawn(store.verdicts, question) {
      <span class="muted">"Not counted"</span>
    } else if is_mark_given(store.verdicts, question) {
      <span class="given">
        <span class="mark passed">"Mark given"</span>
        if is_must_know and not accepts(store.verdicts, question, answer) {
          <strong class="mark failed">" Still missed: should be {question.keyed}"</strong>
        }
      </span>
    } else if accepts(store.verdicts, question, answer) {
      <span class="mark passed">"Right"</span>
    } else {
      <strong class="mark failed">"Should be {@accepted.join(" or ")}"</strong>
    }
  </li>
}
