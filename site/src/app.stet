import icons { Icon }
import router
import site
import widgets/dialog
import widgets/tabs
import widgets/toasts
import widgets/tooltips
import ./state/reasons
import ./state/screens { Screen }
import ./state/store
import ./views/answer_sheet { AnswerSheet }
import ./views/questions { Questions }
import ./views/reassess { Reassess }
import ./views/recording
import ./views/results { Results }
import ./views/setup { Setup }
import ./views/welcome { Welcome }

const config = site.Config { base: "./" }

claim before store.clear() { dialog.confirm returned true }

// Whatever a save is told was agreed to, the trainer has read it and said yes.
claim before store.load(_, agreed) {
  agreed.is_empty() or dialog.confirm(detail: agreed.describe()) returned true
}

task guard_unsaved_work {
  run while setup.is_changed
    or reasons.are_unsaved
    or recording.is_unsaved
    or store.has_failed_to_save

  await router.ask_before_leaving("Leave without saving?")
}

view Page() {
  <Masthead/>
  <main>
    <tabs.Panel id="screens" class="screen">
      if store.quiz is some(quiz) {
        match screens.current {
          :setup => {
            <hgroup>
              <h1>"The original key and answers"</h1>
              <p>
                "Verdicts never change these. Add rows for another class, and your verdicts apply to it too."
              </p>
            </hgroup>
            <Setup/>
          }
          :questions => <Questions quiz={quiz}/>
          :results => <Results quiz={quiz}/>
          :reassess => <Reassess quiz={quiz}/>
        }
        <AnswerSheet quiz={quiz}/>
      } else {
        <Welcome/>
        <Setup/>
      }
    </tabs.Panel>
  </main>
  <dialog.ConfirmDialog/>
  <toasts.ToastList/>
  <tooltips.Tooltips/>
}

view Masthead() {
  // Until there's a quiz, only the first screen has anything to show.
  live locked: List<Int> = if store.quiz is none {
    List.filled_by(Screen.all.size - 1, at => at + 1)
  } else {
    []
  }

  <header id="top" class="masthead">
    <div class="bar dark">
      <div class="name">
        <Icon name={icons.hard_hat}/>
        <div>
          <strong>"Suspect Quiz Questions"</strong>
          <small>{store.original?.title else ""}</small>
        </div>
      </div>
      <tabs.Tabs
        id="screens"
        aria-label="Steps"
        items={Screen.all}
        selected={screens.current}
        disabled={@locked}
        on.select={screens.show(value)}
      >
        view label(screen) { {screen.label} }
      </tabs.Tabs>
    </div>
  </header>
}
