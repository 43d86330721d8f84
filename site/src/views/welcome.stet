// What a first visit shows above the form.
import icons { Icon }
import widgets/dialog
import ../rules/groups { by_strength }
import ../sample/sample
import ../state/screens
import ../state/store
import ./choice_chart { ChoiceChart }
import ./setup

// This is the place of Q7, whose key is wrong.
const shown = 6

action open_sample() {
  skip if running

  // The welcome also shows above a saved quiz whose sheet is refused.
  if (setup.is_changed or store.original is not none)
      and not await dialog.confirm(
        "Replace what you've entered with the sample?",
        accept: "Replace it",
      ) {
    return
  }

  if not await setup.save(sample.ironbark) { return }
  setup.reset()
  screens.show(:questions)
}

pub view Welcome() {
  live quiz = sample.ironbark.read_quiz() catch _ { panic("the sample can be read") }

  <section class="welcome">
    <div class="pitch">
      <h1>"Was it the trainee, or " <mark>"the question?"</mark></h1>
      <p>
        "Paste in your site safety quiz to find the questions that strong trainees miss, or that "
        "suddenly got harder. See who would pass or fail before you keep, correct or withdraw each "
        "one, and leave with corrected results and a list of people to reassess."
      </p>
      <div class="row">
        <button class="primary" on.click={open_sample()}>
          "Try the sample quiz"<Icon name={icons.arrow_right}/>
        </button>
        <span class="muted">"or paste yours below. It stays in this browser."</span>
      </div>
    </div>
    <figure class="card">
      <h2>{@quiz.questions[shown].wording}</h2>
      <ChoiceChart question={@quiz.questions[shown]} columns={by_strength(@quiz, shown).all()}/>
      <figcaption>
        "In the sample, each dot is a trainee. The key says B, and not one of the strongest agrees."
      </figcaption>
    </figure>
  </section>
}
