// Where a question's verdicts are compared, and one is recorded.
import widgets/toasts
import ../rules/picking { Offer, answers_to_accept, has_two_answers, new_keys }
import ../rules/proposal { Proposal, VerdictKind }
import ../rules/quiz { Question, Quiz }
import ../rules/recount { Recount, what_if }
import ../rules/suspicion { Finding }
import ../rules/verdict { Verdict }
import ../state/reasons
import ../state/review { Decision }
import ../state/screens
import ../state/store
import ./at_stake { AtStake }
import ./forecast { Forecast }

pub view Bench(quiz: Quiz, finding: Finding, question: Question, recorded: Decision?) {
  var proposal = Proposal(question, finding.rival, recorded?.verdict)
  live reason = reasons.shown(question.id)

  // There's one for each kind, which is empty while that verdict can't be given.
  live forecasts: List<List<Recount>> = VerdictKind.all.map(kind => {
    what_if(quiz, store.verdicts, question.id, @proposal.verdict(kind, question) else return [])
  })

  live chosen: Verdict? = if @proposal.chosen is some(kind) {
    @proposal.verdict(kind, question)
  } else {
    none
  }

  live decision: Decision? = @chosen.map(verdict => Decision { verdict, reason: @reason.trim() })

  fn record() {
    made = copy (@decision else return)
    was_waiting = finding.is_suspect() and recorded is none
    store.decide(question.id, made)
    reasons.forget(question.id)
    toasts.show("{question.id}: {made.verdict.label(question)}", kind: :success)
    if was_waiting { screens.move_on() }
  }

  // The reason stays in its box, in case this was a slip.
  fn take_back() {
    reasons.set(question.id, copy @reason)
    store.take_back(question.id)
  }

  <form class="bench" on.submit={record()}>
    <div class="row">
      <h2>"Your verdict"</h2>
      if recorded is some(earlier) {
        <span class="badge success">{earlier.verdict.label(question)}</span>
        <button type="button" class="link" on.click={take_back()}>"Take it back"</button>
      }
      <small class="muted end">
        "Each square is a trainee. Bold ones differ from keeping the question. Your other verdicts are included."
      </small>
    </div>
    <div class="verdicts" role="radiogroup" aria-label="Verdict">
      for at, kind in VerdictKind.all key kind {
        <VerdictCard
          kind={kind}
          question={question}
          is_must_know={quiz.must_know.has(question.topic)}
          recounts={@forecasts[at]}
          proposal={edit @proposal}
        />
      }
    </div>
    <div class="row record">
      <input
        aria-label="Reason"
        placeholder="Your reason, for the record (optional)"
        value={@reason}
        on.input={reasons.set(question.id, value)}
      />
      <button class="primary" disabled={@decision is none or @decision == recorded}>
        "Record verdict"
      </button>
    </div>
  </form>
  <AtStake quiz={quiz} at={finding.at} forecasts={@forecasts}/>
}

view VerdictCard(
  kind: VerdictKind,
  question: Question,
  is_must_know: Bool,
  recounts: List<Recount>,
  edit proposal: Proposal,
) {
  <div
    class="verdict {kind.name}"
    class.chosen={@proposal.chosen == kind}
    on.click={@proposal.chosen = kind}
  >
    <label>
      <input
        type="radio"
        name="verdict"
        checked={@proposal.chosen == kind}
        on.change={@proposal.chosen = kind}
      />
      {kind.title}
    </label>
    <div class="terms"><Terms kind={kind} question={question} proposal={edit @proposal}/></div>
    if not recounts.is_empty() {
      <Forecast recounts={recounts}/>
    } else if not has_two_answers(store.verdicts, question) {
      <p class="muted">
        "Nobody chose anything else. To pick another answer, list the choices in the key."
      </p>
    } else {
      <p class="muted">"Choose two different answers."</p>
    }
    if kind == :accept_two and @proposal.verdict(kind, question)?.withdraws(question) == true {
      <p class="all-choices">"These are its only two choices, so this counts as withdrawing it."</p>
    }
    if kind == :give_mark and is_must_know {
      <p class="still-missed">
        "{question.topic} is must-know, so anyone who didn't put {question.keyed} still fails."
      </p>
    }
  </div>
}

view Terms(kind: VerdictKind, question: Question, edit proposal: Proposal) {
  match kind {
    :keep => "{question.keyed} stays the right answer"
    :rekey => {
      "from {question.keyed} to"
      <Picker
        label="New key"
        offers={new_keys(store.verdicts, question, @proposal.new_key)}
        choice={edit @proposal.new_key}
      />
    }
    :accept_two => {
      <Picker
        label="First answer"
        offers={answers_to_accept(store.verdicts, question, @proposal.first)}
        choice={edit @proposal.first}
      />
      "and"
      <Picker
        label="Second answer"
        offers={answers_to_accept(store.verdicts, question, @proposal.second)}
        choice={edit @proposal.second}
      />
    }
    :withdraw => "It counts for nobody"
    :give_mark => "It counts for everyone"
  }
}

view Picker(label: Str, offers: List<Offer>, edit choice: Text) {
  <select aria-label={label} value={edit @choice}>
    for offer in offers {
      <option value={offer.choice} disabled={not offer.can_pick}>{offer.choice}</option>
    }
  </select>
}
